// However records were mixed and erased, four fifths as many new ones fit as if they had never been
// stored.
import net
import random
import ./driver { ask, check, connect, repeated, send_all, with_server }
import ./samples { text_of }

// Each text's size is drawn from `smallest` to `largest`.
data Load {
  customer_count: Size,
  orders_each: Size,
  smallest: Size,
  largest: Size,
  is_sorted: Bool = false,
}

// When the new records are stored: with no transaction, or in one that begins afterward.
type Way = clear | erase_each | clear_and_then_begin

const cases: List<(Load, Way)> = [
  (Load { customer_count: 3_000, orders_each: 9, smallest: 1_000, largest: 1_000 }, :erase_each),
  (Load { customer_count: 15_000, orders_each: 1, smallest: 900, largest: 900 }, :clear),
  (
    Load { customer_count: 3_500, orders_each: 3, smallest: 0, largest: 4_000 },
    :clear_and_then_begin,
  ),
  (
    Load { customer_count: 14_000, orders_each: 3, smallest: 0, largest: 40, is_sorted: true },
    :erase_each,
  ),
]

fn main() {
  for (load, way) in cases {
    var (most, count) = (0, 0)
    with_server("64M", () => most = fill_with_docs(store(load, has_orders: false)))
    with_server(
      "64M",
      () => count = fill_with_docs(erase_orders(store(load, has_orders: true), load, way)),
    )
    if count * 5 < most * 4 {
      panic("{count} docs fitted, and not {most}, for {load.customer_count} customers")
    }
  }
}

// The numbers are scattered, so that the order of the keys isn't that of the records.
fn store(load: Load, has_orders: Bool) -> net.Conn {
  (key, order): (Text, Text) = if load.is_sorted {
    (" KEY no", "ASCENDING no")
  } else {
    ("", "LAST")
  }

  var rng = random.new(1)
  var commands: List<Text> = [
    "DEFINE RECORD customer no:NUMBER note:TEXT{key}",
    "DEFINE RECORD order no:NUMBER note:TEXT{key}",
    "DEFINE RECORD doc body:TEXT",
    "DEFINE CHAIN orders OWNER customer MEMBER order MANDATORY AUTOMATIC ORDER {order}",
  ]

  for i in 0..load.customer_count * (1 + load.orders_each) {
    note = text_of(load.smallest + rng.below(load.largest - load.smallest + 1))
    fields = "no={i * 7919 % 1_000_003} note={note}"
    if i % (1 + load.orders_each) == 0 {
      commands.push("STORE customer {fields}")
    } else if has_orders {
      commands.push("STORE order {fields}")
    }
  }

  client = connect()
  send_all(client, commands)
  client
}

fn erase_orders(take client: net.Conn, load: Load, way: Way) -> net.Conn {
  count = load.customer_count * load.orders_each
  if way is :erase_each {
    send_all(client, repeated(count, ["FIND FIRST order", "ERASE order"]))
  } else {
    check(client, "CLEAR order", "OK {count}")
  }

  if way is :clear_and_then_begin { check(client, "SAVEPOINT s", "OK") }
  client
}

// Returns how many fit before the first refusal.
fn fill_with_docs(client: net.Conn) -> Size {
  command = "STORE doc body={text_of(3_000)}"
  var count = 0
  while ask(client, command).starts_with("OK") { count += 1 }
  count
}
