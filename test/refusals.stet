// A command that's refused for lack of memory leaves the server as much room as it had.
import net
import ./driver { ask, check, connect, pipeline, with_server }

// Each is a FIND, and a change that then needs memory for every order.
const large_changes: List<(Text, Text)> = [
  ("FIND FIRST rep", "CLEAR order"),
  ("FIND FIRST rep", "ERASE rep ALL"),
  ("FIND LAST customer", "ERASE customer PERMANENT"),
]

fn main() {
  count = min(69_000, capacity("64M") - 3_000)
  with_server("64M", () => others_go_on_after_a_large_clear(count))

  nearly_all = capacity("32M") - 300
  for (find, change) in large_changes {
    for is_in_transaction in [false, true] {
      with_server("32M", () => last_room_is_kept(nearly_all, find, change, is_in_transaction))
    }
  }
}

// How many orders fit. A development build has room for fewer.
fn capacity(memory_limit: Str) -> Size {
  var count = 0
  with_server(memory_limit, () => count = store_orders(connect(), 75_000))
  count
}

// Returns how many were stored.
fn store_orders(client: net.Conn, count: Size) -> Size {
  driver.set_up_sales(client)
  replies = pipeline(client, count, i => "STORE order no={100 + i * 7919 % 1_000_003}")
  replies.count(reply => reply.starts_with("OK"))
}

fn others_go_on_after_a_large_clear(count: Size) {
  (client, other) = (connect(), connect())
  if store_orders(client, count) != count { panic("an order was refused") }
  reply = ask(client, "CLEAR order")
  if reply != "OK {count + 3}" and not reply.starts_with("ERR full ") { panic("CLEAR got {reply}") }
  check(other, "SAVEPOINT t", "OK")
  check(other, "ROLLBACK", "OK")
  check(client, "STORE order no=1", "OK ORDER#{count + 7}")
}

// There's room for about 300 more orders.
fn last_room_is_kept(count: Size, find: Str, change: Str, is_in_transaction: Bool) {
  (client, other) = (connect(), connect())
  if store_orders(client, count) != count { panic("an order was refused") }
  check(client, find, "OK")
  if is_in_transaction { check(client, "SAVEPOINT t", "OK") }
  for _ in 0..2 { check(client, change, "ERR full ") }
  if is_in_transaction { check(client, "STORE rep", "OK") }
  check(client, "COMMIT", "OK")

  check(other, "SAVEPOINT t", "OK")
  check(other, "ROLLBACK", "OK")
  check(other, "FIND FIRST customer", "OK")
  for number in 1..=100 { check(other, "STORE order no={-number}", "OK") }
}
