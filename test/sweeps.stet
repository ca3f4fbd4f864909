// A sweep (src/sweep.stet) makes room, loses nobody's change, and only runs if there are holes.
import net
import tasks
import ./driver { check, connect, pipeline, receive, send, send_all, with_server }
import ./samples { text_of }

fn main() {
  // A development build needs this much for what fits in 64 MB.
  with_server("68M", docs_fit_once_the_orders_are_cleared)
  with_server("64M", nobody_loses_by_a_long_sweep)
  with_server("64M", nothing_is_swept_if_there_are_no_holes)
}

fn define_types(client: net.Conn) {
  check(client, "DEFINE RECORD customer name:TEXT", "OK")
  check(client, "DEFINE RECORD order note:TEXT", "OK")
  check(client, "DEFINE RECORD doc body:TEXT", "OK")
  check(
    client,
    "DEFINE CHAIN orders OWNER customer MEMBER order MANDATORY AUTOMATIC ORDER LAST",
    "OK",
  )
}

fn docs_fit_once_the_orders_are_cleared() {
  client = connect()
  define_types(client)
  names = List.filled_by(9_000, i => "\"{"{i}".pad_end(1_000, 'x')}\"")
  orders = List.filled(3, "STORE order note={text_of(1_000)}")
  send_all(client, names.flat_map(name => ["STORE customer name={name}"] + orders))

  check(client, "CLEAR order", "OK 27000")
  send_all(client, List.filled(9_000, "STORE doc body={text_of(3_000)}"))
  customers =
    pipeline(client, names.size, i => "FIND {if i == 0 { "FIRST" } else { "NEXT" }} customer")
  if customers != List.filled_by(names.size, i => "OK CUSTOMER#{4 * i + 1} NAME={names[i]}") {
    panic("the customers have changed")
  }
}

// So many customers stay that the sweep takes longer than a change would wait for its turn.
fn nobody_loses_by_a_long_sweep() {
  (client, eraser) = (connect(), connect())
  define_types(client)
  send_all(client, List.filled_by(16_000, i => {
    "STORE {if i % 4 == 3 { "order note" } else { "customer name" }}={text_of(i * 7919 % 4_000)}"
  }))

  check(client, "CLEAR order", "OK 4000")
  writers = List.filled_by(8, _ => connect())
  for writer in writers { send(writer, "SAVEPOINT s\nSTORE doc\nCOMMIT") }

  // Meanwhile another session reads and erases at once, and no round brings a record back.
  for i in 0..100 {
    time = driver.time_of(() => {
      check(eraser, "FIND FIRST customer", "OK CUSTOMER#{i + i / 3 + 1} ")
      check(eraser, "ERASE customer", "OK 1")
    })

    if time > 3s { panic("an erase took {time}") }
    _ = tasks.sleep(50ms)
  }

  stored = Set.of(writers.map(writer => receive(writer, 3).join(" ")))
  if stored != Set.of(List.filled_by(8, i => "OK OK DOC#{16_001 + i} OK")) {
    panic("a store was lost")
  }
}

// The footprint of a text of this size is well off, and a sweep of them all would take ten seconds.
fn nothing_is_swept_if_there_are_no_holes() {
  client = connect()
  define_types(client)
  store = "STORE doc body={text_of(2_100)}"
  send_all(client, List.filled(15_000, store))
  time = driver.time_of(() => {
    for _ in 0..3 {
      send_all(client, ["SAVEPOINT s", "CLEAR doc", "ROLLBACK", store])
    }

    for _ in 0..2_000 { send_all(client, ["FIND FIRST doc", "ERASE doc"]) }
    send_all(client, List.filled(2_000, store))
  })

  if time > 8s { panic("that took {time}") }
}
