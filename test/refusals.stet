// A command that's refused for lack of memory leaves the server as much room as it had.
import net
import ./driver { ask, check, connect, pipeline, with_server }

fn main() {
  // That's about 72,000, or fewer in a development build.
  var capacity = 0
  with_server("64M", () => capacity = store_orders(connect(), 75_000))
  with_server("64M", () => others_go_on_after_a_large_clear(min(69_000, capacity - 3_000)))
}

// Returns how many were stored.
fn store_orders(client: net.Conn, count: Size) -> Size {
  driver.set_up_sales(client)
  replies = pipeline(client, count, i => "STORE order no={100 + i * 7919 % 1_000_003}")
  replies.count(reply => reply.starts_with("OK"))
}

fn others_go_on_after_a_large_clear(count: Size) {
  (client, other) = (connect(), connect())
  if store_orders(client, count) != count { panic("an order was refused") }
  reply = ask(client, "CLEAR order")
  if reply != "OK {count + 3}" and not reply.starts_with("ERR full ") { panic("CLEAR got {reply}") }
  check(other, "SAVEPOINT t", "OK")
  check(other, "ROLLBACK", "OK")
  check(client, "STORE order no=1", "OK ORDER#{count + 7}")
}
