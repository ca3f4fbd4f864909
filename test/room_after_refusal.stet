// A command that's refused for lack of memory leaves the server as much room as it had.
import net
import ./driver { ask, check, connect, send_what_fits, with_server }
import ./samples { set_up_sales, store_book }

// Each of these needs memory for every page.
const large_changes: List<Text> = ["CLEAR page", "ERASE book ALL"]

fn main() {
  order_count = min(69_000, capacity("64M", store_orders) - 3_000)
  with_server("64M", () => others_go_on_after_a_large_clear(order_count))

  page_count = capacity("32M", store_book) - 1_000
  for change in large_changes {
    for is_in_transaction in [false, true] {
      with_server("32M", () => last_room_is_kept(page_count, change, is_in_transaction))
    }
  }
}

// How many records fit. A development build has room for fewer.
fn capacity(memory_limit: Str, store: fn(net.Conn, Size) -> Size) -> Size {
  var count = 0
  with_server(memory_limit, () => count = store(connect(), 120_000))
  count
}

// Returns how many were stored.
fn store_orders(client: net.Conn, count: Size) -> Size {
  set_up_sales(client)
  send_what_fits(client, List.filled_by(count, i => "STORE order no={100 + i * 7919 % 1_000_003}"))
}

fn others_go_on_after_a_large_clear(count: Size) {
  (client, other) = (connect(), connect())
  if store_orders(client, count) != count { panic("an order was refused") }
  reply = ask(client, "CLEAR order")
  if reply != "OK {count + 3}" and not reply.starts_with("ERR full ") { panic("CLEAR got {reply}") }
  check(other, "SAVEPOINT t", "OK")
  check(other, "ROLLBACK", "OK")
  check(client, "STORE order no=1", "OK ORDER#{count + 7}")
}

// There's room for about 1,000 more pages, which is 250 KB.
fn last_room_is_kept(count: Size, change: Str, is_in_transaction: Bool) {
  (client, other) = (connect(), connect())
  if store_book(client, count) != count { panic("a page was refused") }
  check(client, "FIND FIRST book", "OK")
  if is_in_transaction { check(client, "SAVEPOINT t", "OK") }
  for _ in 0..2 { check(client, change, "ERR full ") }
  if is_in_transaction { check(client, "STORE page", "OK") }
  check(client, "COMMIT", "OK")

  check(other, "SAVEPOINT t", "OK")
  check(other, "ROLLBACK", "OK")
  check(other, "FIND FIRST book", "OK")
  for _ in 0..500 { check(other, "STORE page", "OK") }
}
