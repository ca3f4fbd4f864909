// A large CLEAR takes about as long as an ERASE of as many records, and others can read meanwhile.
import net
import tasks
import ./driver { check, connect, receive, send, send_all, time_of, with_server }
import ./samples { set_up_sales }

const order_count = 100_003

fn main() {
  with_server("1G", () => {
    (client, reader) = (connect(), connect())
    store_orders(client)

    check(client, "SAVEPOINT s", "OK")
    erase = time_of(() => check(client, "ERASE customer ALL", "OK {order_count - 1}"))
    check(client, "ROLLBACK", "OK")

    var read_count = 0
    clear = time_of(() => {
      send(client, "CLEAR order")
      read_count = reads_until_cleared(reader)
      if receive(client, 1) != ["OK {order_count}"] { panic("CLEAR missed some orders") }
    })

    if clear >= 10s or clear > erase * 3 { panic("CLEAR took {clear}, and ERASE took {erase}") }
    if read_count < 10 {
      panic("another session got only {read_count} replies meanwhile")
    }
  })
}

// All but two are CUSTOMER#5's, which is left current.
fn store_orders(client: net.Conn) {
  set_up_sales(client)
  send_all(client, List.filled_by(order_count - 3, i => "STORE order no={100 + i}"))
  check(client, "FIND KEY customer 2", "OK CUSTOMER#5 ")
}

// The first order is the first to go, so this would notice a CLEAR that showed when half done.
fn reads_until_cleared(reader: net.Conn) -> Int {
  var count = 0
  start = Clock.monotonic()
  while driver.ask(reader, "FIND ID ORDER#3") == "OK ORDER#3 NO=20" {
    count += 1
    _ = tasks.sleep(10ms)  // Reading flat out would slow the CLEAR that's being timed.
    if Clock.monotonic() - start >= 10s { panic("the orders are still there") }
  }

  check(reader, "FIND FIRST order", "ERR end ")
  count
}
