// Erased records give their room back, even if they were stored in between records that stay.
import ./driver { check, connect, pipeline, send_all, with_server }

fn main() {
  // A development build needs this much for what fits in 64 MB.
  with_server("68M", docs_fit_once_the_orders_are_cleared)
}

fn text(size: Size) -> Text { "\"{"x".repeat(size)}\"" }

fn docs_fit_once_the_orders_are_cleared() {
  client = connect()
  check(client, "DEFINE RECORD customer name:TEXT", "OK")
  check(client, "DEFINE RECORD order note:TEXT", "OK")
  check(client, "DEFINE RECORD doc body:TEXT", "OK")
  check(
    client,
    "DEFINE CHAIN orders OWNER customer MEMBER order MANDATORY AUTOMATIC ORDER LAST",
    "OK",
  )
  names = List.filled_by(9_000, i => "\"{"{i}".pad_end(1_000, 'x')}\"")
  orders = List.filled(3, "STORE order note={text(1_000)}")
  send_all(client, names.flat_map(name => ["STORE customer name={name}"] + orders))

  check(client, "CLEAR order", "OK 27000")
  send_all(client, List.filled(9_000, "STORE doc body={text(3_000)}"))
  customers =
    pipeline(client, names.size, i => "FIND {if i == 0 { "FIRST" } else { "NEXT" }} customer")
  if customers != List.filled_by(names.size, i => "OK CUSTOMER#{4 * i + 1} NAME={names[i]}") {
    panic("the customers have changed")
  }
}
