// What only the built server can show: real sockets, large sizes and the limit on memory.
import ./driver { ask, check, connect, receive, send, with_server }

fn main() {
  with_server("1G", () => {
    many_clients_store_at_once()
    largest_record_comes_back_whole()
    driver.check_long_chain(connect(), 50_000)
  })

  with_server("64M", full_server_refuses_data_until_some_is_erased)
  with_server("32M", silent_session_holds_on_to_nothing)
}

fn many_clients_store_at_once() {
  clients = List.filled_by(100, _ => connect())
  check(clients[0], "DEFINE RECORD VISIT", "OK")
  for client in clients { send(client, "SAVEPOINT S\nSTORE VISIT\nCOMMIT") }
  stored = Set.of(clients.map(client => receive(client, 3)[1]))
  if stored != Set.of(List.filled_by(100, i => "OK VISIT#{i + 1}")) { panic("a store was lost") }
}

fn largest_record_comes_back_whole() {
  client = connect()
  value = "\"{"\"\"".repeat(4_000)}\""
  check(client, "DEFINE RECORD WIDE {List.filled_by(250, i => "F{i}:TEXT").join(" ")}", "OK")
  stored = ask(client, "STORE WIDE")
  for i in 0..250 { check(client, "MODIFY WIDE F{i}={value}", "OK") }
  check(client, "GET", "{stored} {List.filled_by(250, i => "F{i}={value}").join(" ")}")

  check(client, "GET".pad_end(65_536), stored)
  check(client, "GET".pad_end(65_537), "ERR limit ")
}

fn full_server_refuses_data_until_some_is_erased() {
  client = connect()
  store = "STORE PAGE T=\"{"x".repeat(4_000)}\""
  check(client, "DEFINE RECORD PAGE T:TEXT", "OK")
  _ = driver.pipeline(client, 20_000, _ => store)
  check(client, store, "ERR full ")
  for _ in 0..2_000 {
    check(client, "FIND FIRST PAGE", "OK")
    check(client, "ERASE PAGE", "OK 1")
  }

  check(client, store, "OK")
}

// If the gaps of all these members were kept for the silent session, they would take over 40 MB.
fn silent_session_holds_on_to_nothing() {
  (silent, busy) = (connect(), connect())
  check(busy, "DEFINE RECORD BOOK", "OK")
  check(busy, "DEFINE RECORD PAGE T:TEXT", "OK")
  check(busy, "DEFINE CHAIN C OWNER BOOK MEMBER PAGE OPTIONAL AUTOMATIC ORDER ASCENDING T", "OK")
  for command in ["STORE BOOK", "STORE PAGE", "STORE PAGE"] { check(busy, command, "OK") }
  check(silent, "FIND FIRST PAGE", "OK PAGE#2")
  check(busy, "FIND FIRST PAGE", "OK PAGE#2")
  check(busy, "ERASE PAGE", "OK 1")

  store = "STORE PAGE T=\"{"x".repeat(4_000)}\""
  replies = driver.pipeline(busy, 20_000, i => if i % 2 == 0 { store } else { "ERASE PAGE" })
  if not replies.all(reply => reply.starts_with("OK")) { panic("the server filled up") }
  check(silent, "FIND NEXT WITHIN C", "OK PAGE#3")
}
