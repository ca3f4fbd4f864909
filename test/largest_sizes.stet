// What only the built server can show: real sockets and large sizes.
import ./driver { ask, check, connect, receive, send, with_server }
import ./samples { all_quotes, widest_fields }

fn main() {
  with_server("1G", () => {
    many_clients_store_at_once()
    largest_record_comes_back_whole()
    driver.check_long_chain(connect(), 50_000)
  })
}

fn many_clients_store_at_once() {
  clients = List.filled_by(100, _ => connect())
  check(clients[0], "DEFINE RECORD VISIT", "OK")
  for client in clients { send(client, "SAVEPOINT S\nSTORE VISIT\nCOMMIT") }
  stored = Set.of(clients.map(client => receive(client, 3)[1]))
  if stored != Set.of(List.filled_by(100, i => "OK VISIT#{i + 1}")) { panic("a store was lost") }
}

fn largest_record_comes_back_whole() {
  client = connect()
  check(client, "DEFINE RECORD WIDE {widest_fields}", "OK")
  stored = ask(client, "STORE WIDE")
  for i in 0..250 { check(client, "MODIFY WIDE F{i}={all_quotes}", "OK") }
  check(client, "GET", "{stored} {List.filled_by(250, i => "F{i}={all_quotes}").join(" ")}")

  check(client, "GET".pad_end(65_536), stored)
  check(client, "GET".pad_end(65_537), "ERR limit ")
}
