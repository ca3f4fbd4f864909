// How the server starts to listen, how many connections it takes, and what it does when a client
// finishes sending.
import exec
import net
import tasks
import ./driver { check, connect, receive, send, with_server }
import ./samples { set_up_sales }

fn main() {
  with_server("1G", exit_code_says_why_it_didnt_start)
  with_server("1G", many_clients_store_at_once)
  with_server("16MB", memory_limits_the_connections)
  with_server("1G", last_line_isnt_run_if_its_cut_off)
  with_server("1G", client_that_has_finished_sending_holds_nobody_up)
}

fn exit_code_says_why_it_didnt_start() {
  check_exit_code([], 2)
  check_exit_code(["--listen", "nonsense"], 2)
  check_exit_code(["--listen", driver.address()], 1)
  check(connect(), "SCHEMA", "OK")
}

fn check_exit_code(arguments: [Text], expected: Int) {
  ended = exec.run(driver.server_command(arguments), timeout: 60s) catch e { panic("{e}") }
  if ended.code() != expected { panic("with {arguments}, the exit code is {ended.code()}") }
}

fn many_clients_store_at_once() {
  clients = List.filled_by(100, _ => connect())
  check(clients[0], "DEFINE RECORD VISIT", "OK")
  for client in clients { send(client, "SAVEPOINT S\nSTORE VISIT\nCOMMIT") }
  stored = Set.of(clients.map(client => receive(client, 3)[1]))
  if stored != Set.of(List.filled_by(100, i => "OK VISIT#{i + 1}")) { panic("a store was lost") }
}

fn memory_limits_the_connections() {
  var clients = List<net.Conn>()
  for _ in 0..32 {
    client = connect()
    check(client, "SCHEMA", "OK")
    clients.push(client)
  }

  extra = connect()
  check(extra, "SCHEMA", "ERR limit ")
  check_rest(extra, "")
  for client in clients { check(client, "SCHEMA", "OK") }

  _ = clients.pop()
  _ = tasks.sleep(1s)
  check(connect(), "SCHEMA", "OK")
}

fn last_line_isnt_run_if_its_cut_off() {
  client = connect()
  set_up_sales(client)
  client.add("STORE order no=40\nSTORE order no=5".bytes) catch e { panic("{e}") }
  Net.shutdown(client)
  check_rest(client, "OK ORDER#7\n")
  check(connect(), "FIND LAST order", "OK ORDER#7 ")
}

fn client_that_has_finished_sending_holds_nobody_up() {
  (client, other) = (connect(), connect())
  set_up_sales(client)
  send(client, "SAVEPOINT t\nSTORE order no=40")
  Net.shutdown(client)
  _ = tasks.sleep(1s)
  check(other, "STORE rep", "OK REP#7")
  check(other, "FIND KEY order 40", "ERR not_found ")
  check_rest(client, "OK\nOK ORDER#7\n")
}

// Reads until the server closes the connection.
fn check_rest(client: net.Conn, expected: Str) {
  var rest = List<u8>()
  while (client.next() catch e { panic("{e}") }) is some(more) { rest.extend(more) }
  if rest != expected.bytes { panic("the last replies were {rest.utf8_lossy()}") }
}
