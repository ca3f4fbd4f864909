// A server that's full refuses what doesn't fit, accepts what does, and keeps the connection.
import net
import ./driver { check, connect, repeated, send_all, send_what_fits, with_server }
import ./samples { longest_text, store_book, store_long_pages, store_page_in_every_chain }

fn main() {
  with_server("64M", full_server_refuses_data_until_some_is_erased)
  with_server("32M", savepoints_are_refused_when_they_dont_fit)
  with_server("32M", savepoint_on_a_full_server_stops_the_session)
  with_server("32M", cascade_is_refused_when_it_doesnt_fit)
  with_server("32M", full_server_accepts_a_clear_that_fits)
  with_server("32M", clear_is_refused_when_it_doesnt_fit)
  with_server("32M", transaction_survives_any_flood_of_changes)
}

fn full_server_refuses_data_until_some_is_erased() {
  client = connect()
  store = "STORE PAGE T={longest_text}"
  check(client, "DEFINE RECORD PAGE T:TEXT", "OK")
  _ = send_what_fits(client, List.filled(20_000, store))
  check(client, store, "ERR full ")
  for _ in 0..2_000 {
    check(client, "FIND FIRST PAGE", "OK")
    check(client, "ERASE PAGE", "OK 1")
  }

  check(client, store, "OK")
}

fn savepoints_are_refused_when_they_dont_fit() {
  client = connect()
  store_page_in_every_chain(client)
  _ = send_what_fits(client, List.filled(1_000, "SAVEPOINT S"))
  check(client, "SAVEPOINT S", "ERR full ")
  check(client, "ROLLBACK", "OK")
}

// BOOK#1 owns as many pages as there's room for in 32 MB. Returns their number.
fn fill_server(client: net.Conn) -> Size {
  page_count = store_book(client, 120_000)
  check(client, "STORE PAGE", "ERR full ")
  page_count
}

// Outside a transaction, a full server would accept the ERASE and the DISCONNECT.
fn savepoint_on_a_full_server_stops_the_session() {
  client = connect()
  _ = fill_server(client)
  check(client, "FIND FIRST PAGE", "OK PAGE#2")
  check(client, "SAVEPOINT S", "ERR full ")
  for command in [
    "ERASE PAGE",
    "ERASE PAGE ALL",
    "CLEAR PAGE",
    "DISCONNECT PAGE FROM C",
    "STORE PAGE",
    "SAVEPOINT S",
    "FIND NEXT PAGE",
    "COMMIT",
  ] {
    check(client, command, "ERR no_transaction ")
  }

  check(client, "GET", "OK PAGE#2")
  check(client, "ROLLBACK", "OK")
  check(client, "ERASE PAGE", "OK 1")
}

fn cascade_is_refused_when_it_doesnt_fit() {
  client = connect()
  _ = fill_server(client)
  check(client, "FIND FIRST BOOK", "OK")
  check(client, "ERASE BOOK ALL", "ERR full ")
  check(client, "FIND NEXT WITHIN C", "OK PAGE#2")
}

fn full_server_accepts_a_clear_that_fits() {
  client = connect()
  store = "STORE PAGE T={longest_text}"
  check(client, "DEFINE RECORD PAGE T:TEXT", "OK")
  stored = send_what_fits(client, List.filled(10_000, store))
  check(client, store, "ERR full ")
  check(client, "CLEAR PAGE", "OK {stored}")
  store_long_pages(client)
}

fn clear_is_refused_when_it_doesnt_fit() {
  client = connect()
  _ = fill_server(client)
  check(client, "FIND FIRST BOOK", "OK")
  check(client, "CLEAR PAGE", "ERR full ")
  check(client, "FIND NEXT WITHIN C", "OK PAGE#2")
}

// Each flood is a FIND and a change, which are sent over and over on a server that's nearly full.
const floods: List<(Text, Text)> = [
  ("FIND NEXT PAGE", "ERASE PAGE"),
  ("FIND NEXT PAGE", "DISCONNECT PAGE FROM C"),
  ("FIND NEXT PAGE", "RECONNECT PAGE WITHIN C"),
  ("FIND NEXT PAGE", "MODIFY PAGE"),
  ("FIND LAST PAGE", "STORE PAGE"),
  ("FIND FIRST BOOK", "ERASE BOOK PERMANENT"),
  ("FIND FIRST BOOK", "ERASE BOOK SELECTIVE"),
  ("FIND FIRST BOOK", "ERASE BOOK ALL"),
  ("FIND FIRST BOOK", "CLEAR BOOK"),
  ("FIND FIRST BOOK", "CLEAR PAGE"),
]

fn transaction_survives_any_flood_of_changes() {
  client = connect()
  page_count = fill_server(client) - 8_000
  send_all(client, repeated(8_000, ["FIND LAST PAGE", "ERASE PAGE"]))
  for (find, change) in floods {
    check(client, "FIND FIRST PAGE", "OK PAGE#2")
    check(client, "SAVEPOINT S", "OK")
    count = if find.ends_with("BOOK") { 1 } else { page_count - 1 }
    _ = send_what_fits(client, repeated(count, [find, change]))
    check(client, "ROLLBACK", "OK")
  }
}
