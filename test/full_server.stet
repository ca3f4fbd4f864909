// The built server, with little memory.
import net
import ./driver { check, connect, repeated, send_all, send_what_fits, with_server }
import ./samples { longest_text, store_book }

const long_page_count = 4_000

type Leaving = erase | cascade | modify | disconnect | reconnect

fn main() {
  with_server("64M", full_server_refuses_data_until_some_is_erased)
  with_server("32M", silent_session_holds_on_to_nothing)
  with_server("32M", erased_records_make_room_while_others_are_silent)
  with_server("32M", savepoints_are_refused_when_they_dont_fit)
  with_server("32M", savepoint_on_a_full_server_stops_the_session)
  with_server("32M", cascade_is_refused_when_it_doesnt_fit)
  with_server("32M", full_server_accepts_a_clear_that_fits)
  with_server("32M", clear_is_refused_when_it_doesnt_fit)
  with_server("32M", transaction_survives_any_flood_of_changes)
  for way in Leaving.all {
    with_server("64M", () => many_sessions_get_the_gaps_of_a_long_text(way))
  }
}

fn full_server_refuses_data_until_some_is_erased() {
  client = connect()
  store = "STORE PAGE T={longest_text}"
  check(client, "DEFINE RECORD PAGE T:TEXT", "OK")
  _ = send_what_fits(client, List.filled(20_000, store))
  check(client, store, "ERR full ")
  for _ in 0..2_000 {
    check(client, "FIND FIRST PAGE", "OK")
    check(client, "ERASE PAGE", "OK 1")
  }

  check(client, store, "OK")
}

// If the gaps of all these members were kept for the silent session, they would take over 40 MB.
fn silent_session_holds_on_to_nothing() {
  (silent, busy) = (connect(), connect())
  check(busy, "DEFINE RECORD BOOK", "OK")
  check(busy, "DEFINE RECORD PAGE T:TEXT", "OK")
  check(busy, "DEFINE CHAIN C OWNER BOOK MEMBER PAGE OPTIONAL AUTOMATIC ORDER ASCENDING T", "OK")
  send_all(busy, ["STORE BOOK", "STORE PAGE", "STORE PAGE"])
  check(silent, "FIND FIRST PAGE", "OK PAGE#2")
  check(busy, "FIND FIRST PAGE", "OK PAGE#2")
  check(busy, "ERASE PAGE", "OK 1")

  send_all(busy, repeated(10_000, ["STORE PAGE T={longest_text}", "ERASE PAGE"]))
  check(silent, "FIND NEXT WITHIN C", "OK PAGE#3")
}

// What a session may have done just before it falls silent. Each reply is one line.
const last_words: List<Text> = [
  "GET",
  "FIND PRIOR PAGE",
  "TRACE ON",
  "STORE",
  "STORE NOTE",
  "STORE NOTE\nERASE NOTE ALL",
  "SAVEPOINT S\nSTORE NOTE\nCOMMIT",
  "SAVEPOINT S\nSTORE NOTE\nROLLBACK",
]

// The pages take over half of the memory, so there's room for them only once.
fn erased_records_make_room_while_others_are_silent() {
  busy = connect()
  check(busy, "DEFINE RECORD PAGE T:TEXT", "OK")
  check(busy, "DEFINE RECORD NOTE", "OK")
  store_long_pages(busy)
  silent = last_words.map(_ => connect())
  for i, session in silent {
    check(session, "FIND FIRST PAGE", "OK PAGE#1")
    for line in last_words[i].lines() { _ = driver.ask(session, line) }
  }

  send_all(busy, repeated(long_page_count, ["FIND FIRST PAGE", "ERASE PAGE"]))
  check(busy, "FIND FIRST PAGE", "ERR end ")
  store_long_pages(busy)
  first_page = driver.ask(busy, "FIND FIRST PAGE")
  for i, session in silent {
    if last_words[i] == "TRACE ON" {
      driver.send(session, "TRACE OFF")
      if driver.receive(session, 3)[0] != "SHIFTED SESSION PAGE#1 -> PAGE#1/ERASED" {
        panic("the trace has lost the session's position")
      }
    }

    check(session, "FIND NEXT PAGE", first_page)
  }
}

fn store_long_pages(client: net.Conn) {
  send_all(client, List.filled(long_page_count, "STORE PAGE T={longest_text}"))
}

// PAGE#2 has a long text, and is in as many chains as there can be, which are all sorted by it.
fn store_page_in_every_chain(client: net.Conn) {
  check(client, "DEFINE RECORD BOOK", "OK")
  check(client, "DEFINE RECORD PAGE T:TEXT", "OK")
  rules = "OWNER BOOK MEMBER PAGE OPTIONAL AUTOMATIC ORDER ASCENDING T"
  for i in 0..250 { check(client, "DEFINE CHAIN C{i} {rules}", "OK") }
  check(client, "STORE BOOK", "OK")
  check(client, "STORE PAGE T={longest_text}", "OK PAGE#2")
}

// A copy of the text for each gap of each session would take 100 MB.
fn many_sessions_get_the_gaps_of_a_long_text(way: Leaving) {
  writer = connect()
  store_page_in_every_chain(writer)
  sessions = List.filled_by(100, _ => connect())
  for session in sessions { check(session, "FIND FIRST PAGE", "OK PAGE#2") }
  check(writer, "STORE PAGE T=\"y\"", "OK PAGE#3")
  check(writer, "FIND FIRST PAGE", "OK PAGE#2")
  match way {
    :erase => check(writer, "ERASE PAGE", "OK 1")
    :cascade => check(writer, "ERASE PAGE ALL", "OK 1")
    :modify => check(writer, "MODIFY PAGE T=\"z\"", "OK")
    :disconnect => for i in 0..250 { check(writer, "DISCONNECT PAGE FROM C{i}", "OK") }
    :reconnect => for i in 0..250 {
      check(writer, "STORE BOOK", "OK")
      check(writer, "RECONNECT PAGE WITHIN C{i}", "OK")
    }
  }

  for session in sessions { check(session, "FIND NEXT WITHIN C0", "OK PAGE#3") }
}

fn savepoints_are_refused_when_they_dont_fit() {
  client = connect()
  store_page_in_every_chain(client)
  _ = send_what_fits(client, List.filled(1_000, "SAVEPOINT S"))
  check(client, "SAVEPOINT S", "ERR full ")
  check(client, "ROLLBACK", "OK")
}

// BOOK#1 owns as many pages as there's room for in 32 MB. Returns their number.
fn fill_server(client: net.Conn) -> Size {
  page_count = store_book(client, 120_000)
  check(client, "STORE PAGE", "ERR full ")
  page_count
}

// Outside a transaction, a full server would accept the ERASE and the DISCONNECT.
fn savepoint_on_a_full_server_stops_the_session() {
  client = connect()
  _ = fill_server(client)
  check(client, "FIND FIRST PAGE", "OK PAGE#2")
  check(client, "SAVEPOINT S", "ERR full ")
  for command in [
    "ERASE PAGE",
    "ERASE PAGE ALL",
    "CLEAR PAGE",
    "DISCONNECT PAGE FROM C",
    "STORE PAGE",
    "SAVEPOINT S",
    "FIND NEXT PAGE",
    "COMMIT",
  ] {
    check(client, command, "ERR no_transaction ")
  }

  check(client, "GET", "OK PAGE#2")
  check(client, "ROLLBACK", "OK")
  check(client, "ERASE PAGE", "OK 1")
}

fn cascade_is_refused_when_it_doesnt_fit() {
  client = connect()
  _ = fill_server(client)
  check(client, "FIND FIRST BOOK", "OK")
  check(client, "ERASE BOOK ALL", "ERR full ")
  check(client, "FIND NEXT WITHIN C", "OK PAGE#2")
}

fn full_server_accepts_a_clear_that_fits() {
  client = connect()
  store = "STORE PAGE T={longest_text}"
  check(client, "DEFINE RECORD PAGE T:TEXT", "OK")
  stored = send_what_fits(client, List.filled(10_000, store))
  check(client, store, "ERR full ")
  check(client, "CLEAR PAGE", "OK {stored}")
  store_long_pages(client)
}

fn clear_is_refused_when_it_doesnt_fit() {
  client = connect()
  _ = fill_server(client)
  check(client, "FIND FIRST BOOK", "OK")
  check(client, "CLEAR PAGE", "ERR full ")
  check(client, "FIND NEXT WITHIN C", "OK PAGE#2")
}

// Each flood is a FIND and a change, which are sent over and over on a server that's nearly full.
const floods: List<(Text, Text)> = [
  ("FIND NEXT PAGE", "ERASE PAGE"),
  ("FIND NEXT PAGE", "DISCONNECT PAGE FROM C"),
  ("FIND NEXT PAGE", "RECONNECT PAGE WITHIN C"),
  ("FIND NEXT PAGE", "MODIFY PAGE"),
  ("FIND LAST PAGE", "STORE PAGE"),
  ("FIND FIRST BOOK", "ERASE BOOK PERMANENT"),
  ("FIND FIRST BOOK", "ERASE BOOK SELECTIVE"),
  ("FIND FIRST BOOK", "ERASE BOOK ALL"),
  ("FIND FIRST BOOK", "CLEAR BOOK"),
  ("FIND FIRST BOOK", "CLEAR PAGE"),
]

fn transaction_survives_any_flood_of_changes() {
  client = connect()
  page_count = fill_server(client) - 8_000
  send_all(client, repeated(8_000, ["FIND LAST PAGE", "ERASE PAGE"]))
  for (find, change) in floods {
    check(client, "FIND FIRST PAGE", "OK PAGE#2")
    check(client, "SAVEPOINT S", "OK")
    count = if find.ends_with("BOOK") { 1 } else { page_count - 1 }
    _ = send_what_fits(client, repeated(count, [find, change]))
    check(client, "ROLLBACK", "OK")
  }
}
