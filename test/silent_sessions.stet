// Sessions that are silent keep their places, and don't use up the memory that others need.
import ./driver { check, connect, repeated, send_all, with_server }
import ./samples { long_page_count, longest_text, store_long_pages, store_page_in_every_chain }

fn main() {
  with_server("32M", silent_session_holds_on_to_nothing)
  with_server("32M", erased_records_make_room_while_others_are_silent)
  for way in Leaving.all {
    with_server("64M", () => many_sessions_get_the_gaps_of_a_long_text(way))
  }
}

// If the gaps of all these members were kept for the silent session, they would take over 40 MB.
fn silent_session_holds_on_to_nothing() {
  (silent, busy) = (connect(), connect())
  check(busy, "DEFINE RECORD BOOK", "OK")
  check(busy, "DEFINE RECORD PAGE T:TEXT", "OK")
  check(busy, "DEFINE CHAIN C OWNER BOOK MEMBER PAGE OPTIONAL AUTOMATIC ORDER ASCENDING T", "OK")
  send_all(busy, ["STORE BOOK", "STORE PAGE", "STORE PAGE"])
  check(silent, "FIND FIRST PAGE", "OK PAGE#2")
  check(busy, "FIND FIRST PAGE", "OK PAGE#2")
  check(busy, "ERASE PAGE", "OK 1")

  send_all(busy, repeated(10_000, ["STORE PAGE T={longest_text}", "ERASE PAGE"]))
  check(silent, "FIND NEXT WITHIN C", "OK PAGE#3")
}

// What a session may have done just before it falls silent. Each reply is one line.
const last_words: List<Text> = [
  "GET",
  "FIND PRIOR PAGE",
  "TRACE ON",
  "STORE",
  "STORE NOTE",
  "STORE NOTE\nERASE NOTE ALL",
  "SAVEPOINT S\nSTORE NOTE\nCOMMIT",
  "SAVEPOINT S\nSTORE NOTE\nROLLBACK",
]

// There's room for the pages only once.
fn erased_records_make_room_while_others_are_silent() {
  busy = connect()
  check(busy, "DEFINE RECORD PAGE T:TEXT", "OK")
  check(busy, "DEFINE RECORD NOTE", "OK")
  store_long_pages(busy)
  silent = last_words.map(_ => connect())
  for i, session in silent {
    check(session, "FIND FIRST PAGE", "OK PAGE#1")
    for line in last_words[i].lines() { _ = driver.ask(session, line) }
  }

  send_all(busy, repeated(long_page_count, ["FIND FIRST PAGE", "ERASE PAGE"]))
  check(busy, "FIND FIRST PAGE", "ERR end ")
  store_long_pages(busy)
  first_page = driver.ask(busy, "FIND FIRST PAGE")
  for i, session in silent {
    if last_words[i] == "TRACE ON" {
      driver.send(session, "TRACE OFF")
      if driver.receive(session, 3)[0] != "SHIFTED SESSION PAGE#1 -> PAGE#1/ERASED" {
        panic("the trace has lost the session's position")
      }
    }

    check(session, "FIND NEXT PAGE", first_page)
  }
}

type Leaving = erase | cascade | modify | disconnect | reconnect

// A copy of the text for each gap of each session would take 100 MB.
fn many_sessions_get_the_gaps_of_a_long_text(way: Leaving) {
  writer = connect()
  store_page_in_every_chain(writer)
  sessions = List.filled_by(100, _ => connect())
  for session in sessions { check(session, "FIND FIRST PAGE", "OK PAGE#2") }
  check(writer, "STORE PAGE T=\"y\"", "OK PAGE#3")
  check(writer, "FIND FIRST PAGE", "OK PAGE#2")
  match way {
    :erase => check(writer, "ERASE PAGE", "OK 1")
    :cascade => check(writer, "ERASE PAGE ALL", "OK 1")
    :modify => check(writer, "MODIFY PAGE T=\"z\"", "OK")
    :disconnect => for i in 0..250 { check(writer, "DISCONNECT PAGE FROM C{i}", "OK") }
    :reconnect => for i in 0..250 {
      check(writer, "STORE BOOK", "OK")
      check(writer, "RECONNECT PAGE WITHIN C{i}", "OK")
    }
  }

  for session in sessions { check(session, "FIND NEXT WITHIN C0", "OK PAGE#3") }
}
