// The largest replies and records, on a built server that's small and full.
import net
import ./driver { check, connect, with_server }
import ./samples { all_quotes, longest_text, widest_fields }

const wide_definition = "DEFINE RECORD WIDE {widest_fields} KEY F0"
const pad_fields = "S={longest_text}"

fn main() {
  with_server("64M", full_server_lists_a_large_schema)
  with_server("64M", full_server_shows_a_large_record)
  with_server("32M", large_record_is_modified_once_there_is_room)
  for memory_limit in ["16M", "32M"] {
    with_server(memory_limit, large_changes_are_made_or_refused)
  }

  with_server("32M", slow_readers_all_get_whole_replies)
  for is_in_transaction in [false, true] { full_server_answers_as_an_empty_one(is_in_transaction) }
}

fn full_server_lists_a_large_schema() {
  client = connect()
  definitions = define_wide_types(client, 249)
  last_pad = fill_with_pads(client)
  check_whole(client, "SCHEMA", definitions + ["DEFINE RECORD PAD S:TEXT", "OK"])
  check_whole(client, "GET", [last_pad])
}

fn full_server_shows_a_large_record() {
  client = connect()
  fields = store_wide_record(client)
  _ = fill_with_pads(client)
  check_whole(client, "FIND FIRST WIDE", ["OK WIDE#1 {fields}"])
  check_whole(client, "GET", ["OK WIDE#1 {fields}"])
}

fn large_record_is_modified_once_there_is_room() {
  (client, filler) = (connect(), connect())
  _ = store_wide_record(client)
  _ = fill_with_pads(filler)
  while driver.ask(client, "MODIFY WIDE F1=\"a\"").starts_with("ERR full ") { erase_pad(filler) }
  check(client, "GET", "OK WIDE#1 F0={all_quotes} F1=\"a\" ")
}

// Each kind of change is tried on the largest record, as the server goes from full to having room.
fn large_changes_are_made_or_refused() {
  (client, filler) = (connect(), connect())
  record = "OK WIDE#1 {store_wide_record(client)}"
  check(client, "DEFINE RECORD BIN", "OK")
  check(client, "STORE BIN", "OK")
  rules = "OWNER BIN MEMBER WIDE OPTIONAL MANUAL ORDER ASCENDING F1"
  for name in ["IN", "OUT"] { check(client, "DEFINE CHAIN {name} {rules}", "OK") }
  driver.send_all(client, ["FIND FIRST BIN", "CONNECT WIDE TO IN"])
  changes: List<Text> = [
    "STORE WIDE {List.filled_by(7, i => "F{i + 1}={all_quotes}").join(" ")}",
    "MODIFY WIDE F0=\"a\"",
    "MODIFY WIDE F1=\"a\"",
    "CONNECT WIDE TO OUT",
    "RECONNECT WIDE WITHIN IN",
    "DISCONNECT WIDE FROM IN",
    "ERASE WIDE",
    "ERASE WIDE ALL",
  ]

  _ = fill_with_pads(filler)
  var made = Set<Text>()
  while made.size < changes.size {
    for _ in 0..20 { erase_pad(filler) }
    for change in changes {
      if driver.ask(client, "SAVEPOINT S").starts_with("ERR full ") {
        check(client, "ROLLBACK", "OK")
        break
      }

      reply = driver.ask(client, change)
      if reply.starts_with("OK") {
        made.add(change)
      } else if reply.starts_with("ERR full ") {
        check_whole(client, "GET", [record])
      } else {
        panic("{change.first_bytes(80)}: {reply}")
      }

      check(client, "ROLLBACK", "OK")
    }
  }
}

fn erase_pad(client: net.Conn) {
  check(client, "FIND LAST PAD", "OK")
  check(client, "ERASE PAD", "OK 1")
}

// Each reader asks for more than its socket holds, and then waits for the others to read theirs.
fn slow_readers_all_get_whole_replies() {
  writer = connect()
  record = "OK WIDE#1 {store_wide_record(writer)}"
  definitions = define_wide_types(writer, 248)
  _ = fill_with_pads(writer)
  expected = [record, wide_definition] + definitions + ["DEFINE RECORD PAD S:TEXT", "OK", record]

  readers = List.filled_by(55, _ => connect())
  for reader in readers { driver.send(reader, "FIND FIRST WIDE\nSCHEMA\nGET") }
  check_whole(writer, "FIND FIRST WIDE", [record])
  for i, reader in readers {
    if driver.receive(reader, expected.size) != expected { panic("reader {i} got other replies") }
  }
}

// Each of these has a large reply or a large trace, or works on a large record.
fn large_commands() -> List<Text> {
  chain = long_name("C0")
  finds: List<Text> = [
    "ID WIDE#1",
    "KEY WIDE {all_quotes}",
    "FIRST WIDE",
    "LAST WIDE",
    "CURRENT WIDE",
    "FIRST WITHIN {chain}",
    "LAST WITHIN {chain}",
    "NEXT WITHIN {chain}",
    "PRIOR WITHIN {chain}",
  ]

  finds.flat_map(find => ["FIND FIRST {long_name("T0")}", "FIND {find}"])
    + ["FIND CURRENT", "FIND CURRENT WITHIN {chain}", "GET", "SCHEMA", "POSITIONS"]
}

// However full it is, a server gives the same replies and the same trace as one with room.
fn full_server_answers_as_an_empty_one(is_in_transaction: Bool) {
  commands = large_commands()
  var script = commands + ["TRACE ON"] + commands
  if is_in_transaction { script.push("COMMIT") }
  script.extend(["DISCONNECT WIDE FROM {long_name("C0")}", "ERASE WIDE", "POSITIONS"])

  var expected = List<List<Text>>()
  with_server("1G", () => {
    client = start_largest_session(is_in_transaction, is_full: false)
    for command in script {
      driver.send(client, command)
      reply = driver.receive_reply(client)
      if not reply[reply.size - 1].starts_with("OK") { panic("{command} was refused") }
      expected.push(reply)
    }
  })

  for memory_limit in ["16M", "32M", "64M"] {
    with_server(memory_limit, () => {
      client = start_largest_session(is_in_transaction, is_full: true)
      for i, command in script { check_whole(client, command, expected[i]) }
    })
  }
}

// There are as many record types and chain types as there can be, and each has a position.
fn start_largest_session(is_in_transaction: Bool, is_full: Bool) -> net.Conn {
  client = connect()
  _ = store_wide_record(client)
  _ = define_wide_types(client, 248)
  for i in 0..248 { check(client, "STORE {long_name("T{i}")}", "OK") }
  rules = "OWNER {long_name("T0")} MEMBER WIDE OPTIONAL MANUAL ORDER LAST"
  for i in 0..250 {
    check(client, "DEFINE CHAIN {long_name("C{i}")} {rules}", "OK")
  }

  check(client, "FIND FIRST {long_name("T0")}", "OK")
  for i in 0..250 { check(client, "CONNECT WIDE TO {long_name("C{i}")}", "OK") }

  if is_in_transaction { check(client, "SAVEPOINT S", "OK") }
  _ = fill_with_pads(client, if is_full { Int.max_value() } else { 1 })
  check(client, "FIND FIRST PAD", "OK")
  client
}

fn check_whole(client: net.Conn, command: Str, expected: [Text]) {
  driver.send(client, command)
  reply = driver.receive_reply(client)
  if reply != expected { panic("{command}: {reply[reply.size - 1].first_bytes(80)}") }
}

fn long_name(start: Str) -> Text { start.pad_end(32, 'X') }

// Returns the definitions.
fn define_wide_types(client: net.Conn, count: Size) -> List<Text> {
  fields = List.filled_by(250, i => "{long_name("F{i}")}:NUMBER").join(" ")
  definitions = List.filled_by(count, i => "DEFINE RECORD {long_name("T{i}")} {fields}")
  for definition in definitions { check(client, definition, "OK") }
  definitions
}

// Returns its fields as a reply has them, which take two megabytes.
fn store_wide_record(client: net.Conn) -> Text {
  check(client, wide_definition, "OK")
  check(client, "STORE WIDE", "OK")
  fields = List.filled_by(250, i => "F{i}={all_quotes}")
  for field in fields { check(client, "MODIFY WIDE {field}", "OK") }
  fields.join(" ")
}

// Returns what GET shows of the last pad.
fn fill_with_pads(client: net.Conn, max_count: Int = Int.max_value()) -> Text {
  check(client, "DEFINE RECORD PAD S:TEXT", "OK")
  var last = ""
  for _ in 0..max_count {
    reply = driver.ask(client, "STORE PAD {pad_fields}")
    if reply.starts_with("ERR full ") { break }
    if not reply.starts_with("OK ") { panic("a pad got {reply}") }
    last = reply
  }

  "{last} {pad_fields}"
}
