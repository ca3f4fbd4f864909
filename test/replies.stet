// The largest replies, from a built server that's small and full.
import net
import ./driver { check, connect, with_server }

const quotes = "\"{"\"\"".repeat(4_000)}\""
const pad_fields = "S=\"{"x".repeat(4_000)}\""

fn main() {
  with_server("64M", full_server_lists_a_large_schema)
  with_server("64M", full_server_shows_a_large_record)
}

fn full_server_lists_a_large_schema() {
  client = connect()
  definitions = define_wide_types(client, 249)
  last_pad = fill_with_pads(client)
  check_whole(client, "SCHEMA", definitions + ["DEFINE RECORD PAD S:TEXT", "OK"])
  check_whole(client, "GET", [last_pad])
}

fn full_server_shows_a_large_record() {
  client = connect()
  fields = store_wide_record(client)
  _ = fill_with_pads(client)
  check_whole(client, "FIND FIRST WIDE", ["OK WIDE#1 {fields}"])
  check_whole(client, "GET", ["OK WIDE#1 {fields}"])
}

fn check_whole(client: net.Conn, command: Str, expected: [Text]) {
  driver.send(client, command)
  reply = driver.receive_reply(client)
  if reply != expected { panic("{command}: {reply[reply.size - 1].first_bytes(80)}") }
}

fn long_name(start: Str) -> Text { start.pad_end(32, 'X') }

// Returns the definitions.
fn define_wide_types(client: net.Conn, count: Size) -> List<Text> {
  fields = List.filled_by(250, i => "{long_name("F{i}")}:NUMBER").join(" ")
  definitions = List.filled_by(count, i => "DEFINE RECORD {long_name("T{i}")} {fields}")
  for definition in definitions { check(client, definition, "OK") }
  definitions
}

// Returns its fields as a reply has them, which take two megabytes.
fn store_wide_record(client: net.Conn) -> Text {
  check(client, "DEFINE RECORD WIDE {List.filled_by(250, i => "F{i}:TEXT").join(" ")}", "OK")
  check(client, "STORE WIDE", "OK")
  fields = List.filled_by(250, i => "F{i}={quotes}")
  for field in fields { check(client, "MODIFY WIDE {field}", "OK") }
  fields.join(" ")
}

// Returns what GET shows of the last pad.
fn fill_with_pads(client: net.Conn) -> Text {
  check(client, "DEFINE RECORD PAD S:TEXT", "OK")
  var last = ""
  loop {
    reply = driver.ask(client, "STORE PAD {pad_fields}")
    if reply.starts_with("ERR full ") { return "{last} {pad_fields}" }
    if not reply.starts_with("OK ") { panic("a pad got {reply}") }
    last = reply
  }
}
