// The longest sort keys, on a built server that's too small for them all.
import net
import ./driver { check, connect, with_server }
import ./samples { longest_text, widest_fields }

const chain_count = 100

// As many long values as fit in a line.
const long_fields = List.filled_by(16, i => "F{i}={longest_text}").join(" ")

fn main() {
  for memory_limit in ["16M", "32M", "64M"] {
    for duplicates in ["FIRST", "NOT ALLOWED"] {
      with_server(memory_limit, () => long_keys_are_stored_or_refused(duplicates))
      with_server(memory_limit, () => keys_grow_until_they_are_refused(duplicates))
      with_server(memory_limit, () => longest_key_is_connected_or_refused(duplicates))
    }
  }
}

fn long_keys_are_stored_or_refused(duplicates: Str) {
  client = start("AUTOMATIC", duplicates)
  send_until_full(client, 20, i => "STORE WIDE {long_fields} F16=\"{i}\"")
  check(client, "ERASE WIDE", "OK 1")
  check(client, "FIND FIRST BIN", "OK")  // The gaps have kept the erased record's keys until now.
  check(client, "STORE WIDE {long_fields}", "OK")
  check_searches_when_full(client)
}

fn keys_grow_until_they_are_refused(duplicates: Str) {
  client = start("AUTOMATIC", duplicates)
  check(client, "STORE WIDE", "OK")
  send_until_full(client, 249, i => "MODIFY WIDE F{i}={longest_text}")
  check(client, "MODIFY WIDE F249=\"a\"", "OK")
  check_searches_when_full(client)
}

fn longest_key_is_connected_or_refused(duplicates: Str) {
  client = start("MANUAL", duplicates)
  check(client, "STORE WIDE", "OK")
  for i in 0..250 { check(client, "MODIFY WIDE F{i}={longest_text}", "OK") }
  send_until_full(client, chain_count, i => "CONNECT WIDE TO C{i}")
  check(client, "RECONNECT WIDE WITHIN C0", "ERR full ")
  check_searches_when_full(client)
}

// Each chain type is sorted on all of WIDE's fields but the last.
fn start(insertion: Str, duplicates: Str) -> net.Conn {
  client = connect()
  check(client, "DEFINE RECORD BIN", "OK")
  check(client, "DEFINE RECORD PAD S:TEXT", "OK")
  check(client, "DEFINE RECORD WIDE {widest_fields}", "OK")
  key = List.filled_by(249, i => "DESCENDING F{i}").join(" ")
  rules = "OWNER BIN MEMBER WIDE OPTIONAL {insertion} ORDER {key} DUPLICATES {duplicates}"
  for i in 0..chain_count { check(client, "DEFINE CHAIN C{i} {rules}", "OK") }
  check(client, "STORE BIN", "OK")
  client
}

fn send_until_full(client: net.Conn, max_count: Int, command: fn(Int) -> Text) {
  for i in 0..max_count {
    reply = driver.ask(client, command(i))
    if reply.starts_with("ERR full ") { return }
    if not reply.starts_with("OK") { panic("{command(i).first_bytes(80)}: {reply}") }
  }

  panic("{command(0).first_bytes(80)} was never refused")
}

fn check_searches_when_full(client: net.Conn) {
  send_until_full(client, 20_000, _ => "STORE PAD S={longest_text}")
  check(client, "FIND LAST WITHIN C0 USING {long_fields.replace("x\"", "y\"")}", "ERR not_found ")
  check(client, "FIND FIRST WITHIN C0 FROM {long_fields}", "OK WIDE#")
  check(client, "DISCONNECT WIDE FROM C0", "OK")
  check(client, "ERASE WIDE", "OK 1")
}
