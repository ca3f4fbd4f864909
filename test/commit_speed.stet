// A commit moves every session's positions while the whole server waits, so it has to be quick.
import net
import ./driver { check, connect, send_all, time_of, with_server }

// These parts leave the bin's chain, from between PART#3 and the last part, which stay.
const first_to_leave = 5
const leaver_count = 20_000
const last_part = first_to_leave + leaver_count + 1
const session_count = 800

type Way = cascade | erase_forward | erase_backward | disconnect | reconnect

fn main() {
  for way in Way.all {
    with_server("1G", () => commit_is_quick_for_many_sessions(way))
  }
}

// The commit is compared with the work that it commits, so the machine's speed doesn't matter.
fn commit_is_quick_for_many_sessions(way: Way) {
  writer = connect()
  fill_bin(writer)
  sessions = List.filled_by(session_count, _ => connect())
  for i, session in sessions {
    check(session, "FIND ID PART#{first_to_leave + i * leaver_count / session_count}", "OK")
  }

  check(writer, "SAVEPOINT S", "OK")
  work = time_of(() => take_parts_out(writer, way))
  commit = time_of(() => check(writer, "COMMIT", "OK"))
  if commit > work / 2 { panic("{way} took {work}, and its commit took {commit}") }

  for i, session in sessions {
    (word, number) = if i % 2 == 0 { ("NEXT", last_part) } else { ("PRIOR", 3) }
    check(session, "FIND {word} WITHIN PARTS", "OK PART#{number} ")
  }
}

// The parts that will leave are those of BATCH#4.
fn fill_bin(writer: net.Conn) {
  for name in ["BIN", "BATCH", "PART"] { check(writer, "DEFINE RECORD {name} N:NUMBER", "OK") }
  rules = "MEMBER PART OPTIONAL AUTOMATIC ORDER LAST"
  check(writer, "DEFINE CHAIN PARTS OWNER BIN {rules}", "OK")
  check(writer, "DEFINE CHAIN MADE OWNER BATCH {rules}", "OK")
  for name in ["BIN", "BATCH", "PART", "BATCH"] { check(writer, "STORE {name}", "OK") }
  send_all(writer, List.filled(leaver_count, "STORE PART"))
  check(writer, "STORE BATCH", "OK")
  check(writer, "STORE PART", "OK PART#{last_part}")
}

fn take_parts_out(writer: net.Conn, way: Way) {
  command = match way {
    :cascade => {
      check(writer, "FIND ID BATCH#4", "OK")
      return check(writer, "ERASE BATCH ALL", "OK {leaver_count + 1}")
    }
    :erase_forward | :erase_backward => "ERASE PART"
    :disconnect => "DISCONNECT PART FROM PARTS"
    :reconnect => "RECONNECT PART WITHIN PARTS"
  }

  send_all(writer, List.filled_by(2 * leaver_count, i => {
    nth = if way is :erase_backward { leaver_count - 1 - i / 2 } else { i / 2 }
    if i % 2 == 0 { "FIND ID PART#{first_to_leave + nth}" } else { copy command }
  }))
}
