// A commit moves every session's positions while the whole server waits, so it has to be quick.
import ./driver { check, connect, pipeline, with_server }

const member_count = 40_000
const session_count = 500

fn main() { with_server("1G", many_sessions_inside_a_cascade) }

// The commit is compared with the work that it commits, so the machine's speed doesn't matter.
fn many_sessions_inside_a_cascade() {
  writer = connect()
  for name in ["BIN", "BATCH", "PART"] { check(writer, "DEFINE RECORD {name}", "OK") }
  rules = "MEMBER PART OPTIONAL AUTOMATIC ORDER LAST"
  check(writer, "DEFINE CHAIN PARTS OWNER BIN {rules}", "OK")
  check(writer, "DEFINE CHAIN MADE OWNER BATCH {rules}", "OK")
  for name in ["BIN", "BATCH"] { check(writer, "STORE {name}", "OK") }
  _ = pipeline(writer, member_count, _ => "STORE PART")
  sessions = List.filled_by(session_count, _ => connect())
  for session in sessions { check(session, "FIND FIRST PART", "OK") }

  check(writer, "SAVEPOINT S", "OK")
  check(writer, "FIND FIRST BATCH", "OK")
  work = time_of(() => check(writer, "ERASE BATCH ALL", "OK {member_count + 1}"))
  commit = time_of(() => check(writer, "COMMIT", "OK"))
  if commit > work { panic("the work took {work}, and its commit took {commit}") }
}

fn time_of(run: fn()) -> Duration {
  start = Clock.monotonic()
  run()
  Clock.monotonic() - start
}
