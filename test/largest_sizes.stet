// The largest record, the longest line and a long chain all work.
import net
import ./driver { ask, check, connect, pipeline, send_all, with_server }
import ./samples { all_quotes, widest_fields }

fn main() {
  with_server("1G", () => {
    largest_record_comes_back_whole()
    check_long_chain(connect(), 50_000)
  })
}

fn largest_record_comes_back_whole() {
  client = connect()
  check(client, "DEFINE RECORD WIDE {widest_fields}", "OK")
  stored = ask(client, "STORE WIDE")
  for i in 0..250 { check(client, "MODIFY WIDE F{i}={all_quotes}", "OK") }
  check(client, "GET", "{stored} {List.filled_by(250, i => "F{i}={all_quotes}").join(" ")}")

  check(client, "GET".pad_end(65_536), stored)
  check(client, "GET".pad_end(65_537), "ERR limit ")
}

// Fills one sorted chain in a scattered order, walks it both ways, and erases it.
pub fn check_long_chain(client: net.Conn, length: Size) {
  check(client, "DEFINE RECORD BIN", "OK")
  check(client, "DEFINE RECORD PART N:NUMBER KEY N", "OK")
  check(client, "DEFINE CHAIN C OWNER BIN MEMBER PART MANDATORY AUTOMATIC ORDER ASCENDING N", "OK")
  check(client, "STORE BIN", "OK")
  send_all(client, List.filled_by(length, i => "STORE PART N={i * 7919 % length}"))

  check(client, "FIND FIRST BIN", "OK")
  forward = pipeline(client, length, _ => "FIND NEXT WITHIN C")
  for i, reply in forward {
    if not reply.ends_with(" N={i}") { panic("member {i} is {reply}") }
  }

  check(client, "FIND FIRST BIN", "OK")
  backward = pipeline(client, length, _ => "FIND PRIOR WITHIN C")
  if backward != forward.reversed() { panic("the backward walk differs") }

  check(client, "SAVEPOINT S", "OK")
  check(client, "FIND FIRST BIN", "OK")
  check(client, "ERASE BIN ALL", "OK {length + 1}")
  check(client, "ROLLBACK", "OK")
  check(client, "FIND NEXT WITHIN C", forward[1])
}
