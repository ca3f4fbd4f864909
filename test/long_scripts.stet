// Scripts that are written whole before any reply is read.
import net
import tasks
import ./driver { check, connect, receive, send, with_server }
import ./samples { set_up_sales, text_of }

fn main() {
  for is_transaction in [false, true] {
    with_server("1G", () => long_script_is_run_and_answered(is_transaction))
  }

  with_server("1G", longest_script_is_run_and_answered)
  with_server("128M", () => script_that_doesnt_fit_is_still_answered(run_script))
  with_server("64M", () => script_that_doesnt_fit_is_still_answered(run_script_reading_late))
}

fn long_script_is_run_and_answered(is_transaction: Bool) {
  client = connect()
  set_up_sales(client)
  stores = List.filled_by(300_000, i => "STORE order no={100 + i}").join("\n")
  replies = List.filled_by(300_000, i => "OK ORDER#{7 + i}")
  if is_transaction {
    check_script(client, "SAVEPOINT t\n{stores}\nCOMMIT", ["OK"] + replies + ["OK"])
  } else {
    check_script(client, stores, replies)
  }

  check(connect(), "FIND LAST order", "OK ORDER#300006 ")
}

// It takes just 32 MB, and each of its lines has a longer reply, so nearly all of them have to
// wait.
fn longest_script_is_run_and_answered() {
  client = connect()
  body = text_of(2_000)
  check(client, "DEFINE RECORD doc body:TEXT", "OK")
  check(client, "STORE doc body={body}", "OK DOC#1")
  script = List.filled(32 << 10, "GET".pad_end(1_023)).join("\n")
  check_script(client, script, List.filled(32 << 10, "OK DOC#1 BODY={body}"))
}

// Its records would fill the server, and the part of it that's waiting takes memory too.
fn script_that_doesnt_fit_is_still_answered(run: fn(net.Conn, Str, Size) -> List<Text>) {
  client = connect()
  set_up_sales(client)
  count = 700_000
  replies = run(client, List.filled_by(count, i => "STORE order no={100 + i}").join("\n"), count)
  stored_count = driver.count_what_fitted(replies)
  if stored_count < 10_000 { panic("only {stored_count} orders were stored") }
  check(client, "FIND LAST order", "OK ORDER#{6 + stored_count} ")
}

fn check_script(client: net.Conn, script: Str, expected: [Text]) {
  if run_script(client, script, expected.size) != expected { panic("the script got other replies") }
}

fn run_script(client: net.Conn, script: Str, reply_count: Size) -> List<Text> {
  tasks.limit_waits(30s, () => send(client, script))  // This panics if the server stops reading.
  receive(client, reply_count)
}

// This is for a script that there's no room to take in at once.
fn run_script_reading_late(client: net.Conn, script: Str, reply_count: Size) -> List<Text> {
  tasks.all(
    () => send(client, script),
    () => {
      _ = tasks.sleep(3s)
      receive(client, reply_count)
    },
  ).1
}
