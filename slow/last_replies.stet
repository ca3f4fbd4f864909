// A client pauses before it reads the last replies of a session that's over. The system would give
// up on those a few minutes after the server closed its socket, so this takes eight.
import net
import tasks
import ../test/driver { check, connect, receive, send }
import ../test/samples { text_of }

// The replies are more than the client's socket holds, but they fit in the server's.
const reply_count = 300

fn main() {
  driver.with_server("1G", () => {
    (finished, mistyped) = (connect(), connect())
    body = text_of(1_000)
    check(finished, "DEFINE RECORD doc body:TEXT", "OK")
    check(finished, "STORE doc body={body}", "OK DOC#1")
    script = "FIND FIRST doc\n".repeat(reply_count)
    replies = List.filled(reply_count, "OK DOC#1 BODY={body}")

    send(finished, script)
    Net.shutdown(finished)
    send(mistyped, "{script}HELLO")
    _ = tasks.sleep(8m)
    if receive(finished, reply_count) != replies { panic("a reply was lost") }
    if receive(mistyped, reply_count + 1)[..reply_count] != replies { panic("a reply was lost") }
  })
}
