// These tests run the real main on a simulated network and clock.
import tasks
import server/scenarios { checkpoint, send_sigterm, write_bytes }

with scenarios

fn with_server(scenario: fn()) {
  scenarios.run(main, settings: ["--listen", "127.0.0.1:8090"], scenario)
}

// Sends lines on the named connection, which stays open, and returns what arrives within a second.
fn send(connection: Str, lines: Str) -> Text {
  write_bytes(connection, "{lines}\n", 1s).bytes().utf8_lossy().trim_end()
}

test "sessions share the schema" {
  with_server(() => {
    expect send("a", "define record customer name:text\r\n\r") == "OK"
    expect send("b", "SCHEMA") == "DEFINE RECORD CUSTOMER NAME:TEXT\nOK"
  })
}

test "when several sessions define one name at once, just one succeeds" {
  with_server(() => {
    answers = simulate(only: [], () => tasks.map_index(3, i => send("{i}", "DEFINE RECORD A")))
    expect answers.count(answer => answer == "OK") == 1
    expect answers.count(answer => answer.starts_with("ERR name_in_use ")) == 2
  })
}

test "a malformed command is refused, and a line that isn't a command closes the connection" {
  with_server(() => {
    expect send("a", "DEFINE\nSCHEMA") == "ERR syntax the command is malformed\nOK"

    reply = write_bytes("a", "HELLO\nDEFINE RECORD A\n", 1s)
    expect reply.bytes() == "ERR unknown_command there is no such command\n"
    expect reply.is_closed()
    expect send("b", "SCHEMA") == "OK"
  })
}

test "a shutdown doesn't wait for an idle client" {
  with_server(() => {
    expect send("a", "SCHEMA") == "OK"
    since = checkpoint()
    send_sigterm()
    expect since.exit_codes() == [0]
    elapsed_ms = checkpoint().at - since.at
    expect elapsed_ms < 1000
  })
}
