// Starts the built server and talks to it over real sockets. PROGRAM is its path, and PORT is free.
import exec
import net
import settings

const batch_size = 200  // So few that neither side's socket buffer fills.

fn port() -> net.Port {
  (settings.port("PORT") catch e { panic("{e}") }) else panic("PORT isn't set")
}

pub fn address() -> Text { "127.0.0.1:{port()}" }

pub fn server_command(arguments: [Text]) -> exec.Command {
  exec.any_program(Env.get("PROGRAM") else panic("PROGRAM isn't set"), arguments)
}

pub fn with_server(memory_limit: Str, run: fn()) {
  command = server_command(["--listen", address()])
  env = [exec.Variable { name: "STET_MEMORY", value: memory_limit }]
  :started(server) = exec.start(command, exec.Start { output: :pipe, error: :inherit, env })
    else panic("the server didn't start")
  if Exec.stream(server, :output)?.next() is none { panic("the server didn't start") }

  run()
  if exec.stop(server, :term, 10s) is not :exited(0) { panic("the server didn't stop cleanly") }
}

pub fn connect() -> net.Conn {
  net.connect("127.0.0.1", port()) catch e { panic("{e}") }
}

pub fn send(client: net.Conn, lines: Str) {
  client.add("{lines}\n".bytes) catch e { panic("{e}") }
}

pub fn receive(client: net.Conn, count: Int) -> List<Text> {
  var bytes = List<u8>(), received = 0
  while received < count or bytes.last() != '\n' {
    more = (client.next() catch e { panic("{e}") }) else panic("the server hung up")
    received += more.count(byte => byte == '\n')
    bytes.extend(more)
  }

  bytes.utf8_lossy().lines().map(line => copy line)
}

// Reads one reply, however many lines it has.
pub fn receive_reply(client: net.Conn) -> List<Text> {
  var lines = List<Text>()
  loop {
    lines.append(receive(client, 1))
    if lines.last() is some(last) and (last.starts_with("OK") or last.starts_with("ERR ")) {
      return lines
    }
  }
}

pub fn ask(client: net.Conn, command: Str) -> Text {
  send(client, command)
  receive(client, 1)[0]
}

pub fn check(client: net.Conn, command: Str, expected: Str) {
  reply = ask(client, command)
  if not reply.starts_with(expected) { panic("{command.first_bytes(80)}: {reply.first_bytes(80)}") }
}

// Sends `count` commands without waiting for each reply, and returns the replies.
pub fn pipeline(client: net.Conn, count: Size, command: fn(Int) -> Text) -> List<Text> {
  var replies = List<Text>()
  for start in 0..count by batch_size {
    size = min(batch_size, count - start)
    send(client, List.filled_by(size, i => command(start + i)).join("\n"))
    replies.append(receive(client, size))
  }

  replies
}

// Every command has to be accepted.
pub fn send_all(client: net.Conn, commands: [Text]) {
  for i, reply in pipeline(client, commands.size, i => copy commands[i]) {
    if not reply.starts_with("OK") { panic("command {i}, {commands[i].first_bytes(80)}: {reply}") }
  }
}

// Returns how many of the commands are accepted. The rest have to get `ERR full`.
pub fn send_what_fits(client: net.Conn, commands: [Text]) -> Size {
  count_what_fitted(pipeline(client, commands.size, i => copy commands[i]))
}

pub fn count_what_fitted(replies: [Text]) -> Size {
  for i, reply in replies {
    if not reply.starts_with("OK") and not reply.starts_with("ERR full ") {
      panic("command {i} of {replies.size} got {reply}")
    }
  }

  replies.count(reply => reply.starts_with("OK"))
}

// All of the commands, `count` times over.
pub fn repeated(count: Size, commands: [Text]) -> List<Text> {
  List.filled_by(count * commands.size, i => copy commands[i % commands.size])
}

pub fn time_of(run: fn()) -> Duration {
  start = Clock.monotonic()
  run()
  Clock.monotonic() - start
}
