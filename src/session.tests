// Returns the reply, without a refusal's message.
fn Session.send(edit self, line: Str) -> Text {
  reply = @run(protocol.parse(line)) catch reason { return "ERR {reason.name}" }
  reply.trim_end()
}

// Each line of the script is a command and its reply, with => between them.
fn Session.play(edit self, script: Str) {
  for line in script.lines() {
    (command, reply) = line.cut_text("=>")
    expect (command, @send(command)[..]) == (command, reply?.trim() else "OK")
  }
}

test "a bad record type is refused" {
  var session = Session.new()
  session.play("""
    DEFINE RECORD A                  => OK
    DEFINE RECORD a                  => ERR name_in_use
    DEFINE RECORD B X:TEXT X:NUMBER  => ERR name_in_use
    DEFINE RECORD B X:DATE           => ERR syntax
    DEFINE RECORD B X                => ERR syntax
    DEFINE RECORD 9                  => ERR bad_name
    DEFINE RECORD {"B".repeat(33)}   => ERR bad_name
    """)
}

test "there are limits on record types and fields" {
  var session = Session.new()
  fields = List.filled_by(250, i => "F{i}:TEXT").join(" ")
  expect session.send("DEFINE RECORD WIDE {fields} MORE:TEXT") == "ERR limit"
  expect session.send("DEFINE RECORD WIDE {fields}") == "OK"
  for i in 1..250 { expect session.send("DEFINE RECORD R{i}") == "OK" }
  expect session.send("DEFINE RECORD MORE") == "ERR limit"
}
