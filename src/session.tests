// Returns the reply, without a refusal's message.
fn Session.send(edit self, line: Str) -> Text {
  reply = @run(protocol.parse(line)) catch reason { return "ERR {reason.name}" }
  reply.trim_end()
}

// Each line of the script is a command and its reply, with => between them.
fn Session.play(edit self, script: Str) {
  for line in script.lines() {
    (command, reply) = line.cut_text("=>")
    expect (command, @send(command)[..]) == (command, reply?.trim() else "OK")
  }
}

test "a bad record type is refused" {
  var session = Session.new()
  session.play("""
    DEFINE RECORD A                  => OK
    DEFINE RECORD a                  => ERR name_in_use
    DEFINE RECORD B X:TEXT X:NUMBER  => ERR name_in_use
    DEFINE RECORD B X:DATE           => ERR syntax
    DEFINE RECORD B X                => ERR syntax
    DEFINE RECORD 9                  => ERR bad_name
    DEFINE RECORD {"B".repeat(33)}   => ERR bad_name
    """)
}

test "there are limits on record types and fields" {
  var session = Session.new()
  fields = List.filled_by(250, i => "F{i}:TEXT").join(" ")
  expect session.send("DEFINE RECORD WIDE {fields} MORE:TEXT") == "ERR limit"
  expect session.send("DEFINE RECORD WIDE {fields}") == "OK"
  for i in 1..250 { expect session.send("DEFINE RECORD R{i}") == "OK" }
  expect session.send("DEFINE RECORD MORE") == "ERR limit"
}

test "a record is stored with blanks for the fields that it isn't given" {
  var session = Session.new()
  session.play("""
    DEFINE RECORD PART NO:NUMBER NAME:TEXT
    GET                            => ERR no_position
    store part name="3"" Bolt"     => OK PART#1
    GET                            => OK PART#1 NO=0 NAME="3"" Bolt"
    STORE PART NO=-7               => OK PART#2
    FIND CURRENT                   => OK PART#2 NO=-7 NAME=""
    STORE PART NO="7"              => ERR wrong_kind
    STORE PART NO=1 NO=2           => ERR name_in_use
    STORE PART SIZE=1              => ERR no_such_field
    STORE PART NO                  => ERR syntax
    STORE TOOL                     => ERR no_such_type
    """)
}

test "each record type is walked in the order it was stored, from a position of its own" {
  var session = Session.new()
  session.play("""
    DEFINE RECORD A
    DEFINE RECORD B
    FIND FIRST A    => ERR end
    FIND NEXT A     => ERR no_position
    STORE A         => OK A#1
    STORE B         => OK B#2
    STORE A         => OK A#3
    FIND FIRST A    => OK A#1
    FIND PRIOR A    => ERR end
    FIND LAST B     => OK B#2
    FIND PRIOR B    => ERR end
    FIND NEXT A     => OK A#3
    FIND NEXT A     => ERR end
    FIND CURRENT B  => OK B#2
    FIND PRIOR A    => OK A#1
    FIND ID A#3     => OK A#3
    FIND ID A#2     => ERR not_found
    FIND CURRENT A  => OK A#3
    """)
}
