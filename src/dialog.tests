// Commands and the replies that they should get, as session.tests and main.tests write them.
//
// Each line of a dialog is a command, and after => its whole reply, which is OK if it's left out. A
// refusal is written without its message, and `...` stands for a record's fields.

pub data Exchange { command: Text, reply: Text }

pub fn parse(dialog: Str) -> List<Exchange> {
  dialog.lines().map(line => {
    (command, reply) = line.cut_text("=>")
    Exchange { command, reply: reply?.trim() else "OK" }
  })
}

// `send` runs one command, and returns its reply.
pub fn play(dialog: Str, send: fn(Str) -> Text) {
  for exchange in parse(dialog) {
    var reply = shortened(send(exchange.command)).join("\n")
    if exchange.reply.strip_suffix("...") is some(start) and reply.starts_with(start) {
      reply = "{start}..."
    }

    expect (exchange.command, reply) == (exchange.command, exchange.reply)
  }
}

// The lines of some replies, with each refusal's code but not its message.
pub fn shortened(replies: Str) -> List<Text> {
  replies.lines().map(each => {
    if each.starts_with("ERR ") { each.words().list()[..2].join(" ") } else { copy each }
  })
}
