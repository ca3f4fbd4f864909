// These tests run the real main on a simulated network and clock. They're about connections, and
// what sessions do to each other.
import random
import tasks
import server/scenarios { checkpoint, close, send_sigterm, wait, write_bytes, write_bytes_until }
import ./dialog { shortened }
import ./draw
import ./model { Model, Step }
import ./model_server { Request, Server }
import ./samples

with scenarios

const arguments: List<Text> = ["--listen", "127.0.0.1:8090"]

fn with_server(scenario: fn()) { scenarios.run(main, settings: arguments, scenario) }

// Sends lines on the named connection, which stays open, and returns what arrives within a second.
fn send(connection: Str, lines: Str) -> Text {
  write_bytes(connection, "{lines}\n", 1s).bytes().utf8_lossy().trim_end()
}

fn receive(connection: Str) -> Text {
  write_bytes(connection, "", 1s).bytes().utf8_lossy().trim_end()
}

fn play(connection: Str, lines: Str) { dialog.play(lines, command => send(connection, command)) }

// The session "a" sends all of a dialog's commands at once, so it ends on the last record stored.
fn load(lines: Str) {
  exchanges = dialog.parse(lines)
  expect send("a", exchanges.map(each => each.command).join("\n"))
    == exchanges.map(each => each.reply).join("\n")
}

// CUSTOMER#1 owns ORDER#2 to ORDER#5.
fn set_up_shop() {
  definitions = """
    DEFINE RECORD CUSTOMER
    DEFINE RECORD ORDER
    DEFINE CHAIN ORDERS OWNER CUSTOMER MEMBER ORDER MANDATORY AUTOMATIC ORDER LAST
    """
  expect send("setup", definitions) == "OK\nOK\nOK"
  expect send("setup", "STORE CUSTOMER") == "OK CUSTOMER#1"
  for number in 2..=5 { expect send("setup", "STORE ORDER") == "OK ORDER#{number}" }
}

// ## README.md

const readme: [u8] = embed "../README.md"

test "each example in README.md runs as shown on a fresh server" {
  paragraphs = readme.utf8_lossy().split_text("\n\n").map(paragraph => copy paragraph)
  examples = paragraphs.filter(paragraph => paragraph.contains("    > "))
  expect not examples.is_empty()
  example = "\n{examples[each(0..examples.size)]}".replace("\n    ", "\n")
  with_server(() => {
    for exchange in example.trim_prefix("\n> ").split_text("\n> ") {
      (command, reply) = exchange.cut('\n')
      expect (command, send("a", command)[..]) == (command, reply else "")
    }
  })
}

// ## Lines and connections

test "a malformed command is refused, and a line that isn't a command closes the connection" {
  with_server(() => {
    expect send("a", "DEFINE\nSCHEMA") == "ERR syntax the command is malformed\nOK"

    reply = write_bytes("a", "HELLO\nDEFINE RECORD A\n", 1s)
    expect reply.bytes() == "ERR unknown_command there is no such command\n"
    expect reply.is_closed()
    expect send("b", "SCHEMA") == "OK"
  })
}

test "a line that's too long closes the connection, and rolls back its transaction" {
  with_server(() => {
    load(samples.sales)
    reply = write_bytes("a", "SAVEPOINT t\nCLEAR order\n{"GET".pad_end(65_537)}\nCOMMIT\n", 1s)
    expect shortened(reply.bytes().utf8_lossy()) == ["OK", "OK 3", "ERR limit"]
    expect reply.is_closed()
    expect send("b", "FIND KEY order 10\nSTORE rep") == "OK ORDER#4 NO=10\nOK REP#7"
  })
}

test "a shutdown doesn't wait for an idle client" {
  with_server(() => {
    expect send("a", "SCHEMA") == "OK"
    since = checkpoint()
    send_sigterm()
    expect since.exit_codes() == [0]
    elapsed_ms = checkpoint().at - since.at
    expect elapsed_ms < 1000
  })
}

// ## Pauses

test "a pause in the middle of a line doesn't lose the transaction" {
  with_server(() => {
    load(samples.sales)
    expect send("a", "SAVEPOINT t\nSTORE order no=1") == "OK\nOK ORDER#7"
    expect write_bytes("a", "STORE order n", 1s).bytes().is_empty()
    wait(each(70s, 59m), jumps: 4)
    expect send("a", "o=2\nCOMMIT") == "OK ORDER#8\nOK"
    expect send("b", "FIND KEY order 1") == "OK ORDER#7 NO=1"
  })
}

test "a pause with replies unread loses none, and outside a transaction holds nobody up" {
  with_server(() => {
    load(samples.sales)
    is_in_transaction = each(true, false)
    body = "\"{"x".repeat(1_000)}\""
    expect send("a", "DEFINE RECORD doc body:TEXT") == "OK"
    if is_in_transaction { expect send("a", "SAVEPOINT t") == "OK" }
    expect send("a", "STORE doc body={body}") == "OK DOC#7"
    expect write_bytes("a", "GET\n".repeat(2_000), 0s).bytes().is_empty()
    wait(each(90s, 59m), jumps: 4)
    if not is_in_transaction { expect send("b", "STORE rep") == "OK REP#8" }
    expect receive("a").lines() == List.filled(2_000, "OK DOC#7 BODY={body}")
    expect send("a", "COMMIT") == "OK"
    expect send("b", "FIND FIRST doc") == "OK DOC#7 BODY={body}"
  })
}

// Its replies are more than a socket holds, so the server has to wait if they aren't read.
fn transaction_with_long_replies() -> (Text, Text) {
  body = "\"{"x".repeat(4_000)}\""
  (
    "DEFINE RECORD doc body:TEXT\nSAVEPOINT t\nSTORE doc body={body}\n"
      + "{"GET".pad_end(100)}\r\n".repeat(100)
      + "COMMIT\n",
    "OK\nOK\nOK DOC#1\n" + "OK DOC#1 BODY={body}\n".repeat(100) + "OK\n",
  )
}

// Sends some bytes, and stops reading once it has about `count`.
fn exchange(bytes: [u8], count: Int) -> List<u8> {
  if count == 0 { return write_bytes("a", bytes, 0s).bytes() }
  write_bytes_until("a", bytes, 1s, reply => reply.bytes().size >= count).bytes()
}

test "pauses of under an hour lose no reply and no transaction, wherever they come" (seed: u32) {
  set_time_limit(120s)
  with_server(() => {
    var rng = random.new(seed), received = List<u8>(), sent = 0
    (script, replies) = transaction_with_long_replies()
    while sent < script.size {
      end = min(script.size, sent + 1 + rng.below(4_000))
      count = [0, 0, 10_000, replies.size][rng.below(4)]
      received.extend(exchange(script.bytes[sent..end], count))
      sent = end
      wait([1s, 70s, 31m, 59m][rng.below(4)], jumps: 4)
    }

    received.extend(exchange("", replies.size))
    expect received == replies.bytes
    expect send("b", "FIND FIRST doc").starts_with("OK DOC#1 ")
  })
}

// ## Definitions

test "sessions share the schema" {
  with_server(() => {
    expect send("a", "define record customer name:text\r\n\r") == "OK"
    expect send("b", "SCHEMA") == "DEFINE RECORD CUSTOMER NAME:TEXT\nOK"
  })
}

test "what SCHEMA lists defines the same schema on a fresh server" {
  with_server(() => {
    load(samples.sales)
    listing = send("a", "SCHEMA")
    close("a")
    scenarios.kill()
    scenarios.start(arguments)
    expect send("a", listing.trim_suffix("\nOK")) == "OK\nOK\nOK\nOK\nOK"
    expect send("a", "SCHEMA") == listing
  })
}

test "when several sessions define one name at once, just one succeeds" {
  with_server(() => {
    answers = simulate(only: [], () => tasks.map_index(3, i => send("{i}", "DEFINE RECORD A")))
    expect answers.count(answer => answer == "OK") == 1
    expect answers.count(answer => answer.starts_with("ERR name_in_use ")) == 2
  })
}

// ## Sort keys and searches

test "a search and the check for a duplicate see only what the session may see" {
  with_server(() => {
    load(samples.department)
    play(
      "a",
      """
        FIND ID EMP#3                 => OK EMP#3 ...
        SAVEPOINT s
        ERASE emp                     => OK 1
        STORE emp name="Kim" desk=20  => OK EMP#7
        """,
    )
    play(
      "b",
      """
        FIND KEY dept 1                        => OK DEPT#1 ...
        FIND FIRST WITHIN desks USING desk=20  => OK EMP#3 ...
        """,
    )
    play(
      "a",
      """
        ROLLBACK
        STORE emp desk=20                         => ERR duplicate
        FIND FIRST WITHIN staff USING name="Kim"  => ERR not_found
        """,
    )
  })
}

test "a search from a gap begins where a plain step would" {
  with_server(() => {
    load(samples.department)
    play("a", "FIND ID EMP#5 => OK EMP#5 ...")
    play(
      "b",
      """
        FIND ID EMP#5                         => OK EMP#5 ...
        ERASE emp                             => OK 1
        STORE emp name="Lee" grade=3 desk=60  => OK EMP#7
        """,
    )
    play(
      "a",
      """
        FIND NEXT WITHIN staff USING name="Lee"   => OK EMP#2 ...
        FIND PRIOR WITHIN staff USING name="Lee"  => OK EMP#7 ...
        """,
    )
  })
}

test "when several sessions take one sort key at once, just one succeeds" {
  with_server(() => {
    simulate(only: [], () => {
      load(samples.department)
      for i in 0..3 { play("{i}", "FIND ID EMP#{i + 2} => OK EMP#{i + 2} ...") }
      commands = ["STORE emp desk=60", "MODIFY emp desk=60", "MODIFY emp name=\"Kim\" desk=60"]
      answers = tasks.map_index(3, i => send("{i}", commands[i]))
      expect answers.count(answer => answer.starts_with("OK")) == 1
      expect answers.count(answer => answer.starts_with("ERR duplicate ")) == 2
    })
  })
}

test "the message for a duplicate says which kind it is" {
  with_server(() => {
    load(samples.department)
    expect send("a", "STORE emp desk=20\nSTORE dept no=1").lines() == [
      "ERR duplicate another member of that owner has that sort key",
      "ERR duplicate another record of that type has that key",
    ]
  })
}

// ## ERASE and CLEAR

test "when one session erases an owner as another stores its member, just one succeeds" {
  with_server(() => {
    simulate(only: [], () => {
      set_up_shop()
      expect send("eraser", "STORE CUSTOMER") == "OK CUSTOMER#6"
      expect send("storer", "FIND LAST CUSTOMER") == "OK CUSTOMER#6"
      (erase, store) =
        tasks.all(() => send("eraser", "ERASE CUSTOMER"), () => send("storer", "STORE ORDER"))
      expect (erase == "OK 1" and store.starts_with("ERR no_position "))
        or (store == "OK ORDER#7" and erase.starts_with("ERR has_members "))
    })
  })
}

test "when one session clears the owners as another stores a member, just one succeeds" {
  with_server(() => {
    simulate(only: [], () => {
      load(samples.sales)
      expect send("a", "CLEAR order") == "OK 3"
      (clear, store) = tasks.all(() => send("b", "CLEAR customer"), () => send("a", "STORE order"))
      expect (clear == "OK 2" and store.starts_with("ERR no_position "))
        or (store == "OK ORDER#7" and clear.starts_with("ERR mandatory "))
    })
  })
}

test "a CLEAR in a transaction is hidden from others, and a rollback puts every record back" {
  with_server(() => {
    load(samples.sales)
    positions = send("a", "POSITIONS")
    expect send("a", "SAVEPOINT s\nCLEAR order\nCLEAR customer") == "OK\nOK 3\nOK 2"
    expect send("b", "FIND KEY order 10") == "OK ORDER#4 NO=10"
    expect send("a", "ROLLBACK") == "OK"
    expect send("a", "POSITIONS") == positions
    play(
      "a",
      """
        FIND ID REP#1              => OK REP#1 ...
        FIND NEXT WITHIN accounts  => OK CUSTOMER#2 ...
        FIND NEXT WITHIN accounts  => OK CUSTOMER#5 ...
        FIND NEXT WITHIN accounts  => ERR end
        FIND ID CUSTOMER#2         => OK CUSTOMER#2 ...
        FIND NEXT WITHIN orders    => OK ORDER#4 ...
        FIND NEXT WITHIN orders    => OK ORDER#3 ...
        FIND NEXT WITHIN orders    => ERR end
        """,
    )
  })
}

test "CLEAR needs no position, and leaves another session at a gap" {
  with_server(() => {
    load(samples.sales)
    play("a", "FIND ID ORDER#4 => OK ORDER#4 ...")
    expect send("b", "CLEAR order\nPOSITIONS") == "OK 3\nOK"
    play(
      "a",
      """
        GET                       => ERR erased
        FIND NEXT WITHIN orders   => ERR end
        FIND OWNER WITHIN orders  => OK CUSTOMER#2 ...
        """,
    )
  })
}

test "a bad CLEAR is refused, and so is one in a stopped session" {
  with_server(() => {
    load(samples.sales)
    play(
      "a",
      """
        CLEAR            => ERR syntax
        CLEAR order now  => ERR syntax
        CLEAR invoice    => ERR no_such_type
        CLEAR 9          => ERR bad_name
        SAVEPOINT 1      => ERR bad_name
        CLEAR order      => ERR no_transaction
        ROLLBACK
        CLEAR order      => OK 3
        """,
    )
  })
}

test "CLEAR waits its turn, and takes what was committed meanwhile" {
  with_server(() => {
    load(samples.sales)
    expect send("a", "SAVEPOINT s\nSTORE order no=40") == "OK\nOK ORDER#7"
    expect write_bytes("b", "CLEAR order\n", 6s).bytes().starts_with("ERR busy ")
    expect send("b", "ROLLBACK\nCLEAR order") == "OK"
    expect send("a", "COMMIT") == "OK"
    expect receive("b") == "OK 4"
  })
}

// ## Keeping one's place while others make changes

test "a session keeps its place when another erases the records around it" {
  with_server(() => {
    set_up_shop()
    for walker in ["forward", "backward"] { expect send(walker, "FIND ID ORDER#4") == "OK ORDER#4" }
    for number in [4, 3] {
      expect send("eraser", "FIND ID ORDER#{number}\nERASE ORDER") == "OK ORDER#{number}\nOK 1"
    }

    expect send("forward", "GET").starts_with("ERR erased ")
    expect send("forward", "FIND NEXT WITHIN ORDERS") == "OK ORDER#5"
    expect send("backward", "FIND PRIOR WITHIN ORDERS") == "OK ORDER#2"
  })
}

test "a session's position doesn't follow a member that another session moves" {
  with_server(() => {
    set_up_shop()
    expect send("walker", "FIND ID ORDER#3") == "OK ORDER#3"
    expect send("mover", "FIND ID ORDER#3\nRECONNECT ORDER WITHIN ORDERS") == "OK ORDER#3\nOK"
    expect send("walker", "FIND NEXT WITHIN ORDERS") == "OK ORDER#4"
    expect send("walker", "FIND LAST WITHIN ORDERS") == "OK ORDER#3"
  })
}

test "the trace tells what another session did from what the command did" {
  with_server(() => {
    set_up_shop()
    expect send("a", "FIND ID ORDER#2\nTRACE ON") == "OK ORDER#2\nOK"
    expect send("b", "FIND ID ORDER#2\nERASE ORDER") == "OK ORDER#2\nOK 1"
    expect send("a", "FIND NEXT WITHIN ORDERS").lines() == [
      "SHIFTED SESSION ORDER#2 -> ORDER#2/ERASED",
      "SHIFTED RECORD ORDER ORDER#2 -> ORDER#2/ERASED",
      "SHIFTED CHAIN ORDERS CUSTOMER#1/ORDER#2 -> CUSTOMER#1/GAP",
      "MOVED SESSION ORDER#2/ERASED -> ORDER#3",
      "MOVED RECORD ORDER ORDER#2/ERASED -> ORDER#3",
      "MOVED CHAIN ORDERS CUSTOMER#1/GAP -> CUSTOMER#1/ORDER#3",
      "OK ORDER#3",
    ]
  })
}

// BIN#1 owns PART#2 and up, which have these values of N.
fn set_up_bin(order: Str, values: [Int]) {
  definitions = """
    DEFINE RECORD BIN
    DEFINE RECORD PART N:NUMBER KEY N
    DEFINE CHAIN PARTS OWNER BIN MEMBER PART OPTIONAL AUTOMATIC ORDER {order}
    STORE BIN
    """
  expect send("setup", definitions) == "OK\nOK\nOK\nOK BIN#1"
  for n in values { expect send("setup", "STORE PART N={n}").starts_with("OK") }
}

// The walker goes to the part whose N is 30. Then another session makes changes, each of which
// starts from the part or bin that's named before its colon. Returns the N that FIND NEXT gives.
// It makes no difference whether they're in a transaction, or the walker looks in between.
fn next_after(changes: [Str]) -> Int? {
  (is_transaction, is_watching) = each((false, false), (false, true), (true, false), (true, true))
  expect send("walker", "FIND KEY PART 30").starts_with("OK")
  if is_transaction { expect send("other", "SAVEPOINT S") == "OK" }
  for change in changes {
    (start, command) = change.cut(':')
    find = if start == "BIN" { "FIND FIRST BIN" } else { "FIND KEY PART {start}" }
    expect not send("other", "{find}\n{command else ""}").contains("ERR")
    if is_watching { expect send("walker", "POSITIONS").ends_with("OK") }
  }

  expect send("other", "COMMIT") == "OK"
  reply = send("walker", "FIND NEXT WITHIN PARTS")
  if reply.starts_with("ERR end ") { return none }
  reply.cut('=').1?.to_int() else panic("no part in {reply}")
}

test "after another session's erase, the next step is to the member that followed at the time" {
  order = each("ASCENDING N", "NEXT")
  with_server(() => {
    set_up_bin(order, [10, 30, 50, 70])
    match each(0..6) {
      0 => expect next_after(["10: STORE PART N=20", "30: ERASE PART"]) == 50
      1 => expect next_after(["30: ERASE PART", "10: STORE PART N=20"]) == 50
      2 => expect next_after(["30: STORE PART N=40", "30: ERASE PART"]) == 40
      3 => expect next_after(["30: ERASE PART", "10: STORE PART N=40"]) == 50
      4 => expect next_after(["30: ERASE PART", "50: STORE PART N=60", "50: ERASE PART"]) == 60
      else => expect next_after(["30: ERASE PART", "50: MODIFY PART N=55"]) == 55
    }
  })
}

test "if nothing followed an erased member, the next step is to one that has joined past it" {
  (order, n, expected) = each(
    ("LAST", 20, some(20)),
    ("NEXT", 20, some(20)),
    ("PRIOR", 20, some(20)),
    ("FIRST", 20, none),
    ("ASCENDING N", 20, none),
    ("ASCENDING N", 30, some(30)),
    ("ASCENDING N", 40, some(40)),
    ("DESCENDING N", 20, some(20)),
    ("DESCENDING N", 30, some(30)),
    ("DESCENDING N", 40, none),
    ("ASCENDING N DUPLICATES FIRST", 30, none),
    ("ASCENDING N DUPLICATES FIRST", 40, some(40)),
    ("DESCENDING N DUPLICATES FIRST", 20, some(20)),
    ("DESCENDING N DUPLICATES FIRST", 30, none),
  )
  with_server(() => {
    set_up_bin(order, [30])
    expect next_after(["30: ERASE PART", "BIN: STORE PART N={n}"]) == expected
  })
}

test "a newcomer with the key of the member that left is past its gap, but for DUPLICATES FIRST" {
  with_server(() => {
    load(samples.department)
    play(
      "b",
      """
        FIND ID EMP#6                         => OK EMP#6 ...
        ERASE emp                             => OK 1
        STORE emp name="Roy" grade=3 desk=50  => OK EMP#7
        """,
    )
    play(
      "a",
      """
        FIND NEXT WITHIN staff  => ERR end
        FIND NEXT WITHIN desks  => OK EMP#7 ...
        """,
    )
  })
}

test "the next step from a gap doesn't go back to a member that was changed where it stood" {
  (order, first, change) =
    each(("ASCENDING N", 10, "10: MODIFY PART N=35"), ("DESCENDING N", 50, "50: MODIFY PART N=25"))
  with_server(() => {
    set_up_bin(order, [first, 30])
    expect next_after(["30: ERASE PART", change]) is none
  })
}

test "the next step from a gap doesn't go back to a newcomer in front of the member before it" {
  with_server(() => {
    set_up_bin("ASCENDING N", [10, 30])
    expect next_after(["30: ERASE PART", "10: MODIFY PART N=40", "BIN: STORE PART N=35"]) is none
  })
}

test "the next step from a gap doesn't go back to an equal member that was reconnected in place" {
  with_server(() => {
    definitions = """
      DEFINE RECORD BIN
      DEFINE RECORD PART N:NUMBER
      DEFINE CHAIN PARTS OWNER BIN MEMBER PART OPTIONAL AUTOMATIC ORDER ASCENDING N
      """
    expect send("walker", definitions) == "OK\nOK\nOK"
    expect send("walker", "STORE BIN\nSTORE PART\nSTORE PART\nERASE PART").ends_with("#3\nOK 1")
    expect send("other", "FIND FIRST PART\nRECONNECT PART WITHIN PARTS") == "OK PART#2 N=0\nOK"
    expect send("walker", "FIND NEXT WITHIN PARTS").starts_with("ERR end ")
  })
}

// ## Transactions and turns

test "a transaction is hidden until it's committed, and other changes wait for it" {
  with_server(() => {
    set_up_shop()
    expect send("a", "SAVEPOINT S\nSTORE CUSTOMER") == "OK\nOK CUSTOMER#6"
    expect send("b", "FIND LAST CUSTOMER\nSTORE CUSTOMER") == "OK CUSTOMER#1"
    expect send("a", each("COMMIT", "RELEASE S")) == "OK"
    expect receive("b") == "OK CUSTOMER#7"
    expect send("b", "FIND PRIOR CUSTOMER") == "OK CUSTOMER#6"
  })
}

test "a change that waits five seconds is refused" {
  with_server(() => {
    expect send("a", "SAVEPOINT S") == "OK"
    expect send("b", "DEFINE RECORD A") == ""
    wait(4s)
    expect receive("b").starts_with("ERR busy ")
    expect send("a", "COMMIT") == "OK"
    expect send("b", "ROLLBACK\nDEFINE RECORD A") == "OK\nOK"
  })
}

test "a transaction that's rolled back or abandoned leaves no trace for others" {
  with_server(() => {
    set_up_shop()
    expect send("b", "FIND ID ORDER#3") == "OK ORDER#3"
    expect send("a", "SAVEPOINT S\nFIND FIRST CUSTOMER\nERASE CUSTOMER ALL").ends_with("OK 5")
    expect send("b", "GET") == "OK ORDER#3"
    match each("roll back", "hang up", "talk nonsense", "fall silent") {
      "roll back" => expect send("a", "ROLLBACK") == "OK"
      "hang up" => close("a")
      "talk nonsense" => expect send("a", "HELLO\nCOMMIT").starts_with("ERR unknown_command ")
      else => {
        wait(40m, jumps: 4)
        expect send("b", "GET") == "OK ORDER#3"
        wait(40m, jumps: 4)
      }
    }

    expect send("b", "FIND NEXT WITHIN ORDERS\nSTORE ORDER") == "OK ORDER#4\nOK ORDER#6"
  })
}

test "transactions at once lose no update, and a rollback undoes only its own" {
  with_server(() => {
    simulate(only: [], () => {
      expect send("setup", "DEFINE RECORD TALLY N:NUMBER\nSTORE TALLY") == "OK\nOK TALLY#1"
      _ = tasks.map(["COMMIT", "ROLLBACK", "RELEASE S"], ending => {
        found = write_bytes(ending, "SAVEPOINT S\nFIND FIRST TALLY\n", 5s).bytes().utf8_lossy()
        n = found.cut('=').1?.trim().to_int() else panic("no tally in {found}")
        expect send(ending, "MODIFY TALLY N={n + 1}\n{ending}") == "OK\nOK"
      })

      expect send("setup", "GET") == "OK TALLY#1 N=2"
    })
  })
}

// ## Stopped sessions

// As in README.md, Ann has ORDER#2 and ORDER#3.
const anns_orders: Text = """
  DEFINE RECORD customer name:TEXT KEY name
  DEFINE RECORD order total:NUMBER
  DEFINE CHAIN orders OWNER customer MEMBER order MANDATORY AUTOMATIC ORDER LAST
  STORE customer name="Ann"  => OK CUSTOMER#1
  STORE order total=120      => OK ORDER#2
  STORE order total=75       => OK ORDER#3
  """

test "a script whose SAVEPOINT has a bad name changes nothing" {
  with_server(() => {
    load(anns_orders)
    script = "SAVEPOINT 1\nFIND KEY customer \"Ann\"\nERASE customer ALL\nROLLBACK\nGET"
    expect shortened(send("a", script))
      == ["ERR bad_name", "ERR no_transaction", "ERR no_transaction", "OK", "OK ORDER#3 TOTAL=75"]
  })
}

test "a script whose SAVEPOINT is refused as busy changes nothing, and waits only once" {
  with_server(() => {
    load(anns_orders)
    expect send("b", "SAVEPOINT hold") == "OK"
    expect write_bytes("a", "SAVEPOINT t\nERASE order\nROLLBACK\nGET\n", 4500ms).bytes().is_empty()
    expect shortened(receive("a"))
      == ["ERR busy", "ERR no_transaction", "OK", "OK ORDER#3 TOTAL=75"]
  })
}

test "a SAVEPOINT that isn't UTF-8 stops the session too" {
  with_server(() => {
    reply = write_bytes("a", concat(["SAVEPOINT ", [0xff], "\nDEFINE RECORD A\nSCHEMA\n"]), 1s)
    expect shortened(reply.bytes().utf8_lossy()) == ["ERR syntax", "ERR no_transaction", "OK"]
  })
}

test "a transaction goes on after a SAVEPOINT inside it is refused" {
  with_server(() => {
    load(anns_orders)
    expect shortened(send("a", "SAVEPOINT a\nSAVEPOINT 1\nSTORE order total=5\nCOMMIT"))
      == ["OK", "ERR bad_name", "OK ORDER#4", "OK"]
    expect send("b", "FIND LAST order") == "OK ORDER#4 TOTAL=5"
    expect send("a", "STORE order") == "OK ORDER#5"
  })
}

test "a script whose first change is refused as busy files nothing under the wrong owner" {
  with_server(() => {
    load(samples.sales)
    script = "STORE customer no=3\nSTORE order no=40"
    expect send("b", "SAVEPOINT t") == "OK"
    expect shortened(write_bytes("a", "{script}\n", 6s).bytes().utf8_lossy())
      == ["ERR busy", "ERR no_transaction"]
    expect shortened(send("b", "COMMIT\nFIND KEY order 40")) == ["OK", "ERR not_found"]
    expect send("a", "GET\nROLLBACK") == "OK ORDER#6 NO=30\nOK"
    expect send("a", script) == "OK CUSTOMER#7\nOK ORDER#8"
    expect send("a", "FIND OWNER WITHIN orders") == "OK CUSTOMER#7 NO=3"
  })
}

test "a change stops the session if it's refused as busy, but not for another reason" {
  with_server(() => {
    load(samples.sales)
    expect shortened(send("a", "STORE customer no=1\nSTORE order no=40"))
      == ["ERR duplicate", "OK ORDER#7"]
    expect send("b", "SAVEPOINT t") == "OK"
    expect write_bytes("a", "CLEAR order\n", 6s).bytes().starts_with("ERR busy ")
    expect send("a", "FIND FIRST order")
      == "ERR no_transaction a change was refused as busy, so send ROLLBACK to go on"
    expect send("a", "ROLLBACK\nFIND FIRST order") == "OK\nOK ORDER#3 NO=20"
  })
}

test "only a plain ROLLBACK ends a stop" {
  with_server(() => {
    load(anns_orders)
    expect shortened(send("a", "SAVEPOINT")) == ["ERR syntax"]
    for command in ["SAVEPOINT b", "ERASE order", "RELEASE b", "ROLLBACK TO b", "COMMIT"] {
      expect send("a", command)
        == "ERR no_transaction the SAVEPOINT was refused, so send ROLLBACK to go on"
    }

    expect shortened(send("a", "ROLLBACK WORK\nSTORE order"))
      == ["ERR syntax", "ERR no_transaction"]
    expect shortened(send("a", "ROLLBACK\nROLLBACK\nSTORE order"))
      == ["OK", "ERR no_savepoint", "OK ORDER#4"]
  })
}

test "a stop keeps its first cause" {
  with_server(() => {
    load(samples.sales)
    expect send("b", "SAVEPOINT t") == "OK"
    expect write_bytes("a", "STORE rep\n", 6s).bytes().starts_with("ERR busy ")
    expect shortened(send("a", "SAVEPOINT 1")) == ["ERR bad_name"]
    expect send("a", "COMMIT")
      == "ERR no_transaction a change was refused as busy, so send ROLLBACK to go on"
    expect shortened(send("a", "ROLLBACK\nSAVEPOINT 1")) == ["OK", "ERR bad_name"]
    expect send("a", "COMMIT")
      == "ERR no_transaction the SAVEPOINT was refused, so send ROLLBACK to go on"
  })
}

test "in a stopped session, a line that's wrong whatever the database holds gets its own refusal" {
  with_server(() => {
    load(samples.sales)
    play(
      "a",
      """
        SAVEPOINT              => ERR syntax
        STORE order no=1 no=2  => ERR name_in_use
        STORE rep name="a\tb"  => ERR bad_value
        STORE order size=1     => ERR no_transaction
        ROLLBACK
        STORE order size=1     => ERR no_such_field
        """,
    )
  })
}

test "a stopped session holds nobody up, and is told how its positions have shifted" {
  with_server(() => {
    load(anns_orders)
    expect shortened(send("a", "FIND FIRST WITHIN orders\nTRACE ON\nSAVEPOINT 1"))
      == ["OK ORDER#2 TOTAL=120", "OK", "ERR bad_name"]
    expect send("b", "FIND ID ORDER#2\nERASE order") == "OK ORDER#2 TOTAL=120\nOK 1"
    expect shortened(send("a", "FIND NEXT WITHIN orders")) == [
      "SHIFTED SESSION ORDER#2 -> ORDER#2/ERASED",
      "SHIFTED RECORD ORDER ORDER#2 -> ORDER#2/ERASED",
      "SHIFTED CHAIN ORDERS CUSTOMER#1/ORDER#2 -> CUSTOMER#1/GAP",
      "ERR no_transaction",
    ]
    expect send("a", "ROLLBACK") == "OK"
    expect send("a", "FIND NEXT WITHIN orders").lines() == [
      "MOVED SESSION ORDER#2/ERASED -> ORDER#3",
      "MOVED RECORD ORDER ORDER#2/ERASED -> ORDER#3",
      "MOVED CHAIN ORDERS CUSTOMER#1/GAP -> CUSTOMER#1/ORDER#3",
      "OK ORDER#3 TOTAL=75",
    ]
  })
}

test "a session keeps its place through a command that was refused as busy" {
  with_server(() => {
    set_up_shop()
    expect send("walker", "FIND ID ORDER#3") == "OK ORDER#3"
    expect send("other", "FIND ID ORDER#3\nERASE ORDER\nSAVEPOINT S") == "OK ORDER#3\nOK 1\nOK"
    expect write_bytes("walker", "STORE ORDER\n", 6s).bytes().starts_with("ERR busy ")
    expect send("walker", "ROLLBACK\nFIND NEXT WITHIN ORDERS") == "OK\nOK ORDER#4"
  })
}

// The definitions, the records and the chains that they're in, as a new connection sees them.
fn everything(connection: Str) -> Text {
  walks = List.filled_by(3, kind => "FIND FIRST T{kind}" + "\nFIND NEXT T{kind}".repeat(30))
  send(connection, "TRACE ON\nSCHEMA\n{walks.join("\n")}")
}

// Session 0 makes a random database. Then `refuse` has it send a line that's refused, with a random
// script behind it.
fn check_script_does_nothing(seed: u32, refuse: fn(edit random.Rng, Server, Str)) {
  with_server(() => {
    var rng = random.new(seed), start = Server.new()
    for step in draw.schema(edit rng) {
      ask_both(edit start, 0, :step(step), draw.line(start.seen_by(0), step))
    }

    for _ in 0..30 {
      step = draw.step(edit rng, start.seen_by(0), start.seen_by(0).current(0))
      ask_both(edit start, 0, :step(step), draw.line(start.seen_by(0), step))
    }

    (data, positions) = (everything("before"), send("0", "POSITIONS"))
    script = List
      .filled_by(60, _ => draw.request(edit rng, start, 0, draw.step).1)
      .filter(line => line != "ROLLBACK")
      .join("\n")
    refuse(edit rng, start, script)
    expect send("0", "TRACE OFF\nROLLBACK").ends_with("OK\nOK")
    expect (everything("after"), send("0", "POSITIONS")) == (data, positions)
  })
}

// The other session's transaction ends a second after the first line has been refused.
fn send_while_busy(lines: Str) {
  expect send("holder", "SAVEPOINT S") == "OK"
  expect write_bytes("0", "{lines}\n", 6s).bytes().starts_with("ERR busy ")
  expect send("holder", "COMMIT") == "OK"
}

test "however a SAVEPOINT is refused, no script behind it changes or moves anything" (seed: u32) {
  set_time_limit(120s)
  check_script_does_nothing(seed, (edit rng, _, script) => {
    if rng.below(3) == 0 {
      send_while_busy("SAVEPOINT S\n{script}")
    } else {
      (line, code) = draw.bad_savepoints[rng.below(draw.bad_savepoints.size)]
      expect send("0", "{line}\n{script}").starts_with("ERR {code} ")
    }
  })
}

test "whichever change is refused as busy, no script behind it changes or moves anything" (
  seed: u32,
) {
  set_time_limit(120s)
  check_script_does_nothing(seed, (edit rng, start, script) => {
    now = start.seen_by(0)
    var step: Step = :get
    while not model_server.is_change(step) { step = draw.step(edit rng, now, now.current(0)) }
    send_while_busy("{draw.line(now, step)}\n{script}")
  })
}

// ## Against the model

// Gives the server and the model the same request. Of a refusal, only its code is compared.
fn ask_both(edit expected: Server, user: Int, request: Request, line: Str) {
  reply = write_bytes("{user}", "{line}\n", 6s).bytes().utf8_lossy().trim_end()
  expect (user, line, shortened(reply).join("\n")) == (user, line, expected.ask(user, request))
}

// A user sends several commands in a row, so the others often have a lot to catch up with.
fn compare_with_model(
  edit rng: random.Rng,
  schema: [Step],
  draw_step: fn(edit random.Rng, Model, Int?) -> Step,
) {
  var expected = Server.new(), user = 0
  for step in schema {
    ask_both(edit expected, user, :step(step), draw.line(expected.seen_by(user), step))
  }

  for _ in 0..600 {
    if rng.below(4) == 0 { user = rng.below(model.user_count) }
    (request, line) = draw.request(edit rng, expected, user, draw_step)
    if expected.has_to_wait(user, request) and rng.below(8) > 0 { continue }
    ask_both(edit expected, user, request, line)
    if rng.below(200) == 0 {
      close("{user}")
      expected.hang_up(user)
    }
  }

  for each in 0..model.user_count { ask_both(edit expected, each, :positions, "POSITIONS") }
}

test "three users get the model's replies and traces, on any schema" (seed: u32) {
  set_time_limit(120s)
  with_server(() => {
    var rng = random.new(seed)
    schema = draw.schema(edit rng)
    compare_with_model(edit rng, schema, draw.step)
  })
}

test "three users get the model's replies and traces, all in one chain" (seed: u32) {
  set_time_limit(120s)
  with_server(() => {
    var rng = random.new(seed)
    schema = draw.crowded_schema(edit rng)
    compare_with_model(edit rng, schema, draw.crowded_step)
  })
}
