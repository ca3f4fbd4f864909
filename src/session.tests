// These tests are about what each command does. They run a session with no server around it.
import random
import ./positions
import ./dialog
import ./draw { pick }
import ./model { Model }
import ./samples

fn Session.new() -> Session { Bookmark.new().resume(Database.new(), Map()).0 }

// Returns the reply, without a refusal's message.
fn Session.send(edit self, line: Str) -> Text {
  reply = @run(protocol.parse(line)) catch reason { return "ERR {reason.code()}" }
  reply.text().trim_end()
}

fn Session.play(edit self, lines: Str) { dialog.play(lines, command => @send(command)) }

// A new session that has played this dialog.
fn Session.after(lines: Str) -> Session {
  var session = Session.new()
  session.play(lines)
  session
}

// A session in which customers own orders in the chain type ORDERS.
fn shop(rules: Str) -> Session {
  Session.after("""
    DEFINE RECORD CUSTOMER
    DEFINE RECORD ORDER
    DEFINE CHAIN ORDERS OWNER CUSTOMER MEMBER ORDER {rules}
    """)
}

// CUSTOMER#1 owns ORDER#2, ORDER#3 and ORDER#4.
fn shop_with_orders(rules: Str) -> Session {
  var session = shop(rules)
  expect session.send("STORE CUSTOMER") == "OK CUSTOMER#1"
  for number in 2..=4 { expect session.send("STORE ORDER") == "OK ORDER#{number}" }
  session
}

// The numbers of an owner's members. It checks the backward walk too, and moves no position.
fn Session.members(self, chain: Str, owner: Str) -> List<Int> {
  forward = @walk(owner, "FIND NEXT WITHIN {chain}")
  expect @walk(owner, "FIND PRIOR WITHIN {chain}") == forward.reversed()
  forward
}

fn Session.walk(take self, owner: Str, step: Str) -> List<Int> {
  expect @send("FIND ID {owner}").starts_with("OK")
  var numbers = List<Int>()
  loop {
    reply = @send(step)
    if reply == "ERR end" { return numbers }
    numbers.push(reply.cut('#').1?.cut(' ').0.to_int() else panic("no record in {reply}"))
  }
}

// Commits this session's changes, and brings another session up to date with them.
fn Session.commit_for(edit self, edit other: Session) {
  var database = @hand_over()
  var parked = Map.of_pairs([(0, copy other.workspace.positions.in_chains)])
  positions.carry_over_commit(edit parked, database)
  database.forget_departures()
  self = @bookmark().resume(database, @workspace.positions.in_chains).0
  other = other.bookmark().resume(database, parked[0]).0
}

// ## Definitions

test "a bad record type is refused" {
  var session = Session.new()
  session.play("""
    DEFINE RECORD A                  => OK
    DEFINE RECORD a                  => ERR name_in_use
    DEFINE RECORD B X:TEXT X:NUMBER  => ERR name_in_use
    DEFINE RECORD B X:DATE           => ERR syntax
    DEFINE RECORD B X                => ERR syntax
    DEFINE RECORD 9                  => ERR bad_name
    DEFINE RECORD {"B".repeat(33)}   => ERR bad_name
    """)
}

test "there are limits on record types and fields" {
  var session = Session.new()
  fields = List.filled_by(250, i => "F{i}:TEXT").join(" ")
  expect session.send("DEFINE RECORD WIDE {fields} MORE:TEXT") == "ERR limit"
  expect session.send("DEFINE RECORD WIDE {fields}") == "OK"
  for i in 1..250 { expect session.send("DEFINE RECORD R{i}") == "OK" }
  expect session.send("DEFINE RECORD MORE") == "ERR limit"
}

test "a bad chain type is refused, and so is one that would make orphans of earlier records" {
  var session = shop("MANDATORY MANUAL ORDER LAST")
  session.play("""
    STORE ORDER                                                                => OK ORDER#1
    DEFINE CHAIN X OWNER CUSTOMER MEMBER ORDER MANDATORY AUTOMATIC ORDER LAST  => ERR mandatory
    DEFINE CHAIN ORDERS OWNER CUSTOMER MEMBER ORDER OPTIONAL MANUAL ORDER LAST => ERR name_in_use
    DEFINE CHAIN X OWNER ORDER MEMBER ORDER OPTIONAL MANUAL ORDER LAST         => ERR same_type
    DEFINE CHAIN X OWNER SHOP MEMBER ORDER OPTIONAL MANUAL ORDER LAST          => ERR no_such_type
    DEFINE CHAIN X OWNER CUSTOMER MEMBER ORDER ORDER LAST                      => ERR syntax
    """)
  expect session.send("SCHEMA").lines()[2]
    == "DEFINE CHAIN ORDERS OWNER CUSTOMER MEMBER ORDER MANDATORY MANUAL ORDER LAST"

  rest = "OWNER CUSTOMER MEMBER ORDER OPTIONAL AUTOMATIC ORDER LAST"
  for i in 1..250 { expect session.send("DEFINE CHAIN C{i} {rest}") == "OK" }
  expect session.send("DEFINE CHAIN MORE {rest}") == "ERR limit"
}

test "a bad sorted order is refused" {
  var session = Session.new()
  define = "DEFINE CHAIN C OWNER BIN MEMBER PART OPTIONAL MANUAL ORDER"
  session.play("""
    DEFINE RECORD BIN
    DEFINE RECORD PART N:NUMBER ASCENDING:TEXT
    {define}                                    => ERR syntax
    {define} ASCENDING N ASCENDING              => ERR syntax
    {define} LAST DUPLICATES LAST               => ERR syntax
    {define} DUPLICATES FIRST                   => ERR syntax
    {define} ASCENDING DUPLICATES FIRST         => ERR syntax
    {define} ASCENDING N DUPLICATES             => ERR syntax
    {define} NEXT DUPLICATES NOT ALLOWED        => ERR syntax
    {define} ASCENDING N DUPLICATES NOT         => ERR syntax
    {define} ASCENDING 9 N                      => ERR syntax
    {define} ASCENDING N DESCENDING 9           => ERR bad_name
    {define} ASCENDING N DESCENDING N           => ERR name_in_use
    {define} ASCENDING N DESCENDING Z           => ERR no_such_field
    {define} ASCENDING N DESCENDING ASCENDING   => OK
    """)
}

test "SCHEMA leaves out DUPLICATES LAST, and a sort field may be called DUPLICATES" {
  var session = Session.new()
  definition = "DEFINE CHAIN C OWNER BIN MEMBER PART OPTIONAL MANUAL ORDER ASCENDING DUPLICATES"
  session.play("""
    DEFINE RECORD BIN
    DEFINE RECORD PART DUPLICATES:NUMBER
    {definition} {each("", "DUPLICATES LAST")}
    """)
  expect session.send("SCHEMA").lines()[2] == definition
}

// ## Records and their keys

test "a record is stored with blanks for the fields that it isn't given" {
  var session = Session.new()
  session.play("""
    DEFINE RECORD PART NO:NUMBER NAME:TEXT
    GET                            => ERR no_position
    store part name="3"" Bolt"     => OK PART#1
    GET                            => OK PART#1 NO=0 NAME="3"" Bolt"
    STORE PART NO=-7               => OK PART#2
    FIND CURRENT                   => OK PART#2 NO=-7 NAME=""
    STORE PART NO="7"              => ERR wrong_kind
    STORE PART NO=1 NO=2           => ERR name_in_use
    STORE PART SIZE=1              => ERR no_such_field
    STORE PART NO                  => ERR syntax
    STORE TOOL                     => ERR no_such_type
    """)
}

test "each record type is walked in the order it was stored, from a position of its own" {
  var session = Session.new()
  session.play("""
    DEFINE RECORD A
    DEFINE RECORD B
    FIND FIRST A    => ERR end
    FIND NEXT A     => ERR no_position
    STORE A         => OK A#1
    STORE B         => OK B#2
    STORE A         => OK A#3
    FIND FIRST A    => OK A#1
    FIND PRIOR A    => ERR end
    FIND LAST B     => OK B#2
    FIND PRIOR B    => ERR end
    FIND NEXT A     => OK A#3
    FIND NEXT A     => ERR end
    FIND CURRENT B  => OK B#2
    FIND PRIOR A    => OK A#1
    FIND ID A#3     => OK A#3
    FIND ID A#2     => ERR not_found
    FIND CURRENT A  => OK A#3
    """)
}

test "a key finds its record, and belongs to one record at a time" {
  var session = Session.new()
  session.play("""
    DEFINE RECORD PART CODE:TEXT KEY SIZE  => ERR no_such_field
    DEFINE RECORD PART CODE:TEXT N:NUMBER KEY CODE
    DEFINE RECORD TOOL CODE:TEXT KEY CODE
    DEFINE RECORD NOTE
    STORE PART CODE="a"   => OK PART#1
    STORE PART CODE="a"   => ERR duplicate
    STORE TOOL CODE="a"   => OK TOOL#2
    STORE PART CODE="A"   => OK PART#3
    MODIFY TOOL           => ERR wrong_type
    MODIFY PART CODE="a"  => ERR duplicate
    MODIFY PART N=5
    MODIFY PART CODE="b"
    FIND KEY PART "A"     => ERR not_found
    FIND KEY PART "b"     => OK PART#3 CODE="b" N=5
    FIND KEY PART 0       => ERR wrong_kind
    FIND KEY NOTE 0       => ERR no_key
    ERASE PART            => OK 1
    FIND KEY PART "b"     => ERR not_found
    STORE PART CODE="b"   => OK PART#4
    """)
  expect session.send("SCHEMA").lines()[0] == "DEFINE RECORD PART CODE:TEXT N:NUMBER KEY CODE"
}

// ## Chains

test "a chain is walked from the session's position, and stays there at its end" {
  var session = shop("MANDATORY AUTOMATIC ORDER LAST")
  session.play("""
    STORE ORDER                 => ERR no_position
    FIND FIRST WITHIN ORDERS    => ERR no_position
    STORE CUSTOMER              => OK CUSTOMER#1
    FIND FIRST WITHIN ORDERS    => ERR end
    STORE ORDER                 => OK ORDER#2
    STORE ORDER                 => OK ORDER#3
    STORE CUSTOMER              => OK CUSTOMER#4
    STORE ORDER                 => OK ORDER#5
    FIND PRIOR WITHIN ORDERS    => ERR end
    FIND OWNER WITHIN ORDERS    => OK CUSTOMER#4
    FIND PRIOR ORDER            => OK ORDER#3
    FIND FIRST WITHIN ORDERS    => OK ORDER#2
    FIND NEXT WITHIN ORDERS     => OK ORDER#3
    FIND NEXT WITHIN ORDERS     => ERR end
    FIND CURRENT WITHIN ORDERS  => OK ORDER#3
    FIND OWNER WITHIN ORDERS    => OK CUSTOMER#1
    FIND LAST WITHIN ORDERS     => OK ORDER#3
    FIND NEXT WITHIN LINES      => ERR no_such_chain
    """)
}

test "a new member goes where the chain's order says" {
  (order, expected) = each(
    ("FIRST", [5, 4, 3, 2]),
    ("LAST", [2, 3, 4, 5]),
    ("NEXT", [5, 2, 4, 3]),
    ("PRIOR", [3, 4, 2, 5]),
  )
  var session = shop("OPTIONAL AUTOMATIC ORDER {order}")
  session.play("""
    STORE CUSTOMER            => OK CUSTOMER#1
    STORE ORDER               => OK ORDER#2
    STORE ORDER               => OK ORDER#3
    FIND ID ORDER#2           => OK ORDER#2
    STORE ORDER               => OK ORDER#4
    FIND OWNER WITHIN ORDERS  => OK CUSTOMER#1
    STORE ORDER               => OK ORDER#5
    """)
  expect session.members("ORDERS", "CUSTOMER#1") == expected
}

test "a manual member is connected on request, and an optional one can leave again" {
  var session = shop_with_orders("OPTIONAL MANUAL ORDER LAST")
  session.play("""
    DISCONNECT ORDER FROM ORDERS   => ERR not_member
    RECONNECT ORDER WITHIN ORDERS  => ERR not_member
    CONNECT CUSTOMER TO ORDERS     => ERR wrong_type
    CONNECT ORDER TO ORDERS
    CONNECT ORDER TO ORDERS        => ERR is_member
    FIND FIRST ORDER               => OK ORDER#2
    CONNECT ORDER TO ORDERS
    FIND PRIOR WITHIN ORDERS       => OK ORDER#4
    DISCONNECT ORDER FROM ORDERS
    GET                            => OK ORDER#4
    FIND NEXT WITHIN ORDERS        => OK ORDER#2
    """)
  expect session.members("ORDERS", "CUSTOMER#1") == [2]
}

test "a mandatory member can move to another owner, but can't be left with none" {
  var session = shop_with_orders("MANDATORY AUTOMATIC ORDER LAST")
  session.play("""
    FIND ID ORDER#3                => OK ORDER#3
    DISCONNECT ORDER FROM ORDERS   => ERR mandatory
    STORE CUSTOMER                 => OK CUSTOMER#5
    RECONNECT ORDER WITHIN ORDERS
    GET                            => OK ORDER#3
    FIND OWNER WITHIN ORDERS       => OK CUSTOMER#5
    """)
  expect session.members("ORDERS", "CUSTOMER#1") == [2, 4]
  expect session.members("ORDERS", "CUSTOMER#5") == [3]
}

test "a member can be reconnected from a position on itself" {
  (order, expected) = each(("FIRST", [3, 4, 2]), ("LAST", [2, 4, 3]), ("NEXT", [2, 3, 4]))
  var session = shop_with_orders("MANDATORY AUTOMATIC ORDER {order}")
  session.play("""
    FIND ID ORDER#3                => OK ORDER#3
    RECONNECT ORDER WITHIN ORDERS
    """)
  expect session.members("ORDERS", "CUSTOMER#1") == expected
}

test "whatever others do between its steps, a walk meets each untouched member once" (seed: u32) {
  var rng = random.new(seed)
  order = pick(edit rng, ["FIRST", "LAST", "NEXT", "PRIOR"])
  word = pick(edit rng, ["NEXT", "PRIOR"])
  var other = shop("OPTIONAL AUTOMATIC ORDER {order}")
  other.play("STORE CUSTOMER => OK CUSTOMER#1")
  for number in 2..22 { other.play("STORE ORDER => OK ORDER#{number}") }
  var untouched = other.members("ORDERS", "CUSTOMER#1"), walker = copy other, met = List<Int>()
  walker.play("FIND FIRST CUSTOMER => OK CUSTOMER#1")
  loop {
    for _ in 0..rng.below(4) {
      number = 2 + rng.below(20)
      if other.send("FIND ID ORDER#{number}") == "ERR not_found" { continue }
      command = pick(edit rng, ["STORE ORDER", "ERASE ORDER", "RECONNECT ORDER WITHIN ORDERS"])
      expect other.send(command).starts_with("OK")
      if command != "STORE ORDER" { untouched.retain(each => each != number) }
    }

    other.commit_for(edit walker)
    reply = walker.send("FIND {word} WITHIN ORDERS")
    if reply == "ERR end" { break }
    met.push(reply.cut('#').1?.to_int() else panic("no record in {reply}"))
  }

  if word == "PRIOR" { met.reverse() }
  expect met.filter(number => untouched.has(number)) == untouched
}

// ## Sorted chains

test "a sorted chain keeps ties in the order they joined, and moves a member whose field changes" {
  var session = Session.new()
  session.play("""
    DEFINE RECORD BIN
    DEFINE RECORD PART N:NUMBER T:TEXT
    DEFINE CHAIN X OWNER BIN MEMBER PART OPTIONAL MANUAL ORDER ASCENDING Z  => ERR no_such_field
    DEFINE CHAIN UP OWNER BIN MEMBER PART MANDATORY AUTOMATIC ORDER ASCENDING N
    DEFINE CHAIN DOWN OWNER BIN MEMBER PART MANDATORY AUTOMATIC ORDER DESCENDING T
    STORE BIN               => OK BIN#1
    STORE PART N=10 T="10"  => OK PART#2
    STORE PART N=9 T="9"    => OK PART#3
    STORE PART N=10 T="10"  => OK PART#4
    STORE PART N=-1         => OK PART#5
    """)
  expect session.members("UP", "BIN#1") == [5, 3, 2, 4]
  expect session.members("DOWN", "BIN#1") == [3, 2, 4, 5]

  session.play("""
    FIND ID PART#2           => OK PART#2 N=10 T="10"
    MODIFY PART N=10 T="a"
    FIND NEXT WITHIN DOWN    => OK PART#3 N=9 T="9"
    """)
  expect session.members("UP", "BIN#1") == [5, 3, 2, 4]
  expect session.members("DOWN", "BIN#1") == [2, 3, 4, 5]
  expect session.send("SCHEMA").ends_with(" ORDER DESCENDING T\nOK")
}

test "the first sort field that differs decides, in its own direction" {
  (order, expected) = each(
    ("ASCENDING T ASCENDING N", [3, 2, 5, 4]),
    ("ASCENDING T DESCENDING N", [2, 5, 3, 4]),
    ("DESCENDING T ASCENDING N", [4, 3, 2, 5]),
    ("DESCENDING N DESCENDING T", [2, 5, 4, 3]),
    ("ASCENDING T ASCENDING N DUPLICATES FIRST", [3, 5, 2, 4]),
    ("DESCENDING N DUPLICATES FIRST", [5, 2, 4, 3]),
  )
  var session = Session.new()
  session.play("""
    DEFINE RECORD BIN
    DEFINE RECORD PART N:NUMBER T:TEXT
    DEFINE CHAIN C OWNER BIN MEMBER PART MANDATORY AUTOMATIC ORDER {order}
    STORE BIN               => OK BIN#1
    STORE PART T="a" N=9    => OK PART#2
    STORE PART T="a" N=-1   => OK PART#3
    STORE PART T="ab" N=-1  => OK PART#4
    STORE PART T="a" N=9    => OK PART#5
    """)
  expect session.members("C", "BIN#1") == expected
  expect session.send("SCHEMA").ends_with(" ORDER {order}\nOK")
}

test "MODIFY places a member afresh only if the value of its key changes" {
  var session = Session.after(samples.department)
  expect session.members("STAFF", "DEPT#1") == [3, 4, 5, 2, 6]
  session.play("FIND ID EMP#2 => OK EMP#2 ...\nMODIFY emp grade=3 desk=11")
  expect session.members("STAFF", "DEPT#1") == [3, 4, 5, 2, 6]
  session.play("MODIFY emp grade=7")
  expect session.members("STAFF", "DEPT#1") == [3, 2, 4, 5, 6]
  expect session.send("SCHEMA").lines()[2..4].join("\n") == samples.staff_chains.join("\n")
}

test "no kind of change gives one owner two members with a key that has to be unique" {
  var session = Session.after(samples.department)
  session.play("""
    STORE emp desk=20              => ERR duplicate
    MODIFY emp name="Abe" desk=20  => ERR duplicate
    GET                            => OK EMP#6 NAME="Roy" GRADE=3 DESK=50
    RECONNECT emp WITHIN desks
    DISCONNECT emp FROM desks
    MODIFY emp desk=20
    CONNECT emp TO desks           => ERR duplicate
    STORE dept no=2                => OK DEPT#7
    STORE emp desk=20              => OK EMP#8
    FIND ID EMP#3                  => OK EMP#3 NAME="Cho" GRADE=1 DESK=20
    FIND KEY dept 2                => OK DEPT#7 NO=2
    RECONNECT emp WITHIN desks     => ERR duplicate
    """)
}

test "a duplicate sort key is the last thing that a change is refused for" {
  var session = Session.after(samples.department)
  session.play("""
    DEFINE RECORD site
    DEFINE CHAIN there OWNER site MEMBER emp OPTIONAL AUTOMATIC ORDER LAST
    STORE emp desk=20           => ERR no_position
    MODIFY emp desk=20 name=1   => ERR wrong_kind
    DISCONNECT emp FROM desks
    MODIFY emp desk=20
    RECONNECT emp WITHIN desks  => ERR not_member
    STORE dept no=2             => OK DEPT#7
    CONNECT emp TO desks
    FIND KEY dept 1             => OK DEPT#1 ...
    CONNECT emp TO desks        => ERR is_member
    """)
}

// ## Searches

test "USING finds the members that have all of the values, on any fields" {
  var session = Session.after(samples.department)
  session.play("""
    FIND FIRST WITHIN staff USING name="Lee"         => OK EMP#4 ...
    FIND NEXT WITHIN staff USING name="Lee"          => OK EMP#5 ...
    FIND NEXT WITHIN staff USING name="Lee"          => OK EMP#2 ...
    FIND NEXT WITHIN staff USING name="Lee"          => ERR not_found
    GET                                              => OK EMP#2 ...
    FIND LAST WITHIN desks USING grade=3 name="Lee"  => OK EMP#5 ...
    FIND PRIOR WITHIN staff USING desk=20            => OK EMP#3 ...
    STORE dept no=2                                  => OK DEPT#7
    FIND FIRST WITHIN staff USING name="Lee"         => ERR not_found
    """)
}

test "FROM finds the first member that's at or beyond the values, the way that it's going" {
  var session = Session.after(samples.department)
  session.play("""
    FIND FIRST WITHIN staff FROM name="D"                   => OK EMP#4 ...
    FIND FIRST WITHIN staff FROM name="Lee" grade=5         => OK EMP#5 ...
    FIND LAST WITHIN staff FROM name="Lee"                  => OK EMP#2 ...
    FIND LAST WITHIN desks FROM desk=35                     => OK EMP#4 ...
    FIND NEXT WITHIN desks FROM desk=0                      => OK EMP#5 ...
    FIND LAST WITHIN desks FROM desk=9                      => ERR not_found
    FIND FIRST WITHIN staff FROM grade=3                    => ERR no_key
    FIND FIRST WITHIN staff FROM grade=3 name="Lee"         => ERR no_key
    FIND FIRST WITHIN staff FROM name="Lee" grade=3 desk=1  => ERR no_key
    """)
}

test "a search has the reply, positions and trace of FIND ID" {
  var session = Session.after(samples.department)
  session.play("TRACE ON")
  var other = copy session
  expect session.send("FIND LAST WITHIN staff USING grade=7") == other.send("FIND ID EMP#4")
  expect session.send("POSITIONS") == other.send("POSITIONS")
}

test "a bad search is refused before a missing position is" {
  var session = Session.after(samples.department)
  clause = each("USING", "FROM")
  session.play("""
    DEFINE CHAIN new OWNER dept MEMBER emp OPTIONAL MANUAL ORDER LAST
    DEFINE CHAIN up OWNER dept MEMBER emp OPTIONAL MANUAL ORDER ASCENDING desk
    FIND FIRST WITHIN new {clause}           => ERR syntax
    FIND FIRST WITHIN new WITH desk=1        => ERR syntax
    FIND CURRENT WITHIN new {clause} desk=1  => ERR syntax
    FIND OWNER WITHIN new {clause} desk=1    => ERR syntax
    FIND FIRST emp {clause} desk=1           => ERR syntax
    FIND FIRST WITHIN old {clause} desk=1    => ERR no_such_chain
    FIND FIRST WITHIN new FROM desk=1        => ERR no_key
    FIND FIRST WITHIN new USING desk=1       => ERR no_position
    FIND FIRST WITHIN up FROM desk=1         => ERR no_position
    """)
  for given in ["desk", "9=1", "desk=x", "desk=1 desk=1", "no=1", "name=1 no=1", "no=1 name=1"] {
    refusal = session.send("STORE emp {given}")
    expect refusal.starts_with("ERR ")
    expect session.send("FIND NEXT WITHIN new {clause} {given}") == refusal
  }
}

// ## ERASE

test "after an erase, the next and prior records are the erased one's neighbors" {
  (erased, prior, next) = each(
    (2, "ERR end", "OK ORDER#3"),
    (3, "OK ORDER#2", "OK ORDER#4"),
    (4, "OK ORDER#3", "ERR end"),
  )
  scope = each("WITHIN ORDERS", "ORDER")
  (step, expected) = each(("PRIOR", prior), ("NEXT", next))
  var session = shop_with_orders("MANDATORY AUTOMATIC ORDER LAST")
  session.play("""
    FIND ID ORDER#{erased}  => OK ORDER#{erased}
    ERASE CUSTOMER          => ERR wrong_type
    ERASE ORDER             => OK 1
    ERASE ORDER             => ERR erased
    GET                     => ERR erased
    FIND CURRENT {scope}    => ERR erased
    FIND {step} {scope}     => {expected}
    """)
}

test "a new member fills the gap that an erased one left" {
  var session = shop_with_orders("MANDATORY AUTOMATIC ORDER {each("NEXT", "PRIOR")}")
  before = session.members("ORDERS", "CUSTOMER#1")
  erased = each(2..=4)
  session.play("""
    FIND ID ORDER#{erased}  => OK ORDER#{erased}
    ERASE ORDER             => OK 1
    STORE ORDER             => OK ORDER#5
    """)
  expect session.members("ORDERS", "CUSTOMER#1") == before.map(n => if n == erased { 5 } else { n })
}

test "an owner can be erased once a loop has erased its members" {
  var session = shop_with_orders("OPTIONAL AUTOMATIC ORDER LAST")
  session.play("""
    FIND OWNER WITHIN ORDERS  => OK CUSTOMER#1
    ERASE CUSTOMER            => ERR has_members
    """)
  while session.send("FIND NEXT WITHIN ORDERS") != "ERR end" { session.play("ERASE ORDER => OK 1") }
  session.play("""
    FIND OWNER WITHIN ORDERS  => OK CUSTOMER#1
    ERASE CUSTOMER            => OK 1
    FIND NEXT WITHIN ORDERS   => ERR no_position
    STORE ORDER               => ERR no_position
    """)
}

test "each kind of erase reaches as far as it says" {
  (reach, count, note_4, note_6) = each(
    ("PERMANENT", 3, "OK NOTE#4", "OK NOTE#6"),
    ("SELECTIVE", 4, "ERR not_found", "OK NOTE#6"),
    ("ALL", 5, "ERR not_found", "ERR not_found"),
  )

  // Both notes belong to ORDER#2. The first is about CUSTOMER#1, and the second about CUSTOMER#5.
  var session = shop("MANDATORY AUTOMATIC ORDER LAST")
  session.play("""
    DEFINE RECORD LINE
    DEFINE RECORD NOTE
    DEFINE CHAIN LINES OWNER ORDER MEMBER LINE MANDATORY AUTOMATIC ORDER LAST
    DEFINE CHAIN NOTES OWNER ORDER MEMBER NOTE OPTIONAL AUTOMATIC ORDER LAST
    DEFINE CHAIN ABOUT OWNER CUSTOMER MEMBER NOTE OPTIONAL AUTOMATIC ORDER LAST
    STORE CUSTOMER          => OK CUSTOMER#1
    STORE ORDER             => OK ORDER#2
    STORE LINE              => OK LINE#3
    STORE NOTE              => OK NOTE#4
    STORE CUSTOMER          => OK CUSTOMER#5
    STORE NOTE              => OK NOTE#6
    FIND FIRST CUSTOMER     => OK CUSTOMER#1
    ERASE CUSTOMER {reach}  => OK {count}
    FIND FIRST ORDER        => ERR end
    FIND FIRST LINE         => ERR end
    FIND ID NOTE#4          => {note_4}
    FIND ID NOTE#6          => {note_6}
    FIND OWNER WITHIN NOTES => ERR no_position
    """)
  expect session.members("ABOUT", "CUSTOMER#5") == if reach == "ALL" { List<Int>() } else { [6] }
}

test "records that own each other are erased together" {
  var session = shop_with_orders("MANDATORY AUTOMATIC ORDER LAST")
  session.play("""
    DEFINE CHAIN WON-BY OWNER ORDER MEMBER CUSTOMER MANDATORY MANUAL ORDER LAST
    FIND LAST ORDER             => OK ORDER#4
    CONNECT CUSTOMER TO WON-BY
    FIND OWNER WITHIN WON-BY    => OK ORDER#4
    ERASE ORDER                 => ERR has_members
    ERASE ORDER PERMANENT       => OK 4
    """)
}

// ## CLEAR

test "CLEAR erases every record of a type, and frees their keys but not their numbers" {
  var session = Session.after(samples.sales)
  session.play("""
    CLEAR order               => OK 3
    CLEAR order               => OK 0
    FIND FIRST order          => ERR end
    FIND KEY order 10         => ERR not_found
    FIND KEY customer 1       => OK CUSTOMER#2 NO=1
    FIND FIRST WITHIN orders  => ERR end
    STORE order no=10         => OK ORDER#7
    """)
}

test "CLEAR disconnects optional members, which keep their own members" {
  var session = Session.after(samples.sales)
  session.play("""
    CLEAR rep                     => OK 1
    GET                           => OK ORDER#6 NO=30
    FIND FIRST WITHIN accounts    => ERR no_position
    STORE rep name="Lee"          => OK REP#7
    FIND KEY customer 1           => OK CUSTOMER#2 NO=1
    CONNECT customer TO accounts  => OK
    FIND FIRST WITHIN orders      => OK ORDER#4 NO=10
    """)
}

test "CLEAR is refused while any record of the type owns a mandatory member" {
  var session = Session.after(samples.sales)
  session.play("""
    ERASE order          => OK 1
    TRACE ON
    CLEAR customer       => ERR mandatory
    TRACE OFF
    FIND KEY customer 2  => OK CUSTOMER#5 NO=2
    """)
  expect session.members("orders", "CUSTOMER#2") == [4, 3]
  session.play("""
    CLEAR order     => OK 2
    CLEAR customer  => OK 2
    """)
}

test "a mandatory, manual record stands in the way of CLEAR only once it's connected" {
  var session = shop("MANDATORY MANUAL ORDER LAST")
  session.play("""
    STORE CUSTOMER           => OK CUSTOMER#1
    STORE ORDER              => OK ORDER#2
    CLEAR CUSTOMER           => OK 1
    STORE CUSTOMER           => OK CUSTOMER#3
    CONNECT ORDER TO ORDERS  => OK
    CLEAR CUSTOMER           => ERR mandatory
    """)
}

test "records that are each other's mandatory members have to be erased, and not cleared" {
  var session = shop("MANDATORY AUTOMATIC ORDER LAST")
  session.play("""
    DEFINE CHAIN PAYERS OWNER ORDER MEMBER CUSTOMER MANDATORY MANUAL ORDER LAST
    STORE CUSTOMER              => OK CUSTOMER#1
    STORE ORDER                 => OK ORDER#2
    CONNECT CUSTOMER TO PAYERS  => OK
    CLEAR CUSTOMER              => ERR mandatory
    CLEAR ORDER                 => ERR mandatory
    ERASE CUSTOMER PERMANENT    => OK 2
    """)
}

// ## Savepoints

test "a savepoint restores records, definitions and every position, as often as it's asked to" {
  var session = shop_with_orders("MANDATORY AUTOMATIC ORDER LAST")
  session.play("""
    FIND PRIOR WITHIN ORDERS  => OK ORDER#3
    ERASE ORDER               => OK 1
    SAVEPOINT A
    """)
  for _ in 0..2 {
    session.play("""
      DEFINE RECORD NOTE
      STORE NOTE                => OK NOTE#5
      FIND OWNER WITHIN ORDERS  => OK CUSTOMER#1
      ERASE CUSTOMER ALL        => OK 3
      ROLLBACK TO A
      GET                       => ERR erased
      FIND NEXT WITHIN ORDERS   => OK ORDER#4
      ROLLBACK TO A
      FIND PRIOR ORDER          => OK ORDER#2
      """)
  }
}

test "savepoints nest" {
  var session = shop("OPTIONAL MANUAL ORDER LAST")
  session.play("""
    ROLLBACK       => ERR no_savepoint
    COMMIT
    SAVEPOINT A
    STORE ORDER    => OK ORDER#1
    SAVEPOINT B
    STORE ORDER    => OK ORDER#2
    SAVEPOINT A
    STORE ORDER    => OK ORDER#3
    ROLLBACK TO A
    GET            => OK ORDER#2
    RELEASE B
    GET            => OK ORDER#2
    ROLLBACK TO B  => ERR no_savepoint
    SAVEPOINT C
    ROLLBACK TO A
    GET            => ERR no_position
    RELEASE C      => ERR no_savepoint
    STORE ORDER    => OK ORDER#1
    SAVEPOINT D
    ROLLBACK
    FIND LAST ORDER => ERR end
    """)
  expect not session.is_in_transaction()

  for _ in 0..1_000 { session.play("SAVEPOINT A") }
  session.play("SAVEPOINT A => ERR limit")
}

// ## The trace

test "the trace shows how each command moved each position" {
  var session = shop_with_orders("MANDATORY AUTOMATIC ORDER LAST")
  session.play("""
    SAVEPOINT A
    TRACE ON
    FIND CURRENT             => OK ORDER#4
    FIND NEXT WITHIN ORDERS  => ERR end
    """)
  expect session.send("FIND OWNER WITHIN ORDERS").lines() == [
    "MOVED SESSION ORDER#4 -> CUSTOMER#1",
    "MOVED CHAIN ORDERS CUSTOMER#1/ORDER#4 -> CUSTOMER#1",
    "OK CUSTOMER#1",
  ]
  expect session.send("ERASE CUSTOMER ALL").lines() == [
    "MOVED SESSION CUSTOMER#1 -> CUSTOMER#1/ERASED",
    "MOVED RECORD CUSTOMER CUSTOMER#1 -> CUSTOMER#1/ERASED",
    "MOVED RECORD ORDER ORDER#4 -> ORDER#4/ERASED",
    "MOVED CHAIN ORDERS CUSTOMER#1 -> NONE",
    "OK 4",
  ]
  session.play("""
    DEFINE RECORD NOTE
    TRACE OFF
    STORE NOTE  => OK NOTE#5
    TRACE ON
    """)
  expect session.send("ROLLBACK").lines() == [
    "MOVED SESSION NOTE#5 -> ORDER#4",
    "MOVED RECORD CUSTOMER CUSTOMER#1/ERASED -> CUSTOMER#1",
    "MOVED RECORD ORDER ORDER#4/ERASED -> ORDER#4",
    "MOVED CHAIN ORDERS NONE -> CUSTOMER#1/ORDER#4",
    "MOVED RECORD NOTE NOTE#5 -> NONE",
    "OK",
  ]
  expect session.send("POSITIONS").lines() == [
    "AT SESSION ORDER#4",
    "AT RECORD CUSTOMER CUSTOMER#1",
    "AT RECORD ORDER ORDER#4",
    "AT CHAIN ORDERS CUSTOMER#1/ORDER#4",
    "OK",
  ]
}

test "the trace shows the positions that CLEAR moved" {
  var session = Session.after(samples.sales)
  session.play("TRACE ON")
  expect session.send("CLEAR order").lines() == [
    "MOVED SESSION ORDER#6 -> ORDER#6/ERASED",
    "MOVED RECORD ORDER ORDER#6 -> ORDER#6/ERASED",
    "MOVED CHAIN ORDERS CUSTOMER#5/ORDER#6 -> CUSTOMER#5/GAP",
    "OK 3",
  ]
}

// ## Against the model

// A session and a model that have the same random definitions.
fn random_start(edit rng: random.Rng) -> (Session, Model) {
  var session = Session.new(), expected = Model.new()
  for step in draw.schema(edit rng) {
    session.play(draw.line(expected, step))
    expect expected.run(0, step) == "OK"
  }

  (session, expected)
}

// Takes the same random step in both, and returns its line.
fn Session.step_with(edit self, edit expected: Model, user: Int, edit rng: random.Rng) -> Text {
  step = draw.step(edit rng, expected, expected.current(user))
  line = draw.line(expected, step)
  expect (line, @send(line)) == (line, expected.run(user, step))
  line
}

fn expect_same_chains(session: Session, expected: Model) {
  for chain, rules in expected.rules {
    for owner in expected.ids(rules.owner) {
      expect session.members("C{chain}", expected.name(owner)) == expected.list(chain, owner)
    }
  }
}

test "two sessions agree with the model on every reply and position" (seed: u32) {
  set_time_limit(120s)
  var rng = random.new(seed)
  (first, start) = random_start(edit rng)
  var sessions = List.filled(2, first), expected = start
  for _ in 0..300 {
    user = rng.below(2)
    line = sessions[user].step_with(edit expected, user, edit rng)
    sessions.edit_two(user, 1 - user, (mine, other) => mine.commit_for(edit other))
    for i in 0..2 {
      expect (line, sessions[i].send("POSITIONS")) == (line, expected.positions(i))
    }
  }

  expect_same_chains(sessions[0], expected)
}

test "a session that rolls back now and then agrees with the model" (seed: u32) {
  set_time_limit(120s)
  var rng = random.new(seed)
  (first, start) = random_start(edit rng)
  var session = first, expected = start, saved = List<Model>()
  for _ in 0..300 {
    if rng.below(15) == 0 {
      session.play("SAVEPOINT S{saved.size}")
      saved.push(expected)
    } else if rng.below(40) == 0 and not saved.is_empty() {
      at = rng.below(saved.size)
      session.play("ROLLBACK TO S{at}")
      saved.truncate(at + 1)
      expected = saved[at]
    } else {
      _ = session.step_with(edit expected, 0, edit rng)
    }

    expect session.send("POSITIONS") == expected.positions(0)
  }

  expect_same_chains(session, expected)
}

// ## Counting and renewing memory

test "whatever changes were made, the footprint is back at zero once every record is erased" (
  seed: u32,
) {
  set_time_limit(120s)
  var rng = random.new(seed)
  (first, start) = random_start(edit rng)
  var session = first, expected = start
  for _ in 0..200 { _ = session.step_with(edit expected, 0, edit rng) }
  before = copy session.workspace.database
  for kind in 0..expected.kinds.size {
    while session.send("FIND FIRST T{kind}").starts_with("OK") {
      expect session.workspace.database.footprint() > 0
      expect session.send("ERASE T{kind} ALL").starts_with("OK")
    }
  }

  expect session.workspace.database.footprint() == 0
  expect session.workspace.database.erased_footprint == before.erased_footprint + before.footprint()
}

test "renewing every record covers the whole footprint, and changes no reply" (seed: u32) {
  set_time_limit(120s)
  var rng = random.new(seed)
  (first, start) = random_start(edit rng)
  var session = first, expected = start
  for _ in 0..10 {
    for _ in 0..20 { _ = session.step_with(edit expected, 0, edit rng) }
    var database = session.hand_over(), last = RecordId { type_index: 0, number: 0 }, size = 0
    while database.next_up_to(database.last_number, last) is some(id) {
      size += database.renew(id)
      last = id
    }

    expect size == database.footprint()
    session = session.bookmark().resume(database, session.workspace.positions.in_chains).0
  }

  expect_same_chains(session, expected)
}
