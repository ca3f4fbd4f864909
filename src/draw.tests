// Random steps for the model, each with the line that tells the real database to do the same.
import random { Rng }
import ./model { Field, Kind, Model, Order, Rules, Step, Values }
import ./model_server { Request, Server }

pub fn pick(edit rng: Rng, words: [Str]) -> Text { words[rng.below(words.size)] }

fn field(edit rng: Rng) -> Field { Field.all[rng.below(Field.all.size)] }

// There are few values, so that they often tie.
fn value(edit rng: Rng, of: Field) -> Int {
  match of {
    :n => rng.below(8) - 3
    :t => rng.below(model.texts.size)
    :m => rng.below(2)
  }
}

fn values(edit rng: Rng) -> Values {
  Field.all.filter(_ => rng.below(4) > 0).map(each => (each, value(edit rng, each)))
}

fn define_record(edit rng: Rng) -> Step {
  :define_record(Kind { key: if rng.below(3) == 0 { some(field(edit rng)) } else { none } })
}

fn some_fields(edit rng: Rng) -> List<Field> {
  var fields = copy Field.all
  rng.shuffle(edit fields)
  copy fields[..[1, 1, 2, 3][rng.below(4)]]
}

// A chain type that closes a cycle is manual, or no record in that cycle could be stored.
fn define_chain(edit rng: Rng, owner: Int, member: Int) -> Step {
  key = some_fields(edit rng).map(by => (1 - 2 * rng.below(2), by))
  duplicates = pick(edit rng, ["", "DUPLICATES LAST", "DUPLICATES FIRST", "DUPLICATES NOT ALLOWED"])
  sorted = Order.sorted(key, duplicates)
  orders: List<Order> = [:first, :last, :next, :prior, sorted, sorted, sorted, sorted]
  :define_chain(Rules {
    owner,
    member,
    is_mandatory: rng.below(2) == 0,
    is_automatic: owner < member and rng.below(3) > 0,
    order: orders[rng.below(orders.size)],
  })
}

// The definitions to begin with.
pub fn schema(edit rng: Rng) -> List<Step> {
  kinds = List.filled_by(3, _ => define_record(edit rng))
  pairs = [(0, 1), (1, 2), (0, 2), (0, 1), (2, 0)]
  kinds + pairs.map(((owner, member)) => define_chain(edit rng, owner, member))
}

// Half of the time it names the first fields of the sort key.
fn search(edit rng: Rng, now: Model, chain: Int) -> Step {
  key = now.rules[chain].key().map(each => each.1)
  fields = if key.is_empty() or rng.below(2) == 0 {
    some_fields(edit rng)
  } else {
    copy key[..1 + rng.below(key.size)]
  }

  // Most values are those of some record, or few searches would find anything.
  like = rng.choice(now.ids(now.rules[chain].member))
  given = fields.map(
    each => (
      each,
      if rng.below(5) > 0 and like is some(id) {
        now.value(id, each)
      } else {
        value(edit rng, each)
      },
    )
  )
  is_key = fields == key.first_items(fields.size)
  clause = if rng.below(if is_key { 2 } else { 10 }) == 0 { "FROM" } else { "USING" }
  :search(pick(edit rng, ["FIRST", "LAST", "NEXT", "PRIOR"]), chain, clause, given)
}

// `near` is the record that the user is on, if any. Steps favor its type, or few would succeed.
pub fn step(edit rng: Rng, now: Model, near: Int?) -> Step {
  (kinds, chain) = (now.kinds.size, rng.below(now.rules.size))
  kind = if rng.below(3) == 0 { 1 } else { rng.below(kinds) }
  own_kind = if rng.below(5) > 0 and near is some(id) { now.kind_of(id) } else { kind }
  word = pick(edit rng, ["FIRST", "LAST", "NEXT", "NEXT", "NEXT", "PRIOR", "PRIOR", "CURRENT"])
  match rng.below(116) {
    0..=23 => :store(kind, values(edit rng))
    24..=31 => :modify(own_kind, values(edit rng))
    32..=41 => :erase(own_kind, pick(edit rng, ["", "", "PERMANENT", "SELECTIVE", "ALL"]))
    42..=45 => {
      by = now.kinds[kind].key else :n
      :find_key(kind, by, value(edit rng, by))
    }
    46..=53 => :find_in_type(word, kind)
    54..=76 => :find_in_chain(word, chain)
    77..=79 => :find_in_chain("OWNER", chain)
    80..=81 => :get
    82..=87 => :link("CONNECT", chain)
    88..=91 => :link("DISCONNECT", chain)
    92..=97 => :link("RECONNECT", chain)
    100..=114 => search(edit rng, now, chain)
    115 => :clear(kind)
    98 if kinds < 4 => define_record(edit rng)
    else => define_chain(edit rng, rng.below(kinds), kind)
  }
}

// Everyone works in one chain, so that members often join and leave beside someone's gap.
pub fn crowded_schema(edit rng: Rng) -> List<Step> {
  :define_chain(rules) = define_chain(edit rng, 0, 1) else panic("it defines a chain type")
  record_type = Step.define_record(Kind { key: none })
  chain_type = Step.define_chain(Rules { ..rules, is_mandatory: false, is_automatic: true })
  [record_type, record_type, chain_type, :store(0, [])]
}

pub fn crowded_step(edit rng: Rng, now: Model, near: Int?) -> Step {
  if near is none { return :find_in_type("FIRST", 0) }
  if rng.below(100) == 0 { return :clear(1) }
  match rng.below(25) {
    0..=3 => :store(1, values(edit rng))
    4..=8 => :erase(1, "")
    9..=10 => :modify(1, values(edit rng))
    11..=13 => :link(pick(edit rng, ["CONNECT", "DISCONNECT", "RECONNECT", "RECONNECT"]), 0)
    14..=18 => search(edit rng, now, 0)
    else => :find_in_chain(pick(edit rng, ["NEXT", "NEXT", "NEXT", "PRIOR", "LAST", "OWNER"]), 0)
  }
}

fn assignments(given: Values) -> Text {
  given.map(((each, to)) => "{each.word}={model.literal(each, to)}").join(" ")
}

fn chain_definition(rules: Rules) -> Text {
  retention = if rules.is_mandatory { "MANDATORY" } else { "OPTIONAL" }
  insertion = if rules.is_automatic { "AUTOMATIC" } else { "MANUAL" }
  order: Text = match rules.order {
    :first => "FIRST"
    :last => "LAST"
    :next => "NEXT"
    :prior => "PRIOR"
    :sorted(key, duplicates) => {
      words =
        key.map(((sign, by)) => "{if sign > 0 { "ASCENDING" } else { "DESCENDING" }} {by.word}")
      "{words.join(" ")} {duplicates}"
    }
  }

  "OWNER T{rules.owner} MEMBER T{rules.member} {retention} {insertion} ORDER {order}"
}

// `now` is the model before it takes the step.
pub fn line(now: Model, next: Step) -> Text {
  match next {
    :define_record(kind) => {
      key: Text = if kind.key is some(by) { " KEY {by.word}" } else { "" }
      "DEFINE RECORD T{now.kinds.size} N:NUMBER T:TEXT M:NUMBER{key}"
    }
    :define_chain(rules) => "DEFINE CHAIN C{now.rules.size} {chain_definition(rules)}"
    :store(kind, given) => "STORE T{kind} {assignments(given)}"
    :modify(kind, given) => "MODIFY T{kind} {assignments(given)}"
    :erase(kind, reach) => "ERASE T{kind} {reach}"
    :clear(kind) => "CLEAR T{kind}"
    :get => "GET"
    :find_key(kind, by, wanted) => "FIND KEY T{kind} {model.literal(by, wanted)}"
    :find_in_type(word, kind) => "FIND {word} T{kind}"
    :find_in_chain(word, chain) => "FIND {word} WITHIN C{chain}"
    :search(word, chain, clause, given) =>
      "FIND {word} WITHIN C{chain} {clause} {assignments(given)}"
    :link(verb, chain) => {
      joint = match verb {
        "CONNECT" => "TO"
        "DISCONNECT" => "FROM"
        else => "WITHIN"
      }

      "{verb} T{now.rules[chain].member} {joint} C{chain}"
    }
  }
}

// Lines whose first word is SAVEPOINT and that can't be parsed, each with its code.
pub const bad_savepoints: List<(Text, Text)> = [
  ("SAVEPOINT", "syntax"),
  ("SAVEPOINT 1", "bad_name"),
  ("SAVEPOINT {"A".repeat(33)}", "bad_name"),
  ("SAVEPOINT A B", "syntax"),
  ("SAVEPOINT \"A", "syntax"),
  (" \tsavePoint\té", "bad_name"),
]

fn malformed(edit rng: Rng) -> (Request, Text) {
  if rng.below(2) == 0 {
    (text, code) = bad_savepoints[rng.below(bad_savepoints.size)]
    return (:malformed(code, true), text)
  }

  (:malformed("syntax", false), pick(edit rng, ["ROLLBACK WORK", "RELEASE SAVEPOINT A", "ERASE"]))
}

// Returns a request and its line. Savepoints have few names, so that one often hides another.
pub fn request(
  edit rng: Rng,
  server: Server,
  user: Int,
  draw_step: fn(edit Rng, Model, Int?) -> Step,
) -> (Request, Text) {
  name = pick(edit rng, ["A", "B"])
  if server.is_stopped(user) and rng.below(6) == 0 { return (:rollback, "ROLLBACK") }
  match rng.below(if server.writer() == user or server.is_stopped(user) { 50 } else { 100 }) {
    0..=2 => (:savepoint(name), "SAVEPOINT {name}")
    3..=4 => (:rollback_to(name), "ROLLBACK TO {name}")
    5..=6 => (:release(name), "RELEASE {name}")
    7 => (:rollback, "ROLLBACK")
    8..=9 => (:commit, "COMMIT")
    10 => (:positions, "POSITIONS")
    11..=13 => (:trace(true), "TRACE ON")
    14 => (:trace(false), "TRACE OFF")
    15..=16 => malformed(edit rng)
    else => {
      now = server.seen_by(user)
      next = draw_step(edit rng, now, now.current(user))
      (:step(next), line(now, next))
    }
  }
}
