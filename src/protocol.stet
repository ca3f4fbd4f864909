// Parses a line into a command. README.md has the grammar.
import ./cascade { Reach }
import ./ids { Direction }
import ./refusal { Refusal }
import ./schema {
  Assignment, ChainType, Duplicates, Field, FieldKind, Insertion, Name, Order, RecordType,
  Retention, SortField, Sorting, Value,
}
import ./search { Clause, Search }
import ./syntax { parse_name }

pub type Command = query(Query) | change(Change) | control(Control) | positions | trace(is_on: Bool)

// Whether it may only run while no other session is writing.
pub fn Command.needs_turn(self) -> Bool { self is :change(_) | :control(:savepoint(_)) }

// These leave the database alone.
pub type Query = schema | get | find(Target)

pub type Target =
  | current
  | by_id(type_name: Name, number: Int)
  | by_key(type_name: Name, Value)
  | in_type(Name, Step)
  | in_chain(Name, Step)
  | search(chain_name: Name, Search)
  | owner(chain_name: Name)

// FIRST is the end that a forward walk begins at, and LAST is the other.
pub type Step = current | end(Direction) | neighbor(Direction)

pub type Change =
  | define_record_type(RecordType)
  | define_chain_type(ChainType)
  | store(type_name: Name, List<Assignment>)
  | modify(type_name: Name, List<Assignment>)
  | erase(type_name: Name, Reach)
  | clear(type_name: Name)
  | link(Linking, type_name: Name, chain_name: Name)

pub type Linking = connect | disconnect | reconnect

pub type Control = savepoint(Name) | rollback_to(Name) | release(Name) | rollback | commit

pub fn parse(line: [u8]) -> Command {
  if not is_verb(first_word(line)) { fail Refusal.unknown_command }

  words = syntax.split_words(line)
  match words[..] {
    ["SCHEMA"] => :query(:schema)
    ["GET"] => :query(:get)
    ["FIND", ..] => :query(:find(parse_target(words[1..])))
    ["POSITIONS"] => :positions
    ["TRACE", "ON"] => :trace(true)
    ["TRACE", "OFF"] => :trace(false)
    ["SAVEPOINT", name] => :control(:savepoint(parse_name(name)))
    ["ROLLBACK", "TO", name] => :control(:rollback_to(parse_name(name)))
    ["RELEASE", name] => :control(:release(parse_name(name)))
    ["ROLLBACK"] => :control(:rollback)
    ["COMMIT"] => :control(:commit)
    else => :change(parse_change(words))
  }
}

const verbs: List<Text> = [
  "DEFINE", "SCHEMA", "STORE", "FIND", "GET", "MODIFY", "ERASE", "CLEAR", "CONNECT", "DISCONNECT",
  "RECONNECT", "SAVEPOINT", "ROLLBACK", "RELEASE", "COMMIT", "POSITIONS", "TRACE",
]

fn is_verb(word: [u8]) -> Bool { verbs.any(verb => word.equals_no_case_ascii(verb)) }

fn first_word(line: [u8]) -> [u8] { line.words().first() else [] }

// This is true whether or not the rest of the line can be parsed.
pub fn is_savepoint(line: [u8]) -> Bool { first_word(line).equals_no_case_ascii("SAVEPOINT") }

fn parse_target(words: [Text]) -> Target {
  match words {
    ["CURRENT"] => :current
    ["ID", id] => {
      (type_name, digits) = id.cut('#')
      :by_id(parse_name(type_name), digits?.parse_digits(10) else fail Refusal.syntax)
    }
    ["KEY", type_name, value] => :by_key(parse_name(type_name), syntax.parse_value(value))
    ["OWNER", "WITHIN", chain_name] => :owner(parse_name(chain_name))
    [step, "WITHIN", chain_name] => :in_chain(parse_name(chain_name), parse_step(step))
    [step, "WITHIN", chain_name, clause, _, ..] => {
      search = parse_search(parse_step(step), clause, words[4..])
      :search(parse_name(chain_name), search)
    }
    [step, type_name] => :in_type(parse_name(type_name), parse_step(step))
    else => fail Refusal.syntax
  }
}

fn parse_step(word: Str) -> Step {
  match word {
    "CURRENT" => :current
    "FIRST" => :end(:forward)
    "LAST" => :end(:backward)
    "NEXT" => :neighbor(:forward)
    "PRIOR" => :neighbor(:backward)
    else => fail Refusal.syntax
  }
}

fn parse_search(step: Step, clause_word: Str, words: [Text]) -> Search {
  (begins_at_end, direction) = match step {
    :end(direction) => (true, direction)
    :neighbor(direction) => (false, direction)
    :current => fail Refusal.syntax
  }

  clause = Clause.from_name(clause_word.lower_ascii()) else fail Refusal.syntax
  Search { begins_at_end, direction, clause, given: parse_assignments(words) }
}

fn parse_change(words: [Text]) -> Change {
  match words {
    ["DEFINE", "RECORD", name, .., "KEY", key] => {
      record_type = parse_record_type(name, words[3..words.size - 2])
      :define_record_type(RecordType {
        ..record_type,
        key: record_type.field_named(parse_name(key)),
      })
    }
    ["DEFINE", "RECORD", name, ..] => :define_record_type(parse_record_type(name, words[3..]))
    ["DEFINE", "CHAIN", ..] => :define_chain_type(parse_chain_type(words[2..]))
    ["STORE", type_name, ..] => :store(parse_name(type_name), parse_assignments(words[2..]))
    ["MODIFY", type_name, ..] => :modify(parse_name(type_name), parse_assignments(words[2..]))
    ["ERASE", type_name] => :erase(parse_name(type_name), :alone)
    ["ERASE", type_name, "PERMANENT"] => :erase(parse_name(type_name), :permanent)
    ["ERASE", type_name, "SELECTIVE"] => :erase(parse_name(type_name), :selective)
    ["ERASE", type_name, "ALL"] => :erase(parse_name(type_name), :all)
    ["CLEAR", type_name] => :clear(parse_name(type_name))
    ["CONNECT", member, "TO", chain] => :link(:connect, parse_name(member), parse_name(chain))
    ["DISCONNECT", member, "FROM", chain] =>
      :link(:disconnect, parse_name(member), parse_name(chain))
    ["RECONNECT", member, "WITHIN", chain] =>
      :link(:reconnect, parse_name(member), parse_name(chain))
    else => fail Refusal.syntax
  }
}

fn parse_assignments(words: [Text]) -> List<Assignment> {
  assignments = words.map(word => parse_assignment(word))
  check_distinct(assignments.map(assignment => assignment.field))
  assignments
}

fn parse_assignment(word: Str) -> Assignment {
  (name, value) = word.cut('=')
  Assignment { field: parse_name(name), value: syntax.parse_value(value else fail Refusal.syntax) }
}

fn check_distinct(names: [Name]) {
  if Set.of(names).size < names.size { fail Refusal.name_in_use }
}

fn parse_record_type(name: Str, words: [Text]) -> RecordType {
  if words.size > schema.max_fields { fail Refusal.limit }
  fields = words.map(word => parse_field(word))
  check_distinct(fields.map(field => field.name))
  RecordType { name: parse_name(name), fields, key: none }
}

fn parse_field(word: Str) -> Field {
  (name, kind_word) = word.cut(':')
  kind: FieldKind = match kind_word {
    some("NUMBER") => :number
    some("TEXT") => :text
    else => fail Refusal.syntax
  }

  Field { name: parse_name(name), kind }
}

fn parse_chain_type(words: [Text]) -> ChainType {
  [name, "OWNER", owner, "MEMBER", member, retention, insertion, "ORDER", ..] =
    words else fail Refusal.syntax
  ChainType {
    name: parse_name(name),
    owner: parse_name(owner),
    member: parse_name(member),
    retention: Retention.from_name(retention.lower_ascii()) else fail Refusal.syntax,
    insertion: Insertion.from_name(insertion.lower_ascii()) else fail Refusal.syntax,
    order: parse_order(words[8..]),
  }
}

fn parse_order(words: [Text]) -> Order {
  match words {
    ["FIRST"] => :first
    ["LAST"] => :last
    ["NEXT"] => :next
    ["PRIOR"] => :prior
    else => parse_sorted_order(words)
  }
}

fn parse_sorted_order(words: [Text]) -> Order {
  var keys = List<(Sorting, Str)>(), rest = words
  while rest is [direction, name, ..]
      and Sorting.from_name(direction.lower_ascii()) is some(sorting) {
    keys.push((sorting, name))
    rest = rest[2..]
  }

  if keys.is_empty() { fail Refusal.syntax }
  duplicates = parse_duplicates(rest)
  fields = keys.map(((sorting, name)) => SortField { name: parse_name(name), sorting })
  check_distinct(fields.map(field => field.name))
  :sorted(fields, duplicates)
}

fn parse_duplicates(words: [Text]) -> Duplicates {
  match words {
    ["DUPLICATES", "FIRST"] => :first
    [] | ["DUPLICATES", "LAST"] => :last
    ["DUPLICATES", "NOT", "ALLOWED"] => :not_allowed
    else => fail Refusal.syntax
  }
}
