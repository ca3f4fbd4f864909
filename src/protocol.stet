// Parses a line into a command. README.md has the grammar.
import ./refusal { Refusal }
import ./schema { Field, FieldKind, Name, RecordType }

pub type Command = query(Query) | change(Change)

// These leave the database alone.
pub type Query = | schema

pub type Change = | define_record_type(RecordType)

pub fn parse(line: [u8]) -> Command {
  text = (line.utf8() else fail Refusal.unknown_command).upper_ascii()
  words = text.words().list()
  match words[..] {
    ["SCHEMA"] => :query(:schema)
    ["DEFINE", "RECORD", name, ..] =>
      :change(:define_record_type(parse_record_type(name, words[3..])))
    [verb, ..] if is_verb(verb) => fail Refusal.syntax
    else => fail Refusal.unknown_command
  }
}

fn is_verb(word: Str) -> Bool { word is "DEFINE" | "SCHEMA" }

fn parse_name(word: Str) -> Name { Name.of(word) else fail Refusal.bad_name }

fn parse_record_type(name: Str, words: [Str]) -> RecordType {
  if words.size > schema.max_fields { fail Refusal.limit }
  fields = words.map(word => parse_field(word))
  if Set.of(fields.map(field => field.name)).size < fields.size { fail Refusal.name_in_use }
  RecordType { name: parse_name(name), fields }
}

fn parse_field(word: Str) -> Field {
  (name, kind_word) = word.cut(':')
  kind: FieldKind = match kind_word {
    some("NUMBER") => :number
    some("TEXT") => :text
    else => fail Refusal.syntax
  }

  Field { name: parse_name(name), kind }
}
