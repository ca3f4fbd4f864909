// The wording of what the server sends.
import ./database { Database, Record }
import ./ids { RecordId }
import ./refusal { Refusal }
import ./schema { ChainType, Duplicates, Order, RecordType }
import ./syntax

// The text of a record or a schema can take megabytes, which a connection can't have on a full
// server. So a reply shares those with the database, and they're put into words as it's sent.
pub data Reply { trace: Text = "", body: Body }

pub type Body =
  | text(Text)
  | refused(Refusal)
  | record(Frozen<RecordType>, Record)
  | schema(List<Frozen<RecordType>>, List<Frozen<ChainType>>)

pub fn ok() -> Body { :text("OK\n") }

pub fn refused(reason: Refusal) -> Reply { Reply { body: :refused(reason) } }

pub fn id_text(database: Database, id: RecordId) -> Text {
  typed_id_text(database.record_types[id.type_index], id)
}

fn typed_id_text(record_type: RecordType, id: RecordId) -> Text { "{record_type.name}#{id.number}" }

pub fn stored(database: Database, id: RecordId) -> Body { :text("OK {id_text(database, id)}\n") }

pub fn erased(count: Size) -> Body { :text("OK {count}\n") }

pub fn record(database: Database, id: RecordId) -> Body {
  :record(database.record_types[id.type_index], database.record(id))
}

// The commands that would define the same schema again.
pub fn schema_listing(database: Database) -> Body {
  :schema(database.record_types, database.chains.map(chain => chain.definition))
}

// Puts lines of trace in front of those that it has.
pub fn Reply.after(take self, lines: Str) -> Reply { Reply { ..self, trace: lines + @trace } }

// Gives `add` the whole text in order, with at most one value or definition in each piece.
pub fn Reply.write<E>(self, add: fn(Str) fails E) fails E {
  add(@trace)
  match @body {
    :text(text) => add(text)
    :refused(reason) => add("ERR {reason.code()} {reason.message}\n")
    :record(record_type, found) => {
      add("OK {typed_id_text(record_type, found.key)}")
      for at, value in found.row {
        add(" {record_type.fields[at].name}={syntax.value_text(value)}")
      }

      add("\n")
    }
    :schema(record_types, chain_types) => {
      for record_type in record_types { add("{record_definition(record_type)}\n") }
      for chain_type in chain_types { add("{chain_definition(chain_type)}\n") }
      add("OK\n")
    }
  }
}

// This is only for a reply that's known to be short.
pub fn Reply.text(self) -> Text {
  var whole = ""
  @write(piece => whole.add(piece))
  whole
}

fn record_definition(record_type: RecordType) -> Text {
  var line = "DEFINE RECORD {record_type.name}"
  for field in record_type.fields { line.add(" {field.name}:{field.kind.name.upper_ascii()}") }
  if record_type.key is some(at) { line.add(" KEY {record_type.fields[at].name}") }
  line
}

fn chain_definition(chain: ChainType) -> Text {
  membership = "{chain.retention.name} {chain.insertion.name}".upper_ascii()
  "DEFINE CHAIN {chain.name} OWNER {chain.owner} MEMBER {chain.member} {membership}"
    + " ORDER {order_text(chain.order)}"
}

fn order_text(order: Order) -> Text {
  match order {
    :first => "FIRST"
    :last => "LAST"
    :next => "NEXT"
    :prior => "PRIOR"
    :sorted(fields, duplicates) => {
      words = fields.map(field => "{field.sorting.name.upper_ascii()} {field.name}")
      words.join(" ") + duplicates_text(duplicates)
    }
  }
}

table duplicates_text(duplicates: Duplicates) -> Str {
  :first       => " DUPLICATES FIRST"
  :last        => ""
  :not_allowed => " DUPLICATES NOT ALLOWED"
}
