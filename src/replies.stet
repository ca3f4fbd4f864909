// The wording of what the server sends.
import ./database { Database }
import ./ids { RecordId }
import ./refusal { Refusal }
import ./schema { ChainType, Order, RecordType }
import ./syntax

pub const ok = "OK\n"

pub fn refused(reason: Refusal) -> Text { "ERR {reason.name} {reason.message}\n" }

pub fn id_text(database: Database, id: RecordId) -> Text {
  "{database.record_types[id.type_index].name}#{id.number}"
}

pub fn stored(database: Database, id: RecordId) -> Text { "OK {id_text(database, id)}\n" }

pub fn erased(count: Size) -> Text { "OK {count}\n" }

pub fn record(database: Database, id: RecordId) -> Text {
  fields = database.record_types[id.type_index].fields
  var reply = "OK {id_text(database, id)}"
  for at, value in database.values(id) {
    reply.add(" {fields[at].name}={syntax.value_text(value)}")
  }

  reply + "\n"
}

// The commands that would define the same schema again.
pub fn schema_listing(database: Database) -> Text {
  var reply = ""
  for record_type in database.record_types { reply.add("{record_definition(record_type)}\n") }
  for chain in database.chains { reply.add("{chain_definition(chain.definition)}\n") }
  reply + ok
}

fn record_definition(record_type: RecordType) -> Text {
  var line = "DEFINE RECORD {record_type.name}"
  for field in record_type.fields { line.add(" {field.name}:{field.kind.name.upper_ascii()}") }
  if record_type.key is some(at) { line.add(" KEY {record_type.fields[at].name}") }
  line
}

fn chain_definition(chain: ChainType) -> Text {
  membership = "{chain.retention.name} {chain.insertion.name}".upper_ascii()
  "DEFINE CHAIN {chain.name} OWNER {chain.owner} MEMBER {chain.member} {membership}"
    + " ORDER {order_text(chain.order)}"
}

fn order_text(order: Order) -> Text {
  match order {
    :first => "FIRST"
    :last => "LAST"
    :next => "NEXT"
    :prior => "PRIOR"
    :sorted(sorting, field) => "{sorting.name.upper_ascii()} {field}"
  }
}
