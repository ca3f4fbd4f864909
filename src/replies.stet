// The wording of what the server sends.
import ./database { Database }
import ./refusal { Refusal }
import ./schema { RecordType }

pub const ok = "OK\n"

pub fn refused(reason: Refusal) -> Text { "ERR {reason.name} {reason.message}\n" }

// The commands that would define the same schema again.
pub fn schema_listing(database: Database) -> Text {
  var reply = ""
  for record_type in database.record_types { reply.add("{record_definition(record_type)}\n") }
  reply + ok
}

fn record_definition(record_type: RecordType) -> Text {
  var line = "DEFINE RECORD {record_type.name}"
  for field in record_type.fields { line.add(" {field.name}:{field.kind.name.upper_ascii()}") }
  line
}
