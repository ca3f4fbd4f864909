// The whole database as one value.
import ./refusal { Refusal }
import ./schema { RecordType }

pub type Database { pub readonly record_types: List<Frozen<RecordType>> = [] }

pub fn Database.new() -> Database { Database {} }

pub fn Database.define_record_type(edit self, take definition: RecordType) {
  if @record_types.any(other => other.name == definition.name) { fail Refusal.name_in_use }
  if @record_types.size >= schema.max_record_types { fail Refusal.limit }
  @record_types.push(Frozen.of(definition))
}
