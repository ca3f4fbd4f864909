// The index of the records whose type has a KEY, and what it promises.
part of database

// The value in a record's KEY field, if the record exists and its type has a key.
pub spec fn Database.key_value(self, id: RecordId) -> Value? {
  key_value_in(@records, @record_types, id)
}

spec fn key_value_in(
  records: Tree<RecordId, List<Value>>,
  record_types: [Frozen<RecordType>],
  id: RecordId,
) -> Value? {
  values = try records.at(id)
  record_type = try record_types.get(id.type_index)
  values.get(try record_type.key)
}

// Whether `by_key` has each record that has a key, under that key, and has nothing else.
spec fn is_key_index(
  by_key: Tree<(TypeIndex, Comparable), RecordId>,
  records: Tree<RecordId, List<Value>>,
  record_types: [Frozen<RecordType>],
) -> Bool {
  spec has_all = every id: RecordId {
    if key_value_in(records, record_types, id) is some(value) {
      by_key.at((id.type_index, value.comparable())) == id
    }
  }

  has_all and every key: (TypeIndex, Comparable) {
    if by_key.at(key) is some(id) {
      key_value_in(records, record_types, id) is some(value)
        and key == (id.type_index, value.comparable())
    }
  }
}

// **No two records of a type have the same key.**
pub proof fn keys_are_unique(database: Database, a: RecordId, b: RecordId) {
  require a != b and a.type_index == b.type_index
  claim database.key_value(a) is none or database.key_value(a) != database.key_value(b)
}

pub fn Database.find_by_key(self, type_index: TypeIndex, value: Value) -> RecordId {
  // **It finds the record that has this key, if there's one, and never any other.**
  claim if succeeds {
    result.type_index == type_index and @key_value(result) == value
  }

  claim every id: RecordId {
    if id.type_index == type_index and @key_value(id) == value { succeeds and result == id }
  }

  record_type = @record_types[type_index]
  record_type.fields[record_type.key else fail Refusal.no_key].check(value)
  @by_key.get((type_index, value.comparable())) else fail Refusal.not_found
}

// Where `by_key` has a record with these values, if its type has a key.
fn key_of(
  record_types: [Frozen<RecordType>],
  type_index: TypeIndex,
  values: [Value],
) -> (TypeIndex, Comparable)? {
  (type_index, values[try record_types[type_index].key].comparable())
}
