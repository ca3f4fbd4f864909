test "an erase makes room under the limit on records, for each record that it takes" {
  var database = Database { record_count: max_records - 2 }
  for name in ["BIN", "PART"] {
    database.define_record_type(RecordType { name, fields: [], key: none })
  }

  database.define_chain_type(ChainType {
    name: "PARTS",
    owner: "BIN",
    member: "PART",
    retention: :mandatory,
    insertion: :automatic,
    order: :last,
  })

  for _ in 0..2 {
    bin = database.store(0, [], Map())
    _ = database.store(1, [], Map.of_pairs([
      (Size(0), ChainPosition { owner: bin, place: :at_owner }),
    ]))
    expect database.store(0, [], Map()) fails :limit
    expect database.erase(bin, :all) == 2
  }
}

test "a clear makes room under the limit on records, for each record that it takes" {
  var database = Database { record_count: max_records - 2 }
  database.define_record_type(RecordType { name: "BIN", fields: [], key: none })
  for _ in 0..2 {
    for _ in 0..2 { _ = database.store(0, [], Map()) }
    expect database.store(0, [], Map()) fails :limit
    expect database.clear(0) == 2
  }
}

test "a walk over the older records goes on past the newer ones of each type" {
  var database = Database.new()
  for name in ["BIN", "PART"] {
    database.define_record_type(RecordType { name, fields: [], key: none })
  }

  ids = [1, 0, 1, 0, 1].map(type_index => database.store(type_index, [], Map()))
  expect database.next_up_to(3, ids[1]) == ids[0]
  expect database.next_up_to(3, ids[0]) == ids[2]
  expect database.next_up_to(3, ids[2]) is none
}
