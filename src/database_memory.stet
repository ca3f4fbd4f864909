// Counts the memory that the database needs, and copies records to new memory for a sweep.
part of database

const max_size_to_renew = 65_536  // A larger record has pages of memory to itself.

// About how many bytes the records and their chains need.
pub fn Database.footprint(self) -> Int {
  @records_footprint + @chains.sum(chain => chain.footprint())
}

// The next record in the order of ids, leaving out those with numbers over `newest`.
pub fn Database.next_up_to(self, newest: Int, from: RecordId) -> RecordId? {
  var next = (try @records.after(from)).key
  while next.number > newest {
    next = (try @records.after(RecordId { ..next, number: @last_number })).key
  }

  next
}

// Copies a record, its key and its links to new memory, and returns the footprint of what it
// copied.
pub fn Database.renew(edit self, id: RecordId) -> Int {
  // **Making room changes no record, no definition and no chain.**
  claim @has_same_values_and_chains(old self)

  record = @records.entry(id) else return 0
  size = record_footprint(@record_types[id.type_index], record.row)
  if size > max_size_to_renew { return 0 }
  @records.renew(id)
  if key_of(@record_types, id.type_index, record.row) is some(key) { @by_key.renew(key) }
  size + renew_in_all(edit @chains, id)
}

// Whether the two have the same definitions, values, chains and departures, however their trees are
// shaped.
pub spec fn Database.has_same_values_and_chains(self, before: Database) -> Bool {
  (every id: RecordId { identical(@row(id), before.row(id)) })
    and @last_number == before.last_number
    and identical(@record_types, before.record_types)
    and @chains.size == before.chains.size
    and every i in 0..@chains.size { @chains[i].has_same_members_keys_and_gaps(before.chains[i]) }
}

fn renew_in_all(edit chains: List<Chain>, id: RecordId) -> Int {
  claim chains.size == old chains.size
  claim every i in 0..chains.size { chains[i].has_same_members_keys_and_gaps((old chains)[i]) }

  var size = 0
  for edit chain in chains { size += chain.renew(id) }
  size
}

fn record_footprint(record_type: RecordType, values: [Value]) -> Int {
  footprint.record(values) + if record_type.key is some(at) { footprint.key(values[at]) } else { 0 }
}
