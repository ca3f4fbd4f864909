// The whole database as one value.
import ./cascade { Reach }
import ./chain { Chain, keys_are_in_order }
import ./footprint
import ./ids { ChainIndex, Direction, RecordId, TypeIndex }
import ./links { ChainPosition }
import ./refusal { Refusal }
import ./schema { ChainType, Name, Order, RecordType, Comparable, Value }
import ./sort_key { KeyField, are_equal_in, sorts_before }
import ./tree { Entry, Tree }

const max_records = 1_000_000
const max_size_to_renew = 65_536  // A larger record has pages of memory to itself.

// A record's id and values. They can take a megabyte, so they're shared, and not copied.
pub type Record = Frozen<Entry<RecordId, List<Value>>>

pub type Database {
  pub readonly record_types: List<Frozen<RecordType>> = [],
  pub readonly chains: List<Chain> = [],
  records: Tree<RecordId, List<Value>> = Tree.new(),
  by_key: Tree<(TypeIndex, Comparable), RecordId> = Tree.new(),
  record_count: Int = 0,
  pub readonly last_number: Int = 0,
  records_footprint: Int = 0,
  pub readonly erased_footprint: Int = 0,  // Of all that has ever been erased.
}
  // Every member of a chain exists, and so does its owner.
  claim every i in 0..@chains.size {
    every id: RecordId {
      if @chains[i].owner(id) is some(owner) { @exists(id) and @exists(owner) }
    }
  }
  // **In a mandatory, automatic chain type, every record of the member type has an owner.**
  claim every i in 0..@chains.size {
    spec chain = @chains[i]
    spec needs_owners = chain.is_mandatory() and chain.definition.insertion is :automatic
    every id: RecordId {
      if needs_owners and id.type_index == chain.member_type and @exists(id) {
        chain.owner(id) is not none
      }
    }
  }
  // **A mandatory member that has an owner has one for as long as it exists.**
  claim every method {
    (old @chains).size <= @chains.size and every i in 0..(old @chains).size {
      spec was = (old @chains)[i]
      @chains[i].has_definition_of(was) and every id: RecordId {
        if was.is_mandatory() and was.owner(id) is not none and @exists(id) {
          @chains[i].owner(id) is not none
        }
      }
    }
  }
  claim 0 <= @last_number and every id: RecordId {
    if @exists(id) { 0 < id.number <= @last_number }
  }
  claim every id: RecordId {
    if @records.at(id) is some(values) {
      @record_types.get(id.type_index) is some(record_type) and record_type.fits(values)
    }
  }
  claim is_key_index(@by_key, @records, @record_types)
  // A sorted chain type files each member under the values that it has now, of the fields that are
  // named.
  claim every i in 0..@chains.size {
    spec chain = @chains[i]
    every id: RecordId {
      if chain.owner(id) is not none and @records.at(id) is some(values) {
        chain.key(id) == chain.key_for(values)
      }
    }
  }
  claim every i in 0..@chains.size {
    spec chain = @chains[i]
    @record_types.get(chain.member_type) is some(record_type)
      and are_named(chain.sort_fields.value, chain.definition.order, record_type)
  }

// Whether these are the fields that an order names, each with its direction.
spec fn are_named(fields: [KeyField], order: Order, record_type: RecordType) -> Bool {
  :sorted(named, _) = order else return fields.size == 0
  fields.size == named.size and every i in 0..fields.size {
    record_type.fields.get(fields[i].at)?.name == named[i].name
      and fields[i].sorting == named[i].sorting
  }
}

pub spec fn Database.exists(self, id: RecordId) -> Bool { @records.at(id) is not none }

// A record's values, or none if it doesn't exist.
pub spec fn Database.row(self, id: RecordId) -> List<Value>? { @records.at(id) }

pub fn Database.new() -> Database { Database {} }

// ## Definitions

pub fn Database.type_named(self, name: Name) -> TypeIndex {
  @record_types.find_where(record_type => record_type.name == name) else fail Refusal.no_such_type
}

pub fn Database.define_record_type(edit self, take definition: RecordType) {
  if @record_types.any(other => other.name == definition.name) { fail Refusal.name_in_use }
  if @record_types.size >= schema.max_record_types { fail Refusal.limit }
  @record_types.push(Frozen.of(definition))
}

pub fn Database.chain_named(self, name: Name) -> ChainIndex {
  @chains.find_where(chain => chain.definition.name == name) else fail Refusal.no_such_chain
}

pub fn Database.define_chain_type(edit self, definition: ChainType) {
  if @chains.any(other => other.definition.name == definition.name) { fail Refusal.name_in_use }
  if @chains.size >= schema.max_chain_types { fail Refusal.limit }
  owner_type = @type_named(definition.owner)
  member_type = @type_named(definition.member)

  // A record would have two places in such a chain type, so its position would be ambiguous.
  if owner_type == member_type { fail Refusal.same_type }

  // Records that were stored earlier would have no owner.
  needs_owners = definition.retention is :mandatory and definition.insertion is :automatic
  if needs_owners and @end_of_type(member_type, :forward) is not none { fail Refusal.mandatory }

  sort_fields = key_fields(definition.order, @record_types[member_type])
  @chains.push(Chain.new(definition, owner_type, member_type, sort_fields))
}

fn key_fields(order: Order, record_type: RecordType) -> List<KeyField> {
  claim if succeeds { are_named(result, order, record_type) }

  :sorted(named, _) = order else return []
  named.map(field => KeyField { at: record_type.field_named(field.name), sorting: field.sorting })
}

// ## Reading records

pub fn Database.has(self, id: RecordId) -> Bool { @records.has(id) }

pub fn Database.record(self, id: RecordId) -> Record {
  @records.entry(id) else panic("the id is of a record that exists")
}

// Whether `found` is the nearest record of the same type on that side, or is none if there's none.
pub spec fn Database.is_neighbor_in_type(
  self,
  from: RecordId,
  direction: Direction,
  found: RecordId?,
) -> Bool {
  (if found is some(id) { @exists(id) and is_past(id, from, direction) })
    and every other: RecordId {
      if @exists(other) and is_past(other, from, direction) {
        found is some(id) and not is_past(id, other, direction)
      }
    }
}

spec fn is_past(id: RecordId, from: RecordId, direction: Direction) -> Bool {
  id.type_index == from.type_index
    and if direction is :forward { id.number > from.number } else { id.number < from.number }
}

// The next or prior record of the same type, in the order that they were stored. `from` needn't
// exist.
pub fn Database.neighbor_in_type(self, from: RecordId, direction: Direction) -> RecordId? {
  claim @is_neighbor_in_type(from, direction, result)

  found = try match direction {
    :forward => @records.after(from)
    :backward => @records.before(from)
  }

  if found.key.type_index == from.type_index { found.key } else { none }
}

// The record that a walk in this direction begins with.
pub fn Database.end_of_type(self, type_index: TypeIndex, direction: Direction) -> RecordId? {
  number = if direction is :forward { 0 } else { @last_number + 1 }
  @neighbor_in_type(RecordId { type_index, number }, direction)
}

fn Database.ids_of_type(self, type_index: TypeIndex) -> Set<RecordId> {
  claim every id: RecordId {
    result.has(id) == (id.type_index == type_index and @exists(id))
  }

  var ids = Set<RecordId>(), next = @end_of_type(type_index, :forward)
  while next is some(id) {
    invariant if next is some(first) { first.type_index == type_index and @exists(first) }
    invariant every other: RecordId {
      spec is_met = if next is some(first) { other.number < first.number }
      ids.has(other) == (other.type_index == type_index and @exists(other) and is_met)
    }

    ids.add(id)
    next = @neighbor_in_type(id, :forward)
  }

  ids
}

// ## Keys

// The value in a record's KEY field, if the record exists and its type has a key.
pub spec fn Database.key_value(self, id: RecordId) -> Value? {
  key_value_in(@records, @record_types, id)
}

spec fn key_value_in(
  records: Tree<RecordId, List<Value>>,
  record_types: [Frozen<RecordType>],
  id: RecordId,
) -> Value? {
  values = try records.at(id)
  record_type = try record_types.get(id.type_index)
  values.get(try record_type.key)
}

// Whether `by_key` has each record that has a key, under that key, and has nothing else.
spec fn is_key_index(
  by_key: Tree<(TypeIndex, Comparable), RecordId>,
  records: Tree<RecordId, List<Value>>,
  record_types: [Frozen<RecordType>],
) -> Bool {
  spec has_all = every id: RecordId {
    if key_value_in(records, record_types, id) is some(value) {
      by_key.at((id.type_index, value.comparable())) == id
    }
  }

  has_all and every key: (TypeIndex, Comparable) {
    if by_key.at(key) is some(id) {
      key_value_in(records, record_types, id) is some(value)
        and key == (id.type_index, value.comparable())
    }
  }
}

// **No two records of a type have the same key.**
pub proof fn keys_are_unique(database: Database, a: RecordId, b: RecordId) {
  require a != b and a.type_index == b.type_index
  claim database.key_value(a) is none or database.key_value(a) != database.key_value(b)
}

pub fn Database.find_by_key(self, type_index: TypeIndex, value: Value) -> RecordId {
  // **It finds the record that has this key, if there's one, and never any other.**
  claim if succeeds {
    result.type_index == type_index and @key_value(result) == value
  }

  claim every id: RecordId {
    if id.type_index == type_index and @key_value(id) == value { succeeds and result == id }
  }

  record_type = @record_types[type_index]
  record_type.fields[record_type.key else fail Refusal.no_key].check(value)
  @by_key.get((type_index, value.comparable())) else fail Refusal.not_found
}

// Where `by_key` has a record with these values, if its type has a key.
fn key_of(
  record_types: [Frozen<RecordType>],
  type_index: TypeIndex,
  values: [Value],
) -> (TypeIndex, Comparable)? {
  (type_index, values[try record_types[type_index].key].comparable())
}

// ## Sorted chains

// **A sorted chain is in the order of the whole keys that its members have now.**
pub proof fn sorted_chains_are_in_order(
  database: Database,
  index: ChainIndex,
  owner: RecordId,
  i: Size,
  j: Size,
) {
  require index < database.chains.size

  spec chain = database.chains[index]
  spec list = chain.links.members(owner)

  require i < j < list.size

  claim are_named(
    chain.sort_fields.value,
    chain.definition.order,
    database.record_types[chain.member_type],
  )

  claim database.records.at(list[i]) is some(first)
    and database.records.at(list[j]) is some(second)
    and not sorts_before(chain.sort_fields.value, second, first)

  links.neighbors_are_listed(chain.links, owner, i)
  links.neighbors_are_listed(chain.links, owner, j)
  keys_are_in_order(chain, owner, i, j)
  if database.records.at(list[i]) is some(first) and database.records.at(list[j]) is some(second) {
    sort_key.keys_sort_as_values(chain.sort_fields.value, second, first)
  }
}

// **Where duplicates aren't allowed, no two members of one owner have the same sort key.**
pub proof fn sort_keys_are_unique(database: Database, index: ChainIndex, a: RecordId, b: RecordId) {
  require index < database.chains.size

  spec chain = database.chains[index]

  require chain.refuses_duplicates()
  require a != b and chain.owner(a) is not none and chain.owner(a) == chain.owner(b)

  claim database.records.at(a) is some(first)
    and database.records.at(b) is some(second)
    and not are_equal_in(chain.sort_fields.value, first, second)

  if database.records.at(a) is some(first) and database.records.at(b) is some(second) {
    sort_key.keys_sort_as_values(chain.sort_fields.value, first, second)
  }
}

// ## Changing records

// In each automatic chain type, the new record joins the chain that the session's position is in.
pub fn Database.store(
  edit self,
  type_index: TypeIndex,
  take values: List<Value>,
  positions: Map<ChainIndex, ChainPosition>,
) -> RecordId {
  proved require every _, position in positions { @exists(position.owner) }
  proved require @record_types.get(type_index) is some(record_type) and record_type.fits(values)
  claim if succeeds { @exists(result) and not (old self).exists(result) }
  claim every id: RecordId {
    if (old self).exists(id) { @exists(id) }
  }

  if @record_count >= max_records { fail Refusal.limit }
  for index, chain in @chains {
    if chain.connects_on_store(type_index) and not positions.has(index) { fail Refusal.no_position }
  }

  key = key_of(@record_types, type_index, values)
  if key is some(wanted) and @by_key.has(wanted) { fail Refusal.duplicate }

  id = RecordId { type_index, number: @last_number + 1 }
  for index, chain in @chains {
    if chain.connects_on_store(type_index) {
      chain.check_duplicate(positions[index].owner, id, values)
    }
  }

  @last_number += 1
  @record_count += 1
  @records_footprint += record_footprint(@record_types[type_index], values)
  join_automatic_chains(edit @chains, positions, id, values)
  if key is some(new_key) { @by_key.put(new_key, id) }
  @records.put(id, values)
  id
}

fn join_automatic_chains(
  edit chains: List<Chain>,
  positions: Map<ChainIndex, ChainPosition>,
  id: RecordId,
  values: [Value],
) {
  proved require every chain in chains { chain.owner(id) is none }
  proved require every i in 0..chains.size {
    if chains[i].connects_on_store(id.type_index) and positions.get(i) is some(position) {
      not chains[i].clashes(position.owner, id, values)
    }
  }

  claim chains.size == old chains.size
  claim every i in 0..chains.size {
    spec was = (old chains)[i]
    chains[i].has_definition_of(was)
      and chains[i].links.keeps_others(was.links, id)
      and chains[i].keeps_other_keys(was, id)
      and if was.connects_on_store(id.type_index) {
        positions.has(i)
          and chains[i].owner(id) == positions[i].owner
          and chains[i].key(id) == was.key_for(values)
      } else {
        chains[i].owner(id) == was.owner(id)
      }
  }

  for index, edit chain in chains {
    if chain.connects_on_store(id.type_index) { chain.join(positions[index], id, values) }
  }
}

pub fn Database.modify(edit self, id: RecordId, take values: List<Value>) {
  proved require @exists(id) and @record_types[id.type_index].fits(values)

  was = @record(id)
  old_key = key_of(@record_types, id.type_index, was.row)
  new_key = key_of(@record_types, id.type_index, values)
  if new_key != old_key and new_key is some(wanted) and @by_key.has(wanted) {
    fail Refusal.duplicate
  }

  for chain in @chains {
    if chain.refuses_duplicates()
        and chain.links.owner_of(id) is some(owner)
        and sort_key.differs(chain.sort_fields.value, was.row, values) {
      chain.check_duplicate(owner, id, values)
    }
  }

  if new_key != old_key and old_key is some(from) and new_key is some(to) {
    @by_key.remove(from)
    @by_key.put(to, id)
  }

  record_type = @record_types[id.type_index]
  @records_footprint += record_footprint(record_type, values)
    - record_footprint(record_type, was.row)
  resort_in_all(edit @chains, id, was.row, values)
  @records.put(id, values)
}

fn resort_in_all(edit chains: List<Chain>, id: RecordId, was: [Value], values: [Value]) {
  proved require every chain in chains { chain.allows_resort(id, was, values) }

  claim chains.size == old chains.size
  claim every i in 0..chains.size {
    spec before = (old chains)[i]
    chains[i].has_definition_of(before)
      and chains[i].keeps_other_keys(before, id)
      and (if before.owner(id) is not none and before.key(id) == before.key_for(was) {
        chains[i].key(id) == before.key_for(values)
      })
      and every member: RecordId { chains[i].owner(member) == before.owner(member) }
  }

  for edit chain in chains { chain.resort(id, was, values) }
}

// Returns the number of records that were erased.
pub fn Database.erase(edit self, root: RecordId, reach: Reach) -> Size {
  claim if succeeds { not @exists(root) }

  // No other record is lost unless one of its owners is erased too.
  claim every id: RecordId {
    if id != root and (old self).exists(id) and not @exists(id) {
      any chain in old @chains { chain.owner(id) is some(owner) and not @exists(owner) }
    }
  }

  // A member stays in its chain unless it or its owner is erased, and each that goes leaves a gap.
  claim @chains.size == (old @chains).size
  claim if succeeds {
    every i in 0..@chains.size {
      spec was = (old @chains)[i]
      every id: RecordId {
        (if was.owner(id) is some(owner) and @exists(owner) {
          (@chains[i].owner(id) == owner) == @exists(id)
        }) and (if @exists(id) { @chains[i].has_gaps_of(was, id) })
      }
    }
  }

  if reach is :alone and @chains.any(chain => chain.has_members(root)) { fail Refusal.has_members }

  @erase_all(cascade.doomed_with(@chains, root, reach))
}

// Whether some record of this type owns a mandatory member.
pub spec fn Database.has_mandatory_owner_in(self, type_index: TypeIndex) -> Bool {
  any chain in @chains {
    chain.is_mandatory() and any id: RecordId { chain.owner(id)?.type_index == type_index }
  }
}

// Whether this is `before` without the records of one type. **Every other record has the same
// values,** and the same place under each owner that's left. No number can be given out again.
pub spec fn Database.is_cleared_from(self, before: Database, type_index: TypeIndex) -> Bool {
  spec has_records = every id: RecordId {
    if id.type_index == type_index { not @exists(id) } else { identical(@row(id), before.row(id)) }
  }

  has_records
    and @last_number == before.last_number
    and identical(@record_types, before.record_types)
    and @chains.size == before.chains.size
    and every i in 0..@chains.size {
      spec was = before.chains[i]
      @chains[i].has_definition_of(was) and every owner: RecordId {
        if was.member_type != type_index and @exists(owner) {
          @chains[i].links.members(owner) == was.links.members(owner)
        }
      }
    }
}

// Erases every record of a type, and returns how many there were. Their optional members are
// disconnected.
pub fn Database.clear(edit self, type_index: TypeIndex) -> Size {
  claim fails == (old self).has_mandatory_owner_in(type_index)
  claim if succeeds {
    @is_cleared_from(old self, type_index) and @has_gaps_of(old self)
  }

  if @chains.any(chain => chain.needs_owners_of(type_index)) { fail Refusal.mandatory }

  @erase_all(@ids_of_type(type_index))
}

fn Database.erase_all(edit self, doomed: Set<RecordId>) -> Size {
  proved require every owner in doomed { cascade.has_mandatory_members(doomed, @chains, owner) }

  old_footprint = @footprint()
  forget_in_all(edit @chains, doomed)
  @records_footprint -= remove_records(edit @records, edit @by_key, @record_types, doomed)
  @erased_footprint += old_footprint - @footprint()
  @record_count -= doomed.size
  doomed.size
}

fn forget_in_all(edit chains: List<Chain>, erased: Set<RecordId>) {
  claim chains.size == old chains.size
  claim every i in 0..chains.size {
    chains[i].has_definition_of((old chains)[i])
      and chains[i].has_forgotten((old chains)[i], erased)
      and chains[i].keeps_chains_of((old chains)[i], erased)
      and chains[i].keeps_keys_of_members((old chains)[i])
      and every owner: RecordId {
        erased.has(owner) or chains[i].has_gaps_of((old chains)[i], owner)
      }
  }

  for edit chain in chains { chain.forget(erased) }
}

// Returns their footprint.
fn remove_records(
  edit records: Tree<RecordId, List<Value>>,
  edit by_key: Tree<(TypeIndex, Comparable), RecordId>,
  record_types: [Frozen<RecordType>],
  erased: Set<RecordId>,
) -> Int {
  proved require is_key_index(by_key, records, record_types)
  claim every id: RecordId {
    (records.at(id) is none) == (erased.has(id) or (old records).at(id) is none)
  }

  claim every id: RecordId {
    erased.has(id) or identical(records.at(id), (old records).at(id))
  }

  claim is_key_index(by_key, records, record_types)

  var freed = 0
  for id in erased {
    record = records.entry(id) else panic("a chain's members exist")
    freed += record_footprint(record_types[id.type_index], record.row)
    if key_of(record_types, id.type_index, record.row) is some(key) { by_key.remove(key) }
    records.remove(id)
  }

  freed
}

// ## Changing membership

fn Database.is_member(self, index: ChainIndex, id: RecordId) -> Bool {
  @chains[index].links.owner_of(id) is not none
}

pub fn Database.connect(edit self, index: ChainIndex, position: ChainPosition, id: RecordId) {
  proved require @exists(id) and @exists(position.owner)

  if @is_member(index, id) { fail Refusal.is_member }
  record = @record(id)
  @chains[index].check_duplicate(position.owner, id, record.row)
  @chains[index].join(position, id, record.row)
}

pub fn Database.disconnect(edit self, index: ChainIndex, id: RecordId) {
  if not @is_member(index, id) { fail Refusal.not_member }
  if @chains[index].definition.retention is :mandatory { fail Refusal.mandatory }
  @chains[index].leave(id)
}

pub fn Database.reconnect(edit self, index: ChainIndex, position: ChainPosition, id: RecordId) {
  proved require @exists(position.owner)

  if not @is_member(index, id) { fail Refusal.not_member }
  record = @record(id)
  @chains[index].check_duplicate(position.owner, id, record.row)
  @chains[index].rejoin(position, id, record.row)
}

// ## Memory

// About how many bytes the records and their chains need.
pub fn Database.footprint(self) -> Int {
  @records_footprint + @chains.sum(chain => chain.footprint())
}

// The next record in the order of ids, leaving out those with numbers over `newest`.
pub fn Database.next_up_to(self, newest: Int, from: RecordId) -> RecordId? {
  var next = (try @records.after(from)).key
  while next.number > newest {
    next = (try @records.after(RecordId { ..next, number: @last_number })).key
  }

  next
}

// Copies a record, its key and its links to new memory, and returns the footprint of what it
// copied.
pub fn Database.renew(edit self, id: RecordId) -> Int {
  // **Making room changes no record, no definition and no chain.**
  claim @is_renewed_from(old self)

  record = @records.entry(id) else return 0
  size = record_footprint(@record_types[id.type_index], record.row)
  if size > max_size_to_renew { return 0 }
  @records.renew(id)
  if key_of(@record_types, id.type_index, record.row) is some(key) { @by_key.renew(key) }
  size + renew_in_all(edit @chains, id)
}

pub spec fn Database.is_renewed_from(self, before: Database) -> Bool {
  (every id: RecordId { identical(@row(id), before.row(id)) })
    and @last_number == before.last_number
    and identical(@record_types, before.record_types)
    and @chains.size == before.chains.size
    and every i in 0..@chains.size { @chains[i].has_chains_of(before.chains[i]) }
}

fn renew_in_all(edit chains: List<Chain>, id: RecordId) -> Int {
  claim chains.size == old chains.size
  claim every i in 0..chains.size { chains[i].has_chains_of((old chains)[i]) }

  var size = 0
  for edit chain in chains { size += chain.renew(id) }
  size
}

fn record_footprint(record_type: RecordType, values: [Value]) -> Int {
  footprint.record(values) + if record_type.key is some(at) { footprint.key(values[at]) } else { 0 }
}

// ## Departures

pub fn Database.has_departures(self) -> Bool { @chains.any(chain => chain.departures.count > 0) }

// Whether the departures since `before` lead to the right gaps, in each chain that's left.
pub spec fn Database.has_gaps_of(self, before: Database) -> Bool {
  @chains.size == before.chains.size and every i in 0..@chains.size {
    every owner: RecordId {
      if @exists(owner) { @chains[i].has_gaps_of(before.chains[i], owner) }
    }
  }
}

// This is for a commit, once every session's positions have been carried past them.
pub fn Database.forget_departures(edit self) {
  claim @has_data_of(old self) and not @has_departures()

  forget_departures_in_all(edit @chains)
}

// Whether the two have the same definitions, records and chains.
pub spec fn Database.has_data_of(self, other: Database) -> Bool {
  identical(self, Database { ..other, chains: @chains })
    and @chains.size == other.chains.size
    and every i in 0..@chains.size {
      @chains[i].has_definition_of(other.chains[i])
        and identical(@chains[i].links, other.chains[i].links)
    }
}

fn forget_departures_in_all(edit chains: List<Chain>) {
  claim chains.size == old chains.size
  claim every i in 0..chains.size {
    chains[i].has_definition_of((old chains)[i])
      and identical(chains[i].links, (old chains)[i].links)
      and chains[i].departures.count == 0
      and chains[i].keeps_keys_of_members((old chains)[i])
  }

  for edit chain in chains { chain.forget_departures() }
}
