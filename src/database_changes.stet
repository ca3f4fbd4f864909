// STORE and MODIFY, and the commands that change which chain a record is in.
part of database

const max_records = 1_000_000

// ## Changing records

// In each automatic chain type, the new record joins the chain that the session's position is in.
pub fn Database.store(
  edit self,
  type_index: TypeIndex,
  take values: List<Value>,
  positions: Map<ChainIndex, ChainPosition>,
) -> RecordId {
  proved require every _, position in positions { @exists(position.owner) }
  proved require @record_types.get(type_index) is some(record_type) and record_type.fits(values)
  claim if succeeds { @exists(result) and not (old self).exists(result) }
  claim every id: RecordId {
    if (old self).exists(id) { @exists(id) }
  }

  if @record_count >= max_records { fail Refusal.limit }
  for index, chain in @chains {
    if chain.connects_on_store(type_index) and not positions.has(index) { fail Refusal.no_position }
  }

  key = key_of(@record_types, type_index, values)
  if key is some(wanted) and @by_key.has(wanted) { fail Refusal.duplicate }

  id = RecordId { type_index, number: @last_number + 1 }
  for index, chain in @chains {
    if chain.connects_on_store(type_index) {
      chain.check_duplicate(positions[index].owner, id, values)
    }
  }

  @last_number += 1
  @record_count += 1
  @records_footprint += record_footprint(@record_types[type_index], values)
  join_automatic_chains(edit @chains, positions, id, values)
  if key is some(new_key) { @by_key.put(new_key, id) }
  @records.put(id, values)
  id
}

fn join_automatic_chains(
  edit chains: List<Chain>,
  positions: Map<ChainIndex, ChainPosition>,
  id: RecordId,
  values: [Value],
) {
  proved require every chain in chains { chain.owner(id) is none }
  proved require every i in 0..chains.size {
    if chains[i].connects_on_store(id.type_index) and positions.get(i) is some(position) {
      not chains[i].clashes(position.owner, id, values)
    }
  }

  claim chains.size == old chains.size
  claim every i in 0..chains.size {
    spec was = (old chains)[i]
    chains[i].has_definition_of(was)
      and chains[i].links.keeps_others(was.links, id)
      and chains[i].keeps_other_keys(was, id)
      and if was.connects_on_store(id.type_index) {
        positions.has(i)
          and chains[i].owner(id) == positions[i].owner
          and chains[i].key(id) == was.key_for(values)
      } else {
        chains[i].owner(id) == was.owner(id)
      }
  }

  for index, edit chain in chains {
    if chain.connects_on_store(id.type_index) { chain.join(positions[index], id, values) }
  }
}

pub fn Database.modify(edit self, id: RecordId, take values: List<Value>) {
  proved require @exists(id) and @record_types[id.type_index].fits(values)

  was = @record(id)
  old_key = key_of(@record_types, id.type_index, was.row)
  new_key = key_of(@record_types, id.type_index, values)
  if new_key != old_key and new_key is some(wanted) and @by_key.has(wanted) {
    fail Refusal.duplicate
  }

  for chain in @chains {
    if chain.refuses_duplicates()
        and chain.links.owner_of(id) is some(owner)
        and sort_key.differs(chain.sort_fields.value, was.row, values) {
      chain.check_duplicate(owner, id, values)
    }
  }

  if new_key != old_key and old_key is some(from) and new_key is some(to) {
    @by_key.remove(from)
    @by_key.put(to, id)
  }

  record_type = @record_types[id.type_index]
  @records_footprint += record_footprint(record_type, values)
    - record_footprint(record_type, was.row)
  resort_in_all(edit @chains, id, was.row, values)
  @records.put(id, values)
}

fn resort_in_all(edit chains: List<Chain>, id: RecordId, was: [Value], values: [Value]) {
  proved require every chain in chains { chain.allows_resort(id, was, values) }

  claim chains.size == old chains.size
  claim every i in 0..chains.size {
    spec before = (old chains)[i]
    chains[i].has_definition_of(before)
      and chains[i].keeps_other_keys(before, id)
      and (if before.owner(id) is not none and before.key(id) == before.key_for(was) {
        chains[i].key(id) == before.key_for(values)
      })
      and every member: RecordId { chains[i].owner(member) == before.owner(member) }
  }

  for edit chain in chains { chain.resort(id, was, values) }
}

// ## Changing membership

fn Database.is_member(self, index: ChainIndex, id: RecordId) -> Bool {
  @chains[index].links.owner_of(id) is not none
}

pub fn Database.connect(edit self, index: ChainIndex, position: ChainPosition, id: RecordId) {
  proved require @exists(id) and @exists(position.owner)

  if @is_member(index, id) { fail Refusal.is_member }
  record = @record(id)
  @chains[index].check_duplicate(position.owner, id, record.row)
  @chains[index].join(position, id, record.row)
}

pub fn Database.disconnect(edit self, index: ChainIndex, id: RecordId) {
  if not @is_member(index, id) { fail Refusal.not_member }
  if @chains[index].definition.retention is :mandatory { fail Refusal.mandatory }
  @chains[index].leave(id)
}

pub fn Database.reconnect(edit self, index: ChainIndex, position: ChainPosition, id: RecordId) {
  proved require @exists(position.owner)

  if not @is_member(index, id) { fail Refusal.not_member }
  record = @record(id)
  @chains[index].check_duplicate(position.owner, id, record.row)
  @chains[index].rejoin(position, id, record.row)
}
