// ERASE and CLEAR.
part of database

// Returns the number of records that were erased.
pub fn Database.erase(edit self, root: RecordId, reach: Reach) -> Size {
  claim if succeeds { not @exists(root) }

  // No other record is lost unless one of its owners is erased too.
  claim every id: RecordId {
    if id != root and (old self).exists(id) and not @exists(id) {
      any chain in old @chains { chain.owner(id) is some(owner) and not @exists(owner) }
    }
  }

  // A member stays in its chain unless it or its owner is erased, and each that goes leaves a gap.
  claim @chains.size == (old @chains).size
  claim if succeeds {
    every i in 0..@chains.size {
      spec was = (old @chains)[i]
      every id: RecordId {
        (if was.owner(id) is some(owner) and @exists(owner) {
          (@chains[i].owner(id) == owner) == @exists(id)
        }) and (if @exists(id) { @chains[i].has_gaps_of(was, id) })
      }
    }
  }

  if reach is :alone and @chains.any(chain => chain.has_members(root)) { fail Refusal.has_members }

  @erase_all(cascade.doomed_with(@chains, root, reach))
}

// Whether some record of this type owns a mandatory member.
pub spec fn Database.has_mandatory_owner_in(self, type_index: TypeIndex) -> Bool {
  any chain in @chains {
    chain.is_mandatory() and any id: RecordId { chain.owner(id)?.type_index == type_index }
  }
}

// Whether this is `before` without the records of one type. **Every other record has the same
// values,** and the same place under each owner that's left. No number can be given out again.
pub spec fn Database.is_cleared_from(self, before: Database, type_index: TypeIndex) -> Bool {
  spec has_records = every id: RecordId {
    if id.type_index == type_index { not @exists(id) } else { identical(@row(id), before.row(id)) }
  }

  has_records
    and @last_number == before.last_number
    and identical(@record_types, before.record_types)
    and @chains.size == before.chains.size
    and every i in 0..@chains.size {
      spec was = before.chains[i]
      @chains[i].has_definition_of(was) and every owner: RecordId {
        if was.member_type != type_index and @exists(owner) {
          @chains[i].links.members(owner) == was.links.members(owner)
        }
      }
    }
}

// Erases every record of a type, and returns how many there were. Their optional members are
// disconnected.
pub fn Database.clear(edit self, type_index: TypeIndex) -> Size {
  claim fails == (old self).has_mandatory_owner_in(type_index)
  claim if succeeds {
    @is_cleared_from(old self, type_index) and @has_gaps_of(old self)
  }

  if @chains.any(chain => chain.needs_owners_of(type_index)) { fail Refusal.mandatory }

  @erase_all(@ids_of_type(type_index))
}

fn Database.ids_of_type(self, type_index: TypeIndex) -> Set<RecordId> {
  claim every id: RecordId {
    result.has(id) == (id.type_index == type_index and @exists(id))
  }

  var ids = Set<RecordId>(), next = @end_of_type(type_index, :forward)
  while next is some(id) {
    invariant if next is some(first) { first.type_index == type_index and @exists(first) }
    invariant every other: RecordId {
      spec is_met = if next is some(first) { other.number < first.number }
      ids.has(other) == (other.type_index == type_index and @exists(other) and is_met)
    }

    ids.add(id)
    next = @neighbor_in_type(id, :forward)
  }

  ids
}

fn Database.erase_all(edit self, doomed: Set<RecordId>) -> Size {
  proved require every owner in doomed { cascade.has_mandatory_members(doomed, @chains, owner) }

  old_footprint = @footprint()
  forget_in_all(edit @chains, doomed)
  @records_footprint -= remove_records(edit @records, edit @by_key, @record_types, doomed)
  @erased_footprint += old_footprint - @footprint()
  @record_count -= doomed.size
  doomed.size
}

fn forget_in_all(edit chains: List<Chain>, erased: Set<RecordId>) {
  claim chains.size == old chains.size
  claim every i in 0..chains.size {
    chains[i].has_definition_of((old chains)[i])
      and chains[i].has_forgotten((old chains)[i], erased)
      and chains[i].keeps_members_of_spared_owners((old chains)[i], erased)
      and chains[i].keeps_keys_of_members((old chains)[i])
      and every owner: RecordId {
        erased.has(owner) or chains[i].has_gaps_of((old chains)[i], owner)
      }
  }

  for edit chain in chains { chain.forget(erased) }
}

// Returns their footprint.
fn remove_records(
  edit records: Tree<RecordId, List<Value>>,
  edit by_key: Tree<(TypeIndex, Comparable), RecordId>,
  record_types: [Frozen<RecordType>],
  erased: Set<RecordId>,
) -> Int {
  proved require is_key_index(by_key, records, record_types)
  claim every id: RecordId {
    (records.at(id) is none) == (erased.has(id) or (old records).at(id) is none)
  }

  claim every id: RecordId {
    erased.has(id) or identical(records.at(id), (old records).at(id))
  }

  claim is_key_index(by_key, records, record_types)

  var freed = 0
  for id in erased {
    record = records.entry(id) else panic("a chain's members exist")
    freed += record_footprint(record_types[id.type_index], record.row)
    if key_of(record_types, id.type_index, record.row) is some(key) { by_key.remove(key) }
    records.remove(id)
  }

  freed
}
