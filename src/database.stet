// The whole database as one value: what always holds of it, and how to read it. Each part adds one
// job.
part database_definitions
part database_keys
part database_sorting
part database_changes
part database_erasing
part database_memory

import ./cascade { Reach }
import ./chain { Chain, keys_are_in_order }
import ./footprint
import ./ids { ChainIndex, Direction, RecordId, TypeIndex }
import ./links { ChainPosition }
import ./refusal { Refusal }
import ./schema { ChainType, Name, Order, RecordType, Comparable, Value }
import ./sort_key { KeyField, are_equal_in, sorts_before }
import ./tree { Entry, Tree }

// A record's id and values. They can take a megabyte, so they're shared, and not copied.
pub type Record = Frozen<Entry<RecordId, List<Value>>>

pub type Database {
  pub readonly record_types: List<Frozen<RecordType>> = [],
  pub readonly chains: List<Chain> = [],
  records: Tree<RecordId, List<Value>> = Tree.new(),
  by_key: Tree<(TypeIndex, Comparable), RecordId> = Tree.new(),
  record_count: Int = 0,
  pub readonly last_number: Int = 0,
  records_footprint: Int = 0,
  pub readonly erased_footprint: Int = 0,  // Of all that has ever been erased.
}
  // Every member of a chain exists, and so does its owner.
  claim every i in 0..@chains.size {
    every id: RecordId {
      if @chains[i].owner(id) is some(owner) { @exists(id) and @exists(owner) }
    }
  }
  // **In a mandatory, automatic chain type, every record of the member type has an owner.**
  claim every i in 0..@chains.size {
    spec chain = @chains[i]
    spec needs_owners = chain.is_mandatory() and chain.definition.insertion is :automatic
    every id: RecordId {
      if needs_owners and id.type_index == chain.member_type and @exists(id) {
        chain.owner(id) is not none
      }
    }
  }
  // **A mandatory member that has an owner has one for as long as it exists.**
  claim every method {
    (old @chains).size <= @chains.size and every i in 0..(old @chains).size {
      spec was = (old @chains)[i]
      @chains[i].has_definition_of(was) and every id: RecordId {
        if was.is_mandatory() and was.owner(id) is not none and @exists(id) {
          @chains[i].owner(id) is not none
        }
      }
    }
  }
  claim 0 <= @last_number and every id: RecordId {
    if @exists(id) { 0 < id.number <= @last_number }
  }
  claim every id: RecordId {
    if @records.at(id) is some(values) {
      @record_types.get(id.type_index) is some(record_type) and record_type.fits(values)
    }
  }
  claim is_key_index(@by_key, @records, @record_types)
  // A sorted chain type files each member under the values that it has now, of the fields that are
  // named.
  claim every i in 0..@chains.size {
    spec chain = @chains[i]
    every id: RecordId {
      if chain.owner(id) is not none and @records.at(id) is some(values) {
        chain.key(id) == chain.key_for(values)
      }
    }
  }
  claim every i in 0..@chains.size {
    spec chain = @chains[i]
    @record_types.get(chain.member_type) is some(record_type)
      and are_named(chain.sort_fields.value, chain.definition.order, record_type)
  }

pub spec fn Database.exists(self, id: RecordId) -> Bool { @records.at(id) is not none }

// A record's values, or none if it doesn't exist.
pub spec fn Database.row(self, id: RecordId) -> List<Value>? { @records.at(id) }

pub fn Database.new() -> Database { Database {} }

// ## Reading records

pub fn Database.has(self, id: RecordId) -> Bool { @records.has(id) }

pub fn Database.record(self, id: RecordId) -> Record {
  @records.entry(id) else panic("the id is of a record that exists")
}

// Whether `found` is the nearest record of the same type on that side, or is none if there's none.
pub spec fn Database.is_neighbor_in_type(
  self,
  from: RecordId,
  direction: Direction,
  found: RecordId?,
) -> Bool {
  (if found is some(id) { @exists(id) and is_past(id, from, direction) })
    and every other: RecordId {
      if @exists(other) and is_past(other, from, direction) {
        found is some(id) and not is_past(id, other, direction)
      }
    }
}

spec fn is_past(id: RecordId, from: RecordId, direction: Direction) -> Bool {
  id.type_index == from.type_index
    and if direction is :forward { id.number > from.number } else { id.number < from.number }
}

// The next or prior record of the same type, in the order that they were stored. `from` needn't
// exist.
pub fn Database.neighbor_in_type(self, from: RecordId, direction: Direction) -> RecordId? {
  claim @is_neighbor_in_type(from, direction, result)

  found = try match direction {
    :forward => @records.after(from)
    :backward => @records.before(from)
  }

  if found.key.type_index == from.type_index { found.key } else { none }
}

// The record that a walk in this direction begins with.
pub fn Database.end_of_type(self, type_index: TypeIndex, direction: Direction) -> RecordId? {
  number = if direction is :forward { 0 } else { @last_number + 1 }
  @neighbor_in_type(RecordId { type_index, number }, direction)
}

// ## Departures

pub fn Database.has_departures(self) -> Bool { @chains.any(chain => chain.departures.count > 0) }

// Whether the departures since `before` lead to the right gaps, in each chain that's left.
pub spec fn Database.has_gaps_of(self, before: Database) -> Bool {
  @chains.size == before.chains.size and every i in 0..@chains.size {
    every owner: RecordId {
      if @exists(owner) { @chains[i].has_gaps_of(before.chains[i], owner) }
    }
  }
}

// This is for a commit, once every session's positions have been carried past them.
pub fn Database.forget_departures(edit self) {
  claim @has_identical_records_and_links(old self) and not @has_departures()

  forget_departures_in_all(edit @chains)
}

// Whether the two have the very same definitions, records and links, down to the shapes of their
// trees. Their departures may differ.
pub spec fn Database.has_identical_records_and_links(self, other: Database) -> Bool {
  identical(self, Database { ..other, chains: @chains })
    and @chains.size == other.chains.size
    and every i in 0..@chains.size {
      @chains[i].has_definition_of(other.chains[i])
        and identical(@chains[i].links, other.chains[i].links)
    }
}

fn forget_departures_in_all(edit chains: List<Chain>) {
  claim chains.size == old chains.size
  claim every i in 0..chains.size {
    chains[i].has_definition_of((old chains)[i])
      and identical(chains[i].links, (old chains)[i].links)
      and chains[i].departures.count == 0
      and chains[i].keeps_keys_of_members((old chains)[i])
  }

  for edit chain in chains { chain.forget_departures() }
}
