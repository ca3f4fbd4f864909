// Finds a member of a chain by its values.
part search_steps

import ./chain { keys_are_in_order }
import ./database { Database }
import ./ids { ChainIndex, Direction, RecordId }
import ./links { ChainPosition }
import ./refusal { Refusal }
import ./schema { Assignment, RecordType, Value }
import ./sort_key { KeyField, are_equal_in, bound_bytes, sorts_before }

// USING asks for members that have some values, and FROM for those at or beyond them.
pub type Clause = using | from

// FIRST and LAST begin at an end, and NEXT and PRIOR at the session's position.
pub data Search {
  begins_at_end: Bool,
  direction: Direction,
  clause: Clause,
  given: List<Assignment>,
}

pub fn Search.start(self, position: ChainPosition) -> ChainPosition {
  if @begins_at_end { ChainPosition { ..position, place: :at_owner } } else { position }
}

// A search whose names have been looked up. `wanted` is a whole record, of which only the fields at
// the positions `named` count. `leading` has the first fields of the sort key, as far as they're
// named.
pub data Criteria {
  index: ChainIndex,
  direction: Direction,
  clause: Clause,
  named: List<Size>,
  wanted: List<Value>,
  leading: List<KeyField>,
}

// A wrong field or value is refused as STORE refuses it.
pub fn Search.criteria(self, database: Database, index: ChainIndex) -> Criteria {
  claim if succeeds {
    result.fits(database) and result.stands_for(self, database, index)
  }

  claim succeeds == @is_valid(database, index)

  chain = database.chains[index]
  record_type = database.record_types[chain.member_type]
  wanted = record_type.assign(record_type.blank(), @given)
  named = record_type.fields_named(@given)
  key = chain.sort_fields.value
  leading = match @clause {
    :using => key[..key.find_where(field => not named.has(field.at)) else key.size]
    :from => key.first_items(named.size)
  }

  if @clause is :from and named != leading.map(field => field.at) { fail Refusal.not_sort_key }
  Criteria { index, direction: @direction, clause: @clause, named, wanted, leading }
}

// The first member that qualifies, from the one that's a step from `from`. The index passes over
// those that it can, and the rest are walked.
pub fn Criteria.find(self, database: Database, from: ChainPosition) -> RecordId? {
  proved require @fits(database)
  claim @is_answer(database, from, result)

  start = try database.chains[@index].step(from, @direction)
  member = try @skip(database, from.owner, start)
  match @clause {
    :from => member
    :using => @walk(database, from.owner, member)
  }
}

// The first member from `start` on whose leading fields aren't short of the wanted values.
fn Criteria.skip(self, database: Database, owner: RecordId, start: RecordId) -> RecordId? {
  proved require @fits(database) and database.chains[@index].owner(start) == owner
  claim @answer_from(database, owner, result) == @answer_from(database, owner, start)
  claim if result is some(member) {
    database.chains[@index].owner(member) == owner and not @is_short(database, member)
  }

  if @leading.is_empty() { return start }
  bound = sort_key.bound(@leading, @wanted, @direction)
  found = database.chains[@index].skip_to(start, bound, @direction)
  proof skipping_misses_nothing(self, database, owner, start, found)
  found
}

fn Criteria.walk(self, database: Database, owner: RecordId, start: RecordId) -> RecordId? {
  proved require @fits(database) and @clause is :using
  proved require database.chains[@index].owner(start) == owner and not @is_short(database, start)
  claim result == @answer_from(database, owner, start)

  links = database.chains[@index].links
  var member = start
  loop {
    invariant links.owner(member) == owner and not @is_short(database, member)
    invariant @answer_from(database, owner, member) == @answer_from(database, owner, start)

    record = database.record(member)
    if @named.all(at => record.row[at] == @wanted[at]) { return member }

    // The chain has gone past the values, so no later member can have them.
    if sort_key.differs(@leading, record.row, @wanted) {
      proof nothing_is_further_on(self, database, owner, member)
      return none
    }

    proof a_step_misses_nothing(self, database, owner, member)
    member = try links.step(ChainPosition { owner, place: :on(member) }, @direction)
  }
}
