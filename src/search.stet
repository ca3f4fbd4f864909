// Finds a member of a chain by its values.
import ./database { Database }
import ./ids { ChainIndex, Direction, RecordId }
import ./links { ChainPosition }
import ./refusal { Refusal }
import ./schema { Assignment, Value }
import ./sort_key { KeyField }

// USING asks for members that have some values, and FROM for those at or beyond them.
pub type Clause = using | from

// FIRST and LAST begin at an end, and NEXT and PRIOR at the session's position.
pub data Search {
  begins_at_end: Bool,
  direction: Direction,
  clause: Clause,
  given: List<Assignment>,
}

// A search whose names have been looked up. `wanted` is a whole record, of which only the fields at
// the positions `named` count.
pub data Criteria {
  index: ChainIndex,
  direction: Direction,
  clause: Clause,
  named: List<Size>,
  wanted: List<Value>,
}

// A wrong field or value is refused as STORE refuses it.
pub fn Search.criteria(self, database: Database, index: ChainIndex) -> Criteria {
  chain = database.chains[index]
  record_type = database.record_types[chain.member_type]
  wanted = record_type.assign(record_type.blank(), @given)
  named = record_type.fields_named(@given)
  if @clause is :from
      and named != chain.sort_fields.value.first_items(named.size).map(field => field.at) {
    fail Refusal.not_sort_key
  }

  Criteria { index, direction: @direction, clause: @clause, named, wanted }
}

pub fn Search.start(self, position: ChainPosition) -> ChainPosition {
  if @begins_at_end { ChainPosition { ..position, place: :at_owner } } else { position }
}

// The first member that qualifies, from the one that's a step from `from`. The index rules out
// those that it can by the first fields of the sort key, and the rest are walked.
pub fn Criteria.find(self, database: Database, from: ChainPosition) -> RecordId? {
  chain = database.chains[@index]
  leading = @leading_fields(chain.sort_fields.value)
  var member = try chain.step(from, @direction)
  if not leading.is_empty() {
    member = try chain.skip_to(member, sort_key.bound(leading, @wanted, @direction), @direction)
  }

  if @clause is :from { return member }
  loop {
    record = database.record(member)
    if @named.all(at => record.row[at] == @wanted[at]) { return member }

    // The chain has gone past the values, so no later member can have them.
    if sort_key.differs(leading, record.row, @wanted) { return none }
    member = try chain.links.step(ChainPosition { ..from, place: :on(member) }, @direction)
  }
}

// The fields of a sort key, up to the first that isn't named.
fn Criteria.leading_fields(self, key: [KeyField]) -> [KeyField] {
  key[..key.find_where(field => not @named.has(field.at)) else key.size]
}
