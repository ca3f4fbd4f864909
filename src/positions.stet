// A session's remembered positions, which the old systems call currency indicators.
import ./ids { RecordId, TypeIndex }

pub data Positions { session: RecordId? = none, in_types: Map<TypeIndex, RecordId> = Map() }

pub fn Positions.make_current(edit self, id: RecordId) {
  @session = id
  @in_types[id.type_index] = id
}
