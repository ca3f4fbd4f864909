// A session's remembered positions, which the old systems call currency indicators.
import ./database { Database }
import ./ids { ChainIndex, RecordId, TypeIndex }
import ./links { ChainPosition }

pub data Positions {
  session: RecordId? = none,
  in_types: Map<TypeIndex, RecordId> = Map(),
  in_chains: Map<ChainIndex, ChainPosition> = Map(),
}

// Makes a record current of the session, of its type, and of each chain that it owns or is in.
pub fn Positions.make_current(edit self, database: Database, id: RecordId) {
  @session = id
  @in_types[id.type_index] = id
  for index, chain in database.chains {
    if chain.position_of(id) is some(position) { @in_chains[index] = position }
  }
}
