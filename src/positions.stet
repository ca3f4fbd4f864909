// A session's remembered positions, which the old systems call currency indicators.
import ./database { Database }
import ./ids { ChainIndex, RecordId, TypeIndex }
import ./links { ChainPosition }

// The session and the record types go on naming a record after it's erased, since its id still says
// which records come before and after it.
pub data Positions {
  session: RecordId? = none,
  in_types: Map<TypeIndex, RecordId> = Map(),
  in_chains: Map<ChainIndex, ChainPosition> = Map(),
}

pub spec fn Positions.has_owners_in(self, database: Database) -> Bool {
  every _, position in @in_chains { database.exists(position.owner) }
}

// Makes a record current of the session, of its type, and of each chain that it owns or is in.
pub fn Positions.make_current(edit self, database: Database, id: RecordId) {
  require database.has(id)
  claim if (old self).has_owners_in(database) { @has_owners_in(database) }

  @session = id
  @in_types[id.type_index] = id
  for index, chain in database.chains {
    if chain.position_of(id) is some(position) { @in_chains[index] = position }
  }
}

// Brings positions in `before` up to date with `after`, whoever made the changes between them.
pub fn Positions.carry(edit self, before: Database, after: Database) {
  claim @has_owners_in(after)

  @in_chains.retain((_, position) => after.has(position.owner))
  for index, edit position in @in_chains {
    position = after.chains[index].carry(position, before.chains[index].departures.count)
  }
}
