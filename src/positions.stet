// A session's remembered positions, which the old systems call currency indicators.
import ./database { Database }
import ./departures { Shortcuts }
import ./ids { ChainIndex, RecordId, TypeIndex }
import ./links { ChainPosition }

pub type ChainPositions = Map<ChainIndex, ChainPosition>

// The session and the record types go on naming a record after it's erased, since its id still says
// which records come before and after it.
pub data Positions {
  session: RecordId? = none,
  in_types: Map<TypeIndex, RecordId> = Map(),
  in_chains: ChainPositions = Map(),
}

pub spec fn Positions.has_owners_in(self, database: Database) -> Bool {
  every _, position in @in_chains { database.exists(position.owner) }
}

// Whether these are the positions of `before`, once the session's record has been made current.
pub spec fn Positions.have_moved_from(self, before: Positions, database: Database) -> Bool {
  id = @session else return false
  spec has_types = every i: TypeIndex {
    @in_types.get(i) == if i == id.type_index { some(id) } else { before.in_types.get(i) }
  }

  has_types and every i in 0..database.chains.size {
    @in_chains.get(i)
      == if id.type_index == database.chains[i].owner_type {
        some(ChainPosition { owner: id, place: :at_owner })
      } else if database.chains[i].owner(id) is some(owner) {
        some(ChainPosition { owner, place: :on(id) })
      } else {
        before.in_chains.get(i)
      }
  }
}

// Makes a record current of the session, of its type, and of each chain that it owns or is in.
pub fn Positions.make_current(edit self, database: Database, id: RecordId) {
  require database.has(id)
  claim if (old self).has_owners_in(database) { @has_owners_in(database) }
  claim @session == id and @have_moved_from(old self, database)

  @session = id
  @in_types[id.type_index] = id
  for index, chain in database.chains {
    invariant every i: ChainIndex { i < index or @in_chains.get(i) == (old @in_chains).get(i) }
    invariant every i in 0..index {
      @in_chains.get(i) == (database.chains[i].position_of(id) else (old @in_chains).get(i))
    }

    if chain.position_of(id) is some(position) { @in_chains[index] = position }
  }
}

// Brings positions in `before` up to date with `after`, which the session itself made from it.
pub fn Positions.carry(edit self, before: Database, after: Database) {
  claim @has_owners_in(after)
  claim @session == old @session and identical(@in_types, old @in_types)
  claim every i in 0..min(before.chains.size, after.chains.size) {
    if (old @in_chains).get(i) is some(was) and after.exists(was.owner) {
      @in_chains.get(i) is some(now)
        and if after.chains[i].has_gaps_of(before.chains[i], was.owner) {
          after.chains[i].keeps_place(before.chains[i], was, now)
        }
    } else {
      not @in_chains.has(i)
    }
  }

  @drop_ownerless(after)
  for index, edit position in @in_chains {
    position = after.chains[index].carry(position, before.chains[index].departures.count)
  }
}

pub fn Positions.drop_ownerless(edit self, database: Database) {
  claim @has_owners_in(database)

  @in_chains.retain((_, position) => database.has(position.owner))
}

// Moves each session's positions past all of the departures that are being committed.
pub fn carry_over_commit(edit sessions: Map<Int, ChainPositions>, database: Database) {
  claim every before: Database {
    every id, was in old sessions {
      sessions.get(id) is some(now) and are_kept(was, now, before, database)
    }
  }

  var shortcuts = List.filled(database.chains.size, Shortcuts())
  for _, edit in_chains in sessions { carry_session(edit in_chains, database, edit shortcuts) }
}

// Whether these are right for each chain type in turn.
spec fn are_shortcuts_in(shortcuts: [Shortcuts], database: Database) -> Bool {
  shortcuts.size == database.chains.size
    and every i in 0..shortcuts.size { database.chains[i].departures.agrees_with(shortcuts[i]) }
}

fn carry_session(
  edit in_chains: ChainPositions,
  database: Database,
  edit shortcuts: List<Shortcuts>,
) {
  proved require are_shortcuts_in(shortcuts, database)
  claim are_shortcuts_in(shortcuts, database)
  claim every before: Database { are_kept(old in_chains, in_chains, before, database) }

  for index, chain in database.chains {
    invariant are_shortcuts_in(shortcuts, database)
    invariant every i: ChainIndex { i < index or in_chains.get(i) == (old in_chains).get(i) }
    invariant every before: Database {
      every i in 0..index { is_kept(old in_chains, in_chains, before, database, i) }
    }

    if chain.departures.count > 0 and edit in_chains.get(index) is some(position) {
      position = chain.carry_with(position, 0, edit shortcuts[index])
    }
  }
}

// Whether positions in `before` have gone to their gaps, if an ERASE has made `after` from it.
pub spec fn are_kept(
  was: ChainPositions,
  now: ChainPositions,
  before: Database,
  after: Database,
) -> Bool {
  every i in 0..after.chains.size { is_kept(was, now, before, after, i) }
}

spec fn is_kept(
  was: ChainPositions,
  now: ChainPositions,
  before: Database,
  after: Database,
  i: Size,
) -> Bool {
  if was.get(i) is some(from)
      and before.chains.get(i) is some(earlier)
      and after.chains.get(i) is some(chain)
      and earlier.departures.count == 0
      and chain.has_gaps_of(earlier, from.owner) {
    now.get(i) is some(to) and chain.keeps_place(earlier, from, to)
  } else {
    true
  }
}
