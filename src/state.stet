// All that the connections share. A session works on its own copy of the database, which is cheap
// to make, and replaces the committed one when it's done. So a panic can't leave that half changed.
import semaphore
import ./database { Database }
import ./positions { ChainPositions }

// This has one permit, which a session holds from before it copies the database for a change until
// after it publishes the result. Otherwise one change could overwrite another.
pub shared port Writers = semaphore.Semaphore

pub shared port Committed = Latest { open, close, park, fetch, publish }

// Stands for one session, for as long as its connection lasts.
pub unique type Ticket { pub readonly id: Int } cleanup Committed.close(id)

// Each session parks its chain positions here between commands, and a commit moves them. So a
// commit's departures can be dropped at once, however long some session stays silent.
pub type Latest {
  database: Database = Database.new(),
  parked: Map<Int, ChainPositions> = Map(),
  ticket_count: Int = 0,
}
  claim not @database.has_departures()

pub fn new() -> Latest { Latest {} }

pub fn Latest.open(edit self) -> Ticket {
  @ticket_count += 1
  Ticket { id: @ticket_count }
}

pub fn Latest.close(edit self, id: Int) { @parked.swap_remove(id) }

// The positions have to be in the latest database.
pub fn Latest.park(edit self, id: Int, take in_chains: ChainPositions) { @parked[id] = in_chains }

// Returns the database, and a session's chain positions in it.
pub fn Latest.fetch(self, id: Int) -> (Database, ChainPositions) {
  claim identical(result.0, @database)
  claim if @parked.get(id) is some(in_chains) { identical(result.1, in_chains) }

  (@database, @parked.get(id) else Map())
}

// `database` has to have been made from the latest one, and to have the departures since then.
pub fn Latest.publish(edit self, take database: Database) {
  claim @database.has_identical_records_and_links(old database)

  // **Once an ERASE is committed, every other session is at the gap too.**
  claim every id, was in old @parked {
    @parked.get(id) is some(now) and positions.are_kept(was, now, old @database, old database)
  }

  settle_departures(edit @parked, edit database)
  @database = database
}

fn settle_departures(edit parked: Map<Int, ChainPositions>, edit database: Database) {
  // A panic here would end the whole server. The only recursion is down a balanced tree.
  claim never panics except ["deep recursion"]
  claim database.has_identical_records_and_links(old database) and not database.has_departures()
  claim every before: Database {
    every id, was in old parked {
      parked.get(id) is some(now) and positions.are_kept(was, now, before, old database)
    }
  }

  if not database.has_departures() { return }
  positions.carry_over_commit(edit parked, database)
  database.forget_departures()
}
