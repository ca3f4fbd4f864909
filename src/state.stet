// All that the connections share. A session works on its own copy of the database, which is cheap
// to make, and replaces the committed one when it's done. So a panic can't leave that half changed.
import semaphore
import ./database { Database }

// This has one permit, which a session holds from before it copies the database for a change until
// after it publishes the result. Otherwise one change could overwrite another.
pub shared port Writers = semaphore.Semaphore

pub shared port Committed = Latest { since, publish }

pub data Snapshot { version: Int, database: Database }

pub type Latest { snapshot: Snapshot }

pub fn new() -> Latest {
  Latest { snapshot: Snapshot { version: 0, database: Database.new() } }
}

// Returns none if `version` is still the latest.
pub fn Latest.since(self, version: Int) -> Snapshot? {
  if @snapshot.version == version { none } else { @snapshot }
}

// Returns the new version.
pub fn Latest.publish(edit self, take database: Database) -> Int {
  @snapshot = Snapshot { version: @snapshot.version + 1, database }
  @snapshot.version
}
