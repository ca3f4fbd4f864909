// One client's session. Nothing here waits or is shared, so its tests need no server.
import ./database { Database }
import ./protocol { Command }
import ./replies

pub type Session { pub readonly database: Database }

pub fn Session.new() -> Session { Session { database: Database.new() } }

// Takes in what other sessions have committed.
pub fn Session.catch_up(edit self, take latest: Database) { @database = latest }

// Returns the reply.
pub fn Session.run(edit self, command: Command) -> Text {
  match command {
    :query(:schema) => replies.schema_listing(@database)
    :change(:define_record_type(definition)) => {
      @database.define_record_type(definition)
      replies.ok
    }
  }
}
