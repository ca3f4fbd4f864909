// One client's session. Nothing here waits or is shared, so its tests need no server.
import ./commands { Workspace }
import ./database { Database }
import ./protocol { Command }

pub type Session { pub readonly workspace: Workspace = Workspace {} }

pub fn Session.new() -> Session { Session {} }

// Takes in what other sessions have committed.
pub fn Session.catch_up(edit self, take latest: Database) { @workspace.advance_to(latest) }

// Returns the reply.
pub fn Session.run(edit self, command: Command) -> Text {
  // A command that's refused changes no record and moves no position.
  claim if fails { identical(self, old self) }

  var draft = copy @workspace
  reply = match command {
    :query(query) => draft.query(query)
    :change(change) => draft.change(change)
  }

  @workspace = draft
  reply
}
