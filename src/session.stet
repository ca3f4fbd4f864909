// One client's session. Nothing here waits or is shared, so its tests need no server.
import ./commands { Workspace }
import ./database { Database }
import ./protocol { Command, Control }
import ./refusal { Refusal }
import ./replies
import ./schema { Name }

const max_savepoints = 1_000

// A savepoint is a copy of the whole workspace, so nothing can be left out of a rollback.
data Savepoint { name: Name, workspace: Workspace }

// `savepoints` has the oldest first.
pub type Session {
  pub readonly workspace: Workspace = Workspace {},
  savepoints: List<Savepoint> = [],
}

pub fn Session.new() -> Session { Session {} }

// A transaction lasts for as long as there's a savepoint.
pub fn Session.is_in_transaction(self) -> Bool { not @savepoints.is_empty() }

// Takes in what other sessions have committed.
pub fn Session.catch_up(edit self, take latest: Database) {
  // A rollback would undo their work. They can't commit while this session has the writer's turn.
  require not @is_in_transaction()

  @workspace.advance_to(latest)
}

// Returns the reply.
pub fn Session.run(edit self, command: Command) -> Text {
  // A command that's refused changes no record and moves no position.
  claim if fails { identical(self, old self) }

  // Nothing that's done after a savepoint alters what it holds.
  claim command is :control(_) or identical(@savepoints, old @savepoints)

  var draft = copy @workspace
  reply = match command {
    :query(query) => draft.query(query)
    :change(change) => draft.change(change)
    :control(control) => {
      @control(control)
      return replies.ok
    }
  }

  @workspace = draft
  reply
}

fn Session.control(edit self, control: Control) {
  match control {
    :savepoint(name) => @save(name)
    :rollback_to(name) => @roll_back_to(@savepoint_named(name))
    :release(name) => @savepoints.truncate(@savepoint_named(name))
    :rollback => {
      if not @is_in_transaction() { fail Refusal.no_savepoint }
      @roll_back_to(0)
      @savepoints.clear()
    }
    :commit => @savepoints.clear()
  }
}

// As in SQL, a newer savepoint hides an older one with the same name.
fn Session.savepoint_named(self, name: Name) -> Size {
  @savepoints.find_last_where(savepoint => savepoint.name == name) else fail Refusal.no_savepoint
}

fn Session.save(edit self, name: Name) {
  if @savepoints.size >= max_savepoints { fail Refusal.limit }
  @savepoints.push(Savepoint { name, workspace: @workspace })
}

// That savepoint stays, and the later ones go.
fn Session.roll_back_to(edit self, at: Size) {
  @workspace = @savepoints[at].workspace
  @savepoints.truncate(at + 1)
}
