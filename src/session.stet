// One client's session. Nothing here waits or is shared, so its tests need no server.
import ./commands { Workspace }
import ./database { Database }
import ./ids { RecordId, TypeIndex }
import ./positions { ChainPositions, Positions }
import ./protocol { Command, Control }
import ./refusal { Refusal }
import ./replies { Body, Reply }
import ./schema { Name }
import ./trace { Listing }

const max_savepoints = 1_000

// A savepoint is a copy of the whole workspace, so nothing can be left out of a rollback. It's
// Frozen so that it counts as data when the server checks whether it's full.
data Savepoint { name: Name, workspace: Frozen<Workspace> }

// Why a session is stopped, which is also what its commands are refused with until its next plain
// ROLLBACK.
type Stop = Refusal where it is :savepoint_stop | :busy_stop

// `savepoints` has the oldest first.
pub type Session {
  pub readonly workspace: Workspace,
  savepoints: List<Savepoint> = [],
  is_tracing: Bool = false,
  stop: Stop? = none,
}
  claim @stop is none or @savepoints.is_empty()

pub fn Session.is_stopped(self) -> Bool { @stop is not none }

// A transaction lasts for as long as there's a savepoint.
pub fn Session.is_in_transaction(self) -> Bool { not @savepoints.is_empty() }

// What's left of a session between commands, outside a transaction. It has no database, or a silent
// session would keep erased records in memory. Its chain positions are parked with the server.
pub type Bookmark {
  current: RecordId? = none,
  in_types: Map<TypeIndex, RecordId> = Map(),
  last_traced: Listing? = none,  // This is none unless the trace is on.
  stop: Stop? = none,
}

pub fn Bookmark.new() -> Bookmark { Bookmark {} }

// Stops the session if the lines behind this refused one mustn't run. Those behind a SAVEPOINT were
// meant to be undone, and those behind a change that was refused as busy may count on that change.
pub fn Bookmark.note_refusal(edit self, line: [u8], reason: Refusal) {
  if @is_stopped() { return }  // It keeps its first cause.
  if protocol.is_savepoint(line) {
    @stop = :savepoint_stop
  } else if reason is :busy {
    @stop = :busy_stop
  }
}

pub fn Bookmark.is_stopped(self) -> Bool { @stop is not none }

pub spec fn Bookmark.marks(self, positions: Positions) -> Bool {
  @current == positions.session and identical(@in_types, positions.in_types)
}

pub fn Session.bookmark(self) -> Bookmark {
  require not @is_in_transaction()
  claim result.marks(@workspace.positions) and result.is_stopped() == @is_stopped()

  Bookmark {
    current: @workspace.positions.session,
    in_types: @workspace.positions.in_types,
    last_traced: if @is_tracing { some(trace.listing(@workspace)) } else { none },
    stop: @stop,
  }
}

// Takes a session up again in what has been committed. Also returns the trace of what other
// sessions' commits have done to it.
pub fn Bookmark.resume(
  self,
  take latest: Database,
  take in_chains: ChainPositions,
) -> (Session, Text) {
  // No position is lost, except in a chain whose owner has been erased.
  spec now = result.0.workspace
  claim identical(now.database, old latest) and @marks(now.positions)
  claim every index, position in old in_chains {
    if now.database.exists(position.owner) { now.positions.in_chains.get(index) == position }
  }

  claim result.0.is_stopped() == @is_stopped()

  workspace = Workspace.new(latest, Positions { session: @current, in_types: @in_types, in_chains })
  shifts = if @last_traced is some(from) { trace.moves("SHIFTED", from, workspace) } else { "" }
  (Session { workspace, is_tracing: @last_traced is not none, stop: @stop }, shifts)
}

// Returns the database to commit.
pub fn Session.hand_over(self) -> Database {
  // Nobody may see what could still be rolled back.
  proved require not @is_in_transaction()
  claim identical(result, @workspace.database)

  @workspace.database
}

pub fn Session.run(edit self, command: Command) -> Reply {
  // A command that's refused changes no record and moves no position.
  claim if fails { identical(self, old self) }

  // **A stopped session changes no record or definition, and moves no position.** It stays stopped
  // until a plain ROLLBACK, which it always accepts.
  claim if (old self).is_stopped() {
    identical(@workspace, old @workspace) and not @is_in_transaction()
  }

  claim @is_stopped() == ((old self).is_stopped() and command is not :control(:rollback))
  claim if (old self).is_stopped() and command is :control(:rollback) { succeeds }

  // Nothing that's done after a savepoint alters what it holds.
  claim command is :control(_) or identical(@savepoints, old @savepoints)
  claim every i in 0..min(@savepoints.size, old @savepoints.size) {
    identical(@savepoints[i], (old @savepoints)[i])
  }

  // **ROLLBACK TO restores the records and positions that there were at the savepoint.**
  claim if succeeds and command is :control(:savepoint(name)) {
    identical(
      @savepoints,
      old @savepoints + [Savepoint { name, workspace: Frozen.of(old @workspace) }],
    ) and identical(@workspace, old @workspace)
  }

  claim if command is :control(:rollback_to(name)) {
    match (old @savepoints).find_last_where(savepoint => savepoint.name == name) {
      some(at) => succeeds
        and identical(@workspace, (old @savepoints)[at].workspace.value)
        and @savepoints.size == at + 1
      none => fails
    }
  }

  claim if command is :control(:rollback) and (old self).is_in_transaction() {
    succeeds and identical(@workspace, (old @savepoints)[0].workspace.value)
  }

  // **CLEAR erases every record of its type, and no other.** It's refused only if that would leave
  // a mandatory member without an owner, or there's no such type.
  claim if not (old self).is_stopped() and command is :change(:clear(name)) {
    (old @workspace).allows_clear(name, succeeds, @workspace.database)
  }

  claim if succeeds and command is :change(:erase(_, _)) { @workspace.is_on_erased_record() }

  // ERASE and CLEAR leave each position at its gap, and keep the gaps for other sessions.
  claim if succeeds and command is :change(:erase(_, _) | :clear(_)) {
    @workspace.keeps_places_of(old @workspace)
      and @workspace.database.has_gaps_of(old @workspace.database)
  }

  // **FIND NEXT and PRIOR go to the neighbor, and a search to the first member that qualifies.**
  // They're refused only if there's none.
  claim if not (old self).is_stopped() and command is :query(query) {
    (old @workspace).allows_step(query, if succeeds { @workspace.positions.session } else { none })
  }

  // The next step starts from the record that was found, or a walk would never get any further.
  claim if succeeds and command is :query(:find(_)) {
    @workspace.positions.have_moved_from(old @workspace.positions, @workspace.database)
  }

  // COMMIT and RELEASE leave the records and positions alone, and end just what they should.
  claim if command is :control(:commit | :release(_)) { identical(@workspace, old @workspace) }
  claim if command is :control(:commit | :rollback) { not @is_in_transaction() }
  claim if command is :control(:commit) { succeeds == not (old self).is_stopped() }
  claim if command is :control(:release(name)) {
    match (old @savepoints).find_last_where(savepoint => savepoint.name == name) {
      some(at) => succeeds and @savepoints.size == at
      none => fails
    }
  }

  // FIND leaves the records alone, and the other commands that only read move no position either.
  claim if command is :query(_) { identical(@workspace.database, old @workspace.database) }
  claim if command is :query(:get | :schema) | :positions | :trace(_) {
    identical(@workspace, old @workspace)
  }

  before = copy @workspace
  body = @carry_out(command) catch reason {
    @workspace = before
    fail reason
  }

  moves = if @is_tracing { trace.moves("MOVED", trace.listing(before), @workspace) } else { "" }
  Reply { trace: moves, body }
}

fn Session.carry_out(edit self, command: Command) -> Body {
  if @stop is some(stop) {
    match command {
      :query(:get | :schema) | :positions | :trace(_) => {}
      :control(:rollback) => {
        @stop = none
        return replies.ok()
      }
      else => fail stop
    }
  }

  match command {
    :query(query) => return @workspace.query(query)
    :change(change) => return @workspace.change(change)
    :positions => return trace.positions(@workspace)
    :trace(is_on) => @is_tracing = is_on
    :control(control) => @control(control)
  }

  replies.ok()
}

fn Session.control(edit self, control: Control) {
  proved require not @is_stopped()

  match control {
    :savepoint(name) => @save(name)
    :rollback_to(name) => @roll_back_to(@savepoint_named(name))
    :release(name) => @savepoints.truncate(@savepoint_named(name))
    :rollback => {
      if not @is_in_transaction() { fail Refusal.no_savepoint }
      @roll_back_to(0)
      @savepoints.clear()
    }
    :commit => @savepoints.clear()
  }
}

// As in SQL, a newer savepoint hides an older one with the same name.
fn Session.savepoint_named(self, name: Name) -> Size {
  @savepoints.find_last_where(savepoint => savepoint.name == name) else fail Refusal.no_savepoint
}

fn Session.save(edit self, name: Name) {
  proved require not @is_stopped()

  if @savepoints.size >= max_savepoints { fail Refusal.limit }
  @savepoints.push(Savepoint { name, workspace: Frozen.of(@workspace) })
}

// That savepoint stays, and the later ones go.
fn Session.roll_back_to(edit self, at: Size) {
  @workspace = @savepoints[at].workspace.value
  @savepoints.truncate(at + 1)
}
