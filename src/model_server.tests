// The plain model of a whole server: several users, their transactions and their traces. It commits
// a transaction by taking all of its steps again, so it needs no record of what they did.
import ./model { Listing, Model, Step }

pub type Request =
  | step(Step)
  | savepoint(Text)
  | rollback_to(Text)
  | release(Text)
  | rollback
  | commit
  | positions
  | trace(is_on: Bool)
  | malformed(code: Text, begins_with_savepoint: Bool)

data Savepoint { name: Text, draft: Model, step_count: Size }

data Transaction {
  user: Int,
  draft: Model,
  steps: List<Step> = [],
  savepoints: List<Savepoint> = [],
}

// `seen` has the user's positions as they were after its last command.
data Watcher { is_tracing: Bool = false, seen: Listing = [] }

pub type Server {
  committed: Model = Model.new(),
  open: Transaction? = none,
  watchers: List<Watcher> = List.filled(model.user_count, Watcher {}),
  stopped: Set<Int> = Set(),
}

pub fn Server.new() -> Server { Server {} }

// The user who is in a transaction, if any.
pub fn Server.writer(self) -> Int? { @open?.user }

pub fn Server.is_stopped(self, user: Int) -> Bool { @stopped.has(user) }

// The database as this user sees it.
pub fn Server.seen_by(self, user: Int) -> Model {
  if @open is some(open) and open.user == user { open.draft } else { @committed }
}

pub fn is_change(step: Step) -> Bool {
  step is not :get
    | :find_key(_, _, _)
    | :find_in_type(_, _)
    | :find_in_chain(_, _)
    | :search(_, _, _, _)
}

pub fn Server.has_to_wait(self, user: Int, request: Request) -> Bool {
  needs_turn = match request {
    :step(step) => is_change(step)
    :savepoint(_) => true
    else => false
  }

  needs_turn and not @is_stopped(user) and @writer() is some(writer) and writer != user
}

// The next request from this user is on a new connection.
pub fn Server.hang_up(edit self, user: Int) {
  if @writer() == user { @open = none }
  @committed.forget_user(user)
  @watchers[user] = Watcher {}
  @stopped.swap_remove(user)
}

// Returns the reply, with any trace.
pub fn Server.ask(edit self, user: Int, request: Request) -> Text {
  if request is :malformed(code, begins_with_savepoint) {
    if begins_with_savepoint and @writer() != user { @stopped.add(user) }
    return "ERR {code}"
  }

  if @has_to_wait(user, request) {
    @stopped.add(user)
    return "ERR busy"
  }

  var trace = ""
  before = @seen_by(user).listing(user)
  if @watchers[user].is_tracing { trace.add(moves("SHIFTED", @watchers[user].seen, before)) }
  reply = @answer(user, request)
  @watchers[user].seen = @seen_by(user).listing(user)
  if @watchers[user].is_tracing { trace.add(moves("MOVED", before, @watchers[user].seen)) }
  trace + reply
}

fn moves(cause: Str, before: Listing, after: Listing) -> Text {
  var lines = ""
  for (label, now) in after {
    was: Text = before.first_where(old_one => old_one.0 == label)?.1 else "NONE"
    if was != now { lines.add("{cause} {label} {was} -> {now}\n") }
  }

  for (label, was) in before {
    if not after.any(new_one => new_one.0 == label) { lines.add("{cause} {label} {was} -> NONE\n") }
  }

  lines
}

fn Server.answer(edit self, user: Int, request: Request) -> Text {
  if @is_stopped(user) {
    match request {
      :step(:get) | :positions | :trace(_) => {}
      :rollback => {
        @stopped.swap_remove(user)
        return "OK"
      }
      else => return "ERR no_transaction"
    }
  }

  match request {
    :step(step) => {
      if edit @open is some(open) and open.user == user {
        open.steps.push(step)
        return open.draft.run(user, step)
      }

      return @committed.run(user, step)
    }
    :savepoint(name) => {
      var open = @open.take() else Transaction { user, draft: @committed }
      open.savepoints.push(Savepoint { name, draft: open.draft, step_count: open.steps.size })
      @open = open
    }
    :rollback_to(name) => {
      at = @savepoint_named(user, name) else return "ERR no_savepoint"
      edit open = @open else panic("it has a savepoint")
      open.savepoints.truncate(at + 1)
      open.draft = open.savepoints[at].draft
      open.steps.truncate(open.savepoints[at].step_count)
    }
    :release(name) => {
      at = @savepoint_named(user, name) else return "ERR no_savepoint"
      if edit @open is some(open) { open.savepoints.truncate(at) }
      if at == 0 { @commit() }
    }
    :rollback => if @writer() == user { @open = none } else { return "ERR no_savepoint" }
    :commit => if @writer() == user { @commit() }
    :positions => return @seen_by(user).positions(user)
    :trace(is_on) => @watchers[user].is_tracing = is_on
    :malformed(_, _) => panic("it has been refused already")
  }

  "OK"
}

fn Server.savepoint_named(self, user: Int, name: Str) -> Size? {
  open = try @open
  if open.user != user { return none }
  open.savepoints.find_last_where(savepoint => savepoint.name == name)
}

fn Server.commit(edit self) {
  open = @open.take() else panic("a transaction is open")
  for step in open.steps { _ = @committed.run(open.user, step) }
}
