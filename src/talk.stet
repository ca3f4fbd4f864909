// Handles one connection: it reads each command, runs it in the session and sends the reply.
import cores
import semaphore
import tasks
import server/listener
import ./memory
import ./protocol { Command }
import ./refusal { Refusal }
import ./replies { Reply }
import ./room
import ./session { Bookmark, Session }
import ./state { Committed, Ticket, Writers }
import ./sweep
import ./wire { Wire }

const max_wait_for_turn = 5s
const poll_time = 50ms
const large_record_size = 65_536  // A connection can always spare this much for a copy.

type Client { ticket: Ticket, bookmark: Bookmark = Bookmark.new(), wire: Wire = Wire.new() }

pub fn handle_connection(edit connection: listener.Connection) {
  claim never uses Committed.publish except [Client.take_turn]

  serve_lines(edit connection) catch reason {
    if reason is :closed { wire.wait_until_delivered(connection.socket) }
    fail reason
  }
}

fn serve_lines(edit connection: listener.Connection) {
  var client = Client { ticket: Committed.open() }
  loop {
    line = client.wire.read_line(edit connection)
    reply = client.serve(edit connection, line)

    // Every line outside a transaction gets its reply here, so no kind of refusal is missed.
    if reply.body is :refused(reason) {
      if protocol.is_savepoint(line) {
        client.bookmark.stop_for(:refused_savepoint)
      } else if reason is :busy {
        client.bookmark.stop_for(:busy_change)
      }
    }

    client.wire.send(edit connection, reply)

    // The client may be speaking another protocol, so its later lines mustn't run as commands.
    if reply.body is :refused(:unknown_command) { return client.wire.flush(edit connection) }
  }
}

// If the line begins a transaction, this serves all of that, and returns its last reply.
fn Client.serve(edit self, edit connection: listener.Connection, line: [u8]) -> Reply {
  command = protocol.parse(line) catch reason { return replies.refused(reason) }
  if not needs_turn(command) or @bookmark.is_stopped() { return @answer_without_turn(command) }
  loop {
    if @take_turn(edit connection, command) is some(reply) { return reply }
    @wire.flush(edit connection)
    if tasks.sleep(poll_time) is not :woke { fail listener.EndReason.aborted }
  }
}

fn needs_turn(command: Command) -> Bool { command is :change(_) | :control(:savepoint(_)) }

// Nothing here may wait, or a commit could come between resuming and parking.
fn Client.answer_without_turn(edit self, command: Command) -> Reply {
  (resumed, shifts) = @resume()
  var current = resumed
  reply = current.run(command) catch reason { replies.refused(reason) }
  @park(current)
  reply.after(shifts)
}

// Also returns any lines of trace.
fn Client.resume(self) -> (Session, Text) {
  (latest, in_chains) = Committed.fetch(@ticket.id)
  @bookmark.resume(latest, in_chains)
}

fn Client.park(edit self, current: Session) {
  @bookmark = current.bookmark()
  Committed.park(@ticket.id, current.workspace.positions.in_chains)
}

fn Client.answer(self, edit current: Session, command: Command) -> Reply {
  if @lacks_room(current, command) { return replies.refused(:full) }
  was_in_use = memory.in_use()
  run(edit current, command) catch Refusal(reason) {
    room.recover_from_refusal(was_in_use)
    replies.refused(reason)
  }
}

fn Client.lacks_room(self, current: Session, command: Command) -> Bool {
  if needs_turn(command) and memory.is_crowded_by(@wire.backlog) { return true }
  adds_data(command, current.is_in_transaction()) and room.is_full(new_keys_size(current, command))
}

// A change that can't be measured is about to be refused, so it makes no keys.
fn new_keys_size(current: Session, command: Command) -> Int {
  :change(change) = command else return 0
  current.workspace.new_keys_size(change) catch Refusal(_) { 0 }
}

fn run(edit current: Session, command: Command) -> Reply {
  is_heavy = match command {
    :change(:erase(_, reach)) => reach is not :alone
    :change(:clear(_)) => true
    :change(:modify(_, _)) => current.workspace.current_text_size() > large_record_size
    else => false
  }

  if not is_heavy { return current.run(command) }

  (after, reply) = run_apart(current, command)
  current = after
  reply
}

// Other sessions go on reading while another thread does the work. It needs memory for all that it
// erases or copies, and if that runs out, the session is still as it was.
fn run_apart(current: Session, command: Command) -> (Session, Reply) {
  tasks.isolated(() => {
    cores.compute(() => run_on_copy(copy current, command)) else fail listener.EndReason.aborted
  }) catch tasks.StopReport(stop) {
    if stop.reason is :memory { fail Refusal.full }
    fail listener.EndReason.aborted
  }
}

fn run_on_copy(take draft: Session, command: Command) -> (Session, Reply) {
  reply = draft.run(command)
  (draft, reply)
}

// In a transaction even a removal does, since a savepoint keeps what it removes.
fn adds_data(command: Command, is_in_transaction: Bool) -> Bool {
  match command {
    :change(change) =>
      is_in_transaction or change is not :erase(_, _) | :clear(_) | :link(:disconnect, _, _)
    :control(control) => control is :savepoint(_)
    :query(_) | :positions | :trace(_) => false
  }
}

// Runs one change, or a whole transaction, as the only writer. Returns the last reply once the
// result is committed. If the connection ends first, or a line that isn't a command is about to end
// it, nothing is published, which is all that a rollback takes.
//
// Returns none, and runs nothing, if the command has to wait for a sweep to make room.
fn Client.take_turn(edit self, edit connection: listener.Connection, first: Command) -> Reply? {
  // This is the only way to commit, and to hold others up.
  proved require not @bookmark.is_stopped()

  if not Writers.is_idle() { @wire.flush(edit connection) }  // Earlier replies shouldn't wait too.

  semaphore.with_permit(Writers, max_wait_for_turn, () => {
    (resumed, shifts) = @resume()
    if adds_data(first, is_in_transaction: false) {
      advice = sweep.advise(resumed.workspace.database, @wire.backlog)
      if advice is :commit(renewed) { Committed.publish(renewed) }
      if advice is not :go_on { return none }
    }

    var current = resumed
    var reply = @answer(edit current, first).after(shifts)
    while current.is_in_transaction() {
      @wire.send(edit connection, reply)
      line = @wire.read_line(edit connection)
      reply = @answer(edit current, protocol.parse(line)) catch Refusal(reason) {
        if reason is :unknown_command { return replies.refused(reason) }
        replies.refused(reason)
      }
    }

    Committed.publish(current.hand_over())
    @park(current)
    reply
  }) catch tasks.CancelReason(reason) {
    if reason is not :timed_out { fail listener.EndReason.aborted }
    replies.refused(:busy)
  }
}
