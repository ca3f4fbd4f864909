// Handles one connection: it reads each command, runs it in the session and sends the reply.
// Sessions that write take turns, and the others are answered at once.
import semaphore
import tasks
import server/listener
import ./protocol { Command }
import ./refusal { Refusal }
import ./replies { Reply }
import ./room
import ./session { Bookmark, Session }
import ./state { Committed, Ticket, Writers }
import ./sweep
import ./wire { Wire }

type Client { ticket: Ticket, bookmark: Bookmark = Bookmark.new(), wire: Wire = Wire.new() }

pub fn handle_connection(edit connection: listener.Connection) {
  claim never uses Committed.publish except [Client.take_turn]

  serve_lines(edit connection) catch reason {
    if reason is :closed { wire.wait_until_delivered(connection.socket) }
    fail reason
  }
}

fn serve_lines(edit connection: listener.Connection) {
  var client = Client { ticket: Committed.open() }
  loop {
    line = client.wire.read_line(edit connection)
    reply = client.serve(edit connection, line)

    // Every line outside a transaction gets its reply here, so no kind of refusal is missed.
    if reply.body is :refused(reason) { client.bookmark.note_refusal(line, reason) }
    client.wire.send(edit connection, reply)
    if ends_connection(reply) { return client.wire.flush(edit connection) }
  }
}

// The client may be speaking another protocol, so its later lines mustn't run as commands.
fn ends_connection(reply: Reply) -> Bool { reply.body is :refused(:unknown_command) }

// If the line begins a transaction, this serves all of that, and returns its last reply.
fn Client.serve(edit self, edit connection: listener.Connection, line: [u8]) -> Reply {
  command = protocol.parse(line) catch reason { return replies.refused(reason) }
  if not command.needs_turn() or @bookmark.is_stopped() { return @answer_without_turn(command) }
  loop {
    match @take_turn(edit connection, command) {
      :answered(reply) => return reply
      :timed_out => return replies.refused(:busy)
      :put_off_by_sweep => @wait_for_sweep(edit connection)
    }
  }
}

// Nothing here may wait, or a commit could come between resuming and parking.
fn Client.answer_without_turn(edit self, command: Command) -> Reply {
  (resumed, shifts) = @resume()
  var current = resumed
  reply = current.run(command) catch reason { replies.refused(reason) }
  @park(current)
  reply.after(shifts)
}

// Also returns any lines of trace.
fn Client.resume(self) -> (Session, Text) {
  (latest, in_chains) = Committed.fetch(@ticket.id)
  @bookmark.resume(latest, in_chains)
}

fn Client.park(edit self, current: Session) {
  @bookmark = current.bookmark()
  Committed.park(@ticket.id, current.workspace.positions.in_chains)
}

// ## A turn to write

const max_wait_for_turn = 5s
const sweep_poll_time = 50ms

// What came of asking for a turn. Unless the command was answered, it hasn't run.
type Turn = answered(Reply) | timed_out | put_off_by_sweep

fn Client.take_turn(edit self, edit connection: listener.Connection, first: Command) -> Turn {
  // This is the only way to commit, and to hold others up.
  proved require not @bookmark.is_stopped()
  claim if succeeds and result is :put_off_by_sweep { not @bookmark.is_stopped() }

  if not Writers.is_idle() { @wire.flush(edit connection) }  // Earlier replies shouldn't wait too.

  semaphore.with_permit(Writers, max_wait_for_turn, () => {
    @use_turn(edit connection, first)
  }) catch tasks.CancelReason(reason) {
    if reason is not :timed_out { fail listener.EndReason.aborted }
    :timed_out
  }
}

// Runs one change, or a whole transaction, as the only writer. If the connection ends first, or is
// about to, nothing is committed, which is all that a rollback takes.
fn Client.use_turn(edit self, edit connection: listener.Connection, first: Command) -> Turn {
  (resumed, shifts) = @resume()
  if room.adds_data(first, is_in_transaction: false)
      and sweep.make_room(resumed.workspace.database, @wire.backlog) is :under_way {
    return :put_off_by_sweep
  }

  var current = resumed
  first_reply = room.answer(edit current, first, @wire.backlog).after(shifts)
  last_reply = @serve_transaction(edit connection, edit current, first_reply)
  if not current.is_in_transaction() { @commit(current) }
  :answered(last_reply)
}

// Serves the rest of the transaction, if one has begun. The last reply is returned and not sent,
// since it has to wait for the commit.
fn Client.serve_transaction(
  edit self,
  edit connection: listener.Connection,
  edit current: Session,
  take reply: Reply,
) -> Reply {
  while current.is_in_transaction() and not ends_connection(reply) {
    @wire.send(edit connection, reply)
    line = @wire.read_line(edit connection)
    reply = room.answer(edit current, protocol.parse(line), @wire.backlog) catch Refusal(reason) {
      replies.refused(reason)
    }
  }

  reply
}

fn Client.commit(edit self, current: Session) {
  proved require not current.is_in_transaction()

  Committed.publish(current.hand_over())
  @park(current)
}

// The turn is over by now, so nobody else gets `ERR busy` for this wait.
fn Client.wait_for_sweep(edit self, edit connection: listener.Connection) {
  @wire.flush(edit connection)
  if tasks.sleep(sweep_poll_time) is not :woke { fail listener.EndReason.aborted }
}
