// Handles one connection: it reads each command, runs it in the session and sends the reply.
import semaphore
import tasks
import server/listener
import ./protocol { Command }
import ./refusal { Refusal }
import ./replies { Reply }
import ./room
import ./session { Bookmark, Session }
import ./state { Committed, Ticket, Writers }
import ./sweep
import ./wire { Wire }

const max_wait_for_turn = 5s
const poll_time = 50ms

type Client { ticket: Ticket, bookmark: Bookmark = Bookmark.new(), wire: Wire = Wire.new() }

pub fn handle_connection(edit connection: listener.Connection) {
  claim never uses Committed.publish except [Client.take_turn]

  serve_lines(edit connection) catch reason {
    if reason is :closed { wire.wait_until_delivered(connection.socket) }
    fail reason
  }
}

fn serve_lines(edit connection: listener.Connection) {
  var client = Client { ticket: Committed.open() }
  loop {
    line = client.wire.read_line(edit connection)
    reply = client.serve(edit connection, line)

    // Every line outside a transaction gets its reply here, so no kind of refusal is missed.
    if reply.body is :refused(reason) { client.bookmark.note_refusal(line, reason) }
    client.wire.send(edit connection, reply)

    // The client may be speaking another protocol, so its later lines mustn't run as commands.
    if reply.body is :refused(:unknown_command) { return client.wire.flush(edit connection) }
  }
}

// If the line begins a transaction, this serves all of that, and returns its last reply.
fn Client.serve(edit self, edit connection: listener.Connection, line: [u8]) -> Reply {
  command = protocol.parse(line) catch reason { return replies.refused(reason) }
  if not command.needs_turn() or @bookmark.is_stopped() { return @answer_without_turn(command) }
  loop {
    if @take_turn(edit connection, command) is some(reply) { return reply }
    @wire.flush(edit connection)
    if tasks.sleep(poll_time) is not :woke { fail listener.EndReason.aborted }
  }
}

// Nothing here may wait, or a commit could come between resuming and parking.
fn Client.answer_without_turn(edit self, command: Command) -> Reply {
  (resumed, shifts) = @resume()
  var current = resumed
  reply = current.run(command) catch reason { replies.refused(reason) }
  @park(current)
  reply.after(shifts)
}

// Also returns any lines of trace.
fn Client.resume(self) -> (Session, Text) {
  (latest, in_chains) = Committed.fetch(@ticket.id)
  @bookmark.resume(latest, in_chains)
}

fn Client.park(edit self, current: Session) {
  @bookmark = current.bookmark()
  Committed.park(@ticket.id, current.workspace.positions.in_chains)
}

// Runs one change, or a whole transaction, as the only writer. Returns the last reply once the
// result is committed. If the connection ends first, or a line that isn't a command is about to end
// it, nothing is published, which is all that a rollback takes.
//
// Returns none, and runs nothing, if the command has to wait for a sweep to make room.
fn Client.take_turn(edit self, edit connection: listener.Connection, first: Command) -> Reply? {
  // This is the only way to commit, and to hold others up.
  proved require not @bookmark.is_stopped()

  if not Writers.is_idle() { @wire.flush(edit connection) }  // Earlier replies shouldn't wait too.

  semaphore.with_permit(Writers, max_wait_for_turn, () => {
    (resumed, shifts) = @resume()
    if room.adds_data(first, is_in_transaction: false) {
      advice = sweep.advise(resumed.workspace.database, @wire.backlog)
      if advice is :commit(renewed) { Committed.publish(renewed) }
      if advice is not :go_on { return none }
    }

    var current = resumed
    var reply = room.answer(edit current, first, @wire.backlog).after(shifts)
    while current.is_in_transaction() {
      @wire.send(edit connection, reply)
      line = @wire.read_line(edit connection)
      reply = room.answer(edit current, protocol.parse(line), @wire.backlog) catch Refusal(reason) {
        if reason is :unknown_command { return replies.refused(reason) }
        replies.refused(reason)
      }
    }

    Committed.publish(current.hand_over())
    @park(current)
    reply
  }) catch tasks.CancelReason(reason) {
    if reason is not :timed_out { fail listener.EndReason.aborted }
    replies.refused(:busy)
  }
}
