// Handles one connection: it reads each command, runs it in the session and sends the reply.
import cores
import net
import semaphore
import serving
import tasks
import server/config
import server/listener
import ./protocol { Command }
import ./refusal { Refusal }
import ./replies { Reply }
import ./session { Bookmark, Session }
import ./state { Committed, Ticket, Writers }

const max_line_size = 65_536
const send_size = 8_192  // A long reply is sent in parts of about this size.
const max_wait_for_turn = 5s
const large_record_size = 65_536  // A connection can always spare this much for a copy.

// The runtime stops a connection that takes much memory once 75% of the limit is in use. Data has
// to leave room below that to parse and trace a command, and for freed memory that still counts.
const stopping_percent = 75
const working_pages = 768  // These are of 4 KB.

pub const options: listener.Options = listener.Options {
  idle_timeout: 1h,  // The client may be stopped in a debugger.
  request_read_timeout: 1m,
  shutdown_timeout: 4s,
  limits: tasks.Limits { cpu: :per_slice(5m) },  // One ERASE can take the whole database with it.
  files_per_connection: 0,
  memory_per_connection: 4 * max_line_size,
}

type Client { ticket: Ticket, bookmark: Bookmark = Bookmark.new() }

pub fn handle_connection(edit connection: listener.Connection) {
  var client = Client { ticket: Committed.open() }
  while read_command(edit connection) is some(command) {
    reply = if command is :change(_) | :control(:savepoint(_)) {
      client.take_turn(edit connection, command) else return
    } else {
      client.answer_without_turn(command)
    }

    send(edit connection, reply)
  }
}

// Answers the lines that can't be parsed, and returns none if the connection should be closed.
fn read_command(edit connection: listener.Connection) -> Command? {
  loop {
    connection.mark_idle()  // A shutdown doesn't wait for a connection that is between requests.
    line = connection.read_line(max_line_size)
    if line.trim().is_empty() { continue }
    return protocol.parse(line) catch reason {
      send(edit connection, replies.refused(reason))

      // The client may be speaking another protocol, so its later lines mustn't run as commands.
      if reason is :unknown_command { return none }
      continue
    }
  }
}

fn send(edit connection: listener.Connection, reply: Reply) {
  var unsent = ""
  reply.write(piece => {
    if unsent.size >= send_size {
      connection.send(unsent)
      connection.flush()  // Otherwise each slow reader would hold a large buffer.
      unsent.clear()
    }

    unsent.add(piece)
  })

  connection.send(unsent)
}

// Nothing here may wait, or a commit could come between resuming and parking.
fn Client.answer_without_turn(edit self, command: Command) -> Reply {
  (resumed, shifts) = @resume()
  var current = resumed
  reply = answer(edit current, command)
  @park(current)
  reply.after(shifts)
}

// Also returns any lines of trace.
fn Client.resume(self) -> (Session, Text) {
  (latest, in_chains) = Committed.fetch(@ticket.id)
  @bookmark.resume(latest, in_chains)
}

fn Client.park(edit self, current: Session) {
  @bookmark = current.bookmark()
  Committed.park(@ticket.id, current.workspace.positions.in_chains)
}

fn answer(edit current: Session, command: Command) -> Reply {
  if adds_data(command, current.is_in_transaction()) and is_full() { return replies.refused(:full) }

  run(edit current, command) catch Refusal(reason) { replies.refused(reason) }
}

// The second test only matters on a server with less than 64 MB.
fn is_full() -> Bool {
  not config.has_memory_for_growth() or serving.lasts_past(stopping_percent, working_pages)
}

fn run(edit current: Session, command: Command) -> Reply {
  is_heavy = match command {
    :change(:erase(_, reach)) => reach is not :alone
    :change(:modify(_, _)) => current.workspace.current_text_size() > large_record_size
    else => false
  }

  if not is_heavy { return current.run(command) }

  (after, reply) = run_apart(current, command)
  current = after
  reply
}

// Other sessions go on reading while another thread does the work. It needs memory for all that it
// erases or copies, and if that runs out, the session is still as it was.
fn run_apart(current: Session, command: Command) -> (Session, Reply) {
  tasks.isolated(() => {
    cores.compute(() => run_on_copy(copy current, command)) else fail listener.EndReason.aborted
  }) catch tasks.StopReport(stop) {
    if stop.reason is :memory { fail Refusal.full }
    fail listener.EndReason.aborted
  }
}

fn run_on_copy(take draft: Session, command: Command) -> (Session, Reply) {
  reply = draft.run(command)
  (draft, reply)
}

// In a transaction even a removal does, since a savepoint keeps what it removes.
fn adds_data(command: Command, is_in_transaction: Bool) -> Bool {
  match command {
    :change(change) => is_in_transaction or change is not :erase(_, _) | :link(:disconnect, _, _)
    :control(control) => control is :savepoint(_)
    :query(_) | :positions | :trace(_) => false
  }
}

// Runs one change, or a whole transaction, as the only writer. Returns the last reply once the
// result is committed, or none if the connection should be closed. If the connection ends first,
// nothing is published, which is all that a rollback takes.
fn Client.take_turn(edit self, edit connection: listener.Connection, first: Command) -> Reply? {
  if not Writers.is_idle() { connection.flush() }  // Earlier replies shouldn't wait too.

  semaphore.with_permit(Writers, max_wait_for_turn, () => {
    (resumed, shifts) = @resume()
    var current = resumed
    var reply = answer(edit current, first).after(shifts)
    while current.is_in_transaction() {
      send(edit connection, reply)
      reply = answer(edit current, try read_command(edit connection))
    }

    Committed.publish(current.hand_over())
    @park(current)
    some(reply)
  }) catch tasks.CancelReason(reason) {
    if reason is not :timed_out { fail listener.EndReason.aborted }
    replies.refused(:busy)
  }
}

pub fn send_goodbye(socket: net.Conn, reason: listener.EndReason) {
  match reason {
    :full | :too_long => _ = Net.write(socket, replies.refused(:limit).text())
    :draining | :idle | :stopped(_) | :closed | :aborted => {}
  }
}
