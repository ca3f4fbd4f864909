// Reads a connection's lines and sends its replies, in buffers that suit a long script.
import net
import tasks
import server/listener
import ./memory
import ./replies { Reply }

const max_line_size = 65_536
const max_script_size = 32 << 20  // A client may write this much before it reads a reply.
const send_size = 8_192           // Replies are sent in parts of about this size.
const max_pause = 1h              // The client may be stopped in a debugger, at any point.
const poll_time = 50ms

pub const options: listener.Options = listener.Options {
  idle_timeout: max_pause,
  read_timeout: max_pause,
  write_timeout: max_pause,
  close_wait: max_pause,
  shutdown_timeout: 4s,
  limits: tasks.Limits { cpu: :per_slice(5m) },  // One ERASE can take the whole database with it.
  files_per_connection: 0,
  memory_per_connection: 4 * max_line_size,
}

// What's on its way in and out of one connection.
pub type Wire {
  // This is held back to go with the replies to lines that have already arrived.
  unsent: Text = "",
  // The most input that has been waiting, since there was last none.
  pub readonly backlog: Size = 0,
}

pub fn Wire.new() -> Wire { Wire {} }

// Skips blank lines.
pub fn Wire.read_line(edit self, edit connection: listener.Connection) -> List<u8> {
  loop {
    if connection.buffered_size() == 0 { @backlog = 0 }
    if not connection.buffered().first_items(max_line_size).has('\n') { @flush(edit connection) }
    connection.mark_idle()  // A shutdown doesn't wait for a connection that is between requests.
    line = connection.read_line(max_line_size)
    if not line.trim().is_empty() { return line }
  }
}

// The reply may be held back, so flush before waiting for anything but the next line.
pub fn Wire.send(edit self, edit connection: listener.Connection, reply: Reply) {
  reply.write(piece => {
    // Otherwise each slow reader would hold a large buffer.
    if @unsent.size >= send_size { @flush(edit connection) }
    @unsent.add(piece)
  })
}

// The client may not read until it has written its whole script, so this goes on taking that in.
pub fn Wire.flush(edit self, edit connection: listener.Connection) {
  if @unsent.is_empty() { return }
  connection.send_while_reading(@unsent, most_to_read_ahead())
  @unsent = ""
  @backlog = max(@backlog, connection.buffered_size())
}

// The buffer doubles as it grows.
fn most_to_read_ahead() -> Size {
  var size = max_script_size
  while size > max_line_size and not memory.can_hold(size) { size /= 2 }
  size
}

// The client has finished sending, but may pause before it reads. If the socket were closed now,
// the system would give up on the last replies within minutes.
pub fn wait_until_delivered(socket: net.ConnId) {
  Net.shutdown(socket)
  tasks.limit_waits(max_pause, () => {
    while Net.unacked_bytes(socket) > 0 and Net.peek(socket) is not :broken {
      if tasks.sleep(poll_time) is not :woke { break }
    }
  })
}

pub fn send_goodbye(socket: net.Conn, reason: listener.EndReason) {
  match reason {
    :full | :too_long => _ = Net.write(socket, replies.refused(:limit).text())
    :draining | :idle | :stopped(_) | :closed | :aborted => {}
  }
}
