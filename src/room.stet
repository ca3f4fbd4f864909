// Decides whether the server has room for a command.
import runtime
import serving
import server/config

// The runtime stops a connection that takes much memory once 75% of the limit is in use. Data has
// to leave room below that to parse and trace a command, and for freed memory that still counts.
const stopping_percent = 75
const page_size = 4_096
const working_pages = 768

const small_backlog = 256 << 10  // Every connection is allowed for this much.

// Whether it would be full with this many more bytes. The second test only matters on a server with
// less than 64 MB.
pub fn is_full(more: Int) -> Bool {
  not config.has_memory_for_growth(more)
    or serving.lasts_past(stopping_percent, working_pages + more / page_size)
}

// ## Scripts that are waiting

// A connection holds on to the input that it has read ahead until that has all run. The runtime
// stops one that shares anything without room for a copy of all that it holds.
pub fn can_hold(size: Int) -> Bool {
  not serving.lasts_past(stopping_percent, working_pages + 2 * size / page_size)
}

pub fn is_crowded_by(backlog: Size) -> Bool {
  if backlog <= small_backlog { return false }
  held = (runtime.read(:memory) else 0) - (runtime.read(:memory_long_lived) else 0)
  not can_hold(max(backlog, held))
}
