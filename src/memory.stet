// How the runtime counts, frees and limits memory. src/room.stet and src/sweep.stet act on this.
import runtime
import serving

// ## Numbers that come from the runtime
//
// The first two are the runtime's own settings. The rest were measured in the built server, as were
// those in src/footprint.stet. Check them all again if the runtime changes. In test/, the scripts
// sweeps, room_after_erasing and room_after_refusal should show if it has.

// Memory is counted in whole pages, each of which holds blocks of one size.
const page_size = 4_096

// Once this much of the limit is in use, the runtime stops a connection that takes much memory.
const stopping_percent = 75

// It takes this much to parse and trace a command, along with freed memory that still counts.
const working_pages = 768

// The runtime empties its caches about this often. Until then a freed block still counts as in use,
// and is the first to be used again, whichever page it's in.
pub const cache_time = 1s

// The first time that the runtime stops a command, it keeps about this much for good.
pub const residue = 256 << 10

// The memory in use goes up and down by this much, even if the data stays the same.
pub const noise = 256 << 10

// Copying every record to new memory can itself leave nearly this much in holes.
pub fn unavoidable_holes() -> Int { limit() / 24 }

// ## What's in use

pub fn limit() -> Int { runtime.read(:memory_limit) else Int.max_value() }

// The bytes of data, which leaves out what connections hold for themselves.
pub fn in_use() -> Int { runtime.read(:memory_long_lived) else 0 }

// Whether data would take over this much of the limit, with `more` bytes of it.
pub fn is_past(percent: Int, more: Int) -> Bool { serving.lasts_past(percent, more / page_size) }

// The most data that leaves room to run a command.
pub fn working_limit() -> Int { limit() / 100 * stopping_percent - working_pages * page_size }

// Whether there would still be room to run a command, with this many more bytes in use.
pub fn can_work_with(more: Int) -> Bool {
  not serving.lasts_past(stopping_percent, working_pages + more / page_size)
}

// ## Scripts that are waiting

const small_backlog = 256 << 10  // `wire.options` allows every connection this much.

// A connection holds on to the input that it has read ahead until that has all run. The runtime
// stops one that shares anything without room for a copy of all that it holds, so it counts twice.
pub fn can_hold(size: Int) -> Bool { can_work_with(2 * size) }

// Whether a connection's waiting input leaves it no room to change anything.
pub fn is_crowded_by(backlog: Size) -> Bool {
  backlog > small_backlog and not can_hold(held(backlog))
}

// Whether the runtime may begin to stop connections, if one has this backlog.
pub fn is_at_stopping_point(backlog: Size) -> Bool { is_past(stopping_percent, 2 * held(backlog)) }

// A large backlog has a buffer that's larger still, so it's charged with all that isn't data.
fn held(backlog: Size) -> Int {
  if backlog <= small_backlog { return backlog }
  max(backlog, (runtime.read(:memory) else 0) - in_use())
}
