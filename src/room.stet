// Decides whether the server has room for a command.
import runtime
import serving
import tasks

const full_percent = 70

// The runtime stops a connection that takes much memory once 75% of the limit is in use. Data has
// to leave room below that to parse and trace a command, and for freed memory that still counts.
const stopping_percent = 75
const page_size = 4_096
const working_pages = 768

// Memory that's freed still counts until the runtime empties its caches, about once a second.
const max_wait_for_freed = 3s
const poll_time = 20ms

// The first time that the runtime stops a command, it keeps about half of this for good.
const max_residue = 512 << 10

const small_backlog = 256 << 10  // Every connection is allowed for this much.

// Only the session whose turn it is to write may change this.
pub shared port Room = Ledger { allowance, allow_for_residue }

// `allowance` is how much of the memory that's in use doesn't count as data.
pub type Ledger { allowance: Size = 0 }

pub fn new() -> Ledger { Ledger {} }

pub fn Ledger.allowance(self) -> Size { @allowance }

pub fn Ledger.allow_for_residue(edit self) { @allowance = max_residue }

// The bytes of data, which are counted in whole pages.
pub fn in_use() -> Int { runtime.read(:memory_long_lived) else 0 }

pub fn limit() -> Int { runtime.read(:memory_limit) else Int.max_value() }

// About how many bytes of data fill the server.
pub fn capacity() -> Int {
  min(limit() / 100 * full_percent, limit() / 100 * stopping_percent - working_pages * page_size)
}

// Whether it would be full with this many more bytes. The second test only matters on a server with
// less than 64 MB.
pub fn is_full(more: Int) -> Bool {
  pages = (more - Room.allowance()) / page_size
  serving.lasts_past(full_percent, pages)
    or serving.lasts_past(stopping_percent, working_pages + pages)
}

// Gets back the room that there was before a command that has been refused, when `in_use` was
// `was`.
pub fn recover_from_refusal(was: Int) {
  if in_use() <= was { return }
  if not is_full(was - in_use()) { Room.allow_for_residue() }
  tasks.limit_waits(max_wait_for_freed, () => {
    while in_use() > was + max_residue * 3 / 4 and tasks.sleep(poll_time) is :woke {}
  })
}

// ## Scripts that are waiting

// A connection holds on to the input that it has read ahead until that has all run. The runtime
// stops one that shares anything without room for a copy of all that it holds.
pub fn can_hold(size: Int) -> Bool {
  not serving.lasts_past(stopping_percent, working_pages + 2 * size / page_size)
}

pub fn is_crowded_by(backlog: Size) -> Bool {
  backlog > small_backlog and not can_hold(held(backlog))
}

// Whether the runtime may begin to stop connections, if one has this backlog.
pub fn is_at_stopping_point(backlog: Size) -> Bool {
  serving.lasts_past(stopping_percent, 2 * held(backlog) / page_size)
}

fn held(backlog: Size) -> Int {
  if backlog <= small_backlog { return backlog }
  max(backlog, (runtime.read(:memory) else 0) - in_use())
}
