// Decides whether the server has room for a command.
import tasks
import ./memory

const full_percent = 70

// About how many bytes of data fill the server.
pub fn capacity() -> Int {
  min(memory.limit() / 100 * full_percent, memory.working_limit())
}

// Whether it would be full with this many more bytes. The second test only matters on a server with
// less than 64 MB.
pub fn is_full(more: Int) -> Bool {
  counted = more - Residue.allowed()
  memory.is_past(full_percent, counted) or not memory.can_work_with(counted)
}

// ## After a refusal

const max_wait_for_freed = memory.cache_time * 3
const poll_time = 20ms

// The residue never comes back, so a wait for freed memory has to end somewhat above it. The
// allowance is larger again, so that it covers whatever is left when that wait ends.
const max_left_after_wait = memory.residue * 3 / 2
const residue_allowance = memory.residue * 2

// Only the session whose turn it is to write may change this.
pub shared port Residue = Allowance { allowed, allow }

// How much of the memory that's in use doesn't count as data.
pub type Allowance { size: Size = 0 }

pub fn Allowance.new() -> Allowance { Allowance {} }

pub fn Allowance.allowed(self) -> Size { @size }

pub fn Allowance.allow(edit self) { @size = residue_allowance }

// Gets back the room that there was before a command that has been refused, when `was` bytes were
// in use. A server that was full already gets no allowance, and so stays full.
pub fn recover_from_refusal(was: Int) {
  if memory.in_use() <= was { return }
  was_full = is_full(was - memory.in_use())
  if not was_full { Residue.allow() }
  tasks.limit_waits(max_wait_for_freed, () => {
    while memory.in_use() > was + max_left_after_wait and tasks.sleep(poll_time) is :woke {}
  })
}
