// Runs a writer's command if there's memory for it. Every `ERR full` comes from here: either
// `lacks_room` foresees that the command won't fit, or it runs out of memory in `run_apart`.
import cores
import tasks
import server/listener
import ./chain { Chain }
import ./commands { Workspace }
import ./memory
import ./protocol { Change, Command }
import ./refusal { Refusal }
import ./replies { Reply }
import ./schema { Value }
import ./session { Session }
import ./sort_key

const full_percent = 70  // This is the share of the memory limit that README.md gives to data.

// `backlog` is the connection's waiting input.
pub fn answer(edit current: Session, command: Command, backlog: Size) -> Reply {
  if lacks_room(current, command, backlog) { return replies.refused(:full) }
  was_in_use = memory.in_use()
  run(edit current, command) catch Refusal(reason) {
    recover_from_refusal(was_in_use)
    replies.refused(reason)
  }
}

// ## Before a command

// Whether the script that's waiting leaves no room to write, or the command may add data to a
// server that's full, counting the sort keys that it would make.
fn lacks_room(current: Session, command: Command, backlog: Size) -> Bool {
  if command.needs_turn() and memory.is_crowded_by(backlog) { return true }
  if not adds_data(command, current.is_in_transaction()) { return false }
  :change(change) = command else return is_full(0)

  // A change that can't be measured is about to be refused, so it makes no keys.
  is_full(new_keys_size(current.workspace, change) catch Refusal(_) { 0 })
}

// In a transaction even a removal does, since a savepoint keeps what it removes.
pub fn adds_data(command: Command, is_in_transaction: Bool) -> Bool {
  match command {
    :change(change) =>
      is_in_transaction or change is not :erase(_, _) | :clear(_) | :link(:disconnect, _, _)
    :control(control) => control is :savepoint(_)
    :query(_) | :positions | :trace(_) => false
  }
}

// Whether it would be full with this many more bytes. The second test only matters on a server with
// less than 64 MB.
fn is_full(more: Int) -> Bool {
  counted = more - Residue.allowed()
  memory.is_past(full_percent, counted) or not memory.can_work_with(counted)
}

// About how many bytes of data fill the server.
pub fn capacity() -> Int {
  min(memory.limit() / 100 * full_percent, memory.working_limit())
}

// At most how many bytes of sort keys a change would make, in chains that are sorted on several
// fields. Those can take hundreds of megabytes, and the others take about one in all.
fn new_keys_size(workspace: Workspace, change: Change) -> Int {
  database = workspace.database
  if not database.chains.any(chain => has_several_fields(chain)) { return 0 }
  match change {
    :store(type_name, assignments) => {
      type_index = database.type_named(type_name)
      record_type = database.record_types[type_index]
      values = record_type.assign(record_type.blank(), assignments)
      database.chains.sum(chain => if chain.connects_on_store(type_index) {
        key_size(chain, values)
      } else {
        0
      })
    }
    :modify(type_name, assignments) => {
      // The record is measured apart from its new values, since it may be too large to copy here.
      record = database.record(workspace.current_as(type_name))
      record_type = database.record_types[record.key.type_index]
      given = record_type.assign(record_type.blank(), assignments)
      named = record_type.fields_named(assignments)
      database.chains.sum(chain => {
        may_move = chain.links.owner_of(record.key) is not none
          and chain.sort_fields.value.any(field => named.has(field.at))
        if may_move { key_size(chain, record.row) + key_size(chain, given) } else { 0 }
      })
    }
    :link(:connect | :reconnect, _, chain_name) => {
      chain = database.chains[database.chain_named(chain_name)]
      key_size(chain, database.record(workspace.current_of_type(chain.member_type)).row)
    }
    :link(:disconnect, _, _) | :erase(_, _) | :clear(_) => 0
    :define_record_type(_) | :define_chain_type(_) => 0
  }
}

fn has_several_fields(chain: Chain) -> Bool { chain.sort_fields.value.size > 1 }

fn key_size(chain: Chain, values: [Value]) -> Int {
  if has_several_fields(chain) { sort_key.size(chain.sort_fields.value, values) } else { 0 }
}

// ## During a command

const large_record_size = 65_536  // A connection can always spare this much for a copy.

fn run(edit current: Session, command: Command) -> Reply {
  if not is_heavy(current.workspace, command) { return current.run(command) }
  (after, reply) = run_apart(current, command)
  current = after
  reply
}

// Whether it may need much memory while it runs.
fn is_heavy(workspace: Workspace, command: Command) -> Bool {
  match command {
    :change(:erase(_, reach)) => reach is not :alone
    :change(:clear(_)) => true
    :change(:modify(_, _)) => current_text_size(workspace) > large_record_size
    else => false
  }
}

// The bytes of text in the session's record, if it's on one.
fn current_text_size(workspace: Workspace) -> Int {
  id = workspace.current() catch _ { return 0 }
  workspace.database.record(id).row.sum(value => if value is :text(text) { text.size } else { 0 })
}

// Other sessions go on reading while another thread does the work. It needs memory for all that it
// erases or copies, and if that runs out, the session is still as it was.
fn run_apart(current: Session, command: Command) -> (Session, Reply) {
  tasks.isolated(() => {
    cores.compute(() => run_on_copy(copy current, command)) else fail listener.EndReason.aborted
  }) catch tasks.StopReport(stop) {
    if stop.reason is :memory { fail Refusal.full }
    fail listener.EndReason.aborted
  }
}

fn run_on_copy(take draft: Session, command: Command) -> (Session, Reply) {
  reply = draft.run(command)
  (draft, reply)
}

// ## After a refusal

const max_wait_for_freed = memory.cache_time * 3
const poll_time = 20ms

// The residue never comes back, so a wait for freed memory has to end somewhat above it. The
// allowance is larger again, so that it covers whatever is left when that wait ends.
const max_left_after_wait = memory.residue * 3 / 2
const residue_allowance = memory.residue * 2

// Only the session whose turn it is to write may change this.
pub shared port Residue = Allowance { allowed, allow }

// How much of the memory that's in use doesn't count as data.
pub type Allowance { size: Size = 0 }

pub fn Allowance.new() -> Allowance { Allowance {} }

pub fn Allowance.allowed(self) -> Size { @size }

pub fn Allowance.allow(edit self) { @size = residue_allowance }

// Gets back the room that there was before a command that has been refused, when `was` bytes were
// in use. A server that was full already gets no allowance, and so stays full.
fn recover_from_refusal(was: Int) {
  if memory.in_use() <= was { return }
  was_full = is_full(was - memory.in_use())
  if not was_full { Residue.allow() }
  tasks.limit_waits(max_wait_for_freed, () => {
    while memory.in_use() > was + max_left_after_wait and tasks.sleep(poll_time) is :woke {}
  })
}
