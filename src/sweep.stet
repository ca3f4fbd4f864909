// Gets back the room of erased records. Memory is counted in pages that each hold blocks of one
// size, so a page that still has one record in it is no use to records of another size. A sweep
// copies every record to new memory, which fills some of those pages and empties the rest.
//
// It goes in rounds, and only as far as it has to. Only the session whose turn it is to write
// may call this module, so nothing changes the database during a round.
//
// The numbers here are choices. Those that were measured are in src/memory.stet.
import tasks
import ./database { Database }
import ./holes { Holes }
import ./ids { RecordId }
import ./memory
import ./room
import ./state { Committed }

pub shared port Sweeping = Sweeper { get, set }

// What's remembered from one turn to the next.
pub type Sweeper {
  holes: Holes = Holes.new(),
  allowed_holes: Int = 0,
  // The database's `erased_footprint`, when it was last looked at.
  erased: Int = 0,
  sweep: Sweep? = none,
  next_round_at: MonotonicTime = MonotonicTime.distant_past(),
}

// `newest` and `erased` are the database's `last_number` and `erased_footprint` at the start.
data Sweep { progress: Progress, newest: Int, erased: Int }

// A sweep gives up if there's too little memory for its copies.
type Progress = copied_up_to(RecordId) | copied_all | gave_up

pub fn Sweeper.new() -> Sweeper { Sweeper {} }

pub fn Sweeper.get(self) -> Sweeper { self }

pub fn Sweeper.set(edit self, take other: Sweeper) { self = other }

// ## When to sweep

// While a sweep is under way, the command has to give up its turn and ask again shortly.
pub type Status = ready | under_way

// Ask before a command that may add to the latest database, or begin a transaction. By the time
// that the server was full it would be too late: new records would be spread among the holes, and a
// transaction's savepoints would keep the old copies. `backlog` is the connection's waiting input.
pub fn make_room(database: Database, backlog: Size) -> Status {
  var sweeper = Sweeping.get()
  if database.erased_footprint > sweeper.erased { sweeper.note_erasures(database) }
  sweeper.holes.measure(memory.in_use() - database.footprint())
  is_due = sweeper.holes.size > sweeper.allowed_holes and not memory.is_crowded_by(backlog)
  status: Status = if is_due { sweeper.advance(database, backlog) } else { :ready }
  Sweeping.set(sweeper)
  status
}

fn Sweeper.note_erasures(edit self, database: Database) {
  left = database.footprint()
  @holes.add(database.erased_footprint - @erased, left)
  @erased = database.erased_footprint

  // README.md lets holes keep a fifth of the room, and a sixth leaves a margin for the estimates.
  @allowed_holes = max(memory.unavoidable_holes(), (room.capacity() - left) / 6)

  // The new holes may be in what it has passed, so with many of them it has to start again.
  if @sweep is some(sweep) and @erased - sweep.erased > memory.unavoidable_holes() { @sweep = none }
}

// ## Rounds

// A round that came any sooner would put its copies back in the pages that the last one had left.
const time_between_rounds = memory.cache_time + 200ms

// Other writers wait for a round, and get `ERR busy` after five seconds.
const max_round_time = 1s

// The originals stay until a round is committed, so its copies need room beside them. A sixteenth
// of the limit is about what a full server has left before the runtime stops connections.
fn max_round_size() -> Int { memory.limit() / 16 }

// If a round has room for less than this, the rest would take too many.
fn min_round_size() -> Int { memory.unavoidable_holes() / 2 }

// Runs the next round and commits it, if it's time to.
fn Sweeper.advance(edit self, database: Database, backlog: Size) -> Status {
  // If nobody has been waiting for a round, more may have been freed just now.
  now = Clock.monotonic()
  if now > @next_round_at + time_between_rounds { @next_round_at = now + time_between_rounds }
  if now < @next_round_at { return :under_way }

  start: Progress = :copied_up_to(RecordId { type_index: 0, number: 0 })
  sweep = @sweep else Sweep { progress: start, newest: database.last_number, erased: @erased }
  match sweep.progress {
    :copied_up_to(last) => {
      (renewed, progress) = try_round(database, last, sweep.newest, backlog)
      @sweep = Sweep { ..sweep, progress }
      @next_round_at = Clock.monotonic() + time_between_rounds
      Committed.publish(renewed)
      :under_way
    }
    :copied_all | :gave_up => {
      // The last round's pages are free by now, and another sweep would do no better.
      @holes.write_off()
      @sweep = none
      :ready
    }
  }
}

// If the runtime stops the round for lack of memory, the connection goes on.
fn try_round(
  database: Database,
  from: RecordId,
  newest: Int,
  backlog: Size,
) -> (Database, Progress) {
  tasks.isolated(() => run_round(copy database, from, newest, backlog)) catch tasks.StopReport(_) {
    (copy database, :gave_up)
  }
}

// Copies some of the records after `from`. Others can read meanwhile.
fn run_round(
  take database: Database,
  from: RecordId,
  newest: Int,
  backlog: Size,
) -> (Database, Progress) {
  end = Clock.monotonic() + max_round_time
  var last = from, size = 0
  while size < max_round_size() and Clock.monotonic() < end and tasks.yield_now() {
    if memory.is_at_stopping_point(backlog) {
      if size < min_round_size() { return (database, :gave_up) }
      break
    }

    last = database.next_up_to(newest, last) else return (database, :copied_all)
    size += database.renew(last)
  }

  (database, :copied_up_to(last))
}
