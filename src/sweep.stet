// Gets back the room of erased records. Memory is counted in pages that each hold blocks of one
// size, so a page that still has one record in it is no use to records of another size. A sweep
// copies every record to new memory, which fills some of those pages and empties the rest.
//
// It goes in rounds, and only as far as it has to. Only the session whose turn it is to write
// may call this module, so nothing changes the database during a round.
import tasks
import ./database { Database }
import ./ids { RecordId }
import ./memory
import ./room
import ./state { Committed }

// A round that came any sooner would put its copies back in the pages that the last one had left.
const time_between_rounds = memory.cache_time + 200ms
const max_round_time = 1s

pub shared port Waste = Ledger { get, set }

pub type Ledger {
  // The database's `erased_footprint`, when it was last looked at.
  erased: Int = 0,
  // About how much of the memory in use is holes that erased records have left.
  size: Int = 0,
  // How much of that may stay: a sixth of the room that the last erasure should have left.
  allowed: Int = 0,
  // How much more than its footprint the database takes when it has no holes.
  slack: Int = 0,
  sweep: Sweep? = none,
  next_round_at: MonotonicTime = MonotonicTime.distant_past(),
}

// `last` is the last record that was copied, or none once they all have been. The others are the
// database's `last_number` and `erased_footprint` at the start.
data Sweep { last: RecordId?, newest: Int, erased: Int }

pub fn new() -> Ledger { Ledger {} }

pub fn Ledger.get(self) -> Ledger { self }

pub fn Ledger.set(edit self, take other: Ledger) { self = other }

// While a sweep is under way, the command has to give up its turn and ask again shortly.
pub type Status = ready | under_way

// Ask before a command that may add to the latest database, or begin a transaction. By the time
// that the server was full it would be too late: new records would be spread among the holes, and a
// transaction's savepoints would keep the old copies. `backlog` is the connection's waiting input.
pub fn make_room(database: Database, backlog: Size) -> Status {
  var ledger = Waste.get()
  if database.erased_footprint > ledger.erased { ledger.note_erasures(database) }
  ledger.measure(memory.in_use() - database.footprint())
  is_due = ledger.size > ledger.allowed and not memory.is_crowded_by(backlog)
  status: Status = if is_due { ledger.advance(database, backlog) } else { :ready }
  Waste.set(ledger)
  status
}

fn Ledger.note_erasures(edit self, database: Database) {
  (left, freed) = (database.footprint(), database.erased_footprint - @erased)
  @erased = database.erased_footprint
  @size += freed
  @allowed = max(memory.holes_left_by_sweep(), (room.capacity() - left) / 6)
  @slack = Int(i128(@slack) * i128(left) / i128(left + freed))

  // The new holes may be in what it has passed, so with many of them it has to start again.
  if @sweep is some(sweep) and @erased - sweep.erased > memory.holes_left_by_sweep() {
    @sweep = none
  }
}

// Holes go when their whole page is free, or when new records fill them. `excess` is how much more
// memory is in use than the footprint.
fn Ledger.measure(edit self, excess: Int) {
  @size = min(@size, max(0, excess - @slack + memory.noise))
  if @size <= 2 * memory.noise {
    @slack = @slack.clamp(excess - @size - memory.noise, excess - @size + memory.noise)
  }
}

fn Ledger.advance(edit self, database: Database, backlog: Size) -> Status {
  // If nobody has been waiting for a round, more may have been freed just now.
  now = Clock.monotonic()
  if now > @next_round_at + time_between_rounds { @next_round_at = now + time_between_rounds }
  if now < @next_round_at { return :under_way }

  start = RecordId { type_index: 0, number: 0 }
  sweep = @sweep else Sweep { last: start, newest: database.last_number, erased: @erased }
  last = sweep.last else {
    self = Ledger { ..self, size: 0, sweep: none }
    return :ready
  }

  // If there's no memory even for this, the sweep ends.
  (renewed, reached) = tasks.isolated(
    () => run_round(copy database, last, sweep.newest, backlog)
  ) catch tasks.StopReport(_) {
    (copy database, none)
  }

  @sweep = Sweep { ..sweep, last: reached }
  @next_round_at = Clock.monotonic() + time_between_rounds
  Committed.publish(renewed)
  :under_way
}

// Also returns the last record that it copied, or none if the sweep is over. Others can read
// meanwhile.
fn run_round(
  take database: Database,
  from: RecordId,
  newest: Int,
  backlog: Size,
) -> (Database, RecordId?) {
  end = Clock.monotonic() + max_round_time
  var last = from, size = 0
  while size < memory.limit() / 16 and Clock.monotonic() < end and tasks.yield_now() {
    // With so little room, the rest would take too many rounds.
    if memory.is_at_stopping_point(backlog) {
      return (database, if size < memory.holes_left_by_sweep() / 2 { none } else { some(last) })
    }

    last = database.next_up_to(newest, last) else return (database, none)
    size += database.renew(last)
  }

  (database, last)
}
