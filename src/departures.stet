// The members that have left a chain type's chains, and the gap that each one left. Two versions
// of a chain don't show that: a member that's in just the later one may have joined before another
// left, or after.
import ./ids { Direction, RecordId }
import ./sort_index { Rank }
import ./tree { Tree }

// Where a member used to be: between these two, where none stands for an end of the chain. `rank`
// is the one that it had, if the chain is sorted.
pub data Gap { prior: RecordId?, next: RecordId?, rank: Rank? }

pub fn Gap.side(self, direction: Direction) -> RecordId? {
  if direction is :forward { @next } else { @prior }
}

// Departures are numbered from 0. A member that joins again can leave again.
pub type Departures {
  by_member: Tree<(RecordId, Int), Gap> = Tree.new(),
  pub readonly count: Size = 0,
}
  claim every key: (RecordId, Int) { @by_member.at(key) is none or 0 <= key.1 < @count }

pub fn Departures.new() -> Departures { Departures {} }

pub fn Departures.add(edit self, member: RecordId, take gap: Gap) {
  @by_member.put((member, @count), gap)
  @count += 1
}

// The number and the gap of a member's first departure from number `since` on.
pub fn Departures.first_of(self, member: RecordId, since: Size) -> (Int, Gap)? {
  found = try @by_member.after((member, since - 1))
  if found.key.0 == member { (found.key.1, found.row) } else { none }
}

// Where a step that would have led to `member` leads, after the departures from number `since` on.
// That's the member itself, or if it has left, the one that was then beyond it, and so on.
pub fn Departures.follow(self, member: RecordId?, since: Size, direction: Direction) -> RecordId? {
  var reached = member, from = since
  while reached is some(id) and @first_of(id, from) is some((number, gap)) {
    reached = gap.side(direction)
    from = number + 1
  }

  reached
}
