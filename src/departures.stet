// The members that have left a chain type's chains, and the gap that each one left. Two versions
// of a chain don't show that: a member that's in just the later one may have joined before another
// left, or after.
import ./ids { Direction, RecordId }
import ./sort_index { Rank }
import ./tree { Tree }

// Where a member used to be: between these two, where none stands for an end of the chain. `rank`
// is the one that it had, if the chain is sorted. A commit copies a gap for every session that's at
// it, and can't stop if memory runs out, so anything large in it has to be shared.
pub data Gap { prior: RecordId?, next: RecordId?, rank: Frozen<Rank>? }

pub fn Gap.side(self, direction: Direction) -> RecordId? {
  if direction is :forward { @next } else { @prior }
}

pub data Departure { member: RecordId, gap: Gap }

// Departures are numbered from 0. A member that joins again can leave again. `history` lists them
// in order, and only proofs have it.
pub type Departures {
  by_member: Tree<(RecordId, Int), Gap> = Tree.new(),
  pub readonly count: Size = 0,
  history: ProofOnly<List<Departure>> = proof_only([]),
}
  claim @history.size == @count
  claim every number in 0..@history.size {
    @by_member.at((@history[number].member, number)) == @history[number].gap
  }
  claim every key: (RecordId, Int) {
    @by_member.at(key) is none or @history.get(key.1)?.member == key.0
  }

// Where a step that led to `member` leads after the departures numbered `since..end`. Each time
// that the member it leads to leaves, the one that's then beyond that takes its place.
spec fn replay(
  history: [Departure],
  since: Int,
  end: Int,
  member: RecordId?,
  direction: Direction,
) -> RecordId? {
  claim if member is none { result is none }
  decreases max(end - since, 0)

  if end <= since { return member }
  reached = replay(history, since, end - 1, member, direction)
  if history.get(end - 1) is some(last) and reached == last.member {
    if direction is :forward { last.gap.next } else { last.gap.prior }
  } else {
    reached
  }
}

pub spec fn Departures.stand_in(
  self,
  member: RecordId?,
  since: Int,
  direction: Direction,
) -> RecordId? {
  claim if member is none or since >= @count { result == member }

  replay(@history, since, @history.size, member, direction)
}

pub spec fn Departures.has_left(self, member: RecordId, since: Int) -> Bool {
  any number in max(since, 0)..@history.size { @history[number].member == member }
}

pub fn Departures.new() -> Departures {
  claim result.count == 0

  Departures {}
}

pub fn Departures.add(edit self, member: RecordId, take gap: Gap) {
  claim @count == old @count + 1
  claim every since: Size {
    every other: RecordId {
      since > old @count
        or @has_left(other, since) == (other == member or (old self).has_left(other, since))
    }
  }

  claim every since: Size {
    every other: RecordId? {
      every direction: Direction {
        spec was = (old self).stand_in(other, since, direction)
        since > old @count
          or @stand_in(other, since, direction)
            == if was == member { (old gap).side(direction) } else { was }
      }
    }
  }

  @history = proof_only(@history + [Departure { member, gap }])
  @by_member.put((member, @count), gap)
  @count += 1
}

// The number and the gap of a member's first departure from number `since` on.
pub fn Departures.first_of(self, member: RecordId, since: Size) -> (Int, Gap)? {
  claim (result is not none) == @has_left(member, since)
  claim if result is some((number, gap)) {
    since <= number < @count
      and @history[number].member == member
      and @history[number].gap == gap
      and every earlier in since..number { @history[earlier].member != member }
  }

  found = try @by_member.after((member, since - 1))
  if found.key.0 == member { (found.key.1, found.row) } else { none }
}

// Where earlier calls of `follow` ended, by a departure that they passed and their direction. With
// these, a long run of departures is walked once, however many sessions are inside it.
pub type Shortcuts = Map<(Int, Direction), RecordId?>

// One for every departure could take as much memory as the departures do.
const steps_per_shortcut = 32

pub spec fn Departures.agrees_with(self, shortcuts: Shortcuts) -> Bool {
  every key, end in shortcuts { end == @end_from(key.0, key.1) }
}

// Where a step that led to the member of this departure leads in the end.
spec fn Departures.end_from(self, number: Int, direction: Direction) -> RecordId? {
  replay(@history, number, @history.size, @history.get(number)?.member, direction)
}

// Where a step that would have led to `member` leads, after the departures from number `since` on.
// That's the member itself, or if it has left, the one that was then beyond it, and so on.
pub fn Departures.follow(
  self,
  member: RecordId?,
  since: Size,
  direction: Direction,
  edit shortcuts: Shortcuts,
) -> RecordId? {
  proved require @agrees_with(shortcuts)
  claim result == @stand_in(member, since, direction) and @agrees_with(shortcuts)
  claim terminates

  spec end = @stand_in(member, since, direction)
  var reached = member, from = since, passed = List<Int>(), step_count = 0
  while reached is some(id) and @first_of(id, from) is some((number, gap)) {
    invariant 0 <= step_count <= from and end == @stand_in(reached, from, direction)
    invariant every each in passed { @end_from(each, direction) == end }
    decreases max(@count - from, 0)

    proof others_are_ignored(@history, from, number, reached, direction)
    proof replays_in_two_parts(@history, from, number, @count, reached, direction)
    proof replays_in_two_parts(@history, number, number + 1, @count, reached, direction)
    if shortcuts.get((number, direction)) is some(known) {
      (reached, from) = (known, @count)
      continue
    }

    step_count += 1
    if step_count % steps_per_shortcut == 0 { passed.push(number) }
    (reached, from) = (gap.side(direction), number + 1)
  }

  proof if from <= @count {
    others_are_ignored(@history, from, @count, reached, direction)
  }

  for number in passed { shortcuts[(number, direction)] = reached }
  reached
}

proof fn replays_in_two_parts(
  history: [Departure],
  since: Int,
  middle: Int,
  end: Int,
  member: RecordId?,
  direction: Direction,
) {
  require since <= middle <= end

  spec reached = replay(history, since, middle, member, direction)
  claim replay(history, since, end, member, direction)
    == replay(history, middle, end, reached, direction)
}

proof fn others_are_ignored(
  history: [Departure],
  since: Int,
  end: Int,
  member: RecordId?,
  direction: Direction,
) {
  require 0 <= since <= end <= history.size
  require every number in since..end { member != history[number].member }

  claim replay(history, since, end, member, direction) == member
}
