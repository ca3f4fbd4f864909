// Where a step and an erase have to lead, and the proof that an erase does. None of this runs.
part of chain

// Whether a step from this position should lead to `found`.
pub spec fn Chain.is_step(
  self,
  from: ChainPosition,
  direction: Direction,
  found: RecordId?,
) -> Bool {
  spec list = @links.members(from.owner)
  match (from.place, direction) {
    (:at_owner, :forward) => found == list.first()
    (:at_owner, :backward) => found == list.last()
    (:on(member), _) => every at in 0..list.size {
      if list[at] == member {
        found == list.get(if direction is :forward { at + 1 } else { at - 1 })
      }
    }
    (:gap(gap), :backward) => found == gap.prior
    (:gap(gap), :forward) => if gap.next is not none {
      found == gap.next
    } else {
      @is_first_past(list, gap, found)
    }
  }
}

// Whether `found` is the first of `list` that's past the gap, or is none if there's none.
spec fn Chain.is_first_past(self, list: [RecordId], gap: Gap, found: RecordId?) -> Bool {
  (if found is some(member) { list.has(member) }) and every at in 0..list.size {
    (if list[at] == found { @is_past(list, at, gap) })
      and if @is_past(list, at, gap) {
        found is not none and every later in at + 1..list.size { list[later] != found }
      }
  }
}

// Whether a member is past a gap that nothing followed. **The member before the gap never is,** and
// nor is an earlier one, so a walk doesn't meet them again.
spec fn Chain.is_past(self, list: [RecordId], at: Int, gap: Gap) -> Bool {
  member = list.get(at) else return false
  (every later in at..list.size { list.get(later) != gap.prior }) and match @definition.order {
    :first => false
    :sorted(_, _) => gap.rank is some(rank) and @sort_index.is_after(member, rank)
    :last | :next | :prior => true
  }
}

// The first of `list` that's still a member, looking from `at` on in this direction.
pub spec fn Chain.nearest(self, list: [RecordId], at: Int, direction: Direction) -> RecordId? {
  decreases max(if direction is :forward { list.size - at } else { at + 1 }, 0)

  member = try list.get(at)
  if @owner(member) is not none { return member }
  @nearest(list, if direction is :forward { at + 1 } else { at - 1 }, direction)
}

// Whether `now` is where a position should be, if members have only left since `before`.
pub spec fn Chain.keeps_place(self, before: Chain, was: ChainPosition, now: ChainPosition) -> Bool {
  spec list = before.links.members(was.owner)
  now.owner == was.owner and match was.place {
    :at_owner => now == was
    :on(member) => every at in 0..list.size {
      if list[at] == member {
        if @owner(member) is not none {
          now == was
        } else {
          now.place is :gap(gap)
            and gap.prior == @nearest(list, at - 1, :backward)
            and gap.next == @nearest(list, at + 1, :forward)
        }
      }
    }
    :gap(narrow) => now.place is :gap(gap) and every direction: Direction {
      (if narrow.side(direction) is none { gap.side(direction) is none })
        and every at in 0..list.size {
          if list[at] == narrow.side(direction) {
            gap.side(direction) == @nearest(list, at, direction)
          }
        }
    }
  }
}

// Whether the departures since `before` lead from each of an owner's members to the nearest that's
// left.
pub spec fn Chain.has_gaps_of(self, before: Chain, owner: RecordId) -> Bool {
  every at in 0..before.links.members(owner).size {
    every direction: Direction { @has_gap_at(before, owner, at, direction) }
  }
}

spec fn Chain.has_gap_at(
  self,
  before: Chain,
  owner: RecordId,
  at: Int,
  direction: Direction,
) -> Bool {
  spec list = before.links.members(owner)
  spec since = before.departures.count
  list.get(at) is some(member)
    and @departures.has_left(member, since) == (@owner(member) is none)
    and @departures.stand_in(member, since, direction) == @nearest(list, at, direction)
}

// The same thing a link at a time, which is the form that each departure preserves.
spec fn Chain.accounts_for(self, start: Chain) -> Bool {
  spec since = start.departures.count
  since <= @departures.count and every member: RecordId {
    every direction: Direction {
      spec here = @departures.stand_in(member, since, direction)
      spec beyond = @departures.stand_in(start.links.beside(member, direction), since, direction)
      if @owner(member) is not none {
        not @departures.has_left(member, since)
          and here == member
          and @links.beside(member, direction) == beyond
      } else {
        start.owner(member) is none or (@departures.has_left(member, since) and here == beyond)
      }
    }
  }
}

proof fn gaps_are_accounted_for(
  before: Chain,
  after: Chain,
  owner: RecordId,
  at: Int,
  direction: Direction,
) {
  spec list = before.links.members(owner)

  require after.accounts_for(before) and 0 <= at < list.size

  claim after.has_gap_at(before, owner, at, direction)

  decreases if direction is :forward { list.size - at } else { at + 1 }

  links.neighbors_are_listed(before.links, owner, at)
  spec further = if direction is :forward { at + 1 } else { at - 1 }
  if 0 <= further < list.size {
    gaps_are_accounted_for(before, after, owner, further, direction)
  }
}
