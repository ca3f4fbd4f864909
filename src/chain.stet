// One chain type: its definition, and the chains of all its owners.
part chain_gaps

import ./departures { Departures, Gap, Shortcuts }
import ./ids { Direction, RecordId, TypeIndex }
import ./links { ChainPosition, Links, Place }
import ./refusal { Refusal }
import ./schema { ChainType, Value }
import ./sort_index { SortIndex }
import ./sort_key { KeyField, SortKey, are_equal_in, key_bytes }

pub type Chain {
  pub readonly definition: Frozen<ChainType>,
  pub readonly owner_type: TypeIndex,
  pub readonly member_type: TypeIndex,
  pub readonly links: Links = Links.new(),
  pub readonly departures: Departures = Departures.new(),
  // There are none unless the chain is sorted.
  pub readonly sort_fields: Frozen<List<KeyField>>,
  sort_index: SortIndex = SortIndex.new(),
}
  claim every member: RecordId {
    if @links.owner(member) is some(owner) {
      owner.type_index == @owner_type and member.type_index == @member_type
    }
  }
  claim every method { @has_definition_of(old self) }
  // The sort index has just the members of a sorted chain type, in the order that they're linked.
  claim every member: RecordId {
    @sort_index.rank(member)?.owner == if @is_sorted() { @links.owner(member) } else { none }
  }
  claim if @is_sorted() {
    every owner: RecordId { @sort_index.has_in_order(@links.members(owner)) }
  }
  // **Where duplicates aren't allowed, no two members of one owner are filed under the same key.**
  claim if @refuses_duplicates() {
    every a: RecordId {
      every b: RecordId {
        if a != b and @owner(a) is not none and @owner(a) == @owner(b) { @key(a) != @key(b) }
      }
    }
  }

pub spec fn Chain.is_sorted(self) -> Bool { @definition.order is :sorted(_, _) }

// What a member is filed under, if the chain type is sorted.
pub spec fn Chain.key(self, member: RecordId) -> List<u8>? { @sort_index.rank(member)?.key.value }

// What a member with these values should be filed under.
pub spec fn Chain.key_for(self, values: [Value]) -> List<u8>? {
  if @is_sorted() { key_bytes(@sort_fields.value, values) } else { none }
}

pub spec fn Chain.keeps_other_keys(self, before: Chain, member: RecordId) -> Bool {
  every other: RecordId { other == member or @key(other) == before.key(other) }
}

pub spec fn Chain.keeps_keys_of_members(self, before: Chain) -> Bool {
  every member: RecordId { @owner(member) is none or @key(member) == before.key(member) }
}

pub spec fn Chain.owner(self, member: RecordId) -> RecordId? { @links.owner(member) }

pub spec fn Chain.is_mandatory(self) -> Bool { @definition.retention is :mandatory }

pub spec fn Chain.has_definition_of(self, other: Chain) -> Bool {
  identical(@definition, other.definition)
    and @owner_type == other.owner_type
    and @member_type == other.member_type
    and @sort_fields == other.sort_fields
}

pub fn Chain.new(
  take definition: ChainType,
  owner_type: TypeIndex,
  member_type: TypeIndex,
  take fields: List<KeyField>,
) -> Chain {
  Chain {
    definition: Frozen.of(definition),
    owner_type,
    member_type,
    sort_fields: Frozen.of(fields),
  }
}

pub fn Chain.connects_on_store(self, type_index: TypeIndex) -> Bool {
  type_index == @member_type and @definition.insertion is :automatic
}

pub fn Chain.refuses_duplicates(self) -> Bool { @definition.order is :sorted(_, :not_allowed) }

pub fn Chain.footprint(self) -> Int { @links.footprint + @sort_index.footprint }

// Where a record is in this chain type, if it's an owner or a member.
pub fn Chain.position_of(self, id: RecordId) -> ChainPosition? {
  if id.type_index == @owner_type { return ChainPosition { owner: id, place: :at_owner } }
  if id.type_index != @member_type { return none }
  ChainPosition { owner: try @links.owner_of(id), place: :on(id) }
}

pub fn Chain.members_of(self, owner: RecordId) -> List<RecordId> {
  claim every member: RecordId { result.has(member) == (@owner(member) == owner) }

  if owner.type_index == @owner_type { @links.walk(owner, :forward) } else { [] }
}

pub fn Chain.has_members(self, owner: RecordId) -> Bool {
  @links.step(ChainPosition { owner, place: :at_owner }, :forward) is not none
}

// Whether any record of this type owns a mandatory member here.
pub fn Chain.needs_owners_of(self, type_index: TypeIndex) -> Bool {
  type_index == @owner_type and @definition.retention is :mandatory and not @links.is_empty()
}

pub proof fn keys_are_in_order(chain: Chain, owner: RecordId, i: Size, j: Size) {
  spec list = chain.links.members(owner)

  require i < j < list.size

  claim if chain.is_sorted() {
    chain.key(list[i]) is some(first) and chain.key(list[j]) is some(second) and first <= second
  }
}

// ## Keeping one's place

// Whether all that a position names is in its owner's chain.
fn Chain.has_position(self, position: ChainPosition) -> Bool {
  owner = position.owner
  match position.place {
    :at_owner => true
    :on(member) => @links.owner_of(member) == owner
    :gap(gap) => @is_end_or_member(gap.prior, owner)
      and @is_end_or_member(gap.next, owner)
      and (gap.rank is none or gap.rank?.owner == owner)
  }
}

fn Chain.is_end_or_member(self, side: RecordId?, owner: RecordId) -> Bool {
  @links.owner_of(side else return true) == owner
}

// The member that's one step from a position, or none at the end of the chain.
pub fn Chain.step(self, from: ChainPosition, direction: Direction) -> RecordId? {
  require @has_position(from)
  claim @is_step(from, direction, result)

  // A walk never strays into another owner's chain, or onto a record that's in none.
  claim if result is some(member) { @owner(member) == from.owner }

  if from.place is :gap(gap) and gap.next is none and direction is :forward {
    return @newcomer_past(from.owner, gap)
  }

  @links.step(from, direction)
}

// Nothing followed this gap, but a member may have joined past it since, as in a queue.
fn Chain.newcomer_past(self, owner: RecordId, gap: Gap) -> RecordId? {
  proved require @has_position(ChainPosition { owner, place: :gap(gap) })
  spec list = @links.members(owner)
  claim @is_first_past(list, gap, result)

  prove every at in 0..list.size { @owner(list[at]) == owner } by {
    links.neighbors_are_listed(@links, owner, at)
  }

  prove every j in 0..list.size {
    every i in 0..j { list[i] != list[j] }
  }

  prove if @is_sorted() { @sort_index.has_in_order(list) }
  prove if gap.prior is some(prior) and @owner(prior) == owner { list.has(prior) }

  if @definition.order is :first { return none }
  if @definition.order is :sorted(_, _) {
    rank = try gap.rank

    // The member before the gap can be given a later rank without moving.
    is_outranked = gap.prior is some(prior) and @sort_index.sorts_after(prior, rank)
    if not is_outranked { return @sort_index.member_after(rank) }
  }

  place: Place = if gap.prior is some(prior) { :on(prior) } else { :at_owner }
  @links.step(ChainPosition { owner, place }, :forward)
}

pub spec fn Chain.has_reached(self, member: RecordId, bound: [u8], direction: Direction) -> Bool {
  @key(member) is some(key) and key.less(bound) == (direction is :backward)
}

// Whether `found` is `start` or a later member that has reached the bound, and none between has.
pub spec fn Chain.is_skip(
  self,
  owner: RecordId,
  start: RecordId,
  bound: [u8],
  direction: Direction,
  found: RecordId?,
) -> Bool {
  spec list = @links.members(owner)
  (if found is some(member) {
    @owner(member) == owner and @has_reached(member, bound, direction)
  })
    and every from in 0..list.size {
      every at in 0..list.size {
        spec is_onward = if direction is :forward { from <= at } else { at <= from }
        if list[from] == start {
          (if list[at] == found { is_onward })
            and if is_onward and @has_reached(list[at], bound, direction) {
              found is not none and every other in 0..list.size {
                if list[other] == found {
                  if direction is :forward { other <= at } else { at <= other }
                }
              }
            }
        }
      }
    }
}

// The first member that has reached the bound, going from `start` in this direction. The chain has
// to be sorted.
pub fn Chain.skip_to(self, start: RecordId, bound: SortKey, direction: Direction) -> RecordId? {
  claim if @owner(start) is some(owner) { @is_skip(owner, start, bound.value, direction, result) }

  rank = @sort_index.rank_of(start) else panic("a sorted chain's members have ranks")
  spec list = @links.members(rank.owner)
  prove every at in 0..list.size { @owner(list[at]) == rank.owner } by {
    links.neighbors_are_listed(@links, rank.owner, at)
  }

  prove @sort_index.has_in_order(list)

  match direction {
    :forward => if bound <= rank.key { start } else { @sort_index.first_from(rank.owner, bound) }
    :backward => if rank.key < bound { start } else { @sort_index.last_below(rank.owner, bound) }
  }
}

// Brings a position up to date with the departures from number `since` on. If its member has left,
// it becomes that member's gap, which widens as the members beside it leave.
pub fn Chain.carry(self, from: ChainPosition, since: Size) -> ChainPosition {
  var shortcuts = Shortcuts()
  @carry_with(from, since, edit shortcuts)
}

// The same, for one of many positions.
pub fn Chain.carry_with(
  self,
  from: ChainPosition,
  since: Size,
  edit shortcuts: Shortcuts,
) -> ChainPosition {
  proved require @departures.agrees_with(shortcuts)
  claim result.owner == from.owner and @departures.agrees_with(shortcuts)
  claim every before: Chain {
    if since == before.departures.count and @has_gaps_of(before, from.owner) {
      @keeps_place(before, from, result)
    }
  }

  gap = match from.place {
    :at_owner => return from
    :on(member) => {
      (_, left) = @departures.first_of(member, since) else return from
      Gap { prior: member, next: member, rank: left.rank }
    }
    :gap(gap) => gap
  }

  prior = @departures.follow(gap.prior, since, :backward, edit shortcuts)
  next = @departures.follow(gap.next, since, :forward, edit shortcuts)
  ChainPosition { ..from, place: :gap(Gap { ..gap, prior, next }) }
}

pub fn Chain.forget_departures(edit self) {
  claim identical(self, Chain { ..old self, departures: @departures }) and @departures.count == 0

  @departures = Departures.new()
}

// Copies what this has of a record to new memory, and returns its footprint.
pub fn Chain.renew(edit self, id: RecordId) -> Int {
  claim @has_same_members_keys_and_gaps(old self)

  if id.type_index != @owner_type and id.type_index != @member_type { return 0 }
  links_size = @links.renew(id)
  links_size + @sort_index.renew(id)
}

// Whether the two have the same members in the same places, under the same sort keys, and the same
// departures.
pub spec fn Chain.has_same_members_keys_and_gaps(self, other: Chain) -> Bool {
  @has_definition_of(other)
    and @links.has_same_members(other.links)
    and identical(@departures, other.departures)
    and every id: RecordId { @sort_index.rank(id) == other.sort_index.rank(id) }
}

// ## Joining and leaving

// Whether a member with these values would be a duplicate that isn't allowed, under this owner.
pub spec fn Chain.clashes(self, owner: RecordId, member: RecordId, values: [Value]) -> Bool {
  @refuses_duplicates() and any other: RecordId {
    other != member and @owner(other) == owner and @key(other) == @key_for(values)
  }
}

pub fn Chain.check_duplicate(self, owner: RecordId, member: RecordId, values: [Value]) {
  claim fails == @clashes(owner, member, values)

  if not @refuses_duplicates() { return }
  key = sort_key.of(@sort_fields.value, values)
  other = @sort_index.first_from(owner, key) else return
  if other != member and @sort_index.rank_of(other)?.key == key { fail Refusal.same_sort_key }
}

// Adds a member to the chain that `position` is in, at the place that the order gives it.
pub fn Chain.join(edit self, position: ChainPosition, member: RecordId, values: [Value]) {
  require position.owner.type_index == @owner_type and member.type_index == @member_type
  proved require @owner(member) is none and not @clashes(position.owner, member, values)
  claim @owner(member) == position.owner and @links.keeps_others(old @links, member)
  claim @key(member) == @key_for(values) and @keeps_other_keys(old self, member)

  owner = position.owner
  prior = match @definition.order {
    :first => none
    :last => @links.step(ChainPosition { owner, place: :at_owner }, :backward)
    :next => position.place.anchor()
    :prior => @links.step(position, :backward)
    :sorted(_, duplicates) =>
      @sort_index.add(owner, member, sort_key.of(@sort_fields.value, values), duplicates)
  }

  // allow(slow-guard): its checks are two lookups in a tree.
  @links.insert(owner, prior, member)
  prove every other: RecordId {
    if @is_sorted() { @sort_index.has_in_order(@links.members(other)) }
  } by {
    if @is_sorted() {
      spec list = (old @links).members(other)
      sort_index.order_survives_others(old @sort_index, @sort_index, member, list)
      if other == owner {
        sort_index.order_survives_adding(@sort_index, member, prior, list)
      }
    }
  }
}

// Does nothing if it isn't a member.
pub fn Chain.leave(edit self, member: RecordId) {
  claim @owner(member) is none and @links.keeps_others(old @links, member)
  claim @keeps_other_keys(old self, member)
  claim every start: Chain {
    if (old self).accounts_for(start) { @accounts_for(start) }
  }

  if @links.owner_of(member) is none { return }
  (prior, next) = @links.neighbors(member)
  rank = @sort_index.rank_of(member).map(own => Frozen.of(own))
  @departures.add(member, Gap { prior, next, rank })
  @unlink(member)
}

// By itself, this is only for a chain that's going away, since it leaves no gap.
fn Chain.unlink(edit self, member: RecordId) {
  claim @owner(member) is none and @links.keeps_others(old @links, member)
  claim @keeps_other_keys(old self, member)
  claim @links.has_closed_over(old @links, member) and identical(@departures, old @departures)
  claim every owner: RecordId {
    (old self).owner(member) == owner or @links.members(owner) == (old @links).members(owner)
  }

  @links.remove(member)
  @sort_index.remove(member)
  prove every owner: RecordId {
    if @is_sorted() { @sort_index.has_in_order(@links.members(owner)) }
  } by {
    if @is_sorted() {
      sort_index.order_survives_removal(
        old @sort_index,
        @sort_index,
        member,
        (old @links).members(owner),
      )
    }
  }
}

// Takes a member out of its chain, and adds it to the one that `position` is in.
pub fn Chain.rejoin(edit self, position: ChainPosition, member: RecordId, values: [Value]) {
  proved require not @clashes(position.owner, member, values)
  claim @owner(member) == position.owner and @links.keeps_others(old @links, member)
  claim @key(member) == @key_for(values) and @keeps_other_keys(old self, member)

  earlier = copy @departures
  was = (@links.owner_of(member), @links.neighbors(member))
  @leave(member)

  // The position may have been on this very member.
  @join(@carry(position, earlier.count), member, values)

  // If it's back where it was, a step that led to it still has to.
  if (@links.owner_of(member), @links.neighbors(member)) == was { @departures = earlier }
}

pub spec fn Chain.allows_resort(self, id: RecordId, was: [Value], values: [Value]) -> Bool {
  owner = @owner(id) else return true
  are_equal_in(@sort_fields.value, was, values) or not @clashes(owner, id, values)
}

// Moves a member to its new place, if its sort key has changed.
pub fn Chain.resort(edit self, id: RecordId, was: [Value], values: [Value]) {
  proved require @allows_resort(id, was, values)
  claim every member: RecordId { @owner(member) == (old self).owner(member) }
  claim @keeps_other_keys(old self, id)
  claim if @owner(id) is not none and (old self).key(id) == @key_for(was) {
    @key(id) == @key_for(values)
  }

  if @definition.order is not :sorted(_, _) { return }
  owner = @links.owner_of(id) else return
  if sort_key.differs(@sort_fields.value, was, values) {
    @rejoin(ChainPosition { owner, place: :at_owner }, id, values)
  }
}

pub spec fn Chain.has_forgotten(self, before: Chain, erased: Set<RecordId>) -> Bool {
  every member: RecordId {
    spec was = before.owner(member)
    spec is_cut = erased.has(member) or (was is some(owner) and erased.has(owner))
    @owner(member) == if is_cut { none } else { was }
  }
}

// Whether each owner that's left has the same members in the same order, if no member was erased.
pub spec fn Chain.keeps_members_of_spared_owners(
  self,
  before: Chain,
  erased: Set<RecordId>,
) -> Bool {
  (any id in erased { id.type_index == before.member_type }) or every owner: RecordId {
    erased.has(owner) or @links.members(owner) == before.links.members(owner)
  }
}

// Removes every link that has one of these records at either end.
pub fn Chain.forget(edit self, erased: Set<RecordId>) {
  claim @has_forgotten(old self, erased) and @keeps_keys_of_members(old self)
  claim every owner: RecordId { erased.has(owner) or @has_gaps_of(old self, owner) }
  claim @keeps_members_of_spared_owners(old self, erased)

  for id in erased {
    invariant every member: RecordId {
      spec was = (old self).owner(member)
      spec is_done = was is some(owner) and erased.has(owner) and not _rest.has(owner)
      @owner(member) == if is_done { none } else { was }
    }

    invariant identical(@departures, old @departures)
    invariant every owner: RecordId {
      erased.has(owner) or @links.members(owner) == (old @links).members(owner)
    }

    invariant @keeps_keys_of_members(old self)

    @release_members_of(id)
  }

  // Only the chains that are left need gaps.
  @leave_all(erased)
}

fn Chain.leave_all(edit self, erased: Set<RecordId>) {
  claim every member: RecordId {
    @owner(member) == if erased.has(member) { none } else { (old self).owner(member) }
  }

  claim every owner: RecordId { @has_gaps_of(old self, owner) }
  claim @keeps_keys_of_members(old self)
  spec takes_members = any id in erased { id.type_index == (old self).member_type }
  claim takes_members or identical(@links, old @links)

  for id in erased {
    // Each departure keeps this, and the gaps follow from it.
    invariant @accounts_for(old self) and @keeps_keys_of_members(old self)

    if id.type_index == @member_type { @leave(id) }
  }

  prove every owner: RecordId {
    every at in 0..(old @links).members(owner).size {
      every direction: Direction { @has_gap_at(old self, owner, at, direction) }
    }
  } by {
    gaps_are_accounted_for(old self, self, owner, at, direction)
  }
}

fn Chain.release_members_of(edit self, owner: RecordId) {
  claim every member: RecordId {
    @owner(member)
      == if (old self).owner(member) == owner { none } else { (old self).owner(member) }
  }

  claim identical(@departures, old @departures) and @keeps_keys_of_members(old self)
  claim every other: RecordId {
    other == owner or @links.members(other) == (old @links).members(other)
  }

  members = @members_of(owner)
  for done, member in members {
    invariant every other: RecordId {
      other == owner or @links.members(other) == (old @links).members(other)
    }

    invariant every other: RecordId {
      @owner(other) == if members[..done].has(other) { none } else { (old self).owner(other) }
    }

    @unlink(member)
  }
}
