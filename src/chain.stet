// One chain type: its definition, and the chains of all its owners.
import ./ids { RecordId, TypeIndex }
import ./links { ChainPosition, Links }
import ./schema { ChainType, Value }
import ./sort_index { SortIndex }

pub type Chain {
  pub readonly definition: Frozen<ChainType>,
  pub readonly owner_type: TypeIndex,
  pub readonly member_type: TypeIndex,
  pub readonly links: Links = Links.new(),
  sort_field: Size?,  // Its position among the member's fields, if the chain is sorted.
  sort_index: SortIndex = SortIndex.new(),
}
  claim every member: RecordId {
    if @links.owner(member) is some(owner) {
      owner.type_index == @owner_type and member.type_index == @member_type
    }
  }
  claim every method { @has_definition_of(old self) }

pub spec fn Chain.owner(self, member: RecordId) -> RecordId? { @links.owner(member) }

pub spec fn Chain.is_mandatory(self) -> Bool { @definition.retention is :mandatory }

pub spec fn Chain.has_definition_of(self, other: Chain) -> Bool {
  identical(@definition, other.definition)
    and @owner_type == other.owner_type
    and @member_type == other.member_type
}

pub fn Chain.new(
  take definition: ChainType,
  owner_type: TypeIndex,
  member_type: TypeIndex,
  sort_field: Size?,
) -> Chain {
  Chain { definition: Frozen.of(definition), owner_type, member_type, sort_field }
}

pub fn Chain.connects_on_store(self, type_index: TypeIndex) -> Bool {
  type_index == @member_type and @definition.insertion is :automatic
}

// Where a record is in this chain type, if it's an owner or a member.
pub fn Chain.position_of(self, id: RecordId) -> ChainPosition? {
  if id.type_index == @owner_type { return ChainPosition { owner: id, place: :at_owner } }
  if id.type_index != @member_type { return none }
  ChainPosition { owner: try @links.owner_of(id), place: :on(id) }
}

pub fn Chain.members_of(self, owner: RecordId) -> List<RecordId> {
  claim every member: RecordId { result.has(member) == (@owner(member) == owner) }

  if owner.type_index == @owner_type { @links.walk(owner, :forward) } else { [] }
}

pub fn Chain.has_members(self, owner: RecordId) -> Bool {
  @links.step(ChainPosition { owner, place: :at_owner }, :forward) is not none
}

// Adds a member to the chain that `position` is in, at the place that the order gives it.
pub fn Chain.join(edit self, position: ChainPosition, member: RecordId, values: [Value]) {
  require position.owner.type_index == @owner_type and member.type_index == @member_type
  claim @owner(member) == position.owner and @links.keeps_others(old @links, member)

  owner = position.owner
  prior = match @definition.order {
    :first => none
    :last => @links.step(ChainPosition { owner, place: :at_owner }, :backward)
    :next => position.place.anchor()
    :prior => @links.step(position, :backward)
    :sorted(sorting, _) => {
      value = values[@sort_field else panic("a sorted chain has a sort field")]
      @sort_index.add(owner, member, value.sort_key(), sorting)
    }
  }

  // allow(slow-guard): its checks are two lookups in a tree.
  @links.insert(owner, prior, member)
}

// Does nothing if it isn't a member.
pub fn Chain.leave(edit self, member: RecordId) {
  claim @owner(member) is none and @links.keeps_others(old @links, member)

  @links.remove(member)
  @sort_index.remove(member)
}

// Takes a member out of its chain, and adds it to the one that `position` is in.
pub fn Chain.rejoin(edit self, position: ChainPosition, member: RecordId, values: [Value]) {
  claim @owner(member) == position.owner and @links.keeps_others(old @links, member)

  earlier = copy @links
  @leave(member)

  // The position may have been on this very member.
  @join(@links.carry(earlier, position), member, values)
}

// Moves a member to its new place, if the field that the chain is sorted by has changed.
pub fn Chain.resort(edit self, id: RecordId, was: [Value], values: [Value]) {
  claim every member: RecordId { @owner(member) == (old self).owner(member) }

  field = @sort_field else return
  owner = @links.owner_of(id) else return
  if values[field] != was[field] {
    @rejoin(ChainPosition { owner, place: :at_owner }, id, values)
  }
}

pub spec fn Chain.has_forgotten(self, before: Chain, erased: Set<RecordId>) -> Bool {
  every member: RecordId {
    spec was = before.owner(member)
    spec is_cut = erased.has(member) or (was is some(owner) and erased.has(owner))
    @owner(member) == if is_cut { none } else { was }
  }
}

// Removes every link that has one of these records at either end.
pub fn Chain.forget(edit self, erased: Set<RecordId>) {
  claim @has_forgotten(old self, erased)

  for id in erased {
    invariant every member: RecordId {
      spec was = (old self).owner(member)
      spec is_done = erased.has(member) and not _rest.has(member)
      spec is_owner_done = was is some(owner) and erased.has(owner) and not _rest.has(owner)
      @owner(member) == if is_done or is_owner_done { none } else { was }
    }

    if id.type_index == @member_type { @leave(id) }
    @release_members_of(id)
  }
}

fn Chain.release_members_of(edit self, owner: RecordId) {
  claim every member: RecordId {
    @owner(member)
      == if (old self).owner(member) == owner { none } else { (old self).owner(member) }
  }

  members = @members_of(owner)
  for done, member in members {
    invariant every other: RecordId {
      @owner(other) == if members[..done].has(other) { none } else { (old self).owner(other) }
    }

    @leave(member)
  }
}
