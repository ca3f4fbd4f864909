// Finds a place in a sorted chain, for a new member or for a search, without walking the chain.
import ./footprint
import ./ids { RecordId }
import ./schema { Duplicates }
import ./sort_key { SortKey }
import ./tree { Tree }

// `tie` puts members with equal keys in the order that they joined, or in the reverse of that.
pub data Rank { owner: RecordId, key: SortKey, tie: Int }
pub Rank is Ordered

pub type SortIndex {
  by_rank: Tree<Rank, RecordId> = Tree.new(),
  ranks: Tree<RecordId, Rank> = Tree.new(),
  added_count: Size = 0,
  pub readonly footprint: Int = 0,
}
  // Each tree is the other's inverse.
  claim every member: RecordId {
    if @ranks.at(member) is some(rank) {
      @by_rank.at(rank) == member and -@added_count <= rank.tie <= @added_count
    }
  }
  claim every rank: Rank {
    if @by_rank.at(rank) is some(member) { @ranks.at(member) == rank }
  }

pub spec fn SortIndex.rank(self, member: RecordId) -> Rank? { @ranks.at(member) }

// Whether both members are here, and `a` has to come first.
pub spec fn SortIndex.precedes(self, a: RecordId, b: RecordId) -> Bool {
  @rank(a) is some(first) and @rank(b) is some(second) and first < second
}

// Whether the member is here, and has to come after one with this rank.
pub spec fn SortIndex.is_after(self, member: RecordId, rank: Rank) -> Bool {
  @rank(member) is some(own) and rank < own
}

pub spec fn SortIndex.has_in_order(self, list: [RecordId]) -> Bool {
  every j in 0..list.size {
    every i in 0..j { @precedes(list[i], list[j]) }
  }
}

pub spec fn SortIndex.keeps_others(self, before: SortIndex, member: RecordId) -> Bool {
  every other: RecordId { other == member or @rank(other) == before.rank(other) }
}

pub fn SortIndex.new() -> SortIndex {
  claim every member: RecordId { result.rank(member) is none }

  SortIndex {}
}

pub fn SortIndex.rank_of(self, member: RecordId) -> Rank? { @ranks.get(member) }

pub fn SortIndex.sorts_after(self, member: RecordId, rank: Rank) -> Bool {
  claim result == @is_after(member, rank)

  own = @ranks.get(member) else return false
  rank < own
}

// The first member of the same owner that sorts after a rank, which needn't be in use.
pub fn SortIndex.member_after(self, rank: Rank) -> RecordId? {
  claim if result is some(first) { @rank(first)?.owner == rank.owner and @is_after(first, rank) }

  claim every other: RecordId {
    if @rank(other)?.owner == rank.owner and @is_after(other, rank) {
      result is some(first) and not @precedes(other, first)
    }
  }

  found = try @by_rank.after(rank)
  if found.key.owner == rank.owner { found.row } else { none }
}

// The first of an owner's members whose key isn't less than this one.
pub fn SortIndex.first_from(self, owner: RecordId, key: SortKey) -> RecordId? {
  claim if result is some(first) {
    @rank(first) is some(rank) and rank.owner == owner and key <= rank.key
  }

  claim every other: RecordId {
    if @rank(other) is some(rank) and rank.owner == owner and key <= rank.key {
      result is some(first) and not @precedes(other, first)
    }
  }

  @member_after(Rank { owner, key, tie: Int.min_value() })
}

// The last of an owner's members whose key is less than this one.
pub fn SortIndex.last_below(self, owner: RecordId, key: SortKey) -> RecordId? {
  claim if result is some(last) {
    @rank(last) is some(rank) and rank.owner == owner and rank.key < key
  }

  claim every other: RecordId {
    if @rank(other) is some(rank) and rank.owner == owner and rank.key < key {
      result is some(last) and not @precedes(last, other)
    }
  }

  found = try @by_rank.before(Rank { owner, key, tie: Int.min_value() })
  if found.key.owner == owner { found.row } else { none }
}

// Returns the member that the new one has to follow, or none if it goes first.
pub fn SortIndex.add(
  edit self,
  owner: RecordId,
  member: RecordId,
  take key: SortKey,
  duplicates: Duplicates,
) -> RecordId? {
  proved require @rank(member) is none
  claim @rank(member) is some(rank) and rank.owner == owner and rank.key == old key
  claim @keeps_others(old self, member)
  claim if result is some(prior) { @rank(prior)?.owner == owner and @precedes(prior, member) }

  claim every other: RecordId {
    if other != member and other != result and @rank(other)?.owner == owner {
      @precedes(member, other) or (result is some(prior) and @precedes(other, prior))
    }
  }

  @added_count += 1
  @footprint += footprint.rank(key.value.size)
  rank = Rank { owner, key, tie: if duplicates is :first { -@added_count } else { @added_count } }
  neighbor = @by_rank.before(rank)
  @by_rank.put(rank, member)
  @ranks.put(member, rank)
  if neighbor is some(prior) and prior.key.owner == owner { prior.row } else { none }
}

// Does nothing if the member was never added.
pub fn SortIndex.remove(edit self, member: RecordId) {
  claim @rank(member) is none and @keeps_others(old self, member)

  rank = @ranks.get(member) else return
  @footprint -= footprint.rank(rank.key.value.size)
  @by_rank.remove(rank)
  @ranks.remove(member)
}

// Copies a member's rank to new memory, and returns its footprint.
pub fn SortIndex.renew(edit self, member: RecordId) -> Int {
  claim every other: RecordId { @rank(other) == (old self).rank(other) }

  was = @ranks.get(member) else return 0
  rank = Rank { ..was, key: Frozen.of(was.key.value) }
  @by_rank.put(rank, member)
  @ranks.put(member, rank)
  footprint.rank(rank.key.value.size)
}

// ## Lemmas

pub proof fn order_survives_others(
  before: SortIndex,
  after: SortIndex,
  member: RecordId,
  list: [RecordId],
) {
  require before.has_in_order(list) and after.keeps_others(before, member) and not list.has(member)
  claim after.has_in_order(list)
}

pub proof fn order_survives_removal(
  before: SortIndex,
  after: SortIndex,
  member: RecordId,
  list: [RecordId],
) {
  require before.has_in_order(list) and after.keeps_others(before, member)

  spec rest = if list.find(member) is some(at) { list.without(at) } else { list }
  claim after.has_in_order(rest)

  prove not rest.has(member)
}

pub proof fn order_survives_adding(
  index: SortIndex,
  member: RecordId,
  prior: RecordId?,
  list: [RecordId],
) {
  require index.has_in_order(list)
  require if prior is some(id) { list.has(id) and index.precedes(id, member) }
  require every other in list {
    other == prior
      or index.precedes(member, other)
      or (prior is some(id) and index.precedes(other, id))
  }

  spec at = if prior is some(id) { (list.find(id) else 0) + 1 } else { 0 }
  claim index.has_in_order(list[..at] + [member] + list[at..])
}
