// Finds a new member's place in a sorted chain, without walking the chain.
import ./ids { RecordId }
import ./schema { SortKey, Sorting }
import ./tree { Tree }

// `tie` puts members with equal keys in the order that they joined.
pub data Rank { owner: RecordId, key: SortKey, tie: Int }
pub Rank is Ordered

pub type SortIndex {
  by_rank: Tree<Rank, RecordId> = Tree.new(),
  ranks: Tree<RecordId, Rank> = Tree.new(),
  added_count: Int = 0,
}

pub fn SortIndex.new() -> SortIndex { SortIndex {} }

pub fn SortIndex.rank_of(self, member: RecordId) -> Rank? { @ranks.get(member) }

// The first member of the same owner that sorts after a rank, which needn't be in use.
pub fn SortIndex.member_after(self, rank: Rank, sorting: Sorting) -> RecordId? {
  found = try if sorting is :ascending { @by_rank.after(rank) } else { @by_rank.before(rank) }
  if found.key.owner == rank.owner { found.row } else { none }
}

// Returns the member that the new one has to follow, or none if it goes first.
pub fn SortIndex.add(
  edit self,
  owner: RecordId,
  member: RecordId,
  take key: SortKey,
  sorting: Sorting,
) -> RecordId? {
  @added_count += 1
  rank = Rank { owner, key, tie: if sorting is :ascending { @added_count } else { -@added_count } }
  neighbor = if sorting is :ascending { @by_rank.before(rank) } else { @by_rank.after(rank) }
  @by_rank.put(rank, member)
  @ranks.put(member, rank)
  if neighbor is some(prior) and prior.key.owner == owner { prior.row } else { none }
}

// Does nothing if the member was never added.
pub fn SortIndex.remove(edit self, member: RecordId) {
  rank = @ranks.get(member) else return
  @by_rank.remove(rank)
  @ranks.remove(member)
}
