// The pointers of one chain type. Each owner has a doubly linked list of members.
import ./departures { Gap }
import ./footprint
import ./ids { Direction, RecordId }
import ./tree { Tree }

// A place in one owner's chain.
pub type Place = at_owner | on(member: RecordId) | gap(Gap)

pub data ChainPosition { owner: RecordId, place: Place }

// The member that a place is on or just after, or none if it's at the owner or the front.
pub fn Place.anchor(self) -> RecordId? {
  match self {
    :at_owner => none
    :on(member) => member
    :gap(gap) => gap.prior
  }
}

// The bound is the most that a list can hold, which would take decades of joining to reach.
type JoinCount = Int where 0 <= it <= 1 << 48

data Link { owner: RecordId, prior: RecordId?, next: RecordId? }
data Ends { first: RecordId?, last: RecordId? }

// `order` lists each owner's members. Only proofs have it, and the claims tie the pointers to it.
pub type Links {
  by_member: Tree<RecordId, Link> = Tree.new(),
  by_owner: Tree<RecordId, Ends> = Tree.new(),
  join_count: JoinCount = 0,
  pub readonly footprint: Int = 0,
  order: ProofOnly<SpecMap<RecordId, List<RecordId>>> = proof_only(SpecMap()),
}
  // An owner points to its first and last members.
  claim every owner: RecordId {
    spec list = listed(@order, owner)
    @by_owner.at(owner)?.first == list.first() and @by_owner.at(owner)?.last == list.last()
  }
  // A member points to its owner and to its neighbors.
  claim every owner: RecordId {
    spec list = listed(@order, owner)
    every i in 0..list.size { links_to_neighbors(@by_member, owner, list, i) }
  }
  // Every member is in its owner's list, just once.
  claim every member: RecordId {
    if @by_member.at(member) is some(link) { listed(@order, link.owner).has(member) }
  }
  claim every owner: RecordId {
    spec list = listed(@order, owner)
    every j in 0..list.size {
      every i in 0..j { list[i] != list[j] }
    }
  }
  claim every owner: RecordId { listed(@order, owner).size <= @join_count }

spec fn listed(order: SpecMap<RecordId, List<RecordId>>, owner: RecordId) -> [RecordId] {
  order.get(owner) else []
}

spec fn links_to_neighbors(
  by_member: Tree<RecordId, Link>,
  owner: RecordId,
  list: [RecordId],
  i: Int,
) -> Bool {
  list.get(i) is some(member)
    and by_member.at(member) is some(link)
    and link.owner == owner
    and link.prior == list.get(i - 1)
    and link.next == list.get(i + 1)
}

pub spec fn Links.members(self, owner: RecordId) -> [RecordId] { listed(@order, owner) }

pub spec fn Links.owner(self, member: RecordId) -> RecordId? { @by_member.at(member)?.owner }

pub spec fn Links.beside(self, member: RecordId, direction: Direction) -> RecordId? {
  link = try @by_member.at(member)
  if direction is :forward { link.next } else { link.prior }
}

pub fn Links.new() -> Links {
  claim every member: RecordId { result.owner(member) is none }

  Links {}
}

// ## Walking

pub fn Links.owner_of(self, member: RecordId) -> RecordId? {
  claim result == @owner(member)

  @by_member.get(member)?.owner
}

pub fn Links.is_empty(self) -> Bool {
  claim result == every member: RecordId { @owner(member) is none }

  @by_member.is_empty()
}

fn Links.link(self, member: RecordId) -> Link {
  @by_member.get(member) else panic("the record is a member of this chain")
}

// The members that are before and after a member.
pub fn Links.neighbors(self, member: RecordId) -> (RecordId?, RecordId?) {
  claim result == (@beside(member, :backward), @beside(member, :forward))
  claim result.0 != member and result.1 != member

  link = @link(member)
  (link.prior, link.next)
}

pub proof fn neighbors_are_listed(links: Links, owner: RecordId, at: Int) {
  spec list = links.members(owner)

  require 0 <= at < list.size

  claim links.owner(list[at]) == owner
  claim links.beside(list[at], :forward) == list.get(at + 1)
  claim links.beside(list[at], :backward) == list.get(at - 1)
}

// The member that's one step from a position, or none at the end of the chain.
pub fn Links.step(self, from: ChainPosition, direction: Direction) -> RecordId? {
  spec list = @members(from.owner)
  claim if from.place is :at_owner {
    result == if direction is :forward { list.first() } else { list.last() }
  }

  claim every i in 0..list.size {
    if from.place == :on(list[i]) {
      result == list.get(if direction is :forward { i + 1 } else { i - 1 })
    }
  }

  claim if from.place is :gap(gap) { result == gap.side(direction) }

  match (from.place, direction) {
    (:at_owner, :forward) => @by_owner.get(from.owner)?.first
    (:at_owner, :backward) => @by_owner.get(from.owner)?.last
    (:on(member), :forward) => @link(member).next
    (:on(member), :backward) => @link(member).prior
    (:gap(gap), _) => gap.side(direction)
  }
}

// The members that a client meets if it starts at the owner, and steps until the chain ends.
pub fn Links.walk(self, owner: RecordId, direction: Direction) -> List<RecordId> {
  // **Walking backward gives exactly the reverse of walking forward,** and neither misses a member.
  claim result == if direction is :forward { @members(owner) } else { @members(owner).reversed() }
  claim every member: RecordId { result.has(member) == (@owner(member) == owner) }
  claim terminates

  spec list = @members(owner)
  var met = List<RecordId>(), next = @step(ChainPosition { owner, place: :at_owner }, direction)
  while next is some(member) {
    invariant met.size <= list.size
    invariant every i in 0..met.size {
      met[i] == list[if direction is :forward { i } else { list.size - 1 - i }]
    }

    invariant next
      == list.get(if direction is :forward { met.size } else { list.size - 1 - met.size })
    decreases list.size - met.size

    met.push(member)
    next = @step(ChainPosition { owner, place: :on(member) }, direction)
  }

  met
}

// ## Editing

// Whether the records other than `member` have the same owners as before.
pub spec fn Links.keeps_others(self, before: Links, member: RecordId) -> Bool {
  every other: RecordId { other == member or @owner(other) == before.owner(other) }
}

// Puts `member` right after `prior`, or first if that's none.
pub fn Links.insert(edit self, owner: RecordId, prior: RecordId?, member: RecordId) {
  require @owner_of(member) is none
  require if prior is some(id) { @owner_of(id) == owner }
  spec list = old @members(owner)
  spec at = if prior is some(id) { (list.find(id) else 0) + 1 } else { 0 }
  claim @members(owner) == list[..at] + [member] + list[at..]
  claim every other: RecordId {
    other == owner or @members(other) == (old self).members(other)
  }

  claim @owner(member) == owner and @keeps_others(old self, member)

  next = if prior is some(id) { @link(id).next } else { @by_owner.get(owner)?.first }
  @join_count += 1
  @footprint += link_footprint(prior, next)
  @by_member.put(member, Link { owner, prior, next })
  tie(edit @by_member, edit @by_owner, owner, prior, member)
  tie(edit @by_member, edit @by_owner, owner, member, next)

  spec longer = list[..at] + [member] + list[at..]
  prove prior == list.get(at - 1) and next == list.get(at)
  prove every i in 0..longer.size { links_to_neighbors(@by_member, owner, longer, i) } by {
    if i < at {
      prove longer[i] == list[i] and links_to_neighbors(old @by_member, owner, list, i)
    } else if i > at {
      prove longer[i] == list[i - 1] and links_to_neighbors(old @by_member, owner, list, i - 1)
    }
  }

  @order = proof_only(@order.with_entry(owner, longer))
}

// Whether these are the links of `before`, with `member` taken out and all the rest in their
// places.
pub spec fn Links.is_without(self, before: Links, member: RecordId) -> Bool {
  every owner: RecordId {
    spec list = before.members(owner)
    @members(owner) == if list.find(member) is some(at) { list.without(at) } else { list }
  }
}

// Whether the two members that were beside `member` are now beside each other.
pub spec fn Links.has_closed_over(self, before: Links, member: RecordId) -> Bool {
  every other: RecordId {
    every direction: Direction {
      spec was = before.beside(other, direction)
      other == member
        or @beside(other, direction)
          == if was == member { before.beside(member, direction) } else { was }
    }
  }
}

// Does nothing if it isn't a member.
pub fn Links.remove(edit self, member: RecordId) {
  claim @is_without(old self, member) and @has_closed_over(old self, member)
  claim @owner(member) is none and @keeps_others(old self, member)

  link = @by_member.get(member) else return
  spec list = @members(link.owner)
  @footprint -= link_footprint(link.prior, link.next)
  @by_member.remove(member)
  tie(edit @by_member, edit @by_owner, link.owner, link.prior, link.next)
  @order = proof_only(@order.with_entry(link.owner, list.without(list.find(member) else 0)))
}

// Copies a record's pointers to new memory, and returns their footprint.
pub fn Links.renew(edit self, id: RecordId) -> Int {
  claim @has_same_members(old self)

  @by_member.renew(id)
  @by_owner.renew(id)
  (if @by_member.has(id) { footprint.link } else { 0 })
    + if @by_owner.has(id) { footprint.chain_ends } else { 0 }
}

// Whether each owner has the same members in both, in the same order.
pub spec fn Links.has_same_members(self, other: Links) -> Bool {
  every id: RecordId {
    @members(id) == other.members(id) and @owner(id) == other.owner(id)
  }
}

// An owner's ends come with its first member, and go with its last.
fn link_footprint(prior: RecordId?, next: RecordId?) -> Int {
  footprint.link + if prior is none and next is none { footprint.chain_ends } else { 0 }
}

// Points two members at each other. None stands for the owner, at either end.
fn tie(
  edit by_member: Tree<RecordId, Link>,
  edit by_owner: Tree<RecordId, Ends>,
  owner: RecordId,
  prior: RecordId?,
  next: RecordId?,
) {
  claim every id: RecordId {
    match (old by_member).at(id) {
      none => by_member.at(id) is none
      some(was) => by_member.at(id) is some(link)
        and link.owner == was.owner
        and link.next == (if prior == id { next } else { was.next })
        and link.prior == (if next == id { prior } else { was.prior })
    }
  }

  if prior is some(id) {
    by_member.put(id, Link { ..by_member.get(id) else panic("a neighbor is a member"), next })
  }

  if next is some(id) {
    by_member.put(id, Link { ..by_member.get(id) else panic("a neighbor is a member"), prior })
  }

  if prior is none and next is none {
    by_owner.remove(owner)
  } else if prior is none {
    by_owner.put(owner, Ends { first: next, last: by_owner.get(owner)?.last })
  } else if next is none {
    by_owner.put(owner, Ends { first: by_owner.get(owner)?.first, last: prior })
  }
}
