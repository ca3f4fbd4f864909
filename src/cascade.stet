// Which records are erased along with an owner.
import ./chain { Chain }
import ./ids { RecordId }

// How far an ERASE reaches. Optional members that it spares are disconnected.
pub type Reach =
  | alone      // It's refused if the record owns any members.
  | permanent  // Mandatory members go too.
  | selective  // So do optional members that would be left in no chain at all.
  | all        // All members go.

// Returns `root` and all that goes with it, down through the members' own members. Chain types can
// form a cycle, so a record may be reached more than once.
pub fn doomed_with(chains: [Chain], root: RecordId, reach: Reach) -> Set<RecordId> {
  claim result.has(root)
  claim every owner in result { has_mandatory_members(result, chains, owner) }
  claim every id in result { id == root or has_doomed_owner(result, chains, id) }

  var doomed = Set.of([root]), pending: List<RecordId> = [root]
  while pending.pop() is some(owner) {
    invariant doomed.has(root) and every id in pending { doomed.has(id) }
    invariant every id in doomed { id == root or has_doomed_owner(doomed, chains, id) }
    invariant every id in doomed { pending.has(id) or has_mandatory_members(doomed, chains, id) }

    pending.append(doom_members_of(edit doomed, chains, owner, reach))
  }

  doomed
}

// Whether `doomed` has all of an owner's mandatory members.
pub spec fn has_mandatory_members(doomed: Set<RecordId>, chains: [Chain], owner: RecordId) -> Bool {
  every i in 0..chains.size {
    every member: RecordId {
      if chains[i].is_mandatory() and chains[i].owner(member) == owner { doomed.has(member) }
    }
  }
}

spec fn has_doomed_owner(doomed: Set<RecordId>, chains: [Chain], id: RecordId) -> Bool {
  any chain in chains { chain.owner(id) is some(owner) and doomed.has(owner) }
}

// Returns the members that it adds to `doomed`.
fn doom_members_of(
  edit doomed: Set<RecordId>,
  chains: [Chain],
  owner: RecordId,
  reach: Reach,
) -> List<RecordId> {
  claim every id: RecordId { doomed.has(id) == ((old doomed).has(id) or result.has(id)) }
  claim has_mandatory_members(doomed, chains, owner)
  claim every id in result {
    any chain in chains { chain.owner(id) == owner }
  }

  var added = List<RecordId>()
  for at, chain in chains {
    members = chain.members_of(owner)
    for done, member in members {
      invariant every id: RecordId { doomed.has(id) == ((old doomed).has(id) or added.has(id)) }
      invariant has_mandatory_members(doomed, chains[..at], owner)
      invariant if chain.is_mandatory() {
        every i in 0..done { doomed.has(members[i]) }
      }

      invariant every id in added {
        any other in chains { other.owner(id) == owner }
      }

      if doomed.has(member) { continue }
      if chain.definition.retention is :mandatory or takes_optional(chains, doomed, member, reach) {
        doomed.add(member)
        added.push(member)
      }
    }
  }

  added
}

// This is asked for each of a member's doomed owners in turn, so the last of them settles it.
fn takes_optional(chains: [Chain], doomed: Set<RecordId>, member: RecordId, reach: Reach) -> Bool {
  match reach {
    :alone | :permanent => false
    :selective =>
      not chains.any(chain => chain.links.owner_of(member) is some(owner) and not doomed.has(owner))
    :all => true
  }
}
