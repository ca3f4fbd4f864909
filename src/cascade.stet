// Which records are erased along with an owner.
import ./chain { Chain }
import ./ids { RecordId }

// How far an ERASE reaches. Optional members that it spares are disconnected.
pub type Reach =
  | alone      // It's refused if the record owns any members.
  | permanent  // Mandatory members go too.
  | selective  // So do optional members that would be left in no chain at all.
  | all        // All members go.

// Returns `root` and all that goes with it, down through the members' own members. Chain types can
// form a cycle, so a record may be reached more than once.
pub fn doomed_with(chains: [Chain], root: RecordId, reach: Reach) -> Set<RecordId> {
  var doomed = Set.of([root]), pending: List<RecordId> = [root]
  while pending.pop() is some(owner) {
    for chain in chains {
      for member in chain.members_of(owner) {
        if doomed.has(member) { continue }
        goes =
          chain.definition.retention is :mandatory or takes_optional(chains, doomed, member, reach)
        if goes {
          doomed.add(member)
          pending.push(member)
        }
      }
    }
  }

  doomed
}

// This is asked for each of a member's doomed owners in turn, so the last of them settles it.
fn takes_optional(chains: [Chain], doomed: Set<RecordId>, member: RecordId, reach: Reach) -> Bool {
  match reach {
    :alone | :permanent => false
    :selective =>
      not chains.any(chain => chain.links.owner_of(member) is some(owner) and not doomed.has(owner))
    :all => true
  }
}
