// Proves that a dream's hint leads to a baby that can finish it. The page doesn't use any of this.
import ./family { Family, Id }
import ./friends { Friend }
import ./hints { are_a_match, is_able_baby }
import ./species { Species }

// This is a fact about 32 outlines, which a test tries one by one.
pub fn has_matching_donors(dream: Species) -> Bool {
  are_a_match(Friend.donor(dream, :left).hands(), Friend.donor(dream, :right).hands(), dream)
}

// Does as the hint says, for up to two friends and one birth, and returns the baby that it names.
pub fn follow_hint(edit family: Family, dream: Species) -> Id? {
  require has_matching_donors(dream)
  claim succeeds and result is some(id) and is_able_baby(family.members[id], dream)

  introduce_if_hinted(edit family, dream)
  introduce_if_hinted(edit family, dream)
  if hints.for_dream(family.members, dream) is :parents(left, right) {
    _ = family.breed("Baby", left, right, none)
  }

  if hints.for_dream(family.members, dream) is :baby(id) { id } else { none }
}

fn introduce_if_hinted(edit family: Family, dream: Species) {
  if hints.for_dream(family.members, dream) is :friend(friend) {
    _ = family.introduce("Friend", friend.hands())
  }
}
