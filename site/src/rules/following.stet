// Proves that a dream's hint leads to a baby that can finish it. The page doesn't use any of this.
import ./family { Creature, Family, Id }
import ./friends { Friend }
import ./hints { are_a_match, can_be_parents, has_able_baby, has_parents, is_able_baby, is_enough }
import ./species { Species }

// This is a fact about 32 outlines, which a test tries one by one.
pub fn has_matching_donors(dream: Species) -> Bool {
  are_a_match(Friend.donor(dream, :left).hands(), Friend.donor(dream, :right).hands(), dream)
}

// Does as the hint says, for up to two friends and one birth, and returns the baby that it names.
pub fn follow_hint(edit family: Family, dream: Species) -> Id? {
  claim succeeds and family.members.size <= old family.members.size + 3
  claim if has_matching_donors(dream) {
    succeeds and result is some(id) and is_able_baby(family.members[id], dream)
  }

  introduce_if_hinted(edit family, dream)
  introduce_if_hinted(edit family, dream)
  breed_if_hinted(edit family, dream)
  if hints.for_dream(family.members, dream) is :baby(id) { id } else { none }
}

spec fn needs_no_friend(members: [Creature], dream: Species) -> Bool {
  has_able_baby(members, dream) or has_parents(members, dream)
}

spec fn needs_at_most_one(members: [Creature], dream: Species) -> Bool {
  needs_no_friend(members, dream) or is_enough(members, :donor(dream, :right), dream)
}

fn introduce_if_hinted(edit family: Family, dream: Species) {
  claim family.members.size <= old family.members.size + 1
  claim if has_matching_donors(dream) { needs_at_most_one(family.members, dream) }
  claim if needs_at_most_one(old family.members, dream) { needs_no_friend(family.members, dream) }

  :friend(friend) = hints.for_dream(family.members, dream) else return
  spec before = family.members
  id = family.introduce("Friend", friend.hands())

  // The left donor is a match for the right one.
  prove if friend == :donor(dream, :left) and has_matching_donors(dream) {
    hints.is_eligible(family.members[id])
      and are_a_match(family.members[id].hands, Friend.donor(dream, :right).hands(), dream)
  }

  prove if friend == :donor(dream, :left) and has_matching_donors(dream) {
    is_enough(family.members, :donor(dream, :right), dream)
  }

  prove if is_enough(before, friend, dream) {
    any other in 0..id {
      can_be_parents(family.members, other, id, dream)
        or can_be_parents(family.members, id, other, dream)
    }
  }
}

fn breed_if_hinted(edit family: Family, dream: Species) {
  claim succeeds and family.members.size <= old family.members.size + 1
  claim if needs_no_friend(old family.members, dream) { has_able_baby(family.members, dream) }

  :parents(left, right) = hints.for_dream(family.members, dream) else return
  id = family.breed("Baby", left, right, none)
  prove is_able_baby(family.members[id], dream)
}
