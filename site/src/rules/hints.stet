// What a family should do next, to have a baby that can finish a dream.
import ./dreams
import ./family { Creature, Id, is_here }
import ./friends { Friend }
import ./hand { Pair }
import ./look
import ./patterns { Pattern }
import ./species { Species }
import ./walk { Walk, body_of }

pub type Hint = baby(Id) | parents(left: Id, right: Id) | friend(Friend)

// Whether a baby with these hands would have every tick in the dream's list but the crumbs'.
pub fn could_finish(hands: Pair, dream: Species) -> Bool {
  Walk(dreams.of(dream), body_of(look.of(hands), true)).is_equipped()
}

pub fn is_able_baby(member: Creature, dream: Species) -> Bool {
  not member.is_gone and member.birth is not none and could_finish(member.hands, dream)
}

// Only the grown-ups who are still here are named as parents.
pub fn is_eligible(member: Creature) -> Bool { not member.is_gone and member.birth is none }

// Whether these two would have such a baby, if nothing changed at birth.
pub fn are_a_match(left: Pair, right: Pair, dream: Species) -> Bool {
  could_finish(Pair { left: left.left, right: right.right }, dream)
}

pub fn can_be_parents(members: [Creature], left: Id, right: Id, dream: Species) -> Bool {
  left != right
    and is_eligible(members[left])
    and is_eligible(members[right])
    and are_a_match(members[left].hands, members[right].hands, dream)
}

// Whether this friend would be a match for one of the grown-ups, on either side.
pub spec fn is_enough(members: [Creature], friend: Friend, dream: Species) -> Bool {
  any id in 0..members.size {
    is_eligible(members[id])
      and (are_a_match(members[id].hands, friend.hands(), dream)
        or are_a_match(friend.hands(), members[id].hands, dream))
  }
}

pub spec fn has_able_baby(members: [Creature], dream: Species) -> Bool {
  any member in members { is_able_baby(member, dream) }
}

pub spec fn has_parents(members: [Creature], dream: Species) -> Bool {
  any left in 0..members.size {
    any right in 0..members.size { can_be_parents(members, left, right, dream) }
  }
}

spec fn are_first_parents(members: [Creature], left: Id, right: Id, dream: Species) -> Bool {
  0 <= left < members.size
    and 0 <= right < members.size
    and can_be_parents(members, left, right, dream)
    and (every earlier in 0..right { not can_be_parents(members, left, earlier, dream) })
    and every earlier in 0..left {
      every other in 0..members.size { not can_be_parents(members, earlier, other, dream) }
    }
}

spec fn is_first_friend(members: [Creature], friend: Friend, dream: Species) -> Bool {
  match friend {
    :classic(pattern) => is_enough(members, friend, dream) and every other: Pattern {
      Int(other) >= Int(pattern) or not is_enough(members, :classic(other), dream)
    }
    :donor(species, side) => species == dream
      and (side == :right) == is_enough(members, :donor(dream, :right), dream)
      and every classic: Pattern { not is_enough(members, :classic(classic), dream) }
  }
}

// This may judge an outline for every two grown-ups, which takes seconds in a large family.
pub fn for_dream(members: [Creature], dream: Species) -> Hint {
  claim (result is :baby(_)) == has_able_baby(members, dream)
  claim (result is :friend(_)) == not (has_able_baby(members, dream) or has_parents(members, dream))
  claim match result {
    :baby(id) => 0 <= id < members.size
      and is_able_baby(members[id], dream)
      and every earlier in 0..id { not is_able_baby(members[earlier], dream) }
    :parents(left, right) => are_first_parents(members, left, right, dream)
    :friend(friend) => is_first_friend(members, friend, dream)
  }

  // The player is never sent to look for someone who has been let go.
  claim match result {
    :baby(id) => is_here(members, id)
    :parents(left, right) => is_here(members, left) and is_here(members, right)
    :friend(_) => true
  }

  if members.find_where(member => is_able_baby(member, dream)) is some(id) { return :baby(id) }
  if first_parents(members, dream) is some((left, right)) { return :parents(left, right) }
  :friend(first_friend(members, dream))
}

fn first_parents(members: [Creature], dream: Species) -> (Id, Id)? {
  claim (result is none) == not has_parents(members, dream)
  claim if result is some((left, right)) { are_first_parents(members, left, right, dream) }

  for left in 0..members.size {
    for right in 0..members.size {
      if can_be_parents(members, left, right, dream) { return (left, right) }
    }
  }

  none
}

// The two donors are a match for each other, so once the left one has come, the right is enough.
fn first_friend(members: [Creature], dream: Species) -> Friend {
  claim is_first_friend(members, result, dream)

  if Pattern.all.first_where(it => has_a_partner(members, :classic(it), dream)) is some(pattern) {
    return :classic(pattern)
  }

  :donor(dream, if has_a_partner(members, :donor(dream, :right), dream) { :right } else { :left })
}

fn has_a_partner(members: [Creature], friend: Friend, dream: Species) -> Bool {
  claim result == is_enough(members, friend, dream)

  hands = friend.hands()
  members.any(member => {
    is_eligible(member)
      and (are_a_match(member.hands, hands, dream) or are_a_match(hands, member.hands, dream))
  })
}
