// What a family should do next, to have a baby that can finish a dream.
import ./dreams
import ./family { Creature, Id }
import ./friends { Friend }
import ./hand { Pair }
import ./look
import ./patterns { Pattern }
import ./species { Species }
import ./walk { Walk, body_of }

pub type Hint = baby(Id) | parents(left: Id, right: Id) | friend(Friend)

// Whether a baby with these hands would have every tick in the dream's list but the crumbs'.
pub fn could_finish(hands: Pair, dream: Species) -> Bool {
  Walk(dreams.of(dream), body_of(look.of(hands), true)).is_equipped()
}

pub fn is_able_baby(member: Creature, dream: Species) -> Bool {
  member.birth is not none and could_finish(member.hands, dream)
}

// Whether these two would have such a baby, if nothing changed at birth.
pub fn are_a_match(left: Pair, right: Pair, dream: Species) -> Bool {
  could_finish(Pair { left: left.left, right: right.right }, dream)
}

pub fn can_be_parents(members: [Creature], left: Id, right: Id, dream: Species) -> Bool {
  left != right
    and members[left].birth is none
    and members[right].birth is none
    and are_a_match(members[left].hands, members[right].hands, dream)
}

// Whether this friend would be a match for one of the grown-ups, on either side.
pub fn is_enough(members: [Creature], friend: Friend, dream: Species) -> Bool {
  hands = friend.hands()
  members.any(member => {
    member.birth is none
      and (are_a_match(member.hands, hands, dream) or are_a_match(hands, member.hands, dream))
  })
}

// This may judge an outline for every two grown-ups, which takes seconds in a large family.
pub fn for_dream(members: [Creature], dream: Species) -> Hint {
  if members.find_where(member => is_able_baby(member, dream)) is some(id) { return :baby(id) }
  if first_parents(members, dream) is some((left, right)) { return :parents(left, right) }
  :friend(first_friend(members, dream))
}

fn first_parents(members: [Creature], dream: Species) -> (Id, Id)? {
  for left in 0..members.size {
    for right in 0..members.size {
      if can_be_parents(members, left, right, dream) { return (left, right) }
    }
  }

  none
}

// The two donors are a match for each other, so once the left one has come, the right is enough.
fn first_friend(members: [Creature], dream: Species) -> Friend {
  if Pattern.all.first_where(it => is_enough(members, :classic(it), dream)) is some(pattern) {
    return :classic(pattern)
  }

  :donor(dream, if is_enough(members, :donor(dream, :right), dream) { :right } else { :left })
}
