// The animals on the wall, and how each one came by its hands.
import json { Json }
import ./hand { Hand, Joint, Pair, Side, limits }

// The furthest that a joint may move at birth, in degrees or millimeters.
pub const largest_change = 12

// An animal's place in the family's list. Those who have gone keep theirs, so it doesn't change.
pub type Id = Int

// Every family begins with Clover, the rabbit.
pub const rabbit_id: Id = 0

// One joint of one hand, before and after.
pub data Change { side: Side, joint: Joint, from: Int, to: Int }

pub data Birth { left_from: Id, right_from: Id, change: Change? }

// An animal that was posed by hand has no birth. One that has been let go stays on record, since
// its name is taken, and its babies' hands are checked against its own.
pub data Creature { name: Text, hands: Pair, birth: Birth? = none, is_gone: Bool = false }

// A nudge that chance gives to one of a baby's joints.
pub data Nudge {
  side: Side,
  joint: Joint,
  amount: Int where -largest_change <= it <= largest_change,
}

pub type Refusal = unknown_parent | same_parent

// `night` counts the new nights before this one. Each gives out the same ids and names again, so
// it's saved with them, to tell tonight's from last night's.
pub type Family { pub readonly members: List<Creature>, pub readonly night: Int = 0 }
  // Nothing that's done to a family looks like a new night.
  claim every method { @night == old @night }
  claim @members.size >= 1
  claim every id in 0..@members.size { has_true_pedigree(@members, id) }
  // The rabbit never leaves.
  claim not @members[0].is_gone
  // Nothing but a goodbye changes anyone.
  claim every method except [say_goodbye] {
    @members.size >= old @members.size and @members[..old @members.size] == old @members
  }
  // Nobody comes back, and nobody's name, hands or record are ever rewritten.
  claim every method {
    @members.size >= old @members.size and every id, was in old @members {
      @members[id] == was or @members[id] == Creature { ..was, is_gone: true }
    }
  }

pub Family is Json

// A baby has two different parents that are older than it is, and one hand from each of them.
fn has_true_pedigree(members: [Creature], id: Id) -> Bool {
  birth = members[id].birth else return true
  hands = members[id].hands
  0 <= birth.left_from < id
    and 0 <= birth.right_from < id
    and birth.left_from != birth.right_from
    and is_inherited(hands.left, members[birth.left_from].hands.left, :left, birth.change)
    and is_inherited(hands.right, members[birth.right_from].hands.right, :right, birth.change)
}

// The hand is the parent's own, apart from just the change that was recorded, which is a small one.
fn is_inherited(baby: Hand, parent: Hand, side: Side, recorded: Change?) -> Bool {
  change = recorded else return baby == parent
  if change.side != side { return baby == parent }
  parent.at(change.joint) == change.from
    and baby.at(change.joint) == change.to
    and 1 <= (change.to - change.from).abs() <= largest_change
    and baby == parent.moved(change.joint, change.to)
}

pub spec fn is_here(members: [Creature], id: Id) -> Bool {
  0 <= id < members.size and not members[id].is_gone
}

pub fn Family.new(name: Str, hands: Pair, night: Int = 0) -> Family {
  claim result.members == [Creature { name, hands }] and result.night == night

  Family { members: [Creature { name, hands }], night }
}

pub fn Family.introduce(edit self, name: Str, hands: Pair) -> Id {
  claim result == old @members.size
  claim @members == old @members + [Creature { name, hands }]

  @members.push(Creature { name, hands })
  @members.size - 1
}

pub fn Family.breed(edit self, name: Str, left_from: Id, right_from: Id, nudge: Nudge?) -> Id {
  spec count = old @members.size
  spec are_here = is_here(old @members, left_from) and is_here(old @members, right_from)
  claim succeeds == (are_here and left_from != right_from)
  claim if fails { identical(self, old self) }
  claim if succeeds {
    result == count and @members.size == count + 1 and is_here(@members, result)
  }

  claim every id in 0..count { @members[id] == (old @members)[id] }
  claim if succeeds {
    @members[result].birth is some(birth)
      and birth.left_from == left_from
      and birth.right_from == right_from
  }

  // Each joint is the parent's, apart from the one that's nudged, which goes as far as it can.
  claim if succeeds {
    every side: Side {
      every joint: Joint {
        given = @members[if side == :left { left_from } else { right_from }].hands.hand(side)
        amount = if nudge is some(it) and (it.side, it.joint) == (side, joint) {
          it.amount
        } else {
          0
        }

        @members[result].hands.hand(side).at(joint)
          == (given.at(joint) + amount).clamp(limits(joint).low, limits(joint).high)
      }
    }
  }

  left_parent = @members.get(left_from) else fail Refusal.unknown_parent
  right_parent = @members.get(right_from) else fail Refusal.unknown_parent
  if left_parent.is_gone or right_parent.is_gone { fail Refusal.unknown_parent }
  if left_from == right_from { fail Refusal.same_parent }

  inherited = Pair { left: left_parent.hands.left, right: right_parent.hands.right }
  (hands, change) = nudged(inherited, nudge)
  @members.push(Creature { name, hands, birth: Birth { left_from, right_from, change } })
  @members.size - 1
}

// A new night gives out the same ids again, so this does nothing unless `meant` still has that id.
pub fn Family.say_goodbye(edit self, id: Id, meant: Creature) {
  claim @members.size == old @members.size
  claim every other, was in old @members {
    is_leaving = other == id and other != 0 and was == meant
    @members[other] == if is_leaving { Creature { ..was, is_gone: true } } else { was }
  }

  if id != rabbit_id and @members.get(id) == meant { @members[id].is_gone = true }
}

// A nudge against a joint's limit moves nothing, and so leaves no record.
fn nudged(hands: Pair, chance: Nudge?) -> (Pair, Change?) {
  Nudge { side, joint, amount } = chance else return (hands, none)
  from = hands.hand(side).at(joint)
  moved = hands.hand(side).moved(joint, from + amount)
  to = moved.at(joint)
  if to == from { return (hands, none) }
  (hands.with_hand(side, moved), Change { side, joint, from, to })
}

// This says the same thing joint by joint, without the helpers above: wherever a baby differs from
// the parent that gave it that hand, its birth records that very difference.
pub proof fn nothing_changes_unrecorded(family: Family, id: Id, side: Side, joint: Joint) {
  require 0 <= id < family.members.size
  claim if family.members[id].birth is some(birth) {
    parent = family.members[if side == :left { birth.left_from } else { birth.right_from }]
    (before, after) = (parent.hands.hand(side), family.members[id].hands.hand(side))
    (from, to) = (before.at(joint), after.at(joint))
    before.is_flipped == after.is_flipped
      and -12 <= to - from <= 12
      and (from == to or birth.change == Change { side, joint, from, to })
  }
}
