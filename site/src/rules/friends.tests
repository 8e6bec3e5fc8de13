import ./bones
import ./dreams
import ./hand { all_joints }
import ./posing
import ./walk { Walk, body_of }

fn could_finish(hands: Pair, species: Species) -> Bool {
  Walk(dreams.of(species), body_of(look.of(hands), true)).is_equipped()
}

test "neither donor is of its species, but the baby of the two can finish its dream" {
  for species in Species.all {
    (left, right) = (Friend.donor(species, :left).hands(), Friend.donor(species, :right).hands())
    expect look.of(left).species != species and look.of(right).species != species
    expect could_finish(Pair { left: left.left, right: right.right }, species)
  }
}

test "an ideal pose can still finish its dream after most changes at birth" {
  set_time_limit(120s)
  for species in Species.all {
    ideal = ideals.of(species)
    var able = 0
    for side in Side.all {
      for i, joint in all_joints() {
        nudged = ideal.hand(side).moved(joint, ideal.hand(side).at(joint) + [-7, 7][i % 2])
        if could_finish(ideal.with_hand(side, nudged), species) { able += 1 }
      }
    }

    expect able * 4 >= 26 * 3
  }
}

test "a donor is finished by dragging three fingertips into their rings" {
  for species in Species.all {
    for side in Side.all {
      friend = Friend.donor(species, side)
      goal = friend.hands()
      var draft = friend.unfinished()
      strays = posing.strays(draft, goal)
      expect strays.size == 3
      for (_, finger) in strays {
        from = bones.fingertip(draft.hand(side), finger)
        to = bones.fingertip(goal.hand(side), finger)
        expect posing.handle_at(draft, side.other(), from) == some((side, :tip(finger)))
        pulled = posing.pulled(draft.hand(side), :tip(finger), from, to, goal.hand(side))
        draft = draft.with_hand(side, pulled)
      }

      expect draft == goal
    }
  }
}
