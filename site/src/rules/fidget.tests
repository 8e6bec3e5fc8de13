import ./look
import ./patterns { Pattern }

test "the rabbit twitches her ears, and nothing else" {
  resting = Pattern.rabbit.hands()
  moving = fidget(resting, look.of(resting).marks, 0.1, true)
  moved = hand.all_joints().filter(joint => moving.left.at(joint) != resting.left.at(joint))
  expect moved == [:knuckle(:middle), :knuckle(:ring)]
  expect moving.right == resting.right
}

test "the baby that wades the milk still has its legs when the clock is stopped" {
  resting = Pair { left: Pattern.rabbit.hands().left, right: Pattern.spider.hands().right }
  shown = fidget(resting, look.of(resting).marks, 0.0, true)
  expect look.of(shown).species.features == [:ears, :eye, :legs]
}

test "no joint strays over 9 degrees from its rest" (
  resting: Pair,
  milliseconds: u32,
  is_moving: Bool,
) {
  set_time_limit(120s)
  for feature in Feature.all {
    tips = Side.all.flat_map(side => Finger.all.map(it => bones.fingertip(resting.hand(side), it)))
    moving =
      fidget(resting, tips.map(at => Mark { feature, at }), F64(milliseconds) / 1000.0, is_moving)
    for side in Side.all {
      for joint in hand.all_joints() {
        expect (moving.hand(side).at(joint) - resting.hand(side).at(joint)).abs() <= 9
      }
    }
  }
}
