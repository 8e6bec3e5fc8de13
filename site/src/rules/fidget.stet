// The small movements that make a shadow seem alive. They're made by moving real joints, so a
// moving animal is still the shadow of two possible hands.
import ./anatomy { Feature, Mark }
import ./bones
import ./hand { Finger, Hand, Joint, Pair, Side }

// A fingertip this close to a feature's mark is what casts it.
const mark_distance = 22.0

// How far a feature swings, in degrees, and how fast.
table swing(feature: Feature, is_moving: Bool) -> (F64, F64) {
  :legs | true => (9.0, 15.0)
  :wing | true => (9.0, 13.0)
  :ears | true => (5.0, 11.0)
  _     | _    => (3.0, 2.2)
}

pub fn fidget(resting: Pair, marks: [Mark], seconds: F64, is_moving: Bool) -> Pair {
  // While the clock is stopped, the shadow that's shown is the very one that was judged.
  claim if seconds == 0.0 { result == resting }

  // Only the knuckles move, though that may hide a feature for a moment.
  claim every side: Side {
    differ_only_at_knuckles(result.hand(side), resting.hand(side))
  }

  if seconds == 0.0 { return resting }

  var pair = resting
  for side in Side.all {
    var moving = resting.hand(side)
    for finger in Finger.all {
      tip = bones.fingertip(moving, finger)
      mark = marks.first_where(it => it.at.distance(tip) < mark_distance) else continue
      if mark.feature == :eye { continue }
      (degrees, speed) = swing(mark.feature, is_moving)

      // Legs take turns, while a wing's feathers beat together.
      lag = if mark.feature == :wing { 0.3 } else { 2.4 }
      lean = (degrees * (seconds * speed + F64(Int(finger)) * lag).sin()).round().to_int_clamped()
      moving = moving.moved(:knuckle(finger), moving.at(:knuckle(finger)) + lean)
    }

    pair = pair.with_hand(side, moving)
  }

  pair
}

spec fn differ_only_at_knuckles(a: Hand, b: Hand) -> Bool {
  a.is_flipped == b.is_flipped
    and every joint: Joint { joint is :knuckle(_) or a.at(joint) == b.at(joint) }
}
