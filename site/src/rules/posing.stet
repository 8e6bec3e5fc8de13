// Posing a hand by pulling on it. Points are in the millimeters that the two hands share.
import ./bones
import ./hand { Bend, Finger, Hand, Joint, Pair, Side, limits }
import ./point { Point }

// A fingertip bends its finger, the wrist slides the hand, and the rest of the hand turns it.
pub type Handle = tip(Finger) | wrist | palm

spec fn Handle.moves(self, joint: Joint) -> Bool {
  match self {
    :tip(finger) => joint == :knuckle(finger) or joint == :curl(finger)
    :wrist => joint is :reach | :shift
    :palm => joint == :turn
  }
}

const grabbing_distance = 24.0
const snapping_distance = 14.0

// Each wrist is marked by a disc, with the front hand's on top. A stray fingertip has a dot, which
// is on top of both.
pub const disc_radius = 12.0
pub const dot_radius = 6.0

pub fn wrist(hand: Hand) -> Point { bones.place(hand, Point {}) }

fn is_on_disc(hand: Hand, spot: Point) -> Bool { wrist(hand).distance(spot) <= disc_radius }

fn is_on_dot(pair: Pair, dotted: [(Side, Finger)], spot: Point) -> Bool {
  dotted.any(((side, finger)) => {
    bones.fingertip(pair.hand(side), finger).distance(spot) <= dot_radius
  })
}

fn do_discs_overlap(pair: Pair) -> Bool {
  wrist(pair.left).distance(wrist(pair.right)) < 2.0 * disc_radius
}

// What a press at this spot takes hold of. Where the hands overlap, the front one comes first.
pub fn handle_at(
  pair: Pair,
  front: Side,
  spot: Point,
  dotted: [(Side, Finger)] = [],
) -> (Side, Handle)? {
  // A wrist that shows at the spot is taken, whatever else is near.
  claim every side: Side {
    is_covered =
      is_on_dot(pair, dotted, spot) or (side != front and is_on_disc(pair.hand(front), spot))
    if is_on_disc(pair.hand(side), spot) and not is_covered { result == some((side, :wrist)) }
  }

  // A wrist that's partly under the other is never taken by a near miss.
  claim if result == some((front.other(), :wrist)) and do_discs_overlap(pair) {
    is_on_disc(pair.hand(front.other()), spot)
  }

  sides = [front, front.other()]
  if sides.first_where(it => is_on_disc(pair.hand(it), spot)) is some(side)
      and not is_on_dot(pair, dotted, spot) {
    return (side, :wrist)
  }

  var knobs = List<(Side, Handle, F64)>()
  for side in sides {
    held = pair.hand(side)
    for finger in Finger.all {
      knobs.push((side, :tip(finger), bones.fingertip(held, finger).distance(spot)))
    }

    knobs.push((side, :wrist, wrist(held).distance(spot)))
  }

  if knobs.min_by(knob => knob.2) is some((side, handle, distance))
      and distance <= grabbing_distance {
    return (if handle == :wrist and do_discs_overlap(pair) { front } else { side }, handle)
  }

  (try sides.first_where(it => bones.of_hand(pair.hand(it)).any(bone => bone.covers(spot))), :palm)
}

// The hand after a handle has been pulled from one spot to another. A finger that comes close to
// where `guide` has it takes just that bend.
pub fn pulled(hand: Hand, handle: Handle, from: Point, to: Point, guide: Hand) -> Hand {
  // A handle moves only its own joints.
  claim result.is_flipped == hand.is_flipped
  claim every joint: Joint { result.at(joint) == hand.at(joint) or handle.moves(joint) }

  match handle {
    :tip(finger) => {
      target = bones.fingertip(hand, finger) + (to - from)
      is_close = target.distance(tip_if_bent(hand, finger, guide.bend(finger))) <= snapping_distance
      bent_toward(
        hand,
        finger,
        if is_close { guide.bend(finger) } else { nearest_bend(hand, finger, target) },
      )
    }
    :wrist => {
      slide = (to - from).turned(-F64(hand.turn))
      hand.moved(:reach, hand.reach + whole(slide.x)).moved(:shift, hand.shift + whole(slide.y))
    }
    :palm => hand.moved(:turn, wrapped(hand.turn + whole(to.degrees() - from.degrees())))
  }
}

// The same direction, from -180 to 180 degrees.
fn wrapped(turn: Int) -> Int {
  if turn.abs() <= 180 { turn } else { (turn + 180).floor_mod(360) - 180 }
}

pub fn tip_if_bent(hand: Hand, finger: Finger, bend: Bend) -> Point {
  bones.joints(hand, finger, bend)[3]
}

// Bends one finger as near to `bend` as its limits allow.
pub fn bent_toward(hand: Hand, finger: Finger, bend: Bend) -> Hand {
  claim every other: Finger { other == finger or result.bend(other) == hand.bend(other) }

  hand.moved(:knuckle(finger), bend.knuckle).moved(:curl(finger), bend.curl)
}

// A finger has few enough bends to try them all, two degrees apart.
fn nearest_bend(hand: Hand, finger: Finger, target: Point) -> Bend {
  (knuckles, curls) = (limits(:knuckle(finger)), limits(:curl(finger)))
  var best = hand.bend(finger), least = bones.fingertip(hand, finger).distance(target)
  for knuckle in knuckles.low..=knuckles.high by 2 {
    for curl in curls.low..=curls.high by 2 {
      miss = tip_if_bent(hand, finger, Bend { knuckle, curl }).distance(target)
      if miss < least {
        best = Bend { knuckle, curl }
        least = miss
      }
    }
  }

  best
}

fn whole(value: F64) -> Int { value.round().to_int_clamped(-1000, 1000) }

// The fingers that aren't yet bent as the guide has them.
pub fn strays(pair: Pair, guide: Pair) -> List<(Side, Finger)> {
  Side.all.flat_map(side => {
    astray =
      Finger.all.filter(finger => pair.hand(side).bend(finger) != guide.hand(side).bend(finger))
    astray.map(finger => (side, finger))
  })
}
