// A hand's pose. The limits are part of the types, so a hand that bends too far can't be made, or
// read back from storage.
import json { Json }

pub table Finger | label: Str {
  thumb          | "thumb"
  index          | "index finger"
  middle         | "middle finger"
  ring           | "ring finger"
  little         | "little finger"
}

pub type Side = left | right

pub fn Side.other(self) -> Side {
  if self == :left { :right } else { :left }
}

// Angles are in degrees. A finger leans toward the palm at its knuckle, and its other two joints
// curl together, as real ones do. For the thumb, the knuckle is how far it opens from the palm.
pub data Bend { knuckle: Int, curl: Int }

// `turn` is the way that the hand points, clockwise from the front of the animal. `reach` and
// `shift` slide it along and across that line, in millimeters, and keep it over the other hand.
pub type Joint = turn | reach | shift | knuckle(Finger) | curl(Finger)

pub data Limits { low: Int, high: Int }

pub table limits(joint: Joint) -> Limits {
  :turn            => Limits { low: -180, high: 180 }
  :reach           => Limits { low: -75, high: 15 }
  :shift           => Limits { low: -20, high: 20 }
  :knuckle(:thumb) => Limits { low: 0, high: 85 }
  :curl(:thumb)    => Limits { low: -15, high: 60 }
  :knuckle(_)      => Limits { low: -35, high: 90 }
  :curl(_)         => Limits { low: 0, high: 100 }
}

fn allows(joint: Joint, value: Int) -> Bool { limits(joint).low <= value <= limits(joint).high }

fn can_bend(finger: Finger, bend: Bend) -> Bool {
  allows(:knuckle(finger), bend.knuckle) and allows(:curl(finger), bend.curl)
}

// A hand that isn't flipped has its thumb on top when it points forward.
pub data Hand {
  turn: Int where allows(:turn, it),
  reach: Int where allows(:reach, it),
  shift: Int where allows(:shift, it),
  is_flipped: Bool,
  thumb: Bend where can_bend(:thumb, it),
  index: Bend where can_bend(:index, it),
  middle: Bend where can_bend(:middle, it),
  ring: Bend where can_bend(:ring, it),
  little: Bend where can_bend(:little, it),
}

pub data Pair { left: Hand, right: Hand }

pub Pair is Json

pub fn all_joints() -> List<Joint> {
  claim result.size == 13 and every joint: Joint { result.has(joint) }

  var joints: List<Joint> = [:turn, :reach, :shift]
  for finger in Finger.all { joints.extend([:knuckle(finger), :curl(finger)]) }

  joints
}

pub fn Hand.bend(self, finger: Finger) -> Bend {
  // No finger of any hand folds past README.md's limits.
  claim if finger == :thumb {
    0 <= result.knuckle <= 85 and -15 <= result.curl <= 60
  } else {
    -35 <= result.knuckle <= 90 and 0 <= result.curl <= 100
  }

  claim result == [@thumb, @index, @middle, @ring, @little][Int(finger)]

  match finger {
    :thumb => @thumb
    :index => @index
    :middle => @middle
    :ring => @ring
    :little => @little
  }
}

pub fn Hand.at(self, joint: Joint) -> Int {
  claim allows(joint, result)

  match joint {
    :turn => @turn
    :reach => @reach
    :shift => @shift
    :knuckle(finger) => @bend(finger).knuckle
    :curl(finger) => @bend(finger).curl
  }
}

// Moves one joint as near to `wanted` as it can go.
pub fn Hand.moved(self, joint: Joint, wanted: Int) -> Hand {
  claim result.at(joint) == wanted.clamp(limits(joint).low, limits(joint).high)
  claim every other: Joint { other == joint or result.at(other) == @at(other) }
  claim result.is_flipped == @is_flipped

  value = wanted.clamp(limits(joint).low, limits(joint).high)
  match joint {
    :turn => Hand { ..self, turn: value }
    :reach => Hand { ..self, reach: value }
    :shift => Hand { ..self, shift: value }
    :knuckle(finger) => @with_bend(finger, Bend { ..@bend(finger), knuckle: value })
    :curl(finger) => @with_bend(finger, Bend { ..@bend(finger), curl: value })
  }
}

fn Hand.with_bend(self, finger: Finger, bend: Bend) -> Hand {
  require can_bend(finger, bend)

  match finger {
    :thumb => Hand { ..self, thumb: bend }
    :index => Hand { ..self, index: bend }
    :middle => Hand { ..self, middle: bend }
    :ring => Hand { ..self, ring: bend }
    :little => Hand { ..self, little: bend }
  }
}

pub fn Pair.hand(self, side: Side) -> Hand {
  claim result == if side == :left { @left } else { @right }

  match side {
    :left => @left
    :right => @right
  }
}

pub fn Pair.with_hand(self, side: Side, hand: Hand) -> Pair {
  claim every each: Side {
    result.hand(each) == if each == side { hand } else { @hand(each) }
  }

  match side {
    :left => Pair { ..self, left: hand }
    :right => Pair { ..self, right: hand }
  }
}

// These are README.md's limits, written out again so that the table above can't drift from them.
// No hand goes past one, and any hand can be moved to any place between them.
pub proof fn has_the_stated_limits(hand: Hand, finger: Finger, wanted: Int) {
  claim -180 <= hand.turn <= 180 and -75 <= hand.reach <= 15 and -20 <= hand.shift <= 20
  claim hand.moved(:turn, wanted).turn == wanted.clamp(-180, 180)
  claim hand.moved(:reach, wanted).reach == wanted.clamp(-75, 15)
  claim hand.moved(:shift, wanted).shift == wanted.clamp(-20, 20)
  claim hand.moved(:knuckle(finger), wanted).bend(finger).knuckle
    == if finger == :thumb { wanted.clamp(0, 85) } else { wanted.clamp(-35, 90) }
  claim hand.moved(:curl(finger), wanted).bend(finger).curl
    == if finger == :thumb { wanted.clamp(-15, 60) } else { wanted.clamp(0, 100) }
}
