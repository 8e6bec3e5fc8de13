import ./bones
import ./patterns { Pattern }
import ./point { Point, point }

test "fingers that bend alike are described together" {
  expect steps(Pattern.wolf.hands().left) == [
    "Point it to the right, with the thumb on top.",
    "Thumb: wide open and straight.",
    "Index, middle, ring and little: straight.",
  ]
}

test "the words agree with where the bones really are" (hand: Hand) {
  wrist = bones.place(hand, Point {})
  ahead = bones.place(hand, point(1.0, 0.0)) - wrist
  thumbward = bones.place(hand, point(0.0, -1.0)) - wrist
  (way, some(side)) = steps(hand)[0].cut(',') else panic("the sentence has two halves")
  for (word, along) in [
    ("right", ahead.x),
    ("left", -ahead.x),
    ("down", ahead.y),
    ("up", -ahead.y),
  ] {
    expect way.contains(word) == (along > 0.383)
  }

  toward = [
    ("right", thumbward.x),
    ("left", -thumbward.x),
    ("under", thumbward.y),
    ("top", -thumbward.y),
  ]
  expect toward.any(((word, along)) => side.contains(word) and along > 0.7)
}

test "a change is given with its own unit" {
  expect describe(Change { side: :left, joint: :curl(:ring), from: 0, to: 7 })
    == "The left ring finger’s curl went from 0° to 7°."
  expect describe(Change { side: :right, joint: :reach, from: -11, to: -4 })
    == "The right hand’s reach went from -11 mm to -4 mm."
  expect describe(Change { side: :left, joint: :shift, from: 20, to: 8 })
    == "The left hand’s sideways shift went from 20 mm to 8 mm."
  expect describe(Change { side: :right, joint: :turn, from: 3, to: -9 })
    == "The right hand’s turn went from 3° to -9°."
  expect describe(Change { side: :right, joint: :knuckle(:thumb), from: 48, to: 53 })
    == "The right thumb’s knuckle went from 48° to 53°."
}

test curve {
  -15 => "straight"
  17  => "straight"
  18  => "curved"
  49  => "curved"
  50  => "hooked"
  79  => "hooked"
  80  => "curled tight"
}

test lean {
  -16 => ", spread away from the thumb"
  -15 => ""
  15  => ""
  16  => ", leaning toward the thumb"
  54  => ", leaning toward the thumb"
  55  => ", folded at the knuckle"
}

test thumb_pose {
  Bend { knuckle: 24, curl: 60 } => "tucked in and hooked"
  Bend { knuckle: 25, curl: 0 }  => "half open and straight"
  Bend { knuckle: 64, curl: 20 } => "half open and curved"
  Bend { knuckle: 65, curl: 0 }  => "wide open and straight"
}

test "every joint has its own name in a record" {
  expect Set.of(hand.all_joints().map(joint => joint_name(joint))).size == 13
  for finger in Finger.all { expect finger.label.starts_with(finger.name) }
}
