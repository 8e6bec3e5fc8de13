import ./bones
import ./patterns { Pattern }
import ./point { Point, point }

test "fingers that bend alike are described together" {
  expect steps(Pattern.wolf.hands().left) == [
    "Point it to the right, with the thumb on top.",
    "Thumb: wide open and straight.",
    "Index, middle, ring and little: straight.",
  ]
}

test "the words agree with where the bones really are" (hand: Hand) {
  wrist = bones.place(hand, Point {})
  ahead = bones.place(hand, point(1.0, 0.0)) - wrist
  thumbward = bones.place(hand, point(0.0, -1.0)) - wrist
  (way, some(side)) = steps(hand)[0].cut(',') else panic("the sentence has two halves")
  for (word, along) in [
    ("right", ahead.x),
    ("left", -ahead.x),
    ("down", ahead.y),
    ("up", -ahead.y),
  ] {
    expect way.contains(word) == (along > 0.383)
  }

  toward = [
    ("right", thumbward.x),
    ("left", -thumbward.x),
    ("under", thumbward.y),
    ("top", -thumbward.y),
  ]
  expect toward.any(((word, along)) => side.contains(word) and along > 0.7)
}

// Both hands have this turn. The right wrist is `along` further out, and `across` clockwise of
// that.
fn apart(turn: Int, along: Int, across: Int) -> Text {
  left = Hand { ..Pattern.wolf.hands().left, turn, reach: -40, shift: -3 }
  wrists(Pair { left, right: Hand { ..left, reach: -40 + along, shift: -3 + across } })
}

test "wrists are together under 5 mm, and a half centimeter rounds up, however they're turned" {
  for turn in -180..=180 {
    for (along, across) in [(0, 0), (4, 0), (4, 2)] {
      expect apart(turn, along, across) == "The wrists are together."
    }

    for (along, across, said) in [(5, 0, 1), (3, 4, 1), (14, 5, 1), (15, 0, 2), (55, 0, 6)] {
      expect apart(turn, along, across).contains(" is {said} cm ")
    }
  }
}

test "a direction gives way to the next one halfway between them" {
  for (turn, way) in [
    (22, "to the right"),
    (23, "down and to the right"),
    (90, "down"),
    (157, "down and to the left"),
    (158, "to the left"),
    (-158, "to the left"),
    (-157, "up and to the left"),
    (-90, "up"),
    (-23, "up and to the right"),
    (-22, "to the right"),
  ] {
    expect apart(turn, 30, 0) == "From the left wrist, the right wrist is 3 cm {way}."
  }
}

// A palm's bones start at the wrist. Each word covers the 135° around its own way.
test "the words for the wrists agree with where the palms are painted" (pair: Pair) {
  gap = bones.palm_bones(pair.right)[0].from - bones.palm_bones(pair.left)[0].from
  (_, some(rest)) = wrists(pair).cut_text(" is ") else {
    expect gap.length() < 5.0
    return
  }

  (number, some(way)) = rest.cut_text(" cm ") else panic("the sentence has a distance")
  centimeters = number.to_float() else panic("the distance is a number")
  expect centimeters >= 1.0 and (centimeters * 10.0 - gap.length()).abs() < 5.000001
  for (word, along) in [("right", gap.x), ("left", -gap.x), ("down", gap.y), ("up", -gap.y)] {
    // This is the sine of 22.5°, where two directions are as near as each other.
    lead = along / gap.length() - 0.38268343
    expect if way.contains(word) { lead > -0.000001 } else { lead < 0.000001 }
  }
}

test "a change is given with its own unit" {
  expect describe(Change { side: :left, joint: :curl(:ring), from: 0, to: 7 })
    == "The left ring finger’s curl went from 0° to 7°."
  expect describe(Change { side: :right, joint: :reach, from: -11, to: -4 })
    == "The right hand’s reach went from -11 mm to -4 mm."
  expect describe(Change { side: :left, joint: :shift, from: 20, to: 8 })
    == "The left hand’s sideways shift went from 20 mm to 8 mm."
  expect describe(Change { side: :right, joint: :turn, from: 3, to: -9 })
    == "The right hand’s turn went from 3° to -9°."
  expect describe(Change { side: :right, joint: :knuckle(:thumb), from: 48, to: 53 })
    == "The right thumb’s knuckle went from 48° to 53°."
}

test curve {
  -15 => "straight"
  17  => "straight"
  18  => "curved"
  49  => "curved"
  50  => "hooked"
  79  => "hooked"
  80  => "curled tight"
}

test lean {
  -16 => ", spread away from the thumb"
  -15 => ""
  15  => ""
  16  => ", leaning toward the thumb"
  54  => ", leaning toward the thumb"
  55  => ", folded at the knuckle"
}

test thumb_pose {
  Bend { knuckle: 24, curl: 60 } => "tucked in and hooked"
  Bend { knuckle: 25, curl: 0 }  => "half open and straight"
  Bend { knuckle: 64, curl: 20 } => "half open and curved"
  Bend { knuckle: 65, curl: 0 }  => "wide open and straight"
}

test "every joint has its own name in a record" {
  expect Set.of(hand.all_joints().map(joint => joint_name(joint))).size == 13
  for finger in Finger.all { expect finger.label.starts_with(finger.name) }
}
