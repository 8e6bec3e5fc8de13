import ./bones
import ./patterns { Pattern }
import ./point { Point, point }

test "fingers that bend alike are described together" {
  expect steps(Pattern.wolf.hands().left) == [
    "Point it to the right, with the thumb on top.",
    "Thumb: wide open and straight.",
    "Index, middle, ring and little: straight.",
  ]
}

test "the words agree with where the bones really are" (hand: Hand) {
  wrist = bones.place(hand, Point {})
  ahead = bones.place(hand, point(1.0, 0.0)) - wrist
  thumbward = bones.place(hand, point(0.0, -1.0)) - wrist
  (way, some(side)) = steps(hand)[0].cut(',') else panic("the sentence has two halves")
  for (word, along) in [
    ("right", ahead.x),
    ("left", -ahead.x),
    ("down", ahead.y),
    ("up", -ahead.y),
  ] {
    expect way.contains(word) == (along > 0.383)
  }

  toward = [
    ("right", thumbward.x),
    ("left", -thumbward.x),
    ("under", thumbward.y),
    ("top", -thumbward.y),
  ]
  expect toward.any(((word, along)) => side.contains(word) and along > 0.7)
}

test "a change is given with its own unit" {
  expect describe(Change { side: :left, joint: :curl(:ring), from: 0, to: 7 })
    == "The left ring finger’s curl went from 0° to 7°."
  expect describe(Change { side: :right, joint: :reach, from: -11, to: -4 })
    == "The right hand’s reach went from -11 mm to -4 mm."
}
