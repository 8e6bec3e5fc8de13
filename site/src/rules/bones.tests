const straight = Bend { knuckle: 0, curl: 0 }

const flat = Hand {
  turn: 0,
  reach: 0,
  shift: 0,
  is_flipped: false,
  thumb: straight,
  index: straight,
  middle: straight,
  ring: straight,
  little: straight,
}

fn is_at(found: Point, x: F64, y: F64) -> Bool { found.distance(point(x, y)) < 0.01 }

test "a fingertip is where its joints put it" {
  // The middle finger's knuckle is at (83, -8), and the finger is 92 long.
  expect is_at(fingertip(flat, :middle), 175.0, -8.0)
  expect is_at(fingertip(flat.moved(:knuckle(:middle), 90), :middle), 83.0, -100.0)
  expect is_at(fingertip(flat.moved(:curl(:middle), 90), :middle), 113.41, -45.0)
  expect is_at(fingertip(flat.moved(:turn, -90), :middle), -8.0, -175.0)
  expect is_at(fingertip(flat.moved(:reach, -50).moved(:shift, 20), :middle), 125.0, 12.0)
  expect is_at(fingertip(Hand { ..flat, is_flipped: true }, :middle), 175.0, 8.0)
}

test "no pose stretches a finger or parts it from the palm" (hand: Hand, finger: Finger) {
  found = finger_bones(hand, finger)
  expect found.size == 3
  expect palm_bones(hand).any(bone => bone.covers(found[0].from))
  for i, bone in found {
    expect bone.from.distance(bone.to).is_near(build(finger).lengths[i], 0.001)
    expect i == 0 or bone.from == found[i - 1].to
  }
}

test "every palm covers the origin, so two hands always make one shadow" (hand: Hand) {
  expect palm_bones(hand).any(bone => bone.covers(Point {}))
}

test "a bone covers what a disc does as it slides from end to end" {
  bone = Bone { from: Point {}, to: point(40.0, 10.0), from_radius: 22.0, to_radius: 8.0 }
  for x in -30..60 {
    for y in -30..30 {
      spot = point(F64(x), F64(y))
      gaps = List.filled_by(101, i => {
        share = F64(i) / 100.0
        spot.distance(bone.to * share) - (22.0 - 14.0 * share)
      })

      gap = gaps.min() else panic("there are 101 discs")
      expect gap.abs() < 0.01 or bone.covers(spot) == (gap < 0.0)
    }
  }
}

test "the bounds reach the edge of the flesh" {
  bone = Bone { from: Point {}, to: point(40.0, 20.0), from_radius: 22.0, to_radius: 8.0 }
  expect bounds([bone]) == Bounds { left: -22.0, top: -22.0, right: 48.0, bottom: 28.0 }
}
