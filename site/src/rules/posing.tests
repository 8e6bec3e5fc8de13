import ./patterns { Pattern }
import ./point { point }

const wolf = Pattern.wolf.hands()

test "a fingertip follows the pointer to anywhere that it can reach" (
  hand: Hand,
  goal: Hand,
  finger: Finger,
) {
  set_time_limit(120s)
  target = tip_if_bent(hand, finger, goal.bend(finger))
  after = pulled(hand, :tip(finger), bones.fingertip(hand, finger), target, hand)
  is_snapped_back = after == hand and bones.fingertip(hand, finger).distance(target) <= 14.0
  expect is_snapped_back or bones.fingertip(after, finger).distance(target) < 3.0
}

test "a handle that's pressed and not moved changes nothing" (hand: Hand, handle: Handle) {
  expect pulled(hand, handle, point(30.0, 40.0), point(30.0, 40.0), hand) == hand
}

test "a hand turns the short way round, and slides along its own length" {
  upright = wolf.left.moved(:turn, -90)
  expect pulled(upright, :palm, point(0.0, -50.0), point(-50.0, 50.0), upright).turn == 135
  slid = pulled(upright, :wrist, Point {}, point(7.0, -10.0), upright)
  expect (slid.reach, slid.shift) == (-15 + 10, -12 + 7)
}

test "a press finds the nearest knob, then the front hand, and otherwise nothing" {
  tip = bones.fingertip(wolf.right, :little)
  expect handle_at(wolf, :left, tip) == (Side.right, Handle.tip(:little))
  expect handle_at(wolf, :left, point(25.0, 0.0)) == (Side.left, Handle.palm)
  expect handle_at(wolf, :right, point(25.0, 0.0)) == (Side.right, Handle.palm)
  expect handle_at(wolf, :left, point(-150.0, 0.0)) is none
}

test "beside two wrists, a near miss takes the top one if they overlap, and otherwise the nearer" {
  // The wolf's wrists are 11 mm apart, so the middle of each is under the other's disc.
  expect handle_at(wolf, :left, wrist(wolf.right)) == (Side.left, Handle.wrist)
  expect handle_at(wolf, :left, wrist(wolf.right) + point(0.0, 11.0)) == (Side.right, Handle.wrist)
  expect handle_at(wolf, :left, wrist(wolf.right) + point(0.0, 20.0)) == (Side.left, Handle.wrist)

  // The spider's are 27 mm apart.
  spider = Pattern.spider.hands()
  expect handle_at(spider, :left, wrist(spider.right) + point(0.0, -20.0))
    == (Side.right, Handle.wrist)
}

test "every pattern can be finished by dragging each loose fingertip near its ring" {
  for pattern in Pattern.all {
    guide = pattern.hands()
    var pair = pattern.unfinished()
    expect strays(pair, guide).size >= 3
    for (side, finger) in strays(pair, guide) {
      tip = bones.fingertip(pair.hand(side), finger)
      expect handle_at(pair, side.other(), tip) == (side, Handle.tip(finger))
      near_ring = bones.fingertip(guide.hand(side), finger) + point(6.0, -6.0)
      pair = pair.with_hand(
        side,
        pulled(pair.hand(side), :tip(finger), tip, near_ring, guide.hand(side)),
      )
    }

    expect pair == guide
  }
}
