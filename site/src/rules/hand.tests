import json

test "a joint stops at its limit" (hand: Hand) {
  expect hand.moved(:curl(:ring), 500).ring.curl == 100
  expect hand.moved(:curl(:ring), -500).ring.curl == 0
  expect hand.moved(:knuckle(:thumb), -1).thumb.knuckle == 0
  expect hand.moved(:knuckle(:index), -20).index.knuckle == -20
}

test "a saved hand is refused if a finger bends too far" (pair: Pair) {
  saved = json.encode(pair.with_hand(:left, pair.left.moved(:curl(:ring), 100)))
  expect json.try_decode<Pair>(saved) is not none
  expect json.try_decode<Pair>(saved.replace(`"curl":100`, `"curl":101`)) is none
}

// A saved hand whose joints are all at 0, but for one.
fn saved_with(joint: Joint, value: Int) -> Text {
  at = Map.of(all_joints(), each => (each, if each == joint { value } else { 0 }))
  fingers = Finger.all.map(finger => {
    "\"{finger.name}\":\{\"knuckle\":{at[:knuckle(finger)]},\"curl\":{at[:curl(finger)]}}"
  })

  whole = "\"turn\":{at[:turn]},\"reach\":{at[:reach]},\"shift\":{at[:shift]},\"is_flipped\":false"
  "\{{whole},{fingers.join(",")}}"
}

test "every joint of a saved hand is read up to its limits, and not a step further" {
  var ranges: List<(Joint, Int, Int)> = [
    (:turn, -180, 180), (:reach, -75, 15), (:shift, -20, 20),
    (:knuckle(:thumb), 0, 85), (:curl(:thumb), -15, 60),
  ]
  for finger in Finger.all[1..] {
    ranges.extend([(:knuckle(finger), -35, 90), (:curl(finger), 0, 100)])
  }

  for (joint, low, high) in ranges {
    for value in [low - 1, low, high, high + 1] {
      saved = "\{\"left\":{saved_with(:turn, 0)},\"right\":{saved_with(joint, value)}}"
      found = json.try_decode<Pair>(saved)?.right.at(joint)
      expect found == if low <= value <= high { some(value) } else { none }
    }
  }
}
