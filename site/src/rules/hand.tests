import json

test "a joint stops at its limit" (hand: Hand) {
  expect hand.moved(:curl(:ring), 500).ring.curl == 100
  expect hand.moved(:curl(:ring), -500).ring.curl == 0
  expect hand.moved(:knuckle(:thumb), -1).thumb.knuckle == 0
  expect hand.moved(:knuckle(:index), -20).index.knuckle == -20
}

test "a saved hand is refused if a finger bends too far" (pair: Pair) {
  saved = json.encode(pair.with_hand(:left, pair.left.moved(:curl(:ring), 100)))
  expect json.try_decode<Pair>(saved) is not none
  expect json.try_decode<Pair>(saved.replace(`"curl":100`, `"curl":101`)) is none
}
