import ./hand { Bend, Hand }

// A search found these poses, one for each species in order. Each hand has its turn, reach, shift
// and flip, and then a knuckle and a curl for each finger.
const specimens: List<Text> = [
  "-85 -27 -5 0 6 7 50 15 -8 12 8 9 89 48 -97 9 8 1 5 31 11 20 15 2 16 7 77 18",
  "-13 -18 5 0 2 -8 -1 11 76 10 34 11 -22 60 -78 -21 -8 1 59 -1 26 23 -7 20 -9 6 69 16",
  "97 3 8 1 25 44 63 4 72 6 33 2 90 12 -151 -27 -12 0 41 27 59 1 16 90 -33 87 39 19",
  "133 -26 -11 1 28 -14 64 0 77 2 20 42 -29 17 109 7 11 0 25 28 73 12 39 13 -1 92 40 6",
  "-166 -25 -14 0 25 51 40 33 78 13 62 0 64 16 117 1 20 1 31 11 28 3 10 3 -8 3 -27 3",
  "73 -7 3 0 59 -5 -27 18 34 96 82 12 77 10 -164 -28 -2 0 52 11 28 3 10 3 -8 3 -27 3",
  "-39 -20 -11 0 10 0 -19 6 21 64 52 44 -18 17 -98 5 -18 0 41 18 28 3 10 3 -8 3 -27 3",
  "-58 -26 -13 0 5 9 47 5 63 8 28 0 22 6 39 3 6 0 21 32 28 3 10 3 -8 3 -27 3",
  "-48 -17 -13 0 28 2 77 6 5 11 37 19 30 14 70 -2 10 0 52 56 28 3 10 3 -8 3 -27 3",
  "78 -20 -12 1 80 -10 16 9 -14 5 -7 1 -23 16 -179 5 10 1 67 -7 28 3 10 3 -8 3 -27 3",
  "65 -8 -11 1 71 57 -25 16 48 13 69 7 24 17 25 -17 11 0 8 55 28 3 10 3 -8 3 -27 3",
  "29 2 5 1 25 36 28 0 0 11 68 19 28 7 92 6 1 0 37 39 28 3 10 3 -8 3 -27 3",
  "-12 1 -20 0 76 34 40 100 -14 48 0 11 59 4 -125 10 -16 1 44 -15 28 3 10 3 -8 3 -27 3",
  "-11 12 7 1 21 60 77 19 38 17 -1 1 49 81 88 -20 6 1 33 -2 28 3 10 3 -8 3 -27 3",
  "47 -10 1 0 73 20 51 16 48 5 83 10 13 3 -47 -4 4 1 40 46 28 3 10 3 -8 3 -27 3",
  "40 -8 12 1 53 59 -2 15 72 20 47 13 -26 97 -159 -12 -17 1 0 10 28 3 10 3 -8 3 -27 3",
  "-29 -28 7 0 28 -12 75 13 -28 7 41 14 38 82 47 -8 4 0 74 48 62 10 55 10 31 7 38 8",
  "-145 7 -9 1 85 25 15 1 90 17 4 14 29 10 74 9 14 1 50 32 28 3 10 3 -8 3 -27 3",
  "-88 11 -20 0 45 -13 31 11 17 18 75 42 32 16 -8 1 4 1 75 42 28 3 10 3 -8 3 -27 3",
  "-44 13 5 0 41 15 48 6 15 11 4 15 4 20 32 -6 -16 1 11 21 28 3 10 3 -8 3 -27 3",
  "-10 5 16 1 69 60 20 6 -18 13 47 15 -15 12 -69 -5 9 0 50 -4 28 3 10 3 -8 3 -27 3",
  "122 -13 -1 0 1 22 45 9 28 20 17 13 78 90 -92 1 -12 1 68 32 28 3 10 3 -8 3 -27 3",
  "-41 -6 0 1 72 23 78 20 14 9 8 21 16 17 46 -23 13 1 77 45 28 3 10 3 -8 3 -27 3",
  "-56 4 -14 1 75 10 42 12 84 51 -14 18 -14 78 -74 15 6 1 84 47 28 3 10 3 -8 3 -27 3",
  "126 -22 -3 0 47 -9 9 44 69 20 78 0 -16 91 -19 -4 -10 0 34 60 28 3 10 3 -8 3 -27 3",
  "-22 -7 -6 1 64 -7 19 89 57 15 -4 14 9 17 -113 -11 10 1 45 38 28 3 10 3 -8 3 -27 3",
  "-153 -21 -4 1 77 21 13 6 70 3 23 5 6 13 56 -10 9 0 73 -6 28 3 10 3 -8 3 -27 3",
  "-25 -24 0 1 12 32 17 12 -19 6 51 13 -20 56 161 -21 -7 1 74 0 28 3 10 3 -8 3 -27 3",
  "67 -14 16 1 35 -11 38 63 15 11 -8 1 59 30 -16 -13 3 0 70 15 28 3 10 3 -8 3 -27 3",
  "32 3 8 1 83 -8 -12 46 -6 12 -3 12 -30 0 -161 -9 -18 1 54 26 28 3 10 3 -8 3 -27 3",
  "20 4 7 1 30 8 50 1 19 20 37 43 20 3 -68 10 -14 0 36 32 28 3 10 3 -8 3 -27 3",
  "42 0 5 0 75 19 29 17 -18 7 26 38 -30 15 -35 3 9 0 84 -3 28 3 10 3 -8 3 -27 3",
]

fn hand_from(numbers: [Int]) -> Hand {
  bends = numbers[4..].chunks(2).map(two => Bend { knuckle: two[0], curl: two[1] })
  Hand {
    turn: numbers[0],
    reach: numbers[1],
    shift: numbers[2],
    is_flipped: numbers[3] == 1,
    thumb: bends[0],
    index: bends[1],
    middle: bends[2],
    ring: bends[3],
    little: bends[4],
  }
}

fn pair_from(specimen: Str) -> Pair {
  numbers = specimen.words().list().filter_map(word => word.to_int())
  Pair { left: hand_from(numbers[..14]), right: hand_from(numbers[14..]) }
}

test "every species can be made with two hands" {
  expect Set.of(Species.all.map(kind => kind.features.map(feature => feature.name).join(" "))).size
    == 32
  for i, kind in Species.all { expect of(pair_from(specimens[i])).species == kind }
}

test "it makes no difference which hand casts which part of the outline" (pair: Pair) {
  set_time_limit(120s)
  expect of(pair).marks == of(Pair { left: pair.right, right: pair.left }).marks
}

// Measured by their bones, as they once were, these two are 195 and 194 mm tall.
test "a fingertip that moves too little to change the outline doesn't change the height" {
  first = pair_from(
    "136 -6 1 1 33 19 -34 91 -10 34 15 70 2 21 -153 -11 12 0 78 4 26 50 28 55 -8 41 47 23"
  )
  second = first.with_hand(:left, first.left.moved(:curl(:little), 22))
  expect shadow.outline(first) == shadow.outline(second)
  expect of(first).bounds.height() > 194.0 > of(second).bounds.height()
  expect of(first).height == 195 and of(second).height == 195
}

// A round fingertip can reach 0.1 mm past a line of cells and miss them all. The grid can add a
// cell of 2.5 mm at each end, and rounding up adds half a millimeter.
test "an animal is judged to be as large as it's drawn, and hardly any larger" (pair: Pair) {
  set_time_limit(120s)
  (seen, box) = (of(pair), bones.bounds(bones.of_pair(pair)))
  expect -0.1 <= F64(seen.height) - box.height() <= 5.5
  expect -0.1 <= F64(seen.width) - box.width() <= 5.5
}

// Two hands that point the same way can slide sideways together, and keep their outline.
fn slid(pair: Pair, distance: Int) -> Pair {
  Pair {
    left: pair.left.moved(:shift, pair.left.shift + distance),
    right: pair.right.moved(:shift, pair.right.shift + distance),
  }
}

test "a mouth that's just 45 mm deep is a mouth, wherever the hands are held" {
  goose =
    pair_from("-52 -21 0 0 15 -3 28 10 30 67 23 45 87 13 -52 -63 7 1 64 8 65 47 16 32 -32 5 -3 43")
  expect [0, 1].map(distance => of(slid(goose, distance)).species) == [:goose, :goose]
}

test "a wrist whose edge is just on the grid adds as much height, wherever the hands are held" {
  pair = pair_from(
    "55 -37 0 0 29 29 86 17 67 63 51 17 68 50 55 -62 -3 0 71 19 -34 69 -15 45 -32 22 -9 3"
  )
  expect of(pair).height == of(slid(pair, 1)).height
}

test "an outline is judged alike wherever it's held" (drawn: Pair, distance: u8) {
  set_time_limit(120s)
  pair = Pair { ..drawn, right: drawn.right.moved(:turn, drawn.left.turn) }
  room = 20 - max(pair.left.shift, pair.right.shift)
  (here, there) = (of(pair), of(slid(pair, min(1 + Int(distance) % 40, room))))
  expect (here.species, here.width, here.height) == (there.species, there.width, there.height)
}
