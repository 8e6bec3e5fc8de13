import ./patterns { Pattern }

test "the outline is dark just where a bone stops the light" (pair: Pair) {
  set_time_limit(120s)
  (shade, solids) = (outline(pair), bones.of_pair(pair))
  for cell in 0..shade.cells.size by 7 {
    expect shade.cells[cell] == solids.any(bone => bone.covers(shade.center_of(cell)))
  }
}

test "the outline leaves no bone out, and has light all around it" (pair: Pair) {
  set_time_limit(120s)
  shade = outline(pair)
  box = bones.bounds(bones.of_pair(pair))
  last = shade.center_of(shade.cells.size - 1)
  expect shade.corner.x < box.left and shade.corner.y < box.top
  expect last.x > box.right and last.y > box.bottom
}

// Only an animal's pose is saved, so a change to a hand's flesh could alter any family's species.
test "the classic poses cast just as much shadow as they always have" {
  expect Pattern.all.map(pattern => outline(pattern.hands()).cells.count(is_dark => is_dark))
    == [4075, 4090, 4059, 3880, 4659, 3767]
}
