// Builds a mask from rows of text, in which "#" is a set cell.
fn drawn(rows: [Str]) -> Mask {
  cells = rows.join("").bytes.map(byte => byte == '#')
  Mask { corner: Point {}, columns: rows[0].size, cells }
}

test "regions don't join at a corner, or around the picture's edge" {
  mask = drawn(["##.#", "#..#", ".#.."])
  expect mask.regions().map(region => region.sorted()) == [[0, 1, 4], [3, 7], [9]]
  expect drawn(["..", ".."]).regions().is_empty()
}

test "distances agree with measuring to every set cell" (set: List<u8>) {
  blank = Mask { corner: Point {}, columns: 9, cells: List.filled(63, false) }
  cells = set.map(n => Int(n) % 63) + [40]
  for cell, found in blank.select(cell => cells.has(cell)).distances() {
    gaps = cells.map(other => blank.center_of(cell).distance(blank.center_of(other)))
    exact = gaps.min() else panic("cell 40 is set")
    expect exact - 0.001 <= found <= exact * 1.09
  }
}

test "a span runs from the first set cell to the last, whatever lies between" {
  mask = drawn([".......", "...#...", ".#.....", ".....#.", "......."])
  expect (mask.span(:across), mask.span(:down)) == (5, 3)
  expect drawn(["#"]).span(:down) == 1 and drawn(["..", ".."]).span(:across) == 0
}
