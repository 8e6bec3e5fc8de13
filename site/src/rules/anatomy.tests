// These outlines are drawn from discs and sticks, with no hands involved.
import ./bones { Bone }
import ./point { heading }
import ./shadow

fn stick(from: Point, to: Point, radius: F64) -> Bone {
  Bone { from, to, from_radius: radius, to_radius: radius }
}

fn ball(center: Point, radius: F64) -> Bone { stick(center, center + point(0.1, 0.0), radius) }

// A ball of radius 50, with a thin stick in each of these directions.
fn spiky(directions: [F64], length: F64 = 75.0) -> Mask {
  sticks = directions.map(way => stick(Point {}, heading(way) * (40.0 + length), 10.0))
  shadow.cast(sticks + [ball(Point {}, 50.0)])
}

fn pierced(radius: F64, center: Point) -> Mask {
  whole = spiky([])
  whole.select(cell => whole.cells[cell] and whole.center_of(cell).distance(center) > radius)
}

// Two thick lips that part at this angle, and face this way.
fn lips(gape: F64, way: F64 = 0.0) -> Mask {
  shadow.cast([-0.5, 0.5].map(side => stick(Point {}, heading(way + gape * side) * 150.0, 22.0)))
}

fn found(outline: Mask) -> List<Feature> { features(examine(outline)) }

test "a plain ball has no features" { expect examine(spiky([])) == [] }

test "an ear is long and thin, and points up" {
  [mark] = examine(spiky([-90.0])) else panic("there should be one mark")
  expect mark.feature == :ears and mark.at.distance(point(0.0, -125.0)) < 8.0
  expect examine(spiky([-125.0, -55.0])).map(ear => ear.feature) == [:ears, :ears]
  expect found(spiky([-90.0], length: 20.0)) == []
  expect found(spiky([-30.0])) == [] and found(spiky([180.0])) == []
  expect found(shadow.cast([ball(Point {}, 50.0), stick(Point {}, point(0.0, -120.0), 22.0)])) == []
}

test "it takes two legs to stand" {
  expect found(spiky([90.0])) == []
  expect found(spiky([70.0, 110.0])) == [:legs]
  expect found(spiky([55.0, 78.0, 101.0, 124.0])) == [:legs]
  expect found(spiky([30.0, 150.0])) == []
}

test "four prongs in a close fan are a wing, and are neither ears nor jaws" {
  expect found(spiky([-125.0, -102.0, -79.0, -56.0])) == [:wing]
  expect found(spiky([-37.0, -12.0, 12.0, 37.0])) == [:wing]
  expect found(spiky([-125.0, -102.0, -79.0])) == [:ears]
  expect found(spiky([-170.0, -125.0, -80.0, -35.0])) == [:ears]
}

test "an eye is a hole with shadow all around it" {
  [mark] = examine(pierced(7.0, point(20.0, -10.0))) else panic("there should be one mark")
  expect mark.feature == :eye and mark.at.distance(point(20.0, -10.0)) < 2.0
  expect found(pierced(3.0, Point {})) == []
  expect found(pierced(12.0, point(45.0, 0.0))) == []
}

test "jaws are a deep notch that opens to the front" {
  expect found(lips(40.0)) == [:jaws]
  expect found(lips(40.0, way: 20.0)) == [:jaws]
  expect found(lips(15.0)) == []
  expect found(lips(40.0, way: 180.0)) == []
  expect found(lips(40.0, way: -90.0)) == []
  expect found(lips(140.0)) == []
}

// The tests below try each measurement from both sides, as closely as the grid allows. A picture is
// 80 cells square, with light along its edges, and `is_dark` takes a column and a row.
fn picture(is_dark: fn(Int, Int) -> Bool) -> Mask {
  cells = List.filled_by(80 * 80, cell => {
    (column, row) = (cell % 80, cell / 80)
    0 < column < 79 and 0 < row < 79 and is_dark(column, row)
  })

  Mask { corner: Point {}, columns: 80, cells }
}

test "a hole of 62.5 mm² is an eye, and one of 56.25 mm² isn't" {
  expect found(picture((column, row) => not (row == 40 and 30 <= column < 40))) == [:eye]
  expect found(picture((column, row) => not (row == 40 and 30 <= column < 39))) == []
}

// The middles of two cells that touch at a corner are 3.54 mm apart.
test "the grid can miss a gap of 2 mm in the rim of an eye, but not one of 3.6 mm" {
  ring = pierced(12.0, Point {})
  for (gap, can_be_missed) in [(2.0, true), (3.6, false)] {
    outlines = List.filled_by(72, i => ring.select(cell => {
      along = ring.center_of(cell).turned(F64(i) * 5.0)
      ring.cells[cell] and not (along.x > 0.0 and along.y.abs() <= gap / 2.0)
    }))

    expect outlines.any(outline => found(outline).has(:eye)) == can_be_missed
  }
}

test "each hole is judged by its own area" {
  expect found(picture((column, row) => not (row is 30 | 50 and 30 <= column < 39))) == []
  marks = examine(picture((column, row) => not (row is 30 | 50 and 30 <= column < 41)))
  expect marks.map(mark => mark.at) == [point(87.5, 75.0), point(87.5, 125.0)]
}

// A slab with a post on top, which is this many cells wide and tall.
fn post(width: Int, height: Int) -> Mask {
  picture((column, row) => row >= 50 or (30 <= column < 30 + width and row >= 50 - height))
}

test "an ear can be 35 mm thick, but not 37.5 mm" {
  expect found(post(14, 40)) == [:ears] and found(post(15, 40)) == []
}

test "a thin ear has to stand 35 mm out of a flat head" {
  expect found(post(3, 14)) == [:ears] and found(post(3, 13)) == []
}

// Two thin posts on a slab, with the gap between them filled to this height, in cells.
fn forked_post(joined: Int) -> Mask {
  picture((column, row) => {
    row >= 50 or (30 <= column < 35 and row >= if column == 32 { 50 - joined } else { 20 })
  })
}

test "two ears that are joined at their roots are still two" {
  // The slab's core begins 5 cells further down, so these joins end 30 and 32.5 mm from it.
  expect examine(forked_post(7)).size == 2 and examine(forked_post(8)).size == 1
}

// What's made of prongs that all point one way, with their tips in a row.
fn row_of_prongs(count: Int, degrees: F64, gap: F64 = 100.0) -> List<Feature> {
  features(limbs(List.filled_by(count, i => Prong { tip: point(F64(i) * gap, 0.0), degrees })))
}

test "ears and legs lean up to 45 degrees, either way" {
  for lean in [-45.0, 45.0] {
    expect row_of_prongs(1, -90.0 + lean) == [:ears] and row_of_prongs(2, 90.0 + lean) == [:legs]
  }

  for lean in [-45.1, 45.1] {
    expect row_of_prongs(1, -90.0 + lean) == [] and row_of_prongs(2, 90.0 + lean) == []
  }
}

test "a wing takes four feathers, with tips up to 62 mm apart" {
  expect row_of_prongs(4, 180.0, gap: 62.0) == [:wing]
  expect row_of_prongs(4, 180.0, gap: 62.1) == [] and row_of_prongs(3, 180.0, gap: 62.0) == []
}

// A block with a wedge cut from its front, in cells. The wedge widens from 1 to `gape` over `depth`
// columns, while its middle sinks by `drop`.
fn wedge(depth: Int, gape: Int, drop: Int = 0) -> Mask {
  picture((column, row) => {
    along = column - (78 - depth)
    opening = 1 + (gape - 1) * along / depth
    top = 40 - drop / 2 + drop * along / depth - opening / 2
    along < 0 or not (top <= row < top + opening)
  })
}

fn has_jaws(outline: Mask) -> Bool { found(outline).has(:jaws) }

test "a mouth is at least 45 mm deep, and gapes at least 30 mm" {
  expect has_jaws(wedge(18, 20)) and not has_jaws(wedge(17, 20))
  expect has_jaws(wedge(30, 12)) and not has_jaws(wedge(30, 11))
}

test "lips that are over 110 mm apart add nothing to a mouth's depth" {
  // A gape of 43 cells puts the middles of the lips' cells 110 mm apart.
  expect has_jaws(wedge(18, 43)) and not has_jaws(wedge(18, 44))
}

test "a mouth slopes by up to 35 degrees, either way" {
  // A drop of 20 in 30 is 33.7 degrees, and one of 22 is 36.3.
  expect has_jaws(wedge(30, 21, drop: 20)) and has_jaws(wedge(30, 21, drop: -20))
  expect not has_jaws(wedge(30, 21, drop: 22)) and not has_jaws(wedge(30, 21, drop: -22))
}

test "a slot that doesn't widen isn't a mouth" {
  expect not has_jaws(picture((column, row) => column < 40 or not (30 <= row < 50)))
}
