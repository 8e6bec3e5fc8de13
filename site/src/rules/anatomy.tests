// These outlines are drawn from discs and sticks, with no hands involved.
import ./bones { Bone }
import ./point { heading }
import ./shadow

fn stick(from: Point, to: Point, radius: F64) -> Bone {
  Bone { from, to, from_radius: radius, to_radius: radius }
}

fn ball(center: Point, radius: F64) -> Bone { stick(center, center + point(0.1, 0.0), radius) }

// A ball of radius 50, with a thin stick in each of these directions.
fn spiky(directions: [F64], length: F64 = 75.0) -> Mask {
  sticks = directions.map(way => stick(Point {}, heading(way) * (40.0 + length), 10.0))
  shadow.cast(sticks + [ball(Point {}, 50.0)])
}

fn pierced(radius: F64, center: Point) -> Mask {
  whole = spiky([])
  whole.select(cell => whole.cells[cell] and whole.center_of(cell).distance(center) > radius)
}

// Two thick lips that part at this angle, and face this way.
fn lips(gape: F64, way: F64 = 0.0) -> Mask {
  shadow.cast([-0.5, 0.5].map(side => stick(Point {}, heading(way + gape * side) * 150.0, 22.0)))
}

fn found(outline: Mask) -> List<Feature> { features(examine(outline)) }

test "a plain ball has no features" { expect examine(spiky([])) == [] }

test "an ear is long and thin, and points up" {
  [mark] = examine(spiky([-90.0])) else panic("there should be one mark")
  expect mark.feature == :ears and mark.at.distance(point(0.0, -125.0)) < 8.0
  expect examine(spiky([-125.0, -55.0])).map(ear => ear.feature) == [:ears, :ears]
  expect found(spiky([-90.0], length: 20.0)) == []
  expect found(spiky([-30.0])) == [] and found(spiky([180.0])) == []
  expect found(shadow.cast([ball(Point {}, 50.0), stick(Point {}, point(0.0, -120.0), 22.0)])) == []
}

test "it takes two legs to stand" {
  expect found(spiky([90.0])) == []
  expect found(spiky([70.0, 110.0])) == [:legs]
  expect found(spiky([55.0, 78.0, 101.0, 124.0])) == [:legs]
  expect found(spiky([30.0, 150.0])) == []
}

test "four prongs in a close fan are a wing, and are neither ears nor jaws" {
  expect found(spiky([-125.0, -102.0, -79.0, -56.0])) == [:wing]
  expect found(spiky([-37.0, -12.0, 12.0, 37.0])) == [:wing]
  expect found(spiky([-125.0, -102.0, -79.0])) == [:ears]
  expect found(spiky([-170.0, -125.0, -80.0, -35.0])) == [:ears]
}

test "an eye is a hole with shadow all around it" {
  [mark] = examine(pierced(7.0, point(20.0, -10.0))) else panic("there should be one mark")
  expect mark.feature == :eye and mark.at.distance(point(20.0, -10.0)) < 2.0
  expect found(pierced(3.0, Point {})) == []
  expect found(pierced(12.0, point(45.0, 0.0))) == []
}

test "jaws are a deep notch that opens to the front" {
  expect found(lips(40.0)) == [:jaws]
  expect found(lips(40.0, way: 20.0)) == [:jaws]
  expect found(lips(15.0)) == []
  expect found(lips(40.0, way: 180.0)) == []
  expect found(lips(40.0, way: -90.0)) == []
  expect found(lips(140.0)) == []
}
