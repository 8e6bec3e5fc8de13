// Finds an animal's features and size in its outline. Nothing here can see the hands that cast it.
// Lengths are in millimeters at life size, and the animal faces right.
import ./mask { Axis, Mask, cell_size, cell_tenths }
import ./point { Point, point }

pub type Feature = ears | eye | jaws | legs | wing

// One place where a feature was found. An animal with two ears has two marks.
pub data Mark { feature: Feature, at: Point }

const smallest_eye = 60.0  // This is an area, in square millimeters.

// Whatever is too thin to hold a disc of this radius may be a prong.
const trunk_radius = 18.0
const prong_root = 14.0
const shortest_prong = 32.0

// An ear or a leg leans no further than this from the vertical, in degrees.
const widest_lean = 45.0

const feathers_in_a_wing = 4
const widest_feather_gap = 62.0

const shallowest_mouth = 45.0
const narrowest_gape = 30.0
const widest_gape = 110.0
const steepest_mouth = 35.0

// Something thin that sticks out. `degrees` is the way that it points, clockwise from the front.
data Prong { tip: Point, degrees: F64 }

// The outline has to have light along its edges.
pub fn examine(outline: Mask) -> List<Mark> {
  claim features(result) == features(marks_in(Mask { ..outline, corner: Point {} }))

  // It's examined at the origin, or rounding would make a close call depend on where it lies.
  marks = marks_in(Mask { ..outline, corner: Point {} })
  marks.map(mark => Mark { ..mark, at: mark.at + outline.corner })
}

fn marks_in(outline: Mask) -> List<Mark> {
  // The first region of light is the one around the animal, and the rest are holes.
  light = outline.inverted().regions()
  var solid = copy outline
  for hole in light[1..] {
    for cell in hole { solid.cells[cell] = true }
  }

  limb_marks = limbs(prongs(solid))
  feathers = limb_marks.filter(mark => mark.feature == :wing)
  eyes(outline, light[1..]) + limb_marks + jaws(solid, feathers)
}

pub fn features(marks: [Mark]) -> List<Feature> {
  Feature.all.filter(feature => marks.any(mark => mark.feature == feature))
}

// An outline's width or height, rounded up to a millimeter. It's taken from the light on one side
// to the light on the other, since the true edge may be anywhere short of the first light cell.
pub fn measure(outline: Mask, axis: Axis) -> u16 {
  claim 0 <= 2 * result - 5 * (outline.span(axis) + 1) <= 1

  u16(((outline.span(axis) + 1) * cell_tenths).ceil_div(10))
}

fn eyes(outline: Mask, holes: [List<Int>]) -> List<Mark> {
  // A cell is 6.25 mm², so it takes ten to make README.md's 60.
  claim result.size == holes.count(hole => hole.size >= 10)
  claim every mark in result { mark.feature == :eye }

  holes
    .filter(hole => F64(hole.size) * cell_size * cell_size >= smallest_eye)
    .map(hole => Mark { feature: :eye, at: outline.middle_of(hole) })
}

fn prongs(solid: Mask) -> List<Prong> {
  depth = solid.inverted().distances()
  from_core = solid.select(cell => depth[cell] > trunk_radius).distances()

  // Cutting a little way out from the trunk parts fingers that touch at their roots.
  cut = trunk_radius + prong_root
  var found = List<Prong>()
  for piece in solid.select(cell => solid.cells[cell] and from_core[cell] > cut).regions() {
    end = piece.max_by(cell => from_core[cell]) else continue
    root = piece.filter(cell => from_core[cell] < cut + 2.0 * cell_size)
    if root.is_empty() or from_core[end] < trunk_radius + shortest_prong { continue }
    tip = solid.center_of(end)
    found.push(Prong { tip, degrees: (solid.middle_of(piece) - solid.middle_of(root)).degrees() })
  }

  found
}

// Two prongs or more that point down are legs. Of the rest, a close fan is a wing, and any other
// that points up is an ear.
fn limbs(all: [Prong]) -> List<Mark> {
  down = all.filter(prong => points(prong, 90.0))
  others = all.filter(prong => not points(prong, 90.0))
  var marks = List<Mark>()
  if down.size >= 2 {
    marks.extend(down.map(leg => Mark { feature: :legs, at: leg.tip }))
  }

  for prong in others {
    if fan_size(prong, others) >= feathers_in_a_wing {
      marks.push(Mark { feature: :wing, at: prong.tip })
    } else if points(prong, -90.0) {
      marks.push(Mark { feature: :ears, at: prong.tip })
    }
  }

  marks
}

fn points(prong: Prong, degrees: F64) -> Bool { (prong.degrees - degrees).abs() <= widest_lean }

// How many prongs can be reached from this one by short hops from tip to tip.
fn fan_size(start: Prong, all: [Prong]) -> Int {
  var fan: List<Point> = [start.tip]
  loop {
    next = all.first_where(prong => {
      not fan.has(prong.tip) and fan.any(tip => tip.distance(prong.tip) <= widest_feather_gap)
    }) else return fan.size

    fan.push(next.tip)
  }
}

// The gap between two feathers may be shaped like a mouth, but it isn't one.
fn jaws(solid: Mask, feathers: [Mark]) -> List<Mark> {
  var marks = List<Mark>()
  for notch in between_lips(solid).regions() {
    opening = mouth_opening(solid, notch) else continue
    if feathers.count(feather => feather.at.distance(opening) <= widest_feather_gap) < 2 {
      marks.push(Mark { feature: :jaws, at: solid.middle_of(notch) })
    }
  }

  marks
}

// A mouth is a deep, level notch that widens toward the front. This finds the middle of its
// opening, or none if the notch has another shape.
fn mouth_opening(solid: Mask, notch: [Int]) -> Point? {
  columns = notch.map(cell => cell % solid.columns)
  (back, front) = (try columns.min(), try columns.max())
  throat = notch.filter(cell => cell % solid.columns == back)
  opening = notch.filter(cell => cell % solid.columns == front)
  axis = solid.middle_of(opening) - solid.middle_of(throat)
  gape = opening.count(cell => not solid.cells[cell + 1])

  if gape <= throat.size or F64(gape) * cell_size < narrowest_gape { return none }
  if axis.x < shallowest_mouth or axis.degrees().abs() > steepest_mouth { return none }
  solid.middle_of(opening)
}

// The light that has shadow both above and below it, no further apart than jaws can gape.
fn between_lips(solid: Mask) -> Mask {
  rows = List.filled_by(solid.rows(), row => row)
  var gaps = solid.select(_ => false)
  for column in 0..solid.columns {
    dark_rows = rows.filter(row => solid.cells[row * solid.columns + column])
    for i in 1..dark_rows.size {
      (upper, lower) = (dark_rows[i - 1], dark_rows[i])
      if F64(lower - upper) * cell_size > widest_gape { continue }
      for row in upper + 1..lower { gaps.cells[row * solid.columns + column] = true }
    }
  }

  gaps
}
