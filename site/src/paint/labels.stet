// Lays out the labels that name a shadow's features. Lengths are in the picture's units.
import ../rules/anatomy { Feature }
import ../rules/look { Look }
import ../rules/point { Point, point }
import ./layout { Layout }

// A label's box, and the middle of its word, measured from the box's top left corner.
pub const size = point(52.0, 25.0)
pub const middle = point(size.x / 2.0, 12.0)

// Each label's line leads to a dot.
pub const dot_radius = 4.0

// A box keeps this far from the picture's edges, and from other boxes.
const margin = 6.0
const gap = 2.0

// These say where a label's middle may go. The caption is along the bottom of the picture, and a
// wide one may have the goodbye's button at its top.
const side_inset = middle.x + margin
const bottom = 550.0

table top(layout: Layout) -> F64 {
  :wide   => 82.0
  :narrow => middle.y + margin
}

// A word that's written at `at`, with a line from there to `target`.
pub data Label { text: Text, target: Point, at: Point }

pub fn of(seen: Look, layout: Layout) -> List<Label> {
  // Each of the animal's features is named once, and points to a place where that one was found.
  claim result.size == seen.species.features.size
  claim every i, label in result {
    label.text == seen.species.features[i].name and seen.marks.any(mark => {
      mark.feature == seen.species.features[i]
        and identical(label.target, layout.shadow().place(mark.at))
    })
  }

  // Each is inside the picture, and clear of the others.
  claim every label in result {
    32.0 <= label.at.x <= layout.width - 32.0 and 18.0 <= label.at.y <= 550.0
  }

  claim are_apart(result)

  wanted = seen.species.features.map(feature => {
    marks = seen.marks.filter(mark => mark.feature == feature)
    target = layout.shadow().place(marks[marks.size / 2].at)
    at = target + label_offset(feature)
    inside = point(min(at.x, layout.width - side_inset), max(at.y, top(layout)))
    Label { text: feature.name, target, at: inside }
  })

  spread(wanted, layout)
}

// The claims write their own numbers out. A label is 52 units wide and 25 tall, with 2 to spare.
spec fn are_apart(all: [Label]) -> Bool {
  every i in 0..all.size {
    every j in 0..i {
      (all[i].at.x - all[j].at.x).abs() >= 54.0 or (all[i].at.y - all[j].at.y).abs() >= 27.0
    }
  }
}

table label_offset(feature: Feature) -> Point {
  :ears => point(0.0, -24.0)
  :legs => point(0.0, 24.0)
  :wing => point(0.0, -34.0)
  :eye  => point(44.0, -46.0)
  :jaws => point(48.0, 0.0)
}

// A label is moved on a grid, by up to this many steps each way. Even from a corner of the picture,
// that reaches more spots than four other labels can cover.
const grid_step = 14.0
const most_steps = 10
const offsets = List.filled_by(2 * most_steps + 1, i => F64(i - most_steps) * grid_step)

// The ways that a label may be moved, shortest first.
const shifts = offsets
  .flat_map(down => offsets.map(across => point(across, down)))
  .sorted_by(shift => shift.length())

// Puts each label in turn at the nearest free spot. Where it can, that's one where no dot or line
// is under a label.
fn spread(wanted: [Label], layout: Layout) -> List<Label> {
  claim result.size == wanted.size and are_apart(result)
  claim every i, label in result {
    label.text == wanted[i].text and identical(label.target, wanted[i].target)
  }

  claim every label in result { is_free(label.at, [], layout) }

  var placed = List<Label>()
  for label in wanted {
    invariant are_apart(placed)

    free = shifts.map(shift => label.at + shift).filter(at => is_free(at, placed, layout))
    clear = free.first_where(at => {
      not wanted.any(other => covers(at, other.target, other.target)) and not placed.any(other => {
        covers(at, other.target, other.at) or covers(other.at, label.target, at)
      })
    })

    at = clear else free.first() else panic("some spot is free")
    placed.push(Label { ..label, at })
  }

  placed
}

// Whether a label here would be inside the picture, above its caption and clear of the others.
fn is_free(at: Point, others: [Label], layout: Layout) -> Bool {
  side_inset <= at.x <= layout.width - side_inset
    and top(layout) <= at.y <= bottom
    and others.all(other => {
      (at.x - other.at.x).abs() >= size.x + gap or (at.y - other.at.y).abs() >= size.y + gap
    })
}

// How far a box goes from its middle, with a dot's radius to spare.
const reach = size - middle + point(dot_radius, dot_radius)

// Whether a label at `at` would lie over any of a straight line.
fn covers(at: Point, from: Point, to: Point) -> Bool {
  (center, half) = ((from + to) / 2.0 - at, (to - from) / 2.0)
  aside = (center.x * half.y - center.y * half.x).abs()
  center.x.abs() <= reach.x + half.x.abs()
    and center.y.abs() <= reach.y + half.y.abs()
    and aside <= reach.x * half.y.abs() + reach.y * half.x.abs()
}
