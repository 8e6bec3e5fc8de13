// Paints the hands themselves, with their shadow beside them.
import browser
import ../rules/anatomy { Feature }
import ../rules/bones
import ../rules/hand { Finger, Hand, Pair, Side }
import ../rules/look { Look }
import ../rules/point { Point, point }
import ./brush { Pen }
import ./figure

// The two hands have two tones, so that they can be told apart where they cross.
pub table Skin | fill: Literal | crease: Literal | nail: Literal {
  fair         | "#f6c6a2"     | "#b9764f"       | "#fde7d8"
  brown        | "#b97f57"     | "#74462a"       | "#e3b897"
}

pub fn skin(side: Side) -> Skin {
  if side == :left { :fair } else { :brown }
}

// Where the origin that two hands share is drawn, and how large they are.
pub data Placement { origin: Point, scale: F64 }

pub fn Placement.place(self, spot: Point) -> Point { @origin + spot * @scale }
pub fn Placement.locate(self, spot: Point) -> Point { (spot - @origin) / @scale }

pub fn hands_placement(width: F64) -> Placement {
  if width < 900.0 {
    return Placement { origin: point(225.0, 320.0), scale: 1.05 }
  }

  Placement { origin: point(255.0, 300.0), scale: 1.15 }
}

pub fn shadow_placement(width: F64) -> Placement {
  if width < 900.0 {
    return Placement { origin: point(525.0, 135.0), scale: 0.52 }
  }

  Placement { origin: point(715.0, 300.0), scale: 1.05 }
}

// The palm and then the fingers, as paths from back to front.
pub fn layers(hand: Hand) -> List<Text> {
  fingers = Finger.all.reversed().map(finger => bones.path(bones.finger_bones(hand, finger)))
  [bones.path(bones.palm_bones(hand))] + fingers
}

pub fn paint_pair(pen: Pen, pair: Pair, front: Side) {
  for side in [front.other(), front] { paint_hand(pen, pair.hand(side), skin(side)) }
}

fn paint_hand(pen: Pen, hand: Hand, tone: Skin) {
  flesh(pen, bones.path(bones.palm_bones(hand)), tone)
  for finger in Finger.all.reversed() {
    parts = bones.finger_bones(hand, finger)
    flesh(pen, bones.path(parts), tone)

    // This hides the seam where the finger joins the palm.
    inward = bones.place(hand, point(30.0, 0.0)) - parts[0].from
    brush.disc(
      pen,
      tone.fill,
      parts[0].from + inward * (6.0 / inward.length()),
      parts[0].from_radius - 1.0,
    )
    for part in parts { brush.disc(pen, tone.crease, part.from, 1.6) }

    brush.disc(pen, tone.nail, parts[2].to, 6.0)
  }
}

fn flesh(pen: Pen, path: Str, tone: Skin) {
  brush.line(pen, tone.crease, 3.0, path)
  brush.shape(pen, tone.fill, path)
}

// The shadow, with a dot at each place where a feature was found.
pub fn paint_shadow(pen: Pen, seen: Look, width: F64) {
  placement = shadow_placement(width)
  brush.within(
    pen,
    placement.origin,
    scale: placement.scale,
    draw: () => figure.shadow(pen, seen.path),
  )
  for mark in seen.marks { brush.disc(pen, "#e2574c", placement.place(mark.at), 4.0) }
}

// A word that's written at `at`, with a line from there to `target`.
pub data Label { text: Text, target: Point, at: Point }

pub fn labels(seen: Look, width: F64) -> List<Label> {
  // Each of the animal's features is named once, and points to a place where that one was found.
  claim result.size == seen.species.features.size
  claim every i, label in result {
    label.text == seen.species.features[i].name and seen.marks.any(mark => {
      mark.feature == seen.species.features[i]
        and identical(label.target, shadow_placement(width).place(mark.at))
    })
  }

  // Each is inside the picture, and clear of the others.
  claim every label in result {
    32.0 <= label.at.x <= width - 32.0 and 18.0 <= label.at.y <= 550.0
  }

  claim are_apart(result)

  wanted = seen.species.features.map(feature => {
    marks = seen.marks.filter(mark => mark.feature == feature)
    target = shadow_placement(width).place(marks[marks.size / 2].at)
    at = target + label_offset(feature)
    Label { text: feature.name, target, at: point(min(at.x, width - 32.0), max(at.y, top(width))) }
  })

  spread(wanted, width)
}

// A label is 52 units wide and 25 tall.
spec fn are_apart(all: [Label]) -> Bool {
  every i in 0..all.size {
    every j in 0..i {
      (all[i].at.x - all[j].at.x).abs() >= 54.0 or (all[i].at.y - all[j].at.y).abs() >= 27.0
    }
  }
}

table label_offset(feature: Feature) -> Point {
  :ears => point(0.0, -24.0)
  :legs => point(0.0, 24.0)
  :wing => point(0.0, -34.0)
  :eye  => point(44.0, -46.0)
  :jaws => point(48.0, 0.0)
}

// The highest that a label's middle goes. A wide picture may have the goodbye's button above that.
fn top(width: F64) -> F64 {
  if width < 900.0 { 18.0 } else { 82.0 }
}

// The ways that a label may be moved, shortest first. Even from a corner of the picture, these
// reach more spots than four other labels can cover.
const shifts = List
  .filled_by(21 * 21, i => point(F64(i % 21 - 10), F64(i / 21 - 10)) * 14.0)
  .sorted_by(shift => shift.length())

// Puts each label in turn at the nearest free spot. Where it can, that's one where no dot or line
// is under a label.
fn spread(wanted: [Label], width: F64) -> List<Label> {
  claim result.size == wanted.size and are_apart(result)
  claim every i, label in result {
    label.text == wanted[i].text and identical(label.target, wanted[i].target)
  }

  claim every label in result { is_free(label.at, [], width) }

  var placed = List<Label>()
  for label in wanted {
    invariant are_apart(placed)

    free = shifts.map(shift => label.at + shift).filter(at => is_free(at, placed, width))
    clear = free.first_where(at => {
      not wanted.any(other => covers(at, other.target, other.target)) and not placed.any(other => {
        covers(at, other.target, other.at) or covers(other.at, label.target, at)
      })
    })

    at = clear else free.first() else panic("some spot is free")
    placed.push(Label { ..label, at })
  }

  placed
}

// Whether a label here would be inside the picture, above its caption and clear of the others.
fn is_free(at: Point, others: [Label], width: F64) -> Bool {
  32.0 <= at.x <= width - 32.0
    and top(width) <= at.y <= 550.0
    and others.all(other => (at.x - other.at.x).abs() >= 54.0 or (at.y - other.at.y).abs() >= 27.0)
}

// Whether a label at `at`, with a dot's radius to spare, would lie over any of a straight line.
fn covers(at: Point, from: Point, to: Point) -> Bool {
  reach = point(30.0, 17.0)
  (middle, half) = ((from + to) / 2.0 - at, (to - from) / 2.0)
  aside = (middle.x * half.y - middle.y * half.x).abs()
  middle.x.abs() <= reach.x + half.x.abs()
    and middle.y.abs() <= reach.y + half.y.abs()
    and aside <= reach.x * half.y.abs() + reach.y * half.x.abs()
}

// These come last in a picture, so that nothing is painted over them.
pub fn paint_labels(pen: Pen, seen: Look, width: F64) {
  all = labels(seen, width)
  for label in all {
    Label { target, at, .. } = label
    brush.line(pen, "#e2574c", 1.5, "M{target.x} {target.y}L{at.x} {at.y}")
  }

  for label in all { paint_label(pen, label) }
}

fn paint_label(pen: Pen, label: Label) {
  claim before brush.words(_, _, written, _) { written == label.text }

  Label { text, at, .. } = label
  brush.box(pen, "#b93c34", at.x - 26.0, at.y - 12.0, 52.0, 25.0, radius: 12.0)
  brush.words(pen, "#fff6e6", text, at, size: 18)
}

test "five labels that all want one spot find room, even in a corner" {
  for width in [960.0, 640.0] {
    for at in [point(width - 32.0, top(width)), point(width - 32.0, 550.0), point(500.0, 200.0)] {
      expect spread(List.filled(5, Label { text: "eye", target: at, at }), width).size == 5
    }
  }
}
