// Paints the hands themselves, with their shadow beside them.
import browser
import ../rules/anatomy { Feature }
import ../rules/bones
import ../rules/hand { Finger, Hand, Pair, Side }
import ../rules/look { Look }
import ../rules/point { Point, point }
import ./brush { Pen }
import ./figure

// The two hands have two tones, so that they can be told apart where they cross.
pub table Skin | fill: Literal | crease: Literal | nail: Literal {
  fair         | "#f6c6a2"     | "#b9764f"       | "#fde7d8"
  brown        | "#b97f57"     | "#74462a"       | "#e3b897"
}

pub fn skin(side: Side) -> Skin {
  if side == :left { :fair } else { :brown }
}

// Where the origin that two hands share is drawn, and how large they are.
pub data Placement { origin: Point, scale: F64 }

pub fn Placement.place(self, spot: Point) -> Point { @origin + spot * @scale }
pub fn Placement.locate(self, spot: Point) -> Point { (spot - @origin) / @scale }

pub fn hands_placement(width: F64) -> Placement {
  if width < 900.0 {
    return Placement { origin: point(225.0, 320.0), scale: 1.05 }
  }

  Placement { origin: point(255.0, 300.0), scale: 1.15 }
}

pub fn shadow_placement(width: F64) -> Placement {
  if width < 900.0 {
    return Placement { origin: point(525.0, 135.0), scale: 0.52 }
  }

  Placement { origin: point(715.0, 300.0), scale: 1.05 }
}

// The palm and then the fingers, as paths from back to front.
pub fn layers(hand: Hand) -> List<Text> {
  fingers = Finger.all.reversed().map(finger => bones.path(bones.finger_bones(hand, finger)))
  [bones.path(bones.palm_bones(hand))] + fingers
}

pub fn paint_pair(pen: Pen, pair: Pair, front: Side) {
  for side in [front.other(), front] { paint_hand(pen, pair.hand(side), skin(side)) }
}

fn paint_hand(pen: Pen, hand: Hand, tone: Skin) {
  flesh(pen, bones.path(bones.palm_bones(hand)), tone)
  for finger in Finger.all.reversed() {
    parts = bones.finger_bones(hand, finger)
    flesh(pen, bones.path(parts), tone)

    // This hides the seam where the finger joins the palm.
    inward = bones.place(hand, point(30.0, 0.0)) - parts[0].from
    brush.disc(
      pen,
      tone.fill,
      parts[0].from + inward * (6.0 / inward.length()),
      parts[0].from_radius - 1.0,
    )
    for part in parts { brush.disc(pen, tone.crease, part.from, 1.6) }

    brush.disc(pen, tone.nail, parts[2].to, 6.0)
  }
}

fn flesh(pen: Pen, path: Str, tone: Skin) {
  brush.line(pen, tone.crease, 3.0, path)
  brush.shape(pen, tone.fill, path)
}

// The shadow, with a dot at each place where a feature was found, and one label for each feature.
pub fn paint_shadow(pen: Pen, seen: Look, width: F64) {
  placement = shadow_placement(width)
  brush.within(
    pen,
    placement.origin,
    scale: placement.scale,
    draw: () => figure.shadow(pen, seen.path),
  )
  for mark in seen.marks { brush.disc(pen, "#e2574c", placement.place(mark.at), 4.0) }

  for label in labels(seen, width) { paint_label(pen, label) }
}

// A word that's written at `at`, with a line from there to `target`.
pub data Label { text: Text, target: Point, at: Point }

pub fn labels(seen: Look, width: F64) -> List<Label> {
  // Each of the animal's features is named once, and points to a place where that one was found.
  claim result.size == seen.species.features.size
  claim every i, label in result {
    label.text == seen.species.features[i].name and seen.marks.any(mark => {
      mark.feature == seen.species.features[i]
        and identical(label.target, shadow_placement(width).place(mark.at))
    })
  }

  // Each is inside the picture, and clear of the others. A label is 52 units wide and 25 tall.
  claim every label in result { 32.0 <= label.at.x <= width - 32.0 and 18.0 <= label.at.y <= 550.0 }
  claim every i, label in result {
    every other in result[..i] {
      (label.at.x - other.at.x).abs() >= 54.0 or (label.at.y - other.at.y).abs() >= 27.0
    }
  }

  seen.species.features.map(feature => {
    marks = seen.marks.filter(mark => mark.feature == feature)
    target = shadow_placement(width).place(marks[marks.size / 2].at)
    at = target + label_offset(feature)
    Label { text: feature.name, target, at: point(min(at.x, width - 32.0), max(at.y, 18.0)) }
  })
}

table label_offset(feature: Feature) -> Point {
  :ears => point(0.0, -24.0)
  :legs => point(0.0, 24.0)
  :wing => point(0.0, -34.0)
  :eye  => point(44.0, -46.0)
  :jaws => point(48.0, 0.0)
}

fn paint_label(pen: Pen, label: Label) {
  claim before brush.words(_, _, written, _) { written == label.text }

  Label { text, target, at } = label
  brush.line(pen, "#e2574c", 1.5, "M{target.x} {target.y}L{at.x} {at.y}")
  brush.box(pen, "#b93c34", at.x - 26.0, at.y - 12.0, 52.0, 25.0, radius: 12.0)
  brush.words(pen, "#fff6e6", text, at, size: 18)
}
