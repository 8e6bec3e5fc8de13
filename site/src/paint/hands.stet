// Paints the hands themselves, with their shadow beside them.
import browser
import ../rules/bones
import ../rules/hand { Finger, Hand, Pair, Side }
import ../rules/look { Look }
import ../rules/point { Point, point }
import ./brush { Pen }
import ./figure

// The two hands have two tones, so that they can be told apart where they cross.
pub table Skin | fill: Literal | crease: Literal | nail: Literal {
  fair         | "#f6c6a2"     | "#b9764f"       | "#fde7d8"
  brown        | "#b97f57"     | "#74462a"       | "#e3b897"
}

pub fn skin(side: Side) -> Skin {
  if side == :left { :fair } else { :brown }
}

// Where the origin that two hands share is drawn, and how large they are.
pub data Placement { origin: Point, scale: F64 }

pub fn Placement.locate(self, spot: Point) -> Point { (spot - @origin) / @scale }

pub fn hands_placement(width: F64) -> Placement {
  if width < 900.0 {
    return Placement { origin: point(225.0, 320.0), scale: 1.05 }
  }

  Placement { origin: point(255.0, 300.0), scale: 1.15 }
}

pub fn shadow_placement(width: F64) -> Placement {
  if width < 900.0 {
    return Placement { origin: point(525.0, 135.0), scale: 0.52 }
  }

  Placement { origin: point(715.0, 300.0), scale: 1.05 }
}

// The palm and then the fingers, as paths from back to front.
pub fn layers(hand: Hand) -> List<Text> {
  fingers = Finger.all.reversed().map(finger => bones.path(bones.finger_bones(hand, finger)))
  [bones.path(bones.palm_bones(hand))] + fingers
}

pub fn paint_pair(pen: Pen, pair: Pair, front: Side) {
  for side in [front.other(), front] { paint_hand(pen, pair.hand(side), skin(side)) }
}

fn paint_hand(pen: Pen, hand: Hand, tone: Skin) {
  flesh(pen, bones.path(bones.palm_bones(hand)), tone)
  for finger in Finger.all.reversed() {
    parts = bones.finger_bones(hand, finger)
    flesh(pen, bones.path(parts), tone)

    // This hides the seam where the finger joins the palm.
    inward = bones.place(hand, point(30.0, 0.0)) - parts[0].from
    brush.disc(
      pen,
      tone.fill,
      parts[0].from + inward * (6.0 / inward.length()),
      parts[0].from_radius - 1.0,
    )
    for part in parts { brush.disc(pen, tone.crease, part.from, 1.6) }

    brush.disc(pen, tone.nail, parts[2].to, 6.0)
  }
}

fn flesh(pen: Pen, path: Str, tone: Skin) {
  brush.line(pen, tone.crease, 3.0, path)
  brush.shape(pen, tone.fill, path)
}

// The shadow, with a dot at each place where a feature was found, and one label for each feature.
pub fn paint_shadow(pen: Pen, seen: Look, width: F64) {
  placement = shadow_placement(width)
  brush.within(
    pen,
    placement.origin,
    scale: placement.scale,
    draw: () => figure.shadow(pen, seen.path),
  )
  for mark in seen.marks {
    brush.disc(pen, "#e2574c", placement.origin + mark.at * placement.scale, 4.0)
  }

  for feature in seen.species.features {
    marks = seen.marks.filter(mark => mark.feature == feature)
    at = placement.origin + marks[marks.size / 2].at * placement.scale
    offset = match feature {
      :ears => point(0.0, -24.0)
      :legs => point(0.0, 24.0)
      :wing => point(0.0, -34.0)
      :eye => point(44.0, -46.0)
      :jaws => point(48.0, 0.0)
    }

    label(
      pen,
      feature.name,
      at,
      point(min(at.x + offset.x, width - 32.0), max(at.y + offset.y, 18.0)),
    )
  }
}

fn label(pen: Pen, text: Str, mark: Point, at: Point) {
  brush.line(pen, "#e2574c", 1.5, "M{mark.x} {mark.y}L{at.x} {at.y}")
  brush.box(pen, "#b93c34", at.x - 26.0, at.y - 12.0, 52.0, 25.0, radius: 12.0)
  brush.words(pen, "#fff6e6", text, at, size: 18)
}
