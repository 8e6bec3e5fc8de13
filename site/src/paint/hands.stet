// Paints the hands themselves.
import browser
import ../rules/bones
import ../rules/hand { Finger, Hand, Pair, Side }
import ../rules/point { point }
import ./brush { Pen }

// The two hands have two tones, so that they can be told apart where they cross.
pub table Skin | fill: Literal | crease: Literal | nail: Literal {
  fair         | "#f6c6a2"     | "#b9764f"       | "#fde7d8"
  brown        | "#b97f57"     | "#74462a"       | "#e3b897"
}

pub fn skin(side: Side) -> Skin {
  if side == :left { :fair } else { :brown }
}

// The palm and then the fingers, as paths from back to front.
pub fn layers(hand: Hand) -> List<Text> {
  fingers = Finger.all.reversed().map(finger => bones.path(bones.finger_bones(hand, finger)))
  [bones.path(bones.palm_bones(hand))] + fingers
}

pub fn paint_pair(pen: Pen, pair: Pair, front: Side) {
  for side in [front.other(), front] { paint_hand(pen, pair.hand(side), skin(side)) }
}

fn paint_hand(pen: Pen, hand: Hand, tone: Skin) {
  flesh(pen, bones.path(bones.palm_bones(hand)), tone)
  for finger in Finger.all.reversed() {
    parts = bones.finger_bones(hand, finger)
    flesh(pen, bones.path(parts), tone)

    // This hides the seam where the finger joins the palm.
    inward = bones.place(hand, point(30.0, 0.0)) - parts[0].from
    brush.disc(
      pen,
      tone.fill,
      parts[0].from + inward * (6.0 / inward.length()),
      parts[0].from_radius - 1.0,
    )
    for part in parts { brush.disc(pen, tone.crease, part.from, 1.6) }

    brush.disc(pen, tone.nail, parts[2].to, 6.0)
  }
}

fn flesh(pen: Pen, path: Str, tone: Skin) {
  brush.line(pen, tone.crease, 3.0, path)
  brush.shape(pen, tone.fill, path)
}
