// The picture of the hands that are being posed, and of their shadow.
import browser
import math { tau }
import ./paint/brush { Pen }
import ./paint/diagram
import ./paint/hands
import ./paint/room
import ./rules/bones
import ./rules/hand { Finger, Side }
import ./rules/point { Point }
import ./rules/posing
import ./stage { Frame }
import ./studio

const guide_color = "#8ef0d0"

pub fn paint(frame: Frame) {
  pen = frame.pen
  (near, far) = (frame.layout.hands(), frame.layout.shadow())
  room.wallpaper(pen, 0.0, frame.width)
  room.nightfall(pen, 0.0, frame.width, far.origin, 440.0 * far.scale)
  diagram.paint_shadow(pen, studio.seen, frame.layout)
  brush.within(pen, near.origin, scale: near.scale, draw: () => {
    hands.paint_pair(pen, studio.draft, studio.side)
    for side in [studio.side.other(), studio.side] { knobs(pen, side) }

    for (side, finger) in studio.strays { guide(pen, side, finger, frame.sway) }
  })

  diagram.paint_labels(pen, studio.seen, frame.layout)
}

fn knobs(pen: Pen, side: Side) {
  held = studio.draft.hand(side)
  for finger in Finger.all { ring(pen, "#fffaf0", bones.fingertip(held, finger), 7.0) }

  brush.within(pen, posing.wrist(held), () => {
    brush.disc(pen, hands.skin(side).crease, Point {}, posing.disc_radius)
    brush.words(pen, "#fffaf0", if side == :left { "L" } else { "R" }, Point {}, size: 15)
  })
}

// A ring where a fingertip belongs, and a trail of dots that leads there.
fn guide(pen: Pen, side: Side, finger: Finger, sway: F64) {
  held = studio.draft.hand(side)
  from = bones.fingertip(held, finger)
  to = posing.tip_if_bent(held, finger, studio.guide.hand(side).bend(finger))
  pen.set_line_dash([0.1, 7.0])
  pen.line_dash_offset = sway * -14.0
  brush.line(pen, guide_color, 3.0, "M{from.x} {from.y}L{to.x} {to.y}")
  pen.set_line_dash(List<F64>())
  brush.disc(pen, guide_color, from, posing.dot_radius)
  ring(pen, guide_color, to, 12.0 + (sway * 4.0).sin())
}

fn ring(pen: Pen, color: Str, at: Point, radius: F64) {
  pen.stroke_style = color
  pen.line_width = 2.2
  pen.begin_path()
  pen.arc(at.x, at.y, radius, 0, tau)
  pen.stroke()
}
