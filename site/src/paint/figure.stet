// Paints an animal's shadow.
import browser
import ../rules/look { Look }
import ../rules/point { Point, point }
import ./brush { Pen }

pub const ink = "#1d1630"

// Where a shadow stands. `lean` is in radians, and an animal that faces left has had both of its
// hands turned around.
pub data Stance { feet: Point, scale: F64, faces_left: Bool = false, lean: F64 = 0.0 }

// Draws in the hands' own millimeters.
pub fn posed(pen: Pen, look: Look, stance: Stance, draw: fn()) {
  brush.within(pen, stance.feet, scale: stance.scale, draw: () => {
    if stance.faces_left { pen.scale(-1, 1) }
    pen.rotate(stance.lean)
    pen.translate(-look.bounds.center().x, -look.bounds.bottom)
    draw()
  })
}

// Where the origin that the two hands share is drawn, for a shadow that isn't leaning.
pub fn origin(look: Look, stance: Stance) -> Point {
  across = if stance.faces_left { look.bounds.center().x } else { -look.bounds.center().x }
  stance.feet + point(across, -look.bounds.bottom) * stance.scale
}

// A bulb isn't quite a point, so the edge is a little soft.
pub fn shadow(pen: Pen, path: Str) {
  pen.save()
  pen.shadow_color = ink
  pen.shadow_blur = 5
  brush.shape(pen, ink, path)
  pen.restore()
}
