// The bedroom itself: its wallpaper, its floor and its lamp.
import browser
import ../rules/lamp { Zoom, greatest_zoom, least_zoom }
import ../rules/point { Point, point }
import ../stage
import ./brush { Pen, box, disc, glow, line, oval, shape, within, words }

pub const rail_y = 96.0

// Shadows stand on top of the skirting board.
pub const ground_y = 432.0
pub const floor_y = 456.0

// The lamp's bulb moves between these heights in the picture, as it's pulled back from the wall.
const nearest_lamp_y = 462.0
const furthest_lamp_y = 572.0

pub fn lamp_y(zoom: Zoom) -> F64 {
  share = F64(zoom - least_zoom) / F64(greatest_zoom - least_zoom)
  furthest_lamp_y + (nearest_lamp_y - furthest_lamp_y) * share
}

pub fn zoom_at(y: F64) -> Zoom {
  share = (y - furthest_lamp_y) / (nearest_lamp_y - furthest_lamp_y)
  zoom = F64(least_zoom) + share * F64(greatest_zoom - least_zoom)
  zoom.round().to_int_clamped(least_zoom, greatest_zoom)
}

// Paints the stretch of the room that starts at `left`, as it looks in full light.
pub fn backdrop(pen: Pen, left: F64, width: F64) {
  wallpaper(pen, left, width)
  box(pen, "#fdf5e3", left, 0.0, width, rail_y)
  box(pen, "#e2c9a0", left, rail_y, width, 8.0)
  box(pen, "#c9aa7c", left, rail_y + 8.0, width, 2.0)
  box(pen, "#dcc39a", left, ground_y, width, floor_y - ground_y)
  box(pen, "#b99a6d", left, ground_y + 5.0, width, 2.0)
  floorboards(pen, left, width)
}

pub fn wallpaper(pen: Pen, left: F64, width: F64) {
  box(pen, "#f8ecd2", left, 0.0, width, stage.height)
  first = (left / 80.0).floor().to_int_clamped()
  for strip in first..=first + (width / 80.0).to_int_clamped() + 1 { stripe(pen, strip) }
}

fn stripe(pen: Pen, strip: Int) {
  x = F64(strip) * 80.0
  box(pen, "#f3e3c3", x, 0.0, 40.0, stage.height)
  for row in 0..6 {
    at = point(x + 60.0, 50.0 + F64(row) * 100.0 + F64(strip.floor_mod(2)) * 50.0)
    within(pen, at, () => shape(pen, "#ead2a4", "M0-7Q1-1 7 0Q1 1 0 7Q-1 1-7 0Q-1-1 0-7"))
  }
}

// The boards run toward a point in the middle of the view, so they swing as it slides.
fn floorboards(pen: Pen, left: F64, width: F64) {
  box(pen, "#8a5d43", left, floor_y, width, stage.height - floor_y)
  middle = left + width / 2.0
  first = (left / 70.0).floor().to_int_clamped()
  for board in first..=first + (width / 70.0).to_int_clamped() + 1 {
    x = F64(board) * 70.0
    line(pen, "#6f4833", 2.0, "M{x} {floor_y}L{x + (x - middle) * 0.7} {stage.height}")
  }

  box(pen, "#5d3b2b", left, floor_y, width, 3.0)
}

// Dims everything that has been painted, except for a warm pool around `center`.
pub fn nightfall(pen: Pen, left: F64, width: F64, center: Point, radius: F64) {
  pool = pen.create_radial_gradient(center.x, center.y, 0, center.x, center.y, radius)
  pool.add_color_stop(0, "#fff3cf")
  pool.add_color_stop(0.35, "#ffd596")
  pool.add_color_stop(0.7, "#ad7f85")
  pool.add_color_stop(1, "#4b4580")
  tint(pen, pool, left, width)
}

// A dream is never dark, so its lamp only warms the haze.
pub fn haze(pen: Pen, left: F64, width: F64, center: Point, radius: F64) {
  pool = pen.create_radial_gradient(center.x, center.y, 0, center.x, center.y, radius)
  pool.add_color_stop(0, "#fffdf2")
  pool.add_color_stop(0.45, "#f7ecf7")
  pool.add_color_stop(1, "#b0a6e6")
  tint(pen, pool, left, width)
}

pub fn daybreak(pen: Pen, left: F64, width: F64) {
  sunrise = pen.create_linear_gradient(left + width, 0, left, stage.height)
  sunrise.add_color_stop(0, "#fffbe8")
  sunrise.add_color_stop(0.5, "#ffd9c4")
  sunrise.add_color_stop(1, "#c9b4e0")
  tint(pen, sunrise, left, width)
}

fn tint(pen: Pen, light: CanvasGradient, left: F64, width: F64) {
  pen.save()
  pen.global_composite_operation = :multiply
  pen.fill_style = light
  pen.fill_rect(left, 0, width, stage.height)
  pen.restore()
}

// The lamp looks larger as it comes toward the player.
pub fn night_light(pen: Pen, x: F64, zoom: Zoom) {
  bulb = point(x, lamp_y(zoom))
  size = 0.75 + 0.4 * (bulb.y - nearest_lamp_y) / (furthest_lamp_y - nearest_lamp_y)
  within(pen, bulb, scale: size, draw: () => {
    oval(pen, "rgb(255 214 140 / 0.16)", 0.0, 34.0, 120.0, 22.0)
    oval(pen, "rgb(255 214 140 / 0.2)", 0.0, 34.0, 66.0, 12.0)

    // The halo stops short of the wall, where it would wash out a shadow's feet.
    glow(pen, "255 222 150", 0.95, Point {}, min((bulb.y - ground_y) / size, 95.0))
    shape(pen, "#8c5a22", "M-9 14H9L11 24Q25 27 25 35Q0 42-25 35Q-25 27-11 24Z")
    box(pen, "#e0ab4f", -12.0, 14.0, 24.0, 8.0, radius: 3.0)
    disc(pen, "#ffe9ad", point(0.0, -3.0), 20.0)
    disc(pen, "#fffdf2", point(0.0, -3.0), 14.0)
  })
}

// Shows a new player what pushing and pulling the lamp will do.
pub fn lamp_signs(pen: Pen, x: F64, zoom: Zoom) {
  color = "rgb(255 240 205 / 0.85)"
  within(pen, point(x + 52.0, lamp_y(zoom).clamp(495.0, 550.0)), () => {
    line(pen, color, 2.0, "M0-24V24M-6-17L0-24L6-17M-6 17L0 24L6 17")
    words(pen, color, "bigger", point(40.0, -17.0), size: 18)
    words(pen, color, "smaller", point(44.0, 17.0), size: 18)
  })
}
