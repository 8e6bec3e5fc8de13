// Short ways to put common shapes on a canvas.
import browser
import math { tau }
import ../rules/point { Point }

pub type Pen = CanvasRenderingContext2D

pub fn box(pen: Pen, color: Str, x: F64, y: F64, width: F64, height: F64, radius: F64 = 0.0) {
  pen.fill_style = color
  pen.begin_path()
  pen.round_rect(x, y, width, height, radius)
  pen.fill()
}

pub fn oval(pen: Pen, color: Str, x: F64, y: F64, radius_x: F64, radius_y: F64) {
  pen.fill_style = color
  pen.begin_path()
  pen.ellipse(x, y, radius_x, radius_y, 0, 0, tau)
  pen.fill()
}

pub fn disc(pen: Pen, color: Str, at: Point, radius: F64) {
  oval(pen, color, at.x, at.y, radius, radius)
}

// `path` is written as in SVG.
pub fn shape(pen: Pen, color: Str, path: Str) {
  pen.fill_style = color
  pen.fill(Path2D(path))
}

pub fn line(pen: Pen, color: Str, width: F64, path: Str) {
  pen.stroke_style = color
  pen.line_width = width
  pen.line_cap = :round
  pen.line_join = :round
  pen.stroke(Path2D(path))
}

// A soft spot of light. `rgb` is three numbers, such as "255 220 150".
pub fn glow(pen: Pen, rgb: Str, strength: F64, at: Point, radius: F64) {
  fade = pen.create_radial_gradient(at.x, at.y, 0, at.x, at.y, radius)
  fade.add_color_stop(0, "rgb({rgb} / {strength.to_fixed(2)})")
  fade.add_color_stop(0.4, "rgb({rgb} / {(strength * 0.35).to_fixed(2)})")
  fade.add_color_stop(1, "rgb({rgb} / 0)")
  pen.fill_style = fade
  pen.fill_rect(at.x - radius, at.y - radius, 2.0 * radius, 2.0 * radius)
}

pub fn words(pen: Pen, color: Str, text: Str, at: Point, size: Int = 20) {
  pen.font = "italic {size}px Georgia, serif"
  pen.text_align = :center
  pen.text_baseline = :middle
  pen.fill_style = color
  pen.fill_text(text, at.x, at.y)
}

// Draws with the origin moved to `at`, and then puts the pen back as it was.
pub fn within(pen: Pen, at: Point, draw: fn(), scale: F64 = 1.0) {
  pen.save()
  pen.translate(at.x, at.y)
  pen.scale(scale, scale)
  draw()
  pen.restore()
}
