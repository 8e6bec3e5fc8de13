// The things that stop an animal. Each is painted with the origin on the skirting board.
import browser
import ../rules/point { point }
import ../rules/walls { Hazard }
import ./brush { Pen, box, disc, line, oval, shape, within, words }
import ./room { floor_y, ground_y, rail_y }

const block_size = 56.0
const block_colors: List<Text> = ["#d9695a", "#6fa3c7", "#e8b84f", "#7fb58a"]

// The tower stands on the floor, a little below the skirting board's top.
const tower_foot = 32.0
pub const tower_height = 4.0 * block_size - tower_foot

pub fn paint(pen: Pen, hazard: Hazard, sway: F64, is_passed: Bool) {
  match hazard {
    :cat => cat(pen, sway)
    :dark => dark(pen, sway)
    :ribbon => ribbon(pen, sway, is_passed)
    :milk => milk(pen, sway)
    :tower => tower(pen)
  }
}

fn cat(pen: Pen, sway: F64) {
  breath = (sway * 1.6).sin() * 2.5
  oval(pen, "#8d6aa8", 0.0, 30.0, 98.0, 16.0)
  shape(pen, "#e39a52", "M-60 26C-70 {-50.0 - breath} 20 {-82.0 - breath} 66-32Q96 4 76 26Z")
  within(pen, point(0.0, -breath * 0.7), () => {
    line(pen, "#c4773a", 6.0, "M2-48q8 12 4 26M26-48q8 12 3 27M50-38q5 12-2 24")
  })

  line(pen, "#c4773a", 17.0, "M76 14Q62 34 0 {26.0 + breath}")
  shape(pen, "#eeab66", "M-84-14L-84-54L-58-34H-44L-18-54L-16-14Z")
  shape(pen, "#e58a86", "M-79-28V-44L-67-34ZM-22-28L-23-44L-35-34Z")
  oval(pen, "#eeab66", -50.0, -6.0, 38.0, 31.0)
  oval(pen, "#fbe9d2", -50.0, 8.0, 17.0, 12.0)
  oval(pen, "#fbe9d2", -72.0, 24.0, 15.0, 8.0)
  line(pen, "#6b3d22", 2.2, "M-73-8q7 7 14 0M-41-8q7 7 14 0M-50 5q-2 7-8 5M-50 5q2 7 8 5")
  line(pen, "#fbe9d2", 1.2, "M-72 4l-24-3M-72 9l-23 5M-28 4l24-3M-28 9l23 5")
  shape(pen, "#c4566a", "M-54 1h8l-4 5Z")
  within(pen, point(-40.0, -66.0), () => snores(pen, sway))
}

pub fn snores(pen: Pen, sway: F64) {
  for letter in 0..3 {
    rise = (sway * 0.3 + F64(letter) / 3.0).floor_mod(1.0)
    color = "rgb(92 70 140 / {(1.0 - rise).to_fixed(2)})"
    words(
      pen,
      color,
      "z",
      point(rise * 34.0, rise * -60.0),
      size: 20 + (rise * 16.0).to_int_clamped(),
    )
  }
}

// A stretch that no lamp can light, with things in it that blink.
fn dark(pen: Pen, sway: F64) {
  gloom = pen.create_linear_gradient(-190, 0, 190, 0)
  for (at, depth) in [(0.0, 0.0), (0.2, 0.93), (0.8, 0.93), (1.0, 0.0)] {
    gloom.add_color_stop(at, "rgb(30 24 66 / {depth})")
  }

  pen.fill_style = gloom
  pen.fill_rect(-190, -ground_y, 380, floor_y)
  for i, at in [
    point(-70.0, -250.0), point(55.0, -180.0), point(20.0, -370.0), point(80.0, -50.0),
  ] {
    openness = if (sway + F64(i) * 1.3 + 1.0).floor_mod(4.5) < 0.2 { 0.6 } else { 5.0 }
    for side in [-9.0, 9.0] { oval(pen, "#c9e8a0", at.x + side, at.y, 4.0, openness) }
  }
}

fn ribbon(pen: Pen, sway: F64, is_bitten: Bool) {
  top = rail_y - ground_y
  if is_bitten {
    swing = (sway * 2.0).sin() * 10.0
    line(pen, "#d2455a", 12.0, "M0 {top}Q-8-260 {swing} -215M0 28Q20 6 36 24T76 26")
  } else {
    line(pen, "#d2455a", 14.0, "M0 {top}V28")
    line(pen, "#f08a94", 2.0, "M0 {top}V28")
  }

  within(pen, point(0.0, top + 46.0), () => {
    shape(
      pen,
      "#d2455a",
      "M0 0C-60-50-66 36 0 0C60-50 66 36 0 0L-34 52L-20 48L-14 60L0 8L14 60L20 48L34 52Z",
    )
    disc(pen, "#b03248", point(0.0, 0.0), 10.0)
  })

  disc(pen, "#e0ab4f", point(0.0, 28.0), 8.0)
}

fn milk(pen: Pen, sway: F64) {
  for pool in [(0.0, 34.0, 128.0, 17.0), (-34.0, 52.0, 70.0, 14.0), (62.0, 58.0, 44.0, 12.0)] {
    oval(pen, "#fffdf6", pool.0, pool.1, pool.2, pool.3)
  }

  oval(pen, "#fffdf6", -124.0, 62.0, 13.0, 4.0)
  ripple = (sway * 2.0).sin() * 4.0
  line(pen, "#d5dcec", 2.0, "M{ripple - 90.0} 32q20 6 40 0M{-20.0 - ripple} 46q22 6 44 0")
  shape(pen, "#a9c9e4", "M92 16L168 28Q176 46 164 64L88 66Z")
  oval(pen, "#d8e9f6", 90.0, 41.0, 12.0, 25.0)
  shape(pen, "#fffdf6", "M99 44Q99 62 88 66L66 62Q82 54 82 44Z")
  line(pen, "#eef6fc", 3.0, "M114 29l40 6")
}

fn tower(pen: Pen) {
  for level, color in block_colors {
    center = point(F64(level % 2) * 10.0 - 5.0, tower_foot - (F64(level) + 0.5) * block_size)
    within(pen, center, () => {
      box(pen, color, -block_size / 2.0, -block_size / 2.0, block_size, block_size, radius: 5.0)
      box(pen, "#fdf5e3", -20.0, -20.0, 40.0, 40.0, radius: 4.0)
      words(pen, color, "DCBA"[level..level + 1], point(0.0, 2.0), size: 32)
    })
  }
}
