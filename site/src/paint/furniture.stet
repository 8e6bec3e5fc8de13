// The things along the wall. Each is painted around the origin, which for those that stand on the
// floor is the top of the skirting board.
import browser
import ../rules/point { Point, heading, point }
import ../rules/walls { Bed }
import ./brush { Pen, box, disc, glow, line, oval, shape }

// The top of its doorway is exactly `height` above the skirting board.
pub fn archway(pen: Pen, color: Str, height: F64) {
  oval(pen, "rgb(40 20 20 / 0.3)", 0.0, 32.0, 86.0, 8.0)
  arch = "H54V{26.0 - height}Q54 {-height} 28 {-height}H-28Q-54 {-height} -54 {26.0 - height}V32"
  shape(pen, color, "M-70 32V-275H70V32{arch}Z")
  line(
    pen,
    "#fdf5e3",
    4.0,
    "M57 30V{24.0 - height}Q57 {-3.0 - height} 28 {-3.0 - height}H-28"
      + "Q-57 {-3.0 - height} -57 {24.0 - height}V30",
  )
}

pub fn dolls_house(pen: Pen, height: F64) {
  archway(pen, "#7fb0b8", height)
  box(pen, "#5f929d", -70.0, -168.0, 140.0, 7.0)
  box(pen, "#a8503f", 30.0, -338.0, 18.0, 45.0)
  shape(pen, "#c9604a", "M-84-272L0-345L84-272Z")
  disc(pen, "#fdf5e3", point(0.0, -300.0), 11.0)
  disc(pen, "#40507c", point(0.0, -300.0), 7.0)
  for x in [-50.0, 12.0] {
    box(pen, "#fdf5e3", x, -248.0, 38.0, 56.0, radius: 4.0)
    box(pen, "#f6c667", x + 4.0, -244.0, 30.0, 48.0, radius: 2.0)
    line(pen, "#fdf5e3", 3.0, "M{x + 19.0} -244v48M{x + 4.0} -222h30")
  }
}

pub fn shelf(pen: Pen) {
  shape(pen, "#9b6b46", "M-14 14H14Q5 18 3 30H-3Q-5 18-14 14Z")
  box(pen, "#b98254", -28.0, 10.0, 56.0, 6.0, radius: 3.0)
}

pub fn crumb(pen: Pen, sway: F64) {
  glow(pen, "255 236 170", 0.7 + 0.2 * (sway * 2.5).sin(), Point {}, 38.0)
  outline = "M-13 10L-15 0L-9-3L-6-11L3-9L9-12L15-2L12 10Z"
  shape(pen, "#eab25e", outline)
  line(pen, "#a8672c", 1.5, outline)
  for chip in [point(-6.0, 3.0), point(1.0, -3.0), point(7.0, 4.0)] {
    disc(pen, "#6e3d1d", chip, 2.0)
  }
}

// What flies off a crumb in the second after it's eaten.
pub fn sparks(pen: Pen, age: F64) {
  if age >= 1.0 { return }
  for spark in 0..10 {
    flight = heading(F64(spark) * 36.0) * (age.sqrt() * (40.0 + F64(spark % 3) * 14.0))
    disc(pen, "#fff1b8", flight + point(0.0, 30.0 * age * age), 4.5 * (1.0 - age))
  }
}

pub fn bed(pen: Pen, kind: Bed) {
  oval(pen, "rgb(40 20 20 / 0.3)", 0.0, 34.0, 100.0, 9.0)
  match kind {
    :slipper => slipper(pen)
    :cradle => cradle(pen)
  }
}

fn slipper(pen: Pen) {
  shape(pen, "#c4566a", "M-86-16Q-40 0 10-14Q22-52 56-40Q104-24 104 22H-82Q-92 4-86-16Z")
  line(pen, "#fbe9e0", 11.0, "M-85-16Q-40 0 10-14Q18-40 36-42")
  box(pen, "#f0dcc0", -88.0, 20.0, 196.0, 13.0, radius: 6.0)
  disc(pen, "#fbe9e0", point(66.0, -42.0), 14.0)
}

fn cradle(pen: Pen) {
  line(pen, "#8a5a35", 7.0, "M-78 20Q0 46 78 20M-42 29V10M42 29V10")
  shape(pen, "#8fb4d9", "M88-24Q100-104 22-100Q44-62 38-24Z")
  line(pen, "#fdf5e3", 6.0, "M22-100Q44-62 38-24")
  shape(pen, "#d9a866", "M-88-26H90Q86 18 52 18H-50Q-84 18-88-26Z")
  line(pen, "#b98646", 2.0, "M-82-10H84M-73 4H75M-50-24V16M-17-24V17M17-24V17M50-24V16")
  box(pen, "#fdf5e3", -92.0, -32.0, 186.0, 11.0, radius: 5.0)
}

pub fn clock(pen: Pen, hour: Int) {
  disc(pen, "#b98254", Point {}, 36.0)
  disc(pen, "#fffaf0", Point {}, 30.0)
  for tick in 0..12 { disc(pen, "#9b6b46", heading(F64(tick) * 30.0) * 25.0, 1.5) }

  tip = heading(F64(hour) * 30.0 - 90.0) * 15.0
  line(pen, "#6b4630", 3.0, "M0-22V0L{tip.x} {tip.y}")
}

// A round window, with the moon or the sun in it.
pub fn porthole(pen: Pen, is_morning: Bool) {
  disc(pen, "#8f84a8", Point {}, 58.0)
  if is_morning { morning_sky(pen) } else { night_sky(pen) }
  line(pen, "#8f84a8", 4.0, "M-52 0H52M0-52V52")
}

fn morning_sky(pen: Pen) {
  disc(pen, "#ffb98f", Point {}, 51.0)
  disc(pen, "#fff3b0", point(8.0, 20.0), 26.0)
  glow(pen, "255 240 170", 0.7, point(8.0, 20.0), 170.0)
}

fn night_sky(pen: Pen) {
  disc(pen, "#27336e", Point {}, 51.0)
  shape(pen, "#fdf3cf", "M22-36A22 22 0 1 0 36-6A18 18 0 0 1 22-36Z")
  glow(pen, "170 190 255", 0.25, point(14.0, -16.0), 130.0)
  for star in [point(-28.0, -18.0), point(-16.0, 26.0), point(24.0, 24.0), point(-36.0, 12.0)] {
    disc(pen, "#dfe6ff", star, 1.6)
  }
}
