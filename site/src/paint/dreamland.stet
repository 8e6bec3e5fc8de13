// Where dreams are set: a pale sky between two banks of cloud, over a sea of stars.
import browser
import ../rules/point { Point, heading, point }
import ../rules/species { Species }
import ../stage
import ./brush { Pen, box, disc, glow, line, oval, shape, within }
import ./furniture
import ./room { floor_y, ground_y, rail_y }

const cloud_color = "#fffafd"

// Paints the stretch of a dream that starts at `left`. Each species has a sky of its own color.
pub fn backdrop(pen: Pen, dreamer: Species, left: F64, width: F64, sway: F64) {
  hue = 250 + Int(dreamer) * 101
  sky = pen.create_linear_gradient(0, 0, 0, ground_y)
  sky.add_color_stop(0, "hsl({hue} 75% 76%)")
  sky.add_color_stop(1, "hsl({hue + 60} 95% 90%)")
  pen.fill_style = sky
  pen.fill_rect(left, 0, width, floor_y)
  box(pen, "#2b2160", left, floor_y, width, stage.height - floor_y)

  scatter(pen, left, width, 1150.0, 0.2, _ => rainbow(pen))
  scatter(pen, left, width, 70.0, 0.3, i => twinkle(pen, i, 15.0 + 370.0 * jitter(i), sway))
  scatter(pen, left, width, 310.0, 0.55, i => {
    at = point((sway * 0.2 + F64(i)).sin() * 18.0, 160.0 + 170.0 * jitter(i))
    within(pen, at, scale: 1.6 + jitter(i + 1), draw: () => cloud(pen, "rgb(255 255 255 / 0.45)"))
  })

  scatter(pen, left, width, 45.0, 1.3, i => twinkle(pen, i, 490.0 + 90.0 * jitter(i), sway))
  scatter(pen, left, width, 60.0, 1.0, i => {
    oval(pen, cloud_color, 0.0, rail_y + 9.0, 42.0, 9.0 + 4.0 * jitter(i))
    oval(pen, "#8a6fcb", 30.0, ground_y + 32.0, 48.0, 16.0 + 10.0 * jitter(i + 1))
  })

  // The ground is lilac, so that the milk shows on it.
  scatter(pen, left, width, 60.0, 1.0, i => {
    oval(pen, "#c5a8ee", 0.0, ground_y + 16.0, 50.0, 18.0 + 5.0 * jitter(i))
  })
}

// Draws something every `spacing` units across the view. What has less `pace` seems further away,
// and at 1 it keeps up with the ground.
fn scatter(pen: Pen, left: F64, width: F64, spacing: F64, pace: F64, draw: fn(Int)) {
  first = (left * pace / spacing).floor().to_int_clamped() - 1
  for i in first..=first + (width / spacing).to_int_clamped() + 3 {
    within(pen, point(left * (1.0 - pace) + F64(i) * spacing, 0.0), () => draw(i))
  }
}

// A number from 0 to 1 that seems random, but stays with its place.
fn jitter(i: Int) -> F64 { F64((i * i * 31 + i * 17).floor_mod(97)) / 97.0 }

fn rainbow(pen: Pen) {
  for band in 0..6 {
    radius = 300.0 - F64(band) * 14.0
    path = "M{560.0 - radius} {floor_y - 10.0}a{radius} {radius} 0 0 1 {2.0 * radius} 0"
    line(pen, "hsl({band * 55} 95% 76% / 0.4)", 14.0, path)
  }
}

fn twinkle(pen: Pen, i: Int, y: F64, sway: F64) {
  size = 0.16 + 0.06 * (sway * 1.5 + F64(i) * 2.0).sin()
  within(pen, point(40.0 * jitter(i + 5), y), scale: size, draw: () => shape(pen, "#fffbe0", star))
}

const star: Text = "M"
  + List
    .filled_by(10, i => {
      corner = heading(F64(i) * 36.0 - 90.0) * (if i % 2 == 0 { 40.0 } else { 18.0 })
      "{corner.x.to_fixed(1)} {corner.y.to_fixed(1)}"
    })
    .join("L")
  + "Z"

fn cloud(pen: Pen, color: Str) {
  shape(pen, color, "M-26 10A10 10 0 0 1-22-9A15 15 0 0 1 6-13A12 12 0 0 1 24-6A8 8 0 0 1 26 10Z")
}

// A dream has a cloud in place of a shelf.
pub fn perch(pen: Pen) { within(pen, point(0.0, 21.0), () => cloud(pen, cloud_color)) }

// The top of its doorway is exactly `height` above the ground.
pub fn toadstool(pen: Pen, height: F64) {
  furniture.archway(pen, "#f3d9b1", height)
  shape(pen, "#d9548a", "M-96-236C-96-372 96-372 96-236Q0-208-96-236Z")
  for (x, y, radius) in [(-56.0, -264.0, 15.0), (-8.0, -306.0, 18.0), (52.0, -270.0, 17.0)] {
    disc(pen, "#fdf5e3", point(x, y), radius)
  }

  disc(pen, "#fdf5e3", point(0.0, -178.0), 21.0)
  disc(pen, "#f6c667", point(0.0, -178.0), 16.0)
}

// Every species' star, in three waves across the sky.
pub fn constellation(pen: Pen, left: F64, width: F64, sway: F64) {
  for i, _ in Species.all {
    across = left + width * (F64(i) + 0.5) / F64(Species.all.size)
    at = point(across, 30.0 + F64(i % 3) * 40.0 + 10.0 * (sway + F64(i) * 0.5).sin())
    within(pen, at, scale: 0.4, draw: () => wishing_star(pen, true))
  }
}

// It hangs over the cradle, and lights up for a sleeper.
pub fn wishing_star(pen: Pen, is_lit: Bool) {
  if is_lit {
    glow(pen, "255 240 170", 0.9, Point {}, 120.0)
    shape(pen, "#ffd24d", star)
  }

  line(pen, "#fffbe0", 4.0, star)
}
