// The picture of the wall at night.
import ./home
import ./paint/brush { Pen }
import ./paint/figure { Stance }
import ./paint/furniture
import ./paint/hazards
import ./paint/room
import ./play
import ./rules/bones
import ./rules/fidget { fidget }
import ./rules/lamp
import ./rules/point { Point, point }
import ./rules/walls { Barrier, Crumb, Hazard }
import ./stage { Frame }

pub fn paint(frame: Frame) {
  (pen, left) = (frame.pen, play.camera)
  lamp_x = F64(play.aim.x)
  brush.within(pen, point(-left, 0.0), () => {
    room.backdrop(pen, left, frame.width)
    behind_the_shadow(pen)
    relatives(pen, frame.sway)
    walker(pen, frame.sway)
    in_front_of_the_shadow(pen, frame.sway)

    // The further back the lamp is, the more of the wall it lights.
    radius = 720.0 - F64(play.trip.zoom) * 0.3
    if play.is_morning {
      room.daybreak(pen, left, frame.width)
    } else {
      room.nightfall(pen, left, frame.width, point(lamp_x, 320.0), radius)
    }

    glimmers(pen, frame.sway)
    room.night_light(pen, lamp_x, play.trip.zoom)
    if play.wall_number == 0 { room.lamp_signs(pen, lamp_x, play.trip.zoom) }
  })
}

fn on_ground(x: Int) -> Point { point(F64(x), room.ground_y) }
fn place_of(crumb: Crumb) -> Point { point(F64(crumb.x), room.ground_y - F64(crumb.height)) }

fn behind_the_shadow(pen: Pen) {
  wall = play.trip.wall
  brush.within(pen, point(70.0, 175.0), () => furniture.clock(pen, wall.clock))
  for crumb in wall.crumbs {
    brush.within(pen, place_of(crumb), () => furniture.shelf(pen))
  }
}

// The youngest of the others watch from the picture rail, as many as there's room for.
fn relatives(pen: Pen, sway: F64) {
  spacing = (play.trip.wall.length() / home.animals.size).clamp(110, 260)
  var x = 0
  for animal in reverse home.animals {
    if animal.id == home.chosen.id { continue }
    x = clear_perch(x + spacing)
    if x > play.trip.wall.length() - 60 { return }

    // They hop now and then, and all the time once the walker is safe in bed.
    phase = F64(animal.id) * 2.0
    hop = if play.trip.is_over() {
      (sway * 5.0 + phase).sin().abs() * 12.0
    } else {
      max((sway * 1.3 + phase).sin() - 0.9, 0.0) * 90.0
    }

    perch = Stance {
      feet: point(F64(x), room.rail_y - hop),
      scale: 0.21,
      faces_left: x > play.trip.x,
    }

    figure.posed(pen, animal.look, perch, () => brush.shape(pen, "#4a3a52", animal.look.path))
  }
}

fn clear_perch(from: Int) -> Int {
  var x = from
  while play.trip.wall.obstacles.any(it => (it.x - x).abs() < 90) { x += 30 }

  x
}

fn in_front_of_the_shadow(pen: Pen, sway: F64) {
  wall = play.trip.wall
  for obstacle in wall.obstacles {
    brush.within(pen, on_ground(obstacle.x), () => match obstacle.barrier {
      :doorway(height) => furniture.dolls_house(pen, F64(height))
      :hazard(hazard) => hazards.paint(pen, hazard, sway, play.furthest_x > obstacle.x - 60)
    })
  }

  brush.within(pen, on_ground(wall.bed_x), () => furniture.bed(pen, wall.bed))
}

// These shine by themselves, so the night doesn't dim them.
fn glimmers(pen: Pen, sway: F64) {
  brush.within(
    pen,
    point(F64(play.trip.wall.bed_x) + 90.0, 190.0),
    () => furniture.porthole(pen, play.is_morning),
  )
  for crumb in play.trip.crumbs_left {
    brush.within(pen, place_of(crumb), () => furniture.crumb(pen, sway + F64(crumb.x)))
  }

  if play.last_bite is some((crumb, age)) {
    brush.within(pen, place_of(crumb), () => furniture.sparks(pen, age))
  }

  if is_within(barrier => barrier == :hazard(:dark)) { shining_eyes(pen, sway) }
  if play.trip.is_over() {
    head = on_ground(play.trip.x + 40) - point(0.0, F64(play.trip.height()) * 0.8)
    brush.within(pen, head, () => hazards.snores(pen, sway))
  }
}

fn is_within(is_wanted: fn(Barrier) -> Bool) -> Bool {
  play.trip.wall.obstacles.any(
    it => is_wanted(it.barrier) and (it.x - play.trip.x).abs() < it.half_width()
  )
}

fn shining_eyes(pen: Pen, sway: F64) {
  figure.posed(pen, home.chosen.look, stance(sway), () => {
    for eye in home.chosen.look.marks.filter(mark => mark.feature == :eye) {
      brush.glow(pen, "255 226 160", 0.4, eye.at, 260.0)
      brush.glow(pen, "255 244 200", 1.0, eye.at, 30.0)
    }
  })
}

fn walker(pen: Pen, sway: F64) {
  hands = fidget(
    home.chosen.hands,
    home.chosen.look.marks,
    sway,
    play.is_moving or nearness_to(:tower, 200.0) > 0.0,
  )
  figure.posed(pen, home.chosen.look, stance(sway), () => {
    figure.shadow(pen, bones.path(bones.of_pair(hands)))
  })
}

// An animal with legs scuttles, and any other hops, unless there's a doorway overhead.
fn stance(sway: F64) -> Stance {
  scale = lamp.scale(play.trip.zoom)
  bounce = if not play.is_moving or is_within(barrier => barrier is :doorway(_)) {
    0.0
  } else if play.trip.body.features.has(:legs) {
    0.2
  } else {
    1.0
  }

  hop = (sway * 8.0).sin().abs() * bounce * (6.0 + 22.0 * scale)
  Stance {
    feet: point(F64(play.trip.x), room.ground_y + 1.0 - hop - altitude()),
    scale,
    faces_left: play.faces_left,
    lean: (sway * 16.0).sin() * bounce * -0.05,
  }
}

// An animal rises to clear a tower, steps down into the milk, and climbs into bed.
fn altitude() -> F64 {
  climb = (1.0 - F64(play.trip.wall.bed_x - play.trip.x) / 140.0).clamp(0.0, 0.5) * 36.0
  (hazards.tower_height + 10.0) * nearness_to(:tower, 200.0)
    - 30.0 * nearness_to(:milk, 170.0)
    + climb
}

// Eases from 0 at `reach` to 1 over a hazard, for an animal that can cross it.
fn nearness_to(hazard: Hazard, reach: F64) -> F64 {
  if not play.trip.body.features.has(hazard.needs) { return 0.0 }
  found = play.trip.wall.obstacles.filter(obstacle => obstacle.barrier == :hazard(hazard))
  distance = found.map(obstacle => (obstacle.x - play.trip.x).abs()).min() else return 0.0
  share = ((reach - F64(distance)) / (reach - 90.0)).clamp(0.0, 1.0)
  share * share * (3.0 - 2.0 * share)
}
