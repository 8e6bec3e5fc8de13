// Paints the animals on the wall: the one that's walking, and those that watch.
import ./home
import ./paint/brush { Pen }
import ./paint/figure { Stance }
import ./paint/hazards
import ./paint/room
import ./play
import ./rules/bones
import ./rules/fidget { fidget }
import ./rules/lamp
import ./rules/point { point }
import ./rules/walls { Barrier, Hazard }

// The youngest of the others watch from the picture rail, as many as there's room for.
pub fn relatives(pen: Pen, sway: F64) {
  spacing = (play.trip.wall.length() / home.animals.size).clamp(110, 260)
  var x = 0
  for animal in reverse home.animals {
    if animal.id == play.walker.id { continue }
    x = clear_perch(x + spacing)
    if x > play.trip.wall.length() - 60 { return }

    // They hop now and then, and all the time once the walker is safe in bed.
    phase = F64(animal.id) * 2.0
    hop = if play.trip.is_over() {
      (sway * 5.0 + phase).sin().abs() * 12.0
    } else {
      max((sway * 1.3 + phase).sin() - 0.9, 0.0) * 90.0
    }

    perch = Stance {
      feet: point(F64(x), room.rail_y - hop),
      scale: 0.21,
      faces_left: x > play.trip.x,
    }

    figure.posed(pen, animal.look, perch, () => brush.shape(pen, "#4a3a52", animal.look.path))
  }
}

fn clear_perch(from: Int) -> Int {
  var x = from
  while play.trip.wall.obstacles.any(it => (it.x - x).abs() < 90) { x += 30 }

  x
}

fn is_within(is_wanted: fn(Barrier) -> Bool) -> Bool {
  play.trip.wall.obstacles.any(
    it => is_wanted(it.barrier) and (it.x - play.trip.x).abs() < it.half_width()
  )
}

// An eye is a lantern in the dark.
pub fn shining_eyes(pen: Pen, sway: F64) {
  if not is_within(barrier => barrier == :hazard(:dark)) { return }
  figure.posed(pen, play.walker.look, stance(sway), () => {
    for eye in play.walker.look.marks.filter(mark => mark.feature == :eye) {
      brush.glow(pen, "255 226 160", 0.4, eye.at, 260.0)
      brush.glow(pen, "255 244 200", 1.0, eye.at, 30.0)
    }
  })
}

pub fn walker(pen: Pen, sway: F64) {
  is_lively = play.is_moving or nearness_to(:tower, 200.0) > 0.0
  hands = fidget(play.walker.hands, play.walker.look.marks, sway, is_lively)
  figure.posed(pen, play.walker.look, stance(sway), () => {
    figure.shadow(pen, bones.path(bones.of_pair(hands)))
  })
}

// An animal with legs scuttles, and any other hops, unless there's a doorway overhead.
fn stance(sway: F64) -> Stance {
  scale = lamp.scale(play.trip.zoom)
  bounce = if not play.is_moving or is_within(barrier => barrier is :doorway(_)) {
    0.0
  } else if play.trip.body.features.has(:legs) {
    0.2
  } else {
    1.0
  }

  hop = (sway * 8.0).sin().abs() * bounce * (6.0 + 22.0 * scale)
  Stance {
    feet: point(F64(play.trip.x), room.ground_y + 1.0 - hop - altitude()),
    scale,
    faces_left: play.faces_left,
    lean: (sway * 16.0).sin() * bounce * -0.05,
  }
}

// An animal rises to clear a tower, steps down into the milk, and climbs into bed.
fn altitude() -> F64 {
  climb = (1.0 - F64(play.trip.wall.bed_x - play.trip.x) / 140.0).clamp(0.0, 0.5) * 36.0
  (hazards.tower_height + 10.0) * nearness_to(:tower, 200.0)
    - 30.0 * nearness_to(:milk, 170.0)
    + climb
}

// Eases from 0 at `reach` to 1 over a hazard, for an animal that can cross it.
fn nearness_to(hazard: Hazard, reach: F64) -> F64 {
  if not play.trip.body.features.has(hazard.needs) { return 0.0 }
  found = play.trip.wall.obstacles.filter(obstacle => obstacle.barrier == :hazard(hazard))
  distance = found.map(obstacle => (obstacle.x - play.trip.x).abs()).min() else return 0.0
  share = ((reach - F64(distance)) / (reach - 90.0)).clamp(0.0, 1.0)
  share * share * (3.0 - 2.0 * share)
}
