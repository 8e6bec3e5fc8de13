// The picture of the wall, at night or in a dream.
import ./paint/brush { Pen }
import ./paint/dreamland
import ./paint/furniture
import ./paint/hazards
import ./paint/room
import ./play
import ./rules/point { Point, point }
import ./rules/walls { Crumb }
import ./stage { Frame }
import ./wall_animals

pub fn paint(frame: Frame) {
  (pen, left) = (frame.pen, play.camera)
  lamp_x = F64(play.aim.x)
  brush.within(pen, point(-left, 0.0), () => {
    behind_the_shadow(frame, left)
    wall_animals.relatives(pen, frame.sway)
    wall_animals.walker(pen, frame.sway)
    in_front_of_the_shadow(pen, frame.sway)

    // The further back the lamp is, the more of the wall it lights.
    radius = 720.0 - F64(play.trip.zoom) * 0.3
    if play.is_morning {
      room.daybreak(pen, left, frame.width)
    } else if play.is_dreaming {
      room.haze(pen, left, frame.width, point(lamp_x, 320.0), radius)
    } else {
      room.nightfall(pen, left, frame.width, point(lamp_x, 320.0), radius)
    }

    if play.has_lit_last_star { dreamland.constellation(pen, left, frame.width, frame.sway) }
    glimmers(pen, frame.sway)
    room.night_light(pen, lamp_x, play.trip.zoom)
    if play.place == :hour(0) { room.lamp_signs(pen, lamp_x, play.trip.zoom) }
  })
}

fn on_ground(x: Int) -> Point { point(F64(x), room.ground_y) }
fn place_of(crumb: Crumb) -> Point { point(F64(crumb.x), room.ground_y - F64(crumb.height)) }

fn behind_the_shadow(frame: Frame, left: F64) {
  (pen, wall) = (frame.pen, play.trip.wall)
  match wall.setting {
    :bedroom(clock, _) => {
      room.backdrop(pen, left, frame.width)
      brush.within(pen, point(70.0, 175.0), () => furniture.clock(pen, clock))
    }
    :dream(dreamer) => dreamland.backdrop(pen, dreamer, left, frame.width, frame.sway)
  }

  for crumb in wall.crumbs {
    brush.within(pen, place_of(crumb), () => {
      if play.is_dreaming { dreamland.perch(pen) } else { furniture.shelf(pen) }
    })
  }
}

fn in_front_of_the_shadow(pen: Pen, sway: F64) {
  wall = play.trip.wall
  for obstacle in wall.obstacles {
    brush.within(pen, on_ground(obstacle.x), () => match obstacle.barrier {
      :doorway(height) if play.is_dreaming => dreamland.toadstool(pen, F64(height))
      :doorway(height) => furniture.dolls_house(pen, F64(height))
      :hazard(hazard) => hazards.paint(
        pen,
        hazard,
        sway,
        play.trip.has_overcome(hazard, obstacle.x, play.furthest_x),
      )
    })
  }

  brush.within(pen, on_ground(wall.bed_x), () => furniture.bed(pen, wall.bed))
}

// These shine by themselves, so the night doesn't dim them.
fn glimmers(pen: Pen, sway: F64) {
  over_the_bed = point(F64(play.trip.wall.bed_x) + 90.0, 190.0)
  brush.within(pen, over_the_bed, () => {
    if play.is_dreaming {
      dreamland.wishing_star(pen, play.trip.is_over())
    } else {
      furniture.porthole(pen, play.is_morning)
    }
  })

  for crumb in play.trip.crumbs_left {
    brush.within(pen, place_of(crumb), () => furniture.crumb(pen, sway + F64(crumb.x)))
  }

  if play.last_bite is some((crumb, age)) {
    brush.within(pen, place_of(crumb), () => furniture.sparks(pen, age))
  }

  wall_animals.shining_eyes(pen, sway)
  if play.trip.is_over() {
    head = on_ground(play.trip.x + 40) - point(0.0, F64(play.trip.height()) * 0.8)
    brush.within(pen, head, () => hazards.snores(pen, sway))
  }
}
