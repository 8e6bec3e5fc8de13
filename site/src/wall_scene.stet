// The picture of the wall at night.
import ./paint/brush { Pen }
import ./paint/figure { Stance }
import ./paint/room
import ./play
import ./rules/bones
import ./rules/fidget { fidget }
import ./rules/lamp
import ./rules/point { point }
import ./stage { Frame }

pub fn paint(frame: Frame) {
  (pen, left) = (frame.pen, play.camera)
  lamp_x = F64(play.aim.x)
  brush.within(pen, point(-left, 0.0), () => {
    room.backdrop(pen, left, frame.width)
    walker(pen, frame.sway)

    // The further back the lamp is, the more of the wall it lights.
    radius = 720.0 - F64(play.trip.zoom) * 0.3
    room.nightfall(pen, left, frame.width, point(lamp_x, 320.0), radius)
    room.night_light(pen, lamp_x, play.trip.zoom)
  })
}

fn walker(pen: Pen, sway: F64) {
  hands = fidget(play.hands, play.appearance.marks, sway, play.is_moving)
  figure.posed(pen, play.appearance, stance(sway), () => {
    figure.shadow(pen, bones.path(bones.of_pair(hands)))
  })
}

// An animal with legs scuttles, and any other hops.
fn stance(sway: F64) -> Stance {
  scale = lamp.scale(play.trip.zoom)
  bounce = if not play.is_moving {
    0.0
  } else if play.trip.body.features.has(:legs) {
    0.2
  } else {
    1.0
  }

  hop = (sway * 8.0).sin().abs() * bounce * (6.0 + 22.0 * scale)
  Stance {
    feet: point(F64(play.trip.x), room.ground_y + 1.0 - hop),
    scale,
    faces_left: play.faces_left,
    lean: (sway * 16.0).sin() * bounce * -0.05,
  }
}
