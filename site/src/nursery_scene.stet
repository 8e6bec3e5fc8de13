// The picture of two parents, and of the baby that their hands make between them.
import browser
import ./home { Animal }
import ./nursery
import ./paint/brush { Pen }
import ./paint/figure { Stance }
import ./paint/furniture
import ./paint/room
import ./rules/bones
import ./rules/fidget { fidget }
import ./rules/hand { Side }
import ./rules/point { point }
import ./stage { Frame }

const lettering = "#6b4630"

// `age` is the number of seconds since the birth began.
pub fn paint(frame: Frame, age: F64) {
  (pen, middle) = (frame.pen, frame.width / 2.0)
  room.backdrop(pen, 0.0, frame.width)
  if nursery.parents is some(parents) {
    for side in Side.all { parent(frame, parents.giver(side), side) }
  } else {
    parent(frame, home.rabbit, :left)
  }

  brush.within(pen, point(middle, room.ground_y + 8.0), () => furniture.bed(pen, :cradle))
  if nursery.baby is some(baby) {
    newborn(frame, baby, age * 1000.0 / F64(nursery.birth_time.ms()))
  } else {
    brush.words(pen, "#b98254", "?", point(middle - 20.0, 340.0), size: 90)
  }

  room.nightfall(pen, 0.0, frame.width, point(middle, 300.0), frame.width * 0.72)
  room.night_light(pen, middle, 240)
}

fn parent_stance(frame: Frame, side: Side) -> Stance {
  x = frame.width * (if side == :left { 0.18 } else { 0.82 })
  Stance { feet: point(x, room.ground_y), scale: frame.width / 1300.0, faces_left: side == :right }
}

// The hand that the parent will give is outlined.
fn parent(frame: Frame, animal: Animal, side: Side) {
  // A test can't read these words off the canvas.
  claim before brush.words(_, _, text, _) {
    text == animal.name or text == "gives a {side.name} hand"
  }

  (pen, stance) = (frame.pen, parent_stance(frame, side))
  pair = fidget(animal.hands, animal.look.marks, frame.sway, false)
  figure.posed(pen, animal.look, stance, () => {
    figure.shadow(pen, bones.path(bones.of_pair(pair)))
    if nursery.parents is not none { outlined(pen, bones.path(bones.of_hand(pair.hand(side)))) }
  })

  brush.words(pen, lettering, animal.name, point(stance.feet.x, 42.0), size: 30)
  if nursery.parents is not none {
    brush.words(pen, lettering, "gives a {side.name} hand", point(stance.feet.x, 74.0), size: 20)
  }
}

fn outlined(pen: Pen, path: Str) {
  brush.line(pen, "#e2574c", 7.0, path)
  brush.shape(pen, figure.ink, path)
}

// `progress` passes 1 when the two hands meet.
fn newborn(frame: Frame, baby: Animal, progress: F64) {
  claim before brush.words(_, _, text, _) { text == baby.name }

  pen = frame.pen
  crib = Stance {
    feet: point(frame.width / 2.0 - 15.0, room.ground_y - 23.0),
    scale: frame.width / 1700.0,
  }

  if progress < 1.0 {
    for side in Side.all { flying_hand(frame, baby, side, crib, progress) }

    return
  }

  hop = max((frame.sway * 5.0).sin(), 0.0) * 10.0
  pair = fidget(baby.hands, baby.look.marks, frame.sway, true)
  figure.posed(pen, baby.look, Stance { ..crib, feet: crib.feet - point(0.0, hop) }, () => {
    figure.shadow(pen, bones.path(bones.of_pair(pair)))
  })

  brush.within(
    pen,
    crib.feet - point(0.0, 80.0),
    scale: 2.6,
    draw: () => furniture.sparks(pen, progress - 1.0),
  )
  brush.words(pen, lettering, baby.name, point(frame.width / 2.0, 54.0), size: 40)
}

// A copy of the parent's hand arcs over to the cradle, and turns to face the right way.
fn flying_hand(frame: Frame, baby: Animal, side: Side, crib: Stance, progress: F64) {
  giver = nursery.parents?.giver(side) else return
  start = parent_stance(frame, side)
  share = progress * progress * (3.0 - 2.0 * progress)
  (from, to) = (figure.origin(giver.look, start), figure.origin(baby.look, crib))
  at = from + (to - from) * share - point(0.0, 360.0 * share * (1.0 - share))
  brush.within(frame.pen, at, scale: start.scale + (crib.scale - start.scale) * share, draw: () => {
    if start.faces_left { frame.pen.scale(2.0 * share - 1.0, 1) }
    outlined(frame.pen, bones.path(bones.of_hand(baby.hands.hand(side))))
  })
}
