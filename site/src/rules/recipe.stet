// Puts a pose into words, so that someone can make it with their own hands.
import ./family { Change }
import ./hand { Bend, Finger, Hand, Joint, Pair }
import ./posing
import ./prose { capitalized, listed }

const compass: List<Text> = [
  "to the right", "down and to the right", "down", "down and to the left",
  "to the left", "up and to the left", "up", "up and to the right",
]

const sides: List<Text> = ["on the right", "underneath", "on the left", "on top"]

// Wrists that are just 5 mm apart can come out a little under that, by the rounding of a sine.
const hair = 0.000000001

// The nearest of the eight directions to an angle, which is clockwise from the right.
fn direction(degrees: F64) -> Text {
  compass[(degrees / 45.0).round().to_int_clamped().floor_mod(8)]
}

// Where the two hands meet, at life size.
pub fn wrists(pair: Pair) -> Text {
  gap = posing.wrist(pair.right) - posing.wrist(pair.left)
  centimeters = ((gap.length() + hair) / 10.0).round()
  if centimeters == 0.0 { return "The wrists are together." }
  "From the left wrist, the right wrist is {centimeters.to_fixed(0)} cm {direction(gap.degrees())}."
}

// A sentence for the whole hand, and then one for each group of fingers that bend alike.
pub fn steps(hand: Hand) -> List<Text> {
  thumb_side = hand.turn + (if hand.is_flipped { 90 } else { -90 })
  way = direction(F64(hand.turn))
  side = sides[(thumb_side + 45).floor_div(90).floor_mod(4)]
  var lines: List<Text> = [
    "Point it {way}, with the thumb {side}.",
    "Thumb: {thumb_pose(hand.thumb)}.",
  ]

  var groups = Map<Text, List<Text>>()
  for finger in Finger.all[1..] {
    groups.get_or_insert(finger_pose(hand.bend(finger)), []).push(finger.name)
  }

  for pose, fingers in groups { lines.push("{capitalized(listed(fingers))}: {pose}.") }

  lines
}

fn thumb_pose(bend: Bend) -> Text {
  opening = if bend.knuckle < 25 {
    "tucked in"
  } else if bend.knuckle < 65 {
    "half open"
  } else {
    "wide open"
  }

  "{opening} and {curve(bend.curl)}"
}

fn finger_pose(bend: Bend) -> Text { "{curve(bend.curl)}{lean(bend.knuckle)}" }

fn curve(curl: Int) -> Str {
  if curl < 18 { return "straight" }
  if curl < 50 { return "curved" }
  if curl < 80 { "hooked" } else { "curled tight" }
}

fn lean(knuckle: Int) -> Str {
  if knuckle < -15 { return ", spread away from the thumb" }
  if knuckle <= 15 { return "" }
  if knuckle < 55 { ", leaning toward the thumb" } else { ", folded at the knuckle" }
}

pub fn describe(change: Change) -> Text {
  unit = if change.joint is :reach | :shift { " mm" } else { "°" }
  "The {change.side.name} {joint_name(change.joint)} went from {change.from}{unit} to {change.to}{unit}."
}

fn joint_name(joint: Joint) -> Text {
  match joint {
    :turn => "hand’s turn"
    :reach => "hand’s reach"
    :shift => "hand’s sideways shift"
    :knuckle(finger) => "{finger.label}’s knuckle"
    :curl(finger) => "{finger.label}’s curl"
  }
}
