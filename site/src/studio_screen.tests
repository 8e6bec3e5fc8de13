import json
import test_tabs { BrowserTab, css, wait }
import ./helpers {
  canvas, color_at, drag, expect_hands_and_shadow, introduce_draft, is_shadow, on_hands,
  open_bedroom, rabbit_with, saved_family, shadow_beside, shelf,
}
import ./rules/bench { Bench, Pose }
import ./rules/bones
import ./rules/family { Creature }
import ./rules/hand { Finger, Hand, Pair, Side }
import ./rules/look
import ./rules/patterns { Pattern, posed }
import ./rules/point { Point, heading, point }
import ./rules/posing

with test_tabs

fn pull(tab: BrowserTab, from: Point, to: Point) { drag(tab, on_hands(from), on_hands(to)) }

fn verdict(tab: BrowserTab) -> List<Text> { tab.texts(css(".verdict :is(h3, li)")) }

test "dragging the fingertips into their rings makes a crocodile, who then joins the family" {
  tab = open_bedroom()
  tab.click("Pose")
  expect verdict(tab)[0] != "This shadow is a Crocodile"
  (start, goal) = (Pattern.crocodile.unfinished().right, Pattern.crocodile.hands().right)
  for done, finger in [Finger.middle, Finger.little, Finger.ring] {
    expect tab.is_visible("Drag the green fingertips into their rings: {3 - done} to go.")
    pull(tab, bones.fingertip(start, finger), bones.fingertip(goal, finger) + point(4.0, 4.0))
  }

  expect verdict(tab) == ["This shadow is a Crocodile", "jaws"]
  expect not tab.is_visible("Finish the pose for me")
  tab.click("Introduce the Crocodile")
  tab.reload()
  expect shelf(tab) == ["Clover Rabbit", "Barnaby Crocodile"]
}

test "the sliders bend one joint, and the shadow and its verdict follow" {
  tab = open_bedroom()
  tab.click("Pose")
  tab.click("Wolf")
  tab.click("Finish the pose for me")
  wait(500ms)
  wolf = Pattern.wolf.hands()
  ear = shadow_beside(wolf).place(bones.fingertip(wolf.left, :thumb)) + point(0.0, 16.0)
  expect verdict(tab) == ["This shadow is a Wolf", "ears", "jaws"] and is_shadow(tab, ear.x, ear.y)

  tab.click("Move one joint at a time")
  tab.click("Left")
  expect tab.value("Knuckle") == "85"
  tab.type("Knuckle", "0")
  wait(500ms)
  expect verdict(tab) == ["This shadow is a Crocodile", "jaws"] and not is_shadow(tab, ear.x, ear.y)
  tab.type("Finger", "index")
  expect tab.value("Knuckle") == "-12"
}

test "the pose that's being made has its height beside its features" {
  tab = open_bedroom()
  tab.click("Pose")
  tab.click("Wolf")
  unfinished = look.of(Pattern.wolf.unfinished()).height
  expect unfinished != 213 and tab.texts(css(".verdict .height")) == ["{unfinished} mm tall"]
  tab.click("Finish the pose for me")
  expect tab.texts(css(".verdict .height")) == ["213 mm tall"]
}

test "a finger that's pulled too far stops at its limits" {
  tab = open_bedroom()
  tab.click("Pose")
  tab.click("Wolf")
  tab.click("Finish the pose for me")
  pull(tab, bones.fingertip(Pattern.wolf.hands().left, :thumb), point(-200.0, -60.0))
  tab.click("Move one joint at a time")
  expect (tab.value("Knuckle"), tab.value("Curl")) == ("84", "-15")
}

test "a half-made pose survives a visit elsewhere, and an animal on the shelf can be copied" {
  tab = open_bedroom(family: rabbit_with([:goose]))
  tab.click("Pose")
  tab.click("Spider")
  tab.click("Finish the pose for me")
  tab.click("Wall")
  tab.click("Pose")
  expect verdict(tab) == ["This shadow is a Spider", "legs"]
  tab.click("Barnaby the Goose")
  expect verdict(tab) == ["This shadow is a Goose", "eye", "jaws"]
}

test "the hands, their shadow and the animal that's introduced all have the pose that was made" {
  set_time_limit(120s)
  tab = open_bedroom()
  tab.click("Pose")
  tab.click("Spider")
  tab.click("Finish the pose for me")
  tab.click("Move one joint at a time")
  tab.click("Flip it over")
  tab.type("Turn", "-120")
  wait(500ms)
  spider = Pattern.spider.hands()
  posed = Pair { ..spider, right: Hand { ..spider.right, is_flipped: true, turn: -120 } }
  expect_hands_and_shadow(tab, posed, :right)
  introduce_draft(tab)
  expect saved_family(tab).members[1] == Creature { name: "Barnaby", hands: posed }
}

// A wolf whose right hand has been turned, which no button would give.
fn make_own_pose(tab: BrowserTab, turn: Int) -> Pair {
  tab.click("Pose")
  tab.click("Wolf")
  tab.click("Finish the pose for me")
  if not tab.is_visible("Flip it over") { tab.click("Move one joint at a time") }
  tab.type("Turn", "{turn}")
  wolf = Pattern.wolf.hands()
  Pair { ..wolf, right: wolf.right.moved(:turn, turn) }
}

fn hands_when_introduced(tab: BrowserTab) -> Pair? {
  introduce_draft(tab)
  saved_family(tab).members.last()?.hands
}

test "a half-made pose survives a reload" {
  tab = open_bedroom()
  own = make_own_pose(tab, 40)
  tab.reload()
  tab.click("Pose")
  expect hands_when_introduced(tab) == own
}

test "a half-made pose can be brought back after a press on the shelf" {
  tab = open_bedroom()
  own = make_own_pose(tab, 40)
  expect not tab.is_visible("Bring back my pose")
  tab.click("Clover the Rabbit")
  tab.click("Bring back my pose")
  expect not tab.is_visible("Bring back my pose")
  expect hands_when_introduced(tab) == own
}

test "no button of the studio's loses the player's pose, even with a reload after it" {
  set_time_limit(120s)
  tab = open_bedroom()
  buttons = ".patterns button, .panel > button, .shelf button"
  _ = make_own_pose(tab, 40)
  labels = tab.texts(css(buttons))
  expect labels.size >= 9
  for i, label in labels {
    own = make_own_pose(tab, 40 + i % 2)
    tab.click(css(buttons, text: label))
    tab.reload()
    tab.click("Pose")
    if not label.starts_with("Introduce") { tab.click("Bring back my pose") }
    expect hands_when_introduced(tab) == own
  }
}

fn draft(tab: BrowserTab) -> Pair {
  json.decode<Bench>(tab.stored(:local, "bench") else panic("no pose has been saved")).shown.hands
}

// On a phone, the stage is 640 units wide, and the hands have another place on it.
fn swipe(tab: BrowserTab, from: Point, to: Point) {
  pixels_per_unit = tab.bounding_box(css(canvas)).width / 640.0
  [start, end] = [from, to].map(spot => (point(225.0, 320.0) + spot * 1.05) * pixels_per_unit)
    else panic("a swipe has two ends")
  tab.finger_down(css(canvas), start.x, start.y)
  tab.finger_move(css(canvas), end.x, end.y)
  tab.finger_up()
}

test "either half of the crocodile's front wrist slides that hand, with a mouse or a finger" {
  set_time_limit(120s)
  is_phone = each(false, true)
  tab = open_bedroom()
  if is_phone { tab.resize(390, 800) }
  start = Pattern.crocodile.unfinished()
  expect (start.left.reach, start.right.reach) == (-5, 5)
  palm = bones.place(start.left, point(50.0, 0.0))
  for (side, across, reach, shift) in [(Side.right, -20.0, -15, 3), (Side.left, 20.0, -25, -2)] {
    for down in [-6.0, 6.0] {
      tab.store(:local, "bench", none)
      tab.reload()
      tab.click("Pose")
      from = posing.wrist(start.hand(side)) + point(0.0, down)
      var moves: List<(Point, Point)> = [(from, from + point(across, 0.0))]
      if side == :left { moves.insert(0, (palm, palm)) }
      for (here, there) in moves {
        if is_phone { swipe(tab, here, there) } else { pull(tab, here, there) }
      }

      expect draft(tab) == start.with_hand(side, Hand { ..start.hand(side), reach, shift })
    }
  }
}

// The wrist or the green fingertip that's painted here, going only by the canvas's color.
fn painted_at(tab: BrowserTab, spot: Point) -> Text? {
  at = on_hands(spot)
  match color_at(tab, at.x, at.y) {
    (185, 118, 79) => "left wrist"
    (116, 70, 42) => "right wrist"
    (142, 240, 208) => "finger"
    else => none
  }
}

// Pulls from this spot, and says what that moved.
fn moved_from(tab: BrowserTab, spot: Point, before: Pair) -> Text {
  pull(tab, spot, spot + point(-12.0, 16.0))
  after = draft(tab)
  slid = Side.all.first_where(it => posing.wrist(after.hand(it)) != posing.wrist(before.hand(it)))
  if slid is some(side) and after.hand(side).turn == before.hand(side).turn {
    return "{side.name} wrist"
  }

  if posing.strays(after, before).is_empty() { "something else" } else { "finger" }
}

test "a press anywhere around a wrist's disc takes hold of whatever is painted there" {
  set_time_limit(120s)

  // The left little finger's tip lies on the right wrist, where it's green if there's a goal.
  straight = [(0, 0); 5]
  left = posed(0, -75, 0, false, straight)
  crossed = Pair { left, right: posed(180, -75, -20, false, straight) }
  goal = Pair { ..crossed, left: left.moved(:knuckle(:little), 60) }
  (pose, kinds) = each(
    (Pose { hands: Pattern.wolf.hands(), pattern: none }, 2),
    (Pose { hands: crossed, pattern: none }, 2),
    (Pose { hands: crossed, pattern: none, goal }, 3),
  )

  tab = open_bedroom()
  for button in ["Pose", "Move one joint at a time"] { tab.click(button) }
  spots = Side.all.flat_map(side => {
    List.filled_by(8, i => posing.wrist(pose.hands.hand(side)) + heading(F64(i) * 45.0) * 9.5)
  })

  for front in ["Left", "Right"] {
    var seen = Set<Text>()
    for spot in spots {
      tab.store(:local, "bench", json.encode(Bench(pose)))
      tab.click(front)
      wait(300ms)
      painted = painted_at(tab, spot) else continue
      seen.add(painted)
      expect moved_from(tab, spot, pose.hands) == painted
    }

    expect seen.size == kinds
  }
}
