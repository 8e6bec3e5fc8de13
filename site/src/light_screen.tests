import test_tabs { BrowserTab, css, wait }
import ./helpers {
  Figure, clovers_height, color_at, expect_figure, expect_hands_and_shadow, hold, is_ink, is_under,
  make_baby, on_hands, open_bedroom, point_at, rabbit_with,
}
import ./paint/labels { Label }
import ./rules/bones
import ./rules/family { Nudge }
import ./rules/look
import ./rules/names { name_for }
import ./rules/patterns { Pattern }
import ./rules/point { point }

with test_tabs

test "the light shows how to pose the chosen animal" {
  tab = open_bedroom()
  tab.click("Turn on the light")
  expect tab.texts(css("h2")) == ["How to make Clover the Rabbit"]
  expect tab.texts(css(".recipe.left li")) == [
    "Point it up, with the thumb on the right.",
    "Thumb: half open and straight.",
    "Index: hooked, folded at the knuckle.",
    "Middle: straight.",
    "Ring: straight, spread away from the thumb.",
    "Little: hooked, leaning toward the thumb.",
  ]

  expect tab.texts(css(".recipe.right li"))[0]
    == "Point it down and to the left, with the thumb on the right."
  expect tab.count(css(".record")) == 0
}

test "the light says where the right wrist lies from the left" {
  tab = open_bedroom(family: rabbit_with([:spider, :goose, :crocodile]))
  tab.click("Turn on the light")
  for id, sentence in [
    "From the left wrist, the right wrist is 1 cm up and to the left.",
    "From the left wrist, the right wrist is 3 cm to the right.",
    "From the left wrist, the right wrist is 3 cm down and to the right.",
    "The wrists are together.",
  ] {
    tab.click(css(".shelf button", showing: name_for(id)))
    expect tab.texts(css(".wrists")) == [sentence]
  }
}

test "the light shows a baby's parents, and what changed" {
  var family = rabbit_with([:crocodile])
  _ = family.breed("Pip", 0, 1, Nudge { side: :right, joint: :curl(:ring), amount: 5 })
  tab = open_bedroom(family: family)
  tab.click("Turn on the light")
  tab.click("Pip the Snaphare")
  expect tab.texts(css(".record")) == [
    "Left hand from Clover, and right hand from Barnaby. The right ring finger’s curl went from 3° to 8°.",
  ]
}

test "at 1280 by 800, a baby's birth record and recipe show without scrolling" {
  (left, right) = each((0, 1), (1, 0))
  var family = rabbit_with([:spider])
  _ = family.breed("Pip", left, right, Nudge { side: :right, joint: :knuckle(:middle), amount: 5 })
  tab = open_bedroom(family: family)
  tab.click("Turn on the light")
  tab.click(css(".shelf button", showing: "Pip"))
  expect tab.is_visible("Take Pip to the wall")
    and tab.has_text(css(".record"), "knuckle went from")

  // These are measured together, so that nothing is scrolled into view in between.
  [panel, heading, record, wrists] =
    tab.bounding_boxes(css(".panel, .panel :is(h2, .record, .wrists)")) else panic("one is missing")
  expect 0.0 <= panel.y <= heading.y and panel.y + panel.height <= 800.0
  for box in [record, wrists] { expect box.y + box.height <= panel.y + panel.height }
}

// Whom the light shows on this screen, and who's marked on the shelf.
fn lit_on(tab: BrowserTab, screen: Str) -> List<Text> {
  tab.click(screen)
  tab.click("Turn on the light")
  shown = tab.texts(css("h2, .shelf [aria-pressed=true] span"))
  tab.click("Turn off the light")
  shown
}

test "the light shows the walker at the wall, and elsewhere whoever was chosen last" {
  set_time_limit(120s)
  tab = open_bedroom()
  clover: List<Text> = ["How to make Clover the Rabbit", "Clover"]
  for button in ["Pose", "Finish the pose for me", "Introduce the Crocodile"] { tab.click(button) }
  expect lit_on(tab, "Wall") == clover
  expect tab.texts(css(".shelf [aria-pressed=true] span")) == ["Clover"]
  for screen in ["Pose", "Album", "Nursery"] {
    expect lit_on(tab, screen) == ["How to make Barnaby the Crocodile", "Barnaby"]
  }

  make_baby(tab)
  expect lit_on(tab, "Nursery") == ["How to make Pip the Snaphare", "Pip"]
  expect lit_on(tab, "Wall") == clover
  tab.click("Clover the Rabbit")
  expect lit_on(tab, "Pose") == clover
}

test "a pick from the shelf in Pose or the nursery doesn't change whom the light shows" {
  tab = open_bedroom(family: rabbit_with([:spider, :crocodile]))
  for screen in ["Pose", "Nursery"] {
    for button in [screen, "Pip the Crocodile"] { tab.click(button) }
    expect lit_on(tab, screen) == ["How to make Clover the Rabbit", "Clover"]
  }
}

test "the walk waits while the light is on" {
  tab = open_bedroom()
  hold(tab, "right", 1500ms)
  tab.click("Turn on the light")
  hold(tab, "right", 3s)
  tab.click("Turn off the light")
  wait(1s)
  expect tab.texts(css(".tasks li")) == ["1 of 3 crumbs eaten", clovers_height]
  expect not tab.has_text(css(".caption"), "doorway")
}

test "the light shows the chosen animal's own hands, each in its own tone" {
  tab = open_bedroom(family: rabbit_with([:spider]))
  tab.click("Barnaby the Spider")
  tab.click("Turn on the light")
  wait(500ms)
  pair = Pattern.spider.hands()
  for (hand, nail) in [(pair.left, (253, 231, 216)), (pair.right, (227, 184, 151))] {
    tip = on_hands(bones.fingertip(hand, :middle))
    expect color_at(tab, tip.x, tip.y) == nail
  }
}

test "the shadow beside an animal's hands is the one that they cast" {
  set_time_limit(120s)
  var family = rabbit_with([:spider, :dove])
  baby = family.breed("Tansy", 1, 2, none)
  tab = open_bedroom(family: family)
  tab.click("Turn on the light")
  for id in [1, baby] {
    tab.click(css(".shelf button", showing: name_for(id)))
    wait(500ms)
    expect_hands_and_shadow(tab, family.members[id].hands, :left)
  }
}

test "a narrow screen shows the same shadow, smaller and in its corner" {
  set_time_limit(120s)
  tab = open_bedroom(family: rabbit_with([:spider]))
  tab.resize(630, 900)
  tab.click("Barnaby the Spider")
  tab.click("Turn on the light")
  wait(500ms)

  // This stage is 640 of its own units wide, and a test measures it as 960.
  pair = Pattern.spider.hands()
  shadow = Figure {
    solids: bones.of_pair(pair),
    origin: point(525.0, 135.0) * 1.5,
    scale: 0.52 * 1.5,
  }

  (marks, placed) = (look.of(pair).marks, labels.of(look.of(pair), :narrow))
  expect_figure(tab, shadow, is_ink, at => {
    marks.any(mark => shadow.place(mark.at).distance(at) < 9.0)
      or placed.any(label => is_under(label, at / 1.5))
  })
}

test "a drag that the light interrupts doesn't go on afterward" {
  tab = open_bedroom()
  point_at(tab, 590.0, 200.0)
  tab.pointer_down()
  tab.press_in("Turn on the light", "enter")
  tab.pointer_up()
  tab.click("Turn off the light")
  wait(5s)
  expect tab.has_text(css(".caption"), "That crumb is too high.")
}

// How far along a label its ink hangs below the line, or none if it doesn't.
fn tail_of(tab: BrowserTab, label: Label) -> F64? {
  steps = List.filled_by(37, i => F64(i - 18))
  inked = steps.filter(step => color_at(tab, label.at.x + step, label.at.y + 7.0).1 > 120)
  if inked.is_empty() { none } else { inked.sum() / F64(inked.size) }
}

// A test can't read a canvas's words, so this tells them apart by their tails. "Ears" has none, and
// the others' come in the order of Jaws, eYe, leGs and winG, whatever the typeface.
test "each label on a shadow names the feature that it points to" {
  set_time_limit(120s)
  patterns = [Pattern.rabbit, Pattern.goose, Pattern.spider, Pattern.dove]
  tab = open_bedroom(family: rabbit_with(patterns[1..]))
  tab.click("Turn on the light")
  var tails = List<F64?>()
  for id, pattern in patterns {
    tab.click(css(".shelf button", showing: name_for(id)))
    wait(500ms)
    for label in labels.of(look.of(pattern.hands()), :wide) { tails.push(tail_of(tab, label)) }
  }

  [ears, some(eye), some(goose_eye), some(jaws), some(legs), some(wing)] = tails else panic(
    "the labels' tails are {tails.map(tail => tail?.to_fixed(1) else "none").join(", ")}"
  )
  expect ears is none
  expect jaws < eye < legs < wing and jaws < goose_eye < legs
}
