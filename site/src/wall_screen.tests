import test_tabs { BoundingBox, BrowserTab, css, wait }
import ./helpers {
  clovers_height, color_at, expect_figure, expect_shadow, hold, is_alike, is_shadow,
  lead_to_first_bed, make_baby, open_bedroom, point_at, press_at, rabbit_with, standing, without,
}
import ./rules/bones
import ./rules/family { Family, Id }
import ./rules/hand { Pair }
import ./rules/patterns { Pattern }
import ./rules/point { Point, point }
import ./rules/walls

with test_tabs

// The rabbit's body is about 20 units above the skirting board, which is at y = 432.
test "the rabbit goes to where the lamp is put down" {
  tab = open_bedroom()
  expect is_shadow(tab, 140.0, 400.0) and not is_shadow(tab, 290.0, 400.0)
  press_at(tab, 300.0, 200.0)
  wait(1s)
  expect is_shadow(tab, 290.0, 400.0) and not is_shadow(tab, 140.0, 400.0)
}

test "the rabbit grows as the lamp goes toward the wall, and shrinks as it comes back" {
  tab = open_bedroom()
  expect not is_shadow(tab, 160.0, 230.0) and is_shadow(tab, 150.0, 340.0)
  point_at(tab, 150.0, 530.0)
  tab.pointer_down()
  point_at(tab, 150.0, 440.0)
  wait(500ms)
  tab.pointer_up()
  expect is_shadow(tab, 160.0, 230.0)
  hold(tab, "down", 2s)
  expect not is_shadow(tab, 150.0, 340.0) and is_shadow(tab, 146.0, 415.0)
}

fn caption(tab: BrowserTab) -> Text { tab.texts(css(".caption")).join("") }

test "the page says what's wrong at each crumb and doorway, and counts what's eaten" {
  tab = open_bedroom()
  expect tab.texts(css(".tasks li")) == ["0 of 3 crumbs eaten", clovers_height]
  press_at(tab, 590.0, 200.0)
  wait(3s)
  expect tab.texts(css(".tasks li")) == ["1 of 3 crumbs eaten", clovers_height]
  expect caption(tab).starts_with("That crumb is too high.")
  hold(tab, "up", 1s)
  expect tab.texts(css(".tasks li")) == ["2 of 3 crumbs eaten", clovers_height]
  hold(tab, "right", 2s)
  expect caption(tab).starts_with("Clover is too tall for this doorway.")
  hold(tab, "down", 2s)
  hold(tab, "right", 4s)
  expect caption(tab) == "Clover is fed and fast asleep."
  expect tab.texts(css(".tasks li.met")) == ["3 of 3 crumbs eaten", clovers_height]
  tab.click("On to eight o’clock")
  expect tab.texts(css("h2")) == ["Eight o’clock"] and tab.is_disabled("Nine o’clock")
  tab.reload()
  expect tab.texts(css("h2")) == ["Eight o’clock"] and tab.is_disabled("Nine o’clock")
}

test "the rabbit won't sleep until she has eaten everything" {
  tab = open_bedroom()
  hold(tab, "down", 1s)
  hold(tab, "right", 7s)
  expect caption(tab) == "Clover won’t sleep with 2 crumbs left behind."
  expect tab.is_disabled("Eight o’clock")
}

test "a hazard stops just the animals that the list says it will" {
  tab = open_bedroom(family: rabbit_with([:crocodile]), walls_done: 2)
  expect tab.texts(css(".tasks li.met"))
    == ["At least 186 mm tall (Clover is 290 mm)", "Ears, to hear when the cat’s asleep"]
  hold(tab, "right", 2s)
  expect caption(tab) == "Clover has no jaws to bite through the ribbon."

  tab.click("Barnaby the Crocodile")
  expect tab.texts(css(".tasks li.met")) == ["Jaws, to bite through the ribbon"]
  hold(tab, "right", 7s)
  expect caption(tab) == "Barnaby has no ears, and can’t tell if the cat is really asleep."
}

test "a doorway goes by the height of the animal that's walking" {
  tab = open_bedroom(family: rabbit_with([:crocodile]))
  hold(tab, "right", 7s)
  expect caption(tab).starts_with("Clover is too tall for this doorway.")
  tab.click("Barnaby the Crocodile")
  hold(tab, "right", 7s)
  expect caption(tab).starts_with("Barnaby won’t sleep")
}

test "choosing another animal starts the wall again, but choosing the same one doesn't" {
  tab = open_bedroom(family: rabbit_with([:goose]))
  hold(tab, "right", 1500ms)
  tab.click("Clover the Rabbit")
  expect tab.texts(css(".tasks li")) == ["1 of 3 crumbs eaten", clovers_height]
  tab.click("Barnaby the Goose")
  expect tab.texts(css(".tasks li"))
    == ["0 of 3 crumbs eaten", "At least 221 mm tall (Barnaby is 213 mm)"]
}

test "a drag that the browser interrupts lets go of the lamp" {
  tab = open_bedroom()
  tab.finger_down(css("#stage"), 400.0, 100.0)
  tab.cancel_touch()
  wait(4s)

  // A lamp that was still held would have kept ahead of the rabbit, as far as the doorway.
  expect caption(tab).starts_with("Drag the lamp")
  tab.finger_down(css("#stage"), 500.0, 100.0)
  wait(3s)
  expect caption(tab).starts_with("Clover is too tall")
}

test "the shadow on the wall is dark just where the bones of its hands stop the lamp's light" {
  set_time_limit(120s)
  var family = rabbit_with([:spider])
  baby = family.breed("Pip", 1, 0, none)
  tab = open_bedroom(family: family)
  tab.click("Pip the Peeper Crab")
  hold(tab, "up", 2s)

  // At the greatest zoom of 600%, a millimeter of hand is 1.2 units of wall.
  solids = bones.of_pair(family.members[baby].hands)
  box = bones.bounds(solids)
  var dark = 0, light = 0
  for x in 10..300 by 17 {
    for y in 225..430 by 17 {
      spot = point(F64(x - 150), F64(y - 433)) / 1.2 + point(box.center().x, box.bottom)
      nearby = [point(-3.0, -3.0), point(-3.0, 3.0), point(3.0, -3.0), point(3.0, 3.0), Point {}]
      covered = nearby.count(step => solids.any(bone => bone.covers(spot + step)))

      // The soft edge itself is neither dark nor light.
      if 0 < covered < nearby.size { continue }
      expect is_shadow(tab, F64(x), F64(y)) == (covered > 0)
      if covered > 0 { dark += 1 } else { light += 1 }
    }
  }

  expect dark > 40 and light > 40
}

test "an animal that has turned back is the mirror image of its shadow" {
  set_time_limit(120s)
  tab = open_bedroom(family: rabbit_with([:goose]))
  tab.click("Barnaby the Goose")
  for x in [300.0, 250.0] {
    press_at(tab, x, 200.0)
    wait(1s)
  }

  expect_shadow(tab, standing(Pattern.goose.hands(), point(250.0, 433.0), 0.6, faces_left: true))
}

// The youngest is nearest, 260 units along the rail, and they all look toward the walker. Their
// ink has at most 74 of red, and the wall behind them has 150 or more.
test "each animal that watches from the picture rail is the shadow of its own hands" {
  set_time_limit(120s)
  tab = open_bedroom(family: rabbit_with([:goose, :spider]))
  tab.click("Pip the Spider")
  wait(500ms)
  for (pattern, x) in [(Pattern.goose, 260.0), (Pattern.rabbit, 520.0)] {
    figure = standing(pattern.hands(), point(x, 96.0), 0.21, faces_left: true)
    expect_figure(tab, figure, color => color.0 < 110, _ => false, blur: 1.5)
  }
}

// Tansy has the spider's left hand and the dove's right, and has eaten the last wall's crumbs. A
// parent and a sibling have been let go, if `has_said_goodbyes`.
fn open_before_dawn(has_said_goodbyes: Bool = false) -> BrowserTab {
  var family = rabbit_with([:spider, :dove])
  _ = family.breed("Tansy", 1, 2, none)
  if has_said_goodbyes {
    sibling = family.breed("Soot", 1, 2, none)
    family = without(family, [1, sibling])
  }

  tab = open_bedroom(family: family, walls_done: 6)
  tab.click("Tansy the Cricket")

  // These are the crumbs' places in the sliding view. At each, the lamp goes in and then back.
  for x in [690.0, 903.0, 863.0] {
    press_at(tab, x, 200.0)
    wait(3s)
    hold(tab, "up", 2s)
    hold(tab, "down", 2s)
  }

  tab
}

test "the morning doesn't count those who have gone" {
  set_time_limit(120s)
  tab = open_before_dawn(has_said_goodbyes: true)
  hold(tab, "right", 4s)
  expect tab.has_text(css(".goodnight"), "there are 3 shadows on the wall, with 1 baby among them")
}

test "the last wall ends in the morning" {
  set_time_limit(120s)
  tab = open_before_dawn()
  hold(tab, "right", 4s)
  expect tab.has_text(css(".goodnight"), "there are 4 shadows on the wall, with 1 baby among them")
  expect tab.has_text(css(".goodnight"), "Every page of the album now has a dream.")
  tab.click("Open the album")
  expect tab.count(css(".album .dream")) == 32
  expect tab.texts(css("h2")) == ["4 of 32 species found"]
  tab.reload()
  expect tab.count(css(".hours .done")) == 7
}

// Tansy is 303 mm by 273, so she fits at a zoom of 183. The bed is 200 units from the right edge.
test "a huge sleeper settles to fit the cradle, clear of the morning's card" {
  set_time_limit(120s)
  (width, height) = each((1280, 800), (940, 700), (390, 800))
  tab = open_before_dawn()

  // From 22 units away, one frame takes her to the very middle of the cradle.
  for x in [900.0, 738.0] {
    press_at(tab, x, 200.0)
    wait(3s)
  }

  tab.resize(width, height)
  hold(tab, "up", 2s)
  expect not tab.is_visible("Good morning")
  hold(tab, "right", 1s)
  wait(2s)
  [picture, card] = tab.bounding_boxes(css("#stage, .goodnight")) else panic("there's no card")

  // A test measures every stage as 960 wide, though a phone's is 640 of its own units.
  unit = if width < 640 { 1.5 } else { 1.0 }
  hands = Pair { left: Pattern.spider.hands().left, right: Pattern.dove.hands().right }
  feet = point(960.0 - 200.0 * unit, 415.0 * unit)
  sleeper = standing(hands, feet, 0.366 * unit)

  // The sun's glow reaches her thumb, and adds a little to the ink's red of 29.
  expect_figure(tab, sleeper, color => color.0 < 60, blur: 1.5, is_covered: at => {
    at.y > 396.0 * unit or (at.x > feet.x + 16.0 * unit and at.y > 324.0 * unit)
  })

  pixels = picture.width / 960.0 * unit
  expect not card.overlaps(BoundingBox {
    x: picture.x + picture.width - 294.0 * pixels,
    y: picture.y + 300.0 * pixels,
    width: 188.0 * pixels,
    height: 170.0 * pixels,
  })
}

test "an animal that can't finish a wall is pointed to the nursery" {
  tab = open_bedroom(family: rabbit_with([:wolf]), walls_done: 2)

  // The wolf has both features that this wall asks for, but wasn't born here.
  tab.click("Barnaby the Wolf")
  expect tab.texts(css(".tasks li:not(.met)")) == ["0 of 3 crumbs eaten", "A baby, for the cradle"]
  tab.click("Visit the nursery")
  make_baby(tab)
  tab.click("Take Pip to the wall")
  expect tab.texts(css(".tasks li:not(.met)")) == ["0 of 3 crumbs eaten"]
  expect not tab.is_visible("Visit the nursery") and tab.is_focused(css("#stage"))
}

// Her friends are Barnaby and Pip, and the baby is Tansy.
fn rabbit_with_baby(left_from: Id, right_from: Id) -> Family {
  var family = rabbit_with([:goose, :dove])
  _ = family.breed("Tansy", left_from, right_from, none)
  family
}

fn offers_help(tab: BrowserTab) -> Bool {
  tab.texts(css(".buttons button")) == ["Pose a friend", "Visit the nursery"]
}

test "a baby that's 1 mm too short for eleven o'clock is told so, and offered help" {
  tab = open_bedroom(family: rabbit_with_baby(1, 2), walls_done: 4)
  tab.click(css(".shelf button", showing: "Tansy"))
  expect tab.texts(css(".tasks li.met"))
    == ["An eye, to see in the dark", "A wing, to fly over the blocks", "A baby, for the cradle"]
  expect tab.texts(css(".tasks li:not(.met)"))
    == ["0 of 3 crumbs eaten", "At least 166 mm tall (Tansy is 165 mm)"]
  expect offers_help(tab)
}

test "the wolf is told that it's too short for seven o'clock, and offered help" {
  tab = open_bedroom(family: rabbit_with([:wolf]))
  expect not offers_help(tab)
  tab.click("Barnaby the Wolf")
  expect offers_help(tab)
  expect tab.texts(css(".tasks li:not(.met)"))
    == ["0 of 3 crumbs eaten", "At least 221 mm tall (Barnaby is 213 mm)"]
}

test "each wall gives the least height that it takes, and the rabbit has them all" {
  tab = open_bedroom(walls_done: 6)
  for i, least in [221, 231, 186, 216, 166, 211, 196] {
    tab.click(walls.all[i].title)
    expect tab.texts(css(".tasks li.met"))[0] == "At least {least} mm tall (Clover is 290 mm)"
  }
}

test "a baby of 225 mm can finish seven o'clock, but is too short for eight" {
  set_time_limit(120s)
  tab = open_bedroom(family: rabbit_with_baby(0, 2))
  tab.click(css(".shelf button", showing: "Tansy"))
  expect tab.texts(css(".tasks li.met")) == ["At least 221 mm tall (Tansy is 225 mm)"]
  expect not offers_help(tab)
  lead_to_first_bed(tab)
  tab.click("On to eight o’clock")
  expect tab.texts(css(".tasks li.met"))
    == ["Ears, to hear when the cat’s asleep", "An eye, to see in the dark"]
  expect tab.texts(css(".tasks li:not(.met)"))
    == ["0 of 3 crumbs eaten", "At least 231 mm tall (Tansy is 225 mm)"]
  expect offers_help(tab)
}

test "a doorway and a crumb are painted at the heights that the rules use" {
  tab = open_bedroom()

  // The doorway is 130 high, and the wallpaper shows through it.
  wallpaper = color_at(tab, 845.0, 420.0)
  expect is_alike(color_at(tab, 845.0, 432.0 - 127.0), wallpaper)
  expect not is_alike(color_at(tab, 845.0, 432.0 - 133.0), wallpaper)

  biscuit = (234, 178, 94)
  expect color_at(tab, 390.0, 432.0 - 105.0 + 5.0) == biscuit
  expect color_at(tab, 590.0, 432.0 - 225.0 + 5.0) == biscuit
}

test "going back to an earlier wall loses no progress" {
  tab = open_bedroom(walls_done: 3)
  tab.click("Seven o’clock")
  lead_to_first_bed(tab)
  expect tab.is_visible("Goodnight, Clover") and tab.count(css(".hours .done")) == 3
}
