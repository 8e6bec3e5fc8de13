import test_tabs { BrowserTab, wait }
import ./helpers {
  color_at, expect_shadow, hold, is_alike, is_red, is_shadow, open_bedroom, press_at, rabbit_with,
  standing, start_dream,
}
import ./rules/look
import ./rules/patterns { Pattern }
import ./rules/species { Species }
import ./rules/walls { Hazard }

with test_tabs

// The ribbon hangs at x = 470, and the view may have slid by up to 30.
fn is_ribbon_whole(tab: BrowserTab) -> Bool {
  List.filled_by(8, i => 440.0 + F64(i) * 5.0).any(x => is_red(color_at(tab, x, 300.0)))
}

test "the ribbon stays whole in front of a tiny animal with no jaws" {
  tab = open_bedroom(walls_done: 2)
  expect is_ribbon_whole(tab)
  hold(tab, "down", 2s)
  hold(tab, "right", 3s)
  expect tab.is_visible("Clover has no jaws to bite through the ribbon.")
  expect is_ribbon_whole(tab)
}

test "an animal with jaws bites through the ribbon, which stays bitten when it goes back" {
  tab = open_bedroom(family: rabbit_with([:crocodile]), walls_done: 2)
  tab.click("Barnaby the Crocodile")
  for (x, is_whole) in [(400.0, true), (430.0, false), (200.0, false)] {
    press_at(tab, x, 200.0)
    wait(2s)
    expect is_ribbon_whole(tab) == is_whole
  }
}

// This line cuts through the tips of the rabbit's ears.
fn ears(tab: BrowserTab) -> List<Bool> {
  List.filled_by(25, i => is_shadow(tab, 140.0 + F64(i) * 2.0, 268.0))
}

test "the rabbit twitches her ears, unless less motion is asked for" {
  set_time_limit(120s)
  tab = open_bedroom()
  for is_reduced in [true, false] {
    tab.set_reduced_motion(is_reduced)
    tab.reload()
    var seen = Set<List<Bool>>()
    for _ in 0..3 {
      wait(800ms)
      seen.add(ears(tab))
    }

    expect seen.all(line => line.has(true)) and (seen.size == 1) == is_reduced
  }
}

// The colors up by the rail, halfway down the wall, by the skirting board and out on the floor.
fn colors_around(tab: BrowserTab, x: F64) -> List<(Int, Int, Int)> {
  [(0.0, 142.0), (15.0, 300.0), (-60.0, 420.0), (-34.0, 490.0)].map(
    ((across, y)) => color_at(tab, x + across, y)
  )
}

// Each hazard comes first on one wall, and is compared with the same stretch of the first, bare
// wall.
test "each hazard has its own picture, at the place where the rules have it" {
  set_time_limit(120s)
  tab = open_bedroom(walls_done: 6)
  for (number, hazard, covered) in [
    (1, Hazard.cat, [false, false, true, false]),
    (2, Hazard.ribbon, [true, false, false, false]),
    (3, Hazard.milk, [false, false, false, true]),
    (4, Hazard.tower, [false, true, false, false]),
    (5, Hazard.dark, [true, true, true, false]),
  ] {
    obstacle = walls.all[number].obstacles[0]
    expect obstacle.barrier == :hazard(hazard)
    [bare, painted] = [0, number].map(shown => {
      tab.click(walls.all[shown].title)
      wait(500ms)
      colors_around(tab, F64(obstacle.x))
    }) else panic("two walls were visited")

    expect List.filled_by(4, i => not is_alike(bare[i], painted[i])) == covered
  }
}

test "in the dark an eye shines, and jaws don't" {
  tab = open_bedroom(family: rabbit_with([:goose]), walls_done: 5)
  tab.click("Barnaby the Goose")
  press_at(tab, 400.0, 200.0)
  wait(2s)
  goose = standing(Pattern.goose.hands(), point(400.0, 433.0), 0.6)
  shining = look.of(Pattern.goose.hands()).marks.map(mark => {
    at = goose.place(mark.at)
    (mark.feature.name, color_at(tab, at.x, at.y).1 > 200)
  })

  expect shining == [("eye", true), ("jaws", false)]
}

// These spots are around the walker.
fn sky(tab: BrowserTab) -> List<(Int, Int, Int)> {
  [(60.0, 400.0), (110.0, 290.0), (250.0, 380.0), (200.0, 150.0)].map(
    ((x, y)) => color_at(tab, x, y)
  )
}

test "every dream has a pale sky of its own, unlike the bedroom, and the shadow stands out" {
  set_time_limit(120s)
  tab = open_bedroom(walls_done: 7)
  var skies = Set.of([sky(tab)])
  for species in Species.all {
    start_dream(tab, species)
    colors = sky(tab)
    skies.add(colors)
    expect colors.all(((red, green, blue)) => red + green + blue > 480)
    expect is_shadow(tab, 140.0, 400.0)

    // There's a deep blue in place of the floorboards.
    floor = color_at(tab, 700.0, 612.0)
    expect floor.2 > 2 * floor.0
  }

  expect skies.size == 33
  expect_shadow(tab, standing(Pattern.rabbit.hands(), point(150.0, 433.0), 0.6))
}

test "a dream's doorway and crumb are painted at the heights that the rules use" {
  tab = open_bedroom(walls_done: 7)
  start_dream(tab, :pebble)

  // The doorway is 120 high, and has a stalk around it that's far less blue than the sky.
  expect color_at(tab, 634.0, 432.0 - 117.0).2 > 190 and color_at(tab, 634.0, 432.0 - 128.0).2 < 175
  expect color_at(tab, 382.0, 432.0 - 37.0 + 5.0) == (234, 178, 94)
}
