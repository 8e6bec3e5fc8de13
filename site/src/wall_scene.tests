import test_tabs { BrowserTab, wait }
import ./helpers { color_at, hold, is_red, is_shadow, open_bedroom, press_at, rabbit_with }

with test_tabs

// The ribbon hangs at x = 470, and the view may have slid by up to 30.
fn is_ribbon_whole(tab: BrowserTab) -> Bool {
  List.filled_by(8, i => 440.0 + F64(i) * 5.0).any(x => is_red(color_at(tab, x, 300.0)))
}

test "the ribbon stays whole in front of a tiny animal with no jaws" {
  tab = open_bedroom(walls_done: 2)
  expect is_ribbon_whole(tab)
  hold(tab, "down", 2s)
  hold(tab, "right", 3s)
  expect tab.is_visible("Clover has no jaws to bite through the ribbon.")
  expect is_ribbon_whole(tab)
}

test "an animal with jaws bites through the ribbon, which stays bitten when it goes back" {
  tab = open_bedroom(family: rabbit_with([:crocodile]), walls_done: 2)
  tab.click("Barnaby the Crocodile")
  for (x, is_whole) in [(400.0, true), (430.0, false), (200.0, false)] {
    press_at(tab, x, 200.0)
    wait(2s)
    expect is_ribbon_whole(tab) == is_whole
  }
}

// This line cuts through the tips of the rabbit's ears.
fn ears(tab: BrowserTab) -> List<Bool> {
  List.filled_by(25, i => is_shadow(tab, 140.0 + F64(i) * 2.0, 268.0))
}

test "the rabbit twitches her ears, unless less motion is asked for" {
  set_time_limit(120s)
  tab = open_bedroom()
  for is_reduced in [true, false] {
    tab.set_reduced_motion(is_reduced)
    tab.reload()
    var seen = Set<List<Bool>>()
    for _ in 0..3 {
      wait(800ms)
      seen.add(ears(tab))
    }

    expect seen.all(line => line.has(true)) and (seen.size == 1) == is_reduced
  }
}
