import test_tabs { BrowserTab, css, wait }
import ./helpers {
  crumbs, expect_shadow, finish_seven_oclock, hold, is_shadow, open_bedroom, press_at, standing,
}
import ./rules/patterns { Pattern }
import ./rules/point { point }

with test_tabs

fn shown_screen(tab: BrowserTab) -> Text {
  tab.texts(css("[role=tab][aria-selected=true]")).join(", ")
}

test "after a click on Wall the arrow keys lead Clover, and another click leaves her where she was" {
  set_time_limit(120s)
  tab = open_bedroom()
  for button in ["Pose", "Wall"] { tab.click(button) }
  hold(tab, "right", 1500ms)
  expect shown_screen(tab) == "Wall" and crumbs(tab) == ["1 of 3 crumbs eaten"]

  // Presses on the wall call her to a known place, by way of one where the view hasn't slid.
  for x in [100.0, 390.0] {
    press_at(tab, x, 200.0)
    wait(2s)
  }

  tab.click("Wall")
  wait(500ms)
  expect_shadow(tab, standing(Pattern.rabbit.hands(), point(390.0, 433.0), 0.6))
  expect crumbs(tab) == ["1 of 3 crumbs eaten"] and is_shadow(tab, 390.0, 385.0)

  hold(tab, "left", 1s)
  expect shown_screen(tab) == "Wall" and not is_shadow(tab, 390.0, 385.0)
}

test "the arrow keys step past Wall, until Enter is pressed on it" {
  tab = open_bedroom()
  tab.click("Pose")
  for (key, next) in [("left", "Wall"), ("left", "Album"), ("right", "Wall")] {
    tab.press(key)
    expect shown_screen(tab) == next
  }

  tab.press("enter")
  hold(tab, "right", 1500ms)
  expect shown_screen(tab) == "Wall" and crumbs(tab) == ["1 of 3 crumbs eaten"]
}

test "however Wall is pressed, from any screen and in any light, the arrow keys move the lamp" {
  set_time_limit(120s)
  way = each("click", "tap", "enter", "space")
  tab = open_bedroom()
  for from in ["Wall", "Pose", "Nursery", "Album"] {
    for is_lit in [false, true] {
      tab.reload()
      tab.click(from)
      if is_lit { tab.click("Turn on the light") }
      match way {
        "click" => tab.click("Wall")
        "tap" => tab.tap("Wall")
        key => tab.press_in("Wall", key)
      }

      hold(tab, "right", 1500ms)
      expect shown_screen(tab) == "Wall" and crumbs(tab) == ["1 of 3 crumbs eaten"]
    }
  }
}

test "stepping through the screens never stops at Wall, even where a sleeper's card takes the focus" {
  set_time_limit(120s)
  tab = open_bedroom()
  if each(false, true) { finish_seven_oclock(tab) }
  before = crumbs(tab)
  tab.focus("Wall")
  for (key, stops) in [
    ("right", ["Pose", "Nursery", "Album", "Wall"]),
    ("left", ["Album", "Nursery", "Pose", "Wall"]),
  ] {
    for stop in stops {
      hold(tab, key, 400ms)
      expect shown_screen(tab) == stop and tab.is_focused(stop)
    }
  }

  for (key, stop) in [("end", "Album"), ("home", "Wall"), ("right", "Pose"), ("left", "Wall")] {
    tab.press(key)
    expect shown_screen(tab) == stop and tab.is_focused(stop)
  }

  expect crumbs(tab) == before
}
