import test_tabs { BrowserTab, css, wait }
import ./helpers { expect_shadow, hold, is_shadow, open_bedroom, press_at, standing }
import ./rules/patterns { Pattern }
import ./rules/point { point }

with test_tabs

fn screen(tab: BrowserTab) -> Text { tab.texts(css("[role=tab][aria-selected=true]")).join(", ") }
fn crumbs(tab: BrowserTab) -> List<Text> { tab.texts(css(".tasks li:first-child")) }

test "after a click on Wall the arrow keys lead Clover, and another click leaves her where she was" {
  set_time_limit(120s)
  tab = open_bedroom()
  for button in ["Pose", "Wall"] { tab.click(button) }
  hold(tab, "right", 1500ms)
  expect screen(tab) == "Wall" and crumbs(tab) == ["1 of 3 crumbs eaten"]

  // A press on the wall calls her to a known place, without changing her size.
  press_at(tab, 390.0, 200.0)
  wait(2s)
  tab.click("Wall")
  wait(500ms)
  expect_shadow(tab, standing(Pattern.rabbit.hands(), point(390.0, 433.0), 0.6))
  expect crumbs(tab) == ["1 of 3 crumbs eaten"] and is_shadow(tab, 390.0, 385.0)

  hold(tab, "left", 1s)
  expect screen(tab) == "Wall" and not is_shadow(tab, 390.0, 385.0)
}

test "the arrow keys step past Wall, until Enter is pressed on it" {
  tab = open_bedroom()
  tab.click("Pose")
  for (key, next) in [("left", "Wall"), ("left", "Album"), ("right", "Wall")] {
    tab.press(key)
    expect screen(tab) == next
  }

  tab.press("enter")
  hold(tab, "right", 1500ms)
  expect screen(tab) == "Wall" and crumbs(tab) == ["1 of 3 crumbs eaten"]
}
