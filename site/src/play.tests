import test_tabs { BrowserTab, css, wait }
import ./helpers { expect_shadow, open_bedroom, press_at, rabbit_with, standing }
import ./rules/patterns { Pattern }
import ./rules/point { point }

with test_tabs

// Leads the walker to the first crumb of seven o'clock. Halfway across the floor, the zoom is 360.
fn eat_first_crumb(tab: BrowserTab) {
  press_at(tab, 390.0, 517.0)
  wait(2s)
}

fn progress(tab: BrowserTab) -> List<Text> {
  tab.texts(css(".nameplate h3, .tasks li:first-child"))
}

fn expect_clover_at_first_crumb(tab: BrowserTab) {
  tab.click("Wall")
  wait(500ms)
  expect progress(tab) == ["Clover the Rabbit", "1 of 3 crumbs eaten"]
  expect_shadow(tab, standing(Pattern.rabbit.hands(), point(390.0, 433.0), 0.72))
}

test "the walk is as it was after the album, the light, a new friend and a baby" {
  set_time_limit(120s)
  tab = open_bedroom(family: rabbit_with([:spider]))
  eat_first_crumb(tab)
  expect_clover_at_first_crumb(tab)

  tab.click("Album")
  tab.click(css(".album li button", showing: "Spider"))
  expect tab.texts(css("h2")) == ["How to make Barnaby the Spider"]
  expect_clover_at_first_crumb(tab)

  tab.click("Turn on the light")
  tab.click("Barnaby the Spider")
  expect tab.texts(css("h2")) == ["How to make Barnaby the Spider"]
  tab.click("Turn off the light")
  expect_clover_at_first_crumb(tab)

  for button in ["Pose", "Goose", "Finish the pose for me", "Introduce the Goose"] {
    tab.click(button)
  }

  expect_clover_at_first_crumb(tab)

  tab.click("Nursery")
  tab.click("Make a baby")
  wait(2s)
  expect tab.is_visible("Take Tansy to the wall")
  expect_clover_at_first_crumb(tab)
}
