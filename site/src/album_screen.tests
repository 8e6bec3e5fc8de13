import test_tabs { BrowserTab, css, wait }
import ./helpers { clovers_height, hold, open_bedroom, rabbit_with, start_new_night }

with test_tabs

test "the album counts each species once, and shows how to pose the first of its kind" {
  tab = open_bedroom(family: rabbit_with([:goose, :spider, :goose]))
  tab.click("Album")
  expect tab.texts(css("h2")) == ["3 of 32 species found"]
  expect tab.texts(css(".album li button"))
    == ["Spider legs", "Rabbit ears, eye", "Goose eye, jaws"]
  expect tab.count(css(".unknown")) == 29
  tab.click(css(".album li button", showing: "Goose"))
  expect tab.texts(css("h2")) == ["How to make Barnaby the Goose"]
}

test "a new night is started only when the player agrees" {
  tab = open_bedroom(family: rabbit_with([:goose]), walls_done: 3)
  tab.click("Album")
  tab.click("Start a new night")
  tab.press("escape")
  expect tab.texts(css("h2")) == ["2 of 32 species found"]
  tab.click("Start a new night")
  tab.click("Start again")
  expect tab.texts(css("h2")) == ["Seven o’clock"] and tab.is_disabled("Eight o’clock")
  tab.reload()
  expect tab.texts(css(".shelf button")) == ["Clover Rabbit"]
}

test "another tab follows when a new night is started" {
  set_time_limit(120s)
  other = open_bedroom(family: rabbit_with([:goose]), walls_done: 3)
  other.click("Nursery")
  other.click("Make a baby")
  tab = open_bedroom(walls_done: 3)
  tab.click("Album")
  tab.click("Start a new night")
  tab.click("Start again")
  wait(2s)
  expect other.is_visible("Pose a friend")
  other.click("Wall")
  expect other.texts(css(".panel :is(h2, h3)")) == ["Seven o’clock", "Clover the Rabbit"]
}

fn introduce(tab: BrowserTab) {
  tab.click("Pose")
  tab.click("Introduce the Pebble")
}

test "after a new night, a stranger from another tab doesn't take over the walk" {
  set_time_limit(120s)
  walker = open_bedroom(family: rabbit_with([:goose]))
  walker.click("Barnaby the Goose")
  other = open_bedroom()
  start_new_night(other)
  hold(walker, "right", 1500ms)
  introduce(other)
  wait(500ms)
  expect walker.texts(css(".nameplate h3, .tasks li"))
    == ["Clover the Rabbit", "1 of 3 crumbs eaten", clovers_height]
}

// Who's walking, who's under the light, who the parents are, and whether anyone is in the cradle.
fn choices(tab: BrowserTab) -> List<Text> {
  tab.click("Wall")
  walker = tab.texts(css(".nameplate h3"))
  tab.click("Pose")
  tab.click("Turn on the light")
  lit = tab.texts(css("h2"))
  tab.click("Nursery")
  walker
    + lit
    + [tab.value("Left hand from"), tab.value("Right hand from")]
    + tab.texts(css(".record"))
}

test "nobody who joins in another tab changes this tab's choices, whatever they were last night" {
  set_time_limit(120s)
  tab = open_bedroom(family: rabbit_with([:goose, :dove]))
  other = open_bedroom()
  for left in ["0", "2"] {
    tab.click("Nursery")
    tab.type("Left hand from", left)
    tab.click("Make a baby")
    wait(2s)
    tab.click(css("button", showing: "Take"))
    start_new_night(other)
    introduce(other)
    for _ in 0..3 {
      other.click("Make a baby")
      wait(2s)
      expect choices(tab) == ["Clover the Rabbit", "How to make Clover the Rabbit", "0", "1"]
    }
  }
}
