import json
import test_tabs { BrowserTab, css, wait }
import ./helpers {
  expect_figure, family_with_pip, open_bedroom, rabbit_with, saved_family, standing, start_dream,
  without,
}
import ./rules/family { Id }
import ./rules/patterns { Pattern }
import ./rules/point { point }

with test_tabs

fn shelf(tab: BrowserTab) -> List<Text> { tab.texts(css(".shelf button span")) }

fn parents(tab: BrowserTab) -> List<Text> {
  tab.click("Nursery")
  [tab.value("Left hand from"), tab.value("Right hand from")]
}

// Saves a goodbye as another tab would.
fn let_go_elsewhere(tab: BrowserTab, id: Id, is_heard: Bool = true) {
  tab.store(:local, "family", json.encode(without(saved_family(tab), [id])), is_heard: is_heard)
}

test "those who come after an animal that has gone are still themselves on every screen" {
  set_time_limit(120s)
  var family = rabbit_with([:goose, :spider])
  _ = family.breed("Tansy", 0, 2, none)
  tab = open_bedroom(family: without(family, [1]), walls_done: 7)
  expect shelf(tab) == ["Clover", "Pip", "Tansy"]
  tab.click("Pip the Spider")
  expect tab.texts(css(".nameplate h3")) == ["Pip the Spider"]
  for button in ["Pose", "Pip the Spider"] { tab.click(button) }
  expect tab.is_visible("Introduce the Spider")
  expect parents(tab) == ["0", "2"]

  start_dream(tab, :jackalope)
  tab.click("A hint")
  wait(200ms)
  expect tab.texts(css(".hint p")) == ["Tansy can finish this dream."]
  let_go_elsewhere(tab, 3)
  wait(200ms)
  expect tab.has_text(css(".hint"), "Clover’s left hand and Pip’s right would make a Jackalope.")
  let_go_elsewhere(tab, 2)
  wait(200ms)
  expect tab.is_visible("Pose the classic spider")
}

test "an animal that has gone doesn't watch from the picture rail" {
  set_time_limit(120s)
  tab = open_bedroom(family: without(rabbit_with([:goose, :dove, :spider]), [2]))
  for (pattern, x) in [(Pattern.spider, 260.0), (Pattern.goose, 520.0)] {
    figure = standing(pattern.hands(), point(x, 96.0), 0.21, faces_left: true)
    expect_figure(tab, figure, color => color.0 < 110, _ => false, blur: 1.5)
  }
}

test "a birth record still names a parent who has gone" {
  tab = open_bedroom(family: without(family_with_pip(), [1]))
  for button in ["Turn on the light", "Pip the Jackalope"] { tab.click(button) }
  expect tab.texts(css(".record"))
    == ["Left hand from Clover, and right hand from Barnaby. Nothing changed at birth."]
}

test "the earliest who isn't chosen takes a parent's place in the nursery, and keeps it" {
  set_time_limit(120s)
  tab = open_bedroom(family: rabbit_with([:spider, :crocodile, :dove, :wolf, :goose]))
  tab.click("Nursery")
  tab.type("Right hand from", "3")
  tab.type("Left hand from", "1")
  for (id, left, right) in [(4, "1", "3"), (3, "1", "0"), (1, "2", "0"), (2, "5", "0")] {
    let_go_elsewhere(tab, id)
    expect [tab.value("Left hand from"), tab.value("Right hand from")] == [left, right]
  }
}

test "a parent that another tab has only just let go has no baby, and doesn't come back" {
  tab = open_bedroom(family: rabbit_with([:spider, :crocodile]))
  tab.click("Nursery")
  let_go_elsewhere(tab, 1, is_heard: false)
  tab.click("Make a baby")
  wait(2s)
  expect saved_family(tab) == without(rabbit_with([:spider, :crocodile]), [1])
}

test "a species is new again once it has gone, but an elder's goodbye doesn't make a baby new" {
  set_time_limit(120s)
  tab = open_bedroom(family: rabbit_with([:crocodile]))
  tab.click("Nursery")
  for _ in 0..2 {
    tab.click("Make a baby")
    wait(2s)
  }

  let_go_elsewhere(tab, 2)
  expect tab.texts(css(".caption")) == ["It’s a Snaphare!"]
  let_go_elsewhere(tab, 3)
  expect tab.texts(css(".caption, .record")) == ["What will these two hands make together?"]
  tab.click("Make a baby")
  wait(2s)
  expect tab.has_text(css(".caption"), "It’s a Snaphare, a new species!")
}
