import test_tabs { BrowserTab, css, open_blank_tab, wait }
import ./helpers {
  expect_shadow, finish_seven_oclock, introduce, open_bedroom, press_at, rabbit_with, say_goodbye,
  standing, start_new_night, visit_bedroom,
}
import ./rules/patterns { Pattern }
import ./rules/point { point }

with test_tabs

// The family comes last here, and first when a tab starts a new night, so both orders are tried.
fn copy_saves(from: BrowserTab, to: BrowserTab) {
  for key in ["stars", "walls_done", "family"] { to.store(:local, key, from.stored(:local, key)) }
}

// Takes steps in a second tab. A tab that's frozen or away hears of none of them, and finds only
// how they ended, so for that the second tab is in another browser.
fn meanwhile(tab: BrowserTab, is_away: Bool, steps: fn(BrowserTab)) {
  other = open_blank_tab(browser: if is_away { "elsewhere" } else { "tab" })
  if is_away { copy_saves(tab, other) }
  visit_bedroom(other)
  steps(other)
  if is_away { copy_saves(other, tab) }
  other.close()
  wait(500ms)
}

fn shelf(tab: BrowserTab) -> List<Text> { tab.texts(css(".shelf button")) }

fn expect_clover_at_seven(tab: BrowserTab, x: F64, scale: F64, crumbs: Int) {
  wait(500ms)
  expect tab.texts(css("h2, h3, .tasks li:first-child"))
    == ["Seven o’clock", "Clover the Rabbit", "{crumbs} of 3 crumbs eaten"]
  expect_shadow(tab, standing(Pattern.rabbit.hands(), point(x, 433.0), scale))
}

fn expect_fresh_walk(tab: BrowserTab) { expect_clover_at_seven(tab, 150.0, 0.6, 0) }

fn eat_first_crumb(tab: BrowserTab) {
  press_at(tab, 390.0, 517.0)
  wait(2s)
  expect_clover_at_seven(tab, 390.0, 0.72, 1)
}

test "last night's Barnaby doesn't hand the walk to tonight's, though they're just alike" {
  set_time_limit(120s)
  tab = open_bedroom(family: rabbit_with([:spider]))
  tab.click("Barnaby the Spider")
  meanwhile(tab, true, other => {
    start_new_night(other)
    introduce(other, "Spider")
    other.click("Wall")
    finish_seven_oclock(other)
  })

  expect shelf(tab) == ["Clover Rabbit", "Barnaby Spider"] and tab.texts(css(".done")) == ["7"]
  expect_fresh_walk(tab)
}

test "a cradle that held last night's Pip doesn't announce tonight's" {
  set_time_limit(120s)
  tab = open_bedroom(family: rabbit_with([:spider]))
  for button in ["Nursery", "Make a baby"] { tab.click(button) }
  wait(2s)
  expect tab.is_visible("Take Pip to the wall")
  meanwhile(tab, true, other => {
    start_new_night(other)
    introduce(other, "Dove")
    other.click("Make a baby")
  })

  expect tab.texts(css(".shelf button span")) == ["Clover", "Barnaby", "Pip"]
  expect tab.texts(css(".caption, .record")) == ["What will these two hands make together?"]
}

test "a new night starts Clover's walk again in another tab, even if she was alone at seven" {
  set_time_limit(120s)
  tab = open_bedroom()
  if each(true, false) { finish_seven_oclock(tab) } else { eat_first_crumb(tab) }
  meanwhile(tab, each(false, true), other => start_new_night(other))
  expect_fresh_walk(tab)
  expect not tab.is_visible("On to eight o’clock")
}

test "a goodbye that leaves Clover alone, and then a newcomer, aren't taken for a new night" {
  set_time_limit(120s)
  tab = open_bedroom(family: rabbit_with([:spider]))
  eat_first_crumb(tab)
  meanwhile(tab, each(false, true), other => {
    say_goodbye(other, "Barnaby")
    introduce(other, "Dove")
  })

  expect shelf(tab) == ["Clover Rabbit", "Pip Dove"]
  expect_clover_at_seven(tab, 390.0, 0.72, 1)
}
