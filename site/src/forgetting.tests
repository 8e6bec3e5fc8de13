import json
import test_tabs { BrowserTab, css, open_blank_tab, wait }
import ./helpers {
  ask_to_let_go, clovers_height, crumbs, eat_first_crumb, expect_shadow, finish_seven_oclock, hold,
  introduce, introduce_pebble, lead_to_first_bed, make_baby, names_on_shelf, open_bedroom,
  open_nursery, open_with_three, parents, rabbit_with, saved_family, say_goodbye, shelf, standing,
  start_dream, start_new_night, visit_bedroom,
}
import ./rules/patterns { Pattern }
import ./rules/point { point }

with test_tabs

// The family comes last here, and first when a tab starts a new night, so both orders are tried.
fn copy_saves(from: BrowserTab, to: BrowserTab, is_heard: Bool = true) {
  for key in ["stars", "walls_done", "family"] {
    to.store(:local, key, from.stored(:local, key), is_heard: is_heard)
  }
}

// Takes steps in a second tab. A tab that's frozen or away hears of none of them, and finds only
// how they ended, so for that the second tab is in another browser.
fn meanwhile(tab: BrowserTab, is_away: Bool, steps: fn(BrowserTab)) {
  other = open_blank_tab(browser: if is_away { "elsewhere" } else { "tab" })
  if is_away {
    copy_saves(tab, other)
    tab.hide()
  }

  visit_bedroom(other)
  steps(other)
  if is_away { copy_saves(other, tab) }
  other.close()
  tab.show()
  wait(500ms)
}

fn expect_clover_at_seven(tab: BrowserTab, x: F64, scale: F64, crumbs: Int) {
  wait(500ms)
  expect tab.texts(css("h2, h3, .tasks li:first-child"))
    == ["Seven o’clock", "Clover the Rabbit", "{crumbs} of 3 crumbs eaten"]
  expect_shadow(tab, standing(Pattern.rabbit.hands(), point(x, 433.0), scale))
}

fn expect_fresh_walk(tab: BrowserTab) { expect_clover_at_seven(tab, 150.0, 0.6, 0) }

// Begins a walk, and makes sure of it, so that a test can tell whether it's started again.
fn get_under_way(tab: BrowserTab) {
  eat_first_crumb(tab)
  expect_clover_at_seven(tab, 390.0, 0.72, 1)
}

test "last night's Barnaby doesn't hand the walk to tonight's, though they're just alike" {
  set_time_limit(120s)
  tab = open_bedroom(family: rabbit_with([:spider]))
  tab.click("Barnaby the Spider")
  meanwhile(tab, true, other => {
    start_new_night(other)
    introduce(other, "Spider")
    other.click("Wall")
    finish_seven_oclock(other)
  })

  expect shelf(tab) == ["Clover Rabbit", "Barnaby Spider"] and tab.texts(css(".done")) == ["7"]
  expect_fresh_walk(tab)
}

test "a cradle that held last night's Pip doesn't announce tonight's" {
  set_time_limit(120s)
  tab = open_nursery(rabbit_with([:spider]))
  make_baby(tab)
  expect tab.is_visible("Take Pip to the wall")
  meanwhile(tab, true, other => {
    start_new_night(other)
    introduce(other, "Dove")
    other.click("Make a baby")
  })

  expect names_on_shelf(tab) == ["Clover", "Barnaby", "Pip"]
  expect tab.texts(css(".caption, .record")) == ["What will these two hands make together?"]
}

test "a new night starts Clover's walk again in another tab, even if she was alone at seven" {
  set_time_limit(120s)
  tab = open_bedroom()
  if each(true, false) { finish_seven_oclock(tab) } else { get_under_way(tab) }
  meanwhile(tab, each(false, true), other => start_new_night(other))
  expect_fresh_walk(tab)
  expect not tab.is_visible("On to eight o’clock")
}

test "a goodbye that leaves Clover alone, and then a newcomer, aren't taken for a new night" {
  set_time_limit(120s)
  tab = open_bedroom(family: rabbit_with([:spider]))
  get_under_way(tab)
  meanwhile(tab, each(false, true), other => {
    say_goodbye(other, "Barnaby")
    introduce(other, "Dove")
  })

  expect shelf(tab) == ["Clover Rabbit", "Pip Dove"]
  expect_clover_at_seven(tab, 390.0, 0.72, 1)
}

// Brings in Barnaby the Spider and Pip the Dove, and leaves their baby Tansy in the cradle.
fn raise_family(tab: BrowserTab) {
  for classic in ["Spider", "Dove"] { introduce(tab, classic) }
  tab.type("Left hand from", "1")
  make_baby(tab)
}

// All that each screen and the light show, and then whom a pick from the shelf makes a parent.
fn tour(tab: BrowserTab) -> List<Text> {
  var seen = List<Text>()
  for screen in ["Pose", "Nursery", "Album", "Wall"] {
    for button in [screen, "Turn on the light"] {
      tab.click(button)
      seen.extend([tab.screen()] + tab.texts(css("[aria-pressed=true]")))
    }
  }

  tab.click("Nursery")
  tab.click(css(".shelf button:last-child"))
  seen + tab.texts(css(".shelf [aria-pressed=true], option:checked"))
}

// Tonight may repeat last night so closely that each of last night's choices would still fit.
test "whatever was chosen last night, and whatever has happened since, a tab is like a new one" {
  set_time_limit(120s)
  (is_away, is_repeated, is_dreaming) =
    each((false, true, false), (true, false, true), (true, true, false), (true, true, true))
  tab = open_bedroom(walls_done: 7)
  raise_family(tab)
  for button in ["Wall", "Pip the Dove", "Nursery", "Pip the Dove"] { tab.click(button) }
  make_baby(tab)
  if is_dreaming { start_dream(tab, :dove) } else { tab.click("Wall") }
  hold(tab, "right", 1s)
  ask_to_let_go(tab, "Barnaby")

  meanwhile(tab, is_away, other => {
    start_new_night(other)
    if not is_repeated { return }
    raise_family(other)
    other.click("Make a baby")
    other.store(:local, "walls_done", "7")
  })

  expect not tab.is_visible("Say goodbye")
  tab.click("Wall")
  expect_fresh_walk(tab)
  after = tour(tab)
  tab.reload()
  tab.click("Seven o’clock")
  expect after == tour(tab)
}

test "a new night in another tab leaves the pose that's being made" {
  tab = open_bedroom()
  for button in ["Pose", "Wolf", "Finish the pose for me"] { tab.click(button) }
  meanwhile(tab, false, other => start_new_night(other))
  expect tab.is_visible("Introduce the Wolf")
}

test "a tab that hasn't yet heard of a new night doesn't finish, breed or let go in it" {
  set_time_limit(120s)
  deed = each("finish", "breed", "let go")
  tab = open_bedroom(family: rabbit_with([:spider]))
  match deed {
    "finish" => get_under_way(tab)
    "breed" => tab.click("Nursery")
    else => ask_to_let_go(tab, "Barnaby")
  }

  other = open_blank_tab(browser: "elsewhere")
  visit_bedroom(other)
  start_new_night(other)
  introduce(other, "Spider")
  copy_saves(other, tab, is_heard: false)
  match deed {
    "finish" => lead_to_first_bed(tab)
    "breed" => tab.click("Make a baby")
    else => tab.click("Say goodbye")
  }

  expect saved_family(tab) == saved_family(other) and tab.stored(:local, "walls_done") == "0"
  tab.click("Wall")
  expect tab.texts(css("h2")) == ["Seven o’clock"]
}

test "after a new night, nothing else that another tab does starts the walk again" {
  set_time_limit(120s)
  tab = open_bedroom()
  start_new_night(tab)
  get_under_way(tab)
  meanwhile(tab, each(false, true), other => {
    finish_seven_oclock(other)
    raise_family(other)
    for button in ["Take Tansy to the wall", "Mute"] { other.click(button) }
    for name in ["Tansy", "Barnaby", "Pip"] { say_goodbye(other, name) }
    other.reload()
  })

  expect shelf(tab) == ["Clover Rabbit"] and tab.texts(css(".done")) == ["7"]
  expect_clover_at_seven(tab, 390.0, 0.72, 1)
}

test "a new night goes on as usual when the browser has no room to save it" {
  set_time_limit(120s)
  tab = open_bedroom(family: rabbit_with([:goose]), walls_done: 3)
  tab.set_storage_full(true)
  start_new_night(tab)
  finish_seven_oclock(tab)
  expect tab.texts(css(".done")) == ["7"]
  raise_family(tab)
  expect tab.is_visible("Take Tansy to the wall")
}

test "a family that was saved before nights were counted loads as it was, and hears of the next" {
  set_time_limit(120s)
  tab = open_bedroom(walls_done: 2)
  hands = json.encode(Pattern.rabbit.hands())
  saved = `{"members":[{"name":"Clover","hands":` + hands + `,"birth":null}]}`
  tab.store(:local, "family", saved)
  tab.reload()
  expect tab.texts(css("h2, .alert")) == ["Nine o’clock"] and tab.stored(:local, "family") == saved
  tab.click("Seven o’clock")
  get_under_way(tab)
  meanwhile(tab, true, other => start_new_night(other))
  expect_fresh_walk(tab)
}

test "another tab follows when a new night is started" {
  set_time_limit(120s)
  other = open_bedroom(family: rabbit_with([:goose]), walls_done: 3)
  other.click("Nursery")
  other.click("Make a baby")
  tab = open_bedroom(walls_done: 3)
  start_new_night(tab)
  wait(2s)
  expect other.is_visible("Pose a friend")
  other.click("Wall")
  expect other.texts(css(".panel :is(h2, h3)")) == ["Seven o’clock", "Clover the Rabbit"]
}

test "after a new night, a stranger from another tab doesn't take over the walk" {
  set_time_limit(120s)
  walker = open_bedroom(family: rabbit_with([:goose]))
  walker.click("Barnaby the Goose")
  other = open_bedroom()
  start_new_night(other)
  hold(walker, "right", 1500ms)
  introduce_pebble(other)
  wait(500ms)
  expect walker.texts(css(".nameplate h3, .tasks li"))
    == ["Clover the Rabbit", "1 of 3 crumbs eaten", clovers_height]
}

// Who's walking, who's under the light, who the parents are, and whether anyone is in the cradle.
fn choices(tab: BrowserTab) -> List<Text> {
  tab.click("Wall")
  walker = tab.texts(css(".nameplate h3"))
  tab.click("Pose")
  tab.click("Turn on the light")
  lit = tab.texts(css("h2"))
  tab.click("Nursery")
  (left, right) = parents(tab)
  walker + lit + [left, right] + tab.texts(css(".record"))
}

test "nobody who joins in another tab changes this tab's choices, whatever they were last night" {
  set_time_limit(120s)
  tab = open_bedroom(family: rabbit_with([:goose, :dove]))
  other = open_bedroom()
  for left in ["0", "2"] {
    tab.click("Nursery")
    tab.type("Left hand from", left)
    make_baby(tab)
    tab.click(css("button", showing: "Take"))
    start_new_night(other)
    introduce_pebble(other)
    for _ in 0..3 {
      make_baby(other)
      expect choices(tab) == ["Clover the Rabbit", "How to make Clover the Rabbit", "0", "1"]
    }
  }
}

// Barnaby is walking, and Pip gives the left hand.
fn open_with_choices() -> BrowserTab {
  tab = open_with_three(walls_done: 2)
  for button in ["Barnaby the Spider", "Nursery"] { tab.click(button) }
  tab.type("Left hand from", "2")
  tab.click("Wall")
  tab
}

test "when the saved family is removed, its choices don't pass to the newcomers" {
  set_time_limit(120s)
  tab = open_with_choices()
  tab.store(:local, "family", none)
  expect tab.texts(css("h2, h3, .alert")) == ["Nine o’clock", "Clover the Rabbit"]
  other = open_bedroom(walls_done: 2)
  for classic in ["Dove", "Wolf"] { introduce(other, classic) }
  expect shelf(tab) == ["Clover Rabbit", "Barnaby Dove", "Pip Wolf"]
  expect choices(tab) == ["Clover the Rabbit", "How to make Clover the Rabbit", "0", "1"]
  tab.click("Turn on the light")
  expect tab.texts(css("h2")) == ["How to make Clover the Rabbit"]
}

// This is one of README.md's limits.
test "an open tab keeps a family that's damaged, and its choices can pass to the newcomers" {
  set_time_limit(120s)
  tab = open_with_choices()
  tab.store(:local, "family", "nonsense")
  expect tab.count(css(".alert")) == 1
  expect shelf(tab) == ["Clover Rabbit", "Barnaby Spider", "Pip Crocodile"]
  introduce(open_bedroom(walls_done: 2), "Dove")
  expect tab.texts(css("h3, .alert")) == ["Barnaby the Dove"]
}

test "when the saved hours go back with no new night, the same walker starts the latest open wall" {
  tab = open_with_three(walls_done: 3)
  tab.click("Barnaby the Spider")
  hold(tab, "right", 1s)
  expect tab.texts(css("h2")) == ["Ten o’clock"]
  tab.store(:local, "walls_done", "1")
  expect tab.texts(css("h2, h3")) == ["Eight o’clock", "Barnaby the Spider"]
  expect crumbs(tab) == ["0 of 3 crumbs eaten"]
}
