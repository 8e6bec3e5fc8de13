import test_tabs { BrowserTab, css, wait }
import ./helpers {
  canvas, crumbs, eat_first_crumb, expect_shadow, hold, introduce, is_shadow, make_baby,
  open_bedroom, open_nursery, pixels_per_unit, point_at, press_at, rabbit_with, say_goodbye,
  standing,
}
import ./rules/patterns { Pattern }
import ./rules/point { point }

with test_tabs

fn progress(tab: BrowserTab) -> List<Text> {
  tab.texts(css(".nameplate h3, .tasks li:first-child"))
}

fn expect_clover_at_first_crumb(tab: BrowserTab) {
  tab.click("Wall")
  wait(500ms)
  expect progress(tab) == ["Clover the Rabbit", "1 of 3 crumbs eaten"]
  expect_shadow(tab, standing(Pattern.rabbit.hands(), point(390.0, 433.0), 0.72))
}

test "the walk is as it was after the album, the light, a new friend and a baby" {
  set_time_limit(120s)
  tab = open_bedroom(family: rabbit_with([:spider]))
  eat_first_crumb(tab)
  expect_clover_at_first_crumb(tab)

  tab.click("Album")
  tab.click(css(".album li button", showing: "Spider"))
  expect tab.texts(css("h2")) == ["How to make Barnaby the Spider"]
  expect_clover_at_first_crumb(tab)

  tab.click("Turn on the light")
  tab.click("Barnaby the Spider")
  expect tab.texts(css("h2")) == ["How to make Barnaby the Spider"]
  tab.click("Turn off the light")
  expect_clover_at_first_crumb(tab)

  introduce(tab, "Goose")
  expect_clover_at_first_crumb(tab)

  tab.click("Nursery")
  make_baby(tab)
  expect tab.is_visible("Take Tansy to the wall")
  expect_clover_at_first_crumb(tab)
}

test "an animal that's taken from under the light starts the wall again" {
  set_time_limit(120s)
  tab = open_bedroom(family: rabbit_with([:spider]))
  eat_first_crumb(tab)
  tab.click("Turn on the light")
  expect not tab.is_visible("Take Clover to the wall")
  tab.click("Barnaby the Spider")
  tab.click("Take Barnaby to the wall")
  wait(500ms)
  expect progress(tab) == ["Barnaby the Spider", "0 of 3 crumbs eaten"]
  expect_shadow(tab, standing(Pattern.spider.hands(), point(150.0, 433.0), 0.6))
  expect tab.is_focused(css("#stage"))

  tab.click("Turn on the light")
  expect tab.texts(css("h2")) == ["How to make Barnaby the Spider"]
  expect not tab.is_visible("Take Barnaby to the wall")
  tab.click("Clover the Rabbit")
  expect tab.is_visible("Take Clover to the wall")
}

test "taking a baby to the wall when it's already there doesn't start the wall again" {
  tab = open_nursery(rabbit_with([:spider]))
  make_baby(tab)
  tab.click("Take Pip to the wall")
  eat_first_crumb(tab)
  for button in ["Nursery", "Take Pip to the wall"] { tab.click(button) }
  expect progress(tab)[1] == "1 of 3 crumbs eaten"
}

test "a goodbye leaves the walk as it was, unless it's the walker's" {
  set_time_limit(120s)
  tab = open_bedroom(family: rabbit_with([:spider, :crocodile]))
  tab.click("Pip the Crocodile")
  press_at(tab, 210.0, 517.0)
  wait(2s)
  say_goodbye(tab, "Barnaby")
  expect tab.texts(css("h2")) == ["How to make Pip the Crocodile"]
  tab.click("Turn off the light")
  wait(500ms)
  expect_shadow(tab, standing(Pattern.crocodile.hands(), point(210.0, 433.0), 0.72))

  say_goodbye(tab, "Pip")
  expect tab.texts(css("h2")) == ["How to make Clover the Rabbit"]
  tab.click("Turn off the light")
  wait(500ms)
  expect progress(tab) == ["Clover the Rabbit", "0 of 3 crumbs eaten"]
  expect tab.texts(css("h2")) == ["Seven o’clock"]
  expect_shadow(tab, standing(Pattern.rabbit.hands(), point(150.0, 433.0), 0.6))
}

// A slanting line of spots through a walker at the first crumb, which tells its place and its size.
fn cross_section(tab: BrowserTab) -> List<Bool> {
  List.filled_by(12, i => is_shadow(tab, 300.0 + F64(i) * 15.0, 425.0 - F64(i) * 12.0))
}

fn go_to(tab: BrowserTab, screen: Str, is_lit: Bool) {
  tab.click(screen)
  if tab.is_visible("Turn off the light") != is_lit { tab.click(css(".light-switch")) }
}

// It presses whichever buttons the page has, so it covers those that are added later. It says no to
// any question.
test "away from the wall or under the light, only a Take button changes the walk" {
  set_time_limit(120s)
  screen = each("Wall", "Pose", "Nursery", "Album")
  tab = open_bedroom(family: rabbit_with([:spider]))
  tab.click("Barnaby the Spider")
  eat_first_crumb(tab)
  before = cross_section(tab)
  expect before.has(true) and before.has(false)

  buttons = "[role=tabpanel] button:not(details *), .shelf button"
  for is_lit in [false, true] {
    if screen == "Wall" and not is_lit { continue }
    go_to(tab, screen, is_lit)
    labels = tab.texts(css(buttons)).filter(label => not label.starts_with("Take "))
    expect labels.size >= 2
    for label in labels {
      go_to(tab, screen, is_lit)

      // This button's label follows the pose, which the buttons before it change.
      is_introduction = label.starts_with("Introduce")
      tab.click(
        if is_introduction { css(buttons, showing: "Introduce") } else { css(buttons, text: label) }
      )
      if tab.is_visible("Start again") or tab.is_visible("Say goodbye") { tab.press("escape") }
      go_to(tab, "Wall", false)
      wait(500ms)
      expect progress(tab) == ["Barnaby the Spider", "1 of 3 crumbs eaten"]
      expect cross_section(tab) == before
    }
  }
}

test "an arrow key doesn't move the lamp while Ctrl is held" {
  tab = open_bedroom()
  tab.click("Wall")
  tab.key_down("ctrl")
  hold(tab, "right", 1500ms)
  tab.key_up("ctrl")
  expect crumbs(tab) == ["0 of 3 crumbs eaten"]
  hold(tab, "right", 1500ms)
  expect crumbs(tab) == ["1 of 3 crumbs eaten"]
}

test "a right click doesn't fetch the lamp" {
  tab = open_bedroom()
  point_at(tab, 390.0, 517.0)
  tab.right_click(css(canvas))
  wait(2s)
  expect crumbs(tab) == ["0 of 3 crumbs eaten"]
  eat_first_crumb(tab)
  expect crumbs(tab) == ["1 of 3 crumbs eaten"]
}

test "a second finger doesn't take the lamp from the first" {
  tab = open_bedroom()
  unit = pixels_per_unit(tab)
  (under_clover, under_crumb, floor) = (150.0 * unit, 390.0 * unit, 517.0 * unit)
  tab.finger_down(css(canvas), under_clover, floor)
  tab.finger_down(css(canvas), under_crumb, floor, finger: 2)
  wait(2s)
  expect crumbs(tab) == ["0 of 3 crumbs eaten"]
  tab.finger_up(finger: 2)
  tab.finger_move(css(canvas), under_crumb, floor)
  tab.finger_up()
  wait(2s)
  expect crumbs(tab) == ["1 of 3 crumbs eaten"]
}

test "a key that was down when the tab was left doesn't go on leading Clover" {
  tab = open_bedroom()
  tab.click("Wall")
  tab.key_down("right")
  wait(200ms)
  tab.hide()
  tab.show()
  wait(3s)
  expect crumbs(tab) == ["0 of 3 crumbs eaten"]
}
