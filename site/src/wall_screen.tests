import test_tabs { BrowserTab, css, wait }
import ./helpers { hold, is_shadow, open_bedroom, point_at, press_at }

with test_tabs

// The rabbit's body is about 20 units above the skirting board, which is at y = 432.
test "the rabbit goes to where the lamp is put down" {
  tab = open_bedroom()
  expect is_shadow(tab, 140.0, 400.0) and not is_shadow(tab, 290.0, 400.0)
  press_at(tab, 300.0, 200.0)
  wait(1s)
  expect is_shadow(tab, 290.0, 400.0) and not is_shadow(tab, 140.0, 400.0)
}

test "the rabbit grows as the lamp goes toward the wall, and shrinks as it comes back" {
  tab = open_bedroom()
  expect not is_shadow(tab, 160.0, 230.0) and is_shadow(tab, 150.0, 340.0)
  point_at(tab, 150.0, 530.0)
  tab.pointer_down()
  point_at(tab, 150.0, 440.0)
  wait(500ms)
  tab.pointer_up()
  expect is_shadow(tab, 160.0, 230.0)
  hold(tab, "down", 2s)
  expect not is_shadow(tab, 150.0, 340.0) and is_shadow(tab, 146.0, 415.0)
}

fn caption(tab: BrowserTab) -> Text { tab.texts(css(".caption")).join("") }

test "the page says what's wrong at each crumb and doorway, and counts what's eaten" {
  tab = open_bedroom()
  expect tab.texts(css(".tasks li")) == ["0 of 3 crumbs eaten"]
  press_at(tab, 590.0, 200.0)
  wait(3s)
  expect tab.texts(css(".tasks li")) == ["1 of 3 crumbs eaten"]
  expect caption(tab).starts_with("That crumb is too high.")
  hold(tab, "up", 1s)
  expect tab.texts(css(".tasks li")) == ["2 of 3 crumbs eaten"]
  hold(tab, "right", 2s)
  expect caption(tab).starts_with("Rabbit is too tall for this doorway.")
  hold(tab, "down", 2s)
  hold(tab, "right", 4s)
  expect caption(tab) == "Rabbit is fed and fast asleep."
  expect tab.texts(css(".tasks li.met")) == ["3 of 3 crumbs eaten"]
}

test "the rabbit won't sleep until she has eaten everything" {
  tab = open_bedroom()
  hold(tab, "down", 1s)
  hold(tab, "right", 7s)
  expect caption(tab) == "Rabbit won’t sleep with 2 crumbs left behind."
}
