import json
import test_tabs { BrowserTab, css, open_blank_tab, wait }
import ./rules/family { Family }
import ./rules/names { name_for }
import ./rules/patterns { Pattern }

pub const canvas = "#stage"

// With less motion asked for, nothing sways, so a picture depends only on what the test does.
pub fn open_bedroom(family: Family? = none, walls_done: Int = 0) -> BrowserTab {
  tab = open_blank_tab()
  tab.resize(1280, 800)
  tab.set_reduced_motion(true)
  tab.set_frame_rate(5)
  if family is some(saved) { tab.store(:local, "family", json.encode(saved)) }
  tab.store(:local, "walls_done", "{walls_done}")
  tab.visit("/")
  wait(500ms)
  tab
}

pub fn saved_family(tab: BrowserTab) -> Family {
  json.decode<Family>(tab.stored(:local, "family") else panic("no family has been saved"))
}

// Tests give places in the picture's units, in which the stage is 960 wide.
fn pixels_per_unit(tab: BrowserTab) -> F64 { tab.bounding_box(css(canvas)).width / 960.0 }

pub fn point_at(tab: BrowserTab, x: F64, y: F64) {
  tab.point_at(css(canvas), x * pixels_per_unit(tab), y * pixels_per_unit(tab))
}

pub fn press_at(tab: BrowserTab, x: F64, y: F64) {
  point_at(tab, x, y)
  tab.pointer_down()
  tab.pointer_up()
}

pub fn color_at(tab: BrowserTab, x: F64, y: F64) -> (Int, Int, Int) {
  color = tab.color_at(css(canvas), x * pixels_per_unit(tab), y * pixels_per_unit(tab))
  if color.a < 255 { panic("nothing has been painted there") }
  (color.r, color.g, color.b)
}

pub fn is_shadow(tab: BrowserTab, x: F64, y: F64) -> Bool {
  (red, green, blue) = color_at(tab, x, y)
  red < 40 and green < 32 and blue < 60
}

pub fn hold(tab: BrowserTab, key: Str, time: Duration) {
  tab.key_down(key)
  wait(time)
  tab.key_up(key)
}

// The rabbit is Clover, and her first two friends are Barnaby and Pip.
pub fn rabbit_with(friends: [Pattern]) -> Family {
  var family = Family(name_for(0), Pattern.rabbit.hands())
  for i, friend in friends { _ = family.introduce(name_for(i + 1), friend.hands()) }

  family
}
