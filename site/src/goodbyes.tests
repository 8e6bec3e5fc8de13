import json
import test_tabs { BrowserTab, css, wait }
import ./helpers {
  ask_to_let_go, expect_figure, expect_shadow, family_with_pip, introduce, make_baby,
  names_on_shelf, open_bedroom, open_nursery, open_with_three, parents, press_at, rabbit_with,
  saved_family, say_goodbye, standing, start_dream, start_new_night, without,
}
import ./rules/family { Id, Nudge }
import ./rules/patterns { Pattern }
import ./rules/point { point }

with test_tabs

// Saves a goodbye as another tab would.
fn let_go_elsewhere(tab: BrowserTab, id: Id, is_heard: Bool = true) {
  tab.store(:local, "family", json.encode(without(saved_family(tab), [id])), is_heard: is_heard)
}

test "those who come after an animal that has gone are still themselves on every screen" {
  set_time_limit(120s)
  var family = rabbit_with([:goose, :spider])
  _ = family.breed("Tansy", 0, 2, none)
  tab = open_bedroom(family: without(family, [1]), walls_done: 7)
  expect names_on_shelf(tab) == ["Clover", "Pip", "Tansy"]
  tab.click("Pip the Spider")
  expect tab.texts(css(".nameplate h3")) == ["Pip the Spider"]
  for button in ["Pose", "Pip the Spider"] { tab.click(button) }
  expect tab.is_visible("Introduce the Spider")
  tab.click("Nursery")
  expect parents(tab) == ("0", "2")

  start_dream(tab, :jackalope)
  tab.click("A hint")
  wait(200ms)
  expect tab.texts(css(".hint p")) == ["Tansy can finish this dream."]
  let_go_elsewhere(tab, 3)
  wait(200ms)
  expect tab.has_text(css(".hint"), "Clover’s left hand and Pip’s right would make a Jackalope.")
  let_go_elsewhere(tab, 2)
  wait(200ms)
  expect tab.is_visible("Pose the classic spider")
}

test "an animal that has gone doesn't watch from the picture rail" {
  set_time_limit(120s)
  tab = open_bedroom(family: without(rabbit_with([:goose, :dove, :spider]), [2]))
  for (pattern, x) in [(Pattern.spider, 260.0), (Pattern.goose, 520.0)] {
    figure = standing(pattern.hands(), point(x, 96.0), 0.21, faces_left: true)
    expect_figure(tab, figure, color => color.0 < 110, _ => false, blur: 1.5)
  }
}

test "a birth record still names a parent who has gone" {
  tab = open_bedroom(family: without(family_with_pip(), [1]))
  for button in ["Turn on the light", "Pip the Jackalope"] { tab.click(button) }
  expect tab.texts(css(".record"))
    == ["Left hand from Clover, and right hand from Barnaby. Nothing changed at birth."]
}

test "the earliest who isn't chosen takes a parent's place in the nursery, and keeps it" {
  set_time_limit(120s)
  tab = open_nursery(rabbit_with([:spider, :crocodile, :dove, :wolf, :goose]))
  tab.type("Right hand from", "3")
  tab.type("Left hand from", "1")
  for (id, left, right) in [(4, "1", "3"), (3, "1", "0"), (1, "2", "0"), (2, "5", "0")] {
    let_go_elsewhere(tab, id)
    expect parents(tab) == (left, right)
  }
}

test "a parent that another tab has only just let go has no baby, and doesn't come back" {
  tab = open_nursery(rabbit_with([:spider, :crocodile]))
  let_go_elsewhere(tab, 1, is_heard: false)
  make_baby(tab)
  expect saved_family(tab) == without(rabbit_with([:spider, :crocodile]), [1])
}

test "a species is new again once it has gone, but an elder's goodbye doesn't make a baby new" {
  set_time_limit(120s)
  tab = open_nursery(rabbit_with([:crocodile]))
  for _ in 0..2 { make_baby(tab) }

  let_go_elsewhere(tab, 2)
  expect tab.texts(css(".caption")) == ["It’s a Snaphare!"]
  let_go_elsewhere(tab, 3)
  expect tab.texts(css(".caption, .record")) == ["What will these two hands make together?"]
  make_baby(tab)
  expect tab.has_text(css(".caption"), "It’s a Snaphare, a new species!")
}

fn question(tab: BrowserTab) -> List<Text> { tab.texts(css("dialog :is(h2, p)")) }

test "Barnaby goes only after a yes, and takes the Spider's page with him" {
  set_time_limit(120s)
  tab = open_with_three()
  tab.click("Turn on the light")
  expect tab.count(css("button", showing: "Let ")) == 0
  ask_to_let_go(tab, "Barnaby")
  expect question(tab) == ["Let Barnaby go?", "Barnaby is the only Spider. This can’t be undone."]
  tab.click("Keep Barnaby")
  for key in ["escape", "enter"] {
    tab.click("Let Barnaby go")
    tab.press(key)
  }

  expect names_on_shelf(tab) == ["Clover", "Barnaby", "Pip"]
  expect tab.texts(css("h2")) == ["How to make Barnaby the Spider"]
  expect saved_family(tab) == rabbit_with([:spider, :crocodile])

  say_goodbye(tab, "Barnaby")
  expect tab.texts(css("h2, .shelf [aria-pressed=true] span"))
    == ["How to make Clover the Rabbit", "Clover"]
  for _ in 0..2 {
    expect names_on_shelf(tab) == ["Clover", "Pip"]
    tab.click("Album")
    expect tab.texts(css("h2")) == ["2 of 32 species found"]
    expect tab.texts(css(".unknown")).has("? legs")
    tab.reload()
  }
}

test "a name isn't given again until a new night" {
  set_time_limit(120s)
  tab = open_with_three()
  say_goodbye(tab, "Barnaby")
  introduce(tab, "Dove")
  expect names_on_shelf(tab) == ["Clover", "Pip", "Tansy"]
  say_goodbye(tab, "Tansy")
  tab.reload()
  introduce(tab, "Wolf")
  expect names_on_shelf(tab) == ["Clover", "Pip", "Soot"]
  say_goodbye(tab, "Soot")
  tab.click("Turn off the light")
  make_baby(tab)
  expect names_on_shelf(tab) == ["Clover", "Pip", "Bramble"]
  start_new_night(tab)
  introduce(tab, "Goose")
  expect names_on_shelf(tab) == ["Clover", "Barnaby"]
}

test "the album opens the next of a species, once the first has gone" {
  set_time_limit(120s)
  var family = rabbit_with([:spider])
  _ = family.breed("Pip", 0, 1, Nudge { side: :right, joint: :knuckle(:middle), amount: 1 })
  _ = family.breed("Tansy", 0, 1, none)
  tab = open_bedroom(family: family)
  for button in ["Turn on the light", "Pip the Jackalope"] { tab.click(button) }

  // These are measured together, so that nothing is scrolled into view in between.
  [button, panel, record] =
    tab.bounding_boxes(css(".goodbye, .panel, .record")) else panic("one is missing")
  for box in [button, panel] { expect box.y >= 0.0 and box.y + box.height <= 800.0 }
  expect panel.y <= record.y and record.y + record.height <= panel.y + panel.height

  tab.click("Let Pip go")
  expect question(tab) == ["Let Pip go?", "This can’t be undone."]
  for label in ["Say goodbye", "Album"] { tab.click(label) }
  expect tab.texts(css("h2")) == ["3 of 32 species found"]
  tab.click(css(".album .tile", showing: "Jackalope"))
  expect tab.texts(css("h2")) == ["How to make Tansy the Jackalope"]
  tab.click("Let Tansy go")
  expect question(tab) == ["Let Tansy go?", "Tansy is the only Jackalope. This can’t be undone."]
}

test "Clover may be left all alone, and the hours, the dreams and the stars stay" {
  set_time_limit(120s)
  tab = open_with_three(walls_done: 7)
  tab.store(:local, "stars", `{"dreamers":[["crocodile","Pip"]]}`)
  tab.click("Nursery")
  tab.type("Right hand from", "2")
  tab.type("Left hand from", "1")
  say_goodbye(tab, "Barnaby")
  for button in ["Turn off the light", "Nursery"] { tab.click(button) }
  expect parents(tab) == ("0", "2")
  choices: List<Text> = ["Clover the Rabbit", "Pip the Crocodile"]
  expect tab.texts(css("option")) == choices + choices

  say_goodbye(tab, "Pip")
  tab.click("Turn off the light")
  expect tab.has_text(css(".panel"), "Clover is all alone.")
  tab.click("Wall")
  expect tab.count(css(".hours .done")) == 7
  tab.click("Album")
  expect tab.count(css(".album .dream")) == 32
  expect tab.texts(css(".album li:has(.star)")) == ["? jaws Dreamed by Pip Dream"]
}

test "a dreamer who's let go in another tab leaves Clover at the start of that dream" {
  set_time_limit(120s)
  tab = open_with_three(walls_done: 7)
  tab.click("Barnaby the Spider")
  start_dream(tab, :spider)
  press_at(tab, 210.0, 517.0)
  wait(2s)
  expect_shadow(tab, standing(Pattern.spider.hands(), point(210.0, 433.0), 0.72))
  say_goodbye(open_bedroom(walls_done: 7), "Barnaby")
  wait(500ms)
  expect tab.texts(css("h2, h3")) == ["The Spider’s dream", "Clover the Rabbit"]
  expect names_on_shelf(tab) == ["Clover", "Pip"]
  expect_shadow(tab, standing(Pattern.rabbit.hands(), point(150.0, 433.0), 0.6))
}

test "a question that another tab has made untrue is withdrawn, and nobody else goes" {
  set_time_limit(120s)
  tab = open_bedroom(family: rabbit_with([:spider, :crocodile, :spider, :dove]))
  other = open_bedroom()
  tab.click("Pip the Crocodile")
  ask_to_let_go(tab, "Barnaby")
  say_goodbye(other, "Soot")
  expect question(tab) == ["Let Barnaby go?", "This can’t be undone."]
  say_goodbye(other, "Tansy")
  expect question(tab) == [] and names_on_shelf(tab) == ["Clover", "Barnaby", "Pip"]

  tab.click("Let Barnaby go")
  say_goodbye(other, "Barnaby")
  expect question(tab) == [] and names_on_shelf(tab) == ["Clover", "Pip"]
  expect tab.texts(css("h2")) == ["How to make Pip the Crocodile"]

  tab.click("Let Pip go")
  start_new_night(other)
  expect question(tab) == [] and names_on_shelf(tab) == ["Clover"]
}

test "a yes to last night's Barnaby doesn't send tonight's away" {
  tab = open_with_three()
  ask_to_let_go(tab, "Barnaby")
  tonight = rabbit_with([:goose])
  tab.store(:local, "family", json.encode(tonight), is_heard: false)
  tab.click("Say goodbye")
  expect saved_family(tab) == tonight
}

test "a tab that hasn't heard of a goodbye doesn't undo it, or give its name again" {
  set_time_limit(120s)
  tab = open_with_three()
  ask_to_let_go(tab, "Barnaby")
  let_go_elsewhere(tab, 2, is_heard: false)
  tab.click("Say goodbye")
  expect names_on_shelf(tab) == ["Clover"]

  elsewhere = without(rabbit_with([:spider, :crocodile, :dove]), [1, 2, 3])
  tab.store(:local, "family", json.encode(elsewhere), is_heard: false)
  introduce(tab, "Wolf")
  expect names_on_shelf(tab) == ["Clover", "Soot"] and parents(tab) == ("0", "4")
}

test "a goodbye holds for now when the browser has no room to save" {
  tab = open_with_three()
  tab.set_storage_full(true)
  for name in ["Barnaby", "Pip"] { say_goodbye(tab, name) }
  expect names_on_shelf(tab) == ["Clover"]
}
