import json
import test_tabs { BrowserTab, css, wait }
import ./helpers {
  canvas, introduce_pebble, make_baby, names_on_shelf, open_bedroom, open_nursery, rabbit_with,
  shelf, start_dream,
}
import ./rules/patterns { Pattern }

with test_tabs

test "README.md's example leads from a new game to a first baby" {
  tab = open_bedroom()
  expect tab.texts(css("h2")) == ["Seven o’clock"] and shelf(tab) == ["Clover Rabbit"]
  for button in ["Pose", "Spider"] { tab.click(button) }
  expect tab.is_visible("Drag the green fingertips into their rings: 3 to go.")
  for button in ["Finish the pose for me", "Introduce the Spider"] { tab.click(button) }
  expect tab.texts(css("option:checked")) == ["Clover the Rabbit", "Barnaby the Spider"]
  make_baby(tab)
  expect tab.has_text(css(".caption"), "It’s a Jackalope, a new species!")
  tab.click("Turn on the light")
  expect tab.texts(css("h2")) == ["How to make Pip the Jackalope"]
  expect tab.has_text(css(".record"), "Left hand from Clover, and right hand from Barnaby.")
}

test "every screen fits a phone" {
  tab = open_bedroom(
    family: rabbit_with([:goose, :dove, :wolf, :spider, :crocodile]),
    walls_done: 3,
  )
  tab.resize(360, 740)
  for button in ["Wall", "Pose", "Nursery", "Album", "Turn on the light"] {
    tab.click(button)
    wait(400ms)
    expect not tab.overflows_horizontally(css("html"))
  }
}

test "a dream, its hint and the album's stars fit a phone" {
  tab = open_bedroom(walls_done: 7)
  tab.store(:local, "stars", `{"dreamers":[["crocodile","Tuppence 12"]]}`)
  tab.resize(360, 740)
  for button in ["Album", "Dream of the Daddy Longwings", "A hint", "Nursery"] {
    tab.click(button)
    wait(400ms)
    expect not tab.overflows_horizontally(css("html"))
  }
}

test "a goodbye and its question fit a phone" {
  tab = open_bedroom(family: rabbit_with([:crocodile]))
  tab.resize(360, 740)
  for button in ["Barnaby the Crocodile", "Turn on the light", "Let Barnaby go", "Say goodbye"] {
    tab.click(button)
    expect not tab.overflows_horizontally(css("html"))
  }

  expect shelf(tab) == ["Clover Rabbit"]
}

test "a game that was saved before there were dreams loads as it was" {
  tab = open_bedroom(family: rabbit_with([:goose]), walls_done: 7)
  hands = json.encode(Pattern.wolf.unfinished())
  tab.store(:local, "bench", `{"shown":{"hands":` + hands + `,"pattern":"wolf"},"is_own":true}`)
  tab.reload()
  expect tab.count(css(".shelf button")) == 2 and tab.count(css(".hours .done")) == 7
  for button in ["Pose", "Finish the pose for me"] { tab.click(button) }
  expect tab.is_visible("Introduce the Wolf") and tab.is_visible("Bring back my pose")
  tab.click("Album")
  expect tab.texts(css(".dreams")) == ["0 of 32 dreams"] and tab.count(css(".alert")) == 0
}

test "a saved family that can't be read leaves the rabbit" {
  tab = open_bedroom()
  tab.store(:local, "family", `{"members":[{"name":"Nobody"}]}`)
  tab.store(:local, "walls_done", "-4")
  tab.reload()
  expect tab.texts(css(".panel :is(h2, h3)")) == ["Seven o’clock", "Clover the Rabbit"]
}

test "a saved family that breaks a limit or a pedigree leaves the rabbit" {
  var family = rabbit_with([:crocodile])
  _ = family.breed("Pip", 0, 1, none)
  tab = open_bedroom(family: family)
  saved = tab.stored(:local, "family") else panic("the family has been saved")
  for (truth, lie) in [
    (`"knuckle":70,"curl":30`, `"knuckle":70,"curl":61`),
    (`"left_from":0,"right_from":1`, `"left_from":1,"right_from":0`),
  ] {
    tab.store(:local, "family", saved)
    tab.reload()
    expect tab.count(css(".shelf button")) == 3
    tab.store(:local, "family", saved.replace(truth, lie))
    tab.reload()
    expect shelf(tab) == ["Clover Rabbit"]
  }
}

const family_lost = "The saved family couldn’t be read, so Clover is starting again alone."

test "the player is told when the saved family can't be read" {
  tab = open_bedroom()
  expect not tab.is_visible(family_lost)
  tab.store(:local, "family", `{"members":[{"name":"Nobody"}]}`)
  tab.reload()
  expect tab.is_visible(family_lost)
}

test "however a saved family is damaged, it's either all there, or kept aside with a notice" {
  set_time_limit(120s)
  var family = rabbit_with([:crocodile])
  _ = family.breed("Pip", 0, 1, none)
  tab = open_bedroom(family: family)
  saved = tab.stored(:local, "family") else panic("the family has been saved")
  var outcomes = Set<Bool>()
  for at in 21..saved.size by 97 {
    damaged = saved[..at] + saved[at + 1..]
    tab.store(:local, "family", damaged)
    tab.store(:local, "family.unread", none)
    tab.reload()
    is_lost = tab.count(css(".shelf button")) < 3
    outcomes.add(is_lost)
    expect tab.is_visible(family_lost) == is_lost
    if is_lost {
      introduce_pebble(tab)
      expect tab.stored(:local, "family.unread") == damaged and not tab.is_visible(family_lost)
    }
  }

  expect outcomes.size == 2
}

test "damaged hours or a damaged pose start afresh, without a notice" {
  tab = open_bedroom(family: rabbit_with([:spider]))
  tab.store(:local, "walls_done", "7x")
  tab.store(:local, "bench", "nonsense")
  tab.reload()
  expect tab.texts(css("h2, .alert")) == ["Seven o’clock"]
  expect names_on_shelf(tab) == ["Clover", "Barnaby"]
  tab.click("Pose")
  expect tab.texts(css(".patterns [aria-pressed=true], .alert")) == ["Crocodile"]
  expect tab.is_visible("Drag the green fingertips into their rings: 3 to go.")
}

test "more saved hours than the night has count as all seven" {
  tab = open_bedroom(family: rabbit_with([:spider]), walls_done: 99)
  expect tab.texts(css("h2")) == ["Just before dawn"] and tab.count(css(".hours .done")) == 7
  tab.click("Album")
  expect tab.count(css(".album .dream")) == 32
}

test "the page goes on when the browser has no room to save" {
  tab = open_bedroom(family: rabbit_with([:goose]))
  tab.set_storage_full(true)
  tab.click("Nursery")
  make_baby(tab)
  expect tab.is_visible("Take Pip to the wall")
}

test "the music box can be muted in the middle of a tune, and stays muted" {
  tab = open_nursery(rabbit_with([:goose]))
  tab.click("Make a baby")
  expect tab.attribute("Mute", "aria-pressed") == "false"
  tab.click("Mute")
  tab.reload()
  expect tab.attribute("Mute", "aria-pressed") == "true"
}

test "nothing breaks under random use" {
  set_time_limit(120s)
  open_bedroom(family: rabbit_with([:goose, :dove]), walls_done: 4).run_random_steps(120)
}

test "nothing breaks under random use in a dream" {
  set_time_limit(120s)
  tab = open_bedroom(family: rabbit_with([:goose, :dove]), walls_done: 7)
  start_dream(tab, :swan)
  tab.click("A hint")
  tab.run_random_steps(80)
}

// Whether a finger that's swiped up the middle of the picture scrolls the page.
fn scrolls_by_picture(tab: BrowserTab) -> Bool {
  tab.finger_down(css(canvas), 100.0, 200.0)

  // A test scrolls to what it touches, so this is measured afterward.
  before = tab.bounding_box(css(canvas))
  tab.finger_move(css(canvas), 100.0, 140.0)
  tab.finger_up()
  tab.bounding_box(css(canvas)).y < before.y
}

test "a phone on its side can be scrolled on from the new baby's picture" {
  tab = open_bedroom(family: rabbit_with([:goose]))
  tab.resize(740, 360)
  tab.click("Nursery")
  make_baby(tab)
  expect scrolls_by_picture(tab)
}

test "at any size, the whole picture fits with room to scroll by, and it takes only its own drags" {
  set_time_limit(120s)
  tab = open_bedroom(family: rabbit_with([:goose]))
  for (width, height) in [(360, 560), (568, 320), (600, 600), (740, 360), (915, 412)] {
    tab.resize(width, height)
    for (button, is_dragged) in [
      ("Wall", true), ("Pose", true), ("Nursery", false), ("Turn on the light", false),
    ] {
      tab.click(button)
      expect tab.bounding_box(css(canvas)).height <= F64(height - 60)
      expect scrolls_by_picture(tab) == not is_dragged
    }
  }
}
