import json
import test_tabs { BrowserTab, css, wait }
import ./helpers {
  family_with_pip, lead_through_dream, open_bedroom, rabbit_with, start_dream, start_new_night,
}
import ./rules/species { Species }

with test_tabs

const dreams_closed = "Dreams open in the morning, once all seven walls are done."

fn dream_buttons(tab: BrowserTab) -> Int { tab.count(css("button", text: "Dream")) }

// The album's count, and then each page that has a star.
fn starred(tab: BrowserTab) -> List<Text> {
  tab.click("Album")
  tab.texts(css(".dreams, .album li:has(.star)"))
}

// These are written as the page saves them.
fn store_stars(tab: BrowserTab, dreamed: [Species]) {
  dreamers = dreamed.map(species => [species.name, "Soot"])
  tab.store(:local, "stars", "\{\"dreamers\":{json.encode(dreamers)}}")
}

test "every page of the album has a dream once all seven walls are done, and none before" {
  tab = open_bedroom(walls_done: 6)
  tab.click("Album")
  expect dream_buttons(tab) == 0 and tab.is_visible(dreams_closed)
  tab.store(:local, "walls_done", "7")
  expect dream_buttons(tab) == 32 and not tab.is_visible(dreams_closed)
  expect starred(tab) == ["0 of 32 dreams"]
}

test "a dream's list has its species' hazards, 150 mm, and a baby of that species" {
  tab = open_bedroom(walls_done: 7)
  height = "At least 150 mm tall (Clover is 290 mm)"
  start_dream(tab, :pebble)
  expect tab.is_focused(css("#stage")) and tab.count(css(".hours [aria-pressed=true]")) == 0
  expect tab.texts(css("h2, .tasks li"))
    == ["The Pebble’s dream", "0 of 3 crumbs eaten", height, "A baby Pebble, for the cradle"]

  start_dream(tab, :jackalope)
  expect tab.texts(css("h2, .tasks li")) == [
    "The Jackalope’s dream", "0 of 5 crumbs eaten", height, "Ears, to hear when the cat’s asleep",
    "An eye, to see in the dark", "Legs, to wade through the milk",
    "A baby Jackalope, for the cradle",
  ]

  start_dream(tab, :dream_dragon)
  expect tab.texts(css("h2, .tasks li")) == [
    "The Dream Dragon’s dream", "0 of 7 crumbs eaten", height,
    "Ears, to hear when the cat’s asleep", "An eye, to see in the dark",
    "Jaws, to bite through the ribbon", "Legs, to wade through the milk",
    "A wing, to fly over the blocks", "A baby Dream Dragon, for the cradle",
  ]
}

test "the nursery names the species that a dream wants" {
  tab = open_bedroom(walls_done: 7)
  start_dream(tab, :jackalope)
  tab.click("Nursery")
  expect tab.texts(css(".wanted"))
    == ["Wanted for the Jackalope’s dream A baby Jackalope ears eye legs at least 150 mm tall"]
}

test "a grown spider and a baby with more than legs reach the Spider's cradle, but can't finish" {
  set_time_limit(120s)
  tab = open_bedroom(family: family_with_pip(), walls_done: 7)
  start_dream(tab, :spider)
  for (walker, height, caption) in [
    ("Barnaby", 178, "The cradle is for a baby Spider, and Barnaby is grown up."),
    ("Pip", 335, "The cradle is for a baby Spider, and Pip is a Jackalope."),
  ] {
    tab.click(css(".shelf button", showing: walker))
    lead_through_dream(tab, :spider)
    expect tab.texts(css(".tasks li.met")) == [
      "4 of 4 crumbs eaten",
      "At least 150 mm tall ({walker} is {height} mm)",
      "Legs, to wade through the milk",
    ]

    expect tab.texts(css(".tasks li:not(.met)")) == ["A baby Spider, for the cradle"]
    expect tab.texts(css(".caption")) == [caption] and tab.count(css(".goodnight")) == 0
  }

  expect starred(tab) == ["0 of 32 dreams"]
}

test "a dream starts with the present walker, and an hour's button returns to the night" {
  set_time_limit(120s)
  tab = open_bedroom(family: family_with_pip(), walls_done: 7)
  tab.click("Pip the Jackalope")
  start_dream(tab, :jackalope)
  lead_through_dream(tab, :jackalope)
  expect tab.texts(css("h2")) == ["Sweet dreams, Pip", "The Jackalope’s dream"]
  tab.click("Seven o’clock")
  expect tab.texts(css("h2, h3")) == ["Seven o’clock", "Pip the Jackalope"]
  expect tab.count(css(".hours .done")) == 7
}

test "a dream isn't saved" {
  tab = open_bedroom(walls_done: 7)
  start_dream(tab, :moth)
  tab.reload()
  expect tab.texts(css("h2")) == ["Just before dawn"]
}

test "a new night in another tab ends the dream and clears the stars, whoever is walking" {
  set_time_limit(120s)
  tab = open_bedroom(family: rabbit_with([:spider]), walls_done: 7)
  tab.click(each("Clover the Rabbit", "Barnaby the Spider"))
  start_dream(tab, :jackalope)
  store_stars(tab, [:bat])
  other = open_bedroom(walls_done: 7)
  expect starred(other) == ["1 of 32 dreams", "? ears, jaws, wing Dreamed by Soot Dream"]
  start_new_night(other)
  wait(500ms)
  expect tab.texts(css("h2, h3")) == ["Seven o’clock", "Clover the Rabbit"]
  for either in [tab, other] {
    expect starred(either) == [dreams_closed] and dream_buttons(either) == 0
  }

  tab.store(:local, "walls_done", "7")
  expect starred(tab) == ["0 of 32 dreams"]
}

// Pip, and Tansy who is a second Jackalope.
fn open_with_twins() -> BrowserTab {
  var family = family_with_pip()
  _ = family.breed("Tansy", 0, 1, none)
  open_bedroom(family: family, walls_done: 7)
}

fn dream_as(tab: BrowserTab, name: Str) {
  tab.click("Wall")
  tab.click("{name} the Jackalope")
  start_dream(tab, :jackalope)
  lead_through_dream(tab, :jackalope)
}

const pips_star: List<Text> = ["1 of 32 dreams", "Jackalope ears, eye, legs Dreamed by Pip Dream"]

test "the first to finish a dream keeps its star, after a reload and in another tab" {
  set_time_limit(120s)
  tab = open_with_twins()
  dream_as(tab, "Pip")
  expect tab.is_visible("The Jackalope’s page has its star. That’s 1 of 32 dreams.")
  expect starred(tab) == pips_star
  tab.reload()
  expect starred(tab) == pips_star

  other = open_bedroom(walls_done: 7)
  dream_as(other, "Tansy")
  expect other.is_visible("Sweet dreams, Tansy")
  expect starred(other) == pips_star and starred(tab) == pips_star
}

test "a dream that ends before its tab has heard of a new night earns no star" {
  set_time_limit(120s)
  tab = open_with_twins()
  tab.store(:local, "walls_done", "0", is_heard: false)
  dream_as(tab, "Pip")
  expect tab.texts(css("h2")) == ["Seven o’clock"] and tab.stored(:local, "stars") is none
}

test "a star that another tab has only just earned isn't lost, or taken over" {
  set_time_limit(120s)
  tab = open_with_twins()
  tab.store(:local, "stars", `{"dreamers":[["bat","Soot"],["jackalope","Tansy"]]}`, is_heard: false)
  dream_as(tab, "Pip")
  expect starred(tab) == [
    "2 of 32 dreams",
    "Jackalope ears, eye, legs Dreamed by Tansy Dream",
    "? ears, jaws, wing Dreamed by Soot Dream",
  ]
}

test "a dream still earns its star when the browser has no room to save" {
  set_time_limit(120s)
  tab = open_with_twins()
  tab.set_storage_full(true)
  dream_as(tab, "Pip")
  expect starred(tab) == pips_star
}

test "only the walk that earns the last star has the ending" {
  set_time_limit(120s)
  tab = open_with_twins()
  store_stars(tab, Species.all.filter(species => species != :jackalope))
  dream_as(tab, "Pip")
  expect tab.texts(css(".goodnight h2")) == ["Every star is lit"]
  expect tab.has_text(css(".goodnight"), "Pip has dreamed the last of the 32 dreams.")
  expect starred(tab)[0] == "32 of 32 dreams"
  dream_as(tab, "Tansy")
  expect tab.texts(css(".goodnight h2")) == ["Sweet dreams, Tansy"]
}

test "the player is told when the saved stars can't be read" {
  tab = open_bedroom(walls_done: 7)
  notice = "The saved stars couldn’t be read."
  expect starred(tab) == ["0 of 32 dreams"] and not tab.is_visible(notice)
  tab.store(:local, "stars", `{"dreamers":[["unicorn","Soot"]]}`)
  expect starred(tab) == ["0 of 32 dreams"] and tab.is_visible(notice)
}
