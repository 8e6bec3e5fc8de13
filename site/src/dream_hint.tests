import json
import test_tabs { BrowserTab, css, wait }
import ./helpers {
  drag, expect_shadow, family_with_pip, introduce_draft, lead_through_dream, make_baby, on_hands,
  open_bedroom, parents, press_at, rabbit_with, saved_family, standing, start_dream,
}
import ./rules/bones
import ./rules/hand { Finger, Pair }
import ./rules/patterns { Pattern }
import ./rules/point { point }

with test_tabs

// Goes to the wall, and gives the hint's sentence and its button.
fn read_hint(tab: BrowserTab) -> List<Text> {
  tab.click("Wall")
  if tab.count(css("details[open]")) == 0 { tab.click("A hint") }
  wait(200ms)
  tab.texts(css(".hint :is(p, button)"))
}

fn naming(left: Str, right: Str, kind: Str) -> List<Text> {
  [
    "{left}’s left hand and {right}’s right would make {kind}. A birth may change things, so it could take another try.",
    "Choose them in the nursery",
  ]
}

fn offering(friend: Str) -> List<Text> {
  [
    "Introduce {friend}, who has a hand that this dream needs. Then look here again.",
    "Pose {friend}",
  ]
}

fn finish_and_introduce(tab: BrowserTab) {
  tab.click("Finish the pose for me")
  introduce_draft(tab)
}

test "the hint names a Jackalope's parents, and then their baby, who finishes the dream" {
  set_time_limit(120s)
  tab = open_bedroom(family: rabbit_with([:spider]), walls_done: 7)
  for button in ["Nursery", "Swap"] { tab.click(button) }
  start_dream(tab, :jackalope)
  expect read_hint(tab) == naming("Clover", "Barnaby", "a Jackalope")
  tab.click("Choose them in the nursery")
  expect parents(tab) == ("0", "1")
  make_baby(tab)
  expect read_hint(tab) == ["Pip can finish this dream.", "Take Pip to the wall"]
  expect tab.texts(css(".panel h3")) == ["Clover the Rabbit"]

  tab.click("Take Pip to the wall")
  expect tab.is_focused(css("#stage")) and tab.texts(css(".panel h3")) == ["Pip the Jackalope"]
  expect read_hint(tab) == ["Pip can finish this dream."]
  lead_through_dream(tab, :jackalope)
  tab.click("Open the album")
  expect tab.texts(css(".dreams, .star")) == ["1 of 32 dreams", "Dreamed by Pip"]
}

test "the Spider's hint offers the classic crocodile, and then names it as a parent" {
  tab = open_bedroom(family: family_with_pip(), walls_done: 7)
  start_dream(tab, :spider)
  expect read_hint(tab) == offering("the classic crocodile")
  tab.click("Pose the classic crocodile")
  expect tab.texts(css(".patterns [aria-pressed=true]")) == ["Crocodile"]
  expect tab.is_visible("Drag the green fingertips into their rings: 3 to go.")
  finish_and_introduce(tab)
  expect read_hint(tab) == naming("Barnaby", "Tansy", "a Spider")
  tab.click("Choose them in the nursery")
  expect parents(tab) == ("1", "3")
}

test "a Pebble that's 2 mm too short has the cradle's tick, but the hint offers a new friend" {
  var family = rabbit_with([:crocodile])
  _ = family.breed("Pip", 1, 0, none)
  tab = open_bedroom(family: family, walls_done: 7)
  tab.click("Pip the Pebble")
  start_dream(tab, :pebble)
  expect tab.texts(css(".tasks li.met")) == ["A baby Pebble, for the cradle"]
  expect tab.texts(css(".tasks li:not(.met)"))
    == ["0 of 3 crumbs eaten", "At least 150 mm tall (Pip is 148 mm)"]
  expect read_hint(tab) == offering("this friend")
  tab.click("Pose this friend")
  finish_and_introduce(tab)
  expect look.of(saved_family(tab).members[3].hands).species != :pebble
  expect read_hint(tab) == naming("Tansy", "Clover", "a Pebble")
}

test "two friends lead from Clover alone to a Dream Dragon, and my own pose is kept" {
  set_time_limit(120s)
  tab = open_bedroom(walls_done: 7)
  for button in ["Pose", "Wolf", "Finish the pose for me", "Move one joint at a time"] {
    tab.click(button)
  }

  tab.type("Turn", "40")
  start_dream(tab, :dream_dragon)
  for _ in 0..2 {
    expect read_hint(tab) == offering("this friend")
    tab.click("Pose this friend")
    tab.click("Finish the pose for me")
    expect not tab.has_text(css(".verdict"), "Dream Dragon")
    expect tab.is_visible("Bring back my pose")
    introduce_draft(tab)
  }

  expect read_hint(tab) == naming("Barnaby", "Pip", "a Dream Dragon")
  tab.click("Choose them in the nursery")
  make_baby(tab)
  tab.click("Take Tansy to the wall")
  lead_through_dream(tab, :dream_dragon)
  expect tab.is_visible("Sweet dreams, Tansy")

  for button in ["Pose", "Bring back my pose"] { tab.click(button) }
  introduce_draft(tab)
  wolf = Pattern.wolf.hands()
  expect saved_family(tab).members[4].hands == Pair { ..wolf, right: wolf.right.moved(:turn, 40) }
}

test "a hint's own friend is posed by dragging fingertips into rings, even after a reload" {
  tab = open_bedroom(walls_done: 7)
  start_dream(tab, :heron)
  expect read_hint(tab) == offering("this friend")
  friend = Friend.donor(:heron, :left)
  expect tab.attribute(css(".hint path"), "d") == bones.path(bones.of_pair(friend.hands()))
  tab.click("Pose this friend")
  tab.reload()
  tab.click("Pose")
  for done, finger in [Finger.thumb, Finger.index, Finger.little] {
    expect tab.is_visible("Drag the green fingertips into their rings: {3 - done} to go.")
    from = on_hands(bones.fingertip(friend.unfinished().left, finger))
    to = on_hands(bones.fingertip(friend.hands().left, finger))
    drag(tab, from, to + point(4.0, 4.0))
  }

  expect not tab.is_visible("Finish the pose for me")
  introduce_draft(tab)
  expect saved_family(tab).members[1].hands == friend.hands()
}

// Halfway across the floor, the zoom is 360.
test "following a hint doesn't disturb the walk" {
  set_time_limit(120s)
  tab = open_bedroom(family: rabbit_with([:spider]), walls_done: 7)
  start_dream(tab, :jackalope)
  press_at(tab, 270.0, 517.0)
  wait(2s)
  _ = read_hint(tab)
  tab.click("Choose them in the nursery")
  make_baby(tab)
  tab.click("Album")
  tab.click(css(".album .tile", showing: "Jackalope"))
  expect tab.texts(css("h2")) == ["How to make Pip the Jackalope"]
  for button in ["Pose", "Finish the pose for me", "Introduce the Crocodile", "Wall"] {
    tab.click(button)
  }

  wait(500ms)
  expect tab.texts(css("h2, h3")) == ["The Jackalope’s dream", "Clover the Rabbit"]
  expect_shadow(tab, standing(Pattern.rabbit.hands(), point(270.0, 433.0), 0.72))
  tab.click(css(".hours button", text: "7"))
  expect tab.texts(css("h2")) == ["Seven o’clock"] and tab.count(css(".hours .done")) == 7
}

// A worker's answer takes 10 ms of a test's time, so this also shows that the page doesn't wait.
test "an open hint follows another tab's family, and never shows an answer that's out of date" {
  set_time_limit(120s)
  tab = open_bedroom(walls_done: 7)
  start_dream(tab, :jackalope)
  expect read_hint(tab) == offering("the classic spider")
  crowd = List.filled(39, Pattern.crocodile) + [Pattern.spider]
  tab.store(:local, "family", json.encode(rabbit_with(crowd)))
  expect tab.texts(css(".hint")) == ["Thinking it over…"]
  expect read_hint(tab) == naming("Clover", "Smudge 2", "a Jackalope")
}

test "the longest list's hint is brought into view when it's opened" {
  tab = open_bedroom(walls_done: 7)
  start_dream(tab, :dream_dragon)
  _ = read_hint(tab)
  [panel, button] = tab.bounding_boxes(css(".panel, .hint button")) else panic("there's no button")
  expect button.y + button.height <= panel.y + panel.height + 1.0
}
