import test_tabs { BrowserTab, css, wait }
import ./helpers {
  is_shadow, make_baby, open_bedroom, open_nursery, parents, rabbit_with, saved_family,
}
import ./rules/family { Change, Family }
import ./rules/hand { Side, all_joints }
import ./rules/look
import ./rules/recipe

with test_tabs

fn three_grown_ups() -> Family { rabbit_with([:crocodile, :spider]) }

test "the rabbit is sent to find a friend, and then meets that friend in the nursery" {
  tab = open_bedroom()
  tab.click("Nursery")
  expect not tab.is_visible("Make a baby")
  tab.click("Pose a friend")
  tab.click("Finish the pose for me")
  tab.click("Introduce the Crocodile")
  expect parents(tab) == ("0", "1") and tab.is_visible("Make a baby")
}

test "each baby has the hands that were chosen, and the page tells of any difference" {
  set_time_limit(120s)
  tab = open_nursery(three_grown_ups())
  tab.type("Left hand from", "2")
  var changed = 0
  for _ in 0..9 {
    make_baby(tab)
    members = saved_family(tab).members
    baby = members[members.size - 1]
    var differences = List<Text>()
    for (side, parent) in [(Side.left, members[2]), (Side.right, members[1])] {
      for joint in all_joints() {
        (from, to) = (parent.hands.hand(side).at(joint), baby.hands.hand(side).at(joint))
        if from != to {
          differences.push(recipe.describe(Change { side, joint, from, to }))
        }
      }
    }

    changed += differences.size
    news = if differences.is_empty() { "Nothing changed at birth." } else { differences.join(" ") }
    expect tab.texts(css(".record")) == ["Left hand from Pip, and right hand from Barnaby. {news}"]
  }

  expect 0 < changed < 9
}

// A fair page would leave one hand alone for 40 births less than once in five million runs.
test "either of a baby's hands may be the one that changes" {
  set_time_limit(120s)
  tab = open_nursery(three_grown_ups())
  var nudged = Set<Side>(), births = 0
  while nudged.size < 2 and births < 40 {
    make_baby(tab)
    births += 1
    if saved_family(tab).members.last()?.birth?.change is some(change) { nudged.add(change.side) }
  }

  expect nudged.size == 2
}

test "only the first of a species is called new" {
  tab = open_nursery(three_grown_ups())
  make_baby(tab)
  expect tab.has_text(css(".caption"), "It’s a Snaphare, a new species!")
  make_baby(tab)
  expect tab.texts(css(".caption")) == ["It’s a Snaphare!"]
  tab.click("Take Soot to the wall")
  expect tab.texts(css(".nameplate :is(h3, li)")) == ["Soot the Snaphare", "ears", "eye", "jaws"]
}

test "one animal can't be made both parents" {
  tab = open_nursery(three_grown_ups())
  tab.type("Left hand from", "1")
  expect parents(tab) == ("1", "0")
  tab.click("Swap")
  expect parents(tab) == ("0", "1")
  tab.click(css(".shelf button", showing: "Pip"))
  expect parents(tab) == ("0", "2")
  tab.click(css(".shelf button", showing: "Pip"))
  expect parents(tab) == ("2", "0")
}

test "stepping through a parent's list past the other parent swaps them" {
  tab = open_nursery(rabbit_with([:spider, :crocodile]))
  expect parents(tab) == ("0", "1")
  for pair in [("1", "0"), ("2", "0")] {
    tab.press_in("Left hand from", "down")
    expect parents(tab) == pair
  }
}

test "a double click makes one baby, which is kept even if the page is reloaded at once" {
  tab = open_nursery(three_grown_ups())
  tab.double_click("Make a baby")
  tab.reload()
  expect tab.count(css(".shelf button")) == 4
}

test "two tabs add to one family" {
  set_time_limit(120s)
  first = open_nursery(three_grown_ups())
  second = open_nursery(three_grown_ups())
  first.click("Make a baby")
  second.click("Swap")
  make_baby(second)
  expect saved_family(first).members.map(member => member.birth?.left_from)
    == [none, none, none, 0, 1]
  expect first.is_visible("Take Tansy to the wall") and second.is_visible("Take Soot to the wall")
}

test "the nursery says what the wall needs, and keeps the baby a surprise until it has arrived" {
  tab = open_bedroom(family: rabbit_with([:spider]), walls_done: 3)
  tab.click("Nursery")
  expect tab.texts(css(".wanted li")) == ["ears", "eye", "legs"]
  expect tab.texts(css(".wanted .height")) == ["at least 216 mm tall"]
  tab.click("Make a baby")
  expect tab.count(css(".shelf button")) == 2
  wait(2s)
  expect tab.count(css(".shelf button")) == 3
}

test "the nursery gives the height for a wall that wants no feature" {
  tab = open_bedroom()
  tab.click("Nursery")
  expect tab.texts(css(".wanted")) == ["Wanted for seven o’clock at least 221 mm tall"]
}

test "a newborn's nameplate has its own height, and the walker's has the walker's" {
  tab = open_nursery(three_grown_ups())
  tab.type("Left hand from", "2")
  make_baby(tab)
  height = look.of(saved_family(tab).members[3].hands).height
  expect height != 290 and tab.texts(css(".nameplate .height")) == ["{height} mm tall"]
  tab.click("Wall")
  expect tab.texts(css(".nameplate .height")) == ["290 mm tall"]
}

test "the light shows the baby in the cradle, whoever was walking" {
  tab = open_nursery(three_grown_ups())
  make_baby(tab)
  tab.click("Wall")
  tab.click("Clover the Rabbit")
  tab.click("Nursery")
  tab.click("Turn on the light")
  expect tab.texts(css("h2")) == ["How to make Tansy the Snaphare"]
}

// At this height, the picture cuts through the rabbit's head and passes over the crocodile.
test "the parent that gives the left hand stands on the left" {
  tab = open_nursery(three_grown_ups())
  wait(500ms)
  expect is_shadow(tab, 183.0, 305.0) and not is_shadow(tab, 777.0, 305.0)
  tab.click("Swap")
  wait(500ms)
  expect is_shadow(tab, 777.0, 305.0) and not is_shadow(tab, 183.0, 305.0)
}
