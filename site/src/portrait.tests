import test_tabs { BrowserTab, css, wait }
import ./helpers { make_baby, open_bedroom, open_nursery, rabbit_with, saved_family }
import ./rules/family { Family, Nudge }
import ./rules/hand { Finger, Pair }
import ./rules/patterns { Pattern }
import ./rules/recipe

with test_tabs

// No two of these look alike. Tansy and Soot are one species, and differ only by a nudge.
fn family_of_five() -> Family {
  var family = rabbit_with([:crocodile, :spider])
  _ = family.breed("Tansy", 0, 1, none)
  _ = family.breed("Soot", 0, 1, Nudge { side: :right, joint: :turn, amount: 5 })
  family
}

// The picture's frame has to hold the whole of what's drawn in it, with no more than this to spare.
fn frames(tab: BrowserTab, svg: Str, solids: [bones.Bone], margin: F64) -> Bool {
  box = bones.bounds(solids)
  wanted = [
    box.left - margin,
    box.top - margin,
    box.width() + 2.0 * margin,
    box.height() + 2.0 * margin,
  ]
  found = (tab.attribute(css(svg), "viewBox") else return false).words()
    .list()
    .filter_map(it => it.to_float())
  found.size == 4 and [0, 1, 2, 3].all(i => found[i].is_near(wanted[i], 0.01))
}

fn has_portrait(tab: BrowserTab, place: Str, pair: Pair) -> Bool {
  solids = bones.of_pair(pair)
  tab.attribute(css("{place} .portrait path"), "d") == bones.path(solids)
    and frames(tab, "{place} .portrait", solids, 0.0)
}

fn has_hand(tab: BrowserTab, place: Str, hand: Hand, tone: Str) -> Bool {
  parts = [bones.palm_bones(hand)] + Finger.all.map(finger => bones.finger_bones(hand, finger))
  drawn = List.filled_by(tab.count(css("{place} .hand path")), i => {
    tab.attribute(css("{place} .hand path:nth-child({i + 1})"), "d") else ""
  })

  drawn.sorted() == parts.map(part => bones.path(part)).sorted()
    and tab.attribute(css("{place} .hand"), "fill") == tone
    and frames(tab, "{place} .hand", bones.of_hand(hand), 3.0)
}

const fair = "#f6c6a2"
const brown = "#b97f57"

test "each portrait on the shelf and on the nameplate is of that animal's own hands" {
  family = family_of_five()
  tab = open_bedroom(family: family)
  for chosen in [2, 4] {
    tab.click(css(".shelf button", showing: family.members[chosen].name))
    expect has_portrait(tab, ".nameplate", family.members[chosen].hands)
    for member in family.members {
      expect has_portrait(tab, ".shelf [aria-label^='{member.name} ']", member.hands)
    }
  }
}

test "each portrait in the album is of the first animal of that species" {
  family = family_of_five()
  tab = open_bedroom(family: family)
  tab.click("Soot the Snaphare")
  tab.click("Album")
  expect tab.count(css(".album svg.portrait")) == 4
  for (page, title, id) in [
    (4, "Crocodile", 1), (5, "Spider", 2), (7, "Rabbit", 0), (17, "Snaphare", 3),
  ] {
    expect tab.texts(css(".album li:nth-child({page}) span")) == [title]
    expect has_portrait(tab, ".album li:nth-child({page})", family.members[id].hands)
  }
}

test "each pose to copy has its own portrait" {
  tab = open_bedroom()
  tab.click("Pose")
  for i, pattern in Pattern.all {
    button = ".patterns button:nth-child({i + 1})"
    expect tab.texts(css(button)).map(it => it.lower_ascii()) == [pattern.name]
    expect has_portrait(tab, button, pattern.hands())
  }
}

test "the nursery's panel shows the hand that each parent gives, and then the baby" {
  tab = open_nursery(family_of_five())
  tab.type("Left hand from", "2")
  (left, right) = (".parent:nth-child(1 of .parent)", ".parent:nth-child(2 of .parent)")
  expect has_hand(tab, left, Pattern.spider.hands().left, fair)
  expect has_hand(tab, right, Pattern.crocodile.hands().right, brown)

  make_baby(tab)
  tab.click("Wall")
  tab.click("Clover the Rabbit")
  tab.click("Nursery")
  baby = saved_family(tab).members[5].hands
  expect has_portrait(tab, ".nameplate", baby)
  expect tab.texts(css(".nameplate li")) == look.of(baby).species.features.map(it => copy it.name)
}

test "each half of a recipe shows and describes that hand of the chosen animal" {
  family = family_of_five()
  tab = open_bedroom(family: family)
  tab.click("Turn on the light")
  for member in [family.members[2], family.members[4]] {
    tab.click(css(".shelf button", showing: member.name))
    for (side, hand, tone) in [
      ("left", member.hands.left, fair),
      ("right", member.hands.right, brown),
    ] {
      expect has_hand(tab, ".recipe.{side}", hand, tone)
      expect tab.texts(css(".recipe.{side} li")) == recipe.steps(hand)
    }
  }
}
