import test_tabs { BrowserTab, css, wait }
import ../helpers { canvas, color_at, open_bedroom, parents, rabbit_with }
import ../rules/family { Family }
import ../rules/friends { Friend }
import ../rules/hand { Pair }
import ../rules/hints
import ../rules/names { name_for }
import ../rules/patterns { Pattern, posed }
import ../rules/species { Species }

const widths = [(Layout.wide, 960.0), (Layout.narrow, 640.0)]

// The family once a dream's hint has been followed from Clover alone, with its baby last.
fn after_hint(dream: Species) -> Family {
  var family = rabbit_with([])
  loop {
    name = name_for(family.members.size)
    match hints.for_dream(family.members, dream) {
      :friend(friend) => _ = family.introduce(name, friend.hands())
      :parents(left, right) => _ = family.breed(name, left, right, none)
      :baby(_) => return family
    }
  }
}

// A label is painted 52 units wide and 25 tall.
fn expect_whole_and_apart(labels: [Label], width: F64) {
  for i, label in labels {
    expect 26.0 <= label.at.x <= width - 26.0 and 12.0 <= label.at.y <= 607.0
    covered = labels[..i].filter(other => {
      (other.at.x - label.at.x).abs() <= 52.0 and (other.at.y - label.at.y).abs() <= 25.0
    })

    expect covered.map(other => "{label.text} over {other.text}") == []
  }
}

fn donors_baby(species: Species) -> Pair {
  (left, right) = (Friend.donor(species, :left).hands(), Friend.donor(species, :right).hands())
  Pair { left: left.left, right: right.right }
}

// Each label's word and its middle, to the nearest unit.
fn middles(pair: Pair, layout: Layout) -> List<Text> {
  of(look.of(pair), layout).map(it => "{it.text} {it.at.x.to_fixed(0)} {it.at.y.to_fixed(0)}")
}

test "labels have these places, in the wide picture and the narrow one" {
  expect middles(Pattern.rabbit.hands(), :wide) == ["ears 687 84", "eye 829 184"]
  expect middles(donors_baby(:cockatrice), :wide)
    == ["eye 867 274", "jaws 871 235", "legs 757 468", "wing 709 134"]
  expect middles(donors_baby(:dream_dragon), :narrow)
    == ["ears 498 64", "eye 597 101", "jaws 608 159", "legs 575 222", "wing 596 45"]
}

test "the labels of the baby of each dream's two donors are whole and apart, at both sizes" {
  for species in Species.all {
    baby = look.of(donors_baby(species))
    for (layout, width) in widths {
      expect_whole_and_apart(of(baby, layout), width)
      expect_clear_lines(of(baby, layout))
    }
  }
}

// Goes along each line from its dot. The dot is in the open, and the only label that the line meets
// is its own.
fn expect_clear_lines(labels: [Label]) {
  for label in labels {
    for step in 0..=50 {
      spot = label.target + (label.at - label.target) * (F64(step) / 50.0)
      over =
        labels.filter(it => (it.at.x - spot.x).abs() < 27.0 and (it.at.y - spot.y).abs() < 14.0)
      expect over.all(other => step > 0 and other.text == label.text)
    }
  }
}

test "for any pose, the labels are whole and apart, and each line can be followed" (pair: Pair) {
  set_time_limit(120s)
  seen = look.of(pair)
  for (layout, width) in widths {
    expect_whole_and_apart(of(seen, layout), width)
    expect_clear_lines(of(seen, layout))
  }
}

test "five labels that all want one spot find room, even in a corner" {
  for (layout, width) in widths {
    for at in [point(width - 32.0, top(layout)), point(width - 32.0, 550.0), point(500.0, 200.0)] {
      expect spread(List.filled(5, Label { text: "eye", target: at, at }), layout).size == 5
    }
  }
}

// Looks for each label's own color around its word. A test measures any stage as 960 wide.
fn expect_painted(tab: BrowserTab, labels: [Label], width: F64) {
  wait(500ms)
  for label in labels {
    for edge in [point(-23.0, 0.0), point(23.0, 0.0), point(-12.0, -10.0), point(12.0, -10.0)] {
      at = (label.at + edge) * (960.0 / width)
      expect color_at(tab, at.x, at.y) == (185, 60, 52)
    }
  }
}

test "a hint's baby has whole labels, under the light and in Pose" with test_tabs {
  set_time_limit(120s)
  (dream, window, layout, width) = each(
    (Species.cockatrice, 1280, Layout.wide, 960.0),
    (Species.dream_dragon, 390, Layout.narrow, 640.0),
  )

  family = after_hint(dream)
  labels = of(look.of(family.members[3].hands), layout)
  expect labels.size == dream.features.size
  expect_whole_and_apart(labels, width)

  tab = open_bedroom(family: family, walls_done: 7)
  tab.resize(window, 800)
  for screen in [css(".light-switch"), "Pose"] {
    for button in [screen, "Tansy the {dream.title}"] { tab.click(button) }
    expect_painted(tab, labels, width)
  }
}

// The picture is smallest, and so the button largest on it, just before the panel goes under it.
test "the goodbye's button doesn't cover the label of a tall ear" with test_tabs {
  tall = Pair {
    left: posed(-74, 15, -17, false, [(25, 0), (-35, 0), (5, 0), (-11, 0), (-6, 0)]),
    right: posed(135, 15, 9, false, [(20, 0), (16, 0), (13, 0), (-28, 0), (-7, 0)]),
  }

  var family = rabbit_with([])
  _ = family.introduce("Tuppence 12", tall)
  tab = open_bedroom(family: family)
  tab.resize(929, 800)
  for button in ["Turn on the light", css(".shelf button", showing: "Tuppence")] {
    tab.click(button)
  }

  labels = of(look.of(tall), :wide)
  expect_painted(tab, labels, 960.0)
  [picture, button] = tab.bounding_boxes(css("{canvas}, .goodbye")) else panic("one is missing")
  for label in labels {
    expect picture.y + (label.at.y - 12.0) * picture.width / 960.0 >= button.y + button.height
  }
}
