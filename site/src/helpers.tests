import json
import test_tabs { BrowserTab, css, open_blank_tab, wait }
import ./paint/labels { Label }
import ./rules/bones { Bone }
import ./rules/dreams
import ./rules/family { Family, Id }
import ./rules/hand { Finger, Pair, Side }
import ./rules/look
import ./rules/names { name_for }
import ./rules/patterns { Pattern }
import ./rules/point { Point, point }
import ./rules/species { Species }

pub const canvas = "#stage"

pub fn open_bedroom(family: Family? = none, walls_done: Int = 0) -> BrowserTab {
  tab = open_blank_tab()
  if family is some(saved) { tab.store(:local, "family", json.encode(saved)) }
  tab.store(:local, "walls_done", "{walls_done}")
  visit_bedroom(tab)
  tab
}

// With less motion asked for, nothing sways, so a picture depends only on what the test does.
pub fn visit_bedroom(tab: BrowserTab) {
  tab.resize(1280, 800)
  tab.set_reduced_motion(true)
  tab.set_frame_rate(5)
  tab.visit("/")
  wait(500ms)
}

pub fn saved_family(tab: BrowserTab) -> Family {
  json.decode<Family>(tab.stored(:local, "family") else panic("no family has been saved"))
}

// Tests give places in the picture's units, in which the stage is 960 wide.
pub fn pixels_per_unit(tab: BrowserTab) -> F64 { tab.bounding_box(css(canvas)).width / 960.0 }

pub fn point_at(tab: BrowserTab, x: F64, y: F64) {
  tab.point_at(css(canvas), x * pixels_per_unit(tab), y * pixels_per_unit(tab))
}

pub fn press_at(tab: BrowserTab, x: F64, y: F64) {
  point_at(tab, x, y)
  tab.pointer_down()
  tab.pointer_up()
}

pub fn drag(tab: BrowserTab, from: Point, to: Point) {
  point_at(tab, from.x, from.y)
  tab.pointer_down()
  point_at(tab, to.x, to.y)
  tab.pointer_up()
}

pub fn color_at(tab: BrowserTab, x: F64, y: F64) -> (Int, Int, Int) {
  color = tab.color_at(css(canvas), x * pixels_per_unit(tab), y * pixels_per_unit(tab))
  if color.a < 255 { panic("nothing has been painted there") }
  (color.r, color.g, color.b)
}

pub fn is_ink(color: (Int, Int, Int)) -> Bool { color.0 < 40 and color.1 < 32 and color.2 < 60 }
pub fn is_red(color: (Int, Int, Int)) -> Bool { color.0 > 120 and color.0 > 2 * color.1 }
pub fn is_shadow(tab: BrowserTab, x: F64, y: F64) -> Bool { is_ink(color_at(tab, x, y)) }

// The browser dithers the lamplight's gradient, which moves a color by up to one step.
pub fn is_alike(a: (Int, Int, Int), b: (Int, Int, Int)) -> Bool {
  [a.0 - b.0, a.1 - b.1, a.2 - b.2].all(gap => gap.abs() <= 1)
}

// Where some bones should be painted. This doesn't use the painters' own sums.
pub data Figure { solids: List<Bone>, origin: Point, scale: F64, faces_left: Bool = false }

pub fn Figure.place(self, spot: Point) -> Point {
  @origin + point(if @faces_left { -spot.x } else { spot.x }, spot.y) * @scale
}

// These hands at rest, with the middle of their lowest edge at `feet`.
pub fn standing(pair: Pair, feet: Point, scale: F64, faces_left: Bool = false) -> Figure {
  figure = Figure { solids: bones.of_pair(pair), origin: Point {}, scale, faces_left }
  box = bones.bounds(figure.solids)
  Figure { ..figure, origin: feet - figure.place(point(box.center().x, box.bottom)) }
}

// Whether the bones would cover this spot, if they were thicker by `margin` on every side.
pub fn reaches(solids: [Bone], spot: Point, margin: F64) -> Bool {
  solids.any(bone => {
    Bone {
      ..bone,
      from_radius: bone.from_radius + margin,
      to_radius: bone.to_radius + margin,
    }.covers(spot)
  })
}

// Compares the canvas with a figure, at the end of each bone and on a grid over and around it.
// It skips spots within `blur` units of an edge, and those that something else is painted over.
pub fn expect_figure(
  tab: BrowserTab,
  figure: Figure,
  is_painted: fn((Int, Int, Int)) -> Bool,
  is_covered: fn(Point) -> Bool,
  blur: F64 = 4.0,
) {
  box = bones.bounds(figure.solids)
  var spots = figure.solids.map(bone => bone.to)
  for across in 0..=12 {
    for down in 0..12 {
      share = point(F64(across) * (box.width() + 30.0), F64(down) * (box.height() + 15.0)) / 12.0
      spots.push(point(box.left - 15.0, box.top - 15.0) + share)
    }
  }

  var inside = 0, outside = 0, wrong = List<Point>()
  for spot in spots {
    (at, margin) = (figure.place(spot), blur / figure.scale)
    is_inside = reaches(figure.solids, spot, -margin)
    if is_covered(at) or (not is_inside and reaches(figure.solids, spot, margin)) { continue }
    if is_painted(color_at(tab, at.x, at.y)) != is_inside { wrong.push(at) }
    if is_inside { inside += 1 } else { outside += 1 }
  }

  expect wrong == []
  expect inside >= 40 and outside >= 40
}

pub fn expect_shadow(tab: BrowserTab, figure: Figure) {
  expect_figure(tab, figure, is_ink, _ => false)
}

// Where a spot on the hands should be painted, under the light and in the studio.
pub fn on_hands(spot: Point) -> Point { point(255.0, 300.0) + spot * 1.15 }

pub fn shadow_beside(pair: Pair) -> Figure {
  Figure { solids: bones.of_pair(pair), origin: point(715.0, 300.0), scale: 1.05 }
}

// Checks the picture of two hands beside their shadow, which the light and the studio both show.
pub fn expect_hands_and_shadow(tab: BrowserTab, pair: Pair, front: Side) {
  (shadow, seen) = (shadow_beside(pair), look.of(pair))
  placed = labels.of(seen, :wide)
  dots = seen.marks.map(mark => shadow.place(mark.at))
  expect dots.all(dot => is_red(color_at(tab, dot.x, dot.y)))
  expect_figure(tab, shadow, is_ink, at => {
    dots.any(dot => dot.distance(at) < 6.0) or placed.any(label => is_under(label, at))
  })

  // Each hand has its own tone. A finger's second bone is clear of its nail and the studio's knobs.
  for side in Side.all {
    tone = if side == :left { (246, 198, 162) } else { (185, 127, 87) }
    spots = Finger.all
      .map(finger => bones.finger_bones(pair.hand(side), finger)[1])
      .map(bone => (bone.from + bone.to) / 2.0)
    in_view =
      spots.filter(spot => side == front or not reaches(bones.of_hand(pair.hand(front)), spot, 4.0))
    painted = in_view.map(spot => on_hands(spot)).map(at => (at, color_at(tab, at.x, at.y)))
    expect painted.size >= 3
    expect painted.filter(((_, color)) => color != tone) == []
  }
}

pub fn is_under(label: Label, at: Point) -> Bool {
  line = Bone { from: label.target, to: label.at, from_radius: 3.0, to_radius: 3.0 }
  line.covers(at) or ((at.x - label.at.x).abs() < 28.0 and (at.y - label.at.y).abs() < 15.0)
}

pub fn hold(tab: BrowserTab, key: Str, time: Duration) {
  tab.key_down(key)
  wait(time)
  tab.key_up(key)
}

pub fn crumbs(tab: BrowserTab) -> List<Text> { tab.texts(css(".tasks li:first-child")) }

// Leads the walker to the first crumb of seven o'clock. Halfway across the floor, the zoom is 360.
pub fn eat_first_crumb(tab: BrowserTab) {
  press_at(tab, 390.0, 517.0)
  wait(2s)
}

// Leads the walker from near the start of the first wall to its bed.
pub fn lead_to_first_bed(tab: BrowserTab) {
  press_at(tab, 590.0, 200.0)
  wait(3s)
  for (key, time) in [("up", 1s), ("down", 2s), ("right", 5s)] { hold(tab, key, time) }
}

pub fn finish_seven_oclock(tab: BrowserTab) {
  lead_to_first_bed(tab)
  expect tab.is_visible("On to eight o’clock")
}

// The line for height in the list at seven o'clock.
pub const clovers_height = "At least 221 mm tall (Clover is 290 mm)"

// The rabbit is Clover, and her first two friends are Barnaby and Pip.
pub fn rabbit_with(friends: [Pattern]) -> Family {
  var family = Family(name_for(0), Pattern.rabbit.hands())
  for i, friend in friends { _ = family.introduce(name_for(i + 1), friend.hands()) }

  family
}

// Clover, Barnaby the Spider and Pip the Crocodile.
pub fn open_with_three(walls_done: Int = 0) -> BrowserTab {
  open_bedroom(family: rabbit_with([:spider, :crocodile]), walls_done: walls_done)
}

// The family after these goodbyes.
pub fn without(take family: Family, leaving: [Id]) -> Family {
  for id in leaving { family.say_goodbye(id, family.members[id]) }

  family
}

// Clover, Barnaby the Spider, and their baby Pip, who is a Jackalope.
pub fn family_with_pip() -> Family {
  var family = rabbit_with([:spider])
  _ = family.breed("Pip", 0, 1, none)
  family
}

pub fn start_dream(tab: BrowserTab, species: Species) {
  tab.click("Album")
  tab.click("Dream of the {species.title}")
  wait(500ms)
}

pub fn start_new_night(tab: BrowserTab) {
  tab.click("Album")
  tab.click("Start a new night")
  tab.click("Start again")
}

pub fn introduce(tab: BrowserTab, classic: Str) {
  for button in ["Pose", classic, "Finish the pose for me", "Introduce the {classic}"] {
    tab.click(button)
  }
}

// Introduces the pose that's being made, whatever it is.
pub fn introduce_draft(tab: BrowserTab) { tab.click(css("button", showing: "Introduce")) }

// Pose starts on an unfinished crocodile, which is a Pebble.
pub fn introduce_pebble(tab: BrowserTab) {
  for button in ["Pose", "Introduce the Pebble"] { tab.click(button) }
}

pub fn open_nursery(family: Family) -> BrowserTab {
  tab = open_bedroom(family: family)
  tab.click("Nursery")
  tab
}

// The ids of the two whom the nursery's lists show, left and then right.
pub fn parents(tab: BrowserTab) -> (Text, Text) {
  (tab.value("Left hand from"), tab.value("Right hand from"))
}

// This waits until the baby has arrived.
pub fn make_baby(tab: BrowserTab) {
  tab.click("Make a baby")
  wait(2s)
}

// Each animal's name and species, as in "Clover Rabbit".
pub fn shelf(tab: BrowserTab) -> List<Text> { tab.texts(css(".shelf button")) }

pub fn names_on_shelf(tab: BrowserTab) -> List<Text> { tab.texts(css(".shelf button span")) }

// This leaves the light on, and the question open.
pub fn ask_to_let_go(tab: BrowserTab, name: Str) {
  if tab.is_visible("Turn on the light") { tab.click("Turn on the light") }
  tab.click(css(".shelf button", showing: name))
  tab.click("Let {name} go")
}

pub fn say_goodbye(tab: BrowserTab, name: Str) {
  ask_to_let_go(tab, name)
  tab.click("Say goodbye")
}

// Leads the walker from the start of a dream to its cradle. It goes as small as it can, and grows
// at each crumb. The view keeps it 403 units from the left edge.
pub fn lead_through_dream(tab: BrowserTab, species: Species) {
  dream = dreams.of(species)
  var x = 150
  for stop in dream.crumbs.map(crumb => crumb.x) + [dream.bed_x] {
    while x < stop {
      left = (x - 403).clamp(0, dream.length() - 960)
      next = min(stop, left + 900)
      press_at(tab, F64(next - left), 590.0)
      wait(Duration.from_ms((next - x) * 1000 / 240 + 400))
      x = next
    }

    hold(tab, "up", 1800ms)
  }
}
