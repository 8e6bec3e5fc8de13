import test_tabs { BrowserTab, wait }
import ./helpers {
  Figure, color_at, expect_figure, expect_shadow, is_ink, is_red, make_baby, open_bedroom,
  rabbit_with, reaches, saved_family, standing,
}
import ./rules/bones { Bone }
import ./rules/hand { Pair }
import ./rules/patterns { Pattern }
import ./rules/point { Point, heading }

with test_tabs

const cradle = point(465.0, 409.0)
const baby_scale = 960.0 / 1700.0

// The spider gives the left hand and the goose the right, so that nobody here is like the rabbit.
fn pair_spider_with_goose(tab: BrowserTab) {
  tab.click("Nursery")
  tab.type("Left hand from", "2")
  wait(500ms)
}

fn newest(tab: BrowserTab) -> Pair { saved_family(tab).members[3].hands }

// Spots all around some bones, in the middle of where their red outline would be.
fn rim(solids: [Bone]) -> List<Point> {
  solids
    .flat_map(
      bone => List.filled_by(18, i => bone.to + heading(F64(i) * 20.0) * (bone.to_radius + 1.75))
    )
    .filter(spot => not reaches(solids, spot, 1.7))
}

fn red_count(tab: BrowserTab, figure: Figure, spots: [Point]) -> Int {
  spots.map(spot => figure.place(spot)).count(at => is_red(color_at(tab, at.x, at.y)))
}

test "each parent is the shadow of its own hands, and just the one that it gives is outlined" {
  set_time_limit(120s)
  tab = open_bedroom(family: rabbit_with([:goose, :spider]))
  pair_spider_with_goose(tab)
  for (pattern, side, x) in [
    (Pattern.spider, Side.left, 172.8),
    (Pattern.goose, Side.right, 787.2),
  ] {
    figure = standing(pattern.hands(), point(x, 432.0), 960.0 / 1300.0, faces_left: side == :right)
    expect_figure(tab, figure, color => is_ink(color) or is_red(color), _ => false)

    pair = pattern.hands()
    (given, kept) = (bones.of_hand(pair.hand(side)), bones.of_hand(pair.hand(side.other())))
    (outlined, plain) = (rim(given), rim(kept).filter(spot => not reaches(given, spot, 6.0)))
    expect outlined.size >= 20 and red_count(tab, figure, outlined) == outlined.size
    expect plain.size >= 20 and red_count(tab, figure, plain) == 0
  }
}

test "the baby in the cradle is the shadow of its own hands, whoever is chosen" {
  set_time_limit(120s)
  tab = open_bedroom(family: rabbit_with([:goose, :spider]))
  pair_spider_with_goose(tab)
  make_baby(tab)
  tab.click("Wall")
  tab.click("Clover the Rabbit")
  tab.click("Nursery")
  wait(500ms)
  expect_shadow(tab, standing(newest(tab), cradle, baby_scale))
}

test "the two hands that fly to the cradle are the baby's" {
  set_time_limit(120s)
  tab = open_bedroom(family: rabbit_with([:goose, :spider]))
  tab.set_reduced_motion(false)
  tab.set_frame_rate(7)
  tab.reload()
  pair_spider_with_goose(tab)
  tab.click("Make a baby")

  // The eleventh frame comes 30 ms before they land, and they're still outlined.
  wait(1580ms)
  figure = standing(newest(tab), cradle, baby_scale)
  expect_figure(tab, figure, color => is_ink(color) or is_red(color), _ => false)
  expect red_count(tab, figure, rim(figure.solids)) >= 20
}
