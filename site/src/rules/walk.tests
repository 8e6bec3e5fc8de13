import ./bones
import ./dreams
import ./hand { Finger, Hand }
import ./patterns { Pattern }

// At a zoom of 250, this animal is 150 tall and 100 wide.
const block = Body { features: [:ears], width: 200, height: 300, is_baby: false }

fn walk_past(obstacles: List<Obstacle>, crumbs: List<Crumb> = []) -> Walk {
  Walk(Wall { ..walls.all[0], obstacles, crumbs, bed_x: 1000 }, block)
}

fn Walk.lead(edit self, x: Int, zoom: Zoom) -> Trouble? {
  @follow(Lamp { x, zoom }, 3000)
  @trouble(Lamp { x, zoom })
}

test "a doorway stops an animal that's the least bit too tall, from either side" {
  var walk = walk_past([Obstacle { x: 500, barrier: :doorway(150) }])
  expect walk.lead(800, 251) == :too_tall_for_doorway and walk.x == 380
  expect walk.lead(800, 250) is none and walk.x == 800
  expect walk.lead(200, 251) == :too_tall_for_doorway and walk.x == 620
}

test "an animal can't be made to outgrow the doorway that it's in" {
  var walk = walk_past([Obstacle { x: 500, barrier: :doorway(150) }])
  _ = walk.lead(500, 200)
  expect walk.lead(500, 600) == :held_by_doorway and walk.zoom == 250
  _ = walk.lead(700, 600)
  expect walk.lead(700, 600) is none and walk.zoom == 600
}

test "each hazard gives way to its own feature, and to no other" {
  pairs: [(Hazard, Feature)] = [
    (:cat, :ears), (:dark, :eye), (:ribbon, :jaws), (:milk, :legs), (:tower, :wing),
  ]
  for (hazard, key) in pairs {
    wall = walk_past([Obstacle { x: 500, barrier: :hazard(hazard) }]).wall
    var able = Walk(wall, Body { ..block, features: [key] })
    var unable = Walk(wall, Body { ..block, features: Feature.all.filter(it => it != key) })
    expect able.lead(900, 250) is none and able.x == 900
    expect unable.lead(900, 250) == :stopped_by(hazard)
  }
}

test "a crumb is eaten only by an animal that's beside it and the right size" {
  var walk = walk_past([], crumbs: [Crumb { x: 500, height: 102 }])
  expect walk.lead(454, 250) is none and walk.crumbs_left.size == 1
  expect walk.lead(500, 198) == :crumb_too_high
  expect walk.lead(500, 486) == :crumb_too_low
  expect walk.lead(500, 200) is none and walk.crumbs_left.is_empty()
}

test "a crumb that no size would suit is said to be out of reach" {
  for height in [10, 400] {
    var walk = walk_past([], crumbs: [Crumb { x: 500, height }])
    expect walk.lead(500, 250) == :crumb_out_of_reach
  }
}

test "a walk is over once the animal is fed, and in a bed that suits it" {
  var hungry = walk_past([], crumbs: [Crumb { x: 500, height: 300 }])
  expect hungry.lead(2000, 250) == :still_hungry and hungry.x == 1000 and not hungry.is_over()

  nursery = Wall { ..walk_past([]).wall, bed: :cradle }
  var grown = Walk(nursery, block), baby = Walk(nursery, Body { ..block, is_baby: true })
  expect grown.lead(1000, 250) == :not_a_baby and not grown.is_over()
  expect baby.lead(1000, 250) is none and baby.is_over()
}

test "the lamp draws back from a sleeper until it fits its bed, and no further" {
  for (width, height, snug) in [(200, 300, 166), (350, 150, 200), (413, 413, 121), (90, 80, 600)] {
    var walk = Walk(walk_past([]).wall, Body { ..block, width: u16(width), height: u16(height) })
    _ = walk.lead(900, 600)
    walk.settle(1000)
    expect walk.zoom == 600
    _ = walk.lead(1000, 600)
    walk.settle(30)
    expect walk.zoom == max(570, snug)
    walk.settle(1000)
    expect walk.zoom == snug and walk.is_over()
  }
}

// Goes to each crumb as small as possible, and grows there until it's eaten.
fn can_finish(wall: Wall, body: Body) -> Bool {
  var walk = Walk(wall, body)
  for crumb in wall.crumbs {
    _ = walk.lead(crumb.x, 120)
    for zoom in 120..=600 by 20 { walk.follow(Lamp { x: crumb.x, zoom }, 0) }
  }

  _ = walk.lead(wall.bed_x, 120)
  walk.is_over()
}

test "every wall can be finished by the animal that its hint describes" {
  answers: [(Pattern, Pattern)] = [
    (:rabbit, :rabbit),
    (:rabbit, :rabbit),
    (:rabbit, :crocodile),
    (:rabbit, :spider),
    (:rabbit, :dove),
    (:goose, :spider),
    (:spider, :dove),
  ]

  for i, wall in walls.all {
    (left, right) = answers[i]
    hands = Pair { left: left.hands().left, right: right.hands().right }
    expect can_finish(wall, body_of(look.of(hands), left != right))
  }
}

// These heights go well past those of the shortest and tallest animals that two hands can make.
test "an animal of any height can finish a wall just if it's said to be equipped for it" {
  set_time_limit(120s)
  wall = walls.all[each(0..7)]
  misled = List.filled_by(560, height => u16(height)).filter(height => {
    body = Body { features: Feature.all, width: 400, height, is_baby: true }
    Walk(wall, body).is_equipped() != can_finish(wall, body)
  })

  expect misled == []
}

test "only a baby of a dream's own species can finish it, and only with 150 to 413 mm of height" {
  set_time_limit(120s)
  for dreamer in Species.all {
    dream = dreams.of(dreamer)
    expect least_height(dream) == 150
    for height in [u16(100), 149, 150, 151, 290, 413] {
      body = Body { features: dreamer.features, width: 400, height, is_baby: true }
      expect can_finish(dream, body) == (height >= 150)
      expect Walk(dream, body).is_equipped() == (height >= 150)
    }

    for kind in Species.all {
      for is_baby in [false, true] {
        body = Body { ..block, features: kind.features, is_baby }
        is_welcome = is_baby and kind == dreamer
        expect can_finish(dream, body) == is_welcome
        expect Walk(dream, body).is_equipped() == is_welcome
      }
    }
  }
}

// A wall's list gives no greatest height. No part of a hand is further out than the tip of a
// straight finger at full reach, and an animal is judged at most 5.5 mm taller than it's drawn.
test "no animal that two hands can make is too tall for a wall" {
  var furthest = 0.0
  for shift in [-20, 20] {
    stretched = Hand { ..Pattern.dove.hands().left, reach: 15, shift }
    for finger in Finger.all {
      for knuckle in -35..=90 {
        hand = stretched.moved(:knuckle(finger), knuckle).moved(:curl(finger), 0)
        tip = bones.finger_bones(hand, finger)[2]
        furthest = max(furthest, tip.to.length() + tip.to_radius)
      }
    }
  }

  tallest = u16((2.0 * furthest + 5.5).ceil().to_int_clamped())
  expect tallest == 413
  for wall in walls.all + dreams.all {
    for height in least_height(wall)..=tallest { expect takes_height(wall, height) }
  }
}

test "each wall has a hazard that the one before it lacks" {
  for i in 1..walls.all.size {
    (before, now) = (walls.all[i - 1].hazards(), walls.all[i].hazards())
    expect now.any(hazard => not before.has(hazard))
  }
}

test "from nine o'clock, only a baby can finish a wall" {
  expect walls.all.size == 7
  for i, wall in walls.all {
    expect wall.setting is :bedroom(clock, _) and clock == [7, 8, 9, 10, 11, 12, 5][i]
    expect Walk(wall, block).suits_bed() == (i < 2)
    expect Walk(wall, Body { ..block, is_baby: true }).suits_bed()
  }
}
