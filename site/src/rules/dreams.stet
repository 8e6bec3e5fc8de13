// A wall for each species, which only a baby of that species can finish.
import random
import ./species { Species }
import ./walls { Barrier, Crumb, Hazard, Obstacle, Wall }

// An animal of 150 mm just reaches this at the greatest zoom, and a shorter one doesn't.
const highest_crumb = 153

// Even the tallest animal can shrink enough for these.
const lowest_crumb = 36
const lowest_doorway = 105

// The least room between an obstacle's edge and the crumb beside it.
const least_gap = 140

pub const all: List<Wall> = Species.all.map(laid_out)

pub fn of(species: Species) -> Wall { all[Int(species)] }

// Crumbs and obstacles take turns. The species is the seed, so its dream is the same every time.
fn laid_out(species: Species) -> Wall {
  var chance = random.new(Int(species))
  var barriers = Hazard.all
    .filter(hazard => species.features.has(hazard.needs))
    .map(hazard => Barrier.hazard(hazard))
  for _ in 0..(if barriers.size < 3 { 2 } else { 1 }) {
    barriers.push(:doorway(lowest_doorway + chance.below(26)))
  }

  var heights: List<Int> = [highest_crumb]
  for i in 0..barriers.size {
    heights.push(if i % 2 == 0 { lowest_crumb + chance.below(16) } else { 95 + chance.below(50) })
  }

  chance.shuffle(edit barriers)
  chance.shuffle(edit heights)
  var x = 340 + chance.below(80), obstacles = List<Obstacle>()
  var crumbs: List<Crumb> = [Crumb { x, height: heights[0] }]
  for i, barrier in barriers {
    x += barrier.half_width() + least_gap + chance.below(50)
    obstacles.push(Obstacle { x, barrier })
    x += barrier.half_width() + least_gap + chance.below(50)
    crumbs.push(Crumb { x, height: heights[i + 1] })
  }

  Wall {
    title: "The {species.title}’s dream",
    story: "Up among the clouds, a cradle is waiting for a baby {species.title}.",
    setting: :dream(species),
    obstacles,
    crumbs,
    bed: :cradle,
    bed_x: x + 260,
  }
}
