test "a dream has a hazard for each of its species' features, a doorway, crumbs and a cradle" {
  for species in Species.all {
    dream = of(species)
    expect dream.dreamer() == species and dream.bed == :cradle
    expect dream.hazards().sorted_by(hazard => Int(hazard)).map(hazard => hazard.needs)
      == species.features
    expect dream.obstacles.any(obstacle => obstacle.barrier is :doorway(_))
    expect dream.crumbs.size >= 3

    // It fills the picture, which is 960 wide.
    expect dream.length() >= 960
  }
}

test "no two dreams have their obstacles in the same places, or their crumbs" {
  expect Set.of(all.map(dream => dream.obstacles.map(obstacle => Int(obstacle.x)))).size == 32
  expect Set.of(all.map(dream => dream.crumbs)).size == 32
}

test "the Jackalope's dream is always laid out like this" {
  dream = of(:jackalope)
  expect dream.title == "The Jackalope’s dream"
  expect dream.obstacles.map(obstacle => (Int(obstacle.x), obstacle.barrier))
    == [(608, :hazard(:cat)), (1144, :hazard(:dark)), (1707, :hazard(:milk)), (2248, :doorway(122))]
  expect dream.crumbs.map(crumb => (crumb.x, crumb.height))
    == [(373, 51), (849, 47), (1438, 153), (2013, 128), (2503, 141)]
}
