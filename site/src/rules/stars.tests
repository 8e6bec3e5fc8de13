import ./dreams
import ./finishing { the_equipped_can_finish }
import ./walk { Body }
import ./walls { Wall }

fn baby_on(wall: Wall, kind: Species) -> Walk {
  Walk(wall, Body { features: kind.features, width: 200, height: 300, is_baby: true })
}

fn finished(wall: Wall, kind: Species) -> Walk {
  var trip = baby_on(wall, kind)
  the_equipped_can_finish(edit trip)
  trip
}

test "only a finished dream earns a star, and the first to finish keeps it" {
  var stars = Stars()
  night = finished(walls.all[0], :rabbit)
  expect night.is_over() and not stars.award(night, "Clover")
  expect not stars.award(baby_on(dreams.of(:bat), :bat), "Soot") and stars.count() == 0
  expect stars.award(finished(dreams.of(:bat), :bat), "Pip")
  expect not stars.award(finished(dreams.of(:bat), :bat), "Tansy")
  expect stars.dreamer(:bat) == "Pip" and stars.dreamer(:moth) is none and stars.count() == 1
}

test "the stars are all lit once every dream is finished, and read back as they were saved" {
  var stars = Stars()
  for kind in Species.all {
    expect not stars.are_all_lit() and stars.award(finished(dreams.of(kind), kind), kind.title)
  }

  expect stars.are_all_lit() and json.decode<Stars>(json.encode(stars)) == stars
}
