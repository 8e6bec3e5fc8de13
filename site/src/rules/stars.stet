// The dreams that have been finished tonight, and who finished each one first.
import json { Json }
import ./species { Species }
import ./walk { Walk }

// A star keeps its dreamer's name, which still reads rightly if the family has been damaged.
pub type Stars { dreamers: Map<Species, Text> = Map() }
  // No star is lost, and the first to finish keeps the credit.
  claim every method {
    every species, name in old @dreamers { @dreamers.get(species) == name }
  }

pub Stars is Json

pub fn Stars.new() -> Stars {
  claim result.count() == 0 and every species: Species { result.dreamer(species) is none }

  Stars {}
}

pub fn Stars.dreamer(self, species: Species) -> Text? { @dreamers.get(species) }
pub fn Stars.count(self) -> Int { @dreamers.size }
pub fn Stars.are_all_lit(self) -> Bool { @count() == Species.all.size }
pub fn Stars.tally(self) -> Text { "{@count()} of {Species.all.size} dreams" }

// Gives a finished dream its star, and returns whether that's a new one.
pub fn Stars.award(edit self, trip: Walk, name: Str) -> Bool {
  claim every species: Species {
    is_earned = trip.is_over() and trip.wall.dreamer() == species and old @dreamer(species) is none
    if is_earned { @dreamer(species) == name } else { @dreamer(species) == old @dreamer(species) }
  }

  claim @count() == old @count() + (if result { 1 } else { 0 })

  // Nobody but a well-fed baby of that very species ever lights a page's star.
  claim every species: Species {
    if old @dreamer(species) is none and @dreamer(species) is not none {
      trip.body.is_baby and trip.body.features == species.features and trip.crumbs_left.is_empty()
    }
  }

  dreamed = trip.wall.dreamer() else return false
  if not trip.is_over() or @dreamers.has(dreamed) { return false }
  @dreamers[dreamed] = name
  true
}
