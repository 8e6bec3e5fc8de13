// Everything that can be told about an animal by looking at its shadow.
import ./anatomy { Feature, Mark }
import ./bones { Bounds }
import ./hand { Pair }
import ./shadow
import ./species { Species }

// Only `of` can make one, so an animal's species always comes from its outline.
pub type Look {
  pub readonly species: Species,
  pub readonly marks: List<Mark>,
  pub readonly bounds: Bounds,
  pub readonly path: Text,
}

pub fn of(pair: Pair) -> Look {
  claim identical(result.marks, anatomy.examine(shadow.outline(pair)))
  claim every feature: Feature {
    result.species.features.has(feature) == result.marks.any(mark => mark.feature == feature)
  }

  marks = anatomy.examine(shadow.outline(pair))
  solids = bones.of_pair(pair)
  Look {
    species: species.with_features(anatomy.features(marks)),
    marks,
    bounds: bones.bounds(solids),
    path: bones.path(solids),
  }
}

// However differently they're posed, two pairs of hands with one outline make one species.
pub proof fn is_judged_by_outline_alone(first: Pair, second: Pair) {
  claim if of(first) returns one {
    if of(second) returns other {
      if identical(shadow.outline(first), shadow.outline(second)) { one.species == other.species }
    }
  }
}
