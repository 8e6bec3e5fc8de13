// Everything that can be told about an animal by looking at its shadow.
import ./anatomy { Mark }
import ./bones { Bounds }
import ./hand { Pair }
import ./shadow
import ./species { Species }

// Only `of` can make one, so an animal's species always comes from its outline.
pub type Look {
  pub readonly species: Species,
  pub readonly marks: List<Mark>,
  pub readonly bounds: Bounds,
  pub readonly path: Text,
}

pub fn of(pair: Pair) -> Look {
  marks = anatomy.examine(shadow.outline(pair))
  solids = bones.of_pair(pair)
  Look {
    species: species.with_features(anatomy.features(marks)),
    marks,
    bounds: bones.bounds(solids),
    path: bones.path(solids),
  }
}
