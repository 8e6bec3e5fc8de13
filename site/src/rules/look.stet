// Everything that can be told about an animal by looking at its shadow.
import ./anatomy { Feature, Mark }
import ./bones { Bounds }
import ./hand { Pair }
import ./shadow
import ./species { Species }

// Only `of` can make one, so an animal's species and size always come from its outline. The size is
// in millimeters. `bounds` and `path` are just for drawing.
pub type Look {
  pub readonly species: Species,
  pub readonly marks: List<Mark>,
  pub readonly width: u16,
  pub readonly height: u16,
  pub readonly bounds: Bounds,
  pub readonly path: Text,
}

pub fn of(pair: Pair) -> Look {
  claim identical(result.marks, anatomy.examine(shadow.outline(pair)))
  claim result.species == species.with_features(anatomy.features(result.marks))
  claim every feature: Feature {
    result.species.features.has(feature) == result.marks.any(mark => mark.feature == feature)
  }

  claim result.width == anatomy.measure(shadow.outline(pair), :across)
  claim result.height == anatomy.measure(shadow.outline(pair), :down)

  // The picture is of the same two hands that were judged.
  claim result.path == bones.path(bones.of_pair(pair))
  claim identical(result.bounds, bones.bounds(bones.of_pair(pair)))

  outline = shadow.outline(pair)
  marks = anatomy.examine(outline)
  solids = bones.of_pair(pair)
  Look {
    species: species.with_features(anatomy.features(marks)),
    marks,
    width: anatomy.measure(outline, :across),
    height: anatomy.measure(outline, :down),
    bounds: bones.bounds(solids),
    path: bones.path(solids),
  }
}

// However they're posed and wherever they're held, two pairs of hands with one outline make one
// species.
pub proof fn is_judged_by_outline_alone(first: Pair, second: Pair) {
  claim if of(first) returns one {
    if of(second) returns other {
      if shadow.outline(first).has_shape_of(shadow.outline(second)) { one.species == other.species }
    }
  }
}
