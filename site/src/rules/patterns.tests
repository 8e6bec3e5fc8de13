import ./look
import ./species { Species }

fn cross(left: Pattern, right: Pattern) -> Species {
  look.of(Pair { left: left.hands().left, right: right.hands().right }).species
}

test "each pattern is judged to be the animal that it's named for" {
  for pattern in Pattern.all { expect look.of(pattern.hands()).species.name == pattern.name }
}

test "a feature can appear that neither parent has" {
  // The spider's front leg closes a loop against the rabbit's foot.
  expect cross(:spider, :rabbit).features == [:eye, :legs]

  // The dove's two thumbs make a head, but one alone is thin enough to be an ear.
  expect cross(:spider, :dove).features == [:ears, :legs, :wing]
}

test "a feature is lost if the other hand covers it" {
  expect cross(:rabbit, :crocodile).features == [:ears, :eye, :jaws]
  expect cross(:spider, :crocodile).features == [:legs]
}
