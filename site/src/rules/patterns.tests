import ./hand { all_joints }
import ./look
import ./species { Species }

fn cross(left: Pattern, right: Pattern) -> Species {
  look.of(Pair { left: left.hands().left, right: right.hands().right }).species
}

test "each pattern is judged to be the animal that it's named for" {
  for pattern in Pattern.all { expect look.of(pattern.hands()).species.name == pattern.name }
}

test "a feature can appear that neither parent has" {
  // The spider's front leg closes a loop against the rabbit's foot.
  expect cross(:spider, :rabbit).features == [:eye, :legs]

  // The dove's two thumbs make a head, but one alone is thin enough to be an ear.
  expect cross(:spider, :dove).features == [:ears, :legs, :wing]
}

test "a feature is lost if the other hand covers it" {
  expect cross(:rabbit, :crocodile).features == [:ears, :eye, :jaws]
  expect cross(:spider, :crocodile).features == [:legs]
}

test "the babies that the hints suggest keep their species through most small changes" {
  set_time_limit(120s)
  couples: [(Pattern, Pattern)] = [
    (:rabbit, :crocodile), (:rabbit, :spider), (:rabbit, :dove), (:goose, :spider),
    (:spider, :dove),
  ]
  for (left, right) in couples {
    pair = Pair { left: left.hands().left, right: right.hands().right }
    var found = List<Species>()
    for side in Side.all {
      for joint in all_joints() {
        for amount in [-10, -4, 4, 10] {
          nudged = pair.hand(side).moved(joint, pair.hand(side).at(joint) + amount)
          found.push(look.of(pair.with_hand(side, nudged)).species)
        }
      }
    }

    usual = cross(left, right)
    expect found.count(kind => kind == usual) * 4 >= found.size * 3
  }
}
