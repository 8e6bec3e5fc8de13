import json
import ./patterns { Pattern }

fn rabbit_and_goose() -> Family {
  var family = Family("Rabbit", Pattern.rabbit.hands())
  _ = family.introduce("Goose", Pattern.goose.hands())
  family
}

test "a baby has one parent's left hand and the other's right" {
  var family = rabbit_and_goose()
  baby = family.breed("Baby", 1, 0, none)
  expect family.members[baby] == Creature {
    name: "Baby",
    hands: Pair { left: Pattern.goose.hands().left, right: Pattern.rabbit.hands().right },
    birth: Birth { left_from: 1, right_from: 0, change: none },
  }
}

test "the record has the change that happened, and not the one that was tried" {
  var family = rabbit_and_goose()

  // The rabbit's left middle finger has a curl of 2, and can't go below 0.
  nudge = Nudge { side: :left, joint: :curl(:middle), amount: -9 }
  child = family.breed("Child", 0, 1, nudge)
  change = Change { side: :left, joint: :curl(:middle), from: 2, to: 0 }
  expect family.members[child].birth == Birth { left_from: 0, right_from: 1, change }

  grandchild = family.breed("Grandchild", child, 1, nudge)
  expect family.members[grandchild].hands.left.middle.curl == 0
  expect family.members[grandchild].birth == Birth { left_from: child, right_from: 1, change: none }
}

test "a baby needs two parents" {
  var family = rabbit_and_goose()
  expect family.breed("Baby", 1, 1, none) fails Refusal.same_parent
  expect family.breed("Baby", 0, 2, none) fails Refusal.unknown_parent
  expect family.breed("Baby", -1, 0, none) fails Refusal.unknown_parent
}

test "a saved family is refused if a baby's hands don't match its record" {
  var family = rabbit_and_goose()
  _ = family.breed("Baby", 0, 1, Nudge { side: :right, joint: :turn, amount: -7 })
  saved = json.encode(family)
  expect json.try_decode<Family>(saved) == family
  expect json.try_decode<Family>(saved.replace(`"turn":170`, `"turn":171`)) is none
  expect json.try_decode<Family>(saved.replace(`"left_from":0`, `"left_from":9`)) is none
  expect json.try_decode<Family>(saved.replace(`"to":170`, `"to":-9223372036854775807`)) is none
  expect json.try_decode<Family>(`{"members":[]}`) is none
}

test "a saved family is refused if a change is too large, left out or made up" {
  var family = rabbit_and_goose()
  _ = family.breed("Baby", 0, 1, Nudge { side: :right, joint: :turn, amount: -12 })
  saved = json.encode(family)
  expect json.try_decode<Family>(saved.replace(":165", ":166")) is not none
  expect json.try_decode<Family>(saved.replace(":165", ":164")) is none
  expect json.try_decode<Family>(saved.replace(":165", ":177")) is none
  expect json.try_decode<Family>(saved.replace(`"from":177`, `"from":176`)) is none
  expect json.try_decode<Family>(saved.replace(`"change":`, `"ignored":`)) is none
}

fn who_has_gone(family: Family) -> List<Text> {
  family.members.filter(member => member.is_gone).map(member => member.name)
}

test "a parent who has gone has no more babies, and its baby's record still holds" {
  var family = rabbit_and_goose()
  _ = family.breed("Baby", 0, 1, none)
  family.say_goodbye(1, family.members[1])
  expect who_has_gone(family) == ["Goose"]
  expect family.breed("Late", 0, 1, none) fails Refusal.unknown_parent
  expect family.breed("Late", 1, 2, none) fails Refusal.unknown_parent
  expect family.breed("Grandchild", 0, 2, none) == 3
  expect json.try_decode<Family>(json.encode(family)) == family
}

test "a goodbye does nothing to the rabbit, or to anyone but the one who was meant" {
  var family = rabbit_and_goose()
  family.say_goodbye(0, family.members[0])
  family.say_goodbye(1, Creature { name: "Goose", hands: Pattern.dove.hands() })
  family.say_goodbye(each(-1, 0, 2), family.members[1])
  expect family == rabbit_and_goose()
}

test "a family that was saved before there were goodbyes has everyone" {
  hands = json.encode(Pattern.rabbit.hands())
  saved = `{"members":[{"name":"A","hands":HANDS},{"name":"B","hands":HANDS}]}`
  family = json.decode<Family>(saved.replace("HANDS", hands))
  expect family.members.size == 2 and who_has_gone(family) == []
}

test "a saved family is refused if the rabbit has gone" {
  hands = json.encode(Pattern.rabbit.hands())
  is_gone = each(false, true)
  saved = `{"members":[{"name":"A","hands":` + hands + `,"is_gone":` + "{is_gone}}]}"
  expect (json.try_decode<Family>(saved) is none) == is_gone
}
