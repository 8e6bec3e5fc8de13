import ./family { Family, Nudge }
import ./following { follow_hint, has_matching_donors }

fn family_of(friends: [Pattern]) -> Family {
  var family = Family("Clover", Pattern.rabbit.hands())
  for friend in friends { _ = family.introduce(friend.name, friend.hands()) }

  family
}

test "the hint names the parents of a Jackalope, and then the earliest such baby" {
  var family = family_of([:spider])
  expect for_dream(family.members, :jackalope) == :parents(0, 1)
  _ = family.breed("Peeper", 1, 0, none)
  expect for_dream(family.members, :jackalope) == :parents(0, 1)
  for name in ["Pip", "Tansy"] { _ = family.breed(name, 0, 1, none) }
  expect for_dream(family.members, :jackalope) == :baby(3)
}

// A Spider comes of a spider's left hand and a wolf's right, or a crocodile's left and a spider's
// right. The first of those has the later right hand.
test "the left hand is chosen before the right" {
  expect for_dream(family_of([:spider, :dove, :wolf]).members, :spider) == :parents(1, 3)
  expect for_dream(family_of([:spider, :dove, :crocodile]).members, :spider) == :parents(1, 3)
  expect for_dream(family_of([:crocodile, :spider, :wolf]).members, :spider) == :parents(1, 2)
}

// Pip has the spider's right hand, so he and Barnaby would have a Spider.
test "neither a baby nor one animal twice over is named as a parent" {
  var family = family_of([:spider])
  _ = family.breed("Pip", 0, 1, none)
  expect for_dream(family.members, :spider) == :friend(:classic(:crocodile))
  _ = family.introduce("Tansy", Pattern.crocodile.hands())
  expect for_dream(family.members, :spider) == :parents(1, 3)
  baby = look.of(family.members[family.breed("Soot", 1, 3, none)].hands)
  expect (baby.species, baby.height) == (:spider, 190)
  expect for_dream(family.members, :spider) == :baby(4)
}

test "a baby or a parent who has gone isn't named, and no friend is offered as its partner" {
  var family = family_of([:spider, :spider])
  for name in ["Tansy", "Soot"] { _ = family.breed(name, 0, 1, none) }
  for (id, hint) in [
    (3, Hint.baby(4)), (4, Hint.parents(0, 1)), (1, Hint.parents(0, 2)),
    (2, Hint.friend(:classic(:spider))),
  ] {
    family.say_goodbye(id, family.members[id])
    expect for_dream(family.members, :jackalope) == hint
  }

  expect for_dream(family.members, :spider) == for_dream(family_of([]).members, :spider)
  expect for_dream(family.members, :spider) != :friend(:classic(:crocodile))
}

test "a classic is offered for either hand, even if the family has one already" {
  expect for_dream(family_of([]).members, :jackalope) == :friend(:classic(:spider))
  expect for_dream(family_of([]).members, :peeper_crab) == :friend(:classic(:spider))
  expect for_dream(family_of([]).members, :rabbit) == :friend(:classic(:rabbit))
}

test "a Pebble of 148 mm isn't named, and nor are its parents" {
  var family = family_of([:crocodile])
  baby = look.of(family.members[family.breed("Pip", 1, 0, none)].hands)
  expect (baby.species, baby.height) == (:pebble, 148)
  expect for_dream(family.members, :pebble) == :friend(:donor(:pebble, :left))
}

test "from Clover alone, the hint leads to a baby that can finish each dream" {
  set_time_limit(120s)
  for dream in Species.all {
    expect has_matching_donors(dream)
    var family = family_of([])
    id = follow_hint(edit family, dream) else panic("no baby was named for {dream.name}")
    baby = look.of(family.members[id].hands)
    expect baby.species == dream and baby.height >= 150 and id <= 3
  }
}

// README.md's rule, with no help from the walls. It tries each classic by introducing it.
fn plain_hint(family: Family, dream: Species) -> Hint? {
  for id, member in family.members {
    if member.is_gone { continue }
    if member.birth is not none and plainly_suits(member.hands, dream) { return :baby(id) }
  }

  if plain_parents(family, dream) is some(hint) { return hint }
  for pattern in Pattern.all {
    var larger = copy family
    _ = larger.introduce("Friend", pattern.hands())
    if plain_parents(larger, dream) is not none { return :friend(:classic(pattern)) }
  }

  none
}

fn plainly_suits(hands: Pair, dream: Species) -> Bool {
  seen = look.of(hands)
  seen.species == dream and seen.height >= 150
}

fn plain_parents(family: Family, dream: Species) -> Hint? {
  for left, mother in family.members {
    for right, father in family.members {
      if mother.is_gone or father.is_gone { continue }
      if left == right or mother.birth is not none or father.birth is not none { continue }
      hands = Pair { left: mother.hands.left, right: father.hands.right }
      if plainly_suits(hands, dream) { return :parents(left, right) }
    }
  }

  none
}

type Arrival = classic(Pattern) | posed(Pair) | born(left: u8, right: u8, nudge: Nudge?)

test "the hint agrees with a slow, plain model, and leads to a baby" (
  arrivals: [Arrival; 3],
  goodbyes: [Bool; 3],
  dream: Species,
) {
  set_time_limit(120s)
  var family = family_of([])
  for arrival in arrivals {
    match arrival {
      :classic(pattern) => _ = family.introduce("Friend", pattern.hands())
      :posed(hands) => _ = family.introduce("Friend", hands)
      :born(left, right, nudge) => {
        size = family.members.size
        (mother, father) = (Int(left) % size, Int(right) % size)
        if mother != father { _ = family.breed("Baby", mother, father, nudge) }
      }
    }
  }

  for id in 1..family.members.size {
    if goodbyes[id - 1] { family.say_goodbye(id, family.members[id]) }
  }

  hint = for_dream(family.members, dream)
  match plain_hint(family, dream) {
    some(expected) => expect hint == expected
    none => expect hint is :friend(friend) and look.of(friend.hands()).species != dream
  }

  id = follow_hint(edit family, dream) else panic("no baby was named")
  expect plainly_suits(family.members[id].hands, dream) and not family.members[id].is_gone
}
