// The friends that Pose can guide the player to make.
import ./hand { Finger, Pair, Side, limits }
import ./ideals
import ./look
import ./patterns { Pattern }
import ./species { Species }

// A donor has one hand of a species' ideal pose to give, but isn't of that species itself.
pub type Friend = classic(Pattern) | donor(Species, Side)

// A donor's loose fingers start this many degrees out of place.
const looseness = 35

pub fn Friend.hands(self) -> Pair {
  match self {
    :classic(pattern) => pattern.hands()
    :donor(species, side) => donor_hands(species, side)
  }
}

// Its other hand is the first classic's that makes it something else.
fn donor_hands(species: Species, side: Side) -> Pair {
  claim result.hand(side) == ideals.of(species).hand(side)
  claim look.of(result).species != species

  for pattern in Pattern.all {
    hands = pattern.hands().with_hand(side, ideals.of(species).hand(side))
    if look.of(hands).species != species { return hands }
  }

  panic("some classic's hand disguises each donor")
}

// The friend with a few fingers out of place, for the player to finish.
pub fn Friend.unfinished(self) -> Pair {
  match self {
    :classic(pattern) => pattern.unfinished()
    :donor(_, side) => loosened(@hands(), side)
  }
}

fn loosened(hands: Pair, side: Side) -> Pair {
  var held = hands.hand(side)
  for finger in [Finger.thumb, Finger.index, Finger.little] {
    knuckle = held.at(:knuckle(finger))
    has_room = knuckle + looseness <= limits(:knuckle(finger)).high
    held = held.moved(:knuckle(finger), knuckle + (if has_room { looseness } else { -looseness }))
  }

  hands.with_hand(side, held)
}
