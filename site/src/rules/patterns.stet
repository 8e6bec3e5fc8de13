// The classic poses, which a player can copy.
import ./hand { Bend, Finger, Hand, Pair, Side }
import ./posing

pub type Pattern = rabbit | crocodile | spider | goose | dove | wolf

pub fn Pattern.hands(self) -> Pair {
  match self {
    :rabbit => Pair {
      left: posed(-77, 12, -2, true, [(58, 8), (68, 70), (-10, 2), (-35, 0), (45, 70)]),
      right: posed(128, -11, 20, false, [(60, 60), (90, 30), (78, 60), (50, 70), (6, 100)]),
    }
    :crocodile => Pair {
      left: posed(175, -5, 0, false, [(70, 30), (-20, 0), (-12, 0), (-5, 0), (0, 0)]),
      right: posed(8, 5, 0, false, [(48, 60), (12, 0), (20, 0), (-28, 3), (-20, 0)]),
    }
    :spider => Pair {
      left: posed(25, -15, 0, true, [(0, 0), (70, 5), (42, 14), (14, 18), (-16, 22)]),
      right: posed(155, -15, 0, false, [(0, 0), (70, 5), (42, 14), (14, 18), (-16, 22)]),
    }
    :goose => Pair {
      left: posed(-73, 4, -2, true, [(0, 43), (30, 21), (90, 2), (17, 73), (22, 33)]),
      right: posed(177, -13, -20, false, [(41, 28), (-35, 100), (-33, 3), (-25, 2), (30, 57)]),
    }
    :dove => Pair {
      left: posed(-25, -5, 0, false, [(58, -15), (28, 3), (10, 3), (-8, 3), (-27, 3)]),
      right: posed(-155, -5, 0, true, [(58, -15), (28, 3), (10, 3), (-8, 3), (-27, 3)]),
    }
    :wolf => Pair {
      left: posed(-12, -15, -12, false, [(85, 10), (-12, 0), (-5, 0), (0, 0), (8, 0)]),
      right: posed(25, -20, 10, false, [(0, 10), (0, 0), (0, 0), (5, 0), (5, 0)]),
    }
  }
}

// The pattern with a few fingers out of place, for the player to finish.
pub fn Pattern.unfinished(self) -> Pair {
  var pair = @hands()
  for (side, finger, knuckle, curl) in @loose_fingers() {
    pair = pair.with_hand(side, posing.bent_toward(pair.hand(side), finger, Bend { knuckle, curl }))
  }

  pair
}

fn Pattern.loose_fingers(self) -> List<(Side, Finger, Int, Int)> {
  match self {
    :rabbit => [(:left, :index, 35, 10), (:left, :middle, 10, 45), (:left, :thumb, 85, -10)]
    :crocodile => [(:right, :middle, 0, 0), (:right, :ring, 0, 0), (:right, :little, 8, 0)]
    :spider => [(:left, :index, 20, 60), (:right, :index, 20, 60), (:right, :little, -35, 0)]
    :goose => [(:left, :index, -10, 0), (:left, :middle, 50, 0), (:left, :ring, -30, 0)]
    :dove => [
      (:left, :index, 60, 40), (:right, :index, 60, 40), (:right, :thumb, 15, 0),
      (:left, :little, -10, 60),
    ]
    :wolf => [(:left, :thumb, 30, 0), (:left, :little, -30, 0), (:right, :index, 35, 0)]
  }
}

// `bends` has a knuckle and a curl for each finger, starting at the thumb.
pub fn posed(turn: Int, reach: Int, shift: Int, is_flipped: Bool, bends: [(Int, Int)]) -> Hand {
  [thumb, index, middle, ring, little] =
    bends.map(((knuckle, curl)) => Bend { knuckle, curl }) else panic("a hand has five fingers")
  Hand { turn, reach, shift, is_flipped, thumb, index, middle, ring, little }
}
