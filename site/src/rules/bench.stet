// The pose that the player is working on, and the last one of their own that made way for another.
import json { Json }
import ./hand { Hand, Pair, Side }
import ./patterns { Pattern }

// `pattern` is the classic pose that's being copied, if any, and `goal` is a hint's own pose.
pub data Pose { hands: Pair, pattern: Pattern?, goal: Pair? = none }

pub fn Pose.guide(self) -> Pair? {
  if @pattern is some(classic) { classic.hands() } else { @goal }
}

// `is_own` says whether the player has changed the pose that's shown.
pub type Bench {
  pub readonly shown: Pose,
  is_own: Bool = false,
  pub readonly put_aside: Pose? = none,
}
  // A pose that was put aside stays there, until it's shown or a newer one of the player's takes
  // its place.
  claim every method {
    @put_aside == old @put_aside
      or some(@shown) == old @put_aside
      or (old @is_own and @put_aside == some(old @shown))
  }

pub Bench is Json

pub fn Bench.new(shown: Pose) -> Bench { Bench { shown } }

pub fn Bench.set_hand(edit self, side: Side, hand: Hand) {
  claim @shown.hands == (old @shown).hands.with_hand(side, hand)
  claim @is_own == (old @is_own or @shown.hands != (old @shown).hands)

  if hand == @shown.hands.hand(side) { return }
  @shown.hands = @shown.hands.with_hand(side, hand)
  @is_own = true
}

pub fn Bench.start_from(edit self, pose: Pose) {
  claim @shown == pose and not @is_own
  claim if old @is_own { @put_aside == some(old @shown) }

  if @is_own { @put_aside = @shown }
  @shown = pose
  @is_own = false
}

pub fn Bench.bring_back(edit self) {
  claim if old @put_aside is some(pose) {
    @shown == pose and @is_own and (not old @is_own or @put_aside == some(old @shown))
  }

  pose = @put_aside.take() else return
  @start_from(pose)
  @is_own = true
}

test "only a pose that the player has changed is put aside, and two such change places" {
  (wolf, dove) = (Pattern.wolf.hands(), Pattern.dove.hands())
  var bench = Bench(Pose { hands: wolf, pattern: :wolf })
  bench.set_hand(:left, wolf.left)
  bench.start_from(Pose { hands: dove, pattern: :dove })
  expect bench.put_aside is none

  bench.set_hand(:left, wolf.left)
  first = copy bench.shown
  for hands in [dove, wolf] { bench.start_from(Pose { hands, pattern: none }) }

  bench.set_hand(:left, dove.left)
  second = copy bench.shown
  bench.bring_back()
  expect bench.shown == first and bench.put_aside == second
}
