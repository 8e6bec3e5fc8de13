// For each species, two hands that make one that's tall enough for its dream.
import ./hand { Pair }
import ./patterns { Pattern, posed }
import ./species { Species }

// A search found these, looking for poses that outlast most changes at birth. Where it could, it
// kept one of the rabbit's hands, so that one new friend is enough.
pub fn of(species: Species) -> Pair {
  rabbit = Pattern.rabbit.hands()
  match species {
    :pebble => Pair {
      left: posed(120, -10, -5, true, [(20, 0), (-20, 20), (10, 15), (45, 5), (-20, 0)]),
      right: rabbit.right,
    }
    :hushling => Pair {
      left: posed(-100, -25, 0, true, [(30, 40), (15, 10), (90, 95), (-10, 20), (55, 0)]),
      right: rabbit.right,
    }
    :tadpole => Pair {
      left: posed(-140, 5, 10, false, [(45, 5), (25, 0), (30, 5), (-15, 90), (-5, 0)]),
      right: rabbit.right,
    }
    :crocodile => Pair {
      left: posed(-30, -5, -5, true, [(25, 5), (30, 20), (-15, 5), (-5, 5), (15, 0)]),
      right: rabbit.right,
    }
    :spider => Pair {
      left: posed(65, 10, 10, true, [(10, 0), (28, 3), (10, 3), (-8, 3), (-27, 3)]),
      right: rabbit.right,
    }
    :dove => Pair {
      left: posed(-95, 0, -5, true, [(40, 20), (33, 0), (10, 3), (-8, 3), (-27, 10)]),
      right: rabbit.right,
    }
    :rabbit => Pair {
      left: posed(-115, -45, 5, true, [(60, 5), (10, 15), (-25, 0), (80, 30), (70, 10)]),
      right: rabbit.right,
    }
    :wolf => Pair {
      left: posed(-70, -10, 0, true, [(85, 0), (15, 65), (-20, 0), (60, 15), (10, 5)]),
      right: rabbit.right,
    }
    :fawn => Pair {
      left: posed(65, 0, 0, false, [(0, 5), (5, 0), (60, 50), (-20, 0), (45, 10)]),
      right: rabbit.right,
    }
    :moth => Pair {
      left: posed(-160, -10, -20, true, [(60, 5), (28, 0), (10, 3), (-8, 3), (-32, 13)]),
      right: rabbit.right,
    }
    :goose => Pair {
      left: posed(-35, -25, -15, true, [(85, 5), (50, 20), (10, 0), (15, 0), (-25, 70)]),
      right: rabbit.right,
    }
    :peeper_crab => Pair {
      left: posed(35, 5, 20, true, [(30, 15), (60, 0), (15, 20), (90, 0), (5, 40)]),
      right: rabbit.right,
    }
    :owlet => Pair {
      left: posed(-5, 15, -15, true, [(85, -5), (18, 8), (10, 0), (-8, 8), (-35, 23)]),
      right: rabbit.right,
    }
    :snapbeetle => Pair {
      left: posed(70, 10, 0, false, [(80, 0), (28, 3), (10, 3), (-8, 3), (-27, 3)]),
      right: rabbit.right,
    }
    :pterodactyl => Pair {
      left: posed(-55, 15, 0, true, [(55, 5), (23, 5), (10, 3), (-8, 3), (-32, 13)]),
      right: rabbit.right,
    }
    :daddy_longwings => Pair {
      left: posed(-115, 5, 20, false, [(10, 30), (23, 0), (10, 0), (-8, 0), (-32, 10)]),
      right: posed(100, 15, 20, false, [(50, 45), (73, 0), (25, 28), (-8, 15), (-30, 13)]),
    }
    :snaphare => Pair {
      left: posed(-50, -5, -10, true, [(75, 35), (85, 15), (-20, 0), (15, 10), (-30, 10)]),
      right: rabbit.right,
    }
    :jackalope => Pair {
      left: posed(40, 0, 10, false, [(80, 55), (80, 25), (-30, 10), (70, 0), (-30, 0)]),
      right: rabbit.right,
    }
    :flutterbun => Pair {
      left: rabbit.left,
      right: posed(-165, -20, 20, true, [(60, 40), (28, 0), (10, 5), (-8, 3), (-27, 5)]),
    }
    :moonhound => Pair {
      left: posed(70, -5, 20, false, [(70, -15), (55, 70), (-10, 0), (60, 5), (-25, 20)]),
      right: rabbit.right,
    }
    :bat => Pair {
      left: posed(-70, -15, 0, true, [(85, 40), (23, 3), (10, 3), (-8, 3), (-35, 18)]),
      right: rabbit.right,
    }
    :cricket => Pair {
      left: posed(-30, -5, -10, false, [(75, 25), (28, 3), (10, 3), (-8, 3), (-32, 13)]),
      right: posed(-175, 5, 0, false, [(75, -10), (-20, 60), (-20, 10), (75, 0), (20, 30)]),
    }
    :ostrich => Pair {
      left: posed(45, -25, -20, true, [(0, 5), (33, 0), (5, 13), (-8, 0), (-35, 0)]),
      right: rabbit.right,
    }
    :swan => Pair {
      left: posed(-125, -10, 10, false, [(20, -15), (33, 0), (10, 5), (-8, 8), (-27, 3)]),
      right: posed(-65, -70, 15, true, [(70, 30), (80, 20), (35, 20), (-35, 10), (25, 0)]),
    }
    :heron => Pair {
      left: posed(-110, -10, 15, false, [(40, 25), (23, 0), (10, 0), (-8, 0), (-27, 0)]),
      right: posed(120, -45, 15, false, [(75, 35), (25, 25), (75, 65), (-10, 40), (-35, 25)]),
    }
    :mantis => Pair {
      left: posed(70, 15, 20, false, [(15, 40), (68, 35), (20, 35), (-8, 10), (-30, 10)]),
      right: posed(-45, -5, -20, false, [(35, 15), (28, 10), (10, 0), (-3, 0), (-27, 10)]),
    }
    :night_mare => Pair {
      left: rabbit.left,
      right: posed(60, -15, 0, false, [(75, -5), (43, 50), (15, 0), (-23, 13), (-35, 0)]),
    }
    :gargoyle => Pair {
      left: rabbit.left,
      right: posed(-175, -75, -20, true, [(15, 60), (28, 0), (10, 0), (-8, 0), (-32, 15)]),
    }
    :pegasus => Pair {
      left: posed(90, -30, -10, false, [(75, 45), (55, 40), (-5, 30), (90, 20), (-25, 10)]),
      right: posed(-140, 15, -10, true, [(60, 10), (28, 3), (10, 5), (-8, 3), (-27, 0)]),
    }
    :griffin => Pair {
      left: posed(-140, 5, -5, true, [(65, 20), (23, 0), (10, 0), (-8, 3), (-27, 0)]),
      right: posed(25, 15, 5, true, [(80, -5), (-15, 5), (15, 30), (75, 0), (-25, 10)]),
    }
    :cockatrice => Pair {
      left: posed(-70, -30, 15, true, [(20, 20), (28, 0), (10, 0), (-8, 0), (-27, 0)]),
      right: posed(25, 0, -5, true, [(15, -15), (65, 20), (-5, 65), (15, 0), (-30, 75)]),
    }
    :dream_dragon => Pair {
      left: posed(20, -5, -15, true, [(55, 30), (45, 5), (-5, 55), (20, 0), (60, 5)]),
      right: posed(-50, -5, 10, false, [(85, 10), (23, 0), (5, 0), (-8, 0), (-27, 0)]),
    }
  }
}
