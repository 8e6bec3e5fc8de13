// The walls of the bedroom, in the order of the night. Lengths are in the picture's units.
import ./anatomy { Feature }
import ./species { Species }

// A hazard stops any animal that lacks one feature.
pub table Hazard | needs: Feature | half_width: Int {
  cat            | :ears          | 85
  dark           | :eye           | 150
  ribbon         | :jaws          | 30
  milk           | :legs          | 120
  tower          | :wing          | 60
}

pub type Barrier = doorway(height: Int) | hazard(Hazard)

pub fn Barrier.half_width(self) -> Int {
  match self {
    :doorway(_) => 70
    :hazard(hazard) => hazard.half_width
  }
}

// Nothing stands near the start of a wall, so any animal can begin there.
pub data Obstacle { x: Int where 300 <= it <= 10_000, barrier: Barrier }

pub fn Obstacle.half_width(self) -> Int {
  // The walk's claims use this, and would say nothing about a doorway that had no width.
  claim if @barrier is :doorway(_) { result == 70 }

  @barrier.half_width()
}

pub data Crumb { x: Int, height: Int }

// Anyone may sleep in a slipper, but a cradle is just for babies.
pub type Bed = slipper | cradle

// A dream belongs to one species, and its hint depends on the family.
pub type Setting = bedroom(clock: Int, hint: Text) | dream(Species)

pub data Wall {
  title: Text,
  story: Text,
  setting: Setting,
  obstacles: List<Obstacle>,
  crumbs: List<Crumb>,
  bed: Bed,
  bed_x: Int,
}

pub fn Wall.length(self) -> Int { @bed_x + 200 }

pub fn Wall.dreamer(self) -> Species? {
  if @setting is :dream(species) { species } else { none }
}

pub fn Wall.hazards(self) -> List<Hazard> {
  @obstacles.filter_map(it => if it.barrier is :hazard(hazard) { some(hazard) } else { none })
}

fn doorway(x: Int, height: Int) -> Obstacle { Obstacle { x, barrier: :doorway(height) } }
fn hazard(x: Int, kind: Hazard) -> Obstacle { Obstacle { x, barrier: :hazard(kind) } }
fn crumb(x: Int, height: Int) -> Crumb { Crumb { x, height } }

pub const all: List<Wall> = [
  Wall {
    title: "Seven o’clock",
    story: "The hands went to sleep, but their rabbit slipped away. She is hungry, and she follows the lamp.",
    setting: :bedroom(
      clock: 7,
      hint: "Push the lamp toward the wall and she grows. Pull it back and she shrinks.",
    ),
    obstacles: [doorway(840, 130)],
    crumbs: [crumb(390, 105), crumb(590, 225), crumb(1100, 36)],
    bed: :slipper,
    bed_x: 1380,
  },
  Wall {
    title: "Eight o’clock",
    story: "A shadow can do whatever its outline can. The rabbit has two good ears and one bright eye.",
    setting: :bedroom(
      clock: 8,
      hint: "The rabbit can manage this alone. Turn on the light to see what she’s made of.",
    ),
    obstacles: [hazard(560, :cat), hazard(1130, :dark), doorway(1640, 110)],
    crumbs: [crumb(350, 40), crumb(810, 235), crumb(1410, 170)],
    bed: :slipper,
    bed_x: 1950,
  },
  Wall {
    title: "Nine o’clock",
    story: "Someone has tied a ribbon across the way, and the rabbit has no jaws. Perhaps her child could have.",
    setting: :bedroom(
      clock: 9,
      hint: "Pose a crocodile. In the nursery, give a baby the rabbit’s left hand and the crocodile’s right.",
    ),
    obstacles: [hazard(470, :ribbon), doorway(960, 120), hazard(1400, :cat)],
    crumbs: [crumb(690, 190), crumb(1190, 42), crumb(1650, 140)],
    bed: :cradle,
    bed_x: 1900,
  },
  Wall {
    title: "Ten o’clock",
    story: "The bedtime milk has gone over. It will take a long-legged child to wade through it.",
    setting: :bedroom(
      clock: 10,
      hint: "A spider has legs to spare, and the rabbit’s left hand has her ears and her eye.",
    ),
    obstacles: [hazard(520, :milk), hazard(1010, :cat), doorway(1440, 115), hazard(1930, :dark)],
    crumbs: [crumb(790, 220), crumb(1210, 130), crumb(1660, 45)],
    bed: :cradle,
    bed_x: 2280,
  },
  Wall {
    title: "Eleven o’clock",
    story: "The toy blocks have been stacked very high. The only way on is over the top.",
    setting: :bedroom(
      clock: 11,
      hint: "A dove could spare a wing. Keep the rabbit’s head, for the dark.",
    ),
    obstacles: [hazard(520, :tower), doorway(980, 105), hazard(1500, :dark), hazard(2020, :tower)],
    crumbs: [crumb(750, 170), crumb(1210, 38), crumb(1800, 150)],
    bed: :cradle,
    bed_x: 2320,
  },
  Wall {
    title: "Midnight",
    story: "The house is at its quietest. This wall needs a child who can see, bite and wade.",
    setting: :bedroom(clock: 12, hint: "A goose keeps both her eye and her beak in her left hand."),
    obstacles: [hazard(500, :dark), hazard(980, :milk), doorway(1480, 110), hazard(1940, :ribbon)],
    crumbs: [crumb(760, 45), crumb(1240, 215), crumb(1720, 160)],
    bed: :cradle,
    bed_x: 2220,
  },
  Wall {
    title: "Just before dawn",
    story: "One wall is left. Sometimes a baby has something that neither of its parents had.",
    setting: :bedroom(
      clock: 5,
      hint: "The dove’s head is two thumbs together. One thumb alone would look just like an ear.",
    ),
    obstacles: [hazard(480, :cat), hazard(940, :milk), doorway(1420, 115), hazard(1880, :tower)],
    crumbs: [crumb(690, 200), crumb(1190, 44), crumb(1650, 180)],
    bed: :cradle,
    bed_x: 2200,
  },
]
