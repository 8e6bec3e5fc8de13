// One animal's walk along one wall, as it follows the lamp.
import ./anatomy { Feature }
import ./hand { Pair }
import ./lamp { Lamp, Zoom, projected }
import ./look { Look }
import ./shadow
import ./species { Species }
import ./walls { Crumb, Hazard, Obstacle, Wall }

const start_x = 150
const start_zoom = 300

// An animal notices a crumb or a bed from this far along the wall.
const nibbling_distance = 45
const bed_distance = 20

// A sleeper fits its bed if it's no larger than this.
const bed_width = 140
const bed_height = 100

// A hazard is shown to give way once an animal with the right feature is this close to its middle.
const overcoming_distance = 60

// An animal stops with its nose at an obstacle, though a very long one may lean over it.
const longest_nose = 100

// All that a wall knows about an animal. Its size is in millimeters, at life size.
pub data Body { features: List<Feature>, width: u16, height: u16, is_baby: Bool }

pub fn body_of(look: Look, is_baby: Bool) -> Body {
  claim result.features == look.species.features and result.is_baby == is_baby
  claim result.width == look.width and result.height == look.height

  Body { features: look.species.features, width: look.width, height: look.height, is_baby }
}

// However they're posed and wherever they're held, two pairs of hands with one outline are alike to
// every wall.
pub proof fn walks_by_outline_alone(first: Pair, second: Pair, is_baby: Bool) {
  claim if look.of(first) returns one {
    if look.of(second) returns other {
      if shadow.outline(first).has_shape_of(shadow.outline(second)) {
        body_of(one, is_baby) == body_of(other, is_baby)
      }
    }
  }
}

pub type Walk {
  pub readonly wall: Wall,
  pub readonly body: Body,
  pub readonly x: Int = start_x,
  pub readonly zoom: Zoom = start_zoom,
  pub readonly crumbs_left: List<Crumb>,
}
  claim every obstacle in @wall.obstacles {
    match obstacle.barrier {
      // An animal whose middle is in a doorway fits under it.
      :doorway(height) => (@x - obstacle.x).abs() >= obstacle.half_width()
        or Int(@body.height) * @zoom <= height * 500

      // An animal never gets into a hazard, or past it, without the feature that it takes.
      :hazard(hazard) => @body.features.has(hazard.needs) or @x <= obstacle.x - hazard.half_width
    }
  }
  // One that's too tall for a doorway even at its smallest never gets in.
  claim every obstacle in @wall.obstacles {
    if obstacle.barrier is :doorway(height) {
      Int(@body.height) * 120 <= height * 500 or @x <= obstacle.x - obstacle.half_width()
    }
  }
  // A crumb that no size would suit is never eaten, and no crumb is added.
  claim every crumb in @wall.crumbs {
    @crumbs_left.has(crumb) or (any zoom: Zoom { is_within_reach(crumb, @body.height, zoom) })
  }
  claim every crumb in @crumbs_left { @wall.crumbs.has(crumb) }
  // An animal can't gain a feature or change its shape on the way.
  claim every method { @body == old @body and @wall == old @wall }

pub fn Walk.new(wall: Wall, body: Body) -> Walk {
  claim result.wall == wall and result.body == body and result.crumbs_left == wall.crumbs

  Walk { wall, body, crumbs_left: wall.crumbs }
}

pub fn Walk.height(self) -> Int {
  claim (result - 1) * 500 < Int(@body.height) * @zoom <= result * 500

  projected(@body.height, @zoom)
}

// Whether the animal, at its present size, has what it takes to get through.
spec fn Walk.can_pass(self, obstacle: Obstacle) -> Bool {
  match obstacle.barrier {
    :doorway(height) => Int(@body.height) * @zoom <= height * 500
    :hazard(hazard) => @body.features.has(hazard.needs)
  }
}

// Whether the animal, at its present size, could eat this if it were beside it.
spec fn Walk.can_eat(self, crumb: Crumb) -> Bool {
  35 * @height() <= 100 * crumb.height <= 85 * @height()
}

fn Walk.is_barred_by(self, obstacle: Obstacle, zoom: Zoom) -> Bool {
  match obstacle.barrier {
    :doorway(height) => projected(@body.height, zoom) > height
    :hazard(hazard) => not @body.features.has(hazard.needs)
  }
}

// Moves the lamp in or out. It stops early if the animal would outgrow a doorway that it's in.
pub fn Walk.resize(edit self, wanted: Zoom) {
  claim identical(self, Walk { ..old self, zoom: @zoom })
  claim if wanted <= old @zoom { @zoom == wanted } else { old @zoom <= @zoom <= wanted }

  if wanted <= @zoom { @zoom = wanted }
  while @zoom < wanted and @has_room_for(@zoom + 1) { @zoom += 1 }
}

fn Walk.has_room_for(self, zoom: Zoom) -> Bool {
  @wall.obstacles.all(it => (@x - it.x).abs() >= it.half_width() or not @is_barred_by(it, zoom))
}

// Takes one step of one unit toward the lamp, unless something is in the way.
pub fn Walk.step_toward(edit self, lamp_x: Int) {
  claim identical(self, Walk { ..old self, x: @x })
  claim (@x - old @x).abs() <= 1 and (@x - lamp_x).abs() <= (old @x - lamp_x).abs()

  // Only something that it can't pass ever stops it.
  claim if lamp_x != old @x and (every obstacle in @wall.obstacles { @can_pass(obstacle) }) {
    @x != old @x
  }

  if lamp_x != @x and @obstacle_toward(lamp_x) is none {
    @x += if lamp_x > @x { 1 } else { -1 }
  }
}

fn Walk.obstacle_toward(self, lamp_x: Int) -> Obstacle? {
  nose = min(projected(@body.width, @zoom) / 2, longest_nose)
  @wall.obstacles.first_where(obstacle => {
    is_ahead = (lamp_x > @x and obstacle.x > @x) or (lamp_x < @x and obstacle.x < @x)
    is_near = (@x - obstacle.x).abs() <= obstacle.half_width() + nose
    is_ahead and is_near and @is_barred_by(obstacle, @zoom)
  })
}

// An animal can eat from a little below its middle to a little below its top.
fn is_too_high(crumb: Crumb, height: Int) -> Bool { crumb.height * 100 > height * 85 }
fn is_too_low(crumb: Crumb, height: Int) -> Bool { crumb.height * 100 < height * 35 }

// The least zoom at which an animal of this life-size height could eat the crumb, if there's any.
pub fn zoom_to_eat(crumb: Crumb, height: u16) -> Zoom? {
  claim if result is some(zoom) { is_within_reach(crumb, height, zoom) }
  claim if result is none {
    every zoom: Zoom { not is_within_reach(crumb, height, zoom) }
  }

  for zoom in lamp.least_zoom..=lamp.greatest_zoom {
    shown = projected(height, zoom)
    if not is_too_high(crumb, shown) and not is_too_low(crumb, shown) { return zoom }
  }

  none
}

spec fn is_within_reach(crumb: Crumb, height: u16, zoom: Zoom) -> Bool {
  35 * projected(height, zoom) <= 100 * crumb.height <= 85 * projected(height, zoom)
}

// Whether an animal of this life-size height can reach each crumb and fit each doorway, each at
// some place of the lamp.
pub fn takes_height(wall: Wall, height: u16) -> Bool {
  spec reaches = every crumb in wall.crumbs {
    any zoom: Zoom { is_within_reach(crumb, height, zoom) }
  }

  spec fits = every obstacle in wall.obstacles {
    if obstacle.barrier is :doorway(room) {
      any zoom: Zoom { Int(height) * zoom <= room * 500 }
    }
  }

  claim result == (reaches and fits)

  wall.crumbs.all(crumb => zoom_to_eat(crumb, height) is not none)
    and wall.obstacles.all(obstacle => match obstacle.barrier {
      :doorway(room) => projected(height, lamp.least_zoom) <= room
      :hazard(_) => true
    })
}

pub fn least_height(wall: Wall) -> u16 {
  claim takes_height(wall, result)
  claim every shorter: u16 { shorter >= result or not takes_height(wall, shorter) }

  var height: u16 = 0
  while not takes_height(wall, height) { height += 1 }

  height
}

pub fn Walk.nibble(edit self) {
  claim identical(self, Walk { ..old self, crumbs_left: @crumbs_left })
  claim every crumb: Crumb {
    is_eaten = (crumb.x - @x).abs() <= 45 and @can_eat(crumb)
    @crumbs_left.has(crumb) == ((old @crumbs_left).has(crumb) and not is_eaten)
  }

  (x, height) = (@x, @height())
  @crumbs_left.retain(crumb => {
    (crumb.x - x).abs() > nibbling_distance
      or is_too_high(crumb, height)
      or is_too_low(crumb, height)
  })
}

pub fn Walk.follow(edit self, aim: Lamp, steps: Int) {
  // However far it goes in one frame, it skips no obstacle.
  claim every obstacle in @wall.obstacles {
    if (old @x < obstacle.x) != (@x < obstacle.x) { @can_pass(obstacle) }
  }

  // Until it's in bed, it eats just the crumbs that it comes near at the right height.
  claim every crumb: Crumb {
    is_near = min(old @x, @x) - 45 <= crumb.x <= max(old @x, @x) + 45
    is_eaten = not old @is_over() and is_near and @can_eat(crumb)
    @crumbs_left.has(crumb) == ((old @crumbs_left).has(crumb) and not is_eaten)
  }

  // One that can pass everything goes as far toward the lamp as it has steps for.
  claim if not old @is_over()
      and steps >= 0
      and (every obstacle in @wall.obstacles { @can_pass(obstacle) }) {
    @x == min(aim.x, @wall.bed_x).clamp(old @x - steps, old @x + steps)
  }

  // One that's clear of every obstacle takes the size that the lamp asks for.
  claim if not old @is_over()
      and (every obstacle in @wall.obstacles {
        (old @x - obstacle.x).abs() >= obstacle.half_width()
      }) {
    @zoom == aim.zoom
  }

  if @is_over() { return }
  @resize(aim.zoom)
  @nibble()
  for _ in 0..steps {
    invariant old @x <= @x <= min(aim.x, @wall.bed_x) or min(aim.x, @wall.bed_x) <= @x <= old @x

    @step_toward(min(aim.x, @wall.bed_x))
    @nibble()
  }
}

fn Walk.is_at_bed(self) -> Bool { @x >= @wall.bed_x - bed_distance }

// A dream's cradle takes only a baby of its own species, so extra features won't do.
pub fn Walk.suits_bed(self) -> Bool {
  claim if @wall.setting is :dream(dreamer) {
    every kind: Species {
      if @body.features == kind.features { result == (@body.is_baby and kind == dreamer) }
    }
  }

  if @wall.dreamer() is some(species) {
    return @body.is_baby and @body.features == species.features
  }

  @wall.bed == :slipper or @body.is_baby
}

pub fn Walk.is_over(self) -> Bool { @is_at_bed() and @suits_bed() and @crumbs_left.is_empty() }

fn Walk.fits_bed_at(self, zoom: Zoom) -> Bool {
  projected(@body.width, zoom) <= bed_width and projected(@body.height, zoom) <= bed_height
}

// Once the walk is over, draws the lamp back by up to `most`, until the sleeper fits its bed.
pub fn Walk.settle(edit self, most: Size) {
  claim identical(self, Walk { ..old self, zoom: @zoom })
  claim old @zoom - most <= @zoom <= old @zoom
  claim if not @is_over() or @fits_bed_at(old @zoom) { @zoom == old @zoom }
  claim if @is_over() { @fits_bed_at(@zoom) or @zoom == max(old @zoom - most, 120) }

  if not @is_over() { return }
  furthest = max(@zoom - most, lamp.least_zoom)
  while @zoom > furthest and not @fits_bed_at(@zoom) { @zoom -= 1 }
}

pub fn Walk.has_the_height(self) -> Bool { takes_height(@wall, @body.height) }

// Whether the animal has all that this wall asks for.
pub fn Walk.is_equipped(self) -> Bool {
  @has_the_height()
    and @suits_bed()
    and @wall.hazards().all(hazard => @body.features.has(hazard.needs))
}

// Whether to show that the hazard at `x` has given way, to an animal that has been as far as
// `furthest_x`.
pub fn Walk.has_overcome(self, hazard: Hazard, x: Int, furthest_x: Int) -> Bool {
  // Nothing seems to give way to an animal that it stops, or to hold back one that has reached it.
  claim if result { @body.features.has(hazard.needs) }
  claim if @body.features.has(hazard.needs) and furthest_x >= x { result }

  @body.features.has(hazard.needs) and furthest_x > x - overcoming_distance
}

pub type Trouble =
  | too_tall_for_doorway
  | held_by_doorway
  | stopped_by(Hazard)
  | crumb_too_high
  | crumb_too_low
  | crumb_out_of_reach
  | not_a_baby
  | not_the_dreamer(Species)
  | still_hungry

// Why the animal isn't doing what the player may expect.
pub fn Walk.trouble(self, aim: Lamp) -> Trouble? {
  if @obstacle_toward(aim.x) is some(obstacle) {
    :hazard(hazard) = obstacle.barrier else return :too_tall_for_doorway
    return :stopped_by(hazard)
  }

  if not @has_room_for(aim.zoom) { return :held_by_doorway }
  if @is_at_bed() and not @suits_bed() {
    return :not_the_dreamer(@wall.dreamer() else return :not_a_baby)
  }

  if @is_at_bed() and not @crumbs_left.is_empty() { return :still_hungry }

  crumb = try @crumbs_left.first_where(it => (it.x - @x).abs() <= 2 * nibbling_distance)
  if is_too_high(crumb, projected(@body.height, lamp.greatest_zoom)) { return :crumb_out_of_reach }
  if is_too_low(crumb, projected(@body.height, lamp.least_zoom)) { return :crumb_out_of_reach }
  if is_too_high(crumb, @height()) { return :crumb_too_high }
  if is_too_low(crumb, @height()) { :crumb_too_low } else { none }
}
