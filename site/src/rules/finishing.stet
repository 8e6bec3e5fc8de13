// Proves that an animal can finish a wall just if it's said to be equipped for it. The page doesn't
// use any of this.
import ./dreams
import ./lamp { Lamp, least_zoom }
import ./walk { Walk, zoom_to_eat }
import ./walls { Wall }

// Everything comes well before the bed, and there's room to grow beside each crumb.
fn is_well_laid(wall: Wall) -> Bool {
  wall.obstacles.all(obstacle => obstacle.x <= wall.bed_x - 100) and wall.crumbs.all(crumb => {
    crumb.x <= wall.bed_x
      and wall.obstacles.all(obstacle => (crumb.x - obstacle.x).abs() >= obstacle.half_width())
  })
}

const are_all_well_laid: Bool = (walls.all + dreams.all).all(is_well_laid)

pub proof fn every_wall_is_well_laid() { claim are_all_well_laid }

// This holds however the lamp has been moved, since it's about any Walk that can be made.
pub proof fn only_the_equipped_finish(trip: Walk) {
  require is_well_laid(trip.wall)
  claim if trip.is_over() { trip.is_equipped() }
}

// From wherever it has got to, it goes to each crumb as small as it can, and grows there.
pub fn the_equipped_can_finish(edit trip: Walk) {
  require is_well_laid(trip.wall)
  claim if old trip.is_equipped() { trip.is_over() }

  if not trip.is_equipped() { return }
  crumbs = copy trip.crumbs_left
  for done, crumb in crumbs {
    invariant every left in trip.crumbs_left { crumbs[done..].has(left) }

    trip.follow(Lamp { x: crumb.x, zoom: least_zoom }, (crumb.x - trip.x).abs())
    if zoom_to_eat(crumb, trip.body.height) is some(zoom) {
      trip.follow(Lamp { x: crumb.x, zoom }, 0)
    }
  }

  trip.follow(Lamp { x: trip.wall.bed_x, zoom: least_zoom }, (trip.wall.bed_x - trip.x).abs())
}
