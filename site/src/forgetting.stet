// What a tab forgets, and when. A tab remembers the animals that were chosen by their ids, and
// those can come to mean someone else, or nobody. These tasks run in the order that they're
// written.
import ./home
import ./nursery
import ./play

// A task that restarted on the night would also run when the page opens, and send the walk back to
// seven o'clock. So this remembers which night the tab's choices belong to.
var known_night = home.night

// A new night, in any tab, gives out the same ids again.
task forget_last_night {
  run while @known_night != home.night

  forget_chosen_animals()
  nursery.forget_whose_turn()
  play.start_walk(:hour(0))
  @known_night = home.night
}

// So does a family that's lost or damaged, maybe with no change of night. The only sign of that is
// that the rabbit is alone. Goodbyes can leave her alone too, so a walk of her own goes on.
task forget_lost_family {
  run while home.is_rabbit_alone

  forget_chosen_animals()
}

fn forget_chosen_animals() {
  home.forget_chosen()
  play.forget_walker()
  nursery.forget_parents()
}

// Whoever takes the place of a parent who has gone keeps it, even if the other parent goes too.
task forget_gone_parents {
  restart on nursery.parents

  nursery.keep_stand_ins()
}

// Each animal has to go the whole way by itself, so a new walker starts the wall again. If the
// saved hours go back and lock the wall or the dream, the walk starts at the latest that's open.
task forget_the_walk {
  restart on play.walker, play.is_locked

  play.start_walk(if play.is_locked { :hour(home.walls_done) } else { play.place })
}
