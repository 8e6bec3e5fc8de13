// The choice of parents, and the birth that's under way.
import ./chimes
import ./home { Animal }
import ./rules/family { Id, Nudge, largest_change, rabbit_id }
import ./rules/hand { Side, all_joints }

// The two hands take this long to meet.
pub const birth_time = 1600ms

const first_friend_id = rabbit_id + 1

pub data Parents { left: Animal, right: Animal }

pub fn Parents.giver(self, side: Side) -> Animal {
  if side == :left { @left } else { @right }
}

// These may name animals who have gone.
var left_id = rabbit_id
var right_id = first_friend_id
var baby_id: Id? = none

// Whether the baby was the only one of its species when it was born.
pub var is_new_species = false

// The shelf fills the two places by turns.
var next_side = Side.right

// This is none while there's only the rabbit.
pub live parents = chosen_parents()
pub live baby = their_baby()

// The baby stays off the shelf until its hands have met, to keep the surprise.
pub live arriving = if give_birth.running { @baby?.id } else { none }

// The place of a parent who has gone is taken by the earliest who isn't chosen.
fn chosen_parents() -> Parents? {
  left = home.find(@left_id) else try home.animals.first_where(animal => animal.id != @right_id)
  others = home.animals.filter(animal => animal.id != left.id)
  Parents {
    left,
    right: others.first_where(animal => animal.id == @right_id) else try others.first(),
  }
}

fn their_baby() -> Animal? {
  (now, child) = (try @parents, try home.find(try @baby_id))
  birth = try child.birth
  if (birth.left_from, birth.right_from) == (now.left.id, now.right.id) { child } else { none }
}

// Choosing the other parent makes the two change places, since nobody can give both hands.
pub fn choose(side: Side, id: Id) {
  now = @parents else return
  partner = now.giver(if now.giver(side.other()).id == id { side } else { side.other() }).id
  if side == :left { pair_up(id, partner) } else { pair_up(partner, id) }
}

pub fn choose_next(id: Id) {
  choose(@next_side, id)
  @next_side = @next_side.other()
}

pub fn swap() {
  if @parents is some(now) { pair_up(now.right.id, now.left.id) }
}

pub fn pair_up(left: Id, right: Id) {
  give_birth.stop()
  @left_id = left
  @right_id = right
  @baby_id = none
}

pub fn forget_parents() { pair_up(rabbit_id, first_friend_id) }
pub fn forget_whose_turn() { @next_side = :right }

// Makes the present parents the chosen ones, without emptying the cradle.
pub fn keep_stand_ins() {
  now = @parents else return
  @left_id = now.left.id
  @right_id = now.right.id
}

// The baby is saved at once, so leaving in the middle of a birth loses nothing.
pub action give_birth() {
  skip if running

  now = @parents else return
  id = home.breed(now.left.id, now.right.id, roll_nudge()) else return
  @baby_id = id
  @is_new_species = home.find(id) is some(child) and home.is_only_one(child)
  home.choose(id)
  chimes.play(:birth)
  await sleep(birth_time)
}

// Two babies in three have one joint nudged.
fn roll_nudge() -> Nudge? {
  if Random.below(3) == 0 { return none }
  joints = all_joints()
  size = 1 + Random.below(largest_change)
  Nudge {
    side: Side.all[Random.below(2)],
    joint: joints[Random.below(joints.size)],
    amount: if Random.below(2) == 0 { size } else { -size },
  }
}
