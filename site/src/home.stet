// What the browser remembers: the family, how much of the night has gone by, and the stars.
import storage
import ./rules/family { Birth, Creature, Family, Id, Nudge, rabbit_id }
import ./rules/hand { Pair }
import ./rules/look { Look }
import ./rules/names { name_for }
import ./rules/patterns { Pattern }
import ./rules/species { Species }
import ./rules/stars { Stars }
import ./rules/walk { Walk }
import ./rules/walls

// A member of the family, with what can be seen in its shadow. The look is never saved.
pub data Animal { key id: Id, name: Text, hands: Pair, birth: Birth?, look: Look }

// As in "Barnaby the Spider".
pub fn Animal.title(self) -> Text { "{@name} the {@look.species.title}" }

fn first_family(night: Int) -> Family {
  Family(name_for(rabbit_id), Pattern.rabbit.hands(), night: night)
}

live saved_family = storage.slot("family", first_family(0))
live saved_progress = storage.slot("walls_done", 0)
live saved_stars = storage.slot("stars", Stars())

// This changes when any tab starts a new night.
pub live night = @saved_family.value.night

// Everyone who has joined tonight, by id, including those who have gone.
pub live members = @saved_family.value.members

// Those who are still here, in order. An id isn't a position in this list.
pub live animals = still_here(@members)

fn still_here(everyone: [Creature]) -> List<Animal> {
  var here = List<Animal>()
  for id, member in everyone {
    if member.is_gone { continue }
    Creature { name, hands, birth, .. } = member
    here.push(Animal { id, name, hands, birth, look: look.of(hands) })
  }

  here
}

pub fn find(id: Id) -> Animal? { @animals.first_where(animal => animal.id == id) }

pub live rabbit = find(rabbit_id) else panic("the rabbit never leaves")
pub live is_rabbit_alone = @animals.size == 1
pub live is_family_unreadable = @saved_family.is_unreadable
pub live species_found = Set.of(@animals.map(animal => animal.look.species)).size
pub live walls_done = @saved_progress.value.clamp(0, walls.all.size)
pub live are_dreams_open = @walls_done == walls.all.size
pub live stars = @saved_stars.value
pub live are_stars_unreadable = @saved_stars.is_unreadable

// The animal that was last introduced, born, looked at or chosen to walk. It needn't be the walker.
var chosen_id = rabbit_id

// This is none if it has gone.
pub live chosen = find(@chosen_id)

pub fn choose(id: Id) { @chosen_id = id }
pub fn forget_chosen() { @chosen_id = rabbit_id }

// Reads the saved family again, and returns whether another tab has only just started a new night,
// in which last night's deeds don't count.
fn reread_finds_new_night() -> Bool {
  known = copy @night
  @saved_family.read_again()
  @night != known
}

pub fn introduce(hands: Pair) -> Id {
  @saved_family.change(it => it.introduce(name_for(it.members.size), hands))
}

// This is none if a parent has gone, because another tab has just let it go or started a new night.
pub fn breed(left_from: Id, right_from: Id, nudge: Nudge?) -> Id? {
  if reread_finds_new_night() { return none }
  @saved_family.change(
    it => it.breed(name_for(it.members.size), left_from, right_from, nudge)
  ) catch _ {
    return none
  }
}

pub fn say_goodbye(animal: Animal) {
  if reread_finds_new_night() { return }
  meant = Creature { name: animal.name, hands: animal.hands, birth: animal.birth }
  @saved_family.change(it => it.say_goodbye(animal.id, meant))
}

pub fn first_of(kind: Species) -> Animal? {
  @animals.first_where(animal => animal.look.species == kind)
}

pub fn is_only_one(animal: Animal) -> Bool {
  @animals.all(other => other.id == animal.id or other.look.species != animal.look.species)
}

pub fn finish_wall(number: Int) {
  if reread_finds_new_night() { return }
  @saved_progress.change(done => done = max(done, number + 1))
}

// Returns whether this earned the last star of all.
pub fn finish_dream(trip: Walk, name: Str) -> Bool {
  if reread_finds_new_night() { return false }
  @saved_progress.read_again()
  @are_dreams_open and @saved_stars.change(it => it.award(trip, name) and it.are_all_lit())
}

pub fn start_new_night() {
  @saved_family.change(it => it = first_family(it.night + 1))
  @saved_progress.set(0)
  @saved_stars.set(Stars())
}
