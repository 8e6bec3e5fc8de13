// The four screens, and the ways from one to another.
import icons
import ./home
import ./light
import ./nursery
import ./play
import ./rules/family { Id, rabbit_id }
import ./rules/friends { Friend }
import ./rules/species { Species }
import ./studio

pub table Screen | title: Str | icon: icons.Drawing {
  wall           | "Wall"     | icons.lamp
  studio         | "Pose"     | icons.hand
  nursery        | "Nursery"  | icons.baby
  album          | "Album"    | icons.book_open
}

pub var screen = Screen.wall

pub fn show(next: Screen) {
  @screen = next
  light.turn_off()
  Window.scroll_into_view("masthead")
}

// At the wall, the light is for looking at the walker, and in the nursery, at the new baby.
pub fn switch_light() {
  match @screen {
    _ if light.is_on => light.turn_off()
    :wall => light.shine_on_walker()
    :nursery if nursery.baby is some(baby) => light.look_at(baby.id)
    else => light.shine_on_chosen()
  }
}

pub fn go_walking() {
  show(:wall)
  Window.focus("stage")
}

pub fn take_to_wall(id: Id) {
  go_walking()
  play.walk_with(id)
}

pub fn go_dreaming(species: Species) {
  play.start_walk(:dream(species))
  go_walking()
}

// A new friend is taken to meet the rabbit.
pub fn introduce() {
  friend = home.introduce(studio.draft)
  home.choose(friend)
  pair_up(rabbit_id, friend)
}

pub fn pair_up(left: Id, right: Id) {
  nursery.pair_up(left, right)
  show(:nursery)
}

pub fn pose_friend(friend: Friend) {
  studio.begin_friend(friend)
  show(:studio)
}

pub fn reveal_hands(id: Id) {
  light.look_at(id)
  Window.scroll_into_view("masthead")
}
