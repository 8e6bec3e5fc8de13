import browser
import icons { Icon }
import widgets/dialog
import widgets/tabs
import ./album_screen { AlbumScreen }
import ./chimes
import ./forgetting
import ./home { Animal }
import ./light_screen { LightScreen }
import ./nursery
import ./nursery_screen { NurseryScreen }
import ./play
import ./portrait { Shelf }
import ./rules/family { Family, Id, rabbit_id }
import ./rules/friends { Friend }
import ./rules/hand { Side }
import ./rules/names { name_for }
import ./rules/species { Species }
import ./studio
import ./studio_screen { StudioScreen }
import ./wall_screen { WallScreen }

table Screen | title: Str | icon: icons.Drawing {
  wall       | "Wall"     | icons.lamp
  studio     | "Pose"     | icons.hand
  nursery    | "Nursery"  | icons.baby
  album      | "Album"    | icons.book_open
}

type Light = off | on_walker | on_chosen

var screen = Screen.wall
var light = Light.off

live is_light_on = @light != :off
live under_light = if @light == :on_walker { play.walker } else { home.chosen else play.walker }
live is_last_of_its_kind = home.is_only_one(@under_light)

fn show(next: Screen) {
  @screen = next
  @light = :off
  Window.scroll_into_view("masthead")
}

// At the wall, the light is for looking at the walker, and in the nursery, at the new baby.
fn switch_light() {
  @light = if @is_light_on { :off } else if @screen == :wall { :on_walker } else { :on_chosen }
  if @is_light_on and @screen == :nursery and nursery.baby is some(baby) { home.choose(baby.id) }
}

fn go_walking() {
  show(:wall)
  Window.focus("stage")
}

fn take_to_wall(id: Id) {
  go_walking()
  play.walk_with(id)
}

fn go_dreaming(species: Species) {
  play.start_walk(:dream(species))
  go_walking()
}

// A new friend is taken to meet the rabbit.
fn introduce() {
  friend = home.introduce(studio.draft)
  home.choose(friend)
  pair_up(rabbit_id, friend)
}

fn pair_up(left: Id, right: Id) {
  nursery.pair_up(left, right)
  show(:nursery)
}

fn pose_friend(friend: Friend) {
  studio.begin_friend(friend)
  show(:studio)
}

fn look_at(id: Id) {
  home.choose(id)
  @light = :on_chosen
}

fn reveal_hands(id: Id) {
  look_at(id)
  Window.scroll_into_view("masthead")
}

// A baby's parents are the two that the nursery shows, each on its own side.
claim before home.breed(left, right, _) {
  nursery.parents is some(shown) and left == shown.left.id and right == shown.right.id
}

// A newcomer's name follows those of everyone who has joined tonight, even if they've gone.
claim before Family.introduce(family, name, _) { name == name_for(family.members.size) }
claim before Family.breed(family, name, _, _, _) { name == name_for(family.members.size) }

// Only the shelf and the buttons that take an animal to the wall change who is walking, unless
// the night is new or the rabbit is alone.
claim never uses play.walk_with except [pick, take_to_wall]

claim never uses play.forget_walker except [
  forgetting.forget_last_night,
  forgetting.forget_lost_family,
]

// They do that at the wall with the light off, or on the way there.
claim before play.walk_with(_) { go_walking called or (@screen == :wall and not @is_light_on) }

// No other screen moves the walker, or sends it back to the start, except for a dream or a new
// night.
claim never uses play.advance except [WallScreen]

claim never uses play.start_walk except [
  WallScreen,
  forgetting.forget_the_walk,
  go_dreaming,
  forgetting.forget_last_night,
]

// A star is only ever asked for by the end of a walk.
claim never uses home.finish_dream except [play.record_success]

// A new night can't be undone, so no screen starts one without a yes.
claim before home.start_new_night() { dialog.confirm returned true }

action ask_to_start_new_night() {
  skip if running

  is_sure = await dialog.confirm(
    "Start a new night?",
    detail: "Every animal but the rabbit will fade away, and the album will be emptied.",
    accept: "Start again",
    is_destructive: true,
  )

  if not is_sure { return }
  home.start_new_night()
  go_walking()
}

// Nor can a goodbye, so each one takes a yes to a question that names the animal.
claim before Family.say_goodbye(_, _, meant) {
  dialog.confirm(title: "Let {meant.name} go?") returned true
}

action ask_to_let_go(animal: Animal) {
  skip if running

  warning = if home.is_only_one(animal) {
    "{animal.name} is the only {animal.look.species.title}. "
  } else {
    ""
  }

  is_sure = await dialog.confirm(
    "Let {animal.name} go?",
    detail: "{warning}This can’t be undone.",
    accept: "Say goodbye",
    decline: "Keep {animal.name}",
    is_destructive: true,
  )

  if is_sure { home.say_goodbye(animal) }
}

// Another tab may let that animal go, start a new night, or change whether it's the only one.
task withdraw_stale_question {
  restart on @under_light, @is_last_of_its_kind

  ask_to_let_go.stop()
}

// What the shelf is for depends on the screen.
fn pick(id: Id) {
  match @screen {
    :wall if not @is_light_on => play.walk_with(id)
    :studio if not @is_light_on => studio.begin_copy(home.members[id].hands)
    :nursery if not @is_light_on => nursery.choose_next(id)
    else => look_at(id)
  }
}

fn picked() -> List<Id> {
  match @screen {
    :wall if not @is_light_on => [play.walker.id]
    :studio if not @is_light_on => []
    :nursery if not @is_light_on => Side.all.filter_map(side => nursery.parents?.giver(side).id)
    else => [@under_light.id]
  }
}

fn press(event: KeyEvent) {
  if @screen != :wall or @is_light_on { return }
  if event.key.starts_with("Arrow") and not (event.alt or event.ctrl or event.meta) {
    event.prevent_default()
    play.hold_key(event.key)
  }
}

// A click, a tap, Enter or Space on Wall hands the arrow keys to the lamp, and stepping onto it
// doesn't. The tabs report both alike, and stop their clicks, so this hears a click on its way
// down.
fn walk_when_wall_is_pressed(nav: HTMLElement) {
  nav.on_click(event => {
    pressed = event.target?.as<Element>()?.closest("[role=tab]") else return
    if pressed.text_content == Screen.wall.title { go_walking() }
  }, capture: true)
}

view Page() {
  <main class="bedroom dark" on.keydown={press(event)} on.keyup={play.release_key(event.key)}>
    <header id="masthead">
      <h1>"The Shadow Rabbit’s Children"</h1>
      // The arrow keys belong to the tabs while one has the focus.
      <nav on.keydown={event.stop_propagation()} on.mount={walk_when_wall_is_pressed(element)}>
        <tabs.Tabs
          id="screens"
          aria-label="Screens"
          items={Screen.all}
          selected={@screen}
          on.select={show(value)}
        >
          view label(tab) { <Icon name={tab.icon}/>{tab.title} }
        </tabs.Tabs>
      </nav>
      <div class="switches"><SoundSwitch/><LightSwitch/></div>
    </header>
    if home.is_family_unreadable {
      <p class="alert warning" role="alert">
        "The saved family couldn’t be read, so {home.rabbit.name} is starting again alone."
      </p>
    }
    <tabs.Panel id="screens">
      match @screen {
        _ if @is_light_on => <LightScreen
          animal={@under_light}
          on.walk={take_to_wall(value)}
          on.let_go={ask_to_let_go(@under_light)}
        />
        :wall => <WallScreen
          on.pose={show(:studio)}
          on.breed={show(:nursery)}
          on.open_album={show(:album)}
          on.walk={take_to_wall(value)}
          on.pair_up={pair_up(value.0, value.1)}
          on.pose_friend={pose_friend(value)}
        />
        :studio => <StudioScreen on.introduce={introduce()}/>
        :nursery => <NurseryScreen on.pose={show(:studio)} on.walk={take_to_wall(value)}/>
        :album => <AlbumScreen
          on.open={reveal_hands(value)}
          on.dream={go_dreaming(value)}
          on.new_night={ask_to_start_new_night()}
        />
      }
    </tabs.Panel>
    if @screen != :album or @is_light_on {
      <Shelf picked={picked()} hidden={nursery.arriving} on.pick={pick(value)}/>
    }
    <dialog.ConfirmDialog/>
  </main>
}

view LightSwitch() {
  <button class="light-switch" class.on={@is_light_on} on.click={switch_light()}>
    <Icon name={icons.lightbulb}/>
    <span>
      if @is_light_on { "Turn off the light" } else { "Turn on the light" }
    </span>
  </button>
}

view SoundSwitch() {
  <button
    class="ghost icon"
    aria-label="Mute"
    aria-pressed={chimes.is_muted}
    on.click={chimes.toggle()}
  >
    <Icon name={if chimes.is_muted { icons.volume_x } else { icons.volume_2 }}/>
  </button>
}
