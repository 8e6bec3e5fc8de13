import browser
import icons { Icon }
import widgets/dialog
import widgets/tabs
import ./album_screen { AlbumScreen }
import ./chimes
import ./forgetting
import ./home { Animal }
import ./light
import ./light_screen { LightScreen }
import ./navigation { Screen }
import ./nursery
import ./nursery_screen { NurseryScreen }
import ./play
import ./portrait { Shelf }
import ./rules/family { Family, Id }
import ./rules/hand { Side }
import ./rules/names { name_for }
import ./studio
import ./studio_screen { StudioScreen }
import ./wall_screen { WallScreen }

// A baby's parents are the two that the nursery shows, each on its own side.
claim before home.breed(left, right, _) {
  nursery.parents is some(shown) and left == shown.left.id and right == shown.right.id
}

// A newcomer's name follows those of everyone who has joined tonight, even if they've gone.
claim before Family.introduce(family, name, _) { name == name_for(family.members.size) }
claim before Family.breed(family, name, _, _, _) { name == name_for(family.members.size) }

// Only the shelf and the buttons that take an animal to the wall change who is walking, unless
// the night is new or the rabbit is alone.
claim never uses play.walk_with except [pick, navigation.take_to_wall]

claim never uses play.forget_walker except [
  forgetting.forget_last_night,
  forgetting.forget_lost_family,
]

// They do that at the wall with the light off, or on the way there.
claim before play.walk_with(_) {
  navigation.go_walking called or (navigation.screen == :wall and not light.is_on)
}

// No other screen moves the walker, or sends it back to the start, except for a dream or a new
// night.
claim never uses play.advance except [WallScreen]

claim never uses play.start_walk except [
  WallScreen,
  forgetting.forget_the_walk,
  navigation.go_dreaming,
  forgetting.forget_last_night,
]

// A star is only ever asked for by the end of a walk.
claim never uses home.finish_dream except [play.record_success]

// A new night can't be undone, so no screen starts one without a yes.
claim before home.start_new_night() { dialog.confirm returned true }

action ask_to_start_new_night() {
  skip if running

  is_sure = await dialog.confirm(
    "Start a new night?",
    detail: "Every animal but the rabbit will fade away, and the album will be emptied.",
    accept: "Start again",
    is_destructive: true,
  )

  if not is_sure { return }
  home.start_new_night()
  navigation.go_walking()
}

// Nor can a goodbye, so each one takes a yes to a question that names the animal.
claim before Family.say_goodbye(_, _, meant) {
  dialog.confirm(title: "Let {meant.name} go?") returned true
}

action ask_to_let_go(animal: Animal) {
  skip if running

  warning = if home.is_only_one(animal) {
    "{animal.name} is the only {animal.look.species.title}. "
  } else {
    ""
  }

  is_sure = await dialog.confirm(
    "Let {animal.name} go?",
    detail: "{warning}This can’t be undone.",
    accept: "Say goodbye",
    decline: "Keep {animal.name}",
    is_destructive: true,
  )

  if is_sure { home.say_goodbye(animal) }
}

live is_last_of_its_kind = home.is_only_one(light.animal)

// Another tab may let that animal go, start a new night, or change whether it's the only one.
task withdraw_stale_question {
  restart on light.animal, @is_last_of_its_kind

  ask_to_let_go.stop()
}

// What the shelf is for depends on the screen.
fn pick(id: Id) {
  match navigation.screen {
    :wall if not light.is_on => play.walk_with(id)
    :studio if not light.is_on => studio.begin_copy(home.members[id].hands)
    :nursery if not light.is_on => nursery.choose_next(id)
    else => light.look_at(id)
  }
}

fn picked() -> List<Id> {
  match navigation.screen {
    :wall if not light.is_on => [play.walker.id]
    :studio if not light.is_on => []
    :nursery if not light.is_on => Side.all.filter_map(side => nursery.parents?.giver(side).id)
    else => [light.animal.id]
  }
}

fn press(event: KeyEvent) {
  if navigation.screen != :wall or light.is_on { return }
  if event.key.starts_with("Arrow") and not (event.alt or event.ctrl or event.meta) {
    event.prevent_default()
    play.hold_key(event.key)
  }
}

// A click, a tap, Enter or Space on Wall hands the arrow keys to the lamp, and stepping onto it
// doesn't. The tabs report both alike, and stop their clicks, so this hears a click on its way
// down.
fn walk_when_wall_is_pressed(nav: HTMLElement) {
  nav.on_click(event => {
    pressed = event.target?.as<Element>()?.closest("[role=tab]") else return
    if pressed.text_content == Screen.wall.title { navigation.go_walking() }
  }, capture: true)
}

view Page() {
  <main class="bedroom dark" on.keydown={press(event)} on.keyup={play.release_key(event.key)}>
    <header id="masthead">
      <h1>"The Shadow Rabbit’s Children"</h1>
      // The arrow keys belong to the tabs while one has the focus.
      <nav on.keydown={event.stop_propagation()} on.mount={walk_when_wall_is_pressed(element)}>
        <tabs.Tabs
          id="screens"
          aria-label="Screens"
          items={Screen.all}
          selected={navigation.screen}
          on.select={navigation.show(value)}
        >
          view label(tab) { <Icon name={tab.icon}/>{tab.title} }
        </tabs.Tabs>
      </nav>
      <div class="switches"><SoundSwitch/><LightSwitch/></div>
    </header>
    if home.is_family_unreadable {
      <p class="alert warning" role="alert">
        "The saved family couldn’t be read, so {home.rabbit.name} is starting again alone."
      </p>
    }
    <tabs.Panel id="screens">
      match navigation.screen {
        _ if light.is_on => <LightScreen
          animal={light.animal}
          on.walk={navigation.take_to_wall(value)}
          on.let_go={ask_to_let_go(light.animal)}
        />
        :wall => <WallScreen
          on.pose={navigation.show(:studio)}
          on.breed={navigation.show(:nursery)}
          on.open_album={navigation.show(:album)}
          on.walk={navigation.take_to_wall(value)}
          on.pair_up={navigation.pair_up(value.0, value.1)}
          on.pose_friend={navigation.pose_friend(value)}
        />
        :studio => <StudioScreen on.introduce={navigation.introduce()}/>
        :nursery => <NurseryScreen
          on.pose={navigation.show(:studio)}
          on.walk={navigation.take_to_wall(value)}
        />
        :album => <AlbumScreen
          on.open={navigation.reveal_hands(value)}
          on.dream={navigation.go_dreaming(value)}
          on.new_night={ask_to_start_new_night()}
        />
      }
    </tabs.Panel>
    if navigation.screen != :album or light.is_on {
      <Shelf picked={picked()} hidden={nursery.arriving} on.pick={pick(value)}/>
    }
    <dialog.ConfirmDialog/>
  </main>
}

view LightSwitch() {
  <button class="light-switch" class.on={light.is_on} on.click={navigation.switch_light()}>
    <Icon name={icons.lightbulb}/>
    <span>
      if light.is_on { "Turn off the light" } else { "Turn on the light" }
    </span>
  </button>
}

view SoundSwitch() {
  <button
    class="ghost icon"
    aria-label="Mute"
    aria-pressed={chimes.is_muted}
    on.click={chimes.toggle()}
  >
    <Icon name={if chimes.is_muted { icons.volume_x } else { icons.volume_2 }}/>
  </button>
}
