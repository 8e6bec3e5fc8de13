// The page, and the claims about what it may do.
import widgets/dialog
import widgets/tabs
import ./album_screen { AlbumScreen }
import ./arrow_keys
import ./forgetting
import ./home
import ./light
import ./light_screen { LightScreen }
import ./masthead { Masthead }
import ./navigation
import ./nursery
import ./nursery_screen { NurseryScreen }
import ./play
import ./questions
import ./rules/family { Family }
import ./rules/names { name_for }
import ./shelf { Shelf }
import ./studio_screen { StudioScreen }
import ./wall_screen { WallScreen }

view Page() {
  <main
    class="bedroom dark"
    on.keydown={arrow_keys.steer_lamp(event)}
    on.keyup={play.release_key(event.key)}
  >
    <Masthead/>
    if home.is_family_unreadable {
      <p class="alert warning" role="alert">
        "The saved family couldn’t be read, so {home.rabbit.name} is starting again alone."
      </p>
    }
    <tabs.Panel id="screens">
      match navigation.screen {
        _ if light.is_on => <LightScreen
          animal={light.animal}
          on.walk={navigation.take_to_wall(value)}
          on.let_go={questions.ask_to_let_go(light.animal)}
        />
        :wall => <WallScreen
          on.pose={navigation.show(:studio)}
          on.breed={navigation.show(:nursery)}
          on.open_album={navigation.show(:album)}
          on.walk={navigation.take_to_wall(value)}
          on.pair_up={navigation.pair_up(value.0, value.1)}
          on.pose_friend={navigation.pose_friend(value)}
        />
        :studio => <StudioScreen on.introduce={navigation.introduce()}/>
        :nursery => <NurseryScreen
          on.pose={navigation.show(:studio)}
          on.walk={navigation.take_to_wall(value)}
        />
        :album => <AlbumScreen
          on.open={navigation.reveal_hands(value)}
          on.dream={navigation.go_dreaming(value)}
          on.new_night={questions.ask_to_start_new_night()}
        />
      }
    </tabs.Panel>
    if navigation.screen != :album or light.is_on {
      <Shelf/>
    }
    <dialog.ConfirmDialog/>
  </main>
}

// The claims below have to be in this file, since only here do they cover every screen.

// A baby's parents are the two that the nursery shows, each on its own side.
claim before home.breed(left, right, _) {
  nursery.parents is some(shown) and left == shown.left.id and right == shown.right.id
}

// A newcomer's name follows those of everyone who has joined tonight, even if they've gone.
claim before Family.introduce(family, name, _) { name == name_for(family.members.size) }
claim before Family.breed(family, name, _, _, _) { name == name_for(family.members.size) }

// Only the shelf and the buttons that take an animal to the wall change who is walking.
claim never uses play.walk_with except [shelf.pick, navigation.take_to_wall]

// They do that at the wall with the light off, or on the way there.
claim before play.walk_with(_) {
  navigation.go_walking called or (navigation.screen == :wall and not light.is_on)
}

// The walker is forgotten only in a new night, or when the rabbit is alone.
claim never uses play.forget_walker except [
  forgetting.forget_last_night,
  forgetting.forget_lost_family,
]

// No other screen moves the walker, or sends it back to the start, except for a dream or a new
// night.
claim never uses play.advance except [WallScreen]

claim never uses play.start_walk except [
  WallScreen,
  forgetting.forget_the_walk,
  navigation.go_dreaming,
  forgetting.forget_last_night,
]

// A star is only ever asked for by the end of a walk.
claim never uses home.finish_dream except [play.record_success]

// A new night can't be undone, so no screen starts one without a yes.
claim before home.start_new_night() { dialog.confirm returned true }

// Nor can a goodbye, so each one takes a yes to a question that names the animal.
claim before Family.say_goodbye(_, _, meant) {
  dialog.confirm(title: "Let {meant.name} go?") returned true
}
