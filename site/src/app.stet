import icons { Icon }
import widgets/tabs
import ./home
import ./light_screen { LightScreen }
import ./play
import ./portrait { Shelf }
import ./rules/family { Id }
import ./studio
import ./studio_screen { StudioScreen }
import ./wall_screen { WallScreen }

table Screen | title: Str | icon: icons.Drawing {
  wall       | "Wall"     | icons.lamp
  studio     | "Pose"     | icons.hand
}

var screen = Screen.wall
var is_light_on = false

fn show(next: Screen) {
  @screen = next
  @is_light_on = false
}

fn introduce() {
  home.choose(home.introduce(studio.draft))
  show(:wall)
}

// What a press on the shelf means depends on the screen.
fn pick(id: Id) {
  if @screen == :studio and not @is_light_on { return studio.begin_copy(home.animals[id].hands) }
  home.choose(id)
}

live picked: List<Id> = if @screen == :studio and not @is_light_on { [] } else { [home.chosen.id] }

fn press(event: KeyEvent) {
  if @screen != :wall or @is_light_on { return }
  if event.key.starts_with("Arrow") and not (event.alt or event.ctrl or event.meta) {
    event.prevent_default()
    play.hold_key(event.key)
  }
}

view Page() {
  <main class="bedroom dark" on.keydown={press(event)} on.keyup={play.release_key(event.key)}>
    <header class="masthead">
      <h1>"The Shadow Rabbit’s Children"</h1>
      // The arrow keys belong to the tabs while one has the focus.
      <nav on.keydown={event.stop_propagation()}>
        <tabs.Tabs
          id="screens"
          aria-label="Screens"
          items={Screen.all}
          selected={@screen}
          on.select={show(value)}
        >
          view label(tab) { <Icon name={tab.icon}/>{tab.title} }
        </tabs.Tabs>
      </nav>
      <LightSwitch/>
    </header>
    <tabs.Panel id="screens">
      match @screen {
        _ if @is_light_on => <LightScreen/>
        :wall => <WallScreen/>
        :studio => <StudioScreen on.introduce={introduce()}/>
      }
    </tabs.Panel>
    <Shelf picked={@picked} on.pick={pick(value)}/>
  </main>
}

view LightSwitch() {
  <button class="light-switch" class.on={@is_light_on} on.click={@is_light_on = not @is_light_on}>
    <Icon name={icons.lightbulb}/>
    if @is_light_on { "Turn off the light" } else { "Turn on the light" }
  </button>
}
