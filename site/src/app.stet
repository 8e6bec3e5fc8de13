import icons { Icon }
import ./light_screen { LightScreen }
import ./play
import ./portrait { Shelf }
import ./wall_screen { WallScreen }

var is_light_on = false

fn press(event: KeyEvent) {
  if @is_light_on { return }
  if event.key.starts_with("Arrow") and not (event.alt or event.ctrl or event.meta) {
    event.prevent_default()
    play.hold_key(event.key)
  }
}

view Page() {
  <main class="bedroom dark" on.keydown={press(event)} on.keyup={play.release_key(event.key)}>
    <header class="masthead">
      <h1>"The Shadow Rabbit’s Children"</h1>
      <button
        class="light-switch"
        class.on={@is_light_on}
        on.click={@is_light_on = not @is_light_on}
      >
        <Icon name={icons.lightbulb}/>
        if @is_light_on { "Turn off the light" } else { "Turn on the light" }
      </button>
    </header>
    if @is_light_on { <LightScreen/> } else { <WallScreen/> }
    <Shelf/>
  </main>
}
