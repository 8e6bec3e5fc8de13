import ./play
import ./portrait { Shelf }
import ./wall_screen { WallScreen }

fn press(event: KeyEvent) {
  if event.key.starts_with("Arrow") and not (event.alt or event.ctrl or event.meta) {
    event.prevent_default()
    play.hold_key(event.key)
  }
}

view Page() {
  <main class="bedroom dark" on.keydown={press(event)} on.keyup={play.release_key(event.key)}>
    <header class="masthead">
      <h1>"The Shadow Rabbit’s Children"</h1>
    </header>
    <WallScreen/>
    <Shelf/>
  </main>
}
