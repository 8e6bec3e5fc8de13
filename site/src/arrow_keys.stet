// When the arrow keys move the lamp. Otherwise they step through the screens, or scroll.
import browser
import ./light
import ./navigation { Screen }
import ./play

pub fn steer_lamp(event: KeyEvent) {
  if navigation.screen != :wall or light.is_on { return }
  if event.key.starts_with("Arrow") and not (event.alt or event.ctrl or event.meta) {
    event.prevent_default()
    play.hold_key(event.key)
  }
}

// A click, a tap, Enter or Space on Wall hands the arrow keys to the lamp, and stepping onto it
// doesn't. The tabs report both alike, and stop their clicks, so this hears a click on its way
// down.
pub fn hand_over_at_wall(nav: HTMLElement) {
  nav.on_click(event => {
    pressed = event.target?.as<Element>()?.closest("[role=tab]") else return
    if pressed.text_content == Screen.wall.title { navigation.go_walking() }
  }, capture: true)
}
