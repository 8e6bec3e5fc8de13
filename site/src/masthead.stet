// The top of the page, which has its title, the way to each screen and two switches.
import browser
import icons { Icon }
import widgets/tabs
import ./arrow_keys
import ./chimes
import ./light
import ./navigation { Screen }

pub view Masthead() {
  <header id="masthead">
    <h1>"The Shadow Rabbit’s Children"</h1>
    // The arrow keys belong to the tabs while one has the focus.
    <nav on.keydown={event.stop_propagation()} on.mount={arrow_keys.hand_over_at_wall(element)}>
      <tabs.Tabs
        id="screens"
        aria-label="Screens"
        items={Screen.all}
        selected={navigation.screen}
        on.select={navigation.show(value)}
      >
        view label(screen) { <Icon name={screen.icon}/>{screen.title} }
      </tabs.Tabs>
    </nav>
    <div class="switches"><SoundSwitch/><LightSwitch/></div>
  </header>
}

view LightSwitch() {
  <button class="light-switch" class.on={light.is_on} on.click={navigation.switch_light()}>
    <Icon name={icons.lightbulb}/>
    <span>
      if light.is_on { "Turn off the light" } else { "Turn on the light" }
    </span>
  </button>
}

view SoundSwitch() {
  <button
    class="ghost icon"
    aria-label="Mute"
    aria-pressed={chimes.is_muted}
    on.click={chimes.toggle()}
  >
    <Icon name={if chimes.is_muted { icons.volume_x } else { icons.volume_2 }}/>
  </button>
}
