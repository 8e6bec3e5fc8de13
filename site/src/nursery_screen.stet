// Where two animals each give a hand to a baby.
import icons { Icon }
import ./home { Animal }
import ./nursery { Parents }
import ./nursery_scene
import ./play
import ./portrait { BirthRecord, Features, HandPicture, Nameplate }
import ./rules/anatomy { Feature }
import ./rules/family { Id }
import ./rules/hand { Side }
import ./rules/prose { capitalized }
import ./stage { Stage }
import ./words

// A baby that was born on an earlier visit is shown as if this many seconds had gone by.
const long_ago = 60.0

pub view NurseryScreen(on.pose, on.walk: Id) {
  var age = long_ago

  live newborn = if nursery.give_birth.running { none } else { nursery.baby }

  fn make_baby() {
    if nursery.give_birth.running { return }
    @age = if stage.is_motion_reduced { long_ago } else { 0.0 }
    nursery.give_birth()
    Window.scroll_into_view("stage")
  }

  <div class="screen">
    <div class="stage">
      <Stage
        aria-label="The parents, on either side of a cradle"
        on.frame={
          @age += value.elapsed
          nursery_scene.paint(value, @age)
        }
      />
      <p class="caption" role="status">{caption(@newborn)}</p>
    </div>
    <aside class="panel">
      <h2>"The nursery"</h2>
      <Wanted/>
      if nursery.parents is some(parents) {
        for side in Side.all { <ParentChoice parents={parents} side={side}/> }
        <div class="buttons">
          <button on.click={nursery.swap()}><Icon name={icons.arrow_up_down}/>"Swap"</button>
          <button
            class.primary={@newborn is none}
            aria-disabled={nursery.give_birth.running}
            on.click={make_baby()}
          >
            "Make a baby"
          </button>
        </div>
        if @newborn is some(baby) {
          <Newborn baby={baby} on.walk={on.walk(baby.id)}/>
        } else {
          <p class="muted">
            "Ears, eyes and jaws belong to the outline, and not to either hand. They can appear where two hands meet, or vanish where one covers the other."
          </p>
        }
      } else {
        <p>
          "A baby takes one hand from each of two parents, and {home.rabbit.name} is all alone."
        </p>
        <button class="primary" on.click={on.pose()}>"Pose a friend"</button>
      }
    </aside>
  </div>
}

fn caption(newborn: Animal?) -> Text {
  if nursery.parents is none { return "It takes two." }
  baby = newborn else return "What will these two hands make together?"
  species = baby.look.species
  if not nursery.is_new_species { return "It’s {species.with_article()}!" }
  "It’s {species.with_article()}, a new species! Turn on the light to see how it’s posed."
}

// What the wall that's being walked asks of an animal.
view Wanted() {
  live needs =
    Feature.all.filter(feature => play.trip.wall.hazards().any(it => it.needs == feature))

  <div class="wanted">
    <small>"Wanted for {words.mention(play.trip.wall)}"</small>
    <div class="traits">
      if play.is_dreaming { <strong>"A {words.sleeper(play.trip.wall)}"</strong> }
      if not @needs.is_empty() { <Features features={@needs}/> }
      <span class="height">"at least {play.least_height} mm tall"</span>
    </div>
  </div>
}

view ParentChoice(parents: Parents, side: Side) {
  <div class="parent">
    <HandPicture hand={parents.giver(side).hands.hand(side)} side={side}/>
    <label>
      "{capitalized(side.name)} hand from"
      <select value={parents.giver(side).id} on.change={nursery.choose(side, value)}>
        for animal in home.animals {
          <option value={animal.id}>{animal.title()}</option>
        }
      </select>
    </label>
  </div>
}

view Newborn(baby: Animal, on.walk) {
  <Nameplate animal={baby}/>
  if baby.birth is some(birth) { <BirthRecord birth={birth}/> }
  <button class="primary" on.click={on.walk()}>"Take {baby.name} to the wall"</button>
}
