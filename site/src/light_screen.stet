// The room with the light on, which shows the hands behind an animal.
import ./home { Animal }
import ./paint/brush
import ./paint/diagram
import ./paint/hands
import ./paint/room
import ./play
import ./portrait { BirthRecord, HandPicture }
import ./rules/family { Id, rabbit_id }
import ./rules/hand { Side }
import ./rules/prose { capitalized }
import ./rules/recipe
import ./stage { Frame, Stage }

// The hands take this many seconds to come out from behind their shadow.
const unveiling_time = 0.9

pub view LightScreen(animal: Animal, on.walk: Id, on.let_go) {
  var seconds_shown = 0.0

  live title = animal.title()

  <div class="screen bright">
    <div class="stage">
      <Stage
        aria-label="The two hands that make {@title}, beside their shadow"
        on.frame={
          @seconds_shown += value.elapsed
          paint(
            value,
            animal,
            if stage.is_motion_reduced { 1.0 } else { @seconds_shown / unveiling_time },
          )
        }
      />
      <p class="caption">"It was two hands all along. Try it on your own wall!"</p>
      if animal.id != rabbit_id {
        <button class="goodbye" on.click={on.let_go()}>"Let {animal.name} go"</button>
      }
    </div>
    <aside class="panel" tabindex="0">
      <h2>"How to make {@title}"</h2>
      if animal.id != play.walker.id {
        <button class="primary" on.click={on.walk(animal.id)}>
          "Take {animal.name} to the wall"
        </button>
      }
      if animal.birth is some(birth) { <BirthRecord birth={birth}/> }
      for side in Side.all { <Recipe animal={animal} side={side}/> }
      <p class="wrists">{recipe.wrists(animal.hands)}</p>
    </aside>
  </div>
}

fn paint(frame: Frame, animal: Animal, progress: F64) {
  pen = frame.pen
  room.wallpaper(pen, 0.0, frame.width)
  (from, to) = (frame.layout.shadow(), frame.layout.hands())
  diagram.paint_shadow(pen, animal.look, frame.layout)

  share = 1.0 - (1.0 - min(progress, 1.0)).powi(3)
  origin = from.origin + (to.origin - from.origin) * share
  scale = from.scale + (to.scale - from.scale) * share
  brush.within(pen, origin, scale: scale, draw: () => hands.paint_pair(pen, animal.hands, :left))
  diagram.paint_labels(pen, animal.look, frame.layout)
}

view Recipe(animal: Animal, side: Side) {
  <div class="recipe {side.name}">
    <HandPicture hand={animal.hands.hand(side)} side={side}/>
    <h3>"{capitalized(side.name)} hand"</h3>
    <ul>
      for step in recipe.steps(animal.hands.hand(side)) { <li>{step}</li> }
    </ul>
  </div>
}
