// The wall, where an animal is led to bed with the lamp.
import icons { Icon }
import ./dream_hint { DreamHint }
import ./home
import ./play
import ./portrait { Nameplate }
import ./rules/family { Id }
import ./rules/friends { Friend }
import ./rules/species { Species }
import ./rules/walls { Hazard }
import ./stage { Stage }
import ./wall_scene
import ./words

pub view WallScreen(
  on.pose,
  on.breed,
  on.open_album,
  on.walk: Id,
  on.pair_up: (Id, Id),
  on.pose_friend: Friend,
) {
  live scene = if play.is_dreaming { play.trip.wall.title } else { "The bedroom wall" }

  // A drag that was under way when this screen last went never heard its own end.
  task forget_old_gestures { play.drop_lamp() }

  <div class="screen">
    <div class="stage dragged">
      <Stage
        tabindex="0"
        aria-label="{@scene}. Drag the lamp, or move it with the arrow keys."
        on.frame={
          play.advance(value.elapsed)
          wall_scene.paint(value)
        }
        on.pointerdown={play.grab(event)}
        on.pointermove={play.drag(event)}
        on.pointerup={play.release(event)}
        on.pointercancel={play.release(event)}
      />
      <p class="caption" role="status">
        {words.narration(play.walker.name, play.trip, play.trouble)}
      </p>
      if play.trip.is_over() {
        match play.place {
          _ if play.is_morning => <Morning on.open_album={on.open_album()}/>
          :hour(number) => <Goodnight number={number}/>
          :dream(_) if play.has_lit_last_star => <LastStar on.open_album={on.open_album()}/>
          :dream(species) => <SweetDreams species={species} on.open_album={on.open_album()}/>
        }
      }
    </div>
    <aside class="panel">
      <Hours/>
      <h2>{play.trip.wall.title}</h2>
      <p>{play.trip.wall.story}</p>
      <Nameplate animal={play.walker}/>
      <Tasks/>
      if not play.trip.is_equipped() {
        <div class="buttons">
          <button class.primary={home.is_rabbit_alone} on.click={on.pose()}>"Pose a friend"</button>
          <button disabled={home.is_rabbit_alone} on.click={on.breed()}>"Visit the nursery"</button>
        </div>
      }
      match play.trip.wall.setting {
        :bedroom(_, hint) => <details key={play.trip.wall.title}>
          <summary>"A hint"</summary>
          <p>{hint}</p>
        </details>
        :dream(species) => <DreamHint
          dream={species}
          on.walk={on.walk(value)}
          on.pair_up={on.pair_up(value)}
          on.pose={on.pose_friend(value)}
        />
      }
    </aside>
  </div>
}

fn visit(number: Int) {
  play.start_walk(:hour(number))
  Window.focus("stage")
}

// A button for each wall, as far as the night has got.
view Hours() {
  <div class="hours" role="group" aria-label="The hours of the night">
    for number, wall in walls.all key number {
      <button
        class="plain"
        class.done={number < home.walls_done}
        aria-label={wall.title}
        aria-pressed={play.place == :hour(number)}
        disabled={number > home.walls_done}
        on.click={visit(number)}
      >
        if wall.setting is :bedroom(clock, _) { "{clock}" }
      </button>
    }
  </div>
}

// What's said when a walk is over.
view Card(title: Str, children: view()) {
  <div class="goodnight">
    <h2>{title}</h2>
    children()
  </div>
}

view AlbumCard(title: Str, children: view(), on.open_album) {
  <Card title={title}>
    children()
    <button class="primary" autofocus on.click={on.open_album()}>"Open the album"</button>
  </Card>
}

view Goodnight(number: Int) {
  <Card title="Goodnight, {play.walker.name}">
    if walls.all.get(number + 1) is some(next) {
      <button class="primary" autofocus on.click={visit(number + 1)}>
        "On to {next.title.lower_ascii()}"
      </button>
    }
  </Card>
}

view Morning(on.open_album) {
  live babies = home.animals.count(animal => animal.birth is not none)

  <AlbumCard title="Good morning" on.open_album={on.open_album()}>
    <p>
      "One rabbit slipped away last night. Now there are {home.animals.size} shadows on the wall, "
      "with {@babies.with_noun("baby", "babies")} among them, and every one is just two hands."
    </p>
    <p>"Every page of the album now has a dream."</p>
  </AlbumCard>
}

view SweetDreams(species: Species, on.open_album) {
  <AlbumCard title="Sweet dreams, {play.walker.name}" on.open_album={on.open_album()}>
    <p>"The {species.title}’s page has its star. That’s {home.stars.tally()}."</p>
  </AlbumCard>
}

view LastStar(on.open_album) {
  <AlbumCard title="Every star is lit" on.open_album={on.open_album()}>
    <p>
      "{play.walker.name} has dreamed the last of the {Species.all.size} dreams. All of the rabbit’s "
      "children are asleep, and two tired hands can rest at last."
    </p>
  </AlbumCard>
}

// What this wall asks for, and how much of it the animal has.
view Tasks() {
  live wall = play.trip.wall
  live eaten = @wall.crumbs.size - play.trip.crumbs_left.size

  <ul class="tasks">
    <Task is_met={play.trip.crumbs_left.is_empty()}>
      "{@eaten} of {@wall.crumbs.size} crumbs eaten"
    </Task>
    <Task is_met={play.trip.has_the_height()}>
      <p>
        "At least {play.least_height} mm tall "
        <span class="unbroken">"({play.walker.name} is {play.trip.body.height} mm)"</span>
      </p>
    </Task>
    for hazard in Hazard.all.filter(it => @wall.hazards().has(it)) {
      <Task is_met={play.trip.body.features.has(hazard.needs)}>{words.requirement(hazard)}</Task>
    }
    if @wall.bed == :cradle {
      <Task is_met={play.trip.suits_bed()}>"A {words.sleeper(@wall)}, for the cradle"</Task>
    }
  </ul>
}

view Task(is_met: Bool, children: view()) {
  <li class.met={is_met}>
    <span role="img" aria-label={if is_met { "Yes:" } else { "Not yet:" }}>
      <Icon name={if is_met { icons.circle_check } else { icons.circle_dashed }}/>
    </span>
    children()
  </li>
}
