// A page for every species, filled in as each is found.
import icons { Icon }
import ./home
import ./portrait { Portrait }
import ./rules/family { Id }
import ./rules/species { Species }

pub view AlbumScreen(on.open: Id, on.dream: Species, on.new_night) {
  <div class="album">
    <header>
      <hgroup>
        <h2>"{home.species_found} of {Species.all.size} species found"</h2>
        <p>
          "Each mix of features is a species. Choose one that you’ve found to see how it’s posed."
        </p>
      </hgroup>
      <button class="ghost" on.click={on.new_night()}>"Start a new night"</button>
    </header>
    <p class="dreams">
      if home.are_dreams_open {
        <Icon name={icons.star}/>{home.stars.tally()}
      } else {
        "Dreams open in the morning, once all seven walls are done."
      }
    </p>
    if home.are_stars_unreadable {
      <p class="alert warning" role="alert">"The saved stars couldn’t be read."</p>
    }
    <ul>
      for species in Species.all {
        <li>
          <Entry species={species} on.open={on.open(value)}/>
          if home.stars.dreamer(species) is some(name) {
            <p class="star"><Icon name={icons.star}/>"Dreamed by {name}"</p>
          }
          if home.are_dreams_open {
            <button
              class="small dream"
              aria-label="Dream of the {species.title}"
              on.click={on.dream(species)}
            >
              <Icon name={icons.cloud_moon}/>
              "Dream"
            </button>
          }
        </li>
      }
    </ul>
  </div>
}

view Entry(species: Species, on.open: Id) {
  live features = if species.features.is_empty() {
    "no features"
  } else {
    species.features.map(it => it.name).join(", ")
  }

  if home.first_of(species) is some(animal) {
    <button class="plain tile" on.click={on.open(animal.id)}>
      <Portrait look={animal.look}/>
      <span>{species.title}</span>
      <small>{@features}</small>
    </button>
  } else {
    <div class="tile unknown">
      <span class="portrait" role="img" aria-label="Not found yet">"?"</span>
      <small>{@features}</small>
    </div>
  }
}
