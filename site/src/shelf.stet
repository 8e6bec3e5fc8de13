// The shelf on which the family waits, and what a pick from it does.
import ./home
import ./light
import ./navigation { Screen }
import ./nursery
import ./play
import ./portrait { Portrait }
import ./rules/family { Id }
import ./rules/hand { Side }
import ./studio

type Purpose = walking | copying | pairing | looking

table purpose_of(screen: Screen, is_light_on: Bool) -> Purpose {
  :wall    | false => :walking
  :studio  | false => :copying
  :nursery | false => :pairing
  _        | _     => :looking
}

live purpose = purpose_of(navigation.screen, light.is_on)

live picked: List<Id> = match @purpose {
  :walking => [play.walker.id]
  :copying => []
  :pairing => Side.all.filter_map(side => nursery.parents?.giver(side).id)
  :looking => [light.animal.id]
}

fn pick(id: Id) {
  match @purpose {
    :walking => play.walk_with(id)
    :copying => studio.begin_copy(home.members[id].hands)
    :pairing => nursery.choose_next(id)
    :looking => light.look_at(id)
  }
}

pub view Shelf() {
  <div class="shelf" role="group" aria-label="The family">
    for animal in home.animals {
      if animal.id == nursery.arriving { continue }
      <button
        class="plain tile"
        aria-label={animal.title()}
        aria-pressed={@picked.has(animal.id)}
        on.click={pick(animal.id)}
      >
        <Portrait look={animal.look}/>
        <span>{animal.name}</span>
        <small>{animal.look.species.title}</small>
      </button>
    }
  </div>
}
