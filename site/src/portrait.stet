// Small pictures of animals and their hands, and what's written beside them.
import icons { Icon }
import ./home { Animal }
import ./paint/hands
import ./rules/anatomy { Feature }
import ./rules/bones
import ./rules/family { Birth }
import ./rules/hand { Hand, Side }
import ./rules/look { Look }
import ./rules/recipe

pub view Portrait(look: Look) {
  live box = look.bounds

  <svg
    class="portrait"
    viewBox="{@box.left} {@box.top} {@box.width()} {@box.height()}"
    aria-hidden="true"
  >
    <path d={look.path}/>
  </svg>
}

pub view HandPicture(hand: Hand, side: Side) {
  live box = bones.bounds(bones.of_hand(hand))

  <svg
    class="hand"
    viewBox="{@box.left - 3.0} {@box.top - 3.0} {@box.width() + 6.0} {@box.height() + 6.0}"
    fill={hands.skin(side).fill}
    stroke={hands.skin(side).crease}
    aria-hidden="true"
  >
    for i, layer in hands.layers(hand) key i { <path d={layer}/> }
  </svg>
}

table icon_of(feature: Feature) -> icons.Drawing {
  :ears => icons.ear
  :eye  => icons.eye
  :jaws => icons.chevron_left
  :legs => icons.footprints
  :wing => icons.feather
}

pub view Features(features: [Feature]) {
  <ul class="features" aria-label="Features">
    for feature in features {
      <li><Icon name={icon_of(feature)}/>{feature.name}</li>
    }
    if features.is_empty() { <li>"no features"</li> }
  </ul>
}

pub view Traits(look: Look) {
  <div class="traits">
    <Features features={look.species.features}/>
    <span class="height">"{look.height} mm tall"</span>
  </div>
}

// An animal's picture, name, species, features and height.
pub view Nameplate(animal: Animal) {
  <div class="nameplate">
    <Portrait look={animal.look}/>
    <div>
      <h3>{animal.title()}</h3>
      <Traits look={animal.look}/>
    </div>
  </div>
}

pub view BirthRecord(birth: Birth) {
  <p class="record">
    "Left hand from {home.members[birth.left_from].name}, and right hand from "
    "{home.members[birth.right_from].name}. "
    if birth.change is some(change) {
      {recipe.describe(change)}
    } else {
      "Nothing changed at birth."
    }
  </p>
}
