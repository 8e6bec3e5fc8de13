// What the page says about a walk.
import ./rules/species
import ./rules/walk { Trouble, Walk }
import ./rules/walls { Hazard, Wall }

pub table requirement(hazard: Hazard) -> Str {
  :cat    => "Ears, to hear when the cat’s asleep"
  :dark   => "An eye, to see in the dark"
  :ribbon => "Jaws, to bite through the ribbon"
  :milk   => "Legs, to wade through the milk"
  :tower  => "A wing, to fly over the blocks"
}

table excuse(hazard: Hazard) -> Str {
  :cat    => "has no ears, and can’t tell if the cat is really asleep"
  :dark   => "has no eye, and won’t go into the dark"
  :ribbon => "has no jaws to bite through the ribbon"
  :milk   => "has no legs long enough for the milk"
  :tower  => "has no wing to fly over the blocks"
}

// Whom a wall's cradle is for.
pub fn sleeper(wall: Wall) -> Text {
  if wall.dreamer() is some(dreamer) { "baby {dreamer.title}" } else { "baby" }
}

// A title as it's written in the middle of a sentence.
pub fn mention(wall: Wall) -> Text { wall.title[..1].lower_ascii() + wall.title[1..] }

pub fn narration(name: Str, trip: Walk, trouble: Trouble?) -> Text {
  if trip.is_over() { return "{name} is fed and fast asleep." }
  if trouble is some(found) { return complaint(name, found, trip) }
  if trip.crumbs_left.is_empty() {
    return "That’s every crumb. Now lead {name} to the {trip.wall.bed.name}."
  }

  "Drag the lamp, or use the arrow keys, to lead {name} to the crumbs."
}

fn complaint(name: Str, trouble: Trouble, trip: Walk) -> Text {
  match trouble {
    :too_tall_for_doorway =>
      "{name} is too tall for this doorway. Pull the lamp back from the wall."
    :held_by_doorway => "There’s no room to grow in a doorway."
    :stopped_by(hazard) => "{name} {excuse(hazard)}."
    :crumb_too_high =>
      "That crumb is too high. Push the lamp toward the wall, and {name} will grow."
    :crumb_too_low => "That crumb is too low. Pull the lamp back, and {name} will shrink."
    :crumb_out_of_reach =>
      "{name} is the wrong shape for that crumb, at any size. Try another animal."
    :not_a_baby => "The cradle is for a baby, and {name} is grown up. Visit the nursery."
    :not_the_dreamer(dreamer) => {
      kind = species.with_features(trip.body.features)
      fault = if kind == dreamer { "grown up" } else { kind.with_article() }
      "The cradle is for a baby {dreamer.title}, and {name} is {fault}."
    }
    :still_hungry =>
      "{name} won’t sleep with {trip.crumbs_left.size.with_noun("crumb", "crumbs")} left behind."
  }
}
