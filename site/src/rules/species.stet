// A species is a set of features, so there's one for each of the 32 ways to combine them.
import ./anatomy { Feature }

pub table Species | title: Str        | features: [Feature] {
  pebble          | "Pebble"          | []
  hushling        | "Hushling"        | [:ears]
  tadpole         | "Tadpole"         | [:eye]
  crocodile       | "Crocodile"       | [:jaws]
  spider          | "Spider"          | [:legs]
  dove            | "Dove"            | [:wing]
  rabbit          | "Rabbit"          | [:ears, :eye]
  wolf            | "Wolf"            | [:ears, :jaws]
  fawn            | "Fawn"            | [:ears, :legs]
  moth            | "Moth"            | [:ears, :wing]
  goose           | "Goose"           | [:eye, :jaws]
  peeper_crab     | "Peeper Crab"     | [:eye, :legs]
  owlet           | "Owlet"           | [:eye, :wing]
  snapbeetle      | "Snapbeetle"      | [:jaws, :legs]
  pterodactyl     | "Pterodactyl"     | [:jaws, :wing]
  daddy_longwings | "Daddy Longwings" | [:legs, :wing]
  snaphare        | "Snaphare"        | [:ears, :eye, :jaws]
  jackalope       | "Jackalope"       | [:ears, :eye, :legs]
  flutterbun      | "Flutterbun"      | [:ears, :eye, :wing]
  moonhound       | "Moonhound"       | [:ears, :jaws, :legs]
  bat             | "Bat"             | [:ears, :jaws, :wing]
  cricket         | "Cricket"         | [:ears, :legs, :wing]
  ostrich         | "Ostrich"         | [:eye, :jaws, :legs]
  swan            | "Swan"            | [:eye, :jaws, :wing]
  heron           | "Heron"           | [:eye, :legs, :wing]
  mantis          | "Mantis"          | [:jaws, :legs, :wing]
  night_mare      | "Night Mare"      | [:ears, :eye, :jaws, :legs]
  gargoyle        | "Gargoyle"        | [:ears, :eye, :jaws, :wing]
  pegasus         | "Pegasus"         | [:ears, :eye, :legs, :wing]
  griffin         | "Griffin"         | [:ears, :jaws, :legs, :wing]
  cockatrice      | "Cockatrice"      | [:eye, :jaws, :legs, :wing]
  dream_dragon    | "Dream Dragon"    | [:ears, :eye, :jaws, :legs, :wing]
}

// `features` has to be in the order of `Feature.all`.
pub fn with_features(features: [Feature]) -> Species {
  Species.all.first_where(species => species.features == features)
    else panic("every set of features has a species")
}

pub fn Species.with_article(self) -> Text {
  if "AEIOU".has(@title[0]) { "an {@title}" } else { "a {@title}" }
}

expect Species.owlet.with_article() == "an Owlet" and Species.bat.with_article() == "a Bat"
