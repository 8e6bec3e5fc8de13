import ./family { Id }

const names: List<Text> = [
  "Clover", "Barnaby", "Pip", "Tansy", "Soot", "Bramble", "Wick", "Mabel", "Inky", "Juniper",
  "Smudge", "Nutmeg", "Fable", "Ember", "Thimble", "Dusk", "Marlow", "Button", "Sorrel", "Tuppence",
  "Velvet", "Cinder", "Hazel", "Quill", "Moss", "Doodle", "Pepper", "Lull", "Fig", "Midge",
]

// No two animals share a name. When the names run out, they come round again with a number.
pub fn name_for(id: Id) -> Text {
  (name, round) = (names[id % names.size], id / names.size + 1)
  if round == 1 { name } else { "{name} {round}" }
}

expect name_for(0) == "Clover" and name_for(31) == "Barnaby 2"
expect Set.of(List.filled_by(200, id => name_for(id))).size == 200
