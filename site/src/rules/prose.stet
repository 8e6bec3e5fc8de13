// Small pieces of English that any sentence may need.

pub fn listed(items: [Text]) -> Text {
  last = items.last() else return ""
  if items.size == 1 { last } else { "{items[..items.size - 1].join(", ")} and {last}" }
}

pub fn capitalized(text: Str) -> Text { text[..1].upper_ascii() + text[1..] }
