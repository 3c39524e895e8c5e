// How the page puts a log's contents into words.

pub fn window_name(name: Str) -> Str {
  if name.is_empty() { "Unnamed window" } else { name }
}

// Gives a shape to characters that have none.
pub fn visible(text: Str) -> Text { text.replace(" ", "·").replace("\n", "↵").replace("\t", "⇥") }
