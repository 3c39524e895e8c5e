// How the page puts a log's contents into words.
import unicode
import ./log/event { Event }
import ./replay/state { State }

pub fn window_name(name: Str) -> Str {
  if name.is_empty() { "Unnamed window" } else { name }
}

// Gives a shape to characters that have none.
pub fn visible(text: Str) -> Text { text.replace(" ", "·").replace("\n", "↵").replace("\t", "⇥") }

// What the page made of an event, given the state just before it.
pub fn meaning_of(event: Event, before: State) -> Text {
  match event.change {
    :down(stroke) if before.keyboard.is_repeat(stroke, event.time) => "{stroke.key.name} repeats"
    :down(stroke) => "{stroke.key.name} pressed"
    :up(stroke) if stroke.mark == :repeat => "{stroke.key.name} still held"
    :up(stroke) => "{stroke.key.name} released"
    :focus(window) => "{window_name(window)} focused"
    :blur(window) =>
      "{window_name(if window.is_empty() { before.focus.window } else { window })} blurred"
    :text(text) => "Typed “{visible(text)}”"
    :delete(count) => "Deleted {Int(count).with_noun("character", "characters")}"
    :compose_start => "Composition started"
    :compose_update(draft) => "Composing “{visible(draft)}”"
    :compose_end("") => "Composition canceled"
    :compose_end(text) => "Composed “{visible(text)}”"
    :shortcut(name) => "Shortcut {name} fired"
  }
}

// The last of a long text, since laying out all of it would slow the cursor down.
pub fn ending_of(text: Str, most_bytes: Size) -> Text {
  if text.size <= most_bytes { return text }
  "…" + text[unicode.grapheme_start(text, text.size - most_bytes)..]
}

expect ending_of("déjà", 6) == "déjà"
expect ending_of("déjà", 4) == "…éjà"
