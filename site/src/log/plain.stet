// The page's own format, which has an event on each line: a time, a verb and what the verb needs.
import json
import ./event { Change, Count, Event, Stroke, Unreadable }
import ./keys { Key, Modifier, modifier_of }
import ./times { read_time }

// Returns none for a line that's blank or only a comment.
pub fn read_line(line: Str) -> Event? {
  words = words_in(line)
  first = try words.first()
  time = read_time(first)
    else fail Unreadable { reason: "It should begin with a time in milliseconds." }
  verb = words.get(1) else fail Unreadable { reason: "It has a time, but no event." }
  Event { time, change: read_change(verb, words[2..]) }
}

// Whether a line begins with a time such as 14:03:07.250.
pub fn has_time_of_day(line: Str) -> Bool { line.trim().cut(':').0.parse_digits(10) is not none }

fn read_change(verb: Str, words: [Text]) -> Change {
  rest = words.join(" ")
  match verb.lower_ascii() {
    "down" | "keydown" => :down(read_stroke(words))
    "up" | "keyup" => :up(read_stroke(words))
    "focus" => :focus(rest)
    "blur" => :blur(rest)
    "text" if words.is_empty() => fail Unreadable {
      reason: "It has no text. A # or a space needs quotes.",
    }
    "text" => :text(rest)
    "delete" => :delete(read_count(rest)
      else fail Unreadable { reason: "delete takes a count of 1 or more." })
    "compose-start" | "compositionstart" => :compose_start
    "compose-update" | "compositionupdate" => :compose_update(rest)
    "compose-end" | "compositionend" => :compose_end(rest)
    "shortcut" if rest.is_empty() => fail Unreadable { reason: "The shortcut has no name." }
    "shortcut" => :shortcut(rest)
    else => fail Unreadable { reason: "“{verb}” isn't a kind of event." }
  }
}

fn read_count(word: Str) -> Count? {
  if word.is_empty() { 1 } else { Count.of(try word.to_int()) }
}

fn read_stroke(words: [Text]) -> Stroke {
  name = words.first() else ""
  if name.is_empty() or name.starts_with("mods=") {
    fail Unreadable { reason: "The key has no name." }
  }

  var stroke = Stroke { key: Key(name) }
  for word in words[1..] {
    if word == "repeat" {
      stroke.mark = :repeat
    } else if word == "fresh" {
      stroke.mark = :fresh
    } else if word.strip_prefix("mods=") is some(names) {
      stroke.flags = read_flags(names)
    } else {
      fail Unreadable { reason: "Only repeat, fresh and mods= can follow a key, and not “{word}”." }
    }
  }

  stroke
}

fn read_flags(names: Str) -> List<Modifier> {
  if names is "" | "none" { return [] }
  names.split('+')
    .list()
    .map(name => modifier_of(name) else fail Unreadable { reason: "“{name}” isn't a modifier." })
}

const blank = ascii_set(" \t")

// Splits a line at its spaces. A word in quotes is a JSON string, and a # starts a comment.
fn words_in(line: Str) -> List<Text> {
  var words = List<Text>(), rest = line.trim()
  while not rest.is_empty() and not rest.starts_with("#") {
    is_quoted = rest.starts_with("\"")
    end = if is_quoted { end_of_quote(rest) } else { rest.bytes.find_in(blank) else rest.size }
    words.push(if is_quoted { unquoted(rest[..end]) } else { rest[..end] })
    rest = rest[end..].trim()
  }

  words
}

fn end_of_quote(text: Str) -> Int {
  var at = 1
  while at < text.size {
    if text[at] == '"' { return at + 1 }
    at += if text[at] == '\\' { 2 } else { 1 }
  }

  fail Unreadable { reason: "A quote isn't closed." }
}

fn unquoted(quoted: Str) -> Text {
  json.try_decode<Text>(quoted)
    else fail Unreadable { reason: "What's in quotes isn't a JSON string." }
}

pub fn write_log(events: [Event]) -> Text { events.map(write_line).join("\n") }

pub fn write_line(event: Event) -> Text { "{event.time} {write_change(event.change)}" }

pub fn write_change(change: Change) -> Text {
  match change {
    :down(stroke) => "down {write_stroke(stroke)}"
    :up(stroke) => "up {write_stroke(stroke)}"
    :focus("") => "focus"
    :focus(window) => "focus {write_name(window)}"
    :blur("") => "blur"
    :blur(window) => "blur {write_name(window)}"
    :text(text) => "text {json.quote(text)}"
    :delete(count) => "delete {count}"
    :compose_start => "compose-start"
    :compose_update(text) => "compose-update {json.quote(text)}"
    :compose_end(text) => "compose-end {json.quote(text)}"
    :shortcut(name) => "shortcut {write_name(name)}"
  }
}

fn write_stroke(stroke: Stroke) -> Text {
  var text = write_name(stroke.key.name)
  if stroke.mark != :unmarked { text.add(" {stroke.mark.name}") }
  if stroke.flags is some(flags) {
    text.add(
      if flags.is_empty() { " mods=none" } else { " mods={flags.map(flag => flag.name).join("+")}" }
    )
  }

  text
}

// Quotes a name unless it would read back as one word.
fn write_name(name: Str) -> Text {
  is_word = name.bytes.all(byte => byte > ' ' and byte is not '"' | '#')
  if is_word { name } else { json.quote(name) }
}
