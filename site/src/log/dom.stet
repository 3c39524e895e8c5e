// Events as JSON objects with the DOM's own field names, as Electron or a web view would log them.
import json
import ./browser_keys { BrowserKey, KeyNamer }
import ./event { Change, Event, Time, Unreadable }
import ./keys { Modifier }
import ./times { rounded }

// Returns none for an event that only says again what another one says, such as keypress.
pub fn read_object(object: json.Node, edit namer: KeyNamer) -> Event? {
  kind = required(object, "type")
  if kind is "keydown" | "keyup" {
    key = read_key(object, kind == "keydown")
    time = read_stamp(object)
    return Event { time, change: namer.change_for(key, time) }
  }

  change = try read_change(object, kind)
  Event { time: read_stamp(object), change }
}

fn read_stamp(object: json.Node) -> Time {
  stamp = object.at("timeStamp").as_float()
    else object.at("time").as_float()
    else fail Unreadable { reason: "It needs a timeStamp in milliseconds." }

  rounded(stamp) else fail Unreadable { reason: "Its time is out of range." }
}

fn read_change(object: json.Node, kind: Str) -> Change? {
  match kind {
    "focus" => :focus(read_window(object))
    "blur" => :blur(read_window(object))
    "input" => read_input(object)
    "compositionstart" => :compose_start
    "compositionupdate" => :compose_update(text_in(object, "data") else "")
    "compositionend" => :compose_end(text_in(object, "data") else "")
    "shortcut" => :shortcut(required(object, "name"))
    "keypress" | "beforeinput" => none
    other => fail Unreadable { reason: "“{other}” isn't a kind of event." }
  }
}

// Electron's windows go by numbers.
fn read_window(object: json.Node) -> Text {
  if object.at("window").as_int() is some(number) { return "{number}" }
  text_in(object, "window") else ""
}

fn read_input(object: json.Node) -> Change? {
  input_type = text_in(object, "inputType") else "insertText"

  // Composed text is taken from compositionend, and would otherwise be typed twice.
  if input_type.contains("Composition") or bool_in(object, "isComposing") == true { return none }
  match input_type {
    "insertText" | "insertFromPaste" =>
      :text(text_in(object, "data") else fail Unreadable { reason: "It has no data." })
    "insertLineBreak" | "insertParagraph" => :text("\n")
    "deleteContentBackward" => :delete(1)
    else => fail Unreadable { reason: "An edit such as {input_type} can't be replayed." }
  }
}

fn read_key(object: json.Node, is_down: Bool) -> BrowserKey {
  (code, meaning) = (text_in(object, "code") else "", text_in(object, "key") else "")
  if code.is_empty() and meaning.is_empty() { fail Unreadable { reason: "The key has no name." } }

  has_flags = Modifier.all.any(modifier => flag(object, modifier) is not none)
  BrowserKey {
    is_down,
    code,
    meaning,
    mark: match bool_in(object, "repeat") {
      some(true) => :repeat
      some(false) if is_down => :fresh
      else => :unmarked
    },
    flags: if has_flags {
      Modifier.all.filter(modifier => flag(object, modifier) == true)
    } else {
      none
    },
  }
}

fn flag(object: json.Node, modifier: Modifier) -> Bool? { bool_in(object, "{modifier.name}Key") }

// A field may be left out or null, but one of the wrong type mustn't pass for that.
fn bool_in(object: json.Node, field: Str) -> Bool? {
  if not object.at(field).has_value() { return none }
  object.at(field).as_bool() else fail Unreadable { reason: "Its {field} should be true or false." }
}

fn text_in(object: json.Node, field: Str) -> Text? {
  if not object.at(field).has_value() { return none }
  object.at(field).as_text() else fail Unreadable { reason: "Its {field} should be a string." }
}

fn required(object: json.Node, field: Str) -> Text {
  text = text_in(object, field) else ""
  if text.is_empty() { fail Unreadable { reason: "It has no {field}." } }
  text
}
