// Events as JSON objects with the DOM's own field names, as Electron or a web view would log them.
import json
import ../replay/keyboard { longest_repeat_delay }
import ./event { Change, Event, Stroke, Time, Unreadable }
import ./keys { Key, Modifier, modifier_of }
import ./times { rounded }

// Returns none for an event that only says again what another one says, such as keypress.
pub fn read_object(object: json.Node, edit codes: Codes) -> Event? {
  change = try read_change(object)
  stamp = object.at("timeStamp").as_float()
    else object.at("time").as_float()
    else fail Unreadable { reason: "It needs a timeStamp in milliseconds." }

  time = rounded(stamp) else fail Unreadable { reason: "Its time is out of range." }
  Event { time, change: codes.follow(object.at("code").as_text() else "", time, change) }
}

fn read_change(object: json.Node) -> Change? {
  match required(object, "type") {
    "keydown" => :down(read_stroke(object))
    "keyup" => :up(read_stroke(object))
    "focus" => :focus(read_window(object))
    "blur" => :blur(read_window(object))
    "input" => read_input(object)
    "compositionstart" => :compose_start
    "compositionupdate" => :compose_update(text_in(object, "data") else "")
    "compositionend" => :compose_end(text_in(object, "data") else "")
    "shortcut" => :shortcut(required(object, "name"))
    "keypress" | "beforeinput" => none
    other => fail Unreadable { reason: "“{other}” isn't a kind of event." }
  }
}

// Electron's windows go by numbers.
fn read_window(object: json.Node) -> Text {
  if object.at("window").as_int() is some(number) { return "{number}" }
  text_in(object, "window") else ""
}

fn read_input(object: json.Node) -> Change? {
  input_type = text_in(object, "inputType") else "insertText"

  // Composed text is taken from compositionend, and would otherwise be typed twice.
  if input_type.contains("Composition") or bool_in(object, "isComposing") == true { return none }
  match input_type {
    "insertText" | "insertFromPaste" =>
      :text(text_in(object, "data") else fail Unreadable { reason: "It has no data." })
    "insertLineBreak" | "insertParagraph" => :text("\n")
    "deleteContentBackward" => :delete(1)
    else => fail Unreadable { reason: "An edit such as {input_type} can't be replayed." }
  }
}

fn read_stroke(object: json.Node) -> Stroke {
  key = key_from(text_in(object, "code") else "", text_in(object, "key") else "")
  if key.name.is_empty() { fail Unreadable { reason: "The key has no name." } }

  has_flags = Modifier.all.any(modifier => flag(object, modifier) is not none)
  Stroke {
    key,
    mark: match bool_in(object, "repeat") {
      some(true) => :repeat
      some(false) if object.at("type").as_text() == "keydown" => :fresh
      else => :unmarked
    },
    flags: if has_flags {
      Modifier.all.filter(modifier => flag(object, modifier) == true)
    } else {
      none
    },
  }
}

// A key is named by its place, which doesn't change with Shift. AltGr sits where the right Alt
// does, but never sets Alt's flag, so it keeps a name of its own. So does an ordinary key that's
// been made a modifier, and a modifier that's been made an ordinary key.
pub fn key_from(code: Str, meaning: Str) -> Key {
  has_meaning = meaning is not "" | "Process" | "Dead" | "Unidentified"
  is_remapped = has_meaning and (modifier_of(code) is none) != (modifier_of(meaning) is none)
  Key(if code.is_empty() or meaning == "AltGraph" or is_remapped { meaning } else { code })
}

// What a key means can change while it's held, as when Shift turns AltGr into Compose. So its
// repeats and its release take the name that its press had.
pub type Codes {
  pressed: Map<Text, Key> = Map(),
  held: Map<Text, Time> = Map(),  // Each code that's down, with the time of its last key-down.
}

pub fn Codes.new() -> Codes { Codes {} }

pub fn Codes.follow(edit self, code: Str, time: Time, take change: Change) -> Change {
  if code.is_empty() { return change }
  match change {
    :down(stroke) => {
      if not @may_repeat(code, time, stroke) { @pressed[code] = stroke.key }
      @held[code] = time
      :down(@as_pressed(code, stroke))
    }
    :up(stroke) => {
      if stroke.mark != :repeat { _ = @held.swap_remove(code) }
      :up(@as_pressed(code, stroke))
    }
    else => change
  }
}

fn Codes.may_repeat(self, code: Str, time: Time, stroke: Stroke) -> Bool {
  last = @held.get(code) else return false
  stroke.mark == :repeat or (stroke.mark == :unmarked and time - last <= longest_repeat_delay)
}

fn Codes.as_pressed(self, code: Str, stroke: Stroke) -> Stroke {
  Stroke { ..stroke, key: @pressed.get(code) else stroke.key }
}

fn flag(object: json.Node, modifier: Modifier) -> Bool? { bool_in(object, "{modifier.name}Key") }

// A field may be left out or null, but one of the wrong type mustn't pass for that.
fn bool_in(object: json.Node, field: Str) -> Bool? {
  if not object.at(field).has_value() { return none }
  object.at(field).as_bool() else fail Unreadable { reason: "Its {field} should be true or false." }
}

fn text_in(object: json.Node, field: Str) -> Text? {
  if not object.at(field).has_value() { return none }
  object.at(field).as_text() else fail Unreadable { reason: "Its {field} should be a string." }
}

fn required(object: json.Node, field: Str) -> Text {
  text = text_in(object, field) else ""
  if text.is_empty() { fail Unreadable { reason: "It has no {field}." } }
  text
}
