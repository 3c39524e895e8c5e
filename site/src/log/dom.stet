// Events as JSON objects with the DOM's own field names, as Electron or a web view would log them.
import json
import ./event { Change, Event, Stroke, Unreadable }
import ./keys { Key, Modifier }
import ./times { rounded }

// Returns none for an event that only says again what another one says, such as keypress.
pub fn read_object(object: json.Node) -> Event? {
  change = try read_change(object)
  stamp = object.at("timeStamp").as_float()
    else object.at("time").as_float()
    else fail Unreadable { reason: "It needs a timeStamp in milliseconds." }

  Event {
    time: rounded(stamp) else fail Unreadable { reason: "Its time is out of range." },
    change,
  }
}

fn read_change(object: json.Node) -> Change? {
  window = object.at("window").as_text() else ""
  text = object.at("data").as_text() else ""
  match required(object, "type") {
    "keydown" => :down(read_stroke(object))
    "keyup" => :up(read_stroke(object))
    "focus" => :focus(window)
    "blur" => :blur(window)
    "input" => read_input(object.at("inputType").as_text() else "insertText", text)
    "compositionstart" => :compose_start
    "compositionupdate" => :compose_update(text)
    "compositionend" => :compose_end(text)
    "shortcut" => :shortcut(required(object, "name"))
    "keypress" | "beforeinput" => none
    other => fail Unreadable { reason: "“{other}” isn't a kind of event." }
  }
}

fn read_input(input_type: Str, text: Str) -> Change? {
  // Composed text is taken from compositionend, and would otherwise be typed twice.
  if input_type.contains("Composition") { return none }
  match input_type {
    "insertText" | "insertFromPaste" => :text(text)
    "insertLineBreak" | "insertParagraph" => :text("\n")
    "deleteContentBackward" => :delete(1)
    else => fail Unreadable { reason: "An edit such as {input_type} can't be replayed." }
  }
}

fn read_stroke(object: json.Node) -> Stroke {
  key = key_from(object.at("code").as_text() else "", object.at("key").as_text() else "")
  if key.name.is_empty() { fail Unreadable { reason: "The key has no name." } }

  has_flags = Modifier.all.any(modifier => flag(object, modifier) is not none)
  Stroke {
    key,
    mark: match object.at("repeat").as_bool() {
      some(true) => :repeat
      some(false) if object.at("type").as_text() == "keydown" => :fresh
      else => :unmarked
    },
    flags: if has_flags {
      Modifier.all.filter(modifier => flag(object, modifier) == true)
    } else {
      none
    },
  }
}

// A key is named by its place, which doesn't change with Shift. AltGr sits where the right Alt
// does, but never sets Alt's flag, so it keeps a name of its own.
pub fn key_from(code: Str, meaning: Str) -> Key {
  Key(if code.is_empty() or meaning == "AltGraph" { meaning } else { code })
}

fn flag(object: json.Node, modifier: Modifier) -> Bool? {
  object.at("{modifier.name}Key").as_bool()
}

fn required(object: json.Node, field: Str) -> Text {
  text = object.at(field).as_text() else ""
  if text.is_empty() { fail Unreadable { reason: "It has no {field}." } }
  text
}
