// Builds a log from what happens in a real text field.
import unicode
import ./event { Change, Count, Event, Stroke, Time }
import ./key_names { short_name }

pub type Capture {
  pub readonly events: List<Event> = [],
  text: Text = "",  // What a replay of the events would have typed.
  is_composing: Bool = false,
}

pub fn Capture.new() -> Capture { Capture {} }

pub fn Capture.add(edit self, time: Time, change: Change) {
  @events.push(Event { time, change })
  match change {
    :compose_start => @is_composing = true
    :compose_end(text) => {
      @is_composing = false
      @text.add(text)
    }
    :down(stroke) => if shortcut_of(stroke) is some(name) {
      @events.push(Event { time, change: :shortcut(name) })
    }
    else => {}
  }
}

// A log's caret is always at the end, so any edit is logged as deleting back to it and typing on.
pub fn Capture.catch_up(edit self, time: Time, actual: Str) {
  if @is_composing { return }
  (had, has) = (unicode.graphemes(@text).list(), unicode.graphemes(actual).list())
  var shared = 0
  while shared < min(had.size, has.size) and had[shared] == has[shared] { shared += 1 }

  if Count.of(had.size - shared) is some(count) {
    @events.push(Event { time, change: :delete(count) })
  }

  if shared < has.size {
    @events.push(Event { time, change: :text(has[shared..].join("")) })
  }

  @text = actual
}

// Like a careless app, this takes any key with Ctrl or Meta for a shortcut. Ctrl with Alt is AltGr.
fn shortcut_of(stroke: Stroke) -> Text? {
  flags = try stroke.flags
  is_command = flags.has(:meta) or (flags.has(:ctrl) and not flags.has(:alt))
  if not is_command or stroke.key.modifier is not none or stroke.key.name == "AltGraph" {
    return none
  }

  "{flags.map(flag => Text(flag.label)).join("+")}+{short_name(stroke.key.name)}"
}
