// Names the key of a browser's key event, whether that's read from JSON or heard by the recorder.
import ../replay/keyboard { longest_repeat_delay }
import ./event { Change, Mark, Stroke, Time }
import ./keys { Key, Modifier, modifier_of }

// A keydown or a keyup. `code` is the key's place, and `meaning` is what the DOM calls `key`.
pub data BrowserKey { is_down: Bool, code: Text, meaning: Text, mark: Mark, flags: List<Modifier>? }

// What a key means can change while it's held, as when Shift turns AltGr into Compose. So its
// repeats and its release take the name that its press had.
pub type KeyNamer {
  pressed: Map<Text, Key> = Map(),  // The name that each code was last pressed by.
  held: Map<Text, Time> = Map(),    // Each code that's down, with the time of its last key-down.
}

pub fn KeyNamer.new() -> KeyNamer { KeyNamer {} }

pub fn KeyNamer.change_for(edit self, event: BrowserKey, time: Time) -> Change {
  if not event.code.is_empty() { @follow(event, time) }
  key = @pressed.get(event.code) else own_name(event)
  stroke = Stroke { key, mark: event.mark, flags: event.flags }
  if event.is_down { :down(stroke) } else { :up(stroke) }
}

fn KeyNamer.follow(edit self, event: BrowserKey, time: Time) {
  if event.is_down {
    if not @keeps_name(event, time) { @pressed[event.code] = own_name(event) }
    @held[event.code] = time
  } else if event.mark != :repeat {
    _ = @held.swap_remove(event.code)
  }
}

// This only picks a name, and `Keyboard.is_repeat` then decides what's a repeat. Unlike that, it
// doesn't ask whether another key has been typed. If one has, the key's release was lost. Under its
// old name it's found to go down twice, where a new one would leave the old down for good.
fn KeyNamer.keeps_name(self, down: BrowserKey, time: Time) -> Bool {
  last = @held.get(down.code) else return false
  down.mark == :repeat or (down.mark == :unmarked and time - last <= longest_repeat_delay)
}

// A key is named by its place, which doesn't change with Shift. AltGr sits where the right Alt
// does, but never sets Alt's flag, so it keeps a name of its own. So does an ordinary key that's
// been made a modifier, and a modifier that's been made an ordinary key.
fn own_name(event: BrowserKey) -> Key {
  (code, meaning) = (event.code[..], event.meaning[..])
  has_meaning = meaning is not "" | "Process" | "Dead" | "Unidentified"
  is_remapped = has_meaning and (modifier_of(code) is none) != (modifier_of(meaning) is none)
  Key(if code.is_empty() or meaning == "AltGraph" or is_remapped { meaning } else { code })
}
