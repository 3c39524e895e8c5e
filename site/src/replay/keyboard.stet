// Which keys are down, as far as the log can tell.
import ../log/event { Stroke, Time }
import ../log/keys { Key, Modifier }

// No system waits longer than this before it repeats a held key.
pub const longest_repeat_delay = 2000

// No system starts to repeat a key sooner than this.
pub const shortest_repeat_delay = 150

pub type Status = up | down | unknown

pub data Hold {
  modifier: Modifier?,
  status: Status,
  since: Time,  // When the key was last pressed, or first seen.
  typed: Time,  // The same, but a pair that stands in for a press counts too.
  heard: Time,  // When an event last named the key or settled it.
  is_overtaken: Bool = false,  // Whether a key that isn't a modifier has been typed since then.
  has_press: Bool = false,  // Whether the log shows the press that began this hold, at `since`.
  may_pair: Bool = false,  // Whether the last event was a release that didn't end a quick press.
  is_inferred: Bool = false,  // Whether flags have settled the key as down since its last event.
}

pub data Keyboard {
  // A key that's up is here only if it was seen to be up since the focus last moved.
  holds: Map<Text, Hold> = Map(),
  // The keys that a move of the focus took out of `holds`, as they were then.
  earlier: Map<Text, Hold> = Map(),
  // The Ctrl keys that AltGraph settled as up, each until its next release or press.
  hidden: Set<Text> = Set(),
  presses: Int = 0,
  repeats: Int = 0,
}

pub fn Keyboard.status(self, name: Str) -> Status { @holds.get(name)?.status else :up }

// The modifiers that have a key down.
pub fn Keyboard.held_modifiers(self) -> List<Modifier> {
  claim every _, hold in @holds {
    if hold.modifier is some(modifier) and hold.status == :down { result.has(modifier) }
  }

  Modifier.all.filter(
    modifier => @holds.any((_, hold) => hold.modifier == modifier and hold.status == :down)
  )
}

// What was last known of a key, even from before the focus moved.
pub spec fn Keyboard.latest(self, name: Text) -> Hold? {
  if @holds.has(name) { @holds.get(name) } else { @earlier.get(name) }
}

// Whether a key-down is an automatic repeat. Many logs don't mark those.
pub fn Keyboard.is_repeat(self, stroke: Stroke, time: Time) -> Bool {
  if stroke.mark == :repeat or @completes_pair(stroke, time) { return true }
  hold = @holds.get(stroke.key.name) else return false
  if hold.status == :up { return false }

  // A held key stops repeating once another is typed.
  stroke.mark == :unmarked and not hold.is_overtaken and time - hold.heard <= longest_repeat_delay
}

// X11 sends each repeat as a release and a press at the same instant, and repeats no modifier.
fn Keyboard.completes_pair(self, stroke: Stroke, time: Time) -> Bool {
  hold = @holds.get(stroke.key.name) else @earlier.get(stroke.key.name) else return false
  stroke.key.modifier is none and hold.may_pair and hold.heard == time
}

pub fn Keyboard.press(edit self, stroke: Stroke, time: Time) {
  is_repeat = @is_repeat(stroke, time)
  is_typed = not is_repeat or @stands_in_for_press(stroke, time)
  since = if is_repeat { @held_since(stroke, time) } else { time }
  typed = if is_typed { time } else { @last_typed(stroke, time) }
  has_press = not is_repeat or @is_held_from_press(stroke)
  if is_repeat { @repeats += 1 } else { @presses += 1 }
  if not is_repeat { _ = @hidden.swap_remove(stroke.key.name) }
  if hides_ctrl(stroke) { @hide_ctrl_keys() }

  @follow_flags(stroke, time)
  if is_repeat { @doubt_other_side(stroke.key) }
  if is_typed and stroke.key.modifier is none { @overtake_all() }

  @holds[stroke.key.name] = Hold {
    modifier: stroke.key.modifier,
    status: :down,
    since,
    typed,
    heard: time,
    has_press,
  }
}

// Some keyboards' AltGr sends a Ctrl key first, and then goes down without Ctrl's flag.
pub fn hides_ctrl(stroke: Stroke) -> Bool {
  stroke.key.name == "AltGraph" and stroke.flags is some(flags) and not flags.has(:ctrl)
}

fn Keyboard.hide_ctrl_keys(edit self) {
  claim identical(self, Keyboard { ..old self, hidden: @hidden })
  claim every name, hold in @holds {
    if hold.modifier == :ctrl and hold.status != :up { @hidden.has(name) }
  }

  for name, hold in @holds {
    if hold.modifier == :ctrl and hold.status != :up { @hidden.add(name) }
  }
}

// A pair that comes too soon to be a key's first repeat means that its press is missing from the
// log. Such pairs are all that shows the key being typed, so they overtake the other keys.
fn Keyboard.stands_in_for_press(self, stroke: Stroke, time: Time) -> Bool {
  stroke.mark != :repeat
    and @status(stroke.key.name) == :up
    and time - @last_typed(stroke, time) < shortest_repeat_delay
}

pub fn Keyboard.release(edit self, stroke: Stroke, time: Time) {
  // Qt marks the release in X11's pairs as a repeat too, and the key is still held.
  status: Status = if stroke.mark == :repeat { :down } else { :up }
  since = @held_since(stroke, time)
  typed = @last_typed(stroke, time)
  has_press = @is_held_from_press(stroke)

  // A script may type a double letter with no time between, but it doesn't hold the first for long.
  ends_quick_press = status == :up and has_press and time - since < shortest_repeat_delay

  if status == :up { _ = @hidden.swap_remove(stroke.key.name) }
  @follow_flags(stroke, time)
  @doubt_other_side(stroke.key)
  @holds[stroke.key.name] = Hold {
    modifier: stroke.key.modifier,
    status,
    since,
    typed,
    heard: time,
    has_press,
    may_pair: not ends_quick_press,
  }
}

fn Keyboard.overtake_all(edit self) {
  claim identical(self, Keyboard { ..old self, holds: @holds })
  claim every name: Text { @status(name) == old @status(name) }
  claim every name: Text { @holds.has(name) == (old @holds).has(name) }
  claim every name: Text {
    if (old @holds).get(name) is some(hold) {
      @holds.get(name) == Hold { ..hold, is_overtaken: true }
    }
  }

  for _, edit hold in @holds { hold.is_overtaken = true }
}

// A key that first shows by a repeat or a release was held all along. So it may have set the flag
// that settled its modifier's other key, which is unknown after all.
fn Keyboard.doubt_other_side(edit self, key: Key) {
  claim identical(self, Keyboard { ..old self, holds: @holds })
  claim if key.modifier is none { identical(self, old self) }
  claim every name: Text {
    spec was = (old @holds).get(name)
    @holds.get(name) == was
      or (was is some(hold)
        and hold.may_stand_for(key)
        and @holds.get(name) == Hold { ..hold, status: :unknown })
  }

  if key.modifier is none or @holds.has(key.name) { return }
  for _, edit hold in @holds {
    if hold.may_stand_for(key) { hold.status = :unknown }
  }
}

fn Hold.may_stand_for(self, key: Key) -> Bool {
  @modifier == key.modifier and @status == :down and @is_inferred
}

fn Keyboard.held_since(self, stroke: Stroke, time: Time) -> Time {
  @holds.get(stroke.key.name)?.since else time
}

fn Keyboard.last_typed(self, stroke: Stroke, time: Time) -> Time {
  @holds.get(stroke.key.name)?.typed else time
}

fn Keyboard.is_held_from_press(self, stroke: Stroke) -> Bool {
  @holds.get(stroke.key.name) is some(hold) and hold.has_press and hold.status != :up
}

// Anything can happen to a key while another window has the focus.
pub fn Keyboard.lose_focus(edit self) {
  claim every name: Text {
    @status(name) == if old @status(name) == :up { Status.up } else { Status.unknown }
  }

  claim @presses == old @presses
  claim every name, hold in old @holds {
    if hold.status == :up {
      not @holds.has(name) and @earlier.get(name) == hold
    } else {
      @holds.get(name) == Hold { ..hold, status: :unknown }
    }
  }

  claim every name: Text {
    (old @holds).has(name)
      or (not @holds.has(name) and @earlier.get(name) == (old @earlier).get(name))
  }

  for name, hold in @holds {
    invariant every other: Text {
      is_moved = not _rest.has(other) and @holds.get(other)?.status == :up
      @earlier.get(other) == if is_moved { @holds.get(other) } else { (old @earlier).get(other) }
    }

    if hold.status == :up { @earlier[name] = hold }
  }

  @holds.retain((_, hold) => hold.status != :up)
  for _, edit hold in @holds { hold.status = :unknown }
}

// The status that a key event's flags change a key to, if they change it.
pub spec fn Keyboard.flagged_status(self, name: Text, stroke: Stroke) -> Status? {
  (hold, flags) = (try @holds.get(name), try stroke.flags)
  modifier = try hold.modifier
  if stroke.key.modifier == modifier or hold.status == :up { return none }
  if not flags.has(modifier) { return :up }
  if hold.status == :unknown and not @has_rival(name, modifier) { Status.down } else { none }
}

// Whether another key of the same modifier is down or unknown.
pub spec fn Keyboard.has_rival(self, name: Text, modifier: Modifier) -> Bool {
  any other, hold in @holds {
    other != name and hold.modifier == modifier and hold.status != :up
  }
}

// A key event's modifier flags can settle the modifier keys. A key's own flag is left out, since
// some systems give its value from before the event, and some from after.
fn Keyboard.follow_flags(edit self, stroke: Stroke, time: Time) {
  claim identical(self, Keyboard { ..old self, holds: @holds })
  claim every name, hold in old @holds {
    if hold.modifier is none or stroke.flags is none { @holds.get(name) == hold }
  }

  claim every name: Text { @holds.has(name) == (old @holds).has(name) }
  claim every name, hold in old @holds {
    @holds.get(name) == match (old self).flagged_status(name, stroke) {
      some(status) => Hold {
        ..hold,
        status,
        heard: time,
        is_overtaken: false,
        is_inferred: hold.is_inferred or status == :down,
      }
      none => hold
    }
  }

  flags = stroke.flags else return

  // If both the left and the right key may be held, a flag that's set doesn't say which is.
  certain = flags.filter(
    flag => @holds.count((_, hold) => hold.modifier == flag and hold.status != :up) == 1
  )
  prove every name, hold in @holds {
    if hold.modifier is some(modifier) and hold.status != :up and flags.has(modifier) {
      certain.has(modifier) == not @has_rival(name, modifier)
    }
  }

  for _, edit hold in @holds {
    modifier = hold.modifier else continue
    if stroke.key.modifier == modifier or hold.status == :up { continue }
    if not flags.has(modifier) {
      hold = Hold { ..hold, status: :up, heard: time, is_overtaken: false }
    } else if hold.status == :unknown and certain.has(modifier) {
      hold = Hold { ..hold, status: :down, heard: time, is_overtaken: false, is_inferred: true }
    }
  }
}
