// Which keys are down, as far as the log can tell. X11's pairs, the modifier flags and AltGr each
// have their rule in a part of its own.
import ../log/event { Stroke, Time }
import ../log/keys { Key, Modifier }

part pairs, flags, alt_graph

// No system waits longer than this before it repeats a held key.
pub const longest_repeat_delay = 2000

pub type Status = up | down | unknown

// What a key was last heard of by. A quick release is one that can't be half of X11's pair.
pub type Evidence = key_down | release | quick_release | flags

pub data Hold {
  modifier: Modifier?,
  status: Status,
  since: Time,                 // When the key was last pressed, or first seen.
  origin: Origin,              // Only the rule on X11's pairs reads this.
  heard: Time,                 // When an event last named the key or settled it.
  evidence: Evidence,          // What kind of event that was.
  is_overtaken: Bool = false,  // Whether an ordinary key has been typed since that event.
}

pub data Keyboard {
  // A key that's up is here only if it was seen to be up since the focus was last lost.
  holds: Map<Text, Hold> = Map(),
  // The keys that a loss of the focus took out of `holds`, as they were then.
  earlier: Map<Text, Hold> = Map(),
  // The Ctrl keys that AltGraph settled as up, each until its next release or press.
  excused_ctrl_keys: Set<Text> = Set(),
  presses: Int = 0,
  repeats: Int = 0,
}

pub fn Keyboard.status(self, name: Str) -> Status { @holds.get(name)?.status else :up }

// The modifiers that have a key down.
pub fn Keyboard.held_modifiers(self) -> List<Modifier> {
  claim every _, hold in @holds {
    if hold.modifier is some(modifier) and hold.status == :down { result.has(modifier) }
  }

  Modifier.all.filter(
    modifier => @holds.any((_, hold) => hold.modifier == modifier and hold.status == :down)
  )
}

// What was last known of a key, even from before the focus was lost.
pub spec fn Keyboard.latest(self, name: Text) -> Hold? {
  if @holds.has(name) { @holds.get(name) } else { @earlier.get(name) }
}

// Whether a key-down is an automatic repeat. Many logs don't mark those.
pub fn Keyboard.is_repeat(self, stroke: Stroke, time: Time) -> Bool {
  if stroke.mark == :repeat or @completes_pair(stroke, time) { return true }
  hold = @holds.get(stroke.key.name) else return false
  if hold.status == :up { return false }

  // A held key stops repeating once another is typed.
  stroke.mark == :unmarked and not hold.is_overtaken and time - hold.heard <= longest_repeat_delay
}

// Takes any key-down, and returns whether it was a repeat.
pub fn Keyboard.press(edit self, stroke: Stroke, time: Time) -> Bool {
  is_repeat = @is_repeat(stroke, time)
  is_stand_in = is_repeat and @stands_in_for_press(stroke, time)
  var hold = @continued(stroke, time, :down, :key_down)
  if is_stand_in { hold.origin = :stand_in(time) }
  if is_repeat {
    @repeats += 1
  } else {
    @presses += 1
    hold = Hold { ..hold, since: time, origin: :press }
    @end_excuse(stroke.key)
  }

  if excuses_ctrl(stroke) { @excuse_ctrl_keys() }
  @follow_flags(stroke, time)
  if is_repeat { @doubt_other_side(stroke.key) }
  if stroke.key.modifier is none and (is_stand_in or not is_repeat) { @overtake_all() }
  @holds[stroke.key.name] = hold
  is_repeat
}

pub fn Keyboard.release(edit self, stroke: Stroke, time: Time) {
  // Qt marks the release in X11's pairs as a repeat too, and the key is still held.
  status: Status = if stroke.mark == :repeat { :down } else { :up }
  var hold = @continued(stroke, time, status, :release)
  if hold.is_quick_press_over() { hold.evidence = :quick_release }
  if status == :up { @end_excuse(stroke.key) }

  @follow_flags(stroke, time)
  @doubt_other_side(stroke.key)
  @holds[stroke.key.name] = hold
}

// A key's hold after one of its own events, if that doesn't begin a new one.
fn Keyboard.continued(
  self,
  stroke: Stroke,
  time: Time,
  status: Status,
  evidence: Evidence,
) -> Hold {
  (since, origin): (Time, Origin) = match @holds.get(stroke.key.name) {
    some(was) => (was.since, was.lasting_origin())
    none => (time, :no_press)
  }

  Hold { modifier: stroke.key.modifier, status, since, origin, heard: time, evidence }
}

fn Keyboard.overtake_all(edit self) {
  claim identical(self, Keyboard { ..old self, holds: @holds })
  claim every name: Text { @status(name) == old @status(name) }
  claim every name: Text { @holds.has(name) == (old @holds).has(name) }
  claim every name: Text {
    if (old @holds).get(name) is some(hold) {
      @holds.get(name) == Hold { ..hold, is_overtaken: true }
    }
  }

  for _, edit hold in @holds { hold.is_overtaken = true }
}

// Anything can happen to a key while another window has the focus.
pub fn Keyboard.lose_focus(edit self) {
  claim every name: Text {
    @status(name) == if old @status(name) == :up { Status.up } else { Status.unknown }
  }

  claim @presses == old @presses
  claim every name, hold in old @holds {
    if hold.status == :up {
      not @holds.has(name) and @earlier.get(name) == hold
    } else {
      @holds.get(name) == Hold { ..hold, status: :unknown }
    }
  }

  claim every name: Text {
    (old @holds).has(name)
      or (not @holds.has(name) and @earlier.get(name) == (old @earlier).get(name))
  }

  for name, hold in @holds {
    invariant every other: Text {
      is_moved = not _rest.has(other) and @holds.get(other)?.status == :up
      @earlier.get(other) == if is_moved { @holds.get(other) } else { (old @earlier).get(other) }
    }

    if hold.status == :up { @earlier[name] = hold }
  }

  @holds.retain((_, hold) => hold.status != :up)
  for _, edit hold in @holds { hold.status = :unknown }
}
