// The rules about repeats and unknown keys, each proved for every state and every event.
import ../log/event { Change, Event, Stroke, Time }
import ../log/keys { Modifier }
import ./keyboard { Status }
import ./state { State, after }

// Only a key-down can count as a press, and never one that's marked as a repeat.
pub proof fn marked_repeats_are_not_presses(state: State, event: Event) {
  spec may_count = event.change is :down(stroke) and stroke.mark != :repeat
  claim if not may_count {
    after(state, event).keyboard.presses == state.keyboard.presses
  }
}

// Nor does holding a key add presses in a log that doesn't mark its repeats.
pub proof fn unmarked_repeats_are_not_presses(
  state: State,
  stroke: Stroke,
  first: Time,
  next: Time,
) {
  require stroke.mark == :unmarked and next - first <= 2000

  spec held = after(state, Event { time: first, change: :down(stroke) })
  claim after(held, Event { time: next, change: :down(stroke) }).keyboard.presses
    == held.keyboard.presses
}

// Nor does the release and press that X11 sends for each repeat.
pub proof fn paired_repeats_are_not_presses(state: State, stroke: Stroke, time: Time) {
  require stroke.key.modifier is none and stroke.mark != :repeat
  require state.keyboard.holds.get(stroke.key.name) is some(hold) and time - hold.since >= 150

  spec released = after(state, Event { time, change: :up(stroke) })
  claim after(released, Event { time, change: :down(stroke) }).keyboard.presses
    == state.keyboard.presses
}

// That holds with no press in the log too, whatever the focus does between the pair's halves.
pub proof fn pairs_need_no_press(state: State, stroke: Stroke, time: Time, between: Change) {
  require stroke.key.modifier is none and state.keyboard.status(stroke.key.name) == :up
  require between is not :down(_) | :up(_)

  spec released = after(state, Event { time, change: :up(stroke) })
  spec moved = after(released, Event { time, change: between })
  claim after(moved, Event { time, change: :down(stroke) }).keyboard.presses
    == state.keyboard.presses
}

// Once a pair has been a repeat, so is the next, however soon it comes.
pub proof fn pairs_go_on_repeating(state: State, stroke: Stroke, first: Time, next: Time) {
  require stroke.key.modifier is none and first <= next

  spec once = after_pair(state, stroke, first)
  claim if once.keyboard.presses == state.keyboard.presses {
    after_pair(once, stroke, next).keyboard.presses == state.keyboard.presses
  }
}

// But a script's double letter is two presses.
pub proof fn double_letters_count(state: State, stroke: Stroke, first: Time, next: Time) {
  require stroke.mark != :repeat and next - first < 150

  spec once = after(state, Event { time: first, change: :down(stroke) })
  claim if once.keyboard.presses > state.keyboard.presses {
    after_pair(once, stroke, next).keyboard.presses == state.keyboard.presses + 2
  }
}

fn after_pair(state: State, stroke: Stroke, time: Time) -> State {
  after(after(state, Event { time, change: :up(stroke) }), Event { time, change: :down(stroke) })
}

// A real press isn't lost to those rules. A key that was up a moment ago counts once, and so does
// a modifier that was let go at this very instant.
pub proof fn real_presses_count(state: State, stroke: Stroke, time: Time) {
  require stroke.mark != :repeat and state.keyboard.status(stroke.key.name) == :up
  require stroke.key.modifier is not none or state.keyboard.latest(stroke.key.name)?.heard != time
  claim after(state, Event { time, change: :down(stroke) }).keyboard.presses
    == state.keyboard.presses + 1
}

// When the focused window is blurred, or another is focused, each key that was down is unknown.
pub proof fn held_keys_become_unknown(state: State, event: Event, name: Text) {
  require match event.change {
    :blur(window) => window == state.focus.window or window == "" or state.focus.window == ""
    :focus(window) => window != state.focus.window
    else => false
  }

  spec was_up = state.keyboard.status(name) == :up
  claim after(state, event).keyboard.status(name) == if was_up { Status.up } else { Status.unknown }
}

// It stays unknown through any event that neither names it nor gives its modifier flag.
pub proof fn unknown_keys_stay_unknown(state: State, event: Event, name: Text) {
  require state.keyboard.status(name) == :unknown

  spec is_modifier = state.keyboard.holds.get(name) is some(hold) and hold.modifier is not none
  spec is_evidence = match event.change {
    :down(stroke) | :up(stroke) =>
      stroke.key.name == name or (is_modifier and stroke.flags is not none)
    else => false
  }

  claim if not is_evidence { after(state, event).keyboard.status(name) == :unknown }
}

// A key's own event always settles it.
pub proof fn own_events_settle_keys(state: State, stroke: Stroke, time: Time) {
  spec pressed = after(state, Event { time, change: :down(stroke) })
  spec released = after(state, Event { time, change: :up(stroke) })
  claim pressed.keyboard.status(stroke.key.name) == :down
  claim released.keyboard.status(stroke.key.name)
    == if stroke.mark == :repeat { Status.down } else { Status.up }
}

// Flags that lack a modifier settle its unknown key as up. Flags that have it settle the key as
// down, unless the modifier's other key may be the one that's held.
pub proof fn flags_settle_modifiers(
  state: State,
  event: Event,
  stroke: Stroke,
  flags: List<Modifier>,
  name: Text,
  modifier: Modifier,
) {
  require event.change == :down(stroke) or event.change == :up(stroke)
  require stroke.flags == flags and stroke.key.name != name
  require state.keyboard.holds.get(name) is some(hold)
    and hold.modifier == modifier
    and hold.status == :unknown

  spec status = after(state, event).keyboard.status(name)
  spec has_rival = any other, hold in state.keyboard.holds {
    other != name and hold.modifier == modifier and hold.status != :up
  }

  // The flag on one of the modifier's own keys may be from before the event or after it.
  spec is_own = stroke.key.modifier == modifier
  claim if is_own { status == :unknown }
  claim if not is_own and not flags.has(modifier) { status == :up }
  claim if not is_own and flags.has(modifier) and has_rival { status == :unknown }
  claim if not is_own and flags.has(modifier) and not has_rival { status == :down }
}
