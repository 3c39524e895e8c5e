// A key that's down when the focus leaves is unknown until another event settles it. Each step is
// proved for every state and every event.
part of promises

// When the focused window is blurred, or another is focused, each key that was down is unknown.
pub proof fn held_keys_become_unknown(state: State, event: Event, name: Text) {
  require match event.change {
    :blur(window) => window == state.focus.window or window == "" or state.focus.window == ""
    :focus(window) => window != state.focus.window
    else => false
  }

  spec was_up = state.keyboard.status(name) == :up
  claim after(state, event).keyboard.status(name) == if was_up { Status.up } else { Status.unknown }
}

// It stays unknown through any event that neither names it nor gives its modifier flag.
pub proof fn unknown_keys_stay_unknown(state: State, event: Event, name: Text) {
  require state.keyboard.status(name) == :unknown

  spec is_modifier = state.keyboard.holds.get(name) is some(hold) and hold.modifier is not none
  spec is_evidence = match event.change {
    :down(stroke) | :up(stroke) =>
      stroke.key.name == name or (is_modifier and stroke.flags is not none)
    else => false
  }

  claim if not is_evidence { after(state, event).keyboard.status(name) == :unknown }
}

// A key's own event always settles it.
pub proof fn own_events_settle_keys(state: State, stroke: Stroke, time: Time) {
  spec pressed = after(state, Event { time, change: :down(stroke) })
  spec released = after(state, Event { time, change: :up(stroke) })
  claim pressed.keyboard.status(stroke.key.name) == :down
  claim released.keyboard.status(stroke.key.name)
    == if stroke.mark == :repeat { Status.down } else { Status.up }
}

// Flags that lack a modifier settle its unknown key as up. Flags that have it settle the key as
// down, unless the modifier's other key may be the one that's held.
pub proof fn flags_settle_modifiers(
  state: State,
  event: Event,
  stroke: Stroke,
  flags: List<Modifier>,
  name: Text,
  modifier: Modifier,
) {
  require event.change == :down(stroke) or event.change == :up(stroke)
  require stroke.flags == flags and stroke.key.name != name
  require state.keyboard.holds.get(name) is some(hold)
    and hold.modifier == modifier
    and hold.status == :unknown

  spec status = after(state, event).keyboard.status(name)
  spec has_rival = any other, hold in state.keyboard.holds {
    other != name and hold.modifier == modifier and hold.status != :up
  }

  // The flag on one of the modifier's own keys may be from before the event or after it.
  spec is_own = stroke.key.modifier == modifier
  claim if is_own { status == :unknown }
  claim if not is_own and not flags.has(modifier) { status == :up }
  claim if not is_own and flags.has(modifier) and has_rival { status == :unknown }
  claim if not is_own and flags.has(modifier) and not has_rival { status == :down }
}
