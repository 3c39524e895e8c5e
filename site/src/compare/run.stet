// A recording, with the part that each of its events plays in a comparison.
import ../log/event { Event, Stroke }
import ../log/key_names { common_name }
import ../log/keys { Modifier }
import ../recording { Recording }
import ../replay/keyboard { Keyboard }
import ../replay/player { replayed }
import ../replay/state { State, after }

// A modifier that's in neither list was off.
pub data Press { key: Text, on: List<Modifier>, unknown: List<Modifier> }

pub type Role = press(Press) | shortcut | change_of_text | ignored

pub type Run {
  pub readonly recording: Frozen<Recording>,
  pub readonly roles: List<Role>,
  exposed_at: List<Size>,  // For each finding, the index of the event that exposes it.
}
  claim @roles.size == @recording.events.size and @exposed_at.size == @recording.findings.size
  claim every at in 0..@roles.size { @roles[at].key() == key_pressed(@recording.events, at) }

// The key that an event presses, if it's an ordinary key's `down` and isn't a repeat.
pub spec fn key_pressed(events: [Event], at: Int) -> Text? {
  :down(stroke) = events[at].change else return none
  is_repeat = replayed(events, at).keyboard.is_repeat(stroke, events[at].time)
  if is_repeat or stroke.key.modifier is not none { none } else { common_name(stroke.key.name) }
}

pub fn Run.new(recording: Frozen<Recording>) -> Run {
  claim identical(result.recording, recording)

  var roles = List<Role>(), state = State {}, is_repeating = false
  for index, event in recording.events {
    invariant identical(state, replayed(recording.events, index))

    match event.change {
      :down(stroke) => is_repeating = state.keyboard.is_repeat(stroke, event.time)
      :up(stroke) => is_repeating = stroke.mark == :repeat
      else => {}
    }

    roles.push(if is_repeating { :ignored } else { role_of(event, state.keyboard) })
    state = after(state, event)
  }

  exposed_at = recording.findings.map(finding => Size(finding.position_in(recording.events) - 1))
  Run { recording, roles, exposed_at }
}

fn role_of(event: Event, keyboard: Keyboard) -> Role {
  match event.change {
    :down(stroke) if stroke.key.modifier is none => :press(press_of(stroke, keyboard))
    :shortcut(_) => :shortcut
    :text(text) | :compose_end(text) if not text.is_empty() => :change_of_text
    :delete(_) => :change_of_text
    else => :ignored
  }
}

fn press_of(stroke: Stroke, keyboard: Keyboard) -> Press {
  key = common_name(stroke.key.name)
  if stroke.flags is some(flags) { return Press { key, on: flags, unknown: [] } }
  unknown = Modifier.all.filter(
    modifier => keyboard.holds.any(
      (_, hold) => hold.modifier == modifier and hold.status == :unknown
    )
  )

  Press { key, on: keyboard.held_modifiers(), unknown }
}

fn Role.key(self) -> Text? {
  if self is :press(press) { press.key } else { none }
}

pub fn Run.key_at(self, at: Int) -> Text? { @roles[at].key() }

// The indexes of the events in `from..to` that are presses.
pub fn Run.presses_in(self, from: Size, to: Size) -> List<Size> {
  claim every at in result { from <= at < to and @key_at(at) is not none }
  claim every at in from..to {
    if @key_at(at) is not none { result.has(at) }
  }

  claim every later in 0..result.size {
    every earlier in 0..later { result[earlier] < result[later] }
  }

  var presses = List<Size>()
  for at in from..to {
    if @roles[at] is :press(_) { presses.push(at) }
  }

  presses
}

pub fn Run.with_role(self, role: Role, from: Size, to: Size) -> List<Size> {
  var found = List<Size>()
  for at in from..to {
    if @roles[at] == role { found.push(at) }
  }

  found
}

// The title of each finding that's exposed in `from..to`, with the events that expose it.
pub fn Run.titles_in(self, from: Size, to: Size) -> Map<Text, List<Size>> {
  var titles = Map<Text, List<Size>>()
  for index in @exposed_at.partition_point(at => at < from)..@exposed_at.size {
    at = @exposed_at[index]
    if at >= to { break }
    edit events = titles.get_or_insert(@recording.findings[index].title(), [])
    if events.last() != at { events.push(at) }
  }

  titles
}
