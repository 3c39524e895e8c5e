import ../replay/state { State, after }
import ./event { Event }
import ./reading { read_log }

table Code | written: Str  | is_modifier: Bool {
  ctrl     | "ControlLeft" | true
  alt      | "AltRight"    | true
  caps     | "CapsLock"    | false
  letter   | "KeyA"        | false
}

type Sense = modifier | ordinary | untold

// `field` is how an event gives its `key`.
table Meaning  | name: Str  | sense: Sense | field: Str {
  control      | "Control"  | :modifier    | `,"key":"Control"`
  meta         | "Meta"     | :modifier    | `,"key":"Meta"`
  alt_graph    | "AltGraph" | :ordinary    | `,"key":"AltGraph"`
  compose      | "Compose"  | :ordinary    | `,"key":"Compose"`
  letter       | "É"        | :ordinary    | `,"key":"é"`
  missing      | ""         | :untold      | ""
  null         | ""         | :untold      | `,"key":null`
  empty        | ""         | :untold      | `,"key":""`
  process      | ""         | :untold      | `,"key":"Process"`
  dead         | ""         | :untold      | `,"key":"Dead"`
  unidentified | ""         | :untold      | `,"key":"Unidentified"`
}

data KeyEvent { is_down: Bool, code: Code, meaning: Meaning, repeat: Bool? }

fn read_keys(logged: [KeyEvent], is_array: Bool) -> List<Event> {
  objects = List.filled_by(logged.size, at => {
    event = logged[at]
    kind = if event.is_down { "keydown" } else { "keyup" }
    repeat = if event.repeat is some(is_repeat) { ",\"repeat\":{is_repeat}" } else { "" }
    "\{\"type\":\"{kind}\",\"time\":{at},\"code\":\"{event.code.written}\"{event.meaning.field}{repeat}}"
  })

  reading = read_log(if is_array { "[{objects.join(",")}]" } else { objects.join("\n") })
  expect reading.events.size == logged.size
  reading.events
}

// A slow model, which reads back to the code's last key-down and keeps no state.
fn name_of_last(logged: [KeyEvent]) -> Text {
  (event, before) = (logged[logged.size - 1], logged[..logged.size - 1])
  if before.find_last_where(it => it.code == event.code and it.is_down) is some(pressed) {
    is_held = not before[pressed..].any(
      it => it.code == event.code and not it.is_down and it.repeat != true
    )
    if not event.is_down or (is_held and event.repeat != false) {
      return name_of_last(before[..pressed + 1])
    }
  }

  goes_by_meaning = match event.meaning.sense {
    :modifier => not event.code.is_modifier
    :ordinary => event.code.is_modifier or event.meaning == :alt_graph
    :untold => false
  }

  if goes_by_meaning { event.meaning.name } else { event.code.written }
}

test "a key is named as it's pressed, and keeps that name until it's pressed again" (
  logged: List<KeyEvent>,
  is_array: Bool,
) {
  for at, event in read_keys(logged, is_array) {
    expect event.stroke()?.key == Key(name_of_last(logged[..at + 1]))
  }
}

test "an unmarked key-down that's too late to be a repeat is named anew" {
  (time, name) = each((2000, "AltGraph"), (2001, "Compose"))
  reading = read_log(
    `{"type":"keydown","time":0,"code":"AltRight","key":"AltGraph"}`
      + "\n\{\"type\":\"keydown\",\"time\":{time},\"code\":\"AltRight\",\"key\":\"Compose\"}"
  )
  expect reading.events[1].stroke()?.key == Key(name)
}

test "a key-down that has no code, or can't be read, names no later release" {
  log = each(
    `{"type":"keydown","time":0,"code":"","key":"a"};{"type":"keyup","time":1,"code":"","key":"b"}`,
    `{"type":"keydown","code":"AltRight","key":"a"};{"type":"keyup","time":1,"code":"AltRight","key":"b"}`,
  )
  expect read_log(log.replace(";", "\n")).events.last()?.stroke()?.key == Key("B")
}

// Each move presses a key, or else repeats or releases it, with any meaning at all.
test "whatever its events mean, no key is down unless one is really held" (
  moves: List<(Code, Meaning, Bool)>,
  marks_repeats: Bool,
  is_array: Bool,
) {
  var logged = List<KeyEvent>(), held = List<Code>(), held_counts = List<Int>()
  for (code, meaning, lets_go) in moves {
    was_held = held.has(code)
    is_down = not (was_held and lets_go)
    repeat = if marks_repeats { some(was_held and is_down) } else { none }
    logged.push(KeyEvent { is_down, code, meaning, repeat })
    held.retain(other => other != code)
    if is_down { held.push(code) }
    held_counts.push(held.size)
  }

  var state = State {}
  for at, event in read_keys(logged, is_array) {
    state = after(state, event)
    expect state.keyboard.holds.count((_, hold) => hold.status == :down) <= held_counts[at]
  }
}
