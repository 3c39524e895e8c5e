import ../replay/helpers { FewKeys, Move, Pause, events_from, events_in }

fn outline(lane: Lane?) -> List<Text> {
  (lane?.spans else []).map(span => "{span.from}-{span.to} {span.look.name} {span.label}".trim())
}

test "a held key is one bar with a tick for each repeat, however it's reported" {
  roll = Roll(
    events_in(
      each(
        "0 down A; 500 down A repeat; 530 down A repeat; 600 up A",
        "0 down A; 500 down A; 530 down A; 600 up A",
        "0 down A; 500 up A; 500 down A; 530 up A; 530 down A; 600 up A",
      )
    )
  )
  expect outline(roll.keys.get("A")) == ["0-600 solid"]
  expect roll.keys.get("A")?.repeats == [500, 530]
}

test "a second press starts a new bar, even with no release before it" {
  roll = Roll(events_in("0 down A; 300 down A fresh"))
  expect outline(roll.keys.get("A")) == ["0-300 solid", "300-330 solid"]
}

test "focus, composition and text have their spans" {
  roll = Roll(
    events_in(
      "0 compose-start; 10 compose-update ´; 20 focus find; 30 blur find; 40 focus; 45 focus; 50 shortcut F5; 60 compose-end é"
    )
  )
  expect outline(roll.focus) == ["0-20 solid", "20-30 solid find", "40-82 solid"]
  expect outline(roll.composition) == ["0-20 solid ´", "20-60 unknown ´", "60-60 solid é"]
  expect outline(roll.shortcuts) == ["50-82 solid F5"]
  expect outline(roll.text) == ["60-82 solid é"]
}

test "another window's composition covers an unknown one, and doesn't settle it" {
  roll = Roll(
    events_in(
      "0 focus main; 10 compose-update か; 20 focus find; 30 compose-start; 40 compose-end é; 50 focus main; 60 compose-update かな"
    )
  )
  expect outline(roll.composition) == [
    "10-20 solid か", "20-30 unknown か", "30-40 solid é", "40-60 unknown か", "60-82 solid かな",
  ]
}

test "modifiers come first" {
  roll = Roll(events_in("0 up Enter; 0 up KeyZ; 0 up Shift; 0 up KeyA; 0 up Ctrl"))
  expect roll.key_names() == ["Ctrl", "Shift", "KeyA", "KeyZ", "Enter"]
}

test "between any two events, the bars show just what the state says" (moves: List<(Pause, Move)>) {
  events = events_from(moves)
  roll = Roll(events)
  var state = State {}
  for index, event in events {
    state = after(state, event)
    if events.get(index + 1)?.time == event.time { continue }
    for key in FewKeys.all {
      drawn =
        (roll.keys.get(key.code)?.spans else []).filter(span => span.from <= event.time < span.to)
      expected: List<Look> = match state.keyboard.status(key.code) {
        :up => []
        :down => [:solid]
        :unknown => [:unknown]
      }

      expect drawn.map(span => span.look) == expected
    }

    focused = roll.focus.spans.first_where(span => span.from <= event.time < span.to)
    expect focused?.label == if state.focus.is_away { none } else { some(state.focus.window) }
    composing = roll.composition.spans.filter(span => span.from <= event.time < span.to)
    is_any_unknown = state.documents.any((_, it) => it.composition?.is_unknown() == true)
    looks: List<Look> = match state.composition() {
      some(own) if not own.is_unknown() => [:solid]
      else => if is_any_unknown { [:unknown] } else { [] }
    }

    expect composing.map(span => span.look) == looks

    // A solid bar is labeled with what it came to in the end.
    if state.composition() is some(own) and own.is_unknown() {
      expect composing[0].label == own.draft
    }
  }
}
