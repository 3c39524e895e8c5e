// When a shortcut is blamed on a modifier, in generated logs.
import ../log/event { Event, Mark }
import ../log/keys { Modifier }
import ../replay/helpers { Move, Pause, events_from }
import ./checks { findings_in }
import ./common { focused_after }

// A slow model, which reads back from a shortcut to its keystroke and keeps no state.
fn was_typed_without(modifier: Modifier, before: [Event]) -> Bool {
  for index, event in reverse before {
    if focused_after(before[..index]) != focused_after(before) { return false }
    stroke = event.stroke() else continue
    if stroke.key.modifier == modifier or (stroke.flags else []).has(modifier) { return false }
    if event.change is :down(_) and stroke.key.modifier is none { return stroke.flags is not none }
  }

  false
}

// The modifiers that would be blamed, and how, if a shortcut that needs them all came next.
fn blamed_after(moves: [(Pause, Move)]) -> List<(Modifier?, Text)> {
  events = events_from(moves + [(Pause.instant, Move.shortcut(Modifier.all))])
  findings_in(events).filter_map(found => match found.fault {
    :of_key(key, :shortcut_after_release(_) | :shortcut_while_unknown(_))
      if found.line == events.size => (key.modifier, found.title())
    else => none
  })
}

test "a shortcut is reported once for each modifier that its keystroke says was off" (
  moves: List<(Pause, Move)>,
) {
  // Any moment of the log may be the one at which the app fires.
  for count in 0..=moves.size {
    events = events_from(moves[..count] + [(Pause.instant, Move.shortcut(Modifier.all))])
    findings = findings_in(events).filter(found => found.line == events.size)
    for modifier in Modifier.all {
      titles = findings.filter_map(found => match found.fault {
        :of_key(key, :shortcut_after_release(_) | :shortcut_while_unknown(_))
          if key.modifier == modifier => found.title()
        else => none
      })

      if was_typed_without(modifier, events) {
        expect titles == ["Stuck modifier"]
      } else {
        // Only the modifier's own keys can give another reason to blame it.
        has_key = events.any(event => event.stroke()?.key.modifier == modifier)
        expect titles.size <= if has_key { 1 } else { 0 }
      }
    }
  }
}

test "CmdOrCtrl is reported just when its keystroke says that both were off" (
  moves: List<(Pause, Move)>,
) {
  logged = events_from(moves)
  for count in 1..=logged.size {
    before = logged[..count]
    fired = Event { time: before[count - 1].time, change: :shortcut("CmdOrCtrl+A"), line: 0 }
    titles = findings_in(before + [fired]).filter_map(found => match found.fault {
      :of_key(_, :never_released) | :of_composition(_, _) => none
      else => if found.line == 0 { found.title() } else { none }
    })

    if was_typed_without(:ctrl, before) and was_typed_without(:meta, before) {
      expect titles == ["Stuck modifier"]
    } else {
      expect titles == []
    }
  }
}

test "letting go of the keystroke changes no blame" (
  before: List<(Pause, Move)>,
  mark: Mark,
  flags: List<Modifier>?,
) {
  typed = before + [(Pause.short, Move.down(:a, mark, flags))]
  released = typed
    + [(Pause.short, Move.up(:a, :unmarked, none)), (Pause.short, Move.up(:b, :unmarked, none))]
  expect blamed_after(released) == blamed_after(typed)
}

test "nothing after a sound keystroke makes its shortcut's modifier stuck" (
  before: List<(Pause, Move)>,
  flags: List<Modifier>?,
  later: List<(Pause, Move)>,
) {
  var moves = before + [(each(Pause.instant, Pause.short), Move.down(:a, :fresh, flags))]
  at_once = blamed_after(moves).map(blame => blame.0)
  for step in later {
    if step.1 is :down(:a | :b, _, _) | :alt_graph(_, _) { continue }
    moves.push(step)
    for (modifier, title) in blamed_after(moves) {
      if title == "Stuck modifier" { expect at_once.has(modifier) }
    }
  }
}
