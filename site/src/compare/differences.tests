import ../findings/checks { findings_in }
import ../log/plain { write_log }
import ../log/reading { read_log }
import ../replay/helpers { Move, Pause, events_from }
import ../replay/keyboard { Keyboard }
import ../replay/state { State, after }
import ../samples/samples { Sample }
import ./cases { compare_events }

// A slow model, written from the rules in README.md. It takes the pairs as given, and otherwise
// shares only the replay and the findings with the real code.
data Seen {
  at: Size,
  step: Int,
  is_paired: Bool,
  follows_repeat: Bool,
  event: Event,
  keys: Keyboard,
}

fn seen_in(events: [Event], paired: [Size]) -> List<Seen> {
  var seen = List<Seen>(), state = State {}
  for at, event in events {
    seen.push(Seen {
      at,
      step: paired.count(press => press <= at),
      is_paired: paired.has(at),
      follows_repeat: seen.last_where(it => it.event.stroke() is not none) is some(last)
        and last.is_repeat(),
      event,
      keys: state.keyboard,
    })

    state = after(state, event)
  }

  seen
}

fn Seen.is_repeat(self) -> Bool {
  stroke = @event.stroke() else return false
  stroke.mark == :repeat or (@event.change is :down(_) and @keys.is_repeat(stroke, @event.time))
}

fn Seen.is_press(self) -> Bool {
  @event.change is :down(stroke) and stroke.key.modifier is none and not @is_repeat()
}

fn Seen.setting(self, modifiers: [Modifier]) -> Text {
  if @event.stroke()?.flags is some(flags) {
    return if flags.any(flag => modifiers.has(flag)) { "on" } else { "off" }
  }

  holds = @keys.holds.values().filter(hold => hold.modifier is some(it) and modifiers.has(it))
  if holds.any(hold => hold.status == :down) { return "on" }
  if holds.any(hold => hold.status == :unknown) { "unknown" } else { "off" }
}

// A generated shortcut is either one chord, or some modifiers and an A.
fn Seen.shortcut(self, is_cmd_ctrl: Bool) -> List<Bool>? {
  :shortcut(written) = @event.change else return none
  if @follows_repeat { return none }
  name = if is_cmd_ctrl { written.replace("Meta", "Ctrl") } else { written }
  some(["Cmd", "Ctrl", "Alt", "Shift", "Meta"].map(word => name.contains(word)))
}

fn Seen.written(self) -> Text? {
  if @follows_repeat { return none }
  match @event.change {
    :text(text) | :compose_end(text) => text
    :delete(count) => "⌫".repeat(count)
    else => none
  }
}

fn indexes(seen: [Seen], is_wanted: fn(Seen) -> Bool) -> List<Size> {
  seen.filter(is_wanted).map(it => it.at)
}

fn by_model(comparison: Comparison, is_cmd_ctrl: Bool) -> List<Difference> {
  all_a = seen_in(comparison.events(:a), comparison.pairs.map(pair => pair.a))
  all_b = seen_in(comparison.events(:b), comparison.pairs.map(pair => pair.b))
  var found = List<Difference>()
  for step in 0..=comparison.pairs.size {
    (a, b) = (all_a.filter(it => it.step == step), all_b.filter(it => it.step == step))
    for modifier in Modifier.all {
      if step == 0 or (is_cmd_ctrl and modifier == :meta) { continue }
      modifiers: List<Modifier> = if is_cmd_ctrl and modifier == :ctrl {
        [:ctrl, :meta]
      } else {
        [modifier]
      }

      kind: Kind = match "{a[0].setting(modifiers)} {b[0].setting(modifiers)}" {
        "on off" => :modifier(modifiers, :a)
        "off on" => :modifier(modifiers, :b)
        else => continue
      }

      if found.find_where(it => it.kind == kind and it.step + it.a.size == step) is some(index) {
        found[index].a.push(a[0].at)
        found[index].b.push(b[0].at)
      } else {
        found.push(Difference { kind, step, a: [a[0].at], b: [b[0].at] })
      }
    }

    blank = Difference { kind: :presses, step, a: [], b: [] }
    found.push(Difference { ..blank, a: indexes(a, it => it.is_press() and not it.is_paired) })
    found.push(Difference { ..blank, b: indexes(b, it => it.is_press() and not it.is_paired) })
    if a.filter_map(it => it.shortcut(is_cmd_ctrl))
        != b.filter_map(it => it.shortcut(is_cmd_ctrl)) {
      in_a = indexes(a, it => it.shortcut(false) is not none)
      in_b = indexes(b, it => it.shortcut(false) is not none)
      found.push(Difference { kind: :shortcuts, step, a: in_a, b: in_b })
    }

    if a.filter_map(it => it.written()).join("") != b.filter_map(it => it.written()).join("") {
      in_a = indexes(a, it => it.written() is not none)
      in_b = indexes(b, it => it.written() is not none)
      found.push(Difference { kind: :text, step, a: in_a, b: in_b })
    }

    (of_a, of_b) = (titled(comparison.events(:a), a), titled(comparison.events(:b), b))
    for (title, events) in of_a {
      if of_b.all(it => it.0 != title) {
        found.push(Difference { ..blank, kind: :finding(title), a: events })
      }
    }

    for (title, events) in of_b {
      if of_a.all(it => it.0 != title) {
        found.push(Difference { ..blank, kind: :finding(title), b: events })
      }
    }
  }

  found.filter(it => it.a.size + it.b.size > 0)
}

fn titled(events: [Event], step: [Seen]) -> List<(Text, List<Size>)> {
  findings = findings_in(events).filter(found => step.any(it => it.event.line == found.line))
  Set.of(findings.map(found => found.title()))
    .keys()
    .map(
      title => (
        Text(title),
        indexes(
          step,
          it => findings.any(found => found.line == it.event.line and found.title() == title),
        ),
      )
    )
}

// Two runs that are alike have many pairs, and few differences in each step.
type Owner = both | also_both | a | b

test "the differences are those of a slow model" (
  moves: List<(Owner, Pause, Move)>,
  is_cmd_ctrl: Bool,
) {
  a = events_from(moves.filter(it => it.0 != :b).map(it => (it.1, it.2)))
  b = events_from(moves.filter(it => it.0 != :a).map(it => (it.1, it.2)))
  comparison = compare_events(a, b)
  expect differences_in(comparison, is_cmd_ctrl) == by_model(comparison, is_cmd_ctrl)
}

test "a run has no differences from itself" (moves: List<(Pause, Move)>, is_cmd_ctrl: Bool) {
  expect differences_in(compare_events(events_from(moves), events_from(moves)), is_cmd_ctrl) == []
}

test "a modifier's count ends where it's unknown, and where the runs change places" {
  comparison = cases.compare(
    "0 down 1 mods=alt; 1 down 2 mods=alt; 2 down 3 mods=alt; 3 down 4 mods=alt; 4 down 5 mods=none",
    "0 down 1; 1 down 2; 2 down Alt; 3 blur; 4 focus; 5 down 3; 6 down 4 mods=none; 7 down 5 mods=alt",
  )
  expect differences_in(comparison, false).map(it => (it.kind, Int(it.step), Int(it.a.size))) == [
    (Kind.modifier([:alt], :a), 1, 2),
    (Kind.modifier([:alt], :a), 4, 1),
    (Kind.modifier([:alt], :b), 5, 1),
    (Kind.finding("Stuck modifier"), 5, 0),
  ]
}

fn unpaired(comparison: Comparison, side: Side) -> Int {
  differences_in(comparison, false)
    .filter(it => it.kind == :presses)
    .sum(it => it.events_in(side).size)
}

test "the hour-long sample has no differences from its download, whose half pairs with its own copy" {
  set_time_limit(2m)
  hour = Sample.soak.events()
  lines = write_log(hour).lines()
  expect differences_in(compare_events(hour, read_log(lines.join("\n")).events), false) == []

  half = read_log(lines[..lines.size / 2].join("\n")).events
  comparison = compare_events(hour, half)
  expect comparison.pairs.all(pair => pair.a == pair.b)
  expect comparison.pairs.size > 9000 and unpaired(comparison, :b) == 0
}

test "100 taps that are taken out of the hour are its only unpaired presses" {
  set_time_limit(2m)
  hour = Sample.soak.events()
  var fewer = copy hour
  for count in reverse 0..100 {
    from = count * hour.size / 100
    down = from
      + (fewer[from..].find_where(
        it => it.change is :down(stroke) and stroke.key.name.starts_with("Key")
      ) else 0)
    key = copy fewer.remove(down).stroke()?.key
    fewer.remove(down + (fewer[down..].find_where(it => it.stroke()?.key == key) else 0))
  }

  comparison = compare_events(hour, read_log(write_log(fewer)).events)
  expect (unpaired(comparison, :a), unpaired(comparison, :b)) == (100, 0)
}
