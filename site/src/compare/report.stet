// Puts a comparison into words.
import ../log/event { Event }
import ../wording { visible }
import ./comparison { Comparison, Side, most_unpaired }
import ./differences { Difference, Edit, edits_at, shortcuts_at }

const most_lines_named = 6

pub fn verdict_of(comparison: Comparison, differences: [Difference]) -> Text {
  if comparison.is_too_different {
    limit = most_unpaired.with_commas()
    return "The runs are too different to compare. Over {limit} presses of each would be unpaired."
  }

  pairs = comparison.pairs.size.with_noun("pair", "pairs")
  if differences.is_empty() { return "{pairs}, and no differences." }
  "{pairs}, and {differences.size.with_noun("difference", "differences")}."
}

// What each run did.
pub fn sentence_for(difference: Difference, comparison: Comparison) -> Text {
  match difference.kind {
    :modifier(modifiers, on_in) => {
      name = modifiers.map(modifier => Text(modifier.label)).join(" or ")
      "{name} is on only in {on_in.label}, at {difference.a.size.with_noun("pair", "pairs")}."
    }
    :presses => contrast(
      difference,
      comparison,
      (events, indexes) => "pressed {listed(indexes.map(at => key_name(events[at])))}",
    )
    :shortcuts => contrast(
      difference,
      comparison,
      (events, indexes) => "ran {shortcuts_at(events, indexes).join(" then ")}",
    )
    :text => contrast(
      difference,
      comparison,
      (events, indexes) => edits_at(events, indexes).map(words_for).join(" then "),
    )
    :finding(title) => contrast(difference, comparison, (_, _) => "has “{title}”")
  }
}

fn contrast(
  difference: Difference,
  comparison: Comparison,
  deed: fn([Event], [Size]) -> Text,
) -> Text {
  in_a = deed(comparison.events(:a), difference.a)
  in_b = deed(comparison.events(:b), difference.b)
  if difference.b.is_empty() { return "Only A {in_a}." }
  if difference.a.is_empty() { return "Only B {in_b}." }
  "A {in_a} where B {in_b}."
}

fn key_name(press: Event) -> Text {
  name = (press.stroke() else panic("a press has a key")).key.name
  if name.is_blank() { visible(name) } else { name }
}

fn words_for(change: Edit) -> Text {
  match change {
    :typed(text) => "typed “{visible(text)}”"
    :deleted(1) => "deleted 1 character"
    :deleted(count) => "deleted {count} characters"
  }
}

// The lines on which one run did it, or else those of the step in which it didn't.
pub fn lines_for(difference: Difference, comparison: Comparison, side: Side) -> Text {
  events = comparison.events(side)
  lines = difference.events_in(side).map(at => events[at].line)
  match lines {
    [] => {
      (from, to) = comparison.bounds(difference.step, side)
      if from == to { "none" } else { "none on {stretch(events[from].line, events[to - 1].line)}" }
    }
    [line] => "line {line}"
    [first, .., last] if lines.size > most_lines_named =>
      "{lines.size.with_commas()} of {stretch(first, last)}"
    else => "lines {listed(lines.map(line => "{line}"))}"
  }
}

fn stretch(first: Int, last: Int) -> Text {
  if first == last { "line {first}" } else { "lines {first} to {last}" }
}

fn listed(items: [Text]) -> Text {
  if items.size < 2 { return items.join("") }
  "{items[..items.size - 1].join(", ")} and {items[items.size - 1]}"
}

fn write_difference(difference: Difference, comparison: Comparison) -> Text {
  places = Side.all.map(side => "{side.label}: {lines_for(difference, comparison, side)}")
  "{sentence_for(difference, comparison)} ({places.join("; ")})"
}

// The whole list, as text to copy.
pub fn write_report(comparison: Comparison, differences: [Difference], is_cmd_ctrl: Bool) -> Text {
  var report = ""
  for side in Side.all {
    report.add("Run {side.label}: {comparison.run(side).recording.title}\n")
  }

  if is_cmd_ctrl { report.add("Cmd is Ctrl.\n") }
  report.add("{verdict_of(comparison, differences)}\n")
  for index, difference in differences {
    report.add("{index + 1}. {write_difference(difference, comparison)}\n")
  }

  report
}
