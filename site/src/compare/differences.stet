// What two runs did differently, step by step.
import unicode
import ../log/event { Event }
import ../log/keys { Modifier }
import ./combination { combinations_in }
import ./comparison { Comparison, Side }
import ./run { Role, Run }

pub type Kind =
  | modifier(counted_as_one: List<Modifier>, on_in: Side)
  | presses
  | shortcuts
  | text
  | finding(title: Text)

// `a` and `b` have the indexes of its events in each run.
pub data Difference { kind: Kind, step: Size, a: List<Size>, b: List<Size> }

pub fn Difference.events_in(self, side: Side) -> [Size] {
  if side == :a { @a } else { @b }
}

// The run that has its first event.
pub fn Difference.first_side(self) -> Side {
  if @a.is_empty() { :b } else { :a }
}

spec fn lists_as_unpaired(differences: [Difference], side: Side, at: Int) -> Bool {
  any difference in differences {
    difference.kind == :presses and any listed in difference.events_in(side) { listed == at }
  }
}

spec fn is_unpaired(comparison: Comparison, side: Side, at: Int) -> Bool {
  0 <= at < comparison.run(side).roles.size
    and comparison.run(side).key_at(at) is not none
    and not comparison.is_paired(side, at)
}

pub fn differences_in(comparison: Comparison, is_cmd_ctrl: Bool) -> List<Difference> {
  // Each press that isn't paired is listed, and no other event is listed as one.
  claim comparison.is_too_different or every side: Side {
    every at: Int {
      lists_as_unpaired(result, side, at) == is_unpaired(comparison, side, at)
    }
  }

  claim if comparison.is_too_different or comparison.is_with_itself() { result.is_empty() }

  var differences = List<Difference>()
  if comparison.is_too_different { return differences }
  for step in 0..=comparison.pairs.size {
    invariant every side: Side {
      every at: Int {
        lists_as_unpaired(differences, side, at)
          == (step > 0
            and at < comparison.bounds(step - 1, side).1
            and is_unpaired(comparison, side, at))
      }
    }

    differences += of_step(comparison, step, is_cmd_ctrl)
  }

  differences
}

spec fn is_unpaired_in(comparison: Comparison, step: Size, side: Side, at: Int) -> Bool {
  (from, to) = comparison.bounds(step, side)
  from <= at < to and is_unpaired(comparison, side, at)
}

fn of_step(comparison: Comparison, step: Size, is_cmd_ctrl: Bool) -> List<Difference> {
  require step <= comparison.pairs.size
  claim every side: Side {
    every at: Int {
      lists_as_unpaired(result, side, at) == is_unpaired_in(comparison, step, side, at)
    }
  }

  claim if comparison.is_with_itself() { result.is_empty() }

  var differences = of_modifiers(comparison, step, is_cmd_ctrl) + of_presses(comparison, step)
  if of_shortcuts(comparison, step, is_cmd_ctrl) is some(found) { differences.push(found) }
  if of_text(comparison, step) is some(found) { differences.push(found) }
  differences + of_findings(comparison, step, :a) + of_findings(comparison, step, :b)
}

fn only_in(side: Side, kind: Kind, step: Size, take events: List<Size>) -> Difference {
  if side == :a {
    Difference { kind, step, a: events, b: [] }
  } else {
    Difference { kind, step, a: [], b: events }
  }
}

const separate: List<List<Modifier>> = [[:ctrl], [:alt], [:shift], [:meta]]
const with_cmd_as_ctrl: List<List<Modifier>> = [[:ctrl, :meta], [:alt], [:shift]]

fn of_modifiers(comparison: Comparison, step: Size, is_cmd_ctrl: Bool) -> List<Difference> {
  claim every found in result {
    found.kind is :modifier(_, _) and not comparison.is_with_itself()
  }

  var differences = List<Difference>()
  for modifiers in if is_cmd_ctrl { with_cmd_as_ctrl } else { separate } {
    side = only_on_in(comparison, step, modifiers) else continue
    if only_on_in(comparison, step - 1, modifiers) == side { continue }

    var last = step
    while only_on_in(comparison, last + 1, modifiers) == side { last += 1 }
    pairs = comparison.pairs[step - 1..last]
    differences.push(Difference {
      kind: :modifier(modifiers, side),
      step,
      a: pairs.map(pair => pair.a),
      b: pairs.map(pair => pair.b),
    })
  }

  differences
}

// The run in which a modifier is on at a step's paired press, if it's off in the other.
fn only_on_in(comparison: Comparison, step: Int, modifiers: [Modifier]) -> Side? {
  pair = try comparison.pairs.get(step - 1)
  in_a = try is_on(comparison.run(:a).roles[pair.a], modifiers)
  in_b = try is_on(comparison.run(:b).roles[pair.b], modifiers)
  if in_a == in_b { none } else if in_a { Side.a } else { Side.b }
}

// Returns none if that's unknown.
fn is_on(role: Role, modifiers: [Modifier]) -> Bool? {
  :press(press) = role else panic("only presses are paired")
  if modifiers.any(modifier => press.on.has(modifier)) { return true }
  if modifiers.any(modifier => press.unknown.has(modifier)) { none } else { false }
}

fn of_presses(comparison: Comparison, step: Size) -> List<Difference> {
  (a, b) = (unpaired_in(comparison, step, :a), unpaired_in(comparison, step, :b))
  var differences = List<Difference>()
  if not a.is_empty() { differences.push(only_in(:a, :presses, step, a)) }
  if not b.is_empty() { differences.push(only_in(:b, :presses, step, b)) }
  differences
}

fn unpaired_in(comparison: Comparison, step: Size, side: Side) -> List<Size> {
  require step <= comparison.pairs.size
  claim every at: Int {
    (any listed in result { listed == at }) == is_unpaired_in(comparison, step, side, at)
  }

  (from, to) = comparison.bounds(step, side)
  comparison.run(side).presses_in(if step == 0 { from } else { from + 1 }, to)
}

fn with_role(comparison: Comparison, step: Size, side: Side, role: Role) -> List<Size> {
  (from, to) = comparison.bounds(step, side)
  comparison.run(side).with_role(role, from, to)
}

fn of_shortcuts(comparison: Comparison, step: Size, is_cmd_ctrl: Bool) -> Difference? {
  (a, b) = (with_role(comparison, step, :a, :shortcut), with_role(comparison, step, :b, :shortcut))
  chords_in_a =
    shortcuts_at(comparison.events(:a), a).map(name => combinations_in(name, is_cmd_ctrl))
  chords_in_b =
    shortcuts_at(comparison.events(:b), b).map(name => combinations_in(name, is_cmd_ctrl))
  if chords_in_a == chords_in_b { none } else { Difference { kind: :shortcuts, step, a, b } }
}

pub fn shortcuts_at(events: [Event], indexes: [Size]) -> List<Text> {
  indexes.map(at => {
    :shortcut(name) = events[at].change else panic("this event should be a shortcut")
    Text(name)
  })
}

fn of_text(comparison: Comparison, step: Size) -> Difference? {
  a = with_role(comparison, step, :a, :change_of_text)
  b = with_role(comparison, step, :b, :change_of_text)
  is_same = edits_at(comparison.events(:a), a) == edits_at(comparison.events(:b), b)
  if is_same { none } else { Difference { kind: :text, step, a, b } }
}

// A log can give any Int as the count to delete, so their sum needs more room.
pub type Edit = typed(Text) | deleted(i128)

// What these events typed and deleted, with nothing left of how it was split or composed.
pub fn edits_at(events: [Event], indexes: [Size]) -> List<Edit> {
  var edits = List<Edit>(), typed = "", deleted: i128 = 0
  for at in indexes {
    match events[at].change {
      :text(text) | :compose_end(text) => {
        if deleted > 0 { edits.push(:deleted(replace(edit deleted, 0))) }
        typed.add(text)
      }
      :delete(count) => {
        if not typed.is_empty() { edits.push(:typed(unicode.nfc(replace(edit typed, "")))) }
        deleted += count
      }
      else => panic("this event should change the text")
    }
  }

  if not typed.is_empty() { edits.push(:typed(unicode.nfc(typed))) }
  if deleted > 0 { edits.push(:deleted(deleted)) }
  edits
}

fn of_findings(comparison: Comparison, step: Size, side: Side) -> List<Difference> {
  claim every found in result {
    found.kind is :finding(_) and not comparison.is_with_itself()
  }

  in_other = titles_in(comparison, step, side.other())
  var differences = List<Difference>()
  for title, events in titles_in(comparison, step, side) {
    if not in_other.has(title) {
      differences.push(only_in(side, :finding(title), step, events))
    }
  }

  differences
}

fn titles_in(comparison: Comparison, step: Size, side: Side) -> Map<Text, List<Size>> {
  (from, to) = comparison.bounds(step, side)
  comparison.run(side).titles_in(from, to)
}
