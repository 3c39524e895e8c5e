// Finds inconsistencies, by holding each event up against the state just before it.
import ../log/event { Change, Event, Stroke, Time }
import ../log/keys { Key, Modifier }
import ../log/shortcut { modifiers_in, needs_ctrl_or_meta }
import ../replay/keyboard { Hold, Keyboard, excuses_ctrl, longest_repeat_delay }
import ../replay/keystroke { Keystroke }
import ../replay/player { replayed, replays }
import ../replay/state { State, after }
import ./finding { CompositionFault, Fault, Finding, KeyFault }

part promises/quiet_keys, promises/alt_graph, promises/shortcuts
part proofs/quiet_keys, proofs/shortcuts

// People hold a modifier while they choose a window to switch to, and it may not repeat.
const longest_window_switch = 10_000

// An app may log a shortcut this late, by when its key may have repeated.
const longest_shortcut_lag = 100

data Cause { fault: Fault, since: Time }

pub fn findings_in(events: [Event]) -> List<Finding> {
  // The list has what the checks found at each event, and nothing else but the keys left down.
  claim replays(events)
  claim every at in 0..events.size { lists(result, replayed(events, at), events[at]) }
  claim every finding in result {
    finding.fault is :of_key(_, :never_released) or is_found(finding, events)
  }

  var findings = List<Finding>(), state = State {}, reported = Set<Cause>()
  for index, event in events {
    invariant identical(state, replayed(events, index))
    invariant every finding in findings { is_found(finding, events) }

    causes = check(state, event)
    for done, cause in causes {
      invariant every at in 0..index { lists(findings, replayed(events, at), events[at]) }
      invariant lists_causes(findings, causes[..done], state, event)

      if cause.shows_in_every_stroke() and reported.has(cause) { continue }
      reported.add(cause)
      findings.push(cause.exposed_by(event, state.focus.window))
    }

    state = after(state, event)
  }

  last = events.last() else return findings
  left_down = quiet_keys(state.keyboard, last.time, longest_repeat_delay, :never_released)
  findings + left_down.map(cause => cause.exposed_by(last, state.focus.window))
}

spec fn lists(findings: [Finding], state: State, event: Event) -> Bool {
  check(state, event) returns _ and lists_causes(findings, check(state, event), state, event)
}

spec fn lists_causes(findings: [Finding], causes: [Cause], state: State, event: Event) -> Bool {
  every cause in causes {
    cause.shows_in_every_stroke() or findings.has(cause.exposed_by(event, state.focus.window))
  }
}

spec fn is_found(finding: Finding, events: [Event]) -> Bool {
  any at in 0..events.size { is_found_at(finding, replayed(events, at), events[at]) }
}

spec fn is_found_at(finding: Finding, state: State, event: Event) -> Bool {
  check(state, event) returns _
    and any cause in check(state, event) { finding == cause.exposed_by(event, state.focus.window) }
}

spec fn is_at(finding: Finding, event: Event) -> Bool {
  finding.line == event.line and finding.time == event.time
}

fn Cause.shows_in_every_stroke(self) -> Bool {
  @fault is :of_key(_, :flag_stuck) | :keys_without_focus
}

fn Cause.exposed_by(self, event: Event, window: Str) -> Finding {
  Finding { fault: @fault, window, since: @since, time: event.time, line: event.line }
}

fn check(state: State, event: Event) -> List<Cause> {
  keyboard = state.keyboard
  var causes: List<Cause> = match event.change {
    :down(stroke) => check_flags(keyboard, stroke, spares_ctrl: excuses_ctrl(stroke))
      + check_press(keyboard, stroke, event.time)
    :up(stroke) => check_flags(keyboard, stroke) + check_release(keyboard, stroke)
    :shortcut(name) => modifiers_in(name)
        .filter_map(modifier => check_shortcut(state, name, modifier))
      + check_ctrl_or_meta(state.keystroke, name)
    change if state.focus.is_lost_at(change) =>
      quiet_keys(keyboard, event.time, longest_window_switch, :quiet_when_focus_left)
    else => []
  }

  if event.change is :down(_) and state.focus.is_away {
    causes.push(Cause { fault: :keys_without_focus, since: state.focus.last_lost })
  }

  if check_composition(state, event) is some(cause) { causes.push(cause) }
  causes
}

fn blame(name: Str, hold: Hold, fault: KeyFault) -> Cause {
  Cause { fault: :of_key(Key { name, modifier: hold.modifier }, fault), since: hold.since }
}

// If the log has shown no key of this modifier, all that there is to go on is the last keystroke.
fn blame_modifier(state: State, modifier: Modifier, fault: KeyFault) -> Cause {
  keyboard = state.keyboard
  seen = likeliest_key(keyboard.holds, modifier) else likeliest_key(keyboard.earlier, modifier)
  if seen is some((name, hold)) { return blame(name, hold, fault) }
  Cause {
    fault: :of_key(Key { name: modifier.label, modifier }, fault),
    since: state.keystroke.time,
  }
}

fn check_press(keyboard: Keyboard, stroke: Stroke, time: Time) -> List<Cause> {
  name = stroke.key.name
  hold = keyboard.holds.get(name) else return []
  match hold.status {
    :down if not keyboard.is_repeat(stroke, time) => [blame(name, hold, :pressed_twice)]
    :up if stroke.mark == :repeat and hold.heard != time and not keyboard.is_excused(name) => [
      blame(name, hold, :repeated_after_release),
    ]
    else => []
  }
}

// A key that hasn't been seen since the focus was lost may have been pressed in another window.
fn check_release(keyboard: Keyboard, stroke: Stroke) -> List<Cause> {
  name = stroke.key.name
  hold = keyboard.holds.get(name) else return []
  if hold.status != :up or keyboard.is_excused(name) { return [] }
  [blame(name, hold, :released_twice)]
}

fn check_flags(keyboard: Keyboard, stroke: Stroke, spares_ctrl: Bool = false) -> List<Cause> {
  flags = stroke.flags else return []
  Modifier.all.filter_map(modifier => {
    if stroke.key.modifier == modifier or (spares_ctrl and modifier == :ctrl) { return none }
    (name, hold) = try likeliest_key(keyboard.holds, modifier)
    match hold.status {
      :down if not flags.has(modifier) => blame(name, hold, :flag_cleared)
      :up if flags.has(modifier) => blame(name, hold, :flag_stuck)
      else => none
    }
  })
}

// An app may log a shortcut after its keys have been let go, or after it has moved the focus. So a
// modifier is only to blame if it was already up or unknown when the shortcut's key was typed.
fn check_shortcut(state: State, shortcut: Str, modifier: Modifier) -> Cause? {
  if state.keystroke.lacks.has(modifier) {
    return blame_modifier(state, modifier, :shortcut_after_release(shortcut))
  }

  if state.keystroke.held.has(modifier) { return none }
  (name, hold) = try likeliest_key(state.keyboard.holds, modifier)
  match hold.status {
    :up if hold.is_overtaken or is_outlasted(hold, state.keystroke) =>
      blame(name, hold, :shortcut_after_release(shortcut))
    :unknown if state.keystroke.is_here and not state.keystroke.carries.has(modifier) =>
      blame(name, hold, :shortcut_while_unknown(shortcut))
    else => none
  }
}

// Whether the keystroke is a repeat that came well after this key was seen to be up.
fn is_outlasted(hold: Hold, keystroke: Keystroke) -> Bool {
  keystroke.is_repeat_without_flags
    and hold.heard >= keystroke.focus_moved
    and keystroke.time - hold.heard > longest_shortcut_lag
}

// Either modifier would do, so only the keystroke's own flags can show that neither was on.
fn check_ctrl_or_meta(keystroke: Keystroke, shortcut: Str) -> List<Cause> {
  lacks_both = keystroke.lacks.has(:ctrl) and keystroke.lacks.has(:meta)
  if not (lacks_both and needs_ctrl_or_meta(shortcut)) { return [] }
  [Cause { fault: :shortcut_without_ctrl_or_meta(shortcut), since: keystroke.time }]
}

// Of a modifier's left and right keys, the one that could best account for its being on.
fn likeliest_key(holds: Map<Text, Hold>, modifier: Modifier) -> (Text, Hold)? {
  claim if result is some((_, hold)) { hold.modifier == modifier }
  claim every _, other in holds {
    if other.modifier == modifier and other.status == :down {
      result is some((_, hold)) and hold.status == :down
    }
  }

  var keys = List<(Text, Hold)>()
  for name, hold in holds {
    invariant every other, held in holds {
      _rest.has(other) or held.modifier != modifier or keys.has((other, held))
    }

    if hold.modifier == modifier { keys.push((name, hold)) }
  }

  keys.max_by(((_, hold)) => (hold.status == :down, hold.status == :unknown, hold.heard))
}

fn check_composition(state: State, event: Event) -> Cause? {
  composition = state.composition() else {
    (:compose_update(draft) | :compose_end(draft)) = event.change else return none
    return Cause { fault: :of_composition(draft, :never_started), since: event.time }
  }

  fault: CompositionFault = match event.change {
    :shortcut(name) if composition.standing != :focus_back => :shortcut(name)
    _ if composition.is_unknown() => return none
    :compose_start => :restarted
    change if not state.focus.is_away and state.focus.is_lost_at(change) => :focus_left
    else => return none
  }

  Cause { fault: :of_composition(composition.draft, fault), since: composition.since }
}

// A log or a window's focus may end in the middle of a press, so only a key that has gone quiet
// counts. A modifier may be quiet for `modifier_limit`.
fn quiet_keys(keyboard: Keyboard, now: Time, modifier_limit: Int, fault: KeyFault) -> List<Cause> {
  claim every cause in result {
    cause.fault is :of_key(key, given)
      and given == fault
      and keyboard.holds.get(key.name) is some(hold)
      and is_quiet(hold, now, modifier_limit)
  }

  claim every name, hold in keyboard.holds {
    if is_quiet(hold, now, modifier_limit) { result.has(blame(name, hold, fault)) }
  }

  var causes = List<Cause>()
  for name, hold in keyboard.holds {
    if is_quiet(hold, now, modifier_limit) { causes.push(blame(name, hold, fault)) }
  }

  causes
}

fn is_quiet(hold: Hold, now: Time, modifier_limit: Int) -> Bool {
  limit = if hold.modifier is none { longest_repeat_delay } else { modifier_limit }
  hold.status == :down and now - hold.heard > limit
}
