// Takes what was typed out of an excerpt, so that it can be made public.
import unicode
import ../log/event { Change, Event, Stroke }
import ../log/key_names { is_one_character }
import ../log/keys { Key }
import ./checks { findings_in }
import ./excerpt { Reproduction, short_enough }
import ./finding { Fault, Finding }

part promises/hiding

// There's one for the key that's blamed, and one for each of an excerpt's events.
const stand_ins: List<Text> = "XYZWVUTSRQPON".chars.list().map(letter => "Key{letter}")

// One name for every key can lose a finding, as when a stuck key takes another's release for its
// own. Only then are the keys told apart.
pub fn hide_typing(logged: Reproduction) -> Reproduction {
  require logged.events.size <= short_enough
  claim findings_in(result.events).has(result.finding)
  claim hides_finding(result.finding, logged.finding)
  claim result.events.size == logged.events.size and every at in 0..logged.events.size {
    hides_event(result.events[at], logged.events[at], result.has_keys_apart)
  }

  claim result.has_keys_apart == not reproduces(with_stand_ins(logged, []))

  alike = with_stand_ins(logged, [])
  if reproduces(alike) { return alike }

  apart = with_stand_ins(logged, hidden_keys(logged))
  if not reproduces(apart) { panic("the checks never go by which character a key is") }
  apart
}

fn reproduces(shown: Reproduction) -> Bool { findings_in(shown.events).has(shown.finding) }

// The key that's blamed is first, so that the sentence always calls it KeyX.
fn hidden_keys(logged: Reproduction) -> List<Text> {
  claim if logged.finding.fault is :of_key(key, _) and is_one_character(key.name) {
    result.first() == key.name
  }

  var names = List<Text>()
  if logged.finding.fault is :of_key(key, _) and is_one_character(key.name) { names.push(key.name) }
  for event in logged.events {
    name = event.stroke()?.key.name else continue
    if is_one_character(name) and not names.has(name) { names.push(name) }
  }

  names
}

// Each key in `apart` has a stand-in of its own. If there are none, all share the first.
fn with_stand_ins(logged: Reproduction, apart: [Text]) -> Reproduction {
  Reproduction {
    events: logged.events.map(event => Event { ..event, change: hide_change(event.change, apart) }),
    finding: Finding { ..logged.finding, fault: hide_fault(logged.finding.fault, apart) },
    has_keys_apart: not apart.is_empty(),
  }
}

fn hide_change(change: Change, apart: [Text]) -> Change {
  match change {
    :down(stroke) => :down(Stroke { ..stroke, key: hide_key(stroke.key, apart) })
    :up(stroke) => :up(Stroke { ..stroke, key: hide_key(stroke.key, apart) })
    :text(text) => :text(hide_text(text))
    :compose_update(draft) => :compose_update(hide_text(draft))
    :compose_end(text) => :compose_end(hide_text(text))
    :focus(_) | :blur(_) | :delete(_) | :compose_start | :shortcut(_) => change
  }
}

fn hide_fault(fault: Fault, apart: [Text]) -> Fault {
  match fault {
    :of_key(key, how) => :of_key(hide_key(key, apart), how)
    :of_composition(draft, how) => :of_composition(hide_text(draft), how)
    :shortcut_without_ctrl_or_meta(_) | :keys_without_focus => fault
  }
}

fn hide_key(key: Key, apart: [Text]) -> Key {
  if not is_one_character(key.name) { return key }
  Key { name: stand_ins[apart.find(key.name) else 0], modifier: none }
}

fn hide_text(text: Str) -> Text { "x".repeat(unicode.grapheme_count(text)) }
