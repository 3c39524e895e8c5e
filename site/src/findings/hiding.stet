// Takes what was typed out of an excerpt, so that it can be made public.
import unicode
import ../log/event { Change, Event, Stroke }
import ../log/keys { Key, is_one_character }
import ./finding { Fault, Finding }

// An excerpt's events, and the finding that they reproduce.
pub data Reproduction { events: List<Event>, finding: Finding }

pub fn Reproduction.hidden(self) -> Reproduction {
  Reproduction {
    events: @events.map(event => Event { ..event, change: hide_change(event.change) }),
    finding: Finding { ..@finding, fault: hide_fault(@finding.fault) },
  }
}

fn hide_change(change: Change) -> Change {
  match change {
    :down(stroke) => :down(Stroke { ..stroke, key: hide_key(stroke.key) })
    :up(stroke) => :up(Stroke { ..stroke, key: hide_key(stroke.key) })
    :text(text) => :text(hide_text(text))
    :compose_update(draft) => :compose_update(hide_text(draft))
    :compose_end(text) => :compose_end(hide_text(text))
    :focus(_) | :blur(_) | :delete(_) | :compose_start | :shortcut(_) => change
  }
}

fn hide_fault(fault: Fault) -> Fault {
  match fault {
    :of_key(key, how) => :of_key(hide_key(key), how)
    :of_composition(draft, how) => :of_composition(hide_text(draft), how)
    :shortcut_without_ctrl_or_meta(_) | :keys_without_focus => fault
  }
}

fn hide_key(key: Key) -> Key {
  if is_one_character(key.name) { Key { name: "KeyX", modifier: none } } else { key }
}

fn hide_text(text: Str) -> Text { "x".repeat(unicode.grapheme_count(text)) }
