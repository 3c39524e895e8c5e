// The inconsistencies that a log can have, and how to tell someone about them.
import ../log/event { Event, Time }
import ../log/keys { Key }
import ../log/times { length }

pub type KeyFault =
  | flag_cleared
  | pressed_twice
  | never_released
  | quiet_when_focus_left
  | flag_stuck
  | shortcut_after_release(shortcut: Text)
  | shortcut_while_unknown(shortcut: Text)
  | released_twice
  | repeated_after_release

pub type CompositionFault = shortcut(Text) | focus_left | restarted | never_started

pub type Fault =
  | of_key(Key, KeyFault)
  | of_composition(draft: Text, CompositionFault)
  | shortcut_without_ctrl_or_meta(shortcut: Text)
  | keys_without_focus

// `time` and `line` are those of the event that exposes the fault, and `since` is when its cause
// was.
pub data Finding { fault: Fault, window: Text, since: Time, time: Time, line: Int }

// How many of a log's events have happened once this is exposed.
pub fn Finding.position_in(self, events: [Event]) -> Size {
  events.partition_point(event => event.line <= @line)
}

pub fn Finding.title(self) -> Text {
  match @fault {
    :of_key(_, :shortcut_while_unknown(_)) => "Modifier may be stuck"
    :of_key(_, :released_twice) => "Release without a press"
    :of_key(_, :repeated_after_release) => "Repeat without a press"
    :of_key(key, _) => if key.modifier is none { "Stuck key" } else { "Stuck modifier" }
    :of_composition(_, :shortcut(_)) => "Shortcut during composition"
    :of_composition(_, :never_started) => "Composition without a start"
    :of_composition(_, _) => "Unfinished composition"
    :shortcut_without_ctrl_or_meta(_) => "Stuck modifier"
    :keys_without_focus => "Keys without focus"
  }
}

pub fn Finding.explanation(self) -> Text {
  gap = length(@time - @since)
  match @fault {
    :of_key(key, fault) => explain_key(key.name, fault, gap)
    :of_composition(draft, fault) =>
      explain_composition(if draft.is_empty() { "a character" } else { "“{draft}”" }, fault)
    :shortcut_without_ctrl_or_meta(shortcut) =>
      "{shortcut} fired while Ctrl and Meta were both up. The app seems to have missed a release."
    :keys_without_focus => "A key was pressed {gap} after the focus left, while no window had it."
  }
}

fn explain_key(name: Str, fault: KeyFault, gap: Str) -> Text {
  match fault {
    :flag_cleared =>
      "{name} went down, and {gap} later its flag was clear. No release came between."
    :pressed_twice => "{name} went down twice, {gap} apart. No release came between."
    :never_released => "{name} is still down when the log ends, {gap} after it was pressed."
    :quiet_when_focus_left =>
      "{name} was still down when the focus left, {gap} after it was pressed."
    :flag_stuck => "{name} is up, but this event still carries its flag."
    :shortcut_after_release(shortcut) =>
      "{shortcut} fired while {name} was up. The app seems to have missed its release."
    :shortcut_while_unknown(shortcut) =>
      "{shortcut} fired, though nothing has shown {name} to be down since the focus left."
    :released_twice => "{name} was released when it was already up."
    :repeated_after_release => "{name} repeated after it was released."
  }
}

fn explain_composition(draft: Str, fault: CompositionFault) -> Text {
  match fault {
    :shortcut(shortcut) => "{shortcut} fired while {draft} was still being composed."
    :focus_left => "The focus left while {draft} was still being composed."
    :restarted => "A new composition began while {draft} was still being composed."
    :never_started => "Composed text arrived in a window where no composition had started."
  }
}
