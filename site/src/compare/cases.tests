// Logs and helpers for the tests of comparing.
import ../recording { Recording }
import ../log/event { Event }
import ../replay/helpers { events_in }
import ./comparison { Comparison }

pub fn compare_events(a: [Event], b: [Event]) -> Comparison {
  Comparison(Frozen.of(Recording("First", a)), Frozen.of(Recording("Second", b)))
}

// Compares two logs whose lines are separated by semicolons.
pub fn compare(a: Str, b: Str) -> Comparison { compare_events(events_in(a), events_in(b)) }

pub fn taps(key: Str, count: Size) -> Text {
  List.filled_by(count, index => "{200 * index} down {key}; {200 * index + 50} up {key}").join(";")
}

// One test, with different speeds, repeats and names.
pub const marked_hi = "0 down KeyH; 1 text h; 80 up KeyH; 200 down KeyI; 201 text i;"
  + "700 down KeyI repeat; 701 text i; 750 up KeyI; 900 down Enter; 950 up Enter"

pub const paired_hi = "0 down h; 2 text h; 40 up h; 90 down i; 92 text i; 590 up i; 590 down i;"
  + "592 text i; 620 up i; 620 down i; 622 text i; 640 up i; 800 down Return; 830 up Return"

// Alt sticks in the second, though neither has a finding.
const switching = "0 focus Main; 10 down AltLeft mods=alt; 200 blur Main; 900 focus Main;"

pub const alt_released = switching
  + "1000 down KeyF mods=none; 1001 text f; 1050 up KeyF mods=none;"
  + "1200 down KeyE mods=none; 1201 text e; 1250 up KeyE mods=none"

pub const alt_stuck = switching
  + "1000 down KeyF mods=alt; 1001 shortcut Alt+F; 1050 up KeyF mods=alt;"
  + "1200 down KeyE mods=alt; 1201 shortcut Alt+E; 1250 up KeyE mods=alt"

// Cmd swallows Z's release.
pub const ctrl_undo = "0 down ControlLeft; 50 down KeyZ; 51 shortcut Ctrl+Z; 100 up KeyZ;"
  + "150 up ControlLeft; 3000 down KeyB; 3050 up KeyB"

pub const cmd_undo =
  "0 down MetaLeft; 50 down KeyZ; 51 shortcut ⌘Z; 150 up MetaLeft; 3000 down KeyB; 3050 up KeyB"
