// The Ctrl key that comes with AltGr on some keyboards.
import ../replay/helpers { events_in }
import ./checks { findings_in }
import ./common { report }

// One AltGr character, on a keyboard whose AltGr also sends a Ctrl key.
fn with_alt_graph(held: Str = "", typed: Str = "text @", then: Str = "") -> List<Text> {
  log = "0 down ControlLeft mods=ctrl; 0 down AltGraph mods=none; {held}; 90 down KeyQ mods=none; 91 {typed};"
    + "150 up KeyQ mods=none; 200 up ControlLeft mods=none; 200 up AltGraph mods=none; {then}"
  findings_in(events_in(log)).map(found => "{found.time} {found.title()}")
}

test "the Ctrl key that comes with AltGr isn't blamed, even if it repeats" {
  held = each(
    "",
    "50 down ControlLeft repeat mods=ctrl; 50 down AltGraph repeat mods=none",
    "50 down ControlLeft mods=ctrl; 50 down AltGraph mods=none",
    "50 up ControlLeft repeat mods=ctrl; 51 down ControlLeft repeat mods=ctrl; 51 down AltGraph repeat mods=none",
  )
  expect with_alt_graph(held: held) == []
}

test "but AltGr excuses no shortcut, no second release and no later press" {
  expect with_alt_graph(typed: "shortcut Ctrl+Q") == ["91 Stuck modifier"]
  expect with_alt_graph(then: "300 up ControlLeft mods=none") == ["300 Release without a press"]
  expect with_alt_graph(then: "300 down ControlLeft repeat") == ["300 Repeat without a press"]
  expect with_alt_graph(held: "50 down ControlLeft fresh mods=ctrl")
    == ["90 Stuck modifier", "200 Release without a press"]
}

test "only a key-down of AltGraph excuses a cleared flag, and only Ctrl's" {
  log = each(
    "0 down ControlLeft mods=ctrl; 90 down KeyQ mods=none",
    "0 down ControlLeft mods=ctrl; 90 up AltGraph mods=none",
    "0 down ShiftLeft mods=shift; 90 down AltGraph mods=none",
  )
  expect findings_in(events_in(log)).map(found => found.title()) == ["Stuck modifier"]
}

test "AltGr doesn't excuse a Ctrl key that it didn't settle" {
  log = each(
    "0 down Ctrl; 1 up Ctrl; 2 down AltGraph mods=none",
    "0 down Ctrl; 1 down AltGraph {each("", "mods=ctrl")}; 2 up Ctrl",
  )
  expect report("{log}; 3 up Ctrl")
    == ["4 Release without a press: Ctrl was released when it was already up."]
}
