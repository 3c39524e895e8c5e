import ./helpers { state_after }
import ./keyboard { Status }

fn status(name: Str, log: Str) -> Status { state_after(log).keyboard.status(name) }

test "a held key is unknown from when focus leaves until its own event" {
  left = "0 focus one; 1 down A; 2 down B; 3 up B; 4 {each("blur", "blur one", "focus two")}"
  expect status("A", left) == :unknown and status("B", left) == :up
  expect status("A", "{left}; 5 focus one; 6 down C mods=none; 7 text c") == :unknown
  expect status("A", "{left}; 5 up A") == :up
  expect status("A", "{left}; 5 down A repeat") == :down
}

test "modifier flags settle an unknown modifier" {
  left = "0 down AltLeft; 1 blur; 2 focus"
  expect status("AltLeft", "{left}; 3 down F") == :unknown
  expect status("AltLeft", "{left}; 3 down F mods=ctrl") == :up
  expect status("AltLeft", "{left}; 3 up F mods=alt") == :down
  expect status("AltLeft", "{left}; 3 down AltRight mods={each("alt", "none")}") == :unknown
  expect status("AltLeft", "0 down AltRight; {left}; 3 down F mods=alt") == :unknown
}

test "a late blur or a second focus changes nothing" {
  state = state_after("0 focus one; 1 focus two; 2 down A; 3 {each("blur one", "focus two")}")
  expect not state.focus.is_away
    and state.focus.window == "two"
    and state.keyboard.status("A") == :down
}

test "a composition becomes text only when it ends" {
  begun = "0 text caf; 1 compose-start; 2 compose-update ´"
  expect state_after(begun).documents.get("")
    == Document { text: "caf", composition: Composition { draft: "´", since: 1 } }
  expect state_after("{begun}; 3 compose-end é").documents.get("") == Document { text: "café" }
  expect state_after("{begun}; 3 compose-end").documents.get("") == Document { text: "caf" }
}

test "each window has its own text, and deleting takes whole characters" {
  log = "0 focus one; 1 text abe\u{301}👍🏽; 2 delete 2; 3 focus two; 4 text x; 5 delete 999999999999"
  expect state_after(log).documents.values().map(document => document.text) == ["ab", ""]
}
