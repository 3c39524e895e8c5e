// Lost releases, keys that have gone quiet, and flags that disagree with their keys.
import ./common { report }

test "a release that never came" {
  expect report("0 down Alt; 700 down F mods=none; 800 up F mods=none") == [
    "2 Stuck modifier: Alt went down, and 700 ms later its flag was clear. No release came between.",
  ]
  expect report("0 down Z; 300 down Z fresh")
    == ["2 Stuck key: Z went down twice, 300 ms apart. No release came between."]
  expect report("0 down Cmd; 2500 text a")
    == ["2 Stuck modifier: Cmd is still down when the log ends, 2.5 s after it was pressed."]
}

test "a lost release is reported when the focus leaves, and only that once" {
  log =
    "0 focus Main; 10 down KeyA; 900 down KeyB; 950 up KeyB; 9000 {each("blur Main", "focus Find")}"
  expect report(log + each("", "; 9500 focus Main; 15000 blur Main"))
    == ["5 Stuck key: KeyA was still down when the focus left, 8.9 s after it was pressed."]
}

test "a key may be quiet for 2 s when the focus leaves, and a modifier for 10 s" {
  expect report("0 down KeyA; 2000 blur") == [] and report("0 down AltLeft; 10000 blur") == []
  expect report("0 down KeyA; 1500 down KeyA repeat; 3000 blur") == []
  expect report("0 down KeyA; 2001 blur")
    == ["2 Stuck key: KeyA was still down when the focus left, 2.0 s after it was pressed."]
  expect report("0 down AltLeft; 10001 blur") == [
    "2 Stuck modifier: AltLeft was still down when the focus left, 10.0 s after it was pressed.",
  ]
}

test "a modifier is quiet from when flags settled it, whatever flags follow" {
  back = "0 down Alt; 1 blur; 2 focus; 5000 up Tab mods=alt; 9000 up F mods=alt"
  expect report("{back}; 15000 blur") == []
  expect report("{back}; 15001 blur").size == 1
}

test "a late blur or a second focus isn't the focus leaving" {
  log = "0 focus one; 1 focus two; 2 down A; 3000 {each("blur one", "focus two")}; 3001 up A"
  expect report(log) == []
}

test "leaving by the left Alt and coming back by the right one sticks nothing" {
  back = "0 down AltLeft mods=alt; 10 blur; 3000 focus; 3010 up Tab mods=alt"
  held = each("", "3015 down AltRight repeat mods=alt;")
  expect report("{back}; {held} 3020 up AltRight mods=none; 3500 down A mods=none") == []
}

test "but a press of the right one doesn't excuse the left, whose flag it clears" {
  back = "0 down AltLeft mods=alt; 10 blur; 3000 focus; 3010 up Tab mods=alt"
  expect report("{back}; 3015 down AltRight; 3020 up AltRight; 3500 down A mods=none") == [
    "7 Stuck modifier: AltLeft went down, and 3.5 s later its flag was clear. No release came between.",
  ]
}

test "a flag that outlives its key is reported once" {
  expect report("0 down Ctrl; 1 up Ctrl; 2 down A mods=ctrl; 3 up A mods=ctrl")
    == ["3 Stuck modifier: Ctrl is up, but this event still carries its flag."]
}
