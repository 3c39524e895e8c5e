import ./cases { alt_released, alt_stuck, cmd_undo, compare, ctrl_undo, marked_hi, paired_hi, taps }
import ./differences { differences_in }

fn list(a: Str, b: Str, is_cmd_ctrl: Bool = false) -> List<Text> {
  comparison = compare(a, b)
  differences_in(comparison, is_cmd_ctrl).map(found => write_difference(found, comparison))
}

fn verdict(a: Str, b: Str) -> Text {
  comparison = compare(a, b)
  verdict_of(comparison, differences_in(comparison, false))
}

expect verdict(marked_hi, paired_hi) == "3 pairs, and no differences."

test "a stuck Alt is listed once, before what it did to each step" {
  expect list(alt_released, alt_stuck) == [
    "Alt is on only in B, at 2 pairs. (A: lines 5 and 8; B: lines 5 and 8)",
    "Only B ran Alt+F. (A: none on lines 5 to 7; B: line 6)",
    "Only A typed “f”. (A: line 6; B: none on lines 5 to 7)",
    "Only B ran Alt+E. (A: none on lines 8 to 10; B: line 9)",
    "Only A typed “e”. (A: line 9; B: none on lines 8 to 10)",
  ]
}

test "Cmd differs from Ctrl, unless it's Ctrl" {
  stuck = "Only B has “Stuck key”. (A: none on lines 6 to 7; B: line 6)"
  expect list(ctrl_undo, cmd_undo) == [
    "Ctrl is on only in A, at 1 pair. (A: line 2; B: line 2)",
    "Meta is on only in B, at 1 pair. (A: line 2; B: line 2)",
    "A ran Ctrl+Z where B ran ⌘Z. (A: line 3; B: line 3)",
    stuck,
  ]
  expect list(ctrl_undo, cmd_undo, is_cmd_ctrl: true) == [stuck]
  expect list("0 down Z", "0 down Z mods=meta", is_cmd_ctrl: true)
    == ["Ctrl or Meta is on only in B, at 1 pair. (A: line 1; B: line 1)"]
}

test "a step's unpaired presses are one entry for each run" {
  a = "0 down L; 10 up L; 200 down L; 210 up L; 400 down O; 410 up O"
  b = "0 down L; 10 up L; 200 down O; 210 up O; 400 down X; 410 up X; 600 down Y; 610 up Y"
  expect verdict(a, b) == "2 pairs, and 2 differences."
  expect list(a, b) == [
    "Only A pressed L. (A: line 3; B: none on lines 1 to 2)",
    "Only B pressed X and Y. (A: none on lines 5 to 6; B: lines 5 and 7)",
  ]
}

test "what precedes the first pair is a step too" {
  expect list("0 down X; 10 up X; 200 down Y; 210 up Y", "0 down Y; 10 up Y; 200 down X; 210 up X")
    == [
      "Only B pressed Y. (A: none; B: line 1)",
      "Only A pressed Y. (A: line 3; B: none on lines 3 to 4)",
    ]
}

test "an unknown modifier differs from nothing, and composed text is as good as typed" {
  a = "0 down ShiftLeft; 100 blur; 200 focus; 300 down Quote; 350 up Quote; 500 down KeyE;"
    + "501 text é; 550 up KeyE"
  b = "0 down Quote; 1 compose-start; 2 compose-update ´; 50 up Quote; 200 down KeyE;"
    + "201 compose-end é; 250 up KeyE"
  expect list(a, b) == []
  expect list(a.replace("100 blur; 200 focus;", ""), b)
    == ["Shift is on only in A, at 2 pairs. (A: lines 2 and 4; B: lines 1 and 5)"]
  expect list(a, b.replace("compose-end é", "compose-end e"))
    == ["A typed “é” where B typed “e”. (A: line 7; B: line 6)"]
}

test "runs that are too different have no list" {
  expect list(taps("KeyX", 1001), taps("KeyY", 1001)) == []
  expect verdict(taps("KeyX", 1001), taps("KeyY", 1001))
    == "The runs are too different to compare. Over 1,000 presses of each would be unpaired."
  expect verdict(taps("KeyX", 1001), taps("KeyY", 1000)) == "0 pairs, and 2 differences."
  expect list(taps("X", 1000), taps("Y", 1001))[0]
    == "Only A pressed {"X, ".repeat(998)}X and X. (A: 1,000 of lines 1 to 1999; B: none on lines 1 to 2002)"
}

test "edits are compared in order, however they were split" {
  expect list(
    `0 text ab; 1 delete 2; 2 text é`,
    `0 text a; 0 text b; 1 delete; 1 text ""; 1 delete; 2 text e; 2 text "\u0301"`,
  ) == []
  expect list("0 text ab; 1 delete 1", `0 text "a b"`)
    == ["A typed “ab” then deleted 1 character where B typed “a·b”. (A: lines 1 and 2; B: line 1)"]
  expect list("0 text ab; 1 delete 1", "0 text a").size == 1
  expect list("0 delete 9223372036854775807;".repeat(2), "0 blur")
    == ["Only A deleted 18446744073709551614 characters. (A: lines 1 and 2; B: none on line 1)"]
}

test "shortcuts differ by their order, and not by their spelling" {
  expect list("0 shortcut Ctrl+Shift+S", "0 shortcut ⇧⌃s") == []
  expect list("0 shortcut F1; 1 shortcut F2", "0 shortcut F2; 1 shortcut F1")
    == ["A ran F1 then F2 where B ran F2 then F1. (A: lines 1 and 2; B: lines 1 and 2)"]
}

test "what follows a repeat is left out, until the next key event" {
  held = "0 down A; 500 down A; 501 shortcut F1; 502 text a; 530 up A repeat; 531 delete; 600 up A"
  expect list(held, "0 down A; 50 up A") == []
  expect list("{held}; 601 text a", "0 down A; 50 up A")
    == ["Only A typed “a”. (A: line 8; B: none on lines 1 to 2)"]
}

test "lines are the log's own, with its comments counted" {
  expect list("# a run;; 0 down X; 5 up X; 6 up X; 7 up X", "0 down X")
    == ["Only A has “Release without a press”. (A: lines 5 and 6; B: none on line 1)"]
}

test "the report names the runs, and says when there's nothing to list" {
  comparison = compare(ctrl_undo, cmd_undo)
  expect write_report(comparison, differences_in(comparison, true), true) == """
    Run A: First
    Run B: Second
    Cmd is Ctrl.
    2 pairs, and 1 difference.
    1. Only B has “Stuck key”. (A: none on lines 6 to 7; B: line 6)

    """
  expect write_report(compare(marked_hi, paired_hi), [], false)
    == "Run A: First\nRun B: Second\n3 pairs, and no differences.\n"
}
