import test_tabs { BrowserTab, css, wait }
import ../compare/cases { cmd_undo, ctrl_undo, marked_hi, paired_hi }
import ../pages { compare_logs, cursors }

with test_tabs

fn go_to(tab: BrowserTab, position: Int) {
  tab.type("Event number", "{position}")
  tab.press("enter")
}

test "each run has its own totals, notices and roll" {
  tab = compare_logs(marked_hi, "{paired_hi}; 900 shortcut save")
  expect tab.texts(css(".run-a .totals li")) == ["950 ms", "10 events", "3 presses", "1 repeat"]
  expect tab.texts(css(".run-b .totals li")) == ["900 ms", "15 events", "3 presses", "2 repeats"]
  expect tab.count(css(".run-a .badge")) == 0 and tab.count(css(".run-b .badge")) == 1
  expect tab.count(css(".run-a [data-lane=KeyI] .bar")) == 1
  expect tab.count(css(".run-b [data-lane=Return] .bar")) == 1

  tab.click("Download run B")
  expect tab.downloads()[0].text().starts_with("0 down H\n")
}

test "Key_P is paired with KeyP, but has its own label, and isn't a shortcut's P" {
  log = "0 down Key_P; 1 shortcut P; 50 up Key_P; 200 up Key_P"
  tab = compare_logs(log, log.replace("Key_P", "KeyP"))
  expect tab.is_visible("1 pair, and no differences.")
  expect tab.texts(css(".lane-white_key .name")) == ["Key_P", "P"]
  expect tab.texts(css(".run-a .badge"))
    == ["1 shortcut wasn't checked for a stuck modifier. It's “P”, on line 2."]
  expect tab.count(css(".run-b .badge")) == 0
}

test "a name that's taken for a command is unchecked, but is still compared by its parts" {
  tab = compare_logs(
    "0 down Enter; 1 shortcut Mod-Shift-Enter; 50 up Enter",
    "0 down Return; 1 shortcut Shift+Mod+Return; 50 up Return",
  )
  expect tab.is_visible("1 pair, and no differences.")
  expect tab.texts(css(".run-a .badge"))
    == ["1 shortcut wasn't checked for a stuck modifier. It's “Mod-Shift-Enter”, on line 2."]
  expect tab.count(css(".run-b .badge")) == 0
}

test "the other cursor is the same by stepping as by jumping, whichever run leads" {
  (tab, is_stepping) = (compare_logs(marked_hi, paired_hi), each(true, false))
  expect cursors(tab) == "A leads at 0, B follows at 0"
  if is_stepping {
    for _ in 0..7 { tab.click("Next event") }
  } else {
    go_to(tab, 7)
  }

  expect cursors(tab) == "A leads at 7, B follows at 4"
  expect tab.texts(css(".page p")) == ["hii", "h"]
  expect tab.texts(css(".run-b .facts dd"))[1] == "I 0 ms"
  expect tab.texts(css(".run-b .name.pressed")) == ["I"]

  tab.click("Lead with B")
  expect cursors(tab) == "A follows at 4, B leads at 4"
  tab.click("Go to the end")
  expect cursors(tab) == "A follows at 9, B leads at 14"
  tab.click("All events")
  expect tab.texts(css("#events [aria-current]")) == ["Return released"]
}

test "the other cursor follows while the leader plays" {
  tab = compare_logs(marked_hi, paired_hi)
  tab.click("Play or pause")
  wait(500ms)
  expect cursors(tab) == "A leads at 5, B follows at 4"
  wait(1s)
  expect cursors(tab) == "A leads at 10, B follows at 13"
}

test "a click makes a run lead, and on its roll, lands where it was aimed" {
  tab = compare_logs(marked_hi, paired_hi)
  target = css(".run-b {each(".surface", ".ruler")}")

  // Both rolls show A's 1,001 ms.
  tab.point_at(target, tab.bounding_box(target).width * 0.605, 10.0)
  tab.pointer_down()
  tab.pointer_up()
  expect cursors(tab) == "A follows at 4, B leads at 8"
  tab.click(css(".run-a h2"))
  expect cursors(tab) == "A leads at 4, B follows at 4"
}

test "the other roll has the same zoom, and keeps its cursor in view" {
  tab = compare_logs(
    "0 down A; 50 up A; 4000 down B; 9659 up B",
    "0 down A; 50 up A; 60000 down B; 90000 up B",
  )
  go_to(tab, 3)
  expect tab.texts(css(".run-b .tick")) == ["0:56", "0:58", "1:00", "1:02", "1:04", "1:06"]
  tab.click("Zoom in")
  expect tab.texts(css(".run-a .tick")) == ["0:02", "0:03", "0:04", "0:05", "0:06", "0:07"]
  expect tab.texts(css(".run-b .tick")) == ["0:58", "0:59", "1:00", "1:01", "1:02", "1:03"]
  expect tab.attribute(css(".run-b .cursor"), "style") == "left: 40%;"
  tab.click("Go to the end")
  expect tab.attribute(css(".run-b .cursor"), "style") == "left: 2%;"
}

test "a finding's pin makes its run lead, and its excerpt comes back to both" {
  tab = compare_logs(ctrl_undo, cmd_undo)
  expect tab.is_visible("Findings (0)")
  tab.click("Go to finding 1")
  expect cursors(tab) == "A follows at 6, B leads at 6"
  tab.click("Findings (1)")
  tab.click("Replay the excerpt")
  expect tab.texts(css(".summary h2")) == ["Excerpt for finding 1"]
  tab.click("Back to the whole log")
  expect cursors(tab) == "A follows at 6, B leads at 6"
}

test "closing either run leaves the other alone, with its own findings" {
  (closed, events, findings) =
    each(("A", "6 events", "Findings (1)"), ("B", "7 events", "Findings (0)"))
  tab = compare_logs(ctrl_undo, cmd_undo)
  tab.click(each("Lead with A", "Lead with B"))
  tab.click("Close run {closed}")
  expect tab.count(css(".roll")) == 1 and tab.texts(css(".totals li"))[1] == events
  expect tab.is_visible(findings) and tab.is_visible("Download this log")
}

test "a short run that's left alone fills its roll again" {
  tab = compare_logs("0 down A; 9659 up A", "0 down A; 755 up A")
  tab.click("Close run A")
  expect tab.attribute(css("[data-lane=A] .bar"), "style") == "left: 0%; width: 94.375%;"
}

test "opening a log ends the comparison, even from an excerpt" {
  tab = compare_logs(cmd_undo, ctrl_undo)
  if each(true, false) {
    tab.click("Findings (1)")
    tab.click("Replay the excerpt")
  }

  tab.click("Samples")
  tab.click("A healthy run, for comparison")
  expect tab.texts(css(".summary h2")) == ["A healthy run, for comparison"]
}

test "a sample or a file takes B's place, and A leads again" {
  tab = compare_logs(marked_hi, paired_hi)
  tab.add_file("run.log", "text/plain", "5 down h\n6 wiggle".bytes)
  tab.click("Lead with B")
  tab.click("Compare with…")
  tab.click("A healthy run, for comparison")
  expect tab.texts(css(".summary h2")) == ["Your log", "A healthy run, for comparison"]
  expect cursors(tab) == "A leads at 0, B follows at 0"
  expect tab.texts(css(".run-a .totals li"))[1] == "10 events"

  tab.click("Compare with…")
  tab.click("A pasted log or a file")
  tab.drop_files("Event log", ["run.log"])
  tab.click("Compare without those lines")
  expect tab.texts(css(".run-b .badge")) == ["1 unreadable line was left out."]
}

test "on a phone the rolls are stacked, and the controls stay in reach" {
  tab = compare_logs(marked_hi, paired_hi)
  tab.resize(390, 800)
  expect not tab.overflows_horizontally(css("html"))
  (a, b) = (tab.bounding_box(css(".run-a .roll")), tab.bounding_box(css(".run-b .roll")))
  expect a.x == b.x and a.width == b.width and 0.0 < b.y - (a.y + a.height) < 100.0

  tab.click(css(".run-b .facts"))
  expect cursors(tab) == "A follows at 0, B leads at 0"
  expect tab.bounding_box(css("h1")).y < 0.0 <= tab.bounding_box("Next event").y
}
