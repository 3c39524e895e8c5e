import test_tabs { css, open_blank_tab, open_tab, wait }
import ./pages { open_log, tips_in }

with test_tabs

test "the page opens on a sample, and offers others" {
  tab = open_tab("/")
  expect tab.texts(css(".summary h2")) == ["Windows: Alt sticks after Alt+Tab"]
  expect tab.texts(css(".lane-modifier .name")) == ["ControlLeft", "AltLeft", "ShiftLeft"]
  tab.click("Samples")
  tab.click("macOS: Cmd swallows key releases")
  expect tab.texts(css(".lane-modifier .name")) == ["ShiftLeft", "MetaLeft"]
}

test "a pasted log is counted and drawn" {
  tab = open_log(
    "0 focus Mail; 200 down KeyA; 300 down KeyA repeat; 400 blur Mail; 500 focus Mail; 700 up KeyA; 755 down Shift"
  )
  expect tab.texts(css(".totals li")) == ["755 ms", "7 events", "2 presses", "1 repeat"]
  expect tips_in(tab, "KeyA")
    == ["KeyA down from 0:00.200 to 0:00.400", "KeyA unknown from 0:00.400 to 0:00.700"]
  expect tips_in(tab, "Focus")
    == ["Mail focused from 0:00.000 to 0:00.400", "Mail focused from 0:00.500 to the end"]

  // The roll ends at 800 ms.
  expect tab.attribute(css(".bar.unknown"), "style") == "left: 50%; width: 37.5%;"
  expect tab.attribute(css(".repeats path"), "d") == "M375 0v1"
}

test "a key that X11 is already repeating when the focus comes is one bar, and no press" {
  pairs = List.filled_by(60, index => "{20 + 33 * index} up w; {20 + 33 * index} down w")
  tab = open_log("0 focus Game; {pairs.join(";")}; 2010 up w")
  expect tab.texts(css(".totals li"))[1..] == ["122 events", "0 presses", "60 repeats"]
  expect tips_in(tab, "W") == ["W down from 0:00.020 to 0:02.010"]
  expect tab.is_visible("No inconsistencies found")
}

test "X11's repeats with late text between their halves are repeats, and so are their download's" {
  set_time_limit(2m)
  var log: Text = "0 down KeyA; 500 up KeyA; 502 text a; 500 down KeyA;"
    + "533 up KeyA; 535 text a; 533 down KeyA; 560 up KeyA"
  for _ in 0..2 {
    tab = open_log(log)
    tab.click("Go to the end")
    expect tab.texts(css(".totals li"))[1..] == ["8 events", "1 press", "2 repeats"]
    expect tab.is_visible("No inconsistencies found") and tab.texts(css(".page p")) == ["aa"]
    tab.click("Download this log")
    log = tab.downloads().last()?.text() else ""
  }
}

test "pairs that stand in for a press can expose a stuck modifier, but begin no new hold" {
  (second, times): (Int, List<Text>) = each((100, ["0:00.201"]), (40, []))
  tab = open_log(
    "0 up w; 0 down w; {second} up w; {second} down w; 190 up Ctrl; 200 up w; 200 down w; 201 shortcut Ctrl+W"
  )
  tab.type("Event number", "8")
  tab.press("enter")
  expect tab.texts(css(".totals li"))[2..] == ["0 presses", "3 repeats"]
  expect tab.texts(css(".when")) == times
  expect tab.texts(css(".finding strong")) == times.map(_ => Text("Stuck modifier"))
  expect tab.texts(css(".facts dd"))[1] == "W 201 ms"
}

test "late text from after midnight doesn't part a pair from before it" {
  tab = open_log(
    "23:59:59.400 down KeyA; 23:59:59.999 up KeyA; 00:00:00.001 text a; 23:59:59.999 down KeyA; 00:00:00.030 up KeyA"
  )
  expect tab.texts(css(".totals li")) == ["630 ms", "5 events", "1 press", "1 repeat"]
  expect tab.is_visible("No inconsistencies found")
  expect tab.texts(css(".summary .badge")) == ["1 event was moved to keep the log's order."]
}

test "a key that was pressed again in another window repeats, and then is unknown" {
  tab = open_log(
    "0 down w; 80 up w; 100 blur; 900 focus; 910 up w; 910 down w; 943 up w; 943 down w; 960 blur"
  )
  expect tab.texts(css(".totals li"))[2..] == ["1 press", "2 repeats"]
  expect tips_in(tab, "W") == [
    "W down from 0:00.000 to 0:00.080",
    "W down from 0:00.910 to 0:00.960",
    "W unknown from 0:00.960 to the end",
  ]
}

test "bad lines are named, and the page goes on saying that they were left out" {
  tab = open_tab("/")
  tab.click("Paste a log")
  expect tab.is_disabled("Open")
  tab.type("Event log", "5 down A\n6 wiggle\n4 up A")
  expect tab.texts(css(".verdict p"))
    == ["2 events read.", "Line 2: “wiggle” isn't a kind of event."]
  tab.click("Open without those lines")
  expect tab.texts(css(".summary .badge"))
    == ["1 unreadable line was left out.", "1 event was moved to keep the log's order."]
}

test "a notice beside the others counts the shortcuts that couldn't be checked" {
  tab = open_log(
    "0 down F5; 1 shortcut F5; 50 up F5; 100 down KeyS; 101 shortcut save; 150 up KeyS;"
      + "200 down KeyS; 201 shortcut C-s; 250 up KeyS; 240 text s"
  )
  expect tab.is_visible("No inconsistencies found")
  expect tab.texts(css(".summary .badge")) == [
    "1 event was moved to keep the log's order.",
    "2 shortcuts weren't checked for a stuck modifier. The first is “save”, on line 5.",
  ]
}

test "canceling keeps both the recording and what was typed" {
  tab = open_tab("/")
  tab.click("Paste a log")
  tab.type("Event log", "5 down A")
  tab.click("Cancel")
  expect tab.is_visible("Windows: Alt sticks after Alt+Tab")
  tab.click("Paste a log")
  expect tab.value("Event log") == "5 down A"
}

test "each format's example can be read" {
  set_time_limit(2m)
  (format, verdict) = each(("Plain lines", "13 events read."), ("JSON", "6 events read."))
  tab = open_tab("/")
  tab.click("Paste a log")
  tab.click(format)
  tab.click("Use this example")
  expect tab.texts(css(".verdict p")) == [verdict]
}

test "a dropped file is read, unless it isn't text" {
  tab = open_tab("/")
  tab.add_file("core", "application/octet-stream", [0xff, 0xfe])
  tab.add_file("run.log", "text/plain", "5 down A".bytes)
  tab.click("Paste a log")
  tab.drop_files("Event log", ["core"])
  expect tab.is_visible("That file isn't UTF-8 text.")
  tab.drop_files("Event log", ["run.log"])
  expect tab.is_visible("1 event read.") and not tab.is_visible("That file isn't UTF-8 text.")
}

test "a very long paste skips the editor, and is opened whole" {
  set_time_limit(2m)
  tab = open_tab("/")
  tab.click("Paste a log")
  tab.paste("Event log", "0 down KeyA\n0 up KeyA\n".repeat(30_000))
  expect tab.is_visible("This log is too long to edit here, but it can be opened.")
  tab.click("Open")
  expect tab.texts(css(".totals li")) == ["0 ms", "60,000 events", "30,000 presses", "0 repeats"]
}

test "the help lists the keys" {
  tab = open_tab("/")
  tab.click("Help")
  expect tab.has_text(css("dialog"), "Next finding")
  tab.click("Close")
  expect tab.count(css("dialog")) == 0
}

test "the page fits a phone, and a finding doesn't scroll the roll away" {
  tab = open_blank_tab()
  tab.resize(390, 800)
  tab.visit("/")
  expect not tab.overflows_horizontally(css("html"))
  tab.click("Next finding")
  wait(1s)
  expect tab.bounding_box(css("h1")).y >= 0.0
}

test "clicking about at random breaks nothing" {
  set_time_limit(3m)
  open_tab("/").run_random_steps(60)
}

test "a notice fits a phone, however long its shortcut's name" {
  tab = open_log("0 shortcut {"workbench.action.".repeat(6)}save")
  tab.resize(390, 800)
  expect tab.count(css(".summary .badge")) == 1
  expect not tab.overflows_horizontally(css("html"))
  expect not tab.overflows_horizontally(css(".summary"))
  expect not tab.overflows_horizontally(css(".summary .badge"))
}
