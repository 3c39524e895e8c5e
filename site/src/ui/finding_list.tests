import test_tabs { BrowserTab, css, open_tab }
import ../pages { open_log }

with test_tabs

// Its last event exposes two findings.
const log = "0 down Q; 10 up Q; 20 up Q; 1000 compose-start; 1001 compose-update ´;"
  + "1100 down Ctrl; 1200 up Ctrl; 2000 down S; 2001 shortcut Ctrl+S"

test "the findings are listed, and each can be reached in turn" {
  tab = open_log(log)
  titles: List<Text> = ["Release without a press", "Stuck modifier", "Shortcut during composition"]
  expect tab.texts(css(".finding strong")) == titles
  expect tab.texts(css(".when")) == ["0:00.020", "0:02.001", "0:02.001"]
  expect tab.value("Event number") == "3" and tab.is_disabled("Previous finding")
  for (key, index) in [("]", 1), ("]", 2), ("]", 2), ("[", 1)] {
    tab.press(key)
    expect tab.texts(css(".chosen strong")) == [titles[index]] and tab.value("Event number") == "9"
  }
}

test "an excerpt can be copied, replayed by itself, and left again" {
  tab = open_log(log)
  tab.click("Next finding")
  tab.click("Copy a bug report")
  expect tab.is_visible("Copied as Markdown.")
  expect tab.copied() == """
    **Stuck modifier**

    Ctrl+S fired while Ctrl was up. The app seems to have missed its release.

    ```
    1100 down Ctrl       # line 6
    1200 up Ctrl         # line 7
    2000 down S          # line 8
    2001 shortcut Ctrl+S # line 9
    ```

    """

  tab.click("Replay the excerpt")
  expect tab.texts(css(".totals li")) == ["901 ms", "4 events", "2 presses", "0 repeats"]
  expect tab.texts(css(".finding strong")) == ["Stuck modifier"]
  tab.click("Back to the whole log")
  expect tab.count(css(".finding")) == 3 and tab.texts(css(".chosen strong")) == ["Stuck modifier"]
}

test "README.md's first log gives the finding and the bug report that it shows" {
  tab = open_log(
    "0    focus Editor;100  down AltLeft mods=alt;300  blur Editor;2000 focus Editor;"
      + "2500 down KeyF mods=none;2501 shortcut Alt+F;2560 up KeyF mods=none"
  )
  expect tab.texts(css(".finding strong, .when")) == ["Stuck modifier", "0:02.501"]
  tab.click("Copy a bug report")
  expect tab.copied() == """
    **Stuck modifier**

    Alt+F fired while AltLeft was up. The app seems to have missed its release.

    ```
    100 down AltLeft mods=alt # line 2
    300 blur Editor           # line 3
    2000 focus Editor         # line 4
    2500 down KeyF mods=none  # line 5
    2501 shortcut Alt+F       # line 6
    ```

    """
}

test "opening a healthy log from an excerpt leaves nothing of either behind" {
  tab = open_log(log)
  tab.click("Replay the excerpt")
  tab.click("Samples")
  tab.click("A healthy run, for comparison")
  expect tab.is_visible("No inconsistencies found") and tab.is_disabled("Next finding")
  expect not tab.is_visible("Back to the whole log") and tab.value("Event number") == "0"
}

test "a modifier that's stuck after a change of focus is marked, and its excerpt pastes back" {
  tab = open_log(
    "0 focus Editor; 100 down AltLeft mods=alt; 200 up AltLeft mods=none; 300 blur Editor;"
      + "2000 focus Editor; 2500 down KeyF mods=none; 2501 shortcut Alt+F; 2560 up KeyF mods=none"
  )
  expect tab.texts(css(".finding strong")) == ["Stuck modifier"]
  expect tab.texts(css(".when")) == ["0:02.501"]
  expect tab.is_visible("Go to finding 1") and tab.count(css("[data-lane=AltLeft] .outline")) == 1

  tab.click("Copy code")
  pasted = open_log(tab.copied() else "")
  expect pasted.texts(css(".finding strong")) == ["Stuck modifier"]
  expect pasted.texts(css(".explanation")) == tab.texts(css(".explanation"))
}

test "a lost release before a switch is listed and marked, and its key is then unknown" {
  tab = open_log("0 focus Main; 10 down KeyA; 900 down KeyB; 950 up KeyB; 9000 blur Main")
  expect tab.texts(css(".finding strong")) == ["Stuck key"]
  expect tab.texts(css(".when")) == ["0:09.000"]
  expect tab.count(css("[data-lane=KeyA] .outline")) == 1
  expect tab.texts(css(".facts dd"))[..3] == ["no window", "none", "KeyA"]

  tab.click("Replay the excerpt")
  expect tab.texts(css(".finding strong")) == ["Stuck key"]
}

test "CmdOrCtrl is marked among the shortcuts, and its excerpt keeps the name as it was written" {
  tab = open_log("0 down KeyS mods=none; 40 shortcut ⌃K CmdOrCtrl-S; 50 up KeyS mods=none")
  expect tab.texts(css(".finding strong")) == ["Stuck modifier"]
  expect tab.count(css("[data-lane=Shortcuts] .outline")) == 1

  tab.click("Replay the excerpt")
  expect tab.texts(css(".explanation")) == [
    "⌃K CmdOrCtrl-S fired while Ctrl and Meta were both up. The app seems to have missed a release.",
  ]
}

test "an excerpt says so if it has marked a repeat, and still replays" {
  repeats = List.filled_by(40, index => "{index * 1500} down A").join(";")
  tab = open_log("{repeats}; 59000 focus find; 60000 down A; 63000 text a")
  caveat = "A run of repeats is cut short here, so “repeat” was added to those that remain."
  explanation = "A is still down when the log ends, 1 min 3 s after it was pressed."
  expect tab.is_visible(caveat) and tab.is_visible(explanation)
  tab.click("Copy a bug report")
  expect (tab.copied() else "").ends_with("```\n\n{caveat}\n")

  tab.click("Replay the excerpt")
  expect tab.texts(css(".totals li"))[1..] == ["4 events", "1 press", "1 repeat"]
  expect tab.is_visible(explanation) and not tab.is_visible(caveat)
}

// The open excerpt's line numbers that are inside its frame, in one piece, and with their own
// event.
fn readable_numbers(tab: BrowserTab) -> List<Text> {
  expect not tab.overflows_horizontally(css("html"))
  frame = tab.bounding_box(css(".excerpt > :first-child"))
  lines = tab.bounding_boxes(css(".excerpt :has(> .color-comment)"))
  numbers = css(".excerpt .color-comment")
  var readable = List<Text>()
  for index, box in tab.bounding_boxes(numbers) {
    is_in_frame = box.x >= frame.x and box.x + box.width <= frame.x + frame.width
    is_in_line = 0.0 < box.y + box.height / 2.0 - lines[index].y < lines[index].height
    if is_in_frame and is_in_line and box.height < 26.0 { readable.push(tab.texts(numbers)[index]) }
  }

  readable
}

test "the hour-long sample's line numbers can be read whole, and its excerpt pastes back" {
  set_time_limit(2m)
  tab = open_tab("/")
  tab.click("Samples")
  tab.click("An hour-long soak test")
  for width in [1280, 390] {
    tab.resize(width, 800)
    expect readable_numbers(tab)
      == ["# line 12270", "# line 12272", "# line 12273", "# line 12274", "# line 12275"]
  }

  tab.click("Copy code")
  pasted = open_log(tab.copied() else "")
  expect pasted.texts(css(".totals li"))[1] == "5 events"
  expect pasted.texts(css(".finding strong")) == ["Stuck modifier"]
}

test "line numbers can be read whole, however long an excerpt's lines and narrow the window" {
  set_time_limit(2m)
  tab = open_tab("/")
  for draft in [
    "",
    "ab",
    "abcdef",
    "to be ".repeat(8),
    "x".repeat(200),
    "東京".repeat(9),
    "it's # 1",
  ] {
    tab.click("Paste a log")
    tab.type("Event log", "0 compose-start\n1 compose-update \"{draft}\"\n2 shortcut F5")
    tab.click("Open")
    for width in [320, 390, 1130, 1280, 1920] {
      tab.resize(width, 800)
      expect readable_numbers(tab) == ["# line 1", "# line 2", "# line 3"]
    }
  }
}
