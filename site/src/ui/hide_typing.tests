import test_tabs { BrowserTab, css, open_tab, wait }
import ../compare/cases { cmd_undo, ctrl_undo }
import ../pages { compare_logs, cursors, open_log }

with test_tabs

const released_twice = "0 down KeyQ; 50 up KeyQ; 200 up KeyQ"
const pin = `0 down Enter; 1000 text "my pin"; 2000 delete 2; 3000 text "e\u0301"`

const secret = "0 focus Mail; 10 compose-start; 20 compose-update ひみつ; 500 down ControlLeft;"
  + "550 down KeyS; 551 shortcut Ctrl+S; 600 up KeyS; 650 up ControlLeft; 900 compose-end 秘密"

fn open_hidden(log: Str) -> BrowserTab {
  tab = open_log(log)
  tab.click("Hide typing")
  tab
}

fn copied_by(tab: BrowserTab, button: Str) -> Text {
  tab.click(button)
  tab.copied() else panic("nothing was copied")
}

// The excerpt's events as they're copied, which has to be as they're shown.
fn excerpt(tab: BrowserTab) -> Text {
  lines = copied_by(tab, "Copy code").lines().map(line => Text(line))
  expect tab.texts(css(".excerpt :has(> .color-comment)"))
      .map(line => line.words().list().join(" "))
    == lines.map(line => line.words().list().join(" "))
  lines.map(line => line.cut('#').0.trim()).join("; ")
}

fn download(tab: BrowserTab) -> Text {
  tab.click("Download this log")
  tab.downloads().last()?.text() else panic("nothing was downloaded")
}

test "the switch is off at first, and changes the excerpt at once" {
  tab = open_log(
    "0 focus Login; 10 down AltLeft mods=alt; 200 blur Login; 900 focus Login;"
      + "1000 down KeyC mods=none; 1001 shortcut Alt+C; 1050 up KeyC mods=none"
  )
  for key in ["KeyC", "KeyX", "KeyC"] {
    expect tab.is_checked("Hide typing") == (key == "KeyX")
    expect excerpt(tab)
      == "10 down AltLeft mods=alt; 200 blur Login; 900 focus Login; 1000 down {key} mods=none; 1001 shortcut Alt+C"
    expect tab.texts(css(".color-comment")) == [2, 3, 4, 5, 6].map(line => "# line {line}")
    tab.click("Hide typing")
  }
}

test "the copy is hidden, and the rest of the page and the download aren't" {
  tab = open_log(
    "0 down ShiftLeft mods=shift; 100 down VK_P mods=shift; 150 up VK_P mods=shift;"
      + "300 down 7 mods=none; 350 up 7 mods=none"
  )
  rest = css("main, .finding .heading")
  (page, file) = (tab.texts(rest), download(tab))
  tab.click("Hide typing")
  expect copied_by(tab, "Copy code") == """
    0 down ShiftLeft mods=shift # line 1
    100 down KeyX mods=shift    # line 2
    150 up KeyX mods=shift      # line 3
    300 down KeyX mods=none     # line 4
    """

  expect tab.count(css("[data-lane=VK_P]")) == 1 and tab.count(css(`[data-lane="7"]`)) == 1
  expect tab.texts(rest) == page and download(tab) == file and file.contains("VK_P")
  tab.click("All events")
  expect tab.has_text(css("aside"), "VK_P") and not tab.has_text(css("aside"), "KeyX")
}

test "a draft is hidden in the bug report and the replay, and is back in the whole log" {
  tab = open_hidden(secret)
  expect excerpt(tab)
    == `0 focus Mail; 10 compose-start; 20 compose-update "xxx"; 500 down ControlLeft; 550 down KeyX; 551 shortcut Ctrl+S`
  expect copied_by(tab, "Copy a bug report").lines()[2]
    == "Ctrl+S fired while “xxx” was still being composed."

  tab.click("Replay the excerpt")
  expect tab.has_text(css(".state"), "“xxx”") and not tab.screen().contains("ひみつ")
  tab.click("Back to the whole log")
  expect tab.has_text(css(".state"), "“ひみつ”")
}

test "the bug report's sentence hides a key that the page's still names" {
  tab = open_hidden(released_twice)
  expect copied_by(tab, "Copy a bug report") == """
    **Release without a press**

    KeyX was released when it was already up.

    ```
    0 down KeyX # line 1
    50 up KeyX  # line 2
    200 up KeyX # line 3
    ```

    """

  expect tab.texts(css(".explanation")) == ["KeyQ was released when it was already up."]
}

test "a key is hidden even if the roll doesn't know its prefix in that case" {
  tab = open_hidden("0 down Key_P; 1 shortcut P; 50 up Key_P; 200 up Key_P")
  expect copied_by(tab, "Copy a bug report").lines()[2]
    == "KeyX was released when it was already up."
}

test "the switch outlasts a new log and hides both runs, but isn't kept after a reload" {
  set_time_limit(2m)
  tab = open_tab("/")
  tab.click("Hide typing")
  tab.click("Paste a log")
  tab.type("Event log", released_twice.replace(";", "\n"))
  tab.click("Open")
  tab.click("Compare with…")
  tab.click("A pasted log or a file")
  tab.type("Event log", pin.replace(";", "\n"))
  tab.click("Compare")
  differences = copied_by(tab, "Copy the list")
  expect differences.contains("my·pin")

  tab.click("Findings (1)")
  expect tab.is_checked("Hide typing") and excerpt(tab) == "0 down KeyX; 50 up KeyX; 200 up KeyX"
  tab.click("Lead with B")
  tab.click(css(".finding .heading"))
  expect excerpt(tab) == `0 down Enter; 1000 text "xxxxxx"; 2000 delete 2; 3000 text "x"`

  tab.click("Hide typing")
  tab.click(css("[role=tab]:first-child"))
  expect copied_by(tab, "Copy the list") == differences
  tab.click("Findings (1)")
  tab.click("Hide typing")
  tab.reload()
  expect not tab.is_checked("Hide typing")
}

test "an excerpt says so if its keys are told apart, and its replay has the finding" {
  tab = open_hidden("0 down KeyA; 100 down KeyB; 150 up KeyB; 3000 delete 1")
  caveat = "This needs its keys told apart, so KeyX, KeyY and so on stand in for the real ones."
  expect excerpt(tab) == "0 down KeyX; 100 down KeyY; 150 up KeyY; 3000 delete 1"
  expect tab.texts(css(".excerpt > p")) == [caveat]
  expect copied_by(tab, "Copy a bug report").ends_with("```\n\n{caveat}\n")

  tab.click("Replay the excerpt")
  expect tab.texts(css(".explanation"))
    == ["KeyX is still down when the log ends, 3.0 s after it was pressed."]
}

test "a hidden excerpt still says that it has marked a repeat" {
  repeats = List.filled_by(40, index => "{index * 1500} down A").join(";")
  tab = open_hidden("{repeats}; 59000 focus find; 60000 down A; 63000 text a")
  expect excerpt(tab) == `0 down KeyX; 59000 focus find; 60000 down KeyX repeat; 63000 text "x"`
  expect tab.texts(css(".excerpt > p"))
    == ["A run of repeats is cut short here, so “repeat” was added to those that remain."]
}

test "a replay opens on its own finding, though hiding has added an earlier one" {
  tab = open_hidden("0 up A; 10 up B; 20 compose-end 秘密")
  tab.click("Replay the excerpt")
  expect tab.texts(css(".finding strong"))
    == ["Release without a press", "Composition without a start"]
  expect tab.texts(css(".chosen strong")) == ["Composition without a start"]
}

test "an excerpt that's being replayed follows the switch, and the whole log is left as it was" {
  tab = open_log(secret)
  whole = (tab.texts(css("main, .finding .heading")), download(tab))
  tab.click("Replay the excerpt")
  replayed = (tab.screen(), download(tab))

  tab.click("Hide typing")
  expect tab.has_text(css(".state"), "“xxx”")
  for shown in [tab.screen(), download(tab)] {
    expect shown.contains("KeyX") and not shown.contains("KeyS") and not shown.contains("ひみつ")
  }

  tab.click("Hide typing")
  expect (tab.screen(), download(tab)) == replayed

  tab.click("Hide typing")
  tab.click("Back to the whole log")
  expect (tab.texts(css("main, .finding .heading")), download(tab)) == whole
}

test "hiding in one run's excerpt leaves the comparison as it was" {
  tab = compare_logs(ctrl_undo, cmd_undo)
  tab.click("Cmd is Ctrl")
  tab.click(css(".difference strong"))
  tab.click("Findings (1)")
  tab.click("Replay the excerpt")
  tab.click("Hide typing")
  expect tab.texts(css(".explanation"))[0].starts_with("KeyX ")

  tab.click("Back to the whole log")
  expect cursors(tab) == "A follows at 6, B leads at 6" and tab.is_checked("Cmd is Ctrl")
  expect tab.is_visible("2 pairs, and 1 difference.")
  expect tab.texts(css(".explanation"))[0].starts_with("KeyZ ")
  expect excerpt(tab).contains("KeyX") and excerpt(tab).contains("KeyY")
}

fn whereabouts(tab: BrowserTab) -> (Text, Text?, List<Text>) {
  (tab.value("Event number"), tab.attribute(css(".cursor"), "style"), tab.texts(css(".ruler")))
}

test "the switch leaves a replay's cursor and view where they are" {
  tab = open_log("0 down Enter; 1000 text a; 1000 text b; 3000 text c")
  tab.click("Replay the excerpt")
  tab.click("Go to the start")
  tab.click("Next event")
  tab.click("Next event")
  if each(false, true) {
    tab.click("Play or pause")
    wait(500ms)
    tab.click("Play or pause")
  }

  tab.click("Zoom in")
  before = whereabouts(tab)
  tab.click("Hide typing")
  expect whereabouts(tab) == before
}

test "an excerpt that has been made run A stays as it was" {
  tab = open_hidden(released_twice)
  tab.click("Replay the excerpt")
  tab.click("Compare with…")
  tab.click("A healthy run, for comparison")
  tab.click("Findings (1)")
  tab.click("Hide typing")
  expect tab.texts(css(".explanation")) == ["KeyX was released when it was already up."]
}

test "the page's keys still work once the switch has the focus" {
  tab = open_hidden(released_twice)
  expect tab.is_focused("Hide typing")
  tab.press("left")
  expect tab.value("Event number") == "2"
}
