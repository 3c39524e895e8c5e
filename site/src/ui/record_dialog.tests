import test_tabs { css, open_tab, wait }

with test_tabs

test "real keys are recorded, drawn and can be downloaded" {
  tab = open_tab("/")
  tab.click("Record")
  tab.key_down("a")
  wait(500ms)
  tab.key_repeat("a")
  tab.key_up("a")
  tab.press("escape")
  tab.key_down("b")
  wait(100ms)
  tab.click("Draw it")
  tab.click("Go to the end")
  expect tab.texts(css(".facts dd"))
    == ["no window", "none", "KeyB", "nothing", "3 presses, 1 repeat"]
  expect tab.texts(css(".page p")) == ["aab"]

  tab.click("Download this log")
  expect tab.downloads()[0].text().contains(" down KeyA repeat mods=none\n")
}

test "a recording that's canceled is no part of the next" {
  tab = open_tab("/")
  tab.click("Record")
  tab.press("a")
  expect tab.is_enabled("Draw it")
  tab.click("Cancel")
  tab.click("Record")
  expect tab.is_disabled("Draw it")
}

test "a recording outlasts the Tab and the space that press Cancel" {
  tab = open_tab("/")
  tab.click("Record")
  for key in ["a", "tab", "space"] { tab.press(key) }
  expect tab.count(css("dialog")) == 0
  tab.click("Record")
  tab.click("Recording 1")
  tab.click("Go to the end")
  expect tab.texts(css(".page p")) == ["a"]
}

test "each recording can be opened again, however it was left and whatever was opened since" {
  set_time_limit(2m)
  way_out = each("Cancel", "Draw it", "escape")
  tab = open_tab("/")
  for key in ["a", "b"] {
    tab.click("Record")
    tab.press(key)
    if way_out == "escape" { tab.press_in("Cancel", way_out) } else { tab.click(way_out) }
  }

  tab.click("Samples")
  tab.click("A healthy run, for comparison")
  for index, text in ["a", "b"] {
    tab.click("Record")
    expect tab.texts(css(".earlier button")) == ["Recording 1", "Recording 2"]
    tab.click("Recording {index + 1}")
    tab.click("Go to the end")
    expect tab.texts(css(".page p")) == [Text(text)]
  }
}

// These events have no text, which test/recorder.py gives them.
test "a composition is recorded, and the field is read again only when it ends" {
  tab = open_tab("/")
  tab.click("Record")
  tab.fire_event("Type here", "compositionstart")
  tab.fire_event("Type here", "compositionupdate")
  tab.press("e")
  tab.fire_event("Type here", "compositionend")
  tab.click("Draw it")
  tab.click("Download this log")
  expect tab.downloads()[0].text().lines().map(line => Text(line.cut(' ').1 else "")) == [
    "focus Recorder", "compose-start", `compose-update ""`, "down KeyE fresh mods=none",
    "up KeyE mods=none", `compose-end ""`, `text "e"`, "blur Recorder",
  ]
}
