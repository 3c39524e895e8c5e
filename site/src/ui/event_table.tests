import test_tabs { becomes_true, css, wait }
import ../pages { open_log }

with test_tabs

test "the table says what was made of each event, and a found row moves the cursor" {
  tab = open_log("# a run; 0 down A mods=ctrl+shift; 500 down A; 600 up A; 700 up A")
  tab.click("All events")
  expect tab.texts(css("#events .row-link"))
    == ["A pressed", "A repeats", "A released", "A released"]
  expect tab.texts(css("#events td .muted"))[..3] == ["2", "0:00.000", "Ctrl+Shift"]
  expect tab.count(css(".faulty")) == 1 and tab.count(css(".faulty[aria-current]")) == 1

  tab.type("Search the events", "repeats")
  wait(1s)
  expect tab.texts(css("#events .row-link")) == ["A repeats"]
  tab.click("A repeats")
  expect tab.value("Event number") == "2"
}

test "the table scrolls to follow the cursor" {
  tab = open_log("{"0 text a;".repeat(300)} 1 shortcut F5")
  tab.click("All events")
  tab.click("Go to the end")
  expect becomes_true(2s, () => tab.texts(css("#events [aria-current]")) == ["Shortcut F5 fired"])
}

test "arrow keys that change the tab leave the cursor alone" {
  tab = open_log("0 down A; 1 up A")
  tab.press_in("Findings (0)", "right")
  expect tab.is_visible("A pressed") and tab.value("Event number") == "0"
}
