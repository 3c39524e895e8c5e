import test_tabs { BrowserTab, css, wait }
import ../pages { open_log }

with test_tabs

const log = "0 down A; 0 text a; 1000 up A; 3000 down B"

fn cursor(tab: BrowserTab) -> Text {
  "{tab.value("Event number")} at {tab.texts(css(".clock"))[0]}"
}

test "buttons and keys step through events, even those that share a time" {
  tab = open_log(log)
  expect cursor(tab) == "0 at 0:00.000" and tab.is_disabled("Previous event")
  tab.click("Next event")
  expect cursor(tab) == "1 at 0:00.000"
  tab.press("right")
  expect cursor(tab) == "2 at 0:00.000" and tab.texts(css(".latest")) == [`text "a"`]
  tab.press("end")
  tab.press("right")
  expect cursor(tab) == "4 at 0:03.000" and tab.is_disabled("Next event")
  tab.press("left")
  expect cursor(tab) == "3 at 0:01.000"
}

test "a typed event number is kept within the log" {
  tab = open_log(log)
  for (typed, expected) in [
    ("3", "3 at 0:01.000"), ("99", "4 at 0:03.000"), ("50", "4 at 0:03.000"),
    ("-1", "0 at 0:00.000"),
  ] {
    tab.type("Event number", typed)
    tab.press("enter")
    expect cursor(tab) == expected
  }
}

test "playing follows the clock, stops for a step, and starts over from the end" {
  tab = open_log(log)
  tab.click("Play or pause")
  wait(500ms)
  expect tab.value("Event number") == "2"
  tab.press("right")
  wait(3s)
  expect cursor(tab) == "3 at 0:01.000"
  tab.type("Speed", "4×")
  tab.click("Play or pause")
  wait(700ms)
  expect cursor(tab) == "4 at 0:03.000"
  tab.press("p")
  wait(100ms)
  expect tab.value("Event number") == "2"
}

test "playing stops for someone who starts to type an event number" {
  tab = open_log(log)
  tab.click("Play or pause")
  tab.type("Event number", "1")
  wait(2s)
  expect tab.value("Event number") == "1" and tab.texts(css(".clock"))[0] < "0:00.500"
}
