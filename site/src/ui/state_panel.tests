import test_tabs { BrowserTab, css }
import ../pages { open_log, tips_in }

with test_tabs

// Each event, with the facts and the text that the page should show after it.
const story = [
  ("0 focus Mail", "Mail | none | none | nothing | 0 presses, 0 repeats"),
  ("10 down KeyA", "Mail | KeyA 0 ms | none | nothing | 1 press, 0 repeats"),
  ("11 text a", "Mail | KeyA 1 ms | none | nothing | 1 press, 0 repeats | a"),
  ("510 down KeyA repeat", "Mail | KeyA 500 ms | none | nothing | 1 press, 1 repeat | a"),
  ("520 blur Mail", "no window | none | KeyA | nothing | 1 press, 1 repeat | a"),
  ("530 focus Find", "Find | none | KeyA | nothing | 1 press, 1 repeat | a"),
  ("540 compose-update ´", "Find | none | KeyA | “´” | 1 press, 1 repeat | a | ´"),
  ("550 compose-end é", "Find | none | KeyA | nothing | 1 press, 1 repeat | a | é"),
  ("560 up KeyA", "Find | none | none | nothing | 1 press, 1 repeat | a | é"),
]

fn shown(tab: BrowserTab) -> Text { tab.texts(css(".facts dd, .page p")).join(" | ") }

test "the state at each event is the same after a step and after a jump" {
  set_time_limit(2m)
  tab = open_log(story.map(row => row.0).join(";"))
  tab.click("Go to the start")
  expect tab.is_visible("Nothing has been typed yet.")
  for (_, expected) in story {
    tab.click("Next event")
    expect shown(tab) == expected
  }

  for position in [5, 2, 8, 4, 7, 1] {
    tab.type("Event number", "{position}")
    tab.press("enter")
    expect shown(tab) == story[position - 1].1
  }
}

test "the keyboard and the piano light up the keys at the cursor" {
  tab = open_log("0 down Alt_L; 1 blur; 2 focus; 3 down q; 4 down w; 5 up w")
  tab.click("Go to the end")
  expect tab.texts(css(".cap.is-unknown")) == ["alt"] and tab.texts(css(".cap.is-down")) == ["Q"]
  expect tab.texts(css(".name.pressed")) == ["Q"]
}

const dropped =
  "0 focus Main; 10 compose-start; 20 compose-update か; 500 blur Main; 900 focus Main"

test "a composition that the focus left is unknown, on the roll and in the panel" {
  tab = open_log("{dropped}; 3000 blur Main")
  expect tips_in(tab, "Composing") == [
    "Composing “か” from 0:00.010 to 0:00.500",
    "Composition “か” unknown from 0:00.500 to the end",
  ]
  tab.click("Go to the end")
  expect shown(tab) == "no window | none | none | “か” unknown | 0 presses, 0 repeats | か"
  expect tab.texts(css(".page .is-unknown")) == ["か"]

  tab.type("Event number", "3")
  tab.press("enter")
  expect shown(tab) == "Main | none | none | “か” | 0 presses, 0 repeats | か"
  expect tab.count(css(".is-unknown")) == 0
}

test "the end of an unknown composition types its text" {
  tab = open_log("{dropped}; 1000 compose-end かな")
  tab.click("Go to the end")
  expect shown(tab) == "Main | none | none | nothing | 0 presses, 0 repeats | かな"
}
