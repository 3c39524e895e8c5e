import test_tabs { BrowserTab, becomes_true, css, open_tab }
import ../compare/cases { alt_released, alt_stuck, cmd_undo, ctrl_undo, marked_hi, paired_hi, taps }
import ../pages { compare_logs, cursors }

with test_tabs

fn listed(tab: BrowserTab) -> List<Text> { tab.texts(css(".difference strong")) }

fn verdict(tab: BrowserTab) -> Text { tab.texts(css(".outcome p"))[0] }

fn choose(tab: BrowserTab, sentence: Str) { tab.click(css(".difference strong", text: sentence)) }

test "the list says when it's empty" {
  tab = compare_logs(marked_hi, paired_hi)
  expect verdict(tab) == "3 pairs, and no differences."
  expect tab.is_visible("No differences") and tab.is_visible("Differences (0)")
}

test "choosing a difference goes to its first event in A, or else in B, and that run leads" {
  tab = compare_logs(alt_released, alt_stuck)
  expect verdict(tab) == "2 pairs, and 5 differences." and not tab.is_visible("No differences")
  expect listed(tab) == [
    "Alt is on only in B, at 2 pairs.", "Only B ran Alt+F.", "Only A typed “f”.",
    "Only B ran Alt+E.", "Only A typed “e”.",
  ]

  choose(tab, "Only B ran Alt+F.")
  expect cursors(tab) == "A follows at 5, B leads at 6"
  expect tab.texts(css(".chosen .lines")) == ["A: none on lines 5 to 7", "B: line 6"]
  choose(tab, "Only A typed “e”.")
  expect cursors(tab) == "A leads at 9, B follows at 8"
  choose(tab, "Alt is on only in B, at 2 pairs.")
  expect cursors(tab) == "A leads at 5, B follows at 5"
}

test "the switch outlasts an excerpt, and closing A leaves B's finding" {
  tab = compare_logs(ctrl_undo, cmd_undo)
  expect listed(tab).size == 4 and not tab.is_checked("Cmd is Ctrl")
  tab.click("Cmd is Ctrl")
  expect listed(tab) == ["Only B has “Stuck key”."]

  choose(tab, "Only B has “Stuck key”.")
  tab.click("Findings (1)")
  expect tab.is_visible("Run B: Your log")
  tab.click("Replay the excerpt")
  expect tab.count(css(".roll")) == 1 and not tab.is_visible("Differences (1)")
  tab.click("Back to the whole log")
  expect tab.count(css(".roll")) == 2 and tab.is_checked("Cmd is Ctrl")
  tab.click("Differences (1)")
  expect listed(tab) == ["Only B has “Stuck key”."]

  tab.click("Close run A")
  expect tab.count(css(".roll")) == 1 and tab.texts(css(".finding strong")) == ["Stuck key"]
}

test "a new comparison shows its list, with the switch off and nothing chosen" {
  tab = compare_logs(ctrl_undo, cmd_undo)
  tab.click("Cmd is Ctrl")
  choose(tab, "Only B has “Stuck key”.")
  tab.click("All events")
  tab.click("Compare with…")
  tab.click("A pasted log or a file")
  tab.click("Compare")
  expect listed(tab).size == 4 and not tab.is_checked("Cmd is Ctrl")
  expect tab.count(css(".chosen")) == 0
}

test "a new comparison's list starts at its top" {
  set_time_limit(2m)
  typing = List.filled_by(60, index => "{index * 200} down K{index}; {index * 200} text a")
  tab = compare_logs(typing.join(";"), typing.join(";").replace("text a", "text b"))
  tab.scroll_by(css("#differences"), 0.0, 4000.0)
  expect becomes_true(2s, () => tab.texts(css("#differences .ordinal"))[0] != "1")
  tab.click("Compare with…")
  tab.click("A pasted log or a file")
  tab.click("Compare")
  expect tab.texts(css("#differences .ordinal"))[0] == "1"
}

test "the list can be copied" {
  tab = compare_logs(
    "0 down X; 10 up X; 200 down Y; 210 up Y",
    "0 down Y; 10 up Y; 200 down X; 210 up X",
  )
  tab.click("Copy the list")
  expect tab.is_visible("Copied as text.")
  expect tab.copied() == """
    Run A: Your log
    Run B: Your log
    1 pair, and 2 differences.
    1. Only B pressed Y. (A: none; B: line 1)
    2. Only A pressed Y. (A: line 3; B: none on lines 3 to 4)

    """
}

test "runs that are too different still have their rolls" {
  set_time_limit(2m)
  tab = compare_logs(taps("KeyX", 1001), taps("KeyY", 1001))
  expect verdict(tab).starts_with("The runs are too different to compare.")
  expect listed(tab) == [] and not tab.is_visible("No differences")
  expect tab.count(css(".run-a [data-lane=KeyX], .run-b [data-lane=KeyY]")) == 2
  tab.click("Go to the end")
  expect cursors(tab) == "A leads at 2,002, B follows at 0"
}

test "a long entry is shown whole once it's chosen, and fits a phone" {
  set_time_limit(2m)
  tab = compare_logs(taps("KeyX", 1000), "0 shortcut {"workbench.action.".repeat(6)}save")
  tab.resize(390, 800)
  expect listed(tab)[0].ends_with("…") and tab.count(css(".whole")) == 0
  choose(tab, listed(tab)[0])
  expect tab.texts(css(".whole")) == ["Only A pressed {"KeyX, ".repeat(998)}KeyX and KeyX."]
  expect not tab.overflows_horizontally(css("html"))
    and not tab.overflows_horizontally(css("#differences"))
}

test "the sample of two systems differs only where its bugs are" {
  tab = open_tab("/")
  tab.click("Samples")
  tab.click("One test on two systems")
  expect tab.texts(css(".summary h2")) == ["The note test, on macOS", "The note test, on Linux"]
  tab.click("Cmd is Ctrl")
  expect listed(tab) == [
    "Ctrl or Meta is on only in B, at 2 pairs.",
    "Only A typed “·”.",
    "Only B has “Stuck modifier”.",
    "Only A typed “a”.",
    "Only A has “Stuck key”.",
  ]
}

test "clicking about at random in a comparison breaks nothing" {
  set_time_limit(3m)
  compare_logs(ctrl_undo, cmd_undo).run_random_steps(40)
}
