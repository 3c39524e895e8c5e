// Helpers for the page tests.
import test_tabs { BrowserTab, css, open_tab }

// Opens the page on a log whose lines are separated by semicolons.
pub fn open_log(log: Str) -> BrowserTab {
  tab = open_tab("/")
  tab.click("Paste a log")
  tab.paste("Event log", log.replace(";", "\n"))
  tab.click("Open")
  tab
}

pub fn compare_logs(a: Str, b: Str) -> BrowserTab {
  tab = open_log(a)
  tab.click("Compare with…")
  tab.click("A pasted log or a file")
  tab.paste("Event log", b.replace(";", "\n"))
  tab.click("Compare")
  tab
}

// Which run leads, and each one's event number, as in "A leads at 7, B follows at 4".
pub fn cursors(tab: BrowserTab) -> Text {
  tab.texts(css(".whereabouts"))
    .map(text => text.cut_text(" ·").0.replace(", at event", " at"))
    .join(", ")
}

pub fn tips_in(tab: BrowserTab, lane: Str) -> List<Text> {
  bars = "[data-lane={lane}] .bar"
  List.filled_by(
    tab.count(css(bars)),
    index => tab.attribute(css("{bars}:nth-of-type({index + 1})"), "data-tip") else "",
  )
}
