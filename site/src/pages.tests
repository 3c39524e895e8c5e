// Helpers for the page tests.
import test_tabs { BrowserTab, css, open_tab }

// Opens the page on a log whose lines are separated by semicolons.
pub fn open_log(log: Str) -> BrowserTab {
  tab = open_tab("/")
  tab.click("Paste a log")
  tab.paste("Event log", log.replace(";", "\n"))
  tab.click("Open")
  tab
}

pub fn tips_in(tab: BrowserTab, lane: Str) -> List<Text> {
  bars = "[data-lane={lane}] .bar"
  List.filled_by(
    tab.count(css(bars)),
    index => tab.attribute(css("{bars}:nth-of-type({index + 1})"), "data-tip") else "",
  )
}
