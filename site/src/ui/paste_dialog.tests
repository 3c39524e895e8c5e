import test_tabs { BrowserTab, css, open_tab }
import ../pages { open_log }

with test_tabs

// 7,000 taps, which are too many to edit.
fn long_log() -> Text {
  List.filled_by(7000, tap => "{200 * tap} down KeyA\n{200 * tap + 80} up KeyA\n").join("")
}

// Gives the events of the run that was opened.
fn paste_and_open(tab: BrowserTab, is_run_b: Bool, log: Str) -> Text {
  if is_run_b { tab.click("Compare with…") }
  tab.click(if is_run_b { "A pasted log or a file" } else { "Paste a log" })
  tab.paste(css("dialog :is(textarea, .empty)"), log)
  tab.click(if is_run_b { "Compare" } else { "Open" })
  tab.texts(css(if is_run_b { ".run-b .totals li" } else { ".totals li" }))[1]
}

test "a paste replaces a log that's too long to edit" {
  set_time_limit(2m)
  (tab, is_run_b) = (open_tab("/"), each(false, true))
  expect paste_and_open(tab, is_run_b, long_log()) == "14,000 events"
  expect paste_and_open(tab, is_run_b, long_log() + "1400000 up KeyA") == "14,001 events"
  if is_run_b {
    tab.click("Lead with B")
    tab.click("Findings (1)")
  }

  expect tab.texts(css(".finding strong")) == ["Release without a press"]
  expect paste_and_open(tab, is_run_b, "0 down KeyB\n50 up KeyB") == "2 events"
}

test "a paste replaces a short log, which can still be opened again and corrected" {
  set_time_limit(2m)
  tab = open_log("0 down Q; 5 text q")
  expect paste_and_open(tab, false, "0 down B\n50 up B") == "2 events"
  expect tab.count(css("[data-lane=B]")) == 1 and tab.count(css("[data-lane=Q]")) == 0
  expect tab.count(css("[data-lane=Text] .bar")) == 0

  tab.click("Paste a log")
  tab.click("Open")
  expect tab.texts(css(".totals li")) == ["50 ms", "2 events", "1 press", "0 repeats"]

  tab.click("Paste a log")
  tab.press("ctrl+end")
  tab.paste("Event log", "\n90 text b")
  tab.click("Open")
  expect tab.texts(css(".totals li")) == ["90 ms", "3 events", "1 press", "0 repeats"]
}
