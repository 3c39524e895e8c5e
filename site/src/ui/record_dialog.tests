import test_tabs { css, open_tab, wait }

with test_tabs

test "real keys are recorded, drawn and can be downloaded" {
  tab = open_tab("/")
  tab.click("Record")
  tab.key_down("a")
  wait(500ms)
  tab.key_repeat("a")
  tab.key_up("a")
  tab.press("escape")
  tab.key_down("b")
  wait(100ms)
  tab.click("Draw it")
  tab.click("Go to the end")
  expect tab.texts(css(".facts dd"))
    == ["no window", "none", "KeyB", "nothing", "3 presses, 1 repeat"]
  expect tab.texts(css(".page p")) == ["aab"]

  tab.click("Download this log")
  expect tab.downloads()[0].text().contains(" down KeyA repeat mods=none\n")
}

test "a recording that's canceled is forgotten" {
  tab = open_tab("/")
  tab.click("Record")
  tab.press("a")
  expect tab.is_enabled("Draw it")
  tab.click("Cancel")
  tab.click("Record")
  expect tab.is_disabled("Draw it")
}
