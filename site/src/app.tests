import test_tabs { css, open_tab }

with test_tabs

test "the page opens on a sample, and offers others" {
  tab = open_tab("/")
  expect tab.texts(css(".summary h2")) == ["Windows: Alt sticks after Alt+Tab"]
  expect tab.texts(css(".lane-modifier .name")) == ["ControlLeft", "AltLeft", "ShiftLeft"]
  tab.click("Samples")
  tab.click("macOS: Cmd swallows key releases")
  expect tab.texts(css(".lane-modifier .name")) == ["ShiftLeft", "MetaLeft"]
}
