// A name's label, plain name, place and common name, and whether it's hidden.
fn readings(name: Str) -> (Text, Text, Text, Text, Bool) {
  (
    short_name(name),
    plain_name(name),
    place_of(Key(name)),
    common_name(name),
    is_one_character(name),
  )
}

test readings {
  "KeyP"      => ("P", "p", "p", "p", true)
  "Key_P"     => ("Key_P", "key_p", "key_p", "p", true)
  "KeyЖ"      => ("KeyЖ", "keyж", "keyЖ", "keyж", true)
  "Page Down" => ("Page Down", "pagedown", "page down", "pagedown", false)
  "Return"    => ("Return", "return", "enter", "enter", false)
  "Esc"       => ("Esc", "esc", "esc", "escape", false)
  "Shift_R"   => ("Shift_R", "shift_r", "right shift", "shift_r", false)
}

expect place_of(Key("Shift_R")) == place_of(Key("ShiftRight"))
expect place_of(Key("VK_LMENU")) == place_of(Key("AltLeft"))

expect ["KeyA", "Digit7", "VK_TAB", "Keypad1", "VK_"].map(name => Text(short_name(name)))
  == ["A", "7", "TAB", "Keypad1", "VK_"]

test "names match whatever their case, their spaces or their prefix" {
  expect common_name(each("KeyA", "VK_A", "a", "A", "keya", "Key A", "kVK_ANSI_A", "Key_A")) == "a"
  expect common_name(each("Enter", "Return", "VK_RETURN", "kVK_Return", "KEY_ENTER")) == "enter"
  expect common_name(each("Esc", "Escape", "KEY_ESC", "vk_escape")) == "escape"
}

expect common_name("Page Down") == common_name("KEY_PAGEDOWN")
expect common_name("É") == common_name("é") and common_name("Digit7") == common_name("7")

expect ["Keypad1", "Numpad1", "NumpadEnter", "VK_", "Key"].map(name => common_name(name))
  == ["keypad1", "numpad1", "numpadenter", "vk_", "key"]

test "a name of one character is known after any prefix, and however many bytes it takes" {
  prefix = each("", "Key", "Digit", "KEY_", "VK_", "kVK_ANSI_", "kVK_", "Key_", "vk_", "key")
  expect is_one_character(prefix + each("P", "p", "7", ",", " ", "é", "e\u{301}", "ß", "Ж", "🇯🇵"))
}

test "longer names aren't one character" {
  expect not is_one_character(
    each("Comma", "Numpad7", "F5", "Space", "Up", "Keypad1", "VK_TAB", "VK_F1", "Key", "VK_", "OS")
  )
}
