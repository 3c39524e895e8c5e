test "modifiers are recognized in each toolkit's spelling" {
  expect modifier_of(each("ShiftLeft", "Shift_R", "VK_LSHIFT", "Left Shift", "shift")) == :shift
  expect modifier_of(each("ControlRight", "Control_L", "KEY_LEFTCTRL", "RCtrl")) == :ctrl
  expect modifier_of(each("AltLeft", "VK_LMENU", "kVK_RightOption")) == :alt
  expect modifier_of(each("MetaLeft", "Super_L", "VK_RWIN", "Cmd")) == :meta
}

test "keys that only sound like modifiers aren't" {
  expect modifier_of(each("AltGraph", "ISO_Level3_Shift", "Menu", "ArrowLeft", "L", "")) is none
}

expect Key("a") == Key("A")
expect Key("ß").name == "ß"
expect modifiers_in("Ctrl+Shift+S") == [Modifier.ctrl, Modifier.shift]
expect modifiers_in("Cmd++") == [Modifier.meta]
expect modifiers_in("Alt").is_empty()

table Spelling | word: Str    | modifier: Modifier {
  ctrl         | "Ctrl"       | :ctrl
  control      | "control"    | :ctrl
  alt          | "Alt"        | :alt
  option       | "Option"     | :alt
  shift        | "SHIFT"      | :shift
  cmd          | "Cmd"        | :meta
  win          | "Win"        | :meta
  super        | "Super"      | :meta
  left_shift   | "Left Shift" | :shift
  ctrl_symbol  | "⌃"          | :ctrl
  alt_symbol   | "⌥"          | :alt
  shift_symbol | "⇧"          | :shift
  meta_symbol  | "⌘"          | :meta
}

table Joiner   | text: Str {
  plus         | "+"
  minus        | "-"
  spaced_plus  | " + "
  spaced_minus | " - "
  least        | ""  // A word still gets a +.
}

table LastPart | text: Str {
  letter       | "S"
  accented     | "É"
  plus         | "+"
  minus        | "-"
  comma        | ","
  function     | "F5"
  two_words    | "Page Down"
  modifier     | "Shift"
}

data Step { held: List<(Spelling, Joiner)>, key: LastPart, has_comma: Bool }

fn Step.written(self) -> Text {
  held = @held.map(((spelling, joiner)) => {
    needs_joiner = joiner == :least and spelling.word.char_count() > 1
    spelling.word + if needs_joiner { "+" } else { joiner.text }
  })

  held.join("") + @key.text
}

// Only a key of one character can end a step without a comma.
fn Step.ending(self) -> Str {
  if @has_comma or @key.text.char_count() > 1 { ", " } else { " " }
}

// The claims about shortcuts take this function's word for what a shortcut needs.
test "a shortcut needs just the modifiers before its last part, once each" (held: List<Spelling>) {
  plus = each("+", " + ")
  needed = modifiers_in(held.map(it => "{it.word}{plus}").join("") + each("S", "+", "F5", "Shift"))
  for modifier in Modifier.all {
    expect needed.count(it => it == modifier) == Int(held.any(it => it.modifier == modifier))
  }
}

test "in any spelling, a chord needs just the modifiers of its last step" (
  earlier: List<Step>,
  last: Step,
) {
  name = earlier.map(step => step.written() + step.ending()).join("") + last.written()
  for modifier in Modifier.all {
    expect modifiers_in(name).count(it => it == modifier)
      == Int(last.held.any(it => it.0.modifier == modifier))
  }
}

expect ["KeyA", "Digit7", "VK_TAB", "Keypad1", "VK_"].map(name => Text(short_name(name)))
  == ["A", "7", "TAB", "Keypad1", "VK_"]
