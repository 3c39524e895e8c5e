expect modifiers_in("Ctrl+Shift+S") == [Modifier.ctrl, Modifier.shift]
expect modifiers_in("Cmd++") == [Modifier.meta]
expect modifiers_in("Alt").is_empty()

table Spelling | word: Str    | modifier: Modifier {
  ctrl         | "Ctrl"       | :ctrl
  control      | "control"    | :ctrl
  alt          | "Alt"        | :alt
  option       | "Option"     | :alt
  shift        | "SHIFT"      | :shift
  cmd          | "Cmd"        | :meta
  win          | "Win"        | :meta
  super        | "Super"      | :meta
  left_shift   | "Left Shift" | :shift
  ctrl_symbol  | "⌃"          | :ctrl
  alt_symbol   | "⌥"          | :alt
  shift_symbol | "⇧"          | :shift
  meta_symbol  | "⌘"          | :meta
}

table Joiner   | text: Str {
  plus         | "+"
  minus        | "-"
  spaced_plus  | " + "
  spaced_minus | " - "
  least        | ""  // A word still gets a +.
}

table LastPart | text: Str {
  letter       | "S"
  accented     | "É"
  plus         | "+"
  minus        | "-"
  comma        | ","
  function     | "F5"
  two_words    | "Page Down"
  modifier     | "Shift"
}

data Step { held: List<(Spelling, Joiner)>, key: LastPart, has_comma: Bool }

fn Step.written(self) -> Text {
  held = @held.map(((spelling, joiner)) => {
    needs_joiner = joiner == :least and spelling.word.char_count() > 1
    spelling.word + if needs_joiner { "+" } else { joiner.text }
  })

  held.join("") + @key.text
}

// Only a key of one character can end a step without a comma.
fn Step.ending(self) -> Str {
  if @has_comma or @key.text.char_count() > 1 { ", " } else { " " }
}

// The claims about shortcuts take this function's word for what a shortcut needs.
test "a shortcut needs just the modifiers before its last part, once each" (held: List<Spelling>) {
  plus = each("+", " + ")
  needed = modifiers_in(held.map(it => "{it.word}{plus}").join("") + each("S", "+", "F5", "Shift"))
  for modifier in Modifier.all {
    expect needed.count(it => it == modifier) == Int(held.any(it => it.modifier == modifier))
  }
}

test "in any spelling, a chord needs just the modifiers of its last step" (
  earlier: List<Step>,
  last: Step,
) {
  name = earlier.map(step => step.written() + step.ending()).join("") + last.written()
  for modifier in Modifier.all {
    expect modifiers_in(name).count(it => it == modifier)
      == Int(last.held.any(it => it.0.modifier == modifier))
  }
}

test "a symbol may stand apart from its key, and a hyphen alone makes no modifier" {
  expect modifiers_in(each("⌘ S", "⌘+", "⌘⇧", " ⌘S ", "⌃K  ⌘S")) == [Modifier.meta]
  expect modifiers_in(each("C-s", "select-all", "⌘", "-", "", "Ctrl+K +", "⌘- S")) == []
}

test "CmdOrCtrl counts in the last step, unless it's the key or is met already" {
  expect needs_ctrl_or_meta(each("CmdOrCtrl + S", "⇧CommandOrControl-S", "Ctrl+K CmdOrCtrl++"))
  expect not needs_ctrl_or_meta(each("CmdOrCtrl+K S", "CmdOrCtrl", "CmdOrCtrl+⌘S", "Cmd+S"))
}
