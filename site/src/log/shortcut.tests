expect modifiers_in("Ctrl+Shift+S") == [Modifier.ctrl, Modifier.shift]
expect modifiers_in("Cmd++") == [Modifier.meta]
expect modifiers_in("Alt").is_empty()

table Spelling | word: Str    | modifier: Modifier {
  ctrl         | "Ctrl"       | :ctrl
  control      | "control"    | :ctrl
  alt          | "Alt"        | :alt
  option       | "Option"     | :alt
  shift        | "SHIFT"      | :shift
  cmd          | "Cmd"        | :meta
  win          | "Win"        | :meta
  super        | "Super"      | :meta
  left_shift   | "Left Shift" | :shift
  ctrl_symbol  | "⌃"          | :ctrl
  alt_symbol   | "⌥"          | :alt
  shift_symbol | "⇧"          | :shift
  meta_symbol  | "⌘"          | :meta
}

table Joiner   | text: Str {
  plus         | "+"
  minus        | "-"
  spaced_plus  | " + "
  spaced_minus | " - "
  least        | ""  // A word still gets a +.
}

table LastPart | text: Str {
  letter       | "S"
  accented     | "É"
  plus         | "+"
  minus        | "-"
  comma        | ","
  function     | "F5"
  two_words    | "Page Down"
  modifier     | "Shift"
}

data Step { held: List<(Spelling, Joiner)>, key: LastPart, has_comma: Bool }

fn Step.written(self) -> Text {
  held = @held.map(((spelling, joiner)) => {
    needs_joiner = joiner == :least and spelling.word.char_count() > 1
    spelling.word + if needs_joiner { "+" } else { joiner.text }
  })

  held.join("") + @key.text
}

// Only a key of one character can end a step without a comma.
fn Step.ending(self) -> Str {
  if @has_comma or @key.text.char_count() > 1 { ", " } else { " " }
}

// The claims about shortcuts take this function's word for what a shortcut needs.
test "a shortcut needs just the modifiers before its last part, once each" (held: List<Spelling>) {
  plus = each("+", " + ")
  needed = modifiers_in(held.map(it => "{it.word}{plus}").join("") + each("S", "+", "F5", "Shift"))
  for modifier in Modifier.all {
    expect needed.count(it => it == modifier) == Int(held.any(it => it.modifier == modifier))
  }
}

test "in any spelling, a chord needs just the modifiers of its last step" (
  earlier: List<Step>,
  last: Step,
) {
  name = chord(earlier, last)
  for modifier in Modifier.all {
    expect modifiers_in(name).count(it => it == modifier)
      == Int(last.held.any(it => it.0.modifier == modifier))
  }
}

// A word that's no modifier, or else a modifier's spelling.
type Word = open | mod | either | spelled(Spelling)

fn Word.written(self) -> Str {
  match self {
    :open => "open"
    :mod => "Mod"
    :either => "CmdOrCtrl"
    :spelled(spelling) => spelling.word
  }
}

test "a step shows its modifiers, unless it's hyphenated from a plain word to a long one" (
  words: List<(Word, Joiner)>,
  key: LastPart,
) {
  // Chance alone would seldom join every word by a hyphen.
  has_only_hyphens = each(true, false)
  held = words.map(
    ((word, joiner)) => (
      word,
      if has_only_hyphens or joiner == :least { Joiner.minus } else { joiner },
    )
  )
  step = held.map(((word, joiner)) => word.written() + joiner.text).join("") + key.text
  is_command = held.all(it => it.1 is :minus | :spaced_minus)
    and held.first()?.0 is some(:open | :mod)
    and key.text.char_count() > 1

  shown = if is_command { [] } else { held.map(it => it.0) }
  for modifier in Modifier.all {
    expect modifiers_in(step).has(modifier)
      == shown.any(word => word is :spelled(spelling) and spelling.modifier == modifier)
  }

  expect not needs_ctrl_or_meta(step) or shown.has(:either)
  expect shows_modifier(each("", "S, ") + step + each("", ", S"))
    == shown.any(word => word is :either | :spelled(_))
}

test "a symbol that needs no hyphen is no part of a command's name" {
  expect modifiers_in(each("⌘Page-Down", "Mod-⌘Enter", "Mod-⌘⌘-Enter")) == [Modifier.meta]
}

test "a letter with a combining accent is one character" {
  expect modifiers_in("Mod-Shift-e\u{301}") == [Modifier.shift]
}

test "commands' names are still compared by their parts" {
  expect is_same("open-command-palette", "Open+Cmd+Palette")
}

test "a symbol may stand apart from its key, and a hyphen alone makes no modifier" {
  expect modifiers_in(each("⌘ S", "⌘+", "⌘⇧", " ⌘S ", "⌃K  ⌘S")) == [Modifier.meta]
  expect modifiers_in(each("C-s", "select-all", "⌘", "-", "", "Ctrl+K +", "⌘- S")) == []
}

test "CmdOrCtrl counts in the last step, unless it's the key or is met already" {
  expect needs_ctrl_or_meta(each("CmdOrCtrl + S", "⇧CommandOrControl-S", "Ctrl+K CmdOrCtrl++"))
  expect not needs_ctrl_or_meta(each("CmdOrCtrl+K S", "CmdOrCtrl", "CmdOrCtrl+⌘S", "Cmd+S"))
}

fn chord(earlier: [Step], last: Step) -> Text {
  earlier.map(step => step.written() + step.ending()).join("") + last.written()
}

// With no joiner after its symbol, ⌘+ and a comma can't be told from ⌘, a joiner and the comma key.
fn Step.is_ambiguous(self) -> Bool {
  @has_comma
    and @key is :plus | :minus
    and @held.last() is some((spelling, :least))
    and spelling.word.char_count() == 1
}

test "in any spelling, a chord is the modifiers and the key of each step" (
  steps: List<Step>,
  last: Step,
  is_cmd_ctrl: Bool,
) {
  earlier =
    steps.map(step => Step { ..step, has_comma: step.has_comma and not step.is_ambiguous() })
  expected = (earlier + [last]).map(step => {
    held = step.held.map(it => if is_cmd_ctrl and it.0.modifier == :meta {
      :ctrl
    } else {
      it.0.modifier
    })

    Combination {
      modifiers: Modifier.all.filter(it => held.has(it)).map(it => Text(it.name)).sorted(),
      other_words: [],
      key: unicode.lower(step.key.text).replace(" ", ""),
    }
  })

  expect combinations_in(chord(earlier, last), is_cmd_ctrl) == expected
}

fn is_same(one: Str, other: Str, is_cmd_ctrl: Bool = false) -> Bool {
  combinations_in(one, is_cmd_ctrl) == combinations_in(other, is_cmd_ctrl)
}

test "spellings of the same shortcut are equal" {
  (one, other) = each(
    ("Cmd+Shift+Z", "⇧⌘z"),
    ("Ctrl+Return", "control-Enter"),
    ("Ctrl+KeyS", "Ctrl + s"),
    ("Ctrl+K, S", "Ctrl+K S"),
    ("⌘+, S", "Cmd+,, S"),
    ("Save All", "saveall"),
    ("⌘⇧", "Cmd+Shift"),
    ("CmdOrCtrl+S", "CommandOrControl-S"),
    ("CmdOrCtrl+Ctrl+S", "Ctrl+S"),
    (" ", "  "),
  )
  expect is_same(one, other)
}

test "no word or step of a shortcut is skipped" {
  (one, other) = each(
    ("Mod-Shift-Z", "Shift+Z"),
    ("C-s", "M-s"),
    ("select-all", "delete-all"),
    ("Ctrl++", "Ctrl+-"),
    ("Ctrl+K S", "Ctrl+J S"),
    ("Ctrl+K S", "S"),
    ("Ctrl+K S", "Ctrl+K Ctrl+S"),
    ("Alt+S", "Ctrl+S"),
  )
  expect not is_same(one, other, is_cmd_ctrl: each(false, true))
}

test "Cmd and CmdOrCtrl are only Ctrl if that's asked for" {
  name = each("⌘Z", "Meta+Z", "CmdOrCtrl+Z", "Ctrl+Cmd+Z")
  expect not is_same(name, "Ctrl+Z") and is_same(name, "Ctrl+Z", is_cmd_ctrl: true)
}
