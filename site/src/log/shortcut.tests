import ./spellings { Joiner, LastPart, Spelling, Step, chord }

expect modifiers_in("Ctrl+Shift+S") == [Modifier.ctrl, Modifier.shift]
expect modifiers_in("Cmd++") == [Modifier.meta]
expect modifiers_in("Alt").is_empty()

// The claims about shortcuts take this function's word for what a shortcut needs.
test "a shortcut needs just the modifiers before its last part, once each" (held: List<Spelling>) {
  plus = each("+", " + ")
  needed = modifiers_in(held.map(it => "{it.word}{plus}").join("") + each("S", "+", "F5", "Shift"))
  for modifier in Modifier.all {
    expect needed.count(it => it == modifier) == Int(held.any(it => it.modifier == modifier))
  }
}

test "in any spelling, a chord needs just the modifiers of its last step" (
  earlier: List<Step>,
  last: Step,
) {
  name = chord(earlier, last)
  for modifier in Modifier.all {
    expect modifiers_in(name).count(it => it == modifier)
      == Int(last.held.any(it => it.0.modifier == modifier))
  }
}

// A word that's no modifier, or else a modifier's spelling.
type Word = open | mod | either | spelled(Spelling)

fn Word.written(self) -> Str {
  match self {
    :open => "open"
    :mod => "Mod"
    :either => "CmdOrCtrl"
    :spelled(spelling) => spelling.word
  }
}

test "a step shows its modifiers, unless it's hyphenated from a plain word to a long one" (
  words: List<(Word, Joiner)>,
  key: LastPart,
) {
  // Chance alone would seldom join every word by a hyphen.
  has_only_hyphens = each(true, false)
  held = words.map(
    ((word, joiner)) => (
      word,
      if has_only_hyphens or joiner == :least { Joiner.minus } else { joiner },
    )
  )
  step = held.map(((word, joiner)) => word.written() + joiner.text).join("") + key.text
  is_command = held.all(it => it.1 is :minus | :spaced_minus)
    and held.first()?.0 is some(:open | :mod)
    and key.text.char_count() > 1

  shown = if is_command { [] } else { held.map(it => it.0) }
  for modifier in Modifier.all {
    expect modifiers_in(step).has(modifier)
      == shown.any(word => word is :spelled(spelling) and spelling.modifier == modifier)
  }

  expect not needs_ctrl_or_meta(step) or shown.has(:either)
  expect shows_modifier(each("", "S, ") + step + each("", ", S"))
    == shown.any(word => word is :either | :spelled(_))
}

test "a symbol that needs no hyphen is no part of a command's name" {
  expect modifiers_in(each("⌘Page-Down", "Mod-⌘Enter", "Mod-⌘⌘-Enter")) == [Modifier.meta]
}

test "a letter with a combining accent is one character" {
  expect modifiers_in("Mod-Shift-e\u{301}") == [Modifier.shift]
}

test "a symbol may stand apart from its key, and a hyphen alone makes no modifier" {
  expect modifiers_in(each("⌘ S", "⌘+", "⌘⇧", " ⌘S ", "⌃K  ⌘S")) == [Modifier.meta]
  expect modifiers_in(each("C-s", "select-all", "⌘", "-", "", "Ctrl+K +", "⌘- S")) == []
}

test "CmdOrCtrl counts in the last step, unless it's the key or is met already" {
  expect needs_ctrl_or_meta(each("CmdOrCtrl + S", "⇧CommandOrControl-S", "Ctrl+K CmdOrCtrl++"))
  expect not needs_ctrl_or_meta(each("CmdOrCtrl+K S", "CmdOrCtrl", "CmdOrCtrl+⌘S", "Cmd+S"))
}
