import unicode
import ../log/spellings { Step, chord }

// With no joiner after its symbol, ⌘+ and a comma can't be told from ⌘, a joiner and the comma key.
fn is_ambiguous(step: Step) -> Bool {
  step.has_comma
    and step.key is :plus | :minus
    and step.held.last() is some((spelling, :least))
    and spelling.word.char_count() == 1
}

test "in any spelling, a chord is the modifiers and the key of each step" (
  steps: List<Step>,
  last: Step,
  is_cmd_ctrl: Bool,
) {
  earlier = steps.map(step => Step { ..step, has_comma: step.has_comma and not is_ambiguous(step) })
  expected = (earlier + [last]).map(step => {
    held = step.held.map(it => if is_cmd_ctrl and it.0.modifier == :meta {
      :ctrl
    } else {
      it.0.modifier
    })

    Combination {
      modifiers: Modifier.all.filter(it => held.has(it)),
      other_words: [],
      key: unicode.lower(step.key.text).replace(" ", ""),
    }
  })

  expect combinations_in(chord(earlier, last), is_cmd_ctrl) == expected
}

fn is_same(one: Str, other: Str, is_cmd_ctrl: Bool = false) -> Bool {
  combinations_in(one, is_cmd_ctrl) == combinations_in(other, is_cmd_ctrl)
}

test "spellings of the same shortcut are equal" {
  (one, other) = each(
    ("Cmd+Shift+Z", "⇧⌘z"),
    ("Ctrl+Return", "control-Enter"),
    ("Ctrl+KeyS", "Ctrl + s"),
    ("Ctrl+K, S", "Ctrl+K S"),
    ("⌘+, S", "Cmd+,, S"),
    ("Save All", "saveall"),
    ("⌘⇧", "Cmd+Shift"),
    ("CmdOrCtrl+S", "CommandOrControl-S"),
    ("CmdOrCtrl+Ctrl+S", "Ctrl+S"),
    (" ", "  "),
  )
  expect is_same(one, other)
}

test "no word or step of a shortcut is skipped" {
  (one, other) = each(
    ("Mod-Shift-Z", "Shift+Z"),
    ("C-s", "M-s"),
    ("select-all", "delete-all"),
    ("Ctrl++", "Ctrl+-"),
    ("Ctrl+K S", "Ctrl+J S"),
    ("Ctrl+K S", "S"),
    ("Ctrl+K S", "Ctrl+K Ctrl+S"),
    ("Alt+S", "Ctrl+S"),
  )
  expect not is_same(one, other, is_cmd_ctrl: each(false, true))
}

test "Cmd and CmdOrCtrl are only Ctrl if that's asked for" {
  name = each("⌘Z", "Meta+Z", "CmdOrCtrl+Z", "Ctrl+Cmd+Z")
  expect not is_same(name, "Ctrl+Z") and is_same(name, "Ctrl+Z", is_cmd_ctrl: true)
}

test "commands' names are still compared by their parts" {
  expect is_same("open-command-palette", "Open+Cmd+Palette")
}
