// Which modifiers a shortcut is checked for, going by its name.
import ./common { report, stuck }

fn typed_with(flags: Str, shortcut: Str) -> List<Text> {
  report("0 down KeyS mods={flags}; 1 shortcut {shortcut}; 50 up KeyS mods={flags}")
}

fn chord(name: Str) -> Text {
  "0 down ControlLeft mods=ctrl; 50 down KeyK mods=ctrl; 90 up KeyK mods=ctrl;"
    + "120 up ControlLeft mods=none; 300 down KeyS mods=none; 301 shortcut {name}; 350 up KeyS mods=none"
}

test "a stuck modifier is reported however its shortcut is spelled" {
  name = each("Ctrl-Shift-S", "⌃⇧S", "Ctrl--", "Ctrl++", "Ctrl + S", "Ctrl+Page Down")
  expect typed_with("shift", name) == [stuck(2, name, "Ctrl")]
}

test "a command's name isn't taken for a modifier" {
  expect typed_with("none", each("open-command-palette", "toggle-super-user")) == []
  expect typed_with("none", "Mod-Shift-P") == [stuck(2, "Mod-Shift-P", "Shift")]
  expect typed_with("none", "ctrl-pagedown") == [stuck(2, "ctrl-pagedown", "Ctrl")]
}

test "⌘ is Meta" {
  name = each("⇧⌘S", "⌘+S")
  expect typed_with("shift", name) == [stuck(2, name, "Meta")]
}

test "CmdOrCtrl is one finding if both were off, and is met by either" {
  name = each("CmdOrCtrl+S", "CommandOrControl+Shift+S", "cmdorctrl-s")
  expect typed_with("shift", name) == [
    "2 Stuck modifier: {name} fired while Ctrl and Meta were both up. The app seems to have missed a release.",
  ]
  expect typed_with(each("ctrl+shift", "meta+shift"), name) == []
}

test "CmdOrCtrl isn't blamed by a keystroke that has no flags" {
  log = each("0 up Ctrl; 1 up Cmd", "0 down Ctrl; 1 down Cmd; 2 blur; 3 focus")
  expect report("{log}; 4 down S; 5 shortcut CmdOrCtrl+S") == []
}

test "CmdOrCtrl doesn't blame a modifier that its shortcut has already named" {
  expect typed_with("none", "CmdOrCtrl+Ctrl+S") == [stuck(2, "CmdOrCtrl+Ctrl+S", "Ctrl")]
}

test "only a chord's last step is checked" {
  expect report(chord(each("Ctrl+K S", "Ctrl+K, S"))) == []
  expect report(chord("Ctrl+K Ctrl+S")) == [stuck(6, "Ctrl+K Ctrl+S", "ControlLeft")]
}

test "a shortcut blames each of its modifiers once" {
  expect report("0 down Ctrl; 1 up Ctrl; 2 down S mods=none; 3 shortcut Ctrl+Alt+Control+S")
    == [stuck(4, "Ctrl+Alt+Control+S", "Ctrl"), stuck(4, "Ctrl+Alt+Control+S", "Alt")]
}
