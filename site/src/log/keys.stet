// The names of keys. Every toolkit spells them its own way, so a log may use any name at all, and
// only the modifiers have to be recognized. The replay tells keys apart by `Key.name`, and the
// looser ways to read a name are in key_names.stet.
import unicode

pub table Modifier | label: Str {
  ctrl             | "Ctrl"
  alt              | "Alt"
  shift            | "Shift"
  meta             | "Meta"
}

pub data Key { name: Text, modifier: Modifier? }

// A single letter is put in upper case, since a key can go down as "A" and come up as "a".
pub fn Key.new(name: Str) -> Key {
  is_letter = name.char_count() == 1 and unicode.upper(name).char_count() == 1
  Key { name: if is_letter { unicode.upper(name) } else { name }, modifier: modifier_of(name) }
}

// Recognizes names such as ShiftLeft, Control_R, VK_LWIN, KEY_LEFTALT and Cmd.
pub fn modifier_of(name: Str) -> Modifier? {
  lower = name.lower_ascii()
  if lower is "vk_menu" | "vk_lmenu" | "vk_rmenu" { return :alt }

  var word = lower
  for noise in ["kvk_", "vk_", "key_", "left", "right", "_l", "_r", " "] {
    word = word.replace(noise, "")
  }

  modifier_called(word.strip_prefix("l") else word.strip_prefix("r") else word)
}

table modifier_called(word: Str) -> Modifier? {
  "ctrl" or "control" => :ctrl
  "alt" or "option"   => :alt
  "shift"             => :shift
  "meta" or "cmd" or "command" or "super" or "win" or "gui" or "os" => :meta
  else                => none
}
