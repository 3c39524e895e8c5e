// The names of keys. Every toolkit spells them its own way, so a log may use any name at all, and
// only the modifiers have to be recognized.
import unicode

pub table Modifier | label: Str {
  ctrl             | "Ctrl"
  alt              | "Alt"
  shift            | "Shift"
  meta             | "Meta"
}

pub data Key { name: Text, modifier: Modifier? }

// A single letter is put in upper case, since a key can go down as "A" and come up as "a".
pub fn Key.new(name: Str) -> Key {
  is_letter = name.char_count() == 1 and unicode.upper(name).char_count() == 1
  Key { name: if is_letter { unicode.upper(name) } else { name }, modifier: modifier_of(name) }
}

// Recognizes names such as ShiftLeft, Control_R, VK_LWIN, KEY_LEFTALT and Cmd.
pub fn modifier_of(name: Str) -> Modifier? {
  lower = name.lower_ascii()
  if lower is "vk_menu" | "vk_lmenu" | "vk_rmenu" { return :alt }

  var word = lower
  for noise in ["kvk_", "vk_", "key_", "left", "right", "_l", "_r", " "] {
    word = word.replace(noise, "")
  }

  modifier_called(word.strip_prefix("l") else word.strip_prefix("r") else word)
}

table modifier_called(word: Str) -> Modifier? {
  "ctrl" or "control" => :ctrl
  "alt" or "option"   => :alt
  "shift"             => :shift
  "meta" or "cmd" or "command" or "super" or "win" or "gui" or "os" => :meta
  else                => none
}

const prefixes: List<Text> = ["Key", "Digit", "KEY_", "VK_", "kVK_ANSI_", "kVK_"]
const lower_prefixes = prefixes.map(prefix => prefix.lower_ascii())

// What would be printed on a key, such as A for KeyA.
pub fn short_name(name: Str) -> Str { without_prefix(name, prefixes) }

// What a key's name has in common with its other spellings, such as "a" for KeyA and VK_A.
pub fn common_name(name: Str) -> Text {
  folded = unicode.fold_simple(name).replace(" ", "")
  match without_prefix(folded, lower_prefixes) {
    "return" => "enter"
    "esc" => "escape"
    other => other
  }
}

// Whether a name is one character, with or without a prefix. Any case of the prefix will do, and
// any character, since Key_P and KeyЖ give away as much as KeyP does.
pub fn is_one_character(name: Str) -> Bool {
  lower = name.lower_ascii()
  unicode.grapheme_count(name) == 1
    or lower_prefixes.any(
      prefix => lower.strip_prefix(prefix) is some(rest) and unicode.grapheme_count(rest) == 1
    )
}

fn without_prefix(name: Str, known: [Text]) -> Str {
  for prefix in known {
    if name.strip_prefix(prefix) is some(rest)
        and (rest.size == 1 or (rest.size > 1 and prefix.has('_'))) {
      return rest
    }
  }

  name
}
