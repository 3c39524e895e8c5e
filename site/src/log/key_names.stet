// The ways to read a key's name, each of which overlooks what its own job can afford to.
//
// | Function         | Its job               | Prefix     | Case    | Spaces  | Also the same key  |
// | short_name       | labels                | exact case | kept    | kept    |                    |
// | plain_name       | the unchecked notice  | exact case | lowered | dropped |                    |
// | place_of         | the keyboard picture  | exact case | ASCII   | kept    | Return, modifiers  |
// | common_name      | comparing two runs    | any case   | folded  | dropped | Return, Esc        |
// | is_one_character | Hide typing           | any case   |         | kept    |                    |
import unicode
import ./keys { Key }

const prefixes: List<Text> = ["Key", "Digit", "KEY_", "VK_", "kVK_ANSI_", "kVK_"]
const lower_prefixes = prefixes.map(prefix => prefix.lower_ascii())

// What would be printed on a key, such as A for KeyA.
pub fn short_name(name: Str) -> Str { without_prefix(name, prefixes) }

// A key as a shortcut in the same log would name it, such as "pagedown" for Page Down and PageDown.
pub fn plain_name(name: Str) -> Text { unicode.lower(short_name(name)).replace(" ", "") }

// Where a key is on the picture of a keyboard. A modifier that names no side is put on the left.
pub fn place_of(key: Key) -> Text {
  name = short_name(key.name).lower_ascii()
  modifier = key.modifier else return if name == "return" { "enter" } else { name }
  is_right = name.contains("right") or name.starts_with("r") or name.ends_with("_r")
  "{if is_right { "right" } else { "left" }} {modifier.name}"
}

// What a key's name has in common with other toolkits' spellings, such as "a" for KeyA and VK_A.
pub fn common_name(name: Str) -> Text {
  folded = unicode.fold_simple(name).replace(" ", "")
  match without_prefix(folded, lower_prefixes) {
    "return" => "enter"
    "esc" => "escape"
    other => other
  }
}

// Whether a name is one character, with or without a prefix. Any case of the prefix will do, and
// any character, since Key_P and KeyЖ give away as much as KeyP does.
pub fn is_one_character(name: Str) -> Bool {
  lower = name.lower_ascii()
  unicode.grapheme_count(name) == 1
    or lower_prefixes.any(
      prefix => lower.strip_prefix(prefix) is some(rest) and unicode.grapheme_count(rest) == 1
    )
}

// A prefix with no underscore only comes off before one byte, since Keypad1 is a name of its own.
fn without_prefix(name: Str, known: [Text]) -> Str {
  for prefix in known {
    if name.strip_prefix(prefix) is some(rest)
        and (rest.size == 1 or (rest.size > 1 and prefix.has('_'))) {
      return rest
    }
  }

  name
}
