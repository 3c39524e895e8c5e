// Whether two names are the same shortcut.
import ../log/chord { ModifierWord, modifier_word, needs_either, parts_and_key, steps_of }
import ../log/key_names { common_name }
import ../log/keys { Modifier }

// One step of a chord, with nothing left of how it was spelled.
pub data Combination {
  modifiers: List<Modifier>,  // These are in the order of `Modifier.all`.
  needs_ctrl_or_meta: Bool = false,
  other_words: List<Text>,
  key: Text,
}

// Two names of the same shortcut have the same combinations. Even a name that's taken for a command
// when it's checked, as Mod-Shift-Enter is, goes by its parts here.
pub fn combinations_in(shortcut: Str, is_cmd_ctrl: Bool) -> List<Combination> {
  steps_of(shortcut).map(step => combination_of(step.trim(), is_cmd_ctrl))
}

fn combination_of(step: Str, is_cmd_ctrl: Bool) -> Combination {
  (before, last) = parts_and_key(step)
  var words = List<ModifierWord>(), other_words = List<Text>()
  for part in before {
    if compared_word(part, is_cmd_ctrl) is some(word) {
      words.push(word)
    } else if not part.is_blank() {
      other_words.push(common_name(part))
    }
  }

  // If nothing follows the last joiner, that's the key.
  key: Str = if last.is_empty() and not step.is_empty() { step[step.size - 1..] } else { last }
  Combination {
    modifiers: Modifier.all.filter(modifier => words.has(:one(modifier))),
    needs_ctrl_or_meta: needs_either(words),
    other_words,
    key: compared_key(key, is_cmd_ctrl),
  }
}

fn compared_word(part: Str, is_cmd_ctrl: Bool) -> ModifierWord? {
  word = try modifier_word(part)
  if is_cmd_ctrl and word is :one(:meta) | :ctrl_or_meta { ModifierWord.one(:ctrl) } else { word }
}

// The key may itself be a modifier, as in ⌘⇧.
fn compared_key(key: Str, is_cmd_ctrl: Bool) -> Text {
  match compared_word(key, is_cmd_ctrl) {
    some(:one(modifier)) => modifier.name
    some(:ctrl_or_meta) => "either"
    none => common_name(key)
  }
}
