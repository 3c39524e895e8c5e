// The modifiers that a shortcut needs, going by its name.
import unicode
import ./chord { ModifierWord, is_symbol, modifier_word, needs_either, parts_and_key, steps_of }
import ./key_names { plain_name }
import ./keys { Modifier }

// The modifiers that a shortcut needs, once each.
pub fn modifiers_in(shortcut: Str) -> List<Modifier> {
  var needed = List<Modifier>()
  for word in shown_in(last_step(shortcut)) {
    if word is :one(modifier) and not needed.has(modifier) { needed.push(modifier) }
  }

  needed
}

pub fn needs_ctrl_or_meta(shortcut: Str) -> Bool { needs_either(shown_in(last_step(shortcut))) }

// Whether any of its steps has a modifier that can be read.
pub fn shows_modifier(shortcut: Str) -> Bool {
  steps_of(shortcut).any(step => not shown_in(step).is_empty())
}

// Whether it's only the name of this key, as S is of KeyS, and Page Down is of PageDown.
pub fn is_just_key(shortcut: Str, key: Str) -> Bool { plain_name(shortcut) == plain_name(key) }

// A chord's earlier steps are over by the time that it fires.
fn last_step(shortcut: Str) -> Str {
  steps_of(shortcut).last() else panic("even an empty name is a step")
}

// The modifiers that a step shows before its key. A command's name shows none.
fn shown_in(step: Str) -> List<ModifierWord> {
  if is_command(step) { return [] }
  parts_and_key(step).0.filter_map(part => modifier_word(part))
}

// Whether a step is a name such as open-command-palette, whose words are no modifiers.
fn is_command(step: Str) -> Bool {
  if step.has('+') { return false }
  words = step.split('-').list().map(word => word.trim())
  first = words.first_where(word => not word.is_empty()) else return false

  // A symbol that has no hyphen beside it is joined some other way.
  modifier_word(first) is none
    and unicode.grapheme_count(words[words.size - 1]) > 1
    and words.all(word => word.char_count() == 1 or not word.chars.any(char => is_symbol(char)))
}
