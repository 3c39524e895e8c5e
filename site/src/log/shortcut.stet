// The names of shortcuts, such as Ctrl+Shift+S, Ctrl-S, ⇧⌘S and the chord Ctrl+K S.
import unicode
import ./keys { Modifier, common_name, modifier_of, short_name }

table symbol_for(word: Str) -> Modifier? {
  "⌃"  => :ctrl
  "⌥"  => :alt
  "⇧"  => :shift
  "⌘"  => :meta
  else => none
}

fn is_symbol(char: Char) -> Bool { symbol_for("{char}") is not none }

fn is_joiner(char: Char) -> Bool { char is '+' | '-' }

fn modifier_for(part: Str) -> Modifier? { symbol_for(part) else modifier_of(part) }

fn is_ctrl_or_meta(part: Str) -> Bool {
  part.trim().lower_ascii() is "cmdorctrl" | "commandorcontrol"
}

fn is_modifier(part: Str) -> Bool { modifier_for(part) is not none or is_ctrl_or_meta(part) }

// The modifiers that a shortcut needs, once each.
pub fn modifiers_in(shortcut: Str) -> List<Modifier> {
  var needed = List<Modifier>()
  for part in parts_before_key(last_step(shortcut)) {
    if modifier_for(part) is some(modifier) and not needed.has(modifier) { needed.push(modifier) }
  }

  needed
}

// Whether it also needs either of these two. One that it needs anyway would meet that.
pub fn needs_ctrl_or_meta(shortcut: Str) -> Bool {
  parts = parts_before_key(last_step(shortcut))
  parts.any(part => is_ctrl_or_meta(part))
    and not parts.any(part => modifier_for(part) is some(:ctrl | :meta))
}

// Whether any of its steps has a modifier that can be read.
pub fn shows_modifier(shortcut: Str) -> Bool {
  steps_of(shortcut).any(step => parts_before_key(step).any(part => is_modifier(part)))
}

// Whether it's only the name of this key, as S is of KeyS, and Page Down is of PageDown.
pub fn is_just_key(shortcut: Str, key: Str) -> Bool { plain_name(shortcut) == plain_name(key) }

fn plain_name(name: Str) -> Text { unicode.lower(short_name(name)).replace(" ", "") }

// One step of a chord, with nothing left of how it was spelled.
pub data Combination {
  modifiers: List<Text>,  // These are sorted.
  other_words: List<Text>,
  key: Text,
}

// Two names of the same shortcut have the same combinations.
pub fn combinations_in(shortcut: Str, is_cmd_ctrl: Bool) -> List<Combination> {
  steps_of(shortcut).map(step => combination_of(step.trim(), is_cmd_ctrl))
}

// The comma is a key in "Ctrl+, S", and only ends the step in "Ctrl+K, S" and "Ctrl++, S".
fn without_comma(step: Str) -> Str {
  rest = step.strip_suffix(",") else return step
  var before = rest.trim()
  last = before.next_back() else return step
  before = before.trim_end()
  is_joined = is_joiner(last) and before.next_back() is some(previous) and not is_joiner(previous)
  if is_joined or is_symbol(last) { step } else { rest }
}

fn combination_of(step: Str, is_cmd_ctrl: Bool) -> Combination {
  (before, last) = parts_and_key(step)
  var modifiers = Set<Text>(), other_words = List<Text>()
  for part in before {
    if modifier_word(part, is_cmd_ctrl) is some(word) {
      modifiers.add(word)
    } else if not part.is_blank() {
      other_words.push(common_name(part))
    }
  }

  if modifiers.has("ctrl") or modifiers.has("meta") { _ = modifiers.swap_remove("either") }

  // If nothing follows the last joiner, that's the key.
  key: Str = if last.is_empty() and not step.is_empty() { step[step.size - 1..] } else { last }
  Combination {
    modifiers: modifiers.keys().sorted(),
    other_words,
    key: modifier_word(key, is_cmd_ctrl) else common_name(key),
  }
}

fn modifier_word(part: Str, is_cmd_ctrl: Bool) -> Text? {
  word = if is_ctrl_or_meta(part) { "either" } else { (try modifier_for(part)).name }
  if is_cmd_ctrl and word is "meta" | "either" { "ctrl" } else { word }
}

// A chord's earlier steps are over by the time that it fires.
fn last_step(shortcut: Str) -> Str {
  steps_of(shortcut).last() else panic("even an empty name is a step")
}

fn steps_of(shortcut: Str) -> List<Str> {
  chord = shortcut.trim()
  var steps = List<Str>(), start = 0
  for at, byte in chord.bytes {
    if byte == ' ' and is_whole_step(chord[start..at]) {
      steps.push(without_comma(chord[start..at]))
      start = at + 1
    }
  }

  steps.push(chord[start..])
  steps
}

// Whether a space would end this step, as it does after a comma or a key of one character.
fn is_whole_step(step: Str) -> Bool {
  var before = step
  last = before.next_back() else return false
  if last == ',' { return true }
  if last == ' ' or is_symbol(last) { return false }

  // The + is a key in "⌘+ S", and a joiner in "⌘ + S".
  may_follow_symbol = not (is_joiner(last) and before.ends_with(" "))
  before = before.trim_end()
  previous = before.next_back() else return true
  is_joiner(previous) or (is_symbol(previous) and may_follow_symbol)
}

fn parts_before_key(step: Str) -> List<Text> {
  if is_command(step) { [] } else { parts_and_key(step).0 }
}

// Whether a step is a name such as open-command-palette, whose words are no modifiers.
fn is_command(step: Str) -> Bool {
  if step.has('+') { return false }
  words = step.split('-').list().map(word => word.trim())
  first = words.first_where(word => not word.is_empty()) else return false

  // A symbol that has no hyphen beside it is joined some other way.
  not is_modifier(first)
    and unicode.grapheme_count(words[words.size - 1]) > 1
    and words.all(word => word.char_count() == 1 or not word.chars.any(char => is_symbol(char)))
}

// A step's last part is the key itself. A symbol is a part even with no joiner beside it.
fn parts_and_key(step: Str) -> (List<Text>, Text) {
  var parts = List<Text>(), part = ""
  for char in step.chars {
    if is_joiner(char) or is_symbol(char) or symbol_for(part) is not none {
      parts.push(replace(edit part, ""))
    }

    if not is_joiner(char) { part.push_char(char) }
  }

  (parts, part)
}
