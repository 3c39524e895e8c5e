// Splits a shortcut's name, such as Ctrl+Shift+S, Ctrl-S, ⇧⌘S or the chord Ctrl+K S, into its
// steps, and a step into its parts.
import ./keys { Modifier, modifier_of }

// What a part stands for, if it's a modifier. CmdOrCtrl stands for either of two.
pub type ModifierWord = one(Modifier) | ctrl_or_meta

pub fn modifier_word(part: Str) -> ModifierWord? {
  if part.trim().lower_ascii() is "cmdorctrl" | "commandorcontrol" { return :ctrl_or_meta }
  ModifierWord.one(try (symbol_for(part) else modifier_of(part)))
}

// CmdOrCtrl adds nothing to a step that names Ctrl or Meta as well.
pub fn needs_either(words: [ModifierWord]) -> Bool {
  words.has(:ctrl_or_meta) and not words.any(word => word is :one(:ctrl | :meta))
}

table symbol_for(word: Str) -> Modifier? {
  "⌃"  => :ctrl
  "⌥"  => :alt
  "⇧"  => :shift
  "⌘"  => :meta
  else => none
}

pub fn is_symbol(char: Char) -> Bool { symbol_for("{char}") is not none }

fn is_joiner(char: Char) -> Bool { char is '+' | '-' }

pub fn steps_of(shortcut: Str) -> List<Str> {
  chord = shortcut.trim()
  var steps = List<Str>(), start = 0
  for at, byte in chord.bytes {
    if byte == ' ' and is_whole_step(chord[start..at]) {
      steps.push(without_comma(chord[start..at]))
      start = at + 1
    }
  }

  steps.push(chord[start..])
  steps
}

// Whether a space would end this step, as it does after a comma or a key of one character.
fn is_whole_step(step: Str) -> Bool {
  var before = step
  last = before.next_back() else return false
  if last == ',' { return true }
  if last == ' ' or is_symbol(last) { return false }

  // The + is a key in "⌘+ S", and a joiner in "⌘ + S".
  may_follow_symbol = not (is_joiner(last) and before.ends_with(" "))
  before = before.trim_end()
  previous = before.next_back() else return true
  is_joiner(previous) or (is_symbol(previous) and may_follow_symbol)
}

// The comma is a key in "Ctrl+, S", and only ends the step in "Ctrl+K, S" and "Ctrl++, S".
fn without_comma(step: Str) -> Str {
  rest = step.strip_suffix(",") else return step
  var before = rest.trim()
  last = before.next_back() else return step
  before = before.trim_end()
  is_joined = is_joiner(last) and before.next_back() is some(previous) and not is_joiner(previous)
  if is_joined or is_symbol(last) { step } else { rest }
}

// A step's last part is the key itself. A symbol is a part even with no joiner beside it.
pub fn parts_and_key(step: Str) -> (List<Text>, Text) {
  var parts = List<Text>(), part = ""
  for char in step.chars {
    if is_joiner(char) or is_symbol(char) or symbol_for(part) is not none {
      parts.push(replace(edit part, ""))
    }

    if not is_joiner(char) { part.push_char(char) }
  }

  (parts, part)
}
