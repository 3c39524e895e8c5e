// The names of shortcuts, such as Ctrl+Shift+S, Ctrl-S, ⇧⌘S and the chord Ctrl+K S.
import unicode
import ./keys { Modifier, modifier_of, short_name }

table symbol_for(word: Str) -> Modifier? {
  "⌃"  => :ctrl
  "⌥"  => :alt
  "⇧"  => :shift
  "⌘"  => :meta
  else => none
}

fn is_symbol(char: Char) -> Bool { symbol_for("{char}") is not none }

fn is_joiner(char: Char) -> Bool { char is '+' | '-' }

fn modifier_for(part: Str) -> Modifier? { symbol_for(part) else modifier_of(part) }

fn is_ctrl_or_meta(part: Str) -> Bool {
  part.trim().lower_ascii() is "cmdorctrl" | "commandorcontrol"
}

// The modifiers that a shortcut needs, once each.
pub fn modifiers_in(shortcut: Str) -> List<Modifier> {
  var needed = List<Modifier>()
  for part in parts_before_key(last_step(shortcut)) {
    if modifier_for(part) is some(modifier) and not needed.has(modifier) { needed.push(modifier) }
  }

  needed
}

// Whether it also needs either of these two. One that it needs anyway would meet that.
pub fn needs_ctrl_or_meta(shortcut: Str) -> Bool {
  parts = parts_before_key(last_step(shortcut))
  parts.any(part => is_ctrl_or_meta(part))
    and not parts.any(part => modifier_for(part) is some(:ctrl | :meta))
}

// Whether any of its steps has a modifier that can be read.
pub fn shows_modifier(shortcut: Str) -> Bool {
  steps_of(shortcut).any(
    step => parts_before_key(step)
      .any(part => modifier_for(part) is not none or is_ctrl_or_meta(part))
  )
}

// Whether it's only the name of this key, as S is of KeyS, and Page Down is of PageDown.
pub fn is_just_key(shortcut: Str, key: Str) -> Bool { plain_name(shortcut) == plain_name(key) }

fn plain_name(name: Str) -> Text { unicode.lower(short_name(name)).replace(" ", "") }

// A chord's earlier steps are over by the time that it fires.
fn last_step(shortcut: Str) -> Str {
  steps_of(shortcut).last() else panic("even an empty name is a step")
}

fn steps_of(shortcut: Str) -> List<Str> {
  chord = shortcut.trim()
  var steps = List<Str>(), start = 0
  for at, byte in chord.bytes {
    if byte == ' ' and is_whole_step(chord[start..at]) {
      steps.push(chord[start..at])
      start = at + 1
    }
  }

  steps.push(chord[start..])
  steps
}

// Whether a space would end this step, as it does after a comma or a key of one character.
fn is_whole_step(step: Str) -> Bool {
  var before = step
  last = before.next_back() else return false
  if last == ',' { return true }
  if last == ' ' or is_symbol(last) { return false }

  // The + is a key in "⌘+ S", and a joiner in "⌘ + S".
  may_follow_symbol = not (is_joiner(last) and before.ends_with(" "))
  before = before.trim_end()
  previous = before.next_back() else return true
  is_joiner(previous) or (is_symbol(previous) and may_follow_symbol)
}

// A step's last part is the key itself. A symbol is a part even with no joiner beside it.
fn parts_before_key(step: Str) -> List<Text> {
  var parts = List<Text>(), part = ""
  for char in step.chars {
    if is_joiner(char) or is_symbol(char) or symbol_for(part) is not none {
      parts.push(replace(edit part, ""))
    }

    if not is_joiner(char) { part.push_char(char) }
  }

  parts
}
