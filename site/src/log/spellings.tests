// Shortcuts' names in every spelling, for generated tests.
import ./keys { Modifier }

pub table Spelling | word: Str    | modifier: Modifier {
  ctrl             | "Ctrl"       | :ctrl
  control          | "control"    | :ctrl
  alt              | "Alt"        | :alt
  option           | "Option"     | :alt
  shift            | "SHIFT"      | :shift
  cmd              | "Cmd"        | :meta
  win              | "Win"        | :meta
  super            | "Super"      | :meta
  left_shift       | "Left Shift" | :shift
  ctrl_symbol      | "⌃"          | :ctrl
  alt_symbol       | "⌥"          | :alt
  shift_symbol     | "⇧"          | :shift
  meta_symbol      | "⌘"          | :meta
}

pub table Joiner | text: Str {
  plus           | "+"
  minus          | "-"
  spaced_plus    | " + "
  spaced_minus   | " - "
  least          | ""  // A word still gets a +.
}

pub table LastPart | text: Str {
  letter           | "S"
  accented         | "É"
  plus             | "+"
  minus            | "-"
  comma            | ","
  function         | "F5"
  two_words        | "Page Down"
  modifier         | "Shift"
}

pub data Step { held: List<(Spelling, Joiner)>, key: LastPart, has_comma: Bool }

pub fn Step.written(self) -> Text {
  held = @held.map(((spelling, joiner)) => {
    needs_joiner = joiner == :least and spelling.word.char_count() > 1
    spelling.word + if needs_joiner { "+" } else { joiner.text }
  })

  held.join("") + @key.text
}

// Only a key of one character can end a step without a comma.
fn Step.ending(self) -> Str {
  if @has_comma or @key.text.char_count() > 1 { ", " } else { " " }
}

pub fn chord(earlier: [Step], last: Step) -> Text {
  earlier.map(step => step.written() + step.ending()).join("") + last.written()
}
