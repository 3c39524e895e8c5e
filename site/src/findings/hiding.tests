import ../log/plain { write_line }
import ../replay/helpers { events_in }
import ../replay/state { State, after }
import ./checks { findings_in }
import ./excerpt { excerpt_of }

fn first_hidden(log: Str) -> Reproduction {
  events = events_in(log)
  findings = findings_in(events)
  kept = excerpt_of(events, findings[0], Set.of(findings)) else panic("it has no excerpt")
  Reproduction { events: kept, finding: findings[0] }.hidden()
}

fn Reproduction.log(self) -> Text { @events.map(write_line).join("; ") }

test "a key is hidden, but not the modifier, the window or the shortcut" {
  hidden = first_hidden(
    "0 focus Login; 10 down AltLeft mods=alt; 200 blur Login; 900 focus Login;"
      + "1000 down KeyC mods=none; 1001 shortcut Alt+C; 1050 up KeyC mods=none"
  )
  expect hidden.log()
    == "10 down AltLeft mods=alt; 200 blur Login; 900 focus Login; 1000 down KeyX mods=none; 1001 shortcut Alt+C"
  expect hidden.events.map(event => event.line) == [2, 3, 4, 5, 6]
}

test "keys read alike, however they were spelled" {
  hidden = first_hidden(
    "0 down ShiftLeft mods=shift; 100 down VK_P mods=shift; 150 up VK_P mods=shift;"
      + "300 down 7 mods=none; 350 up 7 mods=none"
  )
  expect hidden.log()
    == "0 down ShiftLeft mods=shift; 100 down KeyX mods=shift; 150 up KeyX mods=shift; 300 down KeyX mods=none"
}

test "a draft is hidden in the excerpt and in the sentence" {
  hidden = first_hidden(
    "0 focus Mail; 10 compose-start; 20 compose-update ひみつ; 500 down ControlLeft; 550 down KeyS;"
      + "551 shortcut Ctrl+S; 600 up KeyS; 650 up ControlLeft; 900 compose-end 秘密"
  )
  expect hidden.log()
    == `0 focus Mail; 10 compose-start; 20 compose-update "xxx"; 500 down ControlLeft; 550 down KeyX; 551 shortcut Ctrl+S`
  expect hidden.finding.explanation() == "Ctrl+S fired while “xxx” was still being composed."
}

test "the key that's blamed is hidden in the sentence, unless its name is longer" {
  (key, shown) = each(("KeyQ", "KeyX"), ("é", "KeyX"), ("Comma", "Comma"), ("Numpad7", "Numpad7"))
  hidden = first_hidden("0 down {key} fresh; 50 up {key}; 200 up {key}")
  expect hidden.log() == "0 down {shown} fresh; 50 up {shown}; 200 up {shown}"
  expect hidden.finding.explanation() == "{shown} was released when it was already up."
}

test "spaces are hidden too, and an accent is part of its letter" {
  expect first_hidden(`0 down Enter; 1000 text "my pin"; 2000 delete 2; 3000 text "e\u0301"`).log()
    == `0 down Enter; 1000 text "xxxxxx"; 2000 delete 2; 3000 text "x"`
}

test "composed text is hidden, and empty text stays empty" {
  expect first_hidden("0 compose-end 秘密").log() == `0 compose-end "xx"`
  hidden = first_hidden(`0 compose-start; 1 text ""; 2 compose-update ""; 3 shortcut F5`)
  expect hidden.log() == `0 compose-start; 1 text ""; 2 compose-update ""; 3 shortcut F5`
  expect hidden.finding.explanation() == "F5 fired while a character was still being composed."
}

table Piece | text: Str {
  letter    | "e"
  accent    | "\u{301}"
  space     | " "
  carriage  | "\r"
  newline   | "\n"
  flag_half | "🇯"
  person    | "👩"
  joiner    | "\u{200d}"
  consonant | "ᄒ"
  vowel     | "ᅡ"
}

test "a text has an x for each delete that it takes to clear it" (pieces: List<Piece>) {
  text = pieces.map(piece => piece.text).join("")
  var state = after(State {}, Event { time: 0, change: :text(text) }), expected = ""
  while state.documents.any((_, document) => not document.text.is_empty()) {
    state = after(state, Event { time: 0, change: :delete(1) })
    expected.add("x")
  }

  expect hide_text(text) == expected
}
