import ../log/plain { write_line }
import ../log/reading { read_log }
import ../replay/helpers { Move, Pause, events_from, events_in }
import ../replay/state { State, after }
import ./bug_report { write_excerpt, write_report }
import ./excerpt { excerpt_of }

fn first_hidden(log: Str) -> Reproduction {
  events = events_in(log)
  findings = findings_in(events)
  kept = excerpt_of(events, findings[0], Set.of(findings)) else panic("it has no excerpt")
  hide_typing(Reproduction { events: kept, finding: findings[0] })
}

fn Reproduction.log(self) -> Text { @events.map(write_line).join("; ") }

test "a key is hidden, but not the modifier, the window or the shortcut" {
  hidden = first_hidden(
    "0 focus Login; 10 down AltLeft mods=alt; 200 blur Login; 900 focus Login;"
      + "1000 down KeyC mods=none; 1001 shortcut Alt+C; 1050 up KeyC mods=none"
  )
  expect hidden.log()
    == "10 down AltLeft mods=alt; 200 blur Login; 900 focus Login; 1000 down KeyX mods=none; 1001 shortcut Alt+C"
  expect hidden.events.map(event => event.line) == [2, 3, 4, 5, 6]
}

test "keys read alike, however they were spelled" {
  hidden = first_hidden(
    "0 down ShiftLeft mods=shift; 100 down VK_P mods=shift; 150 up VK_P mods=shift;"
      + "300 down 7 mods=none; 350 up 7 mods=none"
  )
  expect hidden.log()
    == "0 down ShiftLeft mods=shift; 100 down KeyX mods=shift; 150 up KeyX mods=shift; 300 down KeyX mods=none"
}

test "a draft is hidden in the excerpt and in the sentence" {
  hidden = first_hidden(
    "0 focus Mail; 10 compose-start; 20 compose-update ひみつ; 500 down ControlLeft; 550 down KeyS;"
      + "551 shortcut Ctrl+S; 600 up KeyS; 650 up ControlLeft; 900 compose-end 秘密"
  )
  expect hidden.log()
    == `0 focus Mail; 10 compose-start; 20 compose-update "xxx"; 500 down ControlLeft; 550 down KeyX; 551 shortcut Ctrl+S`
  expect hidden.finding.explanation() == "Ctrl+S fired while “xxx” was still being composed."
}

test "the key that's blamed is hidden in the sentence, unless its name is longer" {
  (key, shown) = each(("KeyQ", "KeyX"), ("é", "KeyX"), ("Comma", "Comma"), ("Numpad7", "Numpad7"))
  hidden = first_hidden("0 down {key} fresh; 50 up {key}; 200 up {key}")
  expect hidden.log() == "0 down {shown} fresh; 50 up {shown}; 200 up {shown}"
  expect hidden.finding.explanation() == "{shown} was released when it was already up."
}

test "spaces are hidden too, and an accent is part of its letter" {
  expect first_hidden(`0 down Enter; 1000 text "my pin"; 2000 delete 2; 3000 text "e\u0301"`).log()
    == `0 down Enter; 1000 text "xxxxxx"; 2000 delete 2; 3000 text "x"`
}

test "composed text is hidden, and empty text stays empty" {
  expect first_hidden("0 compose-end 秘密").log() == `0 compose-end "xx"`
  hidden = first_hidden(`0 compose-start; 1 text ""; 2 compose-update ""; 3 shortcut F5`)
  expect hidden.log() == `0 compose-start; 1 text ""; 2 compose-update ""; 3 shortcut F5`
  expect hidden.finding.explanation() == "F5 fired while a character was still being composed."
}

table Piece | text: Str {
  letter    | "e"
  accent    | "\u{301}"
  space     | " "
  carriage  | "\r"
  newline   | "\n"
  flag_half | "🇯"
  person    | "👩"
  joiner    | "\u{200d}"
  consonant | "ᄒ"
  vowel     | "ᅡ"
}

test "a text has an x for each delete that it takes to clear it" (pieces: List<Piece>) {
  text = pieces.map(piece => piece.text).join("")
  var state = after(State {}, Event { time: 0, change: :text(text) }), expected = ""
  while state.documents.any((_, document) => not document.text.is_empty()) {
    state = after(state, Event { time: 0, change: :delete(1) })
    expected.add("x")
  }

  expect hide_text(text) == expected
}

test "keys are told apart where one name would lose the finding, or change its cause" {
  (log, expected) = each(
    (
      "0 down A; 100 down B; 150 up B; 3000 delete 1",
      "0 down KeyX; 100 down KeyY; 150 up KeyY; 3000 delete 1",
    ),
    ("0 down Y; 100 down X; 200 down Y", "0 down KeyX; 100 down KeyY; 200 down KeyX"),
    (
      "0 down A; 100 down B; 2000 down A repeat; 3000 delete 1",
      "100 down KeyX; 2000 down KeyY repeat; 3000 delete 1",
    ),
    ("0 up A; 10 up B; 20 up B", "0 up KeyY; 10 up KeyX; 20 up KeyX"),
    (
      "0 down Tab; 10 down A repeat; 20 down B; 30 down Tab",
      "0 down Tab; 10 down KeyX repeat; 20 down KeyY; 30 down Tab",
    ),
  )
  hidden = first_hidden(log)
  expect hidden.log() == expected and hidden.has_keys_apart
}

test "keys read alike if the finding survives, even where that adds another" {
  hidden = first_hidden("0 down Shift; 10 up A; 20 up B; 3000 delete 1")
  expect hidden.log() == "0 down Shift; 10 up KeyX; 20 up KeyX; 3000 delete 1"
  expect not hidden.has_keys_apart and findings_in(hidden.events).size == 2
}

test "the longest excerpt has a stand-in for each of its keys" {
  events = events_in(List.filled_by(12, at => "{at * 300} down {Char(u8(97 + at))}").join(";"))
  hidden = hide_typing(Reproduction { events, finding: findings_in(events)[1] })
  expect Set.of(hidden.events.filter_map(event => event.stroke()?.key.name)).size == 12
}

// The same test run, with other keys in place of A and B, and other text of the same length.
fn retyped(events: [Event], a: Str, b: Str) -> List<Event> {
  events.map(event => Event {
    ..event,
    change: match event.change {
      :down(stroke) => :down(rekeyed(stroke, a, b))
      :up(stroke) => :up(rekeyed(stroke, a, b))
      :text(_) => :text(" ")
      :compose_update(_) => :compose_update("ひ")
      :compose_end(_) => :compose_end("o\u{308}")
      else => event.change
    },
  })
}

fn rekeyed(stroke: Stroke, a: Str, b: Str) -> Stroke {
  match stroke.key.name {
    "KeyA" => Stroke { ..stroke, key: Key(a) }
    "KeyB" => Stroke { ..stroke, key: Key(b) }
    else => stroke
  }
}

// Every finding's hidden bug report. Each one's excerpt has to show its fault when pasted back.
fn checked_reports(events: [Event]) -> List<Text> {
  known = Set.of(findings_in(events))
  findings_in(events).map(finding => {
    kept = excerpt_of(events, finding, known) else panic("line {finding.line} has no excerpt")
    hidden = hide_typing(Reproduction { events: kept, finding })
    text = write_excerpt(hidden.events)
    expect findings_in(read_log(text).events).any(
      found => found.fault == hidden.finding.fault
        and found.explanation() == hidden.finding.explanation()
    )
    write_report(hidden.finding, text, [])
  })
}

type FewMoves = List<(Pause, Move)> where it.size <= 24

test "hidden excerpts reproduce their findings, and are the same whatever was typed" (
  moves: FewMoves,
) {
  set_time_limit(2m)
  events = events_from(moves)
  reports = checked_reports(events)
  for (a, b) in [("KeyB", "KeyA"), ("KeyY", "KeyX"), ("é", "VK_7")] {
    expect checked_reports(retyped(events, a, b)) == reports
  }
}
