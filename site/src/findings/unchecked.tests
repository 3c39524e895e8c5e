import ../recording { Recording }
import ../replay/helpers { events_in }
import ../samples/samples { Sample }

fn notices(log: Str) -> List<Text> { Recording("", events_in(log)).caveats }

// `own_key` is the key that a name stands for by itself, if there is one.
table Name  | written: Str  | shows_modifier: Bool | own_key: Str {
  plus      | "Ctrl+S"      | true                 | ""
  hyphen    | "Alt-F5"      | true                 | ""
  symbol    | "⌘S"          | true                 | ""
  either    | "CmdOrCtrl+S" | true                 | ""
  chord     | "Ctrl+K S"    | true                 | ""
  command   | "save"        | false                | ""
  emacs     | "C-s"         | false                | ""
  spaced    | "Ctrl S"      | false                | ""
  capital   | "S"           | false                | "KeyS"
  small     | "s"           | false                | "KeyS"
  code      | "KeyS"        | false                | "KeyS"
  function  | "F5"          | false                | "F5"
  two_words | "Page Down"   | false                | "PageDown"
}

table Typed | code: Str {
  letter    | "KeyS"
  function  | "F5"
  page      | "PageDown"
  shift     | "ShiftLeft"
}

type Line = down(Typed) | up(Typed) | blur | shortcut(Name)

test "each shortcut shows a modifier, is just its keystroke's key, or is in the notice" (
  lines: List<Line>,
) {
  log = lines.map(line => match line {
    :down(key) => "0 down {key.code}"
    :up(key) => "0 up {key.code}"
    :blur => "0 blur"
    :shortcut(name) => "0 shortcut {name.written}"
  })

  var unchecked = List<Text>()
  for index, line in lines {
    :shortcut(name) = line else continue
    keystroke = lines[..index].last_where(earlier => earlier is :down(key) and key != :shift)
    is_own = keystroke is some(:down(key)) and key.code == name.own_key
    if not name.shows_modifier and not is_own {
      unchecked.push("“{name.written}”, on line {index + 1}.")
    }
  }

  expected: List<Text> = match unchecked {
    [] => []
    [only] => ["1 shortcut wasn't checked for a stuck modifier. It's {only}"]
    [first, ..] => [
      "{unchecked.size} shortcuts weren't checked for a stuck modifier. The first is {first}",
    ]
  }

  expect notices(log.join(";")) == expected
}

test "a command's name is in the notice, though a modifier's name is part of it" {
  name = each("open-command-palette", "toggle-super-user")
  expect notices("0 down KeyP mods=none; 1 shortcut {name}; 50 up KeyP mods=none")
    == ["1 shortcut wasn't checked for a stuck modifier. It's “{name}”, on line 2."]
}

test "a healthy chord has no notice" {
  expect notices("0 down KeyS; 1 shortcut {each("Ctrl+K S", "Ctrl+K, S")}") == []
}

test "no sample has a notice" {
  expect Recording("", Sample.all[each(0..Sample.all.size)].events()).caveats == []
}
