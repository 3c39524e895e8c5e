import ./event { Mark }

fn change_in(line: Str) -> Change? { read_line(line)?.change }

fn reason_for(line: Str) -> Text {
  _ = read_line(line) catch problem { return problem.reason }
  ""
}

test "a key's line can mark a repeat and give the modifier flags" {
  stroke = Stroke { key: Key("KeyA"), mark: :repeat, flags: [:ctrl, :shift] }
  expect read_line("12.4\tKeyDown  KeyA mods=Control+shift repeat")
    == Event { time: 12, change: :down(stroke) }
}

test "flags that are empty differ from flags that aren't given" {
  expect change_in("0 up KeyA") == :up(Stroke { key: Key("KeyA"), flags: none })
  expect change_in("0 up KeyA mods=none") == :up(Stroke { key: Key("KeyA"), flags: some([]) })
}

test "a comment ends a line, except in quotes" {
  expect read_line(each("", "  ", "# 0 down KeyA")) is none
  expect change_in(`0 text "a # \"b\"\n"  # typed`) == :text("a # \"b\"\n")
  expect change_in("0 focus Find and replace # opened") == :focus("Find and replace")
}

test "a line that can't be read says why" {
  expect reason_for("down KeyA") == "It should begin with a time in milliseconds."
  expect reason_for("5") == "It has a time, but no event."
  expect reason_for("5 wiggle") == "“wiggle” isn't a kind of event."
  expect reason_for(each("5 down", "5 up mods=alt")) == "The key has no name."
  expect reason_for("5 down A mods=hyper") == "“hyper” isn't a modifier."
  expect reason_for("5 down A twice")
    == "Only repeat, fresh and mods= can follow a key, and not “twice”."
  expect reason_for("5 delete 0") == "delete takes a count of 1 or more."
  expect reason_for(`5 text "open\"`) == "A quote isn't closed."
  expect reason_for(`5 text "\q"`) == "What's in quotes isn't a JSON string."
}

test "any text reads back as it was written" (text: Text) {
  change: Change = each(
    :text(text),
    :focus(text),
    :blur(text),
    :compose_update(text),
    :compose_end(text),
    :shortcut("+{text}"),
  )
  expect change_in("0 {write_change(change)}") == change
}

test "any stroke reads back as it was written" (name: Text, mark: Mark, flags: List<Modifier>?) {
  stroke = Stroke { key: Key(each("#", "\"", " ", "K") + name), mark, flags }
  event = Event { time: 7, change: each(:down(stroke), :up(stroke)) }
  expect read_line(write_line(event)) == event
}
