import ./event { Time }
import ./keys { Modifier }

fn as_plain(text: Str) -> List<Text> {
  reading = read_log(text)
  expect reading.problems.is_empty()
  reading.events.map(plain.write_line)
}

expect read_log("") == Reading {}

test "a bad line is reported by its number, and the others are kept" {
  reading = read_log("\u{feff}# a run\r\n5 down A\r\n\r\n6 wiggle\r\n9 up A\r\n\{oops")
  expect reading.events.map(event => (event.line, event.time)) == [(2, 0), (5, 4)]
  expect reading.problems == [
    Problem { line: 4, reason: "“wiggle” isn't a kind of event." },
    Problem { line: 6, reason: "It isn't valid JSON." },
  ]
}

test "events keep their order when their times step back" {
  text = "100 down A\n90 text a\n130 up A\n129 down B\n130 up B"
  expect as_plain(text) == ["0 down A", `0 text "a"`, "30 up A", "30 down B", "30 up B"]
  expect read_log(text).retimed == 2
}

test "what the app stamped late is moved back to the next key, unless that key's stamp is stale" {
  expect as_plain("0 down A\n300 text a\n80 up A") == ["0 down A", `80 text "a"`, "80 up A"]
  expect as_plain("100 down Alt\n500 blur\n900 focus\n{each(0, 100)} up Alt")
    == ["0 down Alt", "400 blur", "800 focus", "800 up Alt"]
}

test "what's between a pair's halves is only moved as far as it has to be" {
  expect as_plain("0 up A\n2 text a\n0 down A") == ["0 up A", `0 text "a"`, "0 down A"]
  expect as_plain("0 up Tab\n600 text a\n900 focus\n0 down Tab")
    == ["0 up Tab", `600 text "a"`, "900 focus", "900 down Tab"]
}

test "a run can go on past midnight" {
  expect as_plain("23:59:59.900 down A\n00:00:00.050 up A") == ["0 down A", "150 up A"]
}

test "and past a second midnight" {
  expect as_plain("23:00:00 blur\n10:00:00 focus\n23:59:59.900 down A\n00:00:00.050 up A")[2..]
    == ["89999900 down A", "90000050 up A"]
}

test "a step back that isn't midnight is owned up to" {
  expect read_log(
    each(
      "02:59:59 blur\n02:00:01 blur",
      "0 blur\n50000000 blur\n10 blur",
      "277777777:00:00 blur\n06:00:00 blur",
    )
  ).retimed == 1
}

type Minutes = Int where 0 <= it < 22 * 60

test "a run that's stamped by the time of day keeps its length, however many days it lasts" (
  start: Minutes,
  gaps: List<Minutes>,
) {
  var minutes: List<Int> = [start]
  for gap in gaps { minutes.push(minutes[minutes.size - 1] + gap) }
  reading = read_log(minutes.map(at => "{at / 60 % 24}:{at % 60}:00 blur").join("\n"))
  expect reading.events.map(event => Int(event.time)) == minutes.map(at => (at - start) * 60_000)
  expect reading.retimed == 0
}

test "times never step back, whatever the log says" (stamps: List<Time>) {
  times = read_log(stamps.map(stamp => "{stamp} blur").join("\n")).events.map(event => event.time)
  expect times.size == stamps.size and times == times.sorted()
}

test "the DOM's events are read from JSON lines or from an array" {
  objects = [
    `{"type":"focus","timeStamp":1000.2,"window":"main"}`,
    `{"type":"keydown","timeStamp":1010,"code":"KeyA","key":"A","repeat":true,"shiftKey":true,"altKey":false}`,
    `{"type":"keypress"}`,
    `{"type":"input","timeStamp":1011,"inputType":"insertText","data":"A"}`,
    `{"type":"keyup","time":1020,"code":"AltRight","key":"AltGraph"}`,
    `{"type":"compositionstart","timeStamp":1030}`,
    `{"type":"compositionupdate","timeStamp":1031,"data":"´"}`,
    `{"type":"input","timeStamp":1032,"inputType":"insertCompositionText","data":"´"}`,
    `{"type":"shortcut","timeStamp":1033,"name":"Ctrl+S"}`,
    `{"type":"compositionend","timeStamp":1040,"data":"é"}`,
    `{"type":"input","timeStamp":1050,"inputType":"deleteContentBackward","data":null}`,
    `{"type":"input","timeStamp":1051,"inputType":"insertLineBreak"}`,
    `{"type":"blur","timeStamp":1060}`,
  ]
  expect as_plain(each(objects.join("\n"), "[{objects.join(",")}]")) == [
    "0 focus main", "10 down KeyA repeat mods=shift", `11 text "A"`, "20 up AltGraph",
    "30 compose-start", `31 compose-update "´"`, "33 shortcut Ctrl+S", `40 compose-end "é"`,
    "50 delete 1", `51 text "\n"`, "60 blur",
  ]
}

expect as_plain(`{"type":"keydown","time":4,"key":"a","repeat":false}`) == ["0 down A fresh"]

test "a key that acts as a modifier is one, wherever it sits" {
  (meaning, modifier) = each(
    ("Control", Modifier.ctrl),
    ("Alt", Modifier.alt),
    ("Shift", Modifier.shift),
    ("Meta", Modifier.meta),
  )
  code = each("", "CapsLock", "ContextMenu", "Space", "IntlBackslash", "{meaning}Right")
  events =
    read_log("\{\"type\":\"keydown\",\"time\":0,\"code\":\"{code}\",\"key\":\"{meaning}\"}").events
  expect events[0].stroke()?.key.modifier == modifier
}

// X11 calls Alt "Meta" while Shift is held, so it may go down by one name and come up by the other.
expect as_plain(`{"type":"keyup","time":0,"code":"AltLeft","key":"Meta"}`) == ["0 up AltLeft"]

test "a window can go by its number, as Electron's do" {
  expect as_plain(`{"type":"focus","time":0,"window":2}`) == ["0 focus 2"]
}

test "an input that says it's composing isn't typed as well" {
  expect as_plain(`{"type":"input","time":0,"data":"´","isComposing":true}`) == []
}

test "what can't be made out isn't passed over in silence" {
  line = each(
    `{"type":"keydown","time":0,"code":"KeyA","repeat":1}`,
    `{"type":"keydown","time":0,"code":"KeyA","ctrlKey":"true","altKey":false}`,
    `{"type":"input","time":0,"inputType":"insertFromPaste","data":null}`,
    "0 text #",
  )
  expect read_log(line).problems.size == 1
}

test "each field that has a value is either read or complained of" {
  (others, field) = each(
    (`"type":"focus"`, "window"),
    (`"type":"blur"`, "window"),
    (`"type":"keydown","key":"a"`, "code"),
    (`"type":"keydown","key":"a"`, "repeat"),
    (`"type":"keyup","key":"a"`, "shiftKey"),
    (`"type":"input"`, "data"),
    (`"type":"input","data":"a"`, "inputType"),
    (`"type":"input","data":"a"`, "isComposing"),
    (`"type":"compositionupdate"`, "data"),
    (`"type":"compositionend"`, "data"),
  )
  value = each("true", "1", "2.5", `"true"`, "[1]", `{"id":1}`)
  reading = read_log("\{\"time\":0,{others},\"{field}\":{value}}")
  expect not reading.problems.is_empty() or reading != read_log("\{\"time\":0,{others}}")
}

test "JSON that can't be replayed says why" {
  (text, reason) = each(
    (`{"type":"blur"}`, "It needs a timeStamp in milliseconds."),
    (`{"type":"blur","time":-4}`, "Its time is out of range."),
    (`{"type":"keyup","time":4}`, "The key has no name."),
    (
      `{"type":"input","time":4,"inputType":"historyUndo"}`,
      "An edit such as historyUndo can't be replayed.",
    ),
    (`[7]`, "It has no type."),
    (`[{"type"`, "It begins with [, but isn't a valid JSON array."),
  )
  expect read_log(text).problems == [Problem { line: 1, reason }]
}

test "no text makes the reader panic" (text: Text) {
  _ = read_log(each("", "0 down ", "0 text \"", "\{\"type\":") + text)
}
