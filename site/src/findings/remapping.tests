// Keys whose meaning isn't their place, or changes while they're held.
import ../replay/helpers { events_in, replay }
import ./checks { findings_in }
import ./common { report }

// The findings' titles, the presses, and each key's status at the end.
fn outcome(lines: [Text]) -> (List<Text>, Int, List<Text>) {
  events = events_in(lines.join(";"))
  state = replay(events)
  (
    findings_in(events).map(found => found.title()),
    state.keyboard.presses,
    state.keyboard.holds.map((name, hold) => "{name} {hold.status.name}"),
  )
}

fn typed_over(code: Str, meaning: Str, flag: Str) -> List<Text> {
  [
    `{"type":"keydown","timeStamp":0,"code":"CODE","key":"MEANING","FLAG":false}`,
    `{"type":"keydown","timeStamp":30,"code":"KeyA","key":"a","FLAG":false}`,
    `{"type":"keyup","timeStamp":50,"code":"CODE","key":"MEANING","FLAG":false}`,
    `{"type":"keyup","timeStamp":80,"code":"KeyA","key":"a","FLAG":false}`,
  ].map(line => line.replace("CODE", code).replace("MEANING", meaning).replace("FLAG", flag))
}

test "a capital that comes up as a small letter is released, in any alphabet" {
  (capital, small) = each(("A", "a"), ("É", "é"), ("Ф", "ф"), ("Σ", "σ"))
  expect report("0 down Shift; 1 down {capital}; 2 up Shift; 3 up {small}; 3000 text a") == []
}

test "Caps Lock can serve as Ctrl" {
  log = [
    `{"type":"keyup","time":0,"code":"ControlLeft","key":"Control","ctrlKey":false}`,
    `{"type":"keydown","time":100,"code":"CapsLock","key":"Control","ctrlKey":true}`,
    `{"type":"keydown","time":120,"code":"KeyC","key":"c","ctrlKey":true}`,
    `{"type":"shortcut","time":121,"name":"Ctrl+C"}`,
  ]
  expect report(log.join(";")) == []
}

test "a modifier's key can serve as an ordinary one" {
  (code, meaning, flag) =
    each(("ControlLeft", "CapsLock", "ctrlKey"), ("AltRight", "HangulMode", "altKey"))
  expect outcome(typed_over(code, meaning, flag)) == ([], 2, ["{meaning} up", "KeyA up"])
}

test "but one that an input method takes is still the modifier" {
  expect outcome(typed_over("ControlLeft", "Process", "ctrlKey")).0
    == ["Stuck modifier", "Release without a press"]
}

test "a key is released, though it comes up with another meaning" {
  log: List<Text> = [
    `{"type":"keydown","timeStamp":0,"code":"AltRight","key":"AltGraph"}`,
    `{"type":"keydown","timeStamp":50,"code":"ShiftLeft","key":"Shift"}`,
    `{"type":"keyup","timeStamp":90,"code":"AltRight","key":"Compose"}`,
    `{"type":"keyup","timeStamp":100,"code":"ShiftLeft","key":"`
      + each("Shift", "GroupNext")
      + `"}`,
    `{"type":"input","timeStamp":3000,"data":"a"}`,
  ]
  expect outcome(log) == ([], 2, ["AltGraph up", "ShiftLeft up"])
}

test "a key whose release was lost is stuck under its first name, though it's pressed by another" {
  log: List<Text> = [
    `{"type":"keydown","timeStamp":0,"code":"AltRight","key":"AltGraph"}`,
    `{"type":"keydown","timeStamp":100,"code":"KeyQ","key":"@"}`,
    `{"type":"keyup","timeStamp":150,"code":"KeyQ","key":"@"}`,
    `{"type":"keydown","timeStamp":500,"code":"AltRight","key":"Compose"}`,
    `{"type":"keyup","timeStamp":550,"code":"AltRight","key":"Compose"}`,
  ]
  expect outcome(log) == (["Stuck key"], 3, ["AltGraph up", "KeyQ up"])
  expect report(log.join(";"))
    == ["4 Stuck key: AltGraph went down twice, 500 ms apart. No release came between."]
}
