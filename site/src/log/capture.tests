import ../replay/helpers { replay }
import ./keys { Key }
import ./plain { write_change }

test "a replay types what the field held, whatever the edits were" (versions: List<Text>) {
  var capture = Capture()
  for version in versions { capture.catch_up(0, version) }
  state = replay(capture.events)
  expect (state.documents.get("")?.text else "") == (versions.last() else "")
}

test "composed text is logged once, and a chord is logged as a shortcut" {
  var capture = Capture()
  capture.add(0, :compose_start)
  capture.catch_up(0, "´")
  capture.add(1, :down(Stroke { key: Key("KeyS"), flags: [:ctrl, :shift] }))
  capture.add(2, :compose_end("é"))
  capture.catch_up(2, "é")
  expect capture.events.map(event => write_change(event.change))
    == ["compose-start", "down KeyS mods=ctrl+shift", "shortcut Ctrl+Shift+S", `compose-end "é"`]
}
