// When a shortcut is blamed on a modifier, in logs that are written by hand.
import ../log/event { Event }
import ../replay/helpers { events_in }
import ./checks { findings_in }
import ./common { report, stuck }

// Alt is let go before the focus leaves, and F is typed with these flags after it's back.
fn after_a_visit(flags: Str) -> Text {
  "0 focus Editor; 100 down AltLeft mods=alt; 200 up AltLeft mods=none; 300 blur Editor;"
    + "2000 focus Editor; 2500 down KeyF {flags}; 2501 shortcut Alt+F; 2560 up KeyF {flags}"
}

// Z goes on repeating, and the app on undoing, after Ctrl is let go. `repeat` has T for its time.
fn undoing(released: Int, repeat: Str) -> List<Event> {
  repeats = [550, 583].map(time => "{repeat.replace("T", "{time}")}; {time + 1} shortcut Ctrl+Z;")
  events_in(
    "0 down ControlLeft; 50 down KeyZ; 51 shortcut Ctrl+Z; {released} up ControlLeft; {repeats.join("")} 600 up KeyZ"
  )
}

test "a shortcut whose modifier isn't known to be held" {
  left = "0 down Alt; 1 blur; 2 focus"
  expect report("{left}; 3 down F mods=none; 4 shortcut Alt+F")
    == ["5 Stuck modifier: Alt+F fired while Alt was up. The app seems to have missed its release."]
  expect report("{left}; 3 down F; 4 shortcut Alt+F") == [
    "5 Modifier may be stuck: Alt+F fired, though nothing has shown Alt to be down since the focus left.",
  ]
}

test "a shortcut that's logged after its key is let go still relies on an unknown modifier" {
  expect report("0 down Alt; 1 blur; 2 focus; 3 down F; 60 up F; 61 shortcut Alt+F") == [
    "6 Modifier may be stuck: Alt+F fired, though nothing has shown Alt to be down since the focus left.",
  ]
}

test "a sound shortcut isn't blamed for being logged once its dialog has closed" {
  typed = "0 down Ctrl mods=ctrl; 10 down O mods=ctrl"
  expect report("{typed}; 20 blur; 3000 focus; 3010 up Enter mods=none; 3020 shortcut Ctrl+O") == []
}

test "a shortcut that's typed with one Alt key isn't blamed on the other" {
  log = each(
    "0 down AltLeft; 5 blur; 10 focus; 20 down AltRight; 30 down A; 40 up AltRight; 50 shortcut Alt+A",
    "0 down AltLeft; 0 up AltLeft; 0 down AltRight; 0 down A; 0 up AltRight; 0 shortcut Alt+A",
  )
  expect report(log) == []
}

test "a stuck modifier is reported after the focus has been away" {
  expect report(after_a_visit("mods=none")) == [stuck(7, "Alt+F", "AltLeft")]
}

test "a modifier that stays stuck is reported after each visit to another window" {
  log = "0 focus Editor; 100 down AltLeft mods=alt; 300 blur Editor; 2000 focus Editor;"
    + "2500 down KeyC mods=none; 2501 shortcut Alt+C; 2560 up KeyC mods=none; 3000 blur Editor;"
    + "5000 focus Editor; 5500 down KeyF mods=none; 5501 shortcut Alt+F; 5560 up KeyF mods=none"
  expect report(log) == [stuck(6, "Alt+C", "AltLeft"), stuck(11, "Alt+F", "AltLeft")]
}

test "a stuck modifier whose key isn't in the log goes by its plain name" {
  expect report("0 down KeyS mods=shift; 1 shortcut Ctrl+Shift+S; 60 up KeyS mods=shift")
    == [stuck(2, "Ctrl+Shift+S", "Ctrl")]
}

test "a shortcut isn't blamed on a modifier that may have been on" {
  log = each(
    after_a_visit("mods=alt"),
    after_a_visit(""),
    "0 down KeyS mods=ctrl; 40 up KeyS mods=none; 41 shortcut Ctrl+S",
    "0 down KeyA mods=none; 50 up KeyA mods=none; 100 down ControlLeft mods=ctrl; 150 shortcut Ctrl+S; 200 up ControlLeft mods=none",
    "0 down A mods=none; 1 up A mods=ctrl; 2 shortcut Ctrl+S",
    "0 down A mods=none; 1 up Ctrl; 2 shortcut Ctrl+S",
    "0 down A mods=none; 1 down S; 2 shortcut Ctrl+S",
    "0 up w; 0 down w; 190 up Ctrl; 200 up w; 200 down w; 201 shortcut Ctrl+W",
    "0 down A mods=none; 1 blur; 2 focus; 3 shortcut Ctrl+S",
    "0 down A mods=none; 1 focus find; 2 shortcut Ctrl+S",
  )
  expect report(log).is_empty()
}

test "a shortcut's own flag vouches for it, though either of two unknown keys may be held" {
  left = "0 down AltLeft; 1 down AltRight; 2 focus find"
  expect report("{left}; 3 down F mods=alt; 4 shortcut Alt+F").is_empty()

  // The flag says nothing of a later keystroke, or once the focus has moved again.
  then = each("4 down G", "4 focus main; 4 up F repeat")
  expect report("{left}; 3 down F mods=alt; {then}; 5 shortcut Alt+F")
      .map(line => line.contains("Modifier may be stuck"))
    == [true]
}

test "a key that X11 repeats with no press in the log still exposes what's stuck" {
  expect report("0 down Ctrl; 10 up Ctrl; 20 up w; 20 down w; 21 shortcut Ctrl+W")
    == [stuck(5, "Ctrl+W", "Ctrl")]
  expect report("0 down A; 100 up w; 100 down w; 200 down A")
    == ["4 Stuck key: A went down twice, 200 ms apart. No release came between."]
}

test "a shortcut that goes on repeating is reported from 100 ms after its modifier's release" {
  repeat = each("T down KeyZ repeat", "T down KeyZ", "T up KeyZ; T down KeyZ")
  (released, times): (Int, List<Int>) = each((300, [551, 584]), (450, [584]), (483, []))
  expect findings_in(undoing(released, repeat)).map(found => (found.title(), Int(found.time)))
    == times.map(time => (Text("Stuck modifier"), time))
}

test "a release counts against a repeating shortcut from the millisecond that the focus is back" {
  (released, times): (Int, List<Int>) = each((300, []), (400, [551]))
  events = events_in(
    "0 focus Main; 10 down ControlLeft; 50 down KeyZ; 200 blur Main; {released} up ControlLeft;"
      + "400 focus Main; 550 down KeyZ repeat; 551 shortcut Ctrl+Z; 600 up KeyZ"
  )
  expect findings_in(events).map(found => (found.title(), Int(found.time)))
    == times.map(time => (Text("Stuck modifier"), time))
}

test "a repeat that has flags needs no such wait" {
  expect findings_in(undoing(549, "T down KeyZ repeat mods=none")).size == 2
}

test "a late blur or a second focus doesn't excuse a shortcut" {
  log = "0 focus one; 1 focus two; 2 down S mods=none; 3 {each("blur one", "focus two")}; 4 shortcut Cmd+S"
  expect report(log) == [stuck(5, "Cmd+S", "Meta")]
}
