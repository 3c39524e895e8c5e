import ../log/event { Mark }
import ../replay/helpers { Move, Pause, events_from, events_in, replay }

fn report(log: Str) -> List<Text> {
  findings_in(events_in(log)).map(found => "{found.line} {found.title()}: {found.explanation()}")
}

test "ordinary use has no findings" {
  log = each(
    "",
    "0 down Shift; 1 down A mods=shift; 2 up Shift mods=shift; 3 up A mods=none",
    "0 down Alt; 1 blur; 2 focus; 3 up Alt; 4 up Tab; 5 down F mods=none",
    "0 down Alt; 1 up Alt; 2 blur; 3 focus; 4 down F mods=alt; 5 up Alt",
    "0 down Alt; 1 blur; 9000 focus",
    "0 down Ctrl; 1 down S; 2 up Ctrl; 3 shortcut Ctrl+S",
    "0 down Ctrl; 0 down S; 0 up Ctrl; 0 shortcut Ctrl+S",
    "0 down Ctrl; 1 down F; 2 focus find; 3 shortcut Ctrl+F",
    "0 down LShift; 1 down RShift; 2 up RShift; 3 down A mods=shift",
    "0 down A; 500 down A; 530 up A; 530 down A repeat; 2530 text a",
    "0 compose-start; 1 compose-end é; 2 shortcut Ctrl+S; 3 blur",
  )
  expect report(log).is_empty()
}

test "a capital that comes up as a small letter is released, in any alphabet" {
  (capital, small) = each(("A", "a"), ("É", "é"), ("Ф", "ф"), ("Σ", "σ"))
  expect report("0 down Shift; 1 down {capital}; 2 up Shift; 3 up {small}; 3000 text a") == []
}

test "Caps Lock can serve as Ctrl" {
  log = [
    `{"type":"keyup","time":0,"code":"ControlLeft","key":"Control","ctrlKey":false}`,
    `{"type":"keydown","time":100,"code":"CapsLock","key":"Control","ctrlKey":true}`,
    `{"type":"keydown","time":120,"code":"KeyC","key":"c","ctrlKey":true}`,
    `{"type":"shortcut","time":121,"name":"Ctrl+C"}`,
  ]
  expect report(log.join(";")) == []
}

// The findings' titles, the presses, and each key's status at the end.
fn outcome(lines: [Text]) -> (List<Text>, Int, List<Text>) {
  events = events_in(lines.join(";"))
  state = replay(events)
  (
    findings_in(events).map(found => found.title()),
    state.keyboard.presses,
    state.keyboard.holds.map((name, hold) => "{name} {hold.status.name}"),
  )
}

fn typed_over(code: Str, meaning: Str, flag: Str) -> List<Text> {
  [
    `{"type":"keydown","timeStamp":0,"code":"CODE","key":"MEANING","FLAG":false}`,
    `{"type":"keydown","timeStamp":30,"code":"KeyA","key":"a","FLAG":false}`,
    `{"type":"keyup","timeStamp":50,"code":"CODE","key":"MEANING","FLAG":false}`,
    `{"type":"keyup","timeStamp":80,"code":"KeyA","key":"a","FLAG":false}`,
  ].map(line => line.replace("CODE", code).replace("MEANING", meaning).replace("FLAG", flag))
}

test "a modifier's key can serve as an ordinary one" {
  (code, meaning, flag) =
    each(("ControlLeft", "CapsLock", "ctrlKey"), ("AltRight", "HangulMode", "altKey"))
  expect outcome(typed_over(code, meaning, flag)) == ([], 2, ["{meaning} up", "KeyA up"])
}

test "but one that an input method takes is still the modifier" {
  expect outcome(typed_over("ControlLeft", "Process", "ctrlKey")).0
    == ["Stuck modifier", "Release without a press"]
}

test "a key is released, though it comes up with another meaning" {
  log: List<Text> = [
    `{"type":"keydown","timeStamp":0,"code":"AltRight","key":"AltGraph"}`,
    `{"type":"keydown","timeStamp":50,"code":"ShiftLeft","key":"Shift"}`,
    `{"type":"keyup","timeStamp":90,"code":"AltRight","key":"Compose"}`,
    `{"type":"keyup","timeStamp":100,"code":"ShiftLeft","key":"`
      + each("Shift", "GroupNext")
      + `"}`,
    `{"type":"input","timeStamp":3000,"data":"a"}`,
  ]
  expect outcome(log) == ([], 2, ["AltGraph up", "ShiftLeft up"])
}

test "a key whose release was lost is stuck under its first name, though it's pressed by another" {
  log: List<Text> = [
    `{"type":"keydown","timeStamp":0,"code":"AltRight","key":"AltGraph"}`,
    `{"type":"keydown","timeStamp":100,"code":"KeyQ","key":"@"}`,
    `{"type":"keyup","timeStamp":150,"code":"KeyQ","key":"@"}`,
    `{"type":"keydown","timeStamp":500,"code":"AltRight","key":"Compose"}`,
    `{"type":"keyup","timeStamp":550,"code":"AltRight","key":"Compose"}`,
  ]
  expect outcome(log) == (["Stuck key"], 3, ["AltGraph up", "KeyQ up"])
  expect report(log.join(";"))
    == ["4 Stuck key: AltGraph went down twice, 500 ms apart. No release came between."]
}

// One AltGr character, on a keyboard whose AltGr also sends a Ctrl key.
fn with_alt_graph(held: Str = "", typed: Str = "text @", then: Str = "") -> List<Text> {
  log = "0 down ControlLeft mods=ctrl; 0 down AltGraph mods=none; {held}; 90 down KeyQ mods=none; 91 {typed};"
    + "150 up KeyQ mods=none; 200 up ControlLeft mods=none; 200 up AltGraph mods=none; {then}"
  findings_in(events_in(log)).map(found => "{found.time} {found.title()}")
}

test "the Ctrl key that comes with AltGr isn't blamed, even if it repeats" {
  held = each(
    "",
    "50 down ControlLeft repeat mods=ctrl; 50 down AltGraph repeat mods=none",
    "50 down ControlLeft mods=ctrl; 50 down AltGraph mods=none",
    "50 up ControlLeft repeat mods=ctrl; 51 down ControlLeft repeat mods=ctrl; 51 down AltGraph repeat mods=none",
  )
  expect with_alt_graph(held: held) == []
}

test "but AltGr excuses no shortcut, no second release and no later press" {
  expect with_alt_graph(typed: "shortcut Ctrl+Q") == ["91 Stuck modifier"]
  expect with_alt_graph(then: "300 up ControlLeft mods=none") == ["300 Release without a press"]
  expect with_alt_graph(then: "300 down ControlLeft repeat") == ["300 Repeat without a press"]
  expect with_alt_graph(held: "50 down ControlLeft fresh mods=ctrl")
    == ["90 Stuck modifier", "200 Release without a press"]
}

test "only a key-down of AltGraph excuses a cleared flag, and only Ctrl's" {
  log = each(
    "0 down ControlLeft mods=ctrl; 90 down KeyQ mods=none",
    "0 down ControlLeft mods=ctrl; 90 up AltGraph mods=none",
    "0 down ShiftLeft mods=shift; 90 down AltGraph mods=none",
  )
  expect findings_in(events_in(log)).map(found => found.title()) == ["Stuck modifier"]
}

test "AltGr doesn't excuse a Ctrl key that it didn't settle" {
  log = each(
    "0 down Ctrl; 1 up Ctrl; 2 down AltGraph mods=none",
    "0 down Ctrl; 1 down AltGraph {each("", "mods=ctrl")}; 2 up Ctrl",
  )
  expect report("{log}; 3 up Ctrl")
    == ["4 Release without a press: Ctrl was released when it was already up."]
}

test "a release that never came" {
  expect report("0 down Alt; 700 down F mods=none; 800 up F mods=none") == [
    "2 Stuck modifier: Alt went down, and 700 ms later its flag was clear. No release came between.",
  ]
  expect report("0 down Z; 300 down Z fresh")
    == ["2 Stuck key: Z went down twice, 300 ms apart. No release came between."]
  expect report("0 down Cmd; 2500 text a")
    == ["2 Stuck modifier: Cmd is still down when the log ends, 2.5 s after it was pressed."]
}

test "a lost release is reported when the focus leaves, and only that once" {
  log =
    "0 focus Main; 10 down KeyA; 900 down KeyB; 950 up KeyB; 9000 {each("blur Main", "focus Find")}"
  expect report(log + each("", "; 9500 focus Main; 15000 blur Main"))
    == ["5 Stuck key: KeyA was still down when the focus left, 8.9 s after it was pressed."]
}

test "a key may be quiet for 2 s when the focus leaves, and a modifier for 10 s" {
  expect report("0 down KeyA; 2000 blur") == [] and report("0 down AltLeft; 10000 blur") == []
  expect report("0 down KeyA; 1500 down KeyA repeat; 3000 blur") == []
  expect report("0 down KeyA; 2001 blur")
    == ["2 Stuck key: KeyA was still down when the focus left, 2.0 s after it was pressed."]
  expect report("0 down AltLeft; 10001 blur") == [
    "2 Stuck modifier: AltLeft was still down when the focus left, 10.0 s after it was pressed.",
  ]
}

test "a modifier is quiet from when flags settled it, whatever flags follow" {
  back = "0 down Alt; 1 blur; 2 focus; 5000 up Tab mods=alt; 9000 up F mods=alt"
  expect report("{back}; 15000 blur") == []
  expect report("{back}; 15001 blur").size == 1
}

test "a late blur or a second focus isn't the focus leaving" {
  log = "0 focus one; 1 focus two; 2 down A; 3000 {each("blur one", "focus two")}; 3001 up A"
  expect report(log) == []
}

test "leaving by the left Alt and coming back by the right one sticks nothing" {
  back = "0 down AltLeft mods=alt; 10 blur; 3000 focus; 3010 up Tab mods=alt"
  held = each("", "3015 down AltRight repeat mods=alt;")
  expect report("{back}; {held} 3020 up AltRight mods=none; 3500 down A mods=none") == []
}

test "but a press of the right one doesn't excuse the left, whose flag it clears" {
  back = "0 down AltLeft mods=alt; 10 blur; 3000 focus; 3010 up Tab mods=alt"
  expect report("{back}; 3015 down AltRight; 3020 up AltRight; 3500 down A mods=none") == [
    "7 Stuck modifier: AltLeft went down, and 3.5 s later its flag was clear. No release came between.",
  ]
}

test "a flag that outlives its key is reported once" {
  expect report("0 down Ctrl; 1 up Ctrl; 2 down A mods=ctrl; 3 up A mods=ctrl")
    == ["3 Stuck modifier: Ctrl is up, but this event still carries its flag."]
}

test "a shortcut whose modifier isn't known to be held" {
  left = "0 down Alt; 1 blur; 2 focus"
  expect report("{left}; 3 down F mods=none; 4 shortcut Alt+F")
    == ["5 Stuck modifier: Alt+F fired while Alt was up. The app seems to have missed its release."]
  expect report("{left}; 3 down F; 4 shortcut Alt+F") == [
    "5 Modifier may be stuck: Alt+F fired, though nothing has shown Alt to be down since the focus left.",
  ]
}

test "a shortcut that's logged after its key is let go still relies on an unknown modifier" {
  expect report("0 down Alt; 1 blur; 2 focus; 3 down F; 60 up F; 61 shortcut Alt+F") == [
    "6 Modifier may be stuck: Alt+F fired, though nothing has shown Alt to be down since the focus left.",
  ]
}

test "a sound shortcut isn't blamed for being logged once its dialog has closed" {
  typed = "0 down Ctrl mods=ctrl; 10 down O mods=ctrl"
  expect report("{typed}; 20 blur; 3000 focus; 3010 up Enter mods=none; 3020 shortcut Ctrl+O") == []
}

test "a shortcut that's typed with one Alt key isn't blamed on the other" {
  log = each(
    "0 down AltLeft; 5 blur; 10 focus; 20 down AltRight; 30 down A; 40 up AltRight; 50 shortcut Alt+A",
    "0 down AltLeft; 0 up AltLeft; 0 down AltRight; 0 down A; 0 up AltRight; 0 shortcut Alt+A",
  )
  expect report(log) == []
}

// Alt is let go before the focus leaves, and F is typed with these flags after it's back.
fn after_a_visit(flags: Str) -> Text {
  "0 focus Editor; 100 down AltLeft mods=alt; 200 up AltLeft mods=none; 300 blur Editor;"
    + "2000 focus Editor; 2500 down KeyF {flags}; 2501 shortcut Alt+F; 2560 up KeyF {flags}"
}

fn stuck(line: Int, shortcut: Str, key: Str) -> Text {
  "{line} Stuck modifier: {shortcut} fired while {key} was up. The app seems to have missed its release."
}

test "a stuck modifier is reported after the focus has been away" {
  expect report(after_a_visit("mods=none")) == [stuck(7, "Alt+F", "AltLeft")]
}

test "a modifier that stays stuck is reported after each visit to another window" {
  log = "0 focus Editor; 100 down AltLeft mods=alt; 300 blur Editor; 2000 focus Editor;"
    + "2500 down KeyC mods=none; 2501 shortcut Alt+C; 2560 up KeyC mods=none; 3000 blur Editor;"
    + "5000 focus Editor; 5500 down KeyF mods=none; 5501 shortcut Alt+F; 5560 up KeyF mods=none"
  expect report(log) == [stuck(6, "Alt+C", "AltLeft"), stuck(11, "Alt+F", "AltLeft")]
}

test "a stuck modifier whose key isn't in the log goes by its plain name" {
  expect report("0 down KeyS mods=shift; 1 shortcut Ctrl+Shift+S; 60 up KeyS mods=shift")
    == [stuck(2, "Ctrl+Shift+S", "Ctrl")]
}

fn typed_with(flags: Str, shortcut: Str) -> List<Text> {
  report("0 down KeyS mods={flags}; 1 shortcut {shortcut}; 50 up KeyS mods={flags}")
}

test "a stuck modifier is reported however its shortcut is spelled" {
  name = each("Ctrl-Shift-S", "⌃⇧S", "Ctrl--", "Ctrl++", "Ctrl + S", "Ctrl+Page Down")
  expect typed_with("shift", name) == [stuck(2, name, "Ctrl")]
}

test "a command's name isn't taken for a modifier" {
  expect typed_with("none", each("open-command-palette", "toggle-super-user")) == []
  expect typed_with("none", "Mod-Shift-P") == [stuck(2, "Mod-Shift-P", "Shift")]
  expect typed_with("none", "ctrl-pagedown") == [stuck(2, "ctrl-pagedown", "Ctrl")]
}

test "⌘ is Meta" {
  name = each("⇧⌘S", "⌘+S")
  expect typed_with("shift", name) == [stuck(2, name, "Meta")]
}

test "CmdOrCtrl is one finding if both were off, and is met by either" {
  name = each("CmdOrCtrl+S", "CommandOrControl+Shift+S", "cmdorctrl-s")
  expect typed_with("shift", name) == [
    "2 Stuck modifier: {name} fired while Ctrl and Meta were both up. The app seems to have missed a release.",
  ]
  expect typed_with(each("ctrl+shift", "meta+shift"), name) == []
}

test "CmdOrCtrl isn't blamed by a keystroke that has no flags" {
  log = each("0 up Ctrl; 1 up Cmd", "0 down Ctrl; 1 down Cmd; 2 blur; 3 focus")
  expect report("{log}; 4 down S; 5 shortcut CmdOrCtrl+S") == []
}

test "CmdOrCtrl doesn't blame a modifier that its shortcut has already named" {
  expect typed_with("none", "CmdOrCtrl+Ctrl+S") == [stuck(2, "CmdOrCtrl+Ctrl+S", "Ctrl")]
}

fn chord(name: Str) -> Text {
  "0 down ControlLeft mods=ctrl; 50 down KeyK mods=ctrl; 90 up KeyK mods=ctrl;"
    + "120 up ControlLeft mods=none; 300 down KeyS mods=none; 301 shortcut {name}; 350 up KeyS mods=none"
}

test "only a chord's last step is checked" {
  expect report(chord(each("Ctrl+K S", "Ctrl+K, S"))) == []
  expect report(chord("Ctrl+K Ctrl+S")) == [stuck(6, "Ctrl+K Ctrl+S", "ControlLeft")]
}

test "a shortcut blames each of its modifiers once" {
  expect report("0 down Ctrl; 1 up Ctrl; 2 down S mods=none; 3 shortcut Ctrl+Alt+Control+S")
    == [stuck(4, "Ctrl+Alt+Control+S", "Ctrl"), stuck(4, "Ctrl+Alt+Control+S", "Alt")]
}

test "a shortcut isn't blamed on a modifier that may have been on" {
  log = each(
    after_a_visit("mods=alt"),
    after_a_visit(""),
    "0 down KeyS mods=ctrl; 40 up KeyS mods=none; 41 shortcut Ctrl+S",
    "0 down KeyA mods=none; 50 up KeyA mods=none; 100 down ControlLeft mods=ctrl; 150 shortcut Ctrl+S; 200 up ControlLeft mods=none",
    "0 down A mods=none; 1 up A mods=ctrl; 2 shortcut Ctrl+S",
    "0 down A mods=none; 1 up Ctrl; 2 shortcut Ctrl+S",
    "0 down A mods=none; 1 down S; 2 shortcut Ctrl+S",
    "0 up w; 0 down w; 190 up Ctrl; 200 up w; 200 down w; 201 shortcut Ctrl+W",
    "0 down A mods=none; 1 blur; 2 focus; 3 shortcut Ctrl+S",
    "0 down A mods=none; 1 focus find; 2 shortcut Ctrl+S",
  )
  expect report(log).is_empty()
}

test "a shortcut's own flag vouches for it, though either of two unknown keys may be held" {
  left = "0 down AltLeft; 1 down AltRight; 2 focus find"
  expect report("{left}; 3 down F mods=alt; 4 shortcut Alt+F").is_empty()

  // The flag says nothing of a later keystroke, or once the focus has moved again.
  then = each("4 down G", "4 focus main; 4 up F repeat")
  expect report("{left}; 3 down F mods=alt; {then}; 5 shortcut Alt+F")
      .map(line => line.contains("Modifier may be stuck"))
    == [true]
}

test "a key that X11 repeats with no press in the log still exposes what's stuck" {
  expect report("0 down Ctrl; 10 up Ctrl; 20 up w; 20 down w; 21 shortcut Ctrl+W")
    == [stuck(5, "Ctrl+W", "Ctrl")]
  expect report("0 down A; 100 up w; 100 down w; 200 down A")
    == ["4 Stuck key: A went down twice, 200 ms apart. No release came between."]
}

// Z goes on repeating, and the app on undoing, after Ctrl is let go. `repeat` is a repeat at time
// T.
fn undoing(released: Int, repeat: Str) -> List<Event> {
  repeats = [550, 583].map(time => "{repeat.replace("T", "{time}")}; {time + 1} shortcut Ctrl+Z;")
  events_in(
    "0 down ControlLeft; 50 down KeyZ; 51 shortcut Ctrl+Z; {released} up ControlLeft; {repeats.join("")} 600 up KeyZ"
  )
}

test "a shortcut that goes on repeating is reported from 100 ms after its modifier's release" {
  repeat = each("T down KeyZ repeat", "T down KeyZ", "T up KeyZ; T down KeyZ")
  (released, times): (Int, List<Int>) = each((300, [551, 584]), (450, [584]), (483, []))
  expect findings_in(undoing(released, repeat)).map(found => (found.title(), Int(found.time)))
    == times.map(time => (Text("Stuck modifier"), time))
}

test "a release counts against a repeating shortcut from the millisecond that the focus is back" {
  (released, times): (Int, List<Int>) = each((300, []), (400, [551]))
  events = events_in(
    "0 focus Main; 10 down ControlLeft; 50 down KeyZ; 200 blur Main; {released} up ControlLeft;"
      + "400 focus Main; 550 down KeyZ repeat; 551 shortcut Ctrl+Z; 600 up KeyZ"
  )
  expect findings_in(events).map(found => (found.title(), Int(found.time)))
    == times.map(time => (Text("Stuck modifier"), time))
}

test "a repeat that has flags needs no such wait" {
  expect findings_in(undoing(549, "T down KeyZ repeat mods=none")).size == 2
}

test "a late blur or a second focus doesn't excuse a shortcut" {
  log = "0 focus one; 1 focus two; 2 down S mods=none; 3 {each("blur one", "focus two")}; 4 shortcut Cmd+S"
  expect report(log) == [stuck(5, "Cmd+S", "Meta")]
}

// The window that has the focus after these events. Generated logs name all of their windows.
fn focused_after(events: [Event]) -> Text? {
  var focused: Text? = ""
  for event in events {
    if event.change is :focus(window) { focused = window }
    if event.change is :blur(window) and (focused == window or focused == "") { focused = none }
  }

  focused
}

// A slow model, which reads back from a shortcut to its keystroke and keeps no state.
fn was_typed_without(modifier: Modifier, before: [Event]) -> Bool {
  for index, event in reverse before {
    if focused_after(before[..index]) != focused_after(before) { return false }
    stroke = event.stroke() else continue
    if stroke.key.modifier == modifier or (stroke.flags else []).has(modifier) { return false }
    if event.change is :down(_) and stroke.key.modifier is none { return stroke.flags is not none }
  }

  false
}

test "a shortcut is reported once for each modifier that its keystroke says was off" (
  moves: List<(Pause, Move)>,
) {
  // Any moment of the log may be the one at which the app fires.
  for count in 0..=moves.size {
    events = events_from(moves[..count] + [(Pause.instant, Move.shortcut(Modifier.all))])
    findings = findings_in(events).filter(found => found.line == events.size)
    for modifier in Modifier.all {
      titles = findings.filter_map(found => match found.fault {
        :of_key(key, :shortcut_after_release(_) | :shortcut_while_unknown(_))
          if key.modifier == modifier => found.title()
        else => none
      })

      if was_typed_without(modifier, events) {
        expect titles == ["Stuck modifier"]
      } else {
        // Only the modifier's own keys can give another reason to blame it.
        has_key = events.any(event => event.stroke()?.key.modifier == modifier)
        expect titles.size <= if has_key { 1 } else { 0 }
      }
    }
  }
}

test "CmdOrCtrl is reported just when its keystroke says that both were off" (
  moves: List<(Pause, Move)>,
) {
  logged = events_from(moves)
  for count in 1..=logged.size {
    before = logged[..count]
    fired = Event { time: before[count - 1].time, change: :shortcut("CmdOrCtrl+A"), line: 0 }
    titles = findings_in(before + [fired]).filter_map(found => match found.fault {
      :of_key(_, :never_released) | :of_composition(_, _) => none
      else => if found.line == 0 { found.title() } else { none }
    })

    if was_typed_without(:ctrl, before) and was_typed_without(:meta, before) {
      expect titles == ["Stuck modifier"]
    } else {
      expect titles == []
    }
  }
}

// The modifiers that would be blamed, and how, if a shortcut that needs them all came next.
fn blamed_after(moves: [(Pause, Move)]) -> List<(Modifier?, Text)> {
  events = events_from(moves + [(Pause.instant, Move.shortcut(Modifier.all))])
  findings_in(events).filter_map(found => match found.fault {
    :of_key(key, :shortcut_after_release(_) | :shortcut_while_unknown(_))
      if found.line == events.size => (key.modifier, found.title())
    else => none
  })
}

test "letting go of the keystroke changes no blame" (
  before: List<(Pause, Move)>,
  mark: Mark,
  flags: List<Modifier>?,
) {
  typed = before + [(Pause.short, Move.down(:a, mark, flags))]
  released = typed
    + [(Pause.short, Move.up(:a, :unmarked, none)), (Pause.short, Move.up(:b, :unmarked, none))]
  expect blamed_after(released) == blamed_after(typed)
}

test "nothing after a sound keystroke makes its shortcut's modifier stuck" (
  before: List<(Pause, Move)>,
  flags: List<Modifier>?,
  later: List<(Pause, Move)>,
) {
  var moves = before + [(each(Pause.instant, Pause.short), Move.down(:a, :fresh, flags))]
  at_once = blamed_after(moves).map(blame => blame.0)
  for step in later {
    if step.1 is :down(:a | :b, _, _) | :alt_graph(_, _) { continue }
    moves.push(step)
    for (modifier, title) in blamed_after(moves) {
      if title == "Stuck modifier" { expect at_once.has(modifier) }
    }
  }
}

test "events from a key that's up" {
  expect report("0 down A; 1 up A; 2 up A; 3 down A repeat") == [
    "3 Release without a press: A was released when it was already up.",
    "4 Repeat without a press: A repeated after it was released.",
  ]
}

test "whatever interrupts a composition" {
  expect report(
    "0 compose-start; 1 compose-update ´; 2 shortcut Cmd+S; 3 compose-start; 4 blur; 5 focus find; 6 shortcut F3; 7 compose-end é"
  )
    == [
      "3 Shortcut during composition: Cmd+S fired while “´” was still being composed.",
      "4 Unfinished composition: A new composition began while “´” was still being composed.",
      "5 Unfinished composition: The focus left while a character was still being composed.",
      "8 Composition without a start: Composed text arrived in a window where no composition had started.",
    ]
}

// The focus leaves in the middle of a composition, and `meanwhile` comes soon after it's back.
fn dropped(meanwhile: Str) -> List<(Text, Int)> {
  log = "0 focus Main; 10 compose-start; 20 compose-update か; 500 blur Main; 900 focus Main; {meanwhile};"
    + "2000 down Ctrl; 2050 down KeyS; 2051 shortcut Ctrl+S; 2100 up KeyS; 2150 up Ctrl; 3000 blur Main"
  findings_in(events_in(log)).map(found => (found.title(), Int(found.time)))
}

const unfinished = "Unfinished composition"

test "a dropped composition is reported once, unless it's taken up again" {
  expect dropped(
    each("", "1000 compose-end かな", "1000 blur Main; 1001 shortcut F5; 1002 focus Main")
  ) == [(unfinished, 500)]
  expect dropped(each("1000 compose-update かな", "1000 compose-start"))
    == [(unfinished, 500), ("Shortcut during composition", 2051), (unfinished, 3000)]
}

test "until the focus is back, a shortcut still cuts into a composition" {
  left = "0 focus Main; 10 compose-start; 500 blur Main"
  expect report("{left}; 501 shortcut Ctrl+O").size == 2
  expect report("{left}; 501 {each("compose-start", "compose-update か", "compose-end か")}").size
    == 1
}

// A slow model of what an event cuts into, which reads back to its window's last composition event.
fn cut_into(before: [Event], change: Change) -> List<CompositionFault> {
  window = window_after(before)
  var last: Int? = none
  for index, event in before {
    is_composed = event.change is :compose_start | :compose_update(_) | :compose_end(_)
    if is_composed and window_after(before[..index]) == window {
      last = if event.change is :compose_end(_) { none } else { index }
    }
  }

  begun = last else {
    return if change is :compose_update(_) | :compose_end(_) { [:never_started] } else { [] }
  }

  var has_left = false, has_come_back = false, had_focus = false
  for count in begun + 1..=before.size {
    has_focus = focused_after(before[..count]) == window
    if had_focus and not has_focus { has_left = true }
    if has_left and has_focus { has_come_back = true }
    had_focus = has_focus
  }

  leaves = had_focus and focused_after(before + [Event { time: 0, change }]) != window
  match change {
    :shortcut(name) if not has_come_back => [:shortcut(name)]
    :compose_start if not has_left => [:restarted]
    _ if leaves and not has_left => [:focus_left]
    else => []
  }
}

fn window_after(events: [Event]) -> Text {
  if events.last_where(event => event.change is :focus(_))?.change is some(:focus(window)) {
    return window
  }

  ""
}

// Key events would only crowd out the moves that bear on a composition.
table Stir   | move: Move {
  focus_main | :focus(true)
  focus_find | :focus(false)
  blur_main  | :blur(true)
  blur_find  | :blur(false)
  start      | :compose_start
  update     | :compose_update
  end        | :compose_end
  shortcut   | :shortcut([])
}

test "a composition is blamed until the focus has left it and come back, and no longer" (
  stirs: List<Stir>,
) {
  events = events_from(stirs.map(stir => (Pause.short, stir.move)))
  findings = findings_in(events)
  for index, event in events {
    found = findings.filter_map(finding => match finding.fault {
      :of_composition(_, fault) if finding.line == event.line => fault
      else => none
    })

    expect found == cut_into(events[..index], event.change)
  }
}

test "keys that arrive with no focus are reported once each time" {
  expect report("0 blur; 20 down A; 30 down B") == [
    "2 Keys without focus: A key was pressed 20 ms after the focus left, while no window had it.",
  ]
  expect report("0 blur; 20 down A; 30 focus; 40 blur; 50 down B").size == 2
}

test "keys with no focus count from the last blur" {
  expect report("0 focus A; 10 blur A; 5000 blur A; 5010 down K; 5020 up K") == [
    "4 Keys without focus: A key was pressed 10 ms after the focus left, while no window had it.",
  ]
}
