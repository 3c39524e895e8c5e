// The sample recordings. They're made up, to act out bugs that each system is known for.
import ../log/event { Change, Event, Stroke }
import ../log/key_names { short_name }
import ../log/keys { Key }
import ./typist { Repeats, Typist }

pub table Sample | title: Str                                  | repeats: Repeats {
  windows        | "Windows: Alt sticks after Alt+Tab"         | :marked
  macos          | "macOS: Cmd swallows key releases"          | :marked
  linux          | "Linux: shortcuts cut into an input method" | :paired
  healthy        | "A healthy run, for comparison"             | :unmarked
  soak           | "An hour-long soak test"                    | :marked
  note_on_macos  | "The note test, on macOS"                   | :marked
  note_on_linux  | "The note test, on Linux"                   | :paired
}

pub fn Sample.events(self) -> List<Event> {
  var typist = Typist(Int(self), @repeats)
  typist.log(:focus("Editor"))
  typist.pause(400)
  match self {
    :windows => on_windows(edit typist)
    :macos => on_macos(edit typist)
    :linux => on_linux(edit typist)
    :healthy => without_trouble(edit typist)
    :soak => for_an_hour(edit typist)
    :note_on_macos | :note_on_linux => write_note(edit typist, self == :note_on_macos)
  }

  events = typist.finish()
  if self == :note_on_linux { events.map(quicker_with_x11_names) } else { events }
}

fn on_windows(edit typist: Typist) {
  typist.write("Dear Zo")
  typist.begin_accent("¨")
  typist.end_accent("KeyE", "ë")
  typist.write(",\nMeet me at the station")
  typist.erase(7)
  stick_alt(edit typist)
  save_in_mid_accent(edit typist, "ControlLeft", "Ctrl+S")
  typist.write(" at noon.\n")
  search(edit typist, "ControlLeft", "Ctrl+F", "noon")
  typist.tap("Tab", [:text("\t")])
  typist.write("Ren")
  typist.begin_accent("´")
  typist.end_accent("KeyE", "é")
}

fn on_macos(edit typist: Typist) {
  typist.write("Release notes\nThe menus are faster")
  typist.press("MetaLeft")
  typist.press("KeyZ")
  typist.log(:shortcut("Cmd+Z"))
  typist.log(:delete(6))
  typist.release("MetaLeft")
  typist.write("now resized.\nThanks to the ")
  save_in_mid_accent(edit typist, "MetaLeft", "Cmd+S")
  typist.write(" team, and to Jos")
  typist.begin_accent("´")
  typist.switch_away("MetaLeft", "Editor")
  typist.end_accent("KeyE", "é")
  typist.write(".")
}

fn on_linux(edit typist: Typist) {
  typist.write("Trip to Osaka")
  typist.erase(5)
  typist.spell("toukyou", "t と とう とうk とうky とうきょ とうきょう")
  typist.convert_to("東京")
  typist.write(", then ")
  typist.spell("kyouto", "k ky きょ きょう きょうt きょうと")
  typist.chord("ControlLeft", "KeyI", "Ctrl+I")
  typist.convert_to("京都")
  search(edit typist, "ControlLeft", "Ctrl+F", "trip")
  typist.write(".\n")
  latch_ctrl(edit typist)
  typist.write("Pack a hat.")
}

fn without_trouble(edit typist: Typist) {
  typist.write("Meet me at the station")
  typist.erase(7)
  typist.switch_away("AltLeft", "Editor")
  typist.write("caf")
  typist.begin_accent("´")
  typist.end_accent("KeyE", "é")
  typist.chord("ControlLeft", "KeyS", "Ctrl+S")
  search(edit typist, "ControlLeft", "Ctrl+F", "meet")
  typist.write(" at noon.")
}

// One test for two systems. Cmd swallows a release on macOS, and Ctrl's flag sticks on Linux.
fn write_note(edit typist: Typist, is_macos: Bool) {
  typist.write("Dear Jo,\nMeet me at the station")
  typist.erase(7)
  typist.write("park")
  if is_macos {
    typist.press("MetaLeft")
    typist.press("KeyB")
    typist.log(:shortcut("⌘B"))
    typist.release("MetaLeft")
    typist.write(" at")
  } else {
    typist.chord("ControlLeft", "KeyB", "Ctrl+B")
    typist.set_flag("ControlLeft", true)
    for name in ["Space", "KeyA"] { typist.tap(name, []) }
    typist.press("ControlLeft")
    typist.release("ControlLeft")
    typist.write("t")
  }

  typist.write(" noon.\nLove, Sam")
}

fn quicker_with_x11_names(event: Event) -> Event {
  change: Change = match event.change {
    :down(stroke) => :down(with_x11_name(stroke))
    :up(stroke) => :up(with_x11_name(stroke))
    other => other
  }

  Event { ..event, time: event.time * 3 / 4, change }
}

fn with_x11_name(stroke: Stroke) -> Stroke {
  name: Text = match stroke.key.name {
    "Enter" => "Return"
    "Backspace" => "BackSpace"
    "ShiftLeft" => "Shift_L"
    "ControlLeft" => "Control_L"
    other => short_name(other).lower_ascii()
  }

  Stroke { ..stroke, key: Key(name) }
}

const pangrams: List<Text> = [
  "The quick brown fox jumps over the lazy dog.\n",
  "Pack my box with five dozen liquor jugs.\n",
  "Sphinx of black quartz, judge my vow.\n",
]

fn for_an_hour(edit typist: Typist) {
  for round in 1..=495 {
    typist.write(pangrams[typist.pick(pangrams.size)])
    if round % 20 == 0 { search(edit typist, "ControlLeft", "Ctrl+F", "fox ") }
    match round {
      97 | 388 => stick_alt(edit typist)
      181 => save_in_mid_accent(edit typist, "ControlLeft", "Ctrl+S")
      296 => latch_ctrl(edit typist)
      else => {}
    }
  }
}

// The app never hears Alt come up, so a plain C opens a menu.
fn stick_alt(edit typist: Typist) {
  typist.switch_away("AltLeft", "Editor")
  typist.tap("KeyC", [:shortcut("Alt+C")])
  typist.pause(600)
  typist.tap("Escape", [])
  typist.pause(200)
}

fn save_in_mid_accent(edit typist: Typist, modifier: Str, shortcut: Str) {
  typist.write("caf")
  typist.begin_accent("´")
  typist.chord(modifier, "KeyS", shortcut)
  typist.pause(250)
  typist.end_accent("KeyE", "é")
}

// Ctrl's flag stays set after its release, until the key is tapped again.
fn latch_ctrl(edit typist: Typist) {
  typist.chord("ControlLeft", "KeyS", "Ctrl+S")
  typist.set_flag("ControlLeft", true)
  typist.pause(700)
  for name in ["KeyP", "KeyA", "KeyC"] { typist.tap(name, []) }
  typist.press("ControlLeft")
  typist.release("ControlLeft")
}

fn search(edit typist: Typist, modifier: Str, shortcut: Str, word: Str) {
  typist.press(modifier)
  typist.tap("KeyF", [:shortcut(shortcut)])
  typist.move_focus("Editor", "Find")
  typist.release(modifier)
  typist.write(word)
  typist.tap("Escape", [])
  typist.move_focus("Find", "Editor")
}
