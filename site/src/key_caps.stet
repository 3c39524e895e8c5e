// Where the keys are on a small picture of a US keyboard.
import ./log/key_names { place_of, short_name }
import ./log/keys { Key }
import ./replay/keyboard { Keyboard, Status }

// `width` is in quarters of a letter key.
pub data Cap { key place: Text, label: Text, width: Int, is_modifier: Bool }

// Each key is written as its name, its label and its width, of which the last two can be left out.
pub const rows = [
  "Escape:esc 1 2 3 4 5 6 7 8 9 0 Minus:- Equal:= Backspace:⌫:8",
  "Tab:tab:6 Q W E R T Y U I O P BracketLeft:[ BracketRight:] Backslash:\\:6",
  "CapsLock:caps:7 A S D F G H J K L Semicolon:; Quote:' Enter:enter:9",
  "ShiftLeft:shift:9 Z X C V B N M Comma:, Period:. Slash:/ ShiftRight:shift:11",
  "ControlLeft:ctrl:6 MetaLeft:meta:6 AltLeft:alt:6 Space::24 AltRight:alt:6 MetaRight:meta:6 ControlRight:ctrl:6",
].map(row => row.words().list().map(word => cap_from(word)))

fn cap_from(word: Str) -> Cap {
  parts = word.split(':').list()
  key = Key(parts[0])
  Cap {
    place: place_of(key),
    label: parts.get(1) else parts[0],
    width: parts.get(2)?.to_int() else 4,
    is_modifier: key.modifier is not none,
  }
}

// The places whose keys are down or unknown.
pub fn lit_places(keyboard: Keyboard) -> Map<Text, Status> {
  var lit = Map<Text, Status>()
  for name, hold in keyboard.holds {
    if hold.status != :up {
      lit[place_of(Key { name, modifier: hold.modifier })] = hold.status
    }
  }

  lit
}

// The longest names wouldn't fit on the roll's piano keys.
pub fn lane_label(name: Str) -> Str {
  match name {
    "Backspace" => "Bksp"
    "CapsLock" => "Caps"
    "ArrowLeft" => "←"
    "ArrowRight" => "→"
    "ArrowUp" => "↑"
    "ArrowDown" => "↓"
    "BracketLeft" => "["
    "BracketRight" => "]"
    "Backslash" => "\\"
    "Backquote" => "`"
    "Semicolon" => ";"
    else => short_name(name)
  }
}

expect rows.all(row => row.sum(cap => cap.width) == 60)
expect lane_label("ArrowLeft") == "←" and lane_label("KeyA") == "A"
