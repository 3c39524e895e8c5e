// The last key-down of an ordinary key, which is what a shortcut's modifiers are judged by. Nothing
// else depends on it.
import ../log/event { Change, Event, Stroke, Time }
import ../log/keys { Modifier }
import ./focus { Focus }
import ./keyboard { Keyboard }

pub data Keystroke {
  time: Time = 0,
  held: List<Modifier> = [],  // The modifiers that had a key down.
  // The modifiers that its flags say were on, until the focus moves.
  carries: List<Modifier> = [],
  // Those that they say were off, until the focus moves or an event suggests that one has come on.
  lacks: List<Modifier> = [],
  is_repeat_without_flags: Bool = false,
  // Whether an ordinary key has been down since a window last lost the focus.
  is_here: Bool = false,
  // When the focus last left or came back. A key that was up before then may have been pressed
  // since.
  focus_moved: Time = 0,
}

// `keyboard` has already taken this key-down, so its flags have settled the modifier keys.
pub fn Keystroke.follow_down(
  edit self,
  stroke: Stroke,
  time: Time,
  is_repeat: Bool,
  keyboard: Keyboard,
) {
  if stroke.key.modifier is none {
    self = Keystroke {
      time,
      held: keyboard.held_modifiers(),
      carries: stroke.flags else [],
      lacks: if stroke.flags is none { [] } else { Modifier.all },
      is_repeat_without_flags: is_repeat and stroke.flags is none,
      is_here: true,
      focus_moved: @focus_moved,
    }
  }

  @allow_modifiers_of(stroke)
}

pub fn Keystroke.follow_up(edit self, stroke: Stroke) {
  // A release that's marked as a repeat shows that its key is still down.
  if stroke.mark == :repeat and stroke.key.modifier is none { @is_here = true }
  @allow_modifiers_of(stroke)
}

// A modifier may be on once an event has named its key or carried its flag.
fn Keystroke.allow_modifiers_of(edit self, stroke: Stroke) {
  if stroke.flags is some(flags) { @lacks.retain(modifier => not flags.has(modifier)) }
  @lacks.retain(modifier => stroke.key.modifier != modifier)
}

pub fn Keystroke.follow_focus(edit self, event: Event, before: Focus) {
  if before.is_lost_at(event.change) { @is_here = false }
  if moves_focus(event.change, before) {
    self = Keystroke { ..self, carries: [], lacks: [], focus_moved: event.time }
  }
}

// Modifiers may change unseen until the focus is back. So unlike a loss, a move includes the focus
// coming back, and leaves out a second blur.
fn moves_focus(change: Change, before: Focus) -> Bool {
  if before.is_away { change is :focus(_) } else { before.is_lost_at(change) }
}
