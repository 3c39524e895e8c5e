// All that's known after some events, and how the next event changes it.
import unicode
import ../log/event { Change, Count, Event, Time }
import ../log/keys { Modifier }
import ./keyboard { Keyboard }

// Once the focus has left a composition, an input method may resume it or may have dropped it. So
// it's unknown until its window's next composition event.
pub type Standing = open | focus_away | focus_back

pub data Composition { draft: Text = "", since: Time, standing: Standing = :open }

pub fn Composition.is_unknown(self) -> Bool { @standing != :open }

// What has been typed in one window. The caret is always at the end.
pub data Document { text: Text = "", composition: Composition? = none }

// The last key-down of an ordinary key. `lacks` has the modifiers that its flags say were off,
// until the focus moves or an event suggests that one may have come on. `carries` has those
// that they say were on, until the focus moves.
pub data Keystroke {
  time: Time = 0,
  lacks: List<Modifier> = [],
  carries: List<Modifier> = [],
  held: List<Modifier> = [],  // The modifiers that had a key down.
  is_repeat_without_flags: Bool = false,
  // Whether an ordinary key has been down since a window last lost the focus.
  is_here: Bool = false,
}

// Until a log says otherwise, a window with no name has the focus.
pub data State {
  keyboard: Keyboard = Keyboard {},
  keystroke: Keystroke = Keystroke {},
  window: Text = "",  // The window that has the focus, or else the last one that had it.
  has_focus: Bool = true,
  focus_left: Time = 0,   // When a window last lost the focus.
  focus_moved: Time = 0,  // When the focus last left, or came back.
  documents: Map<Text, Document> = Map(),
}

pub fn State.composition(self) -> Composition? { (try @documents.get(@window)).composition }

// Some toolkits focus the new window before they blur the old, and that late blur changes nothing.
pub fn State.loses_focus_at(self, change: Change) -> Bool {
  match change {
    :focus(window) => window != @window
    :blur(window) => window == @window or window.is_empty() or @window.is_empty()
    else => false
  }
}

// Unlike a loss, this includes the focus coming back, and leaves out a second blur.
fn State.moves_focus_at(self, change: Change) -> Bool {
  if @has_focus { @loses_focus_at(change) } else { change is :focus(_) }
}

pub fn after(take state: State, event: Event) -> State {
  if state.moves_focus_at(event.change) {
    state.keystroke = Keystroke { ..state.keystroke, lacks: [], carries: [] }
    state.focus_moved = event.time
  }

  state.keystroke.follow(event, state.keyboard)

  if state.loses_focus_at(event.change) {
    if state.has_focus { state.move_composition(:open, :focus_away) }
    state.keyboard.lose_focus()
    state.keystroke.is_here = false
    state.has_focus = false
    state.focus_left = event.time
  }

  match event.change {
    :down(stroke) => state.keyboard.press(stroke, event.time)
    :up(stroke) => state.keyboard.release(stroke, event.time)
    :focus(window) => {
      state.window = window
      state.has_focus = true
      state.move_composition(:focus_away, :focus_back)
    }
    :blur(_) | :shortcut(_) => {}
    else => state.documents.get_or_insert(state.window, Document {}).apply(event)
  }

  if event.change is :down(stroke) and stroke.key.modifier is none {
    state.keystroke.held = state.keyboard.held_modifiers()
  }

  state
}

fn State.move_composition(edit self, from: Standing, to: Standing) {
  if edit @documents.get(@window) is some(document)
      and edit document.composition is some(composition)
      and composition.standing == from {
    composition.standing = to
  }
}

fn Keystroke.follow(edit self, event: Event, keyboard: Keyboard) {
  stroke = event.stroke() else return
  is_held = event.change is :down(_) or stroke.mark == :repeat
  if is_held and stroke.key.modifier is none { @is_here = true }
  if event.change is :down(_) and stroke.key.modifier is none {
    @time = event.time
    @is_repeat_without_flags = stroke.flags is none and keyboard.is_repeat(stroke, event.time)
    @carries = stroke.flags else []
    @lacks = if stroke.flags is none { [] } else { Modifier.all }
  }

  if stroke.flags is some(flags) { @lacks.retain(modifier => not flags.has(modifier)) }
  @lacks.retain(modifier => stroke.key.modifier != modifier)
}

fn Document.apply(edit self, event: Event) {
  match event.change {
    :text(text) => @text.add(text)
    :delete(count) => @delete(count)
    :compose_start => @composition = Composition { since: event.time }
    :compose_update(draft) => @composition = Composition {
      draft,
      since: @composition?.since else event.time,
    }
    :compose_end(text) => {
      @text.add(text)
      @composition = none
    }
    else => {}
  }
}

// Deletes whole characters as a person sees them, with their accents.
fn Document.delete(edit self, count: Count) {
  for _ in 0..count {
    if @text.is_empty() { return }
    @text.truncate(unicode.grapheme_start(@text, @text.size - 1))
  }
}
