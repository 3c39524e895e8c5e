// All that's known after some events, and how the next event changes it.
import unicode
import ../log/event { Change, Count, Event, Time }
import ./keyboard { Keyboard }

pub data Composition { draft: Text = "", since: Time }

// What has been typed in one window. The caret is always at the end.
pub data Document { text: Text = "", composition: Composition? = none }

// Until a log says otherwise, a window with no name has the focus.
pub data State {
  keyboard: Keyboard = Keyboard {},
  window: Text = "",  // The window that has the focus, or else the last one that had it.
  has_focus: Bool = true,
  focus_left: Time = 0,  // When a window last lost the focus.
  documents: Map<Text, Document> = Map(),
}

pub fn State.composition(self) -> Composition? { (try @documents.get(@window)).composition }

// Some toolkits focus the new window before they blur the old, and that late blur changes nothing.
pub fn State.loses_focus_at(self, change: Change) -> Bool {
  match change {
    :focus(window) => window != @window
    :blur(window) => window == @window or window.is_empty() or @window.is_empty()
    else => false
  }
}

pub fn after(take state: State, event: Event) -> State {
  if state.loses_focus_at(event.change) {
    state.keyboard.lose_focus()
    state.has_focus = false
    state.focus_left = event.time
  }

  match event.change {
    :down(stroke) => state.keyboard.press(stroke, event.time)
    :up(stroke) => state.keyboard.release(stroke, event.time)
    :focus(window) => {
      state.window = window
      state.has_focus = true
    }
    :blur(_) | :shortcut(_) => {}
    else => state.documents.get_or_insert(state.window, Document {}).apply(event)
  }

  state
}

fn Document.apply(edit self, event: Event) {
  match event.change {
    :text(text) => @text.add(text)
    :delete(count) => @delete(count)
    :compose_start => @composition = Composition { since: event.time }
    :compose_update(draft) => @composition = Composition {
      draft,
      since: @composition?.since else event.time,
    }
    :compose_end(text) => {
      @text.add(text)
      @composition = none
    }
    else => {}
  }
}

// Deletes whole characters as a person sees them, with their accents.
fn Document.delete(edit self, count: Count) {
  for _ in 0..count {
    if @text.is_empty() { return }
    @text.truncate(unicode.grapheme_start(@text, @text.size - 1))
  }
}
