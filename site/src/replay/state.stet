// All that's known after some events, and how the next event changes it.
import ../log/event { Event }
import ./document { Composition, Document, Standing }
import ./focus { Focus }
import ./keyboard { Keyboard }
import ./keystroke { Keystroke }

pub data State {
  keyboard: Keyboard = Keyboard {},
  keystroke: Keystroke = Keystroke {},
  focus: Focus = Focus {},
  documents: Map<Text, Document> = Map(),
}

pub fn State.composition(self) -> Composition? { (try @documents.get(@focus.window)).composition }

pub fn after(take state: State, event: Event) -> State {
  match event.change {
    :down(stroke) => {
      is_repeat = state.keyboard.press(stroke, event.time)
      state.keystroke.follow_down(stroke, event.time, is_repeat, state.keyboard)
    }
    :up(stroke) => {
      state.keyboard.release(stroke, event.time)
      state.keystroke.follow_up(stroke)
    }
    :focus(_) | :blur(_) => state.follow_focus(event)
    :shortcut(_) => {}
    else => state.documents.get_or_insert(state.focus.window, Document {}).apply(event)
  }

  state
}

fn State.follow_focus(edit self, event: Event) {
  // These go by the window that had the focus until now.
  @keystroke.follow_focus(event, @focus)
  if @focus.is_lost_at(event.change) {
    @keyboard.lose_focus()
    if not @focus.is_away { @move_composition(:open, :focus_away) }
  }

  @focus.follow(event)
  if event.change is :focus(_) { @move_composition(:focus_away, :focus_back) }
}

fn State.move_composition(edit self, from: Standing, to: Standing) {
  if edit @documents.get(@focus.window) is some(document)
      and edit document.composition is some(composition)
      and composition.standing == from {
    composition.standing = to
  }
}
