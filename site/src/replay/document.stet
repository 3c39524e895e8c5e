// What has been typed in one window, and what's being composed there.
import unicode
import ../log/event { Count, Event, Time }

// Once the focus has left a composition, an input method may resume it or may have dropped it. So
// it's unknown until its window's next composition event.
pub type Standing = open | focus_away | focus_back

pub data Composition { draft: Text = "", since: Time, standing: Standing = :open }

pub fn Composition.is_unknown(self) -> Bool { @standing != :open }

// The caret is always at the end.
pub data Document { text: Text = "", composition: Composition? = none }

pub fn Document.apply(edit self, event: Event) {
  match event.change {
    :text(text) => @text.add(text)
    :delete(count) => @delete(count)
    :compose_start => @composition = Composition { since: event.time }
    :compose_update(draft) => @composition = Composition {
      draft,
      since: @composition?.since else event.time,
    }
    :compose_end(text) => {
      @text.add(text)
      @composition = none
    }
    else => {}
  }
}

// Deletes whole characters as a person sees them, with their accents.
fn Document.delete(edit self, count: Count) {
  for _ in 0..count {
    if @text.is_empty() { return }
    @text.truncate(unicode.grapheme_start(@text, @text.size - 1))
  }
}
