// Which window has the focus.
import ../log/event { Change, Event, Time }

// Until a log says otherwise, a window with no name has it.
pub data Focus {
  window: Text = "",      // The window that has the focus, or else the last one that had it.
  is_away: Bool = false,  // Whether no window has it.
  last_lost: Time = 0,    // "Keys without focus" counts from here.
}

// A loss is what makes held keys and a composition unknown, and what exposes a quiet key. A second
// blur is a loss too. But some toolkits focus the new window before they blur the old, and that
// late blur changes nothing.
pub fn Focus.is_lost_at(self, change: Change) -> Bool {
  match change {
    :focus(window) => window != @window
    :blur(window) => window == @window or window.is_empty() or @window.is_empty()
    else => false
  }
}

pub fn Focus.follow(edit self, event: Event) {
  if @is_lost_at(event.change) {
    @is_away = true
    @last_lost = event.time
  }

  if event.change is :focus(window) {
    @window = window
    @is_away = false
  }
}
