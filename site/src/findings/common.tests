// What the tests of findings share.
import ../log/event { Event }
import ../replay/helpers { events_in }
import ./checks { findings_in }

// Each finding's line, title and sentence.
pub fn report(log: Str) -> List<Text> {
  findings_in(events_in(log)).map(found => "{found.line} {found.title()}: {found.explanation()}")
}

// The line that `report` has for a shortcut whose modifier was up.
pub fn stuck(line: Int, shortcut: Str, key: Str) -> Text {
  "{line} Stuck modifier: {shortcut} fired while {key} was up. The app seems to have missed its release."
}

// The window that has the focus after these events. Generated logs name all of their windows.
pub fn focused_after(events: [Event]) -> Text? {
  var focused: Text? = ""
  for event in events {
    if event.change is :focus(window) { focused = window }
    if event.change is :blur(window) and (focused == window or focused == "") { focused = none }
  }

  focused
}
