import ../log/event { Change, Event, Mark, Stroke }
import ../log/keys { Key, Modifier }
import ../log/reading { read_log }

// Reads a log whose lines are separated by semicolons.
pub fn events_in(log: Str) -> List<Event> {
  reading = read_log(log.replace(";", "\n"))
  expect reading.problems.is_empty()
  reading.events
}
