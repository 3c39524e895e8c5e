// A log as rows to read and search.
import fields
import ./log/event { Event }
import ./log/times { clock }
import ./recording { Recording }
import ./replay/state { State, after }
import ./wording { meaning_of }

pub data EventRow {
  position: Int,
  line: Int,
  time: Text,
  meaning: Text,
  flags: Text,
  is_faulty: Bool,
}

pub EventRow is fields.Fields

pub fn rows_of(recording: Recording) -> List<EventRow> {
  faulty_lines = Set.of(recording.findings.map(finding => finding.line))
  var rows = List<EventRow>(), state = State {}
  for index, event in recording.events {
    rows.push(EventRow {
      position: index + 1,
      line: event.line,
      time: clock(event.time),
      meaning: meaning_of(event, state),
      flags: flags_of(event),
      is_faulty: faulty_lines.has(event.line),
    })

    state = after(state, event)
  }

  rows
}

fn flags_of(event: Event) -> Text {
  stroke = event.stroke() else return ""
  (stroke.flags else []).map(flag => Text(flag.label)).join("+")
}
