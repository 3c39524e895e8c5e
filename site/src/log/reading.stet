// Reads a whole log, in either format.
import json
import ./browser_keys { KeyNamer }
import ./dom
import ./event { Event, Unreadable, is_by_time }
import ./order { count_past_midnight, in_order }
import ./plain

pub data Problem { line: Int, reason: Text }

pub data Reading {
  events: List<Event> = [],
  problems: List<Problem> = [],
  retimed: Int = 0,  // How many events were moved, since their stamps were out of order.
}

// What someone should know before they trust a picture of these events.
pub fn Reading.caveats(self) -> List<Text> {
  var caveats = List<Text>()
  if not @problems.is_empty() {
    caveats.push(
      "{@problems.size.with_noun("unreadable line was", "unreadable lines were")} left out."
    )
  }

  if @retimed > 0 {
    caveats.push("{@retimed.with_noun("event was", "events were")} moved to keep the log's order.")
  }

  caveats
}

// The events keep the log's order, and their times are counted from the first one's.
pub fn read_log(text: Str) -> Reading {
  claim is_by_time(result.events)

  source = text.strip_prefix("\u{feff}") else text
  var reading = if source.trim().starts_with("[") { read_array(source) } else { read_lines(source) }
  reading.count_from_start()
  reading
}

fn Reading.count_from_start(edit self) {
  claim is_by_time(@events)

  ordered = in_order(@events)
  for index, event in @events {
    if ordered[index].time != event.time { @retimed += 1 }
  }

  start = ordered.first()?.time else 0
  @events = ordered.map(event => Event { ..event, time: event.time - start })
}

fn read_lines(source: Str) -> Reading {
  lines = source.lines()
  var reading = Reading {}, namer = KeyNamer()
  for index, line in lines { reading.add(index + 1, () => read_line(line, edit namer)) }
  count_past_midnight(edit reading.events, event => plain.has_time_of_day(lines[event.line - 1]))
  reading
}

fn read_line(line: Str, edit namer: KeyNamer) -> Event? {
  if not line.trim().starts_with("\{") { return plain.read_line(line) }
  document = json.parse(line) catch _ { fail Unreadable { reason: "It isn't valid JSON." } }
  dom.read_object(document.root(), edit namer)
}

// An array's items are numbered as if each were on a line of its own.
fn read_array(source: Str) -> Reading {
  broken = Reading {
    problems: [Problem { line: 1, reason: "It begins with [, but isn't a valid JSON array." }],
  }

  document = json.parse(source) catch _ { return broken }
  var reading = Reading {}, namer = KeyNamer(), number = 0
  for object in document.root().as_list() else return broken {
    number += 1
    reading.add(number, () => dom.read_object(object, edit namer))
  }

  reading
}

fn Reading.add(edit self, line: Int, read_event: fn() -> Event? fails Unreadable) {
  found = read_event() catch problem {
    @problems.push(Problem { line, reason: problem.reason })
    return
  }

  if found is some(event) { @events.push(Event { ..event, line }) }
}
