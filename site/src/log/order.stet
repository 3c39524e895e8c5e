// Gives a log's events times that never step back.
//
// An app may log an edit, a shortcut or a composition event *inside a pair*, which is between a
// key's `up` and its next `down` where those have one stamp. Its own stamp mustn't move any other
// event, or it would part the halves of X11's repeat.
import ./event { Event, Time, is_by_time }

part promises/order, proofs/order

const hour = 60 * 60 * 1000
const day = 24 * hour

// A time of day starts again at each midnight. A small step back is only a late stamp, or the end
// of summer time.
pub fn count_past_midnight(edit events: List<Event>, has_time_of_day: fn(Event) -> Bool) {
  // An event inside a pair has no say in whether this is a log of times of day, or in which day it
  // is. If it's stamped hours late, it would put the pair's `down` a day after its `up`.
  inside = inside_pairs(events)
  for at, event in events {
    if not inside[at] and not has_time_of_day(event) { return }
  }

  var latest = 0
  for at, edit event in events {
    days = max(latest - 2 * hour - event.time, 0).ceil_div(day)
    if Time.of(event.time + days * day) is some(time) { event.time = time }
    if not inside[at] { latest = max(latest, event.time) }
  }
}

// A key is stamped by the hardware and its text by the app, so real logs step back, and a long way
// if the app is busy. The order of delivery is what the app saw, so that's kept. So are the keys'
// times, since they're what tells a repeat from a press. The first event is an *anchor*, and so is
// each key event that's stamped later than the last anchor.
pub fn in_order(events: [Event]) -> List<Event> {
  claim is_by_time(result) and result.size == events.size
  claim every at in 0..events.size {
    result[at] == Event { ..events[at], time: result[at].time }
      and (not is_anchor(events, at) or result[at].time == events[at].time)
  }

  // A log that's in order already is left as it is.
  claim if is_by_time(events) {
    every at in 0..events.size { result[at] == events[at] }
  }

  // The halves of X11's repeat stay together.
  claim every down in 0..events.size {
    every up in 0..down {
      if is_one_instant(events, up, down) { result[up].time == result[down].time }
    }
  }

  inside = inside_pairs(events)
  var ordered = List<Event>(), anchor = 0, last_outside = 0
  for at, event in events {
    invariant ordered.size == at and anchor <= last_outside < max(at, 1)
    invariant every index in last_outside + 1..at { inside[index] }
    invariant keeps_anchors(events, ordered, anchor)
    invariant keeps_pairs(events, ordered, anchor, last_outside)

    // An anchor keeps its stamp for good, so what came before it moves back.
    if event.stroke() is not none and event.time > events[anchor].time {
      move_back(edit ordered, anchor, event.time)
      anchor = at
    }

    // What's inside a pair moves back too, so that it doesn't push this event later.
    if not inside[at] {
      move_back(
        edit ordered,
        last_outside + 1,
        max(event.time, ordered.get(last_outside)?.time else 0),
      )
      last_outside = at
    }

    // An event that's still too early takes the time of the one before it.
    ordered.push(Event { ..event, time: max(event.time, ordered.last()?.time else 0) })
  }

  ordered
}

fn move_back(edit events: List<Event>, from: Size, latest: Time) {
  claim events.size == old events.size
  claim every at in 0..events.size {
    spec was = (old events)[at]
    events[at] == if at < from { was } else { Event { ..was, time: min(was.time, latest) } }
  }

  for at in from..events.size { events[at].time = min(events[at].time, latest) }
}

// Which events are inside a pair.
fn inside_pairs(events: [Event]) -> List<Bool> {
  claim result.size == events.size
  claim every at in 0..events.size { not result[at] or is_from_app(events[at]) }
  claim every down in 0..events.size {
    every up in 0..down {
      if are_halves(events, up, down) {
        every at in up + 1..down { result[at] == is_from_app(events[at]) }
      }
    }
  }

  ends = pair_ends(events)
  var inside = List<Bool>(), end: Size = 0
  for at, event in events {
    invariant every up in 0..at { ends[up] <= end }
    invariant marks_insides(events, ends, inside)

    end = max(end, ends[at])
    inside.push(at < end and is_from_app(event))
  }

  inside
}

fn is_from_app(event: Event) -> Bool {
  event.change is not :down(_) | :up(_) | :focus(_) | :blur(_)
}

// For each event that's a pair's `up`, the index of its `down`. Any other event has 0.
fn pair_ends(events: [Event]) -> List<Size> {
  claim result.size == events.size
  claim every down in 0..events.size {
    every up in 0..down {
      if are_halves(events, up, down) { result[up] == down }
    }
  }

  var ends = List.filled(events.size, Size(0)), released = Map<Text, Size>()
  for at, event in events {
    invariant are_last_events(events, at, released)
    invariant has_every_pair(events, at, released, ends)

    match event.change {
      :up(stroke) => released[stroke.key.name] = at
      :down(stroke) => if released.swap_remove(stroke.key.name) is some(up) {
        if events[up].time == event.time { ends[up] = at }
      }
      else => {}
    }
  }

  ends
}
