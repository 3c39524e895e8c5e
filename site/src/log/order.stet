// Gives a log's events times that never step back.
import ./event { Event, Time, is_by_time }

const hour = 60 * 60 * 1000
const day = 24 * hour

// A time of day starts again at each midnight. A small step back is only a late stamp, or the end
// of summer time.
pub fn count_past_midnight(edit events: List<Event>, has_time_of_day: fn(Event) -> Bool) {
  gives_way = inside_pairs(events)
  for at, event in events {
    if not gives_way[at] and not has_time_of_day(event) { return }
  }

  var latest = 0
  for at, edit event in events {
    days = max(latest - 2 * hour - event.time, 0).ceil_div(day)
    if Time.of(event.time + days * day) is some(time) { event.time = time }
    if not gives_way[at] { latest = max(latest, event.time) }
  }
}

// A key is stamped by the hardware and its text by the app, so real logs step back, and a long way
// if the app is busy. The order of delivery is what the app saw, so that's kept. So are the keys'
// times, since they're what tells a repeat from a press.
pub fn in_order(events: [Event]) -> List<Event> {
  claim is_by_time(result) and result.size == events.size
  claim every at in 0..events.size {
    result[at] == Event { ..events[at], time: result[at].time }
      and (not is_trusted(events, at) or result[at].time == events[at].time)
  }

  // A log that's in order already is left as it is.
  claim if is_by_time(events) {
    every at in 0..events.size { result[at] == events[at] }
  }

  // The halves of X11's repeat stay together.
  claim every down in 0..events.size {
    every up in 0..down {
      if is_one_instant(events, up, down) { result[up].time == result[down].time }
    }
  }

  gives_way = inside_pairs(events)
  var ordered = List<Event>(), trusted = 0, firm = 0
  for at, event in events {
    // `trusted` is the latest event that keeps its stamp for good, so only those after it can move.
    invariant trusted == 0 or events[trusted].stroke() is not none
    invariant at == 0 or ordered[trusted].time == events[trusted].time
    invariant every index in 0..at {
      ordered[index] == Event { ..events[index], time: ordered[index].time }
        and (not is_trusted(events, index)
          or (index <= trusted and ordered[index].time == events[index].time))
        and (not is_by_time(events) or ordered[index] == events[index])
    }

    // `firm` is the latest event that doesn't give way, so only it can push this one later.
    invariant ordered.size == at and trusted <= firm < max(at, 1)
    invariant every index in firm + 1..at { gives_way[index] }
    invariant every index in 0..at {
      events[index].stroke() is none or events[index].time <= events[trusted].time
    }

    invariant every down in 0..events.size {
      every up in 0..min(down, at) {
        if is_one_instant(events, up, down) {
          not (up < trusted <= down) and up <= firm and ordered[up].time >= events[up].time
        }
      }
    }

    invariant every down in 0..events.size {
      every up in 0..min(down, at) {
        if is_one_instant(events, up, down) { ordered[up].time == ordered[min(down, firm)].time }
      }
    }

    if event.stroke() is not none and event.time > events[trusted].time {
      move_back(edit ordered, trusted, event.time)
      trusted = at
    }

    if not gives_way[at] {
      move_back(edit ordered, firm + 1, max(event.time, ordered.get(firm)?.time else 0))
      firm = at
    }

    ordered.push(Event { ..event, time: max(event.time, ordered.last()?.time else 0) })
  }

  ordered
}

// Which events are edits, shortcuts or compositions between a key's `up` and its next `down`, where
// those have one stamp. Their own stamps mustn't move any other event, or they'd part X11's
// repeats.
fn inside_pairs(events: [Event]) -> List<Bool> {
  claim result.size == events.size
  claim every at in 0..events.size { not result[at] or is_from_app(events[at]) }
  claim every down in 0..events.size {
    every up in 0..down {
      if are_halves(events, up, down) {
        every at in up + 1..down { result[at] == is_from_app(events[at]) }
      }
    }
  }

  var released = Map<Text, Size>(), partners = List.filled(events.size, Size(0))
  for at, event in events {
    invariant every name, up in released {
      up < at
        and names(events[up], name)
        and every later in up + 1..at { not names(events[later], name) }
    }

    invariant every down in 0..events.size {
      every up in 0..min(down, at) {
        if are_halves(events, up, down) and events[up].stroke() is some(stroke) {
          if down < at { partners[up] == down } else { released.get(stroke.key.name) == up }
        }
      }
    }

    match event.change {
      :up(stroke) => released[stroke.key.name] = at
      :down(stroke) => if released.swap_remove(stroke.key.name) is some(up) {
        if events[up].time == event.time { partners[up] = at }
      }
      else => {}
    }
  }

  var inside = List<Bool>(), end: Size = 0
  for at, event in events {
    invariant every up in 0..at { partners[up] <= end }
    invariant every index in 0..at {
      every up in 0..index {
        index >= partners[up] or inside[index] == is_from_app(events[index])
      }
    }

    end = max(end, partners[at])
    inside.push(at < end and is_from_app(event))
  }

  inside
}

fn is_from_app(event: Event) -> Bool {
  event.change is not :down(_) | :up(_) | :focus(_) | :blur(_)
}

fn move_back(edit events: List<Event>, from: Size, latest: Time) {
  claim events.size == old events.size
  claim every at in 0..events.size {
    spec was = (old events)[at]
    events[at] == if at < from { was } else { Event { ..was, time: min(was.time, latest) } }
  }

  for at in from..events.size { events[at].time = min(events[at].time, latest) }
}

// Whether an event is the first, or is a key's that's stamped later than the first and than every
// key's before it. Toolkits give the key events that they make up an old stamp, or none.
spec fn is_trusted(events: [Event], at: Int) -> Bool {
  (at == 0 or events[at].stroke() is not none) and every earlier in 0..at {
    if earlier == 0 or events[earlier].stroke() is not none {
      events[earlier].time < events[at].time
    }
  }
}

// Whether these are a key's `up` and its next `down`, with one stamp, and no key event or change of
// focus between them is stamped later.
spec fn is_one_instant(events: [Event], up: Int, down: Int) -> Bool {
  are_halves(events, up, down) and every between in up + 1..down {
    events[between].time <= events[up].time
      or events[between].change is not :down(_) | :up(_) | :focus(_) | :blur(_)
  }
}

spec fn are_halves(events: [Event], up: Int, down: Int) -> Bool {
  0 <= up < down < events.size
    and events[up].change is :up(released)
    and events[down].change is :down(pressed)
    and released.key.name == pressed.key.name
    and events[up].time == events[down].time
    and every between in up + 1..down { not names(events[between], pressed.key.name) }
}

spec fn names(event: Event, key: Text) -> Bool { event.stroke()?.key.name == key }
