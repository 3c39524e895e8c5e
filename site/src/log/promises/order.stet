// The terms that order.stet's claims are in.
part of order

// Whether an event is the first, or is a key's that's stamped later than the first and than every
// key's before it. Toolkits give the key events that they make up an old stamp, or none.
spec fn is_anchor(events: [Event], at: Int) -> Bool {
  (at == 0 or events[at].stroke() is not none) and every earlier in 0..at {
    if earlier == 0 or events[earlier].stroke() is not none {
      events[earlier].time < events[at].time
    }
  }
}

// Whether these are a key's `up` and its next `down`, with one stamp, and no key event or change of
// focus between them is stamped later.
spec fn is_one_instant(events: [Event], up: Int, down: Int) -> Bool {
  are_halves(events, up, down) and every between in up + 1..down {
    events[between].time <= events[up].time
      or events[between].change is not :down(_) | :up(_) | :focus(_) | :blur(_)
  }
}

spec fn are_halves(events: [Event], up: Int, down: Int) -> Bool {
  0 <= up < down < events.size
    and events[up].change is :up(released)
    and events[down].change is :down(pressed)
    and released.key.name == pressed.key.name
    and events[up].time == events[down].time
    and every between in up + 1..down { not names(events[between], pressed.key.name) }
}

spec fn names(event: Event, key: Text) -> Bool { event.stroke()?.key.name == key }
