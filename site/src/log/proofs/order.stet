// What the loops in order.stet keep true.
part of order

// Only times have changed so far, and no anchor's has. `anchor` is the latest of those, so only the
// events after it can still move.
spec fn keeps_anchors(events: [Event], ordered: [Event], anchor: Int) -> Bool {
  (anchor == 0 or events[anchor].stroke() is not none)
    and (ordered.size == 0 or ordered[anchor].time == events[anchor].time)
    and every at in 0..ordered.size {
      ordered[at] == Event { ..events[at], time: ordered[at].time }
        and (not is_anchor(events, at) or (at <= anchor and ordered[at].time == events[at].time))
        and (not is_by_time(events) or ordered[at] == events[at])
        and (events[at].stroke() is none or events[at].time <= events[anchor].time)
    }
}

// No anchor parts a pair. A pair's `up` has the time of its `down`, or until that comes, of the
// last event that's outside any pair.
spec fn keeps_pairs(events: [Event], ordered: [Event], anchor: Int, last_outside: Int) -> Bool {
  every down in 0..events.size {
    every up in 0..min(down, ordered.size) {
      if is_one_instant(events, up, down) {
        not (up < anchor <= down)
          and up <= last_outside
          and ordered[up].time >= events[up].time
          and ordered[up].time == ordered[min(down, last_outside)].time
      }
    }
  }
}

// So far, each event between an `up` and its end is marked just if it's from the app.
spec fn marks_insides(events: [Event], ends: [Size], inside: [Bool]) -> Bool {
  every at in 0..inside.size {
    every up in 0..at { at >= ends[up] or inside[at] == is_from_app(events[at]) }
  }
}

// Each of these releases is its key's last event among the first `count`.
spec fn are_last_events(events: [Event], count: Int, released: Map<Text, Size>) -> Bool {
  every name, up in released {
    up < count
      and names(events[up], name)
      and every later in up + 1..count { not names(events[later], name) }
  }
}

// Each pair that has begun among the first `count` events has its end, or is waiting for it.
spec fn has_every_pair(
  events: [Event],
  count: Int,
  released: Map<Text, Size>,
  ends: [Size],
) -> Bool {
  every down in 0..events.size {
    every up in 0..min(down, count) {
      if are_halves(events, up, down) and events[up].stroke() is some(stroke) {
        if down < count { ends[up] == down } else { released.get(stroke.key.name) == up }
      }
    }
  }
}
