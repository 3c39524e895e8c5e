// The rule about repeats, proved over the whole run of a held key. What's supposed of the run is
// all in the log's own terms, and none of it comes from the code that counts presses.
import ../log/event { Event, Stroke, is_by_time }
import ../log/keys { Key }
import ./keyboard { Keyboard }
import ./player { replayed, replays }
import ./state { State, after }

part proofs/runs

// From a key-down at `first` to just before `end`, a key that only repeats adds no presses. That's
// however long it's held, whichever ways its repeats come, and whatever else happens meanwhile.
pub proof fn held_keys_add_no_presses(events: [Event], key: Key, first: Int, end: Int) {
  require replays(events) and is_by_time(events) and 0 <= first < end <= events.size
  require is_down_of(events[first], key) and only_repeats(events, key, first, end)
  claim every at in first + 1..end {
    if names(events[at], key) { presses_at(events, at) == 0 }
  }

  prove every at in first + 1..end {
    if names(events[at], key) { presses_at(events, at) == 0 }
  } by {
    only_repeats_so_far(events, key, first, at + 1)
  }
}

// A key's first event counts once if it's a key-down, unless it's marked as a repeat.
pub proof fn first_presses_count(events: [Event], key: Key, at: Int) {
  require replays(events) and 0 <= at < events.size and is_absent(events, key, 0, at)
  require is_down_of(events[at], key) and not is_marked(events[at])
  claim presses_at(events, at) == 1

  stays_unseen(events, key, at)
}

// So does a key-down after a release, unless the two could be X11's pair, as a modifier's can't.
pub proof fn later_presses_count(events: [Event], key: Key, released: Int, at: Int) {
  require replays(events) and 0 <= released < at < events.size
  require is_up_of(events[released], key) and not is_marked(events[released])
  require is_absent(events, key, released + 1, at)
  require is_down_of(events[at], key) and not is_marked(events[at])
  require key.modifier is not none or events[released].time != events[at].time
  claim presses_at(events, at) == 1

  stays_released(events, key, released, at)
}

spec fn presses_at(events: [Event], at: Int) -> Int {
  replayed(events, at + 1).keyboard.presses - replayed(events, at).keyboard.presses
}

spec fn only_repeats(events: [Event], key: Key, first: Int, end: Int) -> Bool {
  every at in first + 1..end {
    if names(events[at], key) {
      is_up_of(events[at], key) or (is_down_of(events[at], key) and repeats(events, key, first, at))
    }
  }
}

// The three ways in which a log shows that the key-down at `at` is a repeat.
spec fn repeats(events: [Event], key: Key, first: Int, at: Int) -> Bool {
  is_marked(events[at]) or any previous in first..at {
    is_unmarked_repeat(events, key, previous, at)
      or is_paired_repeat(events, key, first, previous, at)
  }
}

spec fn is_unmarked_repeat(events: [Event], key: Key, previous: Int, at: Int) -> Bool {
  is_down_of(events[previous], key)
    and events[at].stroke()?.mark == :unmarked
    and events[at].time - events[previous].time <= 2000
    and every between in previous + 1..at { lets_repeat(events[between], key) }
}

// A key stops repeating if an ordinary key is typed, and a modifier if flags show that it's off.
spec fn lets_repeat(event: Event, key: Key) -> Bool {
  stroke = event.stroke() else return true
  is_typed = event.change is :down(_) and stroke.key.modifier is none and not is_marked(event)
  is_cleared =
    key.modifier is some(modifier) and stroke.flags is some(flags) and not flags.has(modifier)
  not names(event, key) and not is_typed and not is_cleared
}

spec fn is_paired_repeat(events: [Event], key: Key, first: Int, previous: Int, at: Int) -> Bool {
  key.modifier is none
    and is_up_of(events[previous], key)
    and is_absent(events, key, previous + 1, at)
    and events[previous].time == events[at].time
    and events[at].time - events[first].time >= 150
}

spec fn names(event: Event, key: Key) -> Bool { event.stroke()?.key.name == key.name }

spec fn is_down_of(event: Event, key: Key) -> Bool {
  event.change is :down(stroke) and stroke.key == key
}

spec fn is_up_of(event: Event, key: Key) -> Bool {
  event.change is :up(stroke) and stroke.key == key
}

spec fn is_marked(event: Event) -> Bool { event.stroke()?.mark == :repeat }

spec fn is_absent(events: [Event], key: Key, from: Int, end: Int) -> Bool {
  every at in from..end { not names(events[at], key) }
}
