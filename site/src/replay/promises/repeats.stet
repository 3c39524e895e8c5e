// Repeats never count as presses, and real presses aren't lost to that rule. It's proved first over
// whole logs, where all that's supposed is in the log's own terms, and none of it comes from the
// code that counts presses. Then come the cases that hold from any state.
part of promises

// From a key-down at `first` to just before `end`, a key that only repeats adds no presses. That's
// however long it's held, whichever ways its repeats come, and whatever else happens meanwhile.
pub proof fn held_keys_add_no_presses(events: [Event], key: Key, first: Int, end: Int) {
  require replays(events) and is_by_time(events) and 0 <= first < end <= events.size
  require is_down_of(events[first], key) and only_repeats(events, key, first, end)
  claim every at in first + 1..end {
    if names(events[at], key) { presses_at(events, at) == 0 }
  }

  prove every at in first + 1..end {
    if names(events[at], key) { presses_at(events, at) == 0 }
  } by {
    only_repeats_so_far(events, key, first, at + 1)
  }
}

// A key's first event counts once if it's a key-down, unless it's marked as a repeat.
pub proof fn first_presses_count(events: [Event], key: Key, at: Int) {
  require replays(events) and 0 <= at < events.size and is_absent(events, key, 0, at)
  require is_down_of(events[at], key) and not is_marked(events[at])
  claim presses_at(events, at) == 1

  stays_unseen(events, key, at)
}

// So does a key-down after a release, unless the two could be X11's pair, as a modifier's can't.
pub proof fn later_presses_count(events: [Event], key: Key, released: Int, at: Int) {
  require replays(events) and 0 <= released < at < events.size
  require is_up_of(events[released], key) and not is_marked(events[released])
  require is_absent(events, key, released + 1, at)
  require is_down_of(events[at], key) and not is_marked(events[at])
  require key.modifier is not none or events[released].time != events[at].time
  claim presses_at(events, at) == 1

  stays_released(events, key, released, at)
}

// Only a key-down can count as a press, and never one that's marked as a repeat.
pub proof fn marked_repeats_are_not_presses(state: State, event: Event) {
  spec may_count = event.change is :down(stroke) and stroke.mark != :repeat
  claim if not may_count {
    after(state, event).keyboard.presses == state.keyboard.presses
  }
}

// The release and press that X11 sends for each repeat add no press.
pub proof fn paired_repeats_are_not_presses(state: State, stroke: Stroke, time: Time) {
  require stroke.key.modifier is none and stroke.mark != :repeat
  require state.keyboard.holds.get(stroke.key.name) is some(hold) and time - hold.since >= 150

  spec released = after(state, Event { time, change: :up(stroke) })
  claim after(released, Event { time, change: :down(stroke) }).keyboard.presses
    == state.keyboard.presses
}

// That holds with no press in the log too, whatever the focus does between the pair's halves.
pub proof fn pairs_need_no_press(state: State, stroke: Stroke, time: Time, between: Change) {
  require stroke.key.modifier is none and state.keyboard.status(stroke.key.name) == :up
  require between is not :down(_) | :up(_)

  spec released = after(state, Event { time, change: :up(stroke) })
  spec moved = after(released, Event { time, change: between })
  claim after(moved, Event { time, change: :down(stroke) }).keyboard.presses
    == state.keyboard.presses
}

// Once a pair has been a repeat, so is the next, however soon it comes.
pub proof fn pairs_go_on_repeating(state: State, stroke: Stroke, first: Time, next: Time) {
  require stroke.key.modifier is none and first <= next

  spec once = after_pair(state, stroke, first)
  claim if once.keyboard.presses == state.keyboard.presses {
    after_pair(once, stroke, next).keyboard.presses == state.keyboard.presses
  }
}

// But a script's double letter is two presses.
pub proof fn double_letters_count(state: State, stroke: Stroke, first: Time, next: Time) {
  require stroke.mark != :repeat and next - first < 150

  spec once = after(state, Event { time: first, change: :down(stroke) })
  claim if once.keyboard.presses > state.keyboard.presses {
    after_pair(once, stroke, next).keyboard.presses == state.keyboard.presses + 2
  }
}

// A real press isn't lost to those rules. A key that was up a moment ago counts once, and so does
// a modifier that was let go at this very instant.
pub proof fn real_presses_count(state: State, stroke: Stroke, time: Time) {
  require stroke.mark != :repeat and state.keyboard.status(stroke.key.name) == :up
  require stroke.key.modifier is not none or state.keyboard.latest(stroke.key.name)?.heard != time
  claim after(state, Event { time, change: :down(stroke) }).keyboard.presses
    == state.keyboard.presses + 1
}

fn after_pair(state: State, stroke: Stroke, time: Time) -> State {
  after(after(state, Event { time, change: :up(stroke) }), Event { time, change: :down(stroke) })
}

spec fn presses_at(events: [Event], at: Int) -> Int {
  replayed(events, at + 1).keyboard.presses - replayed(events, at).keyboard.presses
}

spec fn only_repeats(events: [Event], key: Key, first: Int, end: Int) -> Bool {
  every at in first + 1..end {
    if names(events[at], key) {
      is_up_of(events[at], key) or (is_down_of(events[at], key) and repeats(events, key, first, at))
    }
  }
}

// The three ways in which a log shows that the key-down at `at` is a repeat.
spec fn repeats(events: [Event], key: Key, first: Int, at: Int) -> Bool {
  is_marked(events[at]) or any previous in first..at {
    is_unmarked_repeat(events, key, previous, at)
      or is_paired_repeat(events, key, first, previous, at)
  }
}

spec fn is_unmarked_repeat(events: [Event], key: Key, previous: Int, at: Int) -> Bool {
  is_down_of(events[previous], key)
    and events[at].stroke()?.mark == :unmarked
    and events[at].time - events[previous].time <= 2000
    and every between in previous + 1..at { lets_repeat(events[between], key) }
}

// A key stops repeating if an ordinary key is typed, and a modifier if flags show that it's off.
spec fn lets_repeat(event: Event, key: Key) -> Bool {
  stroke = event.stroke() else return true
  is_typed = event.change is :down(_) and stroke.key.modifier is none and not is_marked(event)
  is_cleared =
    key.modifier is some(modifier) and stroke.flags is some(flags) and not flags.has(modifier)
  not names(event, key) and not is_typed and not is_cleared
}

spec fn is_paired_repeat(events: [Event], key: Key, first: Int, previous: Int, at: Int) -> Bool {
  key.modifier is none
    and is_up_of(events[previous], key)
    and is_absent(events, key, previous + 1, at)
    and events[previous].time == events[at].time
    and events[at].time - events[first].time >= 150
}

spec fn names(event: Event, key: Key) -> Bool { event.stroke()?.key.name == key.name }

spec fn is_down_of(event: Event, key: Key) -> Bool {
  event.change is :down(stroke) and stroke.key == key
}

spec fn is_up_of(event: Event, key: Key) -> Bool {
  event.change is :up(stroke) and stroke.key == key
}

spec fn is_marked(event: Event) -> Bool { event.stroke()?.mark == :repeat }

spec fn is_absent(events: [Event], key: Key, from: Int, end: Int) -> Bool {
  every at in from..end { not names(events[at], key) }
}
