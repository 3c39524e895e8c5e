// The lemmas behind promises/repeats.stet. Each follows one fact about a key through the log.
part of promises

proof fn others_leave_alone(state: State, event: Event, key: Key) {
  require not names(event, key)

  spec was = state.keyboard.latest(key.name)
  spec now = after(state, event).keyboard.latest(key.name)
  claim (now is none) == (was is none)
  claim if was is some(before) and now is some(hold) {
    hold.modifier == before.modifier
      and hold.since == before.since
      and hold.origin == before.origin
      and ((hold.heard == before.heard and hold.evidence == before.evidence)
        or (before.modifier is not none and before.status != :up and hold.heard == event.time))
      and (before.status != :up or hold.status == :up)
  }

  claim state.keyboard.holds.has(key.name) or not after(state, event).keyboard.holds.has(key.name)
}

proof fn stays_unseen(events: [Event], key: Key, count: Int) {
  require replays(events) and 0 <= count <= events.size and is_absent(events, key, 0, count)
  decreases count
  claim replayed(events, count).keyboard.latest(key.name) is none

  if count > 0 {
    stays_unseen(events, key, count - 1)
    others_leave_alone(replayed(events, count - 1), events[count - 1], key)
  }
}

proof fn stays_released(events: [Event], key: Key, released: Int, count: Int) {
  require replays(events) and 0 <= released < count <= events.size
  require is_up_of(events[released], key) and not is_marked(events[released])
  require is_absent(events, key, released + 1, count)
  decreases count
  claim replayed(events, count).keyboard.latest(key.name) is some(hold)
    and hold.status == :up
    and hold.heard == events[released].time

  if count > released + 1 {
    stays_released(events, key, released, count - 1)
    others_leave_alone(replayed(events, count - 1), events[count - 1], key)
  }
}

spec fn is_repeating(keyboard: Keyboard, key: Key, since: Int) -> Bool {
  keyboard.holds.get(key.name) is some(hold)
    and hold.modifier == key.modifier
    and hold.status != :up
    and not hold.is_overtaken
    and hold.heard >= since
}

proof fn goes_on_repeating(state: State, event: Event, key: Key, since: Int) {
  require is_repeating(state.keyboard, key, since)
    and lets_repeat(event, key)
    and since <= event.time
  claim is_repeating(after(state, event).keyboard, key, since)
}

proof fn stays_repeating(events: [Event], key: Key, previous: Int, count: Int) {
  require replays(events) and is_by_time(events) and 0 <= previous < count <= events.size
  require is_down_of(events[previous], key)
  require every between in previous + 1..count { lets_repeat(events[between], key) }
  decreases count
  claim is_repeating(replayed(events, count).keyboard, key, events[previous].time)

  if count > previous + 1 {
    stays_repeating(events, key, previous, count - 1)
    goes_on_repeating(replayed(events, count - 1), events[count - 1], key, events[previous].time)
  }
}

// Whether any press that began the key's hold was by this time.
spec fn was_pressed_by(keyboard: Keyboard, key: Key, time: Int) -> Bool {
  if keyboard.holds.get(key.name) is some(hold) and hold.origin == :press { hold.since <= time }
}

proof fn only_presses_move_it(state: State, event: Event, key: Key, time: Int) {
  require was_pressed_by(state.keyboard, key, time)
  require event.time <= time
    or not names(event, key)
    or after(state, event).keyboard.presses == state.keyboard.presses
  claim was_pressed_by(after(state, event).keyboard, key, time)

  if not names(event, key) { others_leave_alone(state, event, key) }
}

proof fn presses_are_past(events: [Event], key: Key, first: Int, count: Int) {
  require replays(events)
    and is_by_time(events)
    and 0 <= first < events.size
    and 0 <= count <= first + 1
  decreases count
  claim was_pressed_by(replayed(events, count).keyboard, key, events[first].time)

  if count > 0 {
    presses_are_past(events, key, first, count - 1)
    only_presses_move_it(replayed(events, count - 1), events[count - 1], key, events[first].time)
  }
}

proof fn stays_paired(events: [Event], key: Key, previous: Int, count: Int) {
  require replays(events) and 0 <= previous < count <= events.size
  require key.modifier is none
    and is_up_of(events[previous], key)
    and is_absent(events, key, previous + 1, count)
  require was_pressed_by(replayed(events, previous).keyboard, key, events[previous].time - 150)
  decreases count
  claim replayed(events, count).keyboard.latest(key.name) is some(hold)
    and hold.modifier is none
    and hold.evidence == :release
    and hold.heard == events[previous].time

  if count > previous + 1 {
    stays_paired(events, key, previous, count - 1)
    others_leave_alone(replayed(events, count - 1), events[count - 1], key)
  }
}

proof fn only_repeats_so_far(events: [Event], key: Key, first: Int, end: Int) {
  require replays(events) and is_by_time(events) and 0 <= first < end <= events.size
  require is_down_of(events[first], key) and only_repeats(events, key, first, end)
  decreases end
  claim if end > first + 1 and names(events[end - 1], key) { presses_at(events, end - 1) == 0 }
  claim every count in first + 1..=end {
    was_pressed_by(replayed(events, count).keyboard, key, events[first].time)
  }

  spec at = end - 1
  if at == first {
    presses_are_past(events, key, first, end)
  } else {
    only_repeats_so_far(events, key, first, at)
    prove every previous in first..at {
      if is_down_of(events[at], key) and is_unmarked_repeat(events, key, previous, at) {
        presses_at(events, at) == 0
      }
    } by {
      stays_repeating(events, key, previous, at)
    }

    prove every previous in first..at {
      if is_down_of(events[at], key) and is_paired_repeat(events, key, first, previous, at) {
        presses_at(events, at) == 0
      }
    } by {
      stays_paired(events, key, previous, at)
    }

    prove if names(events[at], key) { presses_at(events, at) == 0 }
    only_presses_move_it(replayed(events, at), events[at], key, events[first].time)
  }
}
