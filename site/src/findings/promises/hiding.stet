// What hiding changes, and what it's proved not to give away.
part of hiding

spec fn hides_event(shown: Event, logged: Event, has_keys_apart: Bool) -> Bool {
  (shown.time, shown.line) == (logged.time, logged.line) and match logged.change {
    :down(was) => shown.change is :down(stroke) and hides_stroke(stroke, was, has_keys_apart)
    :up(was) => shown.change is :up(stroke) and hides_stroke(stroke, was, has_keys_apart)
    :text(was) => shown.change is :text(text) and hides_text(text, was)
    :compose_update(was) => shown.change is :compose_update(text) and hides_text(text, was)
    :compose_end(was) => shown.change is :compose_end(text) and hides_text(text, was)
    else => shown.change == logged.change
  }
}

spec fn hides_stroke(shown: Stroke, logged: Stroke, has_keys_apart: Bool) -> Bool {
  if not is_one_character(logged.key.name) { return shown == logged }
  shown.mark == logged.mark
    and shown.flags == logged.flags
    and (shown.key.name == "KeyX" or (has_keys_apart and stand_ins.has(shown.key.name)))
}

spec fn hides_text(shown: Str, logged: Str) -> Bool {
  shown == "x".repeat(unicode.grapheme_count(logged))
}

spec fn hides_finding(shown: Finding, logged: Finding) -> Bool {
  shown == Finding { ..logged, fault: shown.fault } and match logged.fault {
    :of_key(was, how) if is_one_character(was.name) =>
      shown.fault is :of_key(key, same) and key.name == "KeyX" and same == how
    :of_composition(was, how) =>
      shown.fault is :of_composition(draft, same) and hides_text(draft, was) and same == how
    else => shown.fault == logged.fault
  }
}

// Put another key and another text in place of all that were typed. Unless keys have to be told
// apart, nobody can tell that from what's hidden.
pub proof fn typing_leaves_no_trace(one: Reproduction, other: Reproduction) {
  require one.events.size == other.events.size and one.events.size <= short_enough
  require every at in 0..one.events.size { differ_only_in_typing(one.events[at], other.events[at]) }
  claim if hide_typing(one) returns shown and hide_typing(other) returns also {
    shown.has_keys_apart or also.has_keys_apart or shown.events == also.events
  }
}

spec fn differ_only_in_typing(one: Event, other: Event) -> Bool {
  other == Event { ..one, change: other.change } and match (one.change, other.change) {
    (:down(a), :down(b)) | (:up(a), :up(b)) => a == b
      or (b == Stroke { ..a, key: b.key }
        and is_one_character(a.key.name)
        and is_one_character(b.key.name))
    (:text(a), :text(b))
      | (:compose_update(a), :compose_update(b))
      | (:compose_end(a), :compose_end(b)) => unicode.grapheme_count(a) == unicode.grapheme_count(b)
    else => one.change == other.change
  }
}
