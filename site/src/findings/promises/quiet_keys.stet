// What's proved of keys that have gone quiet.
part of checks

// No change of focus takes a key that has been quiet for too long off the roll without a finding.
pub proof fn quiet_keys_are_listed(events: [Event], at: Int, name: Text) {
  require 0 <= at < events.size and replays(events) and events[at].stroke() is none
  require is_overdue(replayed(events, at), name, events[at].time)
  require replayed(events, at + 1).keyboard.status(name) != :down
  claim replayed(events, at + 1).keyboard.status(name) == :unknown
  claim if findings_in(events) returns findings {
    any finding in findings { is_at(finding, events[at]) and blames(finding.fault, name) }
  }

  if findings_in(events) returns _ {
    what_is_overdue_is_blamed(replayed(events, at), events[at], name)
  }
}

// Nor does it blame any other key. So a key that it has made unknown isn't blamed by the next.
pub proof fn only_quiet_keys_are_blamed(state: State, event: Event, name: Text) {
  require event.change is :focus(_) | :blur(_)
  claim every cause in check(state, event) {
    if blames(cause.fault, name) {
      is_overdue(state, name, event.time) and after(state, event).keyboard.status(name) == :unknown
    }
  }
}

spec fn is_overdue(state: State, name: Text, time: Int) -> Bool {
  state.keyboard.holds.get(name) is some(hold)
    and hold.status == :down
    and time - hold.heard > if hold.modifier is none { 2000 } else { 10_000 }
}

spec fn blames(fault: Fault, name: Text) -> Bool { fault is :of_key(key, _) and key.name == name }
