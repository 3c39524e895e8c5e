// The lemma behind promises/quiet_keys.stet.
part of checks

proof fn what_is_overdue_is_blamed(state: State, event: Event, name: Text) {
  require event.stroke() is none and is_overdue(state, name, event.time)
  require after(state, event).keyboard.status(name) != :down
  claim any cause in check(state, event) {
    cause.fault is :of_key(key, :quiet_when_focus_left) and key.name == name
  }
}
