// The lemmas behind promises/shortcuts.stet.
part of checks

proof fn is_left_off(state: State, event: Event, modifier: Modifier) {
  require is_typed_without(event, modifier)
    or (state.keystroke.lacks.has(modifier) and leaves_off(event, modifier))
  claim after(state, event).keystroke.lacks.has(modifier)
}

proof fn stays_off(events: [Event], keystroke: Int, count: Int, modifier: Modifier) {
  require replays(events)
    and 0 <= keystroke < count <= events.size
    and is_typed_without(events[keystroke], modifier)
  require every between in keystroke + 1..count { leaves_off(events[between], modifier) }
  decreases count
  claim replayed(events, count).keystroke.lacks.has(modifier)

  if count > keystroke + 1 { stays_off(events, keystroke, count - 1, modifier) }
  is_left_off(replayed(events, count - 1), events[count - 1], modifier)
}

proof fn what_is_off_is_blamed(state: State, event: Event, name: Text, modifier: Modifier) {
  require state.keystroke.lacks.has(modifier)
  require event.change == :shortcut(name) and modifiers_in(name).has(modifier)
  claim any cause in check(state, event) {
    cause.fault is :of_key(key, fault)
      and key.modifier == modifier
      and fault == :shortcut_after_release(name)
  }
}

proof fn ctrl_or_meta_is_blamed(state: State, event: Event, name: Text) {
  require state.keystroke.lacks.has(:ctrl) and state.keystroke.lacks.has(:meta)
  require event.change == :shortcut(name) and needs_ctrl_or_meta(name)
  claim any cause in check(state, event) { cause.fault == :shortcut_without_ctrl_or_meta(name) }
}

proof fn stays_composing(events: [Event], begun: Int, count: Int) {
  require replays(events) and 0 <= begun < count <= events.size
  require events[begun].change is :compose_start | :compose_update(_)
  require every between in begun + 1..count {
    events[between].change is not :compose_end(_) | :focus(_)
  }

  decreases count
  claim may_be_cut_into(replayed(events, count))

  if count > begun + 1 { stays_composing(events, begun, count - 1) }
}

proof fn what_cuts_in_is_blamed(state: State, event: Event, name: Text) {
  require may_be_cut_into(state) and event.change == :shortcut(name)
  claim any cause in check(state, event) {
    cause.fault is :of_composition(_, fault) and fault == :shortcut(name)
  }
}

spec fn is_up_if_off(state: State) -> Bool {
  every _, hold in state.keyboard.holds {
    if hold.modifier is some(modifier) and state.keystroke.lacks.has(modifier) {
      hold.status == :up
    }
  }
}

proof fn stays_up_if_off(state: State, event: Event) {
  require is_up_if_off(state)
  claim is_up_if_off(after(state, event))
}

proof fn what_is_off_is_up(events: [Event], count: Int) {
  require replays(events) and 0 <= count <= events.size
  decreases count
  claim is_up_if_off(replayed(events, count))

  if count > 0 {
    what_is_off_is_up(events, count - 1)
    stays_up_if_off(replayed(events, count - 1), events[count - 1])
  }
}

proof fn blame_agrees(state: State, event: Event) {
  require is_up_if_off(state)
  claim every cause in check(state, event) { agrees(cause.fault, state, event) }
}

spec fn was_held(state: State, modifier: Modifier) -> Bool {
  state.keystroke.held.has(modifier) and not state.keystroke.lacks.has(modifier)
}

proof fn is_left_held(state: State, event: Event, modifier: Modifier) {
  require if is_keystroke(event) {
    is_down(after(state, event), modifier) and is_up_if_off(after(state, event))
  } else {
    was_held(state, modifier)
  }

  claim was_held(after(state, event), modifier)
}

proof fn stays_held(events: [Event], keystroke: Int, count: Int, modifier: Modifier) {
  require replays(events) and 0 <= keystroke < count <= events.size
  require is_keystroke(events[keystroke]) and is_down(replayed(events, keystroke + 1), modifier)
  require every between in keystroke + 1..count { not is_keystroke(events[between]) }
  decreases count
  claim was_held(replayed(events, count), modifier)

  if count > keystroke + 1 {
    stays_held(events, keystroke, count - 1, modifier)
  } else {
    what_is_off_is_up(events, count)
  }

  is_left_held(replayed(events, count - 1), events[count - 1], modifier)
}

proof fn what_was_held_is_spared(state: State, event: Event, modifier: Modifier) {
  require was_held(state, modifier)
  claim every cause in check(state, event) { spares(cause.fault, modifier) }
}
