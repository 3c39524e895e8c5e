// What's proved of shortcuts: first which are reported, and then which never are.
part of checks

// Whatever came before a keystroke, a shortcut is listed if it uses a modifier that the keystroke's
// flags say is off. That holds with any events in between that don't bear on the modifier.
pub proof fn stuck_modifiers_are_listed(
  events: [Event],
  keystroke: Int,
  at: Int,
  name: Text,
  modifier: Modifier,
) {
  require 0 <= keystroke < at < events.size and is_typed_without(events[keystroke], modifier)
  require every between in keystroke + 1..at { leaves_off(events[between], modifier) }
  require events[at].change == :shortcut(name) and modifiers_in(name).has(modifier)
  claim if findings_in(events) returns findings {
    any finding in findings {
      is_at(finding, events[at])
        and finding.fault is :of_key(key, fault)
        and key.modifier == modifier
        and fault == :shortcut_after_release(name)
    }
  }

  if findings_in(events) returns _ {
    stays_off(events, keystroke, at, modifier)
    what_is_off_is_blamed(replayed(events, at), events[at], name, modifier)
  }
}

// So is a shortcut that takes either Ctrl or Meta, if its keystroke says that both were off.
pub proof fn stuck_ctrl_or_meta_is_listed(events: [Event], keystroke: Int, at: Int, name: Text) {
  require 0 <= keystroke < at < events.size
  require is_typed_without(events[keystroke], :ctrl) and is_typed_without(events[keystroke], :meta)
  require every between in keystroke + 1..at {
    leaves_off(events[between], :ctrl) and leaves_off(events[between], :meta)
  }

  require events[at].change == :shortcut(name) and needs_ctrl_or_meta(name)
  claim if findings_in(events) returns findings {
    any finding in findings {
      is_at(finding, events[at]) and finding.fault == :shortcut_without_ctrl_or_meta(name)
    }
  }

  if findings_in(events) returns _ {
    stays_off(events, keystroke, at, :ctrl)
    stays_off(events, keystroke, at, :meta)  // The check needs both to be off.
    ctrl_or_meta_is_blamed(replayed(events, at), events[at], name)
  }
}

// A shortcut is listed if a composition has begun, and has neither ended nor had the focus go to
// another window.
pub proof fn shortcuts_in_compositions_are_listed(
  events: [Event],
  begun: Int,
  at: Int,
  name: Text,
) {
  require 0 <= begun < at < events.size and events[at].change == :shortcut(name)
  require events[begun].change is :compose_start | :compose_update(_)
  require every between in begun + 1..at {
    events[between].change is not :compose_end(_) | :focus(_)
  }

  claim if findings_in(events) returns findings {
    any finding in findings {
      is_at(finding, events[at])
        and finding.fault is :of_composition(_, fault)
        and fault == :shortcut(name)
    }
  }

  if findings_in(events) returns _ {
    stays_composing(events, begun, at)
    what_cuts_in_is_blamed(replayed(events, at), events[at], name)
  }
}

// Nobody is sent after a bug that the page itself contradicts. A shortcut is never blamed on a
// modifier while one of its keys is shown as down, or on a composition while none is shown, or
// the focus has come back to an unknown one.
pub proof fn sound_shortcuts_are_not_listed(events: [Event], finding: Finding) {
  require findings_in(events).has(finding)
  require finding.fault is :of_key(_, :shortcut_after_release(_) | :shortcut_while_unknown(_))
    | :shortcut_without_ctrl_or_meta(_)
    | :of_composition(_, :shortcut(_))
  claim any at in 0..events.size {
    is_at(finding, events[at]) and agrees(finding.fault, replayed(events, at), events[at])
  }

  prove every at in 0..events.size {
    if is_found_at(finding, replayed(events, at), events[at]) {
      is_at(finding, events[at]) and agrees(finding.fault, replayed(events, at), events[at])
    }
  } by {
    what_is_off_is_up(events, at)
    blame_agrees(replayed(events, at), events[at])
  }
}

// Nor is it blamed on a modifier that had a key down at its keystroke, however late it's logged.
pub proof fn held_modifiers_are_not_blamed(
  events: [Event],
  keystroke: Int,
  at: Int,
  modifier: Modifier,
) {
  require replays(events) and 0 <= keystroke < at < events.size and is_keystroke(events[keystroke])
  require is_down(replayed(events, keystroke + 1), modifier)
  require every between in keystroke + 1..at { not is_keystroke(events[between]) }
  claim every cause in check(replayed(events, at), events[at]) { spares(cause.fault, modifier) }

  stays_held(events, keystroke, at, modifier)
  what_was_held_is_spared(replayed(events, at), events[at], modifier)
}

spec fn spares(fault: Fault, modifier: Modifier) -> Bool {
  match fault {
    :of_key(key, :shortcut_after_release(_) | :shortcut_while_unknown(_)) =>
      key.modifier != modifier
    :shortcut_without_ctrl_or_meta(_) => modifier is not :ctrl | :meta
    else => true
  }
}

spec fn is_keystroke(event: Event) -> Bool {
  event.change is :down(stroke) and stroke.key.modifier is none
}

spec fn is_typed_without(event: Event, modifier: Modifier) -> Bool {
  event.change is :down(stroke)
    and stroke.key.modifier is none
    and stroke.flags is some(flags)
    and not flags.has(modifier)
}

// Whether an event isn't a keystroke or a change of focus, and has neither the modifier's key nor
// its flag.
spec fn leaves_off(event: Event, modifier: Modifier) -> Bool {
  stroke = event.stroke() else return event.change is not :focus(_) | :blur(_)
  (event.change is :up(_) or stroke.key.modifier is not none)
    and stroke.key.modifier != modifier
    and not (stroke.flags is some(flags) and flags.has(modifier))
}

spec fn agrees(fault: Fault, state: State, event: Event) -> Bool {
  match fault {
    :of_key(key, :shortcut_after_release(name) | :shortcut_while_unknown(name)) => event.change
        == :shortcut(name)
      and key.modifier is some(modifier)
      and modifiers_in(name).has(modifier)
      and not is_down(state, modifier)
    :shortcut_without_ctrl_or_meta(name) => event.change == :shortcut(name)
      and needs_ctrl_or_meta(name)
      and not is_down(state, :ctrl)
      and not is_down(state, :meta)
    :of_composition(_, :shortcut(name)) =>
      event.change == :shortcut(name) and may_be_cut_into(state)
    else => true
  }
}

spec fn may_be_cut_into(state: State) -> Bool {
  state.composition() is some(composition) and composition.standing != :focus_back
}

spec fn is_down(state: State, modifier: Modifier) -> Bool {
  any _, hold in state.keyboard.holds { hold.modifier == modifier and hold.status == :down }
}
