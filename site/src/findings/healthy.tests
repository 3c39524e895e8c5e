// Looks for false findings, and for miscounted presses, in the logs of a desktop that has no fault.
import ../log/event { Event }
import ../log/keys { Key }
import ../log/plain { write_log }
import ../log/reading { read_log }
import ../replay/helpers { counts_in, events_in, replay }
import ./checks { findings_in }
import ./desktop { Act, Desktop, System, Wait, alt_graph, busy_runs }

fn expect_healthy(system: System, acts: [Act]) {
  var desktop = Desktop(system)
  desktop.act_out(acts)
  desktop.finish()
  expect desktop.besides_overdue(findings_in(desktop.events)) == []

  // Without marks, what was done to a key in another app can only be guessed.
  if system.repeats == :marked or not acts.has(:go(:elsewhere)) {
    expect counts_in(replay(desktop.events)) == (desktop.presses, desktop.repeats)
  }
}

test "a healthy run has no findings but overdue keys, and its presses are counted exactly" (
  system: System,
  acts: List<Act>,
) {
  expect_healthy(system, acts)
}

test "so has a busy one, on each kind of system" (seed: Int) {
  set_time_limit(2m)
  for (system, acts) in busy_runs(seed) { expect_healthy(system, acts) }
}

test "however late the app stamps its own events, the same presses and repeats are read" (
  seed: Int,
  lag: Wait,
) {
  set_time_limit(2m)
  for (system, acts) in busy_runs(seed) {
    var desktop = Desktop(system)
    desktop.act_out(acts)
    late = desktop.events.map(event => {
      is_prompt = event.stroke() is not none or event.line == 1
      if is_prompt { event } else { Event { ..event, time: event.time + lag.length } }
    })

    expect counts_in(replay(read_log(write_log(late)).events)) == counts_in(replay(desktop.events))
  }
}

// Alt+Tab comes back with one Alt key, which is let go before the other is touched.
test "a run is healthy whichever Alt key the focus comes back with" (seed: Int) {
  set_time_limit(2m)
  alt = Key(each("AltLeft", "AltRight"))
  for (system, acts) in busy_runs(seed) {
    third = acts.size / 3
    var desktop = Desktop(system)
    desktop.act_out(acts[..third])
    desktop.go(:elsewhere)
    for key in copy desktop.held { desktop.release(key) }
    desktop.press(alt)
    desktop.press(Key("KeyB"))
    desktop.go_with_keys(:main)
    desktop.act_out(
      acts[third..2 * third].filter(
        act => act is not :go(_) | :press_or_release(:left_alt | :right_alt)
      )
    )
    desktop.release(alt)
    desktop.act_out(acts[2 * third..])
    desktop.finish()
    expect desktop.besides_overdue(findings_in(desktop.events)) == []
  }
}

// Such a keyboard's system gives flags, and doesn't repeat in pairs.
test "a run is healthy whatever is done while AltGr is held" (seed: Int, before_typing: Wait) {
  set_time_limit(2m)
  for (system, acts) in busy_runs(seed) {
    if system.flags == :absent or system.repeats is :x11 | :qt { continue }
    third = acts.size / 3
    var desktop = Desktop(system)
    desktop.act_out(acts[..third])
    for key in desktop.held.filter(key => key.modifier == :ctrl) { desktop.release(key) }
    if desktop.place == :elsewhere { desktop.go(:main) }
    desktop.press(alt_graph)
    desktop.wait(before_typing.length)
    desktop.act_out(acts[third..2 * third].filter(act => act != :press_or_release(:ctrl)))
    desktop.release(alt_graph)
    desktop.act_out(acts[2 * third..])
    desktop.finish()
    expect desktop.besides_overdue(findings_in(desktop.events)) == []
  }
}

test "AltGr isn't excused if it went down in another app, where the log couldn't see it" {
  back = "0 down ControlLeft mods=ctrl; 1 blur; 2 focus; 3 down Q mods=none"
  events = events_in("{back}; 4 up ControlLeft mods=none; 4 up AltGraph mods=none")
  expect findings_in(events).map(found => found.title()) == ["Release without a press"]
}

test "the healthy run that's left out looks just like a stuck flag" {
  // AltLeft was pressed in another window too, and is still held.
  events = events_in("0 blur; 10 focus; 20 up AltRight mods=alt; 30 down A mods=alt")
  expect findings_in(events).map(found => found.title()) == ["Stuck modifier"]
}
