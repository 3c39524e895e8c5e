// Looks for false findings, and for miscounted presses, in the logs of a desktop that has no fault.
import ../replay/helpers { events_in }
import ../replay/player { Player }
import ./checks { findings_in }
import ./desktop { Act, Desktop, System, busy_runs }

fn expect_healthy(system: System, acts: [Act]) {
  var desktop = Desktop(system)
  desktop.act_out(acts)
  desktop.finish()
  expect findings_in(desktop.events) == []

  // Without marks, what was done to a key in another app can only be guessed.
  if system.repeats == :marked or not acts.has(:go(:elsewhere)) {
    var player = Player(Frozen.of(desktop.events))
    player.jump_to(desktop.events.size)
    keyboard = player.state.keyboard
    expect (keyboard.presses, keyboard.repeats) == (desktop.presses, desktop.repeats)
  }
}

test "a healthy run has no findings, and its presses are counted exactly" (
  system: System,
  acts: List<Act>,
) {
  expect_healthy(system, acts)
}

test "so has a busy one, on each kind of system" (seed: Int) {
  set_time_limit(2m)
  for (system, acts) in busy_runs(seed) { expect_healthy(system, acts) }
}

test "the healthy run that's left out looks just like a stuck flag" {
  // AltLeft was pressed in another window too, and is still held.
  events = events_in("0 blur; 10 focus; 20 up AltRight mods=alt; 30 down A mods=alt")
  expect findings_in(events).map(found => found.title()) == ["Stuck modifier"]
}
