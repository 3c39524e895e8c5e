// Plants one fault in a healthy run, and expects just that to be found, with its place and its
// cause.
import ../log/event { Change, Event }
import ../log/keys { Key, Modifier }
import ../replay/helpers { FewKeys }
import ./checks { findings_in }
import ./desktop { Act, Desktop, Place, System, busy_runs }
import ./excerpt { excerpt_of }
import ./finding { CompositionFault, Fault, Finding, KeyFault }

type Plant =
  | lost_release
  | lost_last_release
  | lost_release_before_switch
  | doubled_release
  | stray_repeat
  | latched_flag
  | app_misses_release
  | app_misses_release_elsewhere
  | shortcut_in_composition
  | restarted_composition
  | abandoned_composition
  | dropped_composition
  | lost_composition_start
  | lost_focus

// `key` is the one that goes wrong, and `meanwhile` comes between the fault's cause and its effect.
data Scene { plant: Plant, key: Key, meanwhile: List<Act> }

const typed = Key("KeyC")

fn Desktop.tap(edit self, key: Key) {
  @press(key)
  @release(key)
}

// The app forgets its modifiers, as it does after any change of focus.
fn Desktop.refocus(edit self) {
  @heard.clear()
  @log(:focus(@place.name))
}

// The finding that the last event should expose.
fn Desktop.exposes(self, fault: Fault, since: Int) -> Finding {
  finding_at(@events[@events.size - 1], @place.name, fault, since)
}

fn finding_at(event: Event, window: Str, fault: Fault, since: Int) -> Finding {
  Finding { fault, window, since, time: event.time, line: event.line }
}

// A flag that's wrong shows in the first key event after `line`.
fn Desktop.first_stroke_exposes(self, line: Int, fault: Fault, since: Int) -> Finding {
  event =
    @events[line..].first_where(event => event.stroke() is not none) else panic("a key was tapped")
  finding_at(event, @place.name, fault, since)
}

fn Desktop.lose_release(edit self, scene: Scene) -> Finding {
  key = scene.key
  @press(key)
  (since, line) = (@now, @events.size)
  @let_go(key)
  @act_out(scene.meanwhile)
  @tap(typed)
  if key.modifier is not none and @system.flags != :absent {
    return @first_stroke_exposes(line, :of_key(key, :flag_cleared), since)
  }

  if scene.plant == :lost_last_release {
    @finish()
    return @exposes(:of_key(key, :never_released), since)
  }

  if scene.plant == :lost_release_before_switch {
    @wait(if key.modifier is none { 2001 } else { 10_001 })
    @commit()
    @log(:blur(@place.name))
    finding = @exposes(:of_key(key, :quiet_when_focus_left), since)
    @refocus()
    return finding
  }

  @press(key)
  @exposes(:of_key(key, :pressed_twice), since)
}

fn Desktop.revive_key(edit self, scene: Scene) -> Finding {
  key = scene.key
  @press(key)
  since = @now
  @release(key)
  @act_out(scene.meanwhile)
  @wait(1)
  if scene.plant == :doubled_release {
    @log(:up(@stroke(key)))
    return @exposes(:of_key(key, :released_twice), since)
  }

  @log(:down(@stroke(key, mark: :repeat)))
  finding = @exposes(:of_key(key, :repeated_after_release), since)

  // This comes at once, since another key's flags in between would expose a second fault.
  @log(:up(@stroke(key)))
  finding
}

fn Desktop.latch_flag(edit self, scene: Scene, modifier: Modifier) -> Finding {
  @press(scene.key)
  since = @now
  @release(scene.key)
  line = @events.size
  @latched = [modifier]
  @act_out(scene.meanwhile)
  @tap(typed)
  @latched = []
  @first_stroke_exposes(line, :of_key(scene.key, :flag_stuck), since)
}

fn Desktop.miss_release(edit self, scene: Scene, modifier: Modifier) -> Finding {
  @press(scene.key)
  (since, place) = (@now, @place)
  is_away = scene.plant == :app_misses_release_elsewhere
  if is_away { @go(:elsewhere) }
  @release(scene.key)
  @go(place)
  @act_out(scene.meanwhile)
  @commit()
  @press(typed)
  name = "{modifier.label}+C"
  @log(:shortcut(name))
  is_unknown = is_away and @system.flags == :absent
  fault: KeyFault = if is_unknown {
    :shortcut_while_unknown(name)
  } else {
    :shortcut_after_release(name)
  }

  @exposes(:of_key(scene.key, fault), since)
}

fn Desktop.interrupt(edit self, scene: Scene, change: Change, fault: CompositionFault) -> Finding {
  @compose()
  since = @now
  @act_out(scene.meanwhile.filter(act => act != :commit))
  @log(change)
  finding = @exposes(:of_composition("´", fault), since)
  if change is :blur(_) { @refocus() }
  if scene.plant == :dropped_composition { @is_composing = false }
  finding
}

fn Desktop.lose_start(edit self) -> Finding {
  @is_composing = true
  @compose()
  @exposes(:of_composition("´", :never_started), @now)
}

fn Desktop.lose_focus_event(edit self, scene: Scene) -> Finding {
  @tap(typed)
  @log(:blur(@place.name))
  since = @now
  @wait(60)
  @press(scene.key)
  finding = @exposes(:keys_without_focus, since)
  @tap(typed)
  @refocus()
  finding
}

// Returns none if there can be no such fault with this key, or on this system.
fn Desktop.plant(edit self, scene: Scene) -> Finding? {
  match scene.plant {
    :lost_release | :lost_last_release | :lost_release_before_switch => @lose_release(scene)
    :doubled_release | :stray_repeat => @revive_key(scene)
    :latched_flag if @system.flags == :absent => none
    :latched_flag => @latch_flag(scene, try scene.key.modifier)
    :app_misses_release | :app_misses_release_elsewhere =>
      @miss_release(scene, try scene.key.modifier)
    :shortcut_in_composition => @interrupt(scene, :shortcut("F5"), :shortcut("F5"))
    :restarted_composition => @interrupt(scene, :compose_start, :restarted)
    :abandoned_composition | :dropped_composition =>
      @interrupt(scene, :blur(@place.name), :focus_left)
    :lost_composition_start => @lose_start()
    :lost_focus => @lose_focus_event(scene)
  }
}

// Whether one key is the other, or is the same modifier's other key.
fn is_akin(one: Key, other: Key) -> Bool {
  one == other or (one.modifier is not none and one.modifier == other.modifier)
}

fn Desktop.show_to_be_up(edit self, key: Key) {
  for kin in FewKeys.all.map(few => Key(few.code)).filter(other => is_akin(other, key)) {
    if @held.has(kin) { @release(kin) } else { @tap(kin) }
  }
}

// A third of the acts come before the fault, a third during it, and a third after.
fn expect_found(system: System, acts: [Act], plant: Plant, key: Key) {
  third = acts.size / 3
  var desktop = Desktop(system)
  desktop.act_out(acts[..third])
  if desktop.place == :elsewhere { desktop.go(:main) }
  desktop.commit()

  // The key starts out known to be up. Nothing else touches it, or the focus, until the fault
  // shows.
  desktop.show_to_be_up(key)
  meanwhile = acts[third..2 * third].filter(act => match act {
    :press_or_release(other) => not is_akin(Key(other.code), key)
    :go(_) => false
    else => true
  })

  expected = desktop.plant(Scene { plant, key, meanwhile }) else return
  if expected.fault is not :of_key(_, :never_released) {
    desktop.act_out(acts[2 * third..])
    desktop.finish()
  }

  findings = findings_in(desktop.events)
  expect desktop.besides_overdue(findings) == [expected]
  expect excerpt_of(desktop.events, expected, Set.of(findings)) is not none
}

test "a planted fault is the one finding" (
  system: System,
  acts: List<Act>,
  plant: Plant,
  key: FewKeys,
) {
  expect_found(system, acts, plant, Key(key.code))
}

test "a stray repeat is the one finding, though another key repeats a millisecond later" {
  held: List<Act> = [:press_or_release(:a), :go(:find), :go(:main), :go(:elsewhere), :wait(:long)]
  system = System { repeats: :qt, flags: :before, blurs_late: false }
  expect_found(system, held + List.filled(7, Act.compose), :stray_repeat, Key("ControlLeft"))
}

test "each fault is found in a busy run, on each kind of system" (seed: Int, key: FewKeys) {
  set_time_limit(2m)
  for (system, acts) in busy_runs(seed) {
    for plant in Plant.all { expect_found(system, acts, plant, Key(key.code)) }
  }
}

// What the focus does as a modifier is let go.
type Switch = stays | leaves_before | leaves_after | is_away_meanwhile

// Returns the time of the release.
fn Desktop.release_during(edit self, key: Key, switch: Switch) -> Int {
  other: Place = if @place == :main { :find } else { :main }
  if switch == :leaves_before { @go(other) }
  if switch == :is_away_meanwhile { @log(:blur(@place.name)) }
  @release(key)
  released = @now
  if switch == :leaves_after { @go(other) }
  if switch == :is_away_meanwhile {
    @wait(1)
    @refocus()
  }

  released
}

test "an app that fires at each repeat is blamed once its modifier has to be up" (
  seed: Int,
  held_for: u8,
  switch: Switch,
) {
  set_time_limit(2m)
  (key, modifier) = each((Key("ControlLeft"), Modifier.ctrl), (Key("AltRight"), Modifier.alt))
  name = "{modifier.label}+C"
  for (system, acts) in busy_runs(seed) {
    var desktop = Desktop(system), fired = List<Int>(), expected = List<Finding>()
    desktop.act_out(acts)
    if desktop.place == :elsewhere { desktop.go(:main) }
    desktop.commit()
    desktop.show_to_be_up(key)
    desktop.press(key)
    since = desktop.now
    desktop.press(typed)

    // The first repeat is at 500 ms.
    desktop.wait(350 + Int(held_for))
    released = desktop.release_during(key, switch)
    for _ in 0..4 {
      desktop.wait(desktop.next_repeat - desktop.now)
      is_sure = desktop.now - released > 100 and switch is :stays | :leaves_before
      desktop.wait(1)
      desktop.log(:shortcut(name))
      fired.push(desktop.events.size)
      if is_sure or system.flags != :absent {
        expected.push(desktop.exposes(:of_key(key, :shortcut_after_release(name)), since))
      }
    }

    desktop.finish()
    findings = findings_in(desktop.events)
    expect findings.filter(found => fired.has(found.line)) == expected
    expect expected.all(found => excerpt_of(desktop.events, found, Set.of(findings)) is not none)
  }
}
