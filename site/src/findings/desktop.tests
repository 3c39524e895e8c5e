// A model of a keyboard, a system and a sound app, which logs what its windows hear. It knows
// what's really held, and shares no code with the replay or the checks.
import random
import ../log/event { Change, Event, Mark, Stroke }
import ../log/keys { Key, Modifier }
import ../replay/helpers { FewKeys }
import ./finding { Finding }

// How a system reports a held key. Only the first two repeat modifiers.
pub type Repeats = marked | unmarked | x11 | qt

// Whether key events carry flags, and if so, which value a modifier's own event gives its flag.
pub type Flags = absent | before | after

pub data System { repeats: Repeats, flags: Flags, blurs_late: Bool }

pub table Wait | length: Int {
  blink        | 1
  short        | 60
  long         | 700
  very_long    | 2600
}

pub const alt_graph = Key("AltGraph")

// `elsewhere` is another app, whose events the log doesn't get.
pub type Place = main | find | elsewhere

pub type Act = press_or_release(FewKeys) | wait(Wait) | go(Place) | compose | commit

// When the log last showed a key. Flags only hint at one, since they don't say which side is held.
pub data Sighting { key: Key, time: Int, is_hint: Bool }

pub data Desktop {
  system: System,
  events: List<Event> = [],
  now: Int = 0,
  place: Place = :main,
  held: List<Key> = [],
  heard: List<Key> = [],  // The held keys whose presses came to this window.
  repeating: Key? = none,
  next_repeat: Int = 0,
  is_composing: Bool = false,
  latched: List<Modifier> = [],  // Flags that a faulty system leaves on.
  presses: Int = 0,              // These two count only what the log gets.
  repeats: Int = 0,
  sightings: Map<Text, Sighting> = Map(),  // These are since the focus last left.
  // The keys that were held quietly for too long, each with the line at which the focus left.
  overdue: List<(Int, Sighting)> = [],
}

pub fn Desktop.new(system: System) -> Desktop {
  var desktop = Desktop { system }
  desktop.log(:focus("main"))
  desktop
}

pub fn Desktop.act_out(edit self, acts: [Act]) {
  for act in acts {
    match act {
      :press_or_release(key) => if @held.has(Key(key.code)) {
        @release(Key(key.code))
      } else {
        @strike(Key(key.code))
      }
      :wait(wait) => @wait(wait.length)
      :go(place) => @go(place)
      :compose => @compose()
      :commit => @commit()
    }
  }
}

// Lets go of everything, and logs a last event once any key that's left down would be overdue.
pub fn Desktop.finish(edit self) {
  for key in copy @held { @release(key) }
  @wait(2001)
  @log(:text("."))
}

pub fn Desktop.log(edit self, change: Change) {
  if @place == :elsewhere { return }
  if change is :blur(_) { @note_leaving() }
  if change is :down(stroke) | :up(stroke) {
    // This keyboard's AltGr sends a Ctrl key first, whose flag no other event carries.
    if stroke.key == alt_graph {
      ctrl = Stroke { ..stroke, key: Key("ControlLeft"), flags: modifiers_of(@held) + [:ctrl] }
      @log(if change is :down(_) { :down(ctrl) } else { :up(ctrl) })
    }

    @note_sighting(stroke)
  }

  @events.push(Event { time: @now, change, line: @events.size + 1 })
}

fn Desktop.note_sighting(edit self, stroke: Stroke) {
  @sightings[stroke.key.name] = Sighting { key: stroke.key, time: @now, is_hint: false }
  for key in @held {
    if key.modifier is not none and stroke.flags is not none and not @sightings.has(key.name) {
      @sightings[key.name] = Sighting { key, time: @now, is_hint: true }
    }
  }
}

fn Desktop.note_leaving(edit self) {
  for _, sighting in @sightings {
    limit = if sighting.key.modifier is none { 2000 } else { 10_000 }
    if @held.has(sighting.key) and @now - sighting.time > limit {
      @overdue.push((@events.size + 1, sighting))
    }
  }

  @sightings.clear()
}

// A key that's really held, but has long been quiet when the focus leaves, looks just like a lost
// release. This expects each of those to be found, and returns all the other findings.
pub fn Desktop.besides_overdue(self, findings: [Finding]) -> List<Finding> {
  var others: List<Finding> = findings
  for (line, sighting) in @overdue {
    found = others.find_where(
      it => it.line == line and it.fault == :of_key(sighting.key, :quiet_when_focus_left)
    )
    if found is some(index) { _ = others.remove(index) } else { expect sighting.is_hint }
  }

  others
}

fn modifiers_of(keys: [Key]) -> List<Modifier> {
  Modifier.all.filter(modifier => keys.any(key => key.modifier == modifier))
}

pub fn Desktop.stroke(self, key: Key, mark: Mark = :unmarked) -> Stroke {
  Stroke {
    key,
    mark,
    flags: if @system.flags == :absent { none } else { modifiers_of(@held) + @latched },
  }
}

pub fn Desktop.press(edit self, key: Key) {
  @wait(1)
  mark: Mark = if @system.repeats == :marked { :fresh } else { :unmarked }
  early = @stroke(key, mark: mark)
  @held.push(key)
  @heard.push(key)
  @log(:down(if @system.flags == :before { early } else { @stroke(key, mark: mark) }))
  if @place != :elsewhere { @presses += 1 }
  if key.modifier is none or @system.repeats is :marked | :unmarked {
    @repeating = key
    @next_repeat = @now + 500
  }
}

pub fn Desktop.release(edit self, key: Key) {
  @wait(1)
  early = @stroke(key)
  @let_go(key)
  @log(:up(if @system.flags == :before { early } else { @stroke(key) }))
}

// The key comes up, and nothing is logged.
pub fn Desktop.let_go(edit self, key: Key) {
  @held.retain(other => other != key)
  @heard.retain(other => other != key)
  if @repeating == key { @repeating = none }
}

// The app goes by the flags. If there are none, it trusts only the presses that its window heard.
fn Desktop.strike(edit self, key: Key) {
  @press(key)
  if key.modifier is not none or @is_composing { return }
  modifiers = modifiers_of(if @system.flags == :absent { @heard } else { @held })
  chord = modifiers.map(modifier => "{modifier.label}+").join("")
  @log(if modifiers.is_empty() { :text("a") } else { :shortcut(chord + key.name) })
}

pub fn Desktop.wait(edit self, length: Int) {
  end = @now + length
  while @repeating is some(key) and @next_repeat <= end {
    @now = @next_repeat
    @next_repeat += 70
    stroke = @stroke(key, mark: if @system.repeats is :marked | :qt { :repeat } else { :unmarked })
    if @system.repeats is :x11 | :qt { @log(:up(stroke)) }
    @log(:down(stroke))
    if @place != :elsewhere { @repeats += 1 }
  }

  @now = end
}

pub fn Desktop.go(edit self, place: Place) {
  if place == @place { return }

  // An Alt key that's pressed elsewhere sets a flag which the log can only put down to the other
  // Alt key. If that one is used meanwhile, nothing tells it from a stuck flag.
  if @place == :elsewhere and @system.flags != :absent {
    for key in @heard.filter(key => key.modifier == :alt) { @release(key) }
  }

  @go_with_keys(place)
}

pub fn Desktop.go_with_keys(edit self, place: Place) {
  @commit()
  @wait(1)
  left = @place
  is_late = @system.blurs_late and left != :elsewhere and place != :elsewhere
  if is_late { @note_leaving() } else { @log(:blur(left.name)) }
  @place = place
  @heard.clear()
  @log(:focus(place.name))
  if is_late { @log(:blur(left.name)) }
}

pub fn Desktop.compose(edit self) {
  if not @is_composing { @log(:compose_start) }
  @log(:compose_update("´"))
  @is_composing = true
}

pub fn Desktop.commit(edit self) {
  if @is_composing { @log(:compose_end("é")) }
  @is_composing = false
}

// A run for each kind of system, with more keys held across more changes of focus than generated
// lists have.
pub fn busy_runs(seed: Int) -> List<(System, List<Act>)> {
  var rng = random.new(seed), runs = List<(System, List<Act>)>()
  for repeats in Repeats.all {
    for flags in Flags.all {
      system = System { repeats, flags, blurs_late: rng.below(2) == 0 }
      runs.push((system, List.filled_by(rng.below(60), _ => draw_act(edit rng))))
    }
  }

  runs
}

fn draw_act(edit rng: random.Rng) -> Act {
  match rng.below(16) {
    0..=8 => :press_or_release(FewKeys.all[rng.below(FewKeys.all.size)])
    9..=10 => :wait(Wait.all[rng.below(Wait.all.size)])
    11..=13 => :go(Place.all[rng.below(Place.all.size)])
    14 => :compose
    else => :commit
  }
}
