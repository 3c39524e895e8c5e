// An imaginary tester, who acts out the sample recordings with a person's uneven timing.
import random
import ../log/event { Change, Event, Stroke, is_by_time }
import ../log/keys { Key, Modifier }

pub type Repeats = marked | unmarked | paired

pub type Typist {
  rng: random.Rng,
  repeats: Repeats,
  events: List<Event> = [],
  now: Int = 0,
  flags: List<Modifier> = [],
}

pub fn Typist.new(seed: Int, repeats: Repeats) -> Typist {
  Typist { rng: random.new(seed), repeats }
}

// One key often goes down before the last comes up, so the events have to be put in order.
pub fn Typist.finish(self) -> List<Event> {
  claim is_by_time(result)

  var events = @events.sorted_by(event => event.time)
  for index, edit event in events { event.line = index + 1 }
  events
}

pub fn Typist.pause(edit self, about: Int) { @now += about + @rng.below(about / 3 + 1) }

pub fn Typist.pick(edit self, count: Int) -> Int { @rng.below(count) }

pub fn Typist.log(edit self, change: Change) {
  @events.push(Event { time: @now, change })
  @now += 2
}

fn Typist.stroke(self, name: Str) -> Stroke { Stroke { key: Key(name), flags: @flags } }

// Changes the flag that later events carry, without logging anything.
pub fn Typist.set_flag(edit self, name: Str, is_set: Bool) {
  modifier = Key(name).modifier else return
  @flags.retain(flag => flag != modifier)
  if is_set { @flags.push(modifier) }
}

pub fn Typist.press(edit self, name: Str) {
  @pause(70)
  @set_flag(name, true)
  @log(:down(@stroke(name)))
  @pause(90)
}

pub fn Typist.release(edit self, name: Str) {
  @pause(70)
  @set_flag(name, false)
  @log(:up(@stroke(name)))
  @pause(30)
}

// Presses and releases a key, and logs what the app makes of it.
pub fn Typist.tap(edit self, name: Str, effects: [Change]) {
  @events.push(Event { time: @now + 80 + @rng.below(45), change: :up(@stroke(name)) })
  @log(:down(@stroke(name)))
  for effect in effects { @log(effect) }
  @pause(125)
}

pub fn Typist.chord(edit self, modifier: Str, name: Str, shortcut: Str) {
  @press(modifier)
  @tap(name, [:shortcut(shortcut)])
  @release(modifier)
}

// Types ASCII text.
pub fn Typist.write(edit self, text: Str) {
  for byte in text.bytes {
    is_capital = byte is 'A'..='Z'
    if is_capital { @press("ShiftLeft") }
    @tap(key_for(byte), [:text("{Char(byte)}")])
    if is_capital { @release("ShiftLeft") }
    if byte is '.' | ',' | '\n' { @pause(250) }
  }
}

fn key_for(byte: u8) -> Text {
  match byte {
    ' ' => "Space"
    '\n' => "Enter"
    '.' => "Period"
    ',' => "Comma"
    else => "Key" + "{Char(byte)}".upper_ascii()
  }
}

// Holds Backspace until it has deleted `count` characters.
pub fn Typist.erase(edit self, count: Int) {
  stroke = @stroke("Backspace")
  @log(:down(stroke))
  @log(:delete(1))
  @now += 400
  for _ in 1..count {
    if @repeats == :paired { @events.push(Event { time: @now, change: :up(stroke) }) }
    @log(:down(Stroke { ..stroke, mark: if @repeats == :marked { :repeat } else { :unmarked } }))
    @log(:delete(1))
    @now += 56
  }

  @log(:up(stroke))
  @pause(200)
}

pub fn Typist.begin_accent(edit self, accent: Str) {
  @tap("Quote", [:compose_start, :compose_update(accent)])
  @pause(220)
}

pub fn Typist.end_accent(edit self, name: Str, letter: Str) { @tap(name, [:compose_end(letter)]) }

// Types into an input method. `drafts` has what it shows after each letter, with spaces between.
pub fn Typist.spell(edit self, letters: Str, drafts: Str) {
  for index, draft in drafts.words().list() {
    start: List<Change> = if index == 0 { [:compose_start] } else { [] }
    @tap(key_for(letters[index]), start + [:compose_update(draft)])
  }
}

pub fn Typist.convert_to(edit self, word: Str) {
  @tap("Space", [:compose_update(word)])
  @pause(300)
  @tap("Enter", [:compose_end(word)])
  @pause(200)
}

// Switches to another app and back. Both keys are let go there, where the log can't see it.
pub fn Typist.switch_away(edit self, modifier: Str, window: Str) {
  @press(modifier)
  @press("Tab")
  @log(:blur(window))
  @set_flag(modifier, false)
  @pause(1300)
  @log(:focus(window))
  @pause(600)
}

pub fn Typist.move_focus(edit self, from: Str, to: Str) {
  @log(:blur(from))
  @log(:focus(to))
  @pause(350)
}
