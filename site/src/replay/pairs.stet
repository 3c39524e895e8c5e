// X11 sends each repeat as a release and a press at the same instant, and repeats no modifier.
part of keyboard

// No system starts to repeat a key sooner than this.
const shortest_repeat_delay = 150

// What shows that a key was typed: the press that began its hold, or else the latest pair that
// stood in for a press. A stand-in begins no hold, so its time isn't the hold's `since`.
pub type Origin = press | stand_in(Time) | no_press

fn Keyboard.completes_pair(self, stroke: Stroke, time: Time) -> Bool {
  hold = @holds.get(stroke.key.name) else @earlier.get(stroke.key.name) else return false
  stroke.key.modifier is none and hold.evidence == :release and hold.heard == time
}

// A script may type a double letter with no time between, but it doesn't hold the first for long.
fn Hold.is_quick_press_over(self) -> Bool {
  @status == :up and @origin == :press and @heard - @since < shortest_repeat_delay
}

// A pair that comes too soon to be a key's first repeat means that its press is missing from the
// log. Such pairs are all that shows the key being typed, so they overtake the other keys.
fn Keyboard.stands_in_for_press(self, repeat: Stroke, time: Time) -> Bool {
  if repeat.mark == :repeat { return false }
  hold = @holds.get(repeat.key.name) else return true
  typed = if hold.origin is :stand_in(latest) { latest } else { hold.since }
  hold.status == :up and time - typed < shortest_repeat_delay
}

// A press only accounts for a key until the key is up.
fn Hold.lasting_origin(self) -> Origin {
  if @origin == :press and @status == :up { :no_press } else { @origin }
}
