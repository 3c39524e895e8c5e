// What a log holds, whichever format it came in.
import ./keys { Key, Modifier }

// Whole milliseconds. The limit leaves room for times that are counted from 1970.
pub type Time = Int where 0 <= it <= 1_000_000_000_000_000

pub type Count = Int where it >= 1

// What the log itself says about whether a key event is an automatic repeat.
pub type Mark = unmarked | repeat | fresh

pub data Stroke {
  key: Key,
  mark: Mark = :unmarked,
  flags: List<Modifier>? = none,  // The modifiers that the event says are held, if it says.
}

// A window's name is empty if the log doesn't give one.
pub type Change =
  | down(Stroke)
  | up(Stroke)
  | focus(window: Text)
  | blur(window: Text)
  | text(Text)
  | delete(Count)
  | compose_start
  | compose_update(Text)
  | compose_end(Text)
  | shortcut(Text)

pub data Event { time: Time, change: Change, line: Int = 0 }

// Why a line of a log can't be read.
pub data Unreadable { reason: Text }

pub fn Event.stroke(self) -> read Stroke? {
  match @change {
    :down(stroke) | :up(stroke) => stroke
    else => none
  }
}

// Whether the times never step back.
pub spec fn is_by_time(events: [Event]) -> Bool {
  every later in 0..events.size {
    every earlier in 0..later { events[earlier].time <= events[later].time }
  }
}
