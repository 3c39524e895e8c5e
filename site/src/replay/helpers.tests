// How the tests write a log, generate one and replay it.
import ../log/event { Change, Event, Mark, Stroke }
import ../log/keys { Key, Modifier }
import ../log/reading { read_log }
import ./state { State, after }

// Reads a log whose lines are separated by semicolons.
pub fn events_in(log: Str) -> List<Event> {
  reading = read_log(log.replace(";", "\n"))
  expect reading.problems.is_empty()
  reading.events
}

// Calls `look` with each event and the state just after it, and returns the last state.
pub fn replay_each(events: [Event], look: fn(Event, State)) -> State {
  var state = State {}
  for event in events {
    state = after(state, event)
    look(event, state)
  }

  state
}

pub fn replay(events: [Event]) -> State {
  replay_each(events, (_, _) => {})
}

pub fn state_after(log: Str) -> State { replay(events_in(log)) }

// The presses and the repeats so far.
pub fn counts_in(state: State) -> (Int, Int) { (state.keyboard.presses, state.keyboard.repeats) }

// Generated logs have few keys and windows, so that their events often bear on each other.
pub table FewKeys | code: Str {
  a               | "KeyA"
  b               | "KeyB"
  left_alt        | "AltLeft"
  right_alt       | "AltRight"
  ctrl            | "ControlLeft"
}

pub table Pause | length: Int {
  instant       | 0
  short         | 40
  long          | 400
  very_long     | 6000
}

pub type Move =
  | down(FewKeys, Mark, flags: List<Modifier>?)
  | up(FewKeys, Mark, flags: List<Modifier>?)
  | alt_graph(Mark, flags: List<Modifier>?)
  | focus(Bool)
  | blur(Bool)
  | text
  | delete
  | compose_start
  | compose_update
  | compose_end
  | shortcut(needs: List<Modifier>)
  | ctrl_or_meta_shortcut

pub fn events_from(moves: [(Pause, Move)]) -> List<Event> {
  var events = List<Event>(), time = 0
  for index, (pause, move) in moves {
    events.push(Event { time, change: change_for(move), line: index + 1 })
    time += pause.length
  }

  events
}

fn change_for(move: Move) -> Change {
  match move {
    :down(key, mark, flags) => :down(Stroke { key: Key(key.code), mark, flags })
    :up(key, mark, flags) => :up(Stroke { key: Key(key.code), mark, flags })
    :alt_graph(mark, flags) => :down(Stroke { key: Key("AltGraph"), mark, flags })
    :focus(is_main) => :focus(if is_main { "main" } else { "find" })
    :blur(is_main) => :blur(if is_main { "main" } else { "find" })
    :text => :text("a")
    :delete => :delete(1)
    :compose_start => :compose_start
    :compose_update => :compose_update("´")
    :compose_end => :compose_end("é")
    :shortcut(needs) => :shortcut(needs.map(modifier => "{modifier.label}+").join("") + "A")
    :ctrl_or_meta_shortcut => :shortcut("CmdOrCtrl+K, CmdOrCtrl+A")
  }
}
