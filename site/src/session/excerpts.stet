// Whether excerpts hide what was typed, and the one that's being replayed in place of its log.
import ../findings/bug_report { write_excerpt }
import ../findings/excerpt { Reproduction }
import ../findings/hiding { hide_typing }
import ../log/reading { read_log }
import ../recording { Recording }
import ./cursor

// The recording and the finding that an excerpt came from, and the excerpt with nothing hidden.
data Replay { whole: Frozen<Recording>, index: Size, logged: Reproduction }

var replay: Replay? = none
pub live is_replaying = @replay is not none
pub var is_typing_hidden = false

// An excerpt that's being replayed follows the switch.
pub fn set_typing_hidden(is_on: Bool) {
  @is_typing_hidden = is_on
  (excerpt, index) = recording_of(@replay else return)
  cursor.show_in_place(excerpt, index)
}

// Whatever shows, copies or replays an excerpt takes it from here.
pub fn as_shown(logged: Reproduction) -> Reproduction {
  if @is_typing_hidden { hide_typing(logged) } else { logged }
}

pub fn start_replay(index: Size, logged: Reproduction) {
  started = Replay { whole: cursor.recording, index, logged }
  (excerpt, own_index) = recording_of(started)
  @replay = started
  cursor.show(excerpt, own_index)
}

pub fn back_to_whole_log() {
  ended = @replay.take() else return
  cursor.show(ended.whole, ended.index)
}

// What's open stays open, as a log like any other.
pub fn forget_whole_log() { @replay = none }

// An excerpt as a recording, and which of that one's findings it was cut for. It's read back from
// its text, so this shows just what pasting it would.
fn recording_of(replayed: Replay) -> (Frozen<Recording>, Size) {
  shown = as_shown(replayed.logged)
  events = read_log(write_excerpt(shown.events)).events
  excerpt = Recording("Excerpt for finding {replayed.index + 1}", events)
  same = excerpt.findings.find_last_where(found => found.fault == shown.finding.fault)
  (Frozen.of(excerpt), same else 0)
}
