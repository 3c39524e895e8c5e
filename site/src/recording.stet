// A log, with all that's worked out from it once.
import ./findings/checks { findings_in }
import ./findings/finding { Finding }
import ./log/event { Event }
import ./roll/lanes { Roll }

pub data Recording {
  title: Text,
  events: Frozen<List<Event>>,
  findings: List<Finding>,
  roll: Roll,
  caveats: List<Text> = [],
}

pub fn Recording.new(title: Str, take events: List<Event>) -> Recording {
  Recording { title, findings: findings_in(events), roll: Roll(events), events: Frozen.of(events) }
}

pub fn Recording.duration(self) -> Int { @events.last()?.time else 0 }
