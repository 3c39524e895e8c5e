// A log, with all that's worked out from it once.
import ./findings/checks { findings_in }
import ./findings/finding { Finding }
import ./findings/unchecked { unchecked_notice }
import ./log/event { Event }
import ./roll/lanes { Roll }

pub type Recording {
  pub readonly title: Text,
  pub readonly events: Frozen<List<Event>>,
  pub readonly findings: List<Finding>,
  pub readonly roll: Roll,
  pub readonly caveats: List<Text>,
}
  // So what's proved of a log's findings holds of the list that the page shows.
  claim identical(@findings, findings_in(@events))

pub fn Recording.new(
  title: Str,
  take events: List<Event>,
  take caveats: List<Text> = [],
) -> Recording {
  if unchecked_notice(events) is some(notice) { caveats.push(notice) }
  Recording {
    title,
    findings: findings_in(events),
    roll: Roll(events),
    events: Frozen.of(events),
    caveats,
  }
}

pub fn Recording.duration(self) -> Int { @events.last()?.time else 0 }

pub data Neighbors { previous: Size?, next: Size? }

// One event can expose several findings, so the chosen one decides where the cursor is among those.
pub fn Recording.findings_around(self, position: Size, chosen: Size?) -> Neighbors {
  line = @events.get(position - 1)?.line else 0
  var before: Int = @findings.partition_point(finding => finding.line < line)
  var beyond: Int = @findings.partition_point(finding => finding.line <= line)
  if chosen is some(index) and before <= index < beyond { (before, beyond) = (index, index + 1) }
  Neighbors {
    previous: Size.of(before - 1),
    next: if beyond < @findings.size { Size.of(beyond) } else { none },
  }
}
