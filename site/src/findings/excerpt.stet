// Cuts a log down to a few events that still show one of its findings.
import ../log/event { Event }
import ../log/plain { write_line }
import ./checks { findings_in }
import ./finding { Finding }

const lead_up = 3
const short_enough = 12

// Avoiding new findings can take a try for each event, so that search only looks this far back.
const nearby_lines = 64

// `context` has events to keep in any case. If there's a `known`, no other findings are allowed.
data Goal { finding: Finding, context: List<Event>, known: read Set<Finding>? }

// `known` has all of the log's findings. Dropping events can leave others looking wrong, so an
// excerpt that adds no finding is preferred, but in a tangled log it matters more to be short.
pub fn excerpt_of(events: [Event], finding: Finding, known: Set<Finding>) -> List<Event> {
  claim is_excerpt(result, events, finding)

  so_far = events[..finding.position_in(events)]
  context = context_of(so_far, finding)
  rough = Goal { finding, context, known: none }.cut(so_far) else return events
  nearby = so_far.filter(event => finding.line - event.line < nearby_lines or rough.has(event))
  careful = Goal { finding, context, known }.cut(nearby) else return rough
  if careful.size <= short_enough { careful } else { rough }
}

// Dropping a release would make any key look stuck. So an excerpt has to give the very same
// finding, down to the time of its cause.
spec fn is_excerpt(kept: [Event], events: [Event], finding: Finding) -> Bool {
  (findings_in(kept).has(finding) or identical(kept, events))
    and every event in kept { events.has(event) }
}

fn Goal.accepts(self, events: [Event]) -> Bool {
  claim if result { findings_in(events).has(@finding) }

  if not @context.all(event => events.has(event)) { return false }
  findings = findings_in(events)
  findings.has(@finding) and findings.all(found => @known?.has(found) else true)
}

// These may not be needed, but they tell the story: where the focus went first and last after the
// cause, and what led up to the finding.
fn context_of(events: [Event], finding: Finding) -> List<Event> {
  since_cause = events[events.partition_point(event => event.time < finding.since)..]
  var moves = since_cause.filter(event => event.change is :focus(_) | :blur(_))
  if moves.size > 2 { moves.remove_range(1, moves.size - 1) }
  moves + events[max(events.size - lead_up, 0)..]
}

// Looks twice as far back each time, so that a long log seldom costs more than a short one.
fn Goal.cut(self, events: [Event]) -> List<Event>? {
  claim if result is some(kept) {
    findings_in(kept).has(@finding) and is_excerpt(kept, events, @finding)
  }

  var reach = 8
  loop {
    stretch = events[max(events.size - reach, 0)..]
    if @accepts(stretch) { return @shrink(stretch) }
    if reach >= events.size { return none }
    reach *= 2
  }
}

// Drops long runs of events and then shorter ones, until no single event can go.
fn Goal.shrink(self, events: [Event]) -> List<Event> {
  claim is_excerpt(result, events, @finding)

  var kept: List<Event> = events, run = events.size
  loop {
    run = max(run.ceil_div(2), 1)
    shorter = @without_runs(kept, run)
    if run == 1 and shorter.size == kept.size { return kept }
    kept = shorter
  }
}

// The runs overlap, since some events can only go together with a neighbor.
fn Goal.without_runs(self, events: [Event], run: Size) -> List<Event> {
  claim is_excerpt(result, events, @finding)

  var kept: List<Event> = events, at: Size = 0
  while at + run <= kept.size {
    shorter = kept[..at] + kept[at + run..]
    if @accepts(shorter) { kept = shorter } else { at += run.ceil_div(2) }
  }

  kept
}

// An excerpt as a log that can be pasted back in, with each event's line in the original.
pub fn write_excerpt(events: [Event]) -> Text {
  width = events.map(event => write_line(event).char_count()).max() else 0
  events.map(event => "{write_line(event).pad_end(width)} # line {event.line}").join("\n")
}

// A finding and its excerpt as Markdown, for an issue tracker.
pub fn write_report(finding: Finding, excerpt: Str) -> Text {
  "**{finding.title()}**\n\n{finding.explanation()}\n\n```\n{excerpt}\n```\n"
}
