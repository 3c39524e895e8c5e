// Cuts a log down to a few events that still show one of its findings.
import ../log/event { Event, Stroke }
import ../replay/keyboard { longest_repeat_delay }
import ../replay/player { replayed }
import ../replay/state { State, after }
import ./checks { findings_in }
import ./finding { Finding }

const lead_up = 3
pub const short_enough = 12

// Avoiding new findings can take a try for each event, so that search only looks this far back.
const nearby_lines = 64

// An excerpt's events, and the finding that they reproduce. Hiding what was typed may have had to
// tell its keys apart.
pub data Reproduction { events: List<Event>, finding: Finding, has_keys_apart: Bool = false }

// `context` has lines to keep in any case. If there's a `known`, no other findings are allowed.
data Goal { finding: Finding, context: List<Int>, known: read Set<Finding>? }

// `known` has all of the log's findings. Dropping events can leave others looking wrong, so an
// excerpt that adds no finding is preferred, but in a tangled log it matters more to be short.
pub fn excerpt_of(events: [Event], finding: Finding, known: Set<Finding>) -> List<Event>? {
  // Dropping a release would make any key look stuck. So an excerpt has to give the very same
  // finding, down to the time of its cause.
  claim if result is some(kept) { kept.size <= 12 and findings_in(kept).has(finding) }
  claim if result is some(kept) { is_taken_from(kept, events) }

  so_far = events[..finding.position_in(events)]
  story = Goal { finding, context: context_of(so_far, finding), known: none }
  kept = try story.best_cut(so_far, known)
  proof taken_from_start(kept, events, so_far.size)
  kept
}

// The story is given up before a mark is added, and either is better than a long excerpt.
fn Goal.best_cut(self, events: [Event], known: Set<Finding>) -> List<Event>? {
  claim if result is some(kept) { kept.size <= 12 and findings_in(kept).has(@finding) }
  claim if result is some(kept) { is_taken_from(kept, events) }

  rough = try @rough_cut(events)
  nearby = only(events, rough, from_line: @finding.line - nearby_lines + 1)
  if Goal { ..self, known }.short_cut(nearby) is some(careful) { return careful }
  if @short_cut(only(nearby, rough)) is some(kept) { return kept }
  if @short_cut(nearby) is some(kept) { return kept }

  plain = Goal { ..self, context: [] }
  plain.short_cut(only(nearby, plain.shrink(rough)))
    else @short_cut(rough)
    else plain.short_cut(rough)
}

// The log's own events on the lines that `wanted` has, and on all from `from_line` on.
fn only(events: [Event], wanted: [Event], from_line: Int = Int.max_value()) -> List<Event> {
  claim is_part_of(result, events)

  events.filter(event => event.line >= from_line or wanted.any(other => other.line == event.line))
}

// An excerpt keeps the log's order, and makes nothing up. All that it may add is a mark on a
// key-down that was a repeat.
spec fn is_taken_from(kept: [Event], events: [Event]) -> Bool {
  (is_by_line(kept) or not is_by_line(events)) and every event in kept {
    any index in 0..events.size { stands_for(event, events, index) }
  }
}

spec fn is_part_of(kept: [Event], events: [Event]) -> Bool {
  (is_by_line(kept) or not is_by_line(events)) and every event in kept { events.has(event) }
}

spec fn stands_for(event: Event, events: [Event], index: Int) -> Bool {
  logged = events.get(index) else return false
  if event == logged { return true }
  :down(stroke) = logged.change else return false
  event == Event { ..logged, change: :down(Stroke { ..stroke, mark: :repeat }) }
    and replayed(events, index).keyboard.is_repeat(stroke, logged.time)
}

spec fn is_by_line(events: [Event]) -> Bool {
  every later in 0..events.size {
    every earlier in 0..later { events[earlier].line < events[later].line }
  }
}

proof fn taken_from_start(kept: [Event], events: [Event], count: Size) {
  require count <= events.size and is_taken_from(kept, events[..count])
  claim is_taken_from(kept, events)

  prove every index in 0..=count {
    identical(replayed(events[..count], index), replayed(events, index))
  }
}

fn Goal.accepts(self, events: [Event]) -> Bool {
  claim if result { findings_in(events).has(@finding) }

  if not @context.all(line => events.any(event => event.line == line)) { return false }
  findings = findings_in(events)
  findings.has(@finding) and findings.all(found => @known?.has(found) else true)
}

// These may not be needed, but they tell the story: where the focus went first and last after the
// cause, and what led up to the finding.
fn context_of(events: [Event], finding: Finding) -> List<Int> {
  since_cause = events[events.partition_point(event => event.time < finding.since)..]
  var moves = since_cause.filter(event => event.change is :focus(_) | :blur(_))
  if moves.size > 2 { moves.remove_range(1, moves.size - 1) }
  (moves + events[max(events.size - lead_up, 0)..]).map(event => event.line)
}

// An unmarked repeat is only known by the one before it, so keeping the last of a long run would
// mean keeping a chain of them. Marks break that chain, but they cost a replay of the whole log.
fn Goal.rough_cut(self, events: [Event]) -> List<Event>? {
  claim if result is some(kept) { is_taken_from(kept, events) }

  is_brief = @finding.time - @finding.since <= short_enough * longest_repeat_delay
  if is_brief and @short_cut(events) is some(kept) { return kept }
  @cut(with_repeats_marked(events))
}

// A key that's up is left alone, since there a mark would say more than the log did.
fn with_repeats_marked(events: [Event]) -> List<Event> {
  claim is_taken_from(result, events)
  claim result.size == events.size
    and every at in 0..events.size { result[at].line == events[at].line }

  var marked = List<Event>(), state = State {}
  for index, event in events {
    invariant identical(state, replayed(events, index))

    marked.push(match event.change {
      :down(stroke)
        if state.keyboard.status(stroke.key.name) != :up
          and state.keyboard.is_repeat(stroke, event.time) => Event {
            ..event,
            change: :down(Stroke { ..stroke, mark: :repeat }),
          }
      else => event
    })

    state = after(state, event)
  }

  marked
}

fn Goal.short_cut(self, events: [Event]) -> List<Event>? {
  claim if result is some(kept) {
    kept.size <= 12 and findings_in(kept).has(@finding) and is_part_of(kept, events)
  }

  kept = try @cut(events)
  if kept.size <= short_enough { kept } else { none }
}

// Looks twice as far back each time, so that a long log seldom costs more than a short one.
fn Goal.cut(self, events: [Event]) -> List<Event>? {
  claim if result is some(kept) { findings_in(kept).has(@finding) and is_part_of(kept, events) }

  var reach = 8
  loop {
    stretch = events[max(events.size - reach, 0)..]
    if @accepts(stretch) { return @shrink(stretch) }
    if reach >= events.size { return none }
    reach *= 2
  }
}

// Drops long runs of events and then shorter ones, until no single event can go.
fn Goal.shrink(self, events: [Event]) -> List<Event> {
  claim is_part_of(result, events)
  claim if findings_in(events).has(@finding) { findings_in(result).has(@finding) }

  var kept: List<Event> = events, run = events.size
  loop {
    run = max(run.ceil_div(2), 1)
    shorter = @without_runs(kept, run)
    if run == 1 and shorter.size == kept.size { return kept }
    kept = shorter
  }
}

// The runs overlap, since some events can only go together with a neighbor.
fn Goal.without_runs(self, events: [Event], run: Size) -> List<Event> {
  claim is_part_of(result, events)
  claim if findings_in(events).has(@finding) { findings_in(result).has(@finding) }

  var kept: List<Event> = events, at: Size = 0
  while at + run <= kept.size {
    shorter = kept[..at] + kept[at + run..]
    if @accepts(shorter) { kept = shorter } else { at += run.ceil_div(2) }
  }

  kept
}
