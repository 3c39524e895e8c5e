// Writes an excerpt out, by itself or in a bug report.
import ../log/event { Event }
import ../log/plain { write_line }
import ./excerpt { Reproduction }
import ./finding { Finding }

// An excerpt as a log that can be pasted back in, with each event's line in the original.
pub fn write_excerpt(events: [Event]) -> Text {
  width = events.map(event => write_line(event).char_count()).max() else 0
  events.map(event => "{write_line(event).pad_end(width)} # line {event.line}").join("\n")
}

// What a reader should know if an excerpt's lines aren't just as the log has them.
pub fn caveat_on_repeats(kept: [Event], events: [Event]) -> Text? {
  if kept.all(
    event => events.get(events.partition_point(other => other.line < event.line)) == event
  ) {
    return none
  }

  "A run of repeats is cut short here, so “repeat” was added to those that remain."
}

pub fn caveat_on_keys(shown: Reproduction) -> Text? {
  if not shown.has_keys_apart { return none }
  "This needs its keys told apart, so KeyX, KeyY and so on stand in for the real ones."
}

// A finding and its excerpt as Markdown, for an issue tracker.
pub fn write_report(finding: Finding, excerpt: Str, caveats: [Text]) -> Text {
  report = "**{finding.title()}**\n\n{finding.explanation()}\n\n```\n{excerpt}\n```\n"
  report + caveats.map(caveat => "\n{caveat}\n").join("")
}
