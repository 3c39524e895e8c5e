import ../log/reading { read_log }
import ../replay/helpers { Move, Pause, events_from, events_in }
import ./bug_report { caveat_on_repeats, write_excerpt }

fn first_excerpt(log: Str) -> List<Text> {
  events = events_in(log)
  findings = findings_in(events)
  write_excerpt(checked_excerpt(events, findings[0], Set.of(findings)))
    .lines()
    .map(line => Text(line))
}

// Every finding has an excerpt that's short, is in order, and shows its fault when pasted back.
fn checked_excerpt(events: [Event], finding: Finding, known: Set<Finding>) -> List<Event> {
  excerpt = excerpt_of(events, finding, known) else panic("line {finding.line} has no excerpt")
  expect excerpt.size <= 12
    and every at in 1..excerpt.size { excerpt[at - 1].line < excerpt[at].line }
  pasted = read_log(write_excerpt(excerpt))
  expect pasted.problems.is_empty()
  expect findings_in(pasted.events)
    .any(found => found.fault == finding.fault and found.explanation() == finding.explanation())
  excerpt
}

test "an excerpt keeps a distant cause, and drops the typing between" {
  typing = "5 down A; 5 text a; 5 up A;".repeat(100)
  log = "0 focus main; 1 down Alt; 2 blur main; 3 focus main; {typing} 7 down F mods=none; 8 shortcut Alt+F; 9 up F"
  expect first_excerpt(log) == [
    "1 down Alt         # line 2",
    "2 blur main        # line 3",
    "3 focus main       # line 4",
    "5 up A             # line 304",
    "7 down F mods=none # line 305",
    "8 shortcut Alt+F   # line 306",
  ]
}

test "a log of two events is its own excerpt" {
  expect first_excerpt("0 compose-start; 1 shortcut F5")
    == ["0 compose-start # line 1", "1 shortcut F5   # line 2"]
}

test "a key that's held across a finding doesn't keep its excerpt from shrinking" {
  log = "0 compose-start; 1 down B; {"9000 text a;".repeat(20)} 9001 shortcut F5; 9002 up B"
  expect first_excerpt(log).map(line => line.cut_last(' ').1 else "") == ["1", "21", "22", "23"]
}

test "an excerpt is short even if every cut changes some other finding" {
  events = events_in(
    "0 focus find; 400 compose-start; 6400 up AltRight; 6800 down AltLeft fresh; 12800 compose-update ´;"
      + "18800 compose-start; 19200 up AltRight repeat; 25200 down Ctrl fresh mods=none;"
      + "25600 compose-update ´; 31600 focus find; 32000 compose-start; 32400 compose-start; 32800 up AltLeft"
  )
  findings = findings_in(events)
  expect findings.all(finding => checked_excerpt(events, finding, Set.of(findings)).size <= 12)
}

test "a long log with no releases at all is still cut quickly" {
  events =
    events_in("0 focus main;" + List.filled_by(5000, time => "{time} down K{time % 7}").join(";"))
  findings = findings_in(events)
  expect checked_excerpt(events, findings[4900], Set.of(findings)).size == 5
}

// A key that repeats unmarked every 30 ms.
fn held(key: Str, from: Int, to: Int) -> Text {
  List.filled_by((to - from) / 30, index => "{from + 30 * index} down {key};").join("")
}

test "a key that repeats unmarked and is never released needs none of its repeats" {
  expect first_excerpt(held("A", 0, 30_000) + "33000 text a")
    == ["0 down A       # line 1", `33000 text "a" # line 1001`]
  expect first_excerpt(held("A", 0, 600_000) + "603000 text a").size == 2
}

test "a short run of repeats across a change of focus is kept as the log has it" {
  excerpt = first_excerpt(held("A", 0, 6000) + "6000 focus find; 6030 down A; 9000 text a")
  expect not excerpt.any(line => line.contains("repeat"))
}

// Only a repeat shows that A is still held in the new window, and none is within 2 s of the press.
test "a long run of repeats across a change of focus is cut short, and what's left is marked" {
  expect first_excerpt(held("A", 0, 60_000) + "60000 focus find; 60030 down A; 63000 text a") == [
    "0 down A            # line 1",
    "60000 focus find    # line 2001",
    "60030 down A repeat # line 2002",
    `63000 text "a"      # line 2003`,
  ]
}

test "a modifier that's blamed for its last repeat needs no mark once the other key is dropped" {
  log = held("AltLeft", 0, 60_000)
    + "60000 down AltRight; 60030 down AltLeft; 60100 blur;"
    + "60200 focus; 60300 down F; 60301 shortcut Alt+F"
  expect first_excerpt(log).map(line => line.cut_last(' ').1 else "")
    == ["1", "2003", "2004", "2005", "2006"]
}

test "each firing of a shortcut that outlasts its modifier has an excerpt, however long it goes on" {
  repeat = each("T down KeyZ repeat", "T down KeyZ", "T up KeyZ; T down KeyZ")
  firings = List.filled_by(1000, index => {
    time = 550 + 33 * index
    "{repeat.replace("T", "{time}")}; {time + 1} shortcut Ctrl+Z;"
  })

  events = events_in(
    "0 down ControlLeft; 50 down KeyZ; 51 shortcut Ctrl+Z; 300 up ControlLeft;" + firings.join("")
  )
  findings = findings_in(events)
  expect findings.size == 1000
  for index in [0, 1, 151, 999] {
    _ = checked_excerpt(events, findings[index], Set.of(findings))
  }
}

test "every excerpt is short, in order, and shows its fault when pasted back" (
  moves: List<(Pause, Move)>,
) {
  set_time_limit(2m)
  events = events_from(moves)
  known = Set.of(findings_in(events))
  for finding in known {
    excerpt = checked_excerpt(events, finding, known)

    // With no long run of repeats, there's no call for a mark.
    expect excerpt == events.filter(event => excerpt.has(event))
    expect caveat_on_repeats(excerpt, events) is none
  }
}

type FewSteps = List<(Pause, Move, Bool)> where it.size <= 12

test "excerpts stay short when keys are held for a long time" (steps: FewSteps) {
  set_time_limit(2m)

  // Chance alone would never make a long run, so some key-downs are repeated for 30 s.
  var moves = List<(Pause, Move)>()
  for (pause, move, is_held) in steps {
    if is_held and move is :down(key, _, flags) {
      moves.grow_by(75, (Pause.long, Move.down(key, :unmarked, flags)))
    }

    moves.push((pause, move))
  }

  events = events_from(moves)
  known = Set.of(findings_in(events))
  for finding in known {
    excerpt = checked_excerpt(events, finding, known)
    expect (caveat_on_repeats(excerpt, events) is none) == excerpt.all(event => events.has(event))
  }
}
