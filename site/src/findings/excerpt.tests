import ../log/reading { read_log }
import ../replay/helpers { Move, Pause, events_from, events_in }

fn first_excerpt(log: Str) -> List<Text> {
  events = events_in(log)
  findings = findings_in(events)
  write_excerpt(excerpt_of(events, findings[0], Set.of(findings))).lines().map(line => Text(line))
}

test "an excerpt keeps a distant cause, and drops the typing between" {
  typing = "5 down A; 5 text a; 5 up A;".repeat(100)
  log = "0 focus main; 1 down Alt; 2 blur main; 3 focus main; {typing} 7 down F mods=none; 8 shortcut Alt+F; 9 up F"
  expect first_excerpt(log) == [
    "1 down Alt         # line 2",
    "2 blur main        # line 3",
    "3 focus main       # line 4",
    "5 up A             # line 304",
    "7 down F mods=none # line 305",
    "8 shortcut Alt+F   # line 306",
  ]
}

test "a log of two events is its own excerpt" {
  expect first_excerpt("0 compose-start; 1 shortcut F5")
    == ["0 compose-start # line 1", "1 shortcut F5   # line 2"]
}

test "a key that's held across a finding doesn't keep its excerpt from shrinking" {
  log = "0 compose-start; 1 down B; {"9000 text a;".repeat(20)} 9001 shortcut F5; 9002 up B"
  expect first_excerpt(log).map(line => line.cut_last(' ').1 else "") == ["1", "21", "22", "23"]
}

test "an excerpt is short even if every cut changes some other finding" {
  events = events_in(
    "0 focus find; 400 compose-start; 6400 up AltRight; 6800 down AltLeft fresh; 12800 compose-update ´;"
      + "18800 compose-start; 19200 up AltRight repeat; 25200 down Ctrl fresh mods=none;"
      + "25600 compose-update ´; 31600 focus find; 32000 compose-start; 32400 compose-start; 32800 up AltLeft"
  )
  findings = findings_in(events)
  expect findings.all(finding => excerpt_of(events, finding, Set.of(findings)).size <= 12)
}

test "a long log with no releases at all is still cut quickly" {
  events =
    events_in("0 focus main;" + List.filled_by(5000, time => "{time} down K{time % 7}").join(";"))
  findings = findings_in(events)
  expect excerpt_of(events, findings[4900], Set.of(findings)).size == 5
}

test "every excerpt is short, in order, and shows its fault when pasted back" (
  moves: List<(Pause, Move)>,
) {
  set_time_limit(2m)
  events = events_from(moves)
  known = Set.of(findings_in(events))
  for finding in known {
    excerpt = excerpt_of(events, finding, known)
    expect excerpt.size <= 12 and excerpt == events.filter(event => excerpt.has(event))
    pasted = read_log(write_excerpt(excerpt))
    expect pasted.problems.is_empty()
    expect findings_in(pasted.events)
      .any(found => found.fault == finding.fault and found.explanation() == finding.explanation())
  }
}
