// What interrupts a composition.
import ../log/event { Change, Event }
import ../replay/helpers { Move, Pause, events_from, events_in }
import ./checks { findings_in }
import ./common { focused_after, report }
import ./finding { CompositionFault }

// The focus leaves in the middle of a composition, and `meanwhile` comes soon after it's back.
fn dropped(meanwhile: Str) -> List<(Text, Int)> {
  log = "0 focus Main; 10 compose-start; 20 compose-update か; 500 blur Main; 900 focus Main; {meanwhile};"
    + "2000 down Ctrl; 2050 down KeyS; 2051 shortcut Ctrl+S; 2100 up KeyS; 2150 up Ctrl; 3000 blur Main"
  findings_in(events_in(log)).map(found => (found.title(), Int(found.time)))
}

const unfinished = "Unfinished composition"

test "whatever interrupts a composition" {
  expect report(
    "0 compose-start; 1 compose-update ´; 2 shortcut Cmd+S; 3 compose-start; 4 blur; 5 focus find; 6 shortcut F3; 7 compose-end é"
  )
    == [
      "3 Shortcut during composition: Cmd+S fired while “´” was still being composed.",
      "4 Unfinished composition: A new composition began while “´” was still being composed.",
      "5 Unfinished composition: The focus left while a character was still being composed.",
      "8 Composition without a start: Composed text arrived in a window where no composition had started.",
    ]
}

test "a dropped composition is reported once, unless it's taken up again" {
  expect dropped(
    each("", "1000 compose-end かな", "1000 blur Main; 1001 shortcut F5; 1002 focus Main")
  ) == [(unfinished, 500)]
  expect dropped(each("1000 compose-update かな", "1000 compose-start"))
    == [(unfinished, 500), ("Shortcut during composition", 2051), (unfinished, 3000)]
}

test "until the focus is back, a shortcut still cuts into a composition" {
  left = "0 focus Main; 10 compose-start; 500 blur Main"
  expect report("{left}; 501 shortcut Ctrl+O").size == 2
  expect report("{left}; 501 {each("compose-start", "compose-update か", "compose-end か")}").size
    == 1
}

// A slow model of what an event cuts into, which reads back to its window's last composition event.
fn cut_into(before: [Event], change: Change) -> List<CompositionFault> {
  window = window_after(before)
  var last: Int? = none
  for index, event in before {
    is_composed = event.change is :compose_start | :compose_update(_) | :compose_end(_)
    if is_composed and window_after(before[..index]) == window {
      last = if event.change is :compose_end(_) { none } else { index }
    }
  }

  begun = last else {
    return if change is :compose_update(_) | :compose_end(_) { [:never_started] } else { [] }
  }

  var has_left = false, has_come_back = false, had_focus = false
  for count in begun + 1..=before.size {
    has_focus = focused_after(before[..count]) == window
    if had_focus and not has_focus { has_left = true }
    if has_left and has_focus { has_come_back = true }
    had_focus = has_focus
  }

  leaves = had_focus and focused_after(before + [Event { time: 0, change }]) != window
  match change {
    :shortcut(name) if not has_come_back => [:shortcut(name)]
    :compose_start if not has_left => [:restarted]
    _ if leaves and not has_left => [:focus_left]
    else => []
  }
}

fn window_after(events: [Event]) -> Text {
  if events.last_where(event => event.change is :focus(_))?.change is some(:focus(window)) {
    return window
  }

  ""
}

// Key events would only crowd out the moves that bear on a composition.
table Stir   | move: Move {
  focus_main | :focus(true)
  focus_find | :focus(false)
  blur_main  | :blur(true)
  blur_find  | :blur(false)
  start      | :compose_start
  update     | :compose_update
  end        | :compose_end
  shortcut   | :shortcut([])
}

test "a composition is blamed until the focus has left it and come back, and no longer" (
  stirs: List<Stir>,
) {
  events = events_from(stirs.map(stir => (Pause.short, stir.move)))
  findings = findings_in(events)
  for index, event in events {
    found = findings.filter_map(finding => match finding.fault {
      :of_composition(_, fault) if finding.line == event.line => fault
      else => none
    })

    expect found == cut_into(events[..index], event.change)
  }
}
