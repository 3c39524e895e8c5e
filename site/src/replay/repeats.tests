// Which key-downs are presses, and which are repeats.
import ./helpers { Move, Pause, counts_in, events_from, state_after }
import ./state { State, after }

fn counts(log: Str) -> (Int, Int) { counts_in(state_after(log)) }

test "a repeat isn't a press, however the system reports it" {
  log = each(
    "0 down A; 500 down A repeat; 530 down A repeat; 540 up A",
    "0 down A; 2000 down A; 2030 down A; 2040 up A",
    "0 down A; 500 up A; 500 down A; 530 up A; 530 down A; 540 up A",
    "0 down A; 500 up A repeat; 501 down A repeat; 530 up A repeat; 531 down A repeat",
    "0 down A; 10 blur; 20 focus; 500 down A; 530 down A",
  )
  expect counts(log) == (1, 2)
}

test "X11's pairs are repeats, even if the press isn't in the log" {
  pairs = "20 up w; 20 down w; 53 up w; 53 down w"
  expect counts("0 focus Game; {pairs}") == (0, 2)
  expect counts("0 down w repeat; {pairs}") == (0, 3)
  expect counts("0 down w; 5 up w; 10 blur; 15 focus; {pairs}") == (1, 2)
}

test "a key that was held through a visit to another window goes on repeating" {
  expect counts(
    "0 focus Main; 10 down ControlLeft; 50 down KeyZ; 200 blur Main; {each(300, 400)} up ControlLeft;"
      + "400 focus Main; 550 down KeyZ repeat; 551 shortcut Ctrl+Z; 600 up KeyZ"
  ) == (2, 1)
}

test "a change of focus in the middle of X11's pair doesn't make it a press" {
  expect counts("0 down w; 500 up w; 500 focus find; 500 down w; 533 up w; 533 down w") == (1, 2)
}

test "a modifier that flags show to be held again can repeat, whatever was typed before" {
  back = "0 down Ctrl; 10 down A; 20 blur; 5000 focus"
  expect counts("{back}; 5010 up A mods=ctrl; 5400 down Ctrl") == (2, 1)
  expect counts("{back}; 5010 down B mods=ctrl; 5400 down Ctrl") == (4, 0)
}

test "a real second press counts" {
  expect counts("0 down l; 50 up l; 50 down l; 100 up l") == (2, 0)
  expect counts("0 down l; 149 up l; 149 down l; 299 up l; 299 down l") == (2, 1)
  expect counts("0 focus Game; 20 up w; 300 down w; 380 up w") == (1, 0)
  expect counts("0 down A; 500 up A; 501 down A") == (2, 0)
  expect counts("0 down A; 0 up A; 0 down A") == (2, 0)
  expect counts("0 down Shift; 500 up Shift; 500 down Shift") == (2, 0)
  expect counts("0 down A; 2001 down A") == (2, 0)
  expect counts("0 down A; 300 down A fresh") == (2, 0)
  expect counts("0 down A; 100 down B; 300 down A") == (3, 0)
}

test "text that a busy app stamps late changes neither the presses nor the repeats" {
  expect counts("0 down L fresh; 300 text l; 80 up L; 160 down L fresh; 301 text l; 240 up L")
    == (2, 0)
  expect counts(
    "0 down B; 1000 text b; 60 up B; 100 down A; 600 up A; 600 down A; 633 up A; 633 down A"
  ) == (2, 2)
}

test "text between a pair's halves changes neither the presses nor the repeats" {
  expect counts(
    "0 down KeyA; 500 up KeyA; 502 text a; 500 down KeyA; 533 up KeyA; 535 text a; 533 down KeyA; 560 up KeyA"
  ) == (1, 2)
  expect counts("0 down KeyA; 80 up KeyA; 82 text a; 80 down KeyA; 120 up KeyA") == (2, 0)
  expect counts("0 down KeyA; 500 up KeyA; 502 text a; 501 down KeyA; 540 up KeyA") == (2, 0)
}

test "an up and a down at one instant are a repeat, unless the up ends a quick press" (
  steps: List<(Pause, Move, Bool)>,
) {
  // Chance alone would seldom make a pair, so some key-downs are given their release.
  var moves = List<(Pause, Move)>()
  for (pause, move, is_paired) in steps {
    if is_paired and move is :down(key, _, flags) {
      moves.push((:instant, :up(key, :unmarked, flags)))
    }

    moves.push((pause, move))
  }

  // `pressed` has the presses that haven't ended, and `released` each last release that no key-down
  // has followed, with whether it ended a quick press.
  var state = State {}, pressed = Map<Text, Int>(), released = Map<Text, (Int, Bool)>()
  for event in events_from(moves) {
    presses = state.keyboard.presses
    state = after(state, event)
    is_press = state.keyboard.presses > presses
    stroke = event.stroke() else continue
    name = stroke.key.name
    if event.change is :up(_) {
      began = if stroke.mark == :repeat { none } else { pressed.swap_remove(name) }
      released[name] = (event.time, began is some(time) and event.time - time < 150)
    } else {
      if released.swap_remove(name) is some((time, was_quick)) and time == event.time {
        is_pair = stroke.key.modifier is none and not was_quick
        if is_pair { expect not is_press }
        if was_quick { expect is_press == (stroke.mark != :repeat) }
      }

      if is_press { pressed[name] = event.time }
    }
  }
}
