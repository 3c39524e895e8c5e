import ./helpers { Move, Pause, events_from, events_in }

test "the cursor stops at both ends" {
  var player = Player(Frozen.of(events_in(each("", "0 down A; 1 up A"))))
  player.jump_to(99)
  player.step()
  expect player.position == player.events.size
  player.jump_to(-1)
  expect player.position == 0 and player.state == State {}
}

test "a jump lands on the right text on both sides of a checkpoint" {
  var player = Player(Frozen.of(events_in("0 text a;".repeat(256))))
  for position in [256, 127, 128, 255, 129, 1] {
    player.jump_to(position)
    expect player.state.documents.get("")?.text == "a".repeat(position)
  }
}

test "a step and a jump reach the same state" (moves: List<(Pause, Move)>) {
  var stepper = Player(Frozen.of(events_from(moves)))
  var jumper = copy stepper
  for position in 1..=moves.size {
    stepper.step()
    jumper.jump_to(position)
    expect stepper.state == jumper.state and stepper.time == jumper.time
  }
}

test "a time passes all the events that share it, and a step from there lands on the next" {
  var player = Player(Frozen.of(events_in("0 text a; 10 text b; 10 text c; 30 text d")))
  for (wanted, time, position, next) in [
    (-5, 0, 1, 10), (9, 9, 1, 10), (10, 10, 3, 30), (99, 99, 4, 30),
  ] {
    player.move_to(wanted)
    expect (player.time, Int(player.position)) == (time, position)
    player.step()
    expect player.time == next
  }
}
