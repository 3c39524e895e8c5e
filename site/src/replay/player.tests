import ./helpers { Move, Pause, events_from, events_in }

test "the cursor stops at both ends" {
  var player = Player(Frozen.of(events_in(each("", "0 down A; 1 up A"))))
  player.jump_to(99)
  player.step()
  expect player.position == player.events.size
  player.jump_to(-1)
  expect player.position == 0 and player.state == State {}
}

test "a jump lands on the right text on both sides of a checkpoint" {
  var player = Player(Frozen.of(events_in("0 text a;".repeat(256))))
  for position in [256, 127, 128, 255, 129, 1] {
    player.jump_to(position)
    expect player.state.documents.get("")?.text == "a".repeat(position)
  }
}

test "a step and a jump reach the same state" (moves: List<(Pause, Move)>) {
  var stepper = Player(Frozen.of(events_from(moves)))
  var jumper = copy stepper
  for position in 1..=moves.size {
    stepper.step()
    jumper.jump_to(position)
    expect stepper.state == jumper.state
  }
}
