import ../replay/helpers { Move, Pause, events_from }
import ./cases { compare, compare_events, marked_hi, paired_hi, taps }

fn lines(comparison: Comparison) -> List<(Int, Int)> {
  comparison.pairs.map(pair => (pair.a + 1, pair.b + 1))
}

test "presses are paired whatever their names, and repeats and modifiers aren't" {
  expect lines(compare(marked_hi, paired_hi)) == [(1, 1), (4, 4), (9, 13)]
  held = "0 down Shift; 10 down A; 500 down A; 530 down A repeat; 600 up A; 700 up Shift"
  expect lines(compare(held, held)) == [(2, 2)]
}

test "1,001 unpaired presses in each run are too many, and 1,000 in either aren't" {
  (x_count, y_count) = each((1001, 1001), (1000, 1001), (1001, 1000))
  comparison = compare(taps("KeyX", x_count), taps("KeyY", y_count))
  expect comparison.pairs.is_empty() and comparison.is_too_different == (x_count == y_count)
}

fn follower(comparison: Comparison, leader: Side, position: Size) -> Player {
  player = Player(comparison.run(leader.other()).recording.events)
  following(player, leader.other(), comparison.last_reached(leader, position))
}

test "the other cursor is on the partner of the last paired press that was reached" {
  comparison = compare(marked_hi, paired_hi)
  expect List.filled_by(11, position => Int(follower(comparison, :a, position).position))
    == [0, 1, 1, 1, 4, 4, 4, 4, 4, 13, 13]
  expect follower(comparison, :a, 7).state.documents.get("")?.text == "h"
  expect follower(comparison, :b, 14).position == 9 and follower(comparison, :b, 12).position == 4
}

test "the other cursor doesn't depend on where it was before" (
  a: List<(Pause, Move)>,
  b: List<(Pause, Move)>,
) {
  comparison = compare_events(events_from(a), events_from(b))
  var stepped = Player(comparison.b.recording.events)
  for position in 0..=a.size {
    stepped = following(stepped, :b, comparison.last_reached(:a, position))
    jumped = follower(comparison, :a, position)
    expect (stepped.position, stepped.time) == (jumped.position, jumped.time)
    expect stepped.state == jumped.state
  }
}
