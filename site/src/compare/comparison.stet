// Two runs of the same test, and which of their presses are paired.
import ../log/event { Event }
import ../recording { Recording }
import ../replay/player { Player }
import ./pairing { Pair, is_in_order, pair_up }
import ./run { Run }

pub const most_unpaired = 1000

pub table Side | label: Str {
  a            | "A"
  b            | "B"
}

pub fn Side.other(self) -> Side {
  if self == :a { :b } else { :a }
}

pub fn Side.of(self, pair: Pair) -> Size {
  if self == :a { pair.a } else { pair.b }
}

// A pair has the indexes of two events.
pub type Comparison {
  a: Run,
  b: Run,
  pub readonly pairs: List<Pair>,
  pub readonly is_too_different: Bool,
}
  claim is_in_order(@pairs)
  claim every pair in @pairs {
    pair.a < @a.roles.size
      and pair.b < @b.roles.size
      and @a.key_at(pair.a) is not none
      and @a.key_at(pair.a) == @b.key_at(pair.b)
  }

pub fn Comparison.new(first: Frozen<Recording>, second: Frozen<Recording>) -> Comparison {
  // Comparing changes neither run's events, findings or totals.
  claim identical(result.run(:a).recording, first) and identical(result.run(:b).recording, second)
  claim if identical(first, second) { result.is_with_itself() }

  (a, b) = (Run(first), Run(second))
  pairs = pair_presses(a, b)
  Comparison { a, b, is_too_different: pairs is none, pairs: pairs else [] }
}

pub spec fn Comparison.is_paired(self, side: Side, at: Int) -> Bool {
  any pair in @pairs { side.of(pair) == at }
}

// Whether the runs are the same, and each press is paired with its own copy.
pub spec fn Comparison.is_with_itself(self) -> Bool {
  identical(@a, @b) and not @is_too_different and pairs_each_with_itself(@pairs, @a)
}

spec fn pairs_each_with_itself(pairs: [Pair], run: Run) -> Bool {
  (every pair in pairs { pair.a == pair.b }) and every at in 0..run.roles.size {
    run.key_at(at) is none or any pair in pairs { pair.a == at }
  }
}

fn pair_presses(a: Run, b: Run) -> List<Pair>? {
  claim if identical(a, b) { result is some(pairs) and pairs_each_with_itself(pairs, a) }

  (in_a, in_b) = (a.presses_in(0, a.roles.size), b.presses_in(0, b.roles.size))
  pairs = try pair_up(keys_of(a, in_a), keys_of(b, in_b), most_unpaired)
  pairs.map(pair => Pair { a: in_a[pair.a], b: in_b[pair.b] })
}

fn keys_of(run: Run, presses: [Size]) -> List<Text> {
  presses.map(at => run.key_at(at) else panic("a press has a key"))
}

pub fn Comparison.run(self, side: Side) -> read Run {
  if side == :a { @a } else { @b }
}

pub fn Comparison.events(self, side: Side) -> [Event] { @run(side).recording.events }

// The indexes of a step's first event, and of the next step's. Step 0 precedes the first pair.
pub fn Comparison.bounds(self, step: Size, side: Side) -> (Size, Size) {
  from = if step == 0 { 0 } else { side.of(@pairs[step - 1]) }
  (from, if step == @pairs.size { @run(side).roles.size } else { side.of(@pairs[step]) })
}

// The last pair whose press is among the first `position` events of the run that leads.
pub fn Comparison.last_reached(self, leader: Side, position: Size) -> Pair? {
  claim if result is some(last) { @pairs.has(last) and leader.of(last) < position }
  claim every pair in @pairs {
    if leader.of(pair) < position { result is some(last) and leader.of(pair) <= leader.of(last) }
  }

  @pairs.get(@pairs.partition_point(pair => leader.of(pair) < position) - 1)
}

// Moves the other run's cursor to its press in this pair, or to the start if there's no pair.
pub fn following(take player: Player, side: Side, reached: Pair?) -> Player {
  claim identical(result.events, player.events)
  claim result.position
    == if reached is some(pair) { min(side.of(pair) + 1, player.events.size) } else { 0 }

  player.jump_to(if reached is some(pair) { side.of(pair) + 1 } else { 0 })
  player
}

// However the leader got to an event, and wherever the other cursor was, that ends up the same.
pub proof fn other_cursors_agree(one: Player, other: Player, side: Side, reached: Pair?) {
  require identical(one.events, other.events)

  spec first = following(one, side, reached)
  spec second = following(other, side, reached)
  claim first.position == second.position and first.time == second.time
  claim identical(first.state, second.state)
}
