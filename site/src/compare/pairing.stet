// Pairs as many of two runs' keys as possible, in order in both.

// A position in each run.
pub data Pair { a: Size, b: Size }

pub spec fn is_in_order(pairs: [Pair]) -> Bool {
  every later in 0..pairs.size {
    every earlier in 0..later {
      pairs[earlier].a < pairs[later].a and pairs[earlier].b < pairs[later].b
    }
  }
}

pub spec fn pairs_with_itself(pairs: [Pair], count: Int) -> Bool {
  pairs.size == count and every at in 0..count { pairs[at].a == at and pairs[at].b == at }
}

// On a tie, the first pair that differs is earlier in A, or else in B. Returns none if over
// `most_unpaired` keys of each run would be left.
pub fn pair_up(a: [Text], b: [Text], most_unpaired: Size) -> List<Pair>? {
  claim if result is some(pairs) {
    is_in_order(pairs) and every pair in pairs {
      pair.a < a.size and pair.b < b.size and a[pair.a] == b[pair.b]
    }
  }

  claim if a == b { result is some(pairs) and pairs_with_itself(pairs, a.size) }

  numbers = numbered(a + b)
  pair_numbers(numbers[..a.size], numbers[a.size..], most_unpaired)
}

// Numbers are quicker to compare, so each key becomes the position where it first comes.
fn numbered(keys: [Text]) -> List<Size> {
  claim result.size == keys.size
  claim every i in 0..keys.size {
    every j in 0..keys.size { (result[i] == result[j]) == (keys[i] == keys[j]) }
  }

  var firsts = Map<Text, Size>(), numbers = List<Size>()
  for at, key in keys {
    invariant every name, first in firsts { first < at and keys[first] == name }
    invariant every index in 0..at { firsts.get(keys[index]) == numbers[index] }

    numbers.push(firsts.get_or_insert(key, at))
  }

  numbers
}

fn pair_numbers(a: [Size], b: [Size], most_unpaired: Size) -> List<Pair>? {
  claim if result is some(pairs) {
    is_in_order(pairs) and every pair in pairs {
      pair.a < a.size and pair.b < b.size and a[pair.a] == b[pair.b]
    }
  }

  claim if a == b { result is some(pairs) and pairs_with_itself(pairs, a.size) }

  // No pairing does better than one that takes all that the runs begin with alike.
  var pairs = List<Pair>()
  for at in 0..min(a.size, b.size) {
    if a[at] != b[at] { break }
    pairs.push(Pair { a: at, b: at })
  }

  start = pairs.size
  if start == min(a.size, b.size) { return pairs }

  var tails = try Tails.of(a[start..], b[start..], most_unpaired)
  var wanted = tails.most_pairs, b_from = start
  for a_at in start..a.size {
    if wanted == 0 { break }

    // Take each key of A that leaves room for the other pairs, with its earliest partner.
    b_until = b.size - wanted + 1
    b_at = b_from + (b[b_from..b_until].find(a[a_at]) else continue)
    if tails.can_pair(wanted - 1, a_at + 1 - start, b_at + 1 - start) {
      pairs.push(Pair { a: a_at, b: b_at })
      (wanted, b_from) = (wanted - 1, b_at + 1)
    }
  }

  pairs
}

const checkpoint_gap = 128

// How many pairs the two runs' tails can make, by the method of Nakatsu and others (1982). There's
// a row for each count of pairs, with an entry for each count of keys that the shorter run leaves
// unpaired. That's the latest position at which the longer's tail can begin, or -1 if none will do.
// So the work grows with the runs' length times the limit, and not with the square of their length.
type Tails {
  short: List<Size>,
  long: List<Size>,
  is_a_short: Bool,
  most_pairs: Int = 0,
  // An hour's rows would take too much memory, so most are worked out again, a block at a time.
  checkpoints: List<List<Int>> = [],
  block: List<List<Int>> = [],
  block_start: Int = 0,
}

fn Tails.of(a: [Size], b: [Size], most_unpaired: Size) -> Tails? {
  is_a_short = a.size <= b.size
  var tails = Tails {
    short: if is_a_short { a } else { b },
    long: if is_a_short { b } else { a },
    is_a_short,
  }

  var row = List.filled(min(most_unpaired, tails.short.size) + 1, Int(tails.long.size))
  loop {
    if tails.most_pairs % checkpoint_gap == 0 { tails.checkpoints.push(row) }
    row = tails.next_row(row, tails.most_pairs + 1)
    if not row.any(latest => latest >= 0) { break }
    tails.most_pairs += 1
  }

  unpaired = tails.short.size - tails.most_pairs
  if unpaired > most_unpaired { return none }
  for edit checkpoint in tails.checkpoints { checkpoint.truncate(unpaired + 1) }
  tails
}

// The row for `count` pairs, from the row for one fewer.
fn Tails.next_row(self, row: [Int], count: Int) -> List<Int> {
  var next = List<Int>(), latest = -1
  for unpaired in 0..min(row.size, @short.size - count + 1) {
    // The first key of the short tail is either left unpaired, or paired as late as it can be.
    key = @short[@short.size - count - unpaired]
    var at = row[unpaired] - 1
    while at > latest and @long[at] != key { at -= 1 }
    latest = max(latest, at)
    next.push(latest)
  }

  next
}

// Whether the tails from these positions can make `count` pairs.
fn Tails.can_pair(edit self, count: Int, a_from: Int, b_from: Int) -> Bool {
  if not (@block_start <= count < @block_start + @block.size) { @load_block(count) }
  (short_from, long_from) = if @is_a_short { (a_from, b_from) } else { (b_from, a_from) }
  unpaired = @short.size - short_from - count
  unpaired >= 0 and @block[count - @block_start][unpaired] >= long_from
}

// The counts that are asked about only go down, so the block ends at this one.
fn Tails.load_block(edit self, count: Int) {
  @block_start = count - count % checkpoint_gap
  @block = [copy @checkpoints[count / checkpoint_gap]]
  for earlier in @block_start..count {
    @block.push(@next_row(@block[earlier - @block_start], earlier + 1))
  }
}
