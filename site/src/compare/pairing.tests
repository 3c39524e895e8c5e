import random

fn keys(letters: Str) -> List<Text> { letters.bytes.map(byte => "{Char(byte)}") }

fn paired(a: [Text], b: [Text], limit: Size = 1000) -> List<(Int, Int)>? {
  (try pair_up(a, b, limit)).map(pair => (Int(pair.a), Int(pair.b)))
}

test "on a tie, the first pair that differs is earlier in A, or else in B" {
  expect paired(keys("LLO"), keys("LOXY")) == some([(0, 0), (2, 1)])
  expect paired(keys("XY"), keys("YX")) == some([(0, 1)])
  expect paired(keys("XY"), keys("YZX")) == some([(0, 2)])
  expect paired(keys("XZY"), keys("YX")) == some([(0, 1)])
  expect paired(keys("ZX"), keys("YXX")) == some([(1, 1)])
}

test "runs are only too different if each would have too many left" {
  (x, y) = (keys("X".repeat(1001)), keys("Y".repeat(1001)))
  expect paired(x, y) is none
  expect paired(x[1..], y) == some([]) and paired(x, y[1..]) == some([])
  expect paired(x + keys("Z"), keys("Z") + y) is none
  expect paired(x[1..] + keys("Z"), keys("Z") + y) == some([(1000, 0)])
  expect paired([], x) == some([]) and paired([], []) == some([])
}

// Every pairing that there is, from these positions on.
fn pairings(a: [Text], b: [Text], a_from: Int, b_from: Int) -> List<List<(Int, Int)>> {
  var found: List<List<(Int, Int)>> = [[]]
  for i in a_from..a.size {
    for j in b_from..b.size {
      if a[i] != b[j] { continue }
      for rest in pairings(a, b, i + 1, j + 1) { found.push([(i, j)] + rest) }
    }
  }

  found
}

type Letter = x | y | z
type FewLetters = List<Letter> where it.size <= 7

test "the pairing is the best of all that there are" (a: FewLetters, b: FewLetters) {
  (a_keys, b_keys) = (a.map(it => Text(it.name)), b.map(it => Text(it.name)))
  best = pairings(a_keys, b_keys, 0, 0).min_by(pairs => (-pairs.size, copy pairs)) else []
  for limit in 0..=7 {
    is_too_different = a.size - best.size > limit and b.size - best.size > limit
    expect paired(a_keys, b_keys, limit) == if is_too_different { none } else { some(copy best) }
  }
}

// The textbook's table, which is too slow for an hour, but quick enough to span several blocks.
fn by_table(a: [Text], b: [Text]) -> List<(Int, Int)> {
  var most = List.filled(a.size + 1, List.filled(b.size + 1, 0))
  for i in reverse 0..a.size {
    for j in reverse 0..b.size {
      most[i][j] = max(max(most[i + 1][j], most[i][j + 1]), most[i + 1][j + 1] + Int(a[i] == b[j]))
    }
  }

  var pairs = List<(Int, Int)>()
  for i in 0..a.size {
    for j in (pairs.last()?.1 else -1) + 1..b.size {
      if a[i] == b[j] and pairs.size + 1 + most[i + 1][j + 1] == most[0][0] {
        pairs.push((i, j))
        break
      }
    }
  }

  pairs
}

test "long runs are paired as a whole table would pair them" (seed: u32) {
  var rng = random.new(seed)
  (kinds, noise) = (2 + rng.below(8), 3 + rng.below(30))
  var a = List<Text>(), b = List<Text>()
  for _ in 0..250 + rng.below(150) {
    key = "{rng.below(kinds)}"
    if rng.below(noise) > 0 { a.push(key) }
    if rng.below(noise) > 0 { b.push(key) }
    if rng.below(noise) == 0 { b.push("{rng.below(kinds)}") }
    if rng.below(noise) == 0 { a.push("{rng.below(kinds)}") }
  }

  best = by_table(a, b)
  unpaired = min(a.size, b.size) - best.size
  expect paired(a, b) == some(copy best) and paired(a, b, unpaired) == some(copy best)
  expect unpaired == 0 or paired(a, b, unpaired - 1) is none
}
