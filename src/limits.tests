import random

test "a date narrows the years that are tied to it" {
  in_1851 = [Limit { early: 0, late: 1, gap: 1851 }, Limit { early: 1, late: 0, gap: -1851 }]
  aged_30 = [Limit { early: 2, late: 1, gap: 30 }, Limit { early: 1, late: 2, gap: -31 }]
  parent = Limit { early: 3, late: 2, gap: 1 }
  child = Limit { early: 2, late: 4, gap: 1 }
  ranges = narrow(6, [parent, child] + aged_30 + in_1851)
  expect ranges.map(range => range.describe())
    == ["0", "1851", "1820–1821", "1820 or earlier", "1821 or later", "unknown"]
}

type Slot = Int where 0 <= it <= 3
type Gap = Int where -2 <= it <= 2

test "each range has just the years that trying them all finds" (drawn: [(Slot, Slot, Gap); 4]) {
  var limits = drawn.map(((early, late, gap)) => Limit { early, late, gap })
  for slot in 1..=3 {
    limits += [Limit { early: 0, late: slot, gap: -3 }, Limit { early: slot, late: 0, gap: -3 }]
  }

  var solutions = List<[Int; 4]>()
  for code in 0..7 * 7 * 7 {
    years = [0, code % 7 - 3, code / 7 % 7 - 3, code / 49 - 3]
    if limits.all(it => years[it.late] - years[it.early] >= it.gap) { solutions.push(years) }
  }

  if solutions.is_empty() { return }
  for slot, range in narrow(4, limits) {
    found = solutions.map(years => years[slot])
    expect range == Range { first: found.min(), last: found.max() }
  }
}

test "a bound reaches the end of a line whose limits come in any order" (seed: u64) {
  var line = List.filled_by(12, slot => Limit { early: slot, late: slot + 1, gap: 1 })
  var rng = random.new(seed)
  rng.shuffle(edit line)
  expect narrow(13, line)[12] == Range { first: 12 }
}
