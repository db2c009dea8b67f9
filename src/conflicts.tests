fn exactly(slot: Size, year: Int) -> List<Limit> {
  [Limit { early: 0, late: slot, gap: year }, Limit { early: slot, late: 0, gap: -year }]
}

test "a conflict has just the limits that cause it" {
  all = exactly(1, 1850)
    + exactly(3, 1700)
    + exactly(2, 1840)
    + [Limit { early: 1, late: 2, gap: 1 }]
  expect find(4, all) == [Conflict { chain: [6, 5, 0], excess: 11 }]
}

test "one mistake doesn't hide another" {
  all = exactly(1, 1820) + exactly(1, 1850) + exactly(1, 1790)
  expect find(2, all).map(conflict => conflict.excess) == [30, 30]
}

test "a year can't come after itself" {
  expect find(2, [Limit { early: 1, late: 1, gap: 1 }]) == [Conflict { chain: [0], excess: 1 }]
}

test "the checks reject bad evidence" {
  all = exactly(1, 1820) + exactly(2, 1850)
  expect excess_of(all, []) is none
  expect excess_of(all, [0]) is none
  expect excess_of(all, [0, 1]) is none
  expect excess_of(all, [2, 1]) is none
  expect are_met([0, 1820, 1850], all) and not are_met([0, 1820, 1851], all)
}

type Slot = Int where 0 <= it <= 4

// This is Floyd and Warshall's method.
fn can_be_met(all: [Limit]) -> Bool {
  var gaps = List.filled(5, List.filled(5, -1_000_000_000))
  for it in all {
    gaps[it.early][it.late] = max(gaps[it.early][it.late], it.gap)
  }

  for via in 0..5 {
    for a in 0..5 {
      for b in 0..5 { gaps[a][b] = max(gaps[a][b], gaps[a][via] + gaps[via][b]) }
    }
  }

  gaps[0][0] <= 0 and gaps[1][1] <= 0 and gaps[2][2] <= 0 and gaps[3][3] <= 0 and gaps[4][4] <= 0
}

test "exactly the limits that can't join the earlier ones are blamed" (
  drawn: List<(Slot, Slot, i8)>,
) {
  all = drawn.first_items(30).map(((early, late, gap)) => Limit { early, late, gap })
  var accepted = List<Limit>(), refused = List<Size>()
  for at, limit in all {
    if can_be_met(accepted + [limit]) { accepted.push(limit) } else { refused.push(at) }
  }

  expect find(5, all).map(conflict => conflict.chain[0]) == refused
}
