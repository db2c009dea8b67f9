// Combines facts into a range of years for each event, and finds those that can't all be true.
import ./conflicts
import ./facts { Fact, allows }
import ./limits { Limit, Range, Years, includes_all, meets, meets_all, year_at }

// Facts, by their positions, whose years are out by `excess`.
pub data Clash { facts: List<Size>, excess: Int }

pub data Timeline {
  clashes: List<Clash>,
  // The facts in a clash are set aside, since any of them may be the wrong one.
  is_disputed: List<Bool>,
  // By each event's slot.
  possible: List<Range>,
}

// Limits, and the position of the fact that each comes from.
pub data Sourced { limits: List<Limit> = [], sources: List<Size> = [] }

spec fn all_allow(all: [Fact], years: Years) -> Bool {
  year_at(years, 0) == 0 and every fact in all { allows(fact, years) }
}

spec fn undisputed_allow(all: [Fact], is_disputed: [Bool], years: Years) -> Bool {
  year_at(years, 0) == 0
    and every at in 0..all.size { is_disputed.get(at) == true or allows(all[at], years) }
}

spec fn chosen_allow(all: [Fact], chosen: [Size], years: Years) -> Bool {
  year_at(years, 0) == 0 and every at in chosen { at < all.size and allows(all[at], years) }
}

// `disputed` lists the facts that are already known to be in some other contradiction.
pub fn Timeline.of(slot_count: Size, all: [Fact], disputed: [Size] = []) -> Timeline {
  require slot_count > 0

  // Every year that the facts allow is in its range. So is every year that they would allow
  // without those that are disputed.
  claim result.possible.size == slot_count
  claim every years: Years {
    if all_allow(all, years) { includes_all(result.possible, years) }
  }

  claim every years: Years {
    if undisputed_allow(all, result.is_disputed, years) { includes_all(result.possible, years) }
  }

  // The facts of a clash can't all be true.
  claim every clash in result.clashes {
    every years: Years { not chosen_allow(all, clash.facts, years) }
  }

  // If there's no clash, some years allow all of the facts.
  claim if result.clashes.is_empty() {
    any years: Years { all_allow(all, years) }
  }

  clashes = find_clashes(slot_count, all)
  var is_disputed = List.filled(all.size, false)
  for at in disputed { is_disputed[at] = true }
  for clash in clashes {
    for at in clash.facts { is_disputed[at] = all[at] is not :lived(_) }
  }

  possible = limits.narrow(slot_count, limits_of(all, is_disputed).limits)
  Timeline { clashes, is_disputed, possible }
}

fn find_clashes(slot_count: Size, all: [Fact]) -> List<Clash> {
  require slot_count > 0
  claim every clash in result {
    every years: Years { not chosen_allow(all, clash.facts, years) }
  }

  claim if result.is_empty() {
    any years: Years { all_allow(all, years) }
  }

  sourced = limits_of(all, List.filled(all.size, false))
  conflicts.find(slot_count, sourced.limits).map(conflict => {
    Clash { facts: conflict.chain.map(at => sourced.sources[at]), excess: conflict.excess }
  })
}

pub fn limits_of(all: [Fact], is_left_out: [Bool]) -> Sourced {
  claim follows_from(result, all, is_left_out)
  claim covers(result.limits, all, is_left_out, all.size)

  var sourced = Sourced {}
  for at, fact in all {
    if is_left_out[at] { continue }
    own = fact.limits()
    sourced.limits.extend(own)
    sourced.sources.grow_by(own.size, at)
  }

  sourced
}

// Each limit follows from its source, which is a fact that isn't left out.
spec fn follows_from(sourced: Sourced, all: [Fact], is_left_out: [Bool]) -> Bool {
  sourced.limits.size == sourced.sources.size and every at in 0..sourced.limits.size {
    source = sourced.sources[at]
    source < all.size and is_left_out.get(source) == false and every years: Years {
      if year_at(years, 0) == 0 and allows(all[source], years) { meets(years, sourced.limits[at]) }
    }
  }
}

// The limits say all that the first `count` facts do, apart from those that are left out.
spec fn covers(limits: [Limit], all: [Fact], is_left_out: [Bool], count: Int) -> Bool {
  every years: Years {
    if meets_all(years, limits) {
      every at in 0..min(count, all.size) { is_left_out.get(at) == true or allows(all[at], years) }
    }
  }
}
