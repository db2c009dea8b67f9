// Combines clues into a range of years for each event, and finds those that can't all be true.
// Clues are known by their positions.
import ./conflicts { meets_unblamed }
import ./evidence { Evidence, meets_limits_from }
import ./facts { Clue, agree, could_be_true }
import ./limits { Range, Years, includes, includes_all, year_at }

// Clues whose years are out by `excess`.
pub data Clash { clues: List<Size>, excess: Int }

// Returns a range for each event's slot. The chosen clues must agree with one another.
pub fn ranges(slot_count: Size, clues: [Clue], chosen: [Size]) -> List<Range> {
  require slot_count > 0
  claim result.size == slot_count

  // Every year that they allow is in its range, and no other is.
  claim every years: Years {
    if agree(clues, chosen, years) { includes_all(result, years) }
  }

  claim if could_be_true(clues, chosen) {
    every slot in 0..slot_count {
      every year: Int {
        if includes(result[slot], year) {
          any years: Years { agree(clues, chosen, years) and year_at(years, slot) == year }
        }
      }
    }
  }

  limits.narrow(slot_count, Evidence.of(clues, chosen).limits)
}

// A clash sets its clues aside, since any of them may be the wrong one.
pub spec fn is_set_aside(clues: [Clue], clashes: [Clash], at: Size) -> Bool {
  at < clues.size
    and clues[at].fact is not :lived(_)
    and any clash in clashes { clash.clues.has(at) }
}

// Takes the chosen clues in order. Those that go without saying must come first.
pub fn find_clashes(slot_count: Size, clues: [Clue], chosen: [Size]) -> List<Clash> {
  require slot_count > 0

  // No clash is a false alarm, and the clues that are in none have no clash left among them.
  claim every clash in result { not could_be_true(clues, clash.clues) }
  claim every rest: List<Size> {
    if every at in rest { chosen.has(at) and not is_set_aside(clues, result, at) } {
      could_be_true(clues, rest)
    }
  }

  evidence = Evidence.of(clues, chosen)
  found = conflicts.find(slot_count, evidence.limits)
  var clashes = List<Clash>()
  if not found.is_empty() {
    // These limits line up with the others, but take nobody for a mother.
    sexless = Evidence.knowing(clues, chosen, Map())
    for done, conflict in found {
      invariant every i in 0..done {
        found[i].chain.first() is some(closer)
          and closer < evidence.sources.size
          and is_set_aside(clues, clashes, evidence.sources[closer])
      }

      // Being a mother makes a year's difference, so in a close case the words that say so are a
      // cause.
      is_close = conflicts.excess_of(sexless.limits, conflict.chain) is none
      causes = if is_close {
        evidence.causes(clues, conflict.chain)
      } else {
        sexless.causes(clues, conflict.chain)
      }

      closer = evidence.sources[conflict.chain[0]]
      if not causes.has(closer) or clues[closer].fact is :lived(_) { panic("a clash would remain") }
      clashes.push(Clash { clues: causes, excess: conflict.excess })
    }
  }

  prove every years: Years {
    every rest: List<Size> {
      if meets_unblamed(years, evidence.limits, found)
          and every at in rest { chosen.has(at) and not is_set_aside(clues, clashes, at) } {
        agree(clues, rest, years)
      }
    }
  } by {
    prove every at in rest { meets_limits_from(years, evidence, at) }
  }

  clashes
}
