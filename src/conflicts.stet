// Finds the limits that can't all be met. The search isn't proved. Instead it gives evidence for
// each answer, which is checked on every call: a loop of limits for a conflict, and a year for each
// slot to show that the other limits agree.
import ./limits { Limit, Years, meets, meets_all, year_at }

pub data Conflict {
  // The positions of limits that form a loop, so that a year would come after itself. The first is
  // the one that closed the loop.
  chain: List<Size>,
  // By how many years.
  excess: Int,
}

pub spec fn cannot_be_met(all: [Limit], chain: [Size]) -> Bool {
  every years: Years { not meets_chain(years, all, chain) }
}

pub spec fn meets_chain(years: Years, all: [Limit], chain: [Size]) -> Bool {
  every at in chain { at < all.size and meets(years, all[at]) }
}

// The years meet every limit but those that closed the loops of these conflicts.
pub spec fn meets_unblamed(years: Years, all: [Limit], found: [Conflict]) -> Bool {
  year_at(years, 0) == 0 and every at in 0..all.size {
    meets(years, all[at]) or any conflict in found { conflict.chain.first() == at }
  }
}

// Takes the limits in order, and returns a conflict for each that can't join those before it. Such
// a limit is then left out, so that one mistake doesn't hide the others.
pub fn find(slot_count: Size, all: [Limit]) -> List<Conflict> {
  require slot_count > 0

  // No conflict is a false alarm, and some years meet every limit that isn't left out.
  claim every conflict in result { cannot_be_met(all, conflict.chain) }
  claim any years: Years { meets_unblamed(years, all, result) }

  var search = Search.new(slot_count), found = List<Conflict>(), accepted = List<Limit>()
  for at in 0..all.size {
    invariant every done in 0..at {
      accepted.has(all[done]) or any conflict in found { conflict.chain.first() == done }
    }

    match search.add(all, at) {
      some(others) => {
        chain = [at] + others
        excess = excess_of(all, chain) else panic("the search blamed limits that can be met")
        found.push(Conflict { chain, excess })
      }
      none => accepted.push(all[at])
    }
  }

  years = search.years.map(year => year - search.years[0])
  if not are_met(years, accepted) { panic("the search missed a conflict") }
  found
}

// Returns by how much the chain's gaps exceed 0, if it's a loop and they do.
pub fn excess_of(all: [Limit], chain: [Size]) -> Int? {
  claim if result is not none { cannot_be_met(all, chain) }

  start = all[try chain.first()].early
  var slot = start, total = 0
  for at in chain {
    invariant every years: Years {
      if meets_chain(years, all, chain) {
        meets(years, Limit { early: start, late: slot, gap: total })
      }
    }

    if all[at].early != slot { return none }
    slot = all[at].late
    total += all[at].gap
  }

  if slot == start and total > 0 { total } else { none }
}

fn are_met(years: [Int], all: [Limit]) -> Bool {
  claim if result { meets_all(Years { by_slot: years }, all) }

  years[0] == 0 and all.all(limit => years[limit.late] - years[limit.early] >= limit.gap)
}

type Search {
  // A year for each slot, such that all the limits that were accepted are met.
  years: List<Int>,
  // For each slot, the accepted limits in which it's the late one.
  by_late: List<List<Size>>,
}

// Years only ever move earlier. Starting them far ahead of the calendar's slot keeps that one
// still, and moving it would move every dated year with it.
const far_future = 1 << 50

fn Search.new(slot_count: Size) -> Search {
  Search {
    years: List.filled_by(slot_count, slot => if slot == 0 { 0 } else { far_future }),
    by_late: List.filled(slot_count, List<Size>()),
  }
}

// A slot's new year, and the limit that forced it.
type Move { year: Int, cause: Size }

// Accepts a limit by moving years earlier, or else returns the rest of the loop that it closes.
fn Search.add(edit self, all: [Limit], added: Size) -> List<Size>? {
  var moves = Map<Size, Move>(), waiting = Deque<Size>()
  waiting.push_back(added)
  while waiting.pop_front() is some(at) {
    limit = all[at]
    year = @year_after(moves, limit.late) - limit.gap
    if year >= @year_after(moves, limit.early) { continue }
    if limit.early == all[added].late { return loop_back(all, moves, added, at) }

    moves[limit.early] = Move { year, cause: at }
    for next in @by_late[limit.early] { waiting.push_back(next) }
  }

  for slot, move in moves { @years[slot] = move.year }
  @by_late[all[added].late].push(added)
  none
}

fn Search.year_after(self, moves: Map<Size, Move>, slot: Size) -> Int {
  moves.get(slot)?.year else @years[slot]
}

fn loop_back(all: [Limit], moves: Map<Size, Move>, added: Size, closing: Size) -> List<Size> {
  var chain = List<Size>(), at = closing
  while at != added {
    chain.push(at)
    at = moves[all[at].late].cause
  }

  chain
}
