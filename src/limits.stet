// The arithmetic of years. Each unknown year has a numbered slot, and all that's known about them
// is a list of limits on their differences. Slot 0 is the calendar's year 0, so a date is a limit
// like any other.

// The year in slot `late` is at least `gap` after the one in `early`. A gap may be negative.
pub data Limit { early: Size, late: Size, gap: Int }

// A missing end means that the range is open on that side.
pub data Range { first: Int? = none, last: Int? = none }

// A year for each slot. Unlike a List<Int> in a claim, these may be of any size.
pub spec data Years { by_slot: List<Int> }

pub spec fn year_at(years: Years, slot: Int) -> Int { years.by_slot.get(slot) else 0 }

pub spec fn meets(years: Years, limit: Limit) -> Bool {
  year_at(years, limit.late) - year_at(years, limit.early) >= limit.gap
}

pub spec fn meets_all(years: Years, limits: [Limit]) -> Bool {
  year_at(years, 0) == 0 and every limit in limits { meets(years, limit) }
}

pub spec fn includes(range: Range, year: Int) -> Bool {
  (if range.first is some(first) { first <= year })
    and (if range.last is some(last) { year <= last })
}

pub spec fn includes_all(ranges: [Range], years: Years) -> Bool {
  every slot in 0..ranges.size { includes(ranges[slot], year_at(years, slot)) }
}

pub spec fn can_be_met(limits: [Limit]) -> Bool {
  any years: Years { meets_all(years, limits) }
}

// Whether some years meet all of the limits, with this one in this slot.
pub spec fn is_possible(limits: [Limit], slot: Int, year: Int) -> Bool {
  any years: Years { meets_all(years, limits) and year_at(years, slot) == year }
}

// Returns a range for each slot. It may panic if the limits can't all be met.
pub fn narrow(slot_count: Size, limits: [Limit]) -> List<Range> {
  require slot_count > 0
  claim result.size == slot_count
  claim every years: Years {
    if meets_all(years, limits) { includes_all(result, years) }
  }

  // No range could be narrower.
  claim if can_be_met(limits) {
    every slot in 0..slot_count {
      every year: Int {
        if includes(result[slot], year) { is_possible(limits, slot, year) }
      }
    }
  }

  var ranges = List.filled(slot_count, Range {})
  ranges[0] = Range { first: 0, last: 0 }

  // A bound passes through each slot at most once on its way, unless the limits conflict.
  for round in 0..slot_count {
    // Sweeping both ways carries a bound up or down a long line of descent in one round.
    if not sweep(edit ranges, limits, is_backward: round % 2 == 1) {
      prove every years: Years {
        every slot in 0..slot_count {
          every year: Int {
            if meets_all(years, limits) and includes(ranges[slot], year) {
              is_possible(limits, slot, year)
            }
          }
        }
      } by {
        settled_years_are_possible(ranges, limits, years, slot, year)
      }

      return ranges
    }
  }

  panic("the limits conflict")
}

spec fn is_pinned(range: Range) -> Bool {
  range.first is some(first) and first >= 0 and range.last is some(last) and last <= 0
}

// Returns whether any range has changed.
fn sweep(edit ranges: [Range], limits: [Limit], is_backward: Bool) -> Bool {
  claim every years: Years {
    if meets_all(years, limits) and includes_all(old ranges, years) { includes_all(ranges, years) }
  }

  claim if ranges.size > 0 and is_pinned((old ranges)[0]) { is_pinned(ranges[0]) }
  claim result or every limit in limits { is_settled(ranges, limit) }

  var has_changed = false
  for step in 0..limits.size {
    invariant has_changed or every at in 0..limits.size {
      if (if is_backward { at >= limits.size - step } else { at < step }) {
        is_settled(ranges, limits[at])
      }
    }

    limit = limits[if is_backward { limits.size - 1 - step } else { step }]
    if tighten(edit ranges, limit) { has_changed = true }
  }

  has_changed
}

// Whether the ranges already show all that follows from this limit.
spec fn is_settled(ranges: [Range], limit: Limit) -> Bool {
  limit.early < ranges.size
    and limit.late < ranges.size
    and (if ranges[limit.early].first is some(early) {
      ranges[limit.late].first is some(late) and late >= early + limit.gap
    })
    and (if ranges[limit.late].last is some(late) {
      ranges[limit.early].last is some(early) and late >= early + limit.gap
    })
}

spec fn nearest_in(range: Range, year: Int) -> Int {
  raised = max(year, range.first else year)
  min(raised, range.last else raised)
}

// Take any years that meet the limits, move them all alike so that the slot has the wanted year,
// and then bring each back to the nearest in its range. They still meet the limits.
proof fn settled_years_are_possible(
  ranges: [Range],
  limits: [Limit],
  years: Years,
  slot: Int,
  year: Int,
) {
  require ranges.size > 0 and is_pinned(ranges[0]) and includes_all(ranges, years)
  require every limit in limits { is_settled(ranges, limit) }
  require meets_all(years, limits) and 0 <= slot < ranges.size and includes(ranges[slot], year)
  claim is_possible(limits, slot, year)

  shift = year - year_at(years, slot)
  moved = Years {
    by_slot: range_list(0, ranges.size)
      .map(at => nearest_in(ranges[at], year_at(years, at) + shift)),
  }

  prove meets_all(moved, limits) and year_at(moved, slot) == year
}

fn tighten(edit ranges: [Range], limit: Limit) -> Bool {
  claim every years: Years {
    if meets(years, limit) and includes_all(old ranges, years) { includes_all(ranges, years) }
  }

  claim if ranges.size > 0 and is_pinned((old ranges)[0]) { is_pinned(ranges[0]) }
  claim result or (ranges == old ranges and is_settled(ranges, limit))

  var has_changed = false
  if ranges[limit.early].first is some(early) {
    first = early + limit.gap
    if not (ranges[limit.late].first is some(known) and known >= first) {
      ranges[limit.late].first = first
      has_changed = true
    }
  }

  if ranges[limit.late].last is some(late) {
    last = late - limit.gap
    if not (ranges[limit.early].last is some(known) and known <= last) {
      ranges[limit.early].last = last
      has_changed = true
    }
  }

  has_changed
}

pub fn Range.joined(self, other: Range) -> Range {
  claim every year: Int {
    if includes(self, year) or includes(other, year) { includes(result, year) }
  }

  var wider = Range {}
  if (@first, other.first) is (some(a), some(b)) { wider.first = min(a, b) }
  if (@last, other.last) is (some(a), some(b)) { wider.last = max(a, b) }
  wider
}

// Returns the years that are in both, if there are any.
pub fn Range.overlap(self, other: Range) -> Range? {
  claim every year: Int {
    (includes(self, year) and includes(other, year))
      == (result is some(shared) and includes(shared, year))
  }

  claim if result is some(shared) { includes(shared, shared.first else shared.last else 0) }

  var shared = Range { first: @first else other.first, last: @last else other.last }
  if (@first, other.first) is (some(a), some(b)) { shared.first = max(a, b) }
  if (@last, other.last) is (some(a), some(b)) { shared.last = min(a, b) }
  if (shared.first, shared.last) is (some(first), some(last)) and first > last { return none }
  shared
}

// Whether someone who reads this text would take it for this range.
pub spec fn reads_as(text: [u8], range: Range) -> Bool {
  if text == "unknown" { return range.first is none and range.last is none }
  if text.strip_suffix(" or later") is some(first) {
    return is_year(first, range.first) and range.last is none
  }

  if text.strip_suffix(" or earlier") is some(last) {
    return range.first is none and is_year(last, range.last)
  }

  if parsed_int(text) is some(year) { return range.first == year and range.last == year }
  any dash in 0..text.size {
    text[dash..].strip_prefix("–") is some(last)
      and is_year(text[..dash], range.first)
      and is_year(last, range.last)
  }
}

pub spec fn is_year(digits: [u8], year: Int?) -> Bool {
  year is some(known) and parsed_int(digits) == known
}

pub fn Range.describe(self) -> Text {
  claim reads_as(result, self)

  proof int_reads_back(@first else 0, 0)
  proof int_reads_back(@last else 0, 0)
  match (@first, @last) {
    (some(first), some(last)) => if first == last { "{first}" } else { "{first}–{last}" }
    (some(first), none) => "{first} or later"
    (none, some(last)) => "{last} or earlier"
    (none, none) => "unknown"
  }
}
