// The arithmetic of years. Each unknown year has a numbered slot, and all that's known about them
// is a list of limits on their differences. Slot 0 is the calendar's year 0, so a date is a limit
// like any other.

// The year in slot `late` is at least `gap` after the one in `early`. A gap may be negative.
pub data Limit { early: Size, late: Size, gap: Int }

// A missing end means that the range is open on that side.
pub data Range { first: Int? = none, last: Int? = none }

pub spec fn year_at(years: [Int], slot: Int) -> Int { years.get(slot) else 0 }

pub spec fn meets(years: [Int], limit: Limit) -> Bool {
  year_at(years, limit.late) - year_at(years, limit.early) >= limit.gap
}

pub spec fn meets_all(years: [Int], limits: [Limit]) -> Bool {
  year_at(years, 0) == 0 and every limit in limits { meets(years, limit) }
}

pub spec fn includes(range: Range, year: Int) -> Bool {
  (if range.first is some(first) { first <= year })
    and (if range.last is some(last) { year <= last })
}

pub spec fn includes_all(ranges: [Range], years: [Int]) -> Bool {
  every slot in 0..ranges.size { includes(ranges[slot], year_at(years, slot)) }
}

// Returns a range for each slot. If the limits can all be met, no range could be narrower.
pub fn narrow(slot_count: Size, limits: [Limit]) -> List<Range> {
  require slot_count > 0
  claim result.size == slot_count
  claim every years: List<Int> {
    if meets_all(years, limits) { includes_all(result, years) }
  }

  var ranges = List.filled(slot_count, Range {})
  ranges[0] = Range { first: 0, last: 0 }

  // A bound passes through each slot at most once on its way, unless the limits conflict.
  for round in 0..slot_count {
    var has_changed = false
    for step in 0..limits.size {
      // Sweeping both ways carries a bound up or down a long line of descent in one round.
      limit = limits[if round % 2 == 0 { step } else { limits.size - 1 - step }]
      if tighten(edit ranges, limit) { has_changed = true }
    }

    if not has_changed { break }
  }

  ranges
}

fn tighten(edit ranges: [Range], limit: Limit) -> Bool {
  claim every years: List<Int> {
    if meets(years, limit) and includes_all(old ranges, years) { includes_all(ranges, years) }
  }

  var has_changed = false
  if ranges[limit.early].first is some(early) {
    first = early + limit.gap
    if not (ranges[limit.late].first is some(known) and known >= first) {
      ranges[limit.late].first = first
      has_changed = true
    }
  }

  if ranges[limit.late].last is some(late) {
    last = late - limit.gap
    if not (ranges[limit.early].last is some(known) and known <= last) {
      ranges[limit.early].last = last
      has_changed = true
    }
  }

  has_changed
}

pub fn Range.joined(self, other: Range) -> Range {
  claim every year: Int {
    if includes(self, year) or includes(other, year) { includes(result, year) }
  }

  var wider = Range {}
  if (@first, other.first) is (some(a), some(b)) { wider.first = min(a, b) }
  if (@last, other.last) is (some(a), some(b)) { wider.last = max(a, b) }
  wider
}

pub fn Range.describe(self) -> Text {
  match (@first, @last) {
    (some(first), some(last)) => if first == last { "{first}" } else { "{first}–{last}" }
    (some(first), none) => "{first} or later"
    (none, some(last)) => "{last} or earlier"
    (none, none) => "unknown"
  }
}
