// Reads dates and ages. Where words could mean more or fewer years, they're given the wider
// meaning, and where they aren't understood to their end, they aren't read at all.
import ./gaps
import ./limits { Range, includes }
import ./numbers
import ./words { Cursor, Leeway, Token, months, word_set }

// How far off a year or an age may be when it's said to be "about" something.
pub const about_margin = 5

pub data Date {
  years: Range,
  // A census dates what it found, such as an age, and never a birth or a death that it mentions.
  is_census: Bool = false,
}

// An age in whole years, from `least` to `most`. "70 at least" has no most.
pub data Age { least: Int, most: Int? }

pub fn Age.describe(self) -> Text {
  most = @most else return "{@least} or more"
  if @least == most { "{@least}" } else { "{@least}–{most}" }
}

// A day, a season, a year or a decade. It `is_whole` if it has all of its years' days.
data Period { first: Int, last: Int, is_whole: Bool, is_census: Bool = false }

pub const about_words = [
  "about", "around", "circa", "c", "ca", "abt", "approximately", "approx", "roughly",
]

// After any other word, a number is likely to count something, as in "about 1500 miles".
const words_after_number = word_set(
  "in at on of to from near by with for as and but when while where after before during aged age "
    + "he she they his her their leaving according"
)

pub const census_verbs = ["lists", "shows", "records", "gives"]

// Reads a date such as "in 1820" or "before March 1851". With `may_be_bare`, "1820" will do.
pub fn read_date(edit cursor: Cursor, may_be_bare: Bool) -> Date? {
  cursor.attempt((edit it) => {
    start = it.at
    date = try date_phrase(edit it, may_be_bare)
    if not ends_number(it) { return none }
    Date { ..date, years: loosened(date.years, leeway_of(it.tokens[start..it.at])) }
  })
}

// Gathers all that's been said of how exact a number is, from its tokens.
pub fn leeway_of(tokens: [Token]) -> Leeway {
  var leeway = Leeway { is_about: tokens.any(token => about_words.has(token.word)) }
  for token in tokens { leeway = leeway.joined(token.leeway) }
  leeway
}

pub fn loosened(range: Range, leeway: Leeway) -> Range {
  // Words of uncertainty never rule a year out.
  claim every year: Int {
    if includes(range, year) { includes(result, year) }
  }

  margin = if leeway.is_about { about_margin } else { 0 }
  var wider = Range {}
  if range.first is some(first) and not leeway.may_be_less { wider.first = first - margin }
  if range.last is some(last) and not leeway.may_be_more { wider.last = last + margin }
  wider
}

fn date_phrase(edit cursor: Cursor, may_be_bare: Bool) -> Date? {
  if cursor.accept("between") {
    from = try period(edit cursor)
    if not cursor.accept("and") { return none }
    return from.joined(try period(edit cursor)).date()
  }

  if cursor.accept_any(["by", "in or before", "on or before"]) {
    return Date { years: Range { last: (try period(edit cursor)).last } }
  }

  if cursor.accept_any(["in or after", "on or after"]) {
    return Date { years: Range { first: (try period(edit cursor)).first } }
  }

  if cursor.accept_any(["before", "bef"]) {
    bound = try period(edit cursor)
    return Date { years: Range { last: if bound.is_whole { bound.first - 1 } else { bound.last } } }
  }

  if cursor.accept_any(["after", "aft"]) {
    bound = try period(edit cursor)
    return Date {
      years: Range { first: if bound.is_whole { bound.last + 1 } else { bound.first } },
    }
  }

  has_preposition = cursor.accept_any(["in or", "in", "on", "during", "at"])
  if not (has_preposition or about_words.has(cursor.peek()) or may_be_bare) { return none }

  var found = try period(edit cursor)
  while other_period(edit cursor, found) is some(other) { found = found.joined(other) }
  var date = found.date()
  if cursor.accept_any(["or later", "or after"]) { date.years.last = none }
  if cursor.accept_any(["or earlier", "or before"]) { date.years.first = none }
  date
}

// Reads the end of "1820 or 1821", "1820-25" or "1720/1".
fn other_period(edit cursor: Cursor, before: Period) -> Period? {
  cursor.attempt((edit it) => {
    if not it.accept_any(["or in", "or", "-", "–", "—", "/"]) { return none }
    digits = it.peek()
    if digits.size > 2 or months.has(it.peek(1)) { return period(edit it) }

    step = Int(10).pow(digits.size)
    year = before.last + (try digits.to_int() - before.last).floor_mod(step)
    it.at += 1
    Period { first: year, last: year, is_whole: true }
  })
}

pub const parts_of_year = [
  "early", "mid", "late", "start", "end", "spring", "summer", "autumn", "fall",
]

// Moves past "the spring of" or "3 May", but not past a winter, which is in two years.
pub fn skip_part_of_year(edit cursor: Cursor) {
  var ahead = copy cursor
  ahead.skip_any(["the"])
  start = ahead.at
  ahead.skip_any(parts_of_year)
  skip_day_and_month(edit ahead)
  if ahead.at == start { return }
  ahead.skip_any(["of"])
  cursor.at = ahead.at
}

fn period(edit cursor: Cursor) -> Period? {
  cursor.skip_any(about_words)
  has_article = cursor.accept("the")
  if cursor.accept("census of") or cursor.peek(1) == "census" {
    year = try numbers.year_of(cursor.peek())
    cursor.at += 1
    cursor.skip_any(["census"])
    return Period { first: year, last: year, is_whole: false, is_census: true }
  }

  start = cursor.at
  cursor.skip_any(parts_of_year)
  is_winter = cursor.accept("winter")
  skip_day_and_month(edit cursor)
  if cursor.at > start { cursor.skip_any(["of", ",", "-"]) }
  is_whole = cursor.at == start

  word = cursor.peek()
  cursor.at += 1
  if word.strip_suffix("0s") is some(stem) {
    // "The 1800s" may be a decade or a century.
    first = try numbers.year_of("{stem}0")
    return Period { first, last: first + (if first % 100 == 0 { 99 } else { 9 }), is_whole }
  }

  // In "the 1820 house", the year belongs to the house.
  if has_article and is_whole { return none }
  year = try numbers.year_of(word)
  is_iso = cursor.peek() is "-" | "/"
    and cursor.peek(2) == cursor.peek()
    and numbers.is_day(cursor.peek(1))
    and numbers.is_day(cursor.peek(3))
  if is_iso { cursor.at += 4 }
  spill = if is_winter { 1 } else { 0 }
  Period { first: year - spill, last: year + spill, is_whole: is_whole and not is_iso }
}

fn skip_day_and_month(edit cursor: Cursor) {
  if numbers.is_day(cursor.peek())
      and numbers.is_day(cursor.peek(2))
      and cursor.peek(1) == "/"
      and cursor.peek(3) == "/" {
    cursor.at += 4
  } else if numbers.is_day(cursor.peek()) {
    month_at = if cursor.peek(1) == "of" { 2 } else { 1 }
    if months.has(cursor.peek(month_at)) { cursor.at += month_at + 1 }
  } else if months.has(cursor.peek()) {
    cursor.at += if numbers.is_day(cursor.peek(1)) { 2 } else { 1 }
  }
}

fn Period.joined(self, other: Period) -> Period {
  Period { ..self, first: min(@first, other.first), last: max(@last, other.last) }
}

fn Period.date(self) -> Date {
  Date { years: Range { first: @first, last: @last }, is_census: @is_census }
}

// Whether what follows a number leaves its meaning alone.
fn ends_number(cursor: Cursor) -> Bool {
  next = cursor.peek()
  is_short_decade = cursor.peek(1).size == 3 and cursor.peek(1).ends_with("0s")
  if next is "and" | "to" | "," | "." | "—"
      and (cursor.peek(1).to_int() is not none or is_short_decade) {
    return next is "and" | "," and gaps.is_at_whole_gap(cursor.after(1))
  }

  if next == "to" and is_at_period(cursor.after(1)) { return false }
  if next is "," | "(" and cursor.peek(1) is "or" | "give" { return false }
  next is "" | "." | "," | ";" | ":" | "!" | "(" | ")" | "—"
    or words_after_number.has(next)
    or census_verbs.has(next)
    or gaps.is_at_whole_gap(cursor)
}

fn is_at_period(start: Cursor) -> Bool {
  var cursor = copy start
  period(edit cursor) is not none
}

// Reads an age such as "30", "about twenty-five", "30 or 31 years old" or "3 months".
pub fn read_age(edit cursor: Cursor) -> Age? {
  cursor.attempt((edit it) => {
    age = try age_phrase(edit it)
    if is_at_further_age(it) { none } else { age }
  })
}

// In "twenty and thirty" or "twenty to thirty", the first age isn't the whole of it.
fn is_at_further_age(start: Cursor) -> Bool {
  var cursor = copy start
  if not cursor.accept_any([", and", "and", "to", ",", "(", "—"]) { return false }
  if cursor.behind(1) == "and" and cursor.peek() is "over" | "more" { return true }
  cursor.skip_any(["aged", "age"])
  cursor.skip_any(["nearly", "almost", "over", "under"])
  cursor.skip_any(about_words)
  if numbers.read(edit cursor) is none { return false }

  // "Aged 70, two years after his wife" has just one, and so does "aged 70, one of six".
  if units_in_a_year(cursor.peek()) is not none {
    cursor.at += 1
    if cursor.accept_any(["old", "of age"]) { return true }
    if cursor.peek() is "after" | "before" { return false }
  }

  next = cursor.peek()
  is_link = words_after_number.has(next) or about_words.has(next) or next is "or" | "between"
  cursor.is_mark() or (is_link and next != "of")
}

// Reads an age, even if it's one of a list.
pub fn age_phrase(edit cursor: Cursor) -> Age? {
  cursor.attempt((edit it) => {
    start = it.at
    it.skip_any(["only", "just"])
    it.skip_any(about_words)
    first = try numbers.read(edit it)
    second = if it.accept("or") { try numbers.read(edit it) } else { first }
    stated = Range { first: min(first, second), last: max(first, second) }
    units = loosened(stated, leeway_of(it.tokens[start..it.at]))

    (fewest_a_year, most_a_year) = units_in_a_year(it.peek()) else (1, 1)
    has_unit = units_in_a_year(it.peek()) is not none
    if has_unit { it.at += 1 }
    is_old = has_unit and it.accept_any(["old", "of age"])

    // "Was one of them" and "was 30 years in service" aren't ages.
    is_a_span = has_unit
      and not is_old
      and it.peek() is "in" | "at" | "on" | "with" | "as" | "from"
      and not is_at_date(it, may_be_bare: false)
    if it.peek() == "of" or is_a_span or not ends_number(it) { return none }
    Age {
      least: max(units.first else 0, 0) / most_a_year,
      most: units.last.map(last => last / fewest_a_year),
    }
  })
}

// Reads the age in "was 30". Without an "old", it takes more to show that the number is an age, and
// not "two years her senior" or "one in a million".
pub fn read_bare_age(edit cursor: Cursor) -> Age? {
  cursor.attempt((edit it) => {
    age = try read_age(edit it)
    (last, next) = (it.behind(1), it.peek())
    is_plain = last is "old" | "age"
      or it.is_mark()
      or next is "and" | "but" | "when" | "while" | "according"
      or is_at_date(it, may_be_bare: false)
      or gaps.is_at_whole_gap(it)
    is_at_occasion = next is "at" | "on" or (next == "in" and it.after(1).is_capitalized())
    is_count = age.most == 1 or units_in_a_year(last) is not none
    if is_plain or (is_at_occasion and not is_count) { age } else { none }
  })
}

// Reads "aged 30" or "at the age of 30".
pub fn read_stated_age(edit cursor: Cursor) -> Age? {
  cursor.attempt((edit it) => {
    if not it.accept_any(["at the age of", "at age", "aged", "age"]) { return none }
    read_age(edit it)
  })
}

pub fn is_at_date(cursor: Cursor, may_be_bare: Bool) -> Bool {
  var ahead = copy cursor
  read_date(edit ahead, may_be_bare) is not none
}

table units_in_a_year(unit: Str) -> (Int, Int)? {
  "year" or "years"   => (1, 1)
  "month" or "months" => (12, 12)
  "week" or "weeks"   => (52, 53)
  "day" or "days"     => (365, 366)
  else                => none
}
