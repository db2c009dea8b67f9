// Reads how far one event is from another. That's a range of calendar years, negative for "before".
import ./dates { about_margin, about_words }
import ./limits { Range, includes }
import ./numbers
import ./syntax { is_at_person, is_at_thing, is_verb }
import ./words { Cursor, Leeway, Token, months, time_words, word_set }

pub type Direction = before | after

// A gap of unknown size gives only the order, and allows the same year.
pub const any_size = Range { first: 0 }

const within_a_year = Range { first: 0, last: 1 }

// Returns how far apart two events are, if one is a gap of this size before or after the other.
pub fn Direction.apart(self, size: Range) -> Range {
  claim every years: Int {
    includes(result, years) == includes(size, if self is :after { years } else { -years })
  }

  match self {
    :after => size
    :before => Range { first: size.last.map(last => -last), last: size.first.map(first => -first) }
  }
}

// Returns on which side of the other event it is. "The same year" is on neither.
pub fn direction_of(apart: Range) -> Direction? {
  is_after = apart.first is some(first) and first >= 0
  is_before = apart.last is some(last) and last <= 0
  if is_after == is_before { none } else if is_after { :after } else { :before }
}

// What a gap counts from.
pub type Origin =
  // The event that was just told, as in "two years later".
  | told
  // Whatever the next words name, as in "two years after".
  | named
  // Either of those, as in "the same year B died".
  | told_or_named
  // The birth of whoever follows "older than".
  | compared

pub data Gap {
  // This is none if it's known to be a gap, but not how far it goes in which direction.
  apart: Range?,
  origin: Origin,
  // Whether it has no words for its size.
  is_bare: Bool = false,
}

// Reads a gap, as far as the words for the event that it counts from.
pub fn read(edit cursor: Cursor) -> Gap? {
  if not may_be_at_gap(cursor) { return none }
  cursor.attempt(calendar_gap) else cursor.attempt(measured_gap)
}

const key_words = word_set(
  "later earlier after before afterwards afterward thereafter previously beforehand following next "
    + "previous preceding year month day than within apart ago"
)

// All the words but numbers and units that can lead up to a gap's first key word.
const leading_words = word_set("then no and of . that same older younger")
  .union(vague_measures)
  .union(words_in_measure)
  .union(links_in_measure)
  .union(months)
  .union(Set.of((about_words[..] + dates.parts_of_year[..]).map(word => Text(word))))

// A gap is looked for at nearly every word of a sentence that may have one, so this has to be
// quick.
pub fn may_be_at_gap(cursor: Cursor) -> Bool {
  for token in cursor.tokens.last_items(max(cursor.tokens.size - cursor.at, 0)) {
    if key_words.has(token.word) { return true }
    if not (leading_words.has(token.word) or numbers.is_number(token.word) or is_unit(token.word)) {
      return false
    }
  }

  false
}

// Most sentences have no gap, and this is quick to tell so.
pub fn may_have_gap(tokens: [Token]) -> Bool { tokens.any(token => key_words.has(token.word)) }

// This is true at "two years later", but not at "later" or at "years later", which may only be the
// end of a gap.
pub fn is_at_whole_gap(start: Cursor) -> Bool {
  var cursor = copy start
  not is_unit(start.peek()) and read(edit cursor) is some(gap) and not gap.is_bare
}

// Reads "the following year", "in May of that year" or "the year that".
fn calendar_gap(edit cursor: Cursor) -> Gap? {
  start = cursor.at
  if cursor.accept_any(["later in the year", "earlier in the year"]) {
    return Gap { apart: same_year(cursor.tokens[start..cursor.at]), origin: :told }
  }

  cursor.skip_any(["later", "earlier", "early", "late"])
  cursor.skip_any(["in", "on", "during"])
  cursor.skip_any(about_words)
  dates.skip_part_of_year(edit cursor)
  direction: Direction = if cursor.accept_any(["the following", "the next", "next"]) {
    :after
  } else if cursor.accept_any(["the previous", "the preceding"]) {
    :before
  } else {
    origin = try read_same_year(edit cursor)
    return Gap { apart: same_year(cursor.tokens[start..cursor.at]), origin }
  }

  unit = cursor.peek()
  if not (time_words.has(unit) or months.has(unit)) or unit == "time" { return none }
  cursor.at += 1
  size = size_of_next(unit, dates.leeway_of(cursor.tokens[start..cursor.at]))
  Gap { apart: size.map(it => direction.apart(it)), origin: :told }
}

fn read_same_year(edit cursor: Cursor) -> Origin? {
  is_same = cursor.accept("the same")
  is_that = not is_same and cursor.accept_any(["that same", "that very", "that"])
  if not (is_same or is_that or cursor.accept("the")) { return none }
  if not cursor.accept_any(["year", "month", "day"]) { return none }

  if cursor.accept_any(["that", "in which"]) { return :named }
  if cursor.behind(2) == "same" and cursor.accept("as") { return :named }
  if is_that { return :told }
  if is_same {
    return if is_at_person(cursor) { :told_or_named } else { :told }
  }

  if cursor.accept_any(["of", "when"]) or is_at_person(cursor) { :named } else { none }
}

fn same_year(phrase: [Token]) -> Range? {
  leeway = dates.leeway_of(phrase)
  if leeway.may_be_less or leeway.may_be_more { return none }
  dates.loosened(Range { first: 0, last: 0 }, leeway)
}

// Returns the size of "the next year" or "the day before".
fn size_of_next(unit: Str, leeway: Leeway) -> Range? {
  if leeway.may_be_less and leeway.may_be_more { return none }
  margin = if leeway.is_about { about_margin } else { 0 }
  if unit == "year" { return years_around(1, margin, leeway) }
  is_short = unit is "day" | "week" | "month" | "morning" | "evening"
  if is_short and not leeway.may_be_more { within_a_year } else { any_size }
}

// Reads "two years later", "soon after" or "three years older than".
fn measured_gap(edit cursor: Cursor) -> Gap? {
  start = cursor.at
  if not skip_measure(edit cursor) { return none }
  measure = cursor.tokens[start..cursor.at]
  has_unit = measure.any(token => is_unit(token.word))
  (direction, origin) = read_direction(edit cursor) else {
    // "Within a year of B" and "two years apart" are gaps, but don't say which event came first.
    is_gap = has_unit and (cursor.accept_any(["apart", "ago"]) or measure[0].word == "within")
    return if is_gap { Gap { apart: none, origin: :named } } else { none }
  }

  // "A much later house" has no gap, though "two years later still" has.
  if origin is :told and is_at_thing(cursor) and not has_unit { return none }

  leeway = dates.leeway_of(cursor.tokens[start..cursor.at])
  apart = size_of(measure, leeway).map(size => direction.apart(size))
  Gap { apart, origin, is_bare: measure.is_empty() }
}

fn read_direction(edit cursor: Cursor) -> (Direction, Origin)? {
  if cursor.accept("older than") { return (:before, :compared) }
  if cursor.accept("younger than") { return (:after, :compared) }
  if cursor.accept_any(["later", "afterwards", "afterward", "thereafter"]) {
    return (:after, if cursor.accept("than") { :named } else { :told })
  }

  if cursor.accept_any(["earlier", "previously", "beforehand"]) {
    return (:before, if cursor.accept("than") { :named } else { :told })
  }

  // "Soon after 1820" is a date.
  direction = try Direction.from_name(cursor.peek())
  if dates.is_at_date(cursor, may_be_bare: false) { return none }
  cursor.at += 1
  is_after_that = cursor.peek() is "that" | "this"
    and (is_at_end_of_gap(cursor.after(1)) or is_at_person(cursor.after(1)))
  if is_after_that { cursor.at += 1 }
  (direction, if is_after_that or is_at_end_of_gap(cursor) { :told } else { :named })
}

const words_after_gap =
  word_set(". , ; : ! ( ) — and but when while where aged in at on near to of")

// This is true after "the year before" if that doesn't go on to say before what.
fn is_at_end_of_gap(cursor: Cursor) -> Bool {
  words_after_gap.has(cursor.peek()) or (is_verb(cursor.peek()) and not cursor.is_capitalized())
}

// The most days that there are in one of these.
table days_in(unit: Str) -> Int? {
  "day" or "days"             => 1
  "week" or "weeks"           => 7
  "fortnight" or "fortnights" => 14
  "month" or "months"         => 31
  else                        => none
}

fn is_unit(word: Str) -> Bool {
  days_in(word) is not none
    or word.trim_suffix("s") is "year" | "decade" | "generation" | "hour" | "minute" | "century"
}

// These are a measure by themselves, as in "soon after" and "a little older".
const vague_measures = word_set(
  "soon shortly long just only immediately directly straight right well much little while time "
    + "sometime bit lot slightly far considerably somewhat"
)

// These begin a measure, or are inside one.
const words_in_measure = word_set(
  "a an the some few several many couple half quarter more less fewer over under nearly almost "
    + "barely scarcely hardly exactly precisely at least most very short good full fully whole hundred "
    + "dozen up upwards within between in on during all best easily say"
)

// These are only inside one.
const links_in_measure = word_set("or to than so odd - – — / ½")

pub fn is_measure_word(word: Str) -> Bool {
  is_unit(word) or vague_measures.has(word) or words_in_measure.has(word) or about_words.has(word)
}

// Moves past all the words for a gap's size, so that "more than two years" and "two and a half
// years" aren't taken for their last few. Returns false if they can't be the whole of a measure.
fn skip_measure(edit cursor: Cursor) -> Bool {
  var has_unit = false, follows_count = false
  start = cursor.at
  if cursor.peek() == "while" { return false }
  cursor.skip_any(["no more than", "no less than", "no fewer than"])
  loop {
    word = cursor.peek()
    is_link = cursor.at > start and (links_in_measure.has(word) or is_at_rest_of_count(cursor))

    // In "30 two years later" and "30 a year later", the 30 is something else.
    if follows_count and not (is_link or is_unit(word) or word is "hundred" | "dozen" | "more") {
      break
    }

    follows_count = numbers.read(edit cursor) is not none
    if follows_count { continue }
    if not (is_link or is_measure_word(word)) { break }
    if is_unit(word) { has_unit = true }
    cursor.at += 1
  }

  last = cursor.behind(1)
  cursor.at == start
    or is_unit(last)
    or vague_measures.has(last)
    or (has_unit and (follows_count or last is "half" | "so" | "more" | "less"))
}

// This is true inside "2.5 years", "a year and a half" and "two years and three months", but not
// in "worked ten years and a year later".
fn is_at_rest_of_count(cursor: Cursor) -> Bool {
  (before, after) = (cursor.behind(1), cursor.peek(1))
  if cursor.peek() == "of" { return before is "couple" | "quarter" | "upwards" | "all" }
  if cursor.peek() == "." {
    return before.to_int() is not none and after.to_int() is not none
  }

  cursor.peek() == "and"
    and (cursor.peek(2) == "half"
      or before == "hundred"
      or cursor.behind(2) == "between"
      or (is_unit(before) and days_in(cursor.peek(2)) is not none))
}

// Returns how many calendar years a measure allows.
fn size_of(measure: [Token], said: Leeway) -> Range? {
  var cursor = Cursor { tokens: measure }, leeway = said
  if cursor.accept_any(["at least", "at the least", "at the very least"]) {
    leeway.may_be_more = true
  }

  if cursor.accept_any(["at most", "at the most", "at the very most"]) { leeway.may_be_less = true }
  if leeway.may_be_less and leeway.may_be_more { return none }

  cursor.skip_any(["just", "only", "exactly", "precisely"])
  cursor.skip_any(about_words)
  if cursor.accept_any(["the", "in the", "on the"]) {
    return if cursor.after(1).is_done() { size_of_next(cursor.peek(), leeway) } else { any_size }
  }

  if numbers.is_number(cursor.peek(1)) and cursor.accept("some") { leeway.is_about = true }

  var ahead = copy cursor
  if read_count(edit ahead) is some(count)
      and ahead.accept_any(["year", "years"])
      and ahead.is_done() {
    return years_around(count, if leeway.is_about { about_margin } else { 1 }, leeway)
  }

  days = most_days(cursor, leeway) else return any_size
  size_of_days(days)
}

fn read_count(edit cursor: Cursor) -> Int? {
  count = if cursor.accept("a") { 1 } else { try numbers.read(edit cursor) }
  if not cursor.accept("hundred") { return count }
  100 * count + (if cursor.accept("and") { try numbers.read(edit cursor) } else { 0 })
}

// Returns the years within a margin of a count. "At least" and "at most" keep just one end.
fn years_around(count: Int, margin: Int, leeway: Leeway) -> Range {
  claim every years: Int {
    includes(result, years)
      == (years >= 0
        and (leeway.may_be_less or years >= count - margin)
        and (leeway.may_be_more or years <= count + margin))
  }

  // However the count was rounded, and whichever days the events were on, the gap allows them.
  claim every from: Size {
    every to: Size {
      if margin >= 1 and from <= to and 365 * (count - 1) <= to - from <= 365 * (count + 1) {
        includes(result, to / 365 - from / 365)
      }
    }
  }

  var size = any_size
  if not leeway.may_be_less { size.first = max(count - margin, 0) }
  if not leeway.may_be_more { size.last = count + margin }
  size
}

// Returns the most days that "three weeks", "a few months" or "a day or two" can come to.
fn most_days(start: Cursor, leeway: Leeway) -> Int? {
  var cursor = copy start, count = 1
  if cursor.accept_any(["a few", "a couple of"]) {
    count = 6
  } else if cursor.attempt(read_count) is some(stated) {
    count = stated
  } else {
    // "Some months" may be more than twelve.
    cursor.skip_any(["some", "several"])
    if cursor.peek() == "months" { return none }
  }

  if cursor.accept_any(["or", "to", "-", "–"]) { count = max(count, try read_count(edit cursor)) }
  days = try days_in(cursor.peek())
  cursor.at += 1
  if cursor.accept("or") { count = max(count, try read_count(edit cursor)) }
  if leeway.may_be_more or not cursor.is_done() { return none }
  days * (count + (if leeway.is_about { about_margin } else { 0 }))
}

// Returns the calendar years between two events that are at most this many days apart.
fn size_of_days(days: Int) -> Range {
  claim every from: Size {
    every to in from..=from + days { includes(result, to / 365 - from / 365) }
  }

  if days < 365 { within_a_year } else { any_size }
}

// Returns words that go between two events, such as "1–3 years after".
pub fn describe(apart: Range) -> Text {
  match (apart.first, apart.last) {
    (some(0), some(0)) => "in the same year as"
    (some(0), none) => "in the same year as, or after,"
    (none, some(0)) => "in the same year as, or before,"
    (some(first), _) if first >= 0 => "{describe_size(first, apart.last)} after"
    (_, some(last)) if last <= 0 => "{describe_size(-last, apart.first.map(it => -it))} before"
    (some(first), some(last)) => "from {-first} years before to {last} years after"
    (none, some(last)) => "no later than {describe_size(last, last)} after"
    else => panic("no gap is open at its later end and reaches back")
  }
}

fn describe_size(least: Int, most: Int?) -> Text {
  known = most else return "{least} or more years"
  if least == known { least.with_noun("year", "years") } else { "{least}–{known} years" }
}
