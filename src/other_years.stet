// The words around a date that give its event other years, or give the date to something else.
part of grammar

// The second half of "after 1820 but before 1830". It `has_pause` if a comma comes first.
type OtherEnd { years: Range, is_after_but: Bool, has_pause: Bool }

// Reads the second half of a date with two ends, which may come in either order.
fn read_other_end(edit cursor: Cursor, first: Range) -> OtherEnd? {
  cursor.attempt((edit it) => {
    skip_place(edit it)
    has_pause = it.accept(",")
    is_after_but = it.accept("but")
    if not (is_after_but or it.accept("and")) { return none }

    years = (try dates.read_date(edit it, may_be_bare: false)).years
    (lower, upper) = if first.last is none { (first, years) } else { (years, first) }
    if lower.last is not none or upper.first is not none { return none }
    OtherEnd { years, is_after_but, has_pause }
  })
}

// Does the same after a verb, where the second date may instead open the next clause, as in "was
// born after 1820, but before 1830 his father died".
fn read_closing_end(edit cursor: Cursor, first: Range) -> OtherEnd? {
  cursor.attempt((edit it) => {
    end = try read_other_end(edit it, first)

    // In "after 1820, and before 1830 but after 1810, B left", the last two may be the pair.
    var ahead = copy it
    third = read_other_end(edit ahead, end.years)
    if end.has_pause and third is some(next) and end.years.overlap(next.years) is not none {
      return none
    }

    is_closed = if it.peek() == "," and is_verb(it.peek(1)) {
      end.is_after_but or not end.has_pause or is_at_dated_verb(it)
    } else {
      not is_at_next_clause(it, end.has_pause)
    }

    if is_closed { end } else { none }
  })
}

// No clause opens inside words that lead up to the main one, such as "Born after 1820 but before
// 1830," or "When A died after 1850 but before 1860,".
fn read_end_of_event(edit cursor: Cursor, first: Range, is_leading: Bool) -> Range? {
  if is_leading { return read_other_end(edit cursor, first)?.years }
  read_closing_end(edit cursor, first)?.years
}

// Passes over a second end that doesn't count, where it would be taken for the date of the next
// verb, as in "emigrated after 1820 and before 1830, died in 1890".
fn skip_other_end(edit cursor: Cursor, first: Range) -> Bool {
  var ahead = copy cursor
  is_stray = read_other_end(edit ahead, first) is not none and is_at_dated_verb(ahead)
  if is_stray { cursor.at = ahead.at }
  is_stray
}

// Finds the comma after an unread "before 1857 but after 1852,", so that its second end doesn't
// open the main clause.
fn end_of_both_ends(start: Cursor) -> Size? {
  var cursor = copy start
  first = try dates.read_date(edit cursor, may_be_bare: false)
  _ = try read_other_end(edit cursor, first.years)
  if cursor.peek() == "," { cursor.at } else { none }
}

// Reads a date that comes before its subject or its verb. `before` is the word before its clause.
fn Reader.opening_date(edit self, before: Str) -> Date? {
  date = try dates.read_date(edit @cursor, may_be_bare: true)
  var ahead = copy @cursor
  end = read_other_end(edit ahead, date.years) else return date

  // Inside a sentence, the first date may be left over from the clause before.
  if before == "," or (end.has_pause and before is not "." | ";") { return date }
  @cursor.at = ahead.at
  if date.years.overlap(end.years) is some(years) { return Date { years } }

  @drop_date(date, @cursor.at)
  @cursor.skip_any([","])
  none
}

// This is true at ", died in 1890".
fn is_at_dated_verb(cursor: Cursor) -> Bool {
  cursor.peek() == ","
    and is_verb(cursor.peek(1))
    and rest_of_part(cursor).any(token => numbers.year_of(token.word) is not none)
}

// Whether a subject or a verb follows a date. If the date `has_pause` before it, any noun with
// "the" may be a subject.
fn is_at_next_clause(start: Cursor, has_pause: Bool) -> Bool {
  var cursor = copy start
  cursor.skip_any([","])

  // An age may stand between a clause's date and its subject.
  if cursor.accept_any(["at the age of", "at age", "aged"]) {
    while cursor.peek() is not "," | ";" | "." { cursor.at += 1 }
    cursor.skip_any([","])
  }

  if cursor.peek() is "" | "he" | "she" | "they" | "his" | "her" | "their" { return true }
  if has_pause and cursor.accept("the") and kinship.read_term(edit cursor) is none { return true }

  part = Cursor { tokens: rest_of_part(start) }
  for at, token in part.tokens {
    is_adjective = part.after(at).behind(1) is "a" | "an" | "the"
    if is_verb(token.word) and not (token.is_capitalized or is_adjective) { return true }
    if token.word is "he" | "she" | "they" { return true }
  }

  false
}

fn rest_of_part(cursor: Cursor) -> [Token] {
  rest = cursor.tokens[cursor.at..]
  end = rest.find_where(token => ends_part(token) or token.word is ")" | "that" | "which" | "where")
  rest[..end else rest.size]
}

// Reads the rest of "in 1820, in 1822 and at Leeds in 1825", and returns a range that has them all.
// Unless they `may_be_each` person's, they have to be rivals, as in "in 1820 at Leeds or in 1822".
fn read_other_years(edit cursor: Cursor, first: Range, may_be_each: Bool) -> Range? {
  cursor.attempt((edit it) => {
    var years = first, is_last = false, is_rival = false
    skip_place(edit it)
    if it.accept_any([", according to", "according to"]) {
      while not it.is_mark() and it.peek() is not "or" | "but" | "and" { it.at += 1 }
    }

    while not is_last {
      is_rival = it.accept_any([", or", "or", "("])
      is_last = is_rival
        or it.accept_any([", but", "but"])
        or (may_be_each and it.accept_any([", and", "and"]))
      if not is_last and not it.accept(",") { return none }
      skip_place(edit it)
      years = years.joined((try dates.read_date(edit it, may_be_bare: true)).years)
    }

    if is_rival { return years }

    // In "and in 1845 moved to York", the date opens something new.
    rest = it.tokens[it.at..]
    part = rest[..rest.find_where(ends_part) else rest.size]
    if part.any(token => token.mention is not none or is_verb(token.word)) { none } else { years }
  })
}

// In "A and B died in 1850 and soon after" or "in 1850, B in 1860", the first year isn't
// everyone's.
fn Reader.is_at_vague_other_year(self, subjects: [Person]) -> Bool {
  var cursor = copy @cursor
  skip_place(edit cursor)
  has_and = cursor.accept_any([", and", "and"])
  if not has_and and not cursor.accept(",") { return false }
  if cursor.mention() is some(at) and subjects.has(@mentions[at].person) {
    return dates.is_at_date(cursor.after(1), may_be_bare: true)
  }

  rest = cursor.tokens[cursor.at..]
  part = rest[..rest.find_where(token => token.is_mark() or ends_part(token)) else rest.size]
  has_and
    and part.any(token => token.word is "later" | "earlier" | "after" | "afterwards" | "following")
    and not part.any(token => is_verb(token.word))
}

fn skip_place(edit cursor: Cursor) {
  if cursor.peek() is not "at" | "in" or dates.is_at_date(cursor, may_be_bare: true) { return }
  cursor.at += 1
  while cursor.is_capitalized() { cursor.at += 1 }
}

// Reads the whole date of one birth or death.
fn read_date_and_rivals(edit cursor: Cursor, may_be_bare: Bool, is_leading: Bool = false) -> Date? {
  cursor.attempt((edit it) => {
    date = try dates.read_date(edit it, may_be_bare)
    var years = date.years
    if read_end_of_event(edit it, years, is_leading) is some(end) { years = try years.overlap(end) }
    years = read_other_years(edit it, years, may_be_each: false) else years
    if offers_other_time(it) { none } else { Date { ..date, years } }
  })
}

// Whether the words after a date go on to another time, as in "at Leeds or a year later".
fn offers_other_time(start: Cursor) -> Bool {
  var cursor = copy start, is_choice = false, has_place = false
  while not ends_details(cursor) {
    if is_choice and is_at_other_time(cursor, has_place) { return true }
    if numbers.year_of(cursor.peek()) is not none { return false }
    if cursor.is_mark() { is_choice = false }
    if cursor.is_capitalized() { has_place = true }
    if cursor.peek() == "or" and not is_at_idle_or(cursor) {
      (is_choice, has_place) = (true, false)
    }

    cursor.at += 1
  }

  false
}

fn ends_details(cursor: Cursor) -> Bool {
  token = cursor.tokens.get(cursor.at) else return true
  ends_part(token)
    or token.word is ")" | "where"
    or (is_at_verb_form(cursor) and not time_words.has(token.word))
}

// "A day or two after B" and "before or after the move" don't question the year.
fn is_at_idle_or(cursor: Cursor) -> Bool {
  (before, after) = (cursor.behind(1), cursor.peek(1))
  ends_amount = (is_count(after) or after is "so" | "more") and not time_words.has(cursor.peek(2))
  is_amount = (is_count(before) and is_count(after)) or (time_words.has(before) and ends_amount)
  is_amount or prepositions.has(before) or before == "sooner"
}

// This is true at a word that makes a time of what follows an "or", which `has_place` if a name has
// come between them.
fn is_at_other_time(cursor: Cursor, has_place: Bool) -> Bool {
  (before, word) = (cursor.behind(1), cursor.peek())
  var ahead = copy cursor
  match word {
    _ if cursor.is_capitalized() => false
    "later" | "earlier" | "sooner" | "afterward" | "afterwards" | "thereafter" | "beforehand" =>
      true

    // "Or typhus after a long illness" and "or York a year after B" offer no time.
    "after" | "before" => {
      is_timed = before is "or" | "soon" | "shortly" | "just" | "sometime" or time_words.has(before)
      (is_timed and not has_place) or cursor.is_mark(1) or ends_details(cursor.after(1))
    }
    "next" | "following" | "previous" | "preceding" => {
      ahead.at += 1
      skip_time_words(edit ahead)
    }
    else => (before == "or" and skip_time_words(edit ahead))
      or (numbers.year_of(word) is not none and before != "of")
  }
}

// This is true of "of wounds from Waterloo", after "died".
fn has_source_of_cause(details: [Token]) -> Bool {
  last_from = details.find_last_where(token => token.word == "from") else return false
  for at in 0..last_from {
    if is_at_cause(Cursor { tokens: details, at }) { return true }
  }

  false
}

// This is false in "far from home", "on the Isle of Man" and "at the age of 70".
fn is_at_cause(cursor: Cursor) -> Bool {
  cursor.peek() is "of" | "from" | "by" | "through" | "due"
    and cursor.behind(1) is not "far" | "away" | "mile" | "miles"
    and not (cursor.behind(2) == "the"
      and cursor.behind(1) is "age" | "home" | "house" | "care" | "arms")
    and (cursor.at == 0 or not cursor.after(1).is_capitalized())
}
