// The words that date one event from another.
part of grammar

// A gap that dates a scene. Its words are from `at` to `end`.
type Tie {
  apart: Range,
  at: Size,
  end: Size,
  is_bare: Bool,
  source: Source = :told,
  // Whether it only says what had happened by then.
  is_by_then: Bool = false,
}

// What it counts from. The words for a named event are replaced once it's known whose that is.
type Source = told | words(NamedEvent) | event(Event)

fn Tie.named(self) -> NamedEvent? {
  if @source is :words(named) { named } else { none }
}

// "After B died" is a clause like any other, if it follows a pause.
fn Tie.is_own_clause(self) -> Bool { @is_bare and @named()?.is_clause == true }

// Returns a tie whose clause is to be read again, with its own dates.
fn Tie.to_be_reread(self) -> Tie {
  named = @named() else return self
  Tie { ..self, source: :words(NamedEvent { ..named, dates: [], is_reread: true }) }
}

fn Reader.is_after_named_event(self, scene: Scene) -> Bool {
  scene.ties.any(tie => tie.named()?.end == @cursor.at)
}

// The event that a gap names has no gap of its own.
fn Reader.may_read_gap(self) -> Bool {
  @sentence.may_have_gap and not @clause.is_in_named_event and gaps.may_be_at_gap(@cursor)
}

fn Tie.is_only_order(self) -> Bool {
  Direction.all.any(direction => @apart == direction.apart(gaps.any_size))
}

// In "Two years later A had died", he may have died long before. "Two years earlier" needs its
// "had" for looking back.
fn Tie.by_then(self) -> Tie? {
  last = try @apart.last
  if last <= 0 and @apart.first != 0 { return self }
  Tie { ..self, apart: Range { last }, is_by_then: true }
}

// Reads a gap that comes before its subject or, if it `has_no_subject`, just before its verb.
fn Reader.opening_tie(edit self, edit opening: Opening, has_no_subject: Bool) {
  if not @may_read_gap() or opening.awaits_clause { return }
  start = @mark()
  tie = @tie_before_verb() else return @rewind(start)
  if @is_trial and not has_no_subject { @sentence.opening_gap = tie }
  if has_no_subject and not @is_plain_opening(tie, start) { return @rewind(start) }

  if tie.is_own_clause() and not has_no_subject {
    @rewind(start)
    opening.ties.push(tie.to_be_reread())
    opening.awaits_clause = true
    return
  }

  // The year in "After B died in the flood of 1850," isn't the main clause's.
  is_whole = @cursor.peek() == "," or is_at_main_subject(@cursor) or is_verb(@cursor.peek())
  if tie.named() is not none and not is_whole { return @rewind(start) }

  opening.ties.push(tie)
  if tie.source is :told and opening.date is none {
    opening.date = read_date_in_brackets(edit @cursor)
  }

  @cursor.skip_any([","])
}

// This is true at A in "After B died A left", but not in "After B died at the house of A".
fn is_at_main_subject(cursor: Cursor) -> Bool {
  last = cursor.tokens[cursor.at - 1]
  has_ended = last.word is "" | "him" | "her"
    or life_words.is_birth_or_death(last.word)
    or life_words.ends_death(last.word)
    or (last.is_capitalized and not titles.before_tag.has(last.word))
    or numbers.is_number(last.word)
    or last.word == ")"
  has_ended and is_at_person(cursor)
}

fn Reader.tie_before_verb(edit self) -> Tie? {
  @cursor.skip_any(["then"])
  at = @cursor.at
  Gap { apart, origin, is_bare } = try gaps.read(edit @cursor)
  tie = Tie { apart: try apart, at, end: @cursor.at, is_bare }
  match origin {
    :told => return tie
    :told_or_named if not is_at_two_clauses(@cursor) => return tie
    :compared => return none
    :named | :told_or_named => {}
  }

  named = try @named_event(is_opening: true, is_leading: true)

  // In "After B, C and D died", B is one of a list.
  if named.kind is :alike and (is_bare or not @is_at_one_subject()) { return none }
  Tie { ..tie, source: :words(named) }
}

fn is_at_named_gap(start: Cursor) -> Bool {
  var cursor = copy start
  gaps.read(edit cursor)?.origin is some(:named | :told_or_named)
}

fn Reader.is_at_one_subject(edit self) -> Bool {
  start = @mark()
  is_one = @cursor.accept(",") and @subjects() is some([_])
  @rewind(start)
  is_one
}

// Whether the verb after a named event is sure to be the earlier subject's, as it is in "A married
// B, and a year after B died, married C". It isn't in "and after B died Mary married C".
fn Reader.is_plain_opening(self, tie: Tie, start: Mark) -> Bool {
  named = tie.named() else return true
  last = @cursor.tokens[@cursor.at - 1]
  has_no_details = last.mention is not none or life_words.is_birth_or_death(last.word)
  follows_and = @cursor.tokens[..start.at].last()?.word == "and"

  // "And after he married C" and "and after B died, in 1850," are read as clauses of their own.
  is_at_verb = is_verb(@cursor.peek()) or is_at_comma_before_verb(@cursor)
  follows_and
    and (has_no_details or numbers.year_of(last.word) is not none)
    and not (tie.is_own_clause() and (named.who is :pronoun(..) or not is_at_verb))
}

// This is true after "the same year" in "The same year A emigrated, B died".
fn is_at_two_clauses(start: Cursor) -> Bool {
  var cursor = copy start, has_verb = false
  while not cursor.is_done() and not (has_verb and ends_part(cursor.tokens[cursor.at])) {
    is_subject = is_at_person(cursor) and (cursor.behind(1) == "," or is_verb(cursor.peek(1)))
    if has_verb and is_subject and is_at_clause(cursor) { return true }
    if is_at_verb_form(cursor) { has_verb = true }
    cursor.at += 1
  }

  false
}

// Whether a gap that begins here is the whole of its phrase, and dates the verb before `start`.
// That isn't so in "for two years before", "by the next year" or "died at Leeds, Mary a year
// later".
fn may_begin_gap(cursor: Cursor, start: Size, follows_figure: Bool) -> Bool {
  before = cursor.behind(1)
  if follows_figure or before == "," { return true }

  passed = cursor.tokens[start..cursor.at]
  if passed.find_last_where(token => token.word == ",") is some(comma)
      and passed[comma + 1].is_capitalized {
    return false
  }

  if months.has(before) or (time_words.has(before) and not gaps.is_measure_word(before)) {
    return passed.last_where(token => prepositions.has(token.word))?.word
      is some("in" | "on" | "at")
  }

  passed.last()?.is_capitalized == true
    or not (is_any_preposition(before)
      or gaps.is_measure_word(before)
      or numbers.is_number(before)
      or before is "no" | "early" | "late")
}

// What's known of the place where a gap may stand after its verb.
type Spot {
  has_comma: Bool = false,
  // Whether it's in words that lead up to the main clause.
  is_leading: Bool,
  // Whether several people may each have a time of their own.
  may_be_each: Bool,
  is_one_event: Bool,
  is_birth_or_death: Bool,
}

// Reads a gap among the details of a predicate.
fn Reader.tie_after_verb(edit self, subjects: [Person], spot: Spot) -> Tie? {
  start = @mark()
  if gaps.read(edit @cursor) is some(Gap { apart: some(apart), origin, is_bare }) {
    var tie = Tie { apart, at: start.at, end: @cursor.at, is_bare }
    is_read = match origin {
      :told => @is_gap_back(tie, subjects, spot)
      :named | :told_or_named => @name_origin(edit tie, spot)
      :compared => false
    }

    if is_read and not @has_other_time(subjects, spot) { return tie }
  }

  @rewind(start)
  none
}

// Reads the event that a gap after a verb names.
fn Reader.name_origin(edit self, edit tie: Tie, spot: Spot) -> Bool {
  named = @named_event(is_opening: false, is_leading: spot.is_leading) else return false
  tie.source = :words(named)

  // "Was named after B" has no gap, and "after B died C left" opens the next clause.
  is_at_subject = is_at_person(@cursor) and is_at_clause(@cursor)
  (named.kind is not :alike or spot.is_birth_or_death) and not is_at_subject
}

// Gives a scene the tie that was just read, if it's sure to be the scene's. Returns whether more
// details may follow. `before` is the place before the tie and its comma.
fn Reader.add_tie(edit self, tie: Tie, spot: Spot, before: Mark, edit scene: Scene) -> Bool {
  // The gap in "A married B, who was born in 1820, two years later" may be the wedding's.
  is_interruption = @clause.kind is :who | :leading_after(_) | :trailing_after(_)
  is_unsure = spot.has_comma and (is_interruption or may_open_next_clause(@cursor))
  if spot.has_comma and tie.is_own_clause() {
    if not is_unsure { scene.ties.push(tie.to_be_reread()) }
    @rewind(before)
    return false
  }

  if is_unsure and not spot.is_leading {
    for date in (tie.named()?.dates else []) { @drop_date(date, tie.at) }
    return false
  }

  scene.ties.push(tie)
  named = tie.named() else return true

  // The year in "the year B died, 1850" is that of both.
  is_same_year = tie.apart == Range { first: 0, last: 0 }
  if is_same_year and @cursor.attempt(read_shared_year) is some(date) { scene.dates.push(date) }

  // Anything else that follows "after B died" or "after B's death" may be about B.
  if is_same_year { not named.is_clause } else { named.kind is :alike and @cursor.peek() == "," }
}

fn read_shared_year(edit cursor: Cursor) -> Date? {
  cursor.skip_any([","])
  date = try read_date_and_rivals(edit cursor, may_be_bare: true)
  if may_open_next_clause(cursor) { none } else { date }
}

// Reads the end of "after B died but before C was born" or "after B died and before 1830", if that
// closes the sentence, and so can't open another clause.
fn Reader.second_end(edit self, spot: Spot, edit scene: Scene) {
  has_open_tie = scene.ties.last() is some(first)
    and first.is_only_order()
    and first.named() is some(named)
    and named.end == @cursor.at
    and named.dates.is_empty()
  has_open_date =
    scene.dates.last() is some(date) and (date.years.first is none or date.years.last is none)
  if not (has_open_tie or has_open_date)
      or not @sentence.may_have_gap
      or @clause.is_in_named_event {
    return
  }

  before = @mark()
  if @cursor.accept_any([", but", "but", ", and", "and"]) and @cursor.peek() is "before" | "after" {
    if has_open_tie and dates.read_date(edit @cursor, may_be_bare: false) is some(date) {
      if is_at_full_stop(@cursor) { return scene.dates.push(date) }
    } else if @tie_after_verb([], spot) is some(tie) and is_at_full_stop(@cursor) {
      if not tie.is_own_clause() { return scene.ties.push(tie) }
      scene.ties.push(tie.to_be_reread())
    }
  }

  @rewind(before)
}

fn is_at_full_stop(cursor: Cursor) -> Bool { cursor.peek() is "." | "!" | ";" }

// Whether the gap that was just passed dates its verb from the event just told.
fn Reader.is_gap_back(self, tie: Tie, subjects: [Person], spot: Spot) -> Bool {
  next = @cursor.peek()
  is_closed =
    (@cursor.is_mark() and next != "'s") or next is "and" | "but" | "when" | "while" | "aged"

  // These are "at Leeds, later at York" and "married B, later a widow".
  if spot.has_comma { return is_closed and not tie.is_bare }

  // "A and B were born in the same year" compares them with each other.
  words = @words_from(tie.at, tie.end)
  if subjects.size > 1 and not spot.is_one_event and words.contains("the same") { return false }

  is_in_life = next == "in" and @cursor.peek(1) == "life"
  is_at_noun =
    next is "the" | "'s" or (is_at_thing(@cursor) and @cursor.behind(1) is not "later" | "earlier")
  is_closed or not (is_in_life or is_at_noun or is_verb(next) or is_at_person(@cursor))
}

// This is true before "or the year after", and before "and in 1830" if that may be someone's time.
fn Reader.has_other_time(self, subjects: [Person], spot: Spot) -> Bool {
  var ahead = copy @cursor
  ahead.skip_any([",", "("])
  if ahead.peek() == "or" { return true }
  if not spot.may_be_each { return false }
  if @is_at_vague_other_year(subjects) { return true }

  ahead.at = @cursor.at
  skip_place(edit ahead)
  has_and = ahead.accept_any([", and", "and"])
  skip_place(edit ahead)
  has_and
    and (dates.is_at_date(ahead, may_be_bare: true) or gaps.is_at_whole_gap(ahead))
    and not is_at_clause(ahead)
}

// In "A died, two years later, in 1852, B left" and "A married, a year later, left", a gap between
// commas may go with either verb.
fn may_open_next_clause(start: Cursor) -> Bool {
  var cursor = copy start
  cursor.skip_any([","])
  if dates.read_date(edit cursor, may_be_bare: true) is not none { cursor.skip_any([","]) }
  if dates.read_stated_age(edit cursor) is not none { cursor.skip_any([","]) }

  // The verb after "A, who died, two years later," is the main one.
  follows_who = start.tokens[..start.at].any(token => token.word == "who")
  is_verb_next = is_verb(cursor.peek()) and not cursor.is_capitalized() and not follows_who
  is_verb_next or (is_at_person(cursor) and is_at_clause(cursor))
}

// Reads the end of "the following year (1846)".
fn read_date_in_brackets(edit cursor: Cursor) -> Date? {
  cursor.attempt((edit it) => {
    if not it.accept("(") { return none }
    date = try dates.read_date(edit it, may_be_bare: true)
    if it.accept(")") { date } else { none }
  })
}

// Reads the end of "A was three years older than B".
fn Reader.compared_births(edit self, subjects: [Person]) -> Bool {
  start = @mark()
  if gaps.read(edit @cursor) is some(Gap { apart: some(apart), origin: :compared, .. })
      and @compared_with(subjects) is some(others)
      and @is_at_end_of_comparison() {
    if is_crowd(subjects, others) {
      @draft.remarks.push_unique(:crowd)
      return true
    }

    for subject in subjects {
      for other in others { @state(:tied(:birth(subject), apart, :birth(other))) }
    }

    return true
  }

  @rewind(start)
  false
}

fn Reader.compared_with(edit self, subjects: [Person]) -> List<Person>? {
  if @objects(may_have_commas: true) is some(found) { return found }
  if @cursor.peek() is "him" | "her" | "he" | "she" { @pronoun(subjects) } else { none }
}

// "Older than B when he died" and "older than B was at her wedding" compare ages, and not births.
fn Reader.is_at_end_of_comparison(self) -> Bool {
  var ahead = copy @cursor
  ahead.skip_any([","])
  if ahead.accept_any(["when they married", "when they were married"]) { return true }
  if ahead.peek() is "when" | "at" | "on" | "in" { return false }
  @is_at_phrase_end() or ahead.peek() == "by"
}
