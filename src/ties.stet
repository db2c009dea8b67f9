// The words that date one event from another.
part of grammar

// A gap that dates a scene. Its words are from `at` to `end`.
type Tie {
  apart: Range,
  at: Size,
  end: Size,
  is_bare: Bool,
  // Whether it only says what had happened by then.
  is_by_then: Bool = false,
}

fn Tie.is_only_order(self) -> Bool {
  Direction.all.any(direction => @apart == direction.apart(gaps.any_size))
}

// In "Two years later A had died", he may have died long before. "Two years earlier" needs its
// "had" for looking back.
fn Tie.by_then(self) -> Tie? {
  last = try @apart.last
  if last <= 0 and @apart.first != 0 { return self }
  Tie { ..self, apart: Range { last }, is_by_then: true }
}

// Reads a gap that comes before its subject or its verb.
fn Reader.opening_tie(edit self, edit opening: Opening) {
  if not @may_have_gap { return }
  start = @mark()
  @cursor.skip_any(["then"])
  at = @cursor.at
  if gaps.read(edit @cursor) is some(Gap { apart: some(apart), origin, is_bare })
      and (origin is :told or (origin is :told_or_named and not is_at_two_clauses(@cursor))) {
    opening.ties.push(Tie { apart, at, end: @cursor.at, is_bare })
    opening.date = opening.date else read_date_in_brackets(edit @cursor)
    @cursor.skip_any([","])
  } else {
    @rewind(start)
  }
}

// This is true after "the same year" in "The same year A emigrated, B died".
fn is_at_two_clauses(start: Cursor) -> Bool {
  var cursor = copy start, has_verb = false
  while not cursor.is_done() and not (has_verb and ends_part(cursor.tokens[cursor.at])) {
    is_subject = gaps.is_at_person(cursor) and (cursor.behind(1) == "," or is_verb(cursor.peek(1)))
    if has_verb and is_subject and is_at_clause(cursor) { return true }
    if is_at_verb_form(cursor) { has_verb = true }
    cursor.at += 1
  }

  false
}

// Reads the end of "the following year (1846)".
fn read_date_in_brackets(edit cursor: Cursor) -> Date? {
  cursor.attempt((edit it) => {
    if not it.accept("(") { return none }
    date = try dates.read_date(edit it, may_be_bare: true)
    if it.accept(")") { date } else { none }
  })
}

// Reads the end of "A was three years older than B".
fn Reader.compared_births(edit self, subjects: [Person]) -> Bool {
  start = @mark()
  if gaps.read(edit @cursor) is some(Gap { apart: some(apart), origin: :compared, .. })
      and @compared_with(subjects) is some(others)
      and @is_at_end_of_comparison() {
    if is_crowd(subjects, others) {
      @remarks.push_unique(:crowd)
      return true
    }

    for subject in subjects {
      for other in others { @state(:tied(:birth(subject), apart, :birth(other))) }
    }

    return true
  }

  @rewind(start)
  false
}

fn Reader.compared_with(edit self, subjects: [Person]) -> List<Person>? {
  if @objects(may_have_commas: true) is some(found) { return found }
  if @cursor.peek() is "him" | "her" | "he" | "she" { @pronoun(subjects) } else { none }
}

// "Older than B when he died" and "older than B was at her wedding" compare ages, and not births.
fn Reader.is_at_end_of_comparison(self) -> Bool {
  var ahead = copy @cursor
  ahead.skip_any([","])
  if ahead.accept_any(["when they married", "when they were married"]) { return true }
  if ahead.peek() is "when" | "at" | "on" | "in" { return false }
  @is_at_phrase_end() or ahead.peek() == "by"
}
