// The words that date one event from another.
part of grammar

// Reads the end of "A was three years older than B".
fn Reader.compared_births(edit self, subjects: [Person]) -> Bool {
  start = @mark()
  if gaps.read(edit @cursor) is some(Gap { apart: some(apart), origin: :compared, .. })
      and @compared_with(subjects) is some(others)
      and @is_at_end_of_comparison() {
    if is_crowd(subjects, others) {
      @remarks.push_unique(:crowd)
      return true
    }

    for subject in subjects {
      for other in others { @state(:tied(:birth(subject), apart, :birth(other))) }
    }

    return true
  }

  @rewind(start)
  false
}

fn Reader.compared_with(edit self, subjects: [Person]) -> List<Person>? {
  if @objects(may_have_commas: true) is some(found) { return found }
  if @cursor.peek() is "him" | "her" | "he" | "she" { @pronoun(subjects) } else { none }
}

// "Older than B when he died" and "older than B was at her wedding" compare ages, and not births.
fn Reader.is_at_end_of_comparison(self) -> Bool {
  var ahead = copy @cursor
  ahead.skip_any([","])
  if ahead.accept_any(["when they married", "when they were married"]) { return true }
  if ahead.peek() is "when" | "at" | "on" | "in" { return false }
  @is_at_phrase_end() or ahead.peek() == "by"
}
