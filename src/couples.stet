// "A and B married" usually means each other, but the rest of the sentence may show that there were
// two weddings. So the couple is only assumed until the whole sentence has been read.
part of grammar

// `verb_end` is the place after "married".
type AssumedCouple { a: Person, b: Person, wedding: Event, verb_end: Size }

fn Reader.withdraw_false_couples(edit self) {
  for couple in replace(edit @sentence.assumed_couples, []) {
    married = Fact.married(couple.a, couple.b, couple.wedding)
    if not @draft.found.has(married) or not @were_two_weddings(couple) { continue }

    @draft.remarks.push_unique(:two_weddings)
    @draft.pending_ties.retain(it => not it.events.has(couple.wedding))
    for edit it in @draft.told {
      if it.event == couple.wedding { it.event = none }
    }

    for fact in replace(edit @draft.found, []) {
      match fact {
        :dated(event, years) if event == couple.wedding =>
          @draft.remarks.push(:unused(years.describe()))
        :aged(_, event, age) if event == couple.wedding => @drop_age(age)
        else => if fact != married { @draft.found.push(fact) }
      }
    }
  }
}

const signs_of_two_weddings =
  word_set("wives husbands brides spouses weddings double separately marrying")

fn Reader.were_two_weddings(self, couple: AssumedCouple) -> Bool {
  rest = Cursor { tokens: @cursor.tokens, at: couple.verb_end }
  if says_each_other(rest) { return false }

  subject_end = last_stop(rest.tokens, rest.at, token => {
    token.word == "they" or token.mention.map(at => @mentions[at].person) == couple.a
  })

  rest.tokens[subject_end..rest.at].any(token => token.word is "both" | "each")
    or rest.tokens[rest.at..].any(token => signs_of_two_weddings.has(token.word))
    or @says_whom(rest, couple)
    or @may_be_close_kin(couple)
    or @has_unread_close_kin(couple)
}

fn says_each_other(start: Cursor) -> Bool {
  var cursor = copy start
  cursor.skip_any(["to"])
  cursor.accept_any(["each other", "one another"]) and cursor.peek() != "'s"
}

fn Reader.is_at_one_of(self, cursor: Cursor, couple: AssumedCouple) -> Bool {
  person = @mentions[cursor.mention() else return false].person
  person == couple.a or person == couple.b
}

// Where a word stands after "married".
type Position =
  // Straight after the verb or its date, where any noun is whom they married.
  | object
  // After a preposition, as in "in front of their parents".
  | detail
  // Anywhere else, where it takes more than one person to be whom they married.
  | aside

// Whether the words after "married" say whom, or have a "both", an "each" or a second year.
fn Reader.says_whom(self, start: Cursor, couple: AssumedCouple) -> Bool {
  var cursor = copy start, position = Position.object
  while cursor.tokens.get(cursor.at) is some(token) {
    if dates.read_date(edit cursor, may_be_bare: true) is some(date) {
      // "After 1820 and before 1830" is one date, but "before 1820 and after 1830" is two.
      var ahead = copy cursor
      if read_closing_end(edit ahead, date.years) is some(end)
          and date.years.overlap(end.years) is not none {
        cursor.at = ahead.at
      }

      position = :object
      continue
    }

    if gaps.is_at_whole_gap(cursor) and gaps.read(edit cursor) is not none
        or skip_time_words(edit cursor) {
      position = :detail
      continue
    }

    (word, next) = (token.word, cursor.after(1))
    if word is "both" | "each" | "twice" or is_at_married_to(cursor) {
      return not says_each_other(cursor)
    }

    if word == "and" and position is :object and is_at_other_year(next) { return true }
    if word is "'s" | "-" or (word == "and" and numbers.is_number(next.peek())) {
      // The phrase goes on.
    } else if token.is_mark() {
      if @is_at_one_of(next, couple) and next.peek(1) is "married" | "wed" { return true }
      is_of_both = word == "," and next.peek() is "both" | "each"
      if is_at_clause(next) and not is_of_both { return false }

      // A comma after a tag goes on with a list, as in "with C, D and E as witnesses".
      if not (position is :detail and cursor.behind(1).is_empty()) { position = :aside }
    } else if prepositions.has(word) or word == "aged" {
      position = :detail
    } else if numbers.year_of(word) is not none {
      position = :object
    } else if ends_phrase(word) or (is_at_verb_form(cursor) and cursor.at > start.at) {
      return false
    } else if position is :detail {
      // The place ends in "at Leeds two sisters", but not in "at Leeds barracks".
      is_next_noun =
        next.peek() is "the" | "their" or is_count(next.peek()) or kinship.is_kin_word(next.peek())
      if token.is_capitalized and is_next_noun { position = :aside }
    } else if is_at_several_people(cursor) or (position is :object and begins_noun(token)) {
      if not @is_at_one_of(cursor, couple) { return true }
    } else if not word.ends_with("ly") {
      position = :aside
    }

    cursor.at += 1
  }

  false
}

// This is false in "according to Gran" and "to the delight of the village".
fn is_at_married_to(cursor: Cursor) -> Bool {
  if cursor.peek() is not "to" | "into" { return false }
  is_feeling = cursor.peek(1) == "the"
    and cursor.peek(3) == "of"
    and not (kinship.is_kin_word(cursor.peek(2)) or is_at_several_people(cursor.after(2)))
  not is_feeling and cursor.behind(1) is not "according" | "prior" | "next" | "close" | "near"
}

// This is the end of "in 1845 and 1847", but not of "in 1845 and in 1847 moved to York".
fn is_at_other_year(start: Cursor) -> Bool {
  var cursor = copy start
  if dates.read_date(edit cursor, may_be_bare: true) is none { return false }
  cursor.skip_any([","])
  not is_at_clause(cursor)
}

// This is true at a tag, at "sisters" and at "Mary and Jane".
fn is_at_several_people(cursor: Cursor) -> Bool {
  Token { word, mention, is_capitalized, .. } = cursor.tokens[cursor.at]
  if is_capitalized {
    return cursor.peek(1) == "and" and cursor.tokens.get(cursor.at + 2)?.is_capitalized == true
  }

  has_plural_ending = word.ends_with("s") and not (word.ends_with("ss") or word.ends_with("wards"))
  is_plural = has_plural_ending or word.ends_with("men") or word is "people" | "folk" | "children"
  mention is not none or (is_plural and is_at_thing(cursor))
}

fn is_close(kinship: Kinship) -> Bool {
  kinship is :sibling | :half_sibling | :ancestor(_) | :descendant(_)
}

// "Her brother C" may be the brother of either of them, but that doesn't make him the brother of
// both.
fn Reader.may_be_close_kin(self, couple: AssumedCouple) -> Bool {
  [couple.a, couple.b].any(not_meant => {
    var possible = @draft.withheld.filter(it => it.owner != not_meant).map(it => it.fact)
    possible.extend(@draft.found)
    are_close_kin(possible, couple)
  })
}

// Two children or siblings of one person are siblings too, as in "C's sons A and B".
fn are_close_kin(found: [Fact], couple: AssumedCouple) -> Bool {
  of_b = relations_of(found, couple.b)
  relations_of(found, couple.a).any(((kinship, other)) => {
    is_shared = kinship is :sibling | :descendant(1) and of_b.has((kinship, other))
    is_shared or (other == couple.b and is_close(kinship))
  })
}

// Returns what a person is, and to whom.
fn relations_of(found: [Fact], person: Person) -> List<(Kinship, Person)> {
  var relations = List<(Kinship, Person)>()
  for fact in found {
    :related(a, kinship, b) = fact else continue
    if a == person { relations.push((kinship, b)) }
    if b == person { relations.push((kinship.reversed(), a)) }
  }

  relations
}

// Finds what makes no fact, such as "(his sister)" or "though they were brother and sister".
fn Reader.has_unread_close_kin(self, couple: AssumedCouple) -> Bool {
  for at, token in @cursor.tokens {
    var cursor = Cursor { tokens: @cursor.tokens, at: at + 1 }
    is_said_of_them = token.word is "was" | "were"
      and at > 0
      and (cursor.behind(2) is "he" | "she" | "they" | "who" | "and"
        or @is_at_one_of(Cursor { ..cursor, at: at - 1 }, couple))
    if not (is_said_of_them or token.word is "(" | "—" | "," | "being") { continue }

    // After a comma, "her father" may begin anything.
    has_tagged_owner = @is_at_one_of(cursor, couple) and cursor.peek(1) == "'s"
    if has_tagged_owner { cursor.at += 2 }
    has_owner = has_tagged_owner or cursor.accept_any(["his", "her"])
    if has_owner and token.word == "," { continue }

    cursor.skip_any(["the"])
    term = kinship.read_term(edit cursor) else continue
    if not is_close(term.kinship) { continue }
    if cursor.is_mark() and cursor.peek() != "'s" {
      if has_owner or (term.is_plural and term.kinship is :sibling | :half_sibling) { return true }
    } else if cursor.accept("of") {
      if @is_at_one_of(cursor, couple) { return true }
    } else if cursor.accept("and") and not has_owner and not term.is_plural {
      if kinship.read_term(edit cursor) is not none { return true }
    }
  }

  false
}
