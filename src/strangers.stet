// People who have no tag. An age, a birth or a pronoun that comes after one may be theirs.
part of grammar

const person_words = word_set(
  "girl boy lad lass lady baby babies infant twins orphan bride bridegroom spinster bachelor "
    + "heiress friend neighbour neighbor stranger lodger boarder visitor servant apprentice pupil "
    + "governess housekeeper cook nurse midwife doctor vicar curate rector priest minister squire "
    + "master mistress employer landlord landlady tenant farmer miller weaver labourer laborer "
    + "soldier sailor teacher clerk mr mrs miss"
)

fn is_person_word(token: Token) -> Bool {
  word = token.word
  is_place = token.is_capitalized and not titles.has(word)
  not is_place
    and (person_words.has(word) or ["man", "maid", "smith"].any(end => word.ends_with(end)))
}

// This is true at the noun in "employed a servant", and after "married" at any noun.
fn is_at_stranger(cursor: Cursor) -> Bool {
  token = cursor.tokens[cursor.at]
  if is_person_word(token) { return not describes_subject(cursor) }

  var ahead = copy cursor
  is_after_married =
    cursor.behind(if cursor.behind(1) == "to" { 2 } else { 1 }) is "married" | "wed"
  is_after_married and begins_noun(token) and not skip_time_words(edit ahead)
}

// This is true at the noun in "was a servant", "worked as a maid" and "was made vicar".
fn describes_subject(noun: Cursor) -> Bool {
  for at in reverse 0..noun.at {
    cursor = Cursor { ..noun, at }
    word = cursor.peek()
    if word is "" | "," | "(" | "as" | "when" | "became" | "remained" | "died" | "born" {
      return true
    }

    if is_be(word) { return true }
    if is_at_verb_form(cursor) { return is_be(cursor.behind(1)) }
    if prepositions.has(word) or clause_breaks.has(word) { return false }
  }

  false
}

fn is_be(word: Str) -> Bool { word is "was" | "were" | "is" | "are" | "been" }

// Whether anyone but the subjects has been named since the last verb. A year parts them from what
// follows, as in "married B in 1845, aged 20", unless this `looks_past_years`.
fn Reader.follows_another(self, subjects: [Person], looks_past_years: Bool = false) -> Bool {
  for at in reverse 0..@cursor.at {
    cursor = Cursor { ..@cursor, at }
    is_year = dates.year_of(cursor.peek()) is not none
    if is_at_verb_form(cursor) or (is_year and not looks_past_years) { return false }

    is_name = cursor.is_capitalized()
      and (cursor.behind(1) is "with" | "by" or is_verb(cursor.behind(1)))
      and not months.has(cursor.peek())
    is_tag = cursor.mention() is some(mention) and not subjects.has(@mentions[mention].person)
    if is_name or is_tag or is_at_stranger(cursor) { return true }
  }

  false
}
