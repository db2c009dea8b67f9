// People who have no tag. An age, a birth or a pronoun that comes after one may be theirs.
part of grammar

const person_words = word_set(
  "girl boy lad lass lady baby babies infant twins orphan bride bridegroom spinster bachelor "
    + "heiress friend neighbour neighbor stranger lodger boarder visitor servant apprentice pupil "
    + "governess housekeeper cook nurse midwife doctor vicar curate rector priest minister squire "
    + "master mistress employer landlord landlady tenant farmer miller weaver labourer laborer "
    + "soldier sailor teacher clerk mr mrs miss"
)

fn is_person_word(token: Token) -> Bool {
  word = token.word
  is_place = token.is_capitalized and not titles.before_tag.has(word)
  not is_place
    and (person_words.has(word) or ["man", "maid", "smith"].any(end => word.ends_with(end)))
}

// This is true at the noun in "employed a servant", and after "married" at any noun.
fn is_at_stranger(cursor: Cursor) -> Bool {
  token = cursor.tokens[cursor.at]
  if is_person_word(token) { return not describes_subject(cursor) }

  var ahead = copy cursor
  is_after_married =
    cursor.behind(if cursor.behind(1) == "to" { 2 } else { 1 }) is "married" | "wed"
  is_after_married and begins_noun(token) and not skip_time_words(edit ahead)
}

// This is true at the noun in "was a servant", "worked as a maid" and "was made vicar".
fn describes_subject(noun: Cursor) -> Bool {
  for at in reverse 0..noun.at {
    cursor = Cursor { ..noun, at }
    word = cursor.peek()
    if word is "" | "," | "(" | "as" | "when" | "became" | "remained" | "died" | "born" {
      return true
    }

    if is_be(word) { return true }
    if is_at_verb_form(cursor) { return is_be(cursor.behind(1)) }
    if prepositions.has(word) or clause_breaks.has(word) { return false }
  }

  false
}

// Whether anyone but the subjects has been named since the last verb. A year parts them from what
// follows, as in "married B in 1845, aged 20", unless this `looks_past_years`.
fn Reader.follows_another(self, subjects: [Person], looks_past_years: Bool = false) -> Bool {
  for at in reverse 0..@cursor.at {
    cursor = Cursor { ..@cursor, at }
    is_year = numbers.year_of(cursor.peek()) is not none
    if is_at_verb_form(cursor) or (is_year and not looks_past_years) { return false }

    is_name = cursor.is_capitalized()
      and (cursor.behind(1) is "with" | "by" or is_verb(cursor.behind(1)))
      and not months.has(cursor.peek())
    is_tag = cursor.mention() is some(mention) and not subjects.has(@mentions[mention].person)
    if is_name or is_tag or is_at_stranger(cursor) { return true }
  }

  false
}

// What a phrase with "a" or "an" is after a verb, as in "died a pauper", "was a cobbler" and
// "employed a cobbler".
type Complement = description | job | object

// These say what their subject was, as in "returned a hero".
const verbs_that_describe = word_set(
  "became remained stayed continued ended seemed appeared proved lived returned arrived emigrated "
    + "immigrated retired graduated qualified"
)

// "Was given a servant" has an object, though "was made a freeman" hasn't.
const verbs_of_giving =
  word_set("given sent sold offered promised granted awarded allowed allotted assigned bequeathed")

fn complement_of(verb: Str, has_be: Bool) -> Complement {
  is_passive = has_be and not verb.ends_with("ing")
  has_object = if is_passive {
    verbs_of_giving.has(verb)
  } else {
    not verbs_that_describe.has(verb)
  }

  if has_object { :object } else { :description }
}

// Whether an "aged" comes next that may be about someone with no tag, whatever their noun.
fn is_at_anothers_age(cursor: Cursor, complement: Complement, details_start: Size) -> Bool {
  if cursor.peek() is not "aged" | "age" { return false }
  follows_object(cursor, complement)
    or (complement is :job and names_master(cursor.tokens[details_start..cursor.at]))
}

// This is true straight after "employed a cobbler of Leeds" and "with an old carter".
fn follows_object(aged: Cursor, complement: Complement) -> Bool {
  for at in reverse 0..aged.at {
    cursor = Cursor { ..aged, at }
    if cursor.is_capitalized() or (at == aged.at - 1 and cursor.peek() == ",") { continue }
    if is_at_noun_phrase_break(cursor) or is_at_measure(cursor) { return false }
    if cursor.peek() is not "a" | "an" { continue }

    before = cursor.behind(1)
    is_particle =
      cursor.behind(2) is "took" | "taken" | "brought" and before is "on" | "in" | "over"
    is_object = complement is :object and (is_particle or not is_any_preposition(before))
    if is_object or before == "with" { return true }
  }

  false
}

// The phrase goes on in "a cobbler of Leeds", "a cobbler from York" and "a cobbler, Tom Webb".
fn is_at_noun_phrase_break(cursor: Cursor) -> Bool {
  word = cursor.peek()
  if word is "of" | "from" | "'s" { return false }
  if word == "," { return not cursor.after(1).is_capitalized() }
  word.get(0) is not some('a'..='z') or is_any_preposition(word) or is_verb(word)
}

// This is true at the noun in "a year later" and "a mile away", but not in "a day labourer".
fn is_at_measure(cursor: Cursor) -> Bool {
  (time_words.has(cursor.peek()) or cursor.peek() is "mile" | "miles")
    and cursor.peek(1) is "," | "later" | "earlier" | "afterwards" | "away" | "from"
}

// This is true of "a servant to Tom Webb", but not of "a weaver of Otley". A year parts the name
// from what follows.
fn names_master(job: [Token]) -> Bool {
  end = job.find_where(token => {
    token.word == "," or (prepositions.has(token.word) and token.word is not "of" | "to")
  })

  parts = job[..end else job.size].split_where(token => token.word is "of" | "to")
  parts[1..].any(part => part.count(token => token.is_capitalized) > 1)
    and not job.any(token => numbers.year_of(token.word) is not none)
}
