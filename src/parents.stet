// After "A was the son of B", a "his" may be B's, though A is the subject.
part of grammar

// Reads those to whom A is this relative, after "the son of" or "born to". B's wife is among them
// only if A is their child, since a grandfather's wife needn't be a grandmother.
fn Reader.kin_named(edit self, relation: Kinship, is_inner: Bool) -> List<Person>? {
  start = @mark()
  role: Role = if is_inner { :inner } else { :object(lead_before(@cursor)) }
  if @couple_named(relation, role) is some(found) {
    return if relation is :descendant(1) { found } else { [found[0]] }
  }

  @rewind(start)

  // Nobody has more parents than "B and C" can list.
  may_have_commas = relation is not :descendant(1) | :spouse
  if is_inner { @people(role, may_have_commas) } else { @objects(may_have_commas) }
}

// Reads "B and his wife C", "B by his wife C" or "B and C, his wife". Returns B, and then C if it's
// clear whose wife she is.
fn Reader.couple_named(edit self, relation: Kinship, role: Role) -> List<Person>? {
  start = copy @cursor
  [person] = try @person(role, []) else return none
  (name_end, has_named_other) = (@cursor.at, @latest_tagged() != person)
  link = try link_after_name(@cursor)

  // She's A's in "the father of B by his wife C" and "the husband of B and his second wife C".
  is_by_own = start.tokens[link].word == "by" and relation is :ancestor(_) | :aunt(_)
  if is_by_own or relation is :spouse { return none }

  while @cursor.at < link { @skip_word() }
  @cursor.at += 1
  spouse = try @spouse_of(person, role)
  phrase = CouplePhrase {
    start: start.at,
    name_end,
    link,
    is_set_off: spouse.is_set_off,
    is_aside: role is :inner or is_in_who_clause(start),
  }

  whose = phrase.whose_spouse(@cursor)
  if whose is :own { return none }

  // The verb in "A was the son of B and C, his wife, died 1890" may be about either.
  if not phrase.is_aside and is_at_comma_before_verb(@cursor) {
    @sentence.inner_clause_end = @cursor.at
  }

  if spouse.pronoun is some(word) {
    if whose is :unclear or has_named_other {
      @draft.remarks.push(:unclear_pronoun(word))
      @withhold([spouse.person], spouse.term, [person])
      return [person]
    }

    @draft.remarks.push_unique(:pronoun(word, person))
  }

  @state(:sex(person, spouse.owners_sex))
  @relate([spouse.person], spouse.term, [person])
  [person, spouse.person]
}

// Returns the place of an "and" or a "by", if only words such as "of Leeds", ", miller," or ", died
// 1850," come before it.
fn link_after_name(start: Cursor) -> Size? {
  var cursor = copy start, has_date = false
  while cursor.peek() is not "and" | "by" {
    word = cursor.peek()
    if cursor.behind(1) == "," and is_life_word(word) { has_date = true }
    is_number = numbers.is_number(word)
    is_dating = has_date and (is_life_word(word) or is_number or prepositions.has(word))
    is_describing = word is "," | "of" | "the" or (is_at_thing(cursor) and not is_number)
    if kinship.is_kin_word(word) or not (is_dating or is_describing) { return none }
    cursor.at += 1
  }

  cursor.at
}

fn is_life_word(word: Str) -> Bool { born_words.has(word) or died_words.has(word) }

type Spouse {
  person: Person,
  term: Term,
  // The "his" or "her", unless it's a tag.
  pronoun: Text?,
  owners_sex: Sex,
  // Whether a comma may come before a verb of hers, as in "his wife, C, died".
  is_set_off: Bool,
}

// Reads "his wife C" or "C, his wife", if the "his" fits `owner`.
fn Reader.spouse_of(edit self, owner: Person, role: Role) -> Spouse? {
  first = @name(:inner)
  if first is not none and not @cursor.accept(",") { return none }

  mention = @cursor.mention().map(at => @mentions[at])
  word = mention?.tag.label.lower_ascii() else Text(@cursor.peek())
  if word is not "his" | "her" or (mention?.person else owner) != owner { return none }
  owners_sex = try people.pronoun_sex(word)
  if (@sex_of(owner) else owners_sex) != owners_sex { return none }
  @cursor.at += 1

  term = try kinship.read_term(edit @cursor)
  if term.kinship is not :spouse or term.is_plural { return none }
  pronoun = if mention is none { word } else { none }
  if first is some(person) {
    is_named = @cursor.peek() == "," and @cursor.mention(1) is not none
    if is_named or is_taken_back(@cursor) or not is_at_end_of_term(@cursor) { return none }
    if role is not :inner { @note_object(person) }
    return Spouse { person, term, pronoun, owners_sex, is_set_off: @cursor.peek(1) != "died" }
  }

  has_comma = @cursor.accept(",")
  [person] = try @named(term, role) else return none
  Spouse {
    person,
    term,
    pronoun,
    owners_sex,
    is_set_off: has_comma and @cursor.behind(1).is_empty(),
  }
}

// This is false in "C, his wife's sister" and "C, his wife D".
fn is_at_end_of_term(cursor: Cursor) -> Bool {
  (cursor.is_mark() and cursor.peek() != "'s") or cursor.peek() is "and" | "in" | "at" | "on"
}

// Where B's name begins and ends, and where the "and" or "by" is. It `is_aside` if A's verb may
// still be to come, as in "A, son of B".
type CouplePhrase { start: Size, name_end: Size, link: Size, is_set_off: Bool, is_aside: Bool }

// Says whether the wife who has just been named is A's own, or another's, and so B's.
fn CouplePhrase.whose_spouse(self, end: Cursor) -> Whose {
  link = Cursor { ..end, at: @link }
  between = end.tokens[@name_end..@link]
  has_comma = link.behind(1) == ","
  has_noun = between.any(token => not token.is_capitalized and token.word is not "," | "of")
  has_date = between.any(token => is_life_word(token.word))
  is_vague = has_date or (has_noun and not has_comma)
  if @is_aside and @is_at_subjects_verb(end) {
    return if is_vague { :unclear } else { :anothers }
  }

  // The verb is left out in "A was born to B, and his wife C in 1822".
  has_no_verb =
    is_at_own_relation(end, @start) or (end.peek() == "the" and kinship.is_kin_word(end.peek(1)))
  has_ended = end.is_mark() or (end.peek() == "and" and is_verb(end.peek(1)))
  has_more = has_no_verb or (@has_pause(end.tokens) and not has_ended)
  if link.peek() == "and" and (@is_at_own_verb(end) or (has_comma and has_more)) { return :own }

  // The comma may close the aside, as in "D met A, son of B, and his wife C".
  if @is_aside and has_comma {
    return if has_noun { :unclear } else { :own }
  }

  may_have_verb = @has_pause(end.tokens) and end.peek() == "," and is_at_thing(end.after(1))
  if is_vague or has_no_verb or may_have_verb { :unclear } else { :anothers }
}

// Whether there's a comma before the "and" that closes no aside of B's.
fn CouplePhrase.has_pause(self, tokens: [Token]) -> Bool {
  tokens[@start..@link].find_where(token => token.word == ",") == @link - @start - 1
}

// This is true at the end of "A, son of B, and his wife C, was born", which is of one person.
fn CouplePhrase.is_at_subjects_verb(self, end: Cursor) -> Bool {
  lead = end.tokens[..@start].split_where(token => token.word == "who")[0]
  end.peek(if end.peek() == "," { 1 } else { 0 }) == "was"
    and not lead.any(token => is_verb(token.word))
}

// This is true after the name in "C of Leeds died", "C soon left" and "C, who left, died".
fn CouplePhrase.is_at_own_verb(self, end: Cursor) -> Bool {
  var cursor = copy end
  while cursor.is_capitalized()
      or cursor.peek().ends_with("ly")
      or cursor.peek() is "of" | "nee" | "late" | "sometime" | "soon" | "just" {
    cursor.at += 1
  }

  if is_at_predicate(cursor) {
    is_other = cursor.peek() == "born" or dates.is_at_date(cursor, may_be_bare: true)
    return not is_other and not (@is_aside and cursor.behind(1) == ",")
  }

  if @is_aside or cursor.peek() != "," { return false }
  if is_at_comma_before_verb(cursor) {
    return @is_set_off or (@has_pause(end.tokens) and not cursor.behind(1).is_empty())
  }

  // A verb may still follow an aside.
  cursor.at += 1
  if not (cursor.peek() is "who" | "of" | "the" or is_at_thing(cursor)) { return false }
  while cursor.peek() == "," or not clause_breaks.has(cursor.peek()) {
    if cursor.accept(", and") { return false }
    if is_at_comma_before_verb(cursor) { return true }
    cursor.at += 1
  }

  false
}

// Whether there's been a "who", and the verb that comes after its clause hasn't.
fn is_in_who_clause(cursor: Cursor) -> Bool {
  for at in reverse 0..cursor.at {
    if cursor.tokens[at].word == "who" { return true }
    if is_at_comma_before_verb(Cursor { ..cursor, at }) { return false }
  }

  false
}

// Reads the end of "married his daughter C", if the "his" would go to the one who marries her and
// could be someone else's. She's then nobody's daughter.
fn Reader.kin_as_spouse(edit self, role: Role) -> List<Person>? {
  word = @cursor.peek()
  sex = @sex_at(@cursor.at)
  owner = try @context.one(sex, [], it => @sex_of(it))
  has_rival = @context.may_mean_another(sex, [owner], it => @sex_of(it))
  if not (@context.current.main.has(owner) and has_rival) { return none }

  @cursor.at += 1
  term = try kinship.read_term(edit @cursor)
  if not is_close(term.kinship) { return none }
  @cursor.skip_any([","])
  named = try @named(term, role)

  // A father "married his daughter C to D".
  if @cursor.peek() == "to" and is_at_married_to(@cursor) { return none }
  @draft.remarks.push(:unclear_pronoun(word))
  @withhold(named, term, [@nobody()])
  named
}

// This is true after "married" and "was married at Leeds to".
fn follows_married(cursor: Cursor) -> Bool {
  verb = if cursor.behind(1) == "to" {
    cursor.tokens[..cursor.at].last_where(token => is_verb(token.word))?.word else ""
  } else {
    cursor.behind(1)
  }

  verb is "married" | "wed" | "marrying" | "marry" | "m"
}
