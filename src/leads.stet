// What follows "A was the son of B" and a comma may be about either of them.
part of grammar

// The "was the son of" that leads up to some names. In "was born in 1820, the son of", A's birth
// has been told.
type Lead { term: Term, is_birth_told: Bool }

fn Lead.may_date_child(self) -> Bool { @term.kinship is :descendant(1) and not @is_birth_told }

// Whether a second term, for one person, could be about A too. "The son of B, son of C" is a
// lineage.
fn Lead.may_go_on_with(self, second: Term) -> Bool {
  if @term.is_plural { return false }
  (some(sex), some(second_sex)) = (@term.sex, second.sex) else return true
  sex == second_sex and not (@term.kinship is :descendant(1) and second.kinship is :descendant(1))
}

// Looks back from a name, so that it's found in "was the natural son of" too, which isn't read.
fn lead_before(name: Cursor) -> Lead? {
  (start, term) = try term_before(first_of_pair(name))
  for at in reverse 0..start {
    cursor = Cursor { ..name, at }
    word = cursor.peek()
    if is_be(word) or baptism_verbs.has(word) or word is "born" | "died" | "buried" {
      return Lead { term, is_birth_told: word == "born" }
    }

    is_adjective = at == start - 1 or cursor.behind(1) is "a" | "the" or cursor.is_capitalized()
    if (is_verb(word) and not is_adjective) or (word != "," and clause_breaks.has(word)) { break }
  }

  none
}

// Goes back from C to B in "of B of Leeds and C" and "of B by his wife C", which may not have been
// read as a pair. "Of B, and C" is none.
fn first_of_pair(name: Cursor) -> Cursor {
  from name

  is_joined = name.behind(1) is "and" | "by" | "wife" | "husband"
  if not is_joined or (name.behind(2) == "," and name.behind(3).is_empty()) { return name }
  for at in reverse 0..name.at {
    cursor = Cursor { ..name, at }
    word = cursor.peek()
    if is_at_verb_form(cursor) or (word != "," and clause_breaks.has(word)) { break }
    if cursor.mention() is not none { return cursor }
  }

  name
}

// This is enough for "eldest surviving first cousin three times removed".
const most_in_term = 7

// Returns the term that ends just before a name's "of" or "of the late", and where it begins.
fn term_before(name: Cursor) -> (Size, Term)? {
  end = try name.tokens.first_items(name.at).find_last_where(token => {
    token.word is not "the" | "late" and not titles.before_tag.has(token.word)
  })

  if name.tokens[end].word is not "of" | "to" { return none }
  if kinship.unread_term_before(Cursor { ..name, at: end }) is some(found) { return found }
  for start in max(end - most_in_term, 0)..end {
    var cursor = Cursor { ..name, at: start }
    if kinship.read_term(edit cursor) is some(term) and cursor.at == end { return (start, term) }
  }

  none
}

// Passes over the "born in 1820" of "A was the son of B, born in 1820".
fn Reader.unread_birth(edit self) -> Bool {
  @cursor.at += 1
  var scene = Scene { events: [:birth(@nobody())], at: @cursor.at, is_aside: true }
  @date_and_gap([@nobody()], edit scene, is_aside: true, may_have_commas: false)
  for date in scene.dates { @drop_date(date, scene.at) }
  if scene.dates.is_empty() { @tell_unread(scene.at) }
  scene.is_dated()
}

// Whether a verb that follows a parent's asides could as well be the child's, as in ", born 1820,
// died 1890". With "was" or "had", the parent begins a clause instead.
fn goes_on_with_life(cursor: Cursor, has_unread_birth: Bool) -> Bool {
  is_death = died_words.has(cursor.peek(1))
  if not has_unread_birth {
    return cursor.behind(1) == ")" and cursor.peek() == "," and is_death
  }

  is_participle = not is_be(cursor.peek(1)) and cursor.peek(1) != "had"
  is_death or (is_at_comma_before_verb(cursor) and is_participle)
}
