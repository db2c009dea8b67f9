// The phrases that say how people are related.
part of grammar

// Each pair in a kinship phrase is a fact, so a crowd would be too slow to read at every key.
pub const most_in_phrase = 50

// The parents of a large family make few pairs.
fn is_crowd(relatives: [Person], others: [Person]) -> Bool {
  relatives.size + others.size > most_in_phrase and min(relatives.size, others.size) > 2
}

// Records that each of `relatives` is this to each of `others`.
fn Reader.relate(edit self, relatives: [Person], term: Term, others: [Person]) {
  if is_crowd(relatives, others) { return @withhold_crowd(relatives, term) }

  if term.is_ambiguous {
    @draft.remarks.push_unique(:unused("an ordinal before “great”"))
    return @withhold(relatives, term, others)
  }

  // "The wives of A and B were C and D" doesn't say whose wife each was, and nor would "fathers".
  is_one_each = term.kinship is :spouse or (term.kinship is :ancestor(1) and term.sex is not none)
  is_unclear = is_one_each and relatives.size > 1 and others.size > 1
  for relative in relatives {
    if term.sex is some(sex) { @state(:sex(relative, sex)) }
    for other in others {
      if is_unclear {
        @draft.remarks.push_unique(:unused("whose {term.kinship.describe(term.sex)} each was"))
      } else if term.kinship is :spouse {
        _ = @marry(relative, other)
      } else {
        @state(:related(relative, term.kinship, other))
        if term.born is some(direction) {
          @state(:tied(:birth(relative), direction.apart(gaps.any_size), :birth(other)))
        }
      }
    }
  }
}

// A relation that may be meant. With an `owner`, it's meant only if a "his" or "her" is that
// person.
type Withheld { fact: Fact, owner: Person? }

// Relates nobody, though a "son" is still male. If it `is_one_owner`, just one of `others` is
// meant.
fn Reader.withhold(
  edit self,
  relatives: [Person],
  term: Term,
  others: [Person],
  is_one_owner: Bool = false,
) {
  for relative in relatives {
    if term.sex is some(sex) { @state(:sex(relative, sex)) }
    for other in others {
      fact = Fact.related(relative, term.kinship, other)
      @draft.withheld.push(Withheld { fact, owner: if is_one_owner { other } else { none } })
    }
  }
}

fn Reader.withhold_crowd(edit self, relatives: [Person], term: Term) {
  @draft.remarks.push_unique(:crowd)
  @withhold(relatives, term, [@nobody()])
}

// Reads "A's cousin B" or "A's sons, B and C,", and returns the relatives.
fn Reader.relatives(edit self, role: Role) -> List<Person>? {
  // In "born to B and his brother C in 1825", C may begin another clause.
  goes_on_with_list = role is not :subject and @cursor.behind(1) is "and" | ","
  is_one_owner = @cursor.peek() is "his" | "her"
  known = @owners()
  if known is none and goes_on_with_list { return none }
  owners = known else try @unclear_owners()
  term = try kinship.read_term(edit @cursor)
  has_comma = @cursor.accept(",")

  // In "After the death of A's father, B married", B isn't the father.
  if has_comma and is_verb(@cursor.peek(1)) { return none }
  named = try @named(term, role)
  if has_comma and @cursor.peek() == "," and is_verb(@cursor.peek(1)) { @cursor.at += 1 }
  if known is not none {
    @relate(named, term, owners)
  } else {
    // "His mother, A and B left" may be three people.
    is_list = has_comma and not term.is_plural and not is_verb(@cursor.peek())
    @withhold(
      named,
      Term { ..term, sex: if is_list { none } else { term.sex } },
      owners,
      is_one_owner,
    )
  }

  named
}

// Reads a "his", "her" or "their" that isn't understood. Returns whom it may mean: someone just
// named, or `nobody` for anyone else. They're only for relations that are withheld.
fn Reader.unclear_owners(edit self) -> List<Person>? {
  word = @cursor.peek()
  if word is not "his" | "her" | "their" { return none }
  @cursor.at += 1
  @draft.remarks.push(:unclear_pronoun(word))
  @context.current.has_stranger = true
  @context.current.main.last_items(2) + [@nobody()]
}

// Reads "his son" after "A was", or in "A, his son, died", when it isn't clear whose son he is.
fn Reader.relation_to_nobody(edit self, relatives: [Person], is_aside: Bool) -> Bool {
  start = @mark()
  if @unclear_owners() is some(owners)
      and kinship.read_term(edit @cursor) is some(term)
      and term.is_plural == (relatives.size > 1)
      and (if is_aside { is_at_comma_before_verb(@cursor) } else { @is_at_phrase_end() }) {
    @withhold(relatives, term, owners)
    return true
  }

  @rewind(start)
  false
}

// Reads the tags that come after a term: one, or a list if it's plural.
fn Reader.named(edit self, term: Term, role: Role) -> List<Person>? {
  if @cursor.mention() is none and @cursor.mention(1) is none { return none }
  if term.is_plural { return @people(role, may_have_commas: true, are_names: true) }

  person = try @name(role)
  if is_taken_back(@cursor) { return none }
  if role is :object(_) { @note_object(person) }
  [person]
}

// Reads "the son of B and C" or "B's cousin", which describes `relatives`. If they come after a
// `lead`, it may describe its subject instead.
fn Reader.relation_to_others(
  edit self,
  relatives: [Person],
  role: Role = :object(none),
  lead: Lead? = none,
) -> Bool {
  start = @mark()
  is_possessive = is_at_person(@cursor)
  if @term_and_others(relatives, role) is some((term, others))
      and term.is_plural == (relatives.size > 1) {
    if lead?.may_go_on_with(term) == true and not is_possessive {
      @draft.remarks.push(:unused(term.kinship.describe(term.sex)))
    } else {
      @relate(relatives, term, others)
    }

    return true
  }

  @rewind(start)
  false
}

fn Reader.term_and_others(edit self, relatives: [Person], role: Role) -> (Term, List<Person>)? {
  // "A, his wife, and B" is a list, in which "his" is A's.
  has_nobody_else = @context.current.main.all(person => relatives.has(person))
  if role is :inner and has_nobody_else and @cursor.peek() is "his" | "her" | "their" {
    return none
  }

  if @owners(relatives) is some(owners) {
    term = try kinship.read_term(edit @cursor)
    is_named = @cursor.peek() == "," and @cursor.mention(1) is not none
    has_ended =
      @is_at_phrase_end() and not (role is :inner and (is_named or @cursor.peek() == "and"))
    return if has_ended { (term, owners) } else { none }
  }

  @cursor.skip_any(["the", "a", "an"])
  term = try kinship.read_term(edit @cursor)

  // One may be "a father to" somebody else's child.
  is_cousin = term.kinship is :cousin(..) | :any_cousin
  if not (@cursor.accept("of") or (is_cousin and @cursor.accept("to"))) { return none }

  main_count = @context.current.main.size
  others = @kin_named(term.kinship, is_inner: role is :inner)
  @context.demote_after(main_count)
  (term, try others)
}

// This is false after "father" in "A's father figure" and "A's father's friend", and in
// "A's brother in arms".
fn Reader.is_at_phrase_end(self) -> Bool {
  if is_taken_back(@cursor) { return false }
  if @cursor.peek() == "in" {
    return @cursor.peek(1) is not "arms" | "christ" | "god" | "spirit"
  }

  clause_breaks.has(@cursor.peek()) or @cursor.peek() is "and" | "!" | ")"
}

// Reads the end of "A and B were first cousins".
fn Reader.relation_among(edit self, subjects: [Person]) -> Bool {
  start = @cursor.at
  if subjects.size > 1
      and kinship.read_term(edit @cursor) is some(term)
      and term.is_plural
      and term.kinship is :sibling | :half_sibling | :cousin(..) | :any_cousin
      and @is_at_phrase_end() {
    if subjects.size > most_in_phrase {
      @withhold_crowd(subjects, term)
    } else {
      // "A and B were elder brothers" doesn't compare them with each other.
      plain = Term { ..term, born: none }
      for at, person in subjects { @relate([person], plain, subjects[at + 1..]) }
    }

    return true
  }

  @cursor.at = start
  false
}

// Reads "A's father was B" or "The parents of A were B and C".
fn Reader.inverted_relation(edit self) -> Bool {
  start = @mark()
  if @inverted_subject() is some((term, others))
      and @cursor.accept_any(["was", "were", "is", "are"])
      and @objects(may_have_commas: term.is_plural) is some(relatives)
      and term.is_plural == (relatives.size > 1) {
    @relate(relatives, term, others)
    @drop_ages()
    @close_scene()
    return true
  }

  @rewind(start)
  false
}

fn Reader.inverted_subject(edit self) -> (Term, List<Person>)? {
  if @owners() is some(owners) { return (try kinship.read_term(edit @cursor), owners) }
  if not @cursor.accept("the") { return none }
  term = try kinship.read_term(edit @cursor)
  if not @cursor.accept("of") { return none }
  (term, try @people(:subject, may_have_commas: false))
}

// Reads "had a son, C, in 1850" or "gave birth to C".
fn Reader.had_relatives(edit self, subjects: [Person], edit scene: Scene) -> Bool {
  start = @mark()
  (term, relatives) = @relatives_had(subjects) else {
    @rewind(start)
    return false
  }

  @relate(relatives, term, subjects)
  if relatives is [child] and term.kinship is :descendant(1) {
    // "In 1851 they had a son, C, aged 3" isn't about his birth, and nor is "a son at school".
    (end, has_opening) = (@cursor.at, scene.is_dated())
    @date_and_gap(subjects, edit scene, is_aside: false, may_have_commas: true)
    if @cursor.at == end and is_at_later_life(@cursor) { return true }

    // Nor is "In 1851 they had a son, C, born two years earlier".
    has_own_gap = @draft.pending_ties.any(it => it.events.has(:birth(child)))
    has_age = @draft.ages.any(((person, _)) => person == child)
    if has_age or (has_own_gap and has_opening) { return true }
    has_ended = @is_at_phrase_end() or @is_after_named_event(scene)
    if has_ended or scene.dates.is_empty() { scene.events = [:birth(child)] }
  }

  true
}

// In "In 1851 A had a son, B, in the army" or "a son, B, and a daughter, C", A has them by then.
fn is_at_later_life(start: Cursor) -> Bool {
  var cursor = copy start
  cursor.skip_any([","])
  if cursor.accept("and") {
    cursor.skip_any(["a", "an", "another", "one"])
    return kinship.read_term(edit cursor) is not none
  }

  if cursor.accept_any(["in", "at"]) { return not cursor.is_capitalized() }
  cursor.peek().ends_with("ing")
}

fn Reader.relatives_had(edit self, subjects: [Person]) -> (Term, List<Person>)? {
  // In "A and B both had sons, C and D", or if there are three of them, each had their own.
  if subjects.size > 2 or (subjects.size == 2 and @cursor.behind(1) == "both") { return none }
  if subjects is [mother] and @cursor.accept("gave birth to") {
    @state(:sex(mother, :female))
    if @cursor.mention() is not none {
      return (Term { kinship: :descendant(1), sex: none }, try @objects(may_have_commas: false))
    }
  } else if not @cursor.accept("had") {
    return none
  }

  @cursor.skip_any(["a", "an", "another", "one"])
  term = try kinship.read_term(edit @cursor)
  @cursor.skip_any([",", ":", "named", "called"])
  (term, try @named(term, :object(none)))
}
