// The words that stand for people, and what's said of them in passing.
part of grammar

// Where a list of people stands. Those who are `inner` are inside an aside, as B is in "A, son of
// B, aged 25", so what comes after them isn't theirs. After B in "A was the son of B", it may be
// either's.
type Role = subject | object(Lead?) | inner

fn Reader.subjects(edit self) -> List<Person>? { @people(:subject, may_have_commas: true) }

fn Reader.objects(edit self, may_have_commas: Bool) -> List<Person>? {
  start = @mark()
  listed = @people(:object(lead_before(@cursor)), may_have_commas) else {
    @rewind(start)
    return none
  }

  if listed is [person] { @note_object(person) }
  listed
}

// A "who" that comes next is this person, unless an aside has named another.
fn Reader.note_object(edit self, person: Person) {
  if @latest_tagged() == person { @sentence.last_object = (person, @cursor.at) }
}

fn Reader.latest_tagged(self) -> Person? {
  token = try @cursor.tokens[..@cursor.at].last_where(it => it.mention is not none)
  @mentions[try token.mention].person
}

// Reads "A", "A and B" or "A, B and C". If they `are_names`, "her cousin C" isn't one of them.
fn Reader.people(
  edit self,
  role: Role,
  may_have_commas: Bool,
  are_names: Bool = false,
) -> List<Person>? {
  start = @cursor.at
  var listed = try @member(role, are_names, [])
  var count = listed.size, end = @mark()
  loop {
    // "The father of A, and C" is no list, though "A, aged 3, and C" is.
    is_bare_name = role is not :subject and listed.size == 1 and @cursor.behind(1).is_empty()
    has_and = @cursor.accept("and")
    is_last = has_and or (may_have_commas and not is_bare_name and @cursor.accept(", and"))
    if not is_last and not (may_have_commas and @cursor.accept(",")) { break }

    // "A and B's son C" may be one person or two.
    if @cursor.peek(1) == "'s" {
      is_other = @cursor.mention().map(at => listed.has(@mentions[at].person)) != true
      if (is_last and role is :subject) or (has_and and is_other) { return none }
      break
    }

    listed += @member(role, are_names, listed) else break

    // In "the son of A, and B died", B begins another clause.
    if role is not :subject and (is_at_predicate(@cursor) or is_at_own_relation(@cursor, start)) {
      break
    }

    if is_last {
      (count, end) = (listed.size, @mark())
      break
    }
  }

  @rewind(end)
  if role is not :subject and is_taken_back(@cursor) { return none }
  listed.truncate(count)
  if listed is [a, b] { @context.add_pair(a, b) }
  if listed.size > 2 { @context.current.has_group = true }
  listed
}

fn Reader.member(edit self, role: Role, is_name: Bool, listed: [Person]) -> List<Person>? {
  if is_name { [try @name(role)] } else { @person(role, listed) }
}

// Whether the words after a relative or a name make it mean something else, as in "B by marriage"
// and "B of Leeds or C of York".
fn is_taken_back(start: Cursor) -> Bool {
  var cursor = copy start
  cursor.skip_any([",", "("])
  if cursor.accept_any(["or", "by marriage"]) or kinship.read_removal(edit cursor) is not none {
    return true
  }

  while not (cursor.is_mark() or is_verb(cursor.peek()) or numbers.is_number(cursor.peek())) {
    if cursor.peek() == "or" and (cursor.mention(1) else cursor.mention(2)) is not none {
      return true
    }

    cursor.at += 1
  }

  false
}

// A second clause may leave out its verb, as in "A was the wife of B and C the wife of D", "and C
// of D" or "A was born to B and C to D".
fn is_at_own_relation(start: Cursor, list_start: Size) -> Bool {
  var cursor = copy start
  if cursor.mention() is not none and cursor.peek(1) == "'s" { return true }
  if cursor.accept_any(["the", "a", "an"]) {
    return kinship.read_term(edit cursor) is not none
      and cursor.peek() == "of"
      and cursor.mention(1) is not none
  }

  is_repeated = cursor.tokens.get(list_start - 1)?.word == cursor.peek()
  cursor.peek() is "of" | "to" and is_repeated and cursor.mention(1) is not none
}

// Reads "A", "she" or "her cousin B". It returns several people for "A's sons B and C". The
// "she" of "A and she" isn't one of those who are `listed` already.
fn Reader.person(edit self, role: Role, listed: [Person]) -> List<Person>? {
  start = @mark()
  if @cursor.peek() is "his" | "her" and follows_married(@cursor) {
    if @kin_as_spouse(role) is some(found) { return found }
    @rewind(start)
  }

  if @relatives(role) is some(found) { return found }
  @rewind(start)
  if @name(role) is some(person) { return [person] }
  if role is :subject and @cursor.peek() is "he" | "she" | "they" { @pronoun(listed) } else { none }
}

// Reads a tag and its asides, unless it only says whose something is.
fn Reader.name(edit self, role: Role) -> Person? {
  if @is_at_owner() { return none }
  person = try @tagged()
  @asides(person, role)
  person
}

// This is true at "A's", at "A Hale's", and at a tagged "his" or "John's".
fn Reader.is_at_owner(self) -> Bool {
  var ahead = @cursor.after(if titles.before_tag.has(@cursor.peek()) { 1 } else { 0 })
  label = @mentions[ahead.mention() else return false].tag.label.lower_ascii()
  ahead.at += 1
  if label == "his" or (label == "her" and is_at_thing(ahead)) { return true }
  while ahead.is_capitalized() { ahead.at += 1 }
  ahead.peek() == "'s" or label.ends_with("'s") or label.ends_with("’s")
}

// Reads a pronoun, if it's clear who it is. That can't be any of `others`.
fn Reader.pronoun(edit self, others: [Person]) -> List<Person>? {
  word = @cursor.peek()
  var meant = List<Person>()
  if people.pronoun_sex(word) is some(sex) {
    meant = [try @referent(@cursor.at, others)]
    @state(:sex(meant[0], sex))
  } else if @is_trial {
    meant = [@stand_in_at(@cursor.at)]
  } else {
    (a, b) = try @context.two(others)
    meant = [a, b]
    @context.add_pair(a, b)
  }

  for person in meant {
    @draft.remarks.push_unique(:pronoun(word, person))
    @context.current.main.push_unique(person)
  }

  @cursor.at += 1
  meant
}

fn Reader.sex_of(self, person: Person) -> Sex? {
  @story.sexes.get(person) else Sex.all.first_where(sex => @draft.found.has(:sex(person, sex)))
}

// Reads "A's", "her" or "their", and returns the people that it means.
fn Reader.owners(edit self, others: [Person] = []) -> List<Person>? {
  if @cursor.peek() is "his" | "her" | "their" { return @pronoun(others) }
  label = @cursor.mention().map(at => @mentions[at].tag.label.lower_ascii())
  is_possessive = label is some("his" | "her")
  if not is_possessive and @cursor.peek(1) != "'s" { return none }

  main_count = @context.current.main.size
  person = try @tagged()
  @cursor.skip_any(["'s"])
  @context.demote_after(main_count)
  [person]
}

fn Reader.tagged(edit self) -> Person? {
  ahead = if titles.before_tag.has(@cursor.peek()) { 1 } else { 0 }
  Mention { tag, person } = @mentions[try @cursor.mention(ahead)]
  @cursor.at += ahead + 1
  if people.pronoun_sex(tag.label.lower_ascii()) is some(sex) { @state(:sex(person, sex)) }
  @context.current.main.push_unique(person)
  person
}

// Reads what follows a name between commas or in parentheses.
fn Reader.asides(edit self, person: Person, role: Role) {
  start = @cursor.at

  // In "A, son of B, son of C" or "A, son of B, born 1790", the last part could be about either.
  var has_named_other = false, has_unread_birth = false
  lead = if role is :object(before) { before } else { none }
  is_parent = lead?.may_date_child() == true
  loop {
    before = @mark()
    if @cursor.accept("(") and @parenthesis(person) { continue }
    @rewind(before)
    if role is :inner or not @cursor.accept(",") { break }
    is_birth = born_words.has(@cursor.peek())
    if is_birth and is_parent {
      if not has_named_other and @unread_birth() {
        has_unread_birth = true
        continue
      }
    } else if not (is_birth and has_named_other)
        and @aside(person, may_have_commas: role is :subject) {
      continue
    }

    @rewind(before)
    @cursor.at += 1
    if not has_named_other and @relation_to_others([person], :inner, lead) {
      has_named_other = true
      continue
    }

    if role is :subject and @relation_to_nobody([person], is_aside: true) { continue }
    if (role is :object(_) and is_at_closed_gap(@cursor)) or not @description() {
      @rewind(before)
      break
    }
  }

  if role is :inner or @cursor.at == start { return }
  if is_parent and goes_on_with_life(@cursor, has_unread_birth) {
    @sentence.inner_clause_end = @cursor.at
  } else if is_at_comma_before_verb(@cursor) {
    @cursor.at += 1
  }
}

// "A year later" is the verb's in "married B, a year later, in 1845", unless more asides follow it.
fn is_at_closed_gap(start: Cursor) -> Bool {
  var cursor = copy start
  if not (gaps.read(edit cursor)?.origin is some(:told) and cursor.is_mark()) { return false }
  if not cursor.accept(",") { return true }
  cursor.skip_any(["the", "his", "her"])
  cursor.peek() != "born" and kinship.read_term(edit cursor) is none
}

// Passes over words such as "a miller of Leeds", up to the end of their phrase.
fn Reader.description(edit self) -> Bool {
  if not @cursor.accept_any(["a", "an"]) { return false }
  while @is_at_filler(follows_comma: false) { @skip_word() }
  @cursor.peek() is "," | "." | ";"
}

fn Reader.aside(edit self, person: Person, may_have_commas: Bool) -> Bool {
  // "At the age of" speaks of the subject, even after another name.
  start = copy @cursor
  if @cursor.peek() != "at" and @stated_age() is some(age) {
    // The age in "A, a lodger with a carter, aged 60," may be the carter's.
    if follows_object(start, :description) {
      @drop_age(age)
    } else {
      @draft.ages.push((person, age))
    }

    return true
  }

  @cursor.accept_any(born_words) and @date_of(person, :birth(person), may_have_commas)
}

fn Reader.parenthesis(edit self, person: Person) -> Bool {
  years = (numbers.year_of(@cursor.peek()), numbers.year_of(@cursor.peek(2)))
  if years is (some(born), some(died)) and @cursor.peek(1) is "-" | "–" and @cursor.peek(3) == ")" {
    leeway = @cursor.tokens[@cursor.at].leeway
    @state(:dated(:birth(person), dates.loosened(Range { first: born, last: born }, leeway)))
    @state(:dated(:death(person), dates.loosened(Range { first: died, last: died }, leeway)))
    for event in [Event.birth(person), Event.death(person)] {
      @draft.told.push(Told { at: @cursor.at, event, is_dated: true, is_aside: true })
    }

    @cursor.at += 3
  }

  (start, earlier_ages) = (@cursor.at, @draft.ages.size)
  while @aside(person, may_have_commas: true)
      or (@cursor.accept_any(died_words)
        and @date_of(person, :death(person), may_have_commas: true)) {
    @cursor.skip_any([",", ";"])
  }

  // In "(died 1890, aged 70)" and "(aged 30 in 1851)", the age isn't at the clause's event.
  has_died = @cursor.tokens[start..@cursor.at].any(token => died_words.has(token.word))
  is_whole = @cursor.peek() == ")" or @cursor.behind(1) is "," | ";"
  for (_, age) in @draft.ages.split_off(earlier_ages) {
    if not is_whole {
      @drop_age(age)
    } else if has_died {
      @state(:aged(person, :death(person), age))
    } else {
      @draft.ages.push((person, age))
    }
  }

  while @cursor.peek() is not "" | "(" | ")" | "." { @skip_word() }
  @cursor.accept(")")
}

// Reads the date of a birth or a death that's told in passing.
fn Reader.date_of(edit self, person: Person, event: Event, may_have_commas: Bool) -> Bool {
  var scene = Scene { events: [event], at: @cursor.at, is_aside: true }
  @date_and_gap([person], edit scene, is_aside: true, may_have_commas: may_have_commas)
  is_read = scene.is_dated() and not scene.dates.any(date => date.is_census)
  if is_read { @state_aside(person, scene) } else { @tell_unread(scene.at) }
  is_read
}

fn Reader.state_aside(edit self, person: Person, take scene: Scene) {
  @identify_origins([person], edit scene)
  @tell(scene)
  @state_scene(scene, is_own_occasion: false)
}
