// Whom a "he" or "her" stands for. The nearest person who fits it may not be the one that's meant,
// if nothing has given their sex yet, or if they've just died.
part of grammar

// Returns who the pronoun at this place is, if that's clear. It can't be any of `others`.
fn Reader.referent(edit self, at: Size, others: [Person]) -> Person? {
  if @is_trial { return @stand_in_at(at) }

  (sex, ruled_out) = (@sex_at(at), others + @ruled_out_at(at))
  person = try @context.one(sex, ruled_out, it => @sex_of(it))
  if @sex_of(person) is none
      and @has_relative_who_fits(person, sex, ruled_out + @relative_named(at))
      and not @is_in_own_clause(at, person) {
    @sentence.doubtful_pronouns.push_unique(at)
    return none
  }

  @sentence.referents[at] = person
  person
}

fn Reader.pronoun_at(self, at: Size) -> Who { :pronoun(at, @cursor.tokens[at].start) }

fn Reader.sex_at(self, pronoun: Size) -> Sex {
  people.pronoun_sex(@cursor.tokens[pronoun].word) else panic("it was read as a pronoun")
}

// Returns those whom a trial has shown that the pronoun at this place can't be.
fn Reader.ruled_out_at(self, pronoun: Size) -> List<Person> {
  @sentence.ruled_out.filter(((at, _)) => at == pronoun).flat_map(((_, who)) => match who {
    :tagged(person) => [person]
    :pronoun(at, _) if @sentence.referents.get(at) is some(person) => [person]
    // The "his" of "After his death he left" is read after the "he".
    :pronoun(at, _) => @just_died().filter(it => (@sex_of(it) else @sex_at(at)) == @sex_at(at))
  })
}

// Returns those whose deaths are told in this sentence so far, or in the one before it.
fn Reader.just_died(self) -> List<Person> {
  events =
    (@paragraph.told_before + @draft.told).filter_map(it => it.event) + @sentence.scene.events
  events.filter_map(event => if event is :death(person) { person } else { none })
}

fn Reader.has_relative_who_fits(self, person: Person, sex: Sex, others: [Person]) -> Bool {
  var in_sentence = CloseKin.new()
  in_sentence.add(@draft.found)
  close_kin.relatives([@paragraph.kin, in_sentence], :tagged(person))
    .any(relative => match relative {
      :tagged(other) =>
        other != person and not others.has(other) and (@sex_of(other) else sex) == sex
      :pronoun(..) => (@paragraph.pronoun_sexes.get(relative) else sex) == sex
    })
}

// Returns B at the "his" of "his widow B", which can't be B's.
fn Reader.relative_named(self, pronoun: Size) -> List<Person> {
  var cursor = Cursor { ..@cursor, at: pronoun + 1 }
  if kinship.read_term(edit cursor) is none { return [] }
  if not is_verb(cursor.peek(2)) { cursor.skip_any([","]) }
  [@mentions[cursor.mention() else return []].person]
}

// Whether the word at this place is a "his" or "her" in a clause whose subject is this person. The
// clause needn't be one that's understood, and its subject may still be to come.
fn Reader.is_in_own_clause(self, pronoun: Size, person: Person) -> Bool {
  if @cursor.tokens[pronoun].word is not "his" | "her" { return false }

  var is_subject = false, has_verb = false, follows_link = false, is_leading = false
  for at, token in @cursor.tokens {
    cursor = Cursor { ..@cursor, at }
    is_description = token.word is "a" | "an" and cursor.behind(1) == "," and not is_leading
    may_be_new = has_verb and follows_link and not is_description
    if token.word == ";" or (may_be_new and is_at_new_subject(cursor)) {
      if at > pronoun { break }
      (is_subject, has_verb, is_leading) = (false, false, false)
    }

    if token.mention is some(mention) and @mentions[mention].person == person {
      has_who = cursor.peek(1) == "who" or (cursor.peek(1), cursor.peek(2)) == (",", "who")
      may_be_subject = not (has_verb or follows_preposition(cursor) or cursor.peek(1) == "'s")
      if may_be_subject or (has_who and at < pronoun) { is_subject = true }
    } else if token.word == "they"
        and not has_verb
        and @draft.remarks.has(:pronoun("they", person)) {
      is_subject = true
    }

    if is_at_clause_verb(cursor) {
      // The main clause needs no link in "When A left his son B was 5".
      (has_verb, follows_link) = (true, is_leading)
    } else if clause_links.has(token.word) {
      follows_link = true
      if not has_verb and token.word is "when" | "after" | "before" { is_leading = true }
    }
  }

  is_subject
}

fn follows_preposition(cursor: Cursor) -> Bool {
  before = cursor.behind(if titles.before_tag.has(cursor.behind(1)) { 2 } else { 1 })
  is_any_preposition(before) and not clause_links.has(before)
}

// This is true at "his son B, a miller, left" and "the mill passed", but not at "his cousin, and
// left" or "the next year left".
fn is_at_new_subject(start: Cursor) -> Bool {
  var cursor = copy start, is_in_aside = false
  begins_subject = is_at_person(cursor) or cursor.peek() is "it" | "there" | "the" | "a" | "an"
  if not begins_subject or follows_preposition(cursor) or skip_time_words(edit cursor) {
    return false
  }

  // It needs no verb in "A died in 1850, and his son B in 1860".
  if cursor.peek() is "his" | "her" and (cursor.behind(2), cursor.behind(1)) == (",", "and") {
    return true
  }

  while not cursor.is_done() {
    if cursor.peek() is "," | "(" | ")" {
      is_in_list = cursor.behind(1).is_empty() and cursor.mention(1) is not none
      if not is_in_list { is_in_aside = not is_in_aside }
    } else if cursor.peek() == "and" {
      if not is_at_person(cursor.after(1)) or cursor.behind(1) == "," { return false }
    } else if clause_links.has(cursor.peek()) {
      return false
    } else if is_at_clause_verb(cursor) and not is_in_aside {
      return true
    }

    cursor.at += 1
  }

  false
}

// Whether the next word is a pronoun that was left unread since it may mean a relative, and that
// would have said something, as the "his" of "at his farm" wouldn't.
fn Reader.is_at_doubtful_pronoun(self) -> Bool {
  @sentence.doubtful_pronouns.has(@cursor.at)
    and (@cursor.peek() == "him" or is_whole_pronoun(@cursor) or @is_at_relative())
}
