// What a clause says about its subjects.
part of grammar

// Whoever did these was alive at the time, which isn't so of "was remembered" or "left a fortune".
const verbs_of_the_living = baptism_verbs.union(
  word_set(
    "emigrated immigrated sailed arrived settled moved enlisted apprenticed graduated retired lived "
      + "living alive worked working bought signed witnessed"
  )
)

// These go on for years, so "when C lived at Otley" is no one moment.
const lasting_verbs =
  word_set("lived living alive worked working had kept ran held owned farmed served")

// Reads predicates such as "was born in 1820 and died in 1890".
fn Reader.predicates(edit self, subjects: [Person], opening: Opening, is_same_time: Bool) -> Bool {
  has_who = @cursor.tokens[@cursor.at - 1].word == "who"
  if not @predicate(subjects, opening, is_same_time) {
    // "The 1851 census lists A, aged 30" has no verb after the name.
    if @cursor.accept("as")
        and (@stated_age() else dates.read_bare_age(edit @cursor)) is some(age) {
      @draft.ages.extend(subjects.map(person => (person, age)))
    }

    if opening.date is none or @draft.ages.is_empty() { return false }
    var scene = @scene_from(subjects, opening)
    @notice_the_dead(subjects, @cursor.at, edit scene)
    @identify_origins(subjects, edit scene)
    @add_scene(scene, is_same_time)
    return true
  }

  // In "A was 20 when B left, and died in 1890", it may be A who died.
  if subjects != @story.main_subjects { return true }

  var awaits_main_verb = has_who
  loop {
    // In "married B, died 1850" and "married B in 1845, born 1820", that could be about B.
    is_infancy = born_words.has(@cursor.peek(1)) or baptism_verbs.has(@cursor.peek(1))

    // So could the verb in "After A was baptised B, born in 1820 at York, married C".
    may_be_main_verb = @clause.kind is :leading_after(_)
      and numbers.year_of(@cursor.behind(1)) is none
      and @latest_tagged() is some(latest)
      and not subjects.has(latest)
    follows_name = may_be_main_verb or @follows_another(subjects, looks_past_years: is_infancy)
    joiners = [", and", "and", ","]
    awaits_main_verb = awaits_main_verb and (@cursor.peek() == "and" or @cursor.peek(1) == "and")
    if not @further_predicate(
      subjects,
      joiners[..if follows_name and not has_who { 2 } else { 3 }],
      is_aside: awaits_main_verb,
    ) {
      return true
    }
  }
}

fn Reader.further_predicate(
  edit self,
  subjects: [Person],
  joiners: [Str],
  is_aside: Bool = false,
) -> Bool {
  // In "A left after B married C, and died", it may be B who died.
  if @sentence.inner_clause_end == @cursor.at { return false }

  end = @mark()
  if @cursor.accept_any(joiners)
      and @predicate(subjects, Opening { ..@opening(has_no_subject: true), is_aside }, false) {
    return true
  }

  @rewind(end)
  false
}

fn Reader.scene_from(edit self, subjects: [Person], opening: Opening) -> Scene {
  at = if opening.is_dated() { opening.at } else { @cursor.at }
  var scene = Scene {
    at,
    is_aside: opening.is_aside,
    ties: opening.ties,
    ages: replace(edit @draft.ages, []),
  }

  if subjects.size > 1 { scene.several = subjects }
  if opening.date is some(date) { scene.dates.push(date) }
  if opening.age is some(age) and subjects is [person] { scene.ages.push((person, age)) }
  scene
}

fn Reader.predicate(edit self, subjects: [Person], opening: Opening, is_same_time: Bool) -> Bool {
  start = @mark()
  var scene = @scene_from(subjects, opening)
  if not @verb_phrase(subjects, edit scene) {
    @rewind(start)
    return false
  }

  scene.ages.append(replace(edit @draft.ages, []))
  @notice_the_dead(subjects, start.at, edit scene)
  if @is_trial { @note_survivors(subjects, edit scene) }
  ends_with_other_event = @is_after_named_event(scene)
  @identify_origins(subjects, edit scene)
  @add_scene(scene, is_same_time)

  // In "A left after B died when C was 5", the "when" may be about either.
  if ends_with_other_event and not @clause.kind.is_in_leading_when() { @close_scene() }
  true
}

fn Reader.verb_phrase(edit self, subjects: [Person], edit scene: Scene) -> Bool {
  adverbs = ["then", "later", "also", "both", "all", "finally"]
  @cursor.skip_any(adverbs)
  if @cursor.peek() == "was" and subjects.size > 1 { return false }
  is_perfect = @cursor.peek() == "had" and (is_verb(@cursor.peek(1)) or @cursor.peek(1) == "been")
  if is_perfect {
    // In "In 1851 A, aged 30, had married", the wedding may have been long before.
    @cursor.at += 1
    scene.is_perfect = true
    for edit date in scene.dates { date.years.first = none }
    scene.ties = scene.ties.filter_map(tie => tie.by_then())
    for (_, age) in replace(edit scene.ages, []) { @drop_age(age) }
  }

  has_be = @cursor.accept_any(["was", "were", "is", "are", "been"])
  @cursor.skip_any(adverbs)
  if verbs_of_the_living.has(@cursor.peek(1)) { @cursor.skip_any(["still"]) }

  if @cursor.accept_any(born_words) {
    @birth(subjects, edit scene)
  } else if life_words.accept_dying(edit @cursor, has_be) {
    scene.events = subjects.map(person => Event.death(person))

    // In "died a hero of Waterloo in 1815", the year may be the battle's.
    is_hero = @cursor.peek() is "a" | "an" and (@cursor.peek(2) == "of" or @cursor.peek(3) == "of")
    if not is_hero {
      _ = @details(subjects, edit scene, Verb { is_one_event: subjects.size == 1 })
    }
  } else if has_be and @cursor.accept_any(burial_verbs) {
    _ = @details(subjects, edit scene, Verb { is_one_event: subjects.size == 1 })
    @bury(subjects, edit scene)
  } else if @cursor.accept_any(["married", "wed", "m"]) {
    scene.is_long_since = is_perfect and has_be
    return @wedding(subjects, edit scene)
  } else if has_be and (@relation_to_others(subjects) or @relation_among(subjects)) {
    return true
  } else if has_be and @relation_to_nobody(subjects, is_aside: false) {
    return true
  } else if has_be and @compared_births(subjects) {
    return true
  } else if not has_be and @had_relatives(subjects, edit scene) {
    scene.is_deed = true
  } else if has_be and (@stated_age() else dates.read_bare_age(edit @cursor)) is some(age) {
    scene.ages.extend(subjects.map(person => (person, age)))
    scene.is_only_age = true
    is_at_burial = subjects.size == 1 and @word_of_the_dead(@cursor.at) is not none
    _ = @details(subjects, edit scene, Verb { is_one_event: is_at_burial })
  } else if has_be and @cursor.peek() is "a" | "an" {
    @sentence.job_at = @sentence.job_at else @cursor.at
    _ = @details(subjects, edit scene, Verb { may_be_bare: false, complement: :job })
  } else if @is_at_other_verb() {
    @other_verb(subjects, edit scene, is_passive: has_be)
  } else {
    return false
  }

  true
}

fn Reader.is_at_other_verb(self) -> Bool {
  token = @cursor.tokens.get(@cursor.at) else return false
  not token.is_capitalized and (is_verb(token.word) or verbs_of_the_living.has(token.word))
}

fn Reader.other_verb(edit self, subjects: [Person], edit scene: Scene, is_passive: Bool) {
  (start, verb) = (@cursor.at, @cursor.peek())
  scene.is_deed = not verbs_of_state.has(verb)
  scene.may_be_posthumous = may_be_posthumous(@cursor, is_passive)
  if verbs_of_the_living.has(verb) { scene.present = subjects }
  is_baptism = baptism_verbs.has(verb)
  is_lasting = lasting_verbs.has(verb)
  is_in_memory = verbs_of_memory.has(verb)
  complement = complement_of(verb, is_passive)
  is_done_to_the_living = verbs_done_to_the_living.has(verb)
  @cursor.at += 1
  has_company = (@cursor.mention(1) is not none or kinship.is_kin_word(@cursor.peek(2)))
    and @cursor.accept("with")

  objects = @objects(may_have_commas: false) else []
  others = @details(subjects, edit scene, Verb {
    may_be_bare: is_baptism,
    is_lasting,
    complement,
    is_one_event: is_baptism and subjects.size == 1 and objects.size <= 1,
  })

  // "Buried in 1851" needs no "was" to be done to the subject.
  if is_in_memory and (is_passive or objects.is_empty()) { scene.may_be_dead += subjects }
  if not (has_company or is_done_to_the_living) { scene.may_be_dead += objects }

  // "C apprenticed A and B" is done once to each, but "C emigrated with A and B" is done once.
  if objects.size > 1 and not has_company { scene.several += objects }
  is_done_to_them = @cursor.tokens[start..@cursor.at].any(token => token.word == "them")
  scene.is_one_moment = scene.several.is_empty() and not (is_done_to_them or is_lasting)

  if is_baptism and objects.is_empty() and others.is_empty() { @trailing_relation(subjects) }
}

fn Reader.birth(edit self, subjects: [Person], edit scene: Scene) {
  scene.events = subjects.map(person => Event.birth(person))
  parents =
    @details(subjects, edit scene, Verb { is_one_event: subjects.size == 1, after_to: :parents })

  // "Ann, aged 30, was born in Leeds" quotes a record.
  for (person, age) in replace(edit scene.ages, []) {
    if subjects.has(person) { @drop_age(age) } else { scene.ages.push((person, age)) }
  }

  @relate(parents, Term { kinship: :ancestor(1), sex: none }, subjects)

  if parents.is_empty() { @trailing_relation(subjects) }
}

// Reads the end of "was born in 1850, the son of B".
fn Reader.trailing_relation(edit self, subjects: [Person]) {
  end = @mark()
  if not (@cursor.accept(",") and @relation_to_others(subjects)) { @rewind(end) }
}

fn Reader.wedding(edit self, subjects: [Person], edit scene: Scene) -> Bool {
  verb_end = @cursor.at
  var couple = copy subjects
  @cursor.skip_any(["each other"])
  if @objects(may_have_commas: false) is some(spouses) { couple += spouses }
  if couple.size == 1 and @cursor.peek() is "him" | "her" and not @is_at_relative() {
    if is_whole_pronoun(@cursor) and @pronoun(subjects) is some(spouse) { couple += spouse }
  }

  // They're the "their" in "before their son C was born".
  if couple is [a, b] { @context.add_pair(a, b) }
  couple += @details(subjects, edit scene, Verb {
    complement: :object,
    is_one_event: true,
    after_to: :spouse,
  })

  match couple {
    [_] => (scene.present, scene.is_one_moment) = (couple, true)
    [a, b] => {
      wedding = @marry(a, b)
      scene.events = [wedding]
      if subjects.size == 2 {
        @sentence.assumed_couples.push(AssumedCouple { a, b, wedding, verb_end })
      }
    }
    else => return false
  }

  true
}

// This is true at "her" in "married her in 1845", and not in "married her neighbor".
fn is_whole_pronoun(cursor: Cursor) -> Bool {
  clause_breaks.has(cursor.peek(1))
    or cursor.peek(1) is "in" | "at" | "on"
    or cursor.peek(1) is "before" | "after"
    or gaps.is_at_whole_gap(cursor.after(1))
}

fn Reader.marry(edit self, a: Person, b: Person) -> Event {
  couple = (min(a, b), max(a, b))
  wedding = @story.weddings.get(couple) else @new_occasion(:wedding(a, b))
  @story.weddings[couple] = wedding
  @context.add_pair(a, b)
  @state(:married(a, b, wedding))
  wedding
}
