// What a clause says about its subjects.
part of grammar

// Whoever did these was alive at the time, which isn't so of "was remembered" or "left a fortune".
const verbs_of_the_living = baptism_verbs.union(
  word_set(
    "emigrated immigrated sailed arrived settled moved enlisted apprenticed graduated retired lived "
      + "living alive worked working bought signed witnessed"
  )
)

// These go on for years, so "when C lived at Otley" is no one moment.
const lasting_verbs =
  word_set("lived living alive worked working had kept ran held owned farmed served")

// Reads predicates such as "was born in 1820 and died in 1890".
fn Reader.predicates(edit self, subjects: [Person], opening: Opening, is_same_time: Bool) -> Bool {
  has_who = @cursor.tokens[@cursor.at - 1].word == "who"
  if not @predicate(subjects, opening, is_same_time) {
    // "The 1851 census lists A, aged 30" has no verb after the name.
    if @cursor.accept("as")
        and (@stated_age() else dates.read_bare_age(edit @cursor)) is some(age) {
      @draft.ages.extend(subjects.map(person => (person, age)))
    }

    if opening.date is none or @draft.ages.is_empty() { return false }
    var scene = @scene_from(subjects, opening)
    @notice_the_dead(subjects, @cursor.at, edit scene)
    @identify_origins(subjects, edit scene)
    @add_scene(scene, is_same_time)
    return true
  }

  // In "A was 20 when B left, and died in 1890", it may be A who died.
  if subjects != @story.main_subjects { return true }

  var awaits_main_verb = has_who
  loop {
    // In "married B, died 1850" and "married B in 1845, born 1820", that could be about B.
    is_infancy = born_words.has(@cursor.peek(1)) or baptism_verbs.has(@cursor.peek(1))

    // So could the verb in "After A was baptised B, born in 1820 at York, married C".
    may_be_main_verb = @clause.kind is :leading_after(_)
      and numbers.year_of(@cursor.behind(1)) is none
      and @latest_tagged() is some(latest)
      and not subjects.has(latest)
    follows_name = may_be_main_verb or @follows_another(subjects, looks_past_years: is_infancy)
    joiners = [", and", "and", ","]
    awaits_main_verb = awaits_main_verb and (@cursor.peek() == "and" or @cursor.peek(1) == "and")
    if not @further_predicate(
      subjects,
      joiners[..if follows_name and not has_who { 2 } else { 3 }],
      is_aside: awaits_main_verb,
    ) {
      return true
    }
  }
}

fn Reader.further_predicate(
  edit self,
  subjects: [Person],
  joiners: [Str],
  is_aside: Bool = false,
) -> Bool {
  // In "A left after B married C, and died", it may be B who died.
  if @sentence.inner_clause_end == @cursor.at { return false }

  end = @mark()
  if @cursor.accept_any(joiners)
      and @predicate(subjects, Opening { ..@opening(has_no_subject: true), is_aside }, false) {
    return true
  }

  @rewind(end)
  false
}

fn Reader.scene_from(edit self, subjects: [Person], opening: Opening) -> Scene {
  at = if opening.is_dated() { opening.at } else { @cursor.at }
  var scene = Scene {
    at,
    is_aside: opening.is_aside,
    ties: opening.ties,
    ages: replace(edit @draft.ages, []),
  }

  if subjects.size > 1 { scene.several = subjects }
  if opening.date is some(date) { scene.dates.push(date) }
  if opening.age is some(age) and subjects is [person] { scene.ages.push((person, age)) }
  scene
}

fn Reader.predicate(edit self, subjects: [Person], opening: Opening, is_same_time: Bool) -> Bool {
  start = @mark()
  var scene = @scene_from(subjects, opening)
  if not @verb_phrase(subjects, edit scene) {
    @rewind(start)
    return false
  }

  scene.ages.append(replace(edit @draft.ages, []))
  @notice_the_dead(subjects, start.at, edit scene)
  if @is_trial { @note_survivors(subjects, edit scene) }
  ends_with_other_event = @is_after_named_event(scene)
  @identify_origins(subjects, edit scene)
  @add_scene(scene, is_same_time)

  // In "A left after B died when C was 5", the "when" may be about either.
  if ends_with_other_event and not @clause.kind.is_in_leading_when() { @close_scene() }
  true
}

fn Reader.verb_phrase(edit self, subjects: [Person], edit scene: Scene) -> Bool {
  adverbs = ["then", "later", "also", "both", "all", "finally"]
  @cursor.skip_any(adverbs)
  if @cursor.peek() == "was" and subjects.size > 1 { return false }
  is_perfect = @cursor.peek() == "had" and (is_verb(@cursor.peek(1)) or @cursor.peek(1) == "been")
  if is_perfect {
    // In "In 1851 A, aged 30, had married", the wedding may have been long before.
    @cursor.at += 1
    scene.is_perfect = true
    for edit date in scene.dates { date.years.first = none }
    scene.ties = scene.ties.filter_map(tie => tie.by_then())
    for (_, age) in replace(edit scene.ages, []) { @drop_age(age) }
  }

  has_be = @cursor.accept_any(["was", "were", "is", "are", "been"])
  @cursor.skip_any(adverbs)
  if verbs_of_the_living.has(@cursor.peek(1)) { @cursor.skip_any(["still"]) }

  if @cursor.accept_any(born_words) {
    @birth(subjects, edit scene)
  } else if life_words.accept_dying(edit @cursor, has_be) {
    scene.events = subjects.map(person => Event.death(person))

    // In "died a hero of Waterloo in 1815", the year may be the battle's.
    is_hero = @cursor.peek() is "a" | "an" and (@cursor.peek(2) == "of" or @cursor.peek(3) == "of")
    if not is_hero {
      _ = @details(subjects, edit scene, is_one_event: subjects.size == 1)
    }
  } else if has_be and @cursor.accept_any(burial_verbs) {
    _ = @details(subjects, edit scene, is_one_event: subjects.size == 1)
    @bury(subjects, edit scene)
  } else if @cursor.accept_any(["married", "wed", "m"]) {
    scene.is_long_since = is_perfect and has_be
    return @wedding(subjects, edit scene)
  } else if has_be and (@relation_to_others(subjects) or @relation_among(subjects)) {
    return true
  } else if has_be and @relation_to_nobody(subjects, is_aside: false) {
    return true
  } else if has_be and @compared_births(subjects) {
    return true
  } else if not has_be and @had_relatives(subjects, edit scene) {
    scene.is_deed = true
  } else if has_be and (@stated_age() else dates.read_bare_age(edit @cursor)) is some(age) {
    scene.ages.extend(subjects.map(person => (person, age)))
    scene.is_only_age = true
    is_at_burial = subjects.size == 1 and @word_of_the_dead(@cursor.at) is not none
    _ = @details(subjects, edit scene, is_one_event: is_at_burial)
  } else if has_be and @cursor.peek() is "a" | "an" {
    @sentence.job_at = @sentence.job_at else @cursor.at
    _ = @details(subjects, edit scene, may_be_bare: false, complement: :job)
  } else if @is_at_other_verb() {
    @other_verb(subjects, edit scene, is_passive: has_be)
  } else {
    return false
  }

  true
}

fn Reader.is_at_other_verb(self) -> Bool {
  token = @cursor.tokens.get(@cursor.at) else return false
  not token.is_capitalized and (is_verb(token.word) or verbs_of_the_living.has(token.word))
}

fn Reader.other_verb(edit self, subjects: [Person], edit scene: Scene, is_passive: Bool) {
  (start, verb) = (@cursor.at, @cursor.peek())
  scene.is_deed = not verbs_of_state.has(verb)
  scene.may_be_posthumous = may_be_posthumous(@cursor, is_passive)
  if verbs_of_the_living.has(verb) { scene.present = subjects }
  is_baptism = baptism_verbs.has(verb)
  is_lasting = lasting_verbs.has(verb)
  is_in_memory = verbs_of_memory.has(verb)
  complement = complement_of(verb, is_passive)
  is_done_to_the_living = verbs_done_to_the_living.has(verb)
  @cursor.at += 1
  has_company = (@cursor.mention(1) is not none or kinship.is_kin_word(@cursor.peek(2)))
    and @cursor.accept("with")

  objects = @objects(may_have_commas: false) else []
  others = @details(
    subjects,
    edit scene,
    may_be_bare: is_baptism,
    is_lasting: is_lasting,
    complement: complement,
    is_one_event: is_baptism and subjects.size == 1 and objects.size <= 1,
  )

  // "Buried in 1851" needs no "was" to be done to the subject.
  if is_in_memory and (is_passive or objects.is_empty()) { scene.may_be_dead += subjects }
  if not (has_company or is_done_to_the_living) { scene.may_be_dead += objects }

  // "C apprenticed A and B" is done once to each, but "C emigrated with A and B" is done once.
  if objects.size > 1 and not has_company { scene.several += objects }
  is_done_to_them = @cursor.tokens[start..@cursor.at].any(token => token.word == "them")
  scene.is_one_moment = scene.several.is_empty() and not (is_done_to_them or is_lasting)

  if is_baptism and objects.is_empty() and others.is_empty() { @trailing_relation(subjects) }
}

fn Reader.birth(edit self, subjects: [Person], edit scene: Scene) {
  scene.events = subjects.map(person => Event.birth(person))
  parents = @details(subjects, edit scene, is_one_event: subjects.size == 1, after_to: :parents)

  // "Ann, aged 30, was born in Leeds" quotes a record.
  for (person, age) in replace(edit scene.ages, []) {
    if subjects.has(person) { @drop_age(age) } else { scene.ages.push((person, age)) }
  }

  @relate(parents, Term { kinship: :ancestor(1), sex: none }, subjects)

  if parents.is_empty() { @trailing_relation(subjects) }
}

// Reads the end of "was born in 1850, the son of B".
fn Reader.trailing_relation(edit self, subjects: [Person]) {
  end = @mark()
  if not (@cursor.accept(",") and @relation_to_others(subjects)) { @rewind(end) }
}

fn Reader.wedding(edit self, subjects: [Person], edit scene: Scene) -> Bool {
  verb_end = @cursor.at
  var couple = copy subjects
  @cursor.skip_any(["each other"])
  if @objects(may_have_commas: false) is some(spouses) { couple += spouses }
  if couple.size == 1 and @cursor.peek() is "him" | "her" and not @is_at_relative() {
    if is_whole_pronoun(@cursor) and @pronoun(subjects) is some(spouse) { couple += spouse }
  }

  // They're the "their" in "before their son C was born".
  if couple is [a, b] { @context.add_pair(a, b) }
  couple += @details(
    subjects,
    edit scene,
    complement: :object,
    is_one_event: true,
    after_to: :spouse,
  )
  match couple {
    [_] => (scene.present, scene.is_one_moment) = (couple, true)
    [a, b] => {
      wedding = @marry(a, b)
      scene.events = [wedding]
      if subjects.size == 2 {
        @sentence.assumed_couples.push(AssumedCouple { a, b, wedding, verb_end })
      }
    }
    else => return false
  }

  true
}

// This is true at "her" in "married her in 1845", and not in "married her neighbor".
fn is_whole_pronoun(cursor: Cursor) -> Bool {
  clause_breaks.has(cursor.peek(1))
    or cursor.peek(1) is "in" | "at" | "on"
    or cursor.peek(1) is "before" | "after"
    or gaps.is_at_whole_gap(cursor.after(1))
}

fn Reader.marry(edit self, a: Person, b: Person) -> Event {
  couple = (min(a, b), max(a, b))
  wedding = @story.weddings.get(couple) else @new_occasion(:wedding(a, b))
  @story.weddings[couple] = wedding
  @context.add_pair(a, b)
  @state(:married(a, b, wedding))
  wedding
}

// Who follows a verb's "to".
type AfterTo = parents | spouse | anyone

// Reads a predicate's date and age, passing over a place or a cause. Returns the people who come
// after "to", such as a child's parents. If it `is_one_event`, both ends of a date count.
fn Reader.details(
  edit self,
  subjects: [Person],
  edit scene: Scene,
  may_be_bare: Bool = true,
  is_lasting: Bool = false,
  complement: Complement = :description,
  is_one_event: Bool = false,
  after_to: AfterTo = :anyone,
) -> List<Person> {
  (start, main_count) = (@cursor.at, @context.current.main.size)
  is_death = scene.events.first() is some(:death(_))

  // Several years may be one for each, though those who "lived" somewhere did so in all of them.
  may_be_each = subjects.size > 1 and not is_lasting

  // What one person does in an opening "when" or "after" is one event, whatever its verb.
  is_in_opening = @clause.kind.is_in_leading_when() or @clause.kind is :leading_after(_)
  takes_both_ends = is_one_event or (is_in_opening and subjects.size == 1)
  is_leading = @clause.kind.is_in_leading_when() or subjects.is_empty()
  var others = List<Person>(), dated: Date? = none, is_unread = false

  // Where the latest date, age or gap ends, and where the latest gap does.
  var figure_end = start, gap_end: Size? = none
  is_birth_or_death = scene.events.first() is some(:birth(_) | :death(_))
  spot = Spot { is_leading, may_be_each, is_one_event, is_birth_or_death }
  loop {
    if edit dated is some(date) {
      if read_other_years(edit @cursor, date.years, may_be_each) is some(years) {
        date.years = years
      }
    }

    before = @mark()
    has_comma = not @clause.is_in_named_event and @cursor.accept(",")
    follows_gap = gap_end == before.at
    is_bare_allowed = (may_be_bare or follows_gap) and (has_comma or @cursor.at == start)
    is_anothers_age = not follows_gap and is_at_anothers_age(@cursor, complement, start)

    // "A cottage of about 1600" has its own year.
    is_of_thing = @cursor.behind(1) == "of" or (@cursor.behind(1) == "from" and not is_lasting)
    if dated is none
        and not is_of_thing
        and dates.read_date(edit @cursor, is_bare_allowed) is some(date) {
      opens_next_clause = @cursor.peek() is "" | "he" | "she" | "they" and has_comma
      end = if takes_both_ends {
        read_end_of_event(edit @cursor, date.years, is_leading or is_in_opening)
      } else {
        none
      }

      if end is none
          and (opens_next_clause or (may_be_each and @is_at_vague_other_year(subjects))) {
        @rewind(before)
        break
      }

      years = date.years.overlap(end else Range {})
      dated = Date { ..date, years: years else date.years }
      is_unread =
        years is none or (is_death and has_source_of_cause(@cursor.tokens[start..before.at]))
      if end is none and skip_other_end(edit @cursor, date.years) {
        if may_be_each { is_unread = true }
        break
      }

      figure_end = @cursor.at
    } else if subjects is [person]
        and (follows_gap or not @follows_noun(person, start))
        and @stated_age() is some(age) {
      if is_anothers_age { @drop_age(age) } else { scene.ages.push((person, age)) }
      figure_end = @cursor.at
    } else if @may_read_gap()
        and may_begin_gap(@cursor, start, follows_figure: figure_end == before.at)
        and not (is_death and has_source_of_cause(@cursor.tokens[start..before.at]))
        and @tie_after_verb(subjects, Spot { ..spot, has_comma }) is some(tie) {
      figure_end = @cursor.at
      if not @add_tie(tie, Spot { ..spot, has_comma }, before, edit scene) { break }
      if tie.source is :told {
        if dated is none { dated = read_date_in_brackets(edit @cursor) }
        (figure_end, gap_end) = (@cursor.at, @cursor.at)
      }
    } else if others.is_empty() and @people_after_to(gap_end else start, after_to) is some(found) {
      others = found

      // A pronoun may follow among the details, as in "after her brother C died".
      if after_to is :parents { @context.demote_after(main_count) }
      if (after_to, subjects, others[..]) is (:spouse, [a], [b]) { @context.add_pair(a, b) }
    } else if @is_at_filler(has_comma) and not @is_at_relative() {
      @skip_word()
    } else {
      @rewind(before)
      break
    }
  }

  if dated is some(date) {
    if is_unread { @drop_date(date, @cursor.at) } else { scene.dates.push(date) }
  }

  if is_one_event and figure_end == @cursor.at { @second_end(spot, edit scene) }
  if scene.is_dated() and offers_other_time(@cursor) {
    for date in replace(edit scene.dates, []) { @drop_date(date, @cursor.at) }
    scene.ties.clear()
  }

  others
}

// In "bought a horse aged 5" and "married Mary, aged 20", the age may not be the subject's.
fn Reader.follows_noun(self, subject: Person, details_start: Size) -> Bool {
  previous = @cursor.tokens[@cursor.at - 1]
  if @cursor.peek() is not "aged" | "age" or previous.word == "as" { return false }
  if previous.mention is not none or @follows_another([subject]) { return true }
  @cursor.at > details_start and not previous.is_capitalized and previous.word[0].is_letter()
}

const words_that_take_to =
  word_set("next door close near nearest adjacent opposite previous due thanks heir")

// Whether a "to" goes with the verb, as it does after a date or a place, and not with the word
// before it, as in "born heir to B" or "married with a toast to B".
fn Reader.is_to_of_verb(self, details_start: Size) -> Bool {
  passed = @cursor.tokens[details_start..@cursor.at]
  previous = passed.last() else return true
  if previous.is_capitalized or previous.word.get(0) is not some('a'..='z') { return true }
  if words_that_take_to.has(previous.word) { return false }
  previous.word.ends_with("ly")
    or previous.word is "young" | "old"
    or passed.last_where(it => prepositions.has(it.word))?.word
      is some("in" | "at" | "on" | "near" | "of")
}

fn Reader.people_after_to(edit self, details_start: Size, after_to: AfterTo) -> List<Person>? {
  if @cursor.peek() != "to" or not @is_to_of_verb(details_start) { return none }
  start = @mark()
  @cursor.at += 1
  found = match after_to {
    :parents => @kin_named(:descendant(1), is_inner: false)
    :spouse | :anyone => @objects(may_have_commas: false)
  }

  if found is none { @rewind(start) }
  found
}

// A date after "her son" may be the son's.
fn Reader.is_at_relative(self) -> Bool {
  var ahead = copy @cursor
  ahead.skip_any(["his", "her", "their"])
  kinship.read_term(edit ahead) is not none or kinship.is_kin_word(ahead.peek())
}

fn Reader.is_at_filler(self, follows_comma: Bool) -> Bool {
  token = @cursor.tokens.get(@cursor.at) else return false
  if token.is_capitalized or token.word == "'s" { return true }
  if follows_comma and token.word is not "in" | "at" | "near" { return false }
  token.word.get(0) is some('a'..='z')
    and not (detail_stops.has(token.word) or is_verb(token.word) or token.word.ends_with("ing"))
}
