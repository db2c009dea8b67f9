// The birth, death or wedding that a gap names, as in "two years after B died".
part of grammar

// It's `alike` in "died two years after B", where B's event is of the same kind as the subject's.
type EventKind = birth | death | wedding(spouse: Who) | alike

type NamedEvent {
  kind: EventKind,
  // Who "he" is may depend on the verb that the gap dates, so a pronoun waits until that's read.
  who: Who,
  // Whether it has a verb, as "B died" has and "B's death" hasn't.
  is_clause: Bool = false,
  // The year in "after B died in 1850".
  dates: List<Date> = [],
  // Whether its words are also read as a clause of their own.
  is_reread: Bool = false,
  // The place after its last word.
  end: Size = 0,
}

// Reads the words for an event. If it `is_opening`, they come before the verb that the gap dates,
// and if it `is_leading`, the main clause may follow them.
fn Reader.named_event(edit self, is_opening: Bool, is_leading: Bool) -> NamedEvent? {
  start = @mark()
  @draft.ages.clear()
  @clause.is_in_named_event = true
  var named = @event_as_noun(is_opening)
  if named is none {
    @rewind(Mark { ..start, ages: [] })
    named = @event_as_clause_or_name(is_leading)
  }

  // The age in "after B, aged 70" may be anyone's.
  @drop_ages()
  (@draft.ages, @sentence.last_object, @clause.is_in_named_event) = (start.ages, none, false)
  named.map(it => NamedEvent { ..it, end: @cursor.at })
}

// Reads "B's birth", "his death" or "the death of B".
fn Reader.event_as_noun(edit self, is_opening: Bool) -> NamedEvent? {
  has_article = @cursor.accept("the")
  owner = if has_article { none } else { try @owner_of_event() }
  kind: EventKind = if @cursor.accept("birth") {
    :birth
  } else if @cursor.accept("death") {
    :death
  } else {
    return none
  }

  who = owner else (if @cursor.accept("of") { try @one_person([]) } else { return none })

  // These are "B's death sentence" and "after B's death was announced".
  if is_at_thing(@cursor) or (is_verb(@cursor.peek()) and not is_opening) { return none }

  // The year in "was born after B's death in 1850" may be the birth's.
  NamedEvent { kind, who, dates: if is_opening { @dates_of_named(kind) } else { [] } }
}

fn Reader.owner_of_event(edit self) -> Who? {
  if @cursor.peek() is "his" | "her" {
    @cursor.at += 1
    return @pronoun_at(@cursor.at - 1)
  }

  if @cursor.mention() is not none and @owners() is some([person]) { :tagged(person) } else { none }
}

// Reads a name, or one of these pronouns.
fn Reader.one_person(edit self, pronouns: [Str]) -> Who? {
  if @objects(may_have_commas: false) is some(found) {
    return if found is [person] { :tagged(person) } else { none }
  }

  word = @cursor.peek()
  if not pronouns.has(word) or (word == "her" and not is_whole_pronoun(@cursor)) { return none }
  @cursor.at += 1
  @pronoun_at(@cursor.at - 1)
}

// Reads "B was born", "B died", "B married C", or just "B".
fn Reader.event_as_clause_or_name(edit self, is_leading: Bool) -> NamedEvent? {
  start = copy @cursor
  who = try @one_person(["he", "she", "him", "her"])
  if start.peek() is not "he" | "she" and is_at_end_of_name(@cursor, is_leading) {
    return NamedEvent { kind: :alike, who }
  }

  // In "A, who was born after B, her brother, died", the verb is A's.
  is_inside_clause = start.tokens[..start.at].any(token => token.word is "," | "who")
  if @cursor.behind(1) == "," and is_inside_clause { return none }

  kind: EventKind = if @cursor.accept_any(["was born", "had been born"]) {
    :birth
  } else if @cursor.accept_any(death_phrases) or @cursor.accept("had died") {
    :death
  } else if @cursor.accept_any(["married", "had married", "wed", "was married to"]) {
    :wedding(try @one_person(["him", "her"]))
  } else {
    return none
  }

  if @cursor.peek() == "again" { return none }
  NamedEvent { kind, who, is_clause: true, dates: @dates_of_named(kind) }
}

// Whether a name is all that follows "after", and isn't the start of a clause or a list, as it is
// in "after B of Leeds left" and "after B and C".
fn is_at_end_of_name(start: Cursor, is_leading: Bool) -> Bool {
  if start.peek() == "and" { return is_verb(start.peek(1)) }
  if start.peek() == "," and start.mention(1) is not none { return is_leading }
  if start.peek() == "," and start.peek(1) == "who" {
    var cursor = start.after(1)
    while not cursor.is_done() and not is_at_comma_before_verb(cursor) { cursor.at += 1 }
    return cursor.is_done()
  }

  is_link = start.peek() is "but" | "when" | "while"
  start.is_mark() or is_link or (prepositions.has(start.peek()) and not is_at_clause(start))
}

// Reads the details of a named event as far as a comma, after which they may be the main verb's.
fn Reader.dates_of_named(edit self, kind: EventKind) -> List<Date> {
  // The year in "died a hero of Waterloo in 1815" may be the battle's.
  if @cursor.peek() is "a" | "an" { return [] }

  var scene = Scene { events: if kind is :death { [:death(@nobody())] } else { [] } }
  _ = @details([@nobody()], edit scene, Verb {})
  @draft.ages += scene.ages
  scene.dates
}

// Works out which event each of a scene's gaps names, now that its verb is known.
fn Reader.identify_origins(edit self, subjects: [Person], edit scene: Scene) {
  for tie in replace(edit scene.ties, []) {
    :words(named) = tie.source else {
      scene.ties.push(tie)
      continue
    }

    if named.is_clause { @sentence.inner_clause_end = named.end }
    origin = @event_named(named, tie.apart, subjects, scene) else {
      for date in named.dates { @drop_date(date, tie.at) }
      continue
    }

    // "Died two years after B" tells of just one death.
    if named.kind is not :alike {
      told_apart = Scene { at: tie.at, events: [origin], dates: named.dates }
      @tell(told_apart)
      @state_scene(told_apart, is_own_occasion: false)
    }

    // A couple has just one wedding, so a second can't count from the first.
    if not (origin is :occasion(_) and scene.events.has(origin)) {
      scene.ties.push(Tie { ..tie, source: :event(origin) })
    }
  }
}

fn Reader.event_named(
  edit self,
  named: NamedEvent,
  apart: Range,
  subjects: [Person],
  scene: Scene,
) -> Event? {
  // "His death" may be anyone's in "was praised after his death", which has no date to tie.
  has_no_time = scene.events.is_empty() and scene.ages.is_empty() and scene.present.is_empty()
  if has_no_time and named.who is :pronoun(..) { return none }

  var others = @cannot_be_meant(named.kind, apart, subjects, scene)
  if named.kind is :wedding(:tagged(spouse)) { others.push(spouse) }
  person = try @person_meant(named.who, named, others)
  if subjects == [person] { @sentence.inner_clause_end = none }

  match named.kind {
    :birth => :birth(person)
    :death => :death(person)
    :alike if scene.events.has(:birth(subjects[0])) => :birth(person)
    :alike if scene.events.has(:death(subjects[0])) => :death(person)
    :alike => none
    :wedding(who) => {
      spouse = try @person_meant(who, named, [person])

      // There was no wedding in "A died before he married B".
      has_died = [person, spouse].any(it => scene.events.has(:death(it)))
      if has_died and gaps.direction_of(apart) == :before { none } else { @marry(person, spouse) }
    }
  }
}

// Returns those whom a pronoun can't mean, as it can't mean A in "A emigrated after his death".
fn Reader.cannot_be_meant(
  self,
  kind: EventKind,
  apart: Range,
  subjects: [Person],
  scene: Scene,
) -> List<Person> {
  var born = List<Person>(), dying = List<Person>(), there = copy subjects
  for event in scene.events {
    match event {
      :birth(person) => born.push(person)
      :death(person) => dying.push(person)
      :occasion(number) => if @story.occasions[number] is :wedding(a, b) { there += [a, b] }
    }
  }

  // One may be buried after one's death, and a father may have a child.
  is_done_alive =
    born.is_empty() and scene.buried.is_empty() and not scene.may_be_dead.has(subjects[0])
  born + match (kind, gaps.direction_of(apart)) {
    (:alike, _) | (:birth, some(:before)) => there
    (:death, some(:after)) if is_done_alive => there
    (:death, _) => dying
    else => []
  }
}

fn Reader.person_meant(edit self, who: Who, named: NamedEvent, others: [Person]) -> Person? {
  at = match who {
    :tagged(person) => return person
    :pronoun(place, _) => place
  }

  if @is_trial { return @stand_in_at(at) }

  (word, sex) = (@cursor.tokens[at].word, @sex_at(at))
  person = @referent(at, others)
  if person is some(meant) and not @has_rival(meant, sex, named.kind, others) {
    @state(:sex(meant, sex))
    @draft.remarks.push_unique(:pronoun(word, meant))
    if word is "he" | "she" { @context.current.main.push_unique(meant) }
    return meant
  }

  if named.is_reread { return none }
  @draft.remarks.push_unique(:unclear_pronoun(word))
  if word is "he" | "she" { @context.current.has_stranger = true }
  none
}

// In "B died. A emigrated two years before his death", that may be B's, though A is nearer.
fn Reader.has_rival(self, person: Person, sex: Sex, kind: EventKind, others: [Person]) -> Bool {
  if not @context.may_mean_another(sex, [person] + others, it => @sex_of(it)) { return false }
  @sex_of(person) is none or @paragraph.told_before.any(it => match (kind, it.event) {
    (_, none) => true
    (:birth, some(:birth(other))) | (:death, some(:death(other))) =>
      other != person and (@sex_of(other) else sex) == sex
    else => false
  })
}
