// The details that follow a verb, in any order: a date, an age, a gap, the people after "to", and
// words to pass over, such as a place or a cause. Each kind has a function that returns none if
// it isn't next, and `next_detail` tries them in turn. A new kind of detail is one more of those.
part of grammar

// What a verb allows in its details.
type Verb {
  // Whether a year needs no "in", as in "died 1890".
  may_be_bare: Bool = true,
  // Whether it goes on for years, as "lived" does.
  is_lasting: Bool = false,
  // Whether it's a single event, so that both ends of a date count.
  is_one_event: Bool = false,
  complement: Complement = :description,
  after_to: AfterTo = :anyone,
}

// Who follows a verb's "to".
type AfterTo = parents | spouse | anyone

// The details that are being read, which begin at `start`.
type Details {
  subjects: List<Person>,
  verb: Verb = Verb {},
  spot: Spot,
  start: Size,
  is_death: Bool = false,
  // How many main people the sentence had at the start.
  main_count: Size = 0,
  // The rest is what's been found so far.
  date: Date? = none,
  is_date_unread: Bool = false,
  others: List<Person> = [],
  // Where the latest date, age or gap ends, and where the latest gap does.
  figure_end: Size,
  gap_end: Size? = none,
}

// Where a detail may begin. `before` is the place before its comma, if it has one.
type Slot { before: Mark, has_comma: Bool }

// What a detail turned out to be.
type Step =
  // It's been read, and more may follow.
  | more
  // Nothing after it is a detail.
  | last
  // Its words belong to what comes next, and have to be given back.
  | too_far

// Reads a predicate's details into its scene. Returns the people who come after "to", such as a
// child's parents.
fn Reader.details(edit self, subjects: [Person], edit scene: Scene, verb: Verb) -> List<Person> {
  spot = Spot {
    is_leading: @clause.kind.is_in_leading_when() or subjects.is_empty(),
    // Several years may be one for each, though those who "lived" somewhere did so in all of them.
    may_be_each: subjects.size > 1 and not verb.is_lasting,
    is_one_event: verb.is_one_event,
    is_birth_or_death: scene.events.first() is some(:birth(_) | :death(_)),
  }

  var details = Details {
    subjects,
    verb,
    spot,
    start: @cursor.at,
    is_death: scene.events.first() is some(:death(_)),
    main_count: @context.current.main.size,
    figure_end: @cursor.at,
  }

  while @next_detail(edit details, edit scene) {}
  @settle_date(details, edit scene)
  details.others
}

// Returns whether more details may follow.
fn Reader.next_detail(edit self, edit details: Details, edit scene: Scene) -> Bool {
  details.add_other_years(edit @cursor)
  slot = @next_slot(may_have_comma: not @clause.is_in_named_event)
  step = @date_detail(edit details, slot)
    else @age_detail(edit details, slot, edit scene)
    else @gap_detail(edit details, slot, edit scene)
    else @people_detail(edit details)
    else @filler_detail(slot)
  @goes_on(step, slot)
}

fn Reader.next_slot(edit self, may_have_comma: Bool) -> Slot {
  before = @mark()
  Slot { before, has_comma: may_have_comma and @cursor.accept(",") }
}

// Returns whether more details may follow a step, and gives back any words that weren't one.
fn Reader.goes_on(edit self, step: Step?, slot: Slot) -> Bool {
  if step is none | some(:too_far) { @rewind(slot.before) }
  step is some(:more)
}

// Gives the scene its date and any second end, once all the details are known.
fn Reader.settle_date(edit self, details: Details, edit scene: Scene) {
  if details.date is some(date) {
    if details.is_date_unread { @drop_date(date, @cursor.at) } else { scene.dates.push(date) }
  }

  if details.verb.is_one_event and details.figure_end == @cursor.at {
    @second_end(details.spot, edit scene)
  }

  if scene.is_dated() and offers_other_time(@cursor) {
    for date in replace(edit scene.dates, []) { @drop_date(date, @cursor.at) }
    scene.ties.clear()
  }
}

// Reads "in 1820" or "after 1820 but before 1830", if there's no date yet.
fn Reader.date_detail(edit self, edit details: Details, slot: Slot) -> Step? {
  // "A cottage of about 1600" has its own year.
  previous = @cursor.behind(1)
  is_of_thing = previous == "of" or (previous == "from" and not details.verb.is_lasting)
  if details.date is not none or is_of_thing { return none }

  may_be_bare = (details.verb.may_be_bare or details.follows_gap(slot))
    and (slot.has_comma or @cursor.at == details.start)
  date = try dates.read_date(edit @cursor, may_be_bare)
  opens_next_clause = slot.has_comma and @cursor.peek() is "" | "he" | "she" | "they"
  end = @other_end_of(date, details)
  may_be_each = details.spot.may_be_each
  if end is none
      and (opens_next_clause or (may_be_each and @is_at_vague_other_year(details.subjects))) {
    return :too_far
  }

  years = date.years.overlap(end else Range {})
  details.date = Date { ..date, years: years else date.years }
  details.is_date_unread = years is none or @follows_source_of_cause(details, slot)
  if end is none and skip_other_end(edit @cursor, date.years) {
    if may_be_each { details.is_date_unread = true }
    return :last
  }

  details.figure_end = @cursor.at
  :more
}

// Reads the "but before 1830" that follows a date, if it's one event's. What one person does in an
// opening "when" or "after" is one event, whatever its verb.
fn Reader.other_end_of(edit self, date: Date, details: Details) -> Range? {
  is_in_opening = @clause.kind.is_in_leading_when() or @clause.kind is :leading_after(_)
  if not (details.verb.is_one_event or (is_in_opening and details.subjects.size == 1)) {
    return none
  }

  read_end_of_event(edit @cursor, date.years, details.spot.is_leading or is_in_opening)
}

// Widens the date by an "or in 1822" that comes next.
fn Details.add_other_years(edit self, edit cursor: Cursor) {
  edit date = @date else return
  if read_other_years(edit cursor, date.years, @spot.may_be_each) is some(years) {
    date.years = years
  }
}

fn Details.follows_gap(self, slot: Slot) -> Bool { @gap_end == slot.before.at }

// After "died of wounds from Waterloo", a year or a gap may be the battle's.
fn Reader.follows_source_of_cause(self, details: Details, slot: Slot) -> Bool {
  details.is_death and has_source_of_cause(@cursor.tokens[details.start..slot.before.at])
}

// Reads "aged 30", if there's just one subject.
fn Reader.age_detail(edit self, edit details: Details, slot: Slot, edit scene: Scene) -> Step? {
  [person] = details.subjects[..] else return none
  follows_gap = details.follows_gap(slot)
  if not follows_gap and @follows_noun(person, details.start) { return none }

  is_anothers =
    not follows_gap and is_at_anothers_age(@cursor, details.verb.complement, details.start)
  age = try @stated_age()
  if is_anothers { @drop_age(age) } else { scene.ages.push((person, age)) }
  details.figure_end = @cursor.at
  :more
}

// In "bought a horse aged 5" and "married Mary, aged 20", the age may not be the subject's.
fn Reader.follows_noun(self, subject: Person, details_start: Size) -> Bool {
  previous = @cursor.tokens[@cursor.at - 1]
  if @cursor.peek() is not "aged" | "age" or previous.word == "as" { return false }
  if previous.mention is not none or @follows_another([subject]) { return true }
  @cursor.at > details_start and not previous.is_capitalized and previous.word[0].is_letter()
}

// Reads "two years later" or "after B died".
fn Reader.gap_detail(edit self, edit details: Details, slot: Slot, edit scene: Scene) -> Step? {
  is_at_gap = @may_read_gap()
    and may_begin_gap(@cursor, details.start, follows_figure: details.figure_end == slot.before.at)
    and not @follows_source_of_cause(details, slot)
  if not is_at_gap { return none }

  spot = Spot { ..details.spot, has_comma: slot.has_comma }
  tie = try @tie_after_verb(details.subjects, spot)
  @take_gap(tie, spot, slot, edit details, edit scene)
}

// Gives the scene a gap that was just read, with the year of "the following year (1846)".
fn Reader.take_gap(
  edit self,
  tie: Tie,
  spot: Spot,
  slot: Slot,
  edit details: Details,
  edit scene: Scene,
) -> Step {
  details.figure_end = @cursor.at
  if not @add_tie(tie, spot, slot.before, edit scene) { return :last }
  if tie.source is :told {
    if details.date is none { details.date = read_date_in_brackets(edit @cursor) }
    (details.figure_end, details.gap_end) = (@cursor.at, @cursor.at)
  }

  :more
}

// Reads "to B and C", if nobody has been named yet.
fn Reader.people_detail(edit self, edit details: Details) -> Step? {
  if not details.others.is_empty() { return none }
  after_to = details.verb.after_to
  details.others = try @people_after_to(details.gap_end else details.start, after_to)

  // A pronoun may follow among the details, as in "after her brother C died".
  if after_to is :parents { @context.demote_after(details.main_count) }
  if (after_to, details.subjects[..], details.others[..]) is (:spouse, [a], [b]) {
    @context.add_pair(a, b)
  }

  :more
}

const words_that_take_to =
  word_set("next door close near nearest adjacent opposite previous due thanks heir")

// Whether a "to" goes with the verb, as it does after a date or a place, and not with the word
// before it, as in "born heir to B" or "married with a toast to B".
fn Reader.is_to_of_verb(self, details_start: Size) -> Bool {
  passed = @cursor.tokens[details_start..@cursor.at]
  previous = passed.last() else return true
  if previous.is_capitalized or previous.word.get(0) is not some('a'..='z') { return true }
  if words_that_take_to.has(previous.word) { return false }
  previous.word.ends_with("ly")
    or previous.word is "young" | "old"
    or passed.last_where(it => prepositions.has(it.word))?.word
      is some("in" | "at" | "on" | "near" | "of")
}

fn Reader.people_after_to(edit self, details_start: Size, after_to: AfterTo) -> List<Person>? {
  if @cursor.peek() != "to" or not @is_to_of_verb(details_start) { return none }
  start = @mark()
  @cursor.at += 1
  found = match after_to {
    :parents => @kin_named(:descendant(1), is_inner: false)
    :spouse | :anyone => @objects(may_have_commas: false)
  }

  if found is none { @rewind(start) }
  found
}

// Passes over one word of a place, a cause or the like.
fn Reader.filler_detail(edit self, slot: Slot) -> Step? {
  if not @is_at_filler(slot.has_comma) or @is_at_relative() { return none }
  @skip_word()
  :more
}

// A date after "her son" may be the son's.
fn Reader.is_at_relative(self) -> Bool {
  var ahead = copy @cursor
  ahead.skip_any(["his", "her", "their"])
  kinship.read_term(edit ahead) is not none or kinship.is_kin_word(ahead.peek())
}

fn Reader.is_at_filler(self, follows_comma: Bool) -> Bool {
  token = @cursor.tokens.get(@cursor.at) else return false
  if token.is_capitalized or token.word == "'s" { return true }
  if follows_comma and token.word is not "in" | "at" | "near" { return false }
  token.word.get(0) is some('a'..='z')
    and not (detail_stops.has(token.word) or is_verb(token.word) or token.word.ends_with("ing"))
}

// Reads the date of one birth or death, its gap, or both, where no other details may stand. Unless
// it `may_have_commas`, what follows one may be about the main verb.
fn Reader.date_and_gap(
  edit self,
  subjects: [Person],
  edit scene: Scene,
  is_aside: Bool,
  may_have_commas: Bool,
) {
  is_leading = @clause.kind.is_in_leading_when() and not is_aside
  spot = Spot { is_leading, may_be_each: false, is_one_event: true, is_birth_or_death: is_aside }
  var details = Details { subjects, spot, start: @cursor.at, figure_end: @cursor.at }
  loop {
    slot = @next_slot(may_have_commas and not (is_aside and @cursor.at == details.start))
    step = @lone_date(edit details, slot, is_aside)
      else @lone_gap(edit details, slot, is_aside, edit scene)
    if not @goes_on(step, slot) { break }
  }

  if details.date is some(date) { scene.dates.push(date) }
}

// With no place to come between them, a date is read together with its other end and its rivals.
fn Reader.lone_date(edit self, edit details: Details, slot: Slot, is_aside: Bool) -> Step? {
  if details.date is not none { return none }
  date = try read_date_and_rivals(edit @cursor, is_aside, details.spot.is_leading)
  if slot.before.at > details.start and is_at_person(@cursor) { return :too_far }
  details.date = date
  :more
}

fn Reader.lone_gap(
  edit self,
  edit details: Details,
  slot: Slot,
  is_aside: Bool,
  edit scene: Scene,
) -> Step? {
  if not @may_read_gap() { return none }
  spot = Spot { ..details.spot, has_comma: slot.has_comma }
  tie = try @tie_after_verb(details.subjects, spot)
  if offers_other_time(@cursor) { return :too_far }

  // The verb after an aside's last comma is the main one.
  placed = Spot { ..spot, has_comma: slot.has_comma and not is_aside }
  @take_gap(tie, placed, slot, edit details, edit scene)
}
