// Recognizes the facts in a sentence. A misread sentence would narrow a range wrongly, and an
// unread one only leaves it wide, so wherever words could be taken in two ways, they're left
// unread.
//
// A sentence is a row of clauses. A clause has an optional opening ("In 1845,"), its subjects, and
// one or more predicates, each with details such as a date and an age.
part burials
part counting
part couples
part leads
part named_events
part noun_phrases
part other_years
part parents
part predicates
part qualifiers
part reader
part referents
part relations
part strangers
part ties
part trials

import ./close_kin { CloseKin }
import ./dates { Age, Date }
import ./facts { Event, Fact }
import ./gaps { Direction, Gap }
import ./guesses
import ./kinship { Kinship, Term }
import ./life_words { baptism_verbs, born_words, death_phrases, died_words }
import ./limits { Range }
import ./numbers { is_count }
import ./people { Mention, Person, Sex }
import ./pronouns { Context, Mentioned, Who }
import ./syntax {
  begins_noun, clause_breaks, clause_links, detail_stops, ends_part, ends_phrase,
  is_any_preposition, is_at_clause, is_at_clause_verb, is_at_comma_before_verb, is_at_person,
  is_at_predicate, is_at_thing, is_at_verb_form, is_be, is_verb, last_stop, prepositions,
  skip_time_words,
}
import ./titles
import ./told { Told }
import ./words { Cursor, Leeway, Passage, Token, months, time_words, word_set }

pub type Occasion =
  | wedding(Person, Person)
  | burial(Person)
  | census
  // When this person did what several are said to have done.
  | own(Person)
  // Any other moment, and the first person who is known to have been there.
  | other(Person)

// What the writer may want to know about how a sentence was read.
pub type Remark =
  // This word makes the sentence doubtful or negative, so none of it was read.
  | hedged(Text)
  // These words make the sentence's years and ages uncertain, so only the rest of it was read.
  | uncertain(Text)
  // They do the same to its gaps, and to the order of its events.
  | uncertain_gaps(Text)
  // This looks like a clue, but it's in no fact.
  | unused(Text)
  // "A and B married" wasn't taken to mean each other.
  | two_weddings
  // A kinship phrase was among too many people to be read.
  | crowd
  | pronoun(Text, Person)
  | unclear_pronoun(Text)
  // It isn't clear which event this gap counts from.
  | unclear_gap(Text)

// Whether a burial or a wife that's spoken of is the subject's own.
type Whose = own | anothers | unclear

// What was recognized in a sentence.
pub data Reading {
  facts: List<Fact>,
  remarks: List<Remark>,
  // The event of the sentence before that a gap counts from, and what that adds to that one's
  // facts.
  counts_from: Event?,
  released: List<Fact>,
}

// How a clause stands to the main one. An "after" stands for a "before" too, and it `is_in_when` if
// it opens a leading "when", as in "When after B died A left, C was 5".
type ClauseKind =
  | main
  // "When B died, A left"
  | leading_when
  // "A left when B died"
  | trailing_when
  // "After B died, A left"
  | leading_after(is_in_when: Bool)
  // "A left, after B died"
  | trailing_after(is_in_when: Bool)
  // "A married B, who died"
  | who

fn ClauseKind.is_in_leading_when(self) -> Bool {
  self is :leading_when | :leading_after(true) | :trailing_after(true)
}

// The words that are passed over at the end of a leading "when" aren't read as part of it.
fn ClauseKind.past_leading_when(self) -> ClauseKind {
  match self {
    :leading_when => :main
    :leading_after(_) => :leading_after(false)
    :trailing_after(_) => :trailing_after(false)
    :main | :trailing_when | :who => self
  }
}

// What's been said about one moment, or about the same moment in each of several lives.
type Scene {
  // The births, deaths or wedding that mark it. With none, it gets new occasions.
  events: List<Event> = [],
  dates: List<Date> = [],
  ties: List<Tie> = [],
  // Where it's first spoken of, and whether it's something that happened, and not just a state.
  at: Size = 0,
  is_deed: Bool = false,
  is_aside: Bool = false,
  ages: List<(Person, Age)> = [],
  present: List<Person> = [],
  // Whether its predicate says nothing but an age.
  is_only_age: Bool = false,
  // Whether it's told with "had", and whether it's a "when" that comes before its main clause.
  is_perfect: Bool = false,
  is_leading_when: Bool = false,
  // Whether its event came before the time that's spoken of, as in "had been married for years".
  is_long_since: Bool = false,
  // People who are named together. Each has a year of their own, unless it's known to be one
  // moment, as in "A and B were 20 when C emigrated".
  several: List<Person> = [],
  is_one_moment: Bool = false,
  // Those whose burial it is, and those who might not have lived to see it.
  buried: List<Person> = [],
  may_be_dead: List<Person> = [],
  // Whether its verb could be said of the dead, as "was honoured" could.
  may_be_posthumous: Bool = false,
}

const hedges = word_set(
  "? 't not never cannot nor neither perhaps maybe possibly probably presumably supposedly "
    + "reportedly allegedly apparently likely unlikely may might could would should if whether "
    + "unless either respectively said believed thought claimed claims rumoured rumored wrongly "
    + "mistakenly wrong false untrue doubtful doubted adopt adopts adopted adopting adoption "
    + "adoptive foster fostered fostering"
)

pub fn Reader.read(edit self, passage: Passage) -> Reading {
  from passage

  @begin_sentence(passage)
  if find_hedge(passage.tokens) is some(hedge) {
    @draft.remarks.push(:hedged(hedge))
    @context.current.has_stranger = true
    @tell_unread(0)
  } else {
    @sentence.ruled_out = @find_ruled_out()
    @clauses()
    @withdraw_false_couples()
    if not @heed_doubt(passage) { @state_ties() }
  }

  @paragraph.kin.add(@draft.found)
  @add_unread_kin()
  for fact in @draft.found {
    if fact is :sex(person, sex) and not @story.sexes.has(person) { @story.sexes[person] = sex }
  }

  Reading {
    facts: replace(edit @draft.found, []),
    remarks: replace(edit @draft.remarks, []),
    counts_from: @sentence.counts_from.take(),
    released: replace(edit @sentence.released, []),
  }
}

// Returns whether a word of doubt has left the sentence's years, ages and gaps unread.
fn Reader.heed_doubt(edit self, passage: Passage) -> Bool {
  has_number = passage.tokens.any(token => numbers.is_number(token.word))
  has_tie = not @draft.pending_ties.is_empty() or @draft.found.any(fact => fact is :tied(..))
  if not (has_number or has_tie) { return false }
  doubt = (passage.doubt else guesses.find(passage.tokens)) else return false

  @draft.found.retain(fact => fact is not :dated(..) | :tied(..) | :aged(..) | :alive(..))
  @draft.pending_ties.clear()
  @tell_unread(0)
  if has_number { @draft.remarks.push(:uncertain(doubt)) }
  if has_tie { @draft.remarks.push(:uncertain_gaps(doubt)) }
  true
}

fn find_hedge(tokens: [Token]) -> Text? {
  for at, token in tokens {
    if hedges.has(token.word) and not (token.word == "may" and token.is_capitalized) {
      return if token.word == "'t" { "n't" } else { token.word }
    }

    if token.word != "name" { continue }
    cursor = Cursor { tokens, at }
    if (cursor.behind(2), cursor.behind(1)) == ("all", "but") { return "in all but name" }
    if (cursor.behind(1), cursor.peek(1)) == ("in", "only") { return "in name only" }
  }

  none
}

fn Reader.clauses(edit self) {
  var follows_leading_when = false, follows_fragment = false, awaits_main_clause = false
  var part_start = 0
  while not @cursor.is_done() {
    @clause = ClauseState {}
    if @who_clause() { continue }
    link_start = @cursor.at
    link = @link()
    joiners = @cursor.tokens[link_start..@cursor.at]
    is_inner = link_start > 0 and joiners.any(token => token.word is "when" | "while" | "where")
    is_when = link is :leading_when | :trailing_when
    if link is :leading_when { @clause.kind = :leading_when }
    if link is :trailing_when { @clause.kind = :trailing_when }

    // Such a clause isn't read, but it makes one moment of the ages before it or after it.
    is_one_death = is_when and is_at_untagged_death(@cursor)
    if is_one_death and link is :trailing_when and @sentence.scene.is_only_age {
      @sentence.scene.is_one_moment = true
    }

    // In "A left, after B died, C came", the "after" may go with either.
    start = @cursor.at
    if link is :fresh_start | :trailing_when { part_start = start }
    if link is :fresh_start and @cursor.peek() != "before" { @sentence.opening_gap = none }
    is_first = @sentence.may_have_gap
      and not @cursor.tokens[part_start..start].any(token => is_verb(token.word))
    begun = @take_waiting(is_next: link is :pause and joiners.all(token => token.word == ","))
    is_same_time = link is :trailing_when or (follows_leading_when and link is :pause)
    is_read = not (follows_fragment and link is :pause and @skip_rest_of_list())
      and @read_clause(is_same_time, is_inner, is_first, begun)
    follows_leading_when = link is :leading_when
    @clause.kind = @clause.kind.past_leading_when()
    @sentence.scene.is_leading_when = follows_leading_when
    is_leading_after =
      @clause.kind is :leading_after(_) or (is_first and not is_read and is_at_named_gap(@cursor))
    if is_read and @clause.kind is :main and not follows_leading_when {
      @sentence.opening_gap = none
    }

    if not is_read {
      // This is "when buried".
      if link is :trailing_when and @word_of_the_dead(@cursor.at) is not none {
        @sentence.scene.may_be_dead += @sentence.scene.ages.map(((person, _)) => person)
      }

      @close_scene()
    }

    awaits_main_clause = follows_leading_when or (awaits_main_clause and not is_read)
    read_end = @cursor.at
    is_at_main_clause = @sentence.waiting is not none and is_at_main_subject(@cursor)
    if not (is_read and (@cursor.peek() is "and" | "who" or is_at_main_clause)) {
      @skip_to_break(awaits_main_clause or is_leading_after)
    }

    // A name is still to come after the unread end of "A left before B had a son,".
    follows_fragment = if is_read {
      kinship.is_kin_word(@cursor.behind(1))
        and @cursor.tokens[read_end..@cursor.at].any(token => token.word == "had")
    } else {
      not is_opening_phrase(@cursor.tokens[start..@cursor.at])
    }

    if start == 0 and not is_read { @sentence.opens_with_unread = may_open_with_event(@cursor) }
    if is_one_death and follows_leading_when { @sentence.scene.is_one_moment = true }
  }

  _ = @take_waiting(is_next: false)
  @close_scene()
}

// Returns the opening that's waiting, if the clause that it's for `is_next`, and otherwise drops
// it.
fn Reader.take_waiting(edit self, is_next: Bool) -> Opening? {
  opening = try @sentence.waiting.take()
  if is_next and @cursor.peek() is not "after" | "before" { return opening }
  @drop_opening(opening)
  none
}

// This is true of "After the death of A" and "According to A".
fn is_opening_phrase(tokens: [Token]) -> Bool {
  tokens.first() is some(first)
    and prepositions.has(first.word)
    and not tokens.any(token => is_verb(token.word))
}

// After unread words, the names in "The mother of A, B and C died" may go on with their list.
fn Reader.skip_rest_of_list(edit self) -> Bool {
  last = @cursor.behind(2)
  if @cursor.behind(1) != "," or not (last.is_empty() or kinship.is_kin_word(last)) { return false }
  start = @mark()
  if @subjects() is some([_, _, ..]) {
    @drop_ages()
    return true
  }

  @rewind(start)
  false
}

// How a clause is joined to what comes before it. A leading "when" is about the clause after its
// own, as in "A was born in 1820, and when she was 20, she left".
type Link = pause | fresh_start | leading_when | trailing_when

fn Reader.link(edit self) -> Link {
  var link: Link = if @cursor.at == 0 { :fresh_start } else { :pause }
  while clause_breaks.has(@cursor.peek()) and not @cursor.is_done()
      or @cursor.peek() is "and" | "then" {
    link = match (link, @cursor.peek()) {
      (:pause, "when") => :trailing_when
      (:fresh_start, "when") => :leading_when
      (:pause, ";" | "and" | "but" | "while" | "where") => :fresh_start
      (:pause, "then") if @cursor.peek(1) == "when" => :fresh_start
      else => link
    }

    @cursor.at += 1
  }

  link
}

// This is true at "their father died" and "Queen Victoria died", but not at "their wives died".
fn is_at_untagged_death(start: Cursor) -> Bool {
  var cursor = copy start
  if cursor.accept_any(["his", "her", "their"]) {
    term = kinship.read_term(edit cursor) else return false
    if term.is_plural or term.kinship is not :ancestor(_) { return false }
  } else {
    while cursor.is_capitalized() { cursor.at += 1 }
  }

  cursor.at > start.at and cursor.accept_any(death_phrases)
}

// Reads a clause. If it `is_same_time` as the one before, they may be one scene. If it
// `is_inner`, that one may go on after it. If it `is_first`, an "after" in it can't be about that
// one.
fn Reader.read_clause(
  edit self,
  is_same_time: Bool,
  is_inner: Bool,
  is_first: Bool,
  begun: Opening?,
) -> Bool {
  start = @mark()
  birth = if @cursor.at == 0 { @leading_birth() } else { none }
  var opening = @opening(begun), for_next: Opening? = none
  if opening.awaits_clause {
    if is_first and birth is none {
      for_next = Opening { ..replace(edit opening, Opening {}), awaits_clause: false }
    } else {
      _ = opening.ties.pop()
    }
  }

  is_other_time = not opening.is_dated() and @cursor.accept_any(["after", "before"])
  if is_other_time {
    is_in_when = @clause.kind is :leading_when
    @clause.kind = if is_first { :leading_after(is_in_when) } else { :trailing_after(is_in_when) }
  }

  is_main = not (is_inner or (is_other_time and start.at > 0))
  if is_main { @story.main_subjects.clear() }
  if @inverted_relation() {
    if opening.date is not none { @tell_unread(opening.at) }
    return true
  }

  if @subjects() is some(subjects) {
    if birth is some(scene) {
      if subjects is [person] and not is_other_time {
        @state_aside(person, Scene { ..scene, events: [:birth(person)] })
      } else {
        for date in scene.dates { @drop_date(date, 0) }
      }
    }

    @story.main_subjects = if is_main or subjects == @story.main_subjects { subjects } else { [] }

    // In "In 1845 A, who was born in Leeds, married B", the opening isn't about the birth.
    has_who = @accept_who(subjects)
    if has_who and opening.date is some(date) { @drop_date(date, opening.at) }
    if @predicates(
      subjects,
      if has_who { Opening { is_aside: true } } else { opening },
      is_same_time and not (has_who or is_other_time),
    ) {
      @sentence.waiting = for_next
      return true
    }
  }

  @rewind(start)
  false
}

// In "A, son of B, who died" and "A and B, who died", it may be only B who did.
fn Reader.accept_who(edit self, subjects: [Person]) -> Bool {
  var ahead = copy @cursor
  if not ahead.accept_any([", who", "who"]) { return false }
  is_clear = match subjects {
    [person] => @latest_tagged() == person
    else => ahead.peek() is "were" | "both" | "all" | "married"
  }

  if is_clear { @cursor.at = ahead.at }
  is_clear
}

// Reads "Born in Leeds in 1820," before a subject.
fn Reader.leading_birth(edit self) -> Scene? {
  start = @mark()
  var scene = Scene { events: [:birth(@nobody())], is_aside: true }
  if @cursor.accept("born")
      and @details([], edit scene, is_one_event: true).is_empty()
      and @cursor.accept(",")
      and scene.is_dated()
      and not scene.dates.any(date => date.is_census) {
    return scene
  }

  @rewind(start)
  none
}

// Reads the end of "married B, who was born in 1825 and died in 1870". After a comma, a further
// predicate could be about either person.
fn Reader.who_clause(edit self) -> Bool {
  (person, end) = @sentence.last_object else return false
  if end != @cursor.at or not @cursor.accept_any([", who", "who"]) { return false }
  @clause.kind = :who
  if @predicate([person], Opening { is_aside: true }, false) {
    while @further_predicate([person], ["and"], is_aside: true) {}
  }

  @skip_to_break()
  true
}

// After words that weren't understood, "and" may only be joining two nouns, and "when" may belong
// to another verb.
fn Reader.skip_to_break(edit self, is_leading: Bool = false) {
  while not @cursor.is_done() and not clause_breaks.has(@cursor.peek()) {
    @close_scene()
    if is_leading and end_of_both_ends(@cursor) is some(end) {
      while @cursor.at < end { @skip_word() }
    } else {
      @skip()
    }
  }
}

// What comes before the subject or the verb, as in "In 1845, at the age of 25,".
type Opening {
  at: Size = 0,
  date: Date? = none,
  ties: List<Tie> = [],
  age: Age? = none,
  // Whether it ends at a clause such as "after B died", which is still to be read.
  awaits_clause: Bool = false,
  // Whether its verb is only told in passing, as in "A, who married B, died".
  is_aside: Bool = false,
}

fn Opening.is_dated(self) -> Bool { @date is not none or not @ties.is_empty() }

// Reads an opening, or goes on with one that was `begun` before a clause such as "after B died".
fn Reader.opening(edit self, begun: Opening? = none, has_no_subject: Bool = false) -> Opening {
  before = @cursor.behind(1)
  var opening = begun else Opening { at: @cursor.at }
  @opening_age(edit opening)
  @opening_tie(edit opening, has_no_subject)
  if opening.date is none {
    opening.date = @opening_date(before)
    if opening.date is not none { @cursor.skip_any([",", ":"] + dates.census_verbs[..]) }
  }

  @opening_tie(edit opening, has_no_subject)
  @opening_age(edit opening)
  @opening_tie(edit opening, has_no_subject)
  opening
}

fn Reader.opening_age(edit self, edit opening: Opening) {
  if opening.age is none and @stated_age() is some(age) {
    opening.age = age
    @cursor.skip_any([","])
  }
}

fn Reader.drop_opening(edit self, opening: Opening) {
  if opening.date is some(date) { @drop_date(date, opening.at) }
  if opening.age is some(age) { @drop_age(age) }
}

fn Reader.stated_age(edit self) -> Age? { dates.read_stated_age(edit @cursor) }

// Moves past something that's no part of a clause.
fn Reader.skip(edit self) {
  if end_of_date(@cursor) is some(end) {
    // The mark in "1776—1779" or "March 3, 1779" is no break.
    while @cursor.at < end { @skip_word() }
  } else if @objects(may_have_commas: false) is none {
    @skip_word()
  }

  // In "a friend of B, who died", it isn't clear who did.
  @sentence.last_object = none
  @drop_ages()
}

fn end_of_date(start: Cursor) -> Size? {
  if not (numbers.is_number(start.peek()) or months.has(start.peek())) { return none }
  var cursor = copy start
  _ = try dates.read_date(edit cursor, may_be_bare: true)
  cursor.at
}

fn Reader.skip_word(edit self) {
  word = @cursor.peek()
  is_unclear = word is "he" | "she" | "they"
    or (word is "his" | "her" | "their" and @names_relative())
    or @is_at_doubtful_pronoun()
  if is_unclear { @draft.remarks.push(:unclear_pronoun(word)) }
  if numbers.year_of(word) is not none or kinship.is_kin_word(word) {
    @draft.remarks.push(:unused(word))
  }

  if is_unclear or kinship.is_kin_word(word) or @is_at_untagged_name() {
    @context.current.has_stranger = true
  }

  if is_at_stranger(@cursor) { @context.current.has_bystander = true }
  if is_at_unread_time(@cursor) { @tell_unread(@cursor.at) }
  if @cursor.mention() is some(at) { @context.add_owner(@mentions[at].person) }
  @cursor.at += 1
}

// Whether a possessive pronoun is followed by words such as "cousin B".
fn Reader.names_relative(self) -> Bool {
  var ahead = Cursor { ..@cursor, at: @cursor.at + 1 }
  kinship.read_term(edit ahead) is not none and ahead.mention() is not none
}

const words_before_place = word_set("in at on near of from to the , 's")

// Any other first word of a sentence may be a name.
const first_words_not_names = word_set("in at on by after before according during later then when")

// A capital may begin a name, unless it seems to begin a place or the sentence.
fn Reader.is_at_untagged_name(self) -> Bool {
  token = @cursor.tokens[@cursor.at]
  previous =
    @cursor.tokens.get(@cursor.at - 1) else return not first_words_not_names.has(token.word)
  token.is_capitalized and not previous.is_capitalized and not words_before_place.has(previous.word)
}

fn Reader.drop_ages(edit self) {
  for (_, age) in replace(edit @draft.ages, []) { @drop_age(age) }
}

fn Reader.drop_age(edit self, age: Age) { @draft.remarks.push(unused_age(age)) }

pub fn unused_age(age: Age) -> Remark { :unused("the age {age.describe()}") }

// `at` is about where the date is.
fn Reader.drop_date(edit self, date: Date, at: Size) {
  @draft.remarks.push(:unused(date.years.describe()))
  @tell_unread(at)
}

fn Reader.add_scene(edit self, take scene: Scene, is_same_time: Bool) {
  // In "When A was 20, B had died", B may have died long before.
  is_past = (@sentence.scene.is_leading_when and scene.is_perfect)
    or @sentence.scene.is_long_since
    or scene.is_long_since
  if is_same_time and (scene.is_only_age or @sentence.scene.is_only_age) and not is_past {
    compares_ages = [@sentence.scene, scene].all(it => it.is_only_age and it.dates.is_empty())
    @sentence.scene = Scene {
      events: @sentence.scene.events + scene.events,
      dates: @sentence.scene.dates + scene.dates,
      ties: @sentence.scene.ties + scene.ties,
      at: @sentence.scene.at,
      is_deed: true,
      ages: @sentence.scene.ages + scene.ages,
      present: @sentence.scene.present + scene.present,
      several: @sentence.scene.several + scene.several,
      buried: @sentence.scene.buried + scene.buried,
      may_be_dead: @sentence.scene.may_be_dead + scene.may_be_dead,
      is_one_moment: @sentence.scene.is_one_moment or scene.is_one_moment or compares_ages,
    }
  } else {
    @close_scene()

    // In "A emigrated when B died two years later", that doesn't count from the emigration.
    is_trailing = @clause.kind is :trailing_when | :trailing_after(_)
    if is_trailing and not scene.ties.is_empty() and not @draft.told.is_empty() {
      @tell_unread(scene.at - 1)
    }

    @sentence.scene = scene
  }
}

// Turns the scene into facts.
fn Reader.close_scene(edit self) {
  var scene = replace(edit @sentence.scene, Scene {})
  @settle_ages_of_the_dead(edit scene)
  if not scene.events.is_empty() or not scene.says_something() {
    @tell(scene)
    return @state_scene(scene, is_own_occasion: false)
  }

  is_census = scene.dates.any(date => date.is_census)
  var events = List<Event>()
  for (occasion, moment) in scene.moments() {
    event = @new_occasion(if is_census { :census } else { occasion })
    @state_scene(Scene { ..moment, events: [event] }, is_own_occasion: true)
    events.push(event)
  }

  @tell_events(scene, events)
}

// Gives each person a moment of their own if several are named together, so that no year is shared.
fn Scene.moments(self) -> List<(Occasion, Scene)> {
  everyone = Set.of(@ages.map(((person, _)) => person) + @present).keys()
  if @several.is_empty() or @is_one_moment { return [(:other(everyone[0]), self)] }

  named = everyone.filter(person => @several.has(person))
  others = everyone.filter(person => not @several.has(person))

  // With no date, "when C was 40" stands for one, and so holds for each of them.
  if @dates.is_empty() and others is [onlooker] and not named.is_empty() {
    return named.map(person => (Occasion.own(person), @only_about([person, onlooker])))
  }

  everyone.map(person => (Occasion.own(person), @only_about([person])))
}

fn Scene.only_about(self, chosen: [Person]) -> Scene {
  Scene {
    dates: @dates,
    ages: @ages.filter(((person, _)) => chosen.has(person)),
    present: @present.filter(person => chosen.has(person)),
  }
}

fn Reader.state_scene(edit self, scene: Scene, is_own_occasion: Bool) {
  for date in scene.dates {
    if scene.events.is_empty() or (date.is_census and not is_own_occasion) {
      @drop_date(date, scene.at)
    } else {
      for event in scene.events { @state(:dated(event, date.years)) }
    }
  }

  for (person, age) in scene.ages {
    if not is_own_occasion and scene.dates.any(date => date.is_census) {
      // In "In the 1851 census A, aged 30, was married to B", that's no age at the wedding.
      @drop_age(age)
    } else if scene.events is [event] {
      @state(:aged(person, event, age))
    } else if scene.events.has(:death(person)) {
      @state(:aged(person, :death(person), age))
    } else {
      // People who were "born in the 1820s" weren't all born while someone was one age.
      @drop_age(age)
    }
  }

  for person in scene.present {
    is_implied = scene.ages.any(((aged, _)) => aged == person)
    if scene.events is [event] and not is_implied { @state(:alive(person, event)) }
  }
}

fn Scene.is_dated(self) -> Bool { @dates.size + @ties.size > 0 }

fn Scene.says_something(self) -> Bool {
  @ages.size > 1 or (@is_dated() and @ages.size + @present.size > 0)
}
