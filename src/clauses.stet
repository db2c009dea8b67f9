// Goes through a sentence a clause at a time. Each is joined to what came before it, and then is
// either read or passed over. A new joining word goes in `link`, new words before a subject go in
// `opening`, and a new verb goes in `verb_phrase`, in predicates.stet.
part of grammar

// How a clause stands to the main one. An "after" stands for a "before" too, and it `is_in_when` if
// it opens a leading "when", as in "When after B died A left, C was 5".
type ClauseKind =
  | main
  // "When B died, A left"
  | leading_when
  // "A left when B died"
  | trailing_when
  // "After B died, A left"
  | leading_after(is_in_when: Bool)
  // "A left, after B died"
  | trailing_after(is_in_when: Bool)
  // "A married B, who died"
  | who

fn ClauseKind.is_in_leading_when(self) -> Bool {
  self is :leading_when | :leading_after(true) | :trailing_after(true)
}

// The words that are passed over at the end of a leading "when" aren't read as part of it.
fn ClauseKind.past_leading_when(self) -> ClauseKind {
  match self {
    :leading_when => :main
    :leading_after(_) => :leading_after(false)
    :trailing_after(_) => :trailing_after(false)
    :main | :trailing_when | :who => self
  }
}

// What the clauses so far mean for the next one.
type Progress {
  // Where this part of the sentence began, after a word such as "and" or "when".
  part_start: Size = 0,
  last_link: Link = :fresh_start,
  // Whether there's been a leading "when", and no clause has been read since.
  awaits_main_clause: Bool = false,
  // Whether the last words were unread, and the next names may belong to them.
  ends_in_fragment: Bool = false,
}

fn Reader.clauses(edit self) {
  var progress = Progress {}
  while not @cursor.is_done() {
    @clause = ClauseState {}
    if not @who_clause() { @joined_clause(edit progress) }
  }

  _ = @take_waiting(is_next: false)
  @close_scene()
}

fn Reader.joined_clause(edit self, edit progress: Progress) {
  join = @join(edit progress)
  @clause.kind = join.link.kind
  if join.link is :fresh_start and @cursor.peek() != "before" { @sentence.opening_gap = none }

  // "When their father died" isn't read, but it makes one moment of the ages before it or after it.
  is_one_death = join.link is :leading_when | :trailing_when and is_at_untagged_death(@cursor)
  if is_one_death and join.link is :trailing_when and @sentence.scene.is_only_age {
    @sentence.scene.is_one_moment = true
  }

  begun = @take_waiting(is_next: join.is_only_commas)
  is_in_list = progress.ends_in_fragment and join.link is :pause and @skip_rest_of_list()
  is_read = not is_in_list and @read_clause(join, begun)
  @clause.kind = @clause.kind.past_leading_when()
  if is_read { @finish_clause(join, edit progress) } else { @pass_over_clause(join, edit progress) }
  if is_one_death and join.link is :leading_when { @sentence.scene.is_one_moment = true }
}

// How a clause is joined to what comes before it.
type Join {
  link: Link,
  // Where its own words begin.
  start: Size,
  is_only_commas: Bool,
  // Whether it may be one scene with the clause before.
  is_same_time: Bool,
  // Whether the clause before may go on after it.
  is_inner: Bool,
  // Whether an "after" in it can't be about the clause before. In "A left, after B died, C came",
  // that may go with either.
  is_first: Bool,
}

// Moves past the words and marks between two clauses.
fn Reader.join(edit self, edit progress: Progress) -> Join {
  link_start = @cursor.at
  link = @link()
  start = @cursor.at
  joiners = @cursor.tokens[link_start..start]
  follows_leading_when = replace(edit progress.last_link, link) is :leading_when
  if link is :fresh_start | :trailing_when { progress.part_start = start }
  Join {
    link,
    start,
    is_only_commas: link is :pause and joiners.all(token => token.word == ","),
    is_same_time: link is :trailing_when or (follows_leading_when and link is :pause),
    is_inner: link_start > 0 and joiners.any(token => token.word is "when" | "while" | "where"),
    is_first: @sentence.may_have_gap
      and not @cursor.tokens[progress.part_start..start].any(token => is_verb(token.word)),
  }
}

// A leading "when" is about the clause after its own, as in "A was born in 1820, and when she was
// 20, she left". The kind is that of the clause that follows, unless it begins with "after".
table Link      | kind: ClauseKind {
  pause         | :main
  fresh_start   | :main
  leading_when  | :leading_when
  trailing_when | :trailing_when
}

fn Reader.link(edit self) -> Link {
  var link: Link = if @cursor.at == 0 { :fresh_start } else { :pause }
  while clause_breaks.has(@cursor.peek()) and not @cursor.is_done()
      or @cursor.peek() is "and" | "then" {
    link = match (link, @cursor.peek()) {
      (:pause, "when") => :trailing_when
      (:fresh_start, "when") => :leading_when
      (:pause, ";" | "and" | "but" | "while" | "where") => :fresh_start
      (:pause, "then") if @cursor.peek(1) == "when" => :fresh_start
      else => link
    }

    @cursor.at += 1
  }

  link
}

// This is true at "their father died" and "Queen Victoria died", but not at "their wives died".
fn is_at_untagged_death(start: Cursor) -> Bool {
  var cursor = copy start
  if cursor.accept_any(["his", "her", "their"]) {
    term = kinship.read_term(edit cursor) else return false
    if term.is_plural or term.kinship is not :ancestor(_) { return false }
  } else {
    while cursor.is_capitalized() { cursor.at += 1 }
  }

  cursor.at > start.at and cursor.accept_any(death_phrases)
}

// After unread words, the names in "The mother of A, B and C died" may go on with their list.
fn Reader.skip_rest_of_list(edit self) -> Bool {
  last = @cursor.behind(2)
  if @cursor.behind(1) != "," or not (last.is_empty() or kinship.is_kin_word(last)) { return false }
  start = @mark()
  if @subjects() is some([_, _, ..]) {
    @drop_ages()
    return true
  }

  @rewind(start)
  false
}

// Reads a clause's opening, its subjects and its predicates, or else nothing.
fn Reader.read_clause(edit self, join: Join, begun: Opening?) -> Bool {
  start = @mark()
  birth = if @cursor.at == 0 { @leading_birth() } else { none }
  var opening = @opening(begun)
  for_next = opening.take_for_next_clause(may_wait: join.is_first and birth is none)
  is_other_time = not opening.is_dated() and @accept_after(join)
  is_main = not (join.is_inner or (is_other_time and join.start > 0))
  if is_main { @story.main_subjects.clear() }
  if @inverted_relation() {
    if opening.date is not none { @tell_unread(opening.at) }
    return true
  }

  if @subjects() is some(subjects) {
    if birth is some(scene) { @state_leading_birth(scene, subjects, is_other_time) }
    @story.main_subjects = if is_main or subjects == @story.main_subjects { subjects } else { [] }

    // In "In 1845 A, who was born in Leeds, married B", the opening isn't about the birth.
    has_who = @accept_who(subjects)
    if has_who and opening.date is some(date) { @drop_date(date, opening.at) }
    if @predicates(
      subjects,
      if has_who { Opening { is_aside: true } } else { opening },
      join.is_same_time and not (has_who or is_other_time),
    ) {
      @sentence.waiting = for_next
      return true
    }
  }

  @rewind(start)
  false
}

// Moves past an "after" or a "before" that begins a clause, which is then of that kind.
fn Reader.accept_after(edit self, join: Join) -> Bool {
  if not @cursor.accept_any(["after", "before"]) { return false }
  in_when = join.link is :leading_when
  @clause.kind = if join.is_first { :leading_after(in_when) } else { :trailing_after(in_when) }
  true
}

// Passes over whatever is left of a clause that was read.
fn Reader.finish_clause(edit self, join: Join, edit progress: Progress) {
  is_leading_when = join.link is :leading_when
  @sentence.scene.is_leading_when = is_leading_when
  progress.awaits_main_clause = is_leading_when
  if @clause.kind is :main and not is_leading_when { @sentence.opening_gap = none }

  read_end = @cursor.at
  is_at_main_clause = @sentence.waiting is not none and is_at_main_subject(@cursor)
  if not (@cursor.peek() is "and" | "who" or is_at_main_clause) {
    @skip_to_break(is_leading: is_leading_when or @clause.kind is :leading_after(_))
  }

  // A name is still to come after the unread end of "A left before B had a son,".
  progress.ends_in_fragment = kinship.is_kin_word(@cursor.behind(1))
    and @cursor.tokens[read_end..@cursor.at].any(token => token.word == "had")
}

// Passes over a clause that couldn't be read.
fn Reader.pass_over_clause(edit self, join: Join, edit progress: Progress) {
  // This is "when buried".
  if join.link is :trailing_when and @word_of_the_dead(@cursor.at) is not none {
    @sentence.scene.may_be_dead += @sentence.scene.ages.map(((person, _)) => person)
  }

  @close_scene()
  if join.link is :leading_when { progress.awaits_main_clause = true }
  is_leading_after =
    @clause.kind is :leading_after(_) or (join.is_first and is_at_named_gap(@cursor))
  @skip_to_break(is_leading: progress.awaits_main_clause or is_leading_after)

  progress.ends_in_fragment = not is_opening_phrase(@cursor.tokens[join.start..@cursor.at])
  if join.start == 0 { @sentence.opens_with_unread = may_open_with_event(@cursor) }
}

// This is true of "After the death of A" and "According to A".
fn is_opening_phrase(tokens: [Token]) -> Bool {
  tokens.first() is some(first)
    and prepositions.has(first.word)
    and not tokens.any(token => is_verb(token.word))
}

// In "A, son of B, who died" and "A and B, who died", it may be only B who did.
fn Reader.accept_who(edit self, subjects: [Person]) -> Bool {
  var ahead = copy @cursor
  if not ahead.accept_any([", who", "who"]) { return false }
  is_clear = match subjects {
    [person] => @latest_tagged() == person
    else => ahead.peek() is "were" | "both" | "all" | "married"
  }

  if is_clear { @cursor.at = ahead.at }
  is_clear
}

// Reads "Born in Leeds in 1820," before a subject.
fn Reader.leading_birth(edit self) -> Scene? {
  start = @mark()
  var scene = Scene { events: [:birth(@nobody())], is_aside: true }
  if @cursor.accept("born")
      and @details([], edit scene, Verb { is_one_event: true }).is_empty()
      and @cursor.accept(",")
      and scene.is_dated()
      and not scene.dates.any(date => date.is_census) {
    return scene
  }

  @rewind(start)
  none
}

// The birth in "Born in 1820, after B died, A married C" isn't B's.
fn Reader.state_leading_birth(edit self, scene: Scene, subjects: [Person], is_other_time: Bool) {
  if subjects is [person] and not is_other_time {
    @state_aside(person, Scene { ..scene, events: [:birth(person)] })
  } else {
    for date in scene.dates { @drop_date(date, 0) }
  }
}

// Reads the end of "married B, who was born in 1825 and died in 1870". After a comma, a further
// predicate could be about either person.
fn Reader.who_clause(edit self) -> Bool {
  (person, end) = @sentence.last_object else return false
  if end != @cursor.at or not @cursor.accept_any([", who", "who"]) { return false }
  @clause.kind = :who
  if @predicate([person], Opening { is_aside: true }, false) {
    while @further_predicate([person], ["and"], is_aside: true) {}
  }

  @skip_to_break()
  true
}

// What comes before the subject or the verb, as in "In 1845, at the age of 25,".
type Opening {
  at: Size = 0,
  date: Date? = none,
  ties: List<Tie> = [],
  age: Age? = none,
  // Whether it ends at a clause such as "after B died", which is still to be read.
  awaits_clause: Bool = false,
  // Whether its verb is only told in passing, as in "A, who married B, died".
  is_aside: Bool = false,
}

fn Opening.is_dated(self) -> Bool { @date is not none or not @ties.is_empty() }

// In "In 1850, after B died, A left", the opening is for the clause that follows B's. If it
// `may_wait` for that, it's all taken away and returned. Otherwise it just loses its "after".
fn Opening.take_for_next_clause(edit self, may_wait: Bool) -> Opening? {
  if not @awaits_clause { return none }
  if may_wait {
    return Opening { ..replace(edit self, Opening {}), awaits_clause: false }
  }

  _ = @ties.pop()
  none
}

// Reads an opening, or goes on with one that was `begun` before a clause such as "after B died".
fn Reader.opening(edit self, begun: Opening? = none, has_no_subject: Bool = false) -> Opening {
  before = @cursor.behind(1)
  var opening = begun else Opening { at: @cursor.at }
  @opening_age(edit opening)
  @opening_tie(edit opening, has_no_subject)
  if opening.date is none {
    opening.date = @opening_date(before)
    if opening.date is not none { @cursor.skip_any([",", ":"] + dates.census_verbs[..]) }
  }

  @opening_tie(edit opening, has_no_subject)
  @opening_age(edit opening)
  @opening_tie(edit opening, has_no_subject)
  opening
}

fn Reader.opening_age(edit self, edit opening: Opening) {
  if opening.age is none and @stated_age() is some(age) {
    opening.age = age
    @cursor.skip_any([","])
  }
}

// Returns the opening that's waiting, if the clause that it's for `is_next`, and otherwise drops
// it.
fn Reader.take_waiting(edit self, is_next: Bool) -> Opening? {
  opening = try @sentence.waiting.take()
  if is_next and @cursor.peek() is not "after" | "before" { return opening }
  @drop_opening(opening)
  none
}

fn Reader.drop_opening(edit self, opening: Opening) {
  if opening.date is some(date) { @drop_date(date, opening.at) }
  if opening.age is some(age) { @drop_age(age) }
}

fn Reader.stated_age(edit self) -> Age? { dates.read_stated_age(edit @cursor) }
