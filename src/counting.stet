// Keeps track of the events that a sentence tells of, and ties each gap to the one it counts from.
part of grammar

// A tie, and the events that it dates. `scene_at` is where they're told.
type PendingTie { tie: Tie, events: List<Event>, scene_at: Size, is_aside: Bool }

// Something is here that no gap can count from or past.
fn Reader.tell_unread(edit self, at: Size) { @draft.told.push(Told { at }) }

// Records a scene that gets no new occasions from its own words.
fn Reader.tell(edit self, scene: Scene) {
  if not scene.events.is_empty() {
    // A gap beside a census is the census's, and not the wedding's.
    is_census = scene.dates.any(date => date.is_census)
    return if is_census { @tell_unread(scene.at) } else { @tell_events(scene, scene.events) }
  }

  if scene.ages.is_empty() and scene.present.is_empty() {
    if scene.is_deed { @tell_unread(scene.at) }
    return
  }

  [(occasion, _)] = scene.moments() else return @tell_unread(scene.at)
  event = @new_occasion(occasion)
  var held = scene.ages.map(((person, age)) => Fact.aged(person, event, age))
  held += scene.present.map(person => Fact.alive(person, event))
  @draft.told.push(Told { at: scene.at, event, is_aside: scene.is_aside, held })
}

fn Reader.tell_events(edit self, scene: Scene, events: [Event]) {
  is_dated = scene.is_dated()
  for event in events {
    @draft.told.push(Told { at: scene.at, event, is_dated, is_aside: scene.is_aside })
  }

  for tie in scene.ties {
    @draft.pending_ties.push(PendingTie {
      tie,
      events,
      scene_at: scene.at,
      is_aside: scene.is_aside,
    })
  }

  // After "By 1851 A had married", a gap may count from 1851, and not from the wedding.
  is_open =
    scene.dates.any(date => date.years.first is none) or scene.ties.any(tie => tie.is_by_then)
  if scene.is_long_since or (scene.is_perfect and is_open) { @tell_unread(scene.at) }
}

// These tell of nothing that happened.
const verbs_of_state = word_set("was were is are has have named called stood")

// This is true at a year, and at a verb that seems to tell of an event, as in "the mill burned".
fn is_at_unread_time(cursor: Cursor) -> Bool {
  word = cursor.peek()
  if numbers.year_of(word.trim_suffix("s")) is not none { return true }
  if word is "born" | "died" | "married" | "buried" { return true }
  if word is "was" | "were" { return cursor.behind(1) == "there" }
  if not is_verb(word) or verbs_of_state.has(word) or cursor.is_capitalized() { return false }
  if cursor.behind(1) is "a" | "an" | "the" { return false }

  // A verb only describes a thing in "was born in a house built by B" and "the house that B sold".
  for at in reverse 0..cursor.at {
    before = cursor.tokens[at].word
    if before == "," and cursor.tokens[at + 1].word is "in" | "at" | "near" { continue }
    if clause_breaks.has(before) or before is "and" | "after" | "before" | "until" { break }
    is_auxiliary = at == cursor.at - 1 and is_be(before)
    if before is "that" | "which" or (is_verb(before) and not is_auxiliary) { return false }
  }

  true
}

// Turns the sentence's ties into facts, and points out the gaps that are in none.
fn Reader.state_ties(edit self) {
  if not @sentence.may_have_gap { return }
  @notice_unread_gaps()
  for pending in replace(edit @draft.pending_ties, []).sorted_by(it => it.tie.at) {
    origin = @origin_of(pending) else {
      @draft.remarks.push(:unclear_gap(@words_from(pending.tie.at, pending.tie.end)))
      @tell_unread(pending.tie.at)
      continue
    }

    for event in pending.events { @state(:tied(event, pending.tie.apart, origin)) }
  }
}

// This is true after the "before" of "before his father died" and "before B's wedding".
fn speaks_of_event(cursor: Cursor) -> Bool {
  rest = cursor.tokens[cursor.at..]
  rest[..rest.find_where(token => clause_breaks.has(token.word)) else rest.size].any(token => {
    life_words.is_birth_or_death(token.word) or token.word is "married" | "wedding" | "marriage"
  })
}

// Whether the unread words that open a sentence may tell of an event, though they have no verb
// that's known, as in "After the war, ..." and "The mill shut, and ...". They end at `end`.
fn may_open_with_event(end: Cursor) -> Bool {
  var ahead = copy end
  opening = end.tokens[..end.at]
  not opening.any(token => is_verb(token.word))
    and (ahead.accept_any([", and", ", but", "but", ";", ", then"])
      or opening.first()?.word is some("after" | "before" | "following"))
}

fn Reader.notice_unread_gaps(edit self) {
  var cursor = Cursor { tokens: @cursor.tokens }
  while not cursor.is_done() {
    start = cursor.at
    gap = gaps.read(edit cursor) else {
      cursor.at += 1
      continue
    }

    is_read = @draft.pending_ties.any(it => it.tie.at < cursor.at and start < it.tie.end)
    if is_read or gap.origin is :compared { continue }

    // "After a long illness" and "later married" aren't worth pointing out.
    if gap.is_bare and not (gap.origin is :named and speaks_of_event(cursor)) { continue }
    @draft.remarks.push(:unused(@words_from(start, cursor.at)))
    @tell_unread(start)
  }
}

fn Reader.words_from(self, start: Size, end: Size) -> Text {
  @cursor.tokens[start..end].map(token => token.word).join(" ")
}

fn Reader.origin_of(edit self, pending: PendingTie) -> Event? {
  if pending.tie.source is :event(named) { return named }

  earlier = @told_ahead_of(pending)
  if earlier.is_empty() { return @origin_before(pending) }

  // In "C died. A, born in 1820, married two years later", that may count from C's death.
  is_in_passing = earlier.all(it => it.is_aside) and not pending.is_aside
  if is_in_passing and not @paragraph.told_before.is_empty() { return none }

  origin = try told.only_event(earlier)
  if pending.events.has(origin) { return none }
  for fact in earlier.flat_map(it => it.held) {
    @state(fact)
    if fact is :aged(_, _, age) { @draft.remarks.retain(remark => remark != unused_age(age)) }
  }

  // They mustn't be stated again for the next sentence.
  for edit it in @draft.told {
    if it.event == origin { it.held.clear() }
  }

  origin
}

// Returns what's told earlier in a gap's sentence, apart from what the gap itself dates.
fn Reader.told_ahead_of(self, pending: PendingTie) -> List<Told> {
  var earlier = @draft.told.filter(it => {
    is_own = it.at == pending.scene_at and it.event is some(event) and pending.events.has(event)
    it.at < pending.tie.at and not is_own
  })

  // In "had a son, C, who was born two years later", the birth is told twice running.
  if earlier.find_max_by(it => it.at) is some(at)
      and earlier[at].event is some(:birth(person))
      and pending.events.has(:birth(person))
      and (earlier[at].is_aside or pending.is_aside) {
    _ = earlier.remove(at)
  }

  earlier
}

// Returns the one event of the sentence before.
fn Reader.origin_before(edit self, pending: PendingTie) -> Event? {
  if @sentence.opens_with_unread { return none }

  // In "A was a miller and later emigrated", that's later than being a miller.
  is_after_job = @sentence.job_at is some(at) and at < pending.tie.at
  if is_after_job and pending.tie.is_only_order() { return none }

  // In "A had a son, C. C was born two years later", the birth can't count from itself. If it had
  // a date of its own, two people have been given one tag.
  origin = try told.only_event(@paragraph.told_before)
  is_told_twice = origin is :occasion(_) or not @paragraph.told_before.any(it => it.is_dated)
  if pending.events.has(origin) and is_told_twice { return none }

  @sentence.counts_from = origin
  for edit it in @paragraph.told_before { @sentence.released.append(replace(edit it.held, [])) }
  origin
}
