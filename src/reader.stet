// What the grammar remembers as it reads, kept by how long it lasts. A new field goes in one of the
// five records below, and its default is what it starts again from. Only a field of `Draft` needs
// more than that: a line in each of `Mark`, `mark` and `rewind`.
part of grammar

pub type Reader {
  mentions: [Mention],
  // Whether it reads each pronoun as someone new.
  is_trial: Bool = false,
  pub readonly story: StoryState = StoryState {},
  paragraph: ParagraphState = ParagraphState {},
  sentence: SentenceState = SentenceState {},
  clause: ClauseState = ClauseState {},
  // `rewind` takes back these three, and none of those above.
  cursor: Cursor,
  context: Context = Context {},
  draft: Draft = Draft {},
}

pub type StoryState {
  pub readonly occasions: List<Occasion> = [],
  pub readonly sexes: Map<Person, Sex> = Map(),
  // A couple has one wedding, however many sentences speak of it.
  weddings: Map<(Person, Person), Event> = Map(),
  // The subjects of the latest clause that wasn't inside another, until one inside it has others.
  // A sentence's period clears them, so they outlast a sentence that has none.
  main_subjects: List<Person> = [],
}

// What the earlier sentences of this paragraph have said.
type ParagraphState {
  // The events of just the last one.
  told_before: List<Told> = [],
  kin: CloseKin = CloseKin.new(),
  // The sex of each unread pronoun among those kin.
  pronoun_sexes: Map<Who, Sex> = Map(),
}

type SentenceState {
  may_have_gap: Bool = false,
  // The latest predicate's scene, which a "when" may still add to.
  scene: Scene = Scene {},
  // An opening such as "In 1850, after B died", which is for the clause that comes next.
  waiting: Opening? = none,
  // The one person that a predicate has just ended with, and the place after them, for a "who".
  last_object: (Person, Size)? = none,
  // The place after the latest words, such as "after B died", that may be about someone other than
  // their subject.
  inner_clause_end: Size? = none,
  assumed_couples: List<AssumedCouple> = [],
  // Who each pronoun was taken for, by its place.
  referents: Map<Size, Person> = Map(),
  // The places of the pronouns that could as well mean a relative.
  doubtful_pronouns: List<Size> = [],
  // The place of each "he" or "she" who does something after a death, and someone it can't be.
  ruled_out: List<(Size, Who)> = [],
  // The place of the first "was a miller", which is no event, but may be what "later" counts from.
  job_at: Size? = none,
  // Whether it opens with unread words that a gap may count from.
  opens_with_unread: Bool = false,
  // These two are for its `Reading`.
  counts_from: Event? = none,
  released: List<Fact> = [],
  // In a trial, the gap of an opening whose main clause is still to come.
  opening_gap: Tie? = none,
  // In a trial, the new person whom each pronoun is read as, by its place.
  stand_ins: Map<Size, Person> = Map(),
}

type ClauseState {
  kind: ClauseKind = :main,
  // Whether the words that are being read are those that a gap counts from.
  is_in_named_event: Bool = false,
}

// What's been made of the sentence so far. Words that turn out to be something else are taken back.
type Draft {
  found: List<Fact> = [],
  // Relations that may be meant. They're no evidence, but they can keep two people from being taken
  // for a couple.
  withheld: List<Withheld> = [],
  remarks: List<Remark> = [],
  told: List<Told> = [],
  // These become facts at the end of the sentence, when it's known what else was told.
  pending_ties: List<PendingTie> = [],
  // Ages such as ", aged 25," that are waiting for their clause's event.
  ages: List<(Person, Age)> = [],
}

pub fn Reader.new(mentions: [Mention]) -> Reader {
  Reader { mentions, cursor: Cursor { tokens: [] } }
}

fn Reader.begin_sentence(edit self, passage: Passage) {
  from passage

  @paragraph.told_before = replace(edit @draft.told, [])
  if passage.follows_blank_line { @paragraph = ParagraphState {} }
  @sentence = SentenceState { may_have_gap: gaps.may_have_gap(passage.tokens) }
  @cursor = Cursor { tokens: passage.tokens }
  @context.next_sentence(passage.follows_blank_line)
  @draft = Draft {}
}

// A point in the reading that can be gone back to. A list that only grows is kept as its size.
type Mark {
  at: Size,
  mentioned: Mentioned,
  found: Size,
  withheld: Size,
  remarks: Size,
  told: Size,
  pending_ties: Size,
  ages: List<(Person, Age)>,
}

fn Reader.mark(self) -> Mark {
  Mark {
    at: @cursor.at,
    mentioned: @context.current,
    found: @draft.found.size,
    withheld: @draft.withheld.size,
    remarks: @draft.remarks.size,
    told: @draft.told.size,
    pending_ties: @draft.pending_ties.size,
    ages: @draft.ages,
  }
}

fn Reader.rewind(edit self, mark: Mark) {
  @cursor.at = mark.at
  @context.current = mark.mentioned
  @draft.found.truncate(mark.found)
  @draft.withheld.truncate(mark.withheld)
  @draft.remarks.truncate(mark.remarks)
  @draft.told.truncate(mark.told)
  @draft.pending_ties.truncate(mark.pending_ties)
  @draft.ages = mark.ages
}

fn Reader.state(edit self, fact: Fact) {
  if not @draft.found.has(fact) { @draft.found.push(fact) }
}

fn Reader.new_occasion(edit self, occasion: Occasion) -> Event {
  @story.occasions.push(occasion)
  :occasion(@story.occasions.size - 1)
}

// Someone who isn't in the story, for words that are read but make no fact.
fn Reader.nobody(self) -> Person { @mentions.size }
