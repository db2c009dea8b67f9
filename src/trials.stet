// Who "he" is may depend on words that come after it, as in "He married B two years later". So a
// sentence may also be read as a trial, in which each pronoun is someone new. What's found about
// those stand-ins is no evidence, but it shows whom a pronoun can't mean, and who has a relative
// that's only a pronoun.
part of grammar

// The facts that a sentence would have, whoever its pronouns are. A fact can only hold a person, so
// each pronoun has a stand-in there. `who` turns that back into the pronoun, and no stand-in
// outlasts its trial.
type Trial { facts: List<Fact>, pronouns: Map<Person, Who> }

fn Trial.who(self, person: Person) -> Who { @pronouns.get(person) else :tagged(person) }

fn Reader.trial(self) -> Trial {
  var reader = Reader {
    mentions: @mentions,
    is_trial: true,
    paragraph: ParagraphState { told_before: @paragraph.told_before },
    sentence: SentenceState { may_have_gap: @sentence.may_have_gap },
    cursor: Cursor { tokens: @cursor.tokens },
  }

  reader.clauses()
  reader.withdraw_false_couples()
  reader.state_ties()
  var pronouns = Map<Person, Who>()
  for at, stand_in in reader.sentence.stand_ins { pronouns[stand_in] = @pronoun_at(at) }
  Trial { facts: reader.draft.found, pronouns }
}

// In a trial, returns the new person whom the pronoun at this place is read as.
fn Reader.stand_in_at(edit self, at: Size) -> Person {
  unused = @nobody() + 1 + @sentence.stand_ins.size
  @sentence.stand_ins.get_or_insert(at, unused)
}

// Returns the place of each "he" or "she" who does something after a death, with each person that
// it can't be.
fn Reader.find_ruled_out(self) -> List<(Size, Who)> {
  if not @may_have_survivor() { return [] }

  trial = @trial()
  var ruled_out = List<(Size, Who)>()
  for (survivor, dead) in trial.survivors() {
    :pronoun(at, _) = trial.who(survivor) else continue
    ruled_out.push((at, trial.who(dead)))

    // Once B is ruled out in "B met C. After B died, he married C", C mustn't be next in line.
    for fact in trial.facts {
      (:married(a, b, _) | :related(a, _, b)) = fact else continue
      other = trial.who(if a == survivor { b } else if b == survivor { a } else { continue })
      if other is :tagged(_) { ruled_out.push((at, other)) }
    }
  }

  ruled_out
}

// Returns each person who is alive after a death, and whose death that is.
fn Trial.survivors(self) -> List<(Person, Person)> {
  var survivors = List<(Person, Person)>()
  for tie in @facts {
    :tied(event, apart, :death(dead)) = tie else continue

    // Both pronouns may be the dead in "He was 70 when he was buried a week later".
    is_burial = @facts.any(fact => {
      fact is :buried(person, burial) and burial == event and @who(person) is :pronoun(..)
    })

    if is_burial or gaps.direction_of(apart) != :after { continue }
    for fact in @facts {
      (:alive(person, then) | :aged(person, then, _)) = fact else continue
      if then == event { survivors.push((person, dead)) }
    }
  }

  survivors
}

// "He married B" gives B a husband whom a later "he" may mean, even if it isn't clear who he is.
fn Reader.add_unread_kin(edit self) {
  may_have_any = @draft.remarks.any(remark => remark is :unclear_pronoun(_))
    or (@cursor.tokens.any(token => token.word is "him" | "her")
      and @cursor.tokens.any(token => token.word is "married" | "wed"))
  if not may_have_any { return }

  trial = @trial()
  for fact in trial.facts {
    if fact is :sex(person, sex) and @is_unread(trial.who(person)) {
      @paragraph.pronoun_sexes[trial.who(person)] = sex
    } else if close_kin.close_relation(fact) is some((a, kinship, b)) {
      (first, second) = (trial.who(a), trial.who(b))
      if @is_unread(first) or @is_unread(second) { @paragraph.kin.link(first, kinship, second) }
    }
  }
}

// Whether this is a pronoun of this sentence that was left unread.
fn Reader.is_unread(self, who: Who) -> Bool {
  :pronoun(at, _) = who else return false
  word = @cursor.tokens[at].word
  @draft.remarks.has(:unclear_pronoun(word))
    or not @draft.remarks.any(remark => remark is :pronoun(said, _) and said == word)
}

// Most sentences need no trial, and this is quick to tell so.
fn Reader.may_have_survivor(self) -> Bool {
  @sentence.may_have_gap
    and @cursor.tokens.any(token => token.word is "he" | "she")
    and (@paragraph.told_before.any(it => it.event is some(:death(_)))
      or @cursor.tokens.any(
        token => died_words.has(token.word) or life_words.ends_death(token.word)
      ))
}

// In a trial, has the subjects be alive at any deed that a gap dates, even one such as "opened a
// shop" that can't have a year, or whose gap is too far from it to be read.
fn Reader.note_survivors(edit self, subjects: [Person], edit scene: Scene) {
  if not scene.buried.is_empty() {
    @sentence.opening_gap = none
    return
  }

  // The event that an opening names isn't dated from itself, and nor is its "when".
  if @clause.kind is :main and @sentence.opening_gap is some(tie) { scene.ties.push(tie) }
  if @sentence.may_have_gap and scene.ties.is_empty() and @gap_further_on() is some(tie) {
    scene.ties.push(tie)
  }

  if scene.ties.is_empty() or scene.may_be_posthumous { return }

  scene.present += subjects

  // The gap in "was a miller long afterwards" doesn't count from being one.
  if @sentence.job_at is some(at) and at >= scene.at { @sentence.job_at = none }

  // "Later that year" comes after a death, as "the same year" needn't.
  for edit tie in scene.ties {
    if @cursor.tokens[tie.at].word == "later" { tie.apart = gaps.any_size }
  }
}

// Finds the gap in "married B at the house of her father C two years later".
fn Reader.gap_further_on(edit self) -> Tie? {
  var ahead = copy @cursor
  while not (gaps.is_at_whole_gap(ahead) or is_at_named_gap(ahead)) {
    word = ahead.peek()
    if is_verb(word) or (word != "," and clause_links.has(word)) { return none }
    ahead.at += 1
  }

  start = @mark()
  @cursor.at = ahead.at
  tie = @tie_before_verb()
  is_own = not may_open_next_clause(@cursor)
  @rewind(start)
  if is_own { tie } else { none }
}

// This is true at the verb in "was honoured", "left a fortune" and "left the mill to B", but not in
// "was baptised", "left Otley" or "left the mill".
fn may_be_posthumous(verb: Cursor, is_passive: Bool) -> Bool {
  if is_passive { return not verbs_of_the_living.has(verb.peek()) }
  if verb.peek() != "left" { return false }

  var cursor = verb.after(1)
  if cursor.peek() is "" | "a" | "an" | "no" or is_count(cursor.peek()) { return true }
  while not clause_links.has(cursor.peek()) {
    if words_of_bequest.has(cursor.peek()) or kinship.is_kin_word(cursor.peek()) { return true }
    cursor.at += 1
  }

  false
}

const words_of_bequest =
  word_set("to behind £ $ nothing everything little money debts fortune estate property will")
