// A burial may be years after a death, so an age that's given beside one is the age at death, and
// doesn't mean that its owner was alive at the date.
part of grammar

const burial_verbs = ["buried", "interred", "cremated", "reburied", "laid to rest"]
const burial_nouns = word_set("burial funeral interment cremation")

// Beside one of these, it isn't clear that people were alive.
const words_of_the_dead = word_set(
  "burial funeral interment cremation dead body remains inquest grave gravestone headstone "
    + "tombstone tomb vault obituary probate posthumously"
)

// Whoever these are done to may have died long before.
const verbs_of_memory =
  word_set("buried interred cremated reburied exhumed mourned remembered recalled commemorated")

// With any other verb, as in "painted B, aged 20", B needn't have been that age at the time.
const verbs_done_to_the_living = baptism_verbs.union(
  word_set("apprenticed brought sent took met visited joined employed hired nursed left lost had")
)

// Makes the scene the burial of these people.
fn Reader.bury(edit self, subjects: [Person], edit scene: Scene) {
  scene.buried = subjects
  @settle_ages_of_the_dead(edit scene)
  for person in subjects {
    burial = @new_occasion(:burial(person))
    scene.events.push(burial)
    @state(:buried(person, burial))
  }

  // Several burials are no one moment, so the ages of a "when" stay apart from them.
  if subjects.size > 1 {
    rest = Scene { at: scene.at, several: subjects, buried: subjects }
    @identify_origins(subjects, edit scene)
    @tell(scene)
    @state_scene(replace(edit scene, rest), is_own_occasion: false)
  }
}

fn Reader.settle_ages_of_the_dead(edit self, edit scene: Scene) {
  for (person, age) in replace(edit scene.ages, []) {
    if scene.buried.has(person) {
      @state(:aged(person, :death(person), age))
    } else if scene.may_be_dead.has(person) {
      @drop_age(age)
    } else {
      scene.ages.push((person, age))
    }
  }

  scene.present.retain(person => not scene.may_be_dead.has(person))
}

// Looks for words such as "at her burial" in a predicate that began at `start`, and in whatever
// follows it in its clause.
fn Reader.notice_the_dead(edit self, subjects: [Person], start: Size, edit scene: Scene) {
  if not scene.events.is_empty() { return }
  cursor = @word_of_the_dead(start) else return
  match @whose_burial(cursor, subjects) {
    :own if scene.is_only_age and burial_nouns.has(cursor.peek()) => @bury(subjects, edit scene)
    :own | :unclear => scene.may_be_dead += subjects
    :anothers => {}
  }
}

// Returns the place of the first such word, from `start` to the end of the clause that's being
// read.
fn Reader.word_of_the_dead(self, start: Size) -> Cursor? {
  for at in start..@cursor.tokens.size {
    token = @cursor.tokens[at]
    if at >= @cursor.at and (clause_breaks.has(token.word) or token.word == "and") { return none }

    // "A buried B" is read by its verb.
    is_unread_verb = at >= @cursor.at and (verbs_of_memory.has(token.word) or token.word == "laid")
    if (words_of_the_dead.has(token.word) or is_unread_verb) and not token.is_capitalized {
      return Cursor { tokens: @cursor.tokens, at }
    }
  }

  none
}

fn Reader.whose_burial(self, noun: Cursor, subjects: [Person]) -> Whose {
  before = noun.behind(1)
  if before is "at" | "on" { return :own }
  if before is "his" | "her" and subjects is [person] and people.pronoun_sex(before) is some(sex) {
    if @sex_of(person) is some(known) and known != sex { return :anothers }
    return if @context.may_mean_another(sex, [person], it => @sex_of(it)) { :unclear } else { :own }
  }

  // These are "B's burial", "the burial of B" and a tagged "her".
  owner_at = if before == "'s" {
    noun.at - 2
  } else if noun.peek(1) == "of" {
    noun.at + 2
  } else {
    noun.at - 1
  }

  owner_token = noun.tokens.get(owner_at) else return :unclear
  mention = owner_token.mention else return if before == "'s" { :anothers } else { :unclear }
  owner = @mentions[mention].person
  if subjects == [owner] { :own } else if subjects.has(owner) { :unclear } else { :anothers }
}
