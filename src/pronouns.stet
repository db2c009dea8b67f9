// Works out who "he", "her" or "they" is, from this sentence and the one before it. A pronoun that
// could be two people is nobody, and the writer can tag it.
import ./people { Person, Sex }

// Someone who is known, or a pronoun that isn't yet anyone. `at` is the pronoun's place in its
// sentence, and its `offset` in the story's text tells it from those of other sentences.
pub type Who = tagged(Person) | pronoun(at: Size, offset: Size)

// Who a sentence has mentioned so far.
pub data Mentioned {
  main: List<Person> = [],
  // Those who only describe someone else, as B does in "the son of B".
  background: List<Person> = [],
  pairs: List<(Person, Person)> = [],
  // Whether it also seems to speak of someone who has no tag.
  has_stranger: Bool = false,
  // Whether it has a noun such as "the vicar", who may be "he" or "she", or one of "they".
  has_bystander: Bool = false,
  // Whether it lists more than two people, who might be "they".
  has_group: Bool = false,
}

pub data Context { current: Mentioned = Mentioned {}, previous: Mentioned = Mentioned {} }

pub fn Context.next_sentence(edit self, is_new_paragraph: Bool) {
  ended = replace(edit @current, Mentioned {})
  @previous = if is_new_paragraph { Mentioned {} } else { ended }
}

pub fn Context.add_pair(edit self, a: Person, b: Person) {
  @current.pairs.push_unique((min(a, b), max(a, b)))
}

// The owner in "at B's farm" may be the next "she". They only give way in a sentence that's about
// one person.
pub fn Context.add_owner(edit self, person: Person) {
  edit among = if @current.main.size > 1 { @current.main } else { @current.background }
  among.push_unique(person)
}

// Moves to the background everyone who came after the first `count` main people.
pub fn Context.demote_after(edit self, count: Size) {
  @current.background.append(@current.main.split_off(count))
  @current.background = Set.of(@current.background).keys()
}

// Returns who "he" or "she" is. It can't be one of `others`, as in "A was her son".
pub fn Context.one(self, sex: Sex, others: [Person], sex_of: fn(Person) -> Sex?) -> Person? {
  claim if result is some(person) { not others.has(person) and (sex_of(person) else sex) == sex }

  for mentioned in [@current, @previous] {
    if mentioned.has_stranger or mentioned.has_bystander { return none }
    main = mentioned.main.filter(it => not others.has(it) and (sex_of(it) else sex) == sex)
    background = mentioned.background.filter(it => {
      not others.has(it) and not main.has(it) and (sex_of(it) else sex) == sex
    })

    match (main[..], background[..]) {
      ([], []) => {}
      ([only], []) | ([], [only]) => return only
      ([only], _) if sex_of(only) == sex => return only
      else => return none
    }
  }

  none
}

// Whether anyone but these, in this sentence or the one before it, could be "he" or "she".
pub fn Context.may_mean_another(
  self,
  sex: Sex,
  known: [Person],
  sex_of: fn(Person) -> Sex?,
) -> Bool {
  [@current, @previous].any(mentioned => {
    others = (mentioned.main + mentioned.background).filter(it => not known.has(it))
    mentioned.has_stranger
      or mentioned.has_bystander
      or others.any(it => (sex_of(it) else sex) == sex)
  })
}

// Returns who "they" are.
pub fn Context.two(self, others: [Person]) -> (Person, Person)? {
  for mentioned in [@current, @previous] {
    if mentioned.has_stranger or mentioned.has_group { return none }
    match mentioned.pairs.filter(((a, b)) => not others.has(a) and not others.has(b))[..] {
      [] if not mentioned.has_bystander => {}
      [only] => return only
      else => return none
    }
  }

  none
}
