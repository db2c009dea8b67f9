// What the program says of a short story, in a form that a test can compare. A story may have a
// capital for each person, as samples.tests explains, and a `number` is the one in a tag.
import ./facts { Fact }
import ./findings { Findings }
import ./grammar { Remark }
import ./samples { tagged, untagged }
import ./story { Story }

fn story_of(text: Str) -> Story { Findings.of(tagged(text)).story }

fn describe(story: Story, is_wanted: fn(Fact) -> Bool) -> List<Text> {
  wanted = story.clues().filter(clue => is_wanted(clue.fact))
  wanted.map(clue => untagged(story.describe(clue.fact)))
}

// Returns a story's facts, as the panel words them.
pub fn facts_of(text: Str) -> List<Text> { describe(story_of(text), _ => true) }

// Returns them with "child" for "son" and the like, so that two stories can be compared even if
// only one of them gives someone's sex.
pub fn neutral_facts_of(text: Str) -> List<Text> {
  describe(Story { ..story_of(text), sexes: Map() }, _ => true)
}

// Returns them on one line, apart from who is male or female.
pub fn said(text: Str) -> Text {
  describe(story_of(text), fact => fact is not :sex(..)).join("; ")
}

// Returns those that date one event from another.
pub fn ties(text: Str) -> List<Text> { describe(story_of(text), fact => fact is :tied(..)) }

// Returns those that give a couple, a relation or a sex, sorted and without repeats. The story has
// to have no contradiction.
pub fn kin_facts(text: Str) -> List<Text> {
  found = Findings.of(tagged(text))
  expect found.count(:contradiction) == 0
  kin = describe(found.story, fact => fact is :married(..) | :related(..) | :sex(..))
  Set.of(kin).keys().sorted()
}

pub fn remarks(text: Str) -> List<Remark> {
  story_of(text).sentences.flat_map(sentence => sentence.remarks)
}

// Returns the remarks on just the last sentence.
pub fn last_remarks(text: Str) -> List<Remark> { story_of(text).sentences.last()?.remarks else [] }

// Returns who each pronoun is taken for, as in "he A", or "he?" if the panel asks.
pub fn readings(text: Str) -> List<Text> {
  story = story_of(text)
  story.sentences.flat_map(it => it.remarks).filter_map(remark => match remark {
    :pronoun(word, person) => untagged("{word} {story.title(person)}")
    :unclear_pronoun(word) => "{word}?"
    else => none
  })
}

fn life_in(found: Findings, person: Size) -> Text {
  "{found.years(:birth(person)).describe()}, {found.years(:death(person)).describe()}"
}

// Returns someone's possible years of birth and of death, as in "1820, 1890 or later".
pub fn life(text: Str, number: Int) -> Text {
  found = Findings.of(tagged(text))
  life_in(found, found.story.cast.numbers.find(number) else panic("they aren't in the story"))
}

pub fn born(text: Str, number: Int) -> Text { life(text, number).cut(',').0 }

pub fn died(text: Str, number: Int) -> Text { life(text, number).split_text(", ").list()[1] }

// Returns everyone's life, in the order of the story.
pub fn lives(text: Str) -> List<Text> {
  found = Findings.of(tagged(text))
  List.filled_by(found.story.cast.size(), person => life_in(found, person))
}

// Returns each problem's mark, headline and sentences.
pub fn problems(text: Str) -> List<Text> {
  found = Findings.of(tagged(text)).problems
  found.map(it => "{it.severity.mark} {untagged(it.headline)} {it.sentences}")
}

// Returns just each problem's mark and sentences.
pub fn blamed(text: Str) -> List<Text> {
  Findings.of(tagged(text)).problems.map(it => "{it.severity.mark} {it.sentences}")
}

// Returns the tree's couples, as "A and B".
pub fn couples(text: Str) -> List<Text> {
  findings = Findings.of(tagged(text))
  var found = List<Text>()
  for person, member in findings.family.members {
    for spouse in member.spouses.filter(link => link.person > person) {
      found.push(untagged("{findings.title(person)} and {findings.title(spouse.person)}"))
    }
  }

  found
}

fn letter_of(found: Findings, person: Size) -> Text { found.story.cast.name(person) }

// Returns the tree's couples, as "B+C", and then each child with a parent, as "A<B". The story has
// to have no contradiction.
pub fn tree(text: Str) -> Text {
  found = Findings.of(tagged(text))
  expect found.count(:contradiction) == 0
  var couples = List<Text>(), children = List<Text>()
  for person, member in found.family.members {
    who = letter_of(found, person)
    for spouse in member.spouses.map(link => letter_of(found, link.person)) {
      if who < spouse { couples.push("{who}+{spouse}") }
    }

    for link in member.parents { children.push("{who}<{letter_of(found, link.person)}") }
  }

  (couples.sorted() + children.sorted()).join(" ")
}

// Whether a story relates A to the person with this number.
pub fn is_related(text: Str, number: Int) -> Bool {
  story = story_of(text)
  story.clues().any(clue => {
    (:related(a, _, b) | :married(a, b, _)) = clue.fact else return false
    [a, b].map(person => story.cast.numbers[person]).sorted() == [1, number]
  })
}
