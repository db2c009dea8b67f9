// Stories in which a pronoun could be taken for the wrong person.
import ./facts { Event }
import ./findings { Findings }
import ./samples { tagged, untagged }

const wedding = "A married B in 1845."

// Returns who each pronoun is taken for, as in "he A", or "he?" if the panel asks.
fn readings(text: Str) -> List<Text> {
  story = Findings.of(tagged(text)).story
  story.sentences.flat_map(it => it.remarks).filter_map(remark => match remark {
    :pronoun(word, person) => untagged("{word} {story.title(person)}")
    :unclear_pronoun(word) => "{word}?"
    else => none
  })
}

// Returns a story's couples, relations and sexes. It has to have no contradiction.
fn tree(text: Str) -> List<Text> {
  found = Findings.of(tagged(text))
  expect found.count(:contradiction) == 0
  stated = found.clues.filter(clue => clue.fact is :married(..) | :related(..) | :sex(..))
  Set.of(stated.map(clue => untagged(found.story.describe(clue.fact)))).keys().sorted()
}

// Returns someone's possible years of birth and of death.
fn life(text: Str, number: Int) -> (Text, Text) {
  found = Findings.of(tagged(text))
  person = found.story.cast.numbers.find(number) else panic("they aren't in the story")
  (found.years(Event.birth(person)).describe(), found.years(Event.death(person)).describe())
}

test "a dead wife isn't taken for he, and a tag says who is" {
  story = "{wedding} B died in 1850, and he married C in 1852."
  expect tree(story) == ["A married B"] and readings(story) == ["he?"]
  expect life(story, 2).1 == "1850"

  mended = story.replace(" he ", " [he #1] ")
  expect tree(mended) == ["A married B", "A married C", "A was male"]
  expect life(mended, 1).1 == "1852 or later"
}

test "one spouse isn't given the other's death or son" {
  story = "{wedding} B was 30 when he died in 1850."
  expect [1, 2].all(number => life(story, number).1 == "1845 or later")
  expect tree(story) == ["A married B"] and readings(story) == ["he?"]

  with_son = "{wedding} B died in 1850. His son C was born in 1855."
  expect tree(with_son) == ["A married B", "C was male"] and readings(with_son) == ["his?"]
  expect life(with_son, 3).0 == "1855"
}

test "a parent isn't taken for their child, or for the child's other parent" {
  opening = "A was the daughter of B. B died in 1840."
  story = "{opening} She married C in 1845."
  expect tree(story) == ["A was female", "A was the daughter of B"]
  expect life(story, 2).1 == "1840" and life(story, 1).0 == "1841 or earlier"
  expect life("{opening} He was buried at Otley, aged 70.", 2).0 == "1769–1770"

  parents = "C was the daughter of A and B. B died in 1830, and he married D in 1832."
  expect tree(parents) == ["C was female", "C was the daughter of A", "C was the daughter of B"]
  expect life(parents, 2).1 == "1830"
}

test "a relative counts only in their own paragraph" {
  story = "{wedding} A was a miller. He died in 1890."
  expect life(story, 1).1 == "1845 or later" and readings(story) == ["he?"]
  expect life("{wedding}\n\nA was a miller. He died in 1890.", 1).1 == "1890"
}

test "a pronoun is still read in its own clause, or if no relative fits it" {
  expect tree("{wedding} A died in 1890 at the house of his son C.").has("C was the son of A")
  story =
    "A was born in 1820. He married B in 1845. B was born at Otley. She died in 1850, aged 30."
  expect life(story, 2).0 == "1819–1820"
  expect life("A was born in 1820. B was born in 1825. He died in 1890.", 2).1 == "1890"
}
