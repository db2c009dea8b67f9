import ./answers { born, facts_of, is_related, life, problems, remarks, said }
import ./findings { Findings }
import ./samples { tagged }
import ./story { Story }

test "parents and children" {
  text = each(
    "A was the son of B and C.",
    "A, eldest son of B and C, was a miller.",
    "B and C had a son, A.",
    "The son of B and C was A.",
  )
  expect said(text) == "A was the son of B; A was the son of C"
  expect said(each("B was the father of A.", "A's father was B.", "B was A's father."))
    == "B was the father of A"
  expect said("A's parents were B and C.") == "B was the parent of A; C was the parent of A"
  expect said("A was the mother of B, C and D.")
    == "A was the mother of B; A was the mother of C; A was the mother of D"
  expect said("A had two sons: B and C.") == "B was the son of A; C was the son of A"
}

test "other relatives" {
  text = each(
    "A was the first cousin of B.",
    "A and B were first cousins.",
    "C met B's first cousin A.",
    "The letter mentions A, B's first cousin.",
  )
  expect said(text) == "A was the first cousin of B"
  expect said(each("A was the widow of B.", "B's second wife was A.")) == "A married B"
}

test "what only sounds like a relation isn't one" {
  text = each(
    "A was the stepson of B.",
    "A was B's son-in-law.",
    "A was B's father's friend.",
    "A was the adopted son of B.",
    "After the death of A's father, B left.",
    "A's son died in 1850.",
    "A married B's daughter.",
  )
  expect said(text) == "" and not remarks(text).is_empty()
}

test "having a child in some year isn't always their birth" {
  ending = each("in the army", "at school", "living at York", "and a daughter, C")
  expect said("In 1851 A had a son, B, {ending}.") == "B was the son of A"
  expect said("In 1851 A had a son, B, {each("in Leeds", "who left", "and moved")}.")
    == "B was the son of A; B was born in 1851"
}

test "an unclear his or their is pointed out, and only its link is left unread" {
  expect remarks("His son A was born in 1820.") == [:unclear_pronoun("his")]
  expect said("A was his son and died in 1890.") == "A died in 1890"
  expect said("His son A married B in 1845.") == "A married B; the wedding of A and B was in 1845"
  expect said("Their parents A and B married.") == "A married B"
  expect said("In 1851 A and B visited his son C, aged 3.").contains("C was 3")
  expect said("His son A was born in 1820. He died in 1821.") == "A was born in 1820"
  expect said("A was born to B and his brother C in 1825.") == "B was the parent of A"
  expect Story.read(tagged("Their daughter A left.")).sexes.get(0) == :female
  expect Story.read(tagged("His mother, A and B left.")).sexes.is_empty()
}

test "relatives are dated, and linked to nobody, when it isn't clear whose they are" {
  story = "A married B in 1819.\n\nTheir children C, D and E were baptised between 1820 and 1835."
  expect life(story, each(3, 4, 5)) == "1835 or earlier, 1820 or later"
  expect Findings.of(tagged(story)).family.members.all(member => member.parents.is_empty())
  expect born("His son C was born in 1820.", 3) == "1820"
}

test "a second great-grandson raises no doubt, since he may be a great-great-grandson" {
  line = "A was the father of B. B was the father of C. C was the father of D. "
    + "D was the father of E."
  expect problems("{line} E was the second great-grandson of A.") == []
  expect problems("{line} E was the great-grandson of A.") == [
    "? E is called the great-grandson of A, but the tree says great-great-grandson [0, 1, 2, 3, 4]",
  ]
}

// Each says that B is a relative of A, and that B died in 1950.
const dated_relatives = [
  "A's _ B died in 1950.",
  "A left. His _, B, died in 1950.",
  "B, _ of A, died in 1950.",
  "B was the _ of A and died in 1950.",
  "B was A's _ and died in 1950.",
  "A had a _, B, who died in 1950.",
]

test "an ordinal before great relates nobody, and the rest of the sentence is still read" {
  frame = dated_relatives[each(0..dated_relatives.size)]
  term = each("great-grandson", "great great granddaughter", "great-aunt", "great-nephew")
  expect is_related(frame.replace("_", term), 2)

  text = frame.replace("_", each("first ", "second ", "2nd-", "third maternal ") + term)
  found = Findings.of(tagged(text))
  expect not is_related(text, 2)
  expect found.clues.any(clue => clue.fact is :dated(:death(_), _))
  expect found.story.sentences.any(it => it.remarks.any(remark => remark is :unused(_)))
}

test "a sentence about several people's relatives never contradicts itself" {
  (elders, children) = (each("A and B", "A, B and C"), each("D and E", "D, E and F"))
  term = each("fathers", "mothers", "grandfathers", "wives")
  sentence = each(
    "{elders} were the {term} of {children}.",
    "The {term} of {children} were {elders}.",
    "{children} left. Their {term} {elders} stayed.",
    "{elders} had sons, {children}.",
  )
  expect Findings.of(tagged(sentence)).count(:contradiction) == 0
}

// Lists this many people, whose numbers begin at `first`.
fn crowd(first: Int, count: Size) -> Text {
  names = List.filled_by(count, at => "[P #{first + at}]")
  "{names[..count - 1].join(", ")} and {names[count - 1]}"
}

test "a sentence about a crowd has just a few facts for each name in it" {
  (some_people, more) = (crowd(10, 40), crowd(50, 40))
  term = each("cousins", "brothers", "half-sisters", "second cousins", "aunts", "grandparents")
  sentence = each(
    "{crowd(10, 80)} were {term}.",
    "{some_people} were the {term} of {more}.",
    "{some_people} were the {term} of A's sons {more}.",
    "The {term} of A's sons {more} were {some_people}.",
    "{some_people} were born in the 1820s to A's {term} {more}.",
    "A met B. Their {term} {crowd(10, 80)}, were baptised in the 1820s.",
  )
  expect Findings.of(tagged(sentence)).story.clues().size <= 5 * 80
}

test "a kinship phrase is read among 50 people, or among more if one side is small" {
  expect facts_of("{crowd(10, 50)} were cousins.").size == 50 * 49 / 2
  expect facts_of("{crowd(10, 25)} were the cousins of {crowd(40, 25)}.").size == 25 * 25
  expect facts_of("{crowd(10, 80)} were the children of A and B.").size == 2 * 80
  expect facts_of("{crowd(10, 25)} were the cousins of {crowd(40, 26)}.") == []
  expect facts_of("{crowd(10, 51)} were cousins and died in 1890.")
    == List.filled_by(51, at => "P #{10 + at} died in 1890")
}

test "many lists of relatives in a row don't take for ever to read" {
  lists = List.filled_by(40, at => "[his #1] sons [Tom #{at + 2}]")
  expect Story.read("[Ned #1] left the farm to {lists.join(", ")}.").sentences.size == 1
}
