import ./answers { remarks, said }
import ./samples { tagged }

test "a pronoun is the one person that it can be" {
  expect said("A was born in Leeds. She died in 1890.") == "A died in 1890"
  expect said("A married her first cousin B.") == "B was the first cousin of A; A married B"
  expect said("A married B, his cousin, in 1845.").starts_with("B was the cousin of A; A married B")
  expect said("A was the son of B. He died in 1890.").ends_with("A died in 1890")
  expect said("A was the daughter of B. He died in 1890.").ends_with("B died in 1890")
  expect said("A died in 1890. B was her son.").ends_with("B was the son of A")
  expect said("A was born in Leeds. B married her.") == "B married A"
  expect said("A was 25 when he married B.") == "A married B; A was 25 at the wedding of A and B"
  expect remarks("A left. She died.") == [:pronoun("she", 0)]
}

test "they are the latest couple" {
  expect said("A married B. They had a son, C. Their daughter D died young.")
    == "A married B; C was the son of A; C was the son of B; "
      + "D was the daughter of A; D was the daughter of B"
}

test "a pronoun that could be someone else is nobody" {
  text = each(
    "A met B. She died in 1890.",
    "A married Mary. She died in 1890.",
    "A had a daughter. She died in 1890.",
    "The vicar met A. He died in 1890.",
    "A left.\n\nShe died in 1890.",
    "A and B met C, D and E. They died in 1890.",
    "A met B and her cousin C.",
  )
  expect said(text) == "" and remarks(text).any(remark => remark is :unclear_pronoun(_))
}

test "a tagged pronoun is never in doubt" {
  expect said("A met B. [She #2] died in 1890.") == "B died in 1890"
  expect said("A met B and [her #2] cousin C.") == "C was the cousin of B"
}

test "a clue rests on the tag of everyone it names, whichever of them is a pronoun" {
  sentence = each(
    "He was born in 1820.",
    "He died, aged 70.",
    "He emigrated in 1850.",
    "He was buried in 1890.",
    "He married B in 1845.",
    "B, aged 20, married him in 1845.",
    "He was the son of B.",
    "B was his son.",
    "His uncle B left.",
    "His father was B.",
    "He and B were cousins.",
    "When he died, B was 20.",
    "When he was buried, B was 20.",
    "He was 20 when B was born.",
    "He and B emigrated in 1850.",
  )
  story = Story.read(tagged("A was a weaver. {sentence}"))
  about_him = story.clues().filter(clue => story.describe(clue.fact).contains("A #1"))
  expect about_him.any(clue => clue.fact is not :sex(..))
  for clue in about_him { expect clue.sentences.has(0) }
}
