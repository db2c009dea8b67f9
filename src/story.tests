import ./samples { tagged }

test "a clue rests on the tag of everyone it names, whichever of them is a pronoun" {
  sentence = each(
    "He was born in 1820.",
    "He died, aged 70.",
    "He emigrated in 1850.",
    "He was buried in 1890.",
    "He married B in 1845.",
    "B, aged 20, married him in 1845.",
    "He was the son of B.",
    "B was his son.",
    "His uncle B left.",
    "His father was B.",
    "He and B were cousins.",
    "When he died, B was 20.",
    "When he was buried, B was 20.",
    "He was 20 when B was born.",
    "He and B emigrated in 1850.",
  )
  story = Story.read(tagged("A was a weaver. {sentence}"))
  about_him = story.clues().filter(clue => story.describe(clue.fact).contains("A #1"))
  expect about_him.any(clue => clue.fact is not :sex(..))
  for clue in about_him { expect clue.sentences.has(0) }
}
