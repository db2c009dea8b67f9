// Writes a story with many mistakes in it, each of which is known to lie in certain sentences.
import random

// `words` are part of what the program should say of it.
pub data Mistake { words: Text, sentences: List<Text>, is_doubt: Bool = false }

pub data Muddle { text: Text, mistakes: List<Mistake> }

// P, Q, R and so on stand for people. Every sentence is needed for the mistake.
const kinds: List<(Text, Text)> = [
  ("out by 31 years", "P was born in 1790. P was 29 in 1851."),
  ("out by 9 years", "P died in 1840. Q was born in 1850. Q was the son of P."),
  ("out by 1 year", "P married Q in 1845. Q married P in 1846."),
  ("out by 1 year", "P died in 1849. Q was born to P in 1850. P was the daughter of R."),
  ("out by 10 years", "P was buried in 1840. P married Q in 1850."),
  ("own ancestor", "P was the son of P."),
  ("own ancestor", "P was the grandfather of Q. Q was the father of P."),
  ("own ancestor", "P was born to Q. Q was born to R. R was the grandchild of S. P had a son, S."),
  ("three parents", "P was born to Q. P was born to R. P was born to S."),
  ("two fathers", "Q was the father of P. R was the father of P."),
  ("male and female", "P was the son of Q. P was the mother of R."),
  ("own relative", "P married P."),
  ("can't be the sister", "P was born to Q and R. S was born to T and U. P was the sister of S."),
  ("before the age of 13", "P was born in 1820. Q was born to P in 1825."),
]

// These are about the same people, and cause nothing.
const bystanders = ["P was a miller.", "P married V.", "W was born to P.", "V was born in 1700."]

// Each mistake has people of its own, who all have one name.
fn with_tags(sentence: Str, mistake: Int) -> Text {
  var text = Text(sentence)
  for at, letter in ["P", "Q", "R", "S", "T", "U", "V", "W"] {
    text = text.replace(letter, "[John Hale #{10 * mistake + at}]")
  }

  text
}

pub fn Muddle.new(seed: u64) -> Muddle {
  var rng = random.new(seed), mistakes = List<Mistake>(), all = List<Text>()
  for number in 0..2 + rng.below(12) {
    (words, told) = kinds[rng.below(kinds.size)]
    sentences = told.trim_suffix(".").split_text(". ").map(it => with_tags("{it}.", number))
    mistakes.push(Mistake { words, sentences, is_doubt: words.starts_with("before") })
    all += sentences
    all.push(with_tags(bystanders[rng.below(bystanders.size)], number))
  }

  rng.shuffle(edit all)
  var text = ""
  for sentence in all {
    text.add(sentence + [" ", "\n", "\n\n", " It <rained> & snowed. "][rng.below(4)])
  }

  Muddle { text, mistakes }
}

// A problem as it's shown.
pub data Notice { headline: Text, sentences: List<Text>, is_doubt: Bool }

// Expects each mistake once, with just its sentences, and nothing else.
pub fn Muddle.expect_notices(self, notices: [Notice]) {
  for mistake in @mistakes {
    matching = notices.filter(it => it.sentences.sorted() == mistake.sentences.sorted())
    expect matching.count(
      it => it.is_doubt == mistake.is_doubt and it.headline.contains(mistake.words)
    ) == 1
  }

  // A grandparent in a loop is also a phrase, which the rest of the loop may put in doubt.
  phrases = notices.count(it => it.is_doubt and it.headline.contains("is called the grand"))
  expect notices.size - phrases == @mistakes.size
}
