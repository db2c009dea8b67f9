import ./answers { born, died, said }
import ./findings { Findings }
import ./people { Cast }
import ./samples { tagged }
import ./tags

// Returns each sentence's tokens, with a space between them and @ for a tag.
fn sentences(text: Str) -> List<Text> {
  lower = text.lower_ascii()
  cast = Cast.of(tags.find_all(text))
  split(text, lower, cast.mentions).map(passage => {
    passage.tokens.map(token => if token.mention is none { token.word } else { "@" }).join(" ")
  })
}

test "sentences end at their stops" {
  expect sentences("One. Two? “Three!” Four") == ["one .", "two ?", "“ three ! ”", "four"]
}

test "abbreviations and tags don't end a sentence" {
  expect sentences("Mrs. [A. Hale #1] was born c. 1820 at St. Ives.")
    == ["mrs @ was born c 1820 at st ives ."]
  expect sentences("It was in High St. [Ann #1] left.") == ["it was in high st .", "@ left ."]
}

test "approx. ends a sentence only if another begins" {
  expect sentences("Born approx. March 1820 (approx.) and 5 approx. in 1825.").size == 1
  expect sentences("In 1808, approx. {each("He", "[A #1]", "at the latest, [A #1]")} died.").size
    == 2
}

test "a line break ends a heading, but not a wrapped sentence" {
  expect sentences("The Hales\n[A #1] was born\nin 1820,\nLeeds.")
    == ["the hales", "@ was born in 1820 , leeds ."]
  expect sentences("The 1851 census\n[A #1] left. In the 1861 census\n[A #1] was 30.").size == 3
  expect sentences("How they lived\n[A #1] married\n[B #2] in 1850\n[C #3] left.").size == 3
}

test "a line may be wrapped inside a date" {
  expect sentences("It was on 3\nMay 1820\n— 1821.").size == 1
}

test "apostrophes and hyphens" {
  expect sentences("[A #1]’s half-brother Zoë wasn't 'sure', 1820-21")
    == ["@ 's half brother zoë wasn 't ' sure ' , 1820 - 21"]
}

test "tokens are in order, and every tag is one" (before: Text, after: Text) {
  text = "{before}[A #1]{after}"
  lower = text.lower_ascii()
  cast = Cast.of(tags.find_all(text))
  tokens = split(text, lower, cast.mentions).flat_map(passage => passage.tokens)
  expect tokens.count(token => token.mention is not none) == cast.mentions.size
  for at in 1..tokens.size { expect tokens[at - 1].end <= tokens[at].start }
}

test "a file from Windows reads the same" {
  expect sentences("\u{feff}[A #1] was born\r\nin 1820.\r\n") == ["@ was born in 1820 ."]
}

test "any period or line break ends a sentence before an opener" {
  ending = each("in N.Y. ", "with Mr. ", "in 1820.", "(in N.Y.) ", "of\n", "at Leeds,\r\n")
  opener = each("In", "On", "By", "Around", "He", "She", "They", "After", "The", "Two")
  expect sentences("[A #1] was {ending}{opener} x").map(it => it.ends_with(" x")) == [false, true]
}

test "a word is no opener without just one capital, or if it begins a name" {
  next = each("in 1851", "IN 1851", "Inverness", "Hebden", "The Hague", "Seven Dials", "A Smith")
  expect sentences("[A #1] was born {each("at St. ", "at\n")}{next}").size == 1
  expect sentences("[A #1] was born at sea In 1851").size == 1
}

test "a line break or a title doesn't cut off the start of a sentence" {
  text = each(
    "The brother of\nA was born in 1820.",
    "It is not true that\nA was born in 1820.",
    "A was born in 1820\n(at a guess).",
    "A was born in 1820 in New\nYork or a year later.",
    "The son of Col. A was born in 1820.",
    "Perhaps Sgt. A was born in 1820.",
    "A was born in 1820 in Co. Cork, perhaps.",
  )
  expect said(text) == ""
}

test "a year isn't taken from the sentence after an abbreviation" {
  text =
    "[Tom #1] was born in {each("Albany, N.Y.", "the U.S.", "Mill St.")} In 1851 he moved to Leeds."
  expect born(text, 1) == "1851 or earlier" and died(text, 1) == "1851 or later"
  expect died("A died in World War I. In 1920 his widow sold the farm.", 1) == "unknown"
}

test "a year isn't taken from the line after one with no period" {
  text = "A was born at sea\nIn 1845 A married B"
  expect born(text, 1) == "1845 or earlier"
  expect Findings.of(tagged(text)).family.members[0].spouses.size == 1
}

test "a sentence still goes on past an abbreviation or a line break" {
  place = each("in Albany, N.Y. ", "in St. Albans ", "at sea\n")
  expect born("A was born {place}in 1851.", 1) == "1851"
}
