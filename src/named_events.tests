// Stories in which a gap names the event that it counts from.
import ./answers { blamed, born, last_remarks, life, ties }
import ./findings { Findings }
import ./samples { tagged, untagged }

test "a gap counts from the birth, death or wedding that it names" {
  story = "A married B in 1845. B died in 1860. A died three years after B. "
    + "C was born before A died. C was born after the death of B. "
    + "D died a year before A married B. E was born in the year that D died. F was named after B."
  expect blamed(story) == []
  expect life(story, 1).ends_with("1862–1864") and born(story, 3) == "1860–1864"
  expect life(story, 4).ends_with("1843–1845") and born(story, 5) == "1843–1845"
  expect life(story, 6) == "unknown, unknown"
}

// Each names an event of 1850, given `known`.
const known = "B (1850–1900) was a miller. C died in 1850. D married E in 1850.\n\n"

const named_events = [
  "B was born",
  "B's birth",
  "the birth of B",
  "C died",
  "C's death",
  "the death of C",
  "[his #3] death",
  "D married E",
  "E was married to D",
  "D's cousin C died",
  "C (born 1790) passed away at Leeds",
]

test "every way of naming an event goes with every gap" {
  event = named_events[each(0..named_events.size)]
  (gap, years) = each(
    ("after", "1850 or later"),
    ("before", "1850 or earlier"),
    ("two years after", "1851–1853"),
    ("shortly before", "1850 or earlier"),
    ("the year before", "1849"),
  )
  sentence = each(
    "A was born _.",
    "A was born at Leeds, _, and left.",
    "_, A was born.",
    "_ A was born.",
    "F left, and _, F had a son, A.",
  )
  expect born(known + sentence.replace("_", "{gap} {event}"), 1) == years
}

test "the year that something happened is that year" {
  date = each(
    "the year C died",
    "in the year C died",
    "the year that D married E",
    "in the year of C's death",
    "the same year that C died",
    "the same year C died",
    "in the same year as B",
  )
  expect born(known + each("A was born {date}.", "{date}, A was born."), 1) == "1850"
}

test "whatever has a date may count from a named event" {
  sentence = each(
    "A died, aged 30, the year C died.",
    "A, aged 30, married F the year C died.",
    "A, aged 30, and F were baptised the year C died.",
    "A was 30 in the year that C died.",
    "A was 30 when F emigrated the year C died.",
    "When F emigrated the year C died, A was 30.",
  )
  expect born(known + sentence, 1) == "1819–1820"
  expect life("{known}A and F were buried the year C died.", 1).ends_with("1850 or earlier")
}

test "a year goes with the named event or with the verb, or else is unread" {
  expect born("A was born two years after B died at Leeds in 1850.", 1) == "1851–1853"
  expect born("A was born in 1852, after B died.", 2) == "1852 or earlier"
  expect born("A was born, after B died in 1850.", 1) == "1850 or later"
  expect born("A was born two years after B, in 1852.", 2) == "1849–1851"
  expect born("A was born the year B died, in 1852, aged 70.", 1) == "1852"
  unsure = each(
    "A was born two years after B in 1852.",
    "A was born two years after B's death in 1852.",
    "A was born two years after B died, in 1852.",
  )
  expect born(unsure, 1) == "unknown" and last_remarks(unsure) == [:unused("1852")]
}

test "what follows a named event isn't given to the wrong person" {
  sentence = each(
    "A emigrated after B died, aged 70.",
    "A emigrated after B's death, aged 70.",
    "A died two years after B, aged 70.",
    "A died a year before B married C, aged 70.",
    "A emigrated after B died when C was 70.",
    "A emigrated after B married C, and died in 1870.",
    "A, who was born after B, her brother, died in 1870.",
  )
  story = Findings.of(tagged(sentence)).story
  expect not story.clues().any(clue => story.describe(clue.fact).contains("70"))
  expect life("A was born two years after B and died in 1870.", 1).ends_with(", 1870")
}

test "a named wedding makes a couple, unless death came first" {
  expect Findings.of(tagged("A died before B married C.")).clues.any(it => it.fact is :married(..))
  prevented = each("A died before he married B.", "A died a week before B married him.")
  expect Findings.of(tagged(prevented)).clues.all(it => it.fact is not :married(..) | :tied(..))
}

test "a pronoun in a named event is the one person that it can be" {
  (text, origin) = each(
    ("A emigrated two years before his death.", "death of A"),
    ("A was buried three days after his death.", "death of A"),
    ("A died a week after she was born.", "birth of A"),
    ("B died. A was born two years after his death.", "death of B"),
    ("B died. A emigrated after he died.", "death of B"),
    ("B died. A married C two years after his death.", "death of B"),
    ("A married B. A died two years after him.", "death of B"),
    ("A emigrated a year after he married B.", "wedding of A and B"),
  )
  expect ties(text) is [tie] and tie.ends_with(origin)

  unclear = each(
    "B died. A emigrated two years before his death.",
    "B died. A, son of C, emigrated two years before his death.",
    "A was born two years after his death.",
    "A married B two years before his death.",
  )
  expect ties(unclear) == [] and last_remarks(unclear).has(:unclear_pronoun("his"))
}

test "a pronoun in a named event knows of the wedding or the parents before it" {
  story = each(
    "D married E. A married B before their son C was born.",
    "D married E. A was married to B before their son C was born.",
    "A was B's son. A was born to B before his son C died.",
  )
  told = Findings.of(tagged(story)).story
  expect told.clues().any(clue => untagged(told.describe(clue.fact)) == "C was the son of A")
}

test "what only sounds like a named event isn't one" {
  date = each(
    "after B's father died",
    "after the death of B's father",
    "after his father died",
    "after B's death sentence",
    "two years after B's death was announced",
    "after B of Leeds emigrated",
    "after B, a miller, emigrated",
    "after B, who was a miller, emigrated",
    "two years after B and C left",
    "after B, C and D left",
    "before or after B died",
    "after B died or C left",
    "after B married again",
    "no later than B",
    "for two years after B died",
    "looking after B",
    "after B died, I think",
  )
  expect ties("A died {date}.") == []
  expect ties("A {each("was baptised", "married", "emigrated")} two years after B.") == []
}
