// Where a gap may stand, what its measure allows, and births that are compared.
import ./answers { blamed, born, last_remarks, life, ties }
import ./findings { Findings }
import ./samples { tagged }

test "an elder or younger brother or sister orders two births, however it's put" {
  frame = each(
    "A was B's _.",
    "A was the _ of B.",
    "A, _ of B, left.",
    "B's _ was A.",
    "B had an _, A.",
    "B left. Her _ A stayed.",
    "B wrote to her _, A.",
  )
  term = each("brother", "sister", "half-brother", "twin sister")
  (word, years) =
    each(("elder", "1820 or earlier"), ("older", "1820 or earlier"), ("younger", "1820 or later"))
  expect born("B was born in 1820.\n\n{frame.replace("_", "{word} {term}")}", 1) == years
}

test "an order of births can be contradicted, but not by the same year" {
  story = "A was born in 1820. B was A's younger brother."
  expect blamed("{story} B was born in 1819.") == ["! [0, 1, 2]"]
  expect blamed("{story} B was born in 1820.") == []
  expect ties(story) == ["the birth of B was in the same year as, or after, the birth of A"]
}

test "no other elder compares two births" {
  text = each(
    "A was the elder daughter of B.",
    "A was B's eldest brother.",
    "A was B's younger cousin.",
    "A was B's elder brother-in-law.",
    "A and B were elder brothers.",
    "A met B and her elder brother C.",
  )
  expect ties(text) == []
}

test "a word of doubt leaves the order unread, and the brother is still read" {
  text = "A was B's elder brother, I think."
  expect ties(text) == [] and last_remarks(text) == [:uncertain_gaps("think")]
  expect Findings.of(tagged(text)).clues.any(clue => clue.fact is :related(..))
}

test "births are compared by their gaps" {
  story = "A was born in 1820. B was three years older than A. C was A's younger brother. "
    + "C was at most five years younger than B. D was about two years younger than A. "
    + "E was the elder daughter of A."
  expect blamed(story) == []
  expect [2, 3, 4, 5].map(number => born(story, number))
    == ["1816–1818", "1820–1824", "1820–1827", "1821 or later"]
}

// Each measure, and the years that it allows after 1820.
const measures: List<(Text, Text)> = [
  ("three years", "1822–1824"),
  ("3 years", "1822–1824"),
  ("just twenty-one years", "1840–1842"),
  ("a hundred and two years", "1921–1923"),
  ("a year", "1820–1822"),
  ("one year", "1820–1822"),
  ("three weeks", "1820–1821"),
  ("a few days", "1820–1821"),
  ("a day or two", "1820–1821"),
  ("a fortnight", "1820–1821"),
  ("11 months", "1820–1821"),
  ("at most six months", "1820–1821"),
  ("at least ten years", "1829 or later"),
  ("at least a year", "1820 or later"),
  ("at most ten years", "1820–1831"),
  ("at the very most ten years", "1820–1831"),
  ("at best ten years", "1820 or later"),
  ("about ten years", "1825–1835"),
  ("roughly ten years", "1825–1835"),
  ("some ten years", "1825–1835"),
  ("approximately a year", "1820–1826"),
  ("twelve months", "1820 or later"),
  ("400 days", "1820 or later"),
  ("about ten months", "1820 or later"),
  ("at least six months", "1820 or later"),
  ("some months", "1820 or later"),
  ("some years", "1820 or later"),
  ("a few years", "1820 or later"),
  ("a decade", "1820 or later"),
  ("much", "1820 or later"),
  ("more than ten years", "1820 or later"),
  ("no more than ten years", "1820 or later"),
  ("nearly ten years", "1820 or later"),
  ("up to ten years", "1820 or later"),
  ("ten or twelve years", "1820 or later"),
  ("10-12 years", "1820 or later"),
  ("between ten and twelve years", "1820 or later"),
  ("ten years or so", "1820 or later"),
  ("ten and a half years", "1820 or later"),
  ("2.5 years", "1820 or later"),
  ("ten years and three months", "1820 or later"),
]

test "a measure gives its years" {
  (measure, years) = measures[each(0..measures.size)]
  sentence = each(
    "B was _ younger than A.",
    "A was _ older than B.",
    "B was born _ later.",
    "B was born at the mill _ afterwards.",
    "_ later, B was born.",
  )
  expect born("A was born in 1820. {sentence.replace("_", measure)}", 2) == years
}

test "words of uncertainty loosen a gap from wherever they stand" {
  (words, years) =
    each(("at least", "1829 or later"), ("at most", "1820–1831"), ("roughly", "1825–1835"))
  sentence = each(
    "B was ten years younger than A _.",
    "B was ten years younger than A, _.",
    "B was ten years (_) younger than A.",
    "B was, _, ten years younger than A.",
    "B was born ten years later _.",
    "B was born ten years later, _, at Leeds.",
    "_, B was born ten years later.",
    "Ten years later (_) B was born.",
  )
  expect born("A was born in 1820. {sentence.replace("_", words)}", 2) == years
  expect born("A was born in 1820. B was a year younger than A, roughly.", 2) == "1820–1826"
}

test "several people may be compared, and so may a pronoun" {
  expect ties("A and B were two years older than C.").size == 2
  expect born("A (b. 1820) married B, who was ten years younger than him.", 2) == "1829–1831"
  expect born("A (b. 1820) was older than B when they married.", 2) == "1820 or later"
}

test "what only sounds like a comparison of births isn't one" {
  text = each(
    "A was no older than B.",
    "A was older than B when he died.",
    "A was older than B was at her wedding.",
    "A was older than B's father.",
    "A was older than her husband.",
    "A was older than B or C.",
    "A looked older than B.",
    "A was three years older than B, at a guess.",
  )
  expect ties(text) == []
}

test "what had happened by a later time may be long before it" {
  expect life("A died in 1850. Two years later B had died.", 2).ends_with("1853 or earlier")
  expect life("A died in 1850. Two years earlier B had died.", 2).ends_with("1847–1849")
}

test "a gap that may be about something else is unread" {
  sentence = each(
    "B died within a year of A.",
    "B and C died two years apart.",
    "B died by the following year.",
    "B died by early the following year.",
    "B died by March the following year.",
    "B died in the winter of that year.",
    "B died two years later or so.",
    "B died two years later at Leeds or the year after.",
    "B died the following year at the latest.",
    "B died two years later than expected.",
    "B died two years after the fire.",
    "B died the same year the mill burned.",
    "B died of wounds from Waterloo two years earlier.",
    "B died of wounds received two years earlier.",
    "B died at Leeds, Mary two years later.",
    "B died, two years later, C left.",
    "B lived at Leeds for two years afterwards.",
    "B lived at Leeds, two years later at York.",
    "B and C were born in the same year.",
    "B and C were born two years later and in 1860.",
    "B and C were born the next year and the year after.",
    "B and C both married two years later.",
    "B opened a shop two years later.",
  )
  story = "A died in 1850. {sentence}"
  expect ties(story) == [] and last_remarks(story).any(remark => remark is :unused(_))
}

test "later isn't always a gap" {
  sentence = each(
    "B married later in life.",
    "B died in later years.",
    "B was born at Otley, later part of Leeds.",
    "B married C, later Lady Webb.",
    "B later married C.",
  )
  expect ties("A died in 1850. {sentence}") == []
}

test "words of uncertainty about a gap leave the years of its sentence alone" {
  expect life("A was born in 1820 and died ten years later at the latest.", 1)
    == "1820, 1820 or later"
  expect life("A was born in 1820 and died at least ten years later.", 1) == "1820, 1829 or later"
  expect born("A was born in 1820. B was born in 1830 at the latest, two years later.", 2)
    == "1821–1823"
}

test "a named event may open a clause, with years of its own or of the verb's" {
  story = each(
    "After B died in 1850, A was born.",
    "After B died in 1850, aged 70, A was born.",
    "After B's death in 1850, A was born.",
    "According to Gran, after B died in 1850, A was born.",
    "Soon after B died of fever in 1850, A was born.",
    "B died in 1850, and after he died A was born.",
  )
  expect born(story, 1) == "1850 or later"

  both = each(
    "In 1850, after B died, A was born.",
    "In 1850, soon after B died, A was born.",
    "Soon after B died, in 1850, A was born.",
    "After the death of B, in 1850, A was born.",
  )
  expect born(both, 1) == "1850" and life(both, 2).ends_with(", 1850 or earlier")
  expect life("B died in 1850. Two years after B, A died.", 1).ends_with("1851–1853")
}

test "a second verb may open with a named event, if nobody else can be its subject" {
  expect ties("A married B, and a year after B died, married C.")
    == ["the wedding of A and C was 0–2 years after the death of B"]
  expect ties("A married B, and a year after B died Mary married C.") == []
}

test "an opening event that may go with another verb is unread" {
  text = each(
    "A left, after B died, C emigrated.",
    "After B died, Mary married C.",
    "After B died and C emigrated, A was born.",
    "After B, C and D died, A was born.",
    "Two years after B, C and D died, A was born.",
    "Two years after B died in the flood of 1850, A was born.",
    "After B died, A, who was born at Leeds, married C.",
    "Two years later, after B emigrated, A left.",
    "B was a miller. Two years before his death, A emigrated.",
    "After B died.",
    "After B died at the house of C, and D emigrated.",
    "Soon after B was born next door to C, and D emigrated.",
  )
  expect ties(text) == []
}

test "a gap or a year after words about someone else may be the main verb's" {
  sentence = each(
    "A married B, born in 1820, two years later.",
    "A married B, who was born in 1820, two years later.",
    "A married B, born 25 years earlier, in 1845.",
    "A emigrated, after B was born in 1820, two years later.",
  )
  story = "C died in 1843. {sentence} B was born in 1820."
  expect blamed(story).all(it => it.starts_with("?"))
}

test "either end of a date may be a named event" {
  date = each(
    "after B died but before C died",
    "after B's death and before the death of C",
    "before C died, but after B died",
    "after 1849 but before C died",
    "after B died but before 1861",
  )
  expect born("B died in 1850. C died in 1860. A was born {date}.", 1) == "1850–1860"
  expect born("B died in 1850. A was born after B died, but before 1840 C left.", 1)
    == "1850 or later"
}

test "a while that begins a clause is no gap" {
  expect ties("A left, aged 70, while before B's death, C emigrated.")
    == ["the event was in the same year as, or before, the death of B"]
  expect born("A left, aged 70, while before B's death, C emigrated in 1850.", 3)
    == "1850 or earlier"
}

test "what's read without a tie is still read beside one" {
  expect born("Before the war, after 1820 but before 1830, A was born.", 1) == "1829 or earlier"
  expect born("B had a son, A, in 1847, two years after C's death at Leeds.", 1) == "1847"
  expect born("B was a miller. A emigrated, after he married C in 1845.", 3) == "1845 or earlier"
  expect born("A emigrated in the year of his death, 1850, aged 70.", 1) == "1779–1780"
  expect life("A left, and after B died, in 1840, emigrated.", 2).ends_with(", 1840")
  expect born("A married B, a year later, daughter of C. C was born in 1800.", 2) == "1801 or later"
}
