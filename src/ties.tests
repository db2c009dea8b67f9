// Stories in which one event is dated from another.
import ./answers { blamed, born, last_remarks, life, ties }
import ./findings { Findings }
import ./samples { tagged, untagged }

test "an elder or younger brother or sister orders two births, however it's put" {
  frame = each(
    "A was B's _.",
    "A was the _ of B.",
    "A, _ of B, left.",
    "B's _ was A.",
    "B had an _, A.",
    "B left. Her _ A stayed.",
    "B wrote to her _, A.",
  )
  term = each("brother", "sister", "half-brother", "twin sister")
  (word, years) =
    each(("elder", "1820 or earlier"), ("older", "1820 or earlier"), ("younger", "1820 or later"))
  expect born("B was born in 1820.\n\n{frame.replace("_", "{word} {term}")}", 1) == years
}

test "an order of births can be contradicted, but not by the same year" {
  story = "A was born in 1820. B was A's younger brother."
  expect blamed("{story} B was born in 1819.") == ["! [0, 1, 2]"]
  expect blamed("{story} B was born in 1820.") == []
  expect ties(story) == ["the birth of B was in the same year as, or after, the birth of A"]
}

test "no other elder compares two births" {
  text = each(
    "A was the elder daughter of B.",
    "A was B's eldest brother.",
    "A was B's younger cousin.",
    "A was B's elder brother-in-law.",
    "A and B were elder brothers.",
    "A met B and her elder brother C.",
  )
  expect ties(text) == []
}

test "a word of doubt leaves the order unread, and the brother is still read" {
  text = "A was B's elder brother, I think."
  expect ties(text) == [] and last_remarks(text) == [:uncertain_gaps("think")]
  expect Findings.of(tagged(text)).clues.any(clue => clue.fact is :related(..))
}

test "births are compared by their gaps" {
  story = "A was born in 1820. B was three years older than A. C was A's younger brother. "
    + "C was at most five years younger than B. D was about two years younger than A. "
    + "E was the elder daughter of A."
  expect blamed(story) == []
  expect [2, 3, 4, 5].map(number => born(story, number))
    == ["1816–1818", "1820–1824", "1820–1827", "1821 or later"]
}

// Each measure, and the years that it allows after 1820.
const measures: List<(Text, Text)> = [
  ("three years", "1822–1824"),
  ("3 years", "1822–1824"),
  ("just twenty-one years", "1840–1842"),
  ("a hundred and two years", "1921–1923"),
  ("a year", "1820–1822"),
  ("one year", "1820–1822"),
  ("three weeks", "1820–1821"),
  ("a few days", "1820–1821"),
  ("a day or two", "1820–1821"),
  ("a fortnight", "1820–1821"),
  ("11 months", "1820–1821"),
  ("at most six months", "1820–1821"),
  ("at least ten years", "1829 or later"),
  ("at least a year", "1820 or later"),
  ("at most ten years", "1820–1831"),
  ("at the very most ten years", "1820–1831"),
  ("at best ten years", "1820 or later"),
  ("about ten years", "1825–1835"),
  ("roughly ten years", "1825–1835"),
  ("some ten years", "1825–1835"),
  ("approximately a year", "1820–1826"),
  ("twelve months", "1820 or later"),
  ("400 days", "1820 or later"),
  ("about ten months", "1820 or later"),
  ("at least six months", "1820 or later"),
  ("some months", "1820 or later"),
  ("some years", "1820 or later"),
  ("a few years", "1820 or later"),
  ("a decade", "1820 or later"),
  ("much", "1820 or later"),
  ("more than ten years", "1820 or later"),
  ("no more than ten years", "1820 or later"),
  ("nearly ten years", "1820 or later"),
  ("up to ten years", "1820 or later"),
  ("ten or twelve years", "1820 or later"),
  ("10-12 years", "1820 or later"),
  ("between ten and twelve years", "1820 or later"),
  ("ten years or so", "1820 or later"),
  ("ten and a half years", "1820 or later"),
  ("2.5 years", "1820 or later"),
  ("ten years and three months", "1820 or later"),
]

test "a measure gives its years" {
  (measure, years) = measures[each(0..measures.size)]
  sentence = each(
    "B was _ younger than A.",
    "A was _ older than B.",
    "B was born _ later.",
    "B was born at the mill _ afterwards.",
    "_ later, B was born.",
  )
  expect born("A was born in 1820. {sentence.replace("_", measure)}", 2) == years
}

test "words of uncertainty loosen a gap from wherever they stand" {
  (words, years) =
    each(("at least", "1829 or later"), ("at most", "1820–1831"), ("roughly", "1825–1835"))
  sentence = each(
    "B was ten years younger than A _.",
    "B was ten years younger than A, _.",
    "B was ten years (_) younger than A.",
    "B was, _, ten years younger than A.",
    "B was born ten years later _.",
    "B was born ten years later, _, at Leeds.",
    "_, B was born ten years later.",
    "Ten years later (_) B was born.",
  )
  expect born("A was born in 1820. {sentence.replace("_", words)}", 2) == years
  expect born("A was born in 1820. B was a year younger than A, roughly.", 2) == "1820–1826"
}

test "several people may be compared, and so may a pronoun" {
  expect ties("A and B were two years older than C.").size == 2
  expect born("A (b. 1820) married B, who was ten years younger than him.", 2) == "1829–1831"
  expect born("A (b. 1820) was older than B when they married.", 2) == "1820 or later"
}

test "what only sounds like a comparison of births isn't one" {
  text = each(
    "A was no older than B.",
    "A was older than B when he died.",
    "A was older than B was at her wedding.",
    "A was older than B's father.",
    "A was older than her husband.",
    "A was older than B or C.",
    "A looked older than B.",
    "A was three years older than B, at a guess.",
  )
  expect ties(text) == []
}

test "a gap that opens a clause counts from the event just told" {
  story = each(
    "A died in 1850. Two years later B was born.",
    "A died in 1850. Two years later, B was born.",
    "A died in 1850, and two years later B was born.",
    "A died in 1850; then, two years after, B was born.",
    "A was a miller and died in 1850.\nTwo years later B was born.",
    "A (d. 1850) was a miller. Two years later B was born.",
    "A married C in 1850. Two years later they had a son, B.",
    "A was 30 in 1850. Two years later B was born.",
    "A was buried in 1850, in a tomb built by C. Two years later B was born.",
    "A died in 1850 after a long illness. Two years later B was born.",
    "After a long illness, A died in 1850. According to Gran, two years later B was born.",
  )
  expect born(story, 2) == "1851–1853"
}

test "a tie narrows both ways, and a year beside it counts too" {
  expect life("A died. Two years later B was born. B was born in 1852.", 1).ends_with("1849–1851")
  opening = each("Two years later, in 1852,", "In 1852, two years later,", "Two years later (1852)")
  story = "A died. {opening} B was born."
  expect life(story, 1).ends_with("1849–1851") and born(story, 2) == "1852"
}

test "an event with no date can be counted from, and then its age is read" {
  story = each(
    "A emigrated, aged 20. The next year B died.",
    "A, aged 20, emigrated; the next year B died.",
  )
  expect life("A was born in 1820.\n\n{story}", 2).ends_with("1841–1842")
  expect Findings.of(tagged(story)).story.sentences.all(it => it.remarks.is_empty())
  expect ties(story) == ["the death of B was 1 year after the event just told of A"]
}

test "each of several people has a year of their own within a gap" {
  story =
    "A died in 1850. Two years later B, aged 20, and C, aged 20, emigrated. B was born in 1830."
  expect blamed(story) == [] and born(story, 3) == "1830–1833"
}

test "a gap is unread unless just one event was told, with no year or gap unread" {
  before = each(
    "",
    "A was born in 1820 and died in 1890.",
    "A was born in 1820.\n\n",
    "A was born in 1820. The mill burned in 1840.",
    "A was born in 1820. He was a miller.",
    "A was born in 1820. C was perhaps born in 1825.",
    "A was born in 1820, at a guess.",
    "A and C were baptised in the 1820s.",
    "A and C were buried.",
    "A and C both married in 1845.",
    "A (1820–1890) was a miller.",
    "A (born 1820) married C.",
    "A was born in 1820 in a house of the 1700s.",
    "A was born in 1820, two years after the fire.",
    "A was born in 1820, and the mill burned.",
    "A was born in 1820, and there was a fire.",
    "A was born in 1820 and opened a shop.",
    "A died in 1820. The mill burned, and",
    "A died in 1820. The mill shut, and",
    "A died in 1820. After the war,",
    "A died in 1820. C had two sons, D and E, and",
    "A died in 1820. C, born in 1790, was a miller, and",
    "Two years later A was born.",
    "By 1851 A had married C.",
    "In the 1851 census A was married to C.",
  )
  story = "{before} two years later B was born, and died in 1900."
  expect life(story, 2) == "1900 or earlier, 1900" and ties(story) == []
  expect last_remarks(story).has(:unclear_gap("two years later"))
}

test "a vague gap doesn't count past a job, and no event counts from itself" {
  story = each(
    "A died in 1890. B was a weaver and later emigrated.",
    "A had a son, B. Two years later B was born.",
    "A married B in 1845. Two years later they married at Otley.",
    "A died in 1850. The same year B emigrated, C died.",
    "C died. A was born; the same year A was born at the mill.",
    "A was born to B; A, who died in 1840, was born at Leeds the same year.",
  )
  expect ties(story) == []
}

test "what had happened by a later time may be long before it" {
  expect life("A died in 1850. Two years later B had died.", 2).ends_with("1853 or earlier")
  expect life("A died in 1850. Two years earlier B had died.", 2).ends_with("1847–1849")
}

test "a problem is also shown with the sentence that a gap counts from" {
  story = "A died at Otley. Two years later B died. A died in 1850. B died in _."
  expect blamed(story.replace("_", "1860")) == ["! [0, 1, 2, 3]"]
  expect blamed(story.replace("_", "1853")) == []
  expect blamed("A was a weaver. He died. Two years later B died. A died in 1850. B died in 1860.")
    == ["! [0, 1, 2, 3, 4]"]

  found = Findings.of(tagged(story.replace("_", "1860")))
  expect found.reading_for(found.problems[0], 0) == "the next sentence counts from this"
}

test "each event of a story counts from the one before" {
  story = "A married B in 1845. Their son C was born the following year. "
    + "C died three weeks later. Two years later B died, aged 30."
  expect life(story, 3) == "1846, 1846–1847" and life(story, 2) == "1816–1820, 1847–1850"
  expect ties(story).last() == "the death of B was 1–3 years after the death of C"
}

test "a later year narrows the event that it was counted from" {
  story = "A, aged 20, married B in the 1840s, and died ten years later. A died in 1851."
  expect born(story, 1) == "1819–1822"
}

test "the rest of a sentence counts when its gap is unclear or in doubt" {
  before = each(
    "A was born in 1820 and died in 1890.",
    "A was born in 1820.\n\n",
    "A was born in 1820. The mill burned in 1840.",
    "A was born in 1820. C was perhaps born in 1825.",
    "A and C were baptised in the 1820s.",
  )
  story = "{before} B was born two years later, and died in 1900."
  expect life(story, 2) == "1900 or earlier, 1900"
  expect last_remarks(story) == [:unclear_gap("two years later")]

  guess = "A was born in 1820. B was born {each("two years later", "the next year")}, I think."
  expect born(guess, 2) == "unknown" and last_remarks(guess).has(:uncertain_gaps("think"))
}

test "a gap after the verb is the same for two people, but each has their own year" {
  story = "A died at Otley. B died two years later. A died in 1850. B died in _."
  expect blamed(story.replace("_", "1860")) == ["! [0, 1, 2, 3]"]
  expect blamed(story.replace("_", "1853")) == []

  several =
    "A died in 1850. B, aged 20, and C, aged 20, emigrated two years later. B was born in 1830."
  expect blamed(several) == [] and born(several, 3) == "1830–1833"
}

test "a year after the verb counts beside its gap" {
  date = each(
    "two years later, in 1847",
    "two years later in 1847",
    "two years later (1847)",
    "in 1847, two years later",
    "in 1847, 2 years later",
    "in 1847 two years later",
  )
  story = "A was born. B was born {date}."
  expect born(story, 1) == "1844–1846" and born(story, 2) == "1847"
}

test "the details that may follow a year may follow a gap" {
  story = each(
    "B died the following year aged 30.",
    "B died aged 30 the following year.",
    "B was 30 the following year.",
    "B was 30 in the following year.",
    "B married C the following year, aged 30.",
    "B was 30 when C emigrated the following year.",
    "When C emigrated, the following year, B was 30.",
    "B and C, aged 28, married the next year, when [he #2] was 30.",
  )
  expect born("A died in 1850. {story}", 2) == "1820–1821"
  expect born("A died in 1850. C was born the next year to B.", 2) == "1850 or earlier"
  expect ties("A died. B married C, a year later.").size == 1
  expect ties("A died. B and C married a fortnight later.").size == 1
}

test "a gap that may be about something else is unread" {
  sentence = each(
    "B died within a year of A.",
    "B and C died two years apart.",
    "B died by the following year.",
    "B died by early the following year.",
    "B died by March the following year.",
    "B died in the winter of that year.",
    "B died two years later or so.",
    "B died two years later at Leeds or the year after.",
    "B died the following year at the latest.",
    "B died two years later than expected.",
    "B died two years after the fire.",
    "B died the same year the mill burned.",
    "B died of wounds from Waterloo two years earlier.",
    "B died of wounds received two years earlier.",
    "B died at Leeds, Mary two years later.",
    "B died, two years later, C left.",
    "B lived at Leeds for two years afterwards.",
    "B lived at Leeds, two years later at York.",
    "B and C were born in the same year.",
    "B and C were born two years later and in 1860.",
    "B and C were born the next year and the year after.",
    "B and C both married two years later.",
    "B opened a shop two years later.",
  )
  story = "A died in 1850. {sentence}"
  expect ties(story) == [] and last_remarks(story).any(remark => remark is :unused(_))
}

test "later isn't always a gap" {
  sentence = each(
    "B married later in life.",
    "B died in later years.",
    "B was born at Otley, later part of Leeds.",
    "B married C, later Lady Webb.",
    "B later married C.",
  )
  expect ties("A died in 1850. {sentence}") == []
}

test "words of uncertainty about a gap leave the years of its sentence alone" {
  expect life("A was born in 1820 and died ten years later at the latest.", 1)
    == "1820, 1820 or later"
  expect life("A was born in 1820 and died at least ten years later.", 1) == "1820, 1829 or later"
  expect born("A was born in 1820. B was born in 1830 at the latest, two years later.", 2)
    == "1821–1823"
}

test "a gap counts from the birth, death or wedding that it names" {
  story = "A married B in 1845. B died in 1860. A died three years after B. "
    + "C was born before A died. C was born after the death of B. "
    + "D died a year before A married B. E was born in the year that D died. F was named after B."
  expect blamed(story) == []
  expect life(story, 1).ends_with("1862–1864") and born(story, 3) == "1860–1864"
  expect life(story, 4).ends_with("1843–1845") and born(story, 5) == "1843–1845"
  expect life(story, 6) == "unknown, unknown"
}

// Each names an event of 1850, given `known`.
const known = "B (1850–1900) was a miller. C died in 1850. D married E in 1850.\n\n"

const named_events = [
  "B was born",
  "B's birth",
  "the birth of B",
  "C died",
  "C's death",
  "the death of C",
  "[his #3] death",
  "D married E",
  "E was married to D",
  "D's cousin C died",
  "C (born 1790) passed away at Leeds",
]

test "every way of naming an event goes with every gap" {
  event = named_events[each(0..named_events.size)]
  (gap, years) = each(
    ("after", "1850 or later"),
    ("before", "1850 or earlier"),
    ("two years after", "1851–1853"),
    ("shortly before", "1850 or earlier"),
    ("the year before", "1849"),
  )
  sentence = each(
    "A was born _.",
    "A was born at Leeds, _, and left.",
    "_, A was born.",
    "_ A was born.",
    "F left, and _, F had a son, A.",
  )
  expect born(known + sentence.replace("_", "{gap} {event}"), 1) == years
}

test "the year that something happened is that year" {
  date = each(
    "the year C died",
    "in the year C died",
    "the year that D married E",
    "in the year of C's death",
    "the same year that C died",
    "the same year C died",
    "in the same year as B",
  )
  expect born(known + each("A was born {date}.", "{date}, A was born."), 1) == "1850"
}

test "whatever has a date may count from a named event" {
  sentence = each(
    "A died, aged 30, the year C died.",
    "A, aged 30, married F the year C died.",
    "A, aged 30, and F were baptised the year C died.",
    "A was 30 in the year that C died.",
    "A was 30 when F emigrated the year C died.",
    "When F emigrated the year C died, A was 30.",
  )
  expect born(known + sentence, 1) == "1819–1820"
  expect life("{known}A and F were buried the year C died.", 1).ends_with("1850 or earlier")
}

test "a year goes with the named event or with the verb, or else is unread" {
  expect born("A was born two years after B died at Leeds in 1850.", 1) == "1851–1853"
  expect born("A was born in 1852, after B died.", 2) == "1852 or earlier"
  expect born("A was born, after B died in 1850.", 1) == "1850 or later"
  expect born("A was born two years after B, in 1852.", 2) == "1849–1851"
  expect born("A was born the year B died, in 1852, aged 70.", 1) == "1852"
  unsure = each(
    "A was born two years after B in 1852.",
    "A was born two years after B's death in 1852.",
    "A was born two years after B died, in 1852.",
  )
  expect born(unsure, 1) == "unknown" and last_remarks(unsure) == [:unused("1852")]
}

test "what follows a named event isn't given to the wrong person" {
  sentence = each(
    "A emigrated after B died, aged 70.",
    "A emigrated after B's death, aged 70.",
    "A died two years after B, aged 70.",
    "A died a year before B married C, aged 70.",
    "A emigrated after B died when C was 70.",
    "A emigrated after B married C, and died in 1870.",
    "A, who was born after B, her brother, died in 1870.",
  )
  story = Findings.of(tagged(sentence)).story
  expect not story.clues().any(clue => story.describe(clue.fact).contains("70"))
  expect life("A was born two years after B and died in 1870.", 1).ends_with(", 1870")
}

test "a named wedding makes a couple, unless death came first" {
  expect Findings.of(tagged("A died before B married C.")).clues.any(it => it.fact is :married(..))
  prevented = each("A died before he married B.", "A died a week before B married him.")
  expect Findings.of(tagged(prevented)).clues.all(it => it.fact is not :married(..) | :tied(..))
}

test "a pronoun in a named event is the one person that it can be" {
  (text, origin) = each(
    ("A emigrated two years before his death.", "death of A"),
    ("A was buried three days after his death.", "death of A"),
    ("A died a week after she was born.", "birth of A"),
    ("B died. A was born two years after his death.", "death of B"),
    ("B died. A emigrated after he died.", "death of B"),
    ("B died. A married C two years after his death.", "death of B"),
    ("A married B. A died two years after him.", "death of B"),
    ("A emigrated a year after he married B.", "wedding of A and B"),
  )
  expect ties(text) is [tie] and tie.ends_with(origin)

  unclear = each(
    "B died. A emigrated two years before his death.",
    "B died. A, son of C, emigrated two years before his death.",
    "A was born two years after his death.",
    "A married B two years before his death.",
  )
  expect ties(unclear) == [] and last_remarks(unclear).has(:unclear_pronoun("his"))
}

test "what only sounds like a named event isn't one" {
  date = each(
    "after B's father died",
    "after the death of B's father",
    "after his father died",
    "after B's death sentence",
    "two years after B's death was announced",
    "after B of Leeds emigrated",
    "after B, a miller, emigrated",
    "after B, who was a miller, emigrated",
    "two years after B and C left",
    "after B, C and D left",
    "before or after B died",
    "after B died or C left",
    "after B married again",
    "no later than B",
    "for two years after B died",
    "looking after B",
    "after B died, I think",
  )
  expect ties("A died {date}.") == []
  expect ties("A {each("was baptised", "married", "emigrated")} two years after B.") == []
}

test "a sentence that names an event tells of two, unless it only names a person" {
  next = "Two years later C was born."
  expect born("A died in 1850, two years after B. {next}", 3) == "1851–1853"
  expect born("A died in 1850, before {each("B died", "B's death")}. {next}", 3) == "unknown"
}

test "a named event may open a clause, with years of its own or of the verb's" {
  story = each(
    "After B died in 1850, A was born.",
    "After B died in 1850, aged 70, A was born.",
    "After B's death in 1850, A was born.",
    "According to Gran, after B died in 1850, A was born.",
    "Soon after B died of fever in 1850, A was born.",
    "B died in 1850, and after he died A was born.",
  )
  expect born(story, 1) == "1850 or later"

  both = each(
    "In 1850, after B died, A was born.",
    "In 1850, soon after B died, A was born.",
    "Soon after B died, in 1850, A was born.",
    "After the death of B, in 1850, A was born.",
  )
  expect born(both, 1) == "1850" and life(both, 2).ends_with(", 1850 or earlier")
  expect life("B died in 1850. Two years after B, A died.", 1).ends_with("1851–1853")
}

test "a second verb may open with a named event, if nobody else can be its subject" {
  expect ties("A married B, and a year after B died, married C.")
    == ["the wedding of A and C was 0–2 years after the death of B"]
  expect ties("A married B, and a year after B died Mary married C.") == []
}

test "an opening event that may go with another verb is unread" {
  text = each(
    "A left, after B died, C emigrated.",
    "After B died, Mary married C.",
    "After B died and C emigrated, A was born.",
    "After B, C and D died, A was born.",
    "Two years after B, C and D died, A was born.",
    "Two years after B died in the flood of 1850, A was born.",
    "After B died, A, who was born at Leeds, married C.",
    "Two years later, after B emigrated, A left.",
    "B was a miller. Two years before his death, A emigrated.",
    "After B died.",
    "After B died at the house of C, and D emigrated.",
    "Soon after B was born next door to C, and D emigrated.",
  )
  expect ties(text) == []
}

test "a birth or a death that's told in passing may have a gap" {
  sentence = each(
    "A, born _, was a miller.",
    "A (born _) was a miller.",
    "A (born _, died 1900) was a miller.",
    "Born _, A was a miller.",
    "A, who was born _, was a miller.",
    "C had a son, A, _.",
    "C had a son, A, born _.",
    "C had a son, A, who was born _.",
  )
  date = each("two years later", "two years after B's birth", "two years after B was born")
  story = "B was born in 1850. {sentence.replace("_", date)}"
  expect born(story, 1) == "1851–1853"
}

test "such a gap may have a year beside it" {
  sentence = each(
    "A, born _, was a miller.",
    "A (born _) was a miller.",
    "Born _, A was a miller.",
    "C had a son, A, _.",
    "C had a son, A, born _.",
  )
  date = each("in 1852, two years later", "two years later, in 1852", "two years later (1852)")
  expect born("B was born. {sentence.replace("_", date)}", 2) == "1849–1851"
}

test "a gap in passing counts from the event of its own clause" {
  story = each(
    "In 1850 B married A, born twenty years earlier.",
    "In 1850 A (born twenty years earlier) married B.",
    "B married A, who was born twenty years before B died in 1850.",
    "A (died 1850, born twenty years earlier) was a miller.",
    "A, born twenty years before B, was a miller. B was born in 1850.",
  )
  expect born("C died in 1900. {story}", 1) == "1829–1831"
  expect life("A, born in 1820, died two years later.", 1) == "1820, 1821–1823"
  expect ties("C died in 1900. In 1851 B had a son, A, born two years earlier.") == []
  expect ties("B had a son, A, two years after C.") == []
}

test "a gap or a year after words about someone else may be the main verb's" {
  sentence = each(
    "A married B, born in 1820, two years later.",
    "A married B, who was born in 1820, two years later.",
    "A married B, born 25 years earlier, in 1845.",
    "A emigrated, after B was born in 1820, two years later.",
  )
  story = "C died in 1843. {sentence} B was born in 1820."
  expect blamed(story).all(it => it.starts_with("?"))
}

test "either end of a date may be a named event" {
  date = each(
    "after B died but before C died",
    "after B's death and before the death of C",
    "before C died, but after B died",
    "after 1849 but before C died",
    "after B died but before 1861",
  )
  expect born("B died in 1850. C died in 1860. A was born {date}.", 1) == "1850–1860"
  expect born("B died in 1850. A was born after B died, but before 1840 C left.", 1)
    == "1850 or later"
}

test "a pronoun in a named event knows of the wedding or the parents before it" {
  story = each(
    "D married E. A married B before their son C was born.",
    "D married E. A was married to B before their son C was born.",
    "A was B's son. A was born to B before his son C died.",
  )
  told = Findings.of(tagged(story)).story
  expect told.clues().any(clue => untagged(told.describe(clue.fact)) == "C was the son of A")
}

test "a while that begins a clause is no gap" {
  expect ties("A left, aged 70, while before B's death, C emigrated.")
    == ["the event was in the same year as, or before, the death of B"]
  expect born("A left, aged 70, while before B's death, C emigrated in 1850.", 3)
    == "1850 or earlier"
}

test "the main verb after a who doesn't count from it, if it may count from the sentence before" {
  sentence = each(
    "A, who died in 1880, married B two years earlier, and left.",
    "A, who was born after B, married C two years later.",
  )
  expect last_remarks("D died in 1850. {sentence}").any(remark => remark is :unclear_gap(_))
  expect life("D died. A, who was born in 1820 and died a year later, is buried here.", 1)
    == "1820, 1820–1822"
}

test "what's read without a tie is still read beside one" {
  expect born("Before the war, after 1820 but before 1830, A was born.", 1) == "1829 or earlier"
  expect born("B had a son, A, in 1847, two years after C's death at Leeds.", 1) == "1847"
  expect born("B was a miller. A emigrated, after he married C in 1845.", 3) == "1845 or earlier"
  expect born("A emigrated in the year of his death, 1850, aged 70.", 1) == "1779–1780"
  expect life("A left, and after B died, in 1840, emigrated.", 2).ends_with(", 1840")
  expect born("A married B, a year later, daughter of C. C was born in 1800.", 2) == "1801 or later"
}

test "an opening birth isn't that of someone in an after" {
  text = "Born in 1820, after B died, A married C."
  expect born(text, 2) == "unknown" and ties(text) == [] and last_remarks(text).has(:unused("1820"))
}

test "a tie gives likely years and doubts, as other clues do" {
  story = "A was the mother of B. B was born two years after C. C was born in 1850."
  expect Findings.of(tagged(story)).likely_years(:birth(0)).describe() == "1795–1840"
  expect blamed("A was born. Ten years later A married B.") == ["? [0, 1]"]
}

test "a thousand births may each count from the last" {
  rest = List.filled_by(999, at => "[P{at + 2} #{at + 2}] was born the following year.").join(" ")
  expect born("[P1 #1] was born in 1000. {rest}", 1000) == "1999"
  expect born("[P1 #1] was born. {rest} [P1000 #1000] was born in 1999.", 1) == "1000"
}

test "a gap in a when or an after doesn't count from the clause that it dates" {
  sentence = each(
    "A emigrated when B died two years later.",
    "A was living at York when, two years later, B died.",
    "A married D, after B emigrated two years later.",
  )
  expect ties("C died in 1850. {sentence}") == []
  expect ties("A moved to York in 1850, where he died two years later.").size == 1
  expect life("C died in 1850. A was a miller when B died two years later.", 2)
    .ends_with("1851–1853")
}

test "a child in an unread event isn't a subject of the next verb" {
  expect life("A left before B had a son, C, and D died in 1850.", 3) == "unknown, unknown"
}

test "the main verb isn't given to the subject of an opening after" {
  text = "After A was baptised B, born in 1827 at York, wed C in 1850."
  expect Findings.of(tagged(text)).clues.all(clue => clue.fact is not :married(..))
}
