// Stories in which a gap counts from the event just told.
import ./answers { blamed, born, last_remarks, life, ties }
import ./findings { Findings }
import ./samples { tagged }

test "a gap that opens a clause counts from the event just told" {
  story = each(
    "A died in 1850. Two years later B was born.",
    "A died in 1850. Two years later, B was born.",
    "A died in 1850, and two years later B was born.",
    "A died in 1850; then, two years after, B was born.",
    "A was a miller and died in 1850.\nTwo years later B was born.",
    "A (d. 1850) was a miller. Two years later B was born.",
    "A married C in 1850. Two years later they had a son, B.",
    "A was 30 in 1850. Two years later B was born.",
    "A was buried in 1850, in a tomb built by C. Two years later B was born.",
    "A died in 1850 after a long illness. Two years later B was born.",
    "After a long illness, A died in 1850. According to Gran, two years later B was born.",
  )
  expect born(story, 2) == "1851–1853"
}

test "a tie narrows both ways, and a year beside it counts too" {
  expect life("A died. Two years later B was born. B was born in 1852.", 1).ends_with("1849–1851")
  opening = each("Two years later, in 1852,", "In 1852, two years later,", "Two years later (1852)")
  story = "A died. {opening} B was born."
  expect life(story, 1).ends_with("1849–1851") and born(story, 2) == "1852"
}

test "an event with no date can be counted from, and then its age is read" {
  story = each(
    "A emigrated, aged 20. The next year B died.",
    "A, aged 20, emigrated; the next year B died.",
  )
  expect life("A was born in 1820.\n\n{story}", 2).ends_with("1841–1842")
  expect Findings.of(tagged(story)).story.sentences.all(it => it.remarks.is_empty())
  expect ties(story) == ["the death of B was 1 year after the event just told of A"]
}

test "each of several people has a year of their own within a gap" {
  story =
    "A died in 1850. Two years later B, aged 20, and C, aged 20, emigrated. B was born in 1830."
  expect blamed(story) == [] and born(story, 3) == "1830–1833"
}

test "a gap is unread unless just one event was told, with no year or gap unread" {
  before = each(
    "",
    "A was born in 1820 and died in 1890.",
    "A was born in 1820.\n\n",
    "A was born in 1820. The mill burned in 1840.",
    "A was born in 1820. He was a miller.",
    "A was born in 1820. C was perhaps born in 1825.",
    "A was born in 1820, at a guess.",
    "A and C were baptised in the 1820s.",
    "A and C were buried.",
    "A and C both married in 1845.",
    "A (1820–1890) was a miller.",
    "A (born 1820) married C.",
    "A was born in 1820 in a house of the 1700s.",
    "A was born in 1820, two years after the fire.",
    "A was born in 1820, and the mill burned.",
    "A was born in 1820, and there was a fire.",
    "A was born in 1820 and opened a shop.",
    "A died in 1820. The mill burned, and",
    "A died in 1820. The mill shut, and",
    "A died in 1820. After the war,",
    "A died in 1820. C had two sons, D and E, and",
    "A died in 1820. C, born in 1790, was a miller, and",
    "Two years later A was born.",
    "By 1851 A had married C.",
    "In the 1851 census A was married to C.",
  )
  story = "{before} two years later B was born, and died in 1900."
  expect life(story, 2) == "1900 or earlier, 1900" and ties(story) == []
  expect last_remarks(story).has(:unclear_gap("two years later"))
}

test "a vague gap doesn't count past a job, and no event counts from itself" {
  story = each(
    "A died in 1890. B was a weaver and later emigrated.",
    "A had a son, B. Two years later B was born.",
    "A married B in 1845. Two years later they married at Otley.",
    "A died in 1850. The same year B emigrated, C died.",
    "C died. A was born; the same year A was born at the mill.",
    "A was born to B; A, who died in 1840, was born at Leeds the same year.",
  )
  expect ties(story) == []
}

test "a problem is also shown with the sentence that a gap counts from" {
  story = "A died at Otley. Two years later B died. A died in 1850. B died in _."
  expect blamed(story.replace("_", "1860")) == ["! [0, 1, 2, 3]"]
  expect blamed(story.replace("_", "1853")) == []
  expect blamed("A was a weaver. He died. Two years later B died. A died in 1850. B died in 1860.")
    == ["! [0, 1, 2, 3, 4]"]

  found = Findings.of(tagged(story.replace("_", "1860")))
  expect found.reading_for(found.problems[0], 0) == "the next sentence counts from this"
}

test "each event of a story counts from the one before" {
  story = "A married B in 1845. Their son C was born the following year. "
    + "C died three weeks later. Two years later B died, aged 30."
  expect life(story, 3) == "1846, 1846–1847" and life(story, 2) == "1816–1820, 1847–1850"
  expect ties(story).last() == "the death of B was 1–3 years after the death of C"
}

test "a later year narrows the event that it was counted from" {
  story = "A, aged 20, married B in the 1840s, and died ten years later. A died in 1851."
  expect born(story, 1) == "1819–1822"
}

test "the rest of a sentence counts when its gap is unclear or in doubt" {
  before = each(
    "A was born in 1820 and died in 1890.",
    "A was born in 1820.\n\n",
    "A was born in 1820. The mill burned in 1840.",
    "A was born in 1820. C was perhaps born in 1825.",
    "A and C were baptised in the 1820s.",
  )
  story = "{before} B was born two years later, and died in 1900."
  expect life(story, 2) == "1900 or earlier, 1900"
  expect last_remarks(story) == [:unclear_gap("two years later")]

  guess = "A was born in 1820. B was born {each("two years later", "the next year")}, I think."
  expect born(guess, 2) == "unknown" and last_remarks(guess).has(:uncertain_gaps("think"))
}

test "a gap after the verb is the same for two people, but each has their own year" {
  story = "A died at Otley. B died two years later. A died in 1850. B died in _."
  expect blamed(story.replace("_", "1860")) == ["! [0, 1, 2, 3]"]
  expect blamed(story.replace("_", "1853")) == []

  several =
    "A died in 1850. B, aged 20, and C, aged 20, emigrated two years later. B was born in 1830."
  expect blamed(several) == [] and born(several, 3) == "1830–1833"
}

test "a gap in passing counts from the event of its own clause" {
  story = each(
    "In 1850 B married A, born twenty years earlier.",
    "In 1850 A (born twenty years earlier) married B.",
    "B married A, who was born twenty years before B died in 1850.",
    "A (died 1850, born twenty years earlier) was a miller.",
    "A, born twenty years before B, was a miller. B was born in 1850.",
  )
  expect born("C died in 1900. {story}", 1) == "1829–1831"
  expect life("A, born in 1820, died two years later.", 1) == "1820, 1821–1823"
  expect ties("C died in 1900. In 1851 B had a son, A, born two years earlier.") == []
  expect ties("B had a son, A, two years after C.") == []
}

test "the main verb after a who doesn't count from it, if it may count from the sentence before" {
  sentence = each(
    "A, who died in 1880, married B two years earlier, and left.",
    "A, who was born after B, married C two years later.",
  )
  expect last_remarks("D died in 1850. {sentence}").any(remark => remark is :unclear_gap(_))
  expect life("D died. A, who was born in 1820 and died a year later, is buried here.", 1)
    == "1820, 1820–1822"
}

test "a gap in a when or an after doesn't count from the clause that it dates" {
  sentence = each(
    "A emigrated when B died two years later.",
    "A was living at York when, two years later, B died.",
    "A married D, after B emigrated two years later.",
  )
  expect ties("C died in 1850. {sentence}") == []
  expect ties("A moved to York in 1850, where he died two years later.").size == 1
  expect life("C died in 1850. A was a miller when B died two years later.", 2)
    .ends_with("1851–1853")
}

test "a sentence that names an event tells of two, unless it only names a person" {
  next = "Two years later C was born."
  expect born("A died in 1850, two years after B. {next}", 3) == "1851–1853"
  expect born("A died in 1850, before {each("B died", "B's death")}. {next}", 3) == "unknown"
}

test "a thousand births may each count from the last" {
  rest = List.filled_by(999, at => "[P{at + 2} #{at + 2}] was born the following year.").join(" ")
  expect born("[P1 #1] was born in 1000. {rest}", 1000) == "1999"
  expect born("[P1 #1] was born. {rest} [P1000 #1000] was born in 1999.", 1) == "1000"
}
