import ./answers { born, died, life, problems, remarks, said }
import ./findings { Findings }
import ./samples { tagged }

test "when ties an age to another clause's event" {
  text = each(
    "A was 5 when B died in 1850.",
    "B died in 1850, when A was 5.",
    "When B died in 1850, A was 5.",
  )
  expect said(text) == "B died in 1850; A was 5 at the death of B"
}

test "what had already happened isn't at the time of a when" {
  text = "When A was 20, B had died."
  expect said(text) == "" and remarks(text) == [:unused("the age 20")]
  at_once =
    each("When A was 20, B died.", "B had died when A was 20.", "When B had died, A was 20.")
  expect said(at_once) == "A was 20 at the death of B"
  expect said("A and B were 20 when they had enlisted in 1850.")
    .starts_with("the event for A was in 1850; A was 20")
}

test "an age isn't moved to another event of its sentence" {
  sentence = each(
    "A (died 1890, aged 70) married B in 1845.",
    "A (aged 30 in 1851) married B in 1845.",
    "A married B in 1845. In the 1851 census A, aged 30, was married to B.",
    "B was born in 1846. In the 1851 census A, aged 30, had a son, B.",
    "A married B in 1845. A was 30 in 1851, when he had been married to B for six years.",
    "A died in December 1890 and buried in January 1891, aged 70.",
    "In 1900 B painted A, aged 20.",
    "A died in 1890 and was moved to the vault in 1900.",
  )
  expect problems("A was born in 1820. {sentence}") == []
}

test "people who are named together each have an event" {
  text = each("A and B emigrated in 1850.", "In 1850 A and B emigrated together.")
  expect said(text)
    == "the event for A was in 1850; A was alive at the event for A; "
      + "the event for B was in 1850; B was alive at the event for B"
  ages = each(
    "A and B were both 14.",
    "A and B were both 14 when apprenticed.",
    "A and B were both 14 when their fathers died.",
    "When the smith took them on, A and B were 14.",
  )
  expect said(ages) == "A was 14 at the event for A; B was 14 at the event for B"
}

test "when several die, each one's age is at their own death" {
  text = each("A and B were 20 when they died.", "A, aged 20, and B, aged 20, died.")
  expect said(text) == "A was 20 at the death of A; B was 20 at the death of B"
  expect said("C was 20 when A and B died.") == ""
}

test "a child who died young doesn't narrow the others who were baptised" {
  story = "A married B in 1819. Their children C, D and E were baptised at Otley "
    + "between 1820 and 1835. C died in 1822."
  expect born(story, 3) == "1822 or earlier"
  expect life(story, each(4, 5)) == "1835 or earlier, 1820 or later"
  longer = "{story} E was born in 1834."
  expect problems(longer) == [] and born(longer, 5) == "1834" and life(longer, 4) == life(story, 4)
}

test "brothers may be apprenticed at one age in different years" {
  story = "A and his brother B were both 14 when they were apprenticed. "
    + "A was born in 1820. B was born in 1825."
  expect problems(story) == []
  expect life(story, 1) == "1820, 1834 or later" and life(story, 2) == "1825, 1839 or later"
}

test "enlisting at one age doesn't mean being born in one year" {
  story = "A and B were 20 when they enlisted. A was born in 1820."
  expect born(story, 2) == "unknown" and died(story, 1) == "1840 or later"
}

test "each one's age is their age in their own year" {
  story = "A, aged 20, and B, aged 25, emigrated in the 1850s."
  expect born(story, 1) == "1829–1839" and born(story, 2) == "1824–1834"
  longer = "{story} A was born in 1830. B was born in 1832."
  expect problems(longer) == []
  expect life(longer, 1) == "1830, 1850 or later" and life(longer, 2) == "1832, 1857 or later"
}

test "the lives of people who are named together needn't overlap" {
  story = each(
    "By 1851, A and B had emigrated. A died in 1830. B was born in 1835.",
    "A and B lived at Mill Farm in the 1850s. A died in 1851. B was born in 1855.",
  )
  expect problems(story) == []
}

test "someone who can't fit a shared date is a contradiction alone" {
  story = "A and B were baptised in the 1820s. B was born in 1835."
  expect problems(story) == ["! The dates of B are out by 6 years [0, 1]"]
  expect born(story, 1) == "1829 or earlier"
  expect Findings.of(tagged(story)).disputed == Set.of([1])
}

test "a couple's wedding is one event" {
  expect problems("A and B married in the 1840s. A died in 1842. B was born in 1845.")
    == ["! The dates of A and B are out by 3 years [0, 1, 2]"]
}

test "one person's death is one event" {
  story = "A and B were 20 when C died. A was born in 1820."
  expect born(story, 2) == "1819–1821" and life(story, 3).ends_with(", 1840–1841")
}

test "one moment in someone's life is the same for all who are measured by it" {
  story = each(
    "A and B were 20 when C emigrated.",
    "When C opened the mill, A and B were 20.",
    "A and B were 20 when C married.",
    "A and B were 20 when C was born.",
    "A and B were 20 when C was 50.",
    "A and B were 20 when their father died.",
    "When Queen Victoria died, A and B were 20.",
    "A and B were 20 when they married.",
    "A and B were 20 when they had a son, C.",
    "A was 20 when B was 20.",
    "A, aged 20, emigrated with B, aged 20.",
    "C emigrated with his sons A, aged 20, and B, aged 20.",
  )
  expect born("{story} A was born in 1820.", 2) == "1819–1821"
}

test "an onlooker's age counts, and doesn't shrink the date of the others" {
  story = "A and B were baptised in the 1820s, when C was 30. A died in 1822. B was born in 1828."
  expect problems(story) == [] and born(story, 3) == "1789–1799"
  ages = "A and B were 14 in the 1830s, when C was 50. A was born in 1820. B was born in 1825."
  expect problems(ages) == [] and born(ages, 3) == "1779–1789"
  undated = "A, aged 20, and B, aged 18, emigrated when C was 40. C was born in 1810."
  expect born(undated, 1) == "1829–1831" and born(undated, 2) == "1831–1833"
}

test "a census still counts for the rest of a household when one age is wrong" {
  story = "The 1851 census lists A, aged 30, and B, aged 25. B was born in 1800."
  expect problems(story) == ["! The dates of B are out by 25 years [0, 1]"]
  expect born(story, 1) == "1820–1821"
}

test "what one person does to several, or for years, isn't one moment for them" {
  sentence = each(
    "A and B were both 14 when C apprenticed them.",
    "A and B were both 14 when C lived at Otley.",
    "When C was working at the mill, A and B were 14.",
    "A and B were both 14 when C kept the inn.",
    "C apprenticed his sons A, aged 14, and B, aged 14, in the 1830s.",
    "C apprenticed A (aged 14) and B (aged 14).",
  )
  story = "{sentence} A was born in 1820. B was born in 1825."
  expect problems(story) == []
  expect life(story, 1) == "1820, 1834 or later" and life(story, 2) == "1825, 1839 or later"
}
