import ./answers { born, died, life, problems }
import ./samples { tagged }

test "clues from several sentences narrow a birth year" {
  expect born("A was 30 in 1851.", 1) == "1820–1821"
  expect born("A was 30 in 1851. He died in 1890, aged 68.", 1) == "1821"
  expect born("A, aged 25, married B, aged 21. B was 40 in 1861. B married A in 1842.", 1)
    == "1816–1817"
  expect born("A was 30 in 1851. A was 5 when B was born.", 2) == "1825–1827"
  expect born("A was the father of B. B was baptised in 1820.", 1) == "1819 or earlier"
}

test "a clash of years is shown with just its sentences" {
  expect problems("A was born in 1790. B died in 1800. It rained. A was 29 in 1851.")
    == ["! The dates of A are out by 31 years [0, 3]"]
  expect problems("A died in 1840. B was born in 1850. B was the son of A.")
    == ["! The dates of A and B are out by 9 years [0, 1, 2]"]
  expect problems("A married B in 1845. B married A in 1846.")
    == ["! The dates of A and B are out by 1 year [0, 1]"]
}

test "a father may die the year before a birth, and a mother may not" {
  story = "A died in 1849. B was born to A in 1850."
  expect problems("{story} A was the son of C.") == []
  expect problems("{story} A was the daughter of C.")
    == ["! The dates of A and B are out by 1 year [0, 1, 2]"]
}

test "being one's own ancestor is reported once" {
  expect problems("A was born in 1820 to B. B was born to C. C was born to A.")
    == ["! C would be their own ancestor [0, 1, 2]"]
}

test "a phrase that the tree disagrees with" {
  expect problems("A was born to C. B was born to C. A married her first cousin B.")
    == ["? B is called the first cousin of A, but the tree says sibling [0, 1, 2]"]
  expect problems("A was born to C and D. B was born to E and F. A was B's sister.")
    == ["! A can't be the sister of B: the tree gives them different ancestors [0, 1, 2]"]
}

test "a contradiction takes no side, and leaves other people's years alone" {
  story = "A was born in 1790. A was born in 1820. A died in 1890. B was born in 1800."
  expect born(story, 1) == "1890 or earlier" and born(story, 2) == "1800"
  expect Findings.of(tagged(story)).disputed == Set.of([0])
}

test "what's unusual is a doubt, and leaves the possible years alone" {
  young = "A was born in 1820. B was born to A in 1825."
  expect problems(young) == ["? A would have been a parent before the age of 13 [0, 1]"]
  expect born(young, 2) == "1825"
  expect problems("A was born in 1760. A was the father of B. B was born in 1830.") == []
  expect problems("A was born in 1760. A was the mother of B. B was born in 1830.")
    == ["? A would have been a mother after the age of 55 [0, 1, 2]"]
  expect problems("A was born in 1750. A emigrated in 1870.")
    == ["? A would have been alive after the age of 110 [0, 1]"]
  expect problems("A married B in 1830. B was 30 in 1851.")
    == ["? B would have been married before the age of 14 [0, 1]"]
}

test "what's usual gives the likely years" {
  findings = Findings.of(tagged("A was the mother of B. B was born in 1850."))
  expect findings.years(:birth(0)).describe() == "1849 or earlier"
  expect findings.likely_years(:birth(0)).describe() == "1794–1837"
}

test "a father who is tagged as his own son isn't passed over" {
  expect problems("A was 25 when A was born.") == ["! The dates of A are out by 25 years [0]"]
}

test "a child who died young doesn't narrow the others who were baptised" {
  story = "A married B in 1819. Their children C, D and E were baptised at Otley "
    + "between 1820 and 1835. C died in 1822."
  expect born(story, 3) == "1822 or earlier"
  expect life(story, each(4, 5)) == "1835 or earlier, 1820 or later"
  longer = "{story} E was born in 1834."
  expect problems(longer) == [] and born(longer, 5) == "1834" and life(longer, 4) == life(story, 4)
}

test "brothers may be apprenticed at one age in different years" {
  story = "A and his brother B were both 14 when they were apprenticed. "
    + "A was born in 1820. B was born in 1825."
  expect problems(story) == []
  expect life(story, 1) == "1820, 1834 or later" and life(story, 2) == "1825, 1839 or later"
}

test "enlisting at one age doesn't mean being born in one year" {
  story = "A and B were 20 when they enlisted. A was born in 1820."
  expect born(story, 2) == "unknown" and died(story, 1) == "1840 or later"
}

test "each one's age is their age in their own year" {
  story = "A, aged 20, and B, aged 25, emigrated in the 1850s."
  expect born(story, 1) == "1829–1839" and born(story, 2) == "1824–1834"
  longer = "{story} A was born in 1830. B was born in 1832."
  expect problems(longer) == []
  expect life(longer, 1) == "1830, 1850 or later" and life(longer, 2) == "1832, 1857 or later"
}

test "the lives of people who are named together needn't overlap" {
  story = each(
    "By 1851, A and B had emigrated. A died in 1830. B was born in 1835.",
    "A and B lived at Mill Farm in the 1850s. A died in 1851. B was born in 1855.",
  )
  expect problems(story) == []
}

test "someone who can't fit a shared date is a contradiction alone" {
  story = "A and B were baptised in the 1820s. B was born in 1835."
  expect problems(story) == ["! The dates of B are out by 6 years [0, 1]"]
  expect born(story, 1) == "1829 or earlier"
  expect Findings.of(tagged(story)).disputed == Set.of([1])
}

test "a couple's wedding is one event" {
  expect problems("A and B married in the 1840s. A died in 1842. B was born in 1845.")
    == ["! The dates of A and B are out by 3 years [0, 1, 2]"]
}

test "one person's death is one event" {
  story = "A and B were 20 when C died. A was born in 1820."
  expect born(story, 2) == "1819–1821" and life(story, 3).ends_with(", 1840–1841")
}

test "one moment in someone's life is the same for all who are measured by it" {
  story = each(
    "A and B were 20 when C emigrated.",
    "When C opened the mill, A and B were 20.",
    "A and B were 20 when C married.",
    "A and B were 20 when C was born.",
    "A and B were 20 when C was 50.",
    "A and B were 20 when their father died.",
    "When Queen Victoria died, A and B were 20.",
    "A and B were 20 when they married.",
    "A and B were 20 when they had a son, C.",
    "A was 20 when B was 20.",
    "A, aged 20, emigrated with B, aged 20.",
    "C emigrated with his sons A, aged 20, and B, aged 20.",
  )
  expect born("{story} A was born in 1820.", 2) == "1819–1821"
}

test "an onlooker's age counts, and doesn't shrink the date of the others" {
  story = "A and B were baptised in the 1820s, when C was 30. A died in 1822. B was born in 1828."
  expect problems(story) == [] and born(story, 3) == "1789–1799"
  ages = "A and B were 14 in the 1830s, when C was 50. A was born in 1820. B was born in 1825."
  expect problems(ages) == [] and born(ages, 3) == "1779–1789"
  undated = "A, aged 20, and B, aged 18, emigrated when C was 40. C was born in 1810."
  expect born(undated, 1) == "1829–1831" and born(undated, 2) == "1831–1833"
}

test "a census still counts for the rest of a household when one age is wrong" {
  story = "The 1851 census lists A, aged 30, and B, aged 25. B was born in 1800."
  expect problems(story) == ["! The dates of B are out by 25 years [0, 1]"]
  expect born(story, 1) == "1820–1821"
}

test "what one person does to several, or for years, isn't one moment for them" {
  sentence = each(
    "A and B were both 14 when C apprenticed them.",
    "A and B were both 14 when C lived at Otley.",
    "When C was working at the mill, A and B were 14.",
    "A and B were both 14 when C kept the inn.",
    "C apprenticed his sons A, aged 14, and B, aged 14, in the 1830s.",
    "C apprenticed A (aged 14) and B (aged 14).",
  )
  story = "{sentence} A was born in 1820. B was born in 1825."
  expect problems(story) == []
  expect life(story, 1) == "1820, 1834 or later" and life(story, 2) == "1825, 1839 or later"
}

test "someone whose sex is in a contradiction isn't taken for a mother" {
  story = "A was the daughter of C. A died in 1849. B was born to A."
  expect born(story, 2) == "1849 or earlier"
  expect born("{story} A was the son of D.", 2) == "1850 or earlier"
  expect born("{story} E was born to A. F was the mother of E.", 2) == "1850 or earlier"
}

test "being a mother is a cause only where it makes the difference" {
  expect problems("A was born in 1850. B was born to A in 1850. A was the daughter of C.")
    == ["! The dates of A and B are out by 1 year [0, 1]"]
}

test "a loop of ancestors doesn't set aside dates that it isn't shown with" {
  story = "A was born in 1820. B was born in 1900. "
    + "C was born to A. D was born to C. B was born to D. A was born to B."
  expect problems(story) == ["! A would be their own ancestor [2, 3, 4, 5]"]
  expect born(story, 1) == "1820" and born(story, 2) == "1900"
}

test "a contradiction has the sentence that says who a pronoun is" {
  expect problems("A was born in 1790.\n\nA was a weaver. He moved to Otley. He was 29 in 1851.")
    == ["! The dates of A are out by 31 years [0, 1, 3]"]
}

test "an age isn't moved to another event of its sentence" {
  sentence = each(
    "A (died 1890, aged 70) married B in 1845.",
    "A (aged 30 in 1851) married B in 1845.",
    "A married B in 1845. In the 1851 census A, aged 30, was married to B.",
    "B was born in 1846. In the 1851 census A, aged 30, had a son, B.",
    "A married B in 1845. A was 30 in 1851, when he had been married to B for six years.",
    "A died in December 1890 and buried in January 1891, aged 70.",
    "In 1900 B painted A, aged 20.",
    "A died in 1890 and was moved to the vault in 1900.",
  )
  expect problems("A was born in 1820. {sentence}") == []
}

test "a second great-grandson raises no doubt, since he may be a great-great-grandson" {
  line = "A was the father of B. B was the father of C. C was the father of D. "
    + "D was the father of E."
  expect problems("{line} E was the second great-grandson of A.") == []
  expect problems("{line} E was the great-grandson of A.") == [
    "? E is called the great-grandson of A, but the tree says great-great-grandson [0, 1, 2, 3, 4]",
  ]
}

test "relatives are dated, and linked to nobody, when it isn't clear whose they are" {
  story = "A married B in 1819.\n\nTheir children C, D and E were baptised between 1820 and 1835."
  expect life(story, each(3, 4, 5)) == "1835 or earlier, 1820 or later"
  expect Findings.of(tagged(story)).family.members.all(member => member.parents.is_empty())
  expect born("His son C was born in 1820.", 3) == "1820"
}

// A's parents and grandparents are all known.
const pedigree = "A was born to B and C. B was born to D and E. C was born to F and G."

test "an uncle who is no blood relative may be an aunt's husband" {
  parents = "H was born to [Bob #9] and [Kit #10]."
  phrase = each("H was the uncle of A.", "A was the nephew of H.")
  expect problems("{pedigree} {parents} {phrase}") == []
}

test "an impossible grandfather is shown with the sentences of both generations" {
  expect problems("{pedigree} H was the grandfather of A.")
    == ["! H can't be the grandfather of A: the tree gives them different ancestors [0, 1, 2, 3]"]
}

test "a contradiction has the sentence that says whose relative someone is" {
  expect problems("A was a weaver. B was his son. B was born in 1800. A was born in 1820.")
    == ["! The dates of B and A are out by 21 years [0, 1, 2, 3]"]
}
