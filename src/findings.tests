import ./answers { born, problems }
import ./samples { tagged }

test "clues from several sentences narrow a birth year" {
  expect born("A was 30 in 1851.", 1) == "1820–1821"
  expect born("A was 30 in 1851. He died in 1890, aged 68.", 1) == "1821"
  expect born("A, aged 25, married B, aged 21. B was 40 in 1861. B married A in 1842.", 1)
    == "1816–1817"
  expect born("A was 30 in 1851. A was 5 when B was born.", 2) == "1825–1827"
  expect born("A was the father of B. B was baptised in 1820.", 1) == "1819 or earlier"
}

test "a clash of years is shown with just its sentences" {
  expect problems("A was born in 1790. B died in 1800. It rained. A was 29 in 1851.")
    == ["! The dates of A are out by 31 years [0, 3]"]
  expect problems("A died in 1840. B was born in 1850. B was the son of A.")
    == ["! The dates of A and B are out by 9 years [0, 1, 2]"]
  expect problems("A married B in 1845. B married A in 1846.")
    == ["! The dates of A and B are out by 1 year [0, 1]"]
}

test "a father may die the year before a birth, and a mother may not" {
  story = "A died in 1849. B was born to A in 1850."
  expect problems("{story} A was the son of C.") == []
  expect problems("{story} A was the daughter of C.")
    == ["! The dates of A and B are out by 1 year [0, 1, 2]"]
}

test "being one's own ancestor is reported once" {
  expect problems("A was born in 1820 to B. B was born to C. C was born to A.")
    == ["! C would be their own ancestor [0, 1, 2]"]
}

test "a phrase that the tree disagrees with" {
  expect problems("A was born to C. B was born to C. A married her first cousin B.")
    == ["? B is called the first cousin of A, but the tree says sibling [0, 1, 2]"]
  expect problems("A was born to C and D. B was born to E and F. A was B's sister.")
    == ["! A can't be the sister of B: the tree gives them different ancestors [0, 1, 2]"]
}

test "a contradiction takes no side, and leaves other people's years alone" {
  story = "A was born in 1790. A was born in 1820. A died in 1890. B was born in 1800."
  expect born(story, 1) == "1890 or earlier" and born(story, 2) == "1800"
  expect Findings.of(tagged(story)).disputed == Set.of([0])
}

test "a father who is tagged as his own son isn't passed over" {
  expect problems("A was 25 when A was born.") == ["! The dates of A are out by 25 years [0]"]
}

test "someone whose sex is in a contradiction isn't taken for a mother" {
  story = "A was the daughter of C. A died in 1849. B was born to A."
  expect born(story, 2) == "1849 or earlier"
  expect born("{story} A was the son of D.", 2) == "1850 or earlier"
  expect born("{story} E was born to A. F was the mother of E.", 2) == "1850 or earlier"
}

test "being a mother is a cause only where it makes the difference" {
  expect problems("A was born in 1850. B was born to A in 1850. A was the daughter of C.")
    == ["! The dates of A and B are out by 1 year [0, 1]"]
}

test "a loop of ancestors doesn't set aside dates that it isn't shown with" {
  story = "A was born in 1820. B was born in 1900. "
    + "C was born to A. D was born to C. B was born to D. A was born to B."
  expect problems(story) == ["! A would be their own ancestor [2, 3, 4, 5]"]
  expect born(story, 1) == "1820" and born(story, 2) == "1900"
}

test "a contradiction has the sentence that says who a pronoun is" {
  expect problems("A was born in 1790.\n\nA was a weaver. He moved to Otley. He was 29 in 1851.")
    == ["! The dates of A are out by 31 years [0, 1, 3]"]
}

test "a contradiction has the sentence that says whose relative someone is" {
  expect problems("A was a weaver. B was his son. B was born in 1800. A was born in 1820.")
    == ["! The dates of B and A are out by 21 years [0, 1, 2, 3]"]
}
