import ./answers { blamed, born, problems }
import ./findings { Findings }
import ./samples { tagged }

test "a grandparent is in doubt if there's no time for two generations" {
  story =
    "[Tom #1] was born in 1820. [Joe #2] was born in _. [Tom #1] was the grandfather of [Joe #2]."
  expect problems(story.replace("_", "1845"))
    == ["? Tom #1 or a descendant would have been a parent before the age of 13 [0, 1, 2]"]
  expect problems(story.replace("_", "1846")) == []
}

test "what's unusual is a doubt, and leaves the possible years alone" {
  young = "A was born in 1820. B was born to A in 1825."
  expect problems(young) == ["? A would have been a parent before the age of 13 [0, 1]"]
  expect born(young, 2) == "1825"
  expect problems("A was born in 1760. A was the father of B. B was born in 1830.") == []
  expect problems("A was born in 1760. A was the mother of B. B was born in 1830.")
    == ["? A would have been a mother after the age of 55 [0, 1, 2]"]
  expect problems("A was born in 1750. A emigrated in 1870.")
    == ["? A would have been alive after the age of 110 [0, 1]"]
  expect problems("A married B in 1830. B was 30 in 1851.")
    == ["? B would have been married before the age of 14 [0, 1]"]
}

test "what's usual gives the likely years" {
  findings = Findings.of(tagged("A was the mother of B. B was born in 1850."))
  expect findings.years(:birth(0)).describe() == "1849 or earlier"
  expect findings.likely_years(:birth(0)).describe() == "1794–1837"
}

test "a tie gives likely years and doubts, as other clues do" {
  story = "A was the mother of B. B was born two years after C. C was born in 1850."
  expect Findings.of(tagged(story)).likely_years(:birth(0)).describe() == "1795–1840"
  expect blamed("A was born. Ten years later A married B.") == ["? [0, 1]"]
}
