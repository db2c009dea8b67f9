import ./answers { born, problems, remarks, said }

test "what's said of someone who isn't tagged isn't given to someone who is" {
  text = each(
    "A married Mary Webb, aged 20, in 1845.",
    "A married Mary Webb, born in 1820.",
    "A married B of Leeds, born in 1820.",
    "A married a local girl in 1845. She was born in 1820.",
    "In 1851 A employed a servant, aged 20.",
    "A had a baby, born in 1820.",
    "A had a son, B, in 1819, baptised in 1820.",
    "A worked on B's farm. She was born in 1820.",
    "[She #3] left, and [he #1] worked on B's farm. She was born in 1820.",
  )
  expect not said(text).contains("20")
}

test "a thing, a place or the subject's own trade takes nobody's age or pronoun" {
  deed = each(
    "joined the army",
    "worked as a servant",
    "was a servant",
    "died in a Leeds inn",
    "sailed for Canada",
  )
  expect said("In 1851 A {deed}, aged 20.").contains("A was 20")
  expect said(
    "A {each("was a servant", "worked as a maid", "became a vicar", "opened a shop")}. She died in 1890."
  ) == "A died in 1890"
  expect said("A married Mary Webb in 1845, aged 20, died in 1890.")
    .ends_with("A was 20 at the event; A died in 1890")
}

test "the age of someone who is employed, lodged with or served isn't the subject's" {
  employer = "In 1851 A, aged 31, employed a cobbler, aged 60."
  expect problems(employer) == [] and born(employer, 1) == "1819–1820"
  expect born("In 1851 A lodged with an old carter, aged 60.", 1) == "unknown"
  link = each("of", "to")
  expect problems("In 1851 A was a servant {link} Tom Webb, aged 60. A was born in 1830.") == []
}

test "an age after the subject's own job, an illness or a place is still theirs" {
  deed =
    each("was a cobbler", "was a weaver of Otley", "died of a fever", "emigrated to New Zealand")
  expect born("In 1851 A {deed}, aged 60.", 1) == "1790–1791"
}

test "an age that's left unread after an object is pointed out, and the rest is still read" {
  text = "A bought a farm, aged 60, in 1851 and died in 1860."
  expect said(text) == "the event was in 1851; A was alive at the event; A died in 1860"
  expect remarks(text) == [:unused("the age 60")]
  expect said("A, a lodger with a carter, aged 60, died in 1860.") == "A died in 1860"
  expect not said("A married in 1851 a cobbler, aged 60.").contains("60")
  expect said("A opened a shop in 1851, aged 60.").contains("A was 60")
}
