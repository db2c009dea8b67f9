import ./answers { born, couples, died, is_related, problems, said }

test "a few titles may stand before a tag, and Widow isn't one" {
  dead = "{each("Old", "Young", "Little")} [Tom #1] died in 1890."
  expect died(dead, 1) == "1890" and problems(dead) == []

  wed = "[Tom #1] married little [Ann #2] in 1845."
  expect couples(wed) == ["Tom #1 and Ann #2"] and problems(wed) == []
  expect born(wed, each(1, 2)) == "1845 or earlier"

  widow = "Widow [Ann #1] died in 1890."
  expect died(widow, 1) == "unknown" and problems(widow) == []
}

test "each detail goes to the person that it's about" {
  expect said("A, son of B, aged 25, married C, daughter of D, in 1845.")
    == "A was the son of B; C was the daughter of D; A married C; "
      + "the wedding of A and C was in 1845; A was 25 at the wedding of A and C"
  expect said("A was the son of B and C died in 1850.") == "A was the son of B; C died in 1850"
  expect said("A, a miller, married B, who died in 1870.") == "A married B; B died in 1870"
  expect said("A, who married B, died in 1870.") == "A married B; A died in 1870"
  expect said("A was a miller and died in 1870.") == "A died in 1870"
  expect said("In 1851 A had a son, B, aged 3.")
    == "B was the son of A; the event was in 1851; B was 3 at the event"
}

test "a detail that could be about either person isn't read" {
  text = each(
    "A, son of B, son of C, was a miller.",
    "A was the son of B, died 1850.",
    "C and B's son A died in 1850.",
    "B's son A's wife died in 1850. B had a son, A.",
    "The friend of A, son of B, who died in 1850, came.",
  )
  expect said(text) == "A was the son of B"
}

test "a name between commas isn't the subject" {
  expect said("A, a friend of the vicar, B, died in 1850.") == ""
  expect said("B left. A, his wife, and C stayed.") == ""
}

test "a second clause without its verb adds nobody to the first" {
  ending = each("and C the wife of D", "and C D's wife", "and C of D")
  expect said("A was the wife of B {ending}.") == "A married B"
  expect said("A was the father of B, and C of D.") == "A was the father of B"
  expect said("A was born to B and C to D.") == "B was the parent of A"
  expect said("A sent A's sons B and C to D.") == "B was the son of A; C was the son of A"
  expect said("A was the son of B and C{each(" his wife", " of Leeds", " the weaver")}.")
    .starts_with("A was the son of B; A was the son of C")
}

test "a name that's only part of a longer phrase isn't the relative" {
  text = each(
    "A married [James #2]' daughter.",
    "A married [John #2] Hale's daughter.",
    "A married [John's #2] daughter.",
    "A married B and C's daughter.",
    "A was the son of B or C.",
    "A's father was B, or C.",
    "A was the son of B by adoption.",
    "A was the brother of B by marriage.",
    "A was B's brother, by marriage.",
    "A was the first cousin of B, once removed.",
    "The mother of A, B and C died in 1850.",
    "A and B were the fathers of C and D.",
    "A and B both had sons, C and D.",
  )
  expect said(text) == ""
}

test "a list of relatives ends before the next clause or phrase" {
  text = each(
    "B was the father of A, and C later married.",
    "B was the father of A and C grew up elsewhere.",
    "B, father of A, and C, a weaver, left.",
  )
  expect said(text) == "B was the father of A"
  expect not said("A met [his #1] sons B, C and [his #1] nephew D.").contains("D was the son")
  expect not said("Tom had a daughter, A, and B died in 1850.").contains("A died")
}

// Each relates A to whoever is named at the "_".
const relating = [
  "A married _",
  "A was married to _",
  "A was born to _",
  "A was the son of _",
  "A was the mother of _",
  "A was the first cousin of _",
  "A's father was _",
  "A's sons were H and _",
  "A had a son, _",
  "A had two sons, H and _",
  "H met A, brother of _",
]

test "a name makes a relative only if it's the whole of its phrase" {
  frame = relating[each(0..relating.size)]
  expect is_related(frame.replace("_", "B"), 2)
  phrase = each(
    "B's neighbour",
    "[James #2]' neighbour",
    "[James #2]’ neighbour",
    "[John's #2] neighbour",
    "[John #2] Hale's neighbour",
    "B or C",
    "B, or C",
    "B (or C)",
    "B of Leeds or C of York",
    "C or B",
    "B by marriage",
    "B, by adoption",
    "B, once removed",
  )
  expect not is_related(frame.replace("_", phrase) + ".", 2)
}

test "whoever begins the next clause or phrase isn't one more relative" {
  frame = relating[each(0..relating.size)]
  ending = each(" and", ", and") + each(
    " C died",
    " C soon left",
    " C then emigrated",
    " C grew up there",
    " C knew it",
    " C's friend left",
  )
  expect not is_related(frame.replace("_", "B") + ending + ".", 3)
}
