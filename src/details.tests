import ./answers { born, said, ties }

test "a to that belongs to another word names no parent and no spouse" {
  text = each(
    "A was born next door to B.",
    "A was born in a house close to B.",
    "A was born heir to B.",
    "A was born a rival to B.",
    "A was married with a toast to B.",
  )
  expect said(text) == ""
  place = each("", " at the mill", " in Leeds", " prematurely", " at the top of the lane")
  expect said("A was born{place} to B.") == "B was the parent of A"
}

test "a year that belongs to a thing isn't the person's" {
  thing = each("the mill rebuilt", "a cottage put up", "the house burnt down", "a barn torn down")
  expect said("A {each("was born", "died", "lived")} in {thing} in 1700.") == ""
}

test "ordinary detail leaves two people their year, and their they" {
  detail = each(", after a long illness", ", a year later", ", following their uncle")
  expect said("A and B died in 1850{detail}.") == "A died in 1850; B died in 1850"
  expect said("A and B were married by the vicar. They had a son, C.")
    .ends_with("C was the son of B")
  expect said("A married B. D married a local girl and they had a son, C.") == "A married B"
}

test "the details that may follow a year may follow a gap" {
  story = each(
    "B died the following year aged 30.",
    "B died aged 30 the following year.",
    "B was 30 the following year.",
    "B was 30 in the following year.",
    "B married C the following year, aged 30.",
    "B was 30 when C emigrated the following year.",
    "When C emigrated, the following year, B was 30.",
    "B and C, aged 28, married the next year, when [he #2] was 30.",
  )
  expect born("A died in 1850. {story}", 2) == "1820–1821"
  expect born("A died in 1850. C was born the next year to B.", 2) == "1850 or earlier"
  expect ties("A died. B married C, a year later.").size == 1
  expect ties("A died. B and C married a fortnight later.").size == 1
}

test "a year after the verb counts beside its gap" {
  date = each(
    "two years later, in 1847",
    "two years later in 1847",
    "two years later (1847)",
    "in 1847, two years later",
    "in 1847, 2 years later",
    "in 1847 two years later",
  )
  story = "A was born. B was born {date}."
  expect born(story, 1) == "1844–1846" and born(story, 2) == "1847"
}

test "a birth or a death that's told in passing may have a gap" {
  sentence = each(
    "A, born _, was a miller.",
    "A (born _) was a miller.",
    "A (born _, died 1900) was a miller.",
    "Born _, A was a miller.",
    "A, who was born _, was a miller.",
    "C had a son, A, _.",
    "C had a son, A, born _.",
    "C had a son, A, who was born _.",
  )
  date = each("two years later", "two years after B's birth", "two years after B was born")
  story = "B was born in 1850. {sentence.replace("_", date)}"
  expect born(story, 1) == "1851–1853"
}

test "such a gap may have a year beside it" {
  sentence = each(
    "A, born _, was a miller.",
    "A (born _) was a miller.",
    "Born _, A was a miller.",
    "C had a son, A, _.",
    "C had a son, A, born _.",
  )
  date = each("in 1852, two years later", "two years later, in 1852", "two years later (1852)")
  expect born("B was born. {sentence.replace("_", date)}", 2) == "1849–1851"
}
