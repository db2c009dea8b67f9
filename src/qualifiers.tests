import ./answers { born, died, problems, remarks, said }

test "at the latest means that year or earlier" {
  story = each("A was born in 1820 at the latest.", "At the latest, A was born in 1820.")
  expect born(story, 1) == "1820 or earlier"
  older = "{story} In the 1851 census, A was 35."
  expect born(older, 1) == "1815–1816" and problems(older) == []
  expect problems("{story} In the 1851 census, A was 20.")
    == ["! The dates of A are out by 10 years [0, 1]"]
}

test "at the earliest means that year or later" {
  story = "A died in 1851 at the earliest. In the 1861 census, A was 70."
  expect problems(story) == []
    and born(story, 1) == "1790–1791"
    and died(story, 1) == "1861 or later"
}

test "at least and at most leave an age open" {
  story = "A died in 1890, aged 70 at least. B was 30 at most in 1851. "
    + "C was at least 21 when he married D in 1845."
  expect born(story, 1) == "1820 or earlier"
  expect born(story, 2) == "1820–1851"
  expect born(story, 3) == "1824 or earlier"
}

test "approximately means about" {
  story = "A was born approximately in 1820. A died in 1890, aged 73. B was born in 1820 (approx)."
  expect problems(story) == [] and born(story, 1) == "1816–1817" and born(story, 2) == "1815–1825"
}

test "ordinary detail leaves a year as it is" {
  detail = each(
    " at the mill",
    ", at a farm",
    " (Leeds)",
    ", a miller",
    ", weaver",
    " at Guess Farm",
    ", of fever",
    ", about two miles from Leeds",
    ", leaving an estate estimated at £500",
    ", leaving at least six children",
    ", leaving six children at least",
    ", approximately 2 miles from Leeds",
    ", roughly a mile from Leeds",
    " in a roughly built cottage",
    " at the most northerly farm",
    " at the earliest opportunity",
    ", at least 70 years old",
    " at the oldest farm in Otley",
  )
  expect said("A died in 1820{detail}.") == "A died in 1820"
  expect said("A died aged 70, at least 3 miles from home.") == "A was 70 at the death of A"
}

// Every way to put words beside a number, whose place is marked with "_".
const placings = ["W _", "_ W", "_, W,", "_ (W)", "(W) _", "_ [W]", "_ — W —", ", W, _"]

fn placed(sentence: Str, number: Str, words: Str, placing: Str) -> Text {
  text = sentence.replace("_", placing.replace("W", words).replace("_", number))
  text.replace(" ,", ",").replace(",,", ",").replace(",.", ".").replace(",)", ")").trim_prefix(", ")
}

test "a year's words of uncertainty count wherever they stand, in every kind of event" {
  sentence = each(
    "A was born _.",
    "A was born _ at the mill, the son of B.",
    "A was born in Leeds _ to B.",
    "A was born _ and died in 1890.",
    "A was born in 1790 and died _ in Leeds.",
    "Born _, A was a miller.",
    "A (born _) was a miller.",
    "A, born _, was a miller.",
    "A was baptised _.",
    "A was buried _.",
    "A married B _.",
    "_, A and B were married.",
    "A had a son, B, _.",
  )
  (words, meaning) = each(
    ("at the latest", "in 1820 or earlier"),
    ("at the very latest", "in 1820 or earlier"),
    ("at the earliest", "in 1820 or later"),
    ("at the very earliest", "in 1820 or later"),
    ("approximately", "about 1820"),
    ("approx", "about 1820"),
    ("roughly", "about 1820"),
  )
  expected = said(sentence.replace("_", meaning))
  expect expected.contains("182")
  for placing in placings {
    for date in ["in 1820", "on 3 May 1820"] {
      expect said(placed(sentence, date, words, placing)) == expected
    }
  }
}

test "an age's words of uncertainty count wherever they stand" {
  sentence = each(
    "In 1851, A was _.",
    "In the 1851 census, A was _.",
    "The 1851 census lists A, aged _.",
    "A was _ when he married B in 1845.",
    "A, aged _, married B.",
    "A died at the age of _.",
    "A was buried, aged _.",
  )
  (words, meaning) = each(
    ("at least", "30 or more"),
    ("at most", "0–30"),
    ("approximately", "25–35"),
    ("approx", "25–35"),
    ("roughly", "25–35"),
  )
  expected = said(sentence.replace("_", "30")).replace("was 30", "was {meaning}")
  expect expected.contains(meaning)
  for placing in placings {
    for age in ["30", "thirty years"] {
      expect said(placed(sentence, age, words, placing)) == expected
    }
  }
}

test "words of uncertainty go with the number that they're beside" {
  expect said("A died in 1890, aged 70 (approx).")
    == "A died in 1890; A was 65–75 at the death of A"
  expect said("A was born in 1820 and died in 1890 at the earliest.")
    == "A was born in 1820; A died in 1890 or later"
  expect said("A (b. 1820 at the latest, d. 1890) was a miller.")
    == "A was born in 1820 or earlier; A died in 1890"
  expect said("A was 5 at most when B died in 1850 at the latest.")
    == "B died in 1850 or earlier; A was 0–5 at the death of B"
  expect said("A was 30 in 1851{each("", ",")} at most.")
    == "the event was in 1851; A was 0–30 at the event"
  expect said("In 1851, roughly, A was 30.") == "the event was in 1846–1856; A was 30 at the event"
  expect said("A was born in 1820 approx. He died in 1890.")
    == "A was born in 1815–1825; A died in 1890"
}

test "words that might go with several numbers loosen them all" {
  text = each(
    "A died in 1890, aged 70, approximately.",
    "A died in 1890, approximately, aged 70.",
    "A died aged 70 approximately in 1890.",
    "Roughly, A died in 1890, aged 70.",
  )
  expect said(text) == "A died in 1885–1895; A was 65–75 at the death of A"
  lifetime =
    each("A (1820–1890, approx) was a miller.", "A was born in 1820 and died in 1890, roughly.")
  expect said("A, born in 1820, at the latest died in 1890.")
    == "A was born in 1820 or earlier; A died in 1890 or earlier"
  expect said(lifetime) == "A was born in 1815–1825; A died in 1885–1895"
}

test "words of uncertainty add to those of a date" {
  expect said(each("A was born about 1820 at the latest.", "A was born by roughly 1820."))
    == "A was born in 1825 or earlier"
  expect said("A was born in 1820 (roughly at the latest)") == "A was born in 1825 or earlier"
  expect said("A was born between 1820 and 1825, approximately.") == "A was born in 1815–1830"
}

test "words that make no sense of their number leave it unread, and say so" {
  text = each(
    "A was born in 1820 at least.",
    "A was born after 1820 at the latest.",
    "A was born in 1820 (1822 at the latest).",
    "A died in 1890, aged 70 at the earliest.",
    "At the latest, A died aged 70.",
    "In 1851 A was thirty, at most thirty-five.",
  )
  expect said(text) == "" and remarks(text).any(remark => remark is :uncertain(_))
}
