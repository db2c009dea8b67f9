import ./answers { said }

fn date(phrase: Str) -> Text {
  lower = phrase.lower_ascii()
  passages = words.split(phrase, lower, [])
  var cursor = Cursor { tokens: passages[0].tokens }
  found = read_date(edit cursor, true) else return "unread"
  found.years.describe()
}

fn age(phrase: Str) -> (Int, Int?)? {
  passages = words.split(phrase, phrase, [])
  var cursor = Cursor { tokens: passages[0].tokens }
  read_age(edit cursor).map(found => (found.least, found.most))
}

test "a day, a month or a census gives its year" {
  phrase = each(
    "1851",
    "in 1851",
    "on 12/3/1851",
    "on 3 March 1851",
    "on the 3rd of Mar. 1851",
    "on March 3, 1851",
    "in the spring of 1851",
    "in the 1851 census",
    "at the census of 1851",
    "in 1851 at Leeds",
  )
  expect date(phrase) == "1851"
}

test "an uncertain date gives every year that it could mean" {
  expect date("about 1820") == "1815–1825" and date("in or about 1820") == "1815–1825"
  expect date("between 1825 and 1820") == "1820–1825"
  expect date("in 1820 or 1822") == "1820–1822"
  expect date("in 1799/00") == "1799–1800" and date("1820-5") == "1820–1825"
  expect date("in the late 1820s") == "1820–1829" and date("in the 1800s") == "1800–1899"
  expect date("in the winter of 1820") == "1819–1821"
  expect date("in 1820 or later") == "1820 or later"
}

test "before and after leave out a whole year, but not a part of one" {
  expect date("before 1820") == "1819 or earlier" and date("after 1820") == "1821 or later"
  expect date("before March 1820") == "1820 or earlier"
  expect date("after the 1851 census") == "1851 or later"
  expect date("by 1820") == "1820 or earlier" and date("in or after 1820") == "1820 or later"
}

test "what only begins like a date isn't read" {
  phrase = each(
    "about 1500 miles",
    "at 1820 Main Street",
    "in the 1820 house",
    "in 1820 or so",
    "in 182",
    "in 1820 and 1822",
    "in 1820, or 1830",
    "in 1820, 1822",
    "in 1820 to 1825",
    "in 1820 or",
    "in",
  )
  expect date(phrase) == "unread"
}

test "ages" {
  expect age("30") == (30, 30) and age("twenty-five years old") == (25, 25)
  expect age("about 3") == (0, 8) and age("30 or 31 years of age") == (30, 31)
  expect age("3 months") == (0, 0) and age("eighteen months old") == (1, 1)
  expect age(each("6 feet", "one of them", "3 years older", "30 years in the army", "1851")) is none
}

test "a list of ages isn't read as its first, in words or in digits" {
  ages = each(
    "twenty and thirty",
    "20 and thirty",
    "twenty and 30",
    "twenty to thirty",
    "twenty, thirty and forty",
    "20 and about 30",
    "20 and nearly 30",
    "aged 20 and aged 30",
    "twenty years old and thirty years old",
  )
  expect said("In 1851 A and B were {ages}.") == ""
  expect said("A and B were {ages} {each("after", "about")} 1851.") == ""
}

test "an age is still read before a number that isn't another" {
  expect said("A married B, in Leeds, aged twenty and thirty.") == "A married B"
  expect said("A died aged seventy and two sons mourned.") == "A was 70 at the death of A"
  (gap, apart) =
    each(("two years", "1–3 years after"), ("over a year", "in the same year as, or after,"))
  expect said("A died aged 70, {gap} after B.")
    == "A was 70 at the death of A; the death of A was {apart} the death of B"
}

test "a number isn't read without the words that change its meaning" {
  text = each(
    "In 1851 A was two years her senior.",
    "In 1851 A was two years B's junior.",
    "A was one in a million in 1851.",
    "In 1851 A was three days before the mast.",
    "A died aged 70 and over.",
    "A died aged 30 (32 on her stone).",
    "A was born in 1820 to about 1825.",
    "A and B were born in the 1820s and 30s.",
    "A and B were born in 1820 and two years later.",
    "A and B died in 1850, B in 1860.",
    "A was born in a cottage of about 1600.",
    "A died a hero of Waterloo in 1815.",
    "A was born in 1820, Gran thinks.",
    "A was born in 1820, going by family legend.",
  )
  expect said(text) == ""
  expect said("A was born in 1820—1825.") == "A was born in 1820–1825"
  expect said("A was born on 1820-05-03.") == "A was born in 1820"
}
