// Returns the gap that a phrase begins with, in words, and the rest of the phrase.
fn gap_of(phrase: Str) -> (Text, Origin, Text)? {
  lower = phrase.lower_ascii()
  var cursor = Cursor { tokens: words.split(phrase, lower, [])[0].tokens }
  gap = try read(edit cursor)
  rest = cursor.tokens[cursor.at..].map(token => token.word).join(" ")
  (describe(try gap.apart), gap.origin, rest)
}

test "gaps from the event just told" {
  (phrase, apart) = each(
    ("two years later", "1–3 years after"),
    ("a year afterwards", "0–2 years after"),
    ("ten years after", "9–11 years after"),
    ("two years after that", "1–3 years after"),
    ("two years earlier", "1–3 years before"),
    ("at least ten years before", "9 or more years before"),
    ("the following year", "1 year after"),
    ("in the next year", "1 year after"),
    ("the year after", "1 year after"),
    ("early the next year", "1 year after"),
    ("in the spring of the following year", "1 year after"),
    ("on 3 May the following year", "1 year after"),
    ("about the following year", "0–6 years after"),
    ("the previous year", "1 year before"),
    ("in the year before", "1 year before"),
    ("the same year", "in the same year as"),
    ("that year", "in the same year as"),
    ("later that same year", "in the same year as"),
    ("about the same year", "from 5 years before to 5 years after"),
    ("the next day", "0–1 years after"),
    ("the week before", "0–1 years before"),
    ("the following winter", "in the same year as, or after,"),
    ("soon after", "in the same year as, or after,"),
    ("later", "in the same year as, or after,"),
    ("some years earlier", "in the same year as, or before,"),
  )
  expect gap_of(phrase) == (Text(apart), Origin.told, Text(""))
}

test "a gap that goes on to say what it counts from isn't from the event just told" {
  phrase = each(
    "two years after _",
    "two years later than _",
    "the year before _",
    "before _",
    "in the year that _",
    "the year of _",
    "the same year as _",
  )
  expect gap_of(phrase.replace("_", "the fire")) is some((_, :named, "the fire"))
}

test "what only begins like a gap isn't one" {
  phrase = each(
    "soon after 1820",
    "two years before March 1820",
    "the year 1820",
    "the later mill",
    "a much later house",
    "next door",
    "the next time",
    "in the winter of that year",
    "30 two years later",
    "ten years and a year later",
  )
  expect gap_of(phrase) is none
}
