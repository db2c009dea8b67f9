import ./answers { born, died, last_remarks, life, problems, said, ties }
import ./findings { Findings }
import ./samples { tagged }

test "the death of someone with no tag is one moment, however it's worded" {
  story = "[Tom #1] and [Will #2] were 20 when their father {each("passed away", "was killed")}. "
    + "[Tom #1] was born in 1820."
  expect born(story, 2) == "1819–1821" and problems(story) == []
}

test "the subject of a sentence with no period is still the main one in the next" {
  next = "But after A left and died in 1890, C came."
  expect died("A came to Otley{each("\n", "\n\n")}{next}", 1) == "1890"
  expect died("{each("", "A came to Otley. ", "B came to Otley\n")}{next}", 1) == "unknown"
}

test "a when that opens a new part of the sentence is about what follows it" {
  link = each(", and", " and", ";", ", but", ", then", ", and then")
  expect said("A was born in 1820{link} when she was 20 she left.") == "A was born in 1820"
  expect said("A was 20 in 1850{link} when B died, C was 3.")
    == "the event was in 1850; A was 20 at the event; C was 3 at the death of B"
}

test "what follows a clause about someone else isn't said of them" {
  text = each(
    "A was born in 1820, when B was 30, and died in 1890.",
    "A lived at York, where B was born, and died in 1890.",
    "A, who was 20 when B emigrated, died in 1890.",
    "A was born in 1820 and, when B left, died in 1890.",
    "A left, after B emigrated, and died in 1890.",
    "A married his cousin B, daughter of C, who died in 1890.",
    "B, son of A, who died in 1890, was a miller.",
    "B and A, who died in 1890, had a son.",
  )
  expect not said(text).contains("B died")
  expect said("When A was 20, after B died, she left.") == ""
}

test "a list of subjects may follow an opening that ends in a name" {
  deaths = "A died in 1850; B died in 1850"
  expect said("According to C, A and B died in 1850.") == deaths
  order = "was in the same year as, or after, the death of C"
  expect said("After the death of C, A and B died in 1850.")
    == "{deaths}; the death of A {order}; the death of B {order}"
}

test "the last names of an unread phrase aren't the subjects of the next verb" {
  phrase = each(
    "The mother of",
    "A friend of",
    "Tom had a daughter,",
    "In 1840 Tom had a daughter,",
    "H left when Tom had a daughter,",
    "The man who taught",
  )
  names = each("A, B and C", "A, B, C and D", "A, B, and C")
  facts = Findings.of(tagged("{phrase} {names} died in 1850.")).story.clues()
  expect not facts.any(clue => clue.fact is :dated(..))
}

test "an opening birth isn't that of someone in an after" {
  text = "Born in 1820, after B died, A married C."
  expect born(text, 2) == "unknown" and ties(text) == [] and last_remarks(text).has(:unused("1820"))
}

test "a child in an unread event isn't a subject of the next verb" {
  expect life("A left before B had a son, C, and D died in 1850.", 3) == "unknown, unknown"
}
