import ./answers { born, remarks, said }

test "a guessed year isn't taken as exact" {
  doubt =
    each(" (estimated)", ", at a guess", ", more or less", ", plus or minus two years", ", I think")
  story = "A was born in 1820{doubt}. B was born in 1820 at the mill."
  expect born(story, 1) == "unknown" and born(story, 2) == "1820"
}

test "a word of doubt leaves a sentence's years and ages unread, and the rest is still read" {
  expect said("In 1845, I think, A married her cousin B.") == "B was the cousin of A; A married B"
  text = each(
    "A was born in 1820 (circa).",
    "A was born in 1820 (est.).",
    "A died aged 70 at the oldest.",
    "A was born in 1820 (Estimated).",
    "A (1820–1890) was a miller; both years are approximate.",
    "A was baptised in 1820 (+/- 2).",
    "A was buried aged seventy, at a guess.",
  )
  expect not said(text).contains("18") and not said(text).contains("70")
  expect remarks(text).any(remark => remark is :uncertain(_))
  expect remarks("I think A was a miller.") == []
}
