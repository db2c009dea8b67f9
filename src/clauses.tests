import ./answers { born, died, problems }

test "the death of someone with no tag is one moment, however it's worded" {
  story = "[Tom #1] and [Will #2] were 20 when their father {each("passed away", "was killed")}. "
    + "[Tom #1] was born in 1820."
  expect born(story, 2) == "1819–1821" and problems(story) == []
}

test "the subject of a sentence with no period is still the main one in the next" {
  next = "But after A left and died in 1890, C came."
  expect died("A came to Otley{each("\n", "\n\n")}{next}", 1) == "1890"
  expect died("{each("", "A came to Otley. ", "B came to Otley\n")}{next}", 1) == "unknown"
}
