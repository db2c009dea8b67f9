import ./answers { problems }

test "a grandparent is in doubt if there's no time for two generations" {
  story =
    "[Tom #1] was born in 1820. [Joe #2] was born in _. [Tom #1] was the grandfather of [Joe #2]."
  expect problems(story.replace("_", "1845"))
    == ["? Tom #1 or a descendant would have been a parent before the age of 13 [0, 1, 2]"]
  expect problems(story.replace("_", "1846")) == []
}
