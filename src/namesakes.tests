// Returns the sentence and the new tag of each suggestion for a story's first problem.
fn suggestions(sentences: [Str]) -> List<(Size, Text)> {
  read = Findings.of(sentences.join(" "))
  var search = Search.new(read, read.problems[0])
  while not search.is_done() { search.step(read) }
  search.found.map(it => (it.sentence, it.new_tag(read.story.cast, 0)))
}

test "an age that fits a namesake" {
  expect suggestions([
    "[John Hale #1] was born in 1790.",
    "[John Hale #2] was born in 1822.",
    "[John Webb #3] was born in 1850.",
    "[Tom Hale #4] was born in 1822.",
    "[John #1] was 29 in 1851.",
  ]) == [(4, "[John #2]"), (4, "[John #5]")]
}

test "a father who is tagged as his son" {
  expect suggestions([
    "[John Hale #1] was the father of [William #2].",
    "[William #2] was the father of [John Hale #1].",
  ]) == [(1, "[John Hale #3]")]
}

test "a cousin is swapped only for one that the tree confirms" {
  found = suggestions([
    "[Tom #1] had two sons, [John Hale #2] and [Will #3].",
    "[Mary #4] was born to [Will #3].",
    "[John Hale #5] was born to [John Hale #2].",
    "[John Hale #6] was a stranger.",
    "[Mary #4] married her first cousin [John Hale #2].",
  ])
  expect found.has((4, "[John Hale #5]")) and not found.has((4, "[John Hale #6]"))
}

test "the same whole name comes first, and another name replaces the label" {
  expect suggestions([
    "[John Hale #1] (1790–1840) knew [Rev. John Webb #2] (1800–1870) and [John Hale #3] (1801–1871).",
    "[John Hale #1] emigrated in 1850.",
  ]).filter(it => it.0 == 1)
    == [(1, "[John Hale #3]"), (1, "[Rev. John Webb #2]"), (1, "[John Hale #4]")]
}

test "a wrong tag that a pronoun stands for" {
  found = suggestions([
    "[John Hale #1] was born in 1790.",
    "[John Hale #2] was born in 1822.",
    "[John Hale #1] was a weaver.",
    "He was 29 in 1851.",
  ])
  expect found.has((2, "[John Hale #2]"))
}

test "a wrong tag in the sentence that a gap counts from" {
  found = suggestions([
    "[John Hale #1] died in 1820.",
    "[John Hale #2] died in 1850.",
    "[John #1] died at Otley.",
    "[Ann #3] died two years later, in 1852.",
  ])
  expect found.has((2, "[John #2]"))
}
