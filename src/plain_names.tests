// Searches from the story's first tag.
fn search(text: Str) -> Found {
  cast = Cast.of(tags.find_all(text))
  find(text, cast, cast.mentions[0])
}

// Returns the story with the person of its first tag tagged through that paragraph.
fn tagged(text: Str) -> Text {
  Found { paragraph, spans, .. } = search(text)
  number = tags.find_all(text)[0].number
  text[..paragraph.start] + with_tags(text, paragraph, spans, number) + text[paragraph.end..]
}

test "the whole name and the first name are tagged, on both sides of the tag" {
  expect tagged("John, [he #3] and John Hale, or [John Hale #3], or John")
    == "[John #3], [he #3] and [John Hale #3], or [John Hale #3], or [John #3]"
}

test "only whole words count, with the same capitals" {
  word = each(
    "Annie",
    "ann",
    "ANN",
    "JoAnn",
    "Ann2",
    "Anné",
    "Ann\u{303}",
    "e\u{301}Ann",
    "Mary-Ann",
    "Ann-Marie",
    "O'Ann",
    "Ann’t",
    "Webb",
  )
  expect tagged("[Ann Webb #2] met {word}.") == "[Ann Webb #2] met {word}."
}

test "marks around a name stay outside its tag" {
  (before, after) = each(
    ("", "'s"),
    ("", "’s"),
    ("'", "'"),
    ("“", "”"),
    ("(", ")"),
    ("[", "]"),
    ("—", "—"),
    ("--", "--"),
  )
  expect tagged("[Zoë #2] or {before}Zoë{after}") == "[Zoë #2] or {before}[Zoë #2]{after}"
}

test "a name keeps the spaces that it has" {
  gap = each("  ", "\t", "\u{a0}")
  expect tagged("[John Hale #1], John{gap}Hale") == "[John Hale #1], [John{gap}Hale #1]"
}

test "the tags that are there are left as they are" {
  text = "[John Hale #1] met [the widow of John Hale #2] and [John #1]."
  expect tagged(text) == text
}

test "a paragraph ends at a blank line, and not at a line break" {
  blank = each("\n\n", "\r\n\r\n", "\n \t\n", "\n\u{a0}\n", "\n\n\n")
  line = each("\n", "\r\n")
  expect tagged("Ann.{blank}Ann,{line}[Ann #1],{line}Ann{blank}Ann")
    == "Ann.{blank}[Ann #1],{line}[Ann #1],{line}[Ann #1]{blank}Ann"
}

test "a name that fits someone else in the paragraph is left" {
  text = "[John Hale #1] had a son, [{each("John Hale", "he")} #2]. John Hale left. John died."
    + "\n\n[John Hale #2] was a miller."
  expect tagged(text) == text
  expect search(text).left.map(it => it.1) == [:namesake(1), :namesake(1)]
}

test "the whole name is tagged if only the first name is shared" {
  other = each("John Webb", "John", "Old John", "Capt. John Webb")
  expect tagged("[John Hale #1] met [{other} #2]. John Hale left. John died.")
    == "[John Hale #1] met [{other} #2]. [John Hale #1] left. John died."
}

test "a namesake in another paragraph is noted, if a name that's tagged might be theirs" {
  others = "\n\n[John Webb #2], [John #3], [John Hale #4], [Ann Hale #5]"
  expect tagged("[John Hale #1] left. John died.{others}").contains("[John #1] died")
  expect search("[John Hale #1] left. John died.{others}").namesakes == [1, 2, 3]
  expect search("[John Hale #1] left. John Hale died.{others}").namesakes == [2, 3]
  expect search("[John Hale #1] left.{others}").namesakes == []
}
