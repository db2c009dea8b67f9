import ./desk { Desk }
import ./keystrokes { backspace, ctrl_home, ctrl_n, ctrl_r, ctrl_z, paste, up }

test "typing, new lines, undo and redo" {
  var desk = Desk.new("")
  expect desk.press("one\rtwo{up}!").contains("one!")
  expect desk.app.text() == "one!\ntwo"
  _ = desk.press(ctrl_z)
  expect desk.app.text() == "one\ntwo"
  _ = desk.press(ctrl_r)
  expect desk.app.text() == "one!\ntwo"
}

test "Backspace after a tag removes all of it" {
  var desk = Desk.new("See [Ann #12]")
  _ = desk.press(backspace)
  expect desk.app.text() == "See "
}

test "typing at the end of any story leaves the rest as it was" (text: Text) {
  var desk = Desk.new(text)
  _ = desk.press("x")
  expect desk.app.text() == text + "x"
}

const old_paragraph =
  "[John Hale #1] was born in 1820. John Hale was 30 in 1851. John died in 1890."

test "Ctrl-N tags someone through a paragraph, as one step to undo and redo" {
  tagged = "[John Hale #1] was born in 1820. [John Hale #1] was 30 in 1851. [John #1] died in 1890."
  var desk = Desk.pointing_at(old_paragraph, "[John")
  screen = desk.press(ctrl_n)
  expect desk.app.text() == tagged and desk.app.text_to_save() == tagged
  expect screen.contains("Tagged 2 names as John Hale #1.") and screen.contains("Died 1890")
  expect not desk.press(ctrl_z).contains("Died 1890") and desk.app.text() == old_paragraph
  expect desk.press(ctrl_r).contains("Died 1890") and desk.app.text() == tagged
}

test "Ctrl-N tags names before the caret, which stays on its tag" {
  var desk = Desk.pointing_at(
    "Mary Lund was born in 1830. Mary married [Tom #3] in 1850. [Mary Lund #4] died in 1860.",
    "[Mary",
  )
  screen = desk.press(ctrl_n)
  expect desk.app.text()
    == "[Mary Lund #4] was born in 1830. [Mary #4] married [Tom #3] in 1850. [Mary Lund #4] died in 1860."
  expect desk.app.editor.after_cursor == "Mary Lund #4] died in 1860."
  expect screen.contains("Born 1830") and screen.lines().any(line => line.contains("═ Tom #3"))
}

test "Ctrl-N tags a possessive, and no part of a word" {
  rest = " son [Tom #3] was born in 1850. She read the Annals to Annie."
  var desk = Desk.pointing_at("[Ann Webb #2] was born in 1825. Ann's{rest}", "[Ann")
  screen = desk.press(ctrl_n)
  expect desk.app.text() == "[Ann Webb #2] was born in 1825. [Ann #2]'s{rest}"
  expect screen.contains("Tagged 1 name as") and screen.contains("Tom #3 b. 1850 son")
}

test "Ctrl-N works from a pronoun's tag, and only in its paragraph" {
  (first, last) = ("[Ann Webb #2] was born in 1825. Ann was a weaver.", "Ann was buried at Otley.")
  var desk = Desk.pointing_at(
    "{first}\n\nIn 1880 [she #2] moved to Otley. Ann Webb died in 1885.\n\n{last}",
    "[she",
  )
  expect desk.press(ctrl_n).contains("Died 1885")
  expect desk.app.text()
    == "{first}\n\nIn 1880 [she #2] moved to Otley. [Ann Webb #2] died in 1885.\n\n{last}"
}

test "a contradiction that Ctrl-N brings out is shown at once" {
  var desk = Desk.pointing_at("[John Hale #1] was born in 1820.\nJohn was 50 in 1851.", "[John")
  screen = desk.press(ctrl_n)
  expect desk.app.findings.tally() == "1 contradiction, 0 doubts"
  expect screen.contains("“[John Hale #1] was born in 1820.”")
  expect screen.contains("“[John #1] was 50 in 1851.”") and screen.contains("a new contradiction")
  expect desk.press(ctrl_z).contains("0 contradictions")
}

test "Ctrl-N with nothing to tag leaves nothing to undo" {
  text = "[John Hale #1] was born in 1820. He was a miller."
  var desk = Desk.new(text), without = Desk.new(text)
  keys = " Yes.{ctrl_home}"
  expect desk.press(keys + ctrl_n)
    .contains("Nothing to tag: this paragraph has no plain “John Hale” or “John”.")
  expect desk.app.text() == "{text} Yes."
  expect desk.press(ctrl_z) == without.press(keys + ctrl_z) and desk.app.text() != "{text} Yes."
  _ = desk.press(ctrl_n + ctrl_home + ctrl_n + ctrl_r)
  expect desk.app.text() == "{text} Yes."
}

test "Ctrl-N away from a tag changes nothing" {
  var desk = Desk.pointing_at(old_paragraph, "born")
  expect desk.press(ctrl_n).contains("Put the caret on a tag")
  expect desk.app.text() == old_paragraph and desk.app.editor.before_cursor.ends_with("was b")
}

test "Ctrl-N says what it left, and why" {
  (text, notice) = each(
    ("[she #1] left, and she died.", "Nothing to tag: she #1 has no name to look for."),
    (
      "[John Hale #1] had a son, [John Hale #2]. John Hale left. John died.",
      "Nothing was tagged. Left 2 (“John Hale”, “John”) that could be John Hale #2, who is in this paragraph too.",
    ),
    (
      "[John Hale #1] met John Webb. John left, and John\nHale died.",
      "Tagged 1 name as John Hale #1. Left 1 (“John”) that may be part of a longer name. "
        + "Left 1 (“John Hale”) split by a line break, which a tag can't hold.",
    ),
    ("[May #1] left in May.", "Nothing was tagged. Left 1 (“May”) that may be the month."),
    (
      "[John #1] left. John died.\n\n[John Webb #2] and [John #3].",
      "Tagged 1 name as John #1. Please check, as the story also has John Webb #2, among others.",
    ),
  )

  var desk = Desk.new(text, (80, 24))
  screen = desk.press("{ctrl_home}{ctrl_n}")
  expect desk.app.notice == notice and screen.words().list().join(" ").ends_with(notice)
}

test "Ctrl-N tags nothing while a name follows a word for a relative" {
  (sentence, relative) = each(
    ("His son John was born in 1850. John Hale died in 1890.", "son"),
    ("John Hale's father, John, died in 1830.", "father"),
    ("John and Mary had a son, John, in 1847.", "son"),
    ("He had a son named John.", "son"),
    ("He had two sons, William and John.", "sons"),
    ("Uncle John died in 1830.", "Uncle"),
  )
  text = "[John Hale #1] was born in 1820. {sentence}"
  var desk = Desk.new(text)
  _ = desk.press(" Yes.{ctrl_home}{ctrl_n}")
  expect desk.app.text() == "{text} Yes."
  expect desk.app.notice
    == "Nothing was tagged. Tag the “John” after “{relative}” first, as it may be someone else."

  // The last step to undo is still the typing.
  _ = desk.press(ctrl_z)
  expect desk.app.text().size < "{text} Yes.".size
}

test "Ctrl-N goes ahead once the relative is tagged, or if they have another name" {
  (typed, tagged) = each(
    (
      "His son [John #2] was born in 1850. John Hale died in 1890.",
      "His son [John #2] was born in 1850. [John Hale #1] died in 1890.",
    ),
    (
      "His son William was a miller. John died in 1890.",
      "His son William was a miller. [John #1] died in 1890.",
    ),
  )
  var desk = Desk.new("[John Hale #1] was born in 1820. {typed}")
  _ = desk.press(ctrl_home + ctrl_n)
  expect desk.app.text() == "[John Hale #1] was born in 1820. {tagged}"
}

test "Ctrl-N leaves and counts a name with senior in brackets" {
  start = "[John Hale #1] was born in 1820. John Hale ({each("senior", "junior")}) died in 1830."
  var desk = Desk.new("{start} John died in 1890.")
  screen = desk.press(ctrl_home + ctrl_n)
  expect desk.app.text() == "{start} [John #1] died in 1890."
  expect screen.contains("Left 1 (“John Hale”)") and screen.contains("Died 1890")
}

test "Ctrl-N doesn't take a husband's first name for his wife's" {
  start = "[Mrs John Hale #1] was born in 1820. John died in 1850."
  var desk = Desk.new("{start} Mrs John Hale died in 1890.")
  expect desk.press(ctrl_home + ctrl_n).contains("Died 1890")
  expect desk.app.text() == "{start} [Mrs John Hale #1] died in 1890."
}

test "for Ctrl-N, a Mrs is still a namesake" {
  text = "[Ann Webb #1] met [Mrs Ann Hale #2]. Ann died in 1890."
  var desk = Desk.new(text)
  expect desk.press(ctrl_home + ctrl_n).contains("could be Mrs Ann Hale #2")
  expect desk.app.text() == text
}

test "the caret stays on its tag when a new one touches it" {
  var desk = Desk.new("Ann[Ann Webb #1]")
  desk.app.move_to(3)
  _ = desk.press(ctrl_n)
  expect desk.app.text() == "[Ann #1][Ann Webb #1]"
  expect desk.app.mention_at_caret()?.tag.label == "Ann Webb"
}

// Sentences for a story about John Hale #1, as typed and as Ctrl-N should leave them.
const old_sentences: List<(Text, Text)> = [
  ("John Hale was a miller.", "[John Hale #1] was a miller."),
  ("Then John left.", "Then [John #1] left."),
  ("It was John’s mill, said Zoë.", "It was [John #1]’s mill, said Zoë."),
  ("[Ann #2] met\nJohn Hale.", "[Ann #2] met\n[John Hale #1]."),
  ("[He #1] met John Webb.", "[He #1] met John Webb."),
  ("He met Johnson and john.", "He met Johnson and john."),
  ("[John #1] knew [John's wife #3].", "[John #1] knew [John's wife #3]."),
]

// Returns some of those sentences, as typed and as tagged.
fn some_sentences(choices: [u8]) -> (Text, Text) {
  var typed = "", tagged = ""
  for choice in choices.first_items(8) {
    (before, after) = old_sentences[Int(choice) % old_sentences.size]
    gap = [" ", "\n", "\r\n"][Int(choice) % 3]
    typed.add(before + gap)
    tagged.add(after + gap)
  }

  (typed, tagged)
}

test "Ctrl-N tags just the names in its paragraph, from anywhere on the tag" (
  earlier: List<u8>,
  later: List<u8>,
  elsewhere: List<u8>,
  into_tag: u8,
) {
  (before, after, other) =
    (some_sentences(earlier), some_sentences(later), some_sentences(elsewhere).0)
  (top, tag, bottom) = ("[John Hale #1]. {other}\n\n", "[he #1]", "\n\n{other}")
  var desk = Desk.new("{top}{before.0}{tag} left. {after.0}{bottom}")
  offset = Int(into_tag) % (tag.size + 1)
  desk.app.move_to(top.size + before.0.size + offset)
  _ = desk.press(ctrl_n)
  expect desk.app.editor.before_cursor == "{top}{before.1}{tag[..offset]}"
  expect desk.app.editor.after_cursor == "{tag[offset..]} left. {after.1}{bottom}"
}

const scraps = [
  "John",
  "John",
  "Hale",
  "John Hale",
  " ",
  " ",
  ". ",
  "\n",
  "\r\n",
  "\n\n",
  "[",
  "]",
  "#",
  " #1]",
  "'s",
  "-",
  "é",
  "\u{301}",
  "\u{600}",
  "\u{200d}",
  "\u{a0}",
  "[John #1]",
  "[John Webb #2]",
  "[Ann #3]",
  "[# #4]",
]

// Returns a story with each tag replaced by its words.
fn without_tags(text: Str) -> Text {
  var plain = Text(text)
  for tag in reverse tags.find_all(text) {
    plain =
      plain[..tag.start] + plain[tag.start + 1..tag.end].cut_last_text(" #").0 + plain[tag.end..]
  }

  plain
}

test "whatever the story, Ctrl-N only adds tags, and one undo takes them all back" (
  choices: List<u8>,
  place: u8,
) {
  pieces = choices.first_items(60).map(choice => scraps[Int(choice) % scraps.size])
  split = Int(place) % (pieces.size + 1)
  (before, after) = (pieces[..split].join(""), pieces[split..].join(""))
  text = "John\n\n{before}[John Hale #1]{after}\n\nJohn"
  var desk = Desk.new(text)
  desk.app.move_to("John\n\n{before}[John".size)
  _ = desk.press(ctrl_n)
  tagged = Text(desk.app.text())
  expect without_tags(tagged) == without_tags(text)
  expect tagged.starts_with("John\n\n") and tagged.ends_with("\n\nJohn")
  expect desk.app.editor.after_cursor.starts_with(" Hale #1]")

  // Every tag that was there still is, and each new one is for John Hale.
  (was, now) = (tags.find_all(text), tags.find_all(tagged))
  for tag in was + now {
    (count_before, count_after) = (
      was.count(it => it.label == tag.label and it.number == tag.number),
      now.count(it => it.label == tag.label and it.number == tag.number),
    )
    expect count_after == count_before or (count_after > count_before and tag.number == 1)
  }

  _ = desk.press(ctrl_z)
  expect desk.app.text() == text
  _ = desk.press(ctrl_r)
  expect desk.app.text() == tagged and desk.app.editor.after_cursor.starts_with(" Hale #1]")
}

test "Ctrl-N is a step of its own between typing" {
  var desk = Desk.new("Ann met ")
  _ = desk.press(paste("[Ann #1]") + " x{backspace}{backspace}{ctrl_n}!")
  expect desk.app.text() == "[Ann #1] met [Ann #1]!"
  _ = desk.press(ctrl_z)
  expect desk.app.text() == "[Ann #1] met [Ann #1]"
  _ = desk.press(ctrl_z)
  expect desk.app.text() == "Ann met [Ann #1]"
}
