import random

// Searches from the story's first tag.
fn search(text: Str) -> Found {
  cast = Cast.of(tags.find_all(text))
  find(text, cast, cast.mentions[0])
}

// Returns the story with the person of its first tag tagged through that paragraph.
fn after_ctrl_n(text: Str) -> Text {
  Found { paragraph, spans, .. } = search(text)
  number = tags.find_all(text)[0].number
  text[..paragraph.start] + with_tags(text, paragraph, spans, number) + text[paragraph.end..]
}

test "the whole name and the first name are tagged, on both sides of the tag" {
  expect after_ctrl_n("John, [he #3] and John Hale, or [John Hale #3], or John")
    == "[John #3], [he #3] and [John Hale #3], or [John Hale #3], or [John #3]"
}

test "only whole words count, with the same capitals" {
  word = each(
    "Annie",
    "ann",
    "ANN",
    "JoAnn",
    "Ann2",
    "Anné",
    "Ann\u{303}",
    "e\u{301}Ann",
    "Mary-Ann",
    "Ann-Marie",
    "O'Ann",
    "Ann’t",
    "Webb",
  )
  expect after_ctrl_n("[Ann Webb #2] met {word}.") == "[Ann Webb #2] met {word}."
}

test "marks around a name stay outside its tag" {
  (before, after) = each(
    ("", "'s"),
    ("", "’s"),
    ("'", "'"),
    ("“", "”"),
    ("(", ")"),
    ("[", "]"),
    ("—", "—"),
    ("--", "--"),
  )
  expect after_ctrl_n("[Zoë #2] or {before}Zoë{after}") == "[Zoë #2] or {before}[Zoë #2]{after}"
}

test "a name keeps the spaces that it has" {
  gap = each("  ", "\t", "\u{a0}")
  expect after_ctrl_n("[John Hale #1], John{gap}Hale") == "[John Hale #1], [John{gap}Hale #1]"
}

test "the tags that are there are left as they are" {
  text = "[John Hale #1] met [the widow of John Hale #2] and [John #1]."
  expect after_ctrl_n(text) == text
}

test "a paragraph ends at a blank line, and not at a line break" {
  blank = each("\n\n", "\r\n\r\n", "\n \t\n", "\n\u{a0}\n", "\n\n\n")
  line = each("\n", "\r\n")
  expect after_ctrl_n("Ann.{blank}Ann,{line}[Ann #1],{line}Ann{blank}Ann")
    == "Ann.{blank}[Ann #1],{line}[Ann #1],{line}[Ann #1]{blank}Ann"
}

test "a name that fits someone else in the paragraph is left" {
  text = "[John Hale #1] had a son, [{each("John Hale", "he")} #2]. John Hale left. John died."
    + "\n\n[John Hale #2] was a miller."
  expect after_ctrl_n(text) == text
  expect search(text).left.map(it => it.1) == [:namesake(1), :namesake(1)]
}

test "the whole name is tagged if only the first name is shared" {
  other = each("John Webb", "John", "Old John", "Capt. John Webb")
  expect after_ctrl_n("[John Hale #1] met [{other} #2]. John Hale left. John died.")
    == "[John Hale #1] met [{other} #2]. [John Hale #1] left. John died."
}

test "a namesake in another paragraph is noted, if a name that's tagged might be theirs" {
  others = "\n\n[John Webb #2], [John #3], [John Hale #4], [Ann Hale #5]"
  expect after_ctrl_n("[John Hale #1] left. John died.{others}").contains("[John #1] died")
  expect search("[John Hale #1] left. John died.{others}").namesakes == [1, 2, 3]
  expect search("[John Hale #1] left. John Hale died.{others}").namesakes == [2, 3]
  expect search("[John Hale #1] left.{others}").namesakes == []
}

fn doubts(text: Str) -> List<Doubt> { search(text).left.map(it => it.1) }

test "part of a longer name is left" {
  plain = each(
    "John Webb",
    "John H. Webb",
    "John de Vere",
    "John Hale-Webb",
    "John Hale Webb",
    "John May",
    "Henry John",
    "Henry John Hale",
    "Wm. John Hale",
    "H. John",
    "Mrs John Hale",
    "Mrs. John Hale",
    "at St John's",
    "St. John",
    "At Henry John's",
    "Tom looked at Henry John",
    "Young John",
    "John Hale junior",
    "John, Jr.",
    "John Hale the younger",
    "[John Hale #2",
    "John\nWebb",
    "to Henry\r\nJohn",
  )
  text = "[John Hale #1] left. {plain} was there."
  expect after_ctrl_n(text) == text and doubts(text) == [:longer_name]
}

test "a capital before a name needn't be part of it" {
  before = each(
    "Then ",
    "When ",
    "Sadly ",
    "In March ",
    "On Monday ",
    "At Otley ",
    "Rev. ",
    "Mr ",
    "Sir ",
    "It was Otley. ",
    "With Tom, ",
    "Tom's ",
    "He was born at Otley\n",
    "He met Tom Webb\n",
    "\nNotes\n",
    "[Tom #2] ",
  )
  name = each("John", "John Hale")
  expect after_ctrl_n("[John Hale #1] left. {before}{name} died.")
    .ends_with("{before}[{name} #1] died.")
}

test "a capital after a name needn't be part of it" {
  after = each(". Tom", ", Tom", " I knew", "'s Tom", "\nHe left", " [Tom #2]", " of Otley")
  name = each("John", "John Hale")
  expect after_ctrl_n("[John Hale #1] or {name}{after}") == "[John Hale #1] or [{name} #1]{after}"
  expect after_ctrl_n("[John Hale #1] or John Hale\nJohn died")
    .ends_with("[John Hale #1]\n[John #1] died")
}

test "a month is left" {
  date = each("in May", "on 3 May", "on the 21st May", "by May 1850")
  text = "[May Hale #1] left {date}. In 1851 May died."
  expect after_ctrl_n(text) == "[May Hale #1] left {date}. In 1851 [May #1] died."
  expect doubts(text) == [:month]
}

test "a name with a line break in it is left, since a tag can't hold one" {
  text = "[John Hale #1] left, and John{each("\n", " \r\n")}Hale died."
  expect after_ctrl_n(text) == text and doubts(text) == [:on_two_lines]
}

const relative_words = [
  "son",
  "Sons",
  "father",
  "grandfather",
  "Uncle",
  "great-uncle",
  "half-brother",
  "stepson",
  "godson",
  "son-in-law",
  "cousin",
  "second cousin once removed",
  "children",
  "widower",
  "twins",
  "namesake",
  "Grandpa",
]

const links = [
  " ", "\n", ", ", ",\r\n", ": ", " (", " — ", " named ", ", called ", " also named ", ", also ",
  ", who was named ", " whom they called ", " named “", ", the late ", ", young ", ", the Rev. ",
]

const other_names = [
  "William",
  "Wm. Hale",
  "Mary-Ann O'Neil",
  "Zoe\u{308}",
  "[Tom #2]",
  "May",
  "Tom (1850–1851)",
  "Jan van Dyck",
]

test "a name after a word for a relative stops all tagging, however they're joined" (seed: u64) {
  var rng = random.new(seed)
  (relative, link) = (relative_words[rng.below(relative_words.size)], links[rng.below(links.size)])
  var list = ""
  for _ in 0..rng.below(4) {
    list.add(other_names[rng.below(other_names.size)])
    list.add([", ", " and ", ", and ", " & ", ",\n"][rng.below(5)])
  }

  name = ["John", "John Hale", "John's mill"][rng.below(3)]
  text = "[John Hale #1] left. Then John died. It was his {relative}{link}{list}{name}."

  // A name that's left anyway, like the "John" of "Sons John", stops nothing.
  expect after_ctrl_n(text).ends_with("{name}.")
  expect after_ctrl_n(text) == text or doubts(text) == [:longer_name]
}

test "a word for a relative stops nothing if the name is no part of its phrase" {
  before = each(
    "He had a son. ",
    "Tom was the son of ",
    "He had a son, and ",
    "His wife and ",
    "His son William died, and ",
    "His son William; ",
    "His son's friend ",
    "He lost his wife\nThen ",
    "His son William (a friend of ",
    "The parson ",
    "[His son #2] and ",
  )
  expect after_ctrl_n("[John Hale #1] left. {before}John died.")
    .ends_with("{before}[John #1] died.")
}

test "a relative stops nothing from another paragraph, or with a name that's left" {
  other = each("\n\nHis son John died.", " His son John Webb died.", " His son\n\nJohn died.")
  expect after_ctrl_n("[John Hale #1] left. John died.{other}")
    == "[John Hale #1] left. [John #1] died.{other}"
}

test "a title that's part of the name stops nothing" {
  expect after_ctrl_n("[Uncle John #1] left. Uncle John died.").ends_with("[Uncle John #1] died.")
}

test "a word that tells namesakes apart does so in brackets too" {
  word = each("junior", "Senior", "jr", "Snr.", "the elder", "the Younger")
  suffix = each(" _", ", _", " (_)", "(_)", ", (_)", " [_]", "\n(_)").replace("_", word)
  text = "[John Hale #1] left. {each("John", "John Hale")}{suffix} died."
  expect after_ctrl_n(text) == text and doubts(text) == [:longer_name]
}

test "no part of a Mrs is looked for alone, though another tag may give her first name" {
  label = each("Mrs", "Mrs.", "MRS", "Old Mrs") + each(" John Hale", " Rev. John Hale")
  text = "[{label} #1] left. John died. Ann died."
  expect after_ctrl_n(text) == text
  expect after_ctrl_n("{text} [Ann #1]") == "[{label} #1] left. John died. [Ann #1] died. [Ann #1]"
}
