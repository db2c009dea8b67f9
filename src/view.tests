// A Session runs the view with no terminal.
import ./keystrokes {
  backspace, click, ctrl_f, ctrl_g, ctrl_home, ctrl_k, ctrl_n, ctrl_p, ctrl_r, ctrl_t, ctrl_y,
  ctrl_z, delete, down, end_key, escape, home_key, left, page_down, page_up, paste, right, up,
  wheel_up,
}
import ./mistakes { Muddle, Notice }
import ./tags

type Desk { app: App, session: ui.Session }

fn Desk.new(text: Str, size: (Int, Int) = (100, 30)) -> Desk {
  Desk { app: App.new("hale.txt", text), session: ui.Session.new(size) }
}

// Types the keys, and returns the screen.
fn Desk.press(edit self, keys: Str) -> Text {
  @session.send_keys(keys)
  edit app = @app
  @session.render((edit provider) => with ui.View = edit provider { show(edit app) }).text()
}

test "typing, new lines, undo and redo" {
  var desk = Desk.new("")
  expect desk.press("one\rtwo{up}!").contains("one!")
  expect desk.app.text() == "one!\ntwo"
  _ = desk.press(ctrl_z)
  expect desk.app.text() == "one\ntwo"
  _ = desk.press(ctrl_r)
  expect desk.app.text() == "one!\ntwo"
}

test "Backspace after a tag removes all of it" {
  var desk = Desk.new("See [Ann #12]")
  _ = desk.press(backspace)
  expect desk.app.text() == "See "
}

test "a click places the caret" {
  var desk = Desk.new("one two")
  screen = desk.press("")
  row = screen.lines().find_where(line => line.contains("one two")) else panic("it isn't shown")
  _ = desk.press(click(6, row + 1) + "+")
  expect desk.app.text() == "one +two"
}

test "a name that nobody has becomes someone new" {
  var desk = Desk.new("")
  _ = desk.press("@John Hale\r married @Zoë\r.")
  expect desk.app.text() == "[John Hale #1] married [Zoë #2]."
}

test "a name that someone has is never taken for them without a choice" {
  var desk = Desk.new("[John Hale #1] was born in 1790. ")
  expect desk.press("@John Hale\r").contains("John Hale #1  b. 1790")
  expect desk.app.mode is :picking(_)
  _ = desk.press("{up}\r @jo{down}{down}\r @John{down}\r @he{down}\r @#2{down}\r")
  expect desk.app.text()
    .ends_with(". [John Hale #2] [John Hale #1] [John #1] [he #1] [John Hale #2]")
}

test "a number isn't given out again after its tag is removed" {
  var desk = Desk.new("[Ann #1]")
  _ = desk.press("{backspace}@Ann\r")
  expect desk.app.text() == "[Ann #2]"
}

test "a tag can be given to someone else" {
  var desk = Desk.new("[John #1] and [John #1]")
  _ = desk.press(each(ctrl_t, "{left}@") + "{up}\r")
  expect desk.app.text() == "[John #1] and [John #2]"
}

test "closing the picker keeps what was typed" {
  var desk = Desk.new("")
  _ = desk.press("ann@example{escape}")
  expect desk.app.text() == "ann@example" and desk.app.mode is :writing
}

test "it says so if the numbers have run out" {
  var desk = Desk.new("[Ann #999999999] ")
  expect desk.press("@Tom\r").contains("can't be a tag")
}

const family = "[Tom #1] had two sons, [John #2] and [Will #3]. [Ann #4] was born to [John #2]. "
  + "[Ned #5] was born to [Will #3] in 1820. [Ann #4] married her first cousin [Ned #5]"

test "the relatives are those of the person at the caret" {
  var desk = Desk.new(family)
  screen = desk.press("")
  expect screen.contains("● Ned #5 b. 1820") and screen.contains("┌─ Will #3 b. ≤1819 father")

  // This moves onto "her".
  expect desk.press(left.repeat(23)).contains("● Ann #4")
  expect desk.press(ctrl_home).contains("● Tom #1")
}

test "the years narrow as a sentence is typed" {
  var desk = Desk.new("")
  expect desk.press("@Ann\r was 30 in 1851.").contains("Born 1820–1821")
  screen = desk.press(" She died in 1890, aged 68.")
  expect screen.contains("Born 1821 ") and screen.contains("“she” is Ann #1")
}

test "the sentence's reading is shown, with what wasn't understood" {
  var desk = Desk.new(family)
  expect desk.press("").contains("Ned #5 was the first cousin of Ann #4 ✓")
  expect desk.press(" in the hall built in 1700").contains("Not understood here: 1700")
  expect desk.press(", perhaps").contains("Not used as evidence")
}

test "the panel asks about a pronoun that could be either spouse, and the tree has no husband" {
  var desk = Desk.new(
    "[Tom #1] married [Ann #2] in 1845. [Ann #2] died in 1850, and he married [Sue #3] in 1852."
  )
  screen = desk.press("")
  expect screen.contains("Who is “he”? Tag the person to say.")
  expect screen.contains("Ann #2 died in 1850") and screen.contains("0 contradictions")
  expect screen.contains("● Sue #3") and not screen.contains("husband")
}

test "the panel says that a guessed year wasn't used" {
  var desk = Desk.new("[John #1] was born in 1820, at a guess.")
  screen = desk.press("")
  expect screen.contains("Born unknown")
  expect screen.contains("Not used as evidence, because of “guess”: its years and ages")
}

test "the panel says that two weddings weren't read as one, and the sister is still checked" {
  var desk = Desk.new("[John #1] and his sister [Ann #2] both married in 1845.", (80, 24))
  screen = desk.press("")
  expect screen.contains("Not used as evidence that they married each other")
  expect screen.contains("Not understood here: 1845")
  expect screen.contains("Ann #2 was the sister of John #1 (not in the tree yet)")
}

test "the panel says that a kinship phrase has too many people" {
  names = List.filled_by(50, at => "[P #{at + 1}]").join(", ")
  var desk = Desk.new("{names} and [P #51] were brothers.", (80, 24))
  expect desk.press("").contains("Not read: a kinship phrase among more than 50 people")
}

test "Ctrl-F gives the relatives the whole screen" {
  var desk = Desk.new(family, (50, 14))
  expect not desk.press("").contains("● Ned")
  expect desk.press(ctrl_f).contains("● Ned")
  expect desk.press("x{escape}").contains("married") and desk.app.text() == family
}

test "Ctrl-F calls someone a half-sister only if her other parent is known" {
  var desk = Desk.new(
    "[Tom #1] was the son of [John #2] and [Ann #3]. "
      + "[Sue #4] was the daughter of [John #2] and [Kate #5]. [Joe #6] was the son of [John #2]."
  )
  expect desk.press(ctrl_home).contains("0 contradictions, 0 doubts")
  screen = desk.press(ctrl_f)
  expect screen.contains("Sue #4 half-sister") and screen.contains("Joe #6 brother")
}

const confused = "[John Hale #1] was born in 1790.\n[John Hale #2] was born in 1822.\n"
  + "[John Hale #1] was 29 in 1851."

// Lets the search for namesakes run.
fn Desk.pause(edit self) -> Text {
  _ = @press("")
  @session.advance(1s)
  @press("")
}

test "a contradiction is shown below the story, with its sentences and a namesake" {
  var desk = Desk.new(confused, (140, 30))
  screen = desk.pause()
  expect screen.contains("1 contradiction, 0 doubts")
  expect screen.contains("“[John Hale #1] was born in 1790.”")
  expect screen.contains("“[John Hale #1] was 29 in 1851.”")
  expect screen.contains("John Hale #1 may be John Hale #2")
  expect desk.app.text() == confused
}

test "a suggestion can be accepted, and undone" {
  var desk = Desk.new(confused)
  _ = desk.press(ctrl_p)
  expect desk.pause().contains("a) In sentence 2, John Hale #1 may be John Hale #2 (b. 1822)")
  expect desk.press("a").contains("0 contradictions")
  expect desk.app.text().ends_with("[John Hale #2] was 29 in 1851.")
  expect desk.press(ctrl_p).contains("no problems")
  _ = desk.press(ctrl_z)
  expect desk.app.text() == confused
}

test "a title doesn't hide a namesake, and goes with the tag that's changed" {
  start = "[Sir John Hale #1] was born in 1790. [John Hale #2] was born in 1822. "
  var desk = Desk.new("{start}[John Hale #1] was 29 in 1851.")
  screen = desk.press(ctrl_p)
  expect screen.contains("1 contradiction, 0 doubts") and screen.contains("out by 31 years")
  expect desk.pause().contains("a) In sentence 2, Sir John Hale #1 may be John Hale #2")
  expect desk.press("a").contains("0 contradictions, 0 doubts")
  expect desk.app.text() == "{start}[John Hale #2] was 29 in 1851."
}

test "a sentence on two lines is quoted whole, and Enter goes to a problem's last sentence" {
  var desk = Desk.new("[Tom #1] was born\nin 1820. [Tom #1] was 10 in 1851.")
  screen = desk.press(ctrl_p)
  expect screen.contains("1 contradiction, 0 doubts") and screen.contains("out by 20 years")
  expect screen.contains("1. [Tom #1] was born in 1820.")
  _ = desk.press("\r")
  expect desk.app.mode is :writing and desk.app.editor.after_cursor == "[Tom #1] was 10 in 1851."
}

test "a digit goes to one of a problem's sentences" {
  var desk = Desk.new("{confused}\n[Ann #3] was the daughter of [Ann #3].")
  expect desk.press(ctrl_p).contains("Contradiction 2 of 2")
  expect desk.press("{up}").contains("2. [John Hale #1] was 29 in 1851.")
  _ = desk.press("92")
  expect desk.app.mode is :writing and desk.app.text()[desk.app.caret()..].contains("was 29")
  expect desk.app.sentence_at_caret() == 2
}

test "the help is shown, and each of its examples is understood in full" {
  var desk = Desk.new("")
  expect desk.press(ctrl_g).contains("Sentences like these are recognized")

  (_, some(rest)) = help.cut_text("recognized:\n\n") else panic("the help has no examples")
  for sentence in App.new("", rest.cut_text("\n\n").0).findings.story.sentences {
    expect not sentence.facts.is_empty() and sentence.remarks.all(it => it is :pronoun(..))
  }
}

const looking_keys: List<Text> = [
  up,
  down,
  left,
  right,
  home_key,
  end_key,
  page_up,
  page_down,
  ctrl_home,
  ctrl_f,
  ctrl_g,
  ctrl_p,
  ctrl_t,
  escape,
  click(9, 3),
  wheel_up(9, 3),
]

const writing_keys: List<Text> = [
  ctrl_n,
  "@",
  "John",
  "a",
  "2",
  "\r",
  backspace,
  delete,
  ctrl_k,
  ctrl_y,
  ctrl_r,
  "é",
  "漢",
  "[",
  "#",
  ".",
]

fn Desk.press_each(edit self, keys: [Text], choices: [u8]) {
  for choice in choices.first_items(40) {
    @session.advance(1s)
    _ = @press(keys[Int(choice) % keys.size])
  }
}

test "looking around never changes the story" (choices: List<u8>, columns: u8, rows: u8) {
  var desk = Desk.new("{family}.\n{confused}", (columns % 100, rows % 30))
  desk.press_each(looking_keys, choices)
  expect desk.app.text() == "{family}.\n{confused}"
}

test "whatever is typed, the findings are of the text, and undo brings the story back" (
  choices: List<u8>,
) {
  var desk = Desk.new(confused, (80, 20))
  desk.press_each(looking_keys[..] + writing_keys[..], choices)
  expect desk.app.findings.story.text == desk.app.editor.text()
  desk.app.mode = :writing
  _ = desk.press(ctrl_z.repeat(min(choices.size, 40) * 2))
  expect desk.app.text() == confused
}

test "Ctrl-T away from a tag changes nothing" {
  var desk = Desk.new("[Ann #1] left.")
  expect desk.press(ctrl_t).contains("Put the caret on a tag")
  _ = desk.press(escape)
  expect desk.app.text() == "[Ann #1] left."
}

test "the panel shows a year for each of several people" {
  var desk = Desk.new("[John #1] and [Will #2] were baptised in the 1820s.")
  screen = desk.press("")
  expect screen.contains("the event for John #1 was in 1820–1829")
  expect screen.contains("the event for Will #2 was in 1820–1829")
}

test "going through many mistakes shows each once, with just its sentences" (seed: u64) {
  muddle = Muddle.new(seed)
  var desk = Desk.new(muddle.text, (120, 40)), notices = List<Notice>()
  count = desk.app.findings.problems.size
  var screen = desk.press(ctrl_p + up.repeat(count))
  for at in 0..count {
    (above, some(panel)) = screen.cut_text(" {at + 1} of {count} ") else panic("it isn't shown")
    lines = panel.replace("│", "").lines()[1..].map(line => Text(line.trim()))
    sentences = lines.filter(line => line.get(1) == '.').map(line => Text(line[3..]))
    notices.push(Notice { headline: lines[0], sentences, is_doubt: above.ends_with("Doubt") })
    screen = desk.press(down)
  }

  muddle.expect_notices(notices)
}

test "typing at the end of any story leaves the rest as it was" (text: Text) {
  var desk = Desk.new(text)
  _ = desk.press("x")
  expect desk.app.text() == text + "x"
}

test "closing the picker keeps what was pasted into it" {
  var desk = Desk.new("")
  _ = desk.press("@" + paste("[Ann #1] left.\r\rShe  wrote.") + escape)
  expect desk.app.text() == "@[Ann #1] left.\n\nShe  wrote."
}

test "the panel shows a tie with its gap and the event that it counts from" {
  var desk = Desk.new(
    "[Tom #1] married [Ann #2] in 1845. Their son [John #3] was born the following year. "
      + "[John #3] died three weeks later. Two years later [Ann #2] died, aged 30.",
    (80, 24),
  )
  screen = desk.press("")
  expect screen.contains("• the death of Ann #2 was 1–3 years after the death of John #3")
  expect screen.contains("Born 1816–1820") and screen.contains("Died 1847–1850")
}

test "the panel says why a gap wasn't read" {
  var desk =
    Desk.new("[John #1] was born in 1820 and died in 1890. [Mary #2] was born two years later")
  expect desk.press("").contains("Not read: it isn't clear what “two years later” counts from")
  expect desk.press(", I think").contains("because of “think”: its gaps and order")
}

test "every gap in the help is read" {
  (_, some(examples)) = help.cut_text("dated from another:") else panic("the help has no gaps")
  for line in examples.lines().filter(it => it.contains("#")) {
    desk = Desk.new(line)
    expect desk.app.findings.clues.any(clue => clue.fact is :tied(..))
  }
}

// Puts the caret just inside the last place that has these words.
fn Desk.point_at(edit self, words: Str) {
  (before, some(_)) = @app.text().cut_last_text(words) else panic("the story lacks {words}")
  @app.move_to(before.size + 1)
}

fn Desk.pointing_at(text: Str, words: Str) -> Desk {
  var desk = Desk.new(text)
  desk.point_at(words)
  desk
}

const old_paragraph =
  "[John Hale #1] was born in 1820. John Hale was 30 in 1851. John died in 1890."

test "Ctrl-N tags someone through a paragraph, as one step to undo and redo" {
  tagged = "[John Hale #1] was born in 1820. [John Hale #1] was 30 in 1851. [John #1] died in 1890."
  var desk = Desk.pointing_at(old_paragraph, "[John")
  screen = desk.press(ctrl_n)
  expect desk.app.text() == tagged and desk.app.text_to_save() == tagged
  expect screen.contains("Tagged 2 names as John Hale #1.") and screen.contains("Died 1890")
  expect not desk.press(ctrl_z).contains("Died 1890") and desk.app.text() == old_paragraph
  expect desk.press(ctrl_r).contains("Died 1890") and desk.app.text() == tagged
}

test "Ctrl-N tags names before the caret, which stays on its tag" {
  var desk = Desk.pointing_at(
    "Mary Lund was born in 1830. Mary married [Tom #3] in 1850. [Mary Lund #4] died in 1860.",
    "[Mary",
  )
  screen = desk.press(ctrl_n)
  expect desk.app.text()
    == "[Mary Lund #4] was born in 1830. [Mary #4] married [Tom #3] in 1850. [Mary Lund #4] died in 1860."
  expect desk.app.editor.after_cursor == "Mary Lund #4] died in 1860."
  expect screen.contains("Born 1830") and screen.lines().any(line => line.contains("═ Tom #3"))
}

test "Ctrl-N tags a possessive, and no part of a word" {
  rest = " son [Tom #3] was born in 1850. She read the Annals to Annie."
  var desk = Desk.pointing_at("[Ann Webb #2] was born in 1825. Ann's{rest}", "[Ann")
  screen = desk.press(ctrl_n)
  expect desk.app.text() == "[Ann Webb #2] was born in 1825. [Ann #2]'s{rest}"
  expect screen.contains("Tagged 1 name as") and screen.contains("Tom #3 b. 1850 son")
}

test "Ctrl-N works from a pronoun's tag, and only in its paragraph" {
  (first, last) = ("[Ann Webb #2] was born in 1825. Ann was a weaver.", "Ann was buried at Otley.")
  var desk = Desk.pointing_at(
    "{first}\n\nIn 1880 [she #2] moved to Otley. Ann Webb died in 1885.\n\n{last}",
    "[she",
  )
  expect desk.press(ctrl_n).contains("Died 1885")
  expect desk.app.text()
    == "{first}\n\nIn 1880 [she #2] moved to Otley. [Ann Webb #2] died in 1885.\n\n{last}"
}

test "a contradiction that Ctrl-N brings out is shown at once" {
  var desk = Desk.pointing_at("[John Hale #1] was born in 1820.\nJohn was 50 in 1851.", "[John")
  screen = desk.press(ctrl_n)
  expect desk.app.findings.tally() == "1 contradiction, 0 doubts"
  expect screen.contains("“[John Hale #1] was born in 1820.”")
  expect screen.contains("“[John #1] was 50 in 1851.”") and screen.contains("a new contradiction")
  expect desk.press(ctrl_z).contains("0 contradictions")
}

test "Ctrl-N with nothing to tag leaves nothing to undo" {
  text = "[John Hale #1] was born in 1820. He was a miller."
  var desk = Desk.new(text), without = Desk.new(text)
  keys = " Yes.{ctrl_home}"
  expect desk.press(keys + ctrl_n)
    .contains("Nothing to tag: this paragraph has no plain “John Hale” or “John”.")
  expect desk.app.text() == "{text} Yes."
  expect desk.press(ctrl_z) == without.press(keys + ctrl_z) and desk.app.text() != "{text} Yes."
  _ = desk.press(ctrl_n + ctrl_home + ctrl_n + ctrl_r)
  expect desk.app.text() == "{text} Yes."
}

test "Ctrl-N away from a tag changes nothing" {
  var desk = Desk.pointing_at(old_paragraph, "born")
  expect desk.press(ctrl_n).contains("Put the caret on a tag")
  expect desk.app.text() == old_paragraph and desk.app.editor.before_cursor.ends_with("was b")
}

test "Ctrl-N says what it left, and why" {
  (text, notice) = each(
    ("[she #1] left, and she died.", "Nothing to tag: she #1 has no name to look for."),
    (
      "[John Hale #1] had a son, [John Hale #2]. John Hale left. John died.",
      "Nothing was tagged. Left 2 (“John Hale”, “John”) that could be John Hale #2, who is in this paragraph too.",
    ),
    (
      "[John Hale #1] met John Webb. John left, and John\nHale died.",
      "Tagged 1 name as John Hale #1. Left 1 (“John”) that may be part of a longer name. "
        + "Left 1 (“John Hale”) split by a line break, which a tag can't hold.",
    ),
    ("[May #1] left in May.", "Nothing was tagged. Left 1 (“May”) that may be the month."),
    (
      "[John #1] left. John died.\n\n[John Webb #2] and [John #3].",
      "Tagged 1 name as John #1. Please check, as the story also has John Webb #2, among others.",
    ),
  )

  var desk = Desk.new(text, (80, 24))
  screen = desk.press("{ctrl_home}{ctrl_n}")
  expect desk.app.notice == notice and screen.words().list().join(" ").ends_with(notice)
}

test "Ctrl-N tags nothing while a name follows a word for a relative" {
  (sentence, relative) = each(
    ("His son John was born in 1850. John Hale died in 1890.", "son"),
    ("John Hale's father, John, died in 1830.", "father"),
    ("John and Mary had a son, John, in 1847.", "son"),
    ("He had a son named John.", "son"),
    ("He had two sons, William and John.", "sons"),
    ("Uncle John died in 1830.", "Uncle"),
  )
  text = "[John Hale #1] was born in 1820. {sentence}"
  var desk = Desk.new(text)
  _ = desk.press(" Yes.{ctrl_home}{ctrl_n}")
  expect desk.app.text() == "{text} Yes."
  expect desk.app.notice
    == "Nothing was tagged. Tag the “John” after “{relative}” first, as it may be someone else."

  // The last step to undo is still the typing.
  _ = desk.press(ctrl_z)
  expect desk.app.text().size < "{text} Yes.".size
}

test "Ctrl-N goes ahead once the relative is tagged, or if they have another name" {
  (typed, tagged) = each(
    (
      "His son [John #2] was born in 1850. John Hale died in 1890.",
      "His son [John #2] was born in 1850. [John Hale #1] died in 1890.",
    ),
    (
      "His son William was a miller. John died in 1890.",
      "His son William was a miller. [John #1] died in 1890.",
    ),
  )
  var desk = Desk.new("[John Hale #1] was born in 1820. {typed}")
  _ = desk.press(ctrl_home + ctrl_n)
  expect desk.app.text() == "[John Hale #1] was born in 1820. {tagged}"
}

test "Ctrl-N leaves and counts a name with senior in brackets" {
  start = "[John Hale #1] was born in 1820. John Hale ({each("senior", "junior")}) died in 1830."
  var desk = Desk.new("{start} John died in 1890.")
  screen = desk.press(ctrl_home + ctrl_n)
  expect desk.app.text() == "{start} [John #1] died in 1890."
  expect screen.contains("Left 1 (“John Hale”)") and screen.contains("Died 1890")
}

test "Ctrl-N doesn't take a husband's first name for his wife's" {
  start = "[Mrs John Hale #1] was born in 1820. John died in 1850."
  var desk = Desk.new("{start} Mrs John Hale died in 1890.")
  expect desk.press(ctrl_home + ctrl_n).contains("Died 1890")
  expect desk.app.text() == "{start} [Mrs John Hale #1] died in 1890."
}

test "for Ctrl-N, a Mrs is still a namesake" {
  text = "[Ann Webb #1] met [Mrs Ann Hale #2]. Ann died in 1890."
  var desk = Desk.new(text)
  expect desk.press(ctrl_home + ctrl_n).contains("could be Mrs Ann Hale #2")
  expect desk.app.text() == text
}

test "the caret stays on its tag when a new one touches it" {
  var desk = Desk.new("Ann[Ann Webb #1]")
  desk.app.move_to(3)
  _ = desk.press(ctrl_n)
  expect desk.app.text() == "[Ann #1][Ann Webb #1]"
  expect desk.app.mention_at_caret()?.tag.label == "Ann Webb"
}

test "the help has Ctrl-N" { expect Desk.new("").press(ctrl_g).contains("Ctrl-N  Tag") }

// Sentences for a story about John Hale #1, as typed and as Ctrl-N should leave them.
const old_sentences: List<(Text, Text)> = [
  ("John Hale was a miller.", "[John Hale #1] was a miller."),
  ("Then John left.", "Then [John #1] left."),
  ("It was John’s mill, said Zoë.", "It was [John #1]’s mill, said Zoë."),
  ("[Ann #2] met\nJohn Hale.", "[Ann #2] met\n[John Hale #1]."),
  ("[He #1] met John Webb.", "[He #1] met John Webb."),
  ("He met Johnson and john.", "He met Johnson and john."),
  ("[John #1] knew [John's wife #3].", "[John #1] knew [John's wife #3]."),
]

// Returns some of those sentences, as typed and as tagged.
fn some_sentences(choices: [u8]) -> (Text, Text) {
  var typed = "", tagged = ""
  for choice in choices.first_items(8) {
    (before, after) = old_sentences[Int(choice) % old_sentences.size]
    gap = [" ", "\n", "\r\n"][Int(choice) % 3]
    typed.add(before + gap)
    tagged.add(after + gap)
  }

  (typed, tagged)
}

test "Ctrl-N tags just the names in its paragraph, from anywhere on the tag" (
  earlier: List<u8>,
  later: List<u8>,
  elsewhere: List<u8>,
  into_tag: u8,
) {
  (before, after, other) =
    (some_sentences(earlier), some_sentences(later), some_sentences(elsewhere).0)
  (top, tag, bottom) = ("[John Hale #1]. {other}\n\n", "[he #1]", "\n\n{other}")
  var desk = Desk.new("{top}{before.0}{tag} left. {after.0}{bottom}")
  offset = Int(into_tag) % (tag.size + 1)
  desk.app.move_to(top.size + before.0.size + offset)
  _ = desk.press(ctrl_n)
  expect desk.app.editor.before_cursor == "{top}{before.1}{tag[..offset]}"
  expect desk.app.editor.after_cursor == "{tag[offset..]} left. {after.1}{bottom}"
}

const scraps = [
  "John",
  "John",
  "Hale",
  "John Hale",
  " ",
  " ",
  ". ",
  "\n",
  "\r\n",
  "\n\n",
  "[",
  "]",
  "#",
  " #1]",
  "'s",
  "-",
  "é",
  "\u{301}",
  "\u{600}",
  "\u{200d}",
  "\u{a0}",
  "[John #1]",
  "[John Webb #2]",
  "[Ann #3]",
  "[# #4]",
]

// Returns a story with each tag replaced by its words.
fn without_tags(text: Str) -> Text {
  var plain = Text(text)
  for tag in reverse tags.find_all(text) {
    plain =
      plain[..tag.start] + plain[tag.start + 1..tag.end].cut_last_text(" #").0 + plain[tag.end..]
  }

  plain
}

test "whatever the story, Ctrl-N only adds tags, and one undo takes them all back" (
  choices: List<u8>,
  place: u8,
) {
  pieces = choices.first_items(60).map(choice => scraps[Int(choice) % scraps.size])
  split = Int(place) % (pieces.size + 1)
  (before, after) = (pieces[..split].join(""), pieces[split..].join(""))
  text = "John\n\n{before}[John Hale #1]{after}\n\nJohn"
  var desk = Desk.new(text)
  desk.app.move_to("John\n\n{before}[John".size)
  _ = desk.press(ctrl_n)
  tagged = Text(desk.app.text())
  expect without_tags(tagged) == without_tags(text)
  expect tagged.starts_with("John\n\n") and tagged.ends_with("\n\nJohn")
  expect desk.app.editor.after_cursor.starts_with(" Hale #1]")

  // Every tag that was there still is, and each new one is for John Hale.
  (was, now) = (tags.find_all(text), tags.find_all(tagged))
  for tag in was + now {
    (count_before, count_after) = (
      was.count(it => it.label == tag.label and it.number == tag.number),
      now.count(it => it.label == tag.label and it.number == tag.number),
    )
    expect count_after == count_before or (count_after > count_before and tag.number == 1)
  }

  _ = desk.press(ctrl_z)
  expect desk.app.text() == text
  _ = desk.press(ctrl_r)
  expect desk.app.text() == tagged and desk.app.editor.after_cursor.starts_with(" Hale #1]")
}

test "Ctrl-N is a step of its own between typing" {
  var desk = Desk.new("Ann met ")
  _ = desk.press(paste("[Ann #1]") + " x{backspace}{backspace}{ctrl_n}!")
  expect desk.app.text() == "[Ann #1] met [Ann #1]!"
  _ = desk.press(ctrl_z)
  expect desk.app.text() == "[Ann #1] met [Ann #1]"
  _ = desk.press(ctrl_z)
  expect desk.app.text() == "Ann met [Ann #1]"
}
