import ./desk { Desk, family }
import ./keystrokes { ctrl_home, left }

test "the relatives are those of the person at the caret" {
  var desk = Desk.new(family)
  screen = desk.press("")
  expect screen.contains("● Ned #5 b. 1820") and screen.contains("┌─ Will #3 b. ≤1819 father")

  // This moves onto "her".
  expect desk.press(left.repeat(23)).contains("● Ann #4")
  expect desk.press(ctrl_home).contains("● Tom #1")
}

test "the years narrow as a sentence is typed" {
  var desk = Desk.new("")
  expect desk.press("@Ann\r was 30 in 1851.").contains("Born 1820–1821")
  screen = desk.press(" She died in 1890, aged 68.")
  expect screen.contains("Born 1821 ") and screen.contains("“she” is Ann #1")
}

test "the sentence's reading is shown, with what wasn't understood" {
  var desk = Desk.new(family)
  expect desk.press("").contains("Ned #5 was the first cousin of Ann #4 ✓")
  expect desk.press(" in the hall built in 1700").contains("Not understood here: 1700")
  expect desk.press(", perhaps").contains("Not used as evidence")
}

test "the panel asks about a pronoun that could be either spouse, and the tree has no husband" {
  var desk = Desk.new(
    "[Tom #1] married [Ann #2] in 1845. [Ann #2] died in 1850, and he married [Sue #3] in 1852."
  )
  screen = desk.press("")
  expect screen.contains("Who is “he”? Tag the person to say.")
  expect screen.contains("Ann #2 died in 1850") and screen.contains("0 contradictions")
  expect screen.contains("● Sue #3") and not screen.contains("husband")
}

test "the panel says that a guessed year wasn't used" {
  var desk = Desk.new("[John #1] was born in 1820, at a guess.")
  screen = desk.press("")
  expect screen.contains("Born unknown")
  expect screen.contains("Not used as evidence, because of “guess”: its years and ages")
}

test "the panel says that two weddings weren't read as one, and the sister is still checked" {
  var desk = Desk.new("[John #1] and his sister [Ann #2] both married in 1845.", (80, 24))
  screen = desk.press("")
  expect screen.contains("Not used as evidence that they married each other")
  expect screen.contains("Not understood here: 1845")
  expect screen.contains("Ann #2 was the sister of John #1 (not in the tree yet)")
}

test "the panel says that a kinship phrase has too many people" {
  names = List.filled_by(50, at => "[P #{at + 1}]").join(", ")
  var desk = Desk.new("{names} and [P #51] were brothers.", (80, 24))
  expect desk.press("").contains("Not read: a kinship phrase among more than 50 people")
}

test "the panel shows a year for each of several people" {
  var desk = Desk.new("[John #1] and [Will #2] were baptised in the 1820s.")
  screen = desk.press("")
  expect screen.contains("the event for John #1 was in 1820–1829")
  expect screen.contains("the event for Will #2 was in 1820–1829")
}

test "the panel shows a tie with its gap and the event that it counts from" {
  var desk = Desk.new(
    "[Tom #1] married [Ann #2] in 1845. Their son [John #3] was born the following year. "
      + "[John #3] died three weeks later. Two years later [Ann #2] died, aged 30.",
    (80, 24),
  )
  screen = desk.press("")
  expect screen.contains("• the death of Ann #2 was 1–3 years after the death of John #3")
  expect screen.contains("Born 1816–1820") and screen.contains("Died 1847–1850")
}

test "the panel says why a gap wasn't read" {
  var desk =
    Desk.new("[John #1] was born in 1820 and died in 1890. [Mary #2] was born two years later")
  expect desk.press("").contains("Not read: it isn't clear what “two years later” counts from")
  expect desk.press(", I think").contains("because of “think”: its gaps and order")
}
