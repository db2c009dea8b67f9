import ./desk { Desk, confused }
import ./keystrokes { ctrl_p, ctrl_z, down, up }
import ./mistakes { Muddle, Notice }

test "a contradiction is shown below the story, with its sentences and a namesake" {
  var desk = Desk.new(confused, (140, 30))
  screen = desk.pause()
  expect screen.contains("1 contradiction, 0 doubts")
  expect screen.contains("“[John Hale #1] was born in 1790.”")
  expect screen.contains("“[John Hale #1] was 29 in 1851.”")
  expect screen.contains("John Hale #1 may be John Hale #2")
  expect desk.app.text() == confused
}

test "a suggestion can be accepted, and undone" {
  var desk = Desk.new(confused)
  _ = desk.press(ctrl_p)
  expect desk.pause().contains("a) In sentence 2, John Hale #1 may be John Hale #2 (b. 1822)")
  expect desk.press("a").contains("0 contradictions")
  expect desk.app.text().ends_with("[John Hale #2] was 29 in 1851.")
  expect desk.press(ctrl_p).contains("no problems")
  _ = desk.press(ctrl_z)
  expect desk.app.text() == confused
}

test "a title doesn't hide a namesake, and goes with the tag that's changed" {
  start = "[Sir John Hale #1] was born in 1790. [John Hale #2] was born in 1822. "
  var desk = Desk.new("{start}[John Hale #1] was 29 in 1851.")
  screen = desk.press(ctrl_p)
  expect screen.contains("1 contradiction, 0 doubts") and screen.contains("out by 31 years")
  expect desk.pause().contains("a) In sentence 2, Sir John Hale #1 may be John Hale #2")
  expect desk.press("a").contains("0 contradictions, 0 doubts")
  expect desk.app.text() == "{start}[John Hale #2] was 29 in 1851."
}

test "a sentence on two lines is quoted whole, and Enter goes to a problem's last sentence" {
  var desk = Desk.new("[Tom #1] was born\nin 1820. [Tom #1] was 10 in 1851.")
  screen = desk.press(ctrl_p)
  expect screen.contains("1 contradiction, 0 doubts") and screen.contains("out by 20 years")
  expect screen.contains("1. [Tom #1] was born in 1820.")
  _ = desk.press("\r")
  expect desk.app.mode is :writing and desk.app.editor.after_cursor == "[Tom #1] was 10 in 1851."
}

test "a digit goes to one of a problem's sentences" {
  var desk = Desk.new("{confused}\n[Ann #3] was the daughter of [Ann #3].")
  expect desk.press(ctrl_p).contains("Contradiction 2 of 2")
  expect desk.press("{up}").contains("2. [John Hale #1] was 29 in 1851.")
  _ = desk.press("92")
  expect desk.app.mode is :writing and desk.app.text()[desk.app.caret()..].contains("was 29")
  expect desk.app.sentence_at_caret() == 2
}

test "going through many mistakes shows each once, with just its sentences" (seed: u64) {
  muddle = Muddle.new(seed)
  var desk = Desk.new(muddle.text, (120, 40)), notices = List<Notice>()
  count = desk.app.findings.problems.size
  var screen = desk.press(ctrl_p + up.repeat(count))
  for at in 0..count {
    (above, some(panel)) = screen.cut_text(" {at + 1} of {count} ") else panic("it isn't shown")
    lines = panel.replace("│", "").lines()[1..].map(line => Text(line.trim()))
    sentences = lines.filter(line => line.get(1) == '.').map(line => Text(line[3..]))
    notices.push(Notice { headline: lines[0], sentences, is_doubt: above.ends_with("Doubt") })
    screen = desk.press(down)
  }

  muddle.expect_notices(notices)
}
