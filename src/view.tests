import ./desk { Desk, confused, family }
import ./keystrokes {
  backspace, click, ctrl_f, ctrl_g, ctrl_home, ctrl_k, ctrl_n, ctrl_p, ctrl_r, ctrl_t, ctrl_y,
  ctrl_z, delete, down, end_key, escape, home_key, left, page_down, page_up, right, up, wheel_up,
}

test "a click places the caret" {
  var desk = Desk.new("one two")
  screen = desk.press("")
  row = screen.lines().find_where(line => line.contains("one two")) else panic("it isn't shown")
  _ = desk.press(click(6, row + 1) + "+")
  expect desk.app.text() == "one +two"
}

test "Ctrl-F gives the relatives the whole screen" {
  var desk = Desk.new(family, (50, 14))
  expect not desk.press("").contains("● Ned")
  expect desk.press(ctrl_f).contains("● Ned")
  expect desk.press("x{escape}").contains("married") and desk.app.text() == family
}

test "Ctrl-F calls someone a half-sister only if her other parent is known" {
  var desk = Desk.new(
    "[Tom #1] was the son of [John #2] and [Ann #3]. "
      + "[Sue #4] was the daughter of [John #2] and [Kate #5]. [Joe #6] was the son of [John #2]."
  )
  expect desk.press(ctrl_home).contains("0 contradictions, 0 doubts")
  screen = desk.press(ctrl_f)
  expect screen.contains("Sue #4 half-sister") and screen.contains("Joe #6 brother")
}

test "the help is shown, and each of its examples is understood in full" {
  var desk = Desk.new("")
  expect desk.press(ctrl_g).contains("Sentences like these are recognized")

  (_, some(rest)) = help.cut_text("recognized:\n\n") else panic("the help has no examples")
  for sentence in App.new("", rest.cut_text("\n\n").0).findings.story.sentences {
    expect not sentence.facts.is_empty() and sentence.remarks.all(it => it is :pronoun(..))
  }
}

test "every gap in the help is read" {
  (_, some(examples)) = help.cut_text("dated from another:") else panic("the help has no gaps")
  for line in examples.lines().filter(it => it.contains("#")) {
    desk = Desk.new(line)
    expect desk.app.findings.clues.any(clue => clue.fact is :tied(..))
  }
}

test "the help has Ctrl-N" { expect Desk.new("").press(ctrl_g).contains("Ctrl-N  Tag") }

const looking_keys: List<Text> = [
  up,
  down,
  left,
  right,
  home_key,
  end_key,
  page_up,
  page_down,
  ctrl_home,
  ctrl_f,
  ctrl_g,
  ctrl_p,
  ctrl_t,
  escape,
  click(9, 3),
  wheel_up(9, 3),
]

const writing_keys: List<Text> = [
  ctrl_n,
  "@",
  "John",
  "a",
  "2",
  "\r",
  backspace,
  delete,
  ctrl_k,
  ctrl_y,
  ctrl_r,
  "é",
  "漢",
  "[",
  "#",
  ".",
]

fn Desk.press_each(edit self, keys: [Text], choices: [u8]) {
  for choice in choices.first_items(40) {
    @session.advance(1s)
    _ = @press(keys[Int(choice) % keys.size])
  }
}

test "looking around never changes the story" (choices: List<u8>, columns: u8, rows: u8) {
  var desk = Desk.new("{family}.\n{confused}", (columns % 100, rows % 30))
  desk.press_each(looking_keys, choices)
  expect desk.app.text() == "{family}.\n{confused}"
}

test "whatever is typed, the findings are of the text, and undo brings the story back" (
  choices: List<u8>,
) {
  var desk = Desk.new(confused, (80, 20))
  desk.press_each(looking_keys[..] + writing_keys[..], choices)
  expect desk.app.findings.story.text == desk.app.editor.text()
  desk.app.mode = :writing
  _ = desk.press(ctrl_z.repeat(min(choices.size, 40) * 2))
  expect desk.app.text() == confused
}
