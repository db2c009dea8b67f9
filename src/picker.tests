import ./desk { Desk }
import ./keystrokes { backspace, ctrl_t, down, escape, left, paste, up }

test "a name that nobody has becomes someone new" {
  var desk = Desk.new("")
  _ = desk.press("@John Hale\r married @Zoë\r.")
  expect desk.app.text() == "[John Hale #1] married [Zoë #2]."
}

test "a name that someone has is never taken for them without a choice" {
  var desk = Desk.new("[John Hale #1] was born in 1790. ")
  expect desk.press("@John Hale\r").contains("John Hale #1  b. 1790")
  expect desk.app.mode is :picking(_)
  _ = desk.press("{up}\r @jo{down}{down}\r @John{down}\r @he{down}\r @#2{down}\r")
  expect desk.app.text()
    .ends_with(". [John Hale #2] [John Hale #1] [John #1] [he #1] [John Hale #2]")
}

test "a number isn't given out again after its tag is removed" {
  var desk = Desk.new("[Ann #1]")
  _ = desk.press("{backspace}@Ann\r")
  expect desk.app.text() == "[Ann #2]"
}

test "a tag can be given to someone else" {
  var desk = Desk.new("[John #1] and [John #1]")
  _ = desk.press(each(ctrl_t, "{left}@") + "{up}\r")
  expect desk.app.text() == "[John #1] and [John #2]"
}

test "closing the picker keeps what was typed" {
  var desk = Desk.new("")
  _ = desk.press("ann@example{escape}")
  expect desk.app.text() == "ann@example" and desk.app.mode is :writing
}

test "it says so if the numbers have run out" {
  var desk = Desk.new("[Ann #999999999] ")
  expect desk.press("@Tom\r").contains("can't be a tag")
}

test "closing the picker keeps what was pasted into it" {
  var desk = Desk.new("")
  _ = desk.press("@" + paste("[Ann #1] left.\r\rShe  wrote.") + escape)
  expect desk.app.text() == "@[Ann #1] left.\n\nShe  wrote."
}

test "Ctrl-T away from a tag changes nothing" {
  var desk = Desk.new("[Ann #1] left.")
  expect desk.press(ctrl_t).contains("Put the caret on a tag")
  _ = desk.press(escape)
  expect desk.app.text() == "[Ann #1] left."
}
