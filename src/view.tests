// A Session runs the view with no terminal.

type Desk { app: App, session: ui.Session }

fn Desk.new(text: Str, size: (Int, Int) = (100, 30)) -> Desk {
  Desk { app: App.new("hale.txt", text), session: ui.Session.new(size) }
}

// Types the keys, and returns the screen.
fn Desk.press(edit self, keys: Str) -> Text {
  @session.send_keys(keys)
  edit app = @app
  @session.render((edit provider) => with ui.View = edit provider { show(edit app) }).text()
}

const up = "\x1b[A"

test "typing, new lines, undo and redo" {
  var desk = Desk.new("")
  expect desk.press("one\rtwo{up}!").contains("one!")
  expect desk.app.text() == "one!\ntwo"
  _ = desk.press("\x1a")
  expect desk.app.text() == "one\ntwo"
  _ = desk.press("\x12")
  expect desk.app.text() == "one!\ntwo"
}

test "Backspace after a tag removes all of it" {
  var desk = Desk.new("See [Ann #12]")
  _ = desk.press("\x7f")
  expect desk.app.text() == "See "
}

test "a click places the caret" {
  var desk = Desk.new("one two")
  screen = desk.press("")
  row = screen.lines().find_where(line => line.contains("one two")) else panic("it isn't shown")
  _ = desk.press("\x1b[<0;6;{row + 1}M+")
  expect desk.app.text() == "one +two"
}
