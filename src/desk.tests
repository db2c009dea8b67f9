// The editor on a screen with no terminal, and two stories to open in it.
import extra/term_ui as ui
import ./app { App }
import ./view

pub data Desk { app: App, session: ui.Session }

pub fn Desk.new(text: Str, size: (Int, Int) = (100, 30)) -> Desk {
  Desk { app: App.new("hale.txt", text), session: ui.Session.new(size) }
}

// Types the keys, and returns the screen.
pub fn Desk.press(edit self, keys: Str) -> Text {
  @session.send_keys(keys)
  edit app = @app
  @session.render((edit provider) => with ui.View = edit provider { view.show(edit app) }).text()
}

// Lets the search for namesakes run.
pub fn Desk.pause(edit self) -> Text {
  _ = @press("")
  @session.advance(1s)
  @press("")
}

// Puts the caret just inside the last place that has these words.
pub fn Desk.point_at(edit self, words: Str) {
  (before, some(_)) = @app.text().cut_last_text(words) else panic("the story lacks {words}")
  @app.move_to(before.size + 1)
}

pub fn Desk.pointing_at(text: Str, words: Str) -> Desk {
  var desk = Desk.new(text)
  desk.point_at(words)
  desk
}

pub const family =
  "[Tom #1] had two sons, [John #2] and [Will #3]. [Ann #4] was born to [John #2]. "
    + "[Ned #5] was born to [Will #3] in 1820. [Ann #4] married her first cousin [Ned #5]"

pub const confused = "[John Hale #1] was born in 1790.\n[John Hale #2] was born in 1822.\n"
  + "[John Hale #1] was 29 in 1851."
