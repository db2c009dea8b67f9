// kinfolk STORY
//
// An editor for a family history, which builds the tree from its sentences.
import cli
import io
import screen_io { ScreenIo }
import terminal
import extra/term_ui as ui
import ./app { App }
import ./storage { StoryFile }
import ./view
import ./web_page

// Edits the family history in STORY, a text file that's saved as you type.
data Options { story: cli.File }

Options is cli.Cli { story as "STORY" }

// How long the program has to finish after a signal such as SIGTERM.
const time_to_stop = 5s
const save_interval = 1s

type State { app: App, file: StoryFile }

fn save(path: Path, edit state: State) {
  state.app.saving = state.file.save(path, state.app.text_to_save())
}

fn export_page(app: App) -> Text {
  name = "{app.name}.html"
  title = app.name.trim_suffix(".txt")
  io.save("./{name}", web_page.render(title, app.findings.value)) catch e {
    return "Couldn't export: {e.unquoted()}"
  }

  "Exported to {name}, with {app.findings.tally()}."
}

// These keys work on every screen.
fn file_keys(path: Path, edit state: State) {
  ui.intercept_keys(event => {
    match event {
      :key(:char('e'), :ctrl) => state.app.notice = export_page(state.app)
      :key(:char('s'), :ctrl) => {
        state.file.guard()
        save(path, edit state)
        if state.app.saving is :saved { state.app.notice = "Saved, as it is every second." }
      }
      else => return false
    }

    true
  })
}

// Takes over the terminal, runs the view until it ends, and then puts the terminal back.
fn run_on_screen(path: Path, edit state: State) {
  (_, received) = terminal.full_screen(time_to_stop, screen => with ScreenIo = screen.io() {
    ui.run(edit state, (edit draft, edit provider) => with ui.View = edit provider {
      file_keys(path, edit draft)
      view.show(edit draft.app)
      if ui.every("save", save_interval) { save(path, edit draft) }
    })
  })

  // If a signal stopped the program, it exits by that signal once main has returned.
  if received is some(signal) { Signals.exit_with_signal(signal) }
}

fn file_name(path: Path) -> Text {
  whole = path.display()
  (before, after) = whole.cut_last('/')
  after else before
}

fn main() -> u8 {
  options = cli.read<Options>("kinfolk") catch e { return cli.report(e) }
  path = options.story.path()
  file = StoryFile.open(path, file_name(path)) catch e {
    return io.report(1, "kinfolk: can't read the story: {e}")
  }

  var state = State { app: App.new(file.name, file.text()), file }, exit_code: u8 = 0
  run_on_screen(path, edit state) catch e {
    exit_code = io.report(1, "kinfolk: can't use the terminal: {e}")
  }

  // The story is saved however the editor ended.
  text = state.app.text_to_save()
  match state.file.save(path, text) {
    :saved => exit_code
    :in_spare(name, reason) =>
      io.report(1, "kinfolk: the story was saved as {name} instead: {reason}")
    :unsaved(reason) => {
      Console.print(text)
      io.report(1, "kinfolk: the story couldn't be saved, so it's printed above: {reason}")
    }
  }
}
