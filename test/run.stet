// Types into the built program, PROGRAM, on a terminal of its own, with very long stories.
import exec
import io
import net
import settings
import tasks
import extra/tui

const ctrl_e = "\x05"
const ctrl_n = "\x0e"
const ctrl_q = "\x11"
const ctrl_home = "\x1b[1;5H"

fn paste(text: Str) -> Text { "\x1b[200~{text}\x1b[201~" }

// Plays the program's output on `screen`, which is a terminal emulator, until that shows `text`.
fn wait_for(terminal: net.Conn, edit screen: tui.Pane, text: Str) {
  while not screen.frame(0).text().contains(text) {
    output = tasks.limit_waits(30s, () => terminal.next()) catch _ { none }
    _ = screen.push(output else panic("it didn't show {text}, but {screen.frame(0).text()}"))
  }
}

// Returns a consistent story of 5,000 people, half of whom are called John Hale.
fn long_story() -> Text {
  var story = "[John Hale #1] was born in 1530.\n\n"
  for son in 2..=2500 {
    (father, mother) = ("[John Hale #{son / 2}]", "[Mary Webb #{son + 2500}]")
    born = 1500 + 30 * son.to_radix(2, 1).size
    story.add(
      "{father} married {mother} in {born - 1}. Their son [John Hale #{son}] was born about {born}. "
    )
    story.add(
      "The mill stood by the river for many years, and the village brought its grain there. "
    )
    story.add("In the {born + 40} census, [John #{son}] was 40.\n\n")
  }

  story
}

// Opens a story with no problems, and lets `use` type into it. Then exports it, quits, and returns
// the exported page.
fn edit_and_export<E>(story: Str, use: fn(net.Conn, edit tui.Pane) fails E) -> Text {
  io.save("hale.txt", story)
  program = settings.program("PROGRAM") else panic("PROGRAM isn't set")
  options = exec.Start {
    input: :terminal,
    output: :terminal,
    rows: 24,
    columns: 80,
    input_permit: exec.any_input(),
  }

  :started(child) = exec.start("{program} hale.txt", options) else panic("it didn't start")
  terminal = Exec.stream(child, :input) else panic("it has no terminal")
  var screen = tui.Pane.new(80, 24, 0)
  wait_for(terminal, edit screen, "0 contradictions, 0 doubts")

  use(terminal, edit screen)
  terminal.add(ctrl_e.bytes)
  wait_for(terminal, edit screen, "Exported")
  terminal.add(ctrl_q.bytes)

  // Read to the end, since it can't end while the terminal's buffer is full.
  while tasks.limit_waits(30s, () => terminal.next()) is not none {}
  if not exec.wait_for_end(child) is :exited(0) { panic("it didn't end cleanly") }
  io.read_text("hale.txt.html")
}

fn type_into_long_story() {
  story = long_story()
  added = "[John Hale #1] was the son of [John Hale #2500]."
  page = edit_and_export(story, (terminal, edit screen) => {
    terminal.add(paste(added).bytes)
    wait_for(terminal, edit screen, "John Hale #1 would be their own ancestor")
  })

  if io.read_text("hale.txt") != story + added { panic("the story wasn't saved as it was typed") }
  if not page.contains(added) { panic("the export lacks the contradiction") }
}

fn export_thousand(relatives: Str) {
  names = List.filled_by(999, at => "[P{at + 1} #{at + 1}]").join(", ")
  start = Clock.monotonic()
  page = edit_and_export("{names} and [P1000 #1000] were {relatives}.", (_, edit _) => {})
  taken = Clock.monotonic() - start
  if taken >= 2s { panic("1,000 {relatives} took {taken} to open and export") }
  if page.count("<tr id=") != 1000 { panic("the export lacks some of the {relatives}") }
}

fn export_chain_of_births() {
  rest = List.filled_by(999, at => "[P{at + 2} #{at + 2}] was born the following year.").join(" ")
  start = Clock.monotonic()
  page = edit_and_export("[P1 #1] was born in 1000. {rest}", (_, edit _) => {})
  taken = Clock.monotonic() - start
  if taken >= 2s {
    panic("a chain of 1,000 births took {taken} to open and export")
  }

  if not page.contains("1999") { panic("the export lacks the last birth's year") }
}

// The long story is one paragraph here, and has 5,000 plain names after it.
fn tag_long_paragraph() {
  story = "[Zoë Lund #9000] wrote this. " + long_story().replace("\n\n", " ")
  _ = edit_and_export(
    story + "Zoë Lund came. Then Zoë left. ".repeat(2500),
    (terminal, edit screen) => {
      terminal.add("{ctrl_home}{ctrl_n}".bytes)
      wait_for(terminal, edit screen, "Tagged 5,000 names")
    },
  )

  tagged = story + "[Zoë Lund #9000] came. Then [Zoë #9000] left. ".repeat(2500)
  if io.read_text("hale.txt") != tagged { panic("the story wasn't saved as it was tagged") }
}

fn main() {
  type_into_long_story()
  export_thousand("cousins")
  export_thousand("brothers")
  export_chain_of_births()
  tag_long_paragraph()
}
