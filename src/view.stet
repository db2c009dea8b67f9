// What the screen shows, and what each key does.
import extra/term_ui as ui
import extra/tui { Style, StyledRange }
import ./app { App, Mode }
import ./chart
import ./page
import ./panels { muted }
import ./people { Person }
import ./picker { Picker }
import ./review

// On a smaller screen, the story needs all the room.
const columns_for_side = 72
const rows_for_reading = 16

const search_pause = 100ms

const help: Str = embed "help.txt"

// This runs again after every key or timer, so it changes the story only inside a handler.
pub fn show(edit app: App) {
  match copy app.mode {
    :writing | :picking(_) => desk(edit app)
    :viewing_relatives(person) => all_relatives(app, person)
    :reviewing(selected) => review.screen(app, selected)
    :reading_help => ui.panel("Help", height: :fill, () => ui.scroll("help", () => ui.text(help)))
  }

  save_warning(app)
  status_line(app)
  if app.mode is :picking(picker) { picker_dialog(app, picker) }

  // The timer is named for the caret, so the search waits for a pause in the typing.
  if app.is_searching() and ui.every("search {app.caret()}", search_pause) { app.continue_search() }
  ui.intercept_keys(event => handle_key(edit app, event))
}

// Returns false for a key that's left for main, or for a list that scrolls.
fn handle_key(edit app: App, event: tui.Event) -> Bool {
  app.notice.clear()
  match (event, copy app.mode) {
    (:key(:char('q' | 'c'), :ctrl), _) => ui.quit()
    (_, :picking(picker)) => app.choose(picker, event)
    (_, :writing) => return app.write(event)
    (:key(:escape, _), _) => app.mode = :writing
    (_, :reviewing(selected)) => return app.review(selected, event)
    (_, :viewing_relatives(_) | :reading_help) => return false
  }

  true
}

fn desk(edit app: App) {
  ui.with_size((columns, rows) => {
    ui.row(height: :fill, () => {
      ui.panel(copy app.name, width: :fill, () => story_page(edit app))
      if columns >= columns_for_side { ui.column(width: :percent(46), () => panels.relatives(app)) }
    })

    if rows >= rows_for_reading { panels.reading(app, :fixed(min(rows / 3, 9))) }
    review.summary(app, max_rows: max(rows / 7, 1))
  })
}

fn all_relatives(app: App, person: Person) {
  findings = app.findings.value
  rows = chart.relatives(findings, person)
  ui.panel(findings.title(person), height: :fill, () => {
    panels.life_years(findings, person)
    ui.scroll_list("relatives", rows.size, at => panels.chart_row(findings, rows[at], person))
  })
}

fn status_line(app: App) {
  if not app.notice.is_empty() { return ui.text(app.notice, style: Style { bold: true }) }
  ui.label(key_help(app.mode), style: muted)
}

fn key_help(mode: Mode) -> Str {
  match mode {
    :writing => "F1 help  @ tag  ^T retag  ^F family  ^P problems  ^E export  ^Z undo  ^Q quit"
    :picking(_) => "↑↓ choose  Enter tag  Esc close"
    :viewing_relatives(_) | :reading_help => "↑↓ scroll  Esc back"
    :reviewing(_) => "↑↓ problem  1-9 go to sentence  a-d retag  PgUp/PgDn scroll  Esc back"
  }
}

const picker_rows = 8

fn picker_dialog(app: App, picker: Picker) {
  findings = app.findings.value
  ui.dialog("picker", "Who is this?", width: :fixed(72), () => {
    ui.label("@{picker.query.replace("\n", " ")}▏", style: Style { bold: true })
    first = max((picker.selected else 0) + 1 - picker_rows, 0)
    for at, choice in picker.choices[first..].first_items(picker_rows) {
      line = match choice {
        :existing(person) => "{findings.title(person)}  {chart.summary(findings, person)}"
        :someone_new => "Someone new, called {picker.label()}"
      }

      ui.label(line, style: Style { reverse: picker.selected == first + at })
    }

    hidden = picker.choices.size - first - picker_rows
    if hidden > 0 { ui.label("and {hidden} more", style: muted) }
    ui.label(picker_hint(app, picker), style: muted)
  })
}

fn picker_hint(app: App, picker: Picker) -> Text {
  if app.picked_tag(picker) is some(tag) { return "Enter writes {tag}" }
  match picker.choices.last() {
    some(:someone_new) => "Press ↓ for someone in the story, or ↑ for someone new."
    some(:existing(_)) => "Press ↓ to choose, or type a name."
    none => "Type a name."
  }
}

fn save_warning(app: App) {
  style = Style { color: :red, bold: true }
  match app.saving {
    :saved => {}
    :in_spare(name, reason) => ui.text("Saving to {name} instead: {reason}", style: style)
    :unsaved(reason) => ui.text("NOT SAVED: {reason}", style: style)
  }
}

fn story_page(edit app: App) {
  ui.with_size((columns, height) => {
    text = app.findings.story.text
    caret = app.caret()
    rows = app.page.fit(text, caret, columns, height)
    styles = story_styles(app, rows[0].start, rows[rows.size - 1].end)
    ui.canvas((edit frame) => {
      for at, row in rows {
        frame.put_row(
          0,
          at,
          tui.styled_runs(tui.without_line_break(text[row.start..row.end]), styles, row.start),
        )
      }

      caret_row = page.row_of(rows, caret)
      if app.mode is :writing {
        frame.cursor = (min(rows[caret_row].column_of(text, caret), columns - 1), caret_row)
      }
    })

    ui.on_event(event => {
      (:mouse(mouse), :writing) = (event, app.mode) else return false
      match mouse.act {
        :press(:left) => if rows.get(mouse.row) is some(row) {
          app.move_to(row.offset_at(app.text(), mouse.column))
        }
        :scroll_up => app.move_down(-1)
        :scroll_down => app.move_down(1)
        else => return false
      }

      true
    })
  })
}

// Returns the styles for the part of the story that's on the screen.
fn story_styles(app: App, start: Size, end: Size) -> List<StyledRange> {
  var styles = List<StyledRange>()

  // Contradictions come first in the list, and a later style wins.
  for problem in reverse app.findings.problems {
    for at in problem.sentences {
      sentence = app.findings.story.sentences[at]
      if sentence.end <= start or sentence.start >= end { continue }
      style = Style { ..panels.severity_style(problem.severity), underline: true }
      styles.push(StyledRange { start: sentence.start, end: sentence.end, style })
    }
  }

  mentions = app.findings.story.cast.mentions
  for mention in mentions[mentions.partition_point(it => it.tag.end <= start)..] {
    if mention.tag.start >= end { break }
    styles.push(StyledRange {
      start: mention.tag.start,
      end: mention.tag.end,
      style: Style { color: :cyan },
    })
  }

  styles
}
