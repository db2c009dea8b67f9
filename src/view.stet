// What the screen shows, and what each key does.
import extra/term_ui as ui
import extra/tui { Style, StyledRange }
import ./app { App }
import ./page

const muted = Style { dim: true }

// This runs again after every key or timer, so it changes the story only inside a handler.
pub fn show(edit app: App) {
  ui.panel(copy app.name, height: :fill, () => story_page(edit app))
  save_warning(app)
  ui.label("^Q quit", style: muted)
  ui.intercept_keys(event => {
    if event is :key(:char('q' | 'c'), :ctrl) {
      ui.quit()
      return true
    }

    app.write(event)
  })
}

fn save_warning(app: App) {
  style = Style { color: :red, bold: true }
  match app.saving {
    :saved => {}
    :in_spare(name, reason) => ui.text("Saving to {name} instead: {reason}", style: style)
    :unsaved(reason) => ui.text("NOT SAVED: {reason}", style: style)
  }
}

fn story_page(edit app: App) {
  ui.with_size((columns, height) => {
    text = app.findings.story.text
    caret = app.caret()
    rows = app.page.fit(text, caret, columns, height)
    styles = story_styles(app, rows[0].start, rows[rows.size - 1].end)
    ui.canvas((edit frame) => {
      for at, row in rows {
        frame.put_row(
          0,
          at,
          tui.styled_runs(tui.without_line_break(text[row.start..row.end]), styles, row.start),
        )
      }

      caret_row = page.row_of(rows, caret)
      frame.cursor = (min(rows[caret_row].column_of(text, caret), columns - 1), caret_row)
    })

    ui.on_event(event => {
      :mouse(mouse) = event else return false
      match mouse.act {
        :press(:left) => if rows.get(mouse.row) is some(row) {
          app.move_to(row.offset_at(app.text(), mouse.column))
        }
        :scroll_up => app.move_down(-1)
        :scroll_down => app.move_down(1)
        else => return false
      }

      true
    })
  })
}

// Returns the styles for the part of the story that's on the screen.
fn story_styles(app: App, start: Size, end: Size) -> List<StyledRange> {
  var styles = List<StyledRange>()
  mentions = app.findings.story.cast.mentions
  for mention in mentions[mentions.partition_point(it => it.tag.end <= start)..] {
    if mention.tag.start >= end { break }
    styles.push(StyledRange {
      start: mention.tag.start,
      end: mention.tag.end,
      style: Style { color: :cyan },
    })
  }

  styles
}
