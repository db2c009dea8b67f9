// Wraps the story into rows, and keeps the caret's row in view. Only the paragraphs near the caret
// are wrapped, so a long story is as quick as a short one.
import unicode
import extra/tui

// A row's place in the text, without any line break.
pub data Row { start: Size, end: Size, ends_paragraph: Bool }

pub type Page {
  columns: Size = 80,
  height: Size = 24,
  // An offset in the first row that's shown.
  top: Size = 0,
  // The column that Up and Down aim for, and where they last left the caret.
  goal: (Size, Size)? = none,
}

pub fn Page.new() -> Page { Page {} }

pub fn Page.page_size(self) -> Size { max(@height - 1, 1) }

// Scrolls as little as will show the caret, and returns the rows to draw.
pub fn Page.fit(edit self, text: Str, caret: Size, columns: Size, height: Size) -> List<Row> {
  // The last column is kept for the caret.
  (@columns, @height) = (max(columns - 1, 1), max(height, 1))
  rows = @rows_near(text, caret)
  caret_row = row_of(rows, caret)
  filling = min(row_of(rows, @top), max(rows.size - @height, 0))
  first = filling.clamp(max(caret_row + 1 - @height, 0), caret_row)
  @top = rows[first].start
  copy rows[first..].first_items(@height)
}

// Returns at least a page of rows on each side of the caret, where the text has them.
fn Page.rows_near(self, text: Str, caret: Size) -> List<Row> {
  require text.is_boundary(caret)

  var start = caret, end = caret
  for _ in 0..=@height {
    start = text.bytes[..start].find_last('\n') else 0
    end = text.bytes[end..].find('\n').map(at => end + at + 1) else text.size
  }

  var rows = List<Row>()
  if start > 0 { start += 1 }
  for line in text[start..end].split('\n') {
    paragraph = line.trim_suffix("\r")
    var at = start
    for runs in tui.wrap([tui.Run { text: paragraph }], @columns) {
      size = runs.sum(run => run.text.size)
      if size > 0 {
        rows.push(Row {
          start: at,
          end: at + size,
          ends_paragraph: size == start + paragraph.size - at,
        })
      }

      at += size
    }

    if paragraph.is_empty() { rows.push(Row { start, end: start, ends_paragraph: true }) }
    start += line.size + 1
  }

  rows
}

// Returns the row that holds an offset, or the first if it's before them all.
pub fn row_of(rows: [Row], offset: Size) -> Size {
  rows.find_last_where(row => row.start <= offset) else 0
}

pub fn Row.column_of(self, text: Str, offset: Size) -> Size {
  tui.display_width(text[@start..offset])
}

// Returns the last place for the caret that's no further right than this column.
pub fn Row.offset_at(self, text: Str, column: Int) -> Size {
  var offset = @start
  for grapheme in unicode.graphemes(text[@start..@end]) {
    next = offset + grapheme.size

    // The end of a wrapped row is the start of the next.
    if @column_of(text, next) > column or (next == @end and not @ends_paragraph) { break }
    offset = next
  }

  offset
}

// Returns where the caret goes when it's moved down by at most a page, or up if that's negative.
pub fn Page.move_down(edit self, text: Str, caret: Size, count: Int) -> Size {
  rows = @rows_near(text, caret)
  from = row_of(rows, caret)
  column = match @goal {
    some((goal, offset)) if offset == caret => goal
    else => rows[from].column_of(text, caret)
  }

  moved = rows[(from + count).clamp(0, rows.size - 1)].offset_at(text, column)
  @goal = (column, moved)
  moved
}

pub fn Page.row_at(self, text: Str, caret: Size) -> Row {
  rows = @rows_near(text, caret)
  rows[row_of(rows, caret)]
}
