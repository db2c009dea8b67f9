fn shown(edit page: Page, text: Str, caret: Size, height: Size) -> List<Text> {
  page.fit(text, caret, 9, height).map(row => Text(text[row.start..row.end]))
}

test "words wrap, and an empty line has a row" {
  var page = Page.new()
  expect shown(edit page, "one two three\r\n\nfour\n", 0, 9)
    == ["one two ", "three", "", "four", ""]
}

test "it scrolls only when the caret would be out of view" {
  var page = Page.new()
  text = "a\nb\nc\nd\ne"
  expect shown(edit page, text, 8, 2) == ["d", "e"]
  expect shown(edit page, text, 6, 2) == ["d", "e"]
  expect shown(edit page, text, 2, 2) == ["b", "c"]

  // A taller page is filled.
  expect shown(edit page, text, 8, 9).size == 5
}

test "Up and Down keep their column past a short row" {
  var page = Page.new()
  text = "abcdé\nx\nabcdef"
  expect page.move_down(text, 6, 1) == 8
  expect page.move_down(text, 8, 1) == 14
  expect page.move_down(text, 14, -9) == 6
}

test "the caret is always on a row that's shown" (
  before: Text,
  after: Text,
  columns: u8,
  height: u8,
) {
  var page = Page.new()
  rows = page.fit(before + after, before.size, columns % 12, height % 5)
  row = rows[row_of(rows, before.size)]
  expect row.start <= before.size and (before.size <= row.end or before.ends_with("\r"))
}
