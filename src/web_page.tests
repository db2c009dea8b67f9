import ./samples { tagged }

fn between(page: Str, start: Str, end: Str) -> Text {
  (_, some(rest)) = page.cut_text(start) else panic("the page has no {start}")
  rest.cut_text(end).0
}

// Returns what a browser would show.
fn shown(html: Str) -> Text {
  var text = "", is_in_tag = false
  for char in html.chars {
    if char is '<' | '>' { is_in_tag = char == '<' } else if not is_in_tag { text.push_char(char) }
  }

  for (entity, meaning) in [
    ("&lt;", "<"),
    ("&gt;", ">"),
    ("&quot;", "\""),
    ("&#39;", "'"),
    ("&#13;", "\r"),
    ("&amp;", "&"),
  ] {
    text = text.replace(entity, meaning)
  }

  text
}

test "the export has the story, the tree, the years and what's unresolved" {
  text = "A was born in 1820 to B.\n\nB was born to A. C was 30 in 1851. C died in 1960.\n"
  page = render("Hales", Findings.of(tagged(text)))
  expect shown(between(page, `<div class="story">`, "</div>"))
    == "A1 was born in 1820 to B2.\n\nB2 was born to A1. C3 was 30 in 1851. C3 died in 1960.\n"
  expect shown(between(page, "<pre>\n", "</pre>"))
    == "B #2!  \n└─ A #1! b. 1820 \n\nC #3 b. 1820–1821 \n"
  expect page.contains("<td>C #3</td><td>1820–1821</td><td>1960</td>")

  contradictions = shown(between(page, "Unresolved contradictions", "<h2>"))
  expect contradictions.contains("B #2 would be their own ancestor")
  expect contradictions.contains("[A #1] was born in 1820 to [B #2].")
  expect contradictions.contains("[B #2] was born to [A #1].")
  expect between(page, "<h2>Doubts", "</html>").contains("C #3 would have been alive after")
}

test "a resolved contradiction is gone from the export" {
  page = render("Hales", Findings.of(tagged("A was born to B. B was born to C.")))
  expect between(page, "Unresolved contradictions", "<h2>").contains("None.")
}

test "nothing that's written can become markup" {
  page = render("<script>", Findings.of("<script> [<script> #1] was the son of [<script> #1]."))
  expect not page.contains("<script")
}

test "every character of the story is exported" (before: Text, after: Text) {
  found = Findings.of("{before}[A #1]{after}")
  if found.story.cast.mentions.size == 1 {
    expect shown(between(render("", found), `<div class="story">`, "</div>")) == "{before}A1{after}"
  }
}
