import ./mistakes { Muddle, Notice }
import ./samples { tagged }

fn between(page: Str, start: Str, end: Str) -> Text {
  (_, some(rest)) = page.cut_text(start) else panic("the page has no {start}")
  rest.cut_text(end).0
}

// Returns what a browser would show.
fn shown(html: Str) -> Text {
  var text = "", is_in_tag = false
  for char in html.chars {
    if char is '<' | '>' { is_in_tag = char == '<' } else if not is_in_tag { text.push_char(char) }
  }

  for (entity, meaning) in [
    ("&lt;", "<"),
    ("&gt;", ">"),
    ("&quot;", "\""),
    ("&#39;", "'"),
    ("&#13;", "\r"),
    ("&amp;", "&"),
  ] {
    text = text.replace(entity, meaning)
  }

  text
}

test "the export has the story, the tree, the years and what's unresolved" {
  text = "A was born in 1820 to B.\n\nB was born to A. C was 30 in 1851. C died in 1960.\n"
  page = render("Hales", Findings.of(tagged(text)))
  expect shown(between(page, `<div class="story">`, "</div>"))
    == "A1 was born in 1820 to B2.\n\nB2 was born to A1. C3 was 30 in 1851. C3 died in 1960.\n"
  expect shown(between(page, "<pre>\n", "</pre>"))
    == "B #2!  \n└─ A #1! b. 1820 \n\nC #3 b. 1820–1821 \n"
  expect page.contains("<td>C #3</td><td>1820–1821</td><td>1960</td>")

  contradictions = shown(between(page, "Unresolved contradictions", "<h2>"))
  expect contradictions.contains("B #2 would be their own ancestor")
  expect contradictions.contains("[A #1] was born in 1820 to [B #2].")
  expect contradictions.contains("[B #2] was born to [A #1].")
  expect between(page, "<h2>Doubts", "</html>").contains("C #3 would have been alive after")
}

test "a resolved contradiction is gone from the export" {
  page = render("Hales", Findings.of(tagged("A was born to B. B was born to C.")))
  expect between(page, "Unresolved contradictions", "<h2>").contains("None.")
}

test "a sentence on two lines is quoted whole" {
  page = render("Hales", Findings.of("[Tom #1] was born\nin 1820. [Tom #1] was 10 in 1851."))
  notices = notices_in(between(page, "Unresolved contradictions", "<h2>"), is_doubt: false)
  expect notices.map(it => it.sentences)
    == [["[Tom #1] was born in 1820.", "[Tom #1] was 10 in 1851."]]
}

test "nothing that's written can become markup" {
  page = render("<script>", Findings.of("<script> [<script> #1] was the son of [<script> #1]."))
  expect not page.contains("<script")
}

test "every character of the story is exported" (before: Text, after: Text) {
  found = Findings.of("{before}[A #1]{after}")
  if found.story.cast.mentions.size == 1 {
    expect shown(between(render("", found), `<div class="story">`, "</div>")) == "{before}A1{after}"
  }
}

fn notices_in(html: Str, is_doubt: Bool) -> List<Notice> {
  html.split_text("<h3>").list()[1..].map(section => {
    sentences = section.split_text("<li>").list()[1..].map(item => shown(item.cut_text("</a>").0))
    Notice { headline: shown(section.cut_text("</h3>").0), sentences, is_doubt }
  })
}

test "the export has each of many mistakes once, with just its sentences" (seed: u64) {
  muddle = Muddle.new(seed)
  page = render("Hales", Findings.of(muddle.text))
  contradictions = notices_in(between(page, "Unresolved contradictions", "<h2>"), is_doubt: false)
  doubts = notices_in(between(page, "<h2>Doubts", "</html>"), is_doubt: true)
  muddle.expect_notices(contradictions + doubts)
  expect page.contains("Unresolved: {contradictions.size} contradiction")
}

test "a story with many mistakes is exported whole, with everyone, and its links work" (seed: u64) {
  text = Muddle.new(seed).text
  page = render("Hales", Findings.of(text))
  expect shown(between(page, `<div class="story">`, "</div>"))
    == text.replace("[", "").replace(" #", "").replace("]", "")

  tree = between(page, "<pre>", "</pre>")
  for rest in text.split_text(" #").list()[1..] {
    number = rest.cut(']').0
    expect page.count("<tr id='p{number}'><td>John Hale #{number}") == 1
    expect tree.contains("<a href='#p{number}'>John Hale #{number}")
  }

  for rest in page.split_text(`href="#s`).list()[1..] {
    (number, link) = (rest.cut('"').0, between(rest, ">", "</a>"))
    target = between(page, "<span id='s{number}'", "</span>")
    expect shown("<" + target) == link.replace("[", "").replace(" #", "").replace("]", "")
  }
}
