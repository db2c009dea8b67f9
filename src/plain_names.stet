// Finds where a paragraph names someone in plain words, so that they can all be tagged at once.
import unicode
import ./kin_names
import ./longer_names
import ./names
import ./people { Cast, Mention, Person }
import ./tags
import ./words { is_in_word }

pub data Span { start: Size, end: Size }

// Returns the lines around an offset, up to a blank one on each side.
pub fn paragraph_at(text: Str, offset: Size) -> Span {
  var start = 0, at = 0
  for line in text.split_inclusive('\n') {
    if unicode.trim(line).is_empty() {
      if at > offset { break }
      start = at + line.size
    }

    at += line.size
  }

  Span { start, end: at }
}

// Why words that match a name may not be that person.
pub type Doubt =
  // The name also fits this person, who is tagged in the paragraph.
  | namesake(Person)
  | longer_name
  | month
  // A tag can't hold a line break.
  | on_two_lines

// A name that follows a word such as "son". If it's a namesake's, any of the others may be too.
pub data Relative { word: Span, name: Span }

// What was found in the paragraph of a tag.
pub data Found {
  paragraph: Span,
  // The names that were looked for.
  sought: List<Text>,
  // The ones to tag, in order.
  spans: List<Span> = [],
  // The ones to leave as they are.
  left: List<(Span, Doubt)> = [],
  // Others in the story whom a name that's to be tagged might mean.
  namesakes: List<Person> = [],
  // If there's one of these, nothing is to be tagged.
  relative: Relative? = none,
}

pub fn find(text: Str, cast: Cast, mention: Mention) -> Found {
  paragraph = paragraph_at(text, mention.tag.start)
  nearby = cast.mentions.filter(it => paragraph.start <= it.tag.start < paragraph.end)
  others = Set.of(nearby.map(it => it.person)).keys().filter(it => it != mention.person)
  sought = names.of(cast, mention.person)
  rivals = sought.map(name => {
    others.first_where(other => cast.labels[other].any(label => names.fits(name, label)))
  })

  var found = Found { paragraph, sought }, used = Set<Text>()
  for plain in between_tags(paragraph, nearby) {
    for (span, name) in matches_in(text, plain, sought) {
      if doubt_about(text, plain, span, rivals[name]) is some(doubt) {
        found.left.push((span, doubt))
      } else {
        found.spans.push(span)
        used.add(sought[name])
      }
    }
  }

  if first_relative(text, cast, found) is some(relative) {
    return Found { paragraph, sought, relative }
  }

  found.namesakes = namesakes_of(cast, mention.person, used.keys())
  found
}

// Returns the first name that's to be tagged and that follows a word for a relative.
fn first_relative(text: Str, cast: Cast, found: Found) -> Relative? {
  lower = text.lower_ascii()
  tokens = words.split(text, lower, cast.mentions)
    .flat_map(passage => passage.tokens)
    .filter(token => found.paragraph.start <= token.start < found.paragraph.end)
  word_before = kin_names.find(tokens)
  name = try found.spans.first_where(span => word_before.has(span.start))
  word = tokens[word_before[name.start]]
  Relative { word: Span { start: word.start, end: word.end }, name }
}

// `rival` is someone else in the paragraph whom the name fits.
fn doubt_about(text: Str, plain: Span, span: Span, rival: Person?) -> Doubt? {
  name = text[span.start..span.end]
  (before, after) = (text[plain.start..span.start], text[span.end..plain.end])
  if longer_names.is_inside_one(before, name, after) { return :longer_name }
  if longer_names.is_month(before, name, after) { return :month }
  if rival is some(person) { return :namesake(person) }
  if name.has('\n') { :on_two_lines } else { none }
}

// Someone who has only been tagged as "John" may be a John Hale too.
fn namesakes_of(cast: Cast, person: Person, used: [Text]) -> List<Person> {
  List.filled_by(cast.size(), other => Person(other)).filter(other => {
    other != person and used.any(name => {
      names.fits(cast.name(other), name) or cast.labels[other].any(label => names.fits(name, label))
    })
  })
}

fn between_tags(paragraph: Span, mentions: [Mention]) -> List<Span> {
  var spans = List<Span>(), start = paragraph.start
  for mention in mentions {
    spans.push(Span { start, end: mention.tag.start })
    start = mention.tag.end
  }

  spans + [Span { start, end: paragraph.end }]
}

// Returns each match, with the position of the first name in the list that it matches.
fn matches_in(text: Str, within: Span, sought: [Text]) -> List<(Span, Size)> {
  var matches = List<(Span, Size)>(), free = within.start
  for start in within.start..within.end {
    for at, name in sought {
      if start >= free and match_at(text[..within.end], start, name) is some(end) {
        matches.push((Span { start, end }, at))
        free = end
      }
    }
  }

  matches
}

// Returns where the name ends if it's here as whole words, however they're spaced.
fn match_at(text: Str, start: Size, name: Str) -> Size? {
  if text.get(start) != name.get(0) { return none }
  var rest = text[start..]
  for at, word in unicode.words(name) {
    (gap, next) = unicode.split_prefix_where(rest, char => char.is_space())
    if at > 0 and gap.is_empty() { return none }
    rest = try next.strip_prefix(word)
  }

  if ends_in_word(text[..start]) or goes_on_with_word(rest) { return none }
  text.size - rest.size
}

// These make one word of "Mary-Ann" and "O'Neil".
fn is_joiner(char: Char) -> Bool {
  char is '-' | '\u{2010}' | '\u{2011}' | '\u{ad}' | '\'' | '’'
}

fn ends_in_word(before: Str) -> Bool {
  var rest = before
  last = rest.next_back() else return false
  is_in_word(last) or (is_joiner(last) and rest.next_back() is some(char) and is_in_word(char))
}

// This is false of "'s".
fn goes_on_with_word(after: Str) -> Bool {
  var rest = after
  first = rest.next_char() else return false
  if not is_joiner(first) { return is_in_word(first) }
  (joined, _) = unicode.split_prefix_where(rest, is_in_word)
  not joined.is_empty() and not (first is '\'' | '’' and joined is "s" | "S")
}

// Returns the part of a text that's `within`, with a tag around each span.
pub fn with_tags(text: Str, within: Span, spans: [Span], number: Int) -> Text {
  // Every word is kept, in its place, and only brackets and the number are added.
  claim result.bytes == bracketed(text.bytes, within.start, within.end, spans, " #{number}]".bytes)

  var tagged = "", at = within.start
  for done, span in spans {
    invariant tagged.bytes
      == bracketed(text.bytes, within.start, at, spans[..done], " #{number}]".bytes)

    tagged.add(text[at..span.start])
    tagged.add(tags.written(text[span.start..span.end], number))
    at = span.end
  }

  tagged + text[at..within.end]
}

// The text from `start` to `end`, with "[" before each span and `closing` after it.
spec fn bracketed(text: [u8], start: Int, end: Int, spans: [Span], closing: [u8]) -> [u8] {
  last = spans.last() else return stretch(text, start, end)
  bracketed(text, start, last.start, spans[..spans.size - 1], closing)
    + ['[']
    + stretch(text, last.start, last.end)
    + closing
    + stretch(text, last.end, end)
}

spec fn stretch(text: [u8], start: Int, end: Int) -> [u8] {
  if 0 <= start <= end <= text.size { text[start..end] } else { [] }
}

// Returns where a caret that's on a tag belongs once the spans are tagged.
pub fn caret_after(caret: Size, spans: [Span], number: Int) -> Size {
  moved = caret + spans.count(span => span.start < caret) * tags.written("", number).size

  // A caret between two tags counts as on the first, so it steps inside its own.
  if spans.any(span => span.end == caret) { moved + 1 } else { moved }
}

// Returns the message for the writer. `text` is the story before it's tagged.
pub fn Found.report(self, text: Str, cast: Cast, person: Person) -> Text {
  title = cast.title(person)
  if @sought.is_empty() { return "Nothing to tag: {title} has no name to look for." }
  if @relative is some(Relative { word, name }) {
    return "Nothing was tagged. Tag the “{name.quote(text)}” after “{word.quote(text)}” first, "
      + "as it may be someone else."
  }

  if @spans.is_empty() and @left.is_empty() {
    return "Nothing to tag: this paragraph has no plain “{@sought.join("” or “")}”."
  }

  var report = if @spans.is_empty() {
    "Nothing was tagged."
  } else {
    "Tagged {@spans.size.with_noun("name")} as {title}."
  }

  for doubt, left in @left.group_by(it => it.1) {
    matched = Set.of(left.map(((span, _)) => span.quote(text)))
    report.add(" Left {left.size} (“{matched.keys().join("”, “")}”) {doubt.reason(cast)}.")
  }

  if @namesakes.first() is some(first) {
    more = if @namesakes.size > 1 { ", among others" } else { "" }
    report.add(" Please check, as the story also has {cast.title(first)}{more}.")
  }

  report
}

// Returns its words on one line.
fn Span.quote(self, text: Str) -> Text { text[@start..@end].words().list().join(" ") }

fn Doubt.reason(self, cast: Cast) -> Text {
  match self {
    :namesake(other) => "that could be {cast.title(other)}, who is in this paragraph too"
    :longer_name => "that may be part of a longer name"
    :month => "that may be the month"
    :on_two_lines => "split by a line break, which a tag can't hold"
  }
}
