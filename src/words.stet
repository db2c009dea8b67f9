// Splits a story into sentences, and those into the tokens that the grammar reads.
import unicode
import ./people { Mention }
import ./titles

pub data Token {
  start: Size,
  end: Size,
  // A word or a number in lower case, a mark of punctuation, or `'s`. It's empty for a tag.
  word: Str,
  // The position of a tag among the story's mentions.
  mention: Size? = none,
  is_capitalized: Bool = false,
  // For part of a date or an age, what the sentence's other words say about it.
  leeway: Leeway = Leeway {},
}

// How far the truth may be from a number.
pub data Leeway { is_about: Bool = false, may_be_less: Bool = false, may_be_more: Bool = false }

pub fn Leeway.joined(self, other: Leeway) -> Leeway {
  Leeway {
    is_about: @is_about or other.is_about,
    may_be_less: @may_be_less or other.may_be_less,
    may_be_more: @may_be_more or other.may_be_more,
  }
}

// Whether it's punctuation, and not a word, a number or a tag.
pub fn Token.is_mark(self) -> Bool {
  @word.bytes.decode_char(0) is some((char, _)) and not is_word_char(char)
}

pub data Passage {
  start: Size,
  end: Size,
  tokens: List<Token>,
  follows_blank_line: Bool,
  // Words that were taken out of `tokens`, and that leave its years and ages in doubt.
  doubt: Text? = none,
}

const byte_order_mark: Char = '\u{feff}'

// `lower` is the text with its ASCII letters in lower case, which the tokens borrow.
pub fn split(text: Str, lower: Str, mentions: [Mention]) -> List<Passage> {
  require lower.size == text.size

  var passages = List<Passage>(), next_mention = 0, at = 0
  var previous_end = 0, has_stopped = false, follows_period = false
  while text.bytes.decode_char(at) is some((char, char_size)) {
    var token = Token { start: at, end: at + char_size, word: lower[at..at + char_size] }
    if mentions.get(next_mention) is some(mention) and mention.tag.start == at {
      token = Token { start: at, end: mention.tag.end, word: "", mention: next_mention }
      next_mention += 1
    } else if is_word_char(char) {
      end = word_end(text, at)
      token = Token { start: at, end, word: lower[at..end], is_capitalized: unicode.is_upper(char) }
    } else if char is '\'' | '’' and is_suffix(lower, token.end) {
      token.word = if lower[token.end] == 's' { "'s" } else { "'t" }
      token.end += 1
    } else if char is '\'' | '’' and follows_name_in_s(mentions[..next_mention], at) {
      token.word = "'s"
    } else if char.is_space() or char == byte_order_mark or is_inside_word(lower, at) {
      at = token.end
      continue
    }

    gap = text[previous_end..at]
    line_breaks = gap.count("\n")
    is_wrapped = line_breaks == 1
      and passages.last() is some(begun)
      and continues_line(begun.tokens, token, text[token.end..])
    has_ended = (has_stopped and not gap.is_empty())
      or (line_breaks > 0 and not is_wrapped)
      or ((follows_period or line_breaks > 0) and is_opener(token, text))
    if passages.is_empty() or has_ended {
      passages.push(Passage { start: at, end: at, tokens: [], follows_blank_line: line_breaks > 1 })
    }

    has_stopped = token.word is "." | "!" | "?" or (has_stopped and is_closer(token.word))
    is_abbreviated = is_abbreviation(token.word, text[token.end..])
    if is_abbreviated { token.end += 1 }
    follows_period =
      is_abbreviated or token.word == "." or (follows_period and is_closer(token.word))
    (at, previous_end) = (token.end, token.end)
    edit passage = passages[passages.size - 1]
    passage.end = token.end
    passage.tokens.push(token)
  }

  passages
}

fn is_word_char(char: Char) -> Bool {
  char is 'a'..='z' | 'A'..='Z' | '0'..='9' or (Int(char) > 127 and unicode.is_letter(char))
}

// An accent may be a character of its own, after its letter.
pub fn is_in_word(char: Char) -> Bool {
  is_word_char(char) or unicode.category(char) is :nonspacing_mark | :spacing_mark
}

fn word_end(text: Str, start: Size) -> Size {
  start + unicode.split_prefix_where(text[start..], is_word_char).0.size
}

// Whether an apostrophe is followed by just an s or a t.
fn is_suffix(lower: Str, at: Size) -> Bool { lower[at..word_end(lower, at)] is "s" | "t" }

// After a tag such as `[James #1]`, an apostrophe alone stands for "'s".
fn follows_name_in_s(passed: [Mention], at: Size) -> Bool {
  passed.last()?.tag is some(tag) and tag.end == at and tag.label.ends_with("s")
}

// Dropping such a hyphen makes "half-brother" read as "half brother" does.
fn is_inside_word(lower: Str, at: Size) -> Bool {
  lower[at] == '-' and lower.get(at - 1) is some('a'..='z') and lower.get(at + 1) is some('a'..='z')
}

// A line break ends a sentence, as after a heading, unless the sentence plainly goes on.
fn continues_line(so_far: [Token], next: Token, rest: Str) -> Bool {
  last = so_far[so_far.size - 1]
  is_open = open_words.has(last.word) or titles.short.has(last.word)

  // "In the 1851 census" goes on, but "The 1851 census" is a heading.
  is_in_census = last.word == "census" and so_far.last_items(4)[0].word is "in" | "at"

  // A line with a tag is seldom a heading, and a note with no period ends in a year or a name.
  is_prose = is_small(last) and so_far.any(token => token.mention is not none)
  is_in_date = last.word.to_int() is some(1..=31) and months.has(next.word)

  // "In 1820 in New" goes on with "York or a year later".
  is_in_place = last.is_capitalized
    and next.is_capitalized
    and (rest.starts_with(" or ") or rest.starts_with(", or "))
  is_open
    or is_in_place
    or is_in_census
    or is_prose
    or is_in_date
    or is_small(next)
    or next.word.get(0) is some('0'..='9')
    or next.word is "(" | "—"
}

// Whether a word begins a sentence after any period or line break, as "In" does after "N.Y."
fn is_opener(token: Token, text: Str) -> Bool {
  has_one_capital =
    token.is_capitalized and text.bytes[token.start + 1..token.end] == token.word.bytes[1..]
  if not has_one_capital { return false }
  next = text[token.end..].trim_start().chars.first()
  is_name_next = next is some(char) and (char == '[' or unicode.is_upper(char))
  openers.has(token.word) or (openers_unless_in_name.has(token.word) and not is_name_next)
}

const openers = word_set(
  "in on at by around about circa between from after before during since until within throughout "
    + "as when while then later afterwards soon shortly sometime eventually meanwhile he she they "
    + "it we his her their my our this that these there born baptised baptized married died buried"
)

// These may also begin a name, such as "The Hague" or "Seven Dials".
const openers_unless_in_name = word_set(
  "the early late next some several one two three four five six seven eight nine ten twenty"
)

fn is_small(token: Token) -> Bool {
  token.word.get(0) is some('a'..='z') and not token.is_capitalized
}

// No sentence or heading ends with one of these.
const open_words = word_set(
  ", ( 's the his her their my our of to in at on by for from with near about and or but that when "
    + "where while who if whether unless because although after before than as perhaps maybe "
    + "possibly probably not was were had"
)

fn is_closer(word: Str) -> Bool { word is "\"" | "'" | "”" | "’" | ")" }

// Whether the period after a word belongs to it, and so doesn't end the sentence.
pub fn is_abbreviation(word: Str, rest: Str) -> Bool {
  after = rest.strip_prefix(".") else return false
  if titles.short.has(word) { return true }
  if word == "approx" { return not begins_sentence(after.trim_start()) }
  is_short_form = (word.size == 1 and word[0].is_letter()) or short_forms.has(word)
  is_short_form and not after.trim_start().starts_with("[")
}

// "Approx." may end a sentence, but not in "approx. March 1820". Even without its capital, "at the
// latest, [John #1] died" is a new one.
fn begins_sentence(rest: Str) -> Bool {
  if months.has(rest[..word_end(rest, 0)].lower_ascii()) { return false }
  match rest.get(0) {
    some('A'..='Z' | '[') => true
    some('a'..='z') => rest.cut('.').0.contains(", [")
    else => false
  }
}

pub const months = word_set(
  "january february march april may june july august september october november december "
    + "jan feb mar apr jun jul aug sep sept oct nov dec"
)

pub const time_words = word_set(
  "time day days week weeks month months year years morning evening spring summer autumn winter "
    + "christmas easter monday tuesday wednesday thursday friday saturday sunday"
)

const short_forms: Set<Text> = word_set(
  "st mt co jr sr wm jno thos geo chas ca abt bef aft jan feb mar apr jun jul aug sep sept oct nov dec"
)

pub fn word_set(list: Str) -> Set<Text> { Set.of(list.words().map(word => Text(word))) }

// Phrases of one or more words, kept by their first so that a whole story is quick to search.
pub type Phrases { by_first_word: Map<Text, List<Text>> }

// The list has commas between its phrases.
pub fn Phrases.of(list: Str) -> Phrases {
  var by_first_word = Map<Text, List<Text>>()
  for phrase in list.split_text(", ") {
    by_first_word.get_or_insert(phrase.cut(' ').0, []).push(phrase)
  }

  Phrases { by_first_word }
}

// Returns the first phrase that comes next.
pub fn Phrases.at(self, cursor: Cursor) -> Text? {
  for phrase in try @by_first_word.get(cursor.peek()) {
    var ahead = copy cursor
    if ahead.accept(phrase) { return phrase }
  }

  none
}

// A place in a sentence.
pub data Cursor { tokens: [Token], at: Size = 0 }

// Returns the word that's this far ahead. Past the end, that's a period.
pub fn Cursor.peek(self, ahead: Size = 0) -> Str { @tokens.get(@at + ahead)?.word else "." }

// Returns the word that's this far back. Before the start, that's a period.
pub fn Cursor.behind(self, count: Size) -> Str { @tokens.get(@at - count)?.word else "." }

pub fn Cursor.after(self, count: Size) -> Cursor { Cursor { ..self, at: @at + count } }

pub fn Cursor.is_mark(self, ahead: Size = 0) -> Bool {
  @tokens.get(@at + ahead)?.is_mark() else true
}

pub fn Cursor.is_capitalized(self) -> Bool { @tokens.get(@at)?.is_capitalized == true }

pub fn Cursor.is_done(self) -> Bool { @at >= @tokens.size }

pub fn Cursor.mention(self, ahead: Size = 0) -> Size? { try @tokens.get(@at + ahead)?.mention }

// Moves past a word, or several with spaces between them, if they all come next.
pub fn Cursor.accept(edit self, phrase: Str) -> Bool {
  // Most tries fail here, without the cost of splitting the phrase.
  if @peek().get(0) != phrase.get(0) { return false }

  var count = 0
  for word in phrase.split(' ') {
    if @peek(count) != word { return false }
    count += 1
  }

  @at += count
  true
}

pub fn Cursor.accept_any(edit self, phrases: [Str]) -> Bool {
  // This is the reader's hottest loop, so the next word is only looked up once.
  first_byte = @peek().get(0)
  for phrase in phrases {
    if phrase.get(0) == first_byte and @accept(phrase) { return true }
  }

  false
}

pub fn Cursor.skip_any(edit self, phrases: [Str]) { _ = @accept_any(phrases) }

// Runs a parser, and goes back to where it started if it finds nothing.
pub fn Cursor.attempt<T: Owned>(edit self, parse: fn(edit Cursor) -> T?) -> T? {
  start = @at
  found = parse(edit self)
  if found is none { @at = start }
  found
}
