// What the words at a place in a sentence are doing: being a verb, a preposition, a break, a thing
// or a person. Every part of the grammar asks this, and none of it depends on what's been read.
//
// Nothing here is sure what a verb is, so there are several tests, for different places:
// - `is_verb` goes by spelling alone. Use it where a verb is expected, as after a subject.
// - `is_at_verb_form` also takes "-ing", but not a name or an adjective. Use it to look along words
//   of any kind for where a verb's phrase begins.
// - `is_at_predicate` takes any plain word too, since a verb may be unknown. Use it only just after
//   a name, to ask whether that name may be a subject.
// - `is_at_clause_verb` is `is_at_predicate` after a tag, and elsewhere takes only what both of the
//   first two do. Use it to look along words for a verb that has a subject, as "-ing" hasn't.
import ./numbers { is_count }
import ./titles
import ./words { Cursor, Token, months, time_words, word_set }

const irregular_verbs = word_set(
  "was were is are had has have born wed became began bought brought built came drew fell fought "
    + "found gave given held kept left lost made met ran sent sold stood took taken went won wrote "
    + "written"
)

pub fn is_verb(word: Str) -> Bool {
  irregular_verbs.has(word) or (word.ends_with("ed") and word.size > 3 and word != "aged")
}

pub fn is_be(word: Str) -> Bool { word is "was" | "were" | "is" | "are" | "been" }

// This is false in "the meeting house" and "widowed sisters".
pub fn is_at_verb_form(cursor: Cursor) -> Bool {
  Token { word, is_capitalized, .. } = cursor.tokens[cursor.at]
  is_other = is_capitalized or prepositions.has(word) or word == "widowed"
  (is_verb(word) or word.ends_with("ing")) and not is_other and cursor.behind(1) is not "a" | "the"
}

// Any plain word after a name may be a verb, or lead to one, as in "grew up" and "soon left".
pub fn is_at_predicate(cursor: Cursor) -> Bool {
  word = cursor.peek()
  is_about_name = cursor.is_capitalized() or numbers.is_number(word) or word is "a" | "an" | "née"
  is_verb(word) or word == "then" or (is_at_thing(cursor) and not is_about_name)
}

// This is true at a known verb, and at one such as "grew" if it follows a tag.
pub fn is_at_clause_verb(cursor: Cursor) -> Bool {
  if cursor.behind(1).is_empty() { return is_at_predicate(cursor) }
  is_verb(cursor.peek()) and is_at_verb_form(cursor)
}

// Whether there's a verb form before the next break.
pub fn is_at_clause(start: Cursor) -> Bool {
  var cursor = copy start
  while not clause_breaks.has(cursor.peek()) and cursor.peek() != "who" {
    if is_at_verb_form(cursor) { return true }
    cursor.at += 1
  }

  false
}

// This is true where an aside ends. A "born" would begin another.
pub fn is_at_comma_before_verb(cursor: Cursor) -> Bool {
  cursor.peek() == "," and is_verb(cursor.peek(1)) and cursor.peek(1) != "born"
}

pub const prepositions = word_set(
  "in at on of to into from near by with without for as during about around between within under "
    + "over through via per against despite according following before after since until till upon "
    + "outside among amid"
)

const rarer_prepositions = word_set(
  "aboard board above across along behind below beneath beside beyond down inside off onto "
    + "opposite past round toward towards"
)

pub fn is_any_preposition(word: Str) -> Bool {
  prepositions.has(word) or rarer_prepositions.has(word)
}

// The reading of a clause stops at one of these, and starts again after it.
pub const clause_breaks = word_set(", ; : . — but when while where")

// A new clause may begin after one of these, even if it won't be read.
pub const clause_links = clause_breaks.union(
  word_set("and after before until since because so that which though although")
)

// Whether a word ends a phrase, as any break or joining word does.
pub fn ends_phrase(word: Str) -> Bool {
  clause_breaks.has(word)
    or word is "and" | "or" | "who" | "which" | "because" | "so" | "though" | "although"
}

// Whether a token ends a part of a sentence, which may have commas in it.
pub fn ends_part(token: Token) -> Bool {
  token.word is ";" | "and" | "but" | "when" | "while" | "who"
}

// Returns the place after the last token before `at` that's a stop.
pub fn last_stop(tokens: [Token], at: Size, is_stop: fn(Token) -> Bool) -> Size {
  tokens[..at].find_last_where(is_stop).map(stop => stop + 1) else 0
}

// A date that comes after one of these words may belong to something other than the predicate.
pub const detail_stops = word_set(
  "and or but so than that which who whom whose where when while he she they it after before since "
    + "until till prior because like unlike aged age again anniversary centenary memory "
    // These are verbs, as in "the mill rebuilt in 1850", but too rarely a predicate to be read as
    // one.
    + "begun blown broken burnt caught done drawn dug got grown hung known laid paid put rebuilt "
    + "seen shown struck sunk taught told torn"
)

const linking_words =
  word_set("though although however anyway apart given yet then i we my our the his her their")

// Whether the next word names or describes a thing, and doesn't carry the sentence on.
pub fn is_at_thing(cursor: Cursor) -> Bool {
  word = cursor.peek()
  is_link = prepositions.has(word) or detail_stops.has(word) or linking_words.has(word)
  not (cursor.is_mark() or word.is_empty() or is_link or is_verb(word) or word.ends_with("ing"))
}

pub fn begins_noun(token: Token) -> Bool {
  token.word is "a" | "an" | "the" | "his" | "her" | "their"
    or is_count(token.word)
    or (token.is_capitalized and token.word != "i")
}

// This is true at a tag, at "Mr" before one, and at "he" or "his".
pub fn is_at_person(cursor: Cursor) -> Bool {
  cursor.peek() is "" | "he" | "she" | "they" | "his" | "her" | "their"
    or cursor.mention(1) is not none and titles.short.has(cursor.peek())
}

const words_before_time = word_set("the that this same next following last a few some")

// Moves past words such as "the following spring" or "two years".
pub fn skip_time_words(edit cursor: Cursor) -> Bool {
  var ahead = copy cursor
  while words_before_time.has(ahead.peek()) or is_count(ahead.peek()) { ahead.at += 1 }
  is_time = time_words.has(ahead.peek()) or months.has(ahead.peek())
  if is_time { cursor.at = ahead.at + 1 }
  is_time
}
