// Judges from the words beside a name whether it's only part of another, as in "John Webb".
import unicode
import ./names
import ./numbers
import ./words { is_in_word, months, time_words, word_set }

// `before` and `after` are the plain words on each side, as far as a tag or the paragraph's edge.
pub fn is_inside_one(before: Str, name: Str, after: Str) -> Bool {
  is_possessive = after.starts_with("'") or after.starts_with("’")
  has_earlier_part(before, is_possessive) or has_later_part(name, after) or has_suffix(after)
}

// This is true of the "May" in "in May", "3 May" and "May 1850".
pub fn is_month(before: Str, name: Str, after: Str) -> Bool {
  (previous, next) = (last_word(before).1, next_word(after).0)
  months.has(name.lower_ascii())
    and (previous.lower_ascii() == "in"
      or numbers.is_day(previous)
      or next.get(0) is some('0'..='9'))
}

fn has_earlier_part(before: Str, is_possessive: Bool) -> Bool {
  (line, gap) = unicode.split_suffix_where(before, char => char.is_space())
  (earlier, word) = last_word(line.trim_suffix("."))
  key = word.lower_ascii()
  if not is_capitalized(word) or (line.ends_with(".") and not words.is_abbreviation(key, ".")) {
    return false
  }

  // "Mrs John Hale" is his wife, and "Young John" may be his son.
  if key is "mrs" | "st" | "saint" | "old" | "young" | "little" { return true }
  if not may_be_name(word) or names.is_title(word) { return false }

  // There's a place in "At Otley John died", but not in "looked at Mary Ann" or "At Mary Ann's".
  previous = last_word(earlier).1
  is_place =
    previous is "At" | "In" | "Near" or (previous is "at" | "in" | "near" and gap.has('\n'))
  if is_place and not is_possessive { return false }

  // A heading or a note may end in a whole name, but a first name is waiting for the rest.
  not gap.has('\n') or not (may_be_name(previous) or earlier.is_empty() or earlier.ends_with("\n"))
}

fn has_later_part(name: Str, after: Str) -> Bool {
  (word, rest) = next_word(after)
  if particles.has(word) { return is_capitalized(next_word(rest).0) }
  (gap, _) = unicode.split_prefix_where(after, char => char.is_space())
  if gap.has('\n') { return unicode.words(name).size == 1 and may_be_name(word) }
  is_capitalized(word) and word != "I"
}

// These tell namesakes apart, as does the number of a tag that has lost a bracket.
fn has_suffix(after: Str) -> Bool {
  (_, suffix) =
    unicode.split_prefix_where(after.trim_prefix(","), char => char.is_space() or char is '(' | '[')
  (word, rest) = next_word(suffix)
  suffixes.has(word.lower_ascii())
    or (word == "the" and next_word(rest).0.lower_ascii() is "elder" | "younger")
    or after.starts_with(" #")
}

// The word is empty if a mark comes first.
fn next_word(text: Str) -> (Str, Str) {
  (_, rest) = unicode.split_prefix_where(text, char => char.is_space())
  unicode.split_prefix_where(rest, is_in_word)
}

fn last_word(text: Str) -> (Str, Str) {
  (rest, _) = unicode.split_suffix_where(text, char => char.is_space())
  unicode.split_suffix_where(rest, is_in_word)
}

fn is_capitalized(word: Str) -> Bool {
  word.chars.first() is some(first) and unicode.is_upper(first)
}

fn may_be_name(word: Str) -> Bool { is_capitalized(word) and not is_common(word) }

pub fn is_common(word: Str) -> Bool { common_words.has(word.lower_ascii()) }

pub const particles = word_set("de du la le van von ap")
const suffixes = word_set("jr jnr jun junr junior sr snr sen senr senior")

// These may have a capital without being anyone's name.
const common_words = months
  .union(time_words)
  .union(
    word_set(
      "a an the this that these those i he she it we they his her its my our their there here and but "
        + "or nor so yet if unless because although though while whilst when whenever where whether why "
        + "how what which who once as like unlike at in on of to by for from with without near about "
        + "after before since until till upon during despite besides both either neither only even also "
        + "not no yes then now next later earlier soon afterwards afterward thereafter meanwhile today "
        + "yesterday again first last finally eventually subsequently previously originally formerly "
        + "initially lastly presently suddenly sometimes often usually always never still however thus "
        + "therefore hence consequently nevertheless moreover instead otherwise indeed together perhaps "
        + "maybe possibly probably presumably apparently evidently certainly clearly surely sadly "
        + "happily luckily fortunately unfortunately tragically poor dear baby son daughter husband "
        + "wife was were is did does had has could would should might"
    )
  )
