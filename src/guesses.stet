// Notices words that make a sentence's years and ages a guess, without saying how far off they are.
import ./numbers
import ./words { Cursor, Phrases, Token, word_set }

const doubts = Phrases.of(
  "guess, guessed, guessing, guesswork, estimate, estimated, estimation, approximate, "
    + "approximation, reckon, reckoned, reckoning, think, believe, suppose, presume, presumed, "
    + "seem, seems, seemingly, reputedly, uncertain, unsure, unconfirmed, unverified, "
    + "thereabouts, more or less, plus or minus, give or take, ±, + / -, and upwards, at best, "
    + "at the outside, at the soonest, at the oldest, at the youngest, earliest possible, "
    + "latest possible, i assume, i suspect, i imagine, i gather, i expect, i recall, i remember, "
    + "it appears, they say, some say, memory serves, far as i, far as we, far as is known, "
    + "guesses, estimates, reckons, thinks, believes, legend, tradition, hearsay, rumour, rumor"
)

// These have other meanings, so they only count alone between marks, as in "1820 (circa)".
const lone_doubts = word_set(
  "about around circa c ca abt est say assumed calculated inferred latest earliest min minimum "
    + "max maximum"
)

// Returns a sentence's first words of doubt.
pub fn find(tokens: [Token]) -> Text? {
  for at, token in tokens {
    cursor = Cursor { tokens, at }
    follows_word = tokens.get(at - 1) is some(previous) and not previous.is_mark()
    if lone_doubts.has(token.word) and not follows_word and cursor.is_mark(1) { return token.word }

    // "At Guess Farm" is a place.
    is_name = follows_word and token.is_capitalized and token.word != "i"
    phrase = doubts.at(cursor) else continue
    if not (is_name or is_valuation(cursor) or is_place(phrase, cursor)) { return phrase }
  }

  none
}

// "An estate estimated at £500" and "an estimated 40 acres" have a number of their own.
fn is_valuation(cursor: Cursor) -> Bool {
  next = cursor.peek(if cursor.peek(1) == "at" { 2 } else { 1 })
  is_amount = next is "£" | "$" | "€" or numbers.is_count(next)
  cursor.peek() == "estimated" and is_amount
}

// "At the oldest" is a doubt, but "at the oldest farm" is a place.
fn is_place(phrase: Str, cursor: Cursor) -> Bool {
  end = cursor.after(phrase.count(" ") + 1)
  phrase.starts_with("at ") and not end.is_mark() and end.peek() is not "in" | "on" | "and" | "when"
}
