// The words for being born, being baptised and dying. Those for a burial are in burials.stet.
import ./words { Cursor, word_set }

// Each with its short form. These are all that an aside takes, as in "A (b. 1820, died 1890)".
pub const born_words = ["born", "b"]
pub const died_words = ["died", "d"]

pub const baptism_verbs = word_set("baptised baptized christened")

// The whole verb of a death that something else is dated by, as in "when their father died".
pub const death_phrases = ["died", "passed away", "was killed"]

// Moves past a predicate's verb for dying. Its "was" has been passed already, if it `has_be`.
pub fn accept_dying(edit cursor: Cursor, has_be: Bool) -> Bool {
  cursor.accept_any(died_words)
    or cursor.accept("passed away")
    or (has_be and cursor.accept("killed"))
}

// This is true of "death", and of the last word of each of the `death_phrases`.
pub fn ends_death(word: Str) -> Bool { word is "died" | "away" | "killed" | "death" }

// Whether it's the plain verb or noun for either.
pub fn is_birth_or_death(word: Str) -> Bool { word is "born" | "died" | "birth" | "death" }
