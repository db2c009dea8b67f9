// Recognizes the facts in a sentence. A misread sentence would narrow a range wrongly, and an
// unread one only leaves it wide, so wherever words could be taken in two ways, they're left
// unread.
//
// A sentence is a row of clauses. A clause has an optional opening ("In 1845,"), its subjects, and
// one or more predicates, each with details such as a date and an age. These parts read it:
// - qualifiers runs first, and takes out words such as "at the latest".
// - clauses goes along the row, with noun_phrases for people, predicates for verbs and details for
//   what follows those. scenes turns a clause into facts, and unread passes over all else.
// - relations, parents, leads and couples say how people are related.
// - other_years, burials and strangers notice a year or an age that isn't what it seems.
// - ties, named_events and counting date one event from another.
// - referents and trials say who a pronoun is.
// - reader has what they all remember.
part burials
part clauses
part counting
part couples
part details
part leads
part named_events
part noun_phrases
part other_years
part parents
part predicates
part qualifiers
part reader
part referents
part relations
part scenes
part strangers
part ties
part trials
part unread

import ./close_kin { CloseKin }
import ./dates { Age, Date }
import ./facts { Event, Fact }
import ./gaps { Direction, Gap }
import ./guesses
import ./kinship { Kinship, Term }
import ./life_words { baptism_verbs, born_words, death_phrases, died_words }
import ./limits { Range }
import ./numbers { is_count }
import ./people { Mention, Person, Sex }
import ./pronouns { Context, Mentioned, Who }
import ./syntax {
  begins_noun, clause_breaks, clause_links, detail_stops, ends_part, ends_phrase,
  is_any_preposition, is_at_clause, is_at_clause_verb, is_at_comma_before_verb, is_at_person,
  is_at_predicate, is_at_thing, is_at_verb_form, is_be, is_verb, last_stop, prepositions,
  skip_time_words,
}
import ./titles
import ./told { Told }
import ./words { Cursor, Leeway, Passage, Token, months, time_words, word_set }

pub type Occasion =
  | wedding(Person, Person)
  | burial(Person)
  | census
  // When this person did what several are said to have done.
  | own(Person)
  // Any other moment, and the first person who is known to have been there.
  | other(Person)

// What the writer may want to know about how a sentence was read.
pub type Remark =
  // This word makes the sentence doubtful or negative, so none of it was read.
  | hedged(Text)
  // These words make the sentence's years and ages uncertain, so only the rest of it was read.
  | uncertain(Text)
  // They do the same to its gaps, and to the order of its events.
  | uncertain_gaps(Text)
  // This looks like a clue, but it's in no fact.
  | unused(Text)
  // "A and B married" wasn't taken to mean each other.
  | two_weddings
  // A kinship phrase was among too many people to be read.
  | crowd
  | pronoun(Text, Person)
  | unclear_pronoun(Text)
  // It isn't clear which event this gap counts from.
  | unclear_gap(Text)

// Whether a burial or a wife that's spoken of is the subject's own.
type Whose = own | anothers | unclear

// What was recognized in a sentence.
pub data Reading {
  facts: List<Fact>,
  remarks: List<Remark>,
  // The event of the sentence before that a gap counts from, and what that adds to that one's
  // facts.
  counts_from: Event?,
  released: List<Fact>,
}

const hedges = word_set(
  "? 't not never cannot nor neither perhaps maybe possibly probably presumably supposedly "
    + "reportedly allegedly apparently likely unlikely may might could would should if whether "
    + "unless either respectively said believed thought claimed claims rumoured rumored wrongly "
    + "mistakenly wrong false untrue doubtful doubted adopt adopts adopted adopting adoption "
    + "adoptive foster fostered fostering"
)

pub fn Reader.read(edit self, passage: Passage) -> Reading {
  from passage

  @begin_sentence(passage)
  if find_hedge(passage.tokens) is some(hedge) {
    @draft.remarks.push(:hedged(hedge))
    @context.current.has_stranger = true
    @tell_unread(0)
  } else {
    @sentence.ruled_out = @find_ruled_out()
    @clauses()
    @withdraw_false_couples()
    if not @heed_doubt(passage) { @state_ties() }
  }

  @paragraph.kin.add(@draft.found)
  @add_unread_kin()
  for fact in @draft.found {
    if fact is :sex(person, sex) and not @story.sexes.has(person) { @story.sexes[person] = sex }
  }

  Reading {
    facts: replace(edit @draft.found, []),
    remarks: replace(edit @draft.remarks, []),
    counts_from: @sentence.counts_from.take(),
    released: replace(edit @sentence.released, []),
  }
}

// Returns whether a word of doubt has left the sentence's years, ages and gaps unread.
fn Reader.heed_doubt(edit self, passage: Passage) -> Bool {
  has_number = passage.tokens.any(token => numbers.is_number(token.word))
  has_tie = not @draft.pending_ties.is_empty() or @draft.found.any(fact => fact is :tied(..))
  if not (has_number or has_tie) { return false }
  doubt = (passage.doubt else guesses.find(passage.tokens)) else return false

  @draft.found.retain(fact => fact is not :dated(..) | :tied(..) | :aged(..) | :alive(..))
  @draft.pending_ties.clear()
  @tell_unread(0)
  if has_number { @draft.remarks.push(:uncertain(doubt)) }
  if has_tie { @draft.remarks.push(:uncertain_gaps(doubt)) }
  true
}

fn find_hedge(tokens: [Token]) -> Text? {
  for at, token in tokens {
    if hedges.has(token.word) and not (token.word == "may" and token.is_capitalized) {
      return if token.word == "'t" { "n't" } else { token.word }
    }

    if token.word != "name" { continue }
    cursor = Cursor { tokens, at }
    if (cursor.behind(2), cursor.behind(1)) == ("all", "but") { return "in all but name" }
    if (cursor.behind(1), cursor.peek(1)) == ("in", "only") { return "in name only" }
  }

  none
}
