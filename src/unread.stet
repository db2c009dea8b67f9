// Passes over words that aren't understood, and points out the clues that are lost with them.
part of grammar

// After words that weren't understood, "and" may only be joining two nouns, and "when" may belong
// to another verb.
fn Reader.skip_to_break(edit self, is_leading: Bool = false) {
  while not @cursor.is_done() and not clause_breaks.has(@cursor.peek()) {
    @close_scene()
    if is_leading and end_of_both_ends(@cursor) is some(end) {
      while @cursor.at < end { @skip_word() }
    } else {
      @skip()
    }
  }
}

// Moves past something that's no part of a clause.
fn Reader.skip(edit self) {
  if end_of_date(@cursor) is some(end) {
    // The mark in "1776—1779" or "March 3, 1779" is no break.
    while @cursor.at < end { @skip_word() }
  } else if @objects(may_have_commas: false) is none {
    @skip_word()
  }

  // In "a friend of B, who died", it isn't clear who did.
  @sentence.last_object = none
  @drop_ages()
}

fn end_of_date(start: Cursor) -> Size? {
  if not (numbers.is_number(start.peek()) or months.has(start.peek())) { return none }
  var cursor = copy start
  _ = try dates.read_date(edit cursor, may_be_bare: true)
  cursor.at
}

fn Reader.skip_word(edit self) {
  word = @cursor.peek()
  is_unclear = word is "he" | "she" | "they"
    or (word is "his" | "her" | "their" and @names_relative())
    or @is_at_doubtful_pronoun()
  if is_unclear { @draft.remarks.push(:unclear_pronoun(word)) }
  if numbers.year_of(word) is not none or kinship.is_kin_word(word) {
    @draft.remarks.push(:unused(word))
  }

  if is_unclear or kinship.is_kin_word(word) or @is_at_untagged_name() {
    @context.current.has_stranger = true
  }

  if is_at_stranger(@cursor) { @context.current.has_bystander = true }
  if is_at_unread_time(@cursor) { @tell_unread(@cursor.at) }
  if @cursor.mention() is some(at) { @context.add_owner(@mentions[at].person) }
  @cursor.at += 1
}

// Whether a possessive pronoun is followed by words such as "cousin B".
fn Reader.names_relative(self) -> Bool {
  var ahead = Cursor { ..@cursor, at: @cursor.at + 1 }
  kinship.read_term(edit ahead) is not none and ahead.mention() is not none
}

const words_before_place = word_set("in at on near of from to the , 's")

// Any other first word of a sentence may be a name.
const first_words_not_names = word_set("in at on by after before according during later then when")

// A capital may begin a name, unless it seems to begin a place or the sentence.
fn Reader.is_at_untagged_name(self) -> Bool {
  token = @cursor.tokens[@cursor.at]
  previous =
    @cursor.tokens.get(@cursor.at - 1) else return not first_words_not_names.has(token.word)
  token.is_capitalized and not previous.is_capitalized and not words_before_place.has(previous.word)
}

fn Reader.drop_ages(edit self) {
  for (_, age) in replace(edit @draft.ages, []) { @drop_age(age) }
}

fn Reader.drop_age(edit self, age: Age) { @draft.remarks.push(unused_age(age)) }

pub fn unused_age(age: Age) -> Remark { :unused("the age {age.describe()}") }

// `at` is about where the date is.
fn Reader.drop_date(edit self, date: Date, at: Size) {
  @draft.remarks.push(:unused(date.years.describe()))
  @tell_unread(at)
}
