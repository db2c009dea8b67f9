// Phrases such as "at the latest" and "approximately", which loosen a year or an age. They can
// stand almost anywhere, so they're taken out of a sentence before it's read, and their leeway is
// left on the tokens of every number that they might go with. A loosened number still includes the
// exact one, so reaching too far never loses a year.
part of grammar

table Looseness | leeway: Leeway               | fits_date: Bool | fits_age: Bool {
  latest        | Leeway { may_be_less: true } | true            | false
  earliest      | Leeway { may_be_more: true } | true            | false
  least         | Leeway { may_be_more: true } | false           | true
  most          | Leeway { may_be_less: true } | false           | true
  about         | Leeway { is_about: true }    | true            | true
}

table looseness_of(last_word: Str) -> Looseness? {
  "latest"                                 => :latest
  "earliest"                               => :earliest
  "least"                                  => :least
  "most"                                   => :most
  "approximately" or "approx" or "roughly" => :about
  else                                     => none
}

// A phrase that was taken out, from before the token that's now `at`. It touches what's beside it
// unless punctuation came between them. An opening bracket doesn't count.
type Qualifier {
  words: Text,
  looseness: Looseness,
  at: Size,
  touches_before: Bool,
  touches_after: Bool,
}

// The tokens of a number, with their "in" or "aged". An amount is one such as "six children".
type Figure { kind: FigureKind, start: Size, end: Size, is_second_try: Bool = false }
type FigureKind = date(Date) | age | amount | gap

// A qualifier that makes no sense of its number becomes the passage's `doubt`.
pub fn place_qualifiers(edit passage: Passage) {
  if not passage.tokens.any(token => looseness_of(token.word) is not none) { return }
  if not passage.tokens.any(token => numbers.is_number(token.word))
      and not find_figures(passage.tokens).any(figure => figure.kind is :gap) {
    return
  }

  qualifiers = take_qualifiers(edit passage)
  figures = find_figures(passage.tokens)
  for qualifier in qualifiers {
    targets = qualifier.targets(passage.tokens, figures) else {
      passage.doubt = qualifier.words
      continue
    }

    for figure in targets {
      leeway = passage.tokens[figure.start].leeway.joined(qualifier.leeway_for(figure))
      for edit token in passage.tokens[figure.start..figure.end] { token.leeway = leeway }
      if figure.is_unbounded(leeway) { passage.doubt = qualifier.words }
    }
  }
}

// Removes each qualifier, with any punctuation that was only there to set it off.
fn take_qualifiers(edit passage: Passage) -> List<Qualifier> {
  tokens = replace(edit passage.tokens, [])
  edit kept = passage.tokens
  var cursor = Cursor { tokens }, qualifiers = List<Qualifier>()
  while not cursor.is_done() {
    start = cursor.at
    looseness = cursor.attempt(read_looseness) else {
      kept.push(tokens[start])
      cursor.at += 1
      continue
    }

    words = tokens[start..cursor.at].map(token => token.word).join(" ")
    (before, after) = (kept.last()?.word else "", cursor.peek())
    is_enclosed = (before, after) is ("(", ")") | ("[", "]") | ("—", "—") | ("–", "–") | ("-", "-")
    is_parted = not is_enclosed and before is "," | "—" | "–" | "-"
    touches_after = not cursor.is_mark()
    if is_enclosed or (is_parted and cursor.is_mark()) {
      // In "(roughly at the latest)", "roughly" came after that mark too.
      for edit earlier in qualifiers {
        if earlier.at == kept.size { earlier.at -= 1 }
      }

      _ = kept.pop()
    }

    is_interruption = is_parted and after == "," and continues_phrase(kept, cursor.after(1))
    if is_enclosed or is_interruption or (kept.is_empty() and after == ",") { cursor.at += 1 }
    qualifiers.push(Qualifier {
      words,
      looseness,
      at: kept.size,
      touches_before: not is_parted,
      touches_after,
    })
  }

  qualifiers
}

// Reads a qualifier, unless it's plainly about something other than a year or an age.
fn read_looseness(edit cursor: Cursor) -> Looseness? {
  start = copy cursor
  has_at = cursor.accept_any(["at the very", "at the", "at"])
  looseness = try looseness_of(cursor.peek())
  cursor.at += 1
  if has_at == (looseness is :about) { return none }

  is_before_date = dates.is_at_date(cursor, may_be_bare: true)
  is_before_number = numbers.is_number(cursor.peek())
  is_before_thing = is_at_thing(cursor) and not is_before_number
  is_elsewhere = match looseness {
    // "At the earliest opportunity"
    :latest | :earliest => is_before_thing and not is_before_date

    // "At the most northerly farm", "at least 6 miles" and "in 1890, at least 70 years old"
    :least | :most => is_before_thing
      or figure_at(cursor)?.kind is some(:amount)
      or (is_before_number and follows_year(start))

    // "Roughly a mile" and "a roughly built hut". In "roughly 1820", it's read with its number.
    :about => is_before_thing
      or is_before_number
      or dates.is_at_date(start, may_be_bare: false)
      or (start.behind(1) is "a" | "the" | "of" and is_verb(cursor.peek()))
  }

  if is_elsewhere { none } else { looseness }
}

fn follows_year(cursor: Cursor) -> Bool {
  numbers.year_of(cursor.behind(if cursor.behind(1) is "," | "and" { 2 } else { 1 })) is not none
}

// Whether the commas in "was, at most, 30" or "A, at the latest, died" break into a phrase.
fn continues_phrase(before: [Token], next: Cursor) -> Bool {
  word = before.last()?.word else return false
  is_open = is_verb(word)
    or word is "" | "he" | "she" | "they" | "and" | "in" | "on" | "of" | "aged" | "age"
  is_open and (is_verb(next.peek()) or figure_at(next) is not none)
}

fn find_figures(tokens: [Token]) -> List<Figure> {
  var figures = List<Figure>(), at = 0
  while at < tokens.size {
    cursor = Cursor { tokens, at }
    var figure = (gap_at(cursor) else figure_at(cursor)) else {
      at += 1
      continue
    }

    figure.is_second_try = figures.last() is some(first) and is_second_try(tokens, first, figure)
    at = figure.end
    figures.push(figure)
  }

  figures
}

fn gap_at(start: Cursor) -> Figure? {
  var cursor = copy start
  if (try gaps.read(edit cursor)).is_bare { return none }
  Figure { kind: :gap, start: start.at, end: cursor.at }
}

fn figure_at(start: Cursor) -> Figure? {
  var cursor = copy start
  kind: FigureKind = if dates.read_date(edit cursor, may_be_bare: true) is some(date) {
    :date(date)
  } else if (dates.read_stated_age(edit cursor) else dates.age_phrase(edit cursor)) is not none {
    :age
  } else {
    _ = try numbers.read(edit cursor)
    if is_at_thing(cursor) { cursor.at += 1 }
    :amount
  }

  Figure { kind, start: start.at, end: cursor.at }
}

// "After 1820 at the latest" has no end on either side. Such a gap is left unread by itself.
fn Figure.is_unbounded(self, leeway: Leeway) -> Bool {
  match @kind {
    :date(date) => dates.loosened(date.years, leeway) == Range {}
    :age | :amount => leeway.may_be_less and leeway.may_be_more
    :gap => false
  }
}

fn Qualifier.fits(self, figure: Figure) -> Bool {
  match figure.kind {
    :date(_) => @looseness.fits_date
    :age | :amount => @looseness.fits_age
    :gap => true
  }
}

// "The following year at the latest" may even be an earlier year, so that keeps neither end.
fn Qualifier.leeway_for(self, figure: Figure) -> Leeway {
  is_about_time = figure.kind is :gap and not @looseness.fits_age
  if is_about_time { Leeway { may_be_less: true, may_be_more: true } } else { @looseness.leeway }
}

// Returns every figure that it might go with, or none if it can't be placed.
fn Qualifier.targets(self, tokens: [Token], figures: [Figure]) -> List<Figure>? {
  cursor = Cursor { tokens, at: @at }
  around = figures.first_where(it => it.start < @at < it.end)
  before = figures.first_where(it => it.end == @at - (if cursor.behind(1) == "," { 1 } else { 0 }))
  after = figures.first_where(it => it.start == @at + (if cursor.peek() == "," { 1 } else { 0 }))
  var touched = around
  if touched is none and @touches_before { touched = before }
  if touched is none and @touches_after { touched = after }

  // "In 1820 at least" and "aged 21 at the earliest" aren't understood, but "30 in 1851 at most"
  // is.
  nearest = (if touched is none { [before, after] } else { [touched, none] }).filter_map(it => it)
  is_misfit = nearest.any(it => it.kind is not :amount) and not nearest.any(it => @fits(it))
  follows_age = figures.any(it => it.kind is :age and it.end == before?.start)
  if is_misfit and not (follows_age and @looseness.fits_age) { return none }

  fitting = figures.filter(it => @fits(it))
  (from, to) = match touched {
    some(figure) if figure == before => {
      end = if @touches_after { after?.end else @at } else { @at }
      (last_stop(tokens, figure.start, token => token.is_mark() or is_verb(token.word)), end)
    }
    some(figure) if @fits(figure) => (figure.start, figure.end)
    else => reach_from_afar(cursor, fitting, before, after)
  }

  var found = fitting.filter(it => it.start < to and it.end > from)
  if found.is_empty() { found = fitting }

  // A census was in just one year.
  if @looseness is :about and not found.all(is_census) { found.retain(it => not is_census(it)) }

  // "At least" has other uses, but "at the latest" must have meant some number.
  if found.is_empty() and @looseness.fits_date { return none }

  // In "in 1820 (1822 at the latest)", the second number puts the first in doubt.
  if found.any(it => it.is_second_try) { none } else { found }
}

// Returns the tokens that a qualifier may speak of when it touches no number. That's its own part
// of the sentence, and more if it opens that part or closes the sentence.
fn reach_from_afar(
  cursor: Cursor,
  fitting: [Figure],
  before: Figure?,
  after: Figure?,
) -> (Size, Size) {
  Cursor { tokens, at } = cursor
  from = last_stop(tokens, at, ends_part)
  if at == from { return (at, tokens.size) }

  if cursor.peek() is "." | "!" | ";" {
    // "In 1851 he was 30, roughly" is only about the age.
    start = before?.start else 0
    is_only_age = before?.kind is some(:age) and tokens.get(start - 1)?.word == "was"
    return (if is_only_age { start } else { 0 }, at)
  }

  // "In 1851, roughly, he was 30" is only about the year.
  if before?.start == from and after is none { return (from, at) }

  // "He was, roughly, 30 in 1851" is only about the age.
  if after is some(figure)
      and (cursor.behind(1) == "was" or not fitting.any(it => from < it.end <= at)) {
    return (figure.start, figure.end)
  }

  (from, at + (tokens[at..].find_where(ends_part) else tokens.size - at))
}

fn is_census(figure: Figure) -> Bool { figure.kind is :date(date) and date.is_census }

// Whether one number comes straight after another of its kind.
fn is_second_try(tokens: [Token], first: Figure, second: Figure) -> Bool {
  first.end + 1 == second.start
    and tokens[first.end].word is "," | "(" | "—"
    and (first.kind, second.kind) is (:date(_), :date(_)) | (:age, :age)
}
