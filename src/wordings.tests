// Tries the reader on what writer.tests puts together at random.
import ./answers { facts_of }
import ./findings { Findings }
import ./true_stories { date_words, expect_truth, tag, year }
import ./writer { Writer, tidied }

// Asks for this many stories about one family. `write` returns none if its people don't suit.
fn expect_no_misreading(seed: u64, count: Size, write: fn(edit Writer) -> Text?) {
  var writer = Writer.new(seed)
  for _ in 0..count {
    writer.couples.clear()
    story = write(edit writer) else continue
    expect writer.misreading(story).map(wrong => "{wrong}: {story}") is none
  }
}

test "a true sentence is never misread, however it's put together" (seed: u64) {
  expect_no_misreading(seed, 40, (edit writer) => writer.sentence())
}

test "a true sentence is never misread, wherever its line is wrapped" (seed: u64) {
  expect_no_misreading(seed, 20, (edit writer) => {
    whole = if writer.rng.below(3) == 0 { writer.about_another() } else { writer.sentence() }
    writer.wrapped(whole)
  })
}

test "a true gap is never tied to the wrong event, or too tightly" (seed: u64) {
  expect_no_misreading(seed, 30, (edit writer) => {
    whole = tidied(writer.chain())
    if writer.rng.below(4) == 0 { writer.wrapped(whole) } else { whole }
  })
}

test "a pronoun for either of two relatives is never taken for the other" (seed: u64) {
  expect_no_misreading(seed, 20, (edit writer) => tidied(try writer.either_relative()))
}

test "what someone did after a death is never given to the one who died" (seed: u64) {
  expect_no_misreading(seed, 30, (edit writer) => tidied(try writer.survivor()))
}

test "the tree has no couple or parent that true words about relatives don't give" (seed: u64) {
  expect_no_misreading(seed, 30, (edit writer) => {
    words = if writer.rng.below(4) == 0 { writer.cousin_wedding() } else { writer.parentage() }
    tidied(try words)
  })
}

test "years that may be a child's or a parent's are never given to the wrong one" (seed: u64) {
  expect_no_misreading(seed, 30, (edit writer) => tidied(try writer.years_after_parents()))
}

test "what someone was to several others is never said of one of those" (seed: u64) {
  expect_no_misreading(seed, 30, (edit writer) => tidied(try writer.obituary()))
}

test "in a plain row of events, every gap is tied to the event before, and is true" (seed: u64) {
  var writer = Writer.new(seed), text = "", previous_day: Int? = none
  for person, life in copy writer.lives {
    (did, day) = match writer.rng.below(5) {
      0 => ("was born", life.born)
      1 => ("died at Leeds", life.died)
      2 => ("was buried", life.died + 9)
      3 => ("was baptised", (life.born + life.died) / 2)
      else => ("emigrated to York", (life.born + life.died) / 2)
    }

    gap = previous_day.map(from => writer.gap(day, from, none)) else ""
    who = tag(person)

    // Without its comma, "the year after A died" names an event.
    pause = if gap.ends_with("after") or gap.ends_with("before") { "," } else { "" }
    text.add(writer.pick(["{who} {did} {gap}. ", "{gap}{pause} {who} {did}. "]))
    previous_day = day
  }

  expect writer.misreading(text).map(wrong => "{wrong}: {text}") is none
  sentences = Findings.of(text).story.sentences
  expect sentences[1..].filter(it => it.counts_from is none).map(it => Text(text[it.start..it.end]))
    == []
}

test "most such sentences give a year, so that reading nothing wouldn't pass" {
  var dated = 0
  for seed in 0..200 {
    var writer = Writer.new(u64(seed))
    found = Findings.of(writer.clause())
    expect_truth(found, writer.lives)
    if found.clues.any(clue => clue.fact is :dated(..)) { dated += 1 }
  }

  // The rest have no date, or one in a wording that's left unread.
  expect dated >= 140
}

test "an age is the subject's unless it follows someone else, whatever the noun" (seed: u64) {
  var writer = Writer.new(seed)
  (alone, with_another) = (writer.deed_alone(), writer.deed_with_another())
  expect answers.life("In 1851 A {alone}, aged 60.", 1).starts_with("1790–1791")
  expect answers.life("In 1851 A, aged 31, {with_another}, aged 60.", 1).starts_with("1819–1820")
  expect answers.life("In 1851 A {with_another}, at the age of 60.", 1).starts_with("1790–1791")
}

// Each has one event, whose date goes at the "_".
const single_events = [
  "A was born _.",
  "A was born at Leeds _, the son of B.",
  "A was born _ to B and died in 1890.",
  "A, born _, was a miller.",
  "A (born _, died 1890) was a miller.",
  "Born _, A was a miller.",
  "B had a son, A, _.",
  "A was baptised _ at Otley.",
  "A died _, aged 70.",
  "A died of fever _, leaving six children.",
  "_, A died.",
  "A was buried _.",
  "A was 20 at her burial _.",
  "A married B _.",
  "A and B were married _.",
  "B was 5 when A died _.",
]

test "two ends say of one event just what a between would, if they leave a year" (seed: u64) {
  var writer = Writer.new(seed)
  for frame in single_events {
    last = 1821 + writer.rng.below(9)
    expected = facts_of(frame.replace("_", "between 1821 and {last}"))
    expect expected.any(fact => fact.contains("1821"))
    expect facts_of(frame.replace("_", writer.both_ends(1821, last))) == expected

    backward = facts_of(frame.replace("_", writer.both_ends(last + 1, 1821)))
    expect not backward.any(fact => fact.contains("182") or fact.contains("unknown"))
  }
}

test "a relative of nobody known has just the facts that their name alone would" (seed: u64) {
  var writer = Writer.new(seed)
  owner = writer.pick(["His", "Her", "Their"])
  term = writer.pick(["son", "daughter", "brother", "cousin", "grandchild", "aunt", "parent"])
  plural = "{term}s".replace("childs", "children")
  (phrase, names) = match writer.rng.below(6) {
    0 => ("{owner} {term} A", "A")
    1 => ("{owner} {writer.pick([term, "wife"])}, A,", "A")
    2 => ("A, {owner.lower_ascii()} {term},", "A")
    3 => ("{owner} {plural} A and B", "A and B")
    4 => ("{owner} {plural}, A (aged 3), B and C,", "A (aged 3), B and C")
    else => ("{owner} {term} A and {owner.lower_ascii()} {term} B", "A and B")
  }

  deed = writer.pick(["born", "baptised", "buried", "killed", "living at York", "20"])
  date = writer.date(1820 * 365)
  said = "{if names == "A" { "was" } else { "were" }} {deed} {date} and died in 1890."
  expected = facts_of("{names} {said}")
  expect facts_of("{phrase} {said}").filter(fact => not fact.ends_with("male")) == expected
}

test "a sentence that plainly opens is read by itself, however the one before it ends" (seed: u64) {
  var writer = Writer.new(seed)
  for _ in 0..20 {
    (a, b) = (writer.anyone(), writer.anyone())
    (first, next) = (writer.any_happening(a), writer.any_happening(b))
    place = writer.pick(["Albany, N.Y", "the U.S", "Mill St", "Ward I", "Kent Co", "the mill"])
    ended = "{tag(a)} {first.words} in {place}"
    (date, he) = (date_words(edit writer.rng, next.day), writer.by_sex(b, "She", "He"))
    opened = writer.pick([
      "{date[..1].upper_ascii()}{date[1..]} {tag(b)} {next.words}.",
      "{writer.pick(["By", "Around", "On 3 May"])} {year(next.day)}, {tag(b)} {next.words}.",
      "{writer.pick(["Two years later", "The following year"])}, {tag(b)} {next.words}.",
      "{he} {next.words} {date}.",
    ])

    // An exclamation mark always ends a sentence.
    stop = writer.pick([". ", ".", ".\n", "\n", "\r\n"])
    expect facts_of(ended + stop + opened) == facts_of("{ended}! {opened}")
  }
}
