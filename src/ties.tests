// Stories in which one event is dated from another.
import ./facts { Event }
import ./findings { Findings }
import ./grammar { Remark }
import ./samples { tagged, untagged }

// Returns the ties of a story, as the panel words them.
fn ties(text: Str) -> List<Text> {
  story = Findings.of(tagged(text)).story
  found = story.clues().filter(clue => clue.fact is :tied(..))
  found.map(clue => untagged(story.describe(clue.fact)))
}

// Returns the remarks on a story's last sentence.
fn remarks(text: Str) -> List<Remark> {
  Findings.of(tagged(text)).story.sentences.last()?.remarks else []
}

// Returns someone's possible years of birth and of death.
fn life(text: Str, number: Int) -> Text {
  findings = Findings.of(tagged(text))
  person = findings.story.cast.numbers.find(number) else panic("they aren't in the story")
  [Event.birth(person), Event.death(person)].map(it => findings.years(it).describe()).join(", ")
}

fn born(text: Str, number: Int) -> Text { life(text, number).cut(',').0 }

// Returns each problem's mark and sentences.
fn problems(text: Str) -> List<Text> {
  Findings.of(tagged(text)).problems.map(it => "{it.severity.mark} {it.sentences}")
}

test "an elder or younger brother or sister orders two births, however it's put" {
  frame = each(
    "A was B's _.",
    "A was the _ of B.",
    "A, _ of B, left.",
    "B's _ was A.",
    "B had an _, A.",
    "B left. Her _ A stayed.",
    "B wrote to her _, A.",
  )
  term = each("brother", "sister", "half-brother", "twin sister")
  (word, years) =
    each(("elder", "1820 or earlier"), ("older", "1820 or earlier"), ("younger", "1820 or later"))
  expect born("B was born in 1820.\n\n{frame.replace("_", "{word} {term}")}", 1) == years
}

test "an order of births can be contradicted, but not by the same year" {
  story = "A was born in 1820. B was A's younger brother."
  expect problems("{story} B was born in 1819.") == ["! [0, 1, 2]"]
  expect problems("{story} B was born in 1820.") == []
  expect ties(story) == ["the birth of B was in the same year as, or after, the birth of A"]
}

test "no other elder compares two births" {
  text = each(
    "A was the elder daughter of B.",
    "A was B's eldest brother.",
    "A was B's younger cousin.",
    "A was B's elder brother-in-law.",
    "A and B were elder brothers.",
    "A met B and her elder brother C.",
  )
  expect ties(text) == []
}

test "a word of doubt leaves the order unread, and the brother is still read" {
  text = "A was B's elder brother, I think."
  expect ties(text) == [] and remarks(text) == [:uncertain_gaps("think")]
  expect Findings.of(tagged(text)).clues.any(clue => clue.fact is :related(..))
}
