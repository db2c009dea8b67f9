// Notices when a problem comes from confusing two people of one name, by giving a tag to a namesake
// and reading the story again. It only suggests. Nothing changes until the writer accepts.
import unicode
import ./findings { Findings, Problem }
import ./names
import ./people { Cast, Person }
import ./tags

// Give this mention to a namesake, or to someone new if that's none.
pub data Suggestion { sentence: Size, mention: Size, namesake: Person? }

// More than a few would be no help in choosing.
const wanted_namesakes = 3

// A long story has many namesakes and is slow to read, so they're tried a few at a time.
pub type Search {
  problem: Problem,
  // The likeliest is last.
  untried: List<Suggestion>,
  pub readonly found: List<Suggestion> = [],
}

const bytes_per_step = 100_000

pub fn Search.new(findings: Findings, problem: Problem) -> Search {
  cast = findings.story.cast
  suspects = suspects_of(findings, problem)
  keys = List.filled_by(cast.size(), person => names.namesake_key(cast.name(person)))
  var swaps = List<Suggestion>(), splits = List<Suggestion>()
  for suspect in suspects {
    person = cast.mentions[suspect.mention].person
    if keys[person] is none { continue }
    for other, key in keys {
      if other != person and key == keys[person] {
        swaps.push(Suggestion { ..suspect, namesake: other })
      }
    }

    // One tag may be doing the work of two people.
    if suspects.count(it => cast.mentions[it.mention].person == person) > 1 { splits.push(suspect) }
  }

  swaps.sort_by_int(swap => likelihood(findings, swap))
  Search { problem, untried: splits + swaps }
}

// Returns the mentions, in the problem's sentences, of the people that it's about.
fn suspects_of(findings: Findings, problem: Problem) -> List<Suggestion> {
  story = findings.story
  involved = Set.of(problem.clues.flat_map(at => story.people_in(findings.clues[at].fact)))
  var suspects = List<Suggestion>()
  for sentence in problem.sentences {
    (first, end) = story.mentions_in(sentence)
    for mention in first..end {
      if involved.has(story.cast.mentions[mention].person) {
        suspects.push(Suggestion { sentence, mention, namesake: none })
      }
    }
  }

  suspects
}

// A whole name in common counts most. After that, a fit means more the narrower the years are.
fn likelihood(findings: Findings, swap: Suggestion) -> Int {
  cast = findings.story.cast
  namesake = swap.namesake else panic("a swap has a namesake")
  years = findings.likely_years(:birth(namesake))
  spread = (years.last else 10_000) - (years.first else 0)
  is_same_name =
    unicode.equals_no_case(cast.name(namesake), cast.name(cast.mentions[swap.mention].person))
  (if is_same_name { 1_000_000 } else { 0 }) - spread
}

pub fn Search.is_done(self) -> Bool { @untried.is_empty() }

// `findings` are those that the search began with.
pub fn Search.step(edit self, findings: Findings) {
  for _ in 0..bytes_per_step.ceil_div(findings.story.text.size) {
    suggestion = @untried.pop() else return
    if not suggestion.settles(findings, @problem) { continue }

    @found.push(suggestion)
    if suggestion.namesake is none { @untried.clear() }
    if @found.size >= wanted_namesakes { @untried.retain(it => it.namesake is none) }
  }
}

// Whether the problem goes, and the changed sentence makes no new one.
fn Suggestion.settles(self, findings: Findings, problem: Problem) -> Bool {
  text = findings.story.text
  tag = findings.story.cast.mentions[@mention].tag
  trial = Findings.of(text[..tag.start] + @new_tag(findings.story.cast, 0) + text[tag.end..])
  remains = trial.problems.any(it => {
    is_new = not findings.problems.any(known => known.sentences == it.sentences)
    it.sentences == problem.sentences or (is_new and it.sentences.has(@sentence))
  })

  // Making a cousin into a stranger would silence the check without satisfying it.
  not remains and (@namesake is none or open_phrases(trial) <= open_phrases(findings))
}

fn open_phrases(findings: Findings) -> Int {
  findings.verdicts.count((_, verdict) => verdict is :open)
}

// Returns the tag to write. Someone new gets a number above `used`.
pub fn Suggestion.new_tag(self, cast: Cast, used: Int) -> Text {
  label = cast.mentions[@mention].tag.label
  namesake = @namesake else return tags.written(label, cast.fresh_number(used))
  tags.written(cast.label_for(namesake, label), cast.numbers[namesake])
}
