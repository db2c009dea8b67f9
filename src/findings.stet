// All that's worked out from a story: its tree, its years and its problems.
part findings_rules

import ./facts { Clue, Event, agree, could_be_true, slot_of }
import ./family { Family, Flaw, is_blamed, is_real, makes_own_ancestor }
import ./kin_check { Verdict }
import ./kinship { Kinship }
import ./limits { Range, Years, includes, year_at }
import ./people { Person }
import ./story { Story, has_all_facts, is_from_sentence }
import ./timeline { Clash }
import ./usual { Outlook, Surprise }

pub table Severity | title: Str      | mark: Str {
  // The sentences can't all be true.
  contradiction    | "Contradiction" | "!"
  // They could be, but a mistake is likelier.
  doubt            | "Doubt"         | "?"
}

pub data Problem {
  severity: Severity,
  headline: Text,
  // The positions of the clues that cause it and of their sentences, in the story's order.
  clues: List<Size>,
  sentences: List<Size>,
}

pub data Findings {
  story: Story,
  clues: List<Clue>,
  family: Family,
  // For each clue that's a phrase such as "her first cousin".
  verdicts: Map<Size, Verdict> = Map(),
  // The clues that the ranges rest on.
  trusted: List<Size> = [],
  possible: List<Range> = [],
  likely: List<Range> = [],
  // Contradictions come first.
  problems: List<Problem> = [],
  // Those who are in a contradiction.
  disputed: Set<Person> = Set(),
}

pub fn Findings.of(text: Str) -> Findings {
  // Nothing that was recognized is overlooked, and only what's in a contradiction is set aside.
  claim identical(result.story, Story.read(text)) and are_clues_of(result.story, result.clues)
  claim identical(result.family, Family.of(result.story.cast.size(), result.clues))
  claim every at: Size {
    result.trusted.has(at) == is_undisputed(result.clues, result.problems, at)
  }

  // A range has every year that the other clues allow, and no more.
  claim every person in 0..result.story.cast.numbers.size {
    has_exact_years(result, :birth(person)) and has_exact_years(result, :death(person))
  }

  // No contradiction is missed: what's left could all be true, and has no flaw in its tree.
  claim could_be_true(result.clues, result.trusted)
  claim every flaw in result.family.flaws { is_reported(result.problems, flaw.clues) }
  claim every line: List<Size> {
    every person: Person {
      if makes_own_ancestor(result.clues, line, person) {
        any at in line { is_in_contradiction(result.problems, at) }
      }
    }
  }

  // Each is shown with sentences that can't all be true.
  claim every problem in result.problems { is_fair(problem, result.clues, result.verdicts) }

  read = Story.read(text)
  size = read.cast.size()
  clues = all_clues(read)
  tree = Family.of(size, clues)
  verdicts = check_phrases(tree, clues)
  var findings = Findings { story: read, clues, family: tree, verdicts }
  slot_count = facts.slot_count(size, findings.story.occasions.size)

  flaws = findings.report_flaws()
  phrases = findings.report_phrases()
  searched = all_but(findings.clues.size, findings.loop_closers())
  clashes = timeline.find_clashes(slot_count, findings.clues, searched)
  var problems = flaws + phrases + findings.report_clashes(clashes)

  disputed = disputed_clues(findings.clues, problems)
  findings.trusted = all_but(findings.clues.size, disputed)
  prove every at in findings.trusted {
    searched.has(at) and not timeline.is_set_aside(findings.clues, clashes, at)
  }

  findings.possible = timeline.ranges(slot_count, findings.clues, findings.trusted)
  findings.disputed = findings.people_in(disputed)

  outlook = Outlook.of(slot_count, findings.clues, findings.trusted)
  spec contradictions = problems
  problems += findings.report_surprises(outlook.surprises)
  findings.likely = outlook.likely
  findings.problems = in_order(problems)
  prove every at: Size {
    is_in_contradiction(findings.problems, at) == is_in_contradiction(contradictions, at)
  }

  findings
}

// Puts first what goes without saying.
fn all_clues(story: Story) -> List<Clue> {
  claim are_clues_of(story, result)

  lived = List.filled_by(story.cast.size(), person => Clue { fact: :lived(person), sentences: [] })
  lived + story.clues()
}

fn in_order(take problems: List<Problem>) -> List<Problem> {
  claim every problem in result { (old problems).has(problem) }
  claim every problem in old problems { result.has(problem) }

  problems.sort_by(problem => (Int(problem.severity), problem.sentences.last() else 0))
  problems
}

pub fn Findings.years(self, event: Event) -> Range {
  claim @possible.get(slot_of(event)) == result

  @possible[event.slot()]
}

pub fn Findings.likely_years(self, event: Event) -> Range { @likely[event.slot()] }

pub fn Findings.count(self, severity: Severity) -> Int {
  @problems.count(it => it.severity == severity)
}

// Returns the position of a sentence's first clue, and the one after its last.
pub fn Findings.clues_in(self, sentence: Size) -> (Size, Size) {
  first = @clues.partition_point(clue => (clue.sentences.first() else -1) < sentence)
  (first, first + @story.sentences[sentence].facts.size)
}

pub fn Findings.tally(self) -> Text {
  contradictions = @count(:contradiction).with_noun("contradiction", "contradictions")
  "{contradictions}, {@count(:doubt).with_noun("doubt", "doubts")}"
}

// Returns what one of a problem's sentences says that's part of the problem.
pub fn Findings.reading_for(self, problem: Problem, sentence: Size) -> Text {
  own = problem.clues.filter(at => @clues[at].sentences.first() == sentence)
  if own.is_empty() {
    is_origin = problem.clues.any(at => {
      @clues[at].sentences.first() == sentence + 1
        and @story.sentences[sentence + 1].counts_back(@clues[at].fact)
    })

    return if is_origin {
      "the next sentence counts from this"
    } else {
      "this says who a later pronoun is"
    }
  }

  own.map(at => @story.describe(@clues[at].fact)).join("; ")
}

pub fn Findings.title(self, person: Person) -> Text { @story.title(person) }

fn Problem.new(severity: Severity, headline: Str, all: [Clue], causes: [Size]) -> Problem {
  claim result.severity == severity and has_its_sentences(result, all)
  claim every at: Size { result.clues.has(at) == causes.has(at) }

  clues = each_once(causes)
  sentences = each_once(clues.flat_map(at => all[at].sentences))
  Problem { severity, headline, clues, sentences }
}

fn each_once(positions: [Size]) -> List<Size> {
  claim every at: Size { result.has(at) == positions.has(at) }

  Set.of(positions).keys().sorted()
}

fn disputed_clues(clues: [Clue], problems: [Problem]) -> List<Size> {
  claim every at in 0..clues.size { result.has(at) == not is_undisputed(clues, problems, at) }

  contradictions = problems.filter(problem => problem.severity is :contradiction)
  contradictions.flat_map(problem => problem.clues).filter(at => clues[at].fact is not :lived(_))
}

fn Findings.people_in(self, clues: [Size]) -> Set<Person> {
  Set.of(clues.flat_map(at => @story.people_in(@clues[at].fact)))
}

fn Findings.report_flaws(self) -> List<Problem> {
  proved require every flaw in @family.flaws { is_real(flaw, @clues) }
  claim every problem in result { is_fair(problem, @clues, @verdicts) }
  claim every flaw in @family.flaws { is_reported(result, flaw.clues) }

  @family.flaws.map(flaw => Problem.new(:contradiction, @describe_flaw(flaw), @clues, flaw.clues))
}

fn Findings.describe_flaw(self, flaw: Flaw) -> Text {
  who = @title(flaw.person)
  match flaw.fault {
    :own_ancestor => "{who} would be their own ancestor"
    :same_sex_parents(sex) => "{who} would have two {Kinship.ancestor(1).describe(sex)}s"
    :third_parent => "{who} would have three parents"
    :both_sexes => "{who} is called both male and female"
    :own_relative => "{who} would be their own relative"
  }
}

fn check_phrases(tree: Family, clues: [Clue]) -> Map<Size, Verdict> {
  var verdicts = Map<Size, Verdict>()
  for at, clue in clues {
    :related(a, kinship, b) = clue.fact else continue
    if a == b or kinship is :ancestor(1) | :descendant(1) { continue }
    verdicts[at] = kin_check.check(tree, a, kinship, b)
  }

  verdicts
}

fn Findings.report_phrases(self) -> List<Problem> {
  claim every problem in result { is_fair(problem, @clues, @verdicts) }

  var problems = List<Problem>()
  for at, verdict in @verdicts {
    :related(a, kinship, b) = @clues[at].fact else panic("only a phrase has a verdict")
    phrase = "the {kinship.describe(@family.sex(a))} of {@title(b)}"
    match verdict {
      :confirmed | :open => {}
      :doubtful(actual, causes) => {
        headline = "{@title(a)} is called {phrase}, but {@what_tree_says(a, actual)}"
        problems.push(Problem.new(:doubt, headline, @clues, causes + [at]))
      }
      :impossible(actual, causes) => {
        headline = "{@title(a)} can't be {phrase}: {@what_tree_says(a, actual)}"
        problem = Problem.new(:contradiction, headline, @clues, causes + [at])

        // The phrase itself is what makes it fair. Without this step, the proof is slow.
        prove problem.clues.has(at) and @verdicts.get(at) is some(:impossible(..))
        problems.push(problem)
      }
    }
  }

  problems
}

fn Findings.what_tree_says(self, person: Person, actual: Kinship?) -> Text {
  kinship = actual else return "the tree gives them different ancestors"
  "the tree says {kinship.describe(@family.sex(person))}"
}

// Being one's own ancestor also means being born before oneself, which needn't be said again.
fn Findings.loop_closers(self) -> List<Size> {
  proved require every flaw in @family.flaws { is_real(flaw, @clues) }
  claim every at in result {
    is_blamed(@family.flaws, at) and at < @clues.size and @clues[at].fact is not :lived(_)
  }

  var closers = List<Size>()
  for flaw in @family.flaws {
    if flaw.fault is :own_ancestor and flaw.clues.last() is some(at) { closers.push(at) }
  }

  closers
}

// Returns the positions below `count`, apart from those that are left out.
fn all_but(count: Size, left_out: [Size]) -> List<Size> {
  claim every at: Size { result.has(at) == (at < count and not left_out.has(at)) }

  var is_kept = List.filled(count, true), kept = List<Size>()
  for done, at in left_out {
    invariant is_kept.size == count
      and every each in 0..count { is_kept[each] == not left_out[..done].has(each) }

    is_kept[at] = false
  }

  for at in 0..count {
    if is_kept[at] { kept.push(at) }
  }

  kept
}

fn Findings.report_clashes(self, clashes: [Clash]) -> List<Problem> {
  proved require every clash in clashes { not could_be_true(@clues, clash.clues) }
  claim every problem in result { is_fair(problem, @clues, @verdicts) }
  claim every clash in clashes { is_reported(result, clash.clues) }

  var problems = List<Problem>()
  for clash in clashes {
    problem = Problem.new(:contradiction, @describe_clash(clash), @clues, clash.clues)
    prove every years: Years {
      if agree(@clues, problem.clues, years) { agree(@clues, clash.clues, years) }
    }

    problems.push(problem)
  }

  problems
}

fn Findings.describe_clash(self, clash: Clash) -> Text {
  stated = clash.clues.sorted().map(at => @clues[at].fact).filter(fact => fact is not :sex(..))
  who = @list_people(stated.flat_map(fact => @story.people_in(fact)))
  "The dates of {who} are out by {clash.excess.with_noun("year", "years")}"
}

fn Findings.report_surprises(self, surprises: [Surprise]) -> List<Problem> {
  claim every problem in result {
    problem.severity is :doubt and has_its_sentences(problem, @clues)
  }

  surprises.map(it => Problem.new(:doubt, @describe_surprise(it), @clues, it.clues))
}

fn Findings.describe_surprise(self, surprise: Surprise) -> Text {
  oddities = surprise.broken.map(it => {
    who = @title(it.person)
    is_distant = @clues[it.clue].fact.descent() is some(descent) and descent.generations > 1
    subject = if is_distant { "{who} or a descendant" } else { who }
    "{subject} would have been {it.assumption.otherwise} the age of {it.assumption.age}"
  })

  oddities.join(", or ")
}

fn Findings.list_people(self, people: [Person]) -> Text {
  match Set.of(people).keys()[..] {
    [] => "an event"
    [a] => @title(a)
    [a, b] => "{@title(a)} and {@title(b)}"
    [a, b, ..] => "{@title(a)}, {@title(b)} and others"
  }
}
