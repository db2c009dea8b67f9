// All that's worked out from a story: its tree, its years and its problems.
import ./facts { Clue, Event }
import ./family { Family, Flaw }
import ./kin_check { Verdict }
import ./kinship { Kinship }
import ./limits { Range }
import ./people { Person }
import ./story { Story }
import ./timeline { Clash }
import ./usual { Outlook, Surprise }

pub table Severity | title: Str      | mark: Str {
  // The sentences can't all be true.
  contradiction    | "Contradiction" | "!"
  // They could be, but a mistake is likelier.
  doubt            | "Doubt"         | "?"
}

pub data Problem {
  severity: Severity,
  headline: Text,
  // The positions of the clues that cause it and of their sentences, in the story's order.
  clues: List<Size>,
  sentences: List<Size>,
}

pub data Findings {
  story: Story,
  clues: List<Clue>,
  family: Family,
  // For each clue that's a phrase such as "her first cousin".
  verdicts: Map<Size, Verdict> = Map(),
  possible: List<Range> = [],
  likely: List<Range> = [],
  // Contradictions come first.
  problems: List<Problem> = [],
  // Those who are in a contradiction.
  disputed: Set<Person> = Set(),
}

pub fn Findings.of(text: Str) -> Findings {
  read = Story.read(text)
  size = read.cast.size()
  clues =
    List.filled_by(size, person => Clue { fact: :lived(person), sentences: [] }) + read.clues()
  tree = Family.of(size, clues)
  var findings = Findings { story: read, clues, family: tree }
  for flaw in copy findings.family.flaws {
    findings.report(:contradiction, findings.describe_flaw(flaw), flaw.clues)
  }

  findings.check_phrases()
  findings.check_years()

  findings.problems.sort_by(problem => (Int(problem.severity), problem.sentences.last() else 0))
  for at in findings.disputed_clues() {
    findings.disputed.extend(findings.story.people_in(findings.clues[at].fact))
  }

  findings
}

pub fn Findings.years(self, event: Event) -> Range { @possible[event.slot()] }

pub fn Findings.likely_years(self, event: Event) -> Range { @likely[event.slot()] }

pub fn Findings.count(self, severity: Severity) -> Int {
  @problems.count(it => it.severity == severity)
}

// Returns the position of a sentence's first clue, and the one after its last.
pub fn Findings.clues_in(self, sentence: Size) -> (Size, Size) {
  first = @clues.partition_point(clue => (clue.sentences.first() else -1) < sentence)
  (first, first + @story.sentences[sentence].facts.size)
}

pub fn Findings.tally(self) -> Text {
  contradictions = @count(:contradiction).with_noun("contradiction", "contradictions")
  "{contradictions}, {@count(:doubt).with_noun("doubt", "doubts")}"
}

// Returns what one of a problem's sentences says that's part of the problem.
pub fn Findings.reading_for(self, problem: Problem, sentence: Size) -> Text {
  own = problem.clues.filter(at => @clues[at].sentences.has(sentence))
  own.map(at => @story.describe(@clues[at].fact)).join("; ")
}

pub fn Findings.title(self, person: Person) -> Text { @story.title(person) }

fn Findings.report(edit self, severity: Severity, headline: Str, causes: [Size]) {
  clues = Set.of(causes).keys().sorted()
  sentences = Set.of(clues.flat_map(at => @clues[at].sentences)).keys().sorted()
  @problems.push(Problem { severity, headline, clues, sentences })
}

fn Findings.disputed_clues(self) -> List<Size> {
  contradictions = @problems.filter(problem => problem.severity is :contradiction)
  contradictions.flat_map(problem => problem.clues).filter(at => @clues[at].fact is not :lived(_))
}

fn Findings.describe_flaw(self, flaw: Flaw) -> Text {
  who = @title(flaw.person)
  match flaw.fault {
    :own_ancestor => "{who} would be their own ancestor"
    :same_sex_parents(sex) => "{who} would have two {Kinship.ancestor(1).describe(sex)}s"
    :third_parent => "{who} would have three parents"
    :both_sexes => "{who} is called both male and female"
    :own_relative => "{who} would be their own relative"
  }
}

fn Findings.check_phrases(edit self) {
  for at in 0..@clues.size {
    :related(a, kinship, b) = copy @clues[at].fact else continue
    if a == b or kinship is :ancestor(1) | :descendant(1) { continue }

    verdict = kin_check.check(@family, a, kinship, b)
    phrase = "the {kinship.describe(@family.sex(a))} of {@title(b)}"
    match verdict {
      :confirmed | :open => {}
      :doubtful(actual, causes) => @report(
        :doubt,
        "{@title(a)} is called {phrase}, but {@what_tree_says(a, actual)}",
        causes + [at],
      )
      :impossible(actual, causes) => @report(
        :contradiction,
        "{@title(a)} can't be {phrase}: {@what_tree_says(a, actual)}",
        causes + [at],
      )
    }

    @verdicts[at] = verdict
  }
}

fn Findings.what_tree_says(self, person: Person, actual: Kinship?) -> Text {
  kinship = actual else return "the tree gives them different ancestors"
  "the tree says {kinship.describe(@family.sex(person))}"
}

fn Findings.check_years(edit self) {
  slot_count = facts.slot_count(@story.cast.size(), @story.occasions.size)

  // Being one's own ancestor also means being born before oneself, which needn't be said again.
  loops = @family.flaws.filter(flaw => flaw.fault is :own_ancestor)
  searched = all_but(@clues.size, loops.filter_map(flaw => flaw.clues.last()))
  for clash in timeline.find_clashes(slot_count, @clues, searched) { @report_clash(clash) }

  trusted = all_but(@clues.size, @disputed_clues())
  @possible = timeline.ranges(slot_count, @clues, trusted)
  outlook = Outlook.of(slot_count, @clues, trusted)
  for surprise in outlook.surprises { @report_surprise(surprise) }
  @likely = outlook.likely
}

// Returns the positions below `count`, apart from those that are left out.
fn all_but(count: Size, left_out: [Size]) -> List<Size> {
  var is_kept = List.filled(count, true), kept = List<Size>()
  for at in left_out { is_kept[at] = false }
  for at in 0..count {
    if is_kept[at] { kept.push(at) }
  }

  kept
}

fn Findings.report_surprise(edit self, surprise: Surprise) {
  oddities = surprise.broken.map(it => {
    who = @title(it.person)
    is_distant = @clues[it.clue].fact.descent() is some(descent) and descent.generations > 1
    subject = if is_distant { "{who} or a descendant" } else { who }
    "{subject} would have been {it.assumption.otherwise} the age of {it.assumption.age}"
  })

  @report(:doubt, oddities.join(", or "), surprise.clues)
}

fn Findings.report_clash(edit self, clash: Clash) {
  stated = clash.clues.sorted().map(at => @clues[at].fact).filter(fact => fact is not :sex(..))
  who = @list_people(stated.flat_map(fact => @story.people_in(fact)))
  @report(
    :contradiction,
    "The dates of {who} are out by {clash.excess.with_noun("year", "years")}",
    clash.clues,
  )
}

fn Findings.list_people(self, people: [Person]) -> Text {
  match Set.of(people).keys()[..] {
    [] => "an event"
    [a] => @title(a)
    [a, b] => "{@title(a)} and {@title(b)}"
    [a, b, ..] => "{@title(a)}, {@title(b)} and others"
  }
}
