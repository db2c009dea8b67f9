// All that's worked out from a story: its tree, its years and its problems.
import ./facts { Clue, Event, Fact }
import ./family { Family, Flaw }
import ./kin_check { Verdict }
import ./kinship { Kinship }
import ./limits { Range }
import ./people { Person }
import ./story { Story }
import ./timeline { Clash, Timeline }
import ./usual { Outlook, Surprise }

pub table Severity | title: Str      | mark: Str {
  // The sentences can't all be true.
  contradiction    | "Contradiction" | "!"
  // They could be, but a mistake is likelier.
  doubt            | "Doubt"         | "?"
}

pub data Problem {
  severity: Severity,
  headline: Text,
  // The positions of the clues that cause it and of their sentences, in the story's order.
  clues: List<Size>,
  sentences: List<Size>,
}

pub data Findings {
  story: Story,
  clues: List<Clue>,
  family: Family,
  // For each clue that's a phrase such as "her first cousin".
  verdicts: Map<Size, Verdict> = Map(),
  possible: List<Range> = [],
  likely: List<Range> = [],
  // Contradictions come first.
  problems: List<Problem> = [],
  // Those who are in a contradiction.
  disputed: Set<Person> = Set(),
}

pub fn Findings.of(text: Str) -> Findings {
  read = Story.read(text)
  size = read.cast.size()
  clues =
    List.filled_by(size, person => Clue { fact: :lived(person), sentences: [] }) + read.clues()
  tree = Family.of(size, clues)
  var findings = Findings { story: read, clues, family: tree }
  for flaw in copy findings.family.flaws {
    findings.report(:contradiction, findings.describe_flaw(flaw), flaw.clues)
  }

  findings.check_phrases()
  findings.check_years()

  findings.problems.sort_by(problem => (Int(problem.severity), problem.sentences.last() else 0))
  for at in findings.disputed_clues() {
    findings.disputed.extend(findings.story.people_in(findings.clues[at].fact))
  }

  findings
}

pub fn Findings.years(self, event: Event) -> Range { @possible[event.slot()] }

pub fn Findings.likely_years(self, event: Event) -> Range { @likely[event.slot()] }

pub fn Findings.count(self, severity: Severity) -> Int {
  @problems.count(it => it.severity == severity)
}

// Returns the position of a sentence's first clue, and the one after its last.
pub fn Findings.clues_in(self, sentence: Size) -> (Size, Size) {
  first = @clues.partition_point(clue => (clue.sentences.first() else -1) < sentence)
  (first, first + @story.sentences[sentence].facts.size)
}

pub fn Findings.tally(self) -> Text {
  contradictions = @count(:contradiction).with_noun("contradiction", "contradictions")
  "{contradictions}, {@count(:doubt).with_noun("doubt", "doubts")}"
}

// Returns what one of a problem's sentences says that's part of the problem.
pub fn Findings.reading_for(self, problem: Problem, sentence: Size) -> Text {
  own = problem.clues.filter(at => @clues[at].sentences.has(sentence))
  own.map(at => @story.describe(@clues[at].fact)).join("; ")
}

pub fn Findings.title(self, person: Person) -> Text { @story.title(person) }

fn Findings.report(edit self, severity: Severity, headline: Str, causes: [Size]) {
  clues = Set.of(causes).keys().sorted()
  sentences = Set.of(clues.flat_map(at => @clues[at].sentences)).keys().sorted()
  @problems.push(Problem { severity, headline, clues, sentences })
}

fn Findings.disputed_clues(self) -> List<Size> {
  contradictions = @problems.filter(problem => problem.severity is :contradiction)
  contradictions.flat_map(problem => problem.clues).filter(at => @clues[at].fact is not :lived(_))
}

fn Findings.describe_flaw(self, flaw: Flaw) -> Text {
  who = @title(flaw.person)
  match flaw.fault {
    :own_ancestor => "{who} would be their own ancestor"
    :same_sex_parents(sex) => "{who} would have two {Kinship.ancestor(1).describe(sex)}s"
    :third_parent => "{who} would have three parents"
    :both_sexes => "{who} is called both male and female"
    :own_relative => "{who} would be their own relative"
  }
}

fn Findings.check_phrases(edit self) {
  for at in 0..@clues.size {
    :related(a, kinship, b) = copy @clues[at].fact else continue
    if a == b or kinship is :ancestor(1) | :descendant(1) { continue }

    verdict = kin_check.check(@family, a, kinship, b)
    phrase = "the {kinship.describe(@family.sex(a))} of {@title(b)}"
    match verdict {
      :confirmed | :open => {}
      :doubtful(actual, causes) => @report(
        :doubt,
        "{@title(a)} is called {phrase}, but {@what_tree_says(a, actual)}",
        causes + [at],
      )
      :impossible(actual, causes) => @report(
        :contradiction,
        "{@title(a)} can't be {phrase}: {@what_tree_says(a, actual)}",
        causes + [at],
      )
    }

    @verdicts[at] = verdict
  }
}

fn Findings.what_tree_says(self, person: Person, actual: Kinship?) -> Text {
  kinship = actual else return "the tree gives them different ancestors"
  "the tree says {kinship.describe(@family.sex(person))}"
}

fn Findings.check_years(edit self) {
  all = @clues.map(clue => @with_mothers(clue.fact))
  slot_count = facts.slot_count(@story.cast.size(), @story.occasions.size)
  found = Timeline.of(slot_count, all, @disputed_clues())

  // Being one's own ancestor also means being born before oneself, which needn't be said again.
  loops = @family.flaws.filter(flaw => flaw.fault is :own_ancestor)
  loop_closers = Set.of(loops.filter_map(flaw => flaw.clues.last()))
  for clash in found.clashes {
    if not clash.facts.any(at => loop_closers.has(at)) { @report_clash(clash, all) }
  }

  outlook = Outlook.of(slot_count, all, found.is_disputed)
  for surprise in outlook.surprises { @report_surprise(surprise, all) }
  (@possible, @likely) = (found.possible, outlook.likely)
}

fn Findings.report_surprise(edit self, surprise: Surprise, all: [Fact]) {
  oddities = surprise.broken.map(it => {
    who = @title(it.person)
    is_distant = all[it.fact].descent() is some(descent) and descent.generations > 1
    subject = if is_distant { "{who} or a descendant" } else { who }
    "{subject} would have been {it.assumption.otherwise} the age of {it.assumption.age}"
  })

  mothers = surprise.broken.filter(it => it.assumption is :old_mother)
  sexes = mothers.filter_map(it => @female_clue(all[it.fact]))
  @report(:doubt, oddities.join(", or "), surprise.facts + sexes)
}

// A mother is alive when her child is born, which a father needn't be.
fn Findings.with_mothers(self, fact: Fact) -> Fact {
  descent = fact.descent() else return fact
  is_mother = descent.generations == 1 and @family.sex(descent.elder) is some(:female)
  if is_mother { :mother(descent.elder, descent.younger) } else { fact }
}

fn Findings.report_clash(edit self, clash: Clash, all: [Fact]) {
  // Being a mother makes a year's difference, so in a close case the words that say so are a cause.
  sexes = clash.facts.filter_map(at => @female_clue(all[at]))
  causes = if clash.excess <= sexes.size { clash.facts + sexes } else { clash.facts }
  who = @list_people(clash.facts.sorted().flat_map(at => @story.people_in(all[at])))
  @report(
    :contradiction,
    "The dates of {who} are out by {clash.excess.with_noun("year", "years")}",
    causes,
  )
}

fn Findings.female_clue(self, fact: Fact) -> Size? {
  :mother(mother, _) = fact else return none
  @family.members[mother].sex.map(stated => stated.1)
}

fn Findings.list_people(self, people: [Person]) -> Text {
  match Set.of(people).keys()[..] {
    [] => "an event"
    [a] => @title(a)
    [a, b] => "{@title(a)} and {@title(b)}"
    [a, b, ..] => "{@title(a)}, {@title(b)} and others"
  }
}
