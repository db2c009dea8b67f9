// What the claims about a story's findings mean. None of this is built into the program.
part of findings

// Whether the clues are just the facts of the story's sentences, and that everyone lived.
pub spec fn are_clues_of(story: Story, clues: [Clue]) -> Bool {
  (every person in 0..story.cast.numbers.size {
    any clue in clues { clue.fact == :lived(person) }
  })
    and has_all_facts(story, clues)
    and every clue in clues {
      is_from_sentence(story, clue) or (clue.fact is :lived(_) and clue.sentences.is_empty())
    }
}

pub spec fn is_in_contradiction(problems: [Problem], at: Size) -> Bool {
  any problem in problems { problem.severity is :contradiction and problem.clues.has(at) }
}

// That nobody died before they were born is never in dispute.
pub spec fn is_undisputed(clues: [Clue], problems: [Problem], at: Size) -> Bool {
  at < clues.size and (clues[at].fact is :lived(_) or not is_in_contradiction(problems, at))
}

// Whether an event's range has just the years in which the trusted clues allow it to be.
pub spec fn has_exact_years(findings: Findings, event: Event) -> Bool {
  findings.possible.get(slot_of(event)) is some(range)
    and (every years: Years {
      if agree(findings.clues, findings.trusted, years) {
        includes(range, year_at(years, slot_of(event)))
      }
    })
    and every year: Int {
      if includes(range, year) {
        any years: Years {
          agree(findings.clues, findings.trusted, years) and year_at(years, slot_of(event)) == year
        }
      }
    }
}

// Whether one contradiction has all of these clues.
pub spec fn is_reported(problems: [Problem], causes: [Size]) -> Bool {
  any problem in problems {
    problem.severity is :contradiction and every at in causes { problem.clues.has(at) }
  }
}

// Whether a problem has the sentences of its clues, and no others.
pub spec fn has_its_sentences(problem: Problem, clues: [Clue]) -> Bool {
  every sentence: Size {
    problem.sentences.has(sentence)
      == any at in problem.clues { at < clues.size and clues[at].sentences.has(sentence) }
  }
}

// A contradiction needs clues that no years allow or that no tree could hold, or else a phrase that
// kin_check has ruled out. That verdict is only tested.
pub spec fn is_fair(problem: Problem, clues: [Clue], verdicts: Map<Size, Verdict>) -> Bool {
  has_its_sentences(problem, clues)
    and (problem.severity is :doubt
      or not could_be_true(clues, problem.clues)
      or (any flaw: Flaw {
        is_real(flaw, clues) and every at in flaw.clues { problem.clues.has(at) }
      })
      or any at in problem.clues { verdicts.get(at) is some(:impossible(..)) })
}
