// The story's problems: a summary below the story, and a screen for going through them.
import extra/term_ui as ui
import extra/tui { Run, Style }
import ./app { App }
import ./chart
import ./findings { Findings, Problem }
import ./namesakes { Suggestion }
import ./panels { muted, severity_style }

// Shows the current problem in a few rows, with as many of its sentences as fit.
pub fn summary(app: App, max_rows: Size) {
  findings = app.findings.value
  at = app.current_problem() else return ui.label(findings.tally(), style: muted)
  problem = findings.problems[at]
  ui.column(height: :fixed(max_rows), () => {
    ui.styled_text(
      [
        Run { text: headline(problem), style: severity_style(problem.severity) },
        Run { text: "  ({findings.tally()})", style: muted },
      ],
      wraps: false,
    )

    if app.suggestions().first() is some(first) {
      ui.label("  Namesakes confused? {proposal(findings, first)}.", style: Style { color: :green })
    }

    for sentence in problem.sentences { ui.label("  “{findings.story.quote(sentence)}”") }
  })
}

fn headline(problem: Problem) -> Text { "{problem.severity.mark} {problem.headline}" }

fn proposal(findings: Findings, suggestion: Suggestion) -> Text {
  tagged = findings.title(findings.story.cast.mentions[suggestion.mention].person)
  namesake = suggestion.namesake else return "{tagged} may be two people"
  "{tagged} may be {findings.title(namesake)}"
}

const listed_problems = 5

pub fn screen(app: App, selected: Size) {
  findings = app.findings.value
  ui.panel(findings.tally(), () => {
    first = max(selected + 1 - listed_problems, 0)
    for at, problem in findings.problems[first..].first_items(listed_problems) {
      ui.label(headline(problem), style: Style {
        ..severity_style(problem.severity),
        reverse: first + at == selected,
      })
    }
  })

  problem = findings.problems[selected]
  title = "{problem.severity.title} {selected + 1} of {findings.problems.size}"
  ui.panel(title, height: :fill, () => ui.scroll("problem {selected}", () => {
    ui.text(problem.headline, style: Style { bold: true })
    for at, sentence in problem.sentences { cause(findings, problem, at, sentence) }
    suggestions(app, problem)
  }))
}

fn cause(findings: Findings, problem: Problem, at: Size, sentence: Size) {
  ui.label("")
  ui.text("{at + 1}. {findings.story.quote(sentence)}")
  ui.text("   → {findings.reading_for(problem, sentence)}", style: muted)
}

fn suggestions(app: App, problem: Problem) {
  findings = app.findings.value
  ui.label("")
  if not app.suggestions().is_empty() {
    ui.text("Have namesakes been confused? Each of these would settle it:")
  }

  for at, suggestion in app.suggestions() {
    place =
      problem.sentences.find(suggestion.sentence) else panic("it's one of the problem's sentences")
    details = match suggestion.namesake {
      some(namesake) => chart.summary(findings, namesake)
      none => "make this one someone new"
    }

    ui.styled_text([
      Run { text: "{Char(u8('a' + at))}) ", style: Style { bold: true } },
      Run {
        text: "In sentence {place + 1}, {proposal(findings, suggestion)}",
        style: Style { color: :green },
      },
      Run { text: if details.is_empty() { "" } else { " ({details})" } },
    ])
  }

  if app.is_searching() { ui.label("Trying namesakes…", style: muted) }
}
