// The panels around the story, which follow the caret.
import extra/term_ui as ui
import extra/tui { Run, Style }
import ./app { App }
import ./chart
import ./findings { Findings, Severity }
import ./grammar { Remark }
import ./people { Person }

pub const muted = Style { dim: true }

pub fn severity_style(severity: Severity) -> Style {
  Style {
    color: match severity {
      :contradiction => :red
      :doubt => :yellow
    },
  }
}

pub fn relatives(app: App) {
  findings = app.findings.value
  person = app.person_at_caret() else return ui.panel("Relatives", height: :fill, () => {
    ui.text("Type @ and a name to tag someone. Their relatives are drawn here.", style: muted)
  })

  ui.panel(findings.title(person), height: :fill, () => {
    life_years(findings, person)
    ui.with_size((_, height) => {
      // With little room, ancestors give way so that the person stays in view.
      rows = chart.relatives(findings, person)
      own = rows.find_where(row => row is :member(_, shown, _) and shown == person)
        else panic("they're in their own chart")
      first = (own - height / 2).clamp(0, max(rows.size - height, 0))
      for row in rows[first..].first_items(height + 1) { chart_row(findings, row, person) }
    })
  })
}

pub fn life_years(findings: Findings, person: Person) {
  ui.text("Born {chart.describe_years(findings, :birth(person))}")
  ui.text("Died {chart.describe_years(findings, :death(person))}")
  if findings.disputed.has(person) {
    ui.text("! Contradicted clues are left out", style: severity_style(:contradiction))
  }

  ui.separator()
}

pub fn chart_row(findings: Findings, row: chart.Row, chosen: Person) {
  match row {
    :heading(title) => ui.label(title, style: Style { underline: true })
    :member(lead, person, note) => {
      born = chart.birth_note(findings, person)
      ui.styled_text(
        [
          Run { text: lead, style: muted },
          Run {
            text: findings.title(person),
            style: Style { color: :cyan, bold: person == chosen },
          },
          Run {
            text: if findings.disputed.has(person) { "!" } else { "" },
            style: severity_style(:contradiction),
          },
          Run { text: if born.is_empty() { "" } else { " {born}" } },
          Run { text: " {note}", style: muted },
        ],
        wraps: false,
      )
    }
  }
}

// Shows exactly what was recognized, so that a misreading can't go unnoticed.
pub fn reading(app: App, height: ui.Length) {
  findings = app.findings.value
  ui.panel("This sentence says", height: height, () => {
    at = app.sentence_at_caret()
      else return ui.text("Try: @John Hale was 30 in 1851.", style: muted)
    remarks = findings.story.sentences[at].remarks
    for remark in remarks {
      if warning(remark) is some(text) { ui.text(text, style: severity_style(:doubt)) }
    }

    (first, end) = findings.clues_in(at)
    for clue in first..end {
      if findings.clues[clue].fact is not :sex(..) { clue_line(findings, clue) }
    }

    for remark in remarks {
      if remark is :pronoun(word, person) {
        ui.text("“{word}” is {findings.title(person)}", style: muted)
      }
    }

    if first == end and remarks.is_empty() { ui.text("No clues were recognized.", style: muted) }
  })
}

fn warning(remark: Remark) -> Text? {
  match remark {
    :hedged(word) => "Not used as evidence, because of “{word}”"
    :uncertain(words) => "Not used as evidence, because of “{words}”: its years and ages"
    :uncertain_gaps(words) => "Not used as evidence, because of “{words}”: its gaps and order"
    :unused(words) => "Not understood here: {words}"
    :two_weddings => "Not used as evidence that they married each other"
    :crowd => "Not read: a kinship phrase among more than {grammar.most_in_phrase} people"
    :unclear_pronoun(word) => "Who is “{word}”? Tag the person to say."
    :unclear_gap(words) => "Not read: it isn't clear what “{words}” counts from"
    :pronoun(..) => none
  }
}

fn clue_line(findings: Findings, clue: Size) {
  verdict = match findings.verdicts.get(clue) {
    none => Run { text: "" }
    some(:confirmed) => Run { text: " ✓ the tree agrees", style: Style { color: :green } }
    some(:open) => Run { text: " (not in the tree yet)", style: muted }
    some(:doubtful(..)) => Run { text: " ? the tree differs", style: severity_style(:doubt) }
    some(:impossible(..)) => Run { text: " ! impossible", style: severity_style(:contradiction) }
  }

  ui.styled_text([Run { text: "• {findings.story.describe(findings.clues[clue].fact)}" }, verdict])
}
