// Exports a story as one web page, with its tree, its people and what's still unresolved.
import markup
import ./chart
import ./findings { Findings, Problem, Severity }
import ./people { Person }

const style: Html = embed "export_style.html"

pub fn render(title: Str, findings: Findings) -> Text {
  // Nobody is left out, and nor is any contradiction or doubt.
  claim every person in 0..findings.story.cast.numbers.size {
    result.contains(person_row(findings, person).text())
  }

  claim every problem in findings.problems {
    result.contains(problem_section(findings, problem).text())
  }

  (people, unresolved) = (people_table(findings), problem_lists(findings))
  page: Html = "{story_and_tree(title, findings)}{people}{unresolved}"
  page.into_text()
}

fn story_and_tree(title: Str, findings: Findings) -> Html {
  """
    <!doctype html>
    <html lang="en">
    <meta charset="utf-8">
    <meta name="viewport" content="width=device-width, initial-scale=1">
    <title>{title}</title>
    {style}
    <h1>{title}</h1>
    <p class="note"><a href="#unresolved">Unresolved: {findings.tally()}</a></p>
    <div class="story">{story(findings)}</div>
    <h2>Family tree</h2>
    <pre>
    {chart.whole_tree(findings.family).map(row => tree_row(findings, row))}</pre>

    """
}

fn story(findings: Findings) -> List<Html> {
  // Contradictions come first in the list, and outrank doubts.
  var marks = Map<Size, Severity>()
  for problem in reverse findings.problems {
    for sentence in problem.sentences { marks[sentence] = problem.severity }
  }

  text = findings.story.text
  var pieces = List<Html>(), done = 0
  for at, sentence in findings.story.sentences {
    pieces.push("{text[done..sentence.start]}")
    words = linked_sentence(findings, at)
    if marks.get(at) is some(severity) {
      pieces.push("<span id='s{at + 1}' class='{severity.name}'>{words}</span>")
    } else {
      pieces.append(words)
    }

    done = sentence.end
  }

  pieces.push("{text[done..]}")
  pieces
}

fn linked_sentence(findings: Findings, at: Size) -> List<Html> {
  (text, sentence) = (findings.story.text[..], findings.story.sentences[at])
  (first, end) = findings.story.mentions_in(at)
  var pieces = List<Html>(), done = sentence.start
  for mention in findings.story.cast.mentions[first..end] {
    tag = mention.tag
    pieces.push(
      "{text[done..tag.start]}<a href='#p{tag.number}'>{tag.label}<sup>{tag.number}</sup></a>"
    )
    done = tag.end
  }

  pieces.push("{text[done..sentence.end]}")
  pieces
}

fn marked_title(findings: Findings, person: Person) -> Text {
  findings.title(person) + (if findings.disputed.has(person) { "!" } else { "" })
}

fn tree_row(findings: Findings, row: chart.Row) -> Html {
  match row {
    :heading(title) => "{title}\n"
    :member(lead, person, note) => {
      name: Html =
        "<a href='#p{findings.story.cast.numbers[person]}'>{marked_title(findings, person)}</a>"
      "{lead}{name} {chart.birth_note(findings, person)} <span class='note'>{note}</span>\n"
    }
  }
}

fn people_table(findings: Findings) -> Html {
  claim every person in 0..findings.story.cast.numbers.size {
    result.text().contains(person_row(findings, person).text())
  }

  rows = joined(List.filled_by(findings.story.cast.size(), person => person_row(findings, person)))
  section: Html = """
    <h2>People</h2>
    <table>
    <tr><th>Name</th><th>Born</th><th>Died</th></tr>
    {rows}
    </table>
    <p class="note">A range has every year that the story's recognized statements allow. The likely
    years also assume usual ages for marrying, having children and dying. For someone marked !, the
    statements in a contradiction are left out.</p>

    """
  section
}

fn person_row(findings: Findings, person: Person) -> Html {
  claim result.text().bytes.ends_with(
    cell(marked_title(findings, person))
      + cell(chart.describe_years(findings, :birth(person)))
      + cell(chart.describe_years(findings, :death(person)))
      + "</tr>\n"
  )

  (born, died) =
    (chart.describe_years(findings, :birth(person)), chart.describe_years(findings, :death(person)))
  number = findings.story.cast.numbers[person]
  "<tr id='p{number}'><td>{marked_title(findings, person)}</td><td>{born}</td><td>{died}</td></tr>\n"
}

spec fn cell(text: [u8]) -> [u8] { "<td>" + text.html_escaped() + "</td>" }

fn problem_lists(findings: Findings) -> Html {
  claim every problem in findings.problems {
    result.text().contains(problem_section(findings, problem).text())
  }

  (contradictions, doubts) = (problems(findings, :contradiction), problems(findings, :doubt))
  section: Html = """
    <h2 id="unresolved">Unresolved contradictions</h2>
    {contradictions}
    <h2>Doubts</h2>
    {doubts}
    </html>
    """
  proof has_all_of(section.text().bytes, contradictions.text().bytes)
  proof has_all_of(section.text().bytes, doubts.text().bytes)
  section
}

fn problems(findings: Findings, severity: Severity) -> Html {
  claim every problem in findings.problems {
    if problem.severity == severity {
      result.text().contains(problem_section(findings, problem).text())
    }
  }

  chosen = findings.problems.filter(problem => problem.severity == severity)
  if chosen.is_empty() { return "<p>None.</p>" }
  joined(chosen.map(problem => problem_section(findings, problem)))
}

fn problem_section(findings: Findings, problem: Problem) -> Html {
  claim result.text().contains(problem.headline.bytes.html_escaped())
  claim every at in problem.sentences {
    result.text().contains(findings.story.quote(at).bytes.html_escaped())
  }

  items = joined(problem.sentences.map(at => cause(findings, problem, at)))
  section: Html = "<h3>{problem.headline}</h3>\n<ol>{items}</ol>\n"

  section
}

fn cause(findings: Findings, problem: Problem, sentence: Size) -> Html {
  claim result.text().contains(findings.story.quote(sentence).bytes.html_escaped())

  """
    <li><a href="#s{sentence + 1}">{findings.story.quote(sentence)}</a>
    <br><span class="note">{findings.reading_for(problem, sentence)}</span></li>
    """
}

fn joined(pieces: [Html]) -> Html {
  claim every piece in pieces { result.text().contains(piece.text()) }

  var all: Html = ""
  for done, piece in pieces {
    invariant every at in 0..done { all.text().contains(pieces[at].text()) }

    all.add(piece)
  }

  all
}

proof fn has_all_of(whole: [u8], part: [u8]) {
  require whole.contains(part)
  claim every inner: List<u8> {
    if part.contains(inner) { whole.contains(inner) }
  }
}
