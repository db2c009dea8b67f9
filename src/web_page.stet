// Exports a story as one web page, with its tree, its people and what's still unresolved.
import markup
import ./chart
import ./findings { Findings, Problem, Severity }
import ./people { Person }

const style: Html = embed "export_style.html"

pub fn render(title: Str, findings: Findings) -> Text {
  page: Html = """
    <!doctype html>
    <html lang="en">
    <meta charset="utf-8">
    <meta name="viewport" content="width=device-width, initial-scale=1">
    <title>{title}</title>
    {style}
    <h1>{title}</h1>
    <p class="note"><a href="#unresolved">Unresolved: {findings.tally()}</a></p>
    <div class="story">{story(findings)}</div>
    <h2>Family tree</h2>
    <pre>
    {chart.whole_tree(findings.family).map(row => tree_row(findings, row))}</pre>
    <h2>People</h2>
    <table>
    <tr><th>Name</th><th>Born</th><th>Died</th></tr>
    {List.filled_by(findings.story.cast.size(), person => person_row(findings, person))}
    </table>
    <p class="note">A range has every year that the story's recognized statements allow. The likely
    years also assume usual ages for marrying, having children and dying. For someone marked !, the
    statements in a contradiction are left out.</p>
    <h2 id="unresolved">Unresolved contradictions</h2>
    {problems(findings, :contradiction)}
    <h2>Doubts</h2>
    {problems(findings, :doubt)}
    </html>
    """
  page.text()
}

fn story(findings: Findings) -> List<Html> {
  // Contradictions come first in the list, and outrank doubts.
  var marks = Map<Size, Severity>()
  for problem in reverse findings.problems {
    for sentence in problem.sentences { marks[sentence] = problem.severity }
  }

  text = findings.story.text
  var pieces = List<Html>(), done = 0
  for at, sentence in findings.story.sentences {
    pieces.push("{text[done..sentence.start]}")
    words = linked_sentence(findings, at)
    if marks.get(at) is some(severity) {
      pieces.push("<span id='s{at + 1}' class='{severity.name}'>{words}</span>")
    } else {
      pieces.append(words)
    }

    done = sentence.end
  }

  pieces.push("{text[done..]}")
  pieces
}

fn linked_sentence(findings: Findings, at: Size) -> List<Html> {
  (text, sentence) = (findings.story.text[..], findings.story.sentences[at])
  (first, end) = findings.story.mentions_in(at)
  var pieces = List<Html>(), done = sentence.start
  for mention in findings.story.cast.mentions[first..end] {
    tag = mention.tag
    pieces.push(
      "{text[done..tag.start]}<a href='#p{tag.number}'>{tag.label}<sup>{tag.number}</sup></a>"
    )
    done = tag.end
  }

  pieces.push("{text[done..sentence.end]}")
  pieces
}

fn marked_title(findings: Findings, person: Person) -> Text {
  findings.title(person) + (if findings.disputed.has(person) { "!" } else { "" })
}

fn tree_row(findings: Findings, row: chart.Row) -> Html {
  match row {
    :heading(title) => "{title}\n"
    :member(lead, person, note) => {
      name: Html =
        "<a href='#p{findings.story.cast.numbers[person]}'>{marked_title(findings, person)}</a>"
      "{lead}{name} {chart.birth_note(findings, person)} <span class='note'>{note}</span>\n"
    }
  }
}

fn person_row(findings: Findings, person: Person) -> Html {
  (born, died) =
    (chart.describe_years(findings, :birth(person)), chart.describe_years(findings, :death(person)))
  number = findings.story.cast.numbers[person]
  "<tr id='p{number}'><td>{marked_title(findings, person)}</td><td>{born}</td><td>{died}</td></tr>\n"
}

fn problems(findings: Findings, severity: Severity) -> List<Html> {
  chosen = findings.problems.filter(problem => problem.severity == severity)
  if chosen.is_empty() { return ["<p>None.</p>"] }
  chosen.map(problem => problem_section(findings, problem))
}

fn problem_section(findings: Findings, problem: Problem) -> Html {
  var items = List<Html>()
  for at in problem.sentences {
    items.push("""
      <li><a href="#s{at + 1}">{findings.story.quote(at)}</a>
      <br><span class="note">{findings.reading_for(problem, at)}</span></li>
      """)
  }

  "<h3>{problem.headline}</h3>\n<ol>{items}</ol>\n"
}
