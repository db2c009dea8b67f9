import ./facts { Clue }
import ./samples { tagged }

fn drawn(read: Findings, rows: [Row]) -> Text {
  lines = rows.map(row => match row {
    :heading(title) => title
    :member(lead, person, note) => Text("{lead}{read.story.cast.name(person)} {note}".trim_end())
  })

  lines.join("\n")
}

const story = "A and B had two sons, C and D. E was born to C. F was born to D. "
  + "E married her first cousin F. They had a son, G. E was the aunt of H."

test "someone's relatives" {
  read = Findings.of(tagged(story))
  expect drawn(read, relatives(read, 4)) == """
       ┌─ A grandparent
    ┌─ C father
    │  └─ B grandparent
    ● E
    └═ F spouse
       └─ G son
    Aunts and uncles
      D uncle
    First cousins
      F first cousin
    Called so, but not shown by the tree
      H niece or nephew
    """
  expect drawn(read, relatives(read, 0)) == """
    ● A
    └┄ B other parent
       ├─ C son
       │  └─ E granddaughter
       └─ D son
          └─ F grandchild
    """
}

test "the whole tree draws the children of cousins once" {
  read = Findings.of(tagged(story))
  expect drawn(read, whole_tree(read.family)) == """
    A
    └┄ B other parent
       ├─ C
       │  └─ E
       │     └═ F spouse
       │        └─ G
       └─ D
          └─ F
             └═ E wife
                └─ G see above

    H
    """
}

type Few = Size where it <= 7

test "the whole tree has everyone, whatever is said of them" (drawn_links: List<(Few, Few, Bool)>) {
  clues = drawn_links.map(((a, b, is_wedding)) => {
    Clue {
      fact: if is_wedding { :married(a, b, :occasion(0)) } else { :related(a, :ancestor(1), b) },
      sentences: [],
    }
  })

  rows = whole_tree(Family.of(8, clues))
  for person in 0..8 {
    expect rows.any(row => row is :member(_, shown, _) and shown == person)
  }
}
