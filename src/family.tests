import ./samples { tagged }
import ./story { Story }

// Returns each flaw, with the positions of its sentences.
fn flaws(text: Str) -> List<(Fault, List<Size>)> {
  read = Story.read(tagged(text))
  clues = read.clues()
  Family.of(read.cast.size(), clues).flaws.map(flaw => {
    (flaw.fault, Set.of(flaw.clues.flat_map(at => clues[at].sentences)).keys().sorted())
  })
}

test "someone becomes their own ancestor" {
  expect flaws("A was the son of A.") == [(:own_ancestor, [0])]
  expect flaws("A was the son of B. D was the son of B. B was the son of C. C was the son of A.")
    == [(:own_ancestor, [0, 2, 3])]
  expect flaws("A was the grandfather of B. B was the father of A.") == [(:own_ancestor, [0, 1])]
}

test "too many parents" {
  expect flaws("B was a miller. He left. A was the son of B. C was the father of A.")
    == [(:same_sex_parents(:male), [0, 1, 2, 3])]
  expect flaws("A was born to B and C. A was born to D.") == [(:third_parent, [0, 1])]
  expect flaws("A was born to B and C. B was the father of A. C was the mother of A.") == []
}

test "one tag for two people" {
  expect flaws("A was the son of B. A was the mother of C.") == [(:both_sexes, [0, 1])]
  expect flaws(each("A married A.", "A was the brother of A.")) == [(:own_relative, [0])]
}

type Few = Size where it <= 4

test "exactly the clues that close a loop are blamed, each with a loop" (drawn: List<(Few, Few)>) {
  pairs = drawn.first_items(20)
  clues = pairs.map(((elder, younger)) => Clue {
    fact: :related(elder, :ancestor(2), younger),
    sentences: [],
  })

  var is_above = List.filled_by(5, a => List.filled_by(5, b => a == b)), closing = List<Size>()
  for at, (elder, younger) in pairs {
    if is_above[younger][elder] {
      closing.push(at)
      continue
    }

    for a in 0..5 {
      for b in 0..5 {
        if is_above[a][elder] and is_above[younger][b] { is_above[a][b] = true }
      }
    }
  }

  found = Family.of(5, clues).flaws
  expect found.map(flaw => flaw.clues[flaw.clues.size - 1]) == closing
  for flaw in found {
    for at, clue in flaw.clues {
      expect pairs[clue].1 == pairs[flaw.clues[(at + 1) % flaw.clues.size]].0
    }
  }
}
