import ./answers { blamed, problems }
import ./facts { Clue }
import ./samples { tagged }
import ./story { Story }

// Checks the last phrase of a story.
fn verdict(text: Str) -> Text {
  read = Story.read(tagged(text))
  clues = read.clues()
  last = clues.last_where(clue => clue.fact is :related(..)) else panic("there's no phrase")
  :related(a, kinship, b) = last.fact else panic("it was just found")
  match check(Family.of(read.cast.size(), clues), a, kinship, b) {
    :confirmed => "confirmed"
    :open => "open"
    :doubtful(actual, _) => "doubtful: {actual.map(it => it.describe(none)) else "none"}"
    :impossible(actual, _) => "impossible: {actual.map(it => it.describe(none)) else "none"}"
  }
}

// D and E are first cousins, and F is E's child.
const cousins = "A had two sons, B and C. D was born to B. E was born to C. F was born to E. "

test "cousins" {
  expect verdict("{cousins}D married her first cousin E.") == "confirmed"
  expect verdict("{cousins}D was F's first cousin once removed.") == "confirmed"
  expect verdict("{cousins}F was D's first cousin once removed.") == "confirmed"
  expect verdict("{cousins}F was D's cousin.") == "confirmed"
  expect verdict("{cousins}D married her first cousin F.") == "doubtful: first cousin once removed"
  expect verdict("{cousins}B was C's first cousin.") == "doubtful: sibling"
  expect verdict("{cousins}D married her first cousin G.") == "open"
}

test "aunts, uncles and grandparents" {
  expect verdict("{cousins}B was the uncle of E.") == "confirmed"
  expect verdict("{cousins}F was the great-niece of B.") == "confirmed"
  expect verdict("{cousins}B married G. E was G's nephew.") == "confirmed"
  expect verdict("{cousins}A was F's great-grandfather.") == "confirmed"
  expect verdict("{cousins}A was F's grandfather.") == "doubtful: great-grandparent"
}

test "siblings" {
  parents = "C was born to A and B. "
  expect verdict("{parents}D was born to A. C was D's brother.") == "confirmed"
  expect verdict("{parents}D was born to A. C was D's half-brother.") == "open"
  expect verdict("{parents}D was born to A and E. C was D's half-brother.") == "confirmed"
  expect verdict("{parents}D was born to A and B. C was D's half-brother.") == "impossible: sibling"
  expect verdict("{parents}D was born to E and F. C was D's brother.") == "impossible: none"
  expect verdict("{parents}D was born to E. C was D's brother.") == "doubtful: none"
}

type Few = Size where it <= 8

// Everyone's parents come earlier in the list, so that there's no loop.
fn tree_of(drawn: [(Few, Few)]) -> Family {
  var clues = List<Clue>()
  for (a, b) in drawn {
    if a != b {
      clues.push(Clue { fact: :related(min(a, b), :ancestor(1), max(a, b)), sentences: [] })
    }
  }

  Family.of(9, clues)
}

fn first_cousins(tree: Family, a: Person, b: Person) -> Bool {
  tree.parents(a).any(x => tree.parents(b).any(y => {
    x.person != y.person
      and tree.parents(x.person).any(top => has_link(tree.parents(y.person), top.person))
  }))
}

test "first cousins are the children of two siblings" (drawn: [(Few, Few); 16]) {
  tree = tree_of(drawn)
  for a in 0..9 {
    for b in 0..a {
      expect (check(tree, a, :cousin(1, 0), b) is :confirmed) == first_cousins(tree, a, b)
    }
  }
}

test "no later clue confirms what was called impossible" (drawn: [(Few, Few); 30]) {
  (early, late) = (tree_of(drawn[..18]), tree_of(drawn))
  for kinship in [
    Kinship.sibling,
    :half_sibling,
    :ancestor(2),
    :aunt(1),
    :cousin(1, 0),
    :cousin(1, 1),
  ] {
    for a in 0..9 {
      for b in 0..9 {
        if a != b and check(early, a, kinship, b) is :impossible(..) {
          expect check(late, a, kinship, b) is :impossible(..)
        }
      }
    }
  }
}

// Gives each of the first 15 people two parents among the later ones, so that pedigrees are deep.
fn deep_clues(drawn: [(Few, Few); 15]) -> List<Clue> {
  var clues = List<Clue>()
  for child, (a, b) in drawn {
    for parent in [child + 1 + 2 * a, child + 2 + 2 * b] {
      clues.push(Clue { fact: :related(parent, :ancestor(1), child), sentences: [] })
    }
  }

  clues
}

test "the clues of an impossible phrase rule it out by themselves" (drawn: [(Few, Few); 15]) {
  clues = deep_clues(drawn)
  tree = Family.of(33, clues)
  for kinship in [Kinship.sibling, :ancestor(2), :descendant(3), :cousin(1, 0), :cousin(1, 1)] {
    for a in 0..5 {
      for b in 0..a {
        :impossible(_, causes) = check(tree, a, kinship, b) else continue
        alone = Family.of(33, causes.map(at => clues[at]))
        expect check(alone, a, kinship, b) is :impossible(..)
      }
    }
  }
}

test "siblings are in doubt only if their known parents can't be a couple" {
  story =
    "[John #1] was the father of [Tom #2]. _ of [Sue #4]. [Tom #2] was the brother of [Sue #4]."
  expect blamed(story.replace("_", "[Ann #3] was the mother")) == []
  expect blamed(story.replace("_", "[Will #3] was the father")) == ["? [0, 1, 2]"]
}

// A's parents and grandparents are all known.
const pedigree = "A was born to B and C. B was born to D and E. C was born to F and G."

test "an uncle who is no blood relative may be an aunt's husband" {
  parents = "H was born to [Bob #9] and [Kit #10]."
  phrase = each("H was the uncle of A.", "A was the nephew of H.")
  expect problems("{pedigree} {parents} {phrase}") == []
}

test "an impossible grandfather is shown with the sentences of both generations" {
  expect problems("{pedigree} H was the grandfather of A.")
    == ["! H can't be the grandfather of A: the tree gives them different ancestors [0, 1, 2, 3]"]
}
