// The ways in which registers and obituaries say whose child someone was.
import ./findings { Findings }
import ./samples { tagged }

fn letter_of(found: Findings, person: Size) -> Text { found.story.cast.name(person) }

// Returns the tree's couples, as "B+C", and then each child with a parent, as "A<B".
fn tree(text: Str) -> Text {
  found = Findings.of(tagged(text))
  expect found.count(:contradiction) == 0
  var couples = List<Text>(), children = List<Text>()
  for person, member in found.family.members {
    who = letter_of(found, person)
    for spouse in member.spouses.map(link => letter_of(found, link.person)) {
      if who < spouse { couples.push("{who}+{spouse}") }
    }

    for link in member.parents { children.push("{who}<{letter_of(found, link.person)}") }
  }

  (couples.sorted() + children.sorted()).join(" ")
}

// Returns each person's possible years of birth and of death, in the order of the story.
fn lives(text: Str) -> List<Text> {
  found = Findings.of(tagged(text))
  List.filled_by(found.story.cast.size(), person => {
    "{found.years(:birth(person)).describe()}, {found.years(:death(person)).describe()}"
  })
}

fn facts_in(text: Str) -> List<Text> {
  story = Findings.of(tagged(text)).story
  story.clues().map(clue => samples.untagged(story.describe(clue.fact)))
}

test "a father and his wife are a couple, and both are parents" {
  text = each(
    "A, son of B and his wife C, was born in 1820.",
    "A, son of B and C, his wife, was born in 1820.",
    "A was born in 1820 to B and his wife C.",
    "A was the son of B by his first wife C. A was born in 1820.",
  )
  expect tree(text) == "B+C A<B A<C"
  expect lives(text)
    == ["1820, 1820 or later", "1819 or earlier, 1819 or later", "1819 or earlier, 1820 or later"]
}

test "a mother's husband is the father" {
  story = "A was born in 1820. She was the daughter of B and her husband C. C died in"
  expect tree("{story} 1819.") == "B+C A<B A<C"
  expect Findings.of(tagged("{story} 1810.")).count(:contradiction) == 1
}

test "a grandfather's wife is married to him alone" {
  expect tree("A was the grandson of B and his wife C.") == "B+C"
}

test "nobody marries his own daughter when she may be his uncle's" {
  expect tree("A was the nephew of B and married his daughter C.") == "A+C"
}

test "a wife with a verb of her own, or after one, is still the son's" {
  text = each(
    "A was the son of B, and his wife C was a weaver.",
    "A was the son of B and lived with his wife C at Otley.",
  )
  expect tree(text) == "A+C A<B"
}
