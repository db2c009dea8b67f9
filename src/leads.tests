// A birth or a second kinship phrase that follows "A was the son of B".
import ./answers { lives, neutral_facts_of, problems, tree }
import ./samples { filled, tagged }
import ./story { Story }

const unknown_life = "unknown, unknown"

test "a birth or a death after the parents, with only a comma, is nobody's" {
  text = "A was the eldest son of B and C, {each("born in 1820", "born 1820, died 1890")}."
  expect tree(text) == "A<B A<C"
  expect lives(text) == [unknown_life, unknown_life, unknown_life]
  expect lives("A was the son of B, born in 1790.") == [unknown_life, unknown_life]
}

test "a birth after a christened child's parent is nobody's" {
  text =
    "[Tom #1] was {each("christened", "baptized")} at Otley, the son of [John #2], born in 1820."
  expect tree(text) == "Tom<John" and problems(text) == []
  expect lives(text) == ["unknown, unknown", "unknown, unknown"]
}

test "a birth in brackets, after who, or after another relative is still theirs" {
  text = each("A was the son of B (born 1790).", "A was the son of B, who was born in 1790.")
  expect lives(text)[1].starts_with("1790,")
  expect lives("A was the father of B, born in 1850.")[1].starts_with("1850,")
}

test "unread years leave all that the sentence would say without them" {
  parents = each(
    "B",
    "B and C",
    "B (1790–1850) and C (born 1795)",
    "B and his wife C",
    "B by his first wife C",
    "B and C, his wife",
  )
  start = "A was the {each("son", "youngest daughter", "child")} of {parents}"
  years = each(
    ", born 1820",
    ", b. 1820, d. 1890",
    ", died in 1890",
    ", born in 1820 and died in 1890",
    ", born in 1820, died at Leeds in 1890",
    ", born 1820, married D",
  )
  expect neutral_facts_of("{start}{years}.") == neutral_facts_of("{start}.")
  remarks = Story.read(tagged("{start}{years}.")).sentences[0].remarks
  expect remarks.any(remark => remark is :unused("1820" | "1890"))
}

test "nor is the birth a mother's who isn't read as one" {
  parents = each("son of B of Leeds and C", "son of B, a miller, and C", "natural son of B and C")
  expect lives("A was the {parents}, born in 1820.") == [unknown_life, unknown_life, unknown_life]
}

test "what comes after an unread birth is still read" {
  frame = each(
    "A was the son of B_, and married D in 1845.",
    "A was the son of B and C_ and married D in 1845.",
    "A was the son of B and C_, and died in 1890.",
    "A was the son of B and C_. He died in 1890.",
    "A was the son of B_ and C.",
    "A was the son of B_, and his wife C.",
    "A was the son of B_, son of D.",
  )
  expect neutral_facts_of(filled(frame, ", born in 1820")) == neutral_facts_of(filled(frame, ""))
}

test "years that can only be one person's are still read" {
  (text, fact) = each(
    ("A was born in 1820, the son of B, born in 1790.", "B was born in 1790"),
    ("A was the grandson of B, born in 1760.", "B was born in 1760"),
    ("A was the son of B, and C, born in 1820, married D.", "C was born in 1820"),
    ("A was the son of B and C, born in 1820, was a weaver.", "C was born in 1820"),
    ("A was the son of B, and his wife C, born 1820, died 1890.", "C died in 1890"),
    ("A, who was the son of B and C, died in 1890.", "A died in 1890"),
  )
  expect neutral_facts_of(text).has(fact)
}

test "a second kinship phrase that may be the subject's isn't the first relative's" {
  expect tree("A was the daughter of B, wife of C and mother of D.") == "A<B"
  expect tree("A was the son of B, husband of C, and father of D.") == "A<B"
  obituary = "A was the beloved wife of B, mother of C and D."
  expect tree(obituary) == "A+B" and not neutral_facts_of(obituary).has("B was female")
}

test "a second kinship phrase is the first relative's if it's of the other sex, or a lineage" {
  expect tree("A was the wife of B, son of C.") == "A+B B<C"
  expect tree("A was the son of B, son of C.") == "A<B B<C"
}

const female_terms = ["daughter", "wife", "mother", "sister", "granddaughter", "niece"]

const male_terms = ["son", "husband", "father", "half-brother", "grandson", "uncle"]

test "whose a second kinship phrase is goes by its two words alone" {
  terms = female_terms[..] + male_terms[..] + ["child", "first cousin once removed"]
  (first, second) = (terms[each(0..terms.size)], terms[each(0..terms.size)])
  is_opposite = (female_terms.has(first) and male_terms.has(second))
    or (male_terms.has(first) and female_terms.has(second))
  is_read = is_opposite or (first == second and first is "son" | "daughter")
  of_b = if is_read { neutral_facts_of("B was the {second} of C.") } else { [] }
  expect neutral_facts_of("A was the {first} of B, {second} of C, and died in 1890.")
    == of_b + neutral_facts_of("A was the {first} of B and died in 1890.")
}

test "an unread second phrase is pointed out, and leaves the next pronoun as it was" {
  text = "A was the daughter of B and C, wife of D (born 1815). She died in 1890."
  expect tree(text) == "A<B A<C"
  expect neutral_facts_of(text).has("A died in 1890")
    and neutral_facts_of(text).has("D was born in 1815")
  expect Story.read(tagged(text)).sentences[0].remarks == [:unused("wife")]
}

test "a stepfather or a father-in-law isn't the wife either" {
  term = each("stepdaughter", "step-daughter", "goddaughter", "daughter-in-law")
  expect tree("A was the {term} of B, wife of C.") == ""
  expect tree("A was the {term} of B, son of C.") == "B<C"
}

test "nor is a father whose own phrase isn't read" {
  opening =
    each("was the dear daughter of", "was the daughter of the late", "died, the daughter of")
  expect tree("A {opening} B, wife of C.") == ""
}

test "a phrase that can't be the subject's is still the first relative's" {
  expect neutral_facts_of("A was the wife of B, her cousin.").has("B was the cousin of A")
  expect neutral_facts_of("A and D were the sons of B, brother of C.").has("B was the sibling of C")
  expect tree("A was a miller and met the son of B, husband of C.") == "B+C"
}
