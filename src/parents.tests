// The ways in which registers and obituaries say whose child someone was.
import ./answers { lives, neutral_facts_of, tree }
import ./findings { Findings }
import ./samples { filled, tagged }

test "a father and his wife are a couple, and both are parents" {
  text = each(
    "A, son of B and his wife C, was born in 1820.",
    "A, son of B and C, his wife, was born in 1820.",
    "A was born in 1820 to B and his wife C.",
    "A was the son of B by his first wife C. A was born in 1820.",
  )
  expect tree(text) == "B+C A<B A<C"
  expect lives(text)
    == ["1820, 1820 or later", "1819 or earlier, 1819 or later", "1819 or earlier, 1820 or later"]
}

test "a mother's husband is the father" {
  story = "A was born in 1820. She was the daughter of B and her husband C. C died in"
  expect tree("{story} 1819.") == "B+C A<B A<C"
  expect Findings.of(tagged("{story} 1810.")).count(:contradiction) == 1
}

test "a grandfather's wife is married to him alone" {
  expect tree("A was the grandson of B and his wife C.") == "B+C"
}

test "nobody marries his own daughter when she may be his uncle's" {
  expect tree("A was the nephew of B and married his daughter C.") == "A+C"
}

test "nobody marries his own sister when she may be his uncle's" {
  text = "[Tom #1] was the nephew of [John #2] and married his sister [Ann #3]."
  expect tree(text) == "Ann+Tom" and Findings.of(text).problems == []
  expect not neutral_facts_of(text).any(fact => fact.contains("sibling"))
}

test "a wife with a verb of her own, or after one, is still the son's" {
  text = each(
    "A was the son of B, and his wife C was a weaver.",
    "A was the son of B and lived with his wife C at Otley.",
  )
  expect tree(text) == "A+C A<B"
}

// Each calls B and C a couple.
const couple_wordings = [
  "B and his wife C",
  "B and his second wife, C,",
  "B and her husband C",
  "B by his wife C",
  "B by her first husband C",
  "B and C, his wife,",
  "B and C, her late husband,",
  "B (1790–1850) and C (born 1795), his wife,",
  "B of Leeds and his wife C",
  "B and [his #2] wife C",
]

test "a couple who are parents say all that their two names would" {
  frame = each(
    "A was the son of _.",
    "A was the youngest daughter of _ and died in 1890.",
    "A, child of _, was born in 1820.",
    "A, who was the son of _, was born in 1820.",
    "A was born in 1820 to _.",
    "A was born to _ in 1820.",
    "A was baptised in 1820, the son of _.",
    "D married A, daughter of _, in 1845.",
    "A and D were the sons of _.",
  )
  text = filled(frame, couple_wordings[each(0..couple_wordings.size)])
  expect neutral_facts_of(filled(frame, "B and C"))
      .filter(fact => not neutral_facts_of(text).has(fact))
    == []
  expect tree(text).replace("B+C ", "") == tree(filled(frame, "B and C"))
  expect tree(text).contains("B+C")
}

test "after any other kinship word, a couple are only a couple" {
  frame = each("A was the _.", "A, _, was born in 1820.")
    .replace("_", each("grandson", "great-granddaughter", "niece", "brother", "cousin") + " of _")
  text = filled(frame, couple_wordings[each(0..couple_wordings.size)])
  expect tree(text) == "B+C"
  expect neutral_facts_of(filled(frame, "B")).filter(fact => not neutral_facts_of(text).has(fact))
    == []
  expect not neutral_facts_of(text)
    .any(fact => fact.starts_with("A was the") and fact.ends_with(" C"))
}

test "a spouse who begins a clause is the subject's" {
  clause = each(
    "his wife C was a weaver",
    "his wife C grew up at Otley",
    "his wife C Webb of Leeds died in 1850",
    "his wife, C, died in 1850",
    "his wife C, a weaver, died in 1850",
    "his wife C, née Webb, was a weaver",
    "his wife C, who was born in Leeds, was a weaver",
  )
  text = "A was the {each("son", "grandson")} of B{each("", ",")} and {clause}."
  expect tree(text).trim_suffix(" A<B") == "A+C"
  expect tree("A was the son of B, and C, his wife, was a weaver.") == "A+C A<B"
}

test "a date after the wife is no verb of hers" {
  date = each("c. 1820", "circa 1820", "sometime in 1820", "early in 1820", "shortly after D died")
  expect tree("A left. He was born to B and his wife C {date}.") == "B+C A<B A<C"
}

test "the wife by whom someone had children is his own" {
  expect tree("A was the father of B by his first wife C.") == "A+C B<A"
  expect tree("A, son of B, by his first wife C, had three sons.") == "A+C A<B"
  expect tree("A, son of B, and his wife C emigrated in 1850.") == "A+C A<B"
}

test "a husband's second wife is his own" {
  expect tree("A was the husband of B and his second wife C.") == "A+B A+C"
}

test "a wife who may be either man's is nobody's, and the rest is still read" {
  ending = each(
    ", a servant of Tom Webb and his wife C",
    ", died 1850, and his wife C",
    " and his wife C the daughter of Will",
    ", and his wife C, a weaver, grew old",
    ", son of D, by his wife C",
  )
  text = "A was the son of B{ending}."
  expect tree(text).trim_suffix(" B<D") == "A<B"
  expect Findings.of(tagged(text)).story.sentences[0].remarks.has(:unclear_pronoun("his"))
}

test "a later pronoun is still the son's" {
  story = each("son of B and his wife C", "nephew of B and married his daughter C")
  expect lives("A was the {story}. He died in 1890.")[0].ends_with(", 1890")
}

test "a daughter who is married to someone else is still her father's" {
  expect tree("A was the nephew of B and married his daughter C to D.") == "C<A"
  expect tree("A was the nephew of B and married his daughter C to the joy of all.") == "A+C"
}
