import ./answers { remarks, said }

test "a pronoun is the one person that it can be" {
  expect said("A was born in Leeds. She died in 1890.") == "A died in 1890"
  expect said("A married her first cousin B.") == "B was the first cousin of A; A married B"
  expect said("A married B, his cousin, in 1845.").starts_with("B was the cousin of A; A married B")
  expect said("A was the son of B. He died in 1890.").ends_with("A died in 1890")
  expect said("A was the daughter of B. He died in 1890.").ends_with("B died in 1890")
  expect said("A died in 1890. B was her son.").ends_with("B was the son of A")
  expect said("A was born in Leeds. B married her.") == "B married A"
  expect said("A was 25 when he married B.") == "A married B; A was 25 at the wedding of A and B"
  expect remarks("A left. She died.") == [:pronoun("she", 0)]
}

test "they are the latest couple" {
  expect said("A married B. They had a son, C. Their daughter D died young.")
    == "A married B; C was the son of A; C was the son of B; "
      + "D was the daughter of A; D was the daughter of B"
}

test "a pronoun that could be someone else is nobody" {
  text = each(
    "A met B. She died in 1890.",
    "A married Mary. She died in 1890.",
    "A had a daughter. She died in 1890.",
    "The vicar met A. He died in 1890.",
    "A left.\n\nShe died in 1890.",
    "A and B met C, D and E. They died in 1890.",
    "A met B and her cousin C.",
  )
  expect said(text) == "" and remarks(text).any(remark => remark is :unclear_pronoun(_))
}

test "a tagged pronoun is never in doubt" {
  expect said("A met B. [She #2] died in 1890.") == "B died in 1890"
  expect said("A met B and [her #2] cousin C.") == "C was the cousin of B"
}
