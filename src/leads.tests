import ./answers { lives, problems, tree }

test "a birth after a christened child's parent is nobody's" {
  text =
    "[Tom #1] was {each("christened", "baptized")} at Otley, the son of [John #2], born in 1820."
  expect tree(text) == "Tom<John" and problems(text) == []
  expect lives(text) == ["unknown, unknown", "unknown, unknown"]
}
