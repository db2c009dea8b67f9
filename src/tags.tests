import ./answers { lives, problems }

fn found(text: Str) -> List<(Text, Int)> { find_all(text).map(tag => (tag.label, tag.number)) }

test "a tag has a label and a number" {
  expect find_all("Old [Zoë Hale #12] left.")
    == [Tag { start: 4, end: 19, label: "Zoë Hale", number: 12 }]
  expect found("[a #1][b#2] [[c #3]]") == [("a", 1), ("b", 2), ("c", 3)]
}

test "other brackets are just text" {
  text = each("[sic]", "[#1]", "[a #]", "[a #-1]", "[a #1", "[a\n#1]", "[a #1x]", "[a #1234567890]")
  expect found(text).is_empty()
}

test "a written tag is found, whatever is around it" (before: Text, after: Text, number: u16) {
  tag = find_all(before + written("Ann", number) + after).first_where(it => it.start == before.size)
  expect tag?.number == Int(number)
}

test "a label may have a number sign of its own" {
  text = "[Lodger #2 Tom #7] was born in 1820."
  expect found(text) == [("Lodger #2 Tom", 7)]
  expect lives(text) == ["1820, 1820 or later"] and problems(text) == []
}
