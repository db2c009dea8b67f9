fn titles(text: Str) -> List<Text> {
  cast = Cast.of(tags.find_all(text))
  List.filled_by(cast.size(), person => cast.title(person))
}

test "namesakes stay apart" {
  expect titles("[John Hale #1], [John Hale #2], [John Hale #1]")
    == ["John Hale #1", "John Hale #2"]
}

test "a person is known by their fullest name" {
  expect titles("[She #4], [the old widow #4], [Mary #4], [Mary Webb #4], [Mary Hale #4]")
    == ["Mary Webb #4"]
}

test "a new number is above all that have been used" {
  cast = Cast.of(tags.find_all("[a #7] [b #2]"))
  expect cast.fresh_number(0) == 8 and cast.fresh_number(9) == 10
}
