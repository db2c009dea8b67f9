fn term(phrase: Str) -> Term? {
  passages = words.split(phrase, phrase, [])
  var cursor = Cursor { tokens: passages[0].tokens }
  read_term(edit cursor)
}

test "terms" {
  expect term("eldest son") == Term { kinship: :descendant(1), sex: :male }
  expect term("second wife") == Term { kinship: :spouse, sex: :female }
  expect term("great grandchildren") == Term { kinship: :descendant(3), sex: none, is_plural: true }
  expect term("second grandson") == Term { kinship: :descendant(2), sex: :male }
  expect term("half-sister")?.kinship == :half_sibling
  expect term(each("great-uncle", "grand-uncle", "granduncle"))?.kinship == :aunt(2)
  expect term("cousin") == Term { kinship: :any_cousin, sex: none }
  expect term("1st cousin")?.kinship == :cousin(1, 0)
  expect term("second cousin, twice removed")?.kinship == :cousin(2, 2)
}

test "a relative who isn't one by birth isn't taken for one" {
  phrase = each("stepson", "step-father", "adopted son", "son-in-law", "godmother", "great father")
  expect term(phrase) is none
  expect term("first cousin several times removed") is none
}

test "the name of a blood relation reads back as that relation" {
  kinship = Kinship.by_blood(each(0..7), each(1..7))
  expect term(kinship.describe(:female))?.kinship == kinship
}

test "blood relations have their usual names" {
  expect Kinship.by_blood(0, 3).describe(:male) == "great-grandfather"
  expect Kinship.by_blood(1, 2).describe(none) == "aunt or uncle"
  expect Kinship.by_blood(3, 1).describe(:female) == "great-niece"
  expect Kinship.by_blood(2, 2).describe(none) == "first cousin"
  expect Kinship.by_blood(3, 4).describe(none) == "second cousin once removed"
}
