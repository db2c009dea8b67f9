import ./tags

// Returns the names of someone whose tags have these labels.
fn names_from(labels: [Str]) -> List<Text> {
  of(Cast.of(tags.find_all(labels.map(label => tags.written(label, 1)).join(" "))), 0)
}

test "a person has the name that they're shown by, and their first name" {
  expect names_from(["he", "Jack", "John Hale"]) == ["John Hale", "John"]
  expect names_from(["Mary-Ann O'Neil"]) == ["Mary-Ann O'Neil", "Mary-Ann"]
  expect names_from(["Zoë"]) == ["Zoë"]
}

test "a title isn't a first name" {
  label = each("Rev. John Hale", "Captain John Hale", "Old John", "Uncle John", "John, the miller")
  expect names_from([label]) == [label, "John"]
}

test "a surname, an initial or a description isn't a first name" {
  label =
    each("Mr Hale", "Dr. Hale", "J. Hale", "J.H. Hale", "The miller", "the miller", "Tom's son")
  expect names_from([label]) == [label]
  expect names_from(["John", label]).has("John")
}

test "a pronoun isn't a name" {
  expect names_from([each("he", "She", "I", "They", "his wife", "Her father")]).is_empty()
}

test "a name fits a label with the same first name and all of its words" {
  expect fits(
    each("John", "John Hale"),
    each("John Hale", "JOHN HALE", "Rev. John Henry Hale, Jr."),
  )
  expect not fits("John Hale", each("John", "John Webb", "Ann Hale"))
  expect not fits("John", each("Johnson", "Mary John", "John's wife", "the widow of John"))
  expect fits("Mr Hale", "Mr. Hale") and not fits("Mr Hale", "Mrs Hale")
}

test "Ctrl-N and Ctrl-P don't always take the same word for a first name" {
  (label, first, key): (Str, Text?, Text?) = each(
    ("Rev. John Hale", "John", "john"),
    ("Sir John Hale", "John", "john"),
    ("Captain John Hale", "John", "captain"),
    ("Mr Hale", none, "hale"),
    ("J. Hale", none, "j"),
    ("the miller", none, none),
  )
  expect first_name(label) == first and namesake_key(label) == key
}
