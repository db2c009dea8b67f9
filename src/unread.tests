import ./answers { remarks, said }

test "a year or an age that's in no fact is pointed out" {
  expect remarks("A was born in a house built in 1700.") == [:unused("1700")]
  expect remarks("A was 30.") == [:unused("the age 30")]
  expect remarks("A was born in 1820.") == []
}

test "the end of an unread date doesn't open the next clause" {
  date = each("in 1776—1779", "in 1776 — 1779", "on March 3, 1779")
  expect said("The mill was built {date}, A was 25.") == ""
}
