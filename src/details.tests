import ./answers { said }

test "a to that belongs to another word names no parent and no spouse" {
  text = each(
    "A was born next door to B.",
    "A was born in a house close to B.",
    "A was born heir to B.",
    "A was born a rival to B.",
    "A was married with a toast to B.",
  )
  expect said(text) == ""
  place = each("", " at the mill", " in Leeds", " prematurely", " at the top of the lane")
  expect said("A was born{place} to B.") == "B was the parent of A"
}

test "a year that belongs to a thing isn't the person's" {
  thing = each("the mill rebuilt", "a cottage put up", "the house burnt down", "a barn torn down")
  expect said("A {each("was born", "died", "lived")} in {thing} in 1700.") == ""
}

test "ordinary detail leaves two people their year, and their they" {
  detail = each(", after a long illness", ", a year later", ", following their uncle")
  expect said("A and B died in 1850{detail}.") == "A died in 1850; B died in 1850"
  expect said("A and B were married by the vicar. They had a son, C.")
    .ends_with("C was the son of B")
  expect said("A married B. D married a local girl and they had a son, C.") == "A married B"
}
