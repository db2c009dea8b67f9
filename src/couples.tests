import ./answers { born, couples, remarks, said }

test "two weddings aren't one couple" {
  story = "A and his sister B both married in 1845. A married C in 1845. "
    + "D and E married sisters in 1850."
  expect couples(story) == ["A and C"]
}

test "brothers aren't a couple, but cousins may be" {
  story = "A and his brother B were married in 1845. C and his cousin D married in 1846."
  expect couples(story) == ["C and D"]
  expect born(story, each(3, 4)) == "1846 or earlier"
}

test "two weddings leave their year and ages unread, and the rest is still read" {
  text = "A, aged 25, and his sister B both married in 1845 and died in 1890."
  expect said(text) == "B was the sister of A; A died in 1890; B died in 1890"
  expect remarks(text).last_items(3) == [:two_weddings, :unused("1845"), :unused("the age 25")]
}

test "what doesn't say that two people married each other makes no couple" {
  text = each(
    "A and B married a miller and a weaver in 1845.",
    "A and B married into the Webb family.",
    "A and B married at Leeds two sisters.",
    "A and B married each other's sisters.",
    "A and B married at a meeting house to sisters.",
    "A and B married in 1845: A married C and B married D.",
    "A and B married in 1845; their wives were sisters.",
    "A and B were both born in Leeds and married in 1845.",
    "A and B left. They both married in 1845.",
    "A and her father B married in 1845.",
    "A and her second great-grandson B married in 1845.",
    "A and B, daughter of A, married in 1845.",
    "C's brothers A and B married in 1845.",
    "A and B married in 1845, though they were brother and sister.",
    "A and B married in 1845; she was his sister.",
    "A married prior to B.",
  )
  expect not said(text).contains("A married B")
}

test "ordinary detail leaves a couple as it is" {
  text = each(
    "A and B married sometime in 1845.",
    "A and B married the following spring.",
    "A and B married just after the war.",
    "A and B married young.",
    "A and B married in 1845 at Leeds barracks.",
    "A and B married Sunday 4 May 1845.",
    "A and B married in 1845 I think.",
    "A and B married in 1845 to the delight of their parents.",
    "A and B married in 1845 with C, D and E as witnesses.",
    "A and B married in 1845 and in 1847 moved to York.",
    "A and B married in 1845; C and D married in 1846.",
    "A and B were married to each other.",
    "C's parents A and B married in 1845.",
    "A, son of C, and B, daughter of D, married in 1845.",
    "A married his sister B.",
  )
  expect said(text).contains("A married B") and not remarks(text).has(:two_weddings)
}

test "relatives of nobody known aren't taken for a couple" {
  who = each(
    "their children A and B",
    "his son A and his daughter B",
    "her brothers A and B",
    "A and his sister B",
    "A and his mother B",
    "A and B, his sister,",
    "A and B were their children and",
  )
  expect said("The vicar came, and {who} married in 1845.") == ""
}

test "a relative of one of a couple doesn't make them siblings" {
  relative = "{each("her", "his")} {each("brother", "sister", "father", "mother")} C"
  detail = each(", with _ as witness", " at the house of _", " and lived with _")
  story = "A and B married in 1845{detail.replace("_", relative)}."
  expect couples(story) == ["A and B"] and born(story, each(1, 2)) == "1845 or earlier"
}

test "a relative of both still does" {
  story = each(
    "A and his sister B married in 1845.",
    "A and his sister B married in 1845, with her brother C as witness.",
    "A and B married in 1845 at the house of their father C.",
    "The vicar came, and A and B married in 1845 at the house of their father C.",
  )
  expect couples(story) == []
}

test "any jumble of words after a wedding can be read" (choices: List<u8>) {
  pieces = [
    "in 1850", "aged 5", "at the latest", "at least", "approx", ",", "(", ")", "—", "and", "to",
    "the", "of", "his", "sister", "B", "was", "Leeds",
  ]
  _ = said("A and B married " + choices.map(it => pieces[Int(it) % pieces.size]).join(" "))
}
