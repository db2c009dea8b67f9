import ./answers { born, couples, died, problems }

test "a few titles may stand before a tag, and Widow isn't one" {
  dead = "{each("Old", "Young", "Little")} [Tom #1] died in 1890."
  expect died(dead, 1) == "1890" and problems(dead) == []

  wed = "[Tom #1] married little [Ann #2] in 1845."
  expect couples(wed) == ["Tom #1 and Ann #2"] and problems(wed) == []
  expect born(wed, each(1, 2)) == "1845 or earlier"

  widow = "Widow [Ann #1] died in 1890."
  expect died(widow, 1) == "unknown" and problems(widow) == []
}
