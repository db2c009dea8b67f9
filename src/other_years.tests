import ./answers { blamed, born, died, life, problems, remarks, said }

test "rival years for one event are all allowed" {
  text = each(
    "A was born in 1820 at Leeds or in 1822 at York.",
    "A was born in 1820 (1822 in the census).",
    "A was born in 1820 according to the census, but in 1822 according to her stone.",
  )
  expect said(text) == "A was born in 1820–1822"
  other = each(
    "A (born in 1820 at Leeds or in 1822 at York) was a miller.",
    "A, born in 1820 (1822 in the census), was a miller.",
    "B had a son, A, in 1820 (1822 in the register).",
    "A was born in 1820 at Leeds or in 1822 in the house that B sold.",
  )
  expect said(other).ends_with("A was born in 1820–1822")
  expect said("A was born in 1820 but in 1822 was sent to York.") == "A was born in 1820"
}

test "several people with a list of years aren't all given the first" {
  sentence = each(
    "A and B were baptised in 1820 and in 1825.",
    "A and B were baptised in March 1820 and May 1825 at Otley.",
    "A and B were baptised at Otley in 1820 and at Leeds in 1825.",
    "A and B were baptised in 1820 and in 1825 when they were small.",
    "A, B and C were baptised in 1820, in 1825 and in 1822.",
  )
  expect life(sentence, 2) == "1825 or earlier, 1820 or later"
  expect born("A and B were born about 1820 and about 1835.", 2) == "1815–1840"
  expect born("A and B were born in 1820 and in 1845 moved to York.", 2) == "1820"
  expect born("A and B lived at Leeds in 1851 and at York in 1861.", 2) == "1851 or earlier"
  opening = "A and B were born in 1820, and in 1851 C, aged 5, emigrated."
  expect born(opening, 2) == "1820" and born(opening, 3) == "1845–1846"
}

test "a place doesn't hide that the year may be another" {
  other = each("a year later", "soon after", "the year before", "the following spring")
  expect born("A was born in 1820 at Leeds or {other}.", 1) == "unknown"
  expect born("A was born in 1820 at Leeds or York.", 1) == "1820"
}

test "a year with another time after its place is unread, and says so" {
  text = each(
    "A was born in 1820 at Leeds (or a year later).",
    "A was born in 1820 at Leeds or that winter.",
    "In 1820 A was born at Leeds or a year later at York.",
    "A was born in 1820 at Easter or two years later.",
    "A was born in 1820 to Mary or soon after the war.",
    "A (born in 1820 at the mill or in 1822) was a miller.",
    "A died in 1820 of fever or a year later.",
    "A was 30 in 1820 at Leeds or a year later.",
  )
  expect said(text) == "" and remarks(text).has(:unused("1820"))
  expect said("A married B in 1820 at Leeds or soon after.") == "A married B"
}

test "an or that offers no other time leaves the year as it is" {
  detail = each(
    " at Leeds or at York",
    " at Ely or March",
    " at Leeds or York in the spring",
    " at the mill or next door",
    " of cholera or typhus after a long illness",
    " at Leeds or York, a year after B",
    " at Leeds or York a year after B",
    ", hoping to farm or trade later",
    " at Leeds or York and was buried a week later",
    ", a day or two after B",
    ", two or three years later than B",
    ", shortly before or after the move",
  )
  expect said("A died in 1849{detail}.").starts_with("A died in 1849")
}

test "both ends of a date count, unless they leave no year" {
  story = "A was born after 1820 but before 1830. A died before April 1861 and after March 1851."
  expect life(story, 1) == "1821–1829, 1851–1861"
  backward = "A was born after 1830 but before 1820."
  expect born(backward, 1) == "unknown" and problems(backward) == []
}

test "a second end doesn't date the next verb, if that has a year of its own" {
  story = "A {each("was born", "emigrated")} after 1820 and before 1830, died in 1890."
  expect problems(story) == [] and died(story, 1) == "1890"
}

test "a date that opens the next clause is no second end" {
  next = each(
    ", but before 1830 his father died",
    " and before 1830 B left",
    " and before 1830, he grew ill",
    ", and before 1830, the mill shut",
    ", and before 1830 and after 1810, B left",
    ", and before 1830, at the age of 20 and over, B, who was a miller, left",
    ", and before 1830, moved to York",
  )
  expect said("A died after 1820{next}.").starts_with("A died in 1821 or later")
  expect said("A lived at York after 1820 and before 1830, and after 1825 B died.")
    .ends_with("B died in 1826 or later")
}

test "two ends aren't one date for several people, or for what goes on for years" {
  expect not said("A and B were born before 1830 and after 1820.").contains("182")
  expect said("A lived at York before 1820 and after 1830.").starts_with("the event was in 1819 or")
  expect said("A and B married before 1820 and after 1830.") == ""
  expect said("A and B married after 1820 but before 1830 to sisters.") == ""
}

test "the second end of an unread when doesn't date its main clause" {
  deed = each("the sexton dug her grave", "A, the elder, was given a funeral")
  expect said("When {deed} before 1857{each("", ",")} but after 1852, [she #1] was 60.") == ""
}

test "a second end in an opening when isn't the date of the main clause" {
  deed = each("was found dead", "had her funeral")
  dead = "When A {deed} before 1857 and after 1852, she was 60. A died in 1850."
  expect problems(dead) == []
  story =
    "When A {each("died", "emigrated", "had a son, C,")} after 1850 but before 1860, B was 20."
  expect born(story, 2) == "1830–1839"
}

test "a second end in an opening after isn't the date of the main clause" {
  opening = each("Before B was buried", "Long before B emigrated", "Many years before B died")
  text = "{each("", "C left; in 1800, ", "C left when ")}{opening} before 1836, but after 1833, A was born. A was born in 1800."
  expect blamed(text) == []
}

test "the year of a battle isn't that of a death from its wounds" {
  story = "A died of wounds from Waterloo in 1815. A married B in 1816."
  expect problems(story) == [] and died(story, 1) == "1816 or later"
  expect died("A died of cholera at Leeds in 1849.", 1) == "1849"
}

test "a year that may be a cause's is pointed out, and the rest is still read" {
  cause = each("died of wounds", "was killed by a fever", "died of Asiatic cholera")
  text = "In 1820 A {cause} from Waterloo in 1815, aged 30."
  expect said(text) == "A died in 1820; A was 30 at the death of A"
  expect remarks(text) == [:unused("1815")]
}

test "a from that follows no cause of death leaves the year as it is" {
  detail = each(
    "from cholera",
    "far from home",
    "away from home from cholera",
    "two miles from Leeds of cholera",
    "on the Isle of Man from cholera",
    "at the age of seventy from cholera",
    "on the voyage from India",
    "at the home of friends from cholera",
  )
  expect said("A died {detail} in 1849.").starts_with("A died in 1849")
  expect said("A died in 1849 of wounds from Waterloo in 1815.") == "A died in 1849"
}
