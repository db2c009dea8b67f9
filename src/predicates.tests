import ./answers { said }
import ./findings { Findings }
import ./samples { tagged }
import ./story { Story }

test "births" {
  text = each(
    "A was born in 1820.",
    "In 1820, A was born.",
    "A b. 1820",
    "A (b. 1820) was a miller.",
    "A was born in a small cottage near Leeds, Yorkshire, on 3 May 1820.",
    "According to B, A was born in 1820.",
    "A, born in 1820, was a miller.",
  )
  expect said(text) == "A was born in 1820"
  expect said("A and B were born in the 1820s.")
    == "A was born in 1820–1829; B was born in 1820–1829"
}

test "deaths and burials" {
  expect said("A (1820–1890)") == "A was born in 1820; A died in 1890"
  expect said("A was born in 1820 and died of fever in 1890.")
    == "A was born in 1820; A died in 1890"
  expect said("By 1890 A had died.") == "A died in 1890 or earlier"
  expect said(each("A died in 1890, aged 70.", "A died aged seventy in 1890."))
    == "A died in 1890; A was 70 at the death of A"
  expect said("A was buried in 1890, aged 70.")
    == "A was 70 at the death of A; A had died before the burial; the burial of A was in 1890"
}

test "weddings" {
  wedding = "the wedding of A and B"
  text = each(
    "A married B in 1845.",
    "In 1845 A and B were married at St. Mary's.",
    "A was married in 1845 to B.",
  )
  expect said(text) == "A married B; {wedding} was in 1845"
  expect said("A, aged 25, married B, aged 21.")
    == "A married B; A was 25 at {wedding}; B was 21 at {wedding}"
  expect said("A married B at the age of 25.") == "A married B; A was 25 at {wedding}"
  expect said("A married B and C married D.") == "A married B; C married D"
  expect Story.read(tagged("A married B. B married A in 1845.")).occasions.size == 1
}

test "ages at dated events" {
  text = each(
    "A was 30 in 1851.",
    "A opened the mill in 1851, aged 30.",
    "At the age of 30, A emigrated to Canada in 1851.",
  )
  expect said(text) == "the event was in 1851; A was 30 at the event"
  census = each(
    "In the 1851 census, A was thirty years old.",
    "The 1851 census lists A, aged 30.",
    "The census of 1851 gives A as 30.",
  )
  expect said(census) == "the census was in 1851; A was 30 at the census"
  expect said("A was baptised in 1820.") == "the event was in 1820; A was alive at the event"
}

test "a birth may name the parents" {
  expect said(each("A was born to B in 1850.", "A was born in 1850 to B."))
    == "B was the parent of A; A was born in 1850"
  text = each(
    "A was born in 1850, the son of B.",
    "B's son A was born in 1850.",
    "B had a son, A, in 1850.",
    "In 1850 B gave birth to a son, A.",
    "B's son, A, was born in 1850.",
  )
  expect said(text) == "A was the son of B; A was born in 1850"
}

test "phrases from parish records and censuses" {
  expect said("Born in Leeds in 1820, A was the son of B.")
    == "A was born in 1820; A was the son of B"
  expect said("A had a son, B, who died in 1850.") == "B was the son of A; B died in 1850"
  expect said("A was baptised 3 May 1820, the son of B.")
    == "A was the son of B; the event was in 1820; A was alive at the event"
  expect said("In 1851 A was still living with his brother B, aged 20.")
    == "B was the brother of A; the event was in 1851; B was 20 at the event; A was alive at the event"
}

test "the main verb isn't given to the subject of an opening after" {
  text = "After A was baptised B, born in 1827 at York, wed C in 1850."
  expect Findings.of(tagged(text)).clues.all(clue => clue.fact is not :married(..))
}
