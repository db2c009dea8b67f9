import ./answers { remarks, said }
import ./findings { Findings }
import ./samples { tagged }

test "a doubtful or negative sentence isn't read, and says why" {
  text = each(
    "A was not born in 1820.",
    "A wasn't born in 1820.",
    "Perhaps A died in 1850.",
    "A died in 1850?",
  )
  expect said(text) == "" and remarks(text) is [:hedged(_)]
}

test "a figure of speech makes no relative" {
  text = each(
    "A was B's wife in all but name.",
    "A was the father of B in name only.",
    "A was B's second mother.",
    "A was B's brother in arms.",
  )
  expect said(text) == ""
}

test "what could mean something else isn't read" {
  text = each(
    "The friend of A was born in 1820.",
    "The friends of A and B died in 1850.",
    "The heir of Mary and A was born in 1820.",
    "A's dog died in 1850.",
    "A was born in a house built in 1700.",
    "A died of wounds received in 1815.",
    "A was remembered in 1950.",
    "A bought a horse aged 5.",
    "A was one of the millers in 1850.",
    "A and B were born in 1820 and 1822.",
    "A died two years after the fire in 1850.",
    "In the 1851 census A, aged 30, was born in Leeds.",
    "A was born before moving to York in 1850.",
    "A died in the house that was new when B was 5.",
  )
  expect said(text) == ""
}

test "words that change what a date or a relation means" {
  text = each(
    "A was 30 years in service in 1851.",
    "A lived on in memory in 1950.",
    "A was a father to B.",
    "A died on the anniversary of the battle in 1815.",
    "A was still married to B in 1851.",
    "B and C adopted their son A.",
    "The claim, A was born in 1820, is wrong.",
  )
  expect said(text) == ""
  expect said("A married B again in 1860.") == "A married B"
  expect said("In 1851 A, aged 30, had married B.")
    == "A married B; the wedding of A and B was in 1851 or earlier"
}

const vocabulary = [
  "A", "B", "C", "was", "were", "born", "died", "married", "had", "buried", "moved", "a", "the",
  "son", "sons", "father", "first cousin", "wife", "of", "to", "and", "when", "who", "he", "her",
  "their", "they", "in 1850", "1850", "aged 5", "5", ",", ".", "'s", "(", ")", "-", "Leeds", "\n",
  "at the latest", "at least", "approx", "I think", "both", "sisters", "burial", "at", "or",
  "twenty", "but", ";", "name", "two years", "later", "after", "before", "the following year",
  "the same year", "death", "his", "older than", "elder brother",
]

test "any jumble of the grammar's words can be read" (choices: List<u8>) {
  text = choices.map(choice => vocabulary[Int(choice) % vocabulary.size]).join(" ")
  _ = said(text)
  _ = Findings.of(tagged(text))
}
