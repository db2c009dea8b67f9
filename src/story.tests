import ./answers { remarks, said }
import ./findings { Findings }
import ./samples { tagged }

test "births" {
  text = each(
    "A was born in 1820.",
    "In 1820, A was born.",
    "A b. 1820",
    "A (b. 1820) was a miller.",
    "A was born in a small cottage near Leeds, Yorkshire, on 3 May 1820.",
    "According to B, A was born in 1820.",
    "A, born in 1820, was a miller.",
  )
  expect said(text) == "A was born in 1820"
  expect said("A and B were born in the 1820s.")
    == "A was born in 1820–1829; B was born in 1820–1829"
}

test "deaths and burials" {
  expect said("A (1820–1890)") == "A was born in 1820; A died in 1890"
  expect said("A was born in 1820 and died of fever in 1890.")
    == "A was born in 1820; A died in 1890"
  expect said("By 1890 A had died.") == "A died in 1890 or earlier"
  expect said(each("A died in 1890, aged 70.", "A died aged seventy in 1890."))
    == "A died in 1890; A was 70 at the death of A"
  expect said("A was buried in 1890, aged 70.")
    == "A was 70 at the death of A; A had died before the burial; the burial of A was in 1890"
}

test "weddings" {
  wedding = "the wedding of A and B"
  text = each(
    "A married B in 1845.",
    "In 1845 A and B were married at St. Mary's.",
    "A was married in 1845 to B.",
  )
  expect said(text) == "A married B; {wedding} was in 1845"
  expect said("A, aged 25, married B, aged 21.")
    == "A married B; A was 25 at {wedding}; B was 21 at {wedding}"
  expect said("A married B at the age of 25.") == "A married B; A was 25 at {wedding}"
  expect said("A married B and C married D.") == "A married B; C married D"
  expect Story.read(tagged("A married B. B married A in 1845.")).occasions.size == 1
}

test "ages at dated events" {
  text = each(
    "A was 30 in 1851.",
    "A opened the mill in 1851, aged 30.",
    "At the age of 30, A emigrated to Canada in 1851.",
  )
  expect said(text) == "the event was in 1851; A was 30 at the event"
  census = each(
    "In the 1851 census, A was thirty years old.",
    "The 1851 census lists A, aged 30.",
    "The census of 1851 gives A as 30.",
  )
  expect said(census) == "the census was in 1851; A was 30 at the census"
  expect said("A was baptised in 1820.") == "the event was in 1820; A was alive at the event"
}

test "what could mean something else isn't read" {
  text = each(
    "The friend of A was born in 1820.",
    "The friends of A and B died in 1850.",
    "The heir of Mary and A was born in 1820.",
    "A's dog died in 1850.",
    "A was born in a house built in 1700.",
    "A died of wounds received in 1815.",
    "A was remembered in 1950.",
    "A bought a horse aged 5.",
    "A was one of the millers in 1850.",
    "A and B were born in 1820 and 1822.",
    "A died two years after the fire in 1850.",
    "In the 1851 census A, aged 30, was born in Leeds.",
    "A was born before moving to York in 1850.",
    "A died in the house that was new when B was 5.",
  )
  expect said(text) == ""
}

test "a doubtful or negative sentence isn't read, and says why" {
  text = each(
    "A was not born in 1820.",
    "A wasn't born in 1820.",
    "Perhaps A died in 1850.",
    "A died in 1850?",
  )
  expect said(text) == "" and remarks(text) is [:hedged(_)]
}

test "a year or an age that's in no fact is pointed out" {
  expect remarks("A was born in a house built in 1700.") == [:unused("1700")]
  expect remarks("A was 30.") == [:unused("the age 30")]
  expect remarks("A was born in 1820.") == []
}

test "a birth may name the parents" {
  expect said(each("A was born to B in 1850.", "A was born in 1850 to B."))
    == "B was the parent of A; A was born in 1850"
  text = each(
    "A was born in 1850, the son of B.",
    "B's son A was born in 1850.",
    "B had a son, A, in 1850.",
    "In 1850 B gave birth to a son, A.",
    "B's son, A, was born in 1850.",
  )
  expect said(text) == "A was the son of B; A was born in 1850"
}

test "a pronoun is the one person that it can be" {
  expect said("A was born in Leeds. She died in 1890.") == "A died in 1890"
  expect said("A married her first cousin B.") == "B was the first cousin of A; A married B"
  expect said("A married B, his cousin, in 1845.").starts_with("B was the cousin of A; A married B")
  expect said("A was the son of B. He died in 1890.").ends_with("A died in 1890")
  expect said("A was the daughter of B. He died in 1890.").ends_with("B died in 1890")
  expect said("A died in 1890. B was her son.").ends_with("B was the son of A")
  expect said("A was born in Leeds. B married her.") == "B married A"
  expect said("A was 25 when he married B.") == "A married B; A was 25 at the wedding of A and B"
  expect remarks("A left. She died.") == [:pronoun("she", 0)]
}

test "they are the latest couple" {
  expect said("A married B. They had a son, C. Their daughter D died young.")
    == "A married B; C was the son of A; C was the son of B; "
      + "D was the daughter of A; D was the daughter of B"
}

test "a pronoun that could be someone else is nobody" {
  text = each(
    "A met B. She died in 1890.",
    "A married Mary. She died in 1890.",
    "A had a daughter. She died in 1890.",
    "The vicar met A. He died in 1890.",
    "A left.\n\nShe died in 1890.",
    "A and B met C, D and E. They died in 1890.",
    "A met B and her cousin C.",
  )
  expect said(text) == "" and remarks(text).any(remark => remark is :unclear_pronoun(_))
}

test "a tagged pronoun is never in doubt" {
  expect said("A met B. [She #2] died in 1890.") == "B died in 1890"
  expect said("A met B and [her #2] cousin C.") == "C was the cousin of B"
}

const vocabulary = [
  "A", "B", "C", "was", "were", "born", "died", "married", "had", "buried", "moved", "a", "the",
  "son", "sons", "father", "first cousin", "wife", "of", "to", "and", "when", "who", "he", "her",
  "their", "they", "in 1850", "1850", "aged 5", "5", ",", ".", "'s", "(", ")", "-", "Leeds", "\n",
  "at the latest", "at least", "approx", "I think", "both", "sisters", "burial", "at", "or",
  "twenty", "but", ";", "name", "two years", "later", "after", "before", "the following year",
  "the same year", "death", "his", "older than", "elder brother",
]

test "any jumble of the grammar's words can be read" (choices: List<u8>) {
  text = choices.map(choice => vocabulary[Int(choice) % vocabulary.size]).join(" ")
  _ = said(text)
  _ = Findings.of(tagged(text))
}

test "words that change what a date or a relation means" {
  text = each(
    "A was 30 years in service in 1851.",
    "A lived on in memory in 1950.",
    "A was a father to B.",
    "A died on the anniversary of the battle in 1815.",
    "A was still married to B in 1851.",
    "B and C adopted their son A.",
    "The claim, A was born in 1820, is wrong.",
  )
  expect said(text) == ""
  expect said("A married B again in 1860.") == "A married B"
  expect said("In 1851 A, aged 30, had married B.")
    == "A married B; the wedding of A and B was in 1851 or earlier"
}

test "phrases from parish records and censuses" {
  expect said("Born in Leeds in 1820, A was the son of B.")
    == "A was born in 1820; A was the son of B"
  expect said("A had a son, B, who died in 1850.") == "B was the son of A; B died in 1850"
  expect said("A was baptised 3 May 1820, the son of B.")
    == "A was the son of B; the event was in 1820; A was alive at the event"
  expect said("In 1851 A was still living with his brother B, aged 20.")
    == "B was the brother of A; the event was in 1851; B was 20 at the event; A was alive at the event"
}

test "a when that opens a new part of the sentence is about what follows it" {
  link = each(", and", " and", ";", ", but", ", then", ", and then")
  expect said("A was born in 1820{link} when she was 20 she left.") == "A was born in 1820"
  expect said("A was 20 in 1850{link} when B died, C was 3.")
    == "the event was in 1850; A was 20 at the event; C was 3 at the death of B"
}

test "a to that belongs to another word names no parent and no spouse" {
  text = each(
    "A was born next door to B.",
    "A was born in a house close to B.",
    "A was born heir to B.",
    "A was born a rival to B.",
    "A was married with a toast to B.",
  )
  expect said(text) == ""
  place = each("", " at the mill", " in Leeds", " prematurely", " at the top of the lane")
  expect said("A was born{place} to B.") == "B was the parent of A"
}

test "a figure of speech makes no relative" {
  text = each(
    "A was B's wife in all but name.",
    "A was the father of B in name only.",
    "A was B's second mother.",
    "A was B's brother in arms.",
  )
  expect said(text) == ""
}

test "a year that belongs to a thing isn't the person's" {
  thing = each("the mill rebuilt", "a cottage put up", "the house burnt down", "a barn torn down")
  expect said("A {each("was born", "died", "lived")} in {thing} in 1700.") == ""
}

test "a list of subjects may follow an opening that ends in a name" {
  deaths = "A died in 1850; B died in 1850"
  expect said("According to C, A and B died in 1850.") == deaths
  order = "was in the same year as, or after, the death of C"
  expect said("After the death of C, A and B died in 1850.")
    == "{deaths}; the death of A {order}; the death of B {order}"
}

test "what follows a clause about someone else isn't said of them" {
  text = each(
    "A was born in 1820, when B was 30, and died in 1890.",
    "A lived at York, where B was born, and died in 1890.",
    "A, who was 20 when B emigrated, died in 1890.",
    "A was born in 1820 and, when B left, died in 1890.",
    "A left, after B emigrated, and died in 1890.",
    "A married his cousin B, daughter of C, who died in 1890.",
    "B, son of A, who died in 1890, was a miller.",
    "B and A, who died in 1890, had a son.",
  )
  expect not said(text).contains("B died")
  expect said("When A was 20, after B died, she left.") == ""
}

test "the end of an unread date doesn't open the next clause" {
  date = each("in 1776—1779", "in 1776 — 1779", "on March 3, 1779")
  expect said("The mill was built {date}, A was 25.") == ""
}

test "ordinary detail leaves two people their year, and their they" {
  detail = each(", after a long illness", ", a year later", ", following their uncle")
  expect said("A and B died in 1850{detail}.") == "A died in 1850; B died in 1850"
  expect said("A and B were married by the vicar. They had a son, C.")
    .ends_with("C was the son of B")
  expect said("A married B. D married a local girl and they had a son, C.") == "A married B"
}

test "a clue rests on the tag of everyone it names, whichever of them is a pronoun" {
  sentence = each(
    "He was born in 1820.",
    "He died, aged 70.",
    "He emigrated in 1850.",
    "He was buried in 1890.",
    "He married B in 1845.",
    "B, aged 20, married him in 1845.",
    "He was the son of B.",
    "B was his son.",
    "His uncle B left.",
    "His father was B.",
    "He and B were cousins.",
    "When he died, B was 20.",
    "When he was buried, B was 20.",
    "He was 20 when B was born.",
    "He and B emigrated in 1850.",
  )
  story = Story.read(tagged("A was a weaver. {sentence}"))
  about_him = story.clues().filter(clue => story.describe(clue.fact).contains("A #1"))
  expect about_him.any(clue => clue.fact is not :sex(..))
  for clue in about_him { expect clue.sentences.has(0) }
}
