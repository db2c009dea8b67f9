// Stories in which a pronoun could be taken for a relative.
import ./answers { born, died, kin_facts, readings }
import ./people { Sex }
import ./samples { sex_told, wedding, with_pronouns }

test "a dead wife isn't taken for he, and a tag says who is" {
  story = "{wedding} B died in 1850, and he married C in 1852."
  expect kin_facts(story) == ["A married B"] and readings(story) == ["he?"]
  expect died(story, 2) == "1850"

  mended = story.replace(" he ", " [he #1] ")
  expect kin_facts(mended) == ["A married B", "A married C", "A was male"]
  expect died(mended, 1) == "1852 or later"
}

test "one spouse isn't given the other's death or son" {
  story = "{wedding} B was 30 when he died in 1850."
  expect [1, 2].all(number => died(story, number) == "1845 or later")
  expect kin_facts(story) == ["A married B"] and readings(story) == ["he?"]

  with_son = "{wedding} B died in 1850. His son C was born in 1855."
  expect kin_facts(with_son) == ["A married B", "C was male"] and readings(with_son) == ["his?"]
  expect born(with_son, 3) == "1855"
}

test "a parent isn't taken for their child, or for the child's other parent" {
  opening = "A was the daughter of B. B died in 1840."
  story = "{opening} She married C in 1845."
  expect kin_facts(story) == ["A was female", "A was the daughter of B"]
  expect died(story, 2) == "1840" and born(story, 1) == "1841 or earlier"
  expect born("{opening} He was buried at Otley, aged 70.", 2) == "1769–1770"

  parents = "C was the daughter of A and B. B died in 1830, and he married D in 1832."
  expect kin_facts(parents)
    == ["C was female", "C was the daughter of A", "C was the daughter of B"]
  expect died(parents, 2) == "1830"
}

test "a relative counts only in their own paragraph" {
  story = "{wedding} A was a miller. He died in 1890."
  expect died(story, 1) == "1845 or later" and readings(story) == ["he?"]
  expect died("{wedding}\n\nA was a miller. He died in 1890.", 1) == "1890"
}

test "a pronoun is still read in its own clause, or if no relative fits it" {
  expect kin_facts("{wedding} A died in 1890 at the house of his son C.").has("C was the son of A")
  story =
    "A was born in 1820. He married B in 1845. B was born at Otley. She died in 1850, aged 30."
  expect born(story, 2) == "1819–1820"
  expect died("A was born in 1820. B was born in 1825. He died in 1890.", 2) == "1890"
}

// Each makes A and B close relatives, and gives the sex of neither.
const close_relations = [
  "A married B.",
  "B and A were married in 1845.",
  "B was the spouse of A.",
  "D was born after A married B.",
  "A was born to B.",
  "A had a child, B.",
  "A and B were siblings.",
  "B was A's half-sibling.",
  "A and B were the children of [her #4].",
  "A was born to [her #4]. B was born to [her #4].",
  "D was the son of A and B. [She #5] left.",
  "A had a daughter, D. B was a parent of D.",
]

// Each has one pronoun, which only A is near enough to be taken for.
const pronoun_uses = [
  "A died in 1890, and HE married C.",
  "A was 30 when HE died.",
  "A left. HE was born in 1820.",
  "A left. HE and C emigrated in 1850.",
  "A left. C married HIM in 1850.",
  "A left. C was two years older than HIM.",
  "A left. C was born a year after HE died.",
  "A left. HIS cousin C was born in 1855.",
  "A left. HIS father was C.",
  "A left. C was HIS son.",
  "A left, and there was a fire at the house of HIS uncle F.",
  "A left, and HIS son C took the mill.",
  "A left, and in 1850 HIS son C, a weaver, took the mill.",
  "A left and HIS sons C, F and G stayed.",
  "A died in 1850, and HIS son C in 1860.",
  "When A died, a letter went to HIS son C.",
  "A left; the mill passed to HIS son C.",
  "A left and the mill went to HIS son C.",
  "A grew ill, and HIS son C grew up at York.",
  "A left when HIS son C was 5.",
  "A left before HIS son C was born.",
  "When A left HIS son C was 5.",
  "A left, and A's mill passed to HIS son C.",
  "In 1850 the mill passed to A and then to HIS son C.",
]

// Each has a "his" or "her" in a clause whose subject is A.
const own_clauses = [
  "A died in 1890 at the house of HIS son C.",
  "A died in 1890, at the house of HIS son C.",
  "A died in 1890, leaving the mill to HIS son C, who had built it.",
  "A died in a house built by HIS father C.",
  "A died three years after HIS brother C.",
  "A left after the death of HIS father C.",
  "A left in 1850, and the following year married HIS cousin C.",
  "A left in 1850, and in 1852 was buried with HIS son C.",
  "A married HIS cousin C, emigrated, and died in 1890.",
  "A married C, HIS cousin, in 1860.",
  "A had HIS son C baptised in 1850.",
  "A lived at Otley, a town loved by HIS uncle C.",
  "A grew up with HIS brother C.",
  "A and HIS brother C emigrated in 1850.",
  "A and C, HIS sister, emigrated in 1850.",
  "A, a miller, lived with HIS son C.",
  "A, with HIS son C, emigrated in 1850.",
  "A, who lived with HIS son C, died in 1890.",
  "In 1851 A was living with HIS son C.",
  "A left. At the house of HIS son C, A died.",
  "A left, and in 1850 A lived with HIS son C.",
]

// Whether a story's one pronoun is taken for A. If not, the panel has to ask, and A gets no facts.
fn is_taken_for_a(opening: Str, ending: Str) -> Bool {
  story = "{opening} It rained. {ending}"
  [reading] = readings(story) else panic("it has one pronoun, and not {readings(story)}: {story}")
  if not reading.ends_with("?") { return true }

  about_a = kin_facts(story).filter(fact => fact.contains("A") and not kin_facts(opening).has(fact))
  expect about_a == []
  false
}

test "a pronoun is first to give a sex just when no relative in the paragraph fits it" {
  (use, sex) = (pronoun_uses[each(0..pronoun_uses.size)], each(Sex.all))
  (own, relatives): (Sex?, Sex?) = (each(none, sex), each(none, Sex.male, Sex.female))
  opening = sex_told(1, own) + sex_told(2, relatives) + wedding
  is_clear = own is not none or (relatives is not none and relatives != sex)
  expect is_taken_for_a(opening, with_pronouns(use, sex)) == is_clear
}

test "any close relative may be meant, if it's their paragraph" {
  relation = close_relations[each(0..close_relations.size)]
  ending = "A left. He died in 1890."
  expect not is_taken_for_a(relation, ending)
  expect is_taken_for_a("{relation}\n\n", ending)
}

test "nobody else is thought of" {
  opening = each(
    "A met B.",
    "A and B were cousins.",
    "A was the grandchild of B.",
    "A and B both married in 1845.",
    "Perhaps A married B.",
    "A married [her #4]. B married [her #4].",
    "D was born to B.\n\nA had a daughter, D.",
  )
  expect is_taken_for_a(opening, "A left. He died in 1890.")
}

test "a relative is no rival where the sentence shows that they can't be meant" {
  expect readings("{wedding} A died two years after him.") == ["him B"]
  expect readings("A married B, who was ten years younger than him.") == ["him A"]
  expect readings("{wedding} After A died, his widow{each(" B", ", B,")} married C.") == ["his A"]
}

test "the panel doesn't ask about a pronoun that would say nothing" {
  expect readings("{wedding} A left, and the mill passed to his friend.") == []
}

test "a his or her in its own clause is read as if there were no relative" {
  clause = with_pronouns(own_clauses[each(0..own_clauses.size)], each(Sex.all))
  expect is_taken_for_a(wedding, clause)
  expect kin_facts("{wedding} It rained. {clause}") == kin_facts("{wedding}\n\n{clause}")
}
