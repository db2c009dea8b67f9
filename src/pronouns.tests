// Stories in which a pronoun could be taken for the wrong person.
import ./answers { blamed, born, died, facts_of, kin_facts, readings }
import ./people { Sex }
import ./samples { filled }

const wedding = "A married B in 1845."

test "a dead wife isn't taken for he, and a tag says who is" {
  story = "{wedding} B died in 1850, and he married C in 1852."
  expect kin_facts(story) == ["A married B"] and readings(story) == ["he?"]
  expect died(story, 2) == "1850"

  mended = story.replace(" he ", " [he #1] ")
  expect kin_facts(mended) == ["A married B", "A married C", "A was male"]
  expect died(mended, 1) == "1852 or later"
}

test "one spouse isn't given the other's death or son" {
  story = "{wedding} B was 30 when he died in 1850."
  expect [1, 2].all(number => died(story, number) == "1845 or later")
  expect kin_facts(story) == ["A married B"] and readings(story) == ["he?"]

  with_son = "{wedding} B died in 1850. His son C was born in 1855."
  expect kin_facts(with_son) == ["A married B", "C was male"] and readings(with_son) == ["his?"]
  expect born(with_son, 3) == "1855"
}

test "a parent isn't taken for their child, or for the child's other parent" {
  opening = "A was the daughter of B. B died in 1840."
  story = "{opening} She married C in 1845."
  expect kin_facts(story) == ["A was female", "A was the daughter of B"]
  expect died(story, 2) == "1840" and born(story, 1) == "1841 or earlier"
  expect born("{opening} He was buried at Otley, aged 70.", 2) == "1769–1770"

  parents = "C was the daughter of A and B. B died in 1830, and he married D in 1832."
  expect kin_facts(parents)
    == ["C was female", "C was the daughter of A", "C was the daughter of B"]
  expect died(parents, 2) == "1830"
}

test "a relative counts only in their own paragraph" {
  story = "{wedding} A was a miller. He died in 1890."
  expect died(story, 1) == "1845 or later" and readings(story) == ["he?"]
  expect died("{wedding}\n\nA was a miller. He died in 1890.", 1) == "1890"
}

test "a pronoun is still read in its own clause, or if no relative fits it" {
  expect kin_facts("{wedding} A died in 1890 at the house of his son C.").has("C was the son of A")
  story =
    "A was born in 1820. He married B in 1845. B was born at Otley. She died in 1850, aged 30."
  expect born(story, 2) == "1819–1820"
  expect died("A was born in 1820. B was born in 1825. He died in 1890.", 2) == "1890"
}

// Each makes A and B close relatives, and gives the sex of neither.
const close_relations = [
  "A married B.",
  "B and A were married in 1845.",
  "B was the spouse of A.",
  "D was born after A married B.",
  "A was born to B.",
  "A had a child, B.",
  "A and B were siblings.",
  "B was A's half-sibling.",
  "A and B were the children of [her #4].",
  "A was born to [her #4]. B was born to [her #4].",
  "D was the son of A and B. [She #5] left.",
  "A had a daughter, D. B was a parent of D.",
]

// Each has one pronoun, which only A is near enough to be taken for.
const pronoun_uses = [
  "A died in 1890, and HE married C.",
  "A was 30 when HE died.",
  "A left. HE was born in 1820.",
  "A left. HE and C emigrated in 1850.",
  "A left. C married HIM in 1850.",
  "A left. C was two years older than HIM.",
  "A left. C was born a year after HE died.",
  "A left. HIS cousin C was born in 1855.",
  "A left. HIS father was C.",
  "A left. C was HIS son.",
  "A left, and there was a fire at the house of HIS uncle F.",
  "A left, and HIS son C took the mill.",
  "A left, and in 1850 HIS son C, a weaver, took the mill.",
  "A left and HIS sons C, F and G stayed.",
  "A died in 1850, and HIS son C in 1860.",
  "When A died, a letter went to HIS son C.",
  "A left; the mill passed to HIS son C.",
  "A left and the mill went to HIS son C.",
  "A grew ill, and HIS son C grew up at York.",
  "A left when HIS son C was 5.",
  "A left before HIS son C was born.",
  "When A left HIS son C was 5.",
  "A left, and A's mill passed to HIS son C.",
  "In 1850 the mill passed to A and then to HIS son C.",
]

// Each has a "his" or "her" in a clause whose subject is A.
const own_clauses = [
  "A died in 1890 at the house of HIS son C.",
  "A died in 1890, at the house of HIS son C.",
  "A died in 1890, leaving the mill to HIS son C, who had built it.",
  "A died in a house built by HIS father C.",
  "A died three years after HIS brother C.",
  "A left after the death of HIS father C.",
  "A left in 1850, and the following year married HIS cousin C.",
  "A left in 1850, and in 1852 was buried with HIS son C.",
  "A married HIS cousin C, emigrated, and died in 1890.",
  "A married C, HIS cousin, in 1860.",
  "A had HIS son C baptised in 1850.",
  "A lived at Otley, a town loved by HIS uncle C.",
  "A grew up with HIS brother C.",
  "A and HIS brother C emigrated in 1850.",
  "A and C, HIS sister, emigrated in 1850.",
  "A, a miller, lived with HIS son C.",
  "A, with HIS son C, emigrated in 1850.",
  "A, who lived with HIS son C, died in 1890.",
  "In 1851 A was living with HIS son C.",
  "A left. At the house of HIS son C, A died.",
  "A left, and in 1850 A lived with HIS son C.",
]

fn with_pronouns(frame: Str, sex: Sex) -> Text {
  (he, him, his) = if sex is :male { ("he", "him", "his") } else { ("she", "her", "her") }
  frame.replace("HE", he).replace("HIM", him).replace("HIS", his)
}

// Returns a paragraph that gives someone's sex, if it's to be known.
fn sex_told(number: Int, sex: Sex?) -> Text {
  with_pronouns("[HE #{number}] was a weaver.\n\n", sex else return "")
}

// Whether a story's one pronoun is taken for A. If not, the panel has to ask, and A gets no facts.
fn is_taken_for_a(opening: Str, ending: Str) -> Bool {
  story = "{opening} It rained. {ending}"
  [reading] = readings(story) else panic("it has one pronoun, and not {readings(story)}: {story}")
  if not reading.ends_with("?") { return true }

  about_a = kin_facts(story).filter(fact => fact.contains("A") and not kin_facts(opening).has(fact))
  expect about_a == []
  false
}

test "a pronoun is first to give a sex just when no relative in the paragraph fits it" {
  (use, sex) = (pronoun_uses[each(0..pronoun_uses.size)], each(Sex.all))
  (own, relatives): (Sex?, Sex?) = (each(none, sex), each(none, Sex.male, Sex.female))
  opening = sex_told(1, own) + sex_told(2, relatives) + wedding
  is_clear = own is not none or (relatives is not none and relatives != sex)
  expect is_taken_for_a(opening, with_pronouns(use, sex)) == is_clear
}

test "any close relative may be meant, if it's their paragraph" {
  relation = close_relations[each(0..close_relations.size)]
  ending = "A left. He died in 1890."
  expect not is_taken_for_a(relation, ending)
  expect is_taken_for_a("{relation}\n\n", ending)
}

test "nobody else is thought of" {
  opening = each(
    "A met B.",
    "A and B were cousins.",
    "A was the grandchild of B.",
    "A and B both married in 1845.",
    "Perhaps A married B.",
    "A married [her #4]. B married [her #4].",
    "D was born to B.\n\nA had a daughter, D.",
  )
  expect is_taken_for_a(opening, "A left. He died in 1890.")
}

test "a relative is no rival where the sentence shows that they can't be meant" {
  expect readings("{wedding} A died two years after him.") == ["him B"]
  expect readings("A married B, who was ten years younger than him.") == ["him A"]
  expect readings("{wedding} After A died, his widow{each(" B", ", B,")} married C.") == ["his A"]
}

test "the panel doesn't ask about a pronoun that would say nothing" {
  expect readings("{wedding} A left, and the mill passed to his friend.") == []
}

test "a his or her in its own clause is read as if there were no relative" {
  clause = with_pronouns(own_clauses[each(0..own_clauses.size)], each(Sex.all))
  expect is_taken_for_a(wedding, clause)
  expect kin_facts("{wedding} It rained. {clause}") == kin_facts("{wedding}\n\n{clause}")
}

test "whoever marries after a death isn't the one who died" {
  story = "{wedding} B died in 1850, and two years later he married C."
  expect kin_facts(story) == ["A married B", "A married C", "A was male"]
  expect died(story, 1) == "1851 or later" and born(story, 3) == "1853 or earlier"

  named = "{wedding} After B died in 1850, he married C."
  expect kin_facts(named) == kin_facts(story) and died(named, 1) == "1850 or later"
  expect kin_facts("{wedding} Two years after B's death he married C.") == kin_facts(story)

  // A isn't in this sentence or the one before it.
  expect kin_facts("{wedding} B died in 1850. Two years later he married C.") == ["A married B"]
}

test "nor is it if their sex fits, though the burial and the widow are theirs" {
  story = "A was born in 1820. He was a miller. Two years after A died, he married B."
  expect kin_facts(story) == ["A was male"] and readings(story) == ["he A", "he?"]
  expect born("After A died in 1850, he was buried at Otley, aged 70.", 1) == "1779–1780"
  expect readings("After A died, his widow B married C.") == ["his A"]
}

test "a wedding whose year is after the death is still a contradiction" {
  story = "A was born in 1820. He married B in 1845. A died in 1850. He married C in 1852."
  expect blamed(story) == ["! [2, 3]"]
}

// Each dates a deed after B's death. A is the only other person who is near enough to be meant.
const after_death = [
  "After B died, _.",
  "After B died in 1850 _.",
  "After B died in 1850, aged 30, _.",
  "After B died in 1850, leaving a fortune, _.",
  "After B died in the flood of 1850, _.",
  "After B died but before 1860, _.",
  "After B's death _.",
  "After B's death in the flood of 1850, _.",
  "After the death of B in 1850, _.",
  "In 1852, after B was killed, _.",
  "Two years after B died, _.",
  "After B's death, at Otley, _.",
  "The year after the death of B, _.",
  "_ after B died.",
  "_, after B died.",
  "_ two years after B's death.",
  "B died in 1850, and two years later _.",
  "B died, and the following year _.",
  "B died in 1850; later that year _.",
  "B died in 1850, and two years later, at Otley, _.",
  "B died in 1850, and _ two years later.",
  "B died in 1850, and _ at the house of F two years later.",
  "B passed away, but _ the following year.",
]

const deeds_of_the_living = [
  "HE married C",
  "HE was married to C",
  "HE emigrated",
  "HE was baptised",
  "HE was living at York",
  "HE opened a shop",
  "HE left Otley",
  "HE left the old home",
  "HE had a son, C,",
  "HE died",
  "HE and C emigrated",
  "HE was 40 years old",
  "HE was a miller",
]

const said_of_the_dead = [
  "HE was buried at Otley",
  "HE was cremated",
  "HE was laid to rest",
  "HE was given a funeral",
  "HE had a funeral",
  "HE was moved to the vault",
  "HE was remembered",
  "HE was awarded a medal",
  "HE was succeeded by C",
  "HE left a fortune",
  "HE left the mill to C",
  "HE left six children",
]

fn with_deed(frame: Str, deed: Str, sex: Sex) -> Text { with_pronouns(filled(frame, deed), sex) }

test "a deed after a death goes to the one other who fits, or else to nobody" {
  frame = after_death[each(0..after_death.size)]
  (deed, sex) = (deeds_of_the_living[each(0..deeds_of_the_living.size)], each(Sex.all))
  (known, he) = (sex_told(2, each(none, sex)), with_pronouns("HE", sex))
  sentence = with_deed(frame, deed, sex)
  expect readings("{known}{wedding} {sentence}") == ["{he} A"]
  expect readings("{known}B was a weaver. {sentence}") == ["{he}?"]
  expect readings("{known}A met D. {sentence}") == ["{he}?"]

  // It's then read just as if it had been tagged.
  with_tag = with_deed(frame, deed.replace("HE", "[HE #1]"), sex)
  expect facts_of("{known}{wedding} {sentence}") == facts_of("{known}{wedding} {with_tag}")
}

test "a gap from the sentence before rules out its dead too" {
  deed = deeds_of_the_living[each(0..deeds_of_the_living.size)]
  sentence = with_deed(each("Two years later _.", "_ the following year."), deed, :male)
  known = sex_told(2, each(none, Sex.male))
  expect readings("{known}B died in 1850. {sentence}") == ["he?"]
  expect readings("{known}A was 30 when B died in 1850. {sentence}") == ["he A"]
}

test "a death that's told with a pronoun rules that person out too" {
  sentence = each(
    "He died in 1850, and two years later he married C.",
    "After he died in 1850, he married C.",
    "B died in 1850. After his death he married C.",
    "B died in 1850, and he married C after his death.",
  )
  expect kin_facts("{sex_told(2, :male)}B was a weaver. {sentence}") == ["B was male"]
}

test "a burial and the like are the dead person's, wherever the gap is" {
  (frame, deed) = (after_death[each(0..after_death.size)], each(0..said_of_the_dead.size))
  story = "{sex_told(2, :male)}B was a weaver. {with_deed(frame, said_of_the_dead[deed], :male)}"
  expect readings(story) == ["he B"]
}

test "a burial stays the dead person's, with whatever else is said of them" {
  story = each(
    "B died in 1850. He was 70 when he was buried three days later.",
    "B died in 1850. When he was buried three days later, he was 70.",
    "After B died in 1850, he was 70 at his burial.",
    "After B died in 1850, he was buried at Otley, aged 70, and had a memorial.",
  )
  expect born(story, 2) == "1779–1780"
}

test "only a deed that's dated after the death rules anyone out" {
  story = each(
    "B died in 1850. Two years earlier he had married C.",
    "B died in 1850. The same year he married C.",
    "B died in 1850. He married C, and two years later emigrated.",
    "B died in 1850. He was born at the house of F, which was sold two years later.",
    "B died in 1850. He was the father of F, later a miller.",
    "B died in 1850. After he died, the mill was sold.",
    "Before B died, he married C.",
    "After B was born, he was baptised.",
    "After B died, when he was 70, the mill was sold.",
    "After B died the mill shut, but he had worked there for years.",
    "B was a weaver. After his death she married C.",
  )
  expect readings(story)[0].ends_with(" B")
}

test "the one who is left isn't taken to marry themselves" {
  story = "{wedding} B had a cousin, C. After B died, {each("he married C", "C and he married")}."
  expect kin_facts(story) == ["A married B", "C was the cousin of B"] and readings(story) == ["he?"]
  expect kin_facts("{wedding} After B died, C and he married.").has("C married A")
  expect readings("C left. After B died, he had a son, C.") == ["he?"]
}

test "a third wedding doesn't go to the second wife, though the second was unread" {
  opening = "{wedding} B died in 1850, and he married C in 1852."
  expect kin_facts("{opening} C died in 1860, and he married D in 1862.") == ["A married B"]
  expect died("{opening} C was a weaver. She died in 1860.", 3) == "1860"
}

test "a relative counts even if they're only an unread pronoun" {
  opening = each(
    "He married A.",
    "A married him in 1845.",
    "He and A were siblings.",
    "He had a child, A.",
    "A was his child.",
    "His sibling A left.",
    "Her children A and B were born at Otley.",
    "Their children A and B were born at Otley.",
  )
  expect readings("{opening} It rained. A left. He died in 1890.").last() == "he?"
  expect readings("{opening}\n\nA left. He died in 1890.").last() == "he A"
}
