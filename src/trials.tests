// Stories in which a pronoun could be taken for someone who has died, or for an unread one's
// spouse.
import ./answers { blamed, born, died, facts_of, kin_facts, readings }
import ./people { Sex }
import ./samples { filled, sex_told, wedding, with_pronouns }

test "whoever marries after a death isn't the one who died" {
  story = "{wedding} B died in 1850, and two years later he married C."
  expect kin_facts(story) == ["A married B", "A married C", "A was male"]
  expect died(story, 1) == "1851 or later" and born(story, 3) == "1853 or earlier"

  named = "{wedding} After B died in 1850, he married C."
  expect kin_facts(named) == kin_facts(story) and died(named, 1) == "1850 or later"
  expect kin_facts("{wedding} Two years after B's death he married C.") == kin_facts(story)

  // A isn't in this sentence or the one before it.
  expect kin_facts("{wedding} B died in 1850. Two years later he married C.") == ["A married B"]
}

test "nor is it if their sex fits, though the burial and the widow are theirs" {
  story = "A was born in 1820. He was a miller. Two years after A died, he married B."
  expect kin_facts(story) == ["A was male"] and readings(story) == ["he A", "he?"]
  expect born("After A died in 1850, he was buried at Otley, aged 70.", 1) == "1779–1780"
  expect readings("After A died, his widow B married C.") == ["his A"]
}

test "a wedding whose year is after the death is still a contradiction" {
  story = "A was born in 1820. He married B in 1845. A died in 1850. He married C in 1852."
  expect blamed(story) == ["! [2, 3]"]
}

// Each dates a deed after B's death. A is the only other person who is near enough to be meant.
const after_death = [
  "After B died, _.",
  "After B died in 1850 _.",
  "After B died in 1850, aged 30, _.",
  "After B died in 1850, leaving a fortune, _.",
  "After B died in the flood of 1850, _.",
  "After B died but before 1860, _.",
  "After B's death _.",
  "After B's death in the flood of 1850, _.",
  "After the death of B in 1850, _.",
  "In 1852, after B was killed, _.",
  "Two years after B died, _.",
  "After B's death, at Otley, _.",
  "The year after the death of B, _.",
  "_ after B died.",
  "_, after B died.",
  "_ two years after B's death.",
  "B died in 1850, and two years later _.",
  "B died, and the following year _.",
  "B died in 1850; later that year _.",
  "B died in 1850, and two years later, at Otley, _.",
  "B died in 1850, and _ two years later.",
  "B died in 1850, and _ at the house of F two years later.",
  "B passed away, but _ the following year.",
]

const deeds_of_the_living = [
  "HE married C",
  "HE was married to C",
  "HE emigrated",
  "HE was baptised",
  "HE was living at York",
  "HE opened a shop",
  "HE left Otley",
  "HE left the old home",
  "HE had a son, C,",
  "HE died",
  "HE and C emigrated",
  "HE was 40 years old",
  "HE was a miller",
]

const said_of_the_dead = [
  "HE was buried at Otley",
  "HE was cremated",
  "HE was laid to rest",
  "HE was given a funeral",
  "HE had a funeral",
  "HE was moved to the vault",
  "HE was remembered",
  "HE was awarded a medal",
  "HE was succeeded by C",
  "HE left a fortune",
  "HE left the mill to C",
  "HE left six children",
]

fn with_deed(frame: Str, deed: Str, sex: Sex) -> Text { with_pronouns(filled(frame, deed), sex) }

test "a deed after a death goes to the one other who fits, or else to nobody" {
  frame = after_death[each(0..after_death.size)]
  (deed, sex) = (deeds_of_the_living[each(0..deeds_of_the_living.size)], each(Sex.all))
  (known, he) = (sex_told(2, each(none, sex)), with_pronouns("HE", sex))
  sentence = with_deed(frame, deed, sex)
  expect readings("{known}{wedding} {sentence}") == ["{he} A"]
  expect readings("{known}B was a weaver. {sentence}") == ["{he}?"]
  expect readings("{known}A met D. {sentence}") == ["{he}?"]

  // It's then read just as if it had been tagged.
  with_tag = with_deed(frame, deed.replace("HE", "[HE #1]"), sex)
  expect facts_of("{known}{wedding} {sentence}") == facts_of("{known}{wedding} {with_tag}")
}

test "a gap from the sentence before rules out its dead too" {
  deed = deeds_of_the_living[each(0..deeds_of_the_living.size)]
  sentence = with_deed(each("Two years later _.", "_ the following year."), deed, :male)
  known = sex_told(2, each(none, Sex.male))
  expect readings("{known}B died in 1850. {sentence}") == ["he?"]
  expect readings("{known}A was 30 when B died in 1850. {sentence}") == ["he A"]
}

test "a death that's told with a pronoun rules that person out too" {
  sentence = each(
    "He died in 1850, and two years later he married C.",
    "After he died in 1850, he married C.",
    "B died in 1850. After his death he married C.",
    "B died in 1850, and he married C after his death.",
  )
  expect kin_facts("{sex_told(2, :male)}B was a weaver. {sentence}") == ["B was male"]
}

test "a burial and the like are the dead person's, wherever the gap is" {
  (frame, deed) = (after_death[each(0..after_death.size)], each(0..said_of_the_dead.size))
  story = "{sex_told(2, :male)}B was a weaver. {with_deed(frame, said_of_the_dead[deed], :male)}"
  expect readings(story) == ["he B"]
}

test "a burial stays the dead person's, with whatever else is said of them" {
  story = each(
    "B died in 1850. He was 70 when he was buried three days later.",
    "B died in 1850. When he was buried three days later, he was 70.",
    "After B died in 1850, he was 70 at his burial.",
    "After B died in 1850, he was buried at Otley, aged 70, and had a memorial.",
  )
  expect born(story, 2) == "1779–1780"
}

test "only a deed that's dated after the death rules anyone out" {
  story = each(
    "B died in 1850. Two years earlier he had married C.",
    "B died in 1850. The same year he married C.",
    "B died in 1850. He married C, and two years later emigrated.",
    "B died in 1850. He was born at the house of F, which was sold two years later.",
    "B died in 1850. He was the father of F, later a miller.",
    "B died in 1850. After he died, the mill was sold.",
    "Before B died, he married C.",
    "After B was born, he was baptised.",
    "After B died, when he was 70, the mill was sold.",
    "After B died the mill shut, but he had worked there for years.",
    "B was a weaver. After his death she married C.",
  )
  expect readings(story)[0].ends_with(" B")
}

test "the one who is left isn't taken to marry themselves" {
  story = "{wedding} B had a cousin, C. After B died, {each("he married C", "C and he married")}."
  expect kin_facts(story) == ["A married B", "C was the cousin of B"] and readings(story) == ["he?"]
  expect kin_facts("{wedding} After B died, C and he married.").has("C married A")
  expect readings("C left. After B died, he had a son, C.") == ["he?"]
}

test "a third wedding doesn't go to the second wife, though the second was unread" {
  opening = "{wedding} B died in 1850, and he married C in 1852."
  expect kin_facts("{opening} C died in 1860, and he married D in 1862.") == ["A married B"]
  expect died("{opening} C was a weaver. She died in 1860.", 3) == "1860"
}

test "a relative counts even if they're only an unread pronoun" {
  opening = each(
    "He married A.",
    "A married him in 1845.",
    "He and A were siblings.",
    "He had a child, A.",
    "A was his child.",
    "His sibling A left.",
    "Her children A and B were born at Otley.",
    "Their children A and B were born at Otley.",
  )
  expect readings("{opening} It rained. A left. He died in 1890.").last() == "he?"
  expect readings("{opening}\n\nA left. He died in 1890.").last() == "he A"
}
