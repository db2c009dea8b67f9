// Makes up a family whose every date is known, and writes true sentences about it. Nothing here
// uses the program's idea of what a sentence means.
import random
import ./findings { Findings }

// Days are counted from year 0, with 365 in every year.
pub data Life { born: Int, died: Int, is_female: Bool, mother: Size? = none, father: Size? = none }

pub fn year(day: Int) -> Int { day / 365 }

pub fn age(life: Life, day: Int) -> Int { (day - life.born) / 365 }

// Many lives are extreme, with parents who are hardly older than their child, or long gone.
pub fn invent_lives(edit rng: random.Rng) -> List<Life> {
  var lives = List<Life>(), day = 1700 * 365
  for _ in 0..9 {
    day += rng.below(25 * 365)
    var life = Life { born: day, died: day + rng.below(125 * 365), is_female: rng.below(2) == 0 }
    for at, elder in lives {
      if age(elder, day) < 1 or rng.below(3) == 0 { continue }
      if elder.is_female and elder.died >= day { life.mother = at }
      if not elder.is_female and elder.died >= day - 300 { life.father = at }
    }

    lives.push(life)
  }

  lives
}

// Everyone has the same name.
pub fn tag(person: Size) -> Text { "[John Hale #{person}]" }

pub fn date_words(edit rng: random.Rng, day: Int) -> Text {
  match rng.below(7) {
    0 => "about {year(day) + rng.below(11) - 5}"
    1 => "before {year(day) + 1 + rng.below(3)}"
    2 => "after {year(day) - 1 - rng.below(3)}"
    3 => "between {year(day) - rng.below(3)} and {year(day) + rng.below(3)}"
    4 => "in the {year(day) / 10 * 10}s"
    else => "in {year(day)}"
  }
}

pub fn parents_of(life: Life) -> List<Size> { [life.mother, life.father].filter_map(it => it) }

fn are_siblings(lives: [Life], a: Size, b: Size) -> Bool {
  a != b and parents_of(lives[a]).any(parent => parents_of(lives[b]).has(parent))
}

fn true_sentence(edit rng: random.Rng, lives: [Life], tags_pronouns: Bool) -> Text? {
  (a, b) = (rng.below(lives.size), rng.below(lives.size))
  (life, other) = (lives[a], lives[b])
  day = life.born + rng.below(life.died - life.born + 1)
  pronouns = if life.is_female { ["she", "her"] } else { ["he", "his"] }
  written = pronouns.map(word => if tags_pronouns { "[{word} #{a}]" } else { Text(word) })
  (he, his) = (written[0], written[1])
  match rng.below(11) {
    0 => "{tag(a)} was born {date_words(edit rng, life.born)}."
    1 => "{tag(a)} died {date_words(edit rng, life.died)}, aged {age(life, life.died)}."
    2 => "In the {year(day)} census, {tag(a)} was {age(life, day)}."
    3 => "{tag(a)} was the {if life.is_female { "daughter" } else { "son" }} of {tag(try life.father)}."
    4 => "{tag(try life.mother)} gave birth to {tag(a)} {date_words(edit rng, life.born)}."
    5 if life.born <= other.born <= life.died =>
      "{tag(a)} was {age(life, other.born)} when {tag(b)} was born."
    6 => "{tag(a)} was buried {date_words(edit rng, life.died + rng.below(400))}."
    7 if a < b and other.born <= min(life.died, other.died) => {
      wedding = (other.born + min(life.died, other.died)) / 2
      "{tag(a)} was {age(life, wedding)} when {he} married {tag(b)} {date_words(edit rng, wedding)}."
    }
    8 if are_siblings(lives, a, b) => "{tag(a)} and {tag(b)} were siblings."
    9
      if a != b
        and parents_of(life).any(x => parents_of(other).any(y => are_siblings(lives, x, y))) =>
          "{tag(a)} wrote to {his} first cousin {tag(b)}."
    10 => "{tag(a)} was a grandchild of {tag(try lives[try life.father].mother)}."
    else => none
  }
}

fn true_sentences(edit rng: random.Rng, lives: [Life], tags_pronouns: Bool = false) -> List<Text> {
  var sentences = List<Text>()
  for _ in 0..rng.below(120) {
    if true_sentence(edit rng, lives, tags_pronouns) is some(sentence) { sentences.push(sentence) }
  }

  sentences
}

pub fn expect_truth(found: Findings, lives: [Life]) {
  expect found.count(:contradiction) == 0
  for person, number in found.story.cast.numbers {
    (born, died) = (found.years(:birth(person)), found.years(:death(person)))
    expect (born.first else 0) <= year(lives[number].born) <= (born.last else 9999)
    expect (died.first else 0) <= year(lives[number].died) <= (died.last else 9999)
  }
}

test "a true story has no contradiction, and its ranges include the true years" (seed: u64) {
  var rng = random.new(seed)
  lives = invent_lives(edit rng)
  sentences = true_sentences(edit rng, lives)
  for separator in [" ", "\n\n"] {
    found = Findings.of(sentences.join(separator))

    // In one paragraph, the "he" of "A was 20 when he married B" may be a relative of A.
    unread = found.story.sentences.filter(sentence => {
      is_asked = sentence.remarks.any(remark => remark is :unclear_pronoun("he" | "she"))
      sentence.facts.is_empty() and not (is_asked and separator == " ")
    })

    expect unread.map(sentence => Text(found.story.text[sentence.start..sentence.end])) == []
    expect_truth(found, lives)
  }
}

pub fn pick(edit rng: random.Rng, choices: [Str]) -> Text { choices[rng.below(choices.size)] }

// Puts words after a number, with or without punctuation.
fn followed_by(edit rng: random.Rng, number: Str, words: Str) -> Text {
  match rng.below(4) {
    0 => "{number} {words}"
    1 => "{number} ({words})"
    2 => "{number} — {words} —"
    else => "{number}, {words},"
  }
}

// Writes a sentence about one person with a year, an age or both, in words that are given.
fn dated_sentence(
  edit rng: random.Rng,
  lives: [Life],
  date_of: fn(Int) -> Text,
  age_of: fn(Int) -> Text,
) -> Text {
  person = rng.below(lives.size)
  (who, life) = (tag(person), lives[person])
  day = life.born + rng.below(life.died - life.born + 1)
  (born, died, then) = (date_of(year(life.born)), date_of(year(life.died)), date_of(year(day)))
  (age_then, last_age) = (age_of(age(life, day)), age_of(age(life, life.died)))
  sentence = match rng.below(10) {
    0 => "{who} was born {born}."
    1 => "{who} was born {born} and died {died}."
    2 => "{who} died {died}, aged {last_age}."
    3 => "{who} died aged {last_age} {died}."
    4 => "{who} was {age_then} {then}."
    5 => "{then}, {who} was {age_then}."
    6 => "{who}, aged {age_then}, emigrated {then}."
    7 => "{who} (born {born}) married {then}."
    8 => "Born {born}, {who} was a miller."
    else => "{who} was buried {died}, aged {last_age}."
  }

  sentence.replace(",,", ",").replace(",.", ".").replace(",)", ")")
}

const guesses = [
  "estimated",
  "at a guess",
  "more or less",
  "plus or minus ten years",
  "I think",
  "I believe",
  "give or take",
  "or thereabouts",
  "by my reckoning",
  "as far as I know",
  "it seems",
  "Gran thinks",
  "my aunt believes",
  "going by family legend",
  "by tradition",
]

test "a guess, however wrong, makes no contradiction and no range that misses" (seed: u64) {
  var rng = random.new(seed)
  lives = invent_lives(edit rng)
  var sentences = true_sentences(edit rng, lives)
  for _ in 0..10 {
    (error, guess) = (1 + rng.below(10), pick(edit rng, guesses))
    guessed = followed_by(edit rng, "#", guess)
    sentences.push(match rng.below(3) {
      0 => dated_sentence(
        edit rng,
        lives,
        year => "in " + guessed.replace("#", "{year + error}"),
        age => guessed.replace("#", "{age + error}"),
      )
      1 => "{guess}, "
        + dated_sentence(edit rng, lives, year => "in {year - error}", age => "{age + error}")
      else => dated_sentence(edit rng, lives, year => "in {year - error}", age => "{age + error}")
        .replace(".", ", {guess}.")
    })
  }

  found = Findings.of(sentences.join(" "))
  expect_truth(found, lives)
  for sentence in found.story.sentences.last_items(10) { expect not sentence.remarks.is_empty() }
}

// Puts words before or after a number.
fn beside(edit rng: random.Rng, number: Str, words: Str) -> Text {
  if rng.below(3) == 0 { "{words} {number}" } else { followed_by(edit rng, number, words) }
}

// Returns a sentence whose years, or else its ages, are wrong but for its words of uncertainty.
fn uncertain_sentence(edit rng: random.Rng, lives: [Life]) -> Text {
  (far, near) = (rng.below(20), rng.below(11) - 5)
  about = pick(edit rng, ["approximately", "approx", "roughly"])
  (words, year_error, age_error) = match rng.below(6) {
    0 => (pick(edit rng, ["at the latest", "at the very latest"]), far, 0)
    1 => (pick(edit rng, ["at the earliest", "at the very earliest"]), -far, 0)
    2 => (Text("at least"), 0, -far)
    3 => (Text("at most"), 0, far)
    4 => (about, near, 0)
    else => (about, 0, near)
  }

  // The words go by each wrong number, or once for the whole sentence.
  is_once = rng.below(3) == 0
  date = if is_once or year_error == 0 { Text("in #") } else { beside(edit rng, "in #", words) }
  stated = if is_once or age_error == 0 { Text("#") } else { beside(edit rng, "#", words) }
  sentence = dated_sentence(
    edit rng,
    lives,
    year => date.replace("#", "{year + year_error}"),
    age => stated.replace("#", "{max(age + age_error, 0)}"),
  )
  if not is_once { return sentence }

  // At the end of "In 1851, A was 30", they would only speak of the age.
  is_last = rng.below(2) == 0 and not sentence.starts_with("in ")
  if is_last { sentence.replace(".", ", {words}.") } else { "{words}, {sentence}" }
}

test "words of uncertainty make no contradiction and no range that misses" (seed: u64) {
  var rng = random.new(seed)
  lives = invent_lives(edit rng)
  var sentences = true_sentences(edit rng, lives)
  for _ in 0..20 { sentences.push(uncertain_sentence(edit rng, lives)) }
  expect_truth(Findings.of(sentences.join(" ")), lives)
}

test "a contradiction's sentences contradict each other by themselves" (seed: u64) {
  var rng = random.new(seed)

  // Two families are told under the same tags, as if every pair of namesakes had been confused.
  // Pronouns are tagged, since a bare one is read in the light of other sentences.
  var sentences = List<Text>()
  for _ in 0..2 {
    lives = invent_lives(edit rng)
    sentences += true_sentences(edit rng, lives, tags_pronouns: true).first_items(20)
  }

  rng.shuffle(edit sentences)
  for problem in Findings.of(sentences.join("\n\n")).problems {
    alone = Findings.of(problem.sentences.map(at => sentences[at]).join("\n\n"))
    if problem.severity is :contradiction and alone.count(:contradiction) == 0 {
      panic("{problem.headline}, but not from: {alone.story.text}")
    }
  }
}

// Writes of two people who each married someone else, in these years. They may be siblings.
fn two_weddings(edit rng: random.Rng, a: Size, b: Size, years: (Int, Int)) -> Text {
  (first, last) = (min(years.0, years.1), max(years.0, years.1))
  date = pick(edit rng, ["between {first} and {last}", "by {last}", "in {first} or later"])
  verb = pick(edit rng, ["married", "were married", "wed", "had married", "later married"])
  whom = pick(edit rng, [
    "sisters",
    "two sisters",
    "local girls",
    "the Webb sisters",
    "their cousins",
    "Mary and Jane",
    "the daughters of [Ned #90]",
    "[Mary #91] and [Jane #92]",
    "widowed sisters",
  ])
  kin = pick(edit rng, ["brother", "sister", "half-sister", "twin brother"])
  (one, other) = (tag(a), tag(b))
  his = "[his #{a}]"
  match rng.below(14) {
    0 => "{one} and {other} {pick(edit rng, ["both", "each", "were both"])} married {date}."
    1 => "{one} and {other} {verb} {date}, {pick(edit rng, ["both", "each"])} at Leeds."
    2 => "{one} and {other} married {whom} {date}."
    3 => "{one} and {other} were married to {whom} {date}."
    4 => "{one} and {other} {verb} {date} at Leeds, to {whom}."
    5 => "{one} and {other} married, {date}, {whom}."
    6 => "{one} and {other} {verb} {date}, {one} to Mary and {other} to Jane."
    7 => "{one} and {other} {verb} in {years.0} and {years.1}."
    8 => "{one} and {his} {kin} {other} {verb} {date}."
    9 => "{one} and {other}{pick(edit rng, [" (#)", ", #,"]).replace("#", "{his} {kin}")} {verb} {date}."
    10 => "{one} and {other} {verb} {date}; {other} was the {kin} of {one}."
    11 => "{one} and {other}, who were siblings, {verb} {date}."
    12 => "[Tom #93]'s children {one} and {other} {verb} {date}."
    else => "The wives of {one} and {other} were [Mary #91] and [Jane #92]."
  }
}

// Writes of two people who married each other.
fn one_wedding(edit rng: random.Rng, a: Size, b: Size, year: Int) -> Text {
  subjects = pick(edit rng, ["{tag(a)} and {tag(b)}", "{tag(a)} and [his #{a}] cousin {tag(b)}"])
  verb = pick(edit rng, ["married", "were married", "married each other", "were married quietly"])
  detail = pick(edit rng, [
    "",
    " at Otley, Yorkshire",
    " at her father's house",
    " and both lived in Leeds",
    " and had six children",
    ", aged 20 and 21",
    " before moving to York",
    ", according to Gran",
    " in front of their parents",
    ", and [Ned #90] and [Kate #94] married too",
  ])
  "{subjects} {verb} in {year}{detail}."
}

test "the tree's couples are those who are said to have married each other" (seed: u64) {
  var rng = random.new(seed), sentences = List<Text>(), said = List<(Int, Int)>()
  for pair in 0..8 {
    (a, b, year) = (2 * pair, 2 * pair + 1, 1800 + rng.below(50))
    if rng.below(2) == 0 {
      sentences.push(two_weddings(edit rng, a, b, (year, year + 1 + rng.below(30))))
    } else {
      sentences.push(one_wedding(edit rng, a, b, year))
      said.push((a, b))
    }
  }

  found = Findings.of(sentences.join("\n\n"))
  numbers = found.story.cast.numbers
  var shown = List<(Int, Int)>()
  for person, member in found.family.members {
    for spouse in member.spouses {
      (a, b) = (numbers[person], numbers[spouse.person])
      if a < b and a < 90 { shown.push((a, b)) }
    }
  }

  expect shown.sorted() == said
}

// Someone who did a thing in their own year, at this age.
data Doer { person: Size, year: Int, age: Int }

fn invent_doers(edit rng: random.Rng, lives: [Life]) -> List<Doer> {
  var doers = List<Doer>()
  for person, life in lives {
    day = life.born + rng.below(life.died - life.born + 1)
    doers.push(Doer { person, year: year(day), age: age(life, day) })
  }

  rng.shuffle(edit doers)
  doers.first_items(2 + rng.below(4))
}

// Returns a date that has all of their years.
fn shared_date(edit rng: random.Rng, doers: [Doer]) -> Text {
  years = doers.map(it => it.year).sorted()
  (first, last) = (years[0], years[years.size - 1])
  match rng.below(6) {
    0 => "before {last + 1}"
    1 => "by {last}"
    2 => "after {first - 1}"
    3 if last - first <= 10 => "about {first + 5}"
    4 if first / 100 == last / 100 => "in the {first / 100}00s"
    else => "between {first} and {last}"
  }
}

fn listed(names: [Text]) -> Text {
  last = names.size - 1
  if last == 0 { names[0] } else { "{names[..last].join(", ")} and {names[last]}" }
}

// Each has a plural and a singular.
const deeds: List<(Text, Text)> = [
  ("emigrated", "emigrated"),
  ("both emigrated", "emigrated"),
  ("sailed together", "sailed"),
  ("lived at Mill Farm", "lived at Mill Farm"),
  ("were all baptised at Otley", "was baptised at Otley"),
  ("were alive", "was alive"),
  ("had enlisted", "had enlisted"),
  ("opened a shop", "opened a shop"),
]

// Returns one sentence about them all, and the same said in a sentence for each.
fn together_and_apart(edit rng: random.Rng, doers: [Doer]) -> (Text, Text) {
  date = shared_date(edit rng, doers)
  (plural, singular) = deeds[rng.below(deeds.size)]
  names = doers.map(it => tag(it.person))
  aged = doers.map(it => "{tag(it.person)} (aged {it.age})")
  ages = doers.map(it => it.age).sorted()
  shared_age = "at least {ages[0]}"
  (subjects, form) = match rng.below(8) {
    0 => (names, Text("WHO DID {date}."))
    1 => (names, Text("{date}, WHO DID."))
    2 => (aged, Text("WHO DID {date}."))
    3 => (aged, Text("{date}, WHO DID."))
    4 => (names, Text("WHO WERE {shared_age} {date}."))
    5 if doers.size == 2 => (names, Text("WHO WERE {shared_age} when THEY DID {date}."))
    6 if doers.size == 2 => (names, Text("When WHO DID {date}, THEY WERE {shared_age}."))
    7 if doers.size == 2 => (names, Text("WHO went to Leeds. THEY DID {date}."))
    else => (names, Text("WHO went to Leeds and DID {date}."))
  }

  together = form.replace("WHO", listed(subjects)).replace("THEY", "they").replace("WERE", "were")
  apart = subjects.map(it => form.replace("WHO", it).replace("THEY", it).replace("WERE", "was"))
  (together.replace("DID", plural), apart.join("\n\n").replace("DID", singular))
}

test "people who are named together may each have done it in another year" (seed: u64) {
  var rng = random.new(seed)
  lives = invent_lives(edit rng)
  var sentences = true_sentences(edit rng, lives)
  for _ in 0..10 {
    doers = invent_doers(edit rng, lives)
    sentences.push(together_and_apart(edit rng, doers).0)
  }

  expect_truth(Findings.of(sentences.join("\n\n")), lives)
}

// Returns each person's ranges, and whether they're in a contradiction.
fn conclusions(text: Str) -> List<Text> {
  found = Findings.of(text)
  var lines = List<Text>()
  for person, number in found.story.cast.numbers {
    (born, died) = (found.years(:birth(person)), found.years(:death(person)))
    lines.push("{number}: {born.describe()}, {died.describe()}, {found.disputed.has(person)}")
  }

  lines.sorted()
}

test "a sentence about several people says just what one about each would" (seed: u64) {
  var rng = random.new(seed)
  lives = invent_lives(edit rng)
  doers = invent_doers(edit rng, lives)
  (together, apart) = together_and_apart(edit rng, doers)

  // Some of these years are wrong, so that not everyone can fit the date.
  var known = ""
  for doer in doers {
    (life, error) = (lives[doer.person], if rng.below(4) == 0 { rng.below(200) - 100 } else { 0 })
    match rng.below(3) {
      0 => known.add("{tag(doer.person)} was born in {year(life.born) + error}.\n\n")
      1 => known.add("{tag(doer.person)} died in {year(life.died) + error}.\n\n")
      else => {}
    }
  }

  expect conclusions(known + together) == conclusions(known + apart)
}

test "several people's births, deaths and burials may each be in another year" (seed: u64) {
  var rng = random.new(seed)
  lives = invent_lives(edit rng)
  verb = pick(edit rng, ["were born", "died", "were buried"])
  var doers = invent_doers(edit rng, lives)
  for edit doer in doers {
    life = lives[doer.person]
    delay = if verb == "were buried" { rng.below(400) } else { 0 }
    doer.year = year(if verb == "were born" { life.born } else { life.died + delay })
    doer.age = age(life, life.died)
  }

  who = listed(doers.map(it => "{tag(it.person)} (aged {it.age})"))
  sentence = match rng.below(3) {
    0 => "{who} {verb} {shared_date(edit rng, doers)}."
    1 => "{shared_date(edit rng, doers)}, {who} {verb}."
    else => "{who} {verb} {listed(doers.map(it => "in {it.year}"))}."
  }

  expect_truth(Findings.of(sentence), lives)
}

// Two families are told under the same tags, so that there are many problems.
fn confused_story(edit rng: random.Rng) -> Text {
  var sentences = List<Text>()
  for _ in 0..2 {
    lives = invent_lives(edit rng)
    sentences += true_sentences(edit rng, lives).first_items(1 + rng.below(30))
  }

  sentences.join(" ")
}

test "it makes no difference whether people share a name" (seed: u64) {
  var rng = random.new(seed)
  namesakes = confused_story(edit rng)
  var renamed = copy namesakes
  for person, name in ["Al", "Bo", "Cy", "Di", "Ed", "Flo", "Gus", "Hal", "Ivy"] {
    renamed = renamed.replace(tag(person), "[{name} #{person}]")
  }

  expect conclusions(namesakes) == conclusions(renamed)
  expect Findings.of(namesakes).family == Findings.of(renamed).family
}

test "the likely years are always some of the possible ones" (seed: u64) {
  var rng = random.new(seed)
  found = Findings.of(confused_story(edit rng))
  for slot, likely in found.likely {
    (first, last) = (likely.first else -9999, likely.last else 9999)
    possible = found.possible[slot]
    expect (possible.first else -9999) <= first <= last <= (possible.last else 9999)
  }
}

test "a plain year or age narrows a range as far as it can" (seed: u64) {
  var rng = random.new(seed)
  life = invent_lives(edit rng)[0]
  day = life.born + rng.below(life.died - life.born + 1)
  (born, died, last_age) = (year(life.born), year(life.died), age(life, life.died))
  (then, latest) = (year(day), year(day) - age(life, day))
  expect conclusions("{tag(0)} was born in {born} and died in {died}.")
    == ["0: {born}, {died}, false"]
  expect conclusions("{tag(0)} was {age(life, day)} in {then}.")
    == ["0: {latest - 1}–{latest}, {then} or later, false"]
  expect conclusions("{tag(0)} died in {died}, aged {last_age}.")
    == ["0: {died - last_age - 1}–{died - last_age}, {died}, false"]
}

test "every contradiction shows a sentence with a wrong tag, even through pronouns" (seed: u64) {
  var rng = random.new(seed)
  lives = invent_lives(edit rng)
  var paragraphs = List<Text>()
  for sentence in true_sentences(edit rng, lives, tags_pronouns: true) {
    (person, namesake) = (rng.below(lives.size), rng.below(lives.size))
    if lives[person].is_female != lives[namesake].is_female { continue }
    paragraphs.push(sentence)

    // Only the first of these sentences has the mistake.
    he = if lives[person].is_female { "She" } else { "He" }
    between = "{he} worked hard. ".repeat(rng.below(3))
    deed = pick(edit rng, [
      "was born in {year(lives[person].born)}",
      "died in {year(lives[person].died)}",
      "was 0 in {year(lives[person].born)}",
    ])
    if rng.below(8) == 0 {
      paragraphs.push("{tag(namesake)} was a weaver. {between}{he} {deed}.")
    }
  }

  found = Findings.of(paragraphs.join("\n\n"))
  for problem in found.problems.filter(it => it.severity is :contradiction) {
    expect problem.sentences.any(at => found.story.quote(at).ends_with("was a weaver."))
  }
}
