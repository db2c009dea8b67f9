// Puts true sentences together from parts, so that they come in wordings that nobody wrote out: any
// event, with its date and age in any place, any aside, and any way of joining it to the next. Its
// words are its own, and not the grammar's lists. The tests that use it are in wordings.tests.
import random
import ./findings { Findings }
import ./true_stories { Life, age, date_words, invent_lives, parents_of, pick, tag, year }

pub data Writer {
  rng: random.Rng,
  lives: List<Life>,
  // Those whom the sentence has said to have married each other.
  couples: List<(Int, Int)> = [],
}

// Something that happened to a person. `age` is theirs then, or at their death if that came first.
pub data Happening { words: Text, day: Int, age: Int? }

pub fn Writer.new(seed: u64) -> Writer {
  var rng = random.new(seed)
  lives = invent_lives(edit rng)
  Writer { rng, lives }
}

pub fn Writer.pick(edit self, choices: [Str]) -> Text { pick(edit @rng, choices) }

pub fn Writer.anyone(edit self) -> Size { @rng.below(@lives.size) }

pub fn Writer.by_sex(self, person: Size, female: Str, male: Str) -> Text {
  if @lives[person].is_female { female } else { male }
}

fn Writer.happening(edit self, person: Size) -> Happening? {
  (life, other) = (copy @lives[person], @anyone())
  their = copy @lives[other]
  day = life.born + @rng.below(life.died - life.born + 1)
  his = @by_sex(person, "her", "his")
  match @rng.below(9) {
    0 => {
      words = @pick(["was born", "was born at the mill", "was born next door to {tag(other)}"])
      Happening { words, day: life.born, age: none }
    }
    1 => Happening { words: "was born to {tag(try life.mother)}", day: life.born, age: none }
    2 => {
      words = @pick(["died", "passed away", "was killed", "died of fever"])
      Happening { words, day: life.died, age: age(life, life.died) }
    }
    3 => {
      words = @pick([
        "was buried",
        "was interred",
        "was laid to rest",
        "was cremated",
        "was given a funeral",
        "was found dead",
        "was commemorated",
        "had {his} funeral",
        "was moved to the vault",
      ])
      Happening { words, day: life.died + 1 + @rng.below(900), age: age(life, life.died) }
    }
    4 if other != person and max(life.born, their.born) <= min(life.died, their.died) => {
      wedding = (max(life.born, their.born) + min(life.died, their.died)) / 2
      @couples.push((person, other))
      words = "{@pick(["married", "wed", "was married to"])} {tag(other)}"
      Happening { words, day: wedding, age: age(life, wedding) }
    }
    5 if parents_of(their).has(person) and their.born <= life.died => {
      words = "had a {@by_sex(other, "daughter", "son")}, {tag(other)},"
      Happening { words, day: their.born, age: age(life, their.born) }
    }
    6 if their.died < day => {
      verb = @pick(["buried", "mourned", "remembered", "painted", "described", "succeeded"])
      words = "{verb} {tag(other)} (aged {age(their, their.died)})"
      Happening { words, day, age: age(life, day) }
    }
    7 | 8 => {
      words = @pick([
        "emigrated",
        "was baptised",
        "opened a shop",
        "lived at Otley",
        "moved to York",
        "wrote to {tag(other)}",
        "was a miller",
        "enlisted",
        "left {his} home",
      ])
      Happening { words, day, age: age(life, day) }
    }
    else => none
  }
}

pub fn Writer.any_happening(edit self, person: Size) -> Happening {
  loop {
    if @happening(person) is some(found) { return found }
  }
}

const number_names = [
  "", "one", "two", "three", "four", "five", "six", "seven", "eight", "nine", "ten", "eleven",
  "twelve", "thirteen", "fourteen", "fifteen", "sixteen", "seventeen", "eighteen", "nineteen",
]

const ten_names = ["twenty", "thirty", "forty", "fifty", "sixty", "seventy", "eighty", "ninety"]

fn spelled(number: Int) -> Text {
  match number {
    1..=19 => number_names[number]
    20..=99 => "{ten_names[number / 10 - 2]}-{number_names[number % 10]}".trim_suffix("-")
    else => "{number}"
  }
}

fn Writer.number(edit self, number: Int) -> Text {
  if @rng.below(2) == 0 { spelled(number) } else { "{number}" }
}

fn Writer.age_words(edit self, years: Int) -> Text {
  less = max(years - 1 - @rng.below(4), 0)
  match @rng.below(8) {
    0 => "about {@number(less)}"
    1 => "{@number(less)} or {@number(years)}"
    2 => "{@number(less)} to {@number(years)}"
    3 => "{@number(years)} years old"
    4 if @rng.below(2) == 0 =>
      @number(less) + @pick(["—{years}", " ({years} on the stone)", " and over"])
    else => @number(years)
  }
}

pub fn Writer.date(edit self, day: Int) -> Text {
  wrong = year(day) + 3
  match @rng.below(10) {
    0 => "in {wrong} at Leeds or in {year(day)} at York"
    1 => "in {wrong} ({year(day)} in the register)"
    2 => "on 3 May {year(day)}"
    3 => {
      (first, decade) = (year(day) - 3, year(day) / 10 * 10)
      @pick([
        "in {first}{@pick(["—", " — ", " to about "])}{year(day)}",
        "in the {decade - 10}s to {decade}s",
        "on {year(day)}-{(1 + @rng.below(12)).zero_pad(2)}-{(1 + @rng.below(28)).zero_pad(2)}",
      ])
    }
    4 => @both_ends(year(day) - @rng.below(3), year(day) + @rng.below(3))
    else => date_words(edit @rng, day)
  }
}

// Gives the years from `first` to `last` by their two ends.
pub fn Writer.both_ends(edit self, first: Int, last: Int) -> Text {
  lower = @pick(["after {first - 1}", "after March {first}", "in or after {first}"])
  upper = @pick(["before {last + 1}", "before 3 April {last}", "by {last}"])
  link = @pick([" but ", " and ", ", but "])
  if @rng.below(2) == 0 { lower + link + upper } else { upper + link + lower }
}

// Gives the year before or after the true one, then a place, and only then the true time.
fn Writer.year_beside(edit self, truth: Int) -> Text {
  place = @pick(["at Leeds", "in New York", "at the mill", "near Otley, Yorkshire", "at sea"])
  link = @pick([" or", " or", ", or", " or at York"])
  if @rng.below(2) == 0 {
    earlier = @pick(["the year before", "a year earlier", "shortly before", "the previous winter"])
    return "in {truth + 1} {place}{link} {earlier}"
  }

  later = @pick([
    "a year later",
    "soon after",
    "the following spring",
    "later",
    "early the next year",
    "a few months afterwards",
  ])
  "in {truth - 1} {place}{link} {later}"
}

// These have years and people that are nothing to do with the event.
fn Writer.detail(edit self) -> Text {
  if @rng.below(2) == 0 { return "" }
  @pick([
    " at Leeds",
    ", in Yorkshire,",
    " in a house built in 1600",
    " in the mill rebuilt in 2100",
    " in a cottage put up in 1600",
    " at a farm of 40 acres",
    " in a cottage of about 1600",
    ", two miles from Leeds,",
    " in a house close to {tag(@anyone())}",
    " on a ship launched in 1600",
    " in the house that {tag(@anyone())} sold in 2100",
  ])
}

// Gives an age that has nothing to do with the rest of the sentence.
fn Writer.age_apart(edit self, person: Size) -> Text {
  life = copy @lives[person]
  day = life.born + @rng.below(life.died - life.born + 1)
  (died, last_age) = (year(life.died), age(life, life.died))
  @pick([
    "died {died}, aged {last_age}",
    "b. {year(life.born)}, d. {died} aged {last_age}",
    "aged {last_age}, died {died}",
    "aged {last_age} at death",
    "aged {age(life, day)} in {year(day)}",
  ])
}

fn Writer.subject(edit self, person: Size) -> Text {
  life = copy @lives[person]
  aside = match @rng.below(10) {
    0 => " ({year(life.born)}–{year(life.died)})"
    1 => " (born {@date(life.born)})"
    2 => ", born {@date(life.born)},"
    3 => ", a weaver of Leeds,"
    4 if life.father is some(father) => ", {@by_sex(person, "daughter", "son")} of {tag(father)},"
    5 => ", who died {date_words(edit @rng, life.died)},"
    6 => " ({@age_apart(person)})"
    else => ""
  }

  tag(person) + aside
}

// Writes one or two things that happened to someone.
pub fn Writer.clause(edit self) -> Text {
  person = @anyone()
  (who, he) = (@subject(person), @by_sex(person, "she", "he"))
  first = @any_happening(person)
  (did, date, detail) = (first.words, @date(first.day), @detail())
  years = first.age else return @pick(["{who} {did} {date}{detail}", "{date}, {who} {did}{detail}"])
  stated = @age_words(years)
  match @rng.below(12) {
    0 => "{who} {did}{detail} {date}"
    1 => "{who} {did} {date}{detail}, aged {stated}"
    2 => "{date}, {who} {did}{detail}, at the age of {stated}"
    3 => "{date}, at the age of {stated}, {who} {did}{detail}"
    4 => "{tag(person)}, aged {stated}, {did} {date}{detail}"
    5 => "{tag(person)} was {stated} when {he} {did} {date}{detail}"
    6 => "{date} {tag(person)} was {stated} when {he} {did}{detail}"
    7 => "when {who} {did} {date}, [{he} #{person}] was {stated}"
    8 => "{who} {did} {date}, when [{he} #{person}] was {stated}"
    9 => "when {who} was {stated}, [{he} #{person}] {did}{detail}"
    else => {
      second = @any_happening(person)
      "{who} {did} {date}{detail} and {second.words} {@date(second.day)}"
    }
  }
}

// Writes what's said by ages alone, of one person or of two.
fn Writer.ages(edit self) -> Text? {
  (a, b) = (@anyone(), @anyone())
  (life, other) = (copy @lives[a], copy @lives[b])
  day = life.born + @rng.below(life.died - life.born + 1)
  (stated, last_age) = (@age_words(age(life, day)), @age_words(age(life, life.died)))
  is_shared = a != b and other.born <= day <= other.died
  match @rng.below(4) {
    0 => "{tag(a)} was {stated} {@date(day)}"
    1 => {
      rite = "{@pick(["at", "at the time of"])} {@by_sex(a, "her", "his")} {@pick(["burial", "funeral"])}"
      "{tag(a)} was {last_age} {rite} {@date(life.died + 1 + @rng.below(900))}"
    }
    2 if is_shared => {
      both = "{@pick(["", "aged "])}{stated} and {@age_words(age(other, day))}"
      @pick([
        "{@date(day)} {tag(a)} and {tag(b)} were {both}",
        "{tag(a)} and {tag(b)} were {both} {@date(day)}",
      ])
    }
    3 if is_shared => "{tag(a)} was {stated} when {tag(b)} was {@age_words(age(other, day))}"
    else => none
  }
}

// Writes of someone, breaks off to speak of another, and then goes on with the first.
fn Writer.interrupted(edit self) -> Text? {
  (person, other) = (@anyone(), @anyone())
  (life, their) = (copy @lives[person], copy @lives[other])
  (first, last, aside) = (@any_happening(person), @any_happening(person), @any_happening(other))
  (who, began) = (tag(person), "{first.words} {@date(first.day)}")
  (ended, they_did) = ("{last.words} {@date(last.day)}", "{tag(other)} {aside.words}")
  is_then = person != other and life.born <= aside.day <= life.died
  is_past = person != other and aside.day < last.day
  parent = try parents_of(life).first()
  their_death = "who died in {year(@lives[parent].died)}"
  match @rng.below(7) {
    0 if is_then => "{who} was {age(life, aside.day)} when {they_did}{@pick(["", ","])} and {ended}"
    1 if is_then => "{who}, who was {age(life, aside.day)} when {they_did}, {ended}"
    2 if their.born <= first.day <= their.died => "{who} {began}, {@pick(["when", "while"])} {tag(other)} was {age(their, first.day)}, and {ended}"
    3 if is_past => "{who} {began} and, after {they_did}, {ended}"
    4 if is_past and last.age is some(years) and last.day <= life.died =>
      "when {who} was {years}, after {they_did}, {who} {ended}"
    5 => "{who}, child of {tag(parent)}, {their_death}, {ended}"
    6 => "{@pick(["{who} and", "{tag(other)} met {tag(parent)}'s child {who}, child of"])} {tag(parent)}, {their_death}"
    else => none
  }
}

// Writes of a meeting with someone who has no tag, and then says something of that person.
fn Writer.with_stranger(edit self) -> Text {
  (person, owner) = (@anyone(), @anyone())
  life = copy @lives[person]
  date = @date(life.born + @rng.below(life.died - life.born + 1))
  deed = @pick(["married", "was married to", "employed", "lived with", "was taught by", "had"])
  stranger = @pick([
    "Mary Webb", "a Miss Webb", "a local girl", "an old woman", "the dairymaid", "a servant",
  ])
  met = "{tag(person)} {deed} {stranger}{@pick(["", " of Leeds", " at Otley"])}"
  match @rng.below(5) {
    0 => "{date} {met}{@pick([",", ""])} aged 200"
    1 => "{met}, {@pick(["born", "baptised", "died"])} in 1600"
    2 => "{met} {date}, {@pick(["born", "baptised"])} in 1600"
    3 if owner != person and not life.is_female and @lives[owner].is_female =>
      "{tag(person)} worked at {tag(owner)}'s farm. She died in {year(@lives[owner].died)}"
    else => "{met}. She died in 1600"
  }
}

// Makes up a noun, so that no list in the program can have it.
fn Writer.noun(edit self) -> Text {
  @pick(["cob", "fell", "wain", "hig", "cord"]) + @pick(["ler", "monger", "wright", "ist", "ard"])
}

// Returns a deed that ends in someone who has no tag.
pub fn Writer.deed_with_another(edit self) -> Text {
  noun = @noun()
  if @rng.below(4) == 0 {
    name = @pick(["Tom Webb", "Alfred King", "Mary Ann de Lacy", "old Tom Webb", "T. Webb of York"])
    return "was {@pick(["a", "a young", "then a"])} {noun} {@pick(["of", "to"])} {name}"
  }

  verb = @pick([
    "employed",
    "hired",
    "met",
    "kept",
    "took on",
    "took in",
    "brought up",
    "was given",
    "lodged with",
    "was living with",
    "emigrated to York with",
    "was a {@noun()} with",
  ])
  "{verb} {@pick(["a", "an old", "a Leeds", "a day", "a {@noun()}'s"])} {noun}"
    + @pick(["", "", " of Leeds", " from York", " of the parish", ", Tom Webb"])
}

// Returns a deed that ends in words about the subject, or about a place or a time.
pub fn Writer.deed_alone(edit self) -> Text {
  verb = @pick([
    "was", "became", "remained", "died", "was made", "was appointed", "worked as", "returned",
    "died of", "lived in", "sailed aboard", "was apprenticed to",
  ])
  @pick([
    "{verb} {@pick(["a", "an old"])} {@noun()}",
    "was a {@noun()} {@pick(["of Otley", "of Otley, Yorkshire", "in New York", "at Mill Farm"])}",
    "{@pick(["emigrated", "took a ship", "sailed as a {@noun()}"])} to New Zealand",
    "emigrated {@pick(["a year later", "a few weeks earlier", "a second time"])}",
  ])
}

// Writes of what someone did with another person, and then gives that person's age.
fn Writer.with_anothers_age(edit self) -> Text {
  person = @anyone()
  life = copy @lives[person]
  day = life.born + @rng.below(life.died - life.born + 1)
  who = tag(person) + @pick(["", ", aged {age(life, day)},"])
  "{@date(day)} {who} {@deed_with_another()}{@pick([", aged", " aged", ", age"])} 200"
}

// Writes of someone's age, and of what had happened some time before.
fn Writer.looking_back(edit self) -> Text? {
  person = @anyone()
  (life, past) = (copy @lives[person], @any_happening(person))
  if past.day > life.died { return none }
  day = past.day + @rng.below(life.died - past.day + 1)
  (who, stated) = (tag(person), age(life, day))
  state = past.words.replace("wed ", "married ").replace("married [", "was married to [")
  if @rng.below(4) == 0 {
    burial = "buried {@date(life.died + 1 + @rng.below(900))}, aged {age(life, life.died)}"
    return "{who} was born {@date(life.born)}{@pick([",", " and"])} {burial}"
  }

  is_married = state.starts_with("was married")
  if is_married and @rng.below(2) == 0 {
    long_since = "{who} {state.replace("was", "had been")} for years"
    return @pick([
      "{who} was {stated} in {year(day)}, when {long_since}",
      "{long_since} when {who} was {stated}",
    ])
  }

  if not (is_married or state.starts_with("had a")) { return none }
  "in the {year(day)} census {who}, aged {stated}, {state}"
}

// Writes of an event whose year is only the first of two choices.
fn Writer.second_thought(edit self) -> Text {
  person = @anyone()
  (life, event) = (copy @lives[person], @any_happening(person))
  (who, date) = (tag(person), @year_beside(year(event.day)))
  match @rng.below(4) {
    0 => "{who} (born {@year_beside(year(life.born))}) {event.words} {@date(event.day)}"
    1 if event.age is some(years) => "{who}, aged {years}, {event.words} {date}"
    else => "{who} {event.words} {date}"
  }
}

// Writes of a death, and of the earlier year in which its cause began.
fn Writer.lingering_death(edit self) -> Text {
  person = @anyone()
  life = copy @lives[person]
  died = @pick(["died", "passed away", "died at Leeds", "died aged {age(life, life.died)}"])
  by = @pick(["of", "of", "from", "as a result of", "from the effects of"])
  cause = @pick(["wounds", "a fever", "his old injuries", "{@noun()}'s lung", "a kick"])
  source = @pick(["Waterloo", "the war", "a {@noun()}", "the siege of Delhi", "a fall at the mill"])
  began = year(life.died) - 1 - @rng.below(20)
  "{tag(person)} {died} {by} {cause} from {source}{@pick([" in", ",", " before"])} {began}"
}

// Writes of a number that isn't the age or the year that it begins like.
fn Writer.false_friend(edit self) -> Text {
  (a, b) = (@anyone(), @anyone())
  (life, other) = (copy @lives[a], copy @lives[b])
  (date, count) = ("in {year(life.died)}", @number(2 + @rng.below(9)))
  measure = @pick([
    "{count} years {@pick(["his", "her", "their", "{tag(b)}'s"])} {@pick(["senior", "junior"])}",
    "{count} {@pick(["days", "years"])} {@pick(["before the mast", "by the sea", "near the front"])}",
    "one {@pick(["in a million", "with the land", "on the list"])}",
    "{count} in the queue",
  ])
  later = @pick([" and some years later", " and soon after", " and the following years"])
  match @rng.below(5) {
    0 => "{date} {tag(a)} was {measure}"
    1 => "{tag(a)} was {measure} {date}"
    2 =>
      "{tag(a)} died a {@pick(["hero", "proud veteran"])} of {@pick(["Naseby", "the war"])} in 1645"
    3 if life.born < other.born => "{tag(a)} and {tag(b)} were born in {year(life.born)}{later}"
    else => "{tag(a)} and {tag(b)} died {date}, {tag(b)} in {year(other.died)}"
  }
}

// Words the time between two days, as far as "later" or "after" would come.
fn Writer.measure(edit self, days: Int) -> Text {
  rounded = (days + @rng.below(365)) / 365
  years = "{@number(rounded)} years"
  match @rng.below(12) {
    0 => "about {@number(max(rounded + @rng.below(9) - 4, 0))} years"
    1 => "at least {@number(@rng.below(rounded + 1))} years"
    2 => "at most {@number(rounded + @rng.below(9))} years"
    3 => "{@pick(["more than", "over", "well over", "upwards of"])} {@number(days / 730)} years"
    4 => "{@pick(["less than", "under", "no more than"])} {@number(rounded + 9)} years"
    5 => "{@number(days / 365)} years and {@number(days % 365 / 30)} months"
    6 => @pick(["some time", "some years", "long", "{days / 3650}.5 decades"])
    7 if days < 999 =>
      @pick(["{days} days", "{days.ceil_div(7)} weeks", "{days.ceil_div(31)} months"])
    else => years
  }
}

// Words a day as it's counted from another, which is `named` or else has just been told.
pub fn Writer.gap(edit self, day: Int, from: Int, named: Text?) -> Text {
  (measure, is_after) = (@measure((day - from).abs()), day >= from)
  calendar = if @rng.below(2) == 0 { year(day) - year(from) } else { 99 }
  event = named else return match calendar {
    0 => @pick(["the same year", "that year", "in that same year"])
    1 => @pick(["the following year", "in the next year", "the year after"])
    -1 => @pick(["the previous year", "the year before"])
    _ if is_after => "{measure} {@pick(["later", "later", "afterwards"])}"
    else => "{measure} {@pick(["earlier", "earlier", "previously"])}"
  }

  side = if is_after { "after" } else { "before" }
  match calendar {
    0 => "{@pick(["the year", "in the year that", "the same year as"])} {event}"
    1 | -1 => "the year {side} {event}"
    else => @pick(["{side} {event}", "{measure} {side} {event}"])
  }
}

// Names someone's birth or death, or another thing that happened to them.
fn Writer.named_event(edit self) -> (Text, Int) {
  person = @anyone()
  (life, who) = (copy @lives[person], tag(person))
  match @rng.below(3) {
    0 => (@pick(["{who} was born", "{who}'s birth", "the birth of {who}"]), life.born)
    1 => (@pick(["{who} died", "{who}'s death", "the death of {who}"]), life.died)
    else => {
      event = @any_happening(person)

      // The year in "a year after B had a son, C, in 1850, A left" is A's.
      date = if event.words.ends_with(",") { "" } else { @pick(["", " {@date(event.day)}"]) }
      ("{who} {event.words}{date}", event.day)
    }
  }
}

// Writes of something that happened, dated by a gap, and returns its day too.
fn Writer.counted_clause(edit self, previous_day: Int?) -> (Text, Int) {
  person = @anyone()
  event = @any_happening(person)
  who = if @rng.below(3) == 0 { @subject(person) } else { tag(person) }
  (did, detail) = (event.words, @detail())
  gap = if previous_day is some(from) and @rng.below(3) > 0 {
    @gap(event.day, from, none)
  } else {
    (named, from) = @named_event()
    @gap(event.day, from, named)
  }

  date = "in {year(event.day)}"
  aged = event.age.map(years => ", at the age of {years}") else ""

  // After a comma, "after B died" is a clause, and a year or an age that follows it is B's.
  is_bare = gap.words().first() is some("after" | "before")
  has_own_details = is_bare and did.ends_with(",")
  words = match @rng.below(9) {
    0 => "{who} {did}{detail} {gap}"
    1 => "{who} {did} {date}, {gap}"
    2 if not has_own_details => "{who} {did} {gap}, {date}"
    3 => "{gap}, {who} {did}{detail}{aged}"
    // Without a comma, the second end in "after 1820 but before 1830 A left" opens A's clause.
    4 if not (gap.contains(" but ") or gap.contains(" and ")) =>
      "{gap} {who} {did} {@date(event.day)}"
    5 => "{date}, {gap}, {who} {did}"
    6 => "{who} {did}, {gap}{if is_bare { "" } else { aged }}"
    else => "{who} {did} {gap}{if has_own_details { "" } else { aged }}"
  }

  (words, event.day)
}

// Writes a few events in a row. Each gap that names none counts from the one before it.
pub fn Writer.chain(edit self) -> Text {
  var text = "", previous_day: Int? = none
  for at in 0..2 + @rng.below(3) {
    if at > 0 { text.add(@pick([". ", ". ", ", and ", "; "])) }
    (person, day) = (@anyone(), 1700 * 365 + @rng.below(300 * 365))
    event = @any_happening(person)
    (words, told_day) = match @rng.below(8) {
      0 => ("the mill {@pick(["burned", "was sold", "shut in {year(day)}"])}", day)
      1 | 2 => ("{@subject(person)} {event.words} {@date(event.day)}{@detail()}", event.day)
      3 => ("{tag(person)} {event.words}", event.day)
      4 if @rng.below(2) == 0 => {
        (inner, then) = @counted_clause(previous_day)
        is_alive = @lives[person].born <= then <= @lives[person].died
        ("{if is_alive { "{tag(person)} was living at York when " } else { "" }}{inner}", then)
      }
      else => @counted_clause(previous_day)
    }

    // Being a miller is no event, so nobody would count from it.
    previous_day = if words.contains("was a miller") { none } else { told_day }
    text.add(words)
  }

  text
}

fn Writer.compared(edit self) -> Text {
  (a, b) = (@anyone(), @anyone())
  (days, who) = (@lives[a].born - @lives[b].born, tag(a))
  side = if days < 0 { "older" } else { "younger" }
  "{who} was {@pick(["", "{@measure(days.abs())} "])}{side} than {tag(b)}"
}

// Says how two people are related, in words that give the sex of neither.
fn Writer.relation(edit self, a: Size, b: Size) -> Text? {
  (life, other) = (copy @lives[a], copy @lives[b])
  if a == b { return none }
  if parents_of(life).has(b) { return "{tag(a)} was born to {tag(b)}" }
  if parents_of(other).has(a) { return "{tag(a)} had a child, {tag(b)}" }
  if parents_of(life).first_where(it => parents_of(other).has(it)) is some(parent) {
    both = "{tag(a)} and {tag(b)} were"
    return @pick(["{both} siblings", "{both} children of {tag(parent)}"])
  }

  if @lives.find_where(it => parents_of(it).has(a) and parents_of(it).has(b)) is some(child) {
    return "{tag(child)} was born to {tag(a)} and {tag(b)}"
  }

  if max(life.born, other.born) > min(life.died, other.died) { return none }
  @couples.push((a, b))
  "{tag(a)} married {tag(b)}"
}

// Writes of two relatives, goes on with one of them, and then has a pronoun for either.
pub fn Writer.either_relative(edit self) -> Text? {
  (named, other) = (@anyone(), @anyone())
  relation = try @relation(named, other)
  meant = if @rng.below(2) == 0 { named } else { other }
  (first, last) = (@any_happening(named), @any_happening(meant))
  he = @by_sex(meant, "she", "he")
  "{relation}. It rained. {tag(named)} {first.words} {@date(first.day)}"
    + "{@pick([". ", ", and ", "; "])}{he} {last.words} {@date(last.day)}"
}

// Writes of a death, and then has a pronoun for what someone else did after it. They may be of one
// sex, and that may be known.
pub fn Writer.survivor(edit self) -> Text? {
  (dead, meant) = (@anyone(), @anyone())
  (died, deed) = (@lives[dead].died, @any_happening(meant))
  is_in_life = deed.day <= @lives[meant].died
  if year(deed.day) <= year(died) or not is_in_life { return none }

  (who, did) = (tag(dead), "{@by_sex(meant, "she", "he")} {deed.words}")
  named = @gap(deed.day, died, @pick(["{who} died", "{who}'s death", "the death of {who}"]))
  (told, later) = ("{who} died {date_words(edit @rng, died)}", @gap(deed.day, died, none))
  @pick(["", "[{@by_sex(dead, "She", "He")} #{dead}] was a weaver. "])
    + @pick(["{tag(meant)} met {who}. ", "{tag(meant)} left. "])
    + @pick([
      "{named}, {did}",
      "{did} {named}",
      "{told}, and {later}, {did}",
      "{told}. {later}, {did}",
      "{told}. {did} {later}",
    ])
}

// Names one of a couple, and then the other as their husband or wife.
fn Writer.couple(edit self, a: Size, b: Size) -> Text {
  @couples.push((a, b))
  (first, second) = if @rng.below(3) == 0 { (b, a) } else { (a, b) }
  life = copy @lives[first]
  about = @pick([
    "",
    "",
    "",
    " Hale",
    " of Leeds",
    " ({year(life.born)}–{year(life.died)})",
    ", a miller,",
    ", miller,",
    ", a miller of Leeds",
  ])
  his_wife = "{@by_sex(first, "her", "his")} {@pick(["", "", "first ", "late "])}"
    + @by_sex(second, "wife", "husband")
  tag(first) + about + @pick([
    " and {his_wife} {tag(second)}",
    " and {his_wife}, {tag(second)},",
    " by {his_wife} {tag(second)}",
    " and {tag(second)}, {his_wife},",
  ])
}

// Writes of someone's parents or grandparents as a couple.
pub fn Writer.parentage(edit self) -> Text? {
  person = @anyone()
  life = copy @lives[person]
  (who, born) = (tag(person), date_words(edit @rng, life.born))
  son = @pick([@by_sex(person, "daughter", "son"), "child"])
  if @rng.below(5) == 0 {
    parent = copy @lives[try life.mother]
    return "{who} was the grand{son} of {@couple(try parent.father, try parent.mother)}"
  }

  parents = @couple(try life.father, try life.mother)
  @pick([
    "{who} was the {son} of {parents}",
    "{who} was the {son} of {parents} and died in {year(life.died)}",
    "{who}, {son} of {parents}, was born {born}",
    "{who}, who was the {son} of {parents}, was born {born}",
    "{who} was born {born} to {parents}",
    "{who} was born to {parents} {born}",
    "{who} was baptised {born}, the {son} of {parents}",
  ])
}

// Names someone's parents, and then gives the years of the child or of the last parent.
pub fn Writer.years_after_parents(edit self) -> Text? {
  person = @anyone()
  life = copy @lives[person]
  (father, mother) = (try life.father, try life.mother)
  parents = match @rng.below(4) {
    0 => tag(mother)
    1 => "{tag(father)} and {tag(mother)}"
    2 => "{tag(father)}, born {year(@lives[father].born)} and {tag(mother)}"
    else => {
      @couples.push((father, mother))
      wife = tag(mother)
      tag(father) + @pick([" and his wife {wife}", " by his wife {wife}", " and {wife}, his wife"])
    }
  }

  meant = copy @lives[if @rng.below(2) == 0 { person } else { mother }]
  (born, died) = (date_words(edit @rng, meant.born), date_words(edit @rng, meant.died))
  son = @pick(["", "eldest ", "natural "]) + @pick([@by_sex(person, "daughter", "son"), "child"])
  "{tag(person)} was{@pick(["", "", " baptised at Otley,"])} the {son} of {parents}"
    + @pick(["", "", " (of Otley)"])
    + @pick([
      ", born {born}",
      ", b. {year(meant.born)}, d. {year(meant.died)}",
      ", born {born}, died {died}",
      ", born {born} and died {died}",
      ", born at Leeds {born}, died at York {died}",
      ", died {died}",
    ])
}

// Says what someone was to another, as in "wife of B".
fn Writer.standing(edit self, person: Size, other: Size) -> Text? {
  (life, their) = (copy @lives[person], copy @lives[other])
  if person == other { return none }
  term = if parents_of(life).has(other) {
    @by_sex(person, "daughter", "son")
  } else if parents_of(their).has(person) {
    @by_sex(person, "mother", "father")
  } else if parents_of(life).any(it => parents_of(their).has(it)) {
    @pick([@by_sex(person, "sister", "brother"), "sibling"])
  } else if max(life.born, their.born) <= min(life.died, their.died) {
    @couples.push((person, other))
    @by_sex(person, "wife", "husband")
  } else {
    return none
  }

  "{@pick(["", "", "the ", "beloved "])}{term} of {tag(other)}"
}

// Lists what someone was to several others.
pub fn Writer.obituary(edit self) -> Text? {
  person = @anyone()
  var phrases = List<Text>()
  for _ in 0..2 + @rng.below(2) { phrases.push(try @standing(person, @anyone())) }

  // By the owner's rule, "son of B, son of C" is a lineage.
  if phrases.count(it => it.contains("son of") or it.contains("daughter of")) > 1 { return none }
  opening = @pick(["was", "was", "was the loving", "was born in {year(@lives[person].born)},"])
  first = phrases[0].trim_prefix("the ") + @pick(["", "", ", a weaver", " (of Otley)"])
  "{tag(person)} {opening} {first}, {phrases[1..].join(@pick([", ", " and ", ", and "]))}"
}

// Writes of a wedding with the child of someone who has just been named.
pub fn Writer.cousin_wedding(edit self) -> Text? {
  (person, spouse) = (@anyone(), @anyone())
  (life, other) = (copy @lives[person], copy @lives[spouse])
  elder = try parents_of(other).last()
  if [spouse, elder].has(person) or max(life.born, other.born) > min(life.died, other.died) {
    return none
  }

  @couples.push((person, spouse))
  (who, he) = (tag(person), "[{@by_sex(person, "She", "He")} #{person}]")
  whom = "{@by_sex(elder, "her", "his")} {@by_sex(spouse, "daughter", "son")} {tag(spouse)}"
  @pick([
    "{who} was the {@by_sex(person, "niece", "nephew")} of {tag(elder)} and",
    "{tag(elder)} was a miller. {he}",
  ]) + " {@pick(["married", "wed", "was married to", "was married at Leeds to"])} {whom}"
}

pub fn tidied(text: Str) -> Text {
  "{text}.".replace(",,", ",").replace(",.", ".").replace(",;", ";")
}

pub fn Writer.sentence(edit self) -> Text {
  @couples.clear()
  var text = ""
  for at in 0..1 + @rng.below(3) {
    if at > 0 {
      text.add(@pick([", and ", "; ", ", but ", ". ", ", and then ", ", while "]))
    }

    special = match @rng.below(12) {
      0 => @ages()
      1 => @interrupted()
      2 => @with_stranger()
      3 => @looking_back()
      4 => @false_friend()
      5 => @with_anothers_age()
      6 => @lingering_death()
      7 => @second_thought()
      8 if @rng.below(2) == 0 => @compared()
      8 => @counted_clause(none).0
      else => none
    }

    text.add(special else @clause())
  }

  tidied(text)
}

// Says what isn't so of the person who is tagged, in words that make that plain.
pub fn Writer.about_another(edit self) -> Text {
  lead =
    @pick(["The brother of", "A friend to", "It is untrue that", "Perhaps", "The man who met the"])
  title = @pick(["", "", "Mr. ", "Ms. ", "Col. ", "Sgt. ", "Lt. ", "Prof. ", "Revd. "])
  "{lead} {title}{tag(@anyone())} {@pick(["was born", "died", "emigrated"])} in 1600."
}

// Ends a line at one of the spaces that aren't in a tag.
pub fn Writer.wrapped(edit self, sentence: Str) -> Text {
  var spaces = List<Size>(), is_in_tag = false
  for at, byte in sentence.bytes {
    if byte is '[' | ']' { is_in_tag = byte == '[' }
    if byte == ' ' and not is_in_tag { spaces.push(at) }
  }

  at = spaces[@rng.below(spaces.size)]
  "{sentence[..at]}\n{sentence[at + 1..]}"
}

// Returns what the program has taken from a sentence that isn't so, if anything.
pub fn Writer.misreading(self, sentence: Str) -> Text? {
  // With everyone's years given, any wrong year or age makes a contradiction.
  var known = ""
  for person, life in @lives {
    known.add("{tag(person)} ({year(life.born)}–{year(life.died)}).\n\n")
  }

  found = Findings.of(known + sentence)
  if found.problems.first() is some(problem) and problem.severity is :contradiction {
    return problem.headline
  }

  for person, member in found.family.members {
    life = @lives[person]
    if member.sex is some((sex, _)) and (sex is :female) != life.is_female {
      return "{person}'s sex"
    }

    if member.parents.any(link => not parents_of(life).has(link.person)) {
      return "{person}'s parent"
    }

    is_said = member.spouses.all(
      link => @couples.has((person, link.person)) or @couples.has((link.person, person))
    )
    if not is_said { return "{person}'s spouse" }
  }

  none
}
