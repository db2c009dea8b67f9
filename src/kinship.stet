// The words for relatives, such as "great-aunt" and "second cousin once removed".
import ./gaps { Direction }
import ./people { Sex }
import ./words { Cursor, word_set }

// What one person is to another.
pub type Kinship =
  | spouse
  // A parent is 1 generation away, and a grandparent 2.
  | ancestor(generations: Size)
  | descendant(generations: Size)
  // This includes a half-sibling, since people often leave out the "half".
  | sibling
  | half_sibling
  // An aunt or an uncle is 1 generation away, and a great-aunt 2.
  | aunt(generations: Size)
  | niece(generations: Size)
  | cousin(degree: Size, removed: Size)
  | any_cousin

pub data Term {
  kinship: Kinship,
  sex: Sex?,
  is_plural: Bool = false,
  // A "second great-grandson" may be the second to be born, or a great-great-grandson.
  is_ambiguous: Bool = false,
  // An elder brother was born before the one whose brother he is.
  born: Direction? = none,
}

table Noun | kinship: Kinship | female: Str | male: Str | neutral: Str {
  spouse   | :spouse          | "wife"      | "husband" | "spouse"
  widow    | :spouse          | "widow"     | "widower" | "spouse"
  parent   | :ancestor(1)     | "mother"    | "father"  | "parent"
  child    | :descendant(1)   | "daughter"  | "son"     | "child"
  sibling  | :sibling         | "sister"    | "brother" | "sibling"
  aunt     | :aunt(1)         | "aunt"      | "uncle"   | "aunt or uncle"
  niece    | :niece(1)        | "niece"     | "nephew"  | "niece or nephew"
  cousin   | :any_cousin      | "cousin"    | "cousin"  | "cousin"
}

const nouns = nouns_by_word()

fn nouns_by_word() -> Map<Text, Term> {
  var terms = Map<Text, Term>()
  for noun in Noun.all {
    forms: [(Str, Sex?); 3] = [(noun.female, :female), (noun.male, :male), (noun.neutral, none)]
    for (word, sex) in forms {
      plural = match word {
        "child" => "children"
        "wife" => "wives"
        else => "{word}s"
      }

      terms[word] = Term { kinship: noun.kinship, sex }
      terms[plural] = Term { kinship: noun.kinship, sex, is_plural: true }
    }
  }

  terms
}

// These don't change the kinship. Words such as "adopted" and "step" mustn't be among them.
const adjectives = word_set(
  "eldest elder oldest older youngest younger only late twin own maternal paternal little baby "
    + "infant beloved last surviving future two three four five six seven eight nine ten"
)

const ordinals = [
  "first", "second", "third", "fourth", "fifth", "sixth", "seventh", "eighth", "ninth", "tenth",
]

pub fn is_kin_word(word: Str) -> Bool {
  nouns.has(word.trim_prefix("grand").trim_prefix("step").trim_prefix("god"))
}

// Returns where a word such as "stepson" or "son-in-law" begins, if it has just been passed. Its
// term has its sex, and the vaguest kinship.
pub fn unread_term_before(cursor: Cursor) -> (Size, Term)? {
  is_in_law = (cursor.behind(2), cursor.behind(1)) == ("in", "law")
  size = if is_in_law { 3 } else { 1 }
  word = cursor.behind(size)
  noun = word.trim_prefix("step").trim_prefix("god")
  if noun == word and not is_in_law { return none }
  term = try nouns.get(noun)
  (cursor.at - size, Term { ..term, kinship: :any_cousin })
}

pub fn read_term(edit cursor: Cursor) -> Term? {
  cursor.attempt((edit it) => {
    var ordinal: Size? = none, has_ordinal = false, born: Direction? = none
    while adjectives.has(it.peek()) or ordinal_of(it.peek()) is not none {
      ordinal = ordinal_of(it.peek())
      if ordinal is not none { has_ordinal = true }
      if it.peek() is "elder" | "older" { born = :before }
      if it.peek() == "younger" { born = :after }
      it.at += 1
    }

    var greats = 0
    while it.accept("great") { greats += 1 }
    is_half = it.accept("half")
    is_grand = it.accept("grand") or it.peek().starts_with("grand")
    noun = try nouns.get(it.peek().trim_prefix("grand"))
    it.at += 1
    if it.accept_any(["in law", "by marriage", "by adoption"]) { return none }

    further = greats + (if is_grand { 1 } else { 0 })
    kinship: Kinship = match noun.kinship {
      :sibling if is_half and further == 0 => :half_sibling
      _ if is_half => return none
      // "A second mother" is no birth parent.
      :ancestor(_) if ordinal is not none => return none
      :ancestor(_) if is_grand => :ancestor(1 + further)
      :descendant(_) if is_grand => :descendant(1 + further)
      :aunt(_) => :aunt(1 + further)
      :niece(_) => :niece(1 + further)
      _ if further > 0 => return none
      :any_cousin => try cousin(edit it, ordinal)
      else => noun.kinship
    }

    // An "elder daughter" is compared with her sisters, and not with her parent.
    if noun.kinship is not :sibling { born = none }
    Term { ..noun, kinship, is_ambiguous: has_ordinal and greats > 0, born }
  })
}

fn ordinal_of(word: Str) -> Size? {
  in_digits = ["1st", "2nd", "3rd", "4th", "5th", "6th", "7th", "8th", "9th"]
  (ordinals.find(word) else in_digits.find(word)).map(at => at + 1)
}

const removals = ["once", "twice", "three times", "four times", "five times", "six times"]

// Reads "once removed" and the like.
pub fn read_removal(edit cursor: Cursor) -> Size? {
  cursor.attempt((edit it) => {
    it.skip_any([","])
    for at, times in removals {
      if it.accept(times) {
        return if it.accept("removed") { at + 1 } else { none }
      }
    }

    none
  })
}

// Reads what follows "cousin".
fn cousin(edit cursor: Cursor, degree: Size?) -> Kinship? {
  if read_removal(edit cursor) is some(removed) {
    return if degree is some(known) { :cousin(known, removed) } else { :any_cousin }
  }

  if cursor.tokens[cursor.at..].first_items(4).any(token => token.word == "removed") { return none }
  if degree is some(known) { :cousin(known, 0) } else { :any_cousin }
}

// Names the blood relation of someone who is `mine` generations below a shared ancestor, to someone
// who is `theirs` below.
pub fn Kinship.by_blood(mine: Size, theirs: Size) -> Kinship {
  match (mine, theirs) {
    (0, _) => :ancestor(theirs)
    (_, 0) => :descendant(mine)
    (1, 1) => :sibling
    (1, _) => :aunt(theirs - 1)
    (_, 1) => :niece(mine - 1)
    else => :cousin(min(mine, theirs) - 1, (mine - theirs).abs())
  }
}

// Returns what the second person is to the first.
pub fn Kinship.reversed(self) -> Kinship {
  match self {
    :ancestor(generations) => :descendant(generations)
    :descendant(generations) => :ancestor(generations)
    :aunt(generations) => :niece(generations)
    :niece(generations) => :aunt(generations)
    :spouse | :sibling | :half_sibling | :cousin(..) | :any_cousin => self
  }
}

pub fn Kinship.describe(self, sex: Sex?) -> Text {
  match self {
    :spouse => Noun.spouse.word(sex)
    :ancestor(generations) => lineal_prefix(generations) + Noun.parent.word(sex)
    :descendant(generations) => lineal_prefix(generations) + Noun.child.word(sex)
    :sibling => Noun.sibling.word(sex)
    :half_sibling => "half-" + Noun.sibling.word(sex)
    :aunt(generations) => "great-".repeat(generations - 1) + Noun.aunt.word(sex)
    :niece(generations) => "great-".repeat(generations - 1) + Noun.niece.word(sex)
    :cousin(degree, removed) => {
      ordinal = if degree <= ordinals.size { Text(ordinals[degree - 1]) } else { "degree {degree}" }
      if removed == 0 { return "{ordinal} cousin" }
      times = if removed <= removals.size { Text(removals[removed - 1]) } else { "{removed} times" }
      "{ordinal} cousin {times} removed"
    }
    :any_cousin => "cousin"
  }
}

fn lineal_prefix(generations: Size) -> Text {
  if generations < 2 { "" } else { "great-".repeat(generations - 2) + "grand" }
}

fn Noun.word(self, sex: Sex?) -> Str {
  match sex {
    some(:female) => @female
    some(:male) => @male
    none => @neutral
  }
}
