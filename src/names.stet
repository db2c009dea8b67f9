// A person's names: those that Ctrl-N looks for in plain words, and the one that makes a namesake.
import unicode
import ./people { Cast, Person }
import ./titles
import ./words { word_set }

// Returns the name that a person is shown by and then their first name, or as much as they have.
pub fn of(cast: Cast, person: Person) -> List<Text> {
  shown = cast.name(person)
  var names = List<Text>()
  if unicode.words(shown).first() is some(word) and not pronouns.has(word.lower_ascii()) {
    names.push(shown)
  }

  first = own_first_name(shown)
    else cast.labels[person].filter_map(label => own_first_name(label)).first()
  if first is some(name) { names.push_unique(name) }
  names
}

// Whether a name could be for someone with this label, as "John" and "John Hale" could be for
// "John Henry Hale".
pub fn fits(name: Str, label: Str) -> Bool {
  keys = keys_of(label)
  keys_of(name).all(key => keys.has(key)) and first_key(name) == first_key(label)
}

fn keys_of(name: Str) -> List<Text> { unicode.words(name).map(word => key_of(word)) }

fn first_key(name: Str) -> Text? { first_name(name).map(word => key_of(word)) }

fn key_of(word: Str) -> Text { unicode.name_key(word.trim_suffix(",").trim_suffix(".")) }

const pronouns = word_set("i me my we us our you your he him his she her they them their")
const articles = word_set("the a an this that")

fn title_key(word: Str) -> Text { word.trim_suffix(".").lower_ascii() }

pub fn is_title(word: Str) -> Bool {
  titles.formal.has(title_key(word)) or titles.familiar.has(title_key(word))
}

// The one in "Mrs John Hale" may be her husband's.
fn own_first_name(label: Str) -> Text? {
  parts = unicode.words(label)
  before_name = parts[..try parts.find_where(word => not is_title(word))]
  if before_name.any(title => title_key(title) == "mrs") { none } else { first_name(label) }
}

// Returns a first name that's safe for Ctrl-N to tag, as it's written. This is none for "Mr Hale",
// "J. Hale" and "The miller".
fn first_name(label: Str) -> Text? {
  parts = unicode.words(label)
  at = try parts.find_where(word => not is_title(word))
  word = parts[at].trim_suffix(",")
  is_surname = at > 0 and at == parts.size - 1 and titles.formal.has(title_key(parts[at - 1]))
  is_initial = word.split('.').all(letters => letters.char_count() <= 1)
  is_description = pronouns.has(word.lower_ascii())
    or articles.has(word.lower_ascii())
    or word.ends_with("'s")
    or word.ends_with("’s")
  if is_surname or is_initial or is_description or not people.is_name(word) { return none }
  word
}

// Returns what two people have to share for Ctrl-P to try one for the other. That only suggests, so
// it's rougher than `first_name`: it's "hale" for "Mr Hale", and "j" for "J. Hale". It also knows
// fewer titles, so it's "captain" for "Captain John Hale".
pub fn namesake_key(name: Str) -> Text? {
  if not people.is_name(name) { return none }
  keys = name.words().map(word => unicode.name_key(word.trim_chars(".")))
  keys.first_where(key => not titles.for_namesakes.has(key))
}
