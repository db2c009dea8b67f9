// Finds the names that follow a word for a relative, as in "his son John" and "two sons, Tom and
// John".
import ./kinship
import ./longer_names
import ./names
import ./words { Cursor, Token, is_in_word, months, word_set }

// Returns where each such name may begin, and the place of its word for a relative.
pub fn find(tokens: [Token]) -> Map<Size, Size> {
  var found = Map<Size, Size>()
  for at, token in tokens {
    if not is_for_relative(token.word) { continue }
    for start in name_starts(Cursor { tokens, at: at + 1 }) { found[start] = at }
  }

  found
}

const familiar_words = word_set(
  "auntie aunty grandpa grandad granddad grandma granny gran dad mum papa mama twin twins heir "
    + "namesake kinsman kinswoman relative relatives"
)

fn is_for_relative(word: Str) -> Bool { kinship.is_kin_word(word) or familiar_words.has(word) }

// Returns where each word begins, as far as the end of the list or the next word for a relative.
fn name_starts(start: Cursor) -> List<Size> {
  var cursor = copy start, starts = List<Size>(), has_name = false
  cursor.skip_any(["in law"])
  _ = kinship.read_removal(edit cursor)
  while cursor.tokens.get(cursor.at) is some(token) {
    starts.push(token.start)
    if is_for_relative(token.word) { break }
    if is_name(token) {
      has_name = true
    } else if has_name and token.word == "(" {
      cursor.at += 1
      while cursor.peek() is not "(" | ")" and not cursor.is_done() { cursor.at += 1 }
    } else if not (if has_name { is_in_list(cursor) } else { leads_to_name(cursor) }) {
      break
    }

    cursor.at += 1
  }

  starts
}

fn is_name(token: Token) -> Bool {
  token.mention is not none
    or names.is_title(token.word)
    or (token.is_capitalized and (months.has(token.word) or not longer_names.is_common(token.word)))
}

const beside_names = word_set(", \" ' “ ” ‘ ’ - the late also another")

// This is true of ", the late" and ", who was named".
fn leads_to_name(cursor: Cursor) -> Bool {
  var ahead = copy cursor
  while ahead.peek() is "who" | "whom" | "he" | "she" | "they" | "was" | "were" | "also" {
    ahead.at += 1
  }

  ahead.peek() is "named" | "called" | "christened"
    or beside_names.has(cursor.peek())
    or cursor.peek() is ":" | "(" | "—" | "–"
}

// This is true between two names, and at an accent or a "van" inside one.
fn is_in_list(cursor: Cursor) -> Bool {
  word = cursor.peek()
  beside_names.has(word)
    or word is "and" | "&" | "or"
    or (word == "." and cursor.peek(1) is "and" | ",")
    or longer_names.particles.has(word)
    or (cursor.is_mark() and word.chars.all(is_in_word))
}
