// A tag, such as `[John Hale #3]`, marks a person in the story. The number says who it is, and the
// label is only what the sentence calls them.

// Nine digits are more than a story can use up, and keep every sum of numbers far from overflow.
const max_digits = 9

pub data Tag { start: Size, end: Size, label: Text, number: Int }

const tag_stops = ascii_set("[]\n")

// Returns the tag whose opening bracket is at `start`, if that's what is there.
pub fn at(text: Str, start: Size) -> Tag? {
  if text.get(start) != '[' { return none }
  rest = text[start + 1..]
  close = try rest.find_in(tag_stops)
  if rest[close] != ']' { return none }

  (words, some(digits)) = rest[..close].cut_last('#') else return none
  label = words.trim()
  if label.is_empty() or digits.size > max_digits { return none }
  number = try Int.of(try digits.parse_digits(10))
  Tag { start, end: start + close + 2, label, number }
}

// Returns the tags of a text, in order.
pub fn find_all(text: Str) -> List<Tag> {
  var found = List<Tag>()
  for start, byte in text.bytes {
    if byte == '[' and at(text, start) is some(tag) { found.push(tag) }
  }

  found
}

pub fn written(label: Str, number: Int) -> Text { "[{label} #{number}]" }
