// The words that are numbers: years, days of the month and counts.
import ./words { Cursor }

pub fn year_of(word: Str) -> Int? {
  if word.size == 4 and word[0] is '1' | '2' { word.to_int() } else { none }
}

// This is true of "3" and "21st".
pub fn is_day(word: Str) -> Bool {
  word.trim_end_chars(ascii_set("stndrh")).to_int() is some(1..=31)
}

const small_numbers = [
  "one", "two", "three", "four", "five", "six", "seven", "eight", "nine", "ten", "eleven", "twelve",
  "thirteen", "fourteen", "fifteen", "sixteen", "seventeen", "eighteen", "nineteen",
]

const tens = ["twenty", "thirty", "forty", "fifty", "sixty", "seventy", "eighty", "ninety"]

// Whether a word could be a year or an age, or begin one.
pub fn is_number(word: Str) -> Bool { word.get(0) is some('0'..='9') or number_words.has(word) }

const number_words = Set.of((small_numbers[..] + tens[..]).map(word => Text(word)))

// Whether it's a number that isn't a year.
pub fn is_count(word: Str) -> Bool { is_number(word) and year_of(word) is none }

// Reads up to three digits, or a number below 100 in words.
pub fn read(edit cursor: Cursor) -> Int? {
  word = cursor.peek()
  if tens.find(word) is some(ten) {
    units = small_numbers[..9].find(cursor.peek(1))
    cursor.at += if units is none { 1 } else { 2 }
    return 20 + ten * 10 + (units.map(unit => unit + 1) else 0)
  }

  in_digits = if word.size <= 3 { word.to_int() } else { none }
  value = try (in_digits else small_numbers.find(word).map(at => at + 1))
  cursor.at += 1
  value
}
