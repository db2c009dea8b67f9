// Helpers for writing short stories in tests.
import ./people { Sex }

// Turns each capital from A to H that stands alone into a tag, so that "B" is `[B #2]`.
pub fn tagged(text: Str) -> Text {
  var out = ""
  chars = text.char_list()
  for at, char in chars {
    is_alone = [at - 1, at + 1].all(near => chars.get(near) is not some('a'..='z' | '['))
    if char is 'A'..='H' and is_alone {
      out.add("[{char} #{Int(char) - 64}]")
    } else {
      out.push_char(char)
    }
  }

  out
}

// The reverse, for what the program says about such people: "B #2" becomes "B".
pub fn untagged(text: Str) -> Text {
  var out = Text(text)
  for number in 1..=8 {
    out = out.replace("{Char(u8(64 + number))} #{number}", "{Char(u8(64 + number))}")
  }

  out
}

// Puts words at the "_" of a sentence, without doubling a comma.
pub fn filled(frame: Str, words: Str) -> Text {
  frame.replace("_", words).replace(",,", ",").replace(",.", ".")
}

// This gives the sex of neither.
pub const wedding = "A married B in 1845."

// Words each "HE", "HIM" and "HIS" for one sex.
pub fn with_pronouns(frame: Str, sex: Sex) -> Text {
  (he, him, his) = if sex is :male { ("he", "him", "his") } else { ("she", "her", "her") }
  frame.replace("HE", he).replace("HIM", him).replace("HIS", his)
}

// Returns a paragraph that gives someone's sex, if it's to be known.
pub fn sex_told(number: Int, sex: Sex?) -> Text {
  with_pronouns("[HE #{number}] was a weaver.\n\n", sex else return "")
}
