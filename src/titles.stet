// The titles that may stand before a name. Three jobs look past a title, and each has its own list.
// Every list has the short ones, and a word that's added to a list changes that job's answers.
//
//                        Before a tag   Namesakes   Ctrl-N
//   Mr, Rev., Capt.      yes            yes         yes
//   Miss, Old, Young     yes            yes         yes
//   Sir, Uncle, Aunt     no             yes         yes
//   Widow, Captain       no             no          yes
import ./words { word_set }

// The period of one of these doesn't end a sentence.
pub const short = word_set("mr mrs ms dr rev revd prof hon capt col gen maj lt sgt cpl pte")

// The grammar takes these with the tag that follows, so "Old A died" is read, and "Widow A died"
// isn't.
pub const before_tag = short.union(word_set("miss old young little"))

// Ctrl-P looks past these for the name that makes two people namesakes.
pub const for_namesakes = before_tag.union(word_set("sir uncle aunt"))

// Ctrl-N looks past the next two lists. One word after these is a surname, as in "Mr Hale".
pub const formal = short.union(
  word_set(
    "miss master mister madam widow lord lady doctor reverend professor captain colonel general major "
      + "lieutenant sergeant corporal private"
  )
)

// One word after these is a first name, as in "Aunt Mary".
pub const familiar = word_set(
  "sir dame old young little uncle aunt auntie cousin brother sister father mother grandfather "
    + "grandmother grandpa grandma granny great-aunt great-uncle"
)
