# Reviews

## 2027-01-09, at e202fcf

**Tried:** some 500 sentences of the kind that family histories have, and 12 million garbled ones,
through the reader. Then, with the built program on a terminal: Ctrl-N on some 50 paragraphs, with undo
and redo; a file that's replaced, emptied, linked or open in two editors; signals, pastes and tiny
screens; and stories of up to 1 MB. No words were lost, nothing panicked, and I found no fault in the
proved reasoning. Each bug below was seen in the built program, with the input as the whole story.
"Rule" means one in NOTES.md.

### Bugs, worst first

**1. "The son of John and his wife Ann" marries the son to his mother.**

    [Tom #1] was the son of [John #2] and his wife [Ann #3].

- Right: Ann is John's wife and Tom's mother, or else that part is unread. The tree may marry only
  those who were said to marry each other (rule 7), and this is a stock way to give someone's parents.
- Got: "Ann #3 married Tom #1". The tree and the export draw her as Tom's wife, with 0 contradictions
  and 0 doubts.
- Likewise with "by his first wife", "the grandson of" and "He was born to". In "[Tom #1] was the nephew
  of [John #2] and married his daughter [Ann #3].", Ann is both Tom's wife and Tom's daughter.
- It also makes false contradictions (rule 4). "[Mary #1] was born in 1820. She was the daughter of
  [Ann #2] and her husband [John #3]. [John #3] died in 1819." is "out by 1 year", since Mary has married
  her father.

**2. "Mary's mother died when she was 5" makes the mother 5.**

    [Mary #1] was born in 1820. [Mary #1]'s mother [Ann #2] died when she was 5. [Ann #2] was born in 1790.

- Right: no contradiction, since all of it can be true (rule 4). "She" is Mary, or else unread, as it is
  with "Her mother [Ann #2] died when she was 5". README.md reads a pronoun only if one person fits.
- Got: "Ann #2 was 5 at the death of Ann #2", a contradiction "out by 24 years", and both births become
  unknown.
- Likewise, "[Mary #1]'s daughter [Jane #2] was born in 1850, when she was 30." is a contradiction by
  itself: "Jane #2 was 30 at the birth of Jane #2".

**3. A sentence that ends in "N.Y." or "World War I." takes the next sentence's year.**

    [Tom #1] was born in Albany, N.Y. In 1851 he moved to Leeds.

- Right: born in 1851 or earlier, or unknown. Nothing gives the year of his birth (rule 2).
- Got: born in exactly 1851, with no contradiction or doubt.
- Likewise, "[Tom #1] died in World War I. In 1920 his widow sold the farm." is a death in 1920. So too
  after "the U.S.", "Charles I." and "Mill St.", and across a line break with no period: "[Tom #1] was
  born at sea", then "In 1845 [Tom #1] married [Ann #2]", gives a birth in 1845 and no wedding.

**4. "Died" with a capital gives its year to the birth.**

    [Tom #1] was born in Leeds, Died in 1890.

- Right: he died in 1890, or the year is unread, as it is with "& died" (rule 2).
- Got: born in 1890, with no warning. So too for "[Tom #1] WAS BORN IN LEEDS AND DIED IN 1890.", as an
  inscription might be copied, and ", Married in 1845" gives a birth in 1845.

**5. A year that belongs to something else in the sentence dates a birth, a death or a wedding.**
In each, that year should be unread (rule 2), and there's no warning.

| Input | Got |
|-|-|
| The cottage where [Tom #1] was born still stands in 2020. | Born in 2020 |
| The chapel where [Tom #1] married [Ann #2] shut in 1960. | Wedding in 1960 |
| [Tom #1] was married to [Ann #2] at the time of his death in 1890. | Wedding in 1890 |
| [Tom #1] and [Ann #2] were married for fifty years in 1895. | Wedding in 1895 |
| [Tom #1] was born in Leeds per his obituary in 1890. | Born in 1890 |
| [Tom #1] was killed at 1100 on 1 July 1916. | Died in 1100 |

Put "[Tom #1] married [Ann #2] in 1845." before the third, and it's a false contradiction (rule 4).

**6. Ctrl-N tags a month, and the date is lost.** With the caret on the tag:

    [June Hale #1] was born on the 3rd of June, 1820.

- Right: nothing is tagged. README.md says that a name that may be the month is left.
- Got: "on the 3rd of [June #1], 1820" and "Tagged 1 name". Her birth goes from 1820 to unknown, and the
  message doesn't say so. So too with "in early June, 1820".

**7. Ctrl-N tags part of someone else's longer name.** With the caret on the tag:

    [John Hale #1] was born in 1820. John Hale (senior) died in 1830.

- Right: it's left and counted, as README.md says of "John Hale junior" and "John Webb" (rule 1).
- Got: "[John Hale #1] (senior)", and #1 dies in 1830, with no warning. "John van der Berg", "John de la
  Pole" and "John (Jack) Webb" each get "[John #1]" too.

**8. "Two and a half months" is an age of two years.**

    [Tom #1] died in 1890, aged two and a half months.

- Right: born in 1889–1890, or the age is unread (rule 2).
- Got: born in 1887–1888, with no warning. With "born in 1890", "aged three and a half weeks" is a false
  contradiction.

### Known gaps, for the owner to decide
README.md or NOTES.md names each of these. I tried them, and each gives a wrong answer that only the
panel shows, unless it happens to make a contradiction. A, B and C are tags.

- **Ctrl-N merges a namesake who has no tag.** In "[John Hale #1] had a son, John. John died in 1851.",
  both become #1. "Uncle John" becomes #1 too, with no warning. On "[Mrs John Hale #1]", a plain "John
  died in 1850" becomes her death. Old paragraphs full of namesakes are just what the key is for.
- **Ctrl-N tags a place.** "[Florence Hale #1] was born in Florence in 1820" loses its year.
- **A pronoun goes to someone who has just died.** With "A married B" in an earlier paragraph, "B died,
  and he married C" makes B male and marries B to C. "A's father B died in 1825. He married C in 1845" is
  a false contradiction.
- **An abbreviation that isn't on the list cuts a sentence.** "The widow of Ald. A died in 1890" is A's
  death.
- **Someone else's age goes to the subject,** in "In 1850 A worked for a cobbler, aged 60".
- **A doubtful year is read as exact,** in "in 1820, going by Gran" and "in 1820 at Leeds or during the
  war".
- **A gap counts from the wrong event.** After "A was born in 1820, and the mill shut", "B died two
  years later" counts from the birth.
- **A term of office is read as a life,** in "A (1820–1830) was the vicar".
- **A couple who marry twice** are a contradiction, and **brothers born 200 years apart** raise no doubt.

Also noticed: one sentence that lists 1,000 tags between commas takes 0.8 s a key, and 2,000 take 4 s.
