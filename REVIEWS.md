# Reviews

**Fixed since:** bugs 1, 3, 10 and 11, the "(senior)" of bug 7, the first row of bug 17, and the three
examples under "Ctrl-N merges a namesake who has no tag". README.md gives each rule and its limit. The
rest are still open.

## 2027-01-09, at e202fcf

**Tried:** some 500 sentences of the kind that family histories have, and 12 million garbled ones,
through the reader. Then, with the built program on a terminal: Ctrl-N on some 50 paragraphs, with undo
and redo; a file that's replaced, emptied, linked or open in two editors; signals, pastes and tiny
screens; and stories of up to 1 MB. No words were lost, nothing panicked, and I found no fault in the
proved reasoning. Each bug below was seen in the built program, with the input as the whole story.
"Rule" means one in NOTES.md.

### Bugs, worst first

**1. "The son of John and his wife Ann" marries the son to his mother.**

    [Tom #1] was the son of [John #2] and his wife [Ann #3].

- Right: Ann is John's wife and Tom's mother, or else that part is unread. The tree may marry only
  those who were said to marry each other (rule 7), and this is a stock way to give someone's parents.
- Got: "Ann #3 married Tom #1". The tree and the export draw her as Tom's wife, with 0 contradictions
  and 0 doubts.
- Likewise with "by his first wife", "the grandson of" and "He was born to". In "[Tom #1] was the nephew
  of [John #2] and married his daughter [Ann #3].", Ann is both Tom's wife and Tom's daughter.
- It also makes false contradictions (rule 4). "[Mary #1] was born in 1820. She was the daughter of
  [Ann #2] and her husband [John #3]. [John #3] died in 1819." is "out by 1 year", since Mary has married
  her father.

**2. "Mary's mother died when she was 5" makes the mother 5.**

    [Mary #1] was born in 1820. [Mary #1]'s mother [Ann #2] died when she was 5. [Ann #2] was born in 1790.

- Right: no contradiction, since all of it can be true (rule 4). "She" is Mary, or else unread, as it is
  with "Her mother [Ann #2] died when she was 5". README.md reads a pronoun only if one person fits.
- Got: "Ann #2 was 5 at the death of Ann #2", a contradiction "out by 24 years", and both births become
  unknown.
- Likewise, "[Mary #1]'s daughter [Jane #2] was born in 1850, when she was 30." is a contradiction by
  itself: "Jane #2 was 30 at the birth of Jane #2".

**3. A sentence that ends in "N.Y." or "World War I." takes the next sentence's year.**

    [Tom #1] was born in Albany, N.Y. In 1851 he moved to Leeds.

- Right: born in 1851 or earlier, or unknown. Nothing gives the year of his birth (rule 2).
- Got: born in exactly 1851, with no contradiction or doubt.
- Likewise, "[Tom #1] died in World War I. In 1920 his widow sold the farm." is a death in 1920. So too
  after "the U.S.", "Charles I." and "Mill St.", and across a line break with no period: "[Tom #1] was
  born at sea", then "In 1845 [Tom #1] married [Ann #2]", gives a birth in 1845 and no wedding.

**4. "Died" with a capital gives its year to the birth.**

    [Tom #1] was born in Leeds, Died in 1890.

- Right: he died in 1890, or the year is unread, as it is with "& died" (rule 2).
- Got: born in 1890, with no warning. So too for "[Tom #1] WAS BORN IN LEEDS AND DIED IN 1890.", as an
  inscription might be copied, and ", Married in 1845" gives a birth in 1845.

**5. A year that belongs to something else in the sentence dates a birth, a death or a wedding.**
In each, that year should be unread (rule 2), and there's no warning.

| Input | Got |
|-|-|
| The cottage where [Tom #1] was born still stands in 2020. | Born in 2020 |
| The chapel where [Tom #1] married [Ann #2] shut in 1960. | Wedding in 1960 |
| [Tom #1] was married to [Ann #2] at the time of his death in 1890. | Wedding in 1890 |
| [Tom #1] and [Ann #2] were married for fifty years in 1895. | Wedding in 1895 |
| [Tom #1] was born in Leeds per his obituary in 1890. | Born in 1890 |
| [Tom #1] was killed at 1100 on 1 July 1916. | Died in 1100 |

Put "[Tom #1] married [Ann #2] in 1845." before the third, and it's a false contradiction (rule 4).

**6. Ctrl-N tags a month, and the date is lost.** With the caret on the tag:

    [June Hale #1] was born on the 3rd of June, 1820.

- Right: nothing is tagged. README.md says that a name that may be the month is left.
- Got: "on the 3rd of [June #1], 1820" and "Tagged 1 name". Her birth goes from 1820 to unknown, and the
  message doesn't say so. So too with "in early June, 1820".

**7. Ctrl-N tags part of someone else's longer name.** With the caret on the tag:

    [John Hale #1] was born in 1820. John Hale (senior) died in 1830.

- Right: it's left and counted, as README.md says of "John Hale junior" and "John Webb" (rule 1).
- Got: "[John Hale #1] (senior)", and #1 dies in 1830, with no warning. "John van der Berg", "John de la
  Pole" and "John (Jack) Webb" each get "[John #1]" too.

**8. "Two and a half months" is an age of two years.**

    [Tom #1] died in 1890, aged two and a half months.

- Right: born in 1889–1890, or the age is unread (rule 2).
- Got: born in 1887–1888, with no warning. With "born in 1890", "aged three and a half weeks" is a false
  contradiction.

### Known gaps, for the owner to decide
README.md or NOTES.md names each of these. I tried them, and each gives a wrong answer that only the
panel shows, unless it happens to make a contradiction. A, B and C are tags.

- **Ctrl-N merges a namesake who has no tag.** In "[John Hale #1] had a son, John. John died in 1851.",
  both become #1. "Uncle John" becomes #1 too, with no warning. On "[Mrs John Hale #1]", a plain "John
  died in 1850" becomes her death. Old paragraphs full of namesakes are just what the key is for.
- **Ctrl-N tags a place.** "[Florence Hale #1] was born in Florence in 1820" loses its year.
- **A pronoun goes to someone who has just died.** With "A married B" in an earlier paragraph, "B died,
  and he married C" makes B male and marries B to C. "A's father B died in 1825. He married C in 1845" is
  a false contradiction.
- **An abbreviation that isn't on the list cuts a sentence.** "The widow of Ald. A died in 1890" is A's
  death.
- **Someone else's age goes to the subject,** in "In 1850 A worked for a cobbler, aged 60".
- **A doubtful year is read as exact,** in "in 1820, going by Gran" and "in 1820 at Leeds or during the
  war".
- **A gap counts from the wrong event.** After "A was born in 1820, and the mill shut", "B died two
  years later" counts from the birth.
- **A term of office is read as a life,** in "A (1820–1830) was the vicar".
- **A couple who marry twice** are a contradiction, and **brothers born 200 years apart** raise no doubt.

Also noticed: one sentence that lists 1,000 tags between commas takes 0.8 s a key, and 2,000 take 4 s.

## 2027-01-09, second review, at baa058d

The code is the same, so bugs 1 to 8 are still open, and these go on from there.

**Tried:** where the first review didn't look. That's some 550 more sentences and passages, with "they"
and "their", chains of relatives, lists and odd dates. Then, with the built program on a terminal: the
picker, Ctrl-P's suggestions and their speed, the tree and the export; files with CRLF, a byte order
mark or control characters; and 160 runs of 300 random keys, clicks, pastes and resizes, each undone to
the very text that it began with. No words were lost, and nothing panicked. Each bug below was seen in
the built program, with the input as the whole story.

### Bugs, worst first

**9. "They" for the children kills their parents.**

    [Tom #1] married [Ann #2] in 1845. They had twins in 1846. They died in 1847.

- Right: the last "they" is unread, since it fits the twins too. NOTES.md reads a pronoun only if one
  couple fits, and not after someone with no tag. Nothing dates Tom's or Ann's death (rule 2).
- Got: Tom and Ann both died in exactly 1847, with no warning.
- Likewise, "They had two boys, but they died before 1850." With "They had three boys. They were born
  between 1846 and 1850.", there are two false contradictions (rule 4).

**10. A son's year of birth goes to his mother.**

    [Tom #1] was the eldest son of [John #2] and [Ann #3], born in 1820.

- Right: Tom was born in 1820, or the year is unread, as it is in "A, son of B, born 1790" (rule 2).
- Got: Ann was born in 1820, and Tom in "1821 or later", with no warning. With ", born 1820, died 1890",
  Ann gets both years, and is no longer his mother.

**11. In "daughter of John, wife of Tom", the father is the wife.**

    [Mary #1] was the daughter of [John #2], wife of [Tom #3] and mother of [Joe #4].

- Right: Mary married Tom, or that part is unread, as it is in "A, wife of B, daughter of C, died".
  Nobody said that John and Tom married (rule 7), and this is how an obituary is worded.
- Got: the tree and the export marry John to Tom, with 0 contradictions and 0 doubts.
- Likewise, "[Tom #1] was the son of [John #2], husband of [Mary #3], and father of [Joe #4]." marries
  Mary to John. "[Mary #1] was the beloved wife of [Tom #2], mother of [Joe #3] and [Sam #4]." makes Tom
  their mother, and Mary's "wife".

**12. "Their sons" of two brothers have two fathers.**

    [Tom #1] and [Will #2] were brothers. Their sons [Joe #3] and [Sam #4] were first cousins.

- Right: no contradiction, since it can all be true (rule 4). It doesn't say whose son each is, like "A
  and B both had sons, C and D" in NOTES.md.
- Got: "Joe #3 would have two fathers", the same of Sam, and a doubt that they're cousins. The tree
  gives both to Tom. So too for "[Tom #1] and his brother [Will #2] emigrated in 1850 with their sons
  [Joe #3] and [Sam #4]."
- "[Ann #1] and [Mary #2] were sisters. Their husbands [Tom #3] and [Will #4] were millers." marries Tom
  to both sisters and Will to neither, with no warning (rule 7).

**13. A title or a description hides the namesake, and a stranger is offered.** Press Ctrl-P, then `a`:

    [Captain John Hale #1] was born in 1790. [Captain Peter Lund #2] was born in 1822. [John Hale #3] was born in 1821. [John Hale #1] was 29 in 1851.

- Right: it suggests John Hale #3. Namesakes have the same first name (NOTES.md), which Ctrl-N takes to
  be John here, and noticing them is what SPEC.md asks for.
- Got: "Captain John Hale #1 may be Captain Peter Lund #2", which `a` writes into the story. #3 is never
  offered.
- "[Grandfather John Hale #2]" is missed too. So is a plain "[John Hale #2]" who has one other tag, "[The
  eldest son #2]". He's then shown as "The eldest son" in place of his name, and "[Ann #1]" is "His wife"
  after one "[His wife #1]".

**14. An apprentice's age goes to his master.**

    In 1834 [Tom #1] was apprenticed to [John #2], aged 14.

- Right: Tom was 14, or the age is unread (rule 2).
- Got: John was born in 1819–1820, with no warning. In "[Mary #1] lost her mother [Ann #2], aged 5, in
  1825.", the mother is 5.

**15. Other words are taken for a spouse or a parent** (rule 7). None raises a contradiction or a doubt.

| Input | Right | Got |
|-|-|-|
| [Mary #1] married in secret unknown to her father [John #2]. | No couple | Mary married her father |
| [Tom #1] married [Felix #2]' daughter. | No couple | Tom married Felix |
| [Tom #1] married [John #2]‘s daughter. (The quote is turned, or is a backtick.) | No couple | Tom married John |
| [Tom #1] was born in a cottage let to [John #2]. | No parent | John is Tom's parent |

**16. "By 1851, aged 30, he had a son" puts the birth in 1851.**

    [Tom #1] was born in 1821. By 1851 [Tom #1], aged 30, had a son, [Joe #2].

- Right: Joe was born in 1851 or earlier. The age is Tom's in 1851, and not at the birth (rule 2).
- Got: born in exactly 1851. Add "[Joe #2] was born in 1845.", and it's a false contradiction.

**17. True sentences are called contradictions** (rule 4). Each is the whole story.

| Input | Got |
|-|-|
| [Tom #1], son of [John #2] and [Ann #3], his wife, was born in 1820. | Tom "is called both male and female" |
| [Tom #1] was born on 3 May 1820 and died on the same day in 1890. | "Out by 70 years" |
| [Tom #1] was born in May 1820. [Ann #2] was born in the same month in 1822. | "Out by 2 years" |
| [Tom #1] died in 1850 and was moved to Otley churchyard in 1900. | "Out by 50 years" |

**18. Ctrl-Z drops to the shell from Ctrl-P, Ctrl-F and the help.** Open examples/hale.txt from a shell,
and press Ctrl-P and then Ctrl-Z.

- Right: it undoes, or does nothing. README.md and the help give Ctrl-Z only as undo.
- Got: the editor vanishes, and the shell says "Stopped". Only `fg` brings it back. The last second's
  typing isn't in the file until then, or until the terminal is closed.

**19. A namesake suggestion can take minutes.** Take `long_story` from test/run.stet with 1,000 Johns
(42,000 words), add "[John Hale #1000] was born in 1950.", and press Ctrl-P.

- Right: "may be two people" within a few seconds, since the story is read in well under one.
- Got: only "Trying namesakes…" for 199 s. With 250 Johns (10,000 words), it's 24 s.

### Known gaps, for the owner to decide
README.md or NOTES.md names or allows each of these. A and B are tags.

- **A timeline with no periods is one sentence,** since a line that begins with a digit goes on from the
  last. With "1820: A was born", "1845: A married B" and "1890: A died" on three lines, the wedding is
  in 1890, and there's a false contradiction about his birth.
- **A pronoun goes to the tagged person when it means a ship, or someone with no tag.** "A was a groom to
  Lord Byron. He died in 1824" is A's death. "A sailed on the Lady Jane in 1850. She arrived in 1851"
  makes A female.
- **"Died after the 1800s"** is 1900 or later, though the decade may be meant.
- **"Born in 1820 (prob.)"** is read as exact.

Also noticed: an empty story says "Try: @John Hale was 30 in 1851." Typing just that, and Enter, makes
one person called "John Hale was 30 in 1851."
