# Notes

## Open questions about the spec
None.

## Rules that must always hold
1. Two people are never merged because their names match. Only the number in a tag says who it is.
2. A year range includes every year that the recognized statements allow, with my words of
   uncertainty counted.
3. When the recognized dates, ages and parents can't all be true, I'm told, and shown the sentences
   that cause it. That includes someone who becomes their own ancestor.
4. Sentences that could all be true are never called a contradiction.
5. My words are never lost, or changed without my asking.
6. The export has my whole story, everyone in it, and every contradiction that's still unresolved.
7. The tree shows two people as married only if I said that they married each other.
8. When I say that several people did something, each has a year of their own, anywhere within my
   date or gap, and that counts for each. One's years never narrow another's through that sentence,
   except by narrowing the event that the gap counts from.
9. A date told from another event is tied to that event alone, or else is unread. A problem that
   rests on it is also shown with the sentence that it counts from.
10. An untagged pronoun is never the first word to give someone's sex if it could as well mean their
    relative in that paragraph, except a "his" or "her" in their own clause.
11. The "he" or "she" who does something that's dated after a death is never the person who died.
12. Ctrl-N only puts brackets and a number around words that are already there, and only in the
    caret's paragraph.
13. One Ctrl-Z takes back all that one Ctrl-N did, and Ctrl-R does it again.

README.md lists the known misreadings, some of which break these rules today.

## Other rules
These are the ones that neither SPEC.md nor README.md gives.

**Years**
- "About" means within 5, for a year or an age. "Before 1820" ends at 1819, but "before March 1820"
  includes 1820. "The 1800s" is the century, and "the winter of 1820" is 1819–1821. A year has four
  digits and begins with 1 or 2.
- "At the latest", "at the earliest" (each also with "very"), "at least" and "at most" include the
  number itself. "Approximately", "approx" and "roughly" mean "about". If such words make no sense of
  their number ("in 1820 at least", "after 1820 at the latest"), they count as a word of doubt. If
  they're about something else ("at least six children"), they're ignored.
- Those words go with the number that they touch, and with any other just before it that no comma or
  verb parts from it. Set off by commas, they go with each number in their part of the sentence. If
  they open that part they go with all later numbers, and if they close the sentence with all
  earlier ones, except that "was 30, roughly" is only about the age, and an opening "In 1851,
  roughly," about the year. A census year isn't made approximate if another number can be meant.
- A parent is born in an earlier year than their child. A child may be born the year after a father
  dies, but not after a mother does.
- People are alive at their wedding, at any event where their age is given, and when they are baptised,
  emigrate, work and the like.
- An age at a burial, a funeral, an interment, a cremation or being "laid to rest" is the age at death,
  and so is that in "A (died 1890, aged 70)". An age is left unread if its owner may have been dead, as
  in "was found dead", "was commemorated", "A buried B, aged 2", or "at her burial" when "her" could be
  someone else.
- The age of someone to whom a thing is done is read only with a short list of verbs, such as "met"
  and "apprenticed", and so not in "A painted B, aged 20".
- A census age is left unread beside a wedding or a birth, and "had been married" doesn't date the
  wedding by a "when".
- A list of ages ("twenty and thirty", "20 to 30", "70 and over") is left unread. So is a number that
  may be no age ("was two years her senior"), a year that may be a thing's ("a cottage of about 1600",
  "died a hero of Waterloo in 1815"), and several people's "in 1820 and soon after".
- A cause of death is what follows "of", "from", "by", "through" or "due to", so "was killed by a fall
  from a horse in 1850" has no year, and "died far from home in 1850" has one.
- Rival years for one event ("in 1820 at Leeds or in 1822 at York", "in 1820 (1822 in the census)")
  give a range that has both.
- Both ends of "After 1820 but before 1830, ..." count for any event, since the date comes first,
  and so they do for one person's deed in an opening "when" or "after". After a verb, the second is
  no end if it may open a clause ("but before 1830 his father died"), or if more than a place's name
  parts it from the first. "A and B married before 1820 and after 1830" is two weddings.
- A "when" after "and", "but", "then" or a semicolon is about the clause that follows it. "When A was
  20, B had died" doesn't date B's death.
- A census doesn't date the wedding in "A was married to B", but "during the 1850s" does.
- "In 1851 A had a son, B" isn't B's birth if it goes on "in the army", "at school", "living ..." or
  "and a daughter".
- Of people who are named together, someone who can't fit the date is a contradiction alone, and the
  date still counts for the rest.
- "A and B were baptised in 1820 and in 1825" gives each 1820–1825. With a verb that lasts, as in
  "lived at Leeds in 1851 and at York in 1861", the first year holds for both.
- "A and B were 20 when C was 50" is one moment if it has no date, and "C emigrated with A and B" is one
  event. A "when" that isn't understood ("when the mill closed") may be another year for each, unless
  it's the death of one parent, grandparent or named person ("when their father died").
- "C was 40 when A and B emigrated in the 1850s" means only that C was 40 at some time in the 1850s.
- With no date, C's age in "A, aged 20, and B, aged 18, emigrated when C was 40" holds for each.
- Clues are taken in the story's order. One that conflicts in several ways is shown with one of
  them, and the next appears when that's resolved.

**One event from another**
- "A few" days, weeks or months come to less than a year, but "some months" needn't. "Nearly", "over"
  and "two or three" years give only the order, and "some ten years" means "about".
- "At the latest" or "at the earliest" leaves a gap unread, and so does "or" after it, or "by", "for"
  or "within" before it.
- An event counts as told even with no year, as in "A emigrated". What can't have a date by itself,
  such as "A opened a shop", is an event that nothing can count from. "Was a miller" is none, but a
  "later" with no size doesn't count past it. "A later married B" has no gap.
- "A was born before B died" and "after B's death" tell of two events, so a "two years later" after
  them is unread. "A died three years after B" tells only of A's death.
- In "C died. A and B emigrated two years later", A's year narrows C's death, and that narrows B's.
- A gap is unclear after "By 1851 A had married", after an opening such as "After the war,", and in a
  "when" about an event of its own sentence ("A emigrated when B died two years later").
- In "A, born in 1820, married two years later", the gap counts from the birth only if the sentence
  before tells of no event. Otherwise it's unclear.
- "Two years later A had died" means by then. "A and B were born in the same year" isn't read.
- A year straight after "after B died" is B's. After "two years after B" and a comma, it's the
  subject's. Otherwise a year or an age that follows a named event is unread, unless it's "the year
  that", or a bare "after" follows a comma or opens the sentence, and so has a clause of its own. So
  the year in "A was born two years after B died, in 1850" is unread.
- A gap between commas that could go with either of two verbs is unread. "The year after B died"
  always names an event, so write "The year after, B died" for the other meaning.
- "After B married C" makes a couple, but "A died before he married B" doesn't.
- The pronoun in a named event isn't someone that it can't be, so in "B died. A emigrated after his
  death" it's B. With "before", it could be either, and is unread.
- Either end of one event's date may be a named event ("after B died but before 1830"), if the second
  ends the sentence.
- "Eldest", "youngest" and "elder daughter" compare nobody, and nor does "older than B when he died".

**Relatives**
- Parents are birth parents. Step-relatives and in-laws aren't read, and nor is "a second mother", or a
  sentence that speaks of adopting or fostering, or that has "in all but name" or "in name only".
- "To B" names a parent or a spouse only if it goes with the verb, and so not in "born next door to
  B". In "A was the wife of B and C the wife of D", only A and B are read.
- Only parents, children and spouses build the tree, though a grandparent also counts for years and for
  being one's own ancestor. Any other phrase is checked against the tree alone, and not the years or
  other phrases.
- A phrase that the tree doesn't bear out is a contradiction only if every ancestor who could make
  it true is known. It's a doubt if the tree relates the two in another way, or gives siblings
  different parents, and otherwise it waits.
- In "the son of B and his wife C", B may have brackets, a place or a trade after his name, and the "his"
  may be tagged. It's no couple if B is known to be female. The same goes for "her husband".
- "By his wife C" is A's wife after any ancestor, aunt or uncle, as it is after "the father of B". So is
  ", and his wife C" or ", by his wife C" after "A, son of B", unless "was" comes next, and any wife
  after "the husband of B".
- "His wife" is unread if it follows B's death, a relative of B's or a phrase with no closing comma
  ("B, a servant of Tom Webb and his wife C"), and in "and his wife C the daughter of D".
- The rules for what follows "was the son of B" also hold after "was baptised (buried), the son of B"
  and "died, the son of B". After "was born, the son of B", a second kinship phrase is unread too, but a
  birth is B's.
- In "A was the son of B, born in 1820 and died in 1890", both years are unread, and so is any verb that
  a comma joins on ("born 1820, married C"). With ", and died" or "and married", the verb is A's. C
  begins a clause in "the son of B and C, born 1820, was a weaver".
- A second kinship phrase is unread after a step-relative or an in-law too, and if either word has no
  sex, as "child" and "cousin" haven't. After "A and D were the sons of B", one for a single person is
  B's.
- "A and B married" also makes no couple if it has "each", gives a second year, or speaks of "wives",
  "weddings" and the like, or if the same sentence makes one the other's parent or ancestor. Whenever it
  makes none, its year and ages are left unread. "Married each other" always makes a couple. A "his" or
  "her" is one person's, so "with her brother C as witness" doesn't make them siblings, even if it isn't
  clear whose he is.
- "The wives of A and B were C and D" marries nobody, since it doesn't say whose wife each was. So
  too with "fathers", "mothers" and "A and B both had sons, C and D".
- Nobody is made a relative by "B or C", "B by marriage", "B, once removed" or "B and C's son".
- Someone whose kinship phrase is unread, as with "second great-grandson" or an unclear "his son", keeps
  the sex that it gives, their dates and their own wedding.
- A brother may be a half-brother, an uncle may be an aunt's husband, and a plain "cousin" may be of
  any degree.

**Reading**
- A pronoun never reaches past a blank line. "They" is read only if one couple fits it, in its own
  sentence or else the one before. A "he" or "she" that's read says what sex that person is. A problem
  that rests on a pronoun is also shown with the latest sentence that tags that person.
- For rule 10, a half-brother is a brother, and so is another child or sibling of the same person.
  One's own clause takes in "A and his brother B left" and "With his son B, A left", but not
  "A left after (or when) his son B died", where B is the subject. The "his" of "the son of B and his
  wife C" is B's own.
- A pronoun can't "as well mean" a relative whom its own sentence shows it isn't, so after "A married
  B" these are read: "A died two years after him" and "After A died, his widow B married C".
- For rule 11, having a child is a deed, so "he" is unread in "A died. The following year he had a son,
  B". "Later that year" is after a death, and "the same year" isn't. A word of doubt makes no
  difference. "After his death" rules out only someone whose death has just been told.
- After a "his", "her" or "their" that isn't understood, "Their children A and B married" makes no
  couple, and a later "he" is unread. So is such a relative at the end of a list that follows the verb
  ("born to B and his brother C").
- After a clause about someone else, as in "A was 20 when B left, and died in 1890", a verb with no
  subject is left unread. So is a "who" that could be either, as in "A, son of B, who died". The second
  verb of an opening "But after A left and died" is read only if the sentence before was about A and has
  no period.
- An age, a birth or a pronoun that follows someone with no tag is left unread, as in "A married Mary,
  aged 20". Such a person is known by a name, by "married", or by a list of nouns such as "servant".
- The phrase with "a" or "an" that leaves "aged" unread goes on through "of", "from" and a name after a
  comma. A year or any other preposition ends it, so "opened a shop in 1851, aged 60" is read. A time is
  no object ("emigrated a year later"), and what follows a passive describes the subject ("was made a
  freeman"), unless the verb is one of giving.
- A line break only wraps a sentence if it follows a comma, a word such as "of" or "that", or any word
  in small letters after a tag, or the next line begins with a small letter, a digit, "(" or "—", or
  it's inside a date, or before the last word of a name that "or" follows.
- A tag is read as a subject after a short title such as "Mr", and after "Miss", "Old", "Young" or
  "Little". After any other, as in "Widow A died", it isn't.
- "The", "Early" and a number such as "Two" are openers only if no capital or tag comes next, so "The
  Hague" isn't one. "A" and "I" never are, since they may be initials.

**Tags**
- A tag's number has at most nine digits. A number isn't given out twice in a session.
- A person is shown by their label of the most words, and a label with a capital comes before one
  without. For Ctrl-P, namesakes are people with the same first word after any title that it knows.
- Up to three namesakes are suggested for a problem, and someone new if one tag may be two people.
- Backspace after a tag removes all of it. Esc in the picker leaves what was typed as plain text, and
  until someone is chosen it's saved in that way too.
- For Ctrl-N, a first name comes after any title, as in "Rev. John Hale". "Mr Hale", "J. Hale" and "The
  miller" have none, so it's taken from another of that person's tags, if one has it. Someone who is
  shown by a pronoun, or by words such as "his wife", has no name to look for.
- A tag counts as beginning "Mrs" after another title too, as in "Old Mrs John Hale".
- For Ctrl-N, words for relatives take in step-relatives, godchildren, in-laws and a few such as "Gran",
  "twin" and "heir". A list of names may have tags and brackets in it. A name that's left anyway, as in
  "his son John Webb", stops nothing.
- A hyphen or an apostrophe joins a word, as in "Mary-Ann" and "O'Neil", except for "'s". A line of
  only spaces is blank.
- A name fits a namesake if one of their tags, anywhere in the story, has the same first name and all of
  its words. So beside John Webb, "John" is left and "John Hale" is tagged. "John Henry Hale" is left as
  a longer name, though he may be the same man.

**Files**
- If the story's file can't be saved, or something else has changed it, the story goes to a spare
  file in the working folder, such as hale.txt.spare1. If that fails too, it's printed on quitting.
  Either way the screen says so, and the exit code is 1.
- Once I've changed the story or pressed Ctrl-S, a change that something else makes is noticed within
  a second, with the same result. If the file has been removed, it's written again.
- A file that isn't UTF-8 is refused.
