# Kinfolk

Kinfolk is a terminal editor for family histories. You write ordinary sentences, and tag the people in
them. From those sentences it works out the years in which each person could have been born and died,
draws their relatives, and checks phrases such as "her first cousin". When the statements that it
recognizes can't all be true, it shows you their sentences, and looks for a namesake whom you may have
meant.

## Write a story
Build the program, and give it the name of a file. If the file doesn't exist, you start a new story.

    stet build
    tmp/main story.txt

The story is plain text, and it's saved every second. To tag someone, type `@` and their name. A tag
looks like `[John Hale #1]`, and its number alone says who it is, so two people can share a name.

1. Type `@John Hale` and press Enter. Type a space and `was born in 1790.`, and press Enter.
2. Type `@John Hale` again. That name is in the story now, so you have to say who you mean. Press ↑ for
   someone new, and Enter. Type a space and `was born in 1822.`, and press Enter.
3. Type `@John Hale` once more. Press ↓ twice for the first John, and Enter. Type a space and
   `was 29 in 1851.`

The story now reads:

    [John Hale #1] was born in 1790.
    [John Hale #2] was born in 1822.
    [John Hale #1] was 29 in 1851.

The panel beside the story shows the years and the relatives of the person at the caret. The panel below
it shows what the sentence at the caret was understood to say. Keep an eye on that one, since some
wordings are [misread](#known-misreadings). F1 lists the kinds of sentence that are recognized. A
sentence with a word such as "perhaps" or "not" is never used as evidence.

## Mend a contradiction
A man who was born in 1790 wasn't 29 in 1851, so the foot of the screen says:

    ! The dates of John Hale #1 are out by 31 years

Press Ctrl-P to see the two sentences that cause it. After a moment, it suggests a mend:

    a) In sentence 2, John Hale #1 may be John Hale #2 (b. 1822)

Press `a` to accept. The last tag becomes `[John Hale #2]`, and the contradiction goes. If no suggestion
is right, press a sentence's number to go to it, and change its words or its tag yourself.

Until you mend a contradiction, its statements don't count for anyone's years, and its people are marked
"!". Something that's possible but unusual, such as a mother of 60, is only a doubt, and is marked "?".

## Export it
Press Ctrl-E. That writes story.txt.html in the working folder, in place of any earlier export. It's a
web page with the story, the tree, everyone's years, and any contradictions and doubts that are left.
Press Ctrl-Q to quit.

For a longer story, run `tmp/main examples/hale.txt`. It has one mistake, which Ctrl-P and then `a` mend.

## Keys
| Key | What it does |
|-|-|
| `@` | Tags someone |
| Ctrl-T | Gives the tag at the caret to someone else |
| Ctrl-N | Tags the person whose tag is at the caret wherever that paragraph names them in plain words |
| Ctrl-F | Shows the relatives on the whole screen |
| Ctrl-P | Goes through the contradictions and doubts, with their sentences and any namesake who would fit |
| Ctrl-E | Exports the story, the tree and what's unresolved as a web page in the working folder, such as hale.txt.html |
| Ctrl-Z, Ctrl-R | Undo and redo, while you're writing |
| F1 or Ctrl-G | Help, with the kinds of sentence that are recognized |
| Ctrl-Q | Saves and quits |

## How sure it is
**Reading your sentences is only tested.** The proofs begin with the statements that were recognized,
which the panel shows. So a misread sentence can still give a wrong year, a wrong relative or a false
contradiction. The known cases are [listed below](#known-misreadings). Nor do the proofs cover drawing
the screen and the tree, or rule out a crash.

[src/facts.stet](src/facts.stet) says what each statement is taken to mean, and the main claims are
on `Findings.of`, in [src/findings.stet](src/findings.stet).

**What is proved about tags**
- Two tags are one person exactly when they have the same number, whatever their names. Typing a
  name in the picker never selects someone who is already in the story, and someone new gets a number
  that nobody has. Finding the tags in the text, and writing that number into a new one, are only
  tested.
- The paragraph that Ctrl-N writes is the old one with only brackets and a number added. The rest is
  only tested: which paragraph, which words and whose number, putting it back in the story, the caret
  and undo.

**What is proved about the recognized statements**
- The range for a birth or a death includes every year that the statements allow. A statement is
  left out only if it's in a listed contradiction. A parent counts as a mother only if a statement
  that isn't left out calls her female.
- A range is printed as just the years that were worked out, and any likely years come after it.
- If the statements make someone their own ancestor, at least one of those statements is in a listed
  contradiction.
- When it reports that someone is their own ancestor, or has three parents, two fathers, two mothers
  or both sexes, the statements that it blames do say so.
- Every statement of a parent, a spouse or a sex is in the tree, or else in a listed contradiction.
  The tree has no parent or couple that no statement gives, and nobody in it has more than two
  parents, or two of one sex.
- Checking "aunt", "uncle", "niece" or "nephew" against the tree never finds it impossible, since a
  marriage that you haven't mentioned could make it true.
- Each problem lists the sentences of its statements. The only others that it lists are one that a gap
  counts from, which is always there, and those that say who a pronoun is. Finding those is only
  tested.

**What is proved about a few steps in reading**
- "Two years later" is tied to an event only if that's the one event that was noticed before it, and
  nothing there was left unread. Noticing events, and how far back to look, are only tested.
- "He" or "she" is never taken for someone who was ruled out, or who was found to be of the other sex.
  Who is ruled out, each person's sex, and whether it's the person that you meant, are only tested.
- A gap in years allows just the calendar years within its margin, as in the table below. A gap in
  years or days allows for whichever days of the year the events fell on, taking a year as 365 days.
  Reading the number and choosing the margin are only tested.
- A word such as "about" never takes a year out of a date. Which dates it widens, and by how much, are
  only tested.
- A date with two ends has just the years that are within both. Which two dates are the ends of one is
  only tested.

**What is proved about files**
- The exported page has a row for everyone, with their ranges, and every contradiction and doubt, with
  its headline and each of its sentences.
- A write that fails, to the story's file or to a spare, never counts as saved. An edited story never
  counts as saved without its file being read or written. That the file then holds your words is only
  tested.

**What is checked each time the years are worked out**

It's proved that an answer which passes these checks is right
for the recognized statements. One that failed would be an error, and wouldn't be shown.
- No contradiction about years is a false alarm: no years could make all of its statements true.
- No contradiction about years is missed: the statements that are in none can all be true together.
- A range is no wider than it need be: those statements allow each year in it.

**What is only tested**
- Reading sentences and pronouns. Made-up families are told in true sentences, some of which are put
  together at random from events, dates, gaps, ages, asides, untagged people and joining words, and
  wrapped at any space. They never get a contradiction or a range that misses the truth, even with
  guesses and words of uncertainty, nor a couple who didn't marry each other. Some have a pronoun that
  means either of two relatives, or someone who outlived another, and some are worded as registers and
  obituaries are. But English has more turns than those tests try, and some common ones are misread.
  So keep an eye on the panel.
- That a sentence about several people gives each the years that a sentence of their own would.
- That a contradiction blames no more sentences than it needs, and the wording of its headline.
- The rest of checking kinship phrases, including when one is called a contradiction, the likely
  years, the doubts and namesake suggestions.
- Cutting a sentence out of the story to quote it, the "!" marks, and drawing the screen and the tree.
- That the export has the whole story and the tree, and each problem under the right heading.
- The editor and the rest of saving, including with a failing disk or two editors on one file.

## The finer rules
These say what the program does with the wordings that they name. Each stops at its limit, and at the
[known misreadings](#known-misreadings). [NOTES.md](NOTES.md) has the smaller rules that aren't here.

### Years and ages
Only years count, and never days or months, so an age of 30 in 1851 means a birth in 1820 or 1821. A
range rests only on what can't be otherwise. A second range, marked "likely", assumes a parent of 13 to
80, a mother of at most 55, a spouse of at least 14 and a life of at most 110 years. A story that can't
meet those gets a doubt.

"In 1851 A was married to B" is the year of the wedding, and "In 1851 A had a son, B" that of B's
birth. Years in brackets after a name, as in "A (1820–1890)", are always a life, and never a term of
office.

A year may be "at the latest" or "at the earliest", an age "at least" or "at most", and either may
be "approximately", "approx" or "roughly". These count before the number or after it, and loosen
every number that they might go with.

A date may have two ends, as in "after 1820 but before 1830", in either order and with "but" or
"and". Both count for one person's birth, baptism, death or burial, and for a couple's wedding. If
they leave no year, the date is unread. For anything else, write "between".

If a sentence has a word of doubt, such as "guess", "estimated", "think" or "more or less", all of
its years, ages and gaps are left unread, and the panel says so. The rest of it is still read. The
limit is that these words are a fixed list, in [src/guesses.stet](src/guesses.stet). Doubt that's
worded another way ("in 1820, going by Gran") or put in another sentence isn't noticed, and the
number is read as exact. A listed word counts even when it's about something else, unless it's in a
name or a place, or gives an amount ("estimated at £500").

"Aged 60" is left unread straight after a phrase with "a" or "an" that's a verb's object or follows
"with", as in "employed a cobbler of Leeds" and "lodged with an old carter", unless it describes the
subject ("became a cobbler"). That loses "opened a shop, aged 60" too, but never "at the age of 60".
It's also left unread after a name of two or more words in "was a servant of (or to) Tom Webb", even
if that's a place ("of New York"). The limit is that other wordings may still give the subject
someone else's age: "employed the cobbler", "worked for a cobbler", "employed a cobbler at Otley",
"was a servant of Webb" and "worked as a servant to Tom Webb". Tag that person to be sure.

A year is left unread if it follows a cause of death and then "from", as in "died of wounds from
Waterloo in 1815". That loses "died of a fall from a horse in 1850" too, so put the year first. The
limit is that it takes a "from": "died of wounds at Waterloo in 1815" is a death in 1815.

A year is also left unread if "or" goes on to another time, with or without a place between them, as
in "in 1820 at Leeds or a year later". The limit is that the time is known by words such as "later",
"soon after", "the year before" and "the following spring". "In 1820 at Leeds or during the war" is
read as 1820, as "at Leeds or York" is.

### One event from another
Whatever can have a date can be dated from another event, at the start of its clause or after the
verb. Each then narrows the other, and the panel shows the gap and the event that it counts from.

- **An event that you name:** "before (or after) B was born", "B died", "B married C", "B's birth",
  "his death" or "the death of B", with or without a gap, or "the year that B died". "A died two years
  after B" means B's death, and likewise with "was born". Other wordings, such as "after their
  wedding" and "after B and C married", aren't read.
- **The event just told:** "two years later (or earlier)", "the following year", "the year before",
  "the same year" and their like.
- **Births compared:** "A was (three years) older than B", and an "elder" or "younger" brother or
  sister.

| Words | Calendar years |
|-|-|
| N years | N−1 to N+1 |
| about N years | N−5 to N+5 |
| at least (or at most) N years | just that end of those |
| the following year, the same year | 1, 0 |
| days, weeks or months that come to less than a year | 0 or 1 |
| any other gap, or none | only the order, and it may be the same year |

No gap is less than 0. A word of doubt leaves a sentence's gaps and order unread.

"Two years later" counts from the event told earlier in its sentence or, if there's none, in the
sentence before, never past a blank line. If there isn't exactly one event there, or a year or a gap
there was left unread, the panel says that it isn't clear what the gap counts from. So one unread gap
also stops those that follow from it.

The limit is that an event with no year may go unnoticed, if it's only a noun, or has a verb that
isn't known, or is inside a description. So after "A was born in 1820, and the mill shut" or "A was
born in 1820 in a house that burned down", the gap counts from A's birth. It also counts from there
if you meant an event further back. Name the event to be sure.

### Pronouns
"He", "she", "him", "his" or "her" goes to the one tagged person who seems to fit it in its own sentence,
or else in the one before, apart from the "his" of "B and his wife C" (see [Parents](#parents)). A name
never says what sex someone is. So a pronoun is left unread, and the panel asks who it is, when both of
these are so:

- No earlier word of the story has given the sex of the person that it would go to.
- Its paragraph has already given that person a spouse, parent, child, brother or sister, or another
  parent of their child, who isn't known to be of the other sex.

After "A married B", that leaves "he" unread in "B died, and he married C", and also in "A was a
miller. He died in 1890". A "his" or "her" is still read in the clause whose subject is that person,
as in "A died at the house of his son C". To be sure, tag the pronoun, as in `[he #1]`, or give each
person's sex early, with a word such as "son" or "wife".

The limit is that a relative from an earlier paragraph isn't thought of, and nor is anyone else when
the person's sex is known and fits. Nor is a relative whose relation isn't understood, or who has no
tag, though the unread "he" of "he married C" does count as C's husband.

The "he" or "she" who does something that's dated after a death is never the person who died, whatever
their sex. So "A married B. After B died, he married C" marries A to both, and so does "B died, and two
years later he married C". If nobody else fits, or several do, the pronoun is unread. A burial is
still the dead person's, and so are "was honoured", "left a fortune" and "his widow".

The limit is that it takes a gap that counts from the death. "B died in 1850. He married C in 1852" has
none, and after "B died and was buried" it isn't clear what "two years later" counts from. Most verbs
with "was", such as "was appointed", are also taken for what may be said of the dead.

### Parents
After "the son (daughter, child) of" or "born to", these are a couple, and both are parents: "B and his
wife C", "B by his (first) wife C" and "B and C, his wife", and likewise with "her husband". After
another kinship word, such as "grandson of", they're a couple, and only B is A's relative. If C begins a
clause, as in "A was the son of B, and his wife C was a weaver", she's A's wife, and so she is in "A was
the father of B by his wife C". The limit is that the wife has to come straight after B and what's said
of him. In "He was born to B in 1820 by his wife C", she may be taken for the son's, so tag that "his".

In "married his daughter C", or a parent, brother or sister, the "his" is unread if it could be anyone
but the one who marries her. The limit is that it takes "married" or "wed", so in "A was the nephew of B
and lived with his daughter C" she's A's.

After "was the son (daughter, child) of" one parent or two, a birth or a death that follows with only a
comma is unread, since it may be the child's or the parent's. The parents still count. Write "B (born
1790)" or "B, who was born in 1790" for the parent. The limit is that it takes those words: in "A was the
grandson of B, born in 1820" the birth is B's, and so it is in "A was born to B, born in 1790". A mother
who isn't read as one still gets the years if a verb follows them, as in "the son of B, a miller, and C,
born 1820, died 1890".

When "A was the ... of B" goes on with a comma and a second such phrase, that one is unread, as in "A
was the daughter of B, wife of C". It's about B if the two words are of opposite sexes ("the wife of B,
son of C"), or are both "son" or both "daughter". That loses "the daughter of B, wife of C" even when B
is the wife, so write "B, who was the wife of C". The limit is that both phrases take a kinship word and
an "of": in "the daughter of B, C's wife" and "the housekeeper of B, wife of C", B is the wife.

### Relatives and groups
A kinship phrase is left unread if an ordinal comes before "great", since a "second great-grandson"
may be the second to be born or a great-great-grandson. Write out each "great" to have it checked.
The limit is that it takes a "great": a "second grandson" is a grandson.

A kinship phrase among more than 50 people, as in "A, B, ... and Z were cousins", is left unread, and
the panel says so. It's still read if one side has just one or two, as in "were the children of A
and B".

If it isn't clear who "his", "her" or "their" is, as in "Their children A and B were born in the
1820s" at the start of a paragraph, what's said of A and B still counts, but the tree doesn't say
whose children they are. Tag the pronoun to say.

"A and B married" means each other, unless the same sentence shows otherwise, as with "both
married", "married sisters" or "A and his sister B". The panel then says so. To be sure of a couple,
write "A married B". A couple has one wedding, so two different years for it are a contradiction.

When several people did something, as in "A, B and C were baptised between 1820 and 1835", each has
a year of their own within the date, and their own age in it. "Together" isn't understood: "A and B
emigrated together" is read in the same way. A wedding is one event, and so is C's death in "A and B
were 20 when C died". What one person does is taken as one event too ("when C emigrated"), unless
it's done to several, or its verb is one of a short list that last for years, such as "lived".

### Where a sentence ends
The period of a common abbreviation doesn't end a sentence, and nor does a line break that seems only to
wrap one. But any period or line break does if the next word is an opener written with one capital, such
as "In", "On", "By", "Around" or "He". So "A was born in Albany, N.Y. In 1851 he moved" is two sentences,
and "in Albany, N.Y. in 1851" is one. That loses "b. About 1820" too, so write "b. about 1820". The limit
is that the openers are a fixed list, in [src/words.stet](src/words.stet). Before any other word, a year
or "IN", the sentences may still run together, so "A was born in Albany, N.Y. Back in 1851, he moved" is
a birth in 1851.

### Tagging a whole paragraph
With the caret on a tag, Ctrl-N tags that person wherever the same paragraph has, in plain words, the
name that they're shown by, or their first name alone. Only whole words with the same capitals count,
and a paragraph ends at a blank line. One Ctrl-Z takes it all back.

    [John Hale #1] was born in 1820. John's mill burned.
    [John Hale #1] was born in 1820. [John #1]'s mill burned.

A matching name isn't always the same person, so these are left for you to tag, and the message line
counts them:

- A name that also fits someone else who is tagged in that paragraph. If the namesake is only in other
  paragraphs, the name is tagged, and you're asked to check.
- A name that's part of a longer one in these ways: "John Webb", "Mary Ann", "John de Vere", "St John's",
  "Mrs John Hale", "Young John", "John Hale junior" and "John Hale (senior)".
- A month's name that's straight after "in" or a day, or straight before a number, as in "in May",
  "3 May" and "May 1850".
- A name with a line break in it, which a tag can't hold.

If a name that it would tag follows a word for a relative, Ctrl-N tags nothing, and tells you to tag
that one first, even if it's the same man. The name may be in a list of names, or after a comma, "named"
or "called", as in "Uncle John", "a son named John" and "two sons, William and John".

No first name is looked for in a tag that begins "Mrs", since it may be her husband's. That loses the
"Ann" of "Mrs Ann Hale", unless another of her tags has it. She still counts as any other Ann's namesake.

The limit is that any other namesake who has no tag isn't known. So John Hale is also given the "John"
of "his father was John", "John, his son", "had a boy, John" and "his sons William, a miller, and John".
Tag each namesake once first. A place or a word that's spelled like the name ("Will he come?") is tagged
too, and so is the "John" of a "Mrs [John Hale #1]" whose title is outside her tag. A word with a capital
just before a name counts as part of it, unless it's a title, a place after "At" or "In", or on a fixed
list of words such as "Then", in [src/longer_names.stet](src/longer_names.stet).

### Files
A story that's a link to a file in another folder is refused. Give its real path instead.

### Speed
The whole story is read again at each key. That took 7 ms with 500 people in 13,000 words, and
80 ms with 5,000 people in 130,000 words, or half a second if those had 1,000 contradictions. A
chain of 1,000 births, each "the following year", took 15 ms, or 90 ms if only the last had a year.
Ctrl-N took 90 ms to tag 5,000 names in a paragraph with 5,000 people.

Two things are slow. One sentence that lists 1,000 tags between commas takes nearly a second at each key.
And Ctrl-P tries every namesake in turn, which took over three minutes with 1,000 Johns.

## Known misreadings
Each of these still gives a wrong answer. Most raise no warning, and only the panel shows them. A, B, C
and D stand for tags. The limits that are named in [the finer rules](#the-finer-rules) are more of them.

**A year goes to the wrong event**

| You write | It's read as |
|-|-|
| A was born in Leeds, Died in 1890. | A birth in 1890, since a verb with a capital is passed over |
| The cottage where A was born still stands in 2020. | A birth in 2020 |
| The chapel where A married B shut in 1960. | A wedding in 1960 |
| A was born in Leeds per his obituary in 1890. | A birth in 1890 |
| A was married to B at the time of his death in 1890. | A wedding in 1890 |
| A and B were married for fifty years in 1895. | A wedding in 1895 |
| A was killed at 1100 on 1 July 1916. | A death in 1100 |
| The widow of Ald. A died in 1890. | A's death, since "Ald." ends a sentence |
| "1820: A was born" and "1845: A married B", on two lines with no periods | One sentence, with A born in both years |
| A was born in 1820, and the mill shut. B died two years later. | Two years after A's birth |

**A number is read too exactly, or as something else**

| You write | It's read as |
|-|-|
| A was born in 1820, going by Gran. | Exactly 1820, and so too with "(prob.)" or "at Leeds or during the war" |
| A died in 1890, aged two and a half months. | An age of two years |
| A died after the 1800s. | 1900 or later, though the decade may be meant |
| A (1820–1830) was the vicar. | A life, and not a term of office |
| By 1851 A, aged 30, had a son, B. | A was 30 at B's birth, and not in 1851 |

**An age or a pronoun goes to the wrong person**

| You write | It's read as |
|-|-|
| A's mother B died when she was 5. | B died at 5 |
| In 1834 A was apprenticed to B, aged 14. | B was 14 |
| A lost her mother B, aged 5, in 1825. | B was 5 |
| In 1850 A worked for a cobbler, aged 60. | A was 60 |
| A married B. They had twins in 1846. They died in 1847. | A and B died in 1847 |
| A's father B died in 1825. He married C in 1845. | B married C |
| "B died, and he married C", when "A married B" is in an earlier paragraph | B was male, and married C |
| A was a groom to Lord Byron. He died in 1824. | A died in 1824 |
| A sailed on the Lady Jane in 1850. She arrived in 1851. | A was female |
| A was the son of B, a miller, and C, born 1820, died 1890. | Those are C's years |

**The tree gets a wrong spouse or parent**

| You write | It's read as |
|-|-|
| A and B were brothers. Their sons C and D were first cousins. | C and D each had two fathers |
| A and B were sisters. Their husbands C and D were millers. | C married both |
| A married in secret unknown to her father B. | A married B |
| A married [Felix #2]' daughter. | A married Felix |
| A married B‘s daughter. | A married B, since the quote is turned |
| A was born in a cottage let to B. | B was A's parent |
| A left. He was born to B in 1820 by his wife C. | A married C |
| A was the daughter of B, C's wife. | B married C |

**True sentences are called a contradiction**

| You write | It's read as |
|-|-|
| A was born on 3 May 1820 and died on the same day in 1890. | The same year, and so too with "the same month" |
| A died in 1850 and was moved to Otley churchyard in 1900. | A was alive in 1900 |
| A married B in 1845. A married B in 1850. | One wedding in two years, though they may have married twice |

**Ctrl-N tags words that aren't that person**

| You write | It tags |
|-|-|
| [June Hale #1] was born on the 3rd of June, 1820. | The month, and the year is then lost |
| [Florence Hale #1] was born in Florence in 1820. | The place, and the year is then lost |
| [John Hale #1] left. John van der Berg died. | That "John", and so too in "John de la Pole" and "John (Jack) Webb" |
| [John Hale #1] left. His father was John. | The father |

**Other known faults**
- A title that isn't one of the few for namesakes, in [src/titles.stet](src/titles.stet), is taken for a
  first name. So for "Captain John Hale", Ctrl-P suggests "Captain Peter Lund" and misses "John Hale".
- A description with a capital can become the name that someone is shown by. After `[Ann #1]` and
  `[His wife #1]`, she's "His wife", and isn't found as another Ann's namesake.
- Brothers who were born 200 years apart raise no doubt until their parents are given.
- On the screens of Ctrl-P, Ctrl-F and the help, Ctrl-Z stops the program and drops you to the shell.
  Type `fg` to come back. The last second's typing isn't in the file until then.
- An empty story says "Try: @John Hale was 30 in 1851." Press Enter after the name, or the whole
  sentence becomes one person's name.
