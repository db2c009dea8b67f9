# Kinfolk

A terminal editor for family histories. You write sentences and tag the people in them. It narrows
their birth years, draws the relatives of the person at the caret, checks phrases such as "her first
cousin", and notices when two namesakes have been confused.

    stet build
    tmp/main examples/hale.txt

The story is a plain text file, saved every second. Name one that doesn't exist to start afresh.
The sample has one mistake: press Ctrl-P to see it, and then `a` to give the census entry to the
right John Hale.

## Writing
Type `@` and a name to tag someone. A tag looks like `[John Hale #3]`, and its number alone says
who it is. If the name is already in the story, you choose between those people and someone new.

    [John Hale #1] was 30 in 1851. He died in 1890, aged 68.

That gives John 1820–1821, and then 1821. The panel below the story shows what each sentence was
understood to say. A sentence with a word such as "perhaps" or "not" is never used as evidence.

A year may be "at the latest" or "at the earliest", an age "at least" or "at most", and either may
be "approximately", "approx" or "roughly". These count before the number or after it, and loosen
every number that they might go with.

If a sentence has a word of doubt, such as "guess", "estimated", "think" or "more or less", all of
its years and ages are left unread, and the panel says so. The rest of it is still read. The limit
is that these words are a fixed list, in [src/guesses.stet](src/guesses.stet). Doubt that's worded
another way ("in 1820, going by family legend") or put in another sentence isn't noticed, and the
number is read as exact. A listed word counts even when it's about something else, unless it's in
a name or a place, or gives an amount ("estimated at £500").

"A and B married" means each other, unless the same sentence shows otherwise, as with "both
married", "married sisters" or "A and his sister B". The panel then says so. To be sure of a couple,
write "A married B".

When several people did something, as in "A, B and C were baptised between 1820 and 1835", each has
a year of their own within the date, and their own age in it. "Together" isn't understood: "A and B
emigrated together" is read in the same way. A wedding is one event, and so is C's death in "A and B
were 20 when C died". What one person does is taken as one event too ("when C emigrated"), unless
it's done to several, or its verb is one of a short list that last for years, such as "lived".

| Key | What it does |
|-|-|
| `@` | Tags someone |
| Ctrl-T | Gives the tag at the caret to someone else |
| Ctrl-F | Shows the relatives on the whole screen |
| Ctrl-P | Goes through the contradictions and doubts, with their sentences and any namesake who would fit |
| Ctrl-E | Exports the story, the tree and what's unresolved as a web page in the working folder, such as hale.txt.html |
| Ctrl-Z, Ctrl-R | Undo and redo |
| F1 or Ctrl-G | Help, with the kinds of sentence that are recognized |
| Ctrl-Q | Saves and quits |

[NOTES.md](NOTES.md) has the finer rules.

## How sure it is
**Proved**
- Two tags are one person exactly when they have the same number, whatever their names. Typing a
  name in the picker never selects someone who is already in the story, and the number for someone
  new is one that nobody has.
- Loosening a date by its words of uncertainty keeps every year that it had. Which numbers those
  words go with, and how far they loosen them, are only tested.
- The range that's worked out for a birth or a death includes every year that the recognized facts
  allow. Finding those facts, such as who is a mother, and printing the range are only tested.

**Checked on every call,** by checks that are proved to be enough
- Facts whose years are found to clash really can't all be true. If none are found to, there are
  years that make them all true. Showing a clash with its sentences is only tested.

**Only tested**
- Reading sentences and pronouns. Made-up families, told in true sentences, never get a
  contradiction or a range that misses the truth, even with guesses and words of uncertainty, nor a
  couple who didn't marry each other. But English has more turns than the grammar knows, so keep an
  eye on the panel.
- That a sentence about several people gives each the years that a sentence of their own would.
- That ranges are no wider than they need be, and the likely years.
- Being one's own ancestor, the other faults in a tree, kinship phrases and namesake suggestions.
- The editor, the export and saving, including with a failing disk or two editors on one file.

The whole story is read again at each key. That took 7 ms with 500 people in 13,000 words, and
80 ms with 5,000 people in 130,000 words, or half a second if those had 1,000 contradictions.
