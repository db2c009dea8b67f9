Write your story in ordinary sentences, and tag each person. In [John Hale #3], the number alone says who it is.

@       Tag someone. Type a name, or "she", then choose with ↑ ↓ and Enter.
Ctrl-T  Give the tag at the caret to someone else.
Ctrl-N  Tag the person at the caret wherever this paragraph names them.
Ctrl-F  See the family of the person at the caret on the whole screen.
Ctrl-P  Go through the contradictions and doubts.
Ctrl-E  Export the story, its tree and what's unresolved as a web page.
Ctrl-Z  Undo. Ctrl-R redoes.
Ctrl-K  Cut to the end of the paragraph. Ctrl-Y pastes that.
Ctrl-Q  Quit. The story is saved as you type.

Sentences like these are recognized:

[Tom #1] (1764–1830) married [Ann #2] in 1788, at the age of 24.
[Tom #1] and [Ann #2] had a son, [John #3], about 1790.
[Mary #4] was born to [John #3] between 1820 and 1825.
[Will #6] died after 1850 but before 1860.
[Ned #5], son of [Will #6], was baptised before March 1823.
[Joe #7] was the son of [Will #6] and his wife [Sue #10].
In the 1851 census, [Mary #4] was 29.
[Ned #5] was 40 when [John #3] died.
[Mary #4] married her first cousin [Ned #5].
[Ann #2] was the great-aunt of [Joe #7].
[Ann #2] died in the 1830s, aged 65 or 66.
[Joe #7] died in 1890 at the latest, aged 70 at least.

One event can be dated from another:

[Ned #5] married [Mary #4]. Their son [Sam #8] was born the following year.
[Mary #4] died three years after [Ned #5].
[Kit #9] was born before [Will #6] died.
Two years after the death of [Ann #2], [Kit #9] emigrated.
[Kit #9] was about two years older than her younger brother [Joe #7].

The panel below the story shows what was understood. A sentence with a word such as "perhaps" or "not" is never used as evidence, so that's how to keep a clue that you don't trust.
