# Notes

## Open questions about the spec
- **May a year range rest on what is usual?** The spec wants every year that the statements allow,
  so a range assumes only what can't be otherwise. What is merely usual, such as that nobody lives
  past 110, gives a second range that is marked "likely", and raises doubts, never contradictions.
- **What is a range while its statements contradict each other?** Strictly, no year is allowed. Here
  the statements in the contradiction are set aside, the rest give the range, and the person is
  marked with "!".

## Rules that must always hold
1. Two people are never merged because their names match. Only the number in a tag says who it is.
2. A year range includes every year that the recognized statements allow.
3. When the recognized statements can't all be true, I'm told, and shown the sentences that cause
   it. That includes someone who becomes their own ancestor.
4. Nothing is called a contradiction if it could be true.
5. My words are never lost, or changed without my asking.
6. The export has my whole story, everyone in it, and every contradiction that's still unresolved.
