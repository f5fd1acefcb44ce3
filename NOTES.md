# Notes

## Open questions about the spec
- **How many responses are "enough" to doubt a key?** Taken as 20 pupils who chose a letter for that question, with at least 5 pupils in the strongest group. A smaller class never has a key flagged.
- **Who are "the strongest and weakest"?** Taken as the top and bottom 27%, as is usual in item analysis, widened so that no tie is split.
- **Does a half-typed or absent pupil count?** Taken as no: a pupil counts once every cell of the row is typed. A question that the pupil left out is typed as a blank, and counts as wrong.
- **Which letters are answers?** Taken as A to E. Any other letter is refused as a slip of the finger.

## Rules that must always hold
1. A pupil gets one mark for each question where they chose the key or the accepted second answer. A withdrawn question counts for nobody.
2. Accepting a second answer never costs a pupil a mark, and no ruling alters what a pupil answered.
3. A question's own mark is left out when pupils are ranked to judge it.
4. Pupils with equal scores always land in the same group, and nobody is in a lower group than a pupil who scored less.
5. A key is flagged as doubtful only with enough responses.
6. The key changes only when I change it.
7. What I've typed isn't lost: a slip can be undone, and my work is saved or I'm told that it isn't.
