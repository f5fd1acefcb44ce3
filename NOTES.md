# Notes

## Open questions about the spec
None.

## Rules that must always hold
1. A pupil gets one mark for each question where they chose the key or the accepted second answer. A withdrawn question counts for nobody.
2. Accepting a second answer never costs a pupil a mark, and no ruling alters what a pupil answered.
3. A question's own mark is left out when pupils are ranked to judge it.
4. Pupils with equal scores always land in the same group, and nobody is in a lower group than a pupil who scored less.
5. A key is flagged as doubtful only with enough responses: 20 pupils who chose a letter for that question, and five in the strongest group.
6. A key, a second answer or a withdrawal changes only when I change it, and only for the question that I chose.
7. What I've typed isn't lost: a slip can be undone, and my work is saved or I'm told that it isn't.
8. Typing `?` in a pupil's row never takes me off the grid, and never fills a cell.
9. One strong pupil's miss is never enough for "the weakest did better".

## Other rules that a user would notice
- The answers are the letters A to E. Any other letter is refused as a slip of the finger.
- Only full rows count, so a half-typed or absent pupil doesn't. A question that the pupil left out is typed as a blank, and counts as wrong.
- The strongest and weakest are the top and bottom 27%, widened so that no tie is split.
- A tie that reaches into both the top and the bottom 27% stays in the middle, unless it's the class's best or worst score. If the whole class ties, there's no strongest or weakest group.
- A withdrawn question is left out of the ranking for the others, and a second answer counts in it. Its counts are still shown, and its cells still have to be typed for a row to be full.
- A question has one second answer at most. A replacement is refused until that one has been dropped, which does take back the marks that it gave. Making the second answer the key drops the old key.
- "Was", and "Before rulings" in the review, is the mark under today's key with no second answers or withdrawals.
- If two wrong letters drew equally many pupils, the earlier one is named. Percentages are rounded to the nearest whole, with a half going up.
- The counts for E are shown only if the key or a pupil has an E.
- Typing stops at the end of a row until Enter is pressed, so that a skipped or doubled letter is noticed. Pasted text is refused, and cancels Ctrl-A.
- In a pupil's row, the spare one included, `?` is an ordinary character in the name, and is refused like `x` anywhere else. The line of keys names F1 for help there, and `?` in the key row.
- A letter after the last key adds a question, which makes every row unfinished until it's filled in.
- A sheet reopens at its first untyped cell. Undo goes back only to the start of the session.
- Work is saved within about half a second, and again on leaving. A failed save is shown at the top and tried again, even if the edit has since been undone. If the last one fails too, the sheet is printed and the exit code is 1, or the signal's if one stopped the program.
- There's no rescue copy outside the test's folder. If saves are failing and the window is closed, the printed sheet goes with it.
- A test can be open in only one window.
- An answers.json that can't be read is never overwritten. Nor is one that something else has changed since the program read or wrote it, unless it has no questions or pupils. Saves fail until that file is moved away.
- Exporting replaces the folder's review.txt. With under five full rows, the review and Ctrl-F say that nothing has been judged yet.
- The line of keys is always under the grid. In a narrow window it leaves out whole entries, but never help or quit, and a hint or a notice wraps above it. If that leaves room for under two pupils, the line above the counts gives way.
- Under 80 columns, the help lists its keys in one column. It scrolls if it doesn't fit.
- The grid needs a window of 50 by 20. In a smaller one, nothing can be typed, but a failed save or export is still shown.
