# Notes

## Rules that must always hold
1. A pupil gets one mark for each question where they chose the key or the accepted second answer. A withdrawn question counts for nobody.
2. Accepting a second answer never costs a pupil a mark, and no ruling alters what a pupil answered.
3. A question's own mark is left out when pupils are ranked to judge it.
4. Pupils with equal scores always land in the same group, and nobody is in a lower group than a pupil who scored less.
5. A key is flagged as doubtful only with enough responses: 20 pupils who chose a letter for that question, and five in the strongest group.
6. A key, a correction, a second answer or a withdrawal changes only when I change it, and only for the question that I chose.
7. What I've typed isn't lost: a slip can be undone, and my work is saved or I'm told that it isn't.
8. Typing `?` in a pupil's row never takes me off the grid, and never fills a cell.
9. One strong pupil's miss is never enough for "the weakest did better".
10. No ruling ever changes a pupil's "Was". The rulings are corrected keys, second answers and withdrawals.
11. For every full row, "Was", plus the gains and less the losses listed for that pupil, is today's mark.
12. The catch-up group never has more than eight pupils.
13. Everyone in the catch-up group has a full row and under half marks.
14. When I quit, my sheet is in the folder or is printed, whatever happened to the file earlier.
15. A sheet that has a question never reopens on or above a full row.
16. An export never replaces files that lie beside another test's answers.

## Other rules that a user would notice
- The answers are the letters A to E. Any other letter is refused as a slip of the finger.
- Only full rows count, so a half-typed or absent pupil doesn't. A question that the pupil left out is typed as a blank, and counts as wrong.
- The strongest and weakest are the top and bottom 27%, widened so that no tie is split.
- A tie that reaches into both the top and the bottom 27% stays in the middle, unless it's the class's best or worst score. If the whole class ties, there's no strongest or weakest group.
- A withdrawn question is left out of the ranking for the others, and a second answer counts in it. Its counts are still shown, and its cells still have to be typed for a row to be full.
- A question has one second answer at most. A replacement is refused until that one has been dropped, which does take back the marks that it gave. Making the second answer the key drops the old key.
- "Was", and "Before rulings" in the review, is the mark under the first keys with no second answers or withdrawals.
- A corrected question remembers its first key, however often it's corrected. Correcting back to that key ends the correction. Marks, counts, groups and flags go by the corrected key, and so does the question's heading in the review.
- Correcting to the second answer drops that second answer. The first key may be accepted as a second answer. A withdrawn question can be corrected, and still counts for nobody.
- A letter in the key row mends a typing slip and leaves no record, so it does change "Was". On a corrected question it's refused, even if it's the same letter, and the screen points to Ctrl-K.
- After Ctrl-K, only a letter from A to E changes anything. As after Ctrl-A, the question stays open across the help, or a key that the grid doesn't use. Ctrl-L and Ctrl-E cancel both.
- While the cursor's question is flagged KEY?, the screen names Ctrl-K.
- The review's rulings give a question's correction, from its first key to today's, ahead of any other ruling on it.
- "Marks to correct" has each full row that has gained or lost a mark on any question since "Was", even where these cancel. It begins with the new total if that has changed, and ends with how many unfinished rows it left out, even if it has no entries. A long entry wraps, and is never cut. Only Esc closes it, and nothing typed there changes the sheet.
- "Catch-up group" comes straight after "Marks to correct", and is only in the review. It goes by today's mark, and exactly half isn't under half. A tie that doesn't fit is left out whole, and so is everyone above it. It says "None." only if nobody is under half marks, as in a test that's out of 0. Each entry has one line, however long the name is.
- If two wrong letters drew equally many pupils, the earlier one is named. Percentages are rounded to the nearest whole, with a half going up.
- The counts for E are shown only if the key or a pupil has an E.
- Typing stops at the end of a row until Enter is pressed, so that a skipped or doubled letter is noticed. Pasted text is refused, and cancels Ctrl-A or Ctrl-K.
- Only a letter from A to E or a blank is an answer too many, and not at the end of the spare row, which has no answers. Like an open Ctrl-K, that warning stays across the help, or a key that the grid doesn't use. Ctrl-L and Ctrl-E clear it.
- In a pupil's row, the spare one included, `?` is an ordinary character in the name, and is refused like `x` anywhere else. The line of keys names F1 for help there, and `?` in the key row.
- A letter after the last key adds a question, which makes every row unfinished until it's filled in.
- With no full row, a sheet reopens at its first untyped cell. A test with no questions opens in the key row, even if it has pupils.
- Undo goes back only to the start of the session.
- Work is saved within about half a second. A failed save is shown at the top and tried again, even if the edit has since been undone.
- On leaving, even with no new edit, the sheet is saved unless answers.json already holds it. An empty new test writes nothing, and a folder that has gone isn't made again. If that save fails or is refused, the sheet is printed and the exit code is 1, or the signal's if one stopped the program.
- There's no rescue copy outside the test's folder. If saves are failing and the window is closed, the printed sheet goes with it.
- A test can be open in only one window.
- An answers.json that can't be read is never overwritten. Nor is one that something else has changed since the program read or wrote it, unless it has no questions or pupils. Saves fail until that file is moved away.
- In marks.csv, a position is one more than the number of full rows with a higher mark. The percent is empty if the test is out of 0, and an unfinished row has just its number and name. A name with a comma or a double quote is quoted. It's UTF-8, always begins with a byte-order mark, and its lines end in LF. review.txt has no such mark.
- Exporting replaces the folder's review.txt and marks.csv. If one can't be written, the other still is, and the screen says which failed. While there's an answers.json that mustn't be overwritten, neither is written, and the screen says why. A missing answers.json, or a save that fails for another reason, doesn't stop an export.
- With under five full rows, the review and Ctrl-F say that nothing has been judged yet.
- The line of keys is always under the grid. In a narrow window it leaves out whole entries, but never help or quit, and a hint or a notice wraps above it. If that leaves room for under two pupils, the line above the counts gives way.
- Under 80 columns, the help lists its keys in one column. It scrolls if it doesn't fit.
- The grid needs a window of 50 by 20. In a smaller one, nothing can be typed, but a failed save or export is still shown.
