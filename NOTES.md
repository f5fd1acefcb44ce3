# Notes

## Rules that must always hold
1. A pupil gets one mark for each question where they chose the key or the accepted second answer. A withdrawn question counts for nobody.
2. Accepting a second answer never costs a pupil a mark.
3. No ruling alters what a pupil answered, or their "Was". The rulings are corrected keys, second answers and withdrawals.
4. For every full row, "Was", plus the gains and less the losses listed for that pupil, is today's mark.
5. A question's own mark is left out when pupils are ranked to judge it.
6. Pupils with equal scores always land in the same group, and nobody is in a lower group than a pupil who scored less.
7. A key is flagged as doubtful only with enough responses: 20 pupils who chose a letter for that question, and five in the strongest group.
8. One strong pupil's miss is never enough for "the weakest did better".
9. A key, a correction, a second answer or a withdrawal changes only when I change it, and only for the question that I chose.
10. The catch-up group never has more than eight pupils, and everyone in it has a full row and under half marks.
11. What I've typed isn't lost: a slip can be undone, and my work is saved or I'm told that it isn't. When I quit, my sheet is in the folder or is printed, whatever happened to the file earlier.
12. Typing `?` in a pupil's row never takes me off the grid, and never fills a cell.
13. A sheet that has a question never reopens on or above a full row.
14. An export never replaces files that lie beside another test's answers.

## Other rules that a user would notice
These are the ones that neither SPEC.md nor README.md gives.

**Typing**
- A character that's no answer is refused, except in a name. That includes `?`, which opens the help only from the key row. The line of keys names `?` there, and F1 elsewhere.
- Only Enter goes on to the next row. A letter or a blank at the end of a pupil's row, but not of the spare one, is an answer too many. Enter, characters and pastes are then ignored.
- Ctrl-A and Ctrl-K wait for their letter only in a question's column, and are refused elsewhere. A paste, or any other key that the grid uses, cancels them and does nothing else.
- A wait for a letter, and a stop at an answer too many, both last across the help and keys that the grid doesn't use. Ctrl-L and Ctrl-E end them, and do their usual jobs.
- A letter after the last key adds a question, which makes every row unfinished. Backspace there removes the last question if no answer has been typed for it.
- With no full row, a sheet reopens at its first untyped cell. A test with no questions opens in the key row, even if it has pupils.

**Rulings**
- A corrected question remembers its first key, however often it's corrected, and correcting back to that ends the correction. "Was", which the review calls "Before rulings", goes by the first key, and all else by today's.
- A second answer that becomes the key is dropped, and the old key isn't accepted in its place. The first key may be accepted as a second answer. Dropping a second answer takes back the marks that it gave.
- A withdrawn question can be corrected. Its counts are still shown, and its cells still have to be typed for a row to be full.

**Groups and counts**
- A withdrawn question is left out of the ranking for the others. A second answer counts in it, and is never a miss, though a blank is.
- The top and bottom 27% are widened so that no tie is split. A tie that reaches into both stays in the middle, unless it's the class's best or worst score. If the whole class ties, there's no strongest or weakest group.
- If two wrong letters drew equally many pupils, the earlier one is named. Percentages are rounded to the nearest whole, with a half going up.
- The counts for E are shown only if the key or a pupil has an E. With under five full rows, the review and Ctrl-F say that nothing has been judged yet.

**Lists and exports**
- The review gives a question's correction, from its first key to today's, ahead of any other ruling on it.
- "Marks to correct" is in row order, and includes a pupil whose gains and losses cancel. It begins with the new total if that has changed, and ends with how many unfinished rows it left out, even if it has no entries. A long entry wraps, and is never cut.
- "Catch-up group" comes straight after it, in the review only. It goes by today's mark, and exactly half isn't under half. Each pupil has one line, in row order. A tie that doesn't fit is left out with everyone above it, and the last line counts them. It says "None." only if nobody is under half marks, as in a test that's out of 0.
- marks.csv has a line for each pupil, under `Row,Pupil,Mark,Out of,Percent,Position`. A position is one more than the number of full rows with a higher mark. The percent is empty if the test is out of 0, and an unfinished row has just its number and name.
- marks.csv is UTF-8, with lines that end in LF, and quotes a name that has a comma or a double quote. Unlike review.txt, it begins with a byte-order mark, so that a spreadsheet keeps Ɛ and ɔ.
- If one export can't be written, the other still is, and the screen says which failed. A missing answers.json, or a save that fails on a file that may be overwritten, doesn't stop an export.

**Saving**
- Work is saved within about half a second. A failed save is shown at the top and tried again, even if the edit has since been undone.
- An answers.json that can't be read is never overwritten, but one with no questions or pupils always may be. A sheet is damaged unless every row has one answer for each question, and every key is a letter that differs from its second answer and from the key it was corrected from.
- On leaving, even with no new edit, the sheet is saved unless answers.json already holds it. An empty new test writes nothing, and a folder that has gone isn't made again. If the sheet has to be printed, the exit code is 1, or the signal's if one stopped the program.

**Narrow windows**
- The line of keys is always under the grid. It leaves out whole entries, but never help or quit, and a hint or a notice wraps above it. If that leaves room for under two pupils, the line above the counts gives way. A KEY? finding always names Ctrl-K.
- Under 80 columns, the help lists its keys in one column. It scrolls if it doesn't fit.
- In a window that's too small for the grid, nothing can be typed, but a failed save or export is still shown.
