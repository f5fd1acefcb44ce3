# Exam Question Checkup

This terminal program helps a trainee teacher check a multiple-choice test. You type in your pupils' answers, and it marks them and shows which questions were too easy, misleading or possibly keyed wrongly. You can then put those questions right, see whose marks change, and export a review.

## Typing in a class
Build the program, and give it a folder for your test. It makes the folder if that's new.

    stet build
    tmp/main form2-science

Type the correct letters and press Enter. Then, for each pupil, type a name if you like, Enter, their letters, and Enter. Try `abcd`, Enter, `Ama`, Enter, `abcd`, Enter, `Kofi`, Enter, `abdd`, Enter. The top of the screen then shows their marks, with the wrong answer in lower case:

```
Checkup: form2-science                             2 pupils counted, average 88%
                      Q1    Q2    Q3    Q4
   Key                 A     B     C     D     _    Mark
────────────────────────────────────────────────────────────────────────────────
 1 Ama                 A     B     C     D           4/4
 2 Kofi                A     B     d     D           3/4
 3 _                   ·     ·     ·     ·
```

The answers are the letters A to E. Type Space or `-` for one that was left blank or spoilt, which counts as wrong. A pupil counts only once their row is *full*, with a letter or a blank for every question.

Your work is saved as you type, in the folder's answers.json. Press Ctrl-Q to quit, and run the same command to carry on.

## Checking the questions
No question is judged until five pupils have full rows, so try the made-up class of 32:

    cp -r sample practice
    tmp/main practice

Press Ctrl-F twice, to go to the second flagged question. Under the grid you'll see:

```
Right, out of 32      27    32    23     7    16    19    13    19
Strongest|weakest    16|12 16|9   9|11 15|9  11|9  10|12 12|10 10|10
  chose A             0|1   0|0   2|4  10|6   6|4   7|5   1|3   1|3
  chose B            16|7  16|9   0|1   1|1   3|2   1|1   4|0   0|1
  chose C             0|2   0|0   7|5   1|1   1|1   1|3   1|3   8|1
  chose D             0|2   0|0   0|1   2|1   1|2   1|2   6|3   1|4
  left it blank       0|0   0|0   0|0   1|0   0|0   0|1   0|1   0|1
Checkup               ok   easy   ok   KEY?   ok    ok   trap   ok
Q4 Check the key: 10 of the 15 strongest pupils chose A, and 2 got it right.
Could A be correct? Ctrl-K corrects the key.
```

Here `10|6` means 10 of the strongest pupils and 6 of the weakest. They're the top and bottom 27% by their marks on the *other* questions, with ties kept together. A question gets the first of these verdicts that fits:

| Verdict | Meaning |
|-|-|
| out | You have withdrawn it. |
| KEY? | More than half of the strongest chose the same wrong letter. This needs 20 pupils who chose a letter, and five in the strongest group. |
| easy | At least 90% got it right. |
| trap | One wrong letter drew a third of the strongest (two at least), or drew a quarter of the class and more than got it right. Or the weakest did better than the strongest by ten percentage points, and at least two of the strongest missed it. |
| hard | Under 25% got it right. |
| ok | Nothing stands out. |

Press Ctrl-K and `a` to correct Q4's key. The key row shows `D>A`, and the average goes from 58% to 60%. A correction, a second answer and a withdrawal are all *rulings*. Once there's one, the "Was" column shows each pupil's mark before any rulings. Ctrl-L lists the marks to correct on the scripts, in lines such as `5 Selorm Alhassan 10/12 to 11/12 Q4 +1`.

Ctrl-E writes two files in the folder, replacing any earlier ones. marks.csv has each pupil's mark, percent and position, for a spreadsheet. review.txt has the findings, the marks, and a *catch-up group* to teach again: up to eight pupils with the lowest marks under half.

## The keys
| Key | What it does |
|-|-|
| Arrows, Home, End, Page Up, Page Down | These move the cursor. |
| Backspace, Delete | Backspace takes back the last letter, and Delete empties the cursor's cell. |
| Ctrl-F | It goes to the next flagged question. |
| Ctrl-K, then a letter | It corrects the key of the cursor's question. |
| Ctrl-A, then a letter | It accepts a second answer. Backspace in place of the letter drops that again, which you must do before accepting another. |
| Ctrl-W | It withdraws the question, or restores it. |
| Ctrl-D | It removes the pupil, or in the key row, the question. |
| Ctrl-Z, Ctrl-Y | These undo and redo. |
| Ctrl-L, F1 | These open the marks to correct and the help. Only Esc closes them. |
| Ctrl-E, Ctrl-Q | These export and quit. |

## Limits to know
- The window has to be at least 50 by 20, and a test can be open in only one. Pasted text is refused.
- Undo goes back only to when you opened the test.
- If you type an answer past the end of a pupil's row, typing stops until you press Esc or another key such as Backspace. The row still counts, so check it.
- A test reopens at the first untyped cell below its last full row, or else on the next pupil's name. **If the last pupil was absent, the cursor begins in that row.** Move down to "(next pupil)" and press Home before you type on.
- A letter typed in the key row mends a slip and leaves no record, so it changes "Was" too. It's refused on a corrected question.
- Pupils with equal marks are never parted, so a large tie can leave the catch-up group short or empty.
- Names are exported as typed, so **a spreadsheet may take one that begins with `=`, `+`, `-` or `@` for a formula.**
- If answers.json is damaged or something else has changed it, saving and exporting are refused until you move it away. A change in the instant between that check and the write can be missed.
- If your sheet can't be saved when you quit, it's printed for you to copy. There's no other copy, so don't just close the window while it says NOT SAVED.

## What's proved
`stet prove` shows that these hold for every sheet and every action.

- **Marks.** A pupil gets one mark for each question that isn't withdrawn where they chose the key or the second answer. Accepting a second answer costs nobody a mark, and a withdrawal takes off only that question's. No ruling changes a pupil's answers or "Was". The marks to correct are just the full rows that gained or lost a mark on some question, and their gains and losses lead from "Was" to today's mark.
- **Groups and verdicts.** A question's own key and answers play no part in the ranking for it. Equal scores are in the same group, and nobody is in a lower group than a pupil who scored less. The counts are of just the full rows and those groups, and the verdict is the first in the table above that fits them. A key is never doubted if half of the strongest got it right.
- **The catch-up group.** It has at most eight pupils, all with full rows and under half marks. Nobody is passed over for a pupil with the same mark or a higher one, or left out who would fit along with all who did no better.
- **Editing.** Apart from undo and redo, a key or a ruling changes only by the action for it, and only for the question that you chose. Typing in a pupil's row changes only the cell or name that it's for. Typing stops at an answer too many, and at nothing else. Every edit can be undone and redone. A test that has a question opens below every full row.
- **Saving.** A save writes text that reads back as the sheet. A save or an export goes ahead only if it has just read answers.json and found nobody else's work there. When the program ends, it finds the sheet in that file, saves it or prints it, unless it's killed or crashes.

The proofs are about calls that finish, and don't rule out a panic. Indexes and sums are checked as they're used. If one fails while a key is handled, the sheet goes back to how it was before that key, and the screen says so. A saved sheet is checked as it's read.

## What's only tested
`stet test --scripts` runs the tests.

- **What you see.** The proofs stop at the marks, counts, verdicts and lists. That the screen and both exports show them in the right words and places is tested, by examples and on generated classes of up to 40. So are percentages, positions, averages, warnings and narrow windows.
- **The rest of typing.** Tests check that each key gives its action, where it moves the cursor, how a name is spelt, and that nothing typed in the help or the list reaches the grid. They also check that pupils keep their other answers when you add or remove a question, or mend a key.
- **The rest of saving.** Tests check that it happens in time and to the right file, that a failure is shown, and that a damaged file is left alone. They use full and failing disks, crashes, power cuts, signals, two copies at once, and files that are replaced or deleted during a run.
- **Size.** test/large.py runs 500 pupils and 60 questions through the built program.
