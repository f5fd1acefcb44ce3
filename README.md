# Exam Question Checkup

A grid of pupils' multiple-choice answers, in the terminal. It shows a trainee teacher which questions were too easy, misleading or possibly keyed wrongly.

```
Checkup: practice                                 32 pupils counted, average 58%
                      Q1    Q2    Q3    Q4    Q5    Q6    Q7    Q8  ›
   Key                 B     B     C     D     A     A     D     C    Mark
────────────────────────────────────────────────────────────────────────────────
31 Fuseini Boateng     c     B     a     a     b     -     c     -    3/12
32 Issah Alhassan      B     B     C     a     A     A     b     d    8/12
────────────────────────────────────────────────────────────────────────────────
Right, out of 32      27    32    23     7    16    19    13    19
Strongest|weakest    16|12 16|9   9|11 15|9  11|9  10|12 12|10 10|10
  chose A             0|1   0|0   2|4  10|6   6|4   7|5   1|3   1|3
  chose B            16|7  16|9   0|1   1|1   3|2   1|1   4|0   0|1
  chose C             0|2   0|0   7|5   1|1   1|1   1|3   1|3   8|1
  chose D             0|2   0|0   0|1   2|1   1|2   1|2   6|3   1|4
  left it blank       0|0   0|0   0|0   1|0   0|0   0|1   0|1   0|1
Checkup               ok   easy   ok   KEY?   ok    ok   trap   ok
Q4 Check the key: 10 of the 15 strongest pupils chose A, and 2 got it right.
Could A be correct? Ctrl-K corrects the key.
```

## Running it
    stet build
    tmp/main form2-science

Each test has a folder, which is made if it's new. The answers are saved there as you type, in answers.json. If that has been deleted by the time you quit, it's saved again. If it can't be saved, or another test's has taken its place, your sheet is printed for you to copy. To try the made-up class above:

    cp -r sample practice
    tmp/main practice

Type the correct letters along the top row, and press Enter. Then, for each pupil, type a name if you like, Enter, their letters, and Enter.

If you type an answer past the end of a pupil's row, the screen says "Row 1 has an answer too many. Check it, then press Esc." Enter, typing and pasting then do nothing until you press Esc, or another key that the grid uses, such as Backspace. The row keeps its answers, and still counts.

A test reopens at the first untyped cell below its last full row, or else on the next pupil's name. **An absent pupil below the last full row looks like the place where you stopped,** so the cursor begins in that row. Move down to "(next pupil)", and press Home, before you type on.

| Key | What it does |
|-|-|
| A to E | An answer. Wrong ones are shown in lower case |
| Space or - | The pupil left it blank, or spoilt it |
| Arrows, Home, End, Page Up, Page Down | Move |
| Backspace, Delete | Take back the last letter, empty this cell |
| Ctrl-F | Go to the next flagged question |
| Ctrl-K, then a letter | Correct the key, on the record. The key row then shows `D>A`. A letter typed in the key row only mends a slip, and is refused on a corrected question |
| Ctrl-A, then a letter | Accept a second answer. Backspace in place of the letter drops it, which you must do before accepting another |
| Ctrl-W | Withdraw the question, or restore it |
| Ctrl-L | List the marks to correct: who has gained or lost a mark since "Was", and on which questions. Esc closes it |
| Ctrl-D | Remove the pupil, or in the key row, the question |
| Ctrl-Z, Ctrl-Y | Undo, redo |
| Ctrl-E | Export review.txt, and marks.csv for a spreadsheet, to the test's folder. It's refused if the answers.json there is damaged or isn't yours |
| F1 | Help. In the key row, ? opens it too. Only Esc closes it |
| Ctrl-Q | Quit |

## Reading it
Under a question, `10|6` means 10 of the strongest pupils and 6 of the weakest. They're the top and bottom 27% by their marks on the *other* questions, with ties kept together, so the groups differ from one question to the next. A question gets the first of these that fits, once five pupils have full rows:

| Flag | When |
|-|-|
| out | It's withdrawn |
| KEY? | More than half of the strongest chose the same wrong letter. This needs 20 pupils who chose a letter, and five in the strongest group |
| easy | At least 90% got it right |
| trap | It misleads. One wrong letter drew a third of the strongest (two at least), or drew a quarter of the class and more than got it right. Or the weakest did better than the strongest by ten percentage points, and at least two of the strongest missed it. A blank is a miss, and an accepted second answer isn't |
| hard | Under 25% got it right |
| ok | None of those |

## Handing back the marks
A corrected key, a second answer and a withdrawal are *rulings*. Once there's one, "Was" shows each pupil's mark under the first keys, with no rulings. Ctrl-L and the review list the scripts to mend:

     5 Selorm Alhassan 10/12 to 11/12 Q4 +1
     8 Efua Ansah 10/12 to 9/12 Q4 -1

marks.csv has a line for each pupil, with today's mark, under `Row,Pupil,Mark,Out of,Percent,Position`. Pupils who tie share a position. It begins with a UTF-8 byte-order mark, so that Ɛ and ɔ survive opening it by a double click.

Names are written just as they were typed, so **a spreadsheet may take a name that begins with `=`, `+`, `-` or `@` for a formula.**

## The catch-up group
After the marks to correct, the review names up to eight pupils to take aside and teach again. They have full rows and under half marks, by today's mark. Exactly half isn't under half. They're listed in row order:

     2  Nii Boateng       2/11
    10  Kwame Agyei       2/11
    ...
    31  Fuseini Boateng   3/11
    7 more pupils are under half marks.

If more than eight are under half marks, the places go to the lowest marks, and the last line counts the rest. Pupils with equal marks are never parted, so a tie that doesn't fit is left out whole. The group may then have fewer than eight, or nobody if nine share the lowest mark. The section says "None." only if nobody is under half marks.

## What's proved
**Marks**
- A pupil's mark is the number of questions, not withdrawn, where they chose the key or the second answer. The test is out of what a pupil who chose every key would get, and no mark is above that.
- Offering a second answer never costs anybody a mark, whatever the letter and the question. On a question that counts, one that's accepted adds one mark for those who chose it. One that would replace another is refused.
- Withdrawing a question takes off that question's mark and no other. No ruling alters a pupil's answers.
- "Was" is the number of questions where the pupil chose the first key, out of all the questions. No ruling changes it.
- The marks to correct are just the full rows that have gained or lost a mark on some question, in row order, each with just those questions in order. "Was", plus a pupil's gains and less their losses, is today's mark, and a full row that isn't listed has the mark that it had.

The proofs stop at the functions that give a mark and the list's entries. That the screen, the review and marks.csv show the right mark, "Was" and entry beside each pupil is only tested.

**Groups and flags**
- The ranking for a question is the same whatever that question's key, rulings and answers are.
- Its ends are the top and bottom 27% of the full rows, with ties placed as NOTES.md says. Equal scores are in the same group, and nobody is in a lower group than a pupil who scored less.
- A question's counts for the class are of just the full rows, and its counts for the strongest and weakest are of just those groups of that ranking.
- A key is doubted exactly when the question counts, 20 pupils with full rows chose a letter, and more than half of at least five strongest chose the same wrong one. So it's never doubted if half of the strongest got it right.
- Each question's verdict is the first in the table above that fits its counts, and the flagged questions are just those with KEY?, easy, trap or hard.
- "The weakest did better" is never the verdict unless at least two of the strongest gave neither the key nor the second answer.

The proofs stop at the counts and the verdict. Putting them into words, and under the right question, is only tested.

**The catch-up group**
- It never has more than eight pupils, and everyone in it has a full row and under half marks.
- They're in row order, each with today's mark. The number left over counts every other full row that's under half marks.
- Nobody with a full row is passed over for a pupil with the same mark or a higher one.
- A full row that's under half marks is left out only if more than eight full rows have its mark or less. A large tie can still leave the group empty.

The proofs stop at choosing the group. Writing it in the review, with the right names and last line, is only tested.

**The key**
- Apart from undo and redo, an action leaves every key, correction, second answer and withdrawal as it was, except in these cases:
  - A letter in the key row sets that question's key, unless it has been corrected, and drops its second answer if that's the same letter. After the last key, it adds a question.
  - Ctrl-D on a key removes that question. Backspace after the last key removes it if no answer has been typed for it.
  - While Ctrl-K is waiting, a letter becomes the key of the cursor's question, and drops its second answer if that's the same letter. The question remembers its first key, unless that's the letter.
  - While Ctrl-A is waiting, a letter gives the cursor's question a second answer if it has none, and Backspace or Delete drops it.
  - Ctrl-W withdraws or restores the cursor's question.
- Moving about, going to a flag, saving and exporting leave the whole sheet as it was.
- The program starts from the sheet that it read. Only a key press edits it, and each does one action at most.

That the program acts on just the keys that were pressed is only tested, and so is that Ctrl-A and Ctrl-K do start waiting. They wait only in a question's column: anywhere else they're refused, and the next key is ordinary typing. The wait ends at the next key that the grid uses, so opening and closing the help doesn't cancel it.

**Your work**
- Unless typing has been stopped, in a pupil's row or the spare one, a letter or a blank goes into the cursor's cell, Delete empties it, Backspace empties the one before, and Ctrl-D removes that row. Apart from undo and redo, no other answer changes there, and a name changes only when the cursor is on it.
- A test that has a question opens below every full row, at the first untyped cell there, or else on the next pupil's name.
- A letter or a blank at the end of a pupil's row stops typing, and no other key does. Enter, characters and pastes then change nothing, move nothing and leave the warning as it is. Any other action ends the stop.
- While Ctrl-A or Ctrl-K is waiting, no key changes a pupil or moves the cursor.
- Every edit can be undone until you quit. Undo goes back through exactly the sheets that there were, and redo forward again.
- A save writes the sheet as it is then, in text that reads back as that sheet. Answers are saved only after the folder has been locked and read.
- Each save reads the file first, and goes ahead only if it finds no answers there, or a sheet that this run opened with or has tried to save. A change in the instant between that read and the write would still be lost.
- An export writes neither file unless it has just made the same check. It can likewise miss a change that comes after that read.
- When the program ends, it finds the sheet in answers.json, or saves it, or else prints it, whatever happened to the file earlier. A kill or a crash can prevent that.
- A save that fails while you work is recorded as a problem for the screen to show.

## What's only tested
- **The screen, the review and marks.csv,** by examples and on generated classes of up to 40 pupils. That includes percentages, positions, averages and "2 up, 0 down", that warnings show on every page, and that findings, hints, the line of keys, the help and the marks to correct fit a narrow window.
- **The rest of typing:** that each key does give its action, that the warning about an answer too many names the right row, that no character opens the help from a pupil's row, that only Esc closes the help or the marks to correct, that nothing typed there changes the sheet, how a name is spelt, and where each key moves the cursor. So is that the pupils keep their other answers when you add or remove a question, or mend a key.
- **Saving:** that it happens in time and to the right file, that leaving doesn't rewrite a file or print the sheet without need, that a failure or a refused export is shown, that no other trouble with saving stops an export, and that a damaged file is left alone. The tests use a full or failing disk, crashes, power cuts, signals, two copies open at once, and a file or a folder that's replaced or deleted during a run.
- **Size:** test/large.py runs 500 pupils and 60 questions through the built program.

## What's checked as it runs
A saved sheet is refused unless every row has one answer for each question, every key is a letter, and no key is the same as its second answer or as the key that it was corrected from.

The proofs are about calls that finish, and don't rule out a panic. Indexes and sums are checked as they're used. If one fails while a key is handled, the sheet goes back to how it was before that key, and the screen says so.
