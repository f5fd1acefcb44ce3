# Exam Question Checkup

A grid of pupils' multiple-choice answers, in the terminal. It shows a trainee teacher which questions were too easy, misleading or possibly keyed wrongly.

```
Checkup: practice                                 32 pupils counted, average 58%
                      Q1    Q2    Q3    Q4    Q5    Q6    Q7    Q8  ›
   Key                 B     B     C     D     A     A     D     C    Mark
────────────────────────────────────────────────────────────────────────────────
31 Fuseini Boateng     c     B     a     a     b     -     c     -    3/12
32 Issah Alhassan      B     B     C     a     A     A     b     d    8/12
────────────────────────────────────────────────────────────────────────────────
Right, out of 32      27    32    23     7    16    19    13    19
Strongest|weakest    16|12 16|9   9|11 15|9  11|9  10|12 12|10 10|10
  chose A             0|1   0|0   2|4  10|6   6|4   7|5   1|3   1|3
  chose B            16|7  16|9   0|1   1|1   3|2   1|1   4|0   0|1
  chose C             0|2   0|0   7|5   1|1   1|1   1|3   1|3   8|1
  chose D             0|2   0|0   0|1   2|1   1|2   1|2   6|3   1|4
  left it blank       0|0   0|0   0|0   1|0   0|0   0|1   0|1   0|1
Checkup               ok   easy   ok   KEY?   ok    ok   trap   ok
Q4 Check the key: 10 of the 15 strongest pupils chose A, and 2 got it right.
Could A be correct?
```

## Running it
    stet build
    tmp/main form2-science

Each test has a folder, which is made if it's new. The answers are saved there as you type, in answers.json. To try the made-up class above:

    cp -r sample practice
    tmp/main practice

Type the correct letters along the top row, and press Enter. Then, for each pupil, type a name if you like, Enter, their letters, and Enter.

| Key | What it does |
|-|-|
| A to E | An answer. Wrong ones are shown in lower case |
| Space or - | The pupil left it blank, or spoilt it |
| Arrows, Home, End, Page Up, Page Down | Move |
| Backspace, Delete | Take back the last letter, empty this cell |
| Ctrl-F | Go to the next flagged question |
| Ctrl-A, then a letter | Accept a second answer. Backspace in place of the letter drops it, which you must do before accepting another |
| Ctrl-W | Withdraw the question, or restore it |
| Ctrl-D | Remove the pupil, or in the key row, the question |
| Ctrl-Z, Ctrl-Y | Undo, redo |
| Ctrl-E | Export review.txt to the test's folder |
| ? or F1, Ctrl-Q | Help, quit |

## Reading it
Under a question, `10|6` means 10 of the strongest pupils and 6 of the weakest. They're the top and bottom 27% by their marks on the *other* questions, with ties kept together, so the groups differ from one question to the next. A question gets the first of these that fits, once five pupils have full rows:

| Flag | When |
|-|-|
| out | It's withdrawn |
| KEY? | More than half of the strongest chose the same wrong letter. This needs 20 pupils who chose a letter, and five in the strongest group |
| easy | At least 90% got it right |
| trap | It misleads. One wrong letter drew a third of the strongest (two at least), or drew a quarter of the class and more than got it right. Or the weakest did better than the strongest by ten percentage points |
| hard | Under 25% got it right |
| ok | None of those |

## What's proved
- A pupil's mark is the number of questions, not withdrawn, where they chose the key or the second answer. It's never above what the test is out of.
- On a question that counts and had no second answer, accepting one adds one mark for those who chose it, and costs nobody a mark. No ruling alters a pupil's answers.
- The ranking for a question is the same whatever that question's key, rulings and answers are.
- In that ranking, equal scores are in the same group, and nobody is in a lower group than a pupil who scored less.
- The number who got a question right is counted from just the full rows.
- A key is doubted only if 20 pupils with full rows chose a letter, and never if half of the strongest group got the question right.
- No action changes the key, except typing, Backspace or removal in the key row, and undo or redo.
- Undoing one change gives back exactly the sheet that there was, and a sheet's saved text reads back as that sheet.

## What's only tested
The 27% cutoffs and each group's counts are compared with a slow model. That a flag is raised when it should be, the screen and its keys, the undo history and the review are tested by examples and generated input. Saving is tested with a full disk, a power cut, signals, a damaged file and two copies open at once. test/large.py runs 500 pupils and 60 questions through the built program.
