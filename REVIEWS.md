# Reviews

## 2027-01-07, at bb6d415

### What I tried
All of it was typed into the built program, on a terminal.
- 200 random classes of 1 to 60 pupils, many with large ties, under random edits, rulings, undo and redo. marks.csv, the marks to correct, the catch-up group, the groups' counts for A to D and the KEY? flags all agreed with a separate model. Undoing everything gave back the first keys and answers.
- 500 pupils and 60 questions, typed in one sitting, at 4.7 ms a key. A test with no questions. A window of 50 by 20.
- Names with Ɛ, accents, emoji, commas, quotes, only spaces, or 126 characters, and names such as "None." and "Q4 +1". Pastes, and other terminals' key codes.
- An answers.json that's cut short, empty, doubled, invalid, linked, deleted or replaced. A folder that's renamed in use, or opened twice through a link. Pipes, SIGTERM, SIGHUP and SIGKILL.

### Bugs
**1. Quitting loses the work, with no warning, if answers.json was deleted or replaced after the last edit.**
- **Input:** Run `tmp/main t` on a new folder. Type `abcd`, Enter, `Ama`, Enter, `abcd`, Enter, and wait a second. From another window, run `rm t/answers.json`, or `cp sample/answers.json t/`. Press Ctrl-Q.
- **Right answer:** After the `rm`, the sheet is saved again. After the `cp`, the other file is left alone, the sheet is printed, and the exit code is 1. NOTES.md says that work is saved "again on leaving", and its rule 7 is "my work is saved or I'm told that it isn't". The program still has the sheet, and may have the only copy.
- **What it did:** In both cases it showed Ama's row with no warning, printed nothing and exited with 0. After the `rm`, the folder was empty, and reopened as a new test. After the `cp`, Ama was nowhere on disk. A Ctrl-E before quitting gives no warning either. One more edit after the `cp` does bring up NOT SAVED.

### For the owner to decide
These look deliberate, or are known gaps, but could hurt a user.
1. **A tie can empty the catch-up group** (the open question in NOTES.md). With nine pupils on 0/4, it names nobody, and says only "9 more pupils are under half marks." With one on 0/4 and eight on 1/4, it names one. The sample class, as it comes, gets seven places filled and two pupils left out. Should the spare places be filled, or the tied pupils at least be named?
2. **Typing runs on through the help, since Enter closes it.** With the key ABCD, type `Ama`, Enter, `a`, F1 by a slip, `bcd`, Enter, `Baaba`, Enter. Ama's row becomes A B A A, from the next pupil's name, and counts as 2/4 in place of 4/4. In a new test's key row, `ab?d`, Enter, `Ada`, Enter gives the key ABADA. Should only Esc close the help, as with the marks to correct?
3. **After a refused Ctrl-A or Ctrl-K, the next key is ordinary typing, and clears the warning.** On Ama's name, Ctrl-K and `b` rename her "Amab". At the end of her row, Ctrl-A and Backspace empty her last answer, so that she no longer counts. README.md called it proved that this key changes no pupil, which holds only in a question's column.
4. **Ctrl-K stays open across the help.** In a pupil's Q2, Ctrl-K, F1, Esc, Tab and `c` correct the key to C, though the Esc may have been meant to cancel.
5. **Ctrl-D doesn't ask, and undo ends with the session.** In the key row, Ctrl-D and Ctrl-Q remove a question and everyone's answers to it for good.

## 2027-01-07, second review, at 3392dfe

### What I tried
I looked where the first review didn't, with the built program on a terminal. The code hasn't changed since then, so its bug is still there.
- The screen as it's drawn: 480 screens of 120 random classes, with up to 120 pupils and 101 questions, scrolled about in windows from 50 by 20 to 132 by 40. The keys, cells, marks, "Was", counts and every kind of flag agreed with a separate model. So did the review's verdicts, shares right and list of flagged questions.
- Windows from 0 by 0 to 1000 by 400 on each page, five terminal and locale settings, bursts of 5,000 arrows, key codes that arrive in two parts, and a terminal that has stopped reading.
- How soon work is saved during steady typing, a limit on file size, a folder that's deleted and made again, the printed sheet, file permissions, Ctrl-C, SIGINT, SIGQUIT and SIGTSTP.
- Sixteen odd folder names. An answers.json with a byte-order mark, with unknown, missing or doubled fields, or with control characters in a name. Names that cover about 1,300 characters, through both exports.
- Everyday slips: a doubled letter, an absent pupil, one arrow too many, and typing on after undo and redo.

### Bugs
**1. Ctrl-E replaces another test's review and marks, if that test has taken the folder's name.** It's a small one: no answers are lost, and exporting again from the other test puts its files right.
- **Input:** Run `tmp/main t` on a new folder. Type `ab`, Enter, `Ama`, Enter, `ab`, Enter, and leave it open. In a second window, run `mv t old` and `tmp/main t`. Type `cd`, Enter, `Kofi`, Enter, `cd`, Enter, Ctrl-E. Go back to the first window, and press Ctrl-E.
- **Right answer:** Kofi's files are left alone, and Ama's export either goes to `old` or is refused with a warning. README.md says that Ctrl-E exports "to the test's folder", and `t` is now another test's folder, which is open in another window.
- **What it did:** It said "Wrote review.txt and marks.csv in t." Both files in `t` then had Ama's class, beside an answers.json with Kofi's, and `old` had no exports. Neither window gave a warning, so the wrong class's marks could be handed in. It does the same after one more edit, while its top line says "NOT SAVED, still trying: answers.json was changed by something else".

### For the owner to decide
These look deliberate, or are known gaps, but could hurt a user.
1. **An absent pupil makes the sheet reopen in the middle of the class, where typing overwrites finished rows.** With the key ABCD, type Ama, then Kofi with no answers, then Esi and Yaw, and give the three of them `abcd`. Quit, reopen, and go on with `Abena`, Enter, `abcd`, Enter, `Baaba`, Enter, `abcd`, Enter. The cursor began on Kofi's Q1, so he now has 2/4 from the letters of "Abena". Esi is "Esiabcd" with 0/4 in place of 4/4, Yaw is "Yawabcd", and no warning is left on the screen. Should a sheet reopen past rows that have no answers at all?
2. **Enter clears the warning about a doubled letter, and the row counts.** With the key ABCD, type `Ama`, Enter, `aabcd`, Enter. She has 1/4 in place of 4/4, and nothing on the screen says that a letter was refused. A trainee who's looking at the script won't see the warning in between. A skipped letter does leave its row marked. Should this warning outlast Enter, or ring the bell?
3. **One Up too many from the names lands on Q1's key, where a name rewrites the key with no record.** In the sample class, hold Up and type `Ada`. The first three keys go from BBC to ADA, and the average from 58% to 38%. The screen reports each change and the questions are flagged KEY?, but the review says "None." under both "Rulings" and "Marks to correct", and the old keys are gone after quitting. Should typing over a key ask first, once there are full rows?
4. **On a slow connection, an arrow can be typed as an answer.** The codes for the arrows end in A to D, and a gap of 60 ms inside one is enough, though 30 ms isn't. In the sample class, press Right and Up, then send Esc, wait 0.1 s, and send `[A`, which together are Up. Issah Alhassan's Q1 goes from B to A, and his mark from 8/12 to 7/12, with no warning left on the screen. I saw this only when I made the gap myself. Will anyone use the program over SSH?
5. **Redo leaves the cursor on the letter that it brought back, so the next letter replaces it.** In a new test's key row, `abc`, Ctrl-Z, Ctrl-Y and `d` give the key ABD. Undoing a Backspace does the same. In a pupil's row it's caught, as a row that ends short. Should the cursor move past that letter?
