# Reviews

## 2027-01-07, at bb6d415

### What I tried
All of it was typed into the built program, on a terminal.
- 200 random classes of 1 to 60 pupils, many with large ties, under random edits, rulings, undo and redo. marks.csv, the marks to correct, the catch-up group, the groups' counts for A to D and the KEY? flags all agreed with a separate model. Undoing everything gave back the first keys and answers.
- 500 pupils and 60 questions, typed in one sitting, at 4.7 ms a key. A test with no questions. A window of 50 by 20.
- Names with Ɛ, accents, emoji, commas, quotes, only spaces, or 126 characters, and names such as "None." and "Q4 +1". Pastes, and other terminals' key codes.
- An answers.json that's cut short, empty, doubled, invalid, linked, deleted or replaced. A folder that's renamed in use, or opened twice through a link. Pipes, SIGTERM, SIGHUP and SIGKILL.

### Bugs
**1. Quitting loses the work, with no warning, if answers.json was deleted or replaced after the last edit.**
- **Input:** Run `tmp/main t` on a new folder. Type `abcd`, Enter, `Ama`, Enter, `abcd`, Enter, and wait a second. From another window, run `rm t/answers.json`, or `cp sample/answers.json t/`. Press Ctrl-Q.
- **Right answer:** After the `rm`, the sheet is saved again. After the `cp`, the other file is left alone, the sheet is printed, and the exit code is 1. NOTES.md says that work is saved "again on leaving", and its rule 7 is "my work is saved or I'm told that it isn't". The program still has the sheet, and may have the only copy.
- **What it did:** In both cases it showed Ama's row with no warning, printed nothing and exited with 0. After the `rm`, the folder was empty, and reopened as a new test. After the `cp`, Ama was nowhere on disk. A Ctrl-E before quitting gives no warning either. One more edit after the `cp` does bring up NOT SAVED.

### For the owner to decide
These look deliberate, or are known gaps, but could hurt a user.
1. **A tie can empty the catch-up group** (the open question in NOTES.md). With nine pupils on 0/4, it names nobody, and says only "9 more pupils are under half marks." With one on 0/4 and eight on 1/4, it names one. The sample class, as it comes, gets seven places filled and two pupils left out. Should the spare places be filled, or the tied pupils at least be named?
2. **Typing runs on through the help, since Enter closes it.** With the key ABCD, type `Ama`, Enter, `a`, F1 by a slip, `bcd`, Enter, `Baaba`, Enter. Ama's row becomes A B A A, from the next pupil's name, and counts as 2/4 in place of 4/4. In a new test's key row, `ab?d`, Enter, `Ada`, Enter gives the key ABADA. Should only Esc close the help, as with the marks to correct?
3. **After a refused Ctrl-A or Ctrl-K, the next key is ordinary typing, and clears the warning.** On Ama's name, Ctrl-K and `b` rename her "Amab". At the end of her row, Ctrl-A and Backspace empty her last answer, so that she no longer counts. README.md called it proved that this key changes no pupil, which holds only in a question's column.
4. **Ctrl-K stays open across the help.** In a pupil's Q2, Ctrl-K, F1, Esc, Tab and `c` correct the key to C, though the Esc may have been meant to cancel.
5. **Ctrl-D doesn't ask, and undo ends with the session.** In the key row, Ctrl-D and Ctrl-Q remove a question and everyone's answers to it for good.
