// The help page, and the keys that open and close it.
import ./keyboard { down, enter, esc, every_f1, f1, home, page_up, right, up }
import ./sheet { Sheet }
import ./window { least_height, least_width, lines_after, smallest, window_after }

test "the help fits a usual terminal, and keys typed there don't reach the grid" {
  lines = lines_after(Sheet.new(), "a?b")
  expect lines[1].starts_with("Type the key") and lines[22].starts_with("A flag is a reason")
  expect lines_after(Sheet.new(), "a?b{esc}c")[2] == "Key A C _ Mark"
}

test "the help gives the size of the groups, and the responses that a doubt needs" {
  words = window_after(Sheet.new(), f1).words()
  expect words.contains("the top and bottom 27% on") and words.contains("Needs 20 responses.")
}

test "wherever the cursor is, the line of keys names a key that opens the help, and so does F1" {
  keys = "ab{enter}{enter}c{home}"
    + up.repeat(each(0..=1))
    + down.repeat(each(0..=1))
    + right.repeat(each(0..=3))
  named = lines_after(Sheet.new(), keys)[23].cut_text(" help").0
  expect lines_after(Sheet.new(), keys + named.replace("F1", f1)).has("Press Esc to go back.")

  for sent in every_f1 {
    expect lines_after(Sheet.new(), keys + sent).has("Press Esc to go back.")
  }
}

test "a name can have a question mark, and the help opens by F1, or by ? in the key row" {
  keys = "abcdabcd{enter}Ama{enter}ab?dabcd{enter}Abena Darko{enter}bbbbbbbb{enter}Kofi ?{enter}abcdabcd?{enter}"
  lines = lines_after(Sheet.new(), keys)
  expect lines[6] == "3 Kofi ? A B C D A B C D 8/8"
  expect lines_after(Sheet.new(), keys + f1).has("Press Esc to go back.")
  expect lines_after(Sheet.new(), keys + f1 + esc) == lines
  expect lines_after(Sheet.new(), keys + page_up + each("?", f1)).has("Press Esc to go back.")
}

test "typing on after F1 by a slip stays in the help, and Esc goes back to the same cell" {
  keys = "abcd{enter}Ama{enter}a{f1}bcd{enter}Baaba{enter}?"
  expect lines_after(Sheet.new(), keys).has("Press Esc to go back.")
  expect lines_after(Sheet.new(), keys + esc)[4] == "1 Ama A · · · 3 to type"
  expect lines_after(Sheet.new(), keys + "{esc}bcd")[4] == "1 Ama A B C D 4/4"
}

test "in the smallest window's help, Ctrl-A has a line to itself with what it does" {
  lines = window_after(Sheet.new(), "abcd{enter}{f1}", smallest).lines()
  expect lines.has("Ctrl-A accept a second answer")
}

test "in any window that has the help, each key is beside what it does, and nothing is cut" {
  var window = window_after(Sheet.new(), f1, (each(least_width..=100), least_height))
  var lines = window.lines()
  for _ in 0..19 {
    window.press(down)
    lines.append(window.lines())
  }

  for entry in [
    "A to E an answer",
    "Space or - left blank, or spoilt",
    "Enter on to the next pupil",
    "Backspace take back a letter",
    "Delete empty a cell",
    "Arrows, Home, End move about",
    "Page Up, Page Down move by a page",
    "Ctrl-K correct a key, on the record",
    "Ctrl-A accept a second answer",
    "Ctrl-W withdraw or restore a question",
    "Ctrl-F go to the next flagged question",
    "Ctrl-L list the marks to correct",
    "Ctrl-E export review.txt and marks.csv",
    "Ctrl-D remove a row, or a key's question",
    "Ctrl-Z undo, and Ctrl-Y to redo",
    "Ctrl-Q quit",
  ] {
    expect lines.any(line => line.contains(entry))
  }

  expect not lines.any(line => line.contains("…"))
  expect window.words().contains("Nothing is changed for you.")
}
