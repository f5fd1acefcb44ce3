// How corrections, second answers and withdrawals look on the screen.
import ./examples { sample_class, sheet_of }
import ./keyboard {
  ama_and_kofi, backspace, ctrl_a, ctrl_f, ctrl_k, ctrl_w, enter, home, left, pasted, right, up,
}
import ./sheet { Sheet }
import ./window { lines_after, smallest, window_after }

test "after a ruling, each mark is shown beside what it was" {
  sheet = sheet_of("AB", ["AB", "CB"])
  expect lines_after(sheet, "{enter}{ctrl_a}")[22].starts_with("Second answer for Q1?")
  accepted = lines_after(sheet, "{enter}{ctrl_a}c")
  expect accepted[2] == "Key A+C B _ Mark Was"
    and accepted[4..6] == ["1 A B 2/2 2/2", "2 C B 2/2 1/2"]
  expect lines_after(sheet, "{enter}{ctrl_a}c{ctrl_a}")[22]
    == "Q1 has the second answer C. Backspace drops it, and Esc keeps it."
  withdrawn = lines_after(sheet, "{enter}{ctrl_w}")
  expect withdrawn[4..6] == ["1 A B 1/1 2/2", "2 c B 1/1 1/2"] and withdrawn[19] == "Checkup out"
}

test "a reply that makes no ruling says why, and leaves the sheet and the cursor" {
  var window = window_after(Sheet.new(), ama_and_kofi + enter)
  start = copy window.screen.app
  replies: List<(Text, Text)> = [
    ("{ctrl_k}a", "Q1's key is already A."),
    ("{ctrl_a}a", "Q1 already accepts A."),
    ("{ctrl_k}x", "A key is a letter from A to E. Nothing was changed."),
    ("{ctrl_a}x", "A second answer is a letter from A to E. Nothing was changed."),
    (ctrl_a + up, "Nothing was changed."),
  ]

  for (keys, expected) in replies {
    window.press(keys)
    expect window.message() == expected
    expect window.screen.app.sheet == start.sheet and window.screen.app.cursor == start.cursor
  }
}

test "restoring the only withdrawn question takes the Was column away" {
  window = window_after(Sheet.new(), ama_and_kofi + enter + ctrl_w + ctrl_w)
  expect window.message() == "Q1 counts again. Marks: 1 up, 0 down. Average: 100% to 75%."
  expect window.lines()[2] == "Key A B _ Mark"
  expect window.lines()[4..6] == ["1 Ama A B 2/2", "2 Kofi c B 1/2"]
}

test "a paste in place of a second answer changes nothing, and says so" {
  lines = lines_after(sheet_of("AB", ["AB"]), "{enter}{ctrl_a}" + pasted("c"))
  expect lines[2] == "Key A B _ Mark" and lines.has("Pasted text isn't read. Please type it.")
}

// Four full rows and an unfinished one. Q1 is corrected to C and then to B, from Ama's row.
pub const corrected_twice = "abcd{enter}Ama{enter}abcd{enter}Kofi{enter}bbcd{enter}Esi{enter}abad{enter}Yaw{enter}cbaa{enter}Addo, Nii{enter}ab"
  + "{up}{up}{up}{up}{left}{left}{ctrl_k}c{ctrl_k}b"

test "a key that's corrected twice shows its first letter, and each mark what it was" {
  lines = lines_after(Sheet.new(), corrected_twice)
  expect lines[2] == "Key A>B B C D _ Mark Was"
  expect lines[4..6] == ["1 Ama a B C D 3/4 4/4", "2 Kofi B B C D 4/4 3/4"]
  expect lines_after(Sheet.new(), corrected_twice + ctrl_k)[22]
    == "Correct key for Q1? Type its letter, or Esc to cancel."
}

test "in the key row, a corrected key points to Ctrl-K, and any other is mended with no record" {
  keys = corrected_twice + up
  expect lines_after(Sheet.new(), keys)[22] == "This key was corrected. Ctrl-K corrects it again."
  expect window_after(Sheet.new(), keys + "c").text_at_cursor() == "A>B"
  expect window_after(Sheet.new(), keys + "c", smallest).words().contains("Not changed. Use Ctrl-K")

  lines = lines_after(Sheet.new(), keys + "c{right}c")
  expect lines[2] == "Key A>B C C D _ Mark Was" and lines[4] == "1 Ama a b C D 2/4 3/4"
}

test "Ctrl-K changes nothing without a new letter, and is refused on a name" {
  keys = corrected_twice + ctrl_k + each("x", backspace, "b", pasted("c"))
  expect lines_after(Sheet.new(), keys)[..22] == lines_after(Sheet.new(), corrected_twice)[..22]
  expect lines_after(Sheet.new(), corrected_twice + home + ctrl_k)[22]
    == "Move to a question's column first."
}

test "correcting the sample's doubted key moves 24 marks, and settles the question" {
  at_q4 = ctrl_f.repeat(2)
  expect lines_after(sample_class(), at_q4)[20].starts_with("Q4 Check the key")
  lines = lines_after(sample_class(), "{at_q4}{ctrl_k}a")
  expect lines[0] == "Checkup: quiz 32 pupils counted, average 60%"
  expect lines[2].starts_with("Key B B C D>A A ") and lines[19].words().get(4) == "ok"
  expect lines[22] == "Q4 key corrected from D to A. Marks: 17 up, 7 down. Average: 58% to 60%."
  expect lines.any(line => line.starts_with("33 (next pupil)"))
  expect not lines.any(line => line.contains("Ctrl-K"))
}
