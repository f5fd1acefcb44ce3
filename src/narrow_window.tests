// The grid in a window that's narrow, or too small. help.tests and marks_to_correct.tests try their
// own pages in one.
import ./analysis
import ./app { App }
import ./examples { class_of, likely_class, sample_class, sheet_of }
import ./keyboard { ctrl_a, ctrl_k, ctrl_w, end, enter, esc, home, page_up, right, up }
import ./sheet { Question, Sheet }
import ./view { Screen }
import ./window { Window, least_height, least_width, smallest, window_after }
import ./wording

test "a window that's too small says so, and takes no answers" {
  window = window_after(Sheet.new(), "abc", each((49, 24), (80, 19)))
  expect window.frame.text().contains("make the window")
  expect window.screen.app.sheet == Sheet.new()
}

test "a window that's too small still says that the work isn't saved" {
  unsaved = Screen { app: App.new(Sheet.new()), save_problem: "the disk is full" }
  expect Window.showing(unsaved, (49, 19)).frame.text().contains("NOT SAVED")
}

test "the smallest window has the whole hint, and whole entries in the line of keys" {
  expect window_after(Sheet.new(), "abcd{enter}", smallest)
    .words()
    .contains("Type the pupil's name, if you like, then press Enter.")
  expect window_after(Sheet.new(), "abcd{enter}", smallest).frame.text().lines()[19].trim()
    == "F1 help  ^Q quit  ^A accept 2nd  (^ is Ctrl)"
}

test "the smallest window still says that a key wasn't checked, and how to change a second answer" {
  sheet = class_of("AAA", "AABC", "ABD")
  expect window_after(sheet, enter, smallest)
    .words()
    .contains("Too few responses to check the key.")
  expect window_after(sheet, "{enter}{ctrl_a}b{ctrl_a}c", smallest)
    .words()
    .contains("Ctrl-A, then Backspace.")
}

test "the widest keys stand apart in the smallest window, wherever the cursor is" {
  var sheet = sheet_of("AAA", ["ADB"])
  for column in 0..3 {
    _ = sheet.apply(:set_question(column, Question { key: :a, corrected_from: :d, second: :b }))
  }

  lines = window_after(sheet, page_up.repeat(2) + right.repeat(each(0..3)), smallest).lines()
  expect lines[2] == "Key D>A+B D>A+B D>A+B Mark Was"
  expect lines[4] == "1 A d B 2/3 1/3"
}

test "a doubted key names Ctrl-K at any width, even beside a notice or a prompt" {
  sheet = each(sample_class(), class_of("B".repeat(150), "", "A".repeat(150)))
  to_doubted_key = right.repeat(if sheet == sample_class() { 4 } else { 1 })
  var window = window_after(sheet, to_doubted_key + each(esc, "x", ctrl_a), smallest)
  for width in least_width..=130 {
    window.resize((width, least_height))
    expect window.words().contains(" be correct? Ctrl-K corrects the key.")
  }
}

test "in any window that has the grid, the hint is whole, and the line of keys has help and quit" {
  // With an E, the counts take the most rows.
  sheet = class_of("AAA", "AABC", each("ABD", "ABE"))
  (width, height) = (each(least_width..=82), each(least_height..=least_height + 2))
  var window = Window.new(sheet, (width, height))

  // These go to each kind of place, and then give the longest prompt and a long notice.
  steps: List<(Text, Text)> = [
    ("", "Type the pupil's name, if you like, then press Enter."),
    (enter, "Type the letter that the pupil chose, or Space for a blank."),
    (end, "Press Enter for the next pupil."),
    (page_up.repeat(11), "Type the correct letter for each question in turn, then press Enter."),
    (home, "Type a letter to change this question's key."),
    ("{ctrl_a}b{ctrl_a}", "Q1 has the second answer B. Backspace drops it, and Esc keeps it."),
    ("c", "Not changed. To accept C, first drop B with Ctrl-A, then Backspace."),
  ]

  for (keys, expected) in steps {
    window.press(keys)
    expect window.words().contains(expected)

    lines = window.frame.text().lines()
    entries = lines[height - 1].trim().split_text("  ").list()
    expect entries[0] is "F1 help" | "? help" and entries[1] == "^Q quit"
    known = ["^A accept 2nd", "^W withdraw", "^E export", "^Z undo", "(^ is Ctrl)"]
    expect entries[2..].all(entry => known.has(entry))
    if width >= 80 { expect entries[2..] == known }

    // The room for those doesn't cost the grid its cursor or its verdicts.
    expect lines.any(line => line.starts_with("Checkup  "))
    expect window.frame.runs()[..height - 3].any(row => row.any(run => run.style.reverse))
  }
}

type RulingKey = Int where 0 <= it < 9

test "in any window that has the grid, the finding and the notice are shown in full" (
  seed: u64,
  keys: List<RulingKey>,
  extra_width: u8,
) {
  var window = Window.new(likely_class(seed), (least_width + extra_width % 40, least_height))
  for key in keys.first_items(10) {
    window.press([enter, up, right, ctrl_a, ctrl_k, ctrl_w, "a", "e", "x"][key])
    words = window.words()
    if window.screen.app.question_at_cursor() is some(column) {
      expect words.contains(wording.finding(analysis.examine(window.screen.app.sheet, column)))
    }

    if window.screen.app.notice is some(notice) { expect words.contains(notice.text) }
    if window.screen.app.mode is not :typing | :stopped {
      expect words.contains("Esc keeps it.") or words.contains("Esc to cancel.")
    }
  }
}
