import extra/tui
import ./examples { likely_class, model_mark, sample_class, sheet_of, squeezed }
import ./keyboard {
  backspace, ctrl_a, ctrl_d, ctrl_f, ctrl_k, ctrl_l, ctrl_w, ctrl_z, delete, down, enter, esc,
  right, tab, up,
}
import ./rulings { corrected_twice }
import ./window { Window, least_height, least_width, lines_after, window_after }

test "with no rulings there's nothing to correct" {
  expect lines(each(Sheet.new(), sheet_of("AB", ["AC", "--"])), 78) == ["None."]
}

test "the new total and the unfinished rows are given even if there are no entries" {
  var sheet = sheet_of("AB", ["AC", "A.", ".B"])
  _ = sheet.apply(:set_question(1, Question { key: :b, is_withdrawn: true }))
  expect lines(sheet, 78)
    == ["The test is now out of 1, not 2.", "None.", "This list left out 2 unfinished rows."]
}

test "a gain and a loss that cancel are both listed, and a long entry wraps between its parts" {
  var sheet = sheet_of("AB", ["AC", "AC"])
  _ = sheet.apply(:rename(1, "Akosua Frimpomaa Asante"))
  _ = sheet.apply(:set_question(0, Question { key: :d, corrected_from: :a }))
  _ = sheet.apply(:set_question(1, Question { key: :b, second: :c }))
  expect lines(sheet, 21) == [
    "1 1/2 to 1/2 Q1 -1,",
    "  Q2 +1",
    "2 Akosua Frimpomaa",
    "  Asante 1/2 to 1/2",
    "  Q1 -1, Q2 +1",
  ]
}

test "a name that's longer than a row isn't cut" {
  name = each("Ɛ", "界").repeat(120)
  var sheet = sheet_of("A", ["B"])
  _ = sheet.apply(:rename(0, name))
  _ = sheet.apply(:set_question(0, Question { key: :a, second: :b }))
  rows = lines(sheet, 48)
  expect rows.all(row => tui.display_width(row) <= 48)
  expect rows.join("").replace(" ", "") == "1{name}0/1to1/1Q1+1"
}

// The list on one line, worked out from README.md and NOTES.md by marking one question at a time.
fn model_list(sheet: Sheet) -> Text {
  var parts = List<Text>()
  for row, pupil in sheet.pupils {
    if pupil.answers.has(:untyped) { continue }
    var changes = List<Text>()
    for column, question in sheet.questions {
      alone = Sheet.of([question], []) else panic("it has no rows")
      script = sheet_of("A", [pupil.answers[column].symbol]).pupils[0]
      gain = model_mark(alone, script, true).0 - model_mark(alone, script, false).0
      if gain == 1 { changes.push("Q{column + 1} +1") }
      if gain == -1 { changes.push("Q{column + 1} -1") }
    }

    if changes.is_empty() { continue }
    (was, now) = (model_mark(sheet, pupil, false), model_mark(sheet, pupil, true))
    parts.push("{row + 1} {pupil.name} {was.0}/{was.1} to {now.0}/{now.1} {changes.join(", ")}")
  }

  if parts.is_empty() { parts.push("None.") }
  total = sheet.questions.size
  withdrawn = sheet.questions.count(question => question.is_withdrawn)
  if withdrawn > 0 {
    parts.insert(0, "The test is now out of {total - withdrawn}, not {total}.")
  }

  unfinished = sheet.pupils.count(pupil => pupil.answers.has(:untyped))
  if unfinished == 1 { parts.push("This list left out 1 unfinished row.") }
  if unfinished > 1 {
    parts.push("This list left out {unfinished} unfinished rows.")
  }

  parts.join(" ")
}

test "the list for any class agrees with a slow model, and fits its width" (seed: u64, extra: u8) {
  sheet = likely_class(seed)
  width = 30 + extra % 50
  rows = lines(sheet, width)
  expect squeezed(rows.join(" ")) == model_list(sheet)
  expect rows.all(row => row.size <= width)
}

// The lines of the list of marks to correct, in a window that's tall enough for all of them.
fn list_after(take sheet: Sheet, keys: Str) -> List<Text> {
  shown = window_after(sheet, keys + ctrl_l, (80, 50)).lines()
  expect shown[1] == "Marks to correct"
  shown[2..49].filter(line => not line.is_empty())
}

test "the first key can be accepted so that nobody loses, and correcting back ends it all" {
  corrected = "{ctrl_f}{ctrl_f}{ctrl_k}a"
  entries = list_after(sample_class(), corrected)
  expect entries.size == 24 and entries.has("5 Selorm Alhassan 10/12 to 11/12 Q4 +1")
  expect entries.has("8 Efua Ansah 10/12 to 9/12 Q4 -1")

  accepted = "{corrected}{ctrl_a}d"
  expect lines_after(sample_class(), accepted)[2] == "Key B B C D>A+D A A D C Mark Was"
  gains = list_after(sample_class(), accepted)
  expect gains.size == 17 and gains.all(entry => entry.ends_with("/12 Q4 +1"))

  back = "{accepted}{ctrl_k}d"
  expect lines_after(sample_class(), back)[2] == "Key B B C D A A D C Mark"
  expect list_after(sample_class(), back) == ["None."]
  expect lines_after(sample_class(), back + ctrl_z)[2] == "Key B B C D>A+D A A D C Mark Was"
}

test "the list follows each kind of ruling, and names no key that was only mended" {
  (ama, kofi) = ("1 Ama 4/4 to 3/4 Q1 -1", "2 Kofi 3/4 to 4/4 Q1 +1")
  left_out = "This list left out 1 unfinished row."
  expect list_after(Sheet.new(), corrected_twice) == [ama, kofi, "3 Esi 3/4 to 2/4 Q1 -1", left_out]
  expect list_after(Sheet.new(), "{corrected_twice}{up}c{right}c")
    == ["1 Ama 3/4 to 2/4 Q1 -1", "2 Kofi 2/4 to 3/4 Q1 +1", "3 Esi 2/4 to 1/4 Q1 -1", left_out]

  accepted = "{corrected_twice}{right}{right}{ctrl_a}a"
  expect list_after(Sheet.new(), accepted)
    == [ama, kofi, "3 Esi 3/4 to 3/4 Q1 -1, Q3 +1", "4 Yaw 1/4 to 2/4 Q3 +1", left_out]

  // Correcting a question that's withdrawn moves no mark.
  expect list_after(Sheet.new(), "{accepted}{right}{ctrl_w}" + each("", "{ctrl_k}a")) == [
    "The test is now out of 3, not 4.",
    "1 Ama 4/4 to 2/3 Q1 -1, Q4 -1",
    "2 Kofi 3/4 to 3/3 Q1 +1, Q4 -1",
    "3 Esi 3/4 to 2/3 Q1 -1, Q3 +1, Q4 -1",
    "4 Yaw 1/4 to 2/3 Q3 +1",
    left_out,
  ]
}

test "nothing that's typed in the list reaches the grid, and no prompt waits behind it" {
  typed = each(
    "abc",
    "{enter}abc",
    "{backspace}{delete}{ctrl_d}{ctrl_z}{ctrl_w}{ctrl_k}d",
    "?{ctrl_l}a{tab}{up}",
  )
  keys = corrected_twice + each("", ctrl_k, ctrl_a) + "{ctrl_l}{typed}{esc}"
  expect lines_after(Sheet.new(), keys)[..22] == lines_after(Sheet.new(), corrected_twice)[..22]
  expect not lines_after(Sheet.new(), keys)[22].contains("Type its letter")
}

test "in a narrow window, the list scrolls to its end and no entry is cut" {
  var window = Window.new(sample_class(), (each(least_width..=56), least_height))
  window.press("{right}{ctrl_w}".repeat(12) + ctrl_l)
  var pages = List<Text>()
  for _ in 0..80 {
    pages.push(window.words())
    window.press(down)
  }

  expect pages[0].contains("Marks to correct The test is now out of 0, not 12. 1 Kojo Boateng ")
  expect pages.any(
    page => page.contains(
      " 17 Esi Agyei 11/12 to 0/0 Q1 -1, Q2 -1, Q3 -1, Q5 -1, Q6 -1, Q7 -1, Q8 -1, Q9 -1, Q10 -1, Q11 -1, Q12 -1 18 "
    )
  )
  expect pages[79].contains(" 32 Issah Alhassan 8/12 to 0/0 ")
    and pages[79].contains("Q12 -1 Arrows")
  expect not pages.any(page => page.contains("…"))
}
