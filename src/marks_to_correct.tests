import extra/tui
import ./examples { likely_class, model_mark, sheet_of, squeezed }

test "with no rulings there's nothing to correct" {
  expect lines(each(Sheet.new(), sheet_of("AB", ["AC", "--"])), 78) == ["None."]
}

test "the new total and the unfinished rows are given even if there are no entries" {
  var sheet = sheet_of("AB", ["AC", "A.", ".B"])
  _ = sheet.apply(:set_question(1, Question { key: :b, is_withdrawn: true }))
  expect lines(sheet, 78)
    == ["The test is now out of 1, not 2.", "None.", "This list left out 2 unfinished rows."]
}

test "a gain and a loss that cancel are both listed, and a long entry wraps between its parts" {
  var sheet = sheet_of("AB", ["AC", "AC"])
  _ = sheet.apply(:rename(1, "Akosua Frimpomaa Asante"))
  _ = sheet.apply(:set_question(0, Question { key: :d, corrected_from: :a }))
  _ = sheet.apply(:set_question(1, Question { key: :b, second: :c }))
  expect lines(sheet, 21) == [
    "1 1/2 to 1/2 Q1 -1,",
    "  Q2 +1",
    "2 Akosua Frimpomaa",
    "  Asante 1/2 to 1/2",
    "  Q1 -1, Q2 +1",
  ]
}

test "a name that's longer than a row isn't cut" {
  name = each("Ɛ", "界").repeat(120)
  var sheet = sheet_of("A", ["B"])
  _ = sheet.apply(:rename(0, name))
  _ = sheet.apply(:set_question(0, Question { key: :a, second: :b }))
  rows = lines(sheet, 48)
  expect rows.all(row => tui.display_width(row) <= 48)
  expect rows.join("").replace(" ", "") == "1{name}0/1to1/1Q1+1"
}

// The list on one line, worked out from the ticket's words by marking one question at a time.
fn model_list(sheet: Sheet) -> Text {
  var parts = List<Text>()
  for row, pupil in sheet.pupils {
    if pupil.answers.has(:untyped) { continue }
    var changes = List<Text>()
    for column, question in sheet.questions {
      alone = Sheet.of([question], []) else panic("it has no rows")
      script = sheet_of("A", [pupil.answers[column].symbol]).pupils[0]
      gain = model_mark(alone, script, true).0 - model_mark(alone, script, false).0
      if gain == 1 { changes.push("Q{column + 1} +1") }
      if gain == -1 { changes.push("Q{column + 1} -1") }
    }

    if changes.is_empty() { continue }
    (was, now) = (model_mark(sheet, pupil, false), model_mark(sheet, pupil, true))
    parts.push("{row + 1} {pupil.name} {was.0}/{was.1} to {now.0}/{now.1} {changes.join(", ")}")
  }

  if parts.is_empty() { parts.push("None.") }
  total = sheet.questions.size
  withdrawn = sheet.questions.count(question => question.is_withdrawn)
  if withdrawn > 0 {
    parts.insert(0, "The test is now out of {total - withdrawn}, not {total}.")
  }

  unfinished = sheet.pupils.count(pupil => pupil.answers.has(:untyped))
  if unfinished == 1 { parts.push("This list left out 1 unfinished row.") }
  if unfinished > 1 {
    parts.push("This list left out {unfinished} unfinished rows.")
  }

  parts.join(" ")
}

test "the list for any class agrees with a slow model, and fits its width" (seed: u64, extra: u8) {
  sheet = likely_class(seed)
  width = 30 + extra % 50
  rows = lines(sheet, width)
  expect squeezed(rows.join(" ")) == model_list(sheet)
  expect rows.all(row => row.size <= width)
}
