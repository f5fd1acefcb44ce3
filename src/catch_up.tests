import ./examples { likely_class, model_mark, sheet_of, squeezed }
import ./sheet { Question }

fn lines(sheet: Sheet) -> List<Text> { write(sheet).lines().map(line => squeezed(line)) }

// Pupils with no names, who have these marks out of six and blanks for the rest.
fn class_with(marks: [Size]) -> Sheet {
  rows = marks.map(right => "ABCDAB"[..right].pad_end(6, '-'))
  sheet_of("ABCDAB", rows.map(row => row[..]))
}

test "eight pupils all have a place, even if they tie" {
  expect lines(class_with([2; 8])) == [1, 2, 3, 4, 5, 6, 7, 8].map(row => "{row} 2/6")
}

test "a tie for the last place is left out whole, and a higher mark doesn't take its place" {
  expect lines(class_with([1, 0, 0, 0, 2, 0, 0, 0, 0, 1])) == [
    "2 0/6",
    "3 0/6",
    "4 0/6",
    "6 0/6",
    "7 0/6",
    "8 0/6",
    "9 0/6",
    "3 more pupils are under half marks.",
  ]
}

test "if nine share the lowest mark, nobody has a place, and they're all counted" {
  expect lines(class_with([0; 9])) == ["9 more pupils are under half marks."]
}

test "a second answer can lift a pupil out of the group" {
  var sheet = sheet_of("ABC", ["AD-", "A--"])
  expect lines(sheet) == ["1 1/3", "2 1/3"]
  _ = sheet.apply(:set_question(1, Question { key: :b, second: :d }))
  expect lines(sheet) == ["2 1/3"]
}

test "a name that's longer than the page is wide isn't cut" {
  name = each("Ɛ", "界").repeat(120)
  var sheet = class_with([0])
  _ = sheet.apply(:rename(0, name))
  expect lines(sheet) == ["1 {name} 0/6"]
}

// The section, worked out from the notes by giving out the places a whole mark at a time.
fn model_lines(sheet: Sheet) -> List<Text> {
  var entries = List<(Int, Text)>(), waiting = 0
  for level in 0..=sheet.questions.size {
    var tie = List<(Int, Text)>()
    for row, pupil in sheet.pupils {
      (earned, out_of) = model_mark(sheet, pupil, with_rulings: true)
      if earned == level and earned < out_of - earned and pupil.untyped_count() == 0 {
        tie.push((row, "{row + 1} {pupil.name} {earned}/{out_of}"))
      }
    }

    if waiting == 0 and entries.size + tie.size <= 8 {
      entries.append(tie)
    } else {
      waiting += tie.size
    }
  }

  var section = entries.sorted().map(entry => entry.1)
  if waiting == 1 { section.push("1 more pupil is under half marks.") }
  if waiting > 1 { section.push("{waiting} more pupils are under half marks.") }
  section
}

test "the group for any class agrees with a slow model" (seed: u64) {
  sheet = likely_class(seed)
  expect lines(sheet) == model_lines(sheet)
}
