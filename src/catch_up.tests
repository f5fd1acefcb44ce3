import io
import ./examples { likely_class, model_mark, sample_class, sheet_of, squeezed }
import ./keyboard { ctrl_e, ctrl_f, ctrl_k, ctrl_q, ctrl_w, enter, left, right }
import ./main
import ./program { save_quiz }
import ./review
import ./sheet { Question }
import ./storage

with main

fn lines(sheet: Sheet) -> List<Text> { write(sheet).lines().map(line => squeezed(line)) }

// Pupils with no names, who have these marks out of six and blanks for the rest.
fn class_with(marks: [Size]) -> Sheet {
  rows = marks.map(earned => "ABCDAB"[..earned].pad_end(6, '-'))
  sheet_of("ABCDAB", rows.map(row => row[..]))
}

test "eight pupils all have a place, even if they tie" {
  expect lines(class_with([2; 8])) == [1, 2, 3, 4, 5, 6, 7, 8].map(row => "{row} 2/6")
}

test "a tie for the last place is left out whole, and a higher mark doesn't take its place" {
  expect lines(class_with([1, 0, 0, 0, 2, 0, 0, 0, 0, 1])) == [
    "2 0/6",
    "3 0/6",
    "4 0/6",
    "6 0/6",
    "7 0/6",
    "8 0/6",
    "9 0/6",
    "3 more pupils are under half marks.",
  ]
}

test "if nine share the lowest mark, nobody has a place, and they're all counted" {
  expect lines(class_with([0; 9])) == ["9 more pupils are under half marks."]
}

test "a second answer can lift a pupil out of the group" {
  var sheet = sheet_of("ABC", ["AD-", "A--"])
  expect lines(sheet) == ["1 1/3", "2 1/3"]
  _ = sheet.apply(:set_question(1, Question { key: :b, second: :d }))
  expect lines(sheet) == ["2 1/3"]
}

test "a name that's longer than the page is wide isn't cut" {
  name = each("Ɛ", "界").repeat(120)
  var sheet = class_with([0])
  _ = sheet.apply(:rename(0, name))
  expect lines(sheet) == ["1 {name} 0/6"]
}

// The section, worked out from README.md by giving out the places a whole mark at a time.
fn model_lines(sheet: Sheet) -> List<Text> {
  var entries = List<(Int, Text)>(), waiting = 0
  for level in 0..=sheet.questions.size {
    var tie = List<(Int, Text)>()
    for row, pupil in sheet.pupils {
      (earned, out_of) = model_mark(sheet, pupil, with_rulings: true)
      if earned == level and earned < out_of - earned and pupil.untyped_count() == 0 {
        tie.push((row, "{row + 1} {pupil.name} {earned}/{out_of}"))
      }
    }

    if waiting == 0 and entries.size + tie.size <= 8 {
      entries.append(tie)
    } else {
      waiting += tie.size
    }
  }

  var section = entries.sorted().map(entry => entry.1)
  if section.is_empty() and waiting == 0 { section.push("None.") }
  if waiting == 1 { section.push("1 more pupil is under half marks.") }
  if waiting > 1 { section.push("{waiting} more pupils are under half marks.") }
  section
}

test "the group for any class agrees with a slow model" (seed: u64) {
  sheet = likely_class(seed)
  expect lines(sheet) == model_lines(sheet)
}

// Runs the program, types the keys and exports.
fn catch_up_after(keys: Str) -> List<Text> {
  Stdin.after(1s, "{keys}{ctrl_e}{ctrl_q}")
  expect main.main() == 0
  review.section(io.read_text("quiz/review.txt"), "Catch-up group")
}

test "the sample class's catch-up group follows a corrected key, and then a withdrawal" {
  run_as_written()
  save_quiz(sample_class())
  expect catch_up_after("{ctrl_f}{ctrl_f}{ctrl_k}a") == [
    "2 Nii Boateng 3/12",
    "10 Kwame Agyei 3/12",
    "18 Dzifa Tetteh 5/12",
    "23 Issah Asante 5/12",
    "25 Selorm Agbeko 3/12",
    "26 Kwesi Agbeko 5/12",
    "27 Fuseini Alhassan 4/12",
    "31 Fuseini Boateng 4/12",
  ]

  // The first flag is on Q2.
  expect catch_up_after(ctrl_f + ctrl_w) == [
    "2 Nii Boateng 2/11",
    "10 Kwame Agyei 2/11",
    "18 Dzifa Tetteh 4/11",
    "23 Issah Asante 4/11",
    "25 Selorm Agbeko 2/11",
    "26 Kwesi Agbeko 4/11",
    "27 Fuseini Alhassan 3/11",
    "31 Fuseini Boateng 3/11",
    "7 more pupils are under half marks.",
  ]
}

test "the catch-up group has only full rows under half marks, and nobody if the test is out of 0" {
  run_as_written()
  rows = "Ama{enter}abcdab{enter}Kofi{enter}ab----{enter}Esi{enter}a-----{enter}Yaw{enter}abc---{enter}{enter}------{enter}Abena{enter}ba"
  expect catch_up_after("abcdab{enter}{rows}") == ["2 Kofi 2/6", "3 Esi 1/6", "5 0/6"]

  // Each run opens at Abena's Q3.
  expect catch_up_after(right + (right + ctrl_w).repeat(2)) == ["3 Esi 1/4", "5 0/4"]
  expect catch_up_after(right + ctrl_w + (left + ctrl_w).repeat(3)) == ["None."]
  expect storage.load("quiz").questions.all(question => question.is_withdrawn)
}

test "with nine under half marks, the catch-up group's places go to the lowest eight" {
  run_as_written()
  rows = [1, 2, 0, 6, 1, 1, 0, 1, 0, 1].map(
    marks => "{enter}{enter}" + "abcdab"[..marks].pad_end(6, '-')
  )
  expect catch_up_after("abcdab" + rows.join("")) == [
    "1 1/6",
    "3 0/6",
    "5 1/6",
    "6 1/6",
    "7 0/6",
    "8 1/6",
    "9 0/6",
    "10 1/6",
    "1 more pupil is under half marks.",
  ]
}
