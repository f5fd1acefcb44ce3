import ./examples { likely_class, model_mark, sample_class, sheet_of }
import ./sheet { Question }

test "a test with no pupils has just the byte-order mark and the header" {
  expect write(Sheet.new()) == "\u{feff}Row,Pupil,Mark,Out of,Percent,Position\n"
}

test "only a name with a comma or a double quote is quoted" {
  var sheet = sheet_of("A", ["A", "A", "B", "."])
  for row, name in [`Kwame "KK" Addo`, "Addo, Nii", "Ɛfua N'Dri ", "-"] {
    _ = sheet.apply(:rename(row, name))
  }

  expect write(sheet).lines()[1..] == [
    `1,"Kwame ""KK"" Addo",1,1,100,1`,
    `2,"Addo, Nii",1,1,100,1`,
    "3,Ɛfua N'Dri ,0,1,0,3",
    "4,-,,,,",
  ]
}

test "a test that's out of 0 has no percents, and everyone is first" {
  var sheet = sample_class()
  for column in 0..12 {
    _ = sheet.apply(:set_question(column, Question {
      ..sheet.questions[column],
      is_withdrawn: true,
    }))
  }

  expect write(sheet).lines()[17] == "17,Esi Agyei,0,0,,1"
}

test "each pupil of any class has a line, with today's mark and its place in the sorted marks" (
  seed: u64,
) {
  sheet = likely_class(seed)
  best_first = sheet.pupils
    .filter(pupil => not pupil.answers.has(:untyped))
    .map(pupil => model_mark(sheet, pupil, with_rulings: true).0)
    .sorted_by(earned => -earned)
  lines = write(sheet).lines()
  expect lines.size == sheet.pupils.size + 1
  for row, pupil in sheet.pupils {
    (earned, out_of) = model_mark(sheet, pupil, with_rulings: true)
    ending = if pupil.answers.has(:untyped) {
      ",,,"
    } else {
      percent = if out_of == 0 { "" } else { "{(F64(earned * 100) / F64(out_of)).round()}" }
      "{earned},{out_of},{percent},{1 + (best_first.find(earned) else panic("it's a full row"))}"
    }

    expect lines[row + 1] == "{row + 1},{pupil.name},{ending}"
  }
}
