// The mark list that's exported, for a spreadsheet.
import csv
import ./sheet { Sheet, highest_mark, mark }
import ./wording

// Without this, a spreadsheet that opens the file by a double click garbles Ɛ and ɔ.
const byte_order_mark = "\u{feff}"

pub fn write(sheet: Sheet) -> Text {
  out_of = highest_mark(sheet.questions)
  class_marks = sheet.full_rows().map(pupil => mark(sheet.questions, pupil.answers))

  // The writer for people would alter some names, and the school needs them as they were typed.
  var file = csv.Writer.for_programs(',', line_ending: :lf)
  file.write_row(["Row", "Pupil", "Mark", "Out of", "Percent", "Position"])
  for row, pupil in sheet.pupils {
    if not pupil.is_full() {
      file.write_row(["{row + 1}", pupil.name, "", "", "", ""])
      continue
    }

    earned = mark(sheet.questions, pupil.answers)
    percent = if out_of == 0 { "" } else { "{wording.rounded_percent(earned, out_of)}" }
    position = 1 + class_marks.count(other => other > earned)
    file.write_row(["{row + 1}", pupil.name, "{earned}", "{out_of}", percent, "{position}"])
  }

  byte_order_mark + file.take_text()
}
