// Which scripts to mend: the marks that the rulings have given or taken, question by question.
import ./sheet {
  Answer, Question, Sheet, before_rulings, earned_before_rulings, earns_mark, highest_mark, mark,
  marks_before_rulings, marks_earned,
}
import ./wording
import ./wrapping

pub const title = "Marks to correct"

// A mark that was gained on one question, or lost if `marks` is -1.
data Shift { column: Size, marks: Int }

data Entry { row: Size, before_rulings: Size, now: Size, shifts: List<Shift> }

fn shifts_for(questions: [Question], answers: [Answer]) -> List<Shift> {
  require answers.size == questions.size
  claim lists_every_shift(result, questions, answers)
  claim marks_before_rulings(questions, answers) + result.sum(shift => shift.marks)
    == marks_earned(questions, answers)

  var shifts = List<Shift>()
  for column, question in questions {
    answer = answers[column]
    marks = Int(question.gives_mark(answer)) - Int(answer == question.first_key())
    if marks != 0 { shifts.push(Shift { column, marks }) }
  }

  shifts
}

fn entries(sheet: Sheet) -> List<Entry> {
  // Each entry has its own pupil's marks and questions, and they add up.
  claim every entry in result {
    entry.row < sheet.pupils.size
      and is_entry_for(entry, sheet.questions, sheet.pupils[entry.row].answers)
  }

  claim every at in 1..result.size { result[at - 1].row < result[at].row }

  // A full row that isn't listed has the marks that it had, on every question and in all.
  claim every row, pupil in sheet.pupils {
    pupil.answers.has(:untyped)
      or result.any(entry => entry.row == row)
      or (lists_every_shift([], sheet.questions, pupil.answers)
        and marks_before_rulings(sheet.questions, pupil.answers)
          == marks_earned(sheet.questions, pupil.answers))
  }

  questions_before_rulings = before_rulings(sheet.questions)
  var found = List<Entry>()
  for row, pupil in sheet.pupils {
    if not pupil.is_full() { continue }
    shifts = shifts_for(sheet.questions, pupil.answers)
    if shifts.is_empty() { continue }
    found.push(Entry {
      row,
      before_rulings: mark(questions_before_rulings, pupil.answers),
      now: mark(sheet.questions, pupil.answers),
      shifts,
    })
  }

  found
}

// The list, as the screen and the review both give it.
pub fn lines(sheet: Sheet, width: Size) -> List<Text> {
  (out_of_before_rulings, out_of) = (sheet.questions.size, highest_mark(sheet.questions))
  var rows = List<Text>()
  if out_of != out_of_before_rulings {
    rows.append(
      wrapping.wrap("The test is now out of {out_of}, not {out_of_before_rulings}.", width)
    )
  }

  listed = entries(sheet)
  if listed.is_empty() { rows.push(wording.empty_list) }
  for entry in listed {
    name = sheet.pupils[entry.row].name
    var pieces: List<Text> = if name.is_blank() { [] } else { [name] }
    pieces.push("{entry.before_rulings}/{out_of_before_rulings} to {entry.now}/{out_of}")
    for at, shift in entry.shifts {
      comma = if at < entry.shifts.size - 1 { "," } else { "" }
      pieces.push("Q{shift.column + 1} {if shift.marks > 0 { "+1" } else { "-1" }}{comma}")
    }

    rows.append(numbered(entry.row + 1, sheet.pupils.size, pieces, width))
  }

  unfinished = sheet.row_counts().unfinished
  if unfinished > 0 {
    left_out = unfinished.with_noun("unfinished row", "unfinished rows")
    rows.append(wrapping.wrap("This list left out {left_out}.", width))
  }

  rows
}

// The number has a margin to itself, so that it's plain where each entry begins.
fn numbered(number: Int, last_number: Int, pieces: [Text], width: Size) -> List<Text> {
  margin = "{last_number} ".size
  var rows = wrapping.pack(pieces, Size(width - margin))
  for at, edit row in rows {
    row = (if at == 0 { "{number} " } else { "" }).pad_start(margin) + row
  }

  rows
}

spec fn shift_on(column: Int, questions: [Question], answers: [Answer]) -> Int {
  question = questions.get(column) else return 0
  answer = answers.get(column) else return 0
  Int(earns_mark(question, answer)) - Int(earned_before_rulings(question, answer))
}

// They're just the questions where a mark has been gained or lost, in order.
spec fn lists_every_shift(shifts: [Shift], questions: [Question], answers: [Answer]) -> Bool {
  (every shift in shifts {
    shift.marks != 0 and shift.marks == shift_on(shift.column, questions, answers)
  })
    and (every at in 1..shifts.size { shifts[at - 1].column < shifts[at].column })
    and every column in 0..questions.size {
      shift_on(column, questions, answers) == 0 or shifts.any(shift => shift.column == column)
    }
}

spec fn is_entry_for(entry: Entry, questions: [Question], answers: [Answer]) -> Bool {
  not answers.has(:untyped)
    and not entry.shifts.is_empty()
    and lists_every_shift(entry.shifts, questions, answers)
    and entry.before_rulings == marks_before_rulings(questions, answers)
    and entry.now == marks_earned(questions, answers)
    and entry.before_rulings + entry.shifts.sum(shift => shift.marks) == entry.now
}
