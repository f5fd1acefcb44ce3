// The review that's exported: plain text, to print or to hand to a tutor.
import unicode
import ./analysis { Item }
import ./catch_up
import ./marks_to_correct
import ./sheet { Answer, Question, Sheet, before_rulings, highest_mark, mark }
import ./wording
import ./wrapping

const line_width = 78

pub fn write(test_name: Str, sheet: Sheet) -> Text {
  items = analysis.examine_all(sheet)
  questions = sheet.questions.size.with_noun("question", "questions")
  var sections: List<Text> = [
    paragraph("Exam Question Checkup: {test_name}") + paragraph(
      "{questions}, marked out of {highest_mark(sheet.questions)}. {wording.class_summary(sheet)}."
    ),
    heading("Questions to look at") + flagged(items),
    heading("Rulings") + rulings(sheet.questions),
    heading(marks_to_correct.title) + joined(marks_to_correct.lines(sheet, line_width)),
    heading(catch_up.title) + catch_up.write(sheet),
  ]

  answers = wording.listed_answers(sheet)
  for column, item in items {
    sections.push(details(column, sheet.questions[column], item, answers))
  }

  sections.push(heading("Marks") + marks(sheet))
  sections.push(heading("How to read this") + paragraph(wording.method))
  sections.join("\n")
}

fn heading(title: Str) -> Text { "{title}\n{"-".repeat(title.size)}\n" }

fn joined(rows: [Text]) -> Text { rows.map(row => "{row}\n").join("") }

fn paragraph(text: Str) -> Text { joined(wrapping.wrap(text, line_width)) }

fn or_none(take text: Text) -> Text {
  if text.is_empty() { "{wording.empty_list}\n" } else { text }
}

fn flagged(items: [Item]) -> Text {
  if analysis.is_too_soon_to_judge(items) { return paragraph(wording.not_judged) }
  findings = analysis.flagged_columns(items)
    .map(column => paragraph("Q{column + 1} {wording.finding(items[column])}"))
  or_none(findings.join(""))
}

fn rulings(questions: [Question]) -> Text {
  var text = ""
  for column, question in questions {
    if question.corrected_from is some(first) {
      text.add("Q{column + 1}'s key was corrected from {first.symbol} to {question.key.symbol}.\n")
    }

    if question.is_withdrawn {
      text.add("Q{column + 1} is withdrawn.\n")
    } else if question.second is some(second) {
      text.add("Q{column + 1} accepts {second.symbol} as well as {question.key.symbol}.\n")
    }
  }

  or_none(text)
}

fn details(column: Size, question: Question, item: Item, answers: [Answer]) -> Text {
  tallies = [item.everyone, item.strongest, item.weakest]
  var rows: List<List<Text>> = [["", "Class", "Strongest", "Weakest"]]
  rows.push(table_row("pupils", tallies.map(tally => "{tally.size}")))
  for answer in answers {
    label = wording.answer_label(answer) + if question.accepts(answer) { " (right)" } else { "" }
    rows.push(table_row(label, tallies.map(tally => "{tally.count(answer)}")))
  }

  rows.push(table_row("share right", tallies.map(tally => if tally.size == 0 {
    "-"
  } else {
    wording.percent(tally.right, tally.size)
  })))

  heading("Q{column + 1}, key {wording.accepted(question)}")
    + unicode.format_table(rows, [:left, :right, :right, :right])
    + paragraph(wording.finding(item))
}

fn table_row(take label: Text, take cells: List<Text>) -> List<Text> {
  cells.insert(0, label)
  cells
}

fn marks(sheet: Sheet) -> Text {
  out_of = highest_mark(sheet.questions)
  questions_before_rulings = before_rulings(sheet.questions)
  var rows: List<List<Text>> = [["Row", "Pupil", "Mark", "Percent"]]
  if sheet.has_rulings() { rows[0].push("Before rulings") }
  for row, pupil in sheet.pupils {
    var cells: List<Text> = ["{row + 1}", pupil.name]
    if pupil.is_full() {
      cells.push(wording.mark_out_of(sheet.questions, pupil.answers))
      cells.push(
        if out_of == 0 {
          "-"
        } else {
          wording.percent(mark(sheet.questions, pupil.answers), out_of)
        }
      )
      if sheet.has_rulings() {
        cells.push(wording.mark_out_of(questions_before_rulings, pupil.answers))
      }
    } else {
      cells.push("unfinished")
    }

    rows.push(cells)
  }

  unicode.format_table(rows, [:right, :left, :right, :right, :right])
}
