// Short ways to write a sheet in a test.
import json
import random
import ./sheet { Answer, Choice, Pupil, Question, Sheet, choices }

pub const sample_file: [u8] = embed "../sample/answers.json"

// Reads letters, with - for a blank and . for a cell that isn't typed.
pub fn answers_of(letters: Str) -> List<Answer> {
  letters.replace(".", "·").char_list().map(letter => {
    Answer.all.first_where(answer => answer.symbol == "{letter}") else panic("not an answer")
  })
}

pub fn questions_of(key: Str) -> List<Question> {
  answers_of(key).map(answer => Question { key: Choice.of(answer) else panic("not a choice") })
}

pub fn sheet_of(key: Str, rows: [Str]) -> Sheet {
  pupils = rows.map(row => Pupil { answers: answers_of(row) })
  Sheet.of(questions_of(key), pupils) else panic("a row has the wrong length")
}

// A class whose answers to question 1, with the key A, are these. The other two questions rank the
// pupils, who fall into the groups as they're given if each end is at least 27% of the class.
pub fn class_of(strongest: Str, middle: Str, weakest: Str) -> Sheet {
  rows = strongest.char_list().map(letter => "{letter}AA")
    + middle.char_list().map(letter => "{letter}AB")
    + weakest.char_list().map(letter => "{letter}BB")
  sheet_of("AAA", rows.map(row => row[..]))
}

// A class of up to 40, whose abler pupils get more right. Some questions are keyed wrongly or have
// rulings, and some rows are unfinished. A generated Sheet is seldom large enough for a flag.
pub fn likely_class(seed: u64) -> Sheet {
  var rng = random.new(seed)
  truths = List.filled_by(1 + rng.below(12), _ => choices[rng.below(5)])
  var questions = truths.map(truth => {
    key = if rng.below(4) == 0 { choices[rng.below(5)] } else { truth }
    other = choices[rng.below(5)]
    second: Choice? = if other != key and rng.below(6) == 0 { other } else { none }
    Question { key, second, is_withdrawn: rng.below(8) == 0 }
  })

  eases = truths.map(_ => [-8, 0, 0, 0, 6][rng.below(5)])
  pupils = List.filled_by(rng.below(41), row => {
    skill = rng.below(11)
    var answers = List<Answer>()
    for column, truth in truths {
      answers.push(
        if rng.below(10) < skill + eases[column] { truth } else { Answer.all[rng.below(6)] }
      )
    }

    if rng.below(10) == 0 { answers[rng.below(truths.size)] = :untyped }
    Pupil { name: "P{row + 1}", answers }
  })

  for edit question in questions {
    first = choices[rng.below(5)]
    if first != question.key and rng.below(5) == 0 { question.corrected_from = first }
  }

  Sheet.of(questions, pupils) else panic("each row has an answer to each question")
}

// The made-up class in sample/, whose Q4 is keyed D and should be A.
pub fn sample_class() -> Sheet {
  json.decode_saved<Sheet>(sample_file) catch _ { panic("the sample isn't a sheet") }
}

// A pupil's mark and what it's out of, worked out from NOTES.md and not by the program.
pub fn model_mark(sheet: Sheet, pupil: Pupil, with_rulings: Bool) -> (Int, Int) {
  var mark = 0, out_of = 0
  for column, question in sheet.questions {
    if with_rulings and question.is_withdrawn { continue }
    answer = pupil.answers[column]
    is_second = question.second is some(second) and second == answer
    out_of += 1
    key = if with_rulings { question.key } else { question.corrected_from else question.key }
    if answer == key or (with_rulings and is_second) { mark += 1 }
  }

  (mark, out_of)
}

// The mark as it's shown, and beside it the one before rulings, if there are any.
pub fn model_marks(sheet: Sheet, pupil: Pupil) -> List<Text> {
  has_rulings = sheet.questions.any(question => question != Question { key: question.key })
  marks = [true, false].map(with_rulings => model_mark(sheet, pupil, with_rulings))
  marks.first_items(1 + Int(has_rulings)).map(((mark, out_of)) => "{mark}/{out_of}")
}

pub fn squeezed(line: Str) -> Text { line.words().list().join(" ") }
