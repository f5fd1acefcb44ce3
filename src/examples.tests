// Short ways to write a sheet in a test.
import ./sheet { Answer, Choice, Pupil, Question, Sheet }

// Reads letters, with - for a blank and . for a cell that isn't typed.
pub fn answers_of(letters: Str) -> List<Answer> {
  letters.replace(".", "·").char_list().map(letter => {
    Answer.all.first_where(answer => answer.symbol == "{letter}") else panic("not an answer")
  })
}

pub fn questions_of(key: Str) -> List<Question> {
  answers_of(key).map(answer => Question { key: Choice.of(answer) else panic("not a choice") })
}

pub fn sheet_of(key: Str, rows: [Str]) -> Sheet {
  pupils = rows.map(row => Pupil { answers: answers_of(row) })
  Sheet.of(questions_of(key), pupils) else panic("a row has the wrong length")
}

// A class whose answers to question 1, with the key A, are these. The other two questions rank the
// pupils, who fall into the groups as they're given if each end is at least 27% of the class.
pub fn class_of(strongest: Str, middle: Str, weakest: Str) -> Sheet {
  rows = strongest.char_list().map(letter => "{letter}AA")
    + middle.char_list().map(letter => "{letter}AB")
    + weakest.char_list().map(letter => "{letter}BB")
  sheet_of("AAA", rows.map(row => row[..]))
}
