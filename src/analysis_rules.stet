// What the claims on `examine` mean. None of this is built, and it calls none of the code that it
// judges.
part of analysis

spec fn full_rows(sheet: Sheet) -> [Pupil] {
  sheet.pupils.filter(pupil => not pupil.answers.has(:untyped))
}

// The pupils in one group of the ranking for a question.
spec fn members(group: ranking.Group, sheet: Sheet, column: Int) -> [Pupil] {
  class = full_rows(sheet)
  class.filter(pupil => ranking.standing(pupil, column, sheet.questions, class) == group)
}

spec fn answer_to(column: Int, pupil: Pupil) -> Answer { pupil.answers.get(column) else :untyped }

spec fn count_choosing(answer: Answer, pupils: [Pupil], column: Int) -> Int {
  pupils.count(pupil => answer_to(column, pupil) == answer)
}

// A withdrawn question earns no marks, but still has right answers.
spec fn is_right(question: Question, answer: Answer) -> Bool {
  question.key == answer or (question.second is some(second) and second == answer)
}

spec fn is_tally_of(tally: Tally, pupils: [Pupil], sheet: Sheet, column: Int) -> Bool {
  question = sheet.questions.get(column) else return false
  tally.size == pupils.size
    and tally.right == pupils.count(pupil => is_right(question, answer_to(column, pupil)))
    and every answer: Answer {
      tally.counts[Int(answer)] == count_choosing(answer, pupils, column)
    }
}

// At least 20 pupils chose a letter, and more than half of at least five strongest chose this wrong
// one.
spec fn should_doubt_key(sheet: Sheet, column: Int, letter: Choice) -> Bool {
  question = sheet.questions.get(column) else return false
  class = full_rows(sheet)
  strongest = members(:strongest, sheet, column)
  not question.is_withdrawn
    and not is_right(question, letter)
    and class.size - count_choosing(:blank, class, column) >= 20
    and strongest.size >= 5
    and count_choosing(letter, strongest, column) * 2 > strongest.size
}
