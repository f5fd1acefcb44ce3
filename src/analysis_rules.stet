// What the claims on `examine` mean. None of this is built, and it calls none of the code that it
// judges.
part of analysis

spec fn full_rows(sheet: Sheet) -> [Pupil] {
  sheet.pupils.filter(pupil => not pupil.answers.has(:untyped))
}

// The pupils in one group of the ranking for a question.
spec fn members(group: ranking.Group, sheet: Sheet, column: Int) -> [Pupil] {
  class = full_rows(sheet)
  class.filter(pupil => ranking.standing(pupil, column, sheet.questions, class) == group)
}

spec fn answer_to(column: Int, pupil: Pupil) -> Answer { pupil.answers.get(column) else :untyped }

spec fn count_choosing(answer: Answer, pupils: [Pupil], column: Int) -> Int {
  pupils.count(pupil => answer_to(column, pupil) == answer)
}

// A withdrawn question earns no marks, but still has right answers.
spec fn is_right(question: Question, answer: Answer) -> Bool {
  question.key == answer or (question.second is some(second) and second == answer)
}

spec fn is_tally_of(tally: Tally, pupils: [Pupil], sheet: Sheet, column: Int) -> Bool {
  question = sheet.questions.get(column) else return false
  tally.size == pupils.size
    and tally.right == pupils.count(pupil => is_right(question, answer_to(column, pupil)))
    and every answer: Answer {
      tally.counts[Int(answer)] == count_choosing(answer, pupils, column)
    }
}

// At least 20 pupils chose a letter, and more than half of at least five strongest chose this wrong
// one.
spec fn should_doubt_key(sheet: Sheet, column: Int, letter: Choice) -> Bool {
  question = sheet.questions.get(column) else return false
  class = full_rows(sheet)
  strongest = members(:strongest, sheet, column)
  not question.is_withdrawn
    and not is_right(question, letter)
    and class.size - count_choosing(:blank, class, column) >= 20
    and strongest.size >= 5
    and count_choosing(letter, strongest, column) * 2 > strongest.size
}

// The table of verdicts in README.md: a question gets the first that fits.
spec fn is_due(
  verdict: Verdict,
  question: Question,
  everyone: Tally,
  strongest: Tally,
  weakest: Tally,
) -> Bool {
  if question.is_withdrawn { return verdict is :withdrawn }
  if everyone.size < 5 { return verdict is :too_few_pupils }
  if everyone.size - chose(:blank, everyone) >= 20
      and strongest.size >= 5
      and a_wrong_letter_drew(strongest.size / 2 + 1, question, strongest) {
    return verdict is :doubtful_key(rival) and is_commonest_wrong(rival, question, strongest)
  }

  if everyone.right * 100 >= everyone.size * 90 { return verdict is :too_easy }
  if a_wrong_letter_drew(max((strongest.size + 2) / 3, 2), question, strongest) {
    return verdict is :misleads_strongest(lure) and is_commonest_wrong(lure, question, strongest)
  }

  if a_wrong_letter_drew(max((everyone.size + 3) / 4, everyone.right + 1), question, everyone) {
    return verdict is :misleads_class(lure) and is_commonest_wrong(lure, question, everyone)
  }

  // Two of the strongest missed it, and the weakest's share is at least theirs plus a tenth.
  if strongest.right + 2 <= strongest.size
      and weakest.size > 0
      and 10 * weakest.right * strongest.size
        >= (10 * strongest.right + strongest.size) * weakest.size {
    return verdict is :favors_weakest
  }

  if everyone.right * 100 < everyone.size * 25 { verdict is :very_hard } else { verdict is :sound }
}

spec fn chose(answer: Answer, tally: Tally) -> Int { tally.counts[Int(answer)] }

spec fn a_wrong_letter_drew(at_least: Int, question: Question, tally: Tally) -> Bool {
  any letter: Choice {
    not is_right(question, letter) and chose(letter, tally) >= at_least
  }
}

// Of several that drew as many, it's the earliest.
spec fn is_commonest_wrong(letter: Choice, question: Question, tally: Tally) -> Bool {
  not is_right(question, letter) and every other: Choice {
    is_right(question, other)
      or chose(other, tally) < chose(letter, tally)
      or (chose(other, tally) == chose(letter, tally) and Int(other) >= Int(letter))
  }
}
