// Counts how the class answered each question, and judges the question by that.
part analysis_rules

import ./ranking
import ./sheet { Answer, Choice, Pupil, Question, Sheet, choices }

pub const min_pupils_to_judge = 5
pub const min_responses_to_doubt_key = 20
pub const min_strongest_to_doubt_key = 5

// How some pupils divided among the answers to one question.
pub data Tally { size: Size, counts: List<Size>, right: Size } where counts.size == Answer.all.size

// What was found for one question.
pub data Item { everyone: Tally, strongest: Tally, weakest: Tally, verdict: Verdict }

// A Choice here is the wrong answer that drew the pupils.
pub type Verdict =
  | withdrawn
  | too_few_pupils
  | doubtful_key(Choice)
  | too_easy
  | misleads_strongest(Choice)
  | misleads_class(Choice)
  | favors_weakest
  | very_hard
  | sound

// Whether the trainee should look at the question again.
pub fn Verdict.is_flag(self) -> Bool { self is not :withdrawn | :too_few_pupils | :sound }

pub fn Verdict.wrong_choice(self) -> Choice? {
  if self is :doubtful_key(choice) | :misleads_strongest(choice) | :misleads_class(choice) {
    choice
  } else {
    none
  }
}

fn Tally.of(answers: [Answer], question: Question) -> Tally {
  claim result.size == answers.size
  claim every each: Answer {
    result.count(each) == answers.count(answer => answer == each)
  }

  claim result.right == answers.count(answer => question.accepts(answer))

  Tally {
    size: answers.size,
    counts: Answer.all.map(each => answers.count(answer => answer == each)),
    right: answers.count(answer => question.accepts(answer)),
  }
}

pub fn Tally.count(self, answer: Answer) -> Size { @counts[Int(answer)] }

// How many chose a letter.
pub fn Tally.responses(self) -> Int { @size - @count(:blank) }

// The wrong answer that most of them chose. Of several, it's the earliest letter.
fn Tally.commonest_wrong(self, question: Question) -> Choice {
  claim not question.accepts(result)
  claim is_commonest_wrong(result, question, self)

  choices.filter(choice => not question.accepts(choice)).min_by(choice => -@count(choice))
    else panic("a question accepts at most two letters")
}

pub fn has_enough_to_doubt_key(everyone: Tally, strongest: Tally) -> Bool {
  everyone.responses() >= min_responses_to_doubt_key
    and strongest.size >= min_strongest_to_doubt_key
}

// Whether the weakest's share of right answers beats the strongest's by ten points or more.
fn weakest_did_better(strongest: Tally, weakest: Tally) -> Bool {
  lead = weakest.right * strongest.size - strongest.right * weakest.size
  lead > 0 and lead * 10 >= strongest.size * weakest.size
}

// The first verdict that applies is given.
fn judge(question: Question, everyone: Tally, strongest: Tally, weakest: Tally) -> Verdict {
  proved require strongest.right <= strongest.size and weakest.right <= weakest.size
  claim is_due(result, question, everyone, strongest, weakest)

  if question.is_withdrawn { return :withdrawn }
  if everyone.size < min_pupils_to_judge { return :too_few_pupils }

  rival = strongest.commonest_wrong(question)
  drawn = strongest.count(rival)
  if has_enough_to_doubt_key(everyone, strongest) and drawn * 2 > strongest.size {
    return :doubtful_key(rival)
  }

  if everyone.right * 10 >= everyone.size * 9 { return :too_easy }

  // One pupil's slip says nothing about the question, however small the group is. So this takes two
  // of the strongest, and so does :favors_weakest.
  if drawn > 1 and drawn * 3 >= strongest.size { return :misleads_strongest(rival) }

  lure = everyone.commonest_wrong(question)
  lured = everyone.count(lure)
  if lured > everyone.right and lured * 4 >= everyone.size { return :misleads_class(lure) }

  missed = strongest.size - strongest.right
  if missed > 1 and weakest_did_better(strongest, weakest) { return :favors_weakest }
  if everyone.right * 4 < everyone.size { return :very_hard }
  :sound
}

pub fn examine(sheet: Sheet, column: Size) -> Item {
  require column < sheet.questions.size

  // The class's counts are of just the full rows, and a group's are of just the pupils whom the
  // ranking for this question puts there.
  claim is_tally_of(result.everyone, full_rows(sheet), sheet, column)
  claim is_tally_of(result.strongest, members(:strongest, sheet, column), sheet, column)
  claim is_tally_of(result.weakest, members(:weakest, sheet, column), sheet, column)

  // The verdict is the first that fits those counts.
  claim is_due(
    result.verdict,
    sheet.questions[column],
    result.everyone,
    result.strongest,
    result.weakest,
  )

  // A key is doubted whenever it should be, and only then.
  claim every letter: Choice {
    (result.verdict is :doubtful_key(rival) and rival == letter)
      == should_doubt_key(sheet, column, letter)
  }

  // Whatever those rules say, there are two false alarms that must never be raised. One is to doubt
  // a key that half of the strongest agree with.
  claim if result.strongest.right * 2 >= result.strongest.size {
    result.verdict is not :doubtful_key(_)
  }

  // The other is to say "the weakest did better" for one strong pupil's miss.
  claim if result.verdict is :favors_weakest {
    members(:strongest, sheet, column)
        .count(pupil => not is_right(sheet.questions[column], answer_to(column, pupil)))
      >= 2
  }

  question = sheet.questions[column]
  pupils = sheet.full_rows()
  groups = ranking.groups_for(column, sheet.questions, pupils)
  answers = pupils.map(pupil => pupil.answers[column])
  everyone = Tally.of(answers, question)
  prove pupils == full_rows(sheet)
  strongest = tally_group(:strongest, groups, answers, sheet, column)
  weakest = tally_group(:weakest, groups, answers, sheet, column)
  prove is_tally_of(everyone, full_rows(sheet), sheet, column)
  Item { everyone, strongest, weakest, verdict: judge(question, everyone, strongest, weakest) }
}

// `groups` and `answers` have one item for each full row.
fn tally_group(
  group: ranking.Group,
  groups: [ranking.Group],
  answers: [Answer],
  sheet: Sheet,
  column: Size,
) -> Tally {
  require column < sheet.questions.size, groups.size == answers.size
  proved require answers == full_rows(sheet).map(pupil => answer_to(column, pupil))
  proved require groups.size == full_rows(sheet).size and every row, pupil in full_rows(sheet) {
    groups[row] == ranking.standing(pupil, column, sheet.questions, full_rows(sheet))
  }

  claim is_tally_of(result, members(group, sheet, column), sheet, column)
  claim every one: Answer {
    every other: Answer {
      one == other or result.count(one) + result.count(other) <= result.size
    }
  }

  claim every answer: Answer {
    is_right(sheet.questions[column], answer) or result.count(answer) + result.right <= result.size
  }

  var chosen = List<Answer>()
  for row, answer in answers {
    if groups[row] == group { chosen.push(answer) }
  }

  prove chosen == members(group, sheet, column).map(pupil => answer_to(column, pupil))
  Tally.of(chosen, sheet.questions[column])
}

// The columns of the questions that need another look.
pub fn flagged_columns(items: [Item]) -> List<Size> {
  claim result.all(column => column < items.size)
  claim every column, item in items {
    result.has(column) == (item.verdict is not :withdrawn | :too_few_pupils | :sound)
  }

  List
    .filled_by(items.size, column => Size(column))
    .filter(column => items[column].verdict.is_flag())
}

// If so, the lack of a flag says nothing.
pub fn is_too_soon_to_judge(items: [Item]) -> Bool {
  items.any(item => item.verdict is :too_few_pupils)
}

pub fn examine_all(sheet: Sheet) -> List<Item> {
  claim result.size == sheet.questions.size
  claim every column, item in result { item == examine(sheet, column) }

  List.filled_by(sheet.questions.size, column => examine(sheet, column))
}
