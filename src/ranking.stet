// Divides a class into its strongest, middle and weakest pupils, afresh for each question.
import ./sheet { Answer, Pupil, Question, mark, marks_earned, earns_mark }

// The share of the class at each end that item analysis usually compares.
pub const end_percent = 27

// From lowest to highest.
pub type Group = weakest | middle | strongest

// A tie that reaches into an end of the class goes there whole. One that reaches into both ends
// stays in the middle, unless that would leave an end empty.
fn group_of(score: Size, scores: [Size]) -> Group {
  claim if scores.has(score) {
    result == group_by_rule(
      scores.count(other => other > score),
      scores.count(other => other < score),
      scores.size,
    )
  }

  end_size = (scores.size * end_percent).ceil_div(100)
  above = scores.count(other => other > score)
  below = scores.count(other => other < score)
  if above == 0 and below == 0 { return :middle }
  if above == 0 or (above < end_size and below >= end_size) { return :strongest }
  if below == 0 or (below < end_size and above >= end_size) { return :weakest }
  :middle
}

// Returns the group for each score. No score is above `highest`.
fn split(scores: [Size], highest: Size) -> List<Group> {
  require every score in scores { score <= highest }
  claim result == scores.map(score => group_of(score, scores))

  // A higher score is never in a lower group.
  claim every i in 0..scores.size {
    every j in 0..scores.size {
      (if scores[i] == scores[j] { result[i] == result[j] })
        and (if scores[i] > scores[j] { Int(result[i]) >= Int(result[j]) })
    }
  }

  // Unless the whole class ties, its best pupils are strongest and its worst are weakest.
  claim every at, score in scores {
    is_best = every other in scores { other <= score }
    is_worst = every other in scores { other >= score }
    (if is_best and not is_worst { result[at] == :strongest })
      and (if is_worst and not is_best { result[at] == :weakest })
  }

  // There are few possible scores, however large the class is.
  group_by_score = List.filled_by(highest + 1, score => group_of(score, scores))
  scores.map(score => group_by_score[score])
}

fn mark_without(column: Size, questions: [Question], answers: [Answer]) -> Size {
  require column < questions.size, answers.size == questions.size
  claim result == marks_on_others(column, questions, answers)
  claim result <= questions.size

  mark(questions, answers) - Int(questions[column].gives_mark(answers[column]))
}

// Returns each pupil's group, for judging the question in this column.
pub fn groups_for(column: Size, questions: [Question], pupils: [Pupil]) -> List<Group> {
  require column < questions.size
  require every pupil in pupils { pupil.answers.size == questions.size }
  claim result.size == pupils.size
  claim every row, pupil in pupils { result[row] == standing(pupil, column, questions, pupils) }

  // Pupils with equal marks on the other questions are in the same group, and nobody is in a lower
  // group than a pupil with fewer.
  claim every i in 0..pupils.size {
    every j in 0..pupils.size {
      mine = marks_on_others(column, questions, pupils[i].answers)
      theirs = marks_on_others(column, questions, pupils[j].answers)
      (if mine == theirs { result[i] == result[j] })
        and (if mine > theirs { Int(result[i]) >= Int(result[j]) })
    }
  }

  scores = pupils.map(pupil => mark_without(column, questions, pupil.answers))

  // Without this step, the search takes half a minute.
  prove every row, pupil in pupils {
    scores[row] == marks_on_others(column, questions, pupil.answers)
  }

  split(scores, questions.size)
}

// The group that a pupil belongs in, when this class is ranked to judge the question in this
// column.
pub spec fn standing(pupil: Pupil, column: Int, questions: [Question], class: [Pupil]) -> Group {
  opaque

  score = marks_on_others(column, questions, pupil.answers)
  group_by_rule(
    class.count(other => marks_on_others(column, questions, other.answers) > score),
    class.count(other => marks_on_others(column, questions, other.answers) < score),
    class.size,
  )
}

// A pupil is in the top 27% if fewer than 27% of the class did better, and likewise at the bottom.
spec fn group_by_rule(better: Int, worse: Int, class_size: Int) -> Group {
  is_in_top = better * 100 < class_size * 27
  is_in_bottom = worse * 100 < class_size * 27
  if is_in_top != is_in_bottom {
    return if is_in_top { :strongest } else { :weakest }
  }

  if better == 0 and worse > 0 { return :strongest }
  if worse == 0 and better > 0 { return :weakest }
  :middle
}

spec fn marks_on_others(column: Int, questions: [Question], answers: [Answer]) -> Int {
  range_list(0, questions.size)
    .count(at => at != column and at < answers.size and earns_mark(questions[at], answers[at]))
}

// Whatever a question's key, rulings and answers are, the groups that judge it are the same.
pub proof fn own_mark_is_left_out(
  column: Size,
  questions: [Question],
  pupils: [Pupil],
  other_questions: [Question],
  other_pupils: [Pupil],
) {
  require column < questions.size,
    other_questions.size == questions.size,
    other_pupils.size == pupils.size
  require every pupil in pupils { pupil.answers.size == questions.size }
  require every pupil in other_pupils { pupil.answers.size == questions.size }
  require every at in 0..questions.size { at == column or other_questions[at] == questions[at] }
  require every row in 0..pupils.size {
    every at in 0..questions.size {
      at == column or other_pupils[row].answers[at] == pupils[row].answers[at]
    }
  }

  claim groups_for(column, questions, pupils) == groups_for(column, other_questions, other_pupils)

  prove every row in 0..pupils.size {
    marks_on_others(column, questions, pupils[row].answers)
      == marks_on_others(column, other_questions, other_pupils[row].answers)
  }
}
