// The answer key, the pupils' answers, and the marks that follow from them.
part changes

import json { Json }

// What a cell holds. `blank` is a question that the pupil left out, and `untyped` is a cell that
// the trainee hasn't come to yet.
pub table Answer | symbol: Str {
  a              | "A"
  b              | "B"
  c              | "C"
  d              | "D"
  e              | "E"
  blank          | "-"
  untyped        | "·"
}

pub type Choice = Answer where it != :blank and it != :untyped

pub const choices: List<Choice> = [:a, :b, :c, :d, :e]

// Reads a letter in either case.
pub fn choice_of(letter: Char) -> Choice? {
  choices.first_where(choice => choice.symbol.equals_no_case_ascii("{letter}"))
}

pub data Question {
  key: Choice,
  second: Choice? = none,
  is_withdrawn: Bool = false,
  // The first key, if it has been corrected.
  corrected_from: Choice? = none,
}
  where second != key, "the second answer is the same as the key",
    corrected_from != key, "the key was corrected from the same letter"

pub data Pupil { name: Text = "", answers: List<Answer> }

pub type Sheet { pub readonly questions: List<Question>, pub readonly pupils: List<Pupil> }
  claim every pupil in @pupils { pupil.answers.size == @questions.size }

pub Sheet is Json { is_saved = true }

pub fn Sheet.new() -> Sheet { Sheet { questions: [], pupils: [] } }

// Returns none unless each pupil has one answer for each question.
pub fn Sheet.of(take questions: List<Question>, take pupils: List<Pupil>) -> Sheet? {
  if pupils.any(pupil => pupil.answers.size != questions.size) { return none }
  Sheet { questions, pupils }
}

pub fn Question.is_corrected(self) -> Bool { @corrected_from is not none }

pub fn Question.first_key(self) -> Choice { @corrected_from else @key }

pub fn Question.accepts(self, answer: Answer) -> Bool {
  answer == @key or (@second is some(second) and answer == second)
}

pub fn Question.gives_mark(self, answer: Answer) -> Bool {
  claim result == earns_mark(self, answer)

  not @is_withdrawn and @accepts(answer)
}

pub fn Pupil.untyped_count(self) -> Size { @answers.count(answer => answer == :untyped) }

// A row that isn't full is "unfinished".
pub fn Pupil.is_full(self) -> Bool { not @answers.has(:untyped) }

// Only these count, since a half-typed row would pass for a weak pupil's.
pub fn Sheet.full_rows(self) -> List<Pupil> { @pupils.filter(pupil => pupil.is_full()) }

pub data RowCounts { full: Int, unfinished: Int }

pub fn Sheet.row_counts(self) -> RowCounts {
  full = @pupils.count(pupil => pupil.is_full())
  RowCounts { full, unfinished: @pupils.size - full }
}

pub fn mark(questions: [Question], answers: [Answer]) -> Size {
  require answers.size == questions.size
  claim result == marks_earned(questions, answers)
  claim result <= questions.size

  var total = 0
  for at, question in questions {
    if question.gives_mark(answers[at]) { total += 1 }
  }

  total
}

pub fn highest_mark(questions: [Question]) -> Size {
  // It's what a pupil would get who chose every key.
  claim result == marks_earned(questions, questions.map(question => question.key))

  questions.count(question => not question.is_withdrawn)
}

// The questions under their first keys, with no second answers and none withdrawn. The screen heads
// the mark for these "Was".
pub fn before_rulings(questions: [Question]) -> List<Question> {
  claim result.size == questions.size
  claim every at, question in result {
    question == Question { key: questions[at].corrected_from else questions[at].key }
  }

  questions.map(question => Question { key: question.first_key() })
}

pub fn Sheet.has_rulings(self) -> Bool {
  claim result == @questions.any(
    question => question.corrected_from is not none
      or question.second is not none
      or question.is_withdrawn
  )

  @questions.any(question => question != Question { key: question.first_key() })
}

pub spec fn earns_mark(question: Question, answer: Answer) -> Bool {
  if question.is_withdrawn or answer is :blank | :untyped { return false }
  question.key == answer or (question.second is some(second) and second == answer)
}

pub spec fn marks_earned(questions: [Question], answers: [Answer]) -> Int {
  range_list(0, questions.size)
    .count(at => at < answers.size and earns_mark(questions[at], answers[at]))
}

// Whether the answer would earn a mark under the first key, with no other ruling.
pub spec fn earned_before_rulings(question: Question, answer: Answer) -> Bool {
  answer == (question.corrected_from else question.key)
}

pub spec fn marks_before_rulings(questions: [Question], answers: [Answer]) -> Int {
  range_list(0, questions.size)
    .count(at => at < answers.size and earned_before_rulings(questions[at], answers[at]))
}

// The mark before rulings that's shown is the one that App.perform claims no ruling changes.
pub proof fn mark_before_rulings_is_right(questions: [Question], answers: [Answer]) {
  require answers.size == questions.size
  claim mark(before_rulings(questions), answers) == marks_before_rulings(questions, answers)
  claim highest_mark(before_rulings(questions)) == questions.size
}

// Accepting a second answer gives one more mark to those who chose it, and costs nobody a mark.
// App.perform claims that one is never accepted in place of another.
pub proof fn second_answer_costs_nothing(
  was: [Question],
  now: [Question],
  at: Size,
  answers: [Answer],
) {
  require at < was.size, now.size == was.size, answers.size == was.size
  require every other in 0..was.size { other == at or now[other] == was[other] }
  require was[at].second is none, now[at].key == was[at].key
  require not was[at].is_withdrawn, not now[at].is_withdrawn
  claim mark(now, answers)
    == mark(was, answers) + Int(now[at].second is some(second) and second == answers[at])
}

// Withdrawing a question takes one mark from those who had it right, and nothing from anyone else.
pub proof fn withdrawal_costs_only_its_mark(questions: [Question], at: Size, answers: [Answer]) {
  require at < questions.size, answers.size == questions.size
  claim marks_earned(
    questions.with_item_at(at, Question { ..questions[at], is_withdrawn: true }),
    answers,
  ) == marks_earned(questions, answers) - Int(earns_mark(questions[at], answers[at]))
}

// Nobody's mark is above what the test is out of, however many questions are withdrawn.
pub proof fn no_mark_is_too_high(questions: [Question], answers: [Answer]) {
  require answers.size == questions.size
  claim mark(questions, answers) <= highest_mark(questions)
}
