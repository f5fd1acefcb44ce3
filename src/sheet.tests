import ./examples { answers_of, questions_of }

test "a pupil gets a mark for each answer that matches the key" {
  expect mark(questions_of("ABCDE"), answers_of("ABCDE")) == 5
  expect mark(questions_of("ABCDE"), answers_of("AC-.E")) == 2
  expect mark([], []) == 0
}

test "a second answer earns the mark, and so does the key" {
  questions = [Question { key: :a, second: :c }]
  expect ["A", "B", "C", "-"].map(row => mark(questions, answers_of(row))) == [1, 0, 1, 0]
}

test "a withdrawn question counts for nobody, and the test is out of one less" {
  questions = [Question { key: :a, second: :b, is_withdrawn: true }, Question { key: :d }]
  expect mark(questions, answers_of(each("AD", "BD", "CD"))) == 1
  expect highest_mark(questions) == 1
  expect before_rulings(questions) == questions_of("AD")
}

test "a row with a blank is finished, and one with an untyped cell isn't" {
  expect Pupil { answers: answers_of("A-") }.is_finished()
  expect not Pupil { answers: answers_of("A.") }.is_finished()
}

test "a row of the wrong length is refused" {
  expect Sheet.of(questions_of("AB"), [Pupil { answers: answers_of(each("A", "ABC")) }]) is none
}
