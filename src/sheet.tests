import ./examples { answers_of, questions_of, sample_class, sheet_of }

test "a pupil gets a mark for each answer that matches the key" {
  expect mark(questions_of("ABCDE"), answers_of("ABCDE")) == 5
  expect mark(questions_of("ABCDE"), answers_of("AC-.E")) == 2
  expect mark([], []) == 0
}

test "a second answer earns the mark, and so does the key" {
  questions = [Question { key: :a, second: :c }]
  expect ["A", "B", "C", "-"].map(row => mark(questions, answers_of(row))) == [1, 0, 1, 0]
}

test "a withdrawn question counts for nobody, and the test is out of one less" {
  questions = [Question { key: :a, second: :b, is_withdrawn: true }, Question { key: :d }]
  expect mark(questions, answers_of(each("AD", "BD", "CD"))) == 1
  expect highest_mark(questions) == 1
  expect before_rulings(questions) == questions_of("AD")
}

test "a corrected question is marked by its new key, and was marked by its first" {
  questions = [Question { key: :a, corrected_from: :d }]
  expect ["A", "D"].map(row => mark(questions, answers_of(row))) == [1, 0]
  expect before_rulings(questions) == questions_of("D")
}

test "a test that was saved before there were corrections opens with none" {
  expect sample_class().questions == questions_of("BBCDAADCBBDD")
}

test "a row with a blank is full, and one with an untyped cell isn't" {
  expect Pupil { answers: answers_of("A-") }.is_full()
  expect not Pupil { answers: answers_of("A.") }.is_full()
}

test "a row of the wrong length is refused" {
  expect Sheet.of(questions_of("AB"), [Pupil { answers: answers_of(each("A", "ABC")) }]) is none
}

fn after(change: Change) -> Sheet {
  var sheet = sheet_of("AB", ["AC", "D-"])
  _ = sheet.apply(change)
  sheet
}

test "each change does what it says" {
  expect after(:set_answer(1, 0, :e)) == sheet_of("AB", ["AC", "E-"])
  expect after(:rename(1, "Ɛfua")).pupils.map(pupil => pupil.name) == ["", "Ɛfua"]
  expect after(:insert_pupil(1, Pupil { answers: [:b, :b] })) == sheet_of("AB", ["AC", "BB", "D-"])
  expect after(:remove_pupil(0)) == sheet_of("AB", ["D-"])
  expect after(:set_question(1, Question { key: :c })) == sheet_of("AC", ["AC", "D-"])
  expect after(:insert_question(1, Question { key: :e }, [:b, :untyped]))
    == sheet_of("AEB", ["ABC", "D.-"])
  expect after(:remove_question(0)) == sheet_of("B", ["C", "-"])
}

test "a run of changes can be undone, last first" (changes: List<Change>) {
  start = sheet_of("ABC", ["AC.", "D-C", "ABC"])
  var sheet = copy start, undos = List<Change>()
  for change in changes {
    if sheet.can_apply(change) { undos.push(sheet.apply(change)) }
  }

  while undos.pop() is some(undo) { _ = sheet.apply(undo) }
  expect sheet == start
}
