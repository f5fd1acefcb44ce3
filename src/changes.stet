// Every edit of a sheet is a Change, and making one returns the Change that undoes it.
part of sheet

pub type Change =
  | set_answer(row: Size, column: Size, answer: Answer)
  | rename(row: Size, name: Text)
  | insert_pupil(row: Size, pupil: Pupil)
  | remove_pupil(row: Size)
  | set_question(column: Size, question: Question)
  // `answers` has one for each pupil.
  | insert_question(column: Size, question: Question, answers: List<Answer>)
  | remove_question(column: Size)

pub fn Sheet.can_apply(self, change: Change) -> Bool {
  match change {
    :set_answer(row, column, _) => row < @pupils.size and column < @questions.size
    :rename(row, _) | :remove_pupil(row) => row < @pupils.size
    :insert_pupil(row, pupil) => row <= @pupils.size and pupil.answers.size == @questions.size
    :set_question(column, _) | :remove_question(column) => column < @questions.size
    :insert_question(column, _, answers) =>
      column <= @questions.size and answers.size == @pupils.size
  }
}

// Makes the change, and returns the one that undoes it.
pub fn Sheet.apply(edit self, take change: Change) -> Change {
  require @can_apply(change)
  claim leads_to(old self, old change, self)

  // Undoing any change gives back exactly the sheet that there was.
  claim @can_apply(result)
  claim leads_to(self, result, old self)

  // What's done to a pupil leaves the key alone, and a ruling leaves the pupils alone.
  claim if change is :set_answer(_, _, _) | :rename(_, _) | :insert_pupil(_, _) | :remove_pupil(_) {
    @questions == old @questions
  }

  claim if change is :set_question(column, question) {
    @pupils == old @pupils and @questions == (old @questions).with_item_at(column, question)
  }

  match change {
    :set_answer(row, column, answer) =>
      :set_answer(row, column, replace(edit @pupils[row].answers[column], answer))
    :rename(row, name) => :rename(row, replace(edit @pupils[row].name, name))
    :insert_pupil(row, pupil) => {
      @pupils.insert(row, pupil)
      :remove_pupil(row)
    }
    :remove_pupil(row) => :insert_pupil(row, @pupils.remove(row))
    :set_question(column, question) =>
      :set_question(column, replace(edit @questions[column], question))
    :insert_question(column, question, answers) => {
      @questions.insert(column, question)
      for row, edit pupil in @pupils { pupil.answers.insert(column, answers[row]) }
      :remove_question(column)
    }
    :remove_question(column) => {
      answers = @pupils.map(pupil => pupil.answers[column])
      for edit pupil in @pupils { _ = pupil.answers.remove(column) }
      :insert_question(column, @questions.remove(column), answers)
    }
  }
}

// Whether making this change to `was` gives `now`.
pub spec fn leads_to(was: Sheet, change: Change, now: Sheet) -> Bool {
  opaque

  if not was.can_apply(change) { return false }
  questions = match change {
    :set_question(column, question) => was.questions.with_item_at(column, question)
    :insert_question(column, question, _) =>
      was.questions[..column] + [question] + was.questions[column..]
    :remove_question(column) => was.questions.without(column)
    :set_answer(_, _, _) | :rename(_, _) | :insert_pupil(_, _) | :remove_pupil(_) => was.questions
  }

  now.questions == questions and match change {
    :insert_pupil(row, pupil) => now.pupils == was.pupils[..row] + [pupil] + was.pupils[row..]
    :remove_pupil(row) => now.pupils == was.pupils.without(row)
    else => now.pupils.size == was.pupils.size and every row, pupil in was.pupils {
      now.pupils[row].name == name_after(change, row, pupil)
        and now.pupils[row].answers == answers_after(change, row, pupil)
    }
  }
}

spec fn name_after(change: Change, row: Int, pupil: Pupil) -> Text {
  if change is :rename(at, name) and at == row { name } else { pupil.name }
}

spec fn answers_after(change: Change, row: Int, pupil: Pupil) -> [Answer] {
  was = pupil.answers
  match change {
    :set_answer(at, column, answer) if at == row and column < was.size =>
      was.with_item_at(column, answer)
    :insert_question(column, _, answers) if column <= was.size and 0 <= row < answers.size =>
      was[..column] + [answers[row]] + was[column..]
    :remove_question(column) if column < was.size => was.without(column)
    else => was
  }
}

// A change has only one outcome.
pub proof fn leads_to_one_sheet(was: Sheet, change: Change, one: Sheet, other: Sheet) {
  require leads_to(was, change, one), leads_to(was, change, other)
  claim one == other
}
