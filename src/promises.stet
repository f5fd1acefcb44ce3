// What the claims on App.new and App.perform mean. None of this is built, and it calls none of the
// code that it judges.
part of app

// Opening a sheet

spec fn is_full(sheet: Sheet, row: Int) -> Bool {
  pupil = sheet.pupils.get(row) else return false
  every answer in pupil.answers { answer != :untyped }
}

// The spare row begins with its name, and a pupil's goes on at its first untyped cell.
spec fn is_first_to_type_in_row(sheet: Sheet, cursor: Cursor) -> Bool {
  pupil = sheet.pupils.get(cursor.row)
    else return cursor.row == sheet.pupils.size and cursor.column == name_column
  pupil.answers.get(cursor.column) == :untyped
    and every column in 0..cursor.column { pupil.answers.get(column) != :untyped }
}

// The mode

spec fn mode_after(app: App, action: Action) -> Mode {
  if is_ignored(app, action) or is_answer_too_many(app, action) { return :stopped }

  // A letter is taken as a ruling only straight after asking for that one, in a question's column.
  column = app.cursor.column
  if is_waiting(app) or column <= name_column or column == app.sheet.questions.size {
    return :typing
  }

  match action {
    :ask_for_second => :waiting_for_second(Size(column))
    :ask_for_correction => :waiting_for_correction(Size(column))
    else => :typing
  }
}

spec fn is_ignored(app: App, action: Action) -> Bool {
  app.mode is :stopped and action is :enter | :type_char(_) | :paste
}

// A letter or a blank at the end of a pupil's row.
spec fn is_answer_too_many(app: App, action: Action) -> Bool {
  not is_waiting(app)
    and 0 <= app.cursor.row < app.sheet.pupils.size
    and app.cursor.column == app.sheet.questions.size
    and (letter_typed(action) is not none or action is :type_char(' ' | '-'))
}

spec fn is_waiting(app: App) -> Bool {
  app.mode is :waiting_for_second(_) | :waiting_for_correction(_)
}

spec fn letter_typed(action: Action) -> Choice? {
  match action {
    :type_char('a' | 'A') => :a
    :type_char('b' | 'B') => :b
    :type_char('c' | 'C') => :c
    :type_char('d' | 'D') => :d
    :type_char('e' | 'E') => :e
    else => none
  }
}

// The sheet

spec fn is_looking_around(action: Action) -> Bool {
  action is :move_by(_, _) | :go_to_start | :go_to_end | :go_to_next_flag
    or action is :enter | :paste | :cancel | :list_marks
}

// As a reply to Ctrl-A or Ctrl-K, those keys undo and redo nothing.
spec fn is_undo_or_redo(app: App, action: Action) -> Bool {
  not is_waiting(app) and action is :undo | :redo
}

// The key and the rulings after any action but undo or redo.
spec fn questions_after(app: App, action: Action) -> [Question] {
  questions = app.sheet.questions
  if is_ignored(app, action) { return questions }

  column = if app.mode is :waiting_for_second(asked) | :waiting_for_correction(asked) {
    asked
  } else {
    app.cursor.column
  }

  letter = letter_typed(action)
  if not is_waiting(app) and app.cursor.row == key_row {
    if column == questions.size {
      if letter is some(key) { return questions + [Question { key }] }
      if action is :backspace and is_unanswered(app.sheet, column - 1) {
        return questions.without(column - 1)
      }
    } else if action is :remove and 0 <= column < questions.size {
      return questions.without(column)
    }
  }

  question = questions.get(column) else return questions
  questions.with_item_at(column, question_after(app, action, question))
}

// What becomes of the one question that the cursor is in, or that was asked about.
spec fn question_after(app: App, action: Action, question: Question) -> Question {
  letter = letter_typed(action)
  if app.mode is :waiting_for_correction(_) {
    if letter is some(key) {
      first = question.corrected_from else question.key
      return Question {
        key,
        second: if question.second == key { none } else { question.second },
        is_withdrawn: question.is_withdrawn,
        corrected_from: if key == first { none } else { first },
      }
    }
  } else if app.mode is :waiting_for_second(_) {
    if action is :backspace | :clear { return Question { ..question, second: none } }
    if letter is some(second) and second != question.key and question.second is none {
      return Question { ..question, second }
    }
  } else if action is :withdraw_or_restore {
    return Question { ..question, is_withdrawn: not question.is_withdrawn }
  } else if app.cursor.row == key_row and question.corrected_from is none and letter is some(key) {
    second = if question.second == key { none } else { question.second }
    return Question { ..question, key, second }
  }

  question
}

spec fn is_unanswered(sheet: Sheet, column: Int) -> Bool {
  0 <= column < sheet.questions.size
    and every pupil in sheet.pupils { pupil.answers[column] == :untyped }
}

// Whether the action is on a pupil's row, or on the spare one.
spec fn is_on_a_row(app: App, action: Action) -> Bool {
  app.cursor.row >= 0 and not is_waiting(app) and action is not :undo | :redo
}

// Whether these are the pupils after such an action.
spec fn has_pupils_after(app: App, action: Action, now: [Pupil]) -> Bool {
  was = app.sheet.pupils
  if is_ignored(app, action) { return now == was }
  if action is :remove and 0 <= app.cursor.row < was.size {
    return now == was.without(app.cursor.row)
  }

  may_add = app.cursor.row == was.size and action is :type_char(_)
  may_rename = app.cursor.column == name_column and action is :type_char(_) | :backspace | :clear
  was.size <= now.size <= was.size + Int(may_add) and every row in 0..=was.size {
    (name_in(now, row) == name_in(was, row) or (may_rename and row == app.cursor.row))
      and every column in 0..app.sheet.questions.size {
        cell_in(now, row, column) == cell_after(app, action, row, column)
      }
  }
}

spec fn cell_after(app: App, action: Action, row: Int, column: Int) -> Answer {
  if row == app.cursor.row and column == app.cursor.column {
    if letter_typed(action) is some(letter) { return letter }
    if action is :type_char(' ' | '-') { return :blank }
    if action is :clear { return :untyped }
  }

  if row == app.cursor.row and column == app.cursor.column - 1 and action is :backspace {
    return :untyped
  }

  cell_in(app.sheet.pupils, row, column)
}

// The spare row is untyped, and has no name.
spec fn cell_in(pupils: [Pupil], row: Int, column: Int) -> Answer {
  pupils.get(row)?.answers.get(column) else :untyped
}

spec fn name_in(pupils: [Pupil], row: Int) -> Text { pupils.get(row)?.name else "" }

// Rulings

// Whether the action asks for a ruling, replies to such a prompt, or withdraws or restores a
// question.
spec fn is_ruling(app: App, action: Action) -> Bool {
  is_waiting(app) or action is :ask_for_second | :ask_for_correction | :withdraw_or_restore
}

// It keeps what they're out of, too.
spec fn keeps_marks_before_rulings(was: Sheet, now: Sheet) -> Bool {
  now.questions.size == was.questions.size and every pupil in now.pupils {
    marks_before_rulings(now.questions, pupil.answers)
      == marks_before_rulings(was.questions, pupil.answers)
  }
}

spec fn costs_nobody_a_mark(was: Sheet, now: Sheet) -> Bool {
  every pupil in now.pupils {
    marks_earned(now.questions, pupil.answers) >= marks_earned(was.questions, pupil.answers)
  }
}

// Undo

spec fn has_history_after(was: App, action: Action, now: App) -> Bool {
  if not is_undo_or_redo(was, action) {
    (now.sheet == was.sheet and now.undos == was.undos and now.redos == was.redos)
      or (has_added(was.sheet, was.undos, now.undos) and now.redos.is_empty())
  } else if action is :undo {
    has_stepped(was.sheet, now.sheet, was.undos, now.undos, was.redos, now.redos)
  } else {
    has_stepped(was.sheet, now.sheet, was.redos, now.redos, was.undos, now.undos)
  }
}

// Taken last first, each step's change fits the sheet that it meets, and gives that step's sheet.
spec fn is_trail_from(sheet: Sheet, steps: [Step]) -> Bool {
  every at, step in steps {
    from: Sheet = if at == steps.size - 1 { sheet } else { steps[at + 1].sheet }
    leads_to(from, step.change, step.sheet)
  }
}

// There's one more step, which leads to this sheet.
spec fn has_added(sheet: Sheet, were: [Step], steps: [Step]) -> Bool {
  steps.size == were.size + 1 and steps[..were.size] == were and steps[were.size].sheet == sheet
}

// The last step has been taken, if there was one, and the way back leads to the sheet that it left.
spec fn has_stepped(
  was: Sheet,
  now: Sheet,
  steps_were: [Step],
  steps: [Step],
  back_was: [Step],
  back: [Step],
) -> Bool {
  if steps_were.is_empty() { return now == was and steps.is_empty() and back == back_was }
  has_added(now, steps, steps_were) and has_added(was, back_was, back)
}
