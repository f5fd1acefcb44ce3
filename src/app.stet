// The sheet with a cursor on it, and all that the trainee can do there. This module knows nothing
// about the screen or the disk.
part promises

import unicode
import ./analysis
import ./sheet {
  Answer, Change, Choice, Pupil, Question, Sheet, choice_of, leads_to, leads_to_one_sheet,
  marks_before_rulings, marks_earned,
}
import ./wording

pub const key_row = -1
pub const name_column = -1

const not_a_key = "A key is a letter from A to E."
const not_in_question = "Move to a question's column first."
const paste_is_refused = "Pasted text isn't read. Please type it."
const key_is_corrected = "Not changed. Use Ctrl-K, since this key has been corrected."

// Rows and columns count pupils and questions from 0. There's a spare row below the last pupil, for
// the next one, and a spare column after the last question.
pub data Cursor { row: Int, column: Int }

// What's under the cursor. A `row` here may be the spare one.
pub type Place =
  | key(column: Size)
  | new_question
  | name(row: Size)
  | answer(row: Size, column: Size)
  | end_of_row

pub type Action =
  | type_char(Char)
  | paste
  | enter
  | backspace
  | clear
  | move_by(rows: Int, columns: Int)
  | go_to_start
  | go_to_end
  | go_to_next_flag
  | ask_for_second
  | ask_for_correction
  | withdraw_or_restore
  | remove
  | undo
  | redo
  // Like any action, these two end a wait or a stop. Showing the list is up to the view.
  | cancel
  | list_marks

// What the next key will do.
pub type Mode =
  | typing
  // After an answer too many, typing is ignored until some other key is pressed.
  | stopped
  // After Ctrl-A or Ctrl-K, the next key is the reply about this question.
  | waiting_for_second(column: Size)
  | waiting_for_correction(column: Size)

// A message about the last action.
pub data Notice { text: Text, is_warning: Bool = false }

// A change that undo or redo would make, where it would put the cursor, and the sheet it would
// give.
data Step { change: Change, cursor: Cursor, sheet: ProofOnly<Sheet> }

pub type App {
  pub readonly sheet: Sheet,
  pub readonly cursor: Cursor,
  pub readonly mode: Mode = :typing,
  pub readonly notice: Notice? = none,
  undos: List<Step> = [],
  redos: List<Step> = [],
}
  claim is_trail_from(@sheet, @undos) and is_trail_from(@sheet, @redos)

  // Typing never stops without a word.
  claim if @mode is :stopped { @notice is not none }

  // So the claims on `perform` cover every edit, every change of mode and all that can be undone.
  claim every pub method except [perform] { identical(self, App { ..old self, notice: @notice }) }

// Starts where the typing left off.
pub fn App.new(take sheet: Sheet) -> App {
  claim result.sheet == old sheet and result.mode is :typing

  // Typing only moves on, so from here it can't spoil a full row.
  claim every row, _ in result.sheet.pupils {
    if not result.sheet.questions.is_empty() and is_full(result.sheet, row) {
      row < result.cursor.row
    }
  }

  // And it skips no cell that's still to type below them.
  claim if result.sheet.questions.is_empty() {
    result.cursor == Cursor { row: key_row, column: 0 }
  } else {
    (result.cursor.row == 0 or is_full(result.sheet, result.cursor.row - 1))
      and is_first_to_type_in_row(result.sheet, result.cursor)
  }

  if sheet.questions.is_empty() {
    return App { sheet, cursor: Cursor { row: key_row, column: 0 } }
  }

  last_full = sheet.pupils.find_last_where(pupil => pupil.is_full()) else key_row
  row = last_full + 1
  column = sheet.pupils.get(row)?.answers.find(:untyped) else name_column
  App { sheet, cursor: Cursor { row, column } }
}

pub fn App.place(self) -> Place {
  Cursor { row, column } = @cursor
  is_at_end = column == @sheet.questions.size
  if row == key_row {
    return if is_at_end { :new_question } else { :key(Size(column)) }
  }

  if column == name_column { return :name(Size(row)) }
  if is_at_end { :end_of_row } else { :answer(Size(row), Size(column)) }
}

pub fn App.question_at_cursor(self) -> Size? {
  if @place() is :key(column) | :answer(_, column) { column } else { none }
}

// promises.stet defines the terms in these claims, in the same order.
pub fn App.perform(edit self, action: Action) {
  // The mode: typing stops at an answer too many, and a ruling waits for its letter. Typing that's
  // ignored changes nothing, moves nothing and leaves the warning up.
  claim @mode == mode_after(old self, action)
  claim if is_ignored(old self, action) { identical(self, old self) }
  claim if is_answer_too_many(old self, action) { @sheet == old @sheet and @cursor == old @cursor }

  // The sheet: looking around changes nothing, and an edit changes only what it's for.
  claim if is_looking_around(action) { @sheet == old @sheet }
  claim if not is_undo_or_redo(old self, action) {
    @sheet.questions == questions_after(old self, action)
  }

  claim if is_on_a_row(old self, action) { has_pupils_after(old self, action, @sheet.pupils) }

  // Rulings: none alters what a pupil answered or the mark before rulings, or moves the cursor.
  // Whatever letter is offered as a second answer, to whatever question, nobody loses a mark.
  claim if is_ruling(old self, action) {
    @sheet.pupils == old @sheet.pupils
      and @cursor == old @cursor
      and keeps_marks_before_rulings(old @sheet, @sheet)
  }

  claim if old @mode is :waiting_for_second(_) and action is :type_char(_) {
    costs_nobody_a_mark(old @sheet, @sheet)
  }

  // Undo: every edit can be undone. Undo and redo each give the latest sheet that they hold.
  claim has_history_after(old self, action, self)

  if @mode is :stopped and action is :type_char(_) | :enter | :paste { return }

  mode = replace(edit @mode, :typing)
  @notice = none
  match mode {
    :typing | :stopped => @act(action)
    :waiting_for_second(column) => @take_reply_for_second(column, action)
    :waiting_for_correction(column) => @take_reply_for_correction(column, action)
  }
}

// Gives the action its usual meaning.
fn App.act(edit self, action: Action) {
  match action {
    :type_char(char) => @type_char(char)
    :paste => @warn(paste_is_refused)
    :enter => @enter()
    :backspace => @backspace()
    :clear => @clear()
    :move_by(rows, columns) => @move_by(rows, columns)
    :go_to_start => @move_to(@cursor.row, name_column)
    :go_to_end => @move_to(@cursor.row, @sheet.questions.size)
    :go_to_next_flag => @go_to_next_flag()
    :ask_for_second => @ask_for_second()
    :ask_for_correction => @ask_for_correction()
    :withdraw_or_restore => @withdraw_or_restore()
    :remove => @remove()
    :undo => @undo()
    :redo => @redo()
    :cancel | :list_marks => {}
  }
}

pub fn App.warn(edit self, take text: Text) { @notice = Notice { text, is_warning: true } }

pub fn App.inform(edit self, take text: Text) { @notice = Notice { text } }

// The cursor stops at the edges of the grid.
fn App.move_to(edit self, row: Int, column: Int) {
  to_row = row.clamp(key_row, @sheet.pupils.size)
  first_column = if to_row == key_row { 0 } else { name_column }
  @cursor = Cursor { row: to_row, column: column.clamp(first_column, @sheet.questions.size) }
}

fn App.move_by(edit self, rows: Int, columns: Int) {
  @move_to(@cursor.row + rows, @cursor.column + columns)
}

// Goes round to the first flag after the last.
fn App.go_to_next_flag(edit self) {
  items = analysis.examine_all(@sheet)
  if analysis.is_too_soon_to_judge(items) { return @inform(wording.not_judged) }
  flagged = analysis.flagged_columns(items)
  first = flagged.first() else return @inform("No question is flagged.")
  next = flagged.first_where(column => column > @cursor.column) else first
  @move_to(@cursor.row, next)
}

fn App.change(edit self, take change: Change) {
  claim leads_to(old @sheet, old change, @sheet)
  claim has_added(old @sheet, old @undos, @undos) and @redos.is_empty()

  spec was = @sheet
  @undos.push(Step { change: @sheet.apply(change), cursor: @cursor, sheet: proof_only(was) })
  @redos.clear()
}

fn App.undo(edit self) {
  cursor =
    retrace(edit @sheet, edit @undos, edit @redos) else return @warn("There's nothing to undo.")
  @move_to(cursor.row, cursor.column)
  @inform("Undone. Ctrl-Y does it again.")
}

fn App.redo(edit self) {
  cursor =
    retrace(edit @sheet, edit @redos, edit @undos) else return @warn("There's nothing to redo.")
  @move_to(cursor.row, cursor.column)
  @inform("Done again.")
}

// Takes the last of the steps, adds the one that leads back, and returns where the cursor goes.
fn retrace(edit sheet: Sheet, edit steps: List<Step>, edit way_back: List<Step>) -> Cursor? {
  proved require is_trail_from(sheet, steps) and is_trail_from(sheet, way_back)
  claim is_trail_from(sheet, steps) and is_trail_from(sheet, way_back)
  claim has_stepped(old sheet, sheet, old steps, steps, old way_back, way_back)

  step = try steps.pop()
  spec was = sheet
  spec taken = step
  back = sheet.apply(step.change)

  // The change was known to lead to the step's sheet, so that's the sheet that there is now.
  proof leads_to_one_sheet(was, taken.change, sheet, taken.sheet)
  way_back.push(Step { change: back, cursor: step.cursor, sheet: proof_only(was) })
  step.cursor
}

// Removes the cursor's pupil, or in the key row, its question.
fn App.remove(edit self) {
  Cursor { row, column } = @cursor
  if @place() is :key(at) {
    @change(:remove_question(at))
    @inform("Removed Q{column + 1} and its answers. Ctrl-Z brings them back.")
  } else if 0 <= row < @sheet.pupils.size {
    @change(:remove_pupil(Size(row)))
    @inform("Removed row {row + 1}. Ctrl-Z brings it back.")
  } else {
    @warn("Move to a pupil's row, or to a question's key, to remove it.")
  }
}

fn App.type_char(edit self, char: Char) {
  match @place() {
    :name(row) => @type_in_name(row, char)
    :key(column) => @type_over_key(column, char)
    :new_question => @type_new_key(char)
    :answer(row, column) => @type_answer(row, column, char)
    :end_of_row => @type_past_end(char)
  }
}

fn App.type_in_name(edit self, row: Size, char: Char) {
  if not char.is_unsafe_to_print() { @rename(row, "{@name_at(row)}{char}") }
}

// Mends a typing slip, and leaves no record.
fn App.type_over_key(edit self, column: Size, char: Char) {
  question = @sheet.questions[column]
  if question.is_corrected() { return @warn(key_is_corrected) }
  key = choice_of(char) else return @warn(not_a_key)
  if key != question.key {
    @set_question(
      column,
      with_key(question, key, corrected_from: none),
      "key changed from {question.key.symbol} to {key.symbol}",
    )
  }

  @move_by(0, 1)
}

fn App.type_new_key(edit self, char: Char) {
  key = choice_of(char) else return @warn(not_a_key)
  answers = @sheet.pupils.map(_ => Answer.untyped)
  @change(:insert_question(@sheet.questions.size, Question { key }, answers))
  if not @sheet.pupils.is_empty() {
    @warn(
      "Added Q{@sheet.questions.size}. Each row needs an answer to it before it counts. Ctrl-Z undoes."
    )
  }

  @move_by(0, 1)
}

fn App.type_answer(edit self, row: Size, column: Size, char: Char) {
  answer = answer_of(char) else return @warn("Type a letter from A to E, or Space for a blank.")
  @set_answer(row, column, answer)
  @move_by(0, 1)
}

fn App.type_past_end(edit self, char: Char) {
  if answer_of(char) is none or @sheet.pupils.get(@cursor.row) is none {
    return @warn("There are no more questions. Press Enter for the next pupil.")
  }

  // A letter was probably typed twice, by a trainee whose eyes are on the script.
  @warn("Row {@cursor.row + 1} has an answer too many. Check it, then press Esc.")
  @mode = :stopped
}

fn answer_of(char: Char) -> Answer? {
  if char is ' ' | '-' { return :blank }
  choice = try choice_of(char)
  choice
}

fn App.name_at(self, row: Size) -> Text { @sheet.pupils.get(row)?.name else "" }

fn App.new_pupil(self) -> Pupil { Pupil { answers: @sheet.questions.map(_ => Answer.untyped) } }

// Typing in the spare row adds a pupil.
fn App.rename(edit self, row: Size, take name: Text) {
  if name == @name_at(row) { return }
  if row < @sheet.pupils.size { return @change(:rename(row, name)) }
  @change(:insert_pupil(row, Pupil { ..@new_pupil(), name }))
}

fn App.set_answer(edit self, row: Size, column: Size, answer: Answer) {
  if answer == (@sheet.pupils.get(row)?.answers[column] else :untyped) { return }
  if row < @sheet.pupils.size { return @change(:set_answer(row, column, answer)) }
  var pupil = @new_pupil()
  pupil.answers[column] = answer
  @change(:insert_pupil(row, pupil))
}

fn App.enter(edit self) {
  row = @cursor.row
  if @place() is :name(_) { return @move_to(row, 0) }

  // A letter that was skipped shows up as a row that ends short.
  if @sheet.pupils.get(row) is some(pupil) and not pupil.is_full() {
    missing = pupil.untyped_count().with_noun("answer", "answers")
    @warn("Row {row + 1} is short of {missing}, and won't count until it's full.")
  }

  @move_to(row + 1, name_column)
}

fn App.backspace(edit self) {
  match @place() {
    :name(row) => {
      name = @name_at(row)
      if not name.is_empty() {
        @rename(row, name.first_bytes(unicode.grapheme_start(name, name.size - 1)))
      }
    }
    :answer(_, _) | :end_of_row => {
      @move_by(0, -1)
      if @place() is :answer(row, column) { @set_answer(row, column, :untyped) }
    }
    :key(_) => @move_by(0, -1)
    :new_question => {
      // The last key is taken back only if no answers would go with it.
      @move_by(0, -1)
      if @place() is :key(column)
          and @sheet.pupils.all(pupil => pupil.answers[column] == :untyped) {
        @change(:remove_question(column))
      }
    }
  }
}

fn App.clear(edit self) {
  match @place() {
    :name(row) => @rename(row, "")
    :answer(row, column) => @set_answer(row, column, :untyped)
    :key(column) if @sheet.questions[column].is_corrected() => @warn(key_is_corrected)
    :key(_) => @warn("A question needs a key. To change it, type another letter.")
    :new_question | :end_of_row => {}
  }
}

// Changes a question, and says what that does to the marks.
fn App.set_question(edit self, column: Size, question: Question, what_happens: Str) {
  was = copy @sheet
  @change(:set_question(column, question))
  @inform("Q{column + 1} {what_happens}. {wording.effect_on_marks(was, @sheet)}")
}

// A second answer that becomes the key is dropped.
fn with_key(question: Question, key: Choice, corrected_from: Choice?) -> Question {
  second = if question.second == key { none } else { question.second }
  Question { ..question, key, second, corrected_from }
}

fn App.ask_for_correction(edit self) {
  column = @question_at_cursor() else return @warn(not_in_question)
  @mode = :waiting_for_correction(column)
}

fn App.take_reply_for_correction(edit self, column: Size, reply: Action) {
  key = letter_in(reply) else return @decline(reply, "A key")
  question = @sheet.questions[column]
  if key == question.key { return @warn("Q{column + 1}'s key is already {key.symbol}.") }

  corrected_from: Choice? = if question.first_key() == key { none } else { question.first_key() }
  @set_question(
    column,
    with_key(question, key, corrected_from),
    "key corrected from {question.key.symbol} to {key.symbol}",
  )
}

fn App.ask_for_second(edit self) {
  column = @question_at_cursor() else return @warn(not_in_question)
  @mode = :waiting_for_second(column)
}

fn App.take_reply_for_second(edit self, column: Size, reply: Action) {
  question = @sheet.questions[column]
  if reply is :backspace | :clear and question.second is some(dropped) {
    return @set_question(
      column,
      Question { ..question, second: none },
      "no longer accepts {dropped.symbol}",
    )
  }

  second = letter_in(reply) else return @decline(reply, "A second answer")
  if question.accepts(second) {
    return @warn("Q{column + 1} already accepts {second.symbol}.")
  }

  // Replacing it would take a mark from those who chose it.
  if question.second is some(accepted) {
    return @warn(
      "Not changed. To accept {second.symbol}, first drop {accepted.symbol} with Ctrl-A, then Backspace."
    )
  }

  @set_question(
    column,
    Question { ..question, second },
    "accepts {question.key.symbol} or {second.symbol}",
  )
}

fn letter_in(reply: Action) -> Choice? {
  if reply is :type_char(char) { choice_of(char) } else { none }
}

// Says what became of a reply that isn't a letter from A to E.
fn App.decline(edit self, reply: Action, wanted: Str) {
  match reply {
    :type_char(_) => @warn("{wanted} is a letter from A to E. Nothing was changed.")
    :paste => @warn(paste_is_refused)
    else => @inform("Nothing was changed.")
  }
}

fn App.withdraw_or_restore(edit self) {
  column = @question_at_cursor() else return @warn(not_in_question)
  question = @sheet.questions[column]
  is_withdrawn = not question.is_withdrawn
  @set_question(
    column,
    Question { ..question, is_withdrawn },
    if is_withdrawn { "is withdrawn" } else { "counts again" },
  )
}
