import ./examples { class_of, likely_class, model_mark, sheet_of }

// A new line stands for Enter, and < for Backspace.
fn App.type_text(edit self, text: Str) {
  for char in text.chars {
    @perform(match char {
      '\n' => :enter
      '<' => :backspace
      else => :type_char(char)
    })
  }
}

fn after_typing(text: Str) -> App {
  var app = App.new(Sheet.new())
  app.type_text(text)
  app
}

fn App.notice_text(self) -> Text { @notice?.text else "" }

test "the key is typed first, and then each pupil's row" {
  app = after_typing("abC\n\nAb \n\ne-d\n")
  expect app.sheet == sheet_of("ABC", ["AB-", "E-D"])
  expect app.place() == :name(2) and app.notice is none
}

test "a name can have any letters, and Backspace takes off a whole one" {
  expect after_typing("a\nƐfua Dɔ\u{303}<e\nb").sheet.pupils
    == [Pupil { name: "Ɛfua De", answers: [:b] }]
}

test "a letter that isn't a choice is refused, and the cursor stays" {
  app = after_typing(each("ab\n\nas", "ab\n\na7", "ab\n\naɛ"))
  expect app.sheet == sheet_of("AB", ["A."]) and app.place() == :answer(0, 1)
  expect app.notice_text() == "Type a letter from A to E, or Space for a blank."
  expect after_typing("a x").sheet == sheet_of("A", [])
}

test "a row that's too long or too short is pointed out" {
  long = after_typing("ab\n\nabc")
  expect long.sheet == sheet_of("AB", ["AB"]) and long.notice_text().contains("answer too many")
  expect after_typing("ab\n\na\n").notice_text()
    == "Row 1 is short of 1 answer, and won't count until it's full."
}

test "a message from outside doesn't end the stop at an answer too many" {
  var app = after_typing("ab\n\nabc")
  if each(false, true) { app.warn("It went wrong.") } else { app.inform("It went well.") }
  app.type_text("\nKofi")
  expect app.sheet == sheet_of("AB", ["AB"]) and app.place() == :end_of_row
}

test "typing doesn't stop for a character that's no answer, or at the end of the spare row" {
  var app = after_typing("ab\n\nab")
  (row, char) = each((0, "x"), (0, "?"), (1, "a"))
  app.move_to(row, 2)
  app.type_text(char)
  expect app.notice_text() == "There are no more questions. Press Enter for the next pupil."
  app.type_text("\n")
  expect app.place() == :name(1) and app.notice is none
}

test "Backspace takes back the last answer or key, and doesn't add a pupil" {
  expect after_typing("abc<\n\nab<c").sheet == sheet_of("AB", ["AC"])
  expect after_typing("<<ab\n<\n<<").sheet == sheet_of("AB", [])
}

test "a question can be added later, and Backspace never removes one that has answers" {
  var app = App.new(sheet_of("A", ["B"]))
  app.move_to(key_row, 1)
  app.type_text("c")
  expect app.sheet == sheet_of("AC", ["B."]) and app.notice_text().starts_with("Added Q2.")
  app.type_text("<<<")
  app.perform(:go_to_end)
  app.type_text("<")
  expect app.sheet == sheet_of("A", ["B"])
}

test "Delete empties an answer or a name, but not a key" {
  var app = after_typing("a\nKofi\nb")
  for (row, column) in [(0, 0), (0, name_column), (key_row, 0)] {
    app.move_to(row, column)
    app.perform(:clear)
  }

  expect app.sheet == sheet_of("A", ["."])
}

test "a sheet opens where the typing left off" {
  expect App.new(Sheet.new()).place() == :new_question
  expect App.new(sheet_of("AB", ["AB", "C."])).place() == :answer(1, 1)
  expect App.new(sheet_of("AB", ["AB"])).place() == :name(1)
  expect App.new(sheet_of("AB", ["..", "AB", "..", "C."])).place() == :answer(2, 0)
  expect App.new(sheet_of("AB", ["C.", ".."])).place() == :answer(0, 1)
  expect App.new(sheet_of("AB", [])).place() == :name(0)
  expect App.new(sheet_of("", [""])).place() == :new_question
}

// The cursor is in question 1, whose key is A.
fn class_at_first_question() -> App {
  var app = App.new(sheet_of("AB", ["AB", "CB", "C-", "DB"]))
  app.move_to(0, 0)
  app
}

fn App.marks(self) -> List<Text> {
  @sheet.pupils.map(pupil => wording.mark_out_of(@sheet.questions, pupil.answers))
}

fn App.accept(edit self, reply: Str) {
  @perform(:ask_for_second)
  @type_text(reply)
}

test "a second answer raises the marks of those who chose it, until it's taken back" {
  var app = class_at_first_question()
  app.accept("c")
  expect app.marks() == ["2/2", "2/2", "1/2", "1/2"]
  expect app.notice_text() == "Q1 accepts A or C. Marks: 2 up, 0 down. Average: 50% to 75%."
  app.accept("<")
  expect app.notice_text() == "Q1 no longer accepts C. Marks: 0 up, 2 down. Average: 75% to 50%."
  expect app.sheet == class_at_first_question().sheet
}

test "another second answer is refused until the first has been dropped" {
  var app = class_at_first_question()
  app.accept("c")
  app.accept("d")
  expect app.sheet.questions[0] == Question { key: :a, second: :c }
  expect app.marks() == ["2/2", "2/2", "1/2", "1/2"]
  expect app.notice_text() == "Not changed. To accept D, first drop C with Ctrl-A, then Backspace."
  app.accept("<")
  app.accept("d")
  expect app.notice_text() == "Q1 accepts A or D. Marks: 1 up, 0 down. Average: 50% to 63%."
}

test "any other reply about a second answer changes nothing" {
  var app = class_at_first_question()
  app.accept(each("a", "x", "\n", "<", " "))
  expect app.sheet == class_at_first_question().sheet
  expect app.mode is :typing and app.notice is not none
}

test "a question can be withdrawn and brought back" {
  var app = class_at_first_question()
  app.perform(:withdraw_or_restore)
  expect app.marks() == ["1/1", "1/1", "0/1", "1/1"]
  expect app.notice_text() == "Q1 is withdrawn. Marks: 0 up, 1 down. Average: 50% to 75%."
  app.perform(:withdraw_or_restore)
  expect app.sheet == class_at_first_question().sheet
}

test "the only question can be withdrawn" {
  var app = after_typing("a\n\na")
  app.move_to(0, 0)
  app.perform(:withdraw_or_restore)
  expect app.marks() == ["0/0"] and app.notice_text() == "Q1 is withdrawn. Marks: 0 up, 1 down."
}

test "a ruling needs the cursor to be in a question" {
  var app = after_typing(each("ab", "ab\n"))
  app.perform(each(:ask_for_second, :ask_for_correction, :withdraw_or_restore))
  expect app.notice_text() == not_in_question and app.mode is :typing
}

test "a new key keeps the question's rulings, unless it's the second answer" {
  var app = class_at_first_question()
  app.accept("c")
  app.move_to(key_row, 0)
  app.type_text("d")
  expect app.sheet.questions[0] == Question { key: :d, second: :c }
  expect app.notice_text()
    == "Q1 key changed from A to D. Marks: 1 up, 1 down. Average: 75% to 75%."
  app.type_text("<c")
  expect app.sheet.questions[0] == Question { key: :c }
}

fn App.correct(edit self, reply: Str) {
  @perform(:ask_for_correction)
  @type_text(reply)
}

test "a key can be corrected from any row, and the answers and the cursor stay" {
  var app = class_at_first_question()
  app.move_to(each(key_row, 0, 4), 0)
  start = copy app
  app.correct(each("c", "C"))
  expect app.sheet.questions[0] == Question { key: :c, corrected_from: :a }
  expect app.sheet.pupils == start.sheet.pupils and app.cursor == start.cursor
  expect app.notice_text()
    == "Q1 key corrected from A to C. Marks: 2 up, 1 down. Average: 50% to 63%."
  app.perform(:undo)
  expect app.sheet == start.sheet
}

test "a question remembers its first key until it's corrected back to that" {
  var app = class_at_first_question()
  app.correct("c")
  app.correct("d")
  expect app.sheet.questions[0] == Question { key: :d, corrected_from: :a }
  app.correct("a")
  expect app.sheet == class_at_first_question().sheet
}

test "a correction keeps the other rulings, but drops a second answer that becomes the key" {
  var app = class_at_first_question()
  app.accept("c")
  app.perform(:withdraw_or_restore)
  app.correct("d")
  expect app.sheet.questions[0]
    == Question { key: :d, second: :c, is_withdrawn: true, corrected_from: :a }
  app.correct("c")
  expect app.sheet.questions[0] == Question { key: :c, is_withdrawn: true, corrected_from: :a }
  expect app.marks() == ["1/1", "1/1", "0/1", "1/1"]
}

test "anything but a new letter after Ctrl-K changes nothing" {
  var app = class_at_first_question()
  app.correct("c")
  app.accept("d")
  start = copy app
  app.perform(:ask_for_correction)
  app.perform(
    each(:type_char('c'), :type_char('x'), :type_char(' '), :backspace, :clear, :undo, :remove)
  )
  expect app.sheet == start.sheet and app.cursor == start.cursor and app.undos.size == 2
  expect app.mode is :typing and app.notice is not none
}

test "a corrected key can't be typed over or deleted" {
  var app = class_at_first_question()
  app.correct("c")
  app.move_to(key_row, 0)
  app.perform(each(:type_char('a'), :type_char('c'), :type_char('d'), :clear))
  expect app.sheet.questions[0] == Question { key: :c, corrected_from: :a }
  expect app.place() == :key(0) and app.notice_text() == key_is_corrected
}

type Ruling = correct(Choice) | accept(Choice) | drop_second | withdraw | undo | next_question

test "no run of rulings changes what a pupil's mark was" (seed: u64, rulings: List<Ruling>) {
  start = likely_class(seed)
  var app = App.new(start)
  app.move_to(each(key_row, 0), 0)
  for ruling in rulings {
    match ruling {
      :correct(letter) => app.correct(letter.symbol)
      :accept(letter) => app.accept(letter.symbol)
      :drop_second => app.accept("<")
      :withdraw => app.perform(:withdraw_or_restore)
      :undo => app.perform(:undo)
      :next_question => app.move_to(app.cursor.row, (app.cursor.column + 1) % start.questions.size)
    }

    expect app.sheet.pupils.map(pupil => model_mark(app.sheet, pupil, with_rulings: false))
      == start.pupils.map(pupil => model_mark(start, pupil, with_rulings: false))
  }
}

test "a pupil or a question can be removed, and brought back" {
  var app = class_at_first_question()
  app.perform(:remove)
  expect app.sheet == sheet_of("AB", ["CB", "C-", "DB"])
  app.move_to(key_row, 0)
  app.perform(:remove)
  expect app.sheet == sheet_of("B", ["B", "-", "B"])
  app.perform(:undo)
  app.perform(:undo)
  expect app.sheet == class_at_first_question().sheet and app.place() == :answer(0, 0)
}

test "undo goes back to the cell that was typed over, and typing again ends the redos" {
  var app = class_at_first_question()
  app.type_text("e")
  app.perform(:undo)
  expect app.sheet == class_at_first_question().sheet and app.place() == :answer(0, 0)
  app.type_text("d")
  app.perform(:redo)
  expect app.sheet.pupils[0].answers == [:d, :b] and app.notice_text() == "There's nothing to redo."
}

// Generated characters would seldom be answers, and generated moves would seldom be short.
type Press = letter(Answer) | other(Char) | arrow(i8, i8) | command(Command)
type Command = Action where it is not :type_char(_) | :move_by(_, _)

fn App.press(edit self, press: Press) {
  match press {
    :letter(answer) => @type_text(answer.symbol)
    :other(char) => @perform(:type_char(char))
    :arrow(rows, columns) => @perform(:move_by(Int(rows % 3), Int(columns % 3)))
    :command(action) => @perform(action)
  }
}

test "whatever is pressed, the cursor stays in the grid and all of it can be undone and redone" (
  presses: List<Press>,
) {
  start = each(App.new(Sheet.new()), class_at_first_question())
  var app = copy start
  for press in presses {
    app.press(press)
    expect key_row <= app.cursor.row <= app.sheet.pupils.size
    expect name_column <= app.cursor.column <= app.sheet.questions.size
  }

  app.perform(:cancel)
  finish = copy app.sheet
  steps = app.undos.size
  for _ in 0..steps { app.perform(:undo) }
  expect app.sheet == start.sheet
  for _ in 0..steps { app.perform(:redo) }
  expect app.sheet == finish
}

test "the flagged questions can be visited in turn" {
  var app = App.new(sheet_of("AAA", ["AAA", "AAA", "AAA", "AAA", "ABA"]))
  for column in [0, 2, 0] {
    app.perform(:go_to_next_flag)
    expect app.question_at_cursor() == column
  }

  var small = class_at_first_question()
  small.perform(:go_to_next_flag)
  expect small.notice_text() == wording.not_judged and small.question_at_cursor() == 0

  var sound = App.new(sheet_of("A", ["A", "A", "A", "B", "C"]))
  sound.perform(:go_to_next_flag)
  expect sound.notice_text() == "No question is flagged." and sound.place() == :name(5)
}

test "going to a doubted key leaves it as it was" {
  sheet = class_of("BBBBAA", "BBBBAACD", "ACDACD")
  var app = App.new(sheet)
  app.perform(:go_to_next_flag)
  expect app.question_at_cursor() == 0 and analysis.examine(sheet, 0).verdict == :doubtful_key(:b)
  expect app.sheet == sheet and app.mode is :typing
}
