// Typing stops at an answer past the end of a row.
import ./examples { likely_class }
import ./keyboard {
  backspace, ctrl_a, ctrl_d, ctrl_f, ctrl_k, ctrl_l, ctrl_w, ctrl_y, ctrl_z, delete, down, end,
  enter, esc, f1, home, left, page_down, page_up, right, tab, up,
}
import ./sheet { Sheet }
import ./window { Window, lines_after, smallest, window_after }

const too_many = "Row 1 has an answer too many. Check it, then press Esc."

test "after a doubled letter, typing stops and the warning stays until the row is mended" {
  keys = "abcd{enter}Ama{enter}aabcd{enter}Kofi{enter}abcd{enter}"
  lines = lines_after(Sheet.new(), keys)
  expect lines[4..6] == ["1 Ama A a b c 1/4", "2 (next pupil) · · · ·"] and lines[22] == too_many

  mended = lines_after(Sheet.new(), keys + "{backspace}{backspace}{backspace}bcd{enter}")
  expect mended[4..6] == ["1 Ama A B C D 4/4", "2 _ · · · ·"]
  expect mended[22] == "Type the pupil's name, if you like, then press Enter."
}

test "the smallest window has the whole warning about a blank too many, and Esc clears it" {
  keys = "abcd{enter}Ama{enter}abcd {enter}"
  expect window_after(Sheet.new(), keys, smallest).words().contains(too_many)

  // There's room for two rows, so going up brings Ama's back into view.
  words =
    window_after(Sheet.new(), keys + "{esc}{enter}Kofi{enter}abcd{enter}{up}{up}", smallest).words()
  expect words.contains("1 Ama_ A B C 4/4 2 Kofi A B C 4/4") and not words.contains("too many")
}

test "any other key that the grid uses clears that warning, and does its usual job" {
  keys = "abcd{enter}Ama{enter}aabc"
  arrows = [up, down, left, right, home, end, page_up, page_down]
  commands = [ctrl_a, ctrl_f, ctrl_k, ctrl_l, ctrl_w, ctrl_d, ctrl_y, ctrl_z]
  then = each("", "{enter}b")
  for key in [esc, backspace, delete][..] + arrows + commands {
    expect window_after(Sheet.new(), keys + "d" + key + then).frame.runs()
      == window_after(Sheet.new(), keys + key + then).frame.runs()
  }
}

test "that warning outlasts the help, and a key that the grid doesn't use" {
  keys = "abcd{enter}Ama{enter}aabcd"
  expect lines_after(Sheet.new(), keys + each(tab, "{f1}{esc}") + "{enter}Kofi")
    == lines_after(Sheet.new(), keys)
}

type Typing = enter | answer(AnswerKey) | other(Char) | paste(Text)
type AnswerKey = Int where 0 <= it < 12

fn answer_key(key: AnswerKey) -> Char { "abcdeABCDE -".char_list()[key] }

test "whichever row has an answer too many, no typing hides that or changes anything" (
  seed: u64,
  rows_up: u8,
  extra: AnswerKey,
  typed_on: List<Typing>,
) {
  sheet = likely_class(seed)
  var window = Window.new(sheet, smallest)

  // This types over a row from its start, or else in the spare one.
  row = sheet.pupils.size - Int(rows_up) % (sheet.pupils.size + 1)
  window.screen.app.perform(:move_by(row - window.screen.app.cursor.row, 0))
  window.press("{home}{enter}{"b".repeat(sheet.questions.size)}")
  full = copy window.screen.app

  for typing in [Typing.answer(extra)] + typed_on.first_items(10) {
    window.send(match typing {
      :enter => :key(:enter, :plain)
      :answer(key) => :key(:char(answer_key(key)), :plain)
      :other(char) => :key(:char(char), :plain)
      :paste(text) => :paste(text)
    })

    expect window.words()
      .contains("Row {row + 1} has an answer too many. Check it, then press Esc.")
    expect window.screen.app.sheet == full.sheet and window.screen.app.cursor == full.cursor
  }
}
