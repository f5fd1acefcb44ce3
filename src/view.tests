// What the everyday keys do, and what holds on every page. window.tests runs the view for these
// tests and for the others of the screen.
import ./examples { sheet_of }
import ./keyboard {
  ama_and_kofi, backspace, ctrl_a, ctrl_c, ctrl_d, ctrl_h, ctrl_l, ctrl_q, ctrl_y, ctrl_z, delete,
  enter, esc, every_key, f1, left, pasted, right, up,
}
import ./sheet { Sheet }
import ./window { Window, lines_after, window_after }

test "Backspace takes back the letter before the cursor, and Delete the one under it" {
  keys = "abc{enter}{enter}abc{left}"
  expect lines_after(Sheet.new(), keys + each(backspace, ctrl_h))[4] == "1 A · C 1 to type"
  expect lines_after(Sheet.new(), keys + delete)[4] == "1 A B · 1 to type"
}

test "Ctrl-D removes a row, Ctrl-Z undoes that, and Ctrl-Y does it again" {
  keys = "a{enter}Ama{enter}a{ctrl_d}"
  expect lines_after(Sheet.new(), keys)[4] == "1 (next pupil) ·"
  expect lines_after(Sheet.new(), keys + ctrl_z)[4] == "1 Ama A 1/1"
  expect lines_after(Sheet.new(), keys + "{ctrl_z}{ctrl_y}")[4] == "1 (next pupil) ·"
}

test "Ctrl-D removes nothing in the spare row, and says which row it has removed" {
  var window = window_after(Sheet.new(), ama_and_kofi + ctrl_d)
  expect window.lines()[4..6] == ["1 Ama A B 2/2", "2 Kofi c B 1/2"]
  expect window.message() == "Move to a pupil's row, or to a question's key, to remove it."
  window.press(up + ctrl_d)
  expect window.lines()[4..7] == ["1 Ama A B 2/2", "2 _ · ·", ""]
  expect window.message() == "Removed row 2. Ctrl-Z brings it back."
}

test "Delete leaves a key alone, and Ctrl-D removes its question, which can be undone and redone" {
  var window = window_after(Sheet.new(), ama_and_kofi + up.repeat(3) + right + delete)
  expect window.lines()[2] == "Key A B _ Mark"
  expect window.message() == "A question needs a key. To change it, type another letter."
  window.press(ctrl_d)
  expect window.message() == "Removed Q2 and its answers. Ctrl-Z brings them back."
  expect window.lines()[5] == "2 Kofi c 0/1"
  window.press(ctrl_z)
  expect window.message() == "Undone. Ctrl-Y does it again."
  expect window.lines()[5] == "2 Kofi c B 1/2"
  window.press(ctrl_y)
  expect window.message() == "Done again." and window.lines()[5] == "2 Kofi c 0/1"
}

test "a paste changes nothing, and says so" {
  lines = lines_after(Sheet.new(), pasted("abcd"))
  expect lines[2] == "Key _ Mark" and lines.has("Pasted text isn't read. Please type it.")
}

test "a question mark is refused in an answer's cell, and the next pupil keeps her own row" {
  unreadable_answer = "abcdabcd{enter}Ama{enter}ab?"
  lines = lines_after(Sheet.new(), unreadable_answer)
  expect lines[4] == "1 Ama A B · · · · · · 6 to type"
  expect lines[20].starts_with("Q3 ")
  expect lines[22] == "Type a letter from A to E, or Space for a blank."

  short = unreadable_answer + "dabcd{enter}"
  expect lines_after(Sheet.new(), short)[22].starts_with("Row 1 is short of 1 answer,")
  expect lines_after(Sheet.new(), short + "Abena Darko{enter}bbbbbbbb{enter}")[4..6]
    == ["1 Ama A B d a b c d · 1 to type", "2 Abena Darko b B b b b B b b 2/8"]
}

test "in a pupil's row, no character leaves the grid, and only an answer fills a cell" {
  // This reaches the names, the ends of the rows and the spare row.
  var app = App.new(sheet_of("AB", ["CD", "A."]))
  app.perform(:move_by(each(0..=2) - app.cursor.row, each(-1..=2) - app.cursor.column))
  if each(false, true) { app.perform(:ask_for_second) }

  for char in List.filled_by(95, at => Char(u8(' ' + at))) + ['ɛ', '界'] {
    var window = Window.showing(Screen { app })
    window.press("{char}")
    expect window.frame.text().contains("Strongest|weakest")

    if app.place() is :name(at) {
      expect window.screen.app.sheet.pupils[at].name == "{char}"
    } else if char is not 'a'..='e' | 'A'..='E' | ' ' | '-' {
      expect window.screen.app.sheet == app.sheet and window.screen.app.cursor == app.cursor
      expect window.screen.app.notice?.is_warning == true
    }
  }
}

// The sheet that typing these keys into a new test leaves.
fn typed_sheet(keys: Str) -> Sheet { window_after(Sheet.new(), keys).screen.app.sheet }

test "after an absent pupil, a reopened sheet takes the next pupils in new rows" {
  sheet = typed_sheet(
    "abcd{enter}Ama{enter}abcd{enter}Kofi{enter}{enter}Esi{enter}abcd{enter}Yaw{enter}abcd{enter}"
  )
  expect lines_after(sheet, "Abena{enter}abcd{enter}Baaba{enter}abcd{enter}")[4..11] == [
    "1 Ama A B C D 4/4",
    "2 Kofi · · · · 4 to type",
    "3 Esi A B C D 4/4",
    "4 Yaw A B C D 4/4",
    "5 Abena A B C D 4/4",
    "6 Baaba A B C D 4/4",
    "7 _ · · · ·",
  ]
}

test "a sheet reopens in the half-typed row at the end, and not in an earlier one" {
  sheet = typed_sheet(
    "abcd{enter}Ama{enter}abcd{enter}Kofi{enter}ab{enter}Esi{enter}abcd{enter}Yaw{enter}ab"
  )
  expect App.new(sheet).place() == :answer(3, 2)
  expect lines_after(sheet, "cd")[5..8]
    == ["2 Kofi A B · · 2 to type", "3 Esi A B C D 4/4", "4 Yaw A B C D 4/4"]
}

test "only Esc leaves a page that hides the grid, and no key there changes anything" {
  page = each(Page.all.filter(page => page != :grid))
  var app = App.new(sheet_of("AB", ["A."]))
  if each(false, true) { app.perform(:move_by(-1, 0)) }
  var window = Window.showing(Screen { app, page })

  // Ctrl-C and Ctrl-Q end the program.
  ways_out = [esc, ctrl_c, ctrl_q]
  for key in every_key().filter(key => not ways_out.has(key)) {
    window.press(key)
    expect window.screen.page == page and not window.has_quit()
    expect window.screen.app.sheet == app.sheet and window.screen.app.cursor == app.cursor
  }

  way_out = ways_out[each(0..3)]
  window.press(way_out)
  expect if way_out == esc { window.screen.page == :grid } else { window.has_quit() }
}

type PageKey = Int where 0 <= it < 7

test "on every page, and in a small window, a failed save and the last warning are both shown" (
  keys: List<PageKey>,
  extra_width: u8,
  extra_height: u8,
) {
  unsaved = Screen { app: App.new(sheet_of("AB", ["A."])), save_problem: "the disk is full" }
  var window = Window.showing(unsaved)
  window.press(keys.map(key => ["?", f1, ctrl_l, ctrl_a, enter, up, "a"][key]).join(""))
  is_stopped = window.frame.text().contains("an answer too many")
  window.send(:paste("abc"))
  text = window.frame.text()
  expect window.screen.page != :grid
    or text.contains(if is_stopped { "an answer too many" } else { "Pasted text isn't read" })

  window.screen.app.warn("It went wrong.")
  window.resize((20 + extra_width / 4, 8 + extra_height / 8))
  shown = window.frame.text()
  expect shown.contains("NOT SAVED")
  expect shown.contains("It went wrong.")
}
