import ./examples { class_of, likely_class, model_marks, sample_class, sheet_of, squeezed }
import ./keyboard {
  backspace, ctrl_a, ctrl_c, ctrl_d, ctrl_f, ctrl_h, ctrl_k, ctrl_l, ctrl_q, ctrl_w, ctrl_y, ctrl_z,
  delete, down, end, enter, esc, every_f1, every_key, f1, home, left, page_down, page_up, pasted,
  right, tab, up,
}
import ./sheet { Question, Sheet }
import ./window { Window, least_height, least_width, lines_after, smallest, window_after }

// The sheet that typing these keys into a new test leaves.
fn typed_sheet(keys: Str) -> Sheet { window_after(Sheet.new(), keys).screen.app.sheet }

fn large_sheet() -> Sheet {
  sheet_of("ABCD".repeat(10), List.filled(50, "ABCDABCDABCDABCDABCDABCDABCDABCDABCDABCA"[..]))
}

test "the grid shows the key, the answers with wrong ones in lower case, and the marks" {
  lines = lines_after(Sheet.new(), "abc{enter}Ama{enter}ad {enter}Kofi{enter}a")
  expect lines[1..3] == ["Q1 Q2 Q3", "Key A B C _ Mark"]
  expect lines[4..7] == ["1 Ama A d - 1/3", "2 Kofi A · · 2 to type", "3 (next pupil) · · ·"]
}

test "after an absent pupil, a reopened sheet takes the next pupils in new rows" {
  sheet = typed_sheet(
    "abcd{enter}Ama{enter}abcd{enter}Kofi{enter}{enter}Esi{enter}abcd{enter}Yaw{enter}abcd{enter}"
  )
  expect lines_after(sheet, "Abena{enter}abcd{enter}Baaba{enter}abcd{enter}")[4..11] == [
    "1 Ama A B C D 4/4",
    "2 Kofi · · · · 4 to type",
    "3 Esi A B C D 4/4",
    "4 Yaw A B C D 4/4",
    "5 Abena A B C D 4/4",
    "6 Baaba A B C D 4/4",
    "7 _ · · · ·",
  ]
}

test "a sheet reopens in the half-typed row at the end, and not in an earlier one" {
  sheet = typed_sheet(
    "abcd{enter}Ama{enter}abcd{enter}Kofi{enter}ab{enter}Esi{enter}abcd{enter}Yaw{enter}ab"
  )
  expect App.new(sheet).place() == :answer(3, 2)
  expect lines_after(sheet, "cd")[5..8]
    == ["2 Kofi A B · · 2 to type", "3 Esi A B C D 4/4", "4 Yaw A B C D 4/4"]
}

test "the key row stays in view as the pupils and questions scroll" {
  keys = "{up}{end}{left}"
  lines = lines_after(large_sheet(), keys)
  expect lines[1] == "‹ Q34 Q35 Q36 Q37 Q38 Q39 Q40" and lines[2] == "Key B C D A B C D _ Mark"
  expect lines.has("50 B C D A B C a 39/40") and not lines[4].starts_with("1 ")
  expect window_after(large_sheet(), keys).text_at_cursor() == "a"

  top = lines_after(large_sheet(), keys + home + page_up.repeat(10))
  expect top[1] == "Q1 Q2 Q3 Q4 Q5 Q6 Q7 Q8 ›"
}

test "under each question are the number right, each group's choices and a verdict" {
  lines = lines_after(class_of("BBBBAC", "BBBBAACD", "ACDAC-"), enter)
  expect lines[0] == "Checkup: quiz 20 pupils counted, average 42%"
  expect lines[12..20] == [
    "Right, out of 20 5 14 6",
    "Strongest|weakest 6|6 10|10 3|4",
    "chose A 1|2 8|6 1|0",
    "chose B 4|0 2|4 2|4",
    "chose C 1|2 0|0 0|0",
    "chose D 0|1 0|0 0|0",
    "left it blank 0|1 0|0 0|0",
    "Checkup trap ok trap",
  ]
  expect lines[20].starts_with("Q1 Misleading: B drew 4 of the 6 strongest pupils.")
}

test "a key is flagged when the twentieth response is typed, and is left as it was" {
  sheet = class_of("BBBBAC", "BBBBAACD", "ACDAC")
  expect not lines_after(sheet, "{enter}db").any(line => line.contains("KEY?"))
  lines = lines_after(sheet, "{enter}dbb")
  expect lines[19].starts_with("Checkup KEY?") and lines[2] == "Key A A A _ Mark"
}

test "after a ruling, each mark is shown beside what it was" {
  sheet = sheet_of("AB", ["AB", "CB"])
  expect lines_after(sheet, "{enter}{ctrl_a}")[22].starts_with("Second answer for Q1?")
  accepted = lines_after(sheet, "{enter}{ctrl_a}c")
  expect accepted[2] == "Key A+C B _ Mark Was"
    and accepted[4..6] == ["1 A B 2/2 2/2", "2 C B 2/2 1/2"]
  expect lines_after(sheet, "{enter}{ctrl_a}c{ctrl_a}")[22]
    == "Q1 has the second answer C. Backspace drops it, and Esc keeps it."
  withdrawn = lines_after(sheet, "{enter}{ctrl_w}")
  expect withdrawn[4..6] == ["1 A B 1/1 2/2", "2 c B 1/1 1/2"] and withdrawn[19] == "Checkup out"
}

// Four full rows and an unfinished one. Q1 is corrected to C and then to B, from Ama's row.
const corrected_twice = "abcd{enter}Ama{enter}abcd{enter}Kofi{enter}bbcd{enter}Esi{enter}abad{enter}Yaw{enter}cbaa{enter}Addo, Nii{enter}ab"
  + "{up}{up}{up}{up}{left}{left}{ctrl_k}c{ctrl_k}b"

test "a key that's corrected twice shows its first letter, and each mark what it was" {
  lines = lines_after(Sheet.new(), corrected_twice)
  expect lines[2] == "Key A>B B C D _ Mark Was"
  expect lines[4..6] == ["1 Ama a B C D 3/4 4/4", "2 Kofi B B C D 4/4 3/4"]
  expect lines_after(Sheet.new(), corrected_twice + ctrl_k)[22]
    == "Correct key for Q1? Type its letter, or Esc to cancel."
}

test "in the key row, a corrected key points to Ctrl-K, and any other is mended with no record" {
  keys = corrected_twice + up
  expect lines_after(Sheet.new(), keys)[22] == "This key was corrected. Ctrl-K corrects it again."
  expect window_after(Sheet.new(), keys + "c").text_at_cursor() == "A>B"
  expect window_after(Sheet.new(), keys + "c", smallest).words().contains("Not changed. Use Ctrl-K")

  lines = lines_after(Sheet.new(), keys + "c{right}c")
  expect lines[2] == "Key A>B C C D _ Mark Was" and lines[4] == "1 Ama a b C D 2/4 3/4"
}

test "Ctrl-K changes nothing without a new letter, and is refused on a name" {
  keys = corrected_twice + ctrl_k + each("x", backspace, "b", pasted("c"))
  expect lines_after(Sheet.new(), keys)[..22] == lines_after(Sheet.new(), corrected_twice)[..22]
  expect lines_after(Sheet.new(), corrected_twice + home + ctrl_k)[22]
    == "Move to a question's column first."
}

test "a doubted key names Ctrl-K at any width, even beside a notice or a prompt" {
  sheet = each(sample_class(), class_of("B".repeat(150), "", "A".repeat(150)))
  to_doubted_key = right.repeat(if sheet == sample_class() { 4 } else { 1 })
  var window = window_after(sheet, to_doubted_key + each(esc, "x", ctrl_a), smallest)
  for width in least_width..=130 {
    window.resize((width, least_height))
    expect window.words().contains(" be correct? Ctrl-K corrects the key.")
  }
}

test "correcting the sample's doubted key moves 24 marks, and settles the question" {
  at_q4 = ctrl_f.repeat(2)
  expect lines_after(sample_class(), at_q4)[20].starts_with("Q4 Check the key")
  lines = lines_after(sample_class(), "{at_q4}{ctrl_k}a")
  expect lines[0] == "Checkup: quiz 32 pupils counted, average 60%"
  expect lines[2].starts_with("Key B B C D>A A ") and lines[19].words().get(4) == "ok"
  expect lines[22] == "Q4 key corrected from D to A. Marks: 17 up, 7 down. Average: 58% to 60%."
  expect lines.any(line => line.starts_with("33 (next pupil)"))
  expect not lines.any(line => line.contains("Ctrl-K"))
}

// The lines of the list of marks to correct, in a window that's tall enough for all of them.
fn list_after(take sheet: Sheet, keys: Str) -> List<Text> {
  lines = window_after(sheet, keys + ctrl_l, (80, 50)).lines()
  expect lines[1] == "Marks to correct"
  lines[2..49].filter(line => not line.is_empty())
}

test "the first key can be accepted so that nobody loses, and correcting back ends it all" {
  corrected = "{ctrl_f}{ctrl_f}{ctrl_k}a"
  entries = list_after(sample_class(), corrected)
  expect entries.size == 24 and entries.has("5 Selorm Alhassan 10/12 to 11/12 Q4 +1")
  expect entries.has("8 Efua Ansah 10/12 to 9/12 Q4 -1")

  accepted = "{corrected}{ctrl_a}d"
  expect lines_after(sample_class(), accepted)[2] == "Key B B C D>A+D A A D C Mark Was"
  gains = list_after(sample_class(), accepted)
  expect gains.size == 17 and gains.all(entry => entry.ends_with("/12 Q4 +1"))

  back = "{accepted}{ctrl_k}d"
  expect lines_after(sample_class(), back)[2] == "Key B B C D A A D C Mark"
  expect list_after(sample_class(), back) == ["None."]
  expect lines_after(sample_class(), back + ctrl_z)[2] == "Key B B C D>A+D A A D C Mark Was"
}

test "the list follows each kind of ruling, and names no key that was only mended" {
  (ama, kofi) = ("1 Ama 4/4 to 3/4 Q1 -1", "2 Kofi 3/4 to 4/4 Q1 +1")
  left_out = "This list left out 1 unfinished row."
  expect list_after(Sheet.new(), corrected_twice) == [ama, kofi, "3 Esi 3/4 to 2/4 Q1 -1", left_out]
  expect list_after(Sheet.new(), "{corrected_twice}{up}c{right}c")
    == ["1 Ama 3/4 to 2/4 Q1 -1", "2 Kofi 2/4 to 3/4 Q1 +1", "3 Esi 2/4 to 1/4 Q1 -1", left_out]

  accepted = "{corrected_twice}{right}{right}{ctrl_a}a"
  expect list_after(Sheet.new(), accepted)
    == [ama, kofi, "3 Esi 3/4 to 3/4 Q1 -1, Q3 +1", "4 Yaw 1/4 to 2/4 Q3 +1", left_out]

  // Correcting a question that's withdrawn moves no mark.
  expect list_after(Sheet.new(), "{accepted}{right}{ctrl_w}" + each("", "{ctrl_k}a")) == [
    "The test is now out of 3, not 4.",
    "1 Ama 4/4 to 2/3 Q1 -1, Q4 -1",
    "2 Kofi 3/4 to 3/3 Q1 +1, Q4 -1",
    "3 Esi 3/4 to 2/3 Q1 -1, Q3 +1, Q4 -1",
    "4 Yaw 1/4 to 2/3 Q3 +1",
    left_out,
  ]
}

test "nothing that's typed in the list reaches the grid, and no prompt waits behind it" {
  typed = each(
    "abc",
    "{enter}abc",
    "{backspace}{delete}{ctrl_d}{ctrl_z}{ctrl_w}{ctrl_k}d",
    "?{ctrl_l}a{tab}{up}",
  )
  keys = corrected_twice + each("", ctrl_k, ctrl_a) + "{ctrl_l}{typed}{esc}"
  expect lines_after(Sheet.new(), keys)[..22] == lines_after(Sheet.new(), corrected_twice)[..22]
  expect not lines_after(Sheet.new(), keys)[22].contains("Type its letter")
}

test "in a narrow window, the list scrolls to its end and no entry is cut" {
  var window = Window.new(sample_class(), (each(least_width..=56), least_height))
  window.press("{right}{ctrl_w}".repeat(12) + ctrl_l)
  var pages = List<Text>()
  for _ in 0..80 {
    pages.push(window.words())
    window.press(down)
  }

  expect pages[0].contains("Marks to correct The test is now out of 0, not 12. 1 Kojo Boateng ")
  expect pages.any(
    page => page.contains(
      " 17 Esi Agyei 11/12 to 0/0 Q1 -1, Q2 -1, Q3 -1, Q5 -1, Q6 -1, Q7 -1, Q8 -1, Q9 -1, Q10 -1, Q11 -1, Q12 -1 18 "
    )
  )
  expect pages[79].contains(" 32 Issah Alhassan 8/12 to 0/0 ")
    and pages[79].contains("Q12 -1 Arrows")
  expect not pages.any(page => page.contains("…"))
}

test "the widest keys stand apart in the smallest window, wherever the cursor is" {
  var sheet = sheet_of("AAA", ["ADB"])
  for column in 0..3 {
    _ = sheet.apply(:set_question(column, Question { key: :a, corrected_from: :d, second: :b }))
  }

  lines = window_after(sheet, page_up.repeat(2) + right.repeat(each(0..3)), smallest).lines()
  expect lines[2] == "Key D>A+B D>A+B D>A+B Mark Was"
  expect lines[4] == "1 A d B 2/3 1/3"
}

test "Ctrl-D removes a row, Ctrl-Z undoes that, and Ctrl-Y does it again" {
  keys = "a{enter}Ama{enter}a{ctrl_d}"
  expect lines_after(Sheet.new(), keys)[4] == "1 (next pupil) ·"
  expect lines_after(Sheet.new(), keys + ctrl_z)[4] == "1 Ama A 1/1"
  expect lines_after(Sheet.new(), keys + "{ctrl_z}{ctrl_y}")[4] == "1 (next pupil) ·"
}

test "Backspace takes back the letter before the cursor, and Delete the one under it" {
  keys = "abc{enter}{enter}abc{left}"
  expect lines_after(Sheet.new(), keys + each(backspace, ctrl_h))[4] == "1 A · C 1 to type"
  expect lines_after(Sheet.new(), keys + delete)[4] == "1 A B · 1 to type"
}

test "between rows, the flagged questions are listed with the doubtful keys first" {
  sheet = sheet_of("AAA", List.filled(10, "AAB"[..]) + List.filled(10, "A-C"[..]))
  expect lines_after(sheet, "")[20] == "To look at (Ctrl-F): Q3 KEY?, Q1 easy"
  expect lines_after(sheet, ctrl_f)[20].starts_with("Q1 Too easy")
}

test "the help fits a usual terminal, and keys typed there don't reach the grid" {
  lines = lines_after(Sheet.new(), "a?b")
  expect lines[1].starts_with("Type the key") and lines[22].starts_with("A flag is a reason")
  expect lines_after(Sheet.new(), "a?b{esc}c")[2] == "Key A C _ Mark"
}

test "typing on after F1 by a slip stays in the help, and Esc goes back to the same cell" {
  keys = "abcd{enter}Ama{enter}a{f1}bcd{enter}Baaba{enter}?"
  expect lines_after(Sheet.new(), keys).has("Press Esc to go back.")
  expect lines_after(Sheet.new(), keys + esc)[4] == "1 Ama A · · · 3 to type"
  expect lines_after(Sheet.new(), keys + "{esc}bcd")[4] == "1 Ama A B C D 4/4"
}

test "only Esc leaves a page that hides the grid, and no key there changes anything" {
  page = each(Page.all.filter(page => page != :grid))
  var app = App.new(sheet_of("AB", ["A."]))
  if each(false, true) { app.perform(:move_by(-1, 0)) }
  var window = Window.showing(Screen { app, page })

  // Ctrl-C and Ctrl-Q end the program.
  ways_out = [esc, ctrl_c, ctrl_q]
  for key in every_key().filter(key => not ways_out.has(key)) {
    window.press(key)
    expect window.screen.page == page and not window.has_quit()
    expect window.screen.app.sheet == app.sheet and window.screen.app.cursor == app.cursor
  }

  way_out = ways_out[each(0..3)]
  window.press(way_out)
  expect if way_out == esc { window.screen.page == :grid } else { window.has_quit() }
}

const unreadable_answer = "abcdabcd{enter}Ama{enter}ab?"

const too_many = "Row 1 has an answer too many. Check it, then press Esc."

test "after a doubled letter, typing stops and the warning stays until the row is mended" {
  keys = "abcd{enter}Ama{enter}aabcd{enter}Kofi{enter}abcd{enter}"
  lines = lines_after(Sheet.new(), keys)
  expect lines[4..6] == ["1 Ama A a b c 1/4", "2 (next pupil) · · · ·"] and lines[22] == too_many

  mended = lines_after(Sheet.new(), keys + "{backspace}{backspace}{backspace}bcd{enter}")
  expect mended[4..6] == ["1 Ama A B C D 4/4", "2 _ · · · ·"]
  expect mended[22] == "Type the pupil's name, if you like, then press Enter."
}

test "the smallest window has the whole warning about a blank too many, and Esc clears it" {
  keys = "abcd{enter}Ama{enter}abcd {enter}"
  expect window_after(Sheet.new(), keys, smallest).words().contains(too_many)

  // There's room for two rows, so going up brings Ama's back into view.
  words =
    window_after(Sheet.new(), keys + "{esc}{enter}Kofi{enter}abcd{enter}{up}{up}", smallest).words()
  expect words.contains("1 Ama_ A B C 4/4 2 Kofi A B C 4/4") and not words.contains("too many")
}

test "any other key that the grid uses clears that warning, and does its usual job" {
  keys = "abcd{enter}Ama{enter}aabc"
  arrows = [up, down, left, right, home, end, page_up, page_down]
  commands = [ctrl_a, ctrl_f, ctrl_k, ctrl_l, ctrl_w, ctrl_d, ctrl_y, ctrl_z]
  then = each("", "{enter}b")
  for key in [esc, backspace, delete][..] + arrows + commands {
    expect window_after(Sheet.new(), keys + "d" + key + then).frame.runs()
      == window_after(Sheet.new(), keys + key + then).frame.runs()
  }
}

test "that warning outlasts the help, and a key that the grid doesn't use" {
  keys = "abcd{enter}Ama{enter}aabcd"
  expect lines_after(Sheet.new(), keys + each(tab, "{f1}{esc}") + "{enter}Kofi")
    == lines_after(Sheet.new(), keys)
}

type Typing = enter | answer(AnswerKey) | other(Char) | paste(Text)
type AnswerKey = Int where 0 <= it < 12

fn answer_key(key: AnswerKey) -> Char { "abcdeABCDE -".char_list()[key] }

test "whichever row has an answer too many, no typing hides that or changes anything" (
  seed: u64,
  rows_up: u8,
  extra: AnswerKey,
  typed_on: List<Typing>,
) {
  sheet = likely_class(seed)
  var window = Window.new(sheet, smallest)

  // This types over a row from its start, or else in the spare one.
  row = sheet.pupils.size - Int(rows_up) % (sheet.pupils.size + 1)
  window.screen.app.perform(:move_by(row - window.screen.app.cursor.row, 0))
  window.press("{home}{enter}{"b".repeat(sheet.questions.size)}")
  full = copy window.screen.app

  for typing in [Typing.answer(extra)] + typed_on.first_items(10) {
    window.send(match typing {
      :enter => :key(:enter, :plain)
      :answer(key) => :key(:char(answer_key(key)), :plain)
      :other(char) => :key(:char(char), :plain)
      :paste(text) => :paste(text)
    })

    expect window.words()
      .contains("Row {row + 1} has an answer too many. Check it, then press Esc.")
    expect window.screen.app.sheet == full.sheet and window.screen.app.cursor == full.cursor
  }
}

test "a question mark is refused in an answer's cell, and the next pupil keeps her own row" {
  lines = lines_after(Sheet.new(), unreadable_answer)
  expect lines[4] == "1 Ama A B · · · · · · 6 to type"
  expect lines[20].starts_with("Q3 ")
  expect lines[22] == "Type a letter from A to E, or Space for a blank."

  short = unreadable_answer + "dabcd{enter}"
  expect lines_after(Sheet.new(), short)[22].starts_with("Row 1 is short of 1 answer,")
  expect lines_after(Sheet.new(), short + "Abena Darko{enter}bbbbbbbb{enter}")[4..6]
    == ["1 Ama A B d a b c d · 1 to type", "2 Abena Darko b B b b b B b b 2/8"]
}

test "a name can have a question mark, and the help opens by F1, or by ? in the key row" {
  keys =
    unreadable_answer + "dabcd{enter}Abena Darko{enter}bbbbbbbb{enter}Kofi ?{enter}abcdabcd?{enter}"
  lines = lines_after(Sheet.new(), keys)
  expect lines[6] == "3 Kofi ? A B C D A B C D 8/8"
  expect lines_after(Sheet.new(), keys + f1).has("Press Esc to go back.")
  expect lines_after(Sheet.new(), keys + f1 + esc) == lines
  expect lines_after(Sheet.new(), keys + page_up + each("?", f1)).has("Press Esc to go back.")
}

test "in a pupil's row, no character leaves the grid, and only an answer fills a cell" {
  // This reaches the names, the ends of the rows and the spare row.
  var app = App.new(sheet_of("AB", ["CD", "A."]))
  app.perform(:move_by(each(0..=2) - app.cursor.row, each(-1..=2) - app.cursor.column))
  if each(false, true) { app.perform(:ask_for_second) }

  for char in List.filled_by(95, at => Char(u8(' ' + at))) + ['ɛ', '界'] {
    var window = Window.showing(Screen { app })
    window.press("{char}")
    expect window.words().contains("Strongest|weakest")

    if app.place() is :name(at) {
      expect window.screen.app.sheet.pupils[at].name == "{char}"
    } else if char is not 'a'..='e' | 'A'..='E' | ' ' | '-' {
      expect window.screen.app.sheet == app.sheet and window.screen.app.cursor == app.cursor
      expect window.screen.app.notice?.is_warning == true
    }
  }
}

test "wherever the cursor is, the line of keys names a key that opens the help, and so does F1" {
  keys = "ab{enter}{enter}c{home}"
    + up.repeat(each(0..=1))
    + down.repeat(each(0..=1))
    + right.repeat(each(0..=3))
  named = lines_after(Sheet.new(), keys)[23].cut_text(" help").0
  expect lines_after(Sheet.new(), keys + named.replace("F1", f1)).has("Press Esc to go back.")

  for sent in every_f1 {
    expect lines_after(Sheet.new(), keys + sent).has("Press Esc to go back.")
  }
}

test "a window that's too small says so, and takes no answers" {
  window = window_after(Sheet.new(), "abc", each((49, 24), (80, 19)))
  expect window.words().contains("make the window")
  expect window.screen.app.sheet == Sheet.new()
}

test "a window that's too small still says that the work isn't saved" {
  unsaved = Screen { app: App.new(Sheet.new()), save_problem: "the disk is full" }
  expect Window.showing(unsaved, (49, 19)).words().contains("NOT SAVED")
}

test "the smallest window still says that a key wasn't checked, and how to change a second answer" {
  sheet = class_of("AAA", "AABC", "ABD")
  expect window_after(sheet, enter, smallest)
    .words()
    .contains("Too few responses to check the key.")
  expect window_after(sheet, "{enter}{ctrl_a}b{ctrl_a}c", smallest)
    .words()
    .contains("Ctrl-A, then Backspace.")
}

test "the smallest window has the whole hint, and whole entries in the line of keys" {
  expect window_after(Sheet.new(), "abcd{enter}", smallest)
    .words()
    .contains("Type the pupil's name, if you like, then press Enter.")
  expect window_after(Sheet.new(), "abcd{enter}", smallest).frame.text().lines()[19].trim()
    == "F1 help  ^Q quit  ^A accept 2nd  (^ is Ctrl)"
}

test "in the smallest window's help, Ctrl-A has a line to itself with what it does" {
  lines = window_after(Sheet.new(), "abcd{enter}{f1}", smallest).lines()
  expect lines.has("Ctrl-A accept a second answer")
}

test "in any window that has the grid, the hint is whole, and the line of keys has help and quit" {
  // With an E, the counts take the most rows.
  sheet = class_of("AAA", "AABC", each("ABD", "ABE"))
  (width, height) = (each(least_width..=82), each(least_height..=least_height + 2))
  var window = Window.new(sheet, (width, height))

  // These go to each kind of place, and then give the longest prompt and a long notice.
  steps: List<(Text, Text)> = [
    ("", "Type the pupil's name, if you like, then press Enter."),
    (enter, "Type the letter that the pupil chose, or Space for a blank."),
    (end, "Press Enter for the next pupil."),
    (page_up.repeat(11), "Type the correct letter for each question in turn, then press Enter."),
    (home, "Type a letter to change this question's key."),
    ("{ctrl_a}b{ctrl_a}", "Q1 has the second answer B. Backspace drops it, and Esc keeps it."),
    ("c", "Not changed. To accept C, first drop B with Ctrl-A, then Backspace."),
  ]

  for (keys, expected) in steps {
    window.press(keys)
    expect window.words().contains(expected)

    lines = window.frame.text().lines()
    entries = lines[height - 1].trim().split_text("  ").list()
    expect entries[0] is "F1 help" | "? help" and entries[1] == "^Q quit"
    known = ["^A accept 2nd", "^W withdraw", "^E export", "^Z undo", "(^ is Ctrl)"]
    expect entries[2..].all(entry => known.has(entry))
    if width >= 80 { expect entries[2..] == known }

    // The room for those doesn't cost the grid its cursor or its verdicts.
    expect lines.any(line => line.starts_with("Checkup  "))
    expect window.frame.runs()[..height - 3].any(row => row.any(run => run.style.reverse))
  }
}

test "in any window that has the help, each key is beside what it does, and nothing is cut" {
  var window = window_after(Sheet.new(), f1, (each(least_width..=100), least_height))
  var lines = window.lines()
  for _ in 0..19 {
    window.press(down)
    lines.append(window.lines())
  }

  for entry in [
    "A to E an answer",
    "Space or - left blank, or spoilt",
    "Enter on to the next pupil",
    "Backspace take back a letter",
    "Delete empty a cell",
    "Arrows, Home, End move about",
    "Page Up, Page Down move by a page",
    "Ctrl-K correct a key, on the record",
    "Ctrl-A accept a second answer",
    "Ctrl-W withdraw or restore a question",
    "Ctrl-F go to the next flagged question",
    "Ctrl-L list the marks to correct",
    "Ctrl-E export review.txt and marks.csv",
    "Ctrl-D remove a row, or a key's question",
    "Ctrl-Z undo, and Ctrl-Y to redo",
    "Ctrl-Q quit",
  ] {
    expect lines.any(line => line.contains(entry))
  }

  expect not lines.any(line => line.contains("…"))
  expect window.words().contains("Nothing is changed for you.")
}

type RulingKey = Int where 0 <= it < 9

test "in any window that has the grid, the finding and the notice are shown in full" (
  seed: u64,
  keys: List<RulingKey>,
  extra_width: u8,
) {
  var window = Window.new(likely_class(seed), (least_width + extra_width % 40, least_height))
  for key in keys.first_items(10) {
    window.press([enter, up, right, ctrl_a, ctrl_k, ctrl_w, "a", "e", "x"][key])
    words = window.words()
    if window.screen.app.question_at_cursor() is some(column) {
      expect words.contains(wording.finding(analysis.examine(window.screen.app.sheet, column)))
    }

    if window.screen.app.notice is some(notice) { expect words.contains(notice.text) }
    if window.screen.app.prompt is not none {
      expect words.contains("Esc keeps it.") or words.contains("Esc to cancel.")
    }
  }
}

type PageKey = Int where 0 <= it < 7

test "on every page, and in a small window, a failed save and the last warning are both shown" (
  keys: List<PageKey>,
  extra_width: u8,
  extra_height: u8,
) {
  unsaved = Screen { app: App.new(sheet_of("AB", ["A."])), save_problem: "the disk is full" }
  var window = Window.showing(unsaved)
  window.press(keys.map(key => ["?", f1, ctrl_l, ctrl_a, enter, up, "a"][key]).join(""))
  is_stopped = window.words().contains("an answer too many")
  window.send(:paste("abc"))
  text = window.words()
  expect window.screen.page != :grid
    or text.contains(if is_stopped { "an answer too many" } else { "Pasted text isn't read" })

  window.screen.app.warn("It went wrong.")
  window.resize((20 + extra_width / 4, 8 + extra_height / 8))
  shown = window.words()
  expect shown.contains("NOT SAVED")
  expect shown.contains("It went wrong.")
}

type TestKey = Int where 0 <= it < 23

test "whatever is pressed, the cursor is in view" (
  keys: List<TestKey>,
  extra_width: u8,
  extra_height: u8,
) {
  typed = [
    "a",
    "e",
    "界",
    " ",
    enter,
    backspace,
    delete,
    up,
    down,
    right,
    left,
    home,
    end,
    page_up,
    page_down,
    ctrl_a,
    ctrl_k,
    ctrl_w,
    ctrl_d,
    ctrl_f,
    ctrl_y,
    ctrl_z,
    tab,
  ]
  sheet = sheet_of("ABCD", ["ABCD", "AB-E", "BBB."])
  var window = Window.new(sheet, (least_width + extra_width / 8, least_height + extra_height / 64))
  for key in keys {
    window.press(typed[key])
    rows = window.frame.runs()
    expect rows[..rows.size - 3].sum(row => row.count(run => run.style.reverse)) == 1
  }
}

test "the end of a long name shows while it's typed" {
  keys = "a{enter}Akosua Frimpomaa Asante"
  expect window_after(Sheet.new(), keys).text_at_cursor() == "rimpomaa Asante_"
  expect lines_after(Sheet.new(), keys + "{enter}b")[4] == "1 Akosua Frimpoma… b 0/1"
}

test "a paste changes nothing, and says so" {
  lines = lines_after(Sheet.new(), pasted("abcd"))
  expect lines[2] == "Key _ Mark" and lines.has("Pasted text isn't read. Please type it.")
}

test "a paste in place of a second answer changes nothing, and says so" {
  lines = lines_after(sheet_of("AB", ["AB"]), "{enter}{ctrl_a}" + pasted("c"))
  expect lines[2] == "Key A B _ Mark" and lines.has("Pasted text isn't read. Please type it.")
}

test "a screen of any size can be drawn" (width: u8, height: u8) {
  _ = Window.new(large_sheet(), (Int(width), Int(height)))
}

test "however the grid is scrolled, each count and mark is with its own question or pupil" (
  seed: u64,
  rows_up: u8,
  columns_right: u8,
) {
  sheet = likely_class(seed)
  var app = App.new(sheet)
  app.perform(:move_by(sheet.pupils.size, 0))
  app.perform(:go_to_start)
  app.perform(:move_by(-Int(rows_up % 41), Int(columns_right % 13)))
  lines = Window.showing(Screen { app }).lines()

  // The columns in view are read off the screen's own headings.
  columns = lines[1].words()
    .filter_map(word => word.strip_prefix("Q")?.to_int())
    .map(number => Size(number - 1))
  items = columns.map(column => analysis.examine(sheet, column))
  expect not items.is_empty()
  expect lines.has(
    footer("Right, out of {items[0].everyone.size}", items.map(item => "{item.everyone.right}"))
  )
  expect lines.has(
    footer("Strongest|weakest", items.map(item => "{item.strongest.size}|{item.weakest.size}"))
  )
  for answer in wording.listed_answers(sheet) {
    pairs = items.map(item => "{item.strongest.count(answer)}|{item.weakest.count(answer)}")
    expect lines.has(footer(wording.answer_label(answer), pairs))
  }

  expect lines.has(footer("Checkup", items.map(item => wording.tag(item.verdict))))

  var shown = 0
  for row, pupil in sheet.pupils {
    line = lines.first_where(line => line.starts_with("{row + 1} {pupil.name}")) else continue
    shown += 1
    letters = columns.map(column => {
      answer = pupil.answers[column]
      if sheet.questions[column].accepts(answer) {
        "{answer.symbol}"
      } else {
        answer.symbol.lower_ascii()
      }
    })

    ending = if pupil.answers.has(:untyped) {
      "1 to type"
    } else {
      model_marks(sheet, pupil).join(" ")
    }

    expect line.ends_with(" {letters.join(" ")} {ending}")
  }

  expect shown >= min(sheet.pupils.size, 5)
}

fn footer(label: Str, cells: [Text]) -> Text { squeezed("{label} {cells.join(" ")}") }
