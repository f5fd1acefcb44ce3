// What the grid shows: the key, the answers, the marks and the counts.
import ./examples { class_of, likely_class, model_marks, sheet_of, squeezed }
import ./keyboard {
  backspace, ctrl_a, ctrl_d, ctrl_f, ctrl_k, ctrl_w, ctrl_y, ctrl_z, delete, down, end, enter, home,
  left, page_down, page_up, right, tab, up,
}
import ./sheet { Sheet }
import ./view { Screen }
import ./window { Window, least_height, least_width, lines_after, window_after }

test "the grid shows the key, the answers with wrong ones in lower case, and the marks" {
  lines = lines_after(Sheet.new(), "abc{enter}Ama{enter}ad {enter}Kofi{enter}a")
  expect lines[1..3] == ["Q1 Q2 Q3", "Key A B C _ Mark"]
  expect lines[4..7] == ["1 Ama A d - 1/3", "2 Kofi A · · 2 to type", "3 (next pupil) · · ·"]
}

test "the end of a long name shows while it's typed" {
  keys = "a{enter}Akosua Frimpomaa Asante"
  expect window_after(Sheet.new(), keys).text_at_cursor() == "rimpomaa Asante_"
  expect lines_after(Sheet.new(), keys + "{enter}b")[4] == "1 Akosua Frimpoma… b 0/1"
}

test "under each question are the number right, each group's choices and a verdict" {
  lines = lines_after(class_of("BBBBAC", "BBBBAACD", "ACDAC-"), enter)
  expect lines[0] == "Checkup: quiz 20 pupils counted, average 42%"
  expect lines[12..20] == [
    "Right, out of 20 5 14 6",
    "Strongest|weakest 6|6 10|10 3|4",
    "chose A 1|2 8|6 1|0",
    "chose B 4|0 2|4 2|4",
    "chose C 1|2 0|0 0|0",
    "chose D 0|1 0|0 0|0",
    "left it blank 0|1 0|0 0|0",
    "Checkup trap ok trap",
  ]
  expect lines[20].starts_with("Q1 Misleading: B drew 4 of the 6 strongest pupils.")
}

test "a key is flagged when the twentieth response is typed, and is left as it was" {
  sheet = class_of("BBBBAC", "BBBBAACD", "ACDAC")
  expect not lines_after(sheet, "{enter}db").any(line => line.contains("KEY?"))
  lines = lines_after(sheet, "{enter}dbb")
  expect lines[19].starts_with("Checkup KEY?") and lines[2] == "Key A A A _ Mark"
}

test "between rows, the flagged questions are listed with the doubtful keys first" {
  sheet = sheet_of("AAA", List.filled(10, "AAB"[..]) + List.filled(10, "A-C"[..]))
  expect lines_after(sheet, "")[20] == "To look at (Ctrl-F): Q3 KEY?, Q1 easy"
  expect lines_after(sheet, ctrl_f)[20].starts_with("Q1 Too easy")
}

fn large_sheet() -> Sheet {
  sheet_of("ABCD".repeat(10), List.filled(50, "ABCDABCDABCDABCDABCDABCDABCDABCDABCDABCA"[..]))
}

test "the key row stays in view as the pupils and questions scroll" {
  keys = "{up}{end}{left}"
  lines = lines_after(large_sheet(), keys)
  expect lines[1] == "‹ Q34 Q35 Q36 Q37 Q38 Q39 Q40" and lines[2] == "Key B C D A B C D _ Mark"
  expect lines.has("50 B C D A B C a 39/40") and not lines[4].starts_with("1 ")
  expect window_after(large_sheet(), keys).text_at_cursor() == "a"

  top = lines_after(large_sheet(), keys + home + page_up.repeat(10))
  expect top[1] == "Q1 Q2 Q3 Q4 Q5 Q6 Q7 Q8 ›"
}

type TestKey = Int where 0 <= it < 23

test "whatever is pressed, the cursor is in view" (
  keys: List<TestKey>,
  extra_width: u8,
  extra_height: u8,
) {
  typed = [
    "a",
    "e",
    "界",
    " ",
    enter,
    backspace,
    delete,
    up,
    down,
    right,
    left,
    home,
    end,
    page_up,
    page_down,
    ctrl_a,
    ctrl_k,
    ctrl_w,
    ctrl_d,
    ctrl_f,
    ctrl_y,
    ctrl_z,
    tab,
  ]
  sheet = sheet_of("ABCD", ["ABCD", "AB-E", "BBB."])
  var window = Window.new(sheet, (least_width + extra_width / 8, least_height + extra_height / 64))
  for key in keys {
    window.press(typed[key])
    rows = window.frame.runs()
    expect rows[..rows.size - 3].sum(row => row.count(run => run.style.reverse)) == 1
  }
}

test "a screen of any size can be drawn" (width: u8, height: u8) {
  _ = Window.new(large_sheet(), (Int(width), Int(height)))
}

test "however the grid is scrolled, each count and mark is with its own question or pupil" (
  seed: u64,
  rows_up: u8,
  columns_right: u8,
) {
  sheet = likely_class(seed)
  var app = App.new(sheet)
  app.perform(:move_by(sheet.pupils.size, 0))
  app.perform(:go_to_start)
  app.perform(:move_by(-Int(rows_up % 41), Int(columns_right % 13)))
  lines = Window.showing(Screen { app }).lines()

  // The columns in view are read off the screen's own headings.
  columns = lines[1].words()
    .filter_map(word => word.strip_prefix("Q")?.to_int())
    .map(number => Size(number - 1))
  items = columns.map(column => analysis.examine(sheet, column))
  expect not items.is_empty()
  expect lines.has(
    footer("Right, out of {items[0].everyone.size}", items.map(item => "{item.everyone.right}"))
  )
  expect lines.has(
    footer("Strongest|weakest", items.map(item => "{item.strongest.size}|{item.weakest.size}"))
  )
  for answer in wording.listed_answers(sheet) {
    pairs = items.map(item => "{item.strongest.count(answer)}|{item.weakest.count(answer)}")
    expect lines.has(footer(wording.answer_label(answer), pairs))
  }

  expect lines.has(footer("Checkup", items.map(item => wording.tag(item.verdict))))

  var shown = 0
  for row, pupil in sheet.pupils {
    line = lines.first_where(line => line.starts_with("{row + 1} {pupil.name}")) else continue
    shown += 1
    letters = columns.map(column => {
      answer = pupil.answers[column]
      if sheet.questions[column].accepts(answer) {
        "{answer.symbol}"
      } else {
        answer.symbol.lower_ascii()
      }
    })

    ending = if pupil.answers.has(:untyped) {
      "1 to type"
    } else {
      model_marks(sheet, pupil).join(" ")
    }

    expect line.ends_with(" {letters.join(" ")} {ending}")
  }

  expect shown >= min(sheet.pupils.size, 5)
}

fn footer(label: Str, cells: [Text]) -> Text { squeezed("{label} {cells.join(" ")}") }
