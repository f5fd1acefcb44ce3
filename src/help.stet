// The words of the help page. They fit a window of 80 by 24, and scroll in a smaller one.
import extra/term_ui as ui
import ./analysis
import ./ranking

const typing_keys: List<Text> = [
  "A to E       an answer",
  "Space or -   left blank, or spoilt",
  "Enter        on to the next pupil",
  "Backspace    take back a letter",
  "Delete       empty a cell",
  "Arrows, Home, End   move about",
  "Page Up, Page Down  move by a page",
  "Ctrl-Q       quit",
]

const commands: List<Text> = [
  "Ctrl-K  correct a key, on the record",
  "Ctrl-A  accept a second answer",
  "Ctrl-W  withdraw or restore a question",
  "Ctrl-F  go to the next flagged question",
  "Ctrl-L  list the marks to correct",
  "Ctrl-E  export review.txt and marks.csv",
  "Ctrl-D  remove a row, or a key's question",
  "Ctrl-Z  undo, and Ctrl-Y to redo",
]

const reading =
  "Wrong answers are in lower case. D>A is a corrected key. \"Was\" is the mark before any ruling. "
    + "Under a question, 9|2 means 9 of the strongest and 2 of the weakest: "
    + "the top and bottom {ranking.end_percent}% on the other questions. Ties stay together."

const flags: List<(Text, Text)> = [
  (
    "KEY?",
    "Most of the strongest chose the same other letter. Needs {analysis.min_responses_to_doubt_key} responses.",
  ),
  (
    "trap",
    "Misleading: a wrong letter drew many pupils, or the weakest did better and at least two of the strongest missed it.",
  ),
  ("easy", "Nine in ten got it right."),
  ("hard", "Fewer than one in four got it right."),
  ("out", "Withdrawn."),
]

pub fn show(is_narrow: Bool) {
  ui.column(gap: 1, () => {
    ui.text("Type the key in the top row, then each pupil's row. It's saved as you go.")
    if is_narrow {
      key_list(typing_keys + commands)
    } else {
      ui.row(gap: 3, () => {
        key_list(typing_keys)
        key_list(commands)
      })
    }

    ui.text(reading)
    flag_list()
  })
}

fn key_list(entries: [Text]) {
  ui.column(() => for entry in entries { ui.label(entry) })
}

fn flag_list() {
  ui.column(() => {
    for (tag, meaning) in flags {
      ui.row(() => {
        ui.label(tag, width: :fixed(6))
        ui.text(meaning, width: :fill)
      })
    }

    ui.text("A flag is a reason to reread the question. Nothing is changed for you.")
  })
}
