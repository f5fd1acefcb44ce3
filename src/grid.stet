// Draws the grid. The key stays at the top, the counts at the bottom and the names and marks at the
// sides, while the answers scroll between them.
import unicode
import extra/tui { Frame, Style }
import ./analysis { Item, Verdict }
import ./app { App, Cursor, key_row, name_column }
import ./sheet { Pupil, Question, Sheet, before_rulings }
import ./wording

// The question numbers, the key and a line.
const header_height = 3

// The number right, the groups' sizes and the verdict. Each listed answer adds a row.
const footer_height = 3

const plain = Style {}
const faint = Style { dim: true }
const heading = Style { bold: true }
const struck_out = Style { dim: true, strike: true }
const key_style = Style { color: :cyan, bold: true }

// The first pupil and the first question that are in view.
pub data Scroll { row: Int = 0, column: Int = 0 }

// The pupils and questions that are in view, and where they go. An end is one past the last, and
// the spare row and column are counted.
pub data Layout {
  scroll: Scroll,
  end_row: Int,
  end_column: Int,
  visible_rows: Int,
  has_line_above_footer: Bool,
  number_width: Int,
  left_width: Int,
  cell_width: Int,
  mark_width: Int,
}

// Scrolls as little as will bring the cursor into view.
pub fn Layout.new(app: App, scroll: Scroll, width: Size, height: Size) -> Layout {
  row_count = app.sheet.pupils.size + 1
  column_count = app.sheet.questions.size + 1
  number_width = max("{row_count}".size, 2)
  left_width = (width / 4).clamp(20, 34)
  cell_width = 2 * max("{app.sheet.pupils.size}".size, 2) + 2
  mark_width = 2 * max("{app.sheet.questions.size}".size, 2) + 2

  // The line gives way to the first two pupils.
  free_rows = height - header_height - footer_height - wording.listed_answers(app.sheet).size
  has_line_above_footer = free_rows > 2
  visible_rows = max(free_rows - Int(has_line_above_footer), 1)
  visible_columns = max((width - left_width - 2 * mark_width) / cell_width, 1)

  // The key is always in view, so going to it leaves the rows where they are.
  wanted_row = if app.cursor.row == key_row { scroll.row } else { app.cursor.row }
  row = follow(scroll.row, wanted_row, visible_rows, row_count)
  column = follow(scroll.column, app.cursor.column, visible_columns, column_count)
  Layout {
    scroll: Scroll { row, column },
    end_row: min(row + visible_rows, row_count),
    end_column: min(column + visible_columns, column_count),
    visible_rows,
    has_line_above_footer,
    number_width,
    left_width,
    cell_width,
    mark_width,
  }
}

fn follow(first: Int, wanted: Int, visible: Int, count: Int) -> Int {
  first.clamp(wanted - visible + 1, wanted).clamp(0, max(count - visible, 0))
}

fn Layout.x_of(self, column: Int) -> Int { @left_width + (column - @scroll.column) * @cell_width }

// Centers text in a question's column, with a space on each side for the cursor to show.
fn Layout.put_cell(self, edit frame: Frame, column: Int, y: Int, text: Str, style: Style) {
  width = tui.display_width(text)
  x = @x_of(column) + (@cell_width - width + 1) / 2
  if style.reverse { frame.put(x - 1, y, " {text} ", style) } else { frame.put(x, y, text, style) }
}

// The slots of marks are numbered from 0, to the right of the questions.
fn Layout.put_mark(self, edit frame: Frame, slot: Int, y: Int, text: Str, style: Style) {
  frame.put(@x_of(@end_column) + (slot + 1) * @mark_width - tui.display_width(text), y, text, style)
}

fn under_cursor(app: App, row: Int, column: Int, style: Style) -> Style {
  if app.cursor == Cursor { row, column } { Style { reverse: true, bold: true } } else { style }
}

pub fn draw(edit frame: Frame, app: App, layout: Layout) {
  draw_header(edit frame, app, layout)
  for row in layout.scroll.row..layout.end_row {
    draw_row(edit frame, app, layout, row, header_height + row - layout.scroll.row)
  }

  y = header_height + layout.visible_rows
  if layout.has_line_above_footer { frame.put(0, y, "─".repeat(frame.columns), faint) }
  draw_footer(edit frame, app, layout, y + Int(layout.has_line_above_footer))
}

fn draw_header(edit frame: Frame, app: App, layout: Layout) {
  frame.put(layout.number_width + 1, 1, "Key", key_style)
  for column in layout.scroll.column..layout.end_column {
    question = app.sheet.questions.get(column) else {
      layout.put_cell(edit frame, column, 1, "_", under_cursor(app, key_row, column, faint))
      continue
    }

    layout.put_cell(
      edit frame,
      column,
      0,
      "Q{column + 1}",
      if column == app.cursor.column { heading } else { faint },
    )
    layout.put_cell(
      edit frame,
      column,
      1,
      wording.key_cell(question),
      under_cursor(
        app,
        key_row,
        column,
        if question.is_withdrawn { struck_out } else { key_style },
      ),
    )
  }

  if layout.scroll.column > 0 { frame.put(layout.left_width - 1, 0, "‹", heading) }
  if layout.end_column < app.sheet.questions.size {
    frame.put(layout.x_of(layout.end_column), 0, "›", heading)
  }

  layout.put_mark(edit frame, 0, 1, "Mark", heading)
  if app.sheet.has_rulings() { layout.put_mark(edit frame, 1, 1, "Was", faint) }
  frame.put(0, 2, "─".repeat(frame.columns), faint)
}

fn draw_row(edit frame: Frame, app: App, layout: Layout, row: Int, y: Int) {
  pupil = app.sheet.pupils.get(row)
  is_current = row == app.cursor.row
  frame.put(
    0,
    y,
    "{row + 1}".pad_start(layout.number_width),
    if is_current { heading } else { faint },
  )

  name = pupil?.name else ""
  name_x = layout.number_width + 1
  name_width = Size(layout.left_width - name_x - 1)
  if is_current and app.cursor.column == name_column {
    frame.put(name_x, y, name_being_typed(name, name_width), Style { reverse: true })
  } else if pupil is none {
    frame.put(name_x, y, "(next pupil)", faint)
  } else {
    frame.put(name_x, y, tui.truncate(name, name_width), Style { bold: is_current })
  }

  for column in layout.scroll.column..layout.end_column {
    (text, style) = answer_cell(app.sheet.questions, app.sheet.pupils, row, column)
    layout.put_cell(edit frame, column, y, text, under_cursor(app, row, column, style))
  }

  if pupil is some(shown) { draw_marks(edit frame, app.sheet, shown, layout, y) }
}

// Fills the width with the end of the name, since that's where the next letter goes.
fn name_being_typed(name: Str, width: Size) -> Text {
  var shown = "{name}_"
  while tui.display_width(shown) > width {
    shown = shown.last_bytes(shown.size - unicode.first_graphemes(shown, 1).size)
  }

  shown + " ".repeat(width - tui.display_width(shown))
}

// A wrong answer is in lower case, so that it stands out without color too.
fn answer_cell(questions: [Question], pupils: [Pupil], row: Int, column: Int) -> (Text, Style) {
  question = questions.get(column) else return (" ", plain)
  answer = pupils.get(row)?.answers[column] else :untyped
  if answer is :blank | :untyped { return (answer.symbol, faint) }
  if question.accepts(answer) {
    return (answer.symbol, if question.is_withdrawn { struck_out } else { Style { color: :green } })
  }

  (
    answer.symbol.lower_ascii(),
    if question.is_withdrawn { struck_out } else { Style { color: :red } },
  )
}

fn draw_marks(edit frame: Frame, sheet: Sheet, pupil: Pupil, layout: Layout, y: Int) {
  if not pupil.is_full() {
    return frame.put(
      layout.x_of(layout.end_column) + 1,
      y,
      "{pupil.untyped_count()} to type",
      Style { color: :yellow },
    )
  }

  layout.put_mark(edit frame, 0, y, wording.mark_out_of(sheet.questions, pupil.answers), heading)
  if sheet.has_rulings() {
    mark_before_rulings = wording.mark_out_of(before_rulings(sheet.questions), pupil.answers)
    layout.put_mark(edit frame, 1, y, mark_before_rulings, faint)
  }
}

fn draw_footer(edit frame: Frame, app: App, layout: Layout, top: Int) {
  answers = wording.listed_answers(app.sheet)
  verdict_y = top + 2 + answers.size
  frame.put(0, top, "Right, out of {app.sheet.row_counts().full}", heading)
  frame.put(0, top + 1, "Strongest|weakest", plain)
  for line, answer in answers {
    frame.put(2, top + 2 + line, wording.answer_label(answer), plain)
  }

  frame.put(0, verdict_y, "Checkup", heading)

  for column in layout.scroll.column..min(layout.end_column, app.sheet.questions.size) {
    question = app.sheet.questions[column]
    Item { everyone, strongest, weakest, verdict } = analysis.examine(app.sheet, Size(column))
    layout.put_cell(edit frame, column, top, "{everyone.right}", heading)
    layout.put_pair(edit frame, column, top + 1, strongest.size, weakest.size, plain)
    for line, answer in answers {
      pair = (strongest.count(answer), weakest.count(answer))
      style = if question.accepts(answer) {
        Style { color: :green, bold: true }
      } else if verdict.wrong_choice() is some(lure) and lure == answer {
        verdict_style(verdict)
      } else {
        Style { dim: pair == (0, 0) }
      }

      layout.put_pair(edit frame, column, top + 2 + line, pair.0, pair.1, style)
    }

    layout.put_cell(edit frame, column, verdict_y, wording.tag(verdict), verdict_style(verdict))
  }
}

// The bar goes under the question's letters, whatever the numbers' widths.
fn Layout.put_pair(
  self,
  edit frame: Frame,
  column: Int,
  y: Int,
  left: Size,
  right: Size,
  style: Style,
) {
  frame.put(@x_of(column) + @cell_width / 2 - "{left}".size, y, "{left}|{right}", style)
}

pub table verdict_style(verdict: Verdict) -> Style {
  :doubtful_key(_)                        => Style { color: :red, bold: true }
  :misleads_strongest(_) or :misleads_class(_) or :favors_weakest => Style { color: :yellow }
  :too_easy or :very_hard                 => Style { color: :cyan }
  :withdrawn or :too_few_pupils or :sound => Style {}
}
