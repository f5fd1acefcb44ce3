// What the screen shows, and what each key does.
import extra/term_ui as ui
import extra/tui { Event, Style }
import ./analysis
import ./app { Action, App, Notice, Place, key_row }
import ./grid { Layout, Scroll }
import ./help
import ./marks_to_correct
import ./wording
import ./wrapping

pub data Screen {
  app: App,
  test_name: Text = "",
  scroll: Scroll = Scroll {},
  save_problem: Text? = none,
  page: Page = :grid,
}

// Only Esc goes back to the grid, so that a row that's typed elsewhere can't run on into it.
pub type Page = grid | help | marks_to_correct

// The least that shows the frozen rows with a pupil and two questions between them.
const min_width = 50
const min_height = 20

// In a narrower window than this, the words take more rows.
const usual_width = 80

const scroll_bar_width = 1

// This runs several times for each key, so the sheet is changed only inside a handler.
pub fn show(edit screen: Screen) {
  if ui.is_pressed(:char('q'), mods: :ctrl) { ui.quit() }
  ui.with_size((width, height) => {
    if width < min_width or height < min_height { return too_small_page(screen) }
    match screen.page {
      :grid => grid_page(edit screen, width)
      :help => help_page(edit screen, width)
      :marks_to_correct => marks_to_correct_page(edit screen, width)
    }
  })

  // Ctrl-Z means undo, so it mustn't suspend the program when the grid isn't there to take it.
  _ = ui.is_pressed(:char('z'), mods: :ctrl)
}

// Nothing can be typed here, since its effect couldn't be seen.
fn too_small_page(screen: Screen) {
  title_line(screen)
  ui.text("Please make the window at least {min_width} by {min_height}, or press Ctrl-Q to quit.")
  if screen.app.notice is some(notice) { show_notice(notice) }
}

fn grid_page(edit screen: Screen, window_width: Size) {
  title_line(screen)
  if ui.is_pressed(:function(1))
      or (question_mark_opens_help(screen.app) and ui.is_pressed(:char('?'))) {
    screen.page = :help
  }

  ui.with_size((width, height) => {
    layout = Layout.new(screen.app, screen.scroll, width, height)
    screen.scroll = layout.scroll
    ui.canvas((edit frame) => grid.draw(edit frame, screen.app, layout))
    ui.on_event(event => handle(edit screen, event, layout.visible_rows))
  })

  ui.column(
    height: :fixed(if window_width < usual_width { 3 } else { 2 }),
    () => finding_lines(screen.app, window_width),
  )
  status_lines(screen.app, window_width)
}

// In a pupil's row, a trainee types it for what she can't read, without looking at the screen.
fn question_mark_opens_help(app: App) -> Bool { app.cursor.row == key_row }

fn help_page(edit screen: Screen, width: Size) {
  title_line(screen)
  ui.scroll("help", () => help.show(is_narrow: width < usual_width))
  if screen.app.notice is some(notice) { show_notice(notice) }
  ui.label("Press Esc to go back.", style: Style { dim: true })
  if ui.is_pressed(:escape) { screen.page = :grid }
}

fn marks_to_correct_page(edit screen: Screen, width: Size) {
  title_line(screen)
  ui.label(marks_to_correct.title, style: Style { bold: true })
  lines = marks_to_correct.lines(screen.app.sheet, Size(width - scroll_bar_width))
  ui.scroll_list("marks", lines.size, at => ui.label(lines[at]))
  if screen.app.notice is some(notice) { show_notice(notice) }
  ui.label("Arrows scroll. Press Esc to go back.", style: Style { dim: true })
  if ui.is_pressed(:escape) { screen.page = :grid }
}

fn handle(edit screen: Screen, event: Event, page_rows: Int) -> Bool {
  // A key does its own action, and nothing besides.
  claim before App.perform(_, done) { action_for(event, page_rows) == done }
  claim App.perform.calls.size <= 1

  action = action_for(event, page_rows) else return false
  screen.app.perform(action)
  if action is :list_marks { screen.page = :marks_to_correct }
  true
}

// No command is a plain letter, so a slip of the finger while typing answers can't give one.
fn action_for(event: Event, page_rows: Int) -> Action? {
  // An action that can change the sheet comes only from the keys that the help gives for it.
  claim if result is some(action) {
    match action {
      :type_char(char) => event is :key(:char(pressed), :plain) and pressed == char
      :backspace => event is :key(:backspace, _) | :key(:char('h'), :ctrl)
      :clear => event is :key(:delete, _)
      :ask_for_second => event is :key(:char('a'), :ctrl)
      :ask_for_correction => event is :key(:char('k'), :ctrl)
      :withdraw_or_restore => event is :key(:char('w'), :ctrl)
      :remove => event is :key(:char('d'), :ctrl)
      :undo => event is :key(:char('z'), :ctrl)
      :redo => event is :key(:char('y'), :ctrl)
      :go_to_next_flag
        | :move_by(_, _)
        | :go_to_start
        | :go_to_end
        | :enter
        | :paste
        | :cancel
        | :list_marks => true
    }
  }

  match event {
    :key(:char(char), :plain) => :type_char(char)
    :paste(_) => :paste
    :key(:enter, _) => :enter
    :key(:backspace, _) | :key(:char('h'), :ctrl) => :backspace
    :key(:delete, _) => :clear
    :key(:up, _) => :move_by(-1, 0)
    :key(:down, _) => :move_by(1, 0)
    :key(:left, _) => :move_by(0, -1)
    :key(:right, _) => :move_by(0, 1)
    :key(:page_up, _) => :move_by(-page_rows, 0)
    :key(:page_down, _) => :move_by(page_rows, 0)
    :key(:home, _) => :go_to_start
    :key(:end, _) => :go_to_end
    :key(:char('f'), :ctrl) => :go_to_next_flag
    :key(:char('a'), :ctrl) => :ask_for_second
    :key(:char('k'), :ctrl) => :ask_for_correction
    :key(:char('w'), :ctrl) => :withdraw_or_restore
    :key(:char('d'), :ctrl) => :remove
    :key(:char('z'), :ctrl) => :undo
    :key(:char('y'), :ctrl) => :redo
    :key(:char('l'), :ctrl) => :list_marks
    :key(:escape, _) => :cancel
    else => none
  }
}

fn title_line(screen: Screen) {
  if screen.save_problem is some(problem) {
    return ui.label("NOT SAVED, still trying: {problem}", style: Style {
      color: :red,
      bold: true,
      reverse: true,
    })
  }

  ui.row(gap: 2, () => {
    ui.label("Checkup: {screen.test_name}", style: Style { bold: true }, width: :fill)
    ui.label(wording.class_summary(screen.app.sheet))
  })
}

// Explains the verdict on the question that the cursor is in, or else lists the flags.
fn finding_lines(app: App, width: Size) {
  column =
    app.question_at_cursor() else return ui.text(wording.overview(analysis.examine_all(app.sheet)))
  item = analysis.examine(app.sheet, column)
  var text = "Q{column + 1} {wording.finding(item)}"
  if item.verdict is :doubtful_key(_) {
    // Plain wrapping could split Ctrl-K at its hyphen.
    text = wrapping.pack([text, "Ctrl-K corrects the key."], width).join("\n")
  }

  ui.text(text, style: grid.verdict_style(item.verdict))
}

// A narrow window always keeps two rows for the message, so that the grid doesn't jump about.
fn status_lines(app: App, width: Size) {
  (text, style) = message(app)
  rows = if width < usual_width or tui.display_width(text) > width { 2 } else { 1 }
  ui.column(height: :fixed(rows), () => ui.text(text, style: style))
  ui.label(line_of_keys(app, width), style: Style { dim: true })
}

// The prompt, or else the last notice, or else a hint.
fn message(app: App) -> (Text, Style) {
  if prompt(app) is some(text) { return (text, Style { reverse: true }) }
  if app.notice is some(notice) { return (notice.text, notice_style(notice)) }
  if app.place() is :key(column) and app.sheet.questions[column].is_corrected() {
    return ("This key was corrected. Ctrl-K corrects it again.", Style {})
  }

  (hint(app.place()), Style {})
}

fn prompt(app: App) -> Text? {
  match app.mode {
    :typing | :stopped => none
    :waiting_for_correction(column) =>
      "Correct key for Q{column + 1}? Type its letter, or Esc to cancel."
    :waiting_for_second(column) => if app.sheet.questions[column].second is some(second) {
      "Q{column + 1} has the second answer {second.symbol}. Backspace drops it, and Esc keeps it."
    } else {
      "Second answer for Q{column + 1}? Type its letter, or Esc to cancel."
    }
  }
}

// After help and quit, it has as many whole entries as there's room for.
fn line_of_keys(app: App, width: Size) -> Text {
  help_key = if question_mark_opens_help(app) { "?" } else { "F1" }
  legend = "  (^ is Ctrl)"
  var line = "{help_key} help  ^Q quit"
  for entry in ["  ^A accept 2nd", "  ^W withdraw", "  ^E export", "  ^Z undo"] {
    if line.size + entry.size + legend.size > width { break }
    line.add(entry)
  }

  line + legend
}

fn show_notice(notice: Notice) { ui.text(notice.text, style: notice_style(notice)) }

fn notice_style(notice: Notice) -> Style {
  Style { color: if notice.is_warning { :yellow } else { :green }, bold: true }
}

table hint(place: Place) -> Str {
  :new_question => "Type the correct letter for each question in turn, then press Enter."
  :key(_)       => "Type a letter to change this question's key."
  :name(_)      => "Type the pupil's name, if you like, then press Enter."
  :answer(_, _) => "Type the letter that the pupil chose, or Space for a blank."
  :end_of_row   => "Press Enter for the next pupil."
}
