// Runs the view with no terminal, for the tests of the screen.
import extra/term_ui as ui
import extra/tui
import ./app { App }
import ./examples { squeezed }
import ./sheet { Sheet }
import ./view { Screen }

// The least that has the grid.
pub const least_width = 50
pub const least_height = 20
pub const smallest = (least_width, least_height)

const usual_size = (80, 24)

// `frame` is what was drawn last.
pub type Window { pub screen: Screen, pub readonly frame: tui.Frame, session: ui.Session }

pub fn Window.showing(take screen: Screen, size: (Int, Int) = usual_size) -> Window {
  var session = ui.Session.new(size)
  frame = render(edit session, edit screen)
  Window { screen, frame, session }
}

pub fn Window.new(take sheet: Sheet, size: (Int, Int) = usual_size) -> Window {
  Window.showing(Screen { app: App.new(sheet), test_name: "quiz" }, size)
}

pub fn window_after(take sheet: Sheet, keys: Str, size: (Int, Int) = usual_size) -> Window {
  var window = Window.new(sheet, size)
  window.press(keys)
  window
}

pub fn lines_after(take sheet: Sheet, keys: Str) -> List<Text> { window_after(sheet, keys).lines() }

pub fn Window.press(edit self, keys: Str) {
  @session.send_keys(keys, uses_alt: false)
  @redraw()
}

pub fn Window.send(edit self, take event: tui.Event) {
  @session.send_event(event)
  @redraw()
}

pub fn Window.resize(edit self, size: (Int, Int)) {
  @session.resize(size)
  @redraw()
}

fn Window.redraw(edit self) { @frame = render(edit @session, edit @screen) }

fn render(edit session: ui.Session, edit screen: Screen) -> tui.Frame {
  session.render((edit provider) => with ui.View = edit provider { view.show(edit screen) })
}

pub fn Window.has_quit(self) -> Bool { @session.has_quit() }

// The lines on the screen, with each run of spaces made one.
pub fn Window.lines(self) -> List<Text> { @frame.text().lines().map(line => squeezed(line)) }

// All that the screen says, on one line, without any scroll bar.
pub fn Window.words(self) -> Text { squeezed(@frame.text().replace("┃", "")) }

// The prompt, notice or hint above the line of keys, if it takes one line.
pub fn Window.message(self) -> Text {
  lines = @lines()
  lines[lines.size - 2]
}

pub fn Window.text_at_cursor(self) -> Text { ui.highlighted_text(@frame).trim() }
