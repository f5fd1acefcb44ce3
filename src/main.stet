// checkup FOLDER
//
// Shows the grid on the terminal until the user quits, and saves it in FOLDER as it changes.
import cli
import io
import json
import screen_io { ScreenIo }
import terminal
import extra/term_ui as ui
import ./app { App }
import ./exports { export }
import ./storage { AnswersFile, Problem }
import ./view { Screen }

// Nothing acts on the sheet but a key that's pressed, and an export, which leaves it as it was.
claim never uses App.perform except [view.handle, export]

claim before App.new(sheet) {
  not App.perform called and last storage.load returned loaded and loaded == sheet
}

// The answers are saved only by a run that has got the lock, and has then read them.
claim before storage.load(_) { storage.lock returned _ }
claim before storage.save(_, _) { storage.load returned _ }
claim never uses storage.save except [AnswersFile.update]

// So the claims on `export` cover every other file that's written.
claim never uses storage.export_review except [export]
claim never uses storage.export_marks except [export]

claim never uses files except [
  storage.lock,
  storage.load,
  storage.save,
  storage.sync,
  storage.export_review,
  storage.export_marks,
]

// Checks the questions of a multiple-choice test. FOLDER keeps that test's answers and exports, and
// is made if it's new.
data Options { folder: cli.File }

Options is cli.Cli { folder as "FOLDER" }

// How long the program has to finish after a signal such as SIGTERM.
const time_to_stop = 5s

const save_delay = 500ms

type State { screen: Screen, file: AnswersFile }

// Typing can go on after a failure, and the save is tried again until it works.
fn autosave(folder: Path, edit state: State) {
  claim state.screen.app.sheet == old state.screen.app.sheet
  claim before AnswersFile.update(_, _, sheet) { sheet == old state.screen.app.sheet }
  claim if AnswersFile.update failed _ {
    state.screen.save_problem is not none and state.file.last_save_failed
  }

  if not state.file.holds(state.screen.app.sheet) and ui.every("save", save_delay) {
    state.screen.save_problem = none
    state.file.update(folder, state.screen.app.sheet) catch e {
      state.screen.save_problem = "{e.message}"
    }
  }
}

// Takes over the terminal, runs the view until it ends, and then puts the terminal back.
fn run_on_screen(folder: Path, edit state: State) -> ui.Ending {
  options = ui.Options { uses_mouse: false, uses_alt: false }
  (ending, received) = terminal.full_screen(time_to_stop, screen => with ScreenIo = screen.io() {
    ui.run(edit state, options, (edit draft, edit provider) => with ui.View = edit provider {
      view.show(edit draft.screen)
      if ui.is_pressed(:char('e'), mods: :ctrl) { export(folder, draft.file, edit draft.screen) }
      autosave(folder, edit draft)
    })
  }) catch e {
    fail Problem { message: "can't use the terminal: {e}" }
  }

  // If a signal stopped the program, it exits by that signal once main has returned.
  if received is some(signal) { Signals.exit_with_signal(signal) }
  ending
}

fn save_or_print(folder: Path, edit state: State) {
  claim state.screen.app.sheet == old state.screen.app.sheet
  claim if succeeds { state.file.holds(state.screen.app.sheet) } else { Console.print called }
  claim before Console.print(text) { json.spells(text, old state.screen.app.sheet) }

  // Whatever became of the file earlier, the sheet has just been found in it, saved or printed.
  claim (last storage.load returned found and found == state.screen.app.sheet)
    or (last storage.save(_, written) returned _ and written == state.screen.app.sheet)
    or Console.print called

  // A file that has the sheet isn't rewritten, and nor is an empty sheet written in a new folder.
  claim before storage.save(_, _) {
    any storage.load returned found { found != old state.screen.app.sheet }
  }

  sheet = state.screen.app.sheet
  {
    if not state.file.confirm(folder, sheet) { state.file.update(folder, sheet) }
  } catch e {
    Console.print(storage.encode(sheet))
    fail Problem {
      message: "can't save the answers, so they're printed above, to copy into an answers.json: {e.message}",
    }
  }
}

fn run(folder: Path, test_name: Str) -> ui.Ending {
  claim after run_on_screen(_, _) returned _ { save_or_print called }
  claim after run_on_screen(_, _) failed _ { save_or_print called }
  claim if succeeds { save_or_print returned _ }

  _lock = storage.lock(folder)
  (sheet, file) = storage.open(folder)
  var state = State { screen: Screen { app: App.new(sheet), test_name }, file }

  // The work is saved however the screen ends.
  ending = run_on_screen(folder, edit state) catch problem {
    save_or_print(folder, edit state)
    fail problem
  }

  save_or_print(folder, edit state)
  ending
}

fn main() -> u8 {
  options = cli.read<Options>("checkup") catch e { return cli.report(e) }
  ending = run(options.folder.path(), options.folder.text()) catch problem {
    return io.report(1, "checkup: {problem.message}")
  }

  match ending {
    :quit => 0
    :interrupted => 130  // as a shell reports Ctrl-C
  }
}
