// Helpers for the tests that run the whole program on the folder "quiz". Those that need two runs
// at once, a power cut or a change during a run use `scenarios`, and the rest use main.fakes.
import io
import server/scenarios {
  HostProcess, becomes_true, remove_file, set_disk_fault, start_command, wait, write_file,
}
import extra/tui
import ./examples { sheet_of, squeezed }
import ./keyboard { ctrl_z, enter }
import ./sheet { Sheet }
import ./storage { encode }

pub fn save_quiz(sheet: Sheet) {
  io.make_folders("quiz")
  storage.save("quiz", sheet)
}

pub fn open_quiz() -> HostProcess {
  program = start_command("quiz", has_terminal: true)
  expect becomes_true(1s, () => program.terminal_output().contains("Key"))
  program
}

// Types the key and Ama's row, and waits until they've been saved.
pub fn open_with_ama() -> HostProcess {
  program = open_quiz()
  program.type_text("abcd{enter}Ama{enter}abcd{enter}")
  wait(1s)
  program
}

// All that the screen says, on one line.
pub fn shown_by(program: HostProcess) -> Text {
  var screen = tui.Pane.new(80, 24, 0)
  _ = screen.push(program.terminal_output())
  squeezed(screen.frame(0).text())
}

// Types the keys, and waits long enough for a save.
pub fn shown_after(program: HostProcess, keys: Str) -> Text {
  program.type_text(keys)
  wait(1s)
  shown_by(program)
}

pub type Happening =
  | add_key
  | undo
  | pause
  | disk_fails(after: FewCalls)
  | disk_recovers
  | file_is_replaced(is_valid: Bool)
  | file_is_removed

pub type FewCalls = Int where 0 <= it <= 8
pub type Happenings = List<Happening> where it.size <= 12

// Returns how many keys the sheet then has, and what's in the file if that's somebody else's.
pub fn live_through(program: HostProcess, happenings: [Happening]) -> (Int, Text?) {
  var keys = 0, theirs: Text? = none
  for happening in happenings {
    match happening {
      :add_key => {
        program.type_text("a")
        keys += 1
      }
      :undo => {
        program.type_text(ctrl_z)
        keys = max(keys - 1, 0)
      }
      :pause => wait(1s)
      :disk_fails(calls) => set_disk_fault(:error_after(calls), optional: true)
      :disk_recovers => set_disk_fault(:ok)
      :file_is_replaced(is_valid) => {
        contents = if is_valid { encode(sheet_of("DD", ["DC"])) } else { "shopping list" }
        write_file("quiz/answers.json", contents)
        theirs = contents
      }
      :file_is_removed => {
        remove_file("quiz/answers.json")
        theirs = none
      }
    }

    wait(300ms)
  }

  set_disk_fault(:ok)
  (keys, theirs)
}
