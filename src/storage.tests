// These tests run whole copies of the program on a simulated machine.
import file_details
import server/scenarios {
  HostProcess, becomes_true, power_loss, read_file, remove_file, set_disk_fault, start_command,
  wait, write_file,
}
import extra/tui
import ./examples { sample_file, sheet_of, squeezed }
import ./keyboard { ctrl_c, ctrl_d, ctrl_e, ctrl_q, ctrl_z, enter, up }
import ./main
import ./sheet { Pupil }

fn open_quiz() -> HostProcess {
  program = start_command("quiz", has_terminal: true)
  expect becomes_true(1s, () => program.terminal_output().contains("Key"))
  program
}

// All that the screen says, on one line.
fn shown_by(program: HostProcess) -> Text {
  var screen = tui.Pane.new(80, 24, 0)
  _ = screen.push(program.terminal_output())
  squeezed(screen.frame(0).text())
}

test "a test that's open can't be opened again until that run has ended" with scenarios {
  scenarios.run(main.main, autostart: false, () => {
    first = open_quiz()
    first.type_text("ab")
    second = start_command("quiz", has_terminal: true)
    second.type_text("ddd{ctrl_q}")
    expect second.wait_for_exit(1s) == 1

    first.type_text(ctrl_q)
    expect first.wait_for_exit(1s) == 0
    third = open_quiz()
    third.type_text("{enter}cd{ctrl_q}")
    expect third.wait_for_exit(1s) == 0
    expect read_file("quiz/answers.json") == encode(sheet_of("AB", ["CD"]))
  })
}

test "what was typed a second before a power cut survives it" with scenarios {
  scenarios.run(main.main, autostart: false, () => {
    open_quiz().type_text("ab{enter}{enter}cd")
    wait(1s)
    power_loss()
    expect read_file("quiz/answers.json") == encode(sheet_of("AB", ["CD"]))
  })
}

test "a save that fails is reported, and tried again until it works" with scenarios {
  scenarios.run(main.main, autostart: false, () => {
    program = open_quiz()
    set_disk_fault(:full)
    program.type_text("ab")
    expect becomes_true(1s, () => program.terminal_output().contains("NOT SAVED"))
    set_disk_fault(:ok)
    wait(1s)
    expect read_file("quiz/answers.json") == encode(sheet_of("AB", []))
  })
}

test "typing without a pause doesn't put off the save" with scenarios {
  scenarios.run(main.main, autostart: false, () => {
    program = open_quiz()
    for _ in 0..20 {
      program.type_text("a")
      wait(100ms)
    }

    power_loss()
    expect any keys in 14..=20 {
      read_file("quiz/answers.json") == encode(sheet_of("A".repeat(keys), []))
    }
  })
}

test "whatever fails, the file is a sheet that was on the screen, and the last one if it exits with 0"
    with scenarios {
  scenarios.run(main.main, autostart: false, () => {
    program = open_quiz()
    program.type_text("ab{enter}{enter}cd")
    wait(1s)
    exit_code = simulate(() => {
      program.type_text(ctrl_d)
      wait(700ms)
      program.type_text("{ctrl_z}{ctrl_q}")
      program.wait_for_exit(1h)
    })

    power_loss()
    (kept, removed) = (encode(sheet_of("AB", ["CD"])), encode(sheet_of("AB", [])))
    saved = read_file("quiz/answers.json")
    expect saved == kept or (exit_code != 0 and saved == removed)
  })
}

// The lock goes with the folder, so it doesn't keep a second run out of a new one of that name.
test "another test's answers that take this one's place aren't saved over" with scenarios {
  scenarios.run(main.main, autostart: false, () => {
    program = open_quiz()
    program.type_text("ab")
    wait(1s)
    other = encode(sheet_of("DD", ["DC"]))
    write_file("quiz/answers.json", other)
    program.type_text("c")
    wait(1s)
    expect read_file("quiz/answers.json") == other
    expect program.terminal_output().contains("NOT SAVED")

    program.type_text(ctrl_q)
    expect program.wait_for_exit(1s) == 1 and read_file("quiz/answers.json") == other
    expect program.terminal_output().contains(encode(sheet_of("ABC", [])))
  })
}

// Types the key and Ama's row, and waits until they've been saved.
fn open_with_ama() -> HostProcess {
  program = open_quiz()
  program.type_text("abcd{enter}Ama{enter}abcd{enter}")
  wait(1s)
  program
}

fn ama_saved() -> Text {
  var sheet = sheet_of("ABCD", [])
  _ = sheet.apply(:insert_pupil(0, Pupil { name: "Ama", answers: [:a, :b, :c, :d] }))
  encode(sheet)
}

test "answers that were deleted are saved again on leaving, with no new edit" with scenarios {
  scenarios.run(main.main, autostart: false, () => {
    program = open_with_ama()
    remove_file("quiz/answers.json")
    program.type_text(ctrl_q)
    expect program.wait_for_exit(1s) == 0 and read_file("quiz/answers.json") == ama_saved()

    reopened = open_quiz()
    expect reopened.terminal_output().contains("4/4")
    remove_file("quiz/answers.json")
    reopened.type_text(ctrl_q)
    expect reopened.wait_for_exit(1s) == 0 and read_file("quiz/answers.json") == ama_saved()
  })
}

test "answers that were replaced are printed on leaving, with no new edit" with scenarios {
  scenarios.run(main.main, autostart: false, () => {
    program = open_with_ama()
    write_file("quiz/answers.json", sample_file)
    program.type_text(ctrl_q)
    expect program.wait_for_exit(1s) == 1 and program.terminal_output().contains(ama_saved())
    expect read_file("quiz/answers.json") == sample_file.utf8()
  })
}

test "answers whose folder was deleted are printed on leaving, with no new edit" with scenarios {
  scenarios.run(main.main, autostart: false, () => {
    program = open_with_ama()
    io.remove_tree("quiz")
    expect read_file("quiz/answers.json") is none
    program.type_text(ctrl_q)
    expect program.wait_for_exit(1s) == 1 and program.terminal_output().contains(ama_saved())
  })
}

test "leaving doesn't rewrite a file that has the sheet, even after a save has failed"
    with scenarios {
  scenarios.run(main.main, autostart: false, () => {
    // A save wouldn't write the spaces.
    contents = "  {ama_saved()}"
    write_file("quiz/answers.json", contents)
    program = open_quiz()
    if each(false, true) {
      set_disk_fault(:full)
      program.type_text("K")
      expect becomes_true(1s, () => program.terminal_output().contains("NOT SAVED"))
      program.type_text(ctrl_z)
    }

    program.type_text(ctrl_q)
    expect program.wait_for_exit(1s) == 0 and read_file("quiz/answers.json") == contents
  })
}

test "leaving an empty new test writes nothing" with scenarios {
  scenarios.run(main.main, autostart: false, () => {
    program = open_quiz()
    program.type_text(ctrl_q)
    expect program.wait_for_exit(1s) == 0 and io.list_names("quiz").is_empty()
  })
}

test "leaving just after a save has failed at any step loses nothing to a power cut"
    with scenarios {
  scenarios.run(main.main, autostart: false, () => {
    program = open_with_ama()
    set_disk_fault(:error_after(each(0..=8)), optional: true)
    program.type_text("{up}{ctrl_d}")
    wait(700ms)
    set_disk_fault(:ok)
    program.type_text(ctrl_q)
    expect program.wait_for_exit(1s) == 0
    power_loss()
    expect read_file("quiz/answers.json") == encode(sheet_of("ABCD", []))
  })
}

test "an export leaves alone another test that has taken the folder's name" with scenarios {
  scenarios.run(main.main, autostart: false, () => {
    first = open_with_ama()
    io.rename("quiz", "old")
    open_quiz().type_text("cd{enter}Kofi{enter}cd{ctrl_e}")
    wait(1s)
    (review, marks) = (io.read_text("quiz/review.txt"), io.read_text("quiz/marks.csv"))
    expect review.contains("Kofi") and marks.contains("Kofi")

    if each(false, true) {
      first.type_text("Esi")
      expect becomes_true(1s, () => first.terminal_output().contains("NOT SAVED"))
    }

    first.type_text(ctrl_e)
    wait(1s)
    expect read_file("quiz/review.txt") == review and read_file("quiz/marks.csv") == marks
    expect shown_by(first)
      .contains("Nothing was exported: answers.json was changed by something else")
  })
}

test "a save that fails for another reason doesn't stop an export" with scenarios {
  scenarios.run(main.main, autostart: false, () => {
    program = open_with_ama()
    file_details.chmod("quiz/answers.json", 0o444)
    program.type_text("Kofi")
    wait(1s)
    program.type_text(ctrl_e)
    wait(1s)
    expect shown_by(program).contains("NOT SAVED") and shown_by(program).contains("Wrote ")
    expect io.read_text("quiz/marks.csv").contains("Kofi")
  })
}

type Happening =
  | add_key
  | undo
  | pause
  | disk_fails(after: FewCalls)
  | disk_recovers
  | file_is_replaced(is_valid: Bool)
  | file_is_removed

type FewCalls = Int where 0 <= it <= 8
type Happenings = List<Happening> where it.size <= 12

// Returns how many keys the sheet then has, and what's in the file if that's somebody else's.
fn live_through(program: HostProcess, happenings: [Happening]) -> (Int, Text?) {
  var keys = 0, theirs: Text? = none
  for happening in happenings {
    match happening {
      :add_key => {
        program.type_text("a")
        keys += 1
      }
      :undo => {
        program.type_text(ctrl_z)
        keys = max(keys - 1, 0)
      }
      :pause => wait(1s)
      :disk_fails(calls) => set_disk_fault(:error_after(calls), optional: true)
      :disk_recovers => set_disk_fault(:ok)
      :file_is_replaced(is_valid) => {
        contents = if is_valid { encode(sheet_of("DD", ["DC"])) } else { "shopping list" }
        write_file("quiz/answers.json", contents)
        theirs = contents
      }
      :file_is_removed => {
        remove_file("quiz/answers.json")
        theirs = none
      }
    }

    wait(300ms)
  }

  set_disk_fault(:ok)
  (keys, theirs)
}

test "whatever happens to the file, a run saves over its own work and nobody else's" (
  happenings: Happenings,
) with scenarios {
  scenarios.run(main.main, autostart: false, () => {
    program = open_quiz()
    (keys, theirs) = live_through(program, happenings)
    program.type_text("b{ctrl_q}")
    mine = encode(sheet_of("A".repeat(keys) + "B", []))
    expect program.wait_for_exit(1s) == if theirs is none { 0 } else { 1 }
    expect read_file("quiz/answers.json") == (theirs else mine)
    expect theirs is none or program.terminal_output().contains(mine)
  })
}

table Exit | code: Int | failed_code: Int {
  ctrl_q   | 0         | 1
  ctrl_c   | 130       | 1
  sigterm  | 143       | 143
}

test "whatever happened to the file, on leaving the sheet is in the folder or else printed" (
  happenings: Happenings,
  exit: Exit,
) with scenarios {
  scenarios.run(main.main, autostart: false, () => {
    program = open_quiz()
    (keys, theirs) = live_through(program, happenings)
    match exit {
      :ctrl_q => program.type_text(ctrl_q)
      :ctrl_c => program.type_text(ctrl_c)
      :sigterm => program.signal(:term)
    }

    mine = encode(sheet_of("A".repeat(keys), []))
    expect program.wait_for_exit(1s) == if theirs is none { exit.code } else { exit.failed_code }
    expect program.terminal_output().contains(mine) == (theirs is not none)

    // A folder with no answers.json opens as an empty sheet.
    expect (read_file("quiz/answers.json") else encode(Sheet.new())) == (theirs else mine)
  })
}

test "whatever happened to the file, an export is refused just if that's somebody else's" (
  happenings: Happenings,
) with scenarios {
  scenarios.run(main.main, autostart: false, () => {
    program = open_quiz()
    exports = ["quiz/review.txt", "quiz/marks.csv"]
    for path in exports { write_file(path, "earlier") }
    (_, theirs) = live_through(program, happenings)
    program.type_text(ctrl_e)
    wait(1s)
    is_refused = theirs is not none
    for path in exports { expect (read_file(path) == "earlier") == is_refused }
    expect shown_by(program).contains(if is_refused { "Nothing was exported: " } else { "Wrote " })
  })
}
