// These tests run the whole program, to see how it reads and saves the answers.
import unix
import server/scenarios {
  becomes_true, power_loss, read_file, remove_file, set_disk_fault, wait, write_file,
}
import ./examples { sample_file, sheet_of }
import ./keyboard { ama_and_kofi, ctrl_c, ctrl_d, ctrl_q, ctrl_y, ctrl_z, enter, right, up }
import ./main
import ./program { Happenings, live_through, open_quiz, open_with_ama, save_quiz, shown_after }
import ./sheet { Pupil }

// Reading

test "a file that isn't a valid sheet is left alone" with main {
  run_as_written()
  contents = each(
    "",
    "shopping list",
    `{}`,
    `{"questions":[{"key":"a"}],"pupils":[{"answers":[]}]}`,
    `{"questions":[{"key":"blank"}],"pupils":[]}`,
    `{"questions":[{"key":"a","second":"a"}],"pupils":[]}`,
    `{"questions":[{"key":"a","corrected_from":"a"}],"pupils":[]}`,
    `{"questions":[],"pupils":[],"comments":"from a later version"}`,
  )
  io.make_folders("quiz")
  io.save("quiz/answers.json", contents)
  Stdin.after(1s, "a{ctrl_q}")
  expect main.main() == 1 and io.read_text("quiz/answers.json") == contents
  expect Log.lines.any(line => line.contains("left alone"))
}

test "answers that can't be read aren't taken for a new test" with main {
  run_as_written()
  save_quiz(sheet_of("AB", ["CD"]))
  Fs.denied = ["quiz/answers.json"]
  Stdin.after(1s, "a{ctrl_q}")
  expect main.main() == 1 and Log.lines.any(line => line.contains("can't read the answers"))
  Fs.denied = []
  expect load("quiz") == sheet_of("AB", ["CD"])
}

// Saving during a run

test "what was typed a second before a power cut survives it" with scenarios {
  scenarios.run(main.main, autostart: false, () => {
    open_quiz().type_text("ab{enter}{enter}cd")
    wait(1s)
    power_loss()
    expect read_file("quiz/answers.json") == encode(sheet_of("AB", ["CD"]))
  })
}

test "typing without a pause doesn't put off the save" with scenarios {
  scenarios.run(main.main, autostart: false, () => {
    program = open_quiz()
    for _ in 0..20 {
      program.type_text("a")
      wait(100ms)
    }

    power_loss()
    expect any keys in 14..=20 {
      read_file("quiz/answers.json") == encode(sheet_of("A".repeat(keys), []))
    }
  })
}

test "a save that fails is reported, and tried again until it works" with scenarios {
  scenarios.run(main.main, autostart: false, () => {
    program = open_quiz()
    set_disk_fault(:full)
    program.type_text("ab")
    expect becomes_true(1s, () => program.terminal_output().contains("NOT SAVED"))
    set_disk_fault(:ok)
    wait(1s)
    expect read_file("quiz/answers.json") == encode(sheet_of("AB", []))
  })
}

test "answers that can't be saved are flagged on the screen, and printed at the end" with main {
  run_as_written()
  io.make_folders("quiz")
  Fs.free_bytes = 0
  Stdin.after(1s, "ab")
  Stdin.after(3s, ctrl_q)
  expect main.main() == 1
  expect Stdout.out.contains("NOT SAVED") and Stdout.out.contains(encode(sheet_of("AB", [])))
}

test "an edit that's undone after its save failed doesn't stay in the file" with main {
  run_as_written()
  sheet = sheet_of("AB", ["CD"])
  save_quiz(sheet)

  // Count the disk's changes at the start, so that the failure comes after them.
  before_start = Fs.changes_tried
  _ = lock("quiz")
  at_start = Fs.changes_tried - before_start

  // Whichever step of the save fails. The last comes after the file has been replaced.
  Fs.failing_changes = [at_start + each(0..8)]

  // The pupil is removed, and brought back before the save is tried again.
  Stdin.after(1s, "{up}{ctrl_d}")
  Stdin.after(1700ms, ctrl_z)
  Stdin.after(5s, ctrl_q)
  expect main.main() == 0 and load("quiz") == sheet
}

test "whatever fails, the file is a sheet that was on the screen, and the last one if it exits with 0"
    with scenarios {
  scenarios.run(main.main, autostart: false, () => {
    program = open_quiz()
    program.type_text("ab{enter}{enter}cd")
    wait(1s)
    exit_code = simulate(() => {
      program.type_text(ctrl_d)
      wait(700ms)
      program.type_text("{ctrl_z}{ctrl_q}")
      program.wait_for_exit(1h)
    })

    power_loss()
    (kept, removed) = (encode(sheet_of("AB", ["CD"])), encode(sheet_of("AB", [])))
    saved = read_file("quiz/answers.json")
    expect saved == kept or (exit_code != 0 and saved == removed)
  })
}

// The lock goes with the folder, so it doesn't keep a second run out of a new one of that name.
test "another test's answers that take this one's place aren't saved over" with scenarios {
  scenarios.run(main.main, autostart: false, () => {
    program = open_quiz()
    program.type_text("ab")
    wait(1s)
    other = encode(sheet_of("DD", ["DC"]))
    write_file("quiz/answers.json", other)
    program.type_text("c")
    wait(1s)
    expect read_file("quiz/answers.json") == other
    expect program.terminal_output().contains("NOT SAVED")

    program.type_text(ctrl_q)
    expect program.wait_for_exit(1s) == 1 and read_file("quiz/answers.json") == other
    expect program.terminal_output().contains(encode(sheet_of("ABC", [])))
  })
}

test "whatever happens to the file, a run saves over its own work and nobody else's" (
  happenings: Happenings,
) with scenarios {
  scenarios.run(main.main, autostart: false, () => {
    program = open_quiz()
    (keys, theirs) = live_through(program, happenings)
    program.type_text("b{ctrl_q}")
    mine = encode(sheet_of("A".repeat(keys) + "B", []))
    expect program.wait_for_exit(1s) == if theirs is none { 0 } else { 1 }
    expect read_file("quiz/answers.json") == (theirs else mine)
    expect theirs is none or program.terminal_output().contains(mine)
  })
}

// Leaving

test "Ctrl-Q saves and quits, the terminal is put back, and the next run carries on" with main {
  // If the key were lost, the program would rightly keep running.
  run_as_written()
  Stdin.after(1s, "abc{enter}{enter}ab{ctrl_q}")
  expect main.main() == 0 and Terminal.mode is :normal
  expect load("quiz") == sheet_of("ABC", ["AB."])

  Stdin.after(1s, "d{ctrl_q}")
  expect main.main() == 0 and load("quiz") == sheet_of("ABC", ["ABD"])
}

test "the next run has nothing to undo" with scenarios {
  scenarios.run(main.main, autostart: false, () => {
    first = open_quiz()
    first.type_text(ama_and_kofi + up.repeat(3) + right + ctrl_d + ctrl_z + ctrl_y + ctrl_q)
    expect first.wait_for_exit(1s) == 0
    shown = shown_after(open_quiz(), ctrl_z)
    expect shown.contains("There's nothing to undo.") and shown.contains("2 Kofi c 0/1")
  })
}

test "Ctrl-C isn't a success, but the work is saved" with main {
  run_as_written()
  Stdin.after(1s, "ab{ctrl_c}")
  expect main.main() == 130 and load("quiz") == sheet_of("AB", [])
}

test "after SIGTERM or a hangup, the terminal is put back and the work is saved" with main {
  run_as_written()  // If the signal were lost, the program would rightly keep running.
  signal = each(unix.SignalKind.term, unix.SignalKind.hup)
  Stdin.after(1s, "ab")
  Signals.after(1100ms, signal)
  _ = main.main()
  expect Terminal.mode is :normal and Signals.exit_signal == signal
  expect load("quiz") == sheet_of("AB", [])
}

fn ama_saved() -> Text {
  var sheet = sheet_of("ABCD", [])
  _ = sheet.apply(:insert_pupil(0, Pupil { name: "Ama", answers: [:a, :b, :c, :d] }))
  encode(sheet)
}

test "answers that were deleted are saved again on leaving, with no new edit" with scenarios {
  scenarios.run(main.main, autostart: false, () => {
    program = open_with_ama()
    remove_file("quiz/answers.json")
    program.type_text(ctrl_q)
    expect program.wait_for_exit(1s) == 0 and read_file("quiz/answers.json") == ama_saved()

    reopened = open_quiz()
    expect reopened.terminal_output().contains("4/4")
    remove_file("quiz/answers.json")
    reopened.type_text(ctrl_q)
    expect reopened.wait_for_exit(1s) == 0 and read_file("quiz/answers.json") == ama_saved()
  })
}

test "answers that were replaced are printed on leaving, with no new edit" with scenarios {
  scenarios.run(main.main, autostart: false, () => {
    program = open_with_ama()
    write_file("quiz/answers.json", sample_file)
    program.type_text(ctrl_q)
    expect program.wait_for_exit(1s) == 1 and program.terminal_output().contains(ama_saved())
    expect read_file("quiz/answers.json") == sample_file.utf8()
  })
}

test "answers whose folder was deleted are printed on leaving, with no new edit" with scenarios {
  scenarios.run(main.main, autostart: false, () => {
    program = open_with_ama()
    io.remove_tree("quiz")
    expect read_file("quiz/answers.json") is none
    program.type_text(ctrl_q)
    expect program.wait_for_exit(1s) == 1 and program.terminal_output().contains(ama_saved())
  })
}

test "leaving doesn't rewrite a file that has the sheet, even after a save has failed"
    with scenarios {
  scenarios.run(main.main, autostart: false, () => {
    // A save wouldn't write the spaces.
    contents = "  {ama_saved()}"
    write_file("quiz/answers.json", contents)
    program = open_quiz()
    if each(false, true) {
      set_disk_fault(:full)
      program.type_text("K")
      expect becomes_true(1s, () => program.terminal_output().contains("NOT SAVED"))
      program.type_text(ctrl_z)
    }

    program.type_text(ctrl_q)
    expect program.wait_for_exit(1s) == 0 and read_file("quiz/answers.json") == contents
  })
}

test "leaving an empty new test writes nothing" with scenarios {
  scenarios.run(main.main, autostart: false, () => {
    program = open_quiz()
    program.type_text(ctrl_q)
    expect program.wait_for_exit(1s) == 0 and io.list_names("quiz").is_empty()
  })
}

test "an empty new test is printed on leaving, if another's answers have been copied in"
    with scenarios {
  scenarios.run(main.main, autostart: false, () => {
    program = open_quiz()
    write_file("quiz/answers.json", sample_file)
    program.type_text(ctrl_q)
    expect program.wait_for_exit(1s) == 1
    expect program.terminal_output().contains(`{"questions":[],"pupils":[]}`)
    expect read_file("quiz/answers.json") == sample_file.utf8()
  })
}

test "leaving just after a save has failed at any step loses nothing to a power cut"
    with scenarios {
  scenarios.run(main.main, autostart: false, () => {
    program = open_with_ama()
    set_disk_fault(:error_after(each(0..=8)), optional: true)
    program.type_text("{up}{ctrl_d}")
    wait(700ms)
    set_disk_fault(:ok)
    program.type_text(ctrl_q)
    expect program.wait_for_exit(1s) == 0
    power_loss()
    expect read_file("quiz/answers.json") == encode(sheet_of("ABCD", []))
  })
}

table Exit | code: Int | failed_code: Int {
  ctrl_q   | 0         | 1
  ctrl_c   | 130       | 1
  sigterm  | 143       | 143
}

test "whatever happened to the file, on leaving the sheet is in the folder or else printed" (
  happenings: Happenings,
  exit: Exit,
) with scenarios {
  scenarios.run(main.main, autostart: false, () => {
    program = open_quiz()
    (keys, theirs) = live_through(program, happenings)
    match exit {
      :ctrl_q => program.type_text(ctrl_q)
      :ctrl_c => program.type_text(ctrl_c)
      :sigterm => program.signal(:term)
    }

    mine = encode(sheet_of("A".repeat(keys), []))
    expect program.wait_for_exit(1s) == if theirs is none { exit.code } else { exit.failed_code }
    expect program.terminal_output().contains(mine) == (theirs is not none)

    // A folder with no answers.json opens as an empty sheet.
    expect (read_file("quiz/answers.json") else encode(Sheet.new())) == (theirs else mine)
  })
}
