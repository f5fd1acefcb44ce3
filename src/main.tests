// Starting the whole program. storage.tests has saving, and exports.tests has exporting.
import server/scenarios { read_file, start_command }
import ./examples { class_of, sheet_of }
import ./keyboard { ctrl_e, ctrl_f, ctrl_q, enter, esc, f1 }
import ./program { open_quiz, save_quiz, shown_by }

test "it says so if there's no terminal" with main {
  Terminal.attached = false
  expect main() == 1 and Log.lines.any(line => line.contains("can't use the terminal"))
}

test "a file that's given as the folder is left alone" with main {
  run_as_written()
  io.save("quiz", "my notes")
  Stdin.after(1s, "a{ctrl_q}")
  expect main() == 1 and Log.lines.any(line => line.contains("can't use the folder"))
  expect io.read_text("quiz") == "my notes"
}

test "a test that's open can't be opened again until that run has ended" with scenarios {
  scenarios.run(main, autostart: false, () => {
    first = open_quiz()
    first.type_text("ab")
    second = start_command("quiz", has_terminal: true)
    second.type_text("ddd{ctrl_q}")
    expect second.wait_for_exit(1s) == 1

    first.type_text(ctrl_q)
    expect first.wait_for_exit(1s) == 0
    third = open_quiz()
    third.type_text("{enter}cd{ctrl_q}")
    expect third.wait_for_exit(1s) == 0
    expect read_file("quiz/answers.json") == storage.encode(sheet_of("AB", ["CD"]))
  })
}

test "a second run says that the test is open, even if nothing has been typed" with scenarios {
  scenarios.run(main, autostart: false, () => {
    _ = open_quiz()
    second = start_command("quiz", has_terminal: true)
    expect second.wait_for_exit(1s) == 1
    expect shown_by(second) == "checkup: that test is already open in another window"
  })
}

test "a doubted key is still as it was after it's been opened, visited, exported and left alone"
    with main {
  run_as_written()
  sheet = class_of("BBBBAA", "BBBBAACD", "ACDACD")
  save_quiz(sheet)
  Stdin.after(1s, "{ctrl_f}{ctrl_e}{f1}{esc}")
  Stdin.after(1h, ctrl_q)
  expect main() == 0 and Stdout.out.contains("Check the key")
  expect storage.load("quiz") == sheet
}
