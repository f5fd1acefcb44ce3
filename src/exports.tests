// These tests run the whole program, to see what Ctrl-E writes and says.
import file_details
import io
import server/scenarios { becomes_true, read_file, wait, write_file }
import ./examples { sample_class, sheet_of, squeezed }
import ./keyboard {
  ama_and_kofi, ctrl_a, ctrl_e, ctrl_f, ctrl_k, ctrl_l, ctrl_q, end, enter, esc, f1, left, right,
  up,
}
import ./main
import ./program {
  Happenings, live_through, open_quiz, open_with_ama, save_quiz, shown_after, shown_by,
}

test "Ctrl-E writes the review of what's on the screen" with main {
  run_as_written()
  Stdin.after(1s, "ab{enter}{enter}ac{ctrl_e}")
  Stdin.after(2s, ctrl_q)
  expect main.main() == 0 and Stdout.out.contains("Wrote review.txt and marks.csv in quiz.")
  expect io.read_text("quiz/review.txt") == review.write("quiz", sheet_of("AB", ["AC"]))
}

test "Ctrl-E replaces marks.csv with today's marks" with main {
  run_as_written()
  Stdin.after(
    1s,
    "abcd{enter}Ama{enter}abcd{enter}Kofi{enter}bbcd{enter}Esi{enter}abad{enter}Yaw{enter}cbaa{enter}Addo, Nii{enter}ab{ctrl_e}",
  )

  // The correction is on Q1, and the second answer on Q3.
  Stdin.after(2s, "{left}{left}{ctrl_k}c{ctrl_k}b{right}{right}{ctrl_a}a{ctrl_e}{ctrl_q}")
  expect main.main() == 0 and io.read_text("quiz/marks.csv") == """
    \u{feff}Row,Pupil,Mark,Out of,Percent,Position
    1,Ama,3,4,75,2
    2,Kofi,4,4,100,1
    3,Esi,3,4,75,2
    4,Yaw,2,4,50,4
    5,"Addo, Nii",,,,

    """
}

test "marks.csv begins with a byte-order mark and keeps names as typed, and the review has no mark"
    with main {
  run_as_written()
  Stdin.after(1s, "ab{enter}Ɛsi{enter}ab{enter}=Kofi{enter}ac{ctrl_e}{ctrl_q}")
  expect main.main() == 0
  marks = io.read("quiz/marks.csv")
  expect marks[..3] == [0xef, 0xbb, 0xbf]
  expect marks[3..].utf8()
    == "Row,Pupil,Mark,Out of,Percent,Position\n1,Ɛsi,2,2,100,1\n2,=Kofi,1,2,50,2\n"
  expect io.read("quiz/review.txt").starts_with("Exam")
  expect review.section(io.read_text("quiz/review.txt"), "Catch-up group") == ["None."]
}

test "a correction is saved, and the next run lists and exports its marks to correct" with main {
  run_as_written()
  save_quiz(sample_class())
  Stdin.after(1s, "{ctrl_f}{ctrl_f}{ctrl_k}a{ctrl_q}")
  expect main.main() == 0 and storage.load("quiz").pupils == sample_class().pupils

  Stdin.after(1s, ctrl_l)
  Stdin.after(2s, ctrl_e + ctrl_q)
  expect main.main() == 0 and Stdout.out.contains("5 Selorm Alhassan 10/12 to 11/12 Q4 +1")
  lines = io.read_text("quiz/review.txt").lines().map(line => squeezed(line))
  expect lines.has("Q4's key was corrected from D to A.")
  expect lines.count(line => line.ends_with("/12 Q4 +1") or line.ends_with("/12 Q4 -1")) == 24
  expect lines.has("8 Efua Ansah 10/12 to 9/12 Q4 -1")
}

test "Ctrl-E and Ctrl-Q work while a row has an answer too many, and that row counts" with main {
  run_as_written()
  Stdin.after(1s, "abcd{enter}Ama{enter}aabcd{enter}{ctrl_e}{enter}Kofi{enter}abcdd{ctrl_q}")
  expect main.main() == 0 and io.read_text("quiz/marks.csv").ends_with("\n1,Ama,1,4,25,1\n")
  expect storage.load("quiz").pupils.map(pupil => pupil.name) == ["Ama", "Kofi"]
}

test "Ctrl-E in the help ends the stop at an answer too many" with scenarios {
  scenarios.run(main.main, autostart: false, () => {
    program = open_quiz()
    expect shown_after(program, "{ama_and_kofi}{up}{end}a")
      .contains("Row 2 has an answer too many. Check it, then press Esc.")
    shown = shown_after(program, f1 + ctrl_e + esc)
    expect shown.contains("Key A B") and shown.contains("Wrote review.txt and marks.csv in quiz.")
    expect shown_after(program, enter).contains("2 Kofi c B 1/2 3 _ ")
  })
}

test "Ctrl-K goes on waiting across the help, but not across Ctrl-E" with scenarios {
  scenarios.run(main.main, autostart: false, () => {
    program = open_quiz()
    _ = shown_after(program, ama_and_kofi + enter + ctrl_k + f1 + esc)
    corrected = shown_after(program, "c")
    expect corrected.contains("Key A>C B ")
    expect corrected.contains("1 Ama a B 1/2 2/2 2 Kofi C B 2/2 1/2")
    typed = shown_after(program, "{ctrl_k}{ctrl_e}d")
    expect typed.contains("Key A>C B ") and typed.contains(" 3 d · 1 to type")
  })
}

test "a file that can't be written is named, with the reason" with scenarios {
  scenarios.run(main.main, autostart: false, () => {
    program = open_quiz()
    io.make_folders("quiz/review.txt")
    expect shown_after(program, ama_and_kofi + ctrl_e)
      .contains("The review wasn't written: quiz/review.txt: it's a folder")
    io.remove("quiz/marks.csv")
    io.make_folders("quiz/marks.csv")
    expect shown_after(program, ctrl_e)
      .contains("Neither review.txt nor marks.csv was written: quiz/marks.csv: it's a folder")
    io.remove("quiz/review.txt")
    expect shown_after(program, ctrl_e)
      .contains("marks.csv wasn't written: quiz/marks.csv: it's a folder")
  })
}

test "it says so if the review can't be written" with main {
  run_as_written()
  io.make_folders("quiz/review.txt")
  Stdin.after(1s, "ab{ctrl_e}")
  Stdin.after(2s, ctrl_q)
  expect main.main() == 0 and Stdout.out.contains("review wasn't written")
  expect not Stdout.out.contains("Wrote")
  expect io.read_text("quiz/marks.csv") == mark_list.write(sheet_of("AB", []))
}

test "it says so if marks.csv can't be written, or if neither file can" with main {
  run_as_written()
  io.make_folders("quiz/marks.csv")
  can_write_review = each(true, false)
  if not can_write_review { io.make_folders("quiz/review.txt") }
  Stdin.after(1s, "ab?{ctrl_e}")
  Stdin.after(2s, ctrl_q)
  expect main.main() == 0 and not Stdout.out.contains("Wrote")
  if can_write_review {
    expect Stdout.out.contains("marks.csv wasn't written")
    expect io.read_text("quiz/review.txt") == review.write("quiz", sheet_of("AB", []))
  } else {
    expect Stdout.out.contains("Neither review.txt nor marks.csv was written")
  }
}

test "a review that can't be written is reported on the help page too" with main {
  run_as_written()
  io.make_folders("quiz/review.txt")
  Stdin.after(1s, "ab?{ctrl_e}")
  Stdin.after(2s, ctrl_q)
  expect main.main() == 0 and Stdout.out.contains("review wasn't written")
}

test "an export leaves alone another test that has taken the folder's name" with scenarios {
  scenarios.run(main.main, autostart: false, () => {
    first = open_with_ama()
    io.rename("quiz", "old")
    open_quiz().type_text("cd{enter}Kofi{enter}cd{ctrl_e}")
    wait(1s)
    (review, marks) = (io.read_text("quiz/review.txt"), io.read_text("quiz/marks.csv"))
    expect review.contains("Kofi") and marks.contains("Kofi")

    if each(false, true) {
      first.type_text("Esi")
      expect becomes_true(1s, () => first.terminal_output().contains("NOT SAVED"))
    }

    first.type_text(ctrl_e)
    wait(1s)
    expect read_file("quiz/review.txt") == review and read_file("quiz/marks.csv") == marks
    expect shown_by(first)
      .contains("Nothing was exported: answers.json was changed by something else")
  })
}

test "a save that fails for another reason doesn't stop an export" with scenarios {
  scenarios.run(main.main, autostart: false, () => {
    program = open_with_ama()
    file_details.chmod("quiz/answers.json", 0o444)
    program.type_text("Kofi")
    wait(1s)
    program.type_text(ctrl_e)
    wait(1s)
    expect shown_by(program).contains("NOT SAVED") and shown_by(program).contains("Wrote ")
    expect io.read_text("quiz/marks.csv").contains("Kofi")
  })
}

test "whatever happened to the file, an export is refused just if that's somebody else's" (
  happenings: Happenings,
) with scenarios {
  scenarios.run(main.main, autostart: false, () => {
    program = open_quiz()
    exports = ["quiz/review.txt", "quiz/marks.csv"]
    for path in exports { write_file(path, "earlier") }
    (_, theirs) = live_through(program, happenings)
    program.type_text(ctrl_e)
    wait(1s)
    is_refused = theirs is not none
    for path in exports { expect (read_file(path) == "earlier") == is_refused }
    expect shown_by(program).contains(if is_refused { "Nothing was exported: " } else { "Wrote " })
  })
}
