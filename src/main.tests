// These tests run the real main on a fake terminal. Time is simulated, so waiting takes no time.
import sockets { FakeSignals }
import system { FakeDisk, FakeEnv, FakeLog, FakeStdin, FakeStdout }
import unix { FakeTerminal }
import ./examples { class_of, sample_class, sheet_of, squeezed }
import ./keyboard {
  ctrl_a, ctrl_c, ctrl_d, ctrl_e, ctrl_f, ctrl_k, ctrl_l, ctrl_q, ctrl_w, ctrl_z, enter, esc, f1,
  left, right, up,
}

with Env = FakeEnv { vars: Map(), arguments: ["quiz"] },
  Fs, Disk, FileInfo, FileControl = FakeDisk.new(),
  Log = FakeLog.new(),
  Signals = FakeSignals.new(),
  Stdin = FakeStdin { input: [], stays_open: true },
  Stdout, Console = FakeStdout.new(),
  Terminal = FakeTerminal.new()

test "Ctrl-Q saves and quits, the terminal is put back, and the next run carries on" {
  // If the key were lost, the program would rightly keep running.
  run_as_written()
  Stdin.after(1s, "abc{enter}{enter}ab{ctrl_q}")
  expect main() == 0 and Terminal.mode is :normal
  expect storage.load("quiz") == sheet_of("ABC", ["AB."])

  Stdin.after(1s, "d{ctrl_q}")
  expect main() == 0 and storage.load("quiz") == sheet_of("ABC", ["ABD"])
}

test "Ctrl-C isn't a success, but the work is saved" {
  run_as_written()
  Stdin.after(1s, "ab{ctrl_c}")
  expect main() == 130 and storage.load("quiz") == sheet_of("AB", [])
}

test "after SIGTERM or a hangup, the terminal is put back and the work is saved" {
  run_as_written()  // If the signal were lost, the program would rightly keep running.
  signal = each(unix.SignalKind.term, unix.SignalKind.hup)
  Stdin.after(1s, "ab")
  Signals.after(1100ms, signal)
  _ = main()
  expect Terminal.mode is :normal and Signals.exit_signal == signal
  expect storage.load("quiz") == sheet_of("AB", [])
}

test "it says so if there's no terminal" {
  Terminal.attached = false
  expect main() == 1 and Log.lines.any(line => line.contains("can't use the terminal"))
}

test "answers that can't be saved are flagged on the screen, and printed at the end" {
  run_as_written()
  io.make_folders("quiz")
  Fs.free_bytes = 0
  Stdin.after(1s, "ab")
  Stdin.after(3s, ctrl_q)
  expect main() == 1
  expect Stdout.out.contains("NOT SAVED")
    and Stdout.out.contains(storage.encode(sheet_of("AB", [])))
}

test "a file that isn't a valid sheet is left alone" {
  run_as_written()
  contents = each(
    "",
    "shopping list",
    `{}`,
    `{"questions":[{"key":"a"}],"pupils":[{"answers":[]}]}`,
    `{"questions":[{"key":"blank"}],"pupils":[]}`,
    `{"questions":[{"key":"a","second":"a"}],"pupils":[]}`,
    `{"questions":[{"key":"a","corrected_from":"a"}],"pupils":[]}`,
    `{"questions":[],"pupils":[],"comments":"from a later version"}`,
  )
  io.make_folders("quiz")
  io.save("quiz/answers.json", contents)
  Stdin.after(1s, "a{ctrl_q}")
  expect main() == 1 and io.read_text("quiz/answers.json") == contents
  expect Log.lines.any(line => line.contains("left alone"))
}

test "Ctrl-E writes the review of what's on the screen" {
  run_as_written()
  Stdin.after(1s, "ab{enter}{enter}ac{ctrl_e}")
  Stdin.after(2s, ctrl_q)
  expect main() == 0 and Stdout.out.contains("Wrote review.txt and marks.csv in quiz.")
  expect io.read_text("quiz/review.txt") == review.write("quiz", sheet_of("AB", ["AC"]))
}

test "Ctrl-E and Ctrl-Q work while a row has an answer too many, and that row counts" {
  run_as_written()
  Stdin.after(1s, "abcd{enter}Ama{enter}aabcd{enter}{ctrl_e}{enter}Kofi{enter}abcdd{ctrl_q}")
  expect main() == 0 and io.read_text("quiz/marks.csv").ends_with("\n1,Ama,1,4,25,1\n")
  expect storage.load("quiz").pupils.map(pupil => pupil.name) == ["Ama", "Kofi"]
}

test "it says so if the review can't be written" {
  run_as_written()
  io.make_folders("quiz/review.txt")
  Stdin.after(1s, "ab{ctrl_e}")
  Stdin.after(2s, ctrl_q)
  expect main() == 0 and Stdout.out.contains("review wasn't written")
  expect not Stdout.out.contains("Wrote")
  expect io.read_text("quiz/marks.csv") == mark_list.write(sheet_of("AB", []))
}

test "it says so if marks.csv can't be written, or if neither file can" {
  run_as_written()
  io.make_folders("quiz/marks.csv")
  can_write_review = each(true, false)
  if not can_write_review { io.make_folders("quiz/review.txt") }
  Stdin.after(1s, "ab?{ctrl_e}")
  Stdin.after(2s, ctrl_q)
  expect main() == 0 and not Stdout.out.contains("Wrote")
  if can_write_review {
    expect Stdout.out.contains("marks.csv wasn't written")
    expect io.read_text("quiz/review.txt") == review.write("quiz", sheet_of("AB", []))
  } else {
    expect Stdout.out.contains("Neither review.txt nor marks.csv was written")
  }
}

test "Ctrl-E replaces marks.csv with today's marks" {
  run_as_written()
  Stdin.after(
    1s,
    "abcd{enter}Ama{enter}abcd{enter}Kofi{enter}bbcd{enter}Esi{enter}abad{enter}Yaw{enter}cbaa{enter}Addo, Nii{enter}ab{ctrl_e}",
  )

  // The correction is on Q1, and the second answer on Q3.
  Stdin.after(2s, "{left}{left}{ctrl_k}c{ctrl_k}b{right}{right}{ctrl_a}a{ctrl_e}{ctrl_q}")
  expect main() == 0 and io.read_text("quiz/marks.csv") == """
    \u{feff}Row,Pupil,Mark,Out of,Percent,Position
    1,Ama,3,4,75,2
    2,Kofi,4,4,100,1
    3,Esi,3,4,75,2
    4,Yaw,2,4,50,4
    5,"Addo, Nii",,,,

    """
}

test "marks.csv begins with a byte-order mark and keeps names as typed, and the review has no mark" {
  run_as_written()
  Stdin.after(1s, "ab{enter}Ɛsi{enter}ab{enter}=Kofi{enter}ac{ctrl_e}{ctrl_q}")
  expect main() == 0
  marks = io.read("quiz/marks.csv")
  expect marks[..3] == [0xef, 0xbb, 0xbf]
  expect marks[3..].utf8()
    == "Row,Pupil,Mark,Out of,Percent,Position\n1,Ɛsi,2,2,100,1\n2,=Kofi,1,2,50,2\n"
  expect io.read("quiz/review.txt").starts_with("Exam")
  expect catch_up_section() == ["None."]
}

test "a correction is saved, and the next run lists and exports its marks to correct" {
  run_as_written()
  io.make_folders("quiz")
  storage.save("quiz", sample_class())
  Stdin.after(1s, "{ctrl_f}{ctrl_f}{ctrl_k}a{ctrl_q}")
  expect main() == 0 and storage.load("quiz").pupils == sample_class().pupils

  Stdin.after(1s, ctrl_l)
  Stdin.after(2s, ctrl_e + ctrl_q)
  expect main() == 0 and Stdout.out.contains("5 Selorm Alhassan 10/12 to 11/12 Q4 +1")
  lines = io.read_text("quiz/review.txt").lines().map(line => squeezed(line))
  expect lines.has("Q4's key was corrected from D to A.")
  expect lines.count(line => line.ends_with("/12 Q4 +1") or line.ends_with("/12 Q4 -1")) == 24
  expect lines.has("8 Efua Ansah 10/12 to 9/12 Q4 -1")
}

// The lines under "Catch-up group" in the exported review.
fn catch_up_section() -> List<Text> {
  exported = io.read_text("quiz/review.txt")
  rest = exported.cut_text("\nCatch-up group\n--------------\n").1 else panic("it's missing")
  rest.cut_text("\n\n").0.lines().map(line => squeezed(line))
}

// Runs the program, types the keys and exports.
fn catch_up_after(keys: Str) -> List<Text> {
  Stdin.after(1s, "{keys}{ctrl_e}{ctrl_q}")
  expect main() == 0
  catch_up_section()
}

test "the sample class's catch-up group follows a corrected key, and then a withdrawal" {
  run_as_written()
  io.make_folders("quiz")
  storage.save("quiz", sample_class())
  expect catch_up_after("{ctrl_f}{ctrl_f}{ctrl_k}a") == [
    "2 Nii Boateng 3/12",
    "10 Kwame Agyei 3/12",
    "18 Dzifa Tetteh 5/12",
    "23 Issah Asante 5/12",
    "25 Selorm Agbeko 3/12",
    "26 Kwesi Agbeko 5/12",
    "27 Fuseini Alhassan 4/12",
    "31 Fuseini Boateng 4/12",
  ]

  // The first flag is on Q2.
  expect catch_up_after(ctrl_f + ctrl_w) == [
    "2 Nii Boateng 2/11",
    "10 Kwame Agyei 2/11",
    "18 Dzifa Tetteh 4/11",
    "23 Issah Asante 4/11",
    "25 Selorm Agbeko 2/11",
    "26 Kwesi Agbeko 4/11",
    "27 Fuseini Alhassan 3/11",
    "31 Fuseini Boateng 3/11",
    "7 more pupils are under half marks.",
  ]
}

test "the catch-up group has only full rows under half marks, and nobody if the test is out of 0" {
  run_as_written()
  rows = "Ama{enter}abcdab{enter}Kofi{enter}ab----{enter}Esi{enter}a-----{enter}Yaw{enter}abc---{enter}{enter}------{enter}Abena{enter}ba"
  expect catch_up_after("abcdab{enter}{rows}") == ["2 Kofi 2/6", "3 Esi 1/6", "5 0/6"]

  // Each run opens at Abena's Q3.
  expect catch_up_after(right + (right + ctrl_w).repeat(2)) == ["3 Esi 1/4", "5 0/4"]
  expect catch_up_after(right + ctrl_w + (left + ctrl_w).repeat(3)) == ["None."]
  expect storage.load("quiz").questions.all(question => question.is_withdrawn)
}

test "with nine under half marks, the catch-up group's places go to the lowest eight" {
  run_as_written()
  rows = [1, 2, 0, 6, 1, 1, 0, 1, 0, 1].map(
    marks => "{enter}{enter}" + "abcdab"[..marks].pad_end(6, '-')
  )
  expect catch_up_after("abcdab" + rows.join("")) == [
    "1 1/6",
    "3 0/6",
    "5 1/6",
    "6 1/6",
    "7 0/6",
    "8 1/6",
    "9 0/6",
    "10 1/6",
    "1 more pupil is under half marks.",
  ]
}

test "a doubted key is still as it was after it's been opened, visited, exported and left alone" {
  run_as_written()
  sheet = class_of("BBBBAA", "BBBBAACD", "ACDACD")
  io.make_folders("quiz")
  storage.save("quiz", sheet)
  Stdin.after(1s, "{ctrl_f}{ctrl_e}{f1}{esc}")
  Stdin.after(1h, ctrl_q)
  expect main() == 0 and Stdout.out.contains("Check the key")
  expect storage.load("quiz") == sheet
}

test "an edit that's undone after its save failed doesn't stay in the file" {
  run_as_written()
  sheet = sheet_of("AB", ["CD"])
  io.make_folders("quiz")
  storage.save("quiz", sheet)

  // Count the disk's changes at the start, so that the failure comes after them.
  before_start = Fs.changes_tried
  _ = storage.lock("quiz")
  at_start = Fs.changes_tried - before_start

  // Whichever step of the save fails. The last comes after the file has been replaced.
  Fs.failing_changes = [at_start + each(0..8)]

  // The pupil is removed, and brought back before the save is tried again.
  Stdin.after(1s, "{up}{ctrl_d}")
  Stdin.after(1700ms, ctrl_z)
  Stdin.after(5s, ctrl_q)
  expect main() == 0 and storage.load("quiz") == sheet
}

test "answers that can't be read aren't taken for a new test" {
  run_as_written()
  io.make_folders("quiz")
  storage.save("quiz", sheet_of("AB", ["CD"]))
  Fs.denied = ["quiz/answers.json"]
  Stdin.after(1s, "a{ctrl_q}")
  expect main() == 1 and Log.lines.any(line => line.contains("can't read the answers"))
  Fs.denied = []
  expect storage.load("quiz") == sheet_of("AB", ["CD"])
}

test "a file that's given as the folder is left alone" {
  run_as_written()
  io.save("quiz", "my notes")
  Stdin.after(1s, "a{ctrl_q}")
  expect main() == 1 and Log.lines.any(line => line.contains("can't use the folder"))
  expect io.read_text("quiz") == "my notes"
}

test "a review that can't be written is reported on the help page too" {
  run_as_written()
  io.make_folders("quiz/review.txt")
  Stdin.after(1s, "ab?{ctrl_e}")
  Stdin.after(2s, ctrl_q)
  expect main() == 0 and Stdout.out.contains("review wasn't written")
}
