import ./examples { class_of, likely_class, model_mark, model_marks, sheet_of, squeezed }

test "the review has the flags, the rulings, each question's counts and the marks" {
  var sheet = sheet_of("AB", ["AB", "AB", "CB", "AD", "C-", "A."])
  _ = sheet.apply(:rename(0, "Ɛfua Mensah"))
  _ = sheet.apply(:set_question(0, Question { key: :a, second: :c }))
  _ = sheet.apply(:set_question(1, Question { key: :b, is_withdrawn: true }))
  expect write("quiz", sheet).cut_text("\nHow to read this\n").0 == """
    Exam Question Checkup: quiz
    2 questions, marked out of 1. 5 pupils counted, 1 unfinished, average 100%.

    Questions to look at
    --------------------
    Q1 Too easy: 5 of 5 got it right, so it says little about who needs help. Too
    few responses to check the key.

    Rulings
    -------
    Q1 accepts C as well as A.
    Q2 is withdrawn.

    Marks to correct
    ----------------
    The test is now out of 1, not 2.
    1 Ɛfua Mensah 2/2 to 1/1 Q2 -1
    2 2/2 to 1/1 Q2 -1
    3 1/2 to 1/1 Q1 +1, Q2 -1
    5 0/2 to 1/1 Q1 +1
    This list left out 1 unfinished row.

    Catch-up group
    --------------
    None.

    Q1, key A+C
    -----------
                     Class  Strongest  Weakest
    pupils               5          0        0
    chose A (right)      3          0        0
    chose B              0          0        0
    chose C (right)      2          0        0
    chose D              0          0        0
    left it blank        0          0        0
    share right       100%          -        -
    Too easy: 5 of 5 got it right, so it says little about who needs help. Too few
    responses to check the key.

    Q2, key B
    ---------
                     Class  Strongest  Weakest
    pupils               5          0        0
    chose A              0          0        0
    chose B (right)      3          0        0
    chose C              0          0        0
    chose D              1          0        0
    left it blank        1          0        0
    share right        60%          -        -
    Withdrawn: it doesn't count toward anyone's mark.

    Marks
    -----
    Row  Pupil              Mark  Percent  Before rulings
      1  Ɛfua Mensah         1/1     100%             2/2
      2                      1/1     100%             2/2
      3                      1/1     100%             1/2
      4                      1/1     100%             1/2
      5                      1/1     100%             0/2
      6               unfinished

    """
}

test "a correction comes ahead of any other ruling on its question" {
  var sheet = sheet_of("ABC", [])
  _ = sheet.apply(:set_question(0, Question { key: :b, corrected_from: :a, second: :a }))
  _ = sheet.apply(:set_question(1, Question { key: :e, corrected_from: :b }))
  _ = sheet.apply(:set_question(2, Question { key: :d, corrected_from: :c, is_withdrawn: true }))
  expect section(write("quiz", sheet), "Rulings") == [
    "Q1's key was corrected from A to B.",
    "Q1 accepts A as well as B.",
    "Q2's key was corrected from B to E.",
    "Q3's key was corrected from C to D.",
    "Q3 is withdrawn.",
  ]
}

test "a doubtful key is listed, and the groups have a column each" {
  lines = write("quiz", class_of("BBBBAC", "BBBBAACD", "ACDACD")).lines()
  expect lines[5].starts_with("Q1 Check the key: 4 of the 6 strongest pupils chose B")
  expect lines.has("chose B              8          4        0")
  expect lines.has("share right        25%        17%      33%")
}

test "a class that's too small to judge isn't told that there's nothing to look at" {
  review = write("quiz", sheet_of("AB", ["CB", "CB", "CB", "CB", "C."]))
  expect section(review, "Questions to look at")
    == ["Not judged yet: that takes 5 pupils with full rows."]
}

test "a question that just one strong pupil missed isn't among those to look at" {
  review = write("quiz", sheet_of("AAAA", ["AAAA", "BAAA", "AAAB", "CAAB", "AABB", "AABB", "ABBB"]))
  expect not section(review, "Questions to look at").any(line => line.starts_with("Q1 "))
  expect section(review, "Q1, key A")
    .join(" ")
    .contains(
      "Nothing stands out: 5 of 7 got it right, with 1 of the 2 strongest and 3 of the 3 weakest."
    )
}

test "any sheet has a review, even an empty one" (sheet: Sheet) {
  expect write("quiz", sheet).contains("\nMarks\n")
  expect write("quiz", Sheet.new()).contains("Rulings\n-------\nNone.\n")
}

// The lines under a heading, as far as the next blank one.
pub fn section(review: Str, title: Str) -> List<Text> {
  rest = review.cut_text("\n{heading(title)}").1 else panic("there's no such heading")
  rest.cut_text("\n\n").0.lines().map(line => squeezed(line))
}

test "the review of any class has just its flags, and each question's own counts" (seed: u64) {
  sheet = likely_class(seed)
  review = write("quiz", sheet)
  flags = section(review, "Questions to look at").join(" ")
  for column, question in sheet.questions {
    item = analysis.examine(sheet, column)
    Item { everyone, strongest, weakest, verdict } = item
    is_flagged = verdict is not :withdrawn | :too_few_pupils | :sound
    expect flags.contains("Q{column + 1} {wording.finding(item)}") == is_flagged

    lines = section(review, "Q{column + 1}, key {wording.accepted(question)}")
    expect lines[1] == "pupils {everyone.size} {strongest.size} {weakest.size}"
    for answer in Answer.all {
      if everyone.count(answer) == 0 { continue }
      counts = " {everyone.count(answer)} {strongest.count(answer)} {weakest.count(answer)}"
      expect lines.any(
        line => line.starts_with(wording.answer_label(answer)) and line.ends_with(counts)
      )
    }
  }
}

test "the review finds nothing to look at just when every question that counts is sound" (
  seed: u64,
) {
  sheet = likely_class(seed)
  is_clean = analysis.examine_all(sheet).all(item => item.verdict is :sound | :withdrawn)
  expect (section(write("quiz", sheet), "Questions to look at") == ["None."]) == is_clean
}

test "the review of any class gives each pupil their own mark" (seed: u64) {
  sheet = likely_class(seed)
  lines = section(write("quiz", sheet), "Marks")
  expect lines.size == sheet.pupils.size + 1
  for row, pupil in sheet.pupils {
    (earned, out_of) = model_mark(sheet, pupil, with_rulings: true)
    var cells = model_marks(sheet, pupil)
    cells.insert(1, if out_of == 0 { "-" } else { wording.percent(earned, out_of) })
    ending = if pupil.answers.has(:untyped) { "unfinished" } else { cells.join(" ") }
    expect lines[row + 1] == "{row + 1} {pupil.name} {ending}"
  }
}
