import ./examples { class_of, sheet_of }

test "the review has the flags, the rulings, each question's counts and the marks" {
  var sheet = sheet_of("AB", ["AB", "AB", "CB", "AD", "C-", "A."])
  _ = sheet.apply(:rename(0, "Ɛfua Mensah"))
  _ = sheet.apply(:set_question(0, Question { key: :a, second: :c }))
  _ = sheet.apply(:set_question(1, Question { key: :b, is_withdrawn: true }))
  expect write("quiz", sheet).cut_text("\nHow to read this\n").0 == """
    Exam Question Checkup: quiz
    2 questions, marked out of 1. 5 pupils counted, 1 unfinished, average 100%.

    Questions to look at
    --------------------
    Q1 Too easy: 5 of 5 got it right, so it says little about who needs help. Too
    few responses to check the key.

    Rulings
    -------
    Q1 accepts C as well as A.
    Q2 is withdrawn.

    Q1, key A+C
    -----------
                     Class  Strongest  Weakest
    pupils               5          0        0
    chose A (right)      3          0        0
    chose B              0          0        0
    chose C (right)      2          0        0
    chose D              0          0        0
    left it blank        0          0        0
    share right       100%          -        -
    Too easy: 5 of 5 got it right, so it says little about who needs help. Too few
    responses to check the key.

    Q2, key B
    ---------
                     Class  Strongest  Weakest
    pupils               5          0        0
    chose A              0          0        0
    chose B (right)      3          0        0
    chose C              0          0        0
    chose D              1          0        0
    left it blank        1          0        0
    share right        60%          -        -
    Withdrawn: it doesn't count toward anyone's mark.

    Marks
    -----
    Row  Pupil              Mark  Percent  Before rulings
      1  Ɛfua Mensah         1/1     100%             2/2
      2                      1/1     100%             2/2
      3                      1/1     100%             1/2
      4                      1/1     100%             1/2
      5                      1/1     100%             0/2
      6               unfinished

    """
}

test "a doubtful key is listed first, and the groups have a column each" {
  lines = write("quiz", class_of("BBBBAC", "BBBBAACD", "ACDACD")).lines()
  expect lines[5].starts_with("Q1 Check the key: 4 of the 6 strongest pupils chose B")
  expect lines.has("chose B              8          4        0")
  expect lines.has("share right        25%        17%      33%")
}

test "any sheet has a review, even an empty one" (sheet: Sheet) {
  expect write("quiz", sheet).contains("\nMarks\n")
  expect write("quiz", Sheet.new()).contains("Rulings\n-------\nNone.\n")
}
