import ./examples { class_of, likely_class, model_mark, sheet_of }

fn finding_for(strongest: Str, middle: Str, weakest: Str) -> Text {
  finding(analysis.examine(class_of(strongest, middle, weakest), 0))
}

test "a finding gives the counts that it rests on" {
  expect finding_for("BBBBAC", "BBBBAACD", "ACDACD")
    == "Check the key: 4 of the 6 strongest pupils chose B, and 1 got it right. Could B be correct?"
  expect finding_for("AAAAAA", "AAAAAAAA", "AAAAAD")
    == "Too easy: 19 of 20 got it right, so it says little about who needs help."
  expect finding_for("AAAACC", "AAAAABBC", "ABCDBD")
    == "Misleading: C drew 2 of the 6 strongest pupils. Is the wording clear?"
  expect finding_for("AAAAAD", "DDDDDBBC", "DDDDBD")
    == "Misleading: D drew 11 pupils, and 5 of 20 got it right."
  expect finding_for("AAAABC", "AAAABBCD", "AAAAAD")
    == "Misleading: the weakest did better. 4 of the 6 strongest and 5 of the 6 weakest got it right."
  expect finding_for("AAAAAC", "AAAABBCD", "AABBCD")
    == "Nothing stands out: 11 of 20 got it right, with 5 of the 6 strongest and 2 of the 6 weakest."
}

test "a small class is told that its key wasn't checked" {
  expect finding_for("BBB", "BBA", "ACD")
    == "Misleading: B drew 3 of the 3 strongest pupils. Is the wording clear? Too few responses to check the key."
  expect finding_for("A", "", "B") == "Not judged yet: that takes 5 pupils with full rows."
}

test "the summary leaves unfinished rows out of the average" {
  expect class_summary(sheet_of("ABC", ["ABC", "A--", "..C"]))
    == "2 pupils counted, 1 unfinished, average 67%"
  expect class_summary(sheet_of("", [""])) == "1 pupil counted"
  expect class_summary(sheet_of("A", [])) == "0 pupils counted"
}

test "E is listed only if the key or a pupil has it" {
  expect listed_answers(sheet_of("AB", ["CD"])) == [:a, :b, :c, :d, :blank]
  expect listed_answers(sheet_of("AE", ["CD"])).has(:e)
    and listed_answers(sheet_of("AB", ["CE"])).has(:e)
}

test "a large class with hardly any strongest group is told that instead" {
  expect finding_for("BBBB", "", "A".repeat(20))
    .ends_with("Too few strong pupils to check the key.")
}

test percent {
  0, 7   => "0%"
  1, 3   => "33%"
  2, 3   => "67%"
  1, 8   => "13%"
  1, 201 => "0%"
  7, 7   => "100%"
}

test "each verdict has the tag that the help gives it" {
  expect tag(:doubtful_key(:b)) == "KEY?" and tag(:withdrawn) == "out" and tag(:sound) == "ok"
  expect tag(:too_easy) == "easy" and tag(:very_hard) == "hard" and tag(:too_few_pupils) == ""
  expect tag(each(:misleads_strongest(:b), :misleads_class(:b), :favors_weakest)) == "trap"
}

test "a hard question, and one in a class that all ties, are put into words" {
  expect finding_for("AB----", "AABCD---", "C-----")
    == "Very hard: 3 of 20 got it right. Was it taught, and was there time? Too few responses to check the key."
  expect finding_for("", "AAAB".repeat(5), "")
    == "Nothing stands out: 15 of 20 got it right. Too few strong pupils to check the key."
}

test "a ruling reports how many full rows went up and down" (seed: u64, question: Question) {
  was = likely_class(seed)
  var now = copy was
  _ = now.apply(:set_question(0, question))
  changes = was.pupils
    .filter(pupil => not pupil.answers.has(:untyped))
    .map(pupil => model_mark(now, pupil, true).0 - model_mark(was, pupil, true).0)
  expect effect_on_marks(was, now).starts_with(
    "Marks: {changes.count(step => step == 1)} up, {changes.count(step => step == -1)} down."
  )
}
