import ./examples { class_of, likely_class, sheet_of }

fn verdict(strongest: Str, middle: Str, weakest: Str) -> Verdict {
  examine(class_of(strongest, middle, weakest), 0).verdict
}

test "each group's answers are counted" {
  item = examine(class_of("AAB", "ACC-", "DE-"), 0)
  expect item.everyone == Tally { size: 10, counts: [3, 1, 2, 1, 1, 2, 0], right: 3 }
  expect item.strongest == Tally { size: 3, counts: [2, 1, 0, 0, 0, 0, 0], right: 2 }
  expect item.weakest == Tally { size: 3, counts: [0, 0, 0, 1, 1, 1, 0], right: 0 }
}

test "an unfinished row isn't counted" {
  expect examine(sheet_of("AB", ["AB", "A.", ".."]), 0).everyone.size == 1
}

test "a key is doubted with 20 responses, and not with 19" {
  expect verdict("BBBBAA", "BBBBAACD", "ACDACD") == :doubtful_key(:b)
  expect verdict("BBBBAA", "BBBBAAC", "ACDACD") == :misleads_strongest(:b)
  expect verdict("BBBBAA", "BBBBAAC-", "ACDACD") == :misleads_strongest(:b)
}

test "a key is doubted only if more than half of the strongest agree on another letter" {
  expect verdict("BBBAAA", "BBBBAACD", "ACDACD") == :misleads_strongest(:b)
  expect verdict("BBBCCC", "BBBBAACD", "ACDACD") == :misleads_strongest(:b)
  expect verdict("BBBBBB", "BBBBBBBB", "BBBBBB") == :doubtful_key(:b)
}

test "a key isn't doubted on the word of fewer than five strong pupils" {
  expect verdict("BBBB", "", "A".repeat(20)) == :misleads_strongest(:b)
  expect verdict("BBBBB", "", "A".repeat(20)) == :doubtful_key(:b)
}

test "accepting the strongest's answer lifts the doubt, and a withdrawn question isn't judged" {
  var sheet = class_of("BBBBAA", "BBBBAACD", "ACDACD")
  _ = sheet.apply(:set_question(0, Question { key: :a, second: :b }))
  expect examine(sheet, 0).verdict == :sound and examine(sheet, 0).everyone.right == 14
  _ = sheet.apply(:set_question(0, Question { key: :a, is_withdrawn: true }))
  expect examine(sheet, 0).verdict == :withdrawn and examine(sheet, 0).everyone.right == 6
}

test "a question is too easy when nine in ten get it right" {
  expect verdict("AAA", "AAAA", "AAB") == :too_easy
  expect verdict("AAA", "AAA", "AAB") == :sound
}

test "a question misleads if a wrong letter draws a third of the strongest, but not just one" {
  expect verdict("AAAACC", "AAAA", "ABCDBD") == :misleads_strongest(:c)
  expect verdict("AAAAACC", "AAAA", "ABCDBD") == :sound
  expect verdict("AAC", "AAAA", "ABD") == :sound
}

test "a question misleads if a wrong letter is more popular than the right one" {
  expect verdict("AAA", "ADDD", "DDB") == :misleads_class(:d)
  expect verdict("AAA", "ADDD", "DCB") == :sound
}

test "a question misleads if the weakest do clearly better than the strongest" {
  expect verdict("AAAAAAAABC", "AAABCD", "AAAAAAAAAB") == :favors_weakest
  expect verdict("AAAAAAAAABC", "AAABCD", "AAAAAAAAAAB") == :sound
}

// For the first question: how many of the strongest were right and of how many, then the weakest.
fn right_by_group(sheet: Sheet) -> [Size; 4] {
  Item { strongest, weakest, .. } = examine(sheet, 0)
  [strongest.right, strongest.size, weakest.right, weakest.size]
}

test "one strong pupil's miss doesn't make a question misleading, though it may still be hard" {
  sheet = sheet_of("AAAA", ["AAAA", "BAAA", "AAAB", "CAAB", "AABB", "AABB", "ABBB"])
  expect right_by_group(sheet) == [1, 2, 3, 3] and examine(sheet, 0).verdict == :sound

  hard = class_of("B", "-------", "A")
  expect right_by_group(hard) == [0, 1, 1, 1] and examine(hard, 0).verdict == :very_hard
}

test "a strong pupil's blank is a miss, and an accepted second answer isn't" {
  var sheet = sheet_of("AAAA", ["BAAA", "-AAA", "AAAB", "AAAB", "AABB", "AABB", "ABBB"])
  expect right_by_group(sheet) == [0, 2, 3, 3] and examine(sheet, 0).verdict == :favors_weakest
  _ = sheet.apply(:set_question(0, Question { key: :a, second: :b }))
  expect right_by_group(sheet) == [1, 2, 3, 3] and examine(sheet, 0).verdict == :sound
}

test "a question that few got right, with no popular wrong letter, is only hard" {
  expect verdict("AB-", "BC--", "---") == :very_hard
}

test "fewer than five pupils aren't enough to judge by" {
  expect verdict("AA", "", "AA") == :too_few_pupils
  expect verdict("AA", "A", "AA") == :too_easy
  expect verdict("", "", "") == :too_few_pupils
}

test "a test of one question has no groups, so its key isn't doubted" {
  item = examine(sheet_of("A", List.filled(30, "B"[..])), 0)
  expect item.strongest.size == 0 and item.weakest.size == 0
  expect item.verdict == :misleads_class(:b)
}

// A slow model of the groups. It sorts the class by the other questions, and takes the scores of
// the last pupil inside each end as the cutoffs. Returns the answers of the strongest and weakest.
fn model_groups(
  questions: [Question],
  rows: [[Answer; 4]],
  column: Size,
) -> (List<Answer>, List<Answer>) {
  var ranked = List<(Int, Answer)>()
  for row in rows {
    if row.has(:untyped) { continue }
    var score = 0
    for at, question in questions {
      is_right = question.key == row[at] or (question.second is some(second) and second == row[at])
      if at != column and is_right and not question.is_withdrawn { score += 1 }
    }

    ranked.push((score, row[column]))
  }

  ranked.sort_by(entry => entry.0)
  if ranked.is_empty() or ranked[0].0 == ranked[ranked.size - 1].0 { return ([], []) }
  var end = 1
  while end * 100 < ranked.size * 27 { end += 1 }
  var low = ranked[end - 1].0, high = ranked[ranked.size - end].0
  if low == high {
    tie = low
    if tie != ranked[0].0 { low -= 1 }
    if tie != ranked[ranked.size - 1].0 { high += 1 }
  }

  (
    ranked.filter(entry => entry.0 >= high).map(entry => entry.1),
    ranked.filter(entry => entry.0 <= low).map(entry => entry.1),
  )
}

test "the groups' counts agree with a slow model" (
  questions: [Question; 4],
  rows: List<[Answer; 4]>,
) {
  sheet = Sheet.of(
    questions.map(question => question),
    rows.map(row => Pupil { answers: row.map(answer => answer) }),
  ) else panic("each row has four answers")
  for column, item in examine_all(sheet) {
    (strongest, weakest) = model_groups(questions, rows, column)
    expect item.strongest.size == strongest.size and item.weakest.size == weakest.size
    for answer in Answer.all {
      expect item.strongest.count(answer) == strongest.count(given => given == answer)
      expect item.weakest.count(answer) == weakest.count(given => given == answer)
    }
  }
}

// The tests of the screen and the review rely on this.
test "the generated classes get every verdict" {
  var verdicts = List<Verdict>()
  for seed in 0..60 {
    verdicts.append(examine_all(likely_class(u64(seed))).map(item => item.verdict))
  }

  expect verdicts.has(:withdrawn) and verdicts.has(:too_few_pupils) and verdicts.has(:sound)
  expect verdicts.has(:too_easy) and verdicts.has(:very_hard) and verdicts.has(:favors_weakest)
  expect verdicts.any(verdict => verdict is :doubtful_key(_))
  expect verdicts.any(verdict => verdict is :misleads_strongest(_))
  expect verdicts.any(verdict => verdict is :misleads_class(_))
}
