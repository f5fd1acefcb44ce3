import ./examples { sheet_of }

// One letter for each pupil: W, m or S.
fn letters(groups: [Group]) -> Text { groups.map(group => ["W", "m", "S"][Int(group)]).join("") }

test "with no ties, each end is 27% of the class, rounded up" {
  expect letters(split([0, 1, 2, 3, 4, 5, 6, 7, 8, 9], 9)) == "WWWmmmmSSS"
  hundred = split(List.filled_by(100, score => Size(score)), 99)
  expect Group.all.map(group => hundred.count(each => each == group)) == [27, 46, 27]
}

test "the order of the rows doesn't matter" {
  expect letters(split([5, 9, 0, 3, 8, 1, 4, 7, 2, 6], 9)) == "mSWmSWmSWm"
}

test "a tie at the edge of a group goes into it whole" {
  expect letters(split([0, 1, 2, 2, 4, 7, 7, 7, 8, 9], 9)) == "WWWWmSSSSS"
}

test "a tie that reaches both ends stays in the middle, unless an end would be empty" {
  expect letters(split([0, 5, 5, 5, 5, 5, 5, 5, 5, 9], 9)) == "WmmmmmmmmS"
  expect letters(split([5, 5, 5, 5, 5, 5, 5, 5, 5, 9], 9)) == "WWWWWWWWWS"
  expect letters(split([0, 5, 5, 5, 5, 5, 5, 5, 5, 5], 9)) == "WSSSSSSSSS"
}

test "if everyone has the same score, nobody is strongest or weakest" {
  expect letters(split([3, 3, 3], 9)) == "mmm"
  expect letters(split([3], 9)) == "m"
  expect split([], 9).is_empty()
}

test "getting a question right doesn't lift a pupil when that question is judged" {
  sheet = sheet_of("AA", ["AB", "BA", "AA", "BB"])
  expect letters(groups_for(0, sheet.questions, sheet.pupils)) == "WSSW"
  expect letters(groups_for(1, sheet.questions, sheet.pupils)) == "SWSW"
}

test "a ruling on one question counts in the ranking for the others" {
  var sheet = sheet_of("AAA", ["AAB", "ABA", "ACB"])
  _ = sheet.apply(:set_question(1, Question { key: :a, is_withdrawn: true }))
  expect letters(groups_for(0, sheet.questions, sheet.pupils)) == "WSW"
  _ = sheet.apply(:set_question(1, Question { key: :a, second: :b }))
  expect letters(groups_for(0, sheet.questions, sheet.pupils)) == "mSW"
}
