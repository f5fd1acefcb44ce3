// Which pupils to take aside and teach again: those with the lowest marks under half.
import unicode
import ./sheet { Sheet, highest_mark, mark, marks_earned }
import ./wording

pub const title = "Catch-up group"

// The most pupils that one trainee can help.
const places = 8

data Candidate { row: Size, mark: Size }

// Those who have a place, and how many others are under half marks.
data Selection { members: List<Candidate>, left_out: Size }

fn candidates(sheet: Sheet) -> List<Candidate> {
  claim every candidate in result {
    is_under_half(sheet, candidate.row) and candidate.mark == mark_in(sheet, candidate.row)
  }

  claim every row in 0..sheet.pupils.size {
    if is_under_half(sheet, row) { lists(result, row) }
  }

  claim is_in_row_order(result)
  claim every highest: Int {
    result.count(candidate => candidate.mark <= highest) == count_up_to(sheet, highest)
  }

  claim result.size == range_list(0, sheet.pupils.size).count(row => is_under_half(sheet, row))

  out_of = highest_mark(sheet.questions)
  var found = List<Candidate>()
  for row, pupil in sheet.pupils {
    if not pupil.is_full() { continue }
    earned = mark(sheet.questions, pupil.answers)
    if earned * 2 < out_of { found.push(Candidate { row, mark: earned }) }
  }

  found
}

// Pupils with equal marks are never parted, so a tie that doesn't fit is left out whole.
fn choose(sheet: Sheet) -> Selection {
  claim result.members.size <= 8
  claim every member in result.members {
    is_under_half(sheet, member.row) and member.mark == mark_in(sheet, member.row)
  }

  claim is_in_row_order(result.members)
  claim result.members.size + result.left_out
    == range_list(0, sheet.pupils.size).count(row => is_under_half(sheet, row))

  // Nobody is passed over for a pupil with the same mark or a higher one.
  claim every row in 0..sheet.pupils.size {
    if is_under_half(sheet, row) and not lists(result.members, row) {
      every member in result.members { member.mark < mark_in(sheet, row) }
    }
  }

  // Nobody is left out who would fit, along with all who did no better.
  claim every row in 0..sheet.pupils.size {
    if is_under_half(sheet, row) and not lists(result.members, row) {
      count_up_to(sheet, mark_in(sheet, row)) > 8
    }
  }

  under_half = candidates(sheet)
  if under_half.size <= places { return Selection { members: under_half, left_out: 0 } }

  // Find the lowest mark whose pupils don't all fit.
  var cut = 0
  while under_half.count(candidate => candidate.mark <= cut) <= places {
    invariant under_half.count(candidate => candidate.mark < cut) <= places

    cut += 1
  }

  members = under_half.filter(candidate => candidate.mark < cut)
  Selection { members, left_out: under_half.size - members.size }
}

// The review's section.
pub fn write(sheet: Sheet) -> Text {
  selection = choose(sheet)
  if selection.members.is_empty() and selection.left_out == 0 { return "{wording.empty_list}\n" }

  out_of = highest_mark(sheet.questions)
  var rows = List<List<Text>>()
  for member in selection.members {
    rows.push(["{member.row + 1}", sheet.pupils[member.row].name, "{member.mark}/{out_of}"])
  }

  var text = unicode.format_table(rows, [:right, :left, :right])
  if selection.left_out > 0 {
    text.add(
      "{selection.left_out.with_noun("more pupil is", "more pupils are")} under half marks.\n"
    )
  }

  text
}

spec fn mark_in(sheet: Sheet, row: Int) -> Int {
  pupil = sheet.pupils.get(row) else return 0
  marks_earned(sheet.questions, pupil.answers)
}

// The row is full, and has under half marks.
spec fn is_under_half(sheet: Sheet, row: Int) -> Bool {
  pupil = sheet.pupils.get(row) else return false
  not pupil.answers.has(:untyped)
    and 2 * mark_in(sheet, row) < sheet.questions.count(question => not question.is_withdrawn)
}

// How many of those under half marks have this mark or less.
spec fn count_up_to(sheet: Sheet, highest: Int) -> Int {
  range_list(0, sheet.pupils.size)
    .count(row => is_under_half(sheet, row) and mark_in(sheet, row) <= highest)
}

spec fn lists(listed: [Candidate], row: Int) -> Bool {
  listed.any(candidate => candidate.row == row)
}

spec fn is_in_row_order(listed: [Candidate]) -> Bool {
  every later in 0..listed.size {
    every earlier in 0..later { listed[earlier].row < listed[later].row }
  }
}
