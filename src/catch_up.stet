// Which pupils to take aside and teach again: those with the lowest marks under half.
import unicode
import ./sheet { Sheet, highest_mark, mark }

pub const title = "Catch-up group"

// The most pupils that one trainee can help.
const places = 8

data Candidate { row: Size, mark: Size }

// Those who have a place, and how many others are under half marks.
data Group { members: List<Candidate>, left_out: Size }

fn candidates(sheet: Sheet) -> List<Candidate> {
  out_of = highest_mark(sheet.questions)
  var found = List<Candidate>()
  for row, pupil in sheet.pupils {
    if not pupil.is_finished() { continue }
    earned = mark(sheet.questions, pupil.answers)
    if earned * 2 < out_of { found.push(Candidate { row, mark: earned }) }
  }

  found
}

// Pupils with equal marks are never parted, so a tie that doesn't fit is left out whole.
fn choose(sheet: Sheet) -> Group {
  under_half = candidates(sheet)
  lowest_first = under_half.map(candidate => candidate.mark).sorted()
  members = match lowest_first.get(places) {
    some(first_without_place) =>
      under_half.filter(candidate => candidate.mark < first_without_place)
    none => under_half
  }

  Group { members, left_out: under_half.size - members.size }
}

// The review's section, which is empty if nobody is under half marks.
pub fn write(sheet: Sheet) -> Text {
  group = choose(sheet)
  out_of = highest_mark(sheet.questions)
  var rows = List<List<Text>>()
  for member in group.members {
    rows.push(["{member.row + 1}", sheet.pupils[member.row].name, "{member.mark}/{out_of}"])
  }

  var text = unicode.format_table(rows, [:right, :left, :right])
  if group.left_out > 0 {
    text.add("{group.left_out.with_noun("more pupil is", "more pupils are")} under half marks.\n")
  }

  text
}
