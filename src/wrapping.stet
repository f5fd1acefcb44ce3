// Breaks text into rows for the screen or the review.
import extra/tui

pub fn wrap(text: Str, width: Size) -> List<Text> {
  tui.wrap([tui.Run { text }], width).map(row => "{row.map(run => run.text).join("").trim_end()}")
}

// Joins the pieces with spaces, and breaks inside one only if it's longer than a whole row.
pub fn pack(pieces: [Text], width: Size) -> List<Text> {
  var rows = List<Text>()
  for piece in pieces {
    if rows.last() is some(last) and tui.display_width(last) + tui.display_width(piece) < width {
      rows[rows.size - 1].add(" {piece}")
    } else {
      rows.append(wrap(piece, width))
    }
  }

  rows
}
