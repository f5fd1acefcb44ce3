// Puts the findings into words.
import ./analysis { Item, Verdict }
import ./ranking
import ./sheet { Answer, Question, RowCounts, Sheet, highest_mark, mark }

pub const method =
  "For each question, the pupils with full rows are ranked by their marks on the other questions. "
    + "The strongest and weakest are the top and bottom {ranking.end_percent}%, and pupils who tie stay together. "
    + "A key is doubted only once {analysis.min_responses_to_doubt_key} pupils have chosen a letter. "
    + "A flag is a reason to reread the question, and nothing is changed for you."

pub const not_judged =
  "Not judged yet: that takes {analysis.min_pupils_to_judge} pupils with full rows."

// What a list says in place of its entries, if it has none.
pub const empty_list = "None."

// What goes under a question in the grid.
pub table tag(verdict: Verdict) -> Str {
  :withdrawn       => "out"
  :too_few_pupils  => ""
  :doubtful_key(_) => "KEY?"
  :too_easy        => "easy"
  :misleads_strongest(_) or :misleads_class(_) or :favors_weakest => "trap"
  :very_hard       => "hard"
  :sound           => "ok"
}

// "KEY?" is shown for a doubted key, and for nothing else.
claim every verdict: Verdict { (tag(verdict) == "KEY?") == (verdict is :doubtful_key(_)) }

// Rounds to the nearest whole percent, with a half going up.
pub fn rounded_percent(part: Int, whole: Int) -> Int {
  require whole > 0

  (part * 200 + whole) / (whole * 2)
}

pub fn percent(part: Int, whole: Int) -> Text { "{rounded_percent(part, whole)}%" }

// The verdict, the counts that it rests on, and what to do about it.
pub fn finding(item: Item) -> Text {
  Item { everyone, strongest, weakest, verdict } = item
  right = "{everyone.right} of {everyone.size} got it right"
  by_group = "{strongest.right} of the {strongest.size} strongest and {weakest.right} of the {weakest.size} weakest"
  text = match verdict {
    :withdrawn => return "Withdrawn: it doesn't count toward anyone's mark."
    :too_few_pupils => return not_judged
    :doubtful_key(rival) => "Check the key: {strongest.count(rival)} of the {strongest.size} strongest pupils chose {rival.symbol}, and {strongest.right} got it right. Could {rival.symbol} be correct?"
    :too_easy => "Too easy: {right}, so it says little about who needs help."
    :misleads_strongest(lure) => "Misleading: {lure.symbol} drew {strongest.count(lure)} of the {strongest.size} strongest pupils. Is the wording clear?"
    :misleads_class(lure) =>
      "Misleading: {lure.symbol} drew {everyone.count(lure)} pupils, and {right}."
    :favors_weakest => "Misleading: the weakest did better. {by_group} got it right."
    :very_hard => "Very hard: {right}. Was it taught, and was there time?"
    :sound => if strongest.size == 0 {
      "Nothing stands out: {right}."
    } else {
      "Nothing stands out: {right}, with {by_group}."
    }
  }

  // Otherwise the lack of a flag would pass for a key that had been checked.
  if analysis.has_enough_to_doubt_key(everyone, strongest) { return text }
  if everyone.responses() < analysis.min_responses_to_doubt_key {
    return "{text} Too few responses to check the key."
  }

  "{text} Too few strong pupils to check the key."
}

// The answers to list under each question. Most tests stop at D, so E is listed only if it's used.
pub fn listed_answers(sheet: Sheet) -> List<Answer> {
  uses_e = sheet.questions.any(question => question.accepts(:e))
    or sheet.pupils.any(pupil => pupil.answers.has(:e))
  Answer.all.filter(answer => answer != :untyped and (uses_e or answer != :e))
}

pub fn answer_label(answer: Answer) -> Text {
  if answer == :blank { "left it blank" } else { "chose {answer.symbol}" }
}

// The class's average mark, unless there are no marks to be had.
pub fn average(sheet: Sheet) -> Text? {
  pupils = sheet.full_rows()
  available = pupils.size * highest_mark(sheet.questions)
  if available == 0 { return none }
  percent(pupils.sum(pupil => mark(sheet.questions, pupil.answers)), available)
}

// Such as "38 pupils counted, 2 unfinished, average 61%".
pub fn class_summary(sheet: Sheet) -> Text {
  RowCounts { full, unfinished } = sheet.row_counts()
  var text = full.with_noun("pupil", "pupils") + " counted"
  if unfinished > 0 { text.add(", {unfinished} unfinished") }
  if average(sheet) is some(share) { text.add(", average {share}") }
  text
}

// Such as "B", or "B+C" with a second answer.
pub fn accepted(question: Question) -> Text {
  if question.second is some(second) {
    "{question.key.symbol}+{second.symbol}"
  } else {
    question.key.symbol
  }
}

// What's accepted, after the first key if that was corrected, as in "D>A" or "D>A+B".
pub fn key_cell(question: Question) -> Text {
  first = question.corrected_from else return accepted(question)
  "{first.symbol}>{accepted(question)}"
}

// Such as "14/19".
pub fn mark_out_of(questions: [Question], answers: [Answer]) -> Text {
  "{mark(questions, answers)}/{highest_mark(questions)}"
}

// Compares the marks before and after a change to one question.
pub fn effect_on_marks(was: Sheet, now: Sheet) -> Text {
  changes = now.full_rows()
    .map(pupil => mark(now.questions, pupil.answers) - mark(was.questions, pupil.answers))
  var text =
    "Marks: {changes.count(change => change > 0)} up, {changes.count(change => change < 0)} down."
  if average(was) is some(before) and average(now) is some(after) {
    text.add(" Average: {before} to {after}.")
  }

  text
}

// Lists the flagged questions, since they may be out of view. The doubtful keys come first.
pub fn overview(items: [Item]) -> Text {
  flagged = analysis.flagged_columns(items)
    .sorted_by(column => items[column].verdict is not :doubtful_key(_))
  if flagged.is_empty() { return "" }
  "To look at (Ctrl-F): "
    + flagged.map(column => "Q{column + 1} {tag(items[column].verdict)}").join(", ")
}
