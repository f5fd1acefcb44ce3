// What Ctrl-E does: writes review.txt and marks.csv, and says how that went.
import ./app { App }
import ./mark_list
import ./review
import ./sheet { Sheet }
import ./storage { AnswersFile }
import ./view { Screen }

// Why each file wasn't written, if it wasn't.
data Failures { review: Text? = none, marks: Text? = none }

pub fn export(folder: Path, file: AnswersFile, edit screen: Screen) {
  claim screen.app.sheet == old screen.app.sheet

  // Nothing is written beside another test's answers.
  claim before storage.export_review(_, _) {
    last storage.load returned found and file.may_replace(found, old screen.app.sheet)
  }

  claim before storage.export_marks(_, _) {
    last storage.load returned found and file.may_replace(found, old screen.app.sheet)
  }

  // Like any other command, this ends a wait or a stop. A prompt would hide the notice below.
  screen.app.perform(:cancel)
  file.check_may_replace(storage.load(folder), screen.app.sheet) catch e {
    return screen.app.warn("Nothing was exported: {e.message}")
  }

  failures = write_files(folder, screen.test_name, screen.app.sheet)
  report(edit screen.app, screen.test_name, failures)
}

// Each file is tried, whatever becomes of the other.
fn write_files(folder: Path, test_name: Str, sheet: Sheet) -> Failures {
  var failures = Failures {}
  storage.export_review(folder, review.write(test_name, sheet)) catch e {
    failures.review = "{e.unquoted()}"
  }

  storage.export_marks(folder, mark_list.write(sheet)) catch e { failures.marks = "{e.unquoted()}" }

  failures
}

fn report(edit app: App, test_name: Str, failures: Failures) {
  match (failures.review, failures.marks) {
    (none, none) => app.inform("Wrote review.txt and marks.csv in {test_name}.")
    (some(reason), none) => app.warn("The review wasn't written: {reason}")
    (none, some(reason)) => app.warn("marks.csv wasn't written: {reason}")
    (some(_), some(reason)) => app.warn("Neither review.txt nor marks.csv was written: {reason}")
  }
}
