// Keeps a test's sheet in a folder of its own.
import io
import json
import ./sheet { Sheet }

pub data Problem { message: LogLine }

// What this run knows of answers.json.
pub type AnswersFile {
  // The sheet that's in it, if that's known. Other modules can't set this, so a sheet counts as
  // saved only once it has been read or written.
  pub readonly holds: Sheet?,
  // What this run may have left in it. After a failed save, that's the old sheet or the new.
  ours: List<Sheet>,
}

// Makes the folder if it's new, and keeps other runs out of it while the lock is held. Two runs
// would save over each other's typing.
pub fn lock(folder: Path) -> io.Lock {
  {
    io.make_folders(folder)
    io.lock("{folder}/", 0s)
  } catch e {
    if e.reason is :busy {
      fail Problem { message: "that test is already open in another window" }
    }

    fail Problem { message: "can't use the folder: {e}" }
  }
}

pub fn open(folder: Path) -> (Sheet, AnswersFile) {
  claim if succeeds {
    any load(_) returned loaded {
      result.0 == loaded and result.1 == AnswersFile { holds: loaded, ours: [loaded] }
    }
  }

  sheet = load(folder)
  (sheet, AnswersFile { holds: sheet, ours: [sheet] })
}

// Saves the sheet, unless the file holds it already.
pub fn AnswersFile.update(edit self, folder: Path, sheet: Sheet) {
  claim if succeeds { @holds == sheet } else { @holds is none }
  claim if succeeds and old @holds != sheet { save returned _ }
  claim before save(_, written) { written == sheet }

  // Nobody else's work is saved over, or ever comes to count as this run's.
  claim before save(_, _) {
    last load returned found and (old self).may_replace(found, sheet)
  }

  claim every known in @ours { (old self).may_replace(known, sheet) }

  if @holds == sheet { return }

  // A save that fails may still have replaced the file.
  @holds = none
  @ours = [@load_own(folder, sheet), sheet]
  save(folder, sheet) catch e { fail Problem { message: "{e.unquoted()}" } }
  self = AnswersFile { holds: sheet, ours: [sheet] }
}

// The last save of a run. It looks at the file, which may have gone or changed since it was saved.
pub fn AnswersFile.finish(edit self, folder: Path, sheet: Sheet) {
  // A file that has the sheet isn't rewritten, and nor is an empty sheet written in a new folder.
  claim before save(_, _) {
    any load returned found { found != sheet }
  }

  was_saved = @holds.take() == sheet
  if load(folder) != sheet { return @update(folder, sheet) }

  // A save that failed may have put the file there, and yet a power cut could still take it away.
  if not was_saved {
    sync(folder) catch e { fail Problem { message: "{e.unquoted()}" } }
  }

  self = AnswersFile { holds: sheet, ours: [sheet] }
}

// Reads the file, and fails if a save of this sheet mustn't overwrite it. The lock doesn't stop a
// file being copied in, or a new folder taking this one's name.
pub fn AnswersFile.load_own(self, folder: Path, sheet: Sheet) -> Sheet {
  found = load(folder)
  if found != Sheet.new() and found != sheet and not @ours.has(found) {
    fail Problem { message: "answers.json was changed by something else" }
  }

  found
}

pub spec fn AnswersFile.may_replace(self, found: Sheet, sheet: Sheet) -> Bool {
  @ours.has(found) or found == sheet or (found.questions.is_empty() and found.pupils.is_empty())
}

// Only a missing file gives an empty sheet, since the next save would erase a damaged one.
pub fn load(folder: Path) -> Sheet {
  claim never uses files except [files.read]
  claim if succeeds {
    any io.read(_, _) returned contents {
      every saved: Sheet {
        if json.spells(contents, saved) { result == saved }
      }
    } or io.read failed io.Error { reason: :missing, .. }
  }

  bytes = io.read("{folder}/answers.json") catch e {
    if e.reason is :missing { return Sheet.new() }
    fail Problem { message: "can't read the answers: {e}" }
  }

  json.decode_saved<Sheet>(bytes) catch e {
    fail Problem { message: "answers.json isn't a valid sheet, so it was left alone: {e}" }
  }
}

pub fn save(folder: Path, sheet: Sheet) {
  claim before io.save(_, contents, durable) { json.spells(contents, sheet) and durable }
  claim if succeeds { io.save returned _ }

  io.save("{folder}/answers.json", encode(sheet))
}

pub fn sync(folder: Path) { io.sync(folder) }

pub fn encode(sheet: Sheet) -> Text {
  claim json.try_decode<Sheet>(result) == sheet

  json.encode(sheet)
}

pub fn export_review(folder: Path, review: Str) { io.save("{folder}/review.txt", review) }

pub fn export_marks(folder: Path, marks: Str) { io.save("{folder}/marks.csv", marks) }
