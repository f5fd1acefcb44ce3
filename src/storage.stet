// Keeps a test's sheet in a folder of its own.
import io
import json
import ./sheet { Sheet }

pub data Problem { message: LogLine }

// What this run knows of answers.json. Other modules can't set it, so a sheet counts as saved only
// once it has been read or written.
pub type AnswersFile {
  // The sheets that this run may have left in it. There's only one unless the last save failed,
  // which leaves either the old sheet or the new.
  ours: List<Sheet>,
  pub readonly last_save_failed: Bool = false,
}
  claim @last_save_failed or @ours.size == 1

// Whether the file had this sheet when it was last read or written, and no save has failed since.
pub fn AnswersFile.holds(self, sheet: Sheet) -> Bool {
  claim result == (not @last_save_failed and @ours == [sheet])

  not @last_save_failed and @ours.has(sheet)
}

// Makes the folder if it's new, and keeps other runs out of it while the lock is held. Two runs
// would save over each other's typing.
pub fn lock(folder: Path) -> io.Lock {
  {
    io.make_folders(folder)
    io.lock("{folder}/", 0s)
  } catch e {
    if e.reason is :busy {
      fail Problem { message: "that test is already open in another window" }
    }

    fail Problem { message: "can't use the folder: {e}" }
  }
}

pub fn open(folder: Path) -> (Sheet, AnswersFile) {
  claim if succeeds {
    any load(_) returned loaded {
      result.0 == loaded and result.1 == AnswersFile { ours: [loaded] }
    }
  }

  sheet = load(folder)
  (sheet, AnswersFile { ours: [sheet] })
}

// The one way to save the answers.
pub fn AnswersFile.update(edit self, folder: Path, sheet: Sheet) {
  claim if succeeds { save returned _ and @holds(sheet) } else { @last_save_failed }
  claim before save(_, written) { written == sheet }

  // Nobody else's work is saved over, or ever comes to count as this run's.
  claim before save(_, _) {
    last load returned found and (old self).may_replace(found, sheet)
  }

  claim every known in @ours { (old self).may_replace(known, sheet) }

  // This stays set if any step below fails.
  @last_save_failed = true
  found = load(folder)
  @check_may_replace(found, sheet)

  // A save that fails may still have replaced the file.
  @ours = [found, sheet]
  save(folder, sheet) catch e { fail Problem { message: "{e.unquoted()}" } }
  self = AnswersFile { ours: [sheet] }
}

// Looks at the file, which may have gone or changed since it was saved, and returns whether the
// sheet is safely in it. A missing file will do for an empty sheet.
pub fn AnswersFile.confirm(edit self, folder: Path, sheet: Sheet) -> Bool {
  if load(folder) != sheet { return false }

  // A save that failed may have put the file there, and yet a power cut could still take it away.
  if not @holds(sheet) {
    sync(folder) catch e { fail Problem { message: "{e.unquoted()}" } }
  }

  self = AnswersFile { ours: [sheet] }
  true
}

// Fails if what was found in the file is somebody else's work. The lock doesn't stop a file being
// copied in, or a new folder taking this one's name.
pub fn AnswersFile.check_may_replace(self, found: Sheet, sheet: Sheet) {
  if found != Sheet.new() and found != sheet and not @ours.has(found) {
    fail Problem { message: "answers.json was changed by something else" }
  }
}

pub spec fn AnswersFile.may_replace(self, found: Sheet, sheet: Sheet) -> Bool {
  @ours.has(found) or found == sheet or (found.questions.is_empty() and found.pupils.is_empty())
}

// Only a missing file gives an empty sheet, since the next save would erase a damaged one.
pub fn load(folder: Path) -> Sheet {
  claim never uses files except [files.read]
  claim if succeeds {
    any io.read(_, _) returned contents {
      every saved: Sheet {
        if json.spells(contents, saved) { result == saved }
      }
    } or io.read failed io.Error { reason: :missing, .. }
  }

  bytes = io.read("{folder}/answers.json") catch e {
    if e.reason is :missing { return Sheet.new() }
    fail Problem { message: "can't read the answers: {e}" }
  }

  json.decode_saved<Sheet>(bytes) catch e {
    fail Problem { message: "answers.json isn't a valid sheet, so it was left alone: {e}" }
  }
}

pub fn save(folder: Path, sheet: Sheet) {
  claim before io.save(_, contents, durable) { json.spells(contents, sheet) and durable }
  claim if succeeds { io.save returned _ }

  io.save("{folder}/answers.json", encode(sheet))
}

pub fn sync(folder: Path) { io.sync(folder) }

pub fn encode(sheet: Sheet) -> Text {
  claim json.try_decode<Sheet>(result) == sheet

  json.encode(sheet)
}

pub fn export_review(folder: Path, review: Str) { io.save("{folder}/review.txt", review) }

pub fn export_marks(folder: Path, marks: Str) { io.save("{folder}/marks.csv", marks) }
