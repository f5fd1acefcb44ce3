// Keeps a test's sheet in a folder of its own.
import io
import json
import ./sheet { Sheet }

pub data Problem { message: LogLine }

// `holds` is the sheet that's in answers.json, if that's known. Other modules can't set it, so a
// sheet counts as saved only once it has been read or written.
pub type AnswersFile { pub readonly holds: Sheet? }

// Makes the folder if it's new, and keeps other runs out of it while the lock is held. Two runs
// would save over each other's typing.
pub fn lock(folder: Path) -> io.Lock {
  {
    io.make_folders(folder)
    io.lock("{folder}/", 0s)
  } catch e {
    if e.reason is :busy {
      fail Problem { message: "that test is already open in another window" }
    }

    fail Problem { message: "can't use the folder: {e}" }
  }
}

pub fn open(folder: Path) -> (Sheet, AnswersFile) {
  claim if succeeds {
    any load(_) returned loaded { result.0 == loaded and result.1.holds == loaded }
  }

  sheet = load(folder)
  (sheet, AnswersFile { holds: sheet })
}

// Saves the sheet, unless the file holds it already.
pub fn AnswersFile.update(edit self, folder: Path, sheet: Sheet) {
  claim if succeeds { @holds == sheet } else { @holds is none }
  claim if succeeds and old @holds != sheet { save returned _ }
  claim before save(_, written) { written == sheet }

  if @holds == sheet { return }

  // A save that fails may still have replaced the file.
  @holds = none
  save(folder, sheet)
  @holds = sheet
}

// Only a missing file gives an empty sheet, since the next save would erase a damaged one.
pub fn load(folder: Path) -> Sheet {
  claim never uses files except [files.read]
  claim if succeeds {
    any io.read(_, _) returned contents {
      every saved: Sheet {
        if json.spells(contents, saved) { result == saved }
      }
    } or io.read failed io.Error { reason: :missing, .. }
  }

  bytes = io.read("{folder}/answers.json") catch e {
    if e.reason is :missing { return Sheet.new() }
    fail Problem { message: "can't read the answers: {e}" }
  }

  json.decode_saved<Sheet>(bytes) catch e {
    fail Problem { message: "answers.json isn't a valid sheet, so it was left alone: {e}" }
  }
}

pub fn save(folder: Path, sheet: Sheet) {
  claim before io.save(_, contents, durable) { json.spells(contents, sheet) and durable }
  claim if succeeds { io.save returned _ }

  io.save("{folder}/answers.json", encode(sheet))
}

pub fn encode(sheet: Sheet) -> Text {
  claim json.try_decode<Sheet>(result) == sheet

  json.encode(sheet)
}

pub fn export_review(folder: Path, review: Str) { io.save("{folder}/review.txt", review) }
