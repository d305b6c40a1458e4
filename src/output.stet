// Prints or saves a draft, and saves its record. Neither ever replaces a file.
import io
import ./draft { Draft }
import ./export
import ./failure { Failure }
import ./record
import ./report

pub fn wording(draft: Draft, is_json: Bool) -> Text {
  claim result == if is_json { export.text(draft) } else { report.text(draft) }

  if is_json { export.text(draft) } else { report.text(draft) }
}

// After the cutoff a draft can't be made again, so one that can't be saved is printed.
pub fn issue(wording: Str, out: Path?) {
  file = out else return print(wording)
  io.save_new(file, wording, wait: 5s) catch e {
    print(wording)
    fail Failure.not_delivered("the draft couldn't be saved, so it was printed: {e}")
  }
}

fn print(wording: Str) {
  io.write_stdout(wording) catch e {
    fail Failure.not_delivered("the draft couldn't be printed: {e}")
  }
}

pub fn save_record(issued: Draft, record_file: Path?) {
  file = record_file else return
  io.save_new(file, record.text(issued), wait: 5s) catch e {
    fail Failure.not_delivered("the record couldn't be saved: {e}")
  }
}

// ## Checks at the start
// Finding at the cutoff that a name is taken would be too late.

pub fn check_draft_file(out: Path?) {
  file = out else return
  check_is_free(file, "draft") catch io.Error(e) { fail Failure.cannot_start("{e}") }
}

pub fn check_record_file(record_file: Path?, out: Path?) {
  file = record_file else return

  // A name that can't be looked up is left to fail when it's saved, since that loses no draft.
  check_is_free(file, "record") catch io.Error(_) {}

  if out is some(other) and is_same_place(file, other) {
    fail Failure.cannot_start("--record and --out are the same file, {file}")
  }
}

fn check_is_free(file: Path, contents: Literal) {
  if io.exists(file) {
    fail Failure.cannot_start("{file} already exists, and a {contents} is never replaced")
  }
}

// Neither exists yet, so it goes by their full names, or else by how they're written.
fn is_same_place(one: Path, other: Path) -> Bool {
  (io.is_within(one, other) and io.is_within(other, one)) catch _ {
    one.display() == other.display()
  }
}
