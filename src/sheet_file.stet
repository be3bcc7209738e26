// Saves a sheet to the file that --sheet names, if it may be replaced.
import cli
import io
import ./sheet

// Why the file is left alone.
pub table Refusal | message: LogLine {
  is_input        | "would be written over the grid or the peak list"
  not_a_sheet     | "would replace a file that isn't a sheet"
}

// A sheet is added to these, even if the shell has sent them to a file.
fn is_output_stream(file: cli.File) -> Bool {
  file.text() is "/dev/stdout" | "/dev/stderr" | "/dev/fd/1" | "/dev/fd/2"
}

// A file that may not be read could hold anything, and a save could still replace it. So it doesn't
// count as a sheet, and is kept.
fn is_known_to_be_sheet(path: Path) -> Bool {
  file = io.open(path) catch io.Error { reason: :denied, .. } { return false }
  opening = sheet.opening.text()
  file.read_exact(0, opening.size) == copy opening.bytes
}

// Fails with a Refusal if a sheet mustn't be saved to `file`.
pub fn refuse_other_files(file: cli.File, grid: cli.File, peaks: cli.File) {
  path = file.path()
  if io.is_same_file(path, grid.path()) or io.is_same_file(path, peaks.path()) {
    fail Refusal.is_input
  }

  // Nothing says which file a pipe came from, so any that isn't a sheet may be an input.
  if is_output_stream(file) { return }
  stat = io.stat(path) else return
  if stat.kind is not :file or stat.size == 0 or is_known_to_be_sheet(path) { return }

  // A file that can't be written is reported as that, whatever it holds.
  if FileInfo.check_access(path, :write) is :failed(reason) { fail io.error(path, reason) }
  fail Refusal.not_a_sheet
}

// This spells the opening out, so that a slip in `sheet.opening` can't change the claim too.
spec fn holds_nothing_but_a_sheet(path: Path, found: io.Stat?) -> Bool {
  every contents: List<u8> {
    if found is some(stat)
        and stat.kind is :file
        and stat.size > 0
        and io.holds(path.display(), contents) {
      contents.starts_with("<!doctype html>")
    }
  }
}

pub fn save(file: cli.File, grid: cli.File, peaks: cli.File, text: Str) {
  // The file is only saved once the system has said that it's neither the grid nor the peak list.
  claim before io.save(path, _, _) {
    io.is_same_file(path, grid.path()) returned false
      and io.is_same_file(path, peaks.path()) returned false
  }

  // Nor does it replace any file that has something in it, unless that starts as a sheet does.
  claim before io.save(path, _, _) {
    is_output_stream(file) or any io.stat(checked) returned found {
      checked == path and holds_nothing_but_a_sheet(path, found)
    }
  }

  claim if succeeds { io.save(file.path(), text.bytes, _) returned _ }

  refuse_other_files(file, grid, peaks)
  io.save(file.path(), text)
}
