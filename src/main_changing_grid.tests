// A grid that another program rewrites or removes while the command is reading it.
import file_details
import io
import sim
import system { FakeDisk, FakeEnv, FakeStdout }
import tasks
import unix
import server/scenarios { CommandResult, main_host, read_file, run_command, write_file }
import ./main {
  refusal, run_on_fakes, small_sheet, small_view, stretched, valley, valley_peaks, with_files,
}

// A row shorter than the valley, and further north, with a gap where Home's height was written.
const other_valley = valley
  .replace("nrows 7", "nrows 6")
  .replace("\n0 1500 0 0 0", "")
  .replace("-42.06", "-42.04")
  .replace("0 500 0", "0 -9999 0")
  .replace("600 700 600", "100 1 100")

type Change = rewrite | rewrite_keeping_time | replace_keeping_time

fn change_grid(how: Change, text: Str) {
  main_host().run_function(() => {
    match how {
      :rewrite => {
        _ = tasks.sleep(1s)
        io.open_to_write("g.asc").write_at(0, text)
      }
      :rewrite_keeping_time => {
        time = io.open("g.asc").stat().modified
        _ = tasks.sleep(1s)
        io.open_to_write("g.asc").write_at(0, text)
        file_details.set_times("g.asc", time, time)
      }
      :replace_keeping_time => {
        time = io.open("g.asc").stat().modified
        io.save("g.asc", text)
        file_details.set_times("g.asc", time, time)
      }
    } catch e {
      panic("{e}")
    }
  })
}

fn remove_grid() {
  main_host().run_function(() => io.remove("g.asc") catch e { panic("{e}") })
}

// All that a run leaves behind.
data Answer { result: CommandResult, sheet: Text? }

fn answer_to(command: Str) -> Answer {
  result = run_command(command)
  Answer { result, sheet: read_file("view.html") }
}

// Runs a command on the valley once for each of its file operations, and meddles just before that
// one. The earlier runs have to give the answer `after`, and all of the rest `before`.
fn expect_new_or_old(
  command: Str,
  before: Answer,
  after: Answer,
  most_operations: Int = 50,
  meddle: concurrent fn(),
) {
  expect before != after
  var answers = List<Answer>()
  for operation in 1..=most_operations {
    write_file("g.asc", stretched(valley))
    (answer, meddled) =
      sim.pause_at_file_operation(operation, 1m, () => answer_to(command), _ => meddle())
    answers.push(answer)
    if meddled is none { break }
    expect operation < most_operations
  }

  in_time = answers.count(answer => answer == after)
  expect 20 < in_time < answers.size
  expect answers[in_time..].all(answer => answer == before)
}

// Returns a command's answers on the valley, and then on another grid.
fn answers_on_both(command: Str, other: Str) -> (Answer, Answer) {
  before = answer_to(command)
  write_file("g.asc", other)
  after = answer_to(command)
  expect before.result.exit_code == 0 and after.result.exit_code == 0
  (before, after)
}

// Only its times or its identity can give this away.
const other_valley_as_large = stretched(other_valley).pad_end(stretched(valley).size)

test "a grid that changes at any moment gives the new answer or the old, and never a mixture"
    with scenarios {
  how = each(Change.all)
  with_files(valley, valley_peaks, () => {
    (before, after) = answers_on_both(small_view, other_valley)
    expect_new_or_old(small_view, before, after, () => change_grid(how, other_valley_as_large))
  })
}

test "a sheet never mixes two versions of a grid that changes between or during its sweeps"
    with scenarios {
  with_files(valley, valley_peaks, () => {
    (before, after) = answers_on_both(small_sheet, other_valley)
    expect before.sheet is some(first) and after.sheet is some(second) and first != second
    expect_new_or_old(small_sheet, before, after, most_operations: 1000, () => {
      change_grid(:rewrite, other_valley_as_large)
    })
  })
}

test "a blank height is looked up again when the grid changes" with scenarios {
  list = valley_peaks.replace("146.02,510", "146.02,").replace("146.02,700", "146.02,")
  raised = valley.replace("0 500 0", "0 550 0").replace("600 700 600", "600 900 600")
  with_files(valley, list, () => {
    (before, after) = answers_on_both(small_view, raised)
    expect before.result.stdout.contains("~700 m") and after.result.stdout.contains("~900 m")
    expect_new_or_old(small_view, before, after, () => change_grid(:rewrite, stretched(raised)))
  })
}

test "a grid that's removed at any moment is reported, unless it has all been read" with scenarios {
  missing = Answer { result: refusal(2, `"g.asc": no such file or folder`), sheet: none }
  with_files(valley, valley_peaks, () => {
    expect_new_or_old(small_view, answer_to(small_view), missing, remove_grid)
  })
}

test "a grid that keeps changing gets four tries"
    with Fs, Disk, FileInfo, FileControl = FakeDisk.new(),
      Env = FakeEnv.new(),
      Stdout = FakeStdout {},
      Terminal = unix.FakeTerminal.new() {
  Env.arguments = ["g.asc", "p.csv", "--from", "Home"]
  io.save("p.csv", valley_peaks)
  io.save("g.asc", stretched(valley) + " ")
  earlier = file_details.metadata_of(io.open("g.asc"))
  io.save("g.asc", stretched(valley))

  // Each of these tries begins while the file is still as it was.
  changes = each(0..=4)
  for _ in 0..changes { FileInfo.stat.answer_next(:ok(earlier)) }
  expect run_on_fakes() == if changes < 4 { 0 } else { 2 }
  expect Stdout.out.starts_with("From Home") == (changes < 4)
}
