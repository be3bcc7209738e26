// These tests run the real main on a simulated machine. This file has what they share, and the
// tests of the command line. Each other subject has its own main_*.tests.
import server/scenarios { CommandResult, read_file, run_command, start_command }

// Runs a scene on a machine that has this grid in g.asc, and this peak list in p.csv.
pub fn with_files(grid: Str, list: Str, scene: fn()) {
  scenarios.run(main, autostart: false, files: [("g.asc", grid), ("p.csv", list)], scene)
}

// Runs the command on a test's own fakes, for a test that has to choose what they answer.
pub fn run_on_fakes() -> u8 { main() }

pub fn output_of(options: Str) -> Text {
  result = run_command("g.asc p.csv {options}")
  expect (result.exit_code, result.stderr) == (0, "")
  result.stdout
}

pub fn refusal(exit_code: u8, message: Str) -> CommandResult {
  CommandResult { exit_code, stderr: "skyline: {message}\n" }
}

pub fn saved_sheet() -> Text { read_file("view.html") else panic("no sheet was saved") }

// From north to south: Home, a wall with a gap in the data beside it, Low, and Tall.
pub const valley = """
  ncols 5
  nrows 7
  xllcenter 146
  yllcenter -42.06
  cellsize 0.01
  NODATA_value -9999
  0 0 0 0 0
  0 0 500 0 0
  0 0 0 0 0
  0 600 700 600 -9999
  0 0 0 0 0
  0 0 400 0 0
  0 1500 0 0 0
  """

pub const valley_peaks = """
  name,latitude,longitude,height
  Home,-42.01,146.02,510
  Wall,-42.03,146.02,700
  Low,-42.05,146.02,400
  Tall,-42.06,146.01,1500
  Stack,-42.03,146.04,50
  Elsewhere,27.99,86.93,8849
  """

pub const small_view = "g.asc p.csv --from Home --span 20 --width 40"

pub const small_sheet = "{small_view} --sheet view.html"

// Spreads a grid's rows out, so that it's too large to read whole.
pub fn stretched(grid: Str) -> Text { grid.replace("\n0 ", "{" ".repeat(10_000)}\n0 ") }

// Five rows of three points, from Home Hill in the south, over a ridge, to Far Hill.
pub const ridge_grid = """
  ncols 3
  nrows 5
  xllcenter 146
  yllcenter -42
  dx 0.01
  dy 0.01
  NODATA_value -9999
  400 450 400
  300 300 300
  900 900 900
  300 300 300
  400 500 400

  """

pub const ridge_peaks = """
  name,latitude,longitude,height
  Home Hill,-42,146.01,500
  The Wall,-41.98,146.013,905

  """

// Far Hill is high, and the ridge in front of it is low.
pub const far_hill_grid =
  ridge_grid.replace("900 900 900", "490 560 490").replace("400 450 400", "400 900 400")

pub const far_hill_peaks = """
  name,latitude,longitude,height
  Home Hill,-42,146.01,500
  Far Hill,-41.9601,146.0101,905

  """

pub const home_grid: Str = embed "../test/cases/home.asc"
pub const home_peaks: Str = embed "../test/cases/home.csv"

pub const old_sheet = "<!doctype html>\n<html lang='en'><body>An earlier sheet</body></html>\n"

test "each option changes the answer" with scenarios {
  with_files(valley, valley_peaks, () => {
    expect output_of("--from -42.01,146.02").starts_with("From -42.01,146.02, 500 m,")
    expect not output_of("--from Home --eye 600").contains("Hidden")
    expect not output_of("--from Home --range 5").contains("Tall")
    expect not output_of("--from Home --sea").contains("Too close to call")
    expect not output_of("--from Home --margin 400").contains("Hidden")
    expect output_of("--from Home --refraction 1") != output_of("--from Home")
  })
}

test "an option that's out of range exits with 2" with scenarios {
  option = each("--eye -1", "--range 0", "--range 1001", "--refraction 2", "--margin nan")
  with_files(valley, valley_peaks, () => {
    expect run_command("g.asc p.csv --from Home {option}").exit_code == 2
  })
}

test "a reader that goes away ends the tool with 141" with scenarios {
  with_files(valley, valley_peaks, () => {
    process = start_command("g.asc p.csv --from Home")
    process.close_output()
    expect process.wait_for_exit(1m) == 141
  })
}
