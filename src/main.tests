// These tests run the real main on a simulated machine.
import sim
import tasks
import server/scenarios {
  CommandResult, check_all_or_nothing, check_concurrent, main_host, read_file, read_file_bytes,
  run_command, start_command, write_file,
}
import ./printed

// From north to south: Home, a wall with a gap in the data beside it, Low, and Tall.
pub const valley = """
  ncols 5
  nrows 7
  xllcenter 146
  yllcenter -42.06
  cellsize 0.01
  NODATA_value -9999
  0 0 0 0 0
  0 0 500 0 0
  0 0 0 0 0
  0 600 700 600 -9999
  0 0 0 0 0
  0 0 400 0 0
  0 1500 0 0 0
  """

pub const valley_peaks = """
  name,latitude,longitude,height
  Home,-42.01,146.02,510
  Wall,-42.03,146.02,700
  Low,-42.05,146.02,400
  Tall,-42.06,146.01,1500
  Stack,-42.03,146.04,50
  Elsewhere,27.99,86.93,8849
  """

// Runs a scene on a machine that has this grid in g.asc, and this peak list in p.csv.
pub fn with_files(grid: Str, list: Str, scene: fn()) {
  scenarios.run(main, autostart: false, files: [("g.asc", grid), ("p.csv", list)], scene)
}

// Runs the command on a test's own fakes, for a test that has to choose what they answer.
pub fn run_on_fakes() -> u8 { main() }

pub fn output_of(options: Str) -> Text {
  result = run_command("g.asc p.csv {options}")
  expect (result.exit_code, result.stderr) == (0, "")
  result.stdout
}

test "each option changes the answer" with scenarios {
  with_files(valley, valley_peaks, () => {
    expect output_of("--from -42.01,146.02").starts_with("From -42.01,146.02, 500 m,")
    expect not output_of("--from Home --eye 600").contains("Hidden")
    expect not output_of("--from Home --range 5").contains("Tall")
    expect not output_of("--from Home --sea").contains("Too close to call")
    expect not output_of("--from Home --margin 400").contains("Hidden")
    expect output_of("--from Home --refraction 1") != output_of("--from Home")
  })
}

test "a viewpoint that's listed below the ground stands on it" with scenarios {
  with_files(valley, valley_peaks, () => {
    write_file("p.csv", valley_peaks.replace("146.02,510", "146.02,490"))
    output = output_of("--from Home")
    expect output.starts_with("From Home, 500 m,") and output.contains("490 m")
  })
}

pub fn refusal(exit_code: u8, message: Str) -> CommandResult {
  CommandResult { exit_code, stderr: "skyline: {message}\n" }
}

test "a viewpoint that's unknown, off the grid or the name of several peaks is refused"
    with scenarios {
  with_files(valley, valley_peaks, () => {
    expect run_command("g.asc p.csv --from 146,-42")
      == refusal(1, `"146,-42" is neither a listed peak nor a LATITUDE,LONGITUDE`)
    expect run_command("g.asc p.csv --from Elsewhere")
      == refusal(1, `"Elsewhere" has no height in the grid`)
    write_file("p.csv", "{valley_peaks}\nHOME,-42,146,9")
    expect run_command("g.asc p.csv --from Home")
      == refusal(1, `"Home" is the name of several peaks, so give a LATITUDE,LONGITUDE`)
  })
}

test "a missing file exits with 2, and a damaged one with 1" with scenarios {
  with_files(valley, valley_peaks, () => {
    expect run_command("x p.csv --from Home") == refusal(2, `"x": no such file or folder`)
    write_file("g.asc", "{valley} 7")
    expect run_command("g.asc p.csv --from Home")
      == refusal(1, "g.asc: expected 7 rows of 5 heights, but there are 36 heights")
    write_file("p.csv", "{valley_peaks}\nOdd,146,-42,9")
    expect run_command("g.asc p.csv --from Home")
      == refusal(1, "p.csv: latitude: must be from -90 to 90, on line 8")
  })
}

test "a peak list with no headings is refused, however short it is" with scenarios {
  list = each("", "Wall,-42.03,146.02,700\n")
  with_files(valley, valley_peaks, () => {
    write_file("p.csv", list)
    expect run_command("g.asc p.csv --from -42.01,146.02")
      == refusal(1, "p.csv: name: there's no column with this heading, on line 1")
  })
}

test "an option that's out of range exits with 2" with scenarios {
  option = each("--eye -1", "--range 0", "--range 1001", "--refraction 2", "--margin nan")
  with_files(valley, valley_peaks, () => {
    expect run_command("g.asc p.csv --from Home {option}").exit_code == 2
  })
}

test "a reader that goes away ends the tool with 141" with scenarios {
  with_files(valley, valley_peaks, () => {
    process = start_command("g.asc p.csv --from Home")
    process.close_output()
    expect process.wait_for_exit(1m) == 141
  })
}

// Spreads a grid's rows out, so that it's too large to read whole.
pub fn stretched(grid: Str) -> Text { grid.replace("\n0 ", "{" ".repeat(10_000)}\n0 ") }

test "a grid that's too large to read whole gives the same answer" with scenarios {
  with_files(valley, valley_peaks, () => {
    expected = output_of("--from Home")
    write_file("g.asc", stretched(valley))
    expect output_of("--from Home") == expected
  })
}

pub const small_view = "g.asc p.csv --from Home --span 20 --width 40"

pub const home_grid: Str = embed "../test/cases/home.asc"
pub const home_peaks: Str = embed "../test/cases/home.csv"

pub const old_sheet = "<!doctype html>\n<html lang='en'><body>An earlier sheet</body></html>\n"

pub fn saved_sheet() -> Text { read_file("view.html") else panic("no sheet was saved") }

pub const small_sheet = "{small_view} --sheet view.html"

// Returns a grid of five level rows of three points, with these heights from north to south.
fn slope_grid(west: F64, heights: [Int]) -> Text {
  rows: List<Text> = heights.map(height => "{height} {height} {height}\n")
  "ncols 3\nnrows 5\nxllcenter {west}\nyllcenter -42.01\ncellsize 0.01\nNODATA_value -9999\n"
    + rows.join("")
}

test "a peak due north isn't hidden by ground behind the walker" with scenarios {
  list = "name,latitude,longitude,height\nNorth Peak,-41.977,145.2,1000\n"
  with_files(slope_grid(145.19, [900, 700, 800, 900, 1000]), list, () => {
    expect output_of("--from -41.995,145.2 --sheet view.html") == """
      From -41.995,145.2, 850 m, looking out to 200 km

      Wrote view.html: panorama pages 6, labels 1, left out 0

      Visible (1)  Height  Bearing  Distance  Angle
      North Peak   1000 m     0.0°    2.0 km  4.23°

      """
  })
}

test "a peak due north isn't hidden by ground in front that's under the line" with scenarios {
  list = "name,latitude,longitude,height\nNorth Peak,-41.973,146.54,670\n"
  with_files(slope_grid(146.53, [600, 700, 800, 900, 1000]), list, () => {
    expect output_of("--from -41.996,146.54 --sheet view.html") == """
      From -41.996,146.54, 860 m, looking out to 200 km

      Wrote view.html: panorama pages 6, labels 1, left out 0

      Visible (1)  Height  Bearing  Distance   Angle
      North Peak    670 m     0.0°    2.6 km  -4.31°

      """
  })
}

// Five rows of three points, from Home Hill in the south, over a ridge, to Far Hill.
pub const ridge_grid = """
  ncols 3
  nrows 5
  xllcenter 146
  yllcenter -42
  dx 0.01
  dy 0.01
  NODATA_value -9999
  400 450 400
  300 300 300
  900 900 900
  300 300 300
  400 500 400

  """

pub const ridge_peaks = """
  name,latitude,longitude,height
  Home Hill,-42,146.01,500
  The Wall,-41.98,146.013,905

  """

test "a header with ncols and nrows swapped is refused" with scenarios {
  with_files(ridge_grid.replace("ncols 3\nnrows 5", "ncols 5\nnrows 3"), ridge_peaks, () => {
    expect run_command(`g.asc p.csv --from "Home Hill"`)
      == refusal(1, "g.asc: ncols and nrows look swapped: ncols is 5, but every line has 3 heights")
  })
}

test "a grid whose lines don't follow its rows is accepted, and an earlier sheet is replaced"
    with scenarios {
  grid = ridge_grid.cut_text("400 450").0
    + "400 450 400 300 300\n300 900 900 900 300\n300 300 400 500\n400\n"
  with_files(grid, ridge_peaks, () => {
    write_file("view.html", old_sheet)
    expect output_of(`--from "Home Hill" --sheet view.html`) == """
      From Home Hill, 500 m, looking out to 200 km

      Wrote view.html: panorama pages 6, labels 1, left out 0

      Visible (2)  Height  Bearing  Distance   Angle
      Home Hill     500 m                0 m          you are here
      The Wall      905 m     6.4°    2.2 km  10.21°

      """
    expect saved_sheet().contains("The Wall")
  })
}

const twin_grid = """
  ncols 5
  nrows 5
  xllcenter 146.061
  yllcenter -41.923
  dx 0.001
  dy 0.001
  NODATA_value -9999
  1400 1420 1440 1420 1400
  1420 1470 1510 1470 1420
  1410 1450 1470 1450 1410
  1420 1480 1530 1490 1420
  1400 1420 1440 1420 1400
  """

const twin_peaks = """
  name,latitude,longitude,height
  North Top,-41.92,146.063,1516
  South Top,-41.9217,146.0634,1560
  """

test "a twin summit is named in the list, on the sheet and in the terminal" with scenarios {
  with_files(twin_grid, "{twin_peaks}\nTrig Point,-41.9198,146.0632,1512", () => {
    expect output_of(`--from "North Top" --sheet view.html`) == """
      From North Top, 1516 m, looking out to 200 km

      Wrote view.html: panorama pages 6, labels 1, left out 0

      Visible (3)  Height  Bearing  Distance    Angle
      North Top    1516 m                0 m           you are here
      Trig Point   1512 m    36.8°      28 m  -12.21°  you are here
      South Top    1560 m   170.0°     192 m   12.35°

      """
    all = printed.elements(saved_sheet())
    expect printed.select(all, "label", "text").map(label => label.text)
      == ["South Top 1560 m, 192 m"]
    expect printed.index_rows(all) == ["South Top|1560 m|170.0°|192 m|3|"]

    picture = output_of(`--from "North Top"`).cut_text("\nVisible").0
    expect picture.contains("┌South Top") and picture.count("┌") + picture.count("┐") == 1
  })
}

test "between twin summits, the walker is at the nearer" with scenarios {
  with_files(twin_grid, twin_peaks, () => {
    expect output_of("--from -41.9207,146.0633 --sheet view.html") == """
      From -41.9207,146.0633, 1474 m, looking out to 200 km

      Wrote view.html: panorama pages 6, labels 1, left out 0

      Visible (2)  Height  Bearing  Distance   Angle
      South Top    1560 m   175.7°     111 m  36.95°
      North Top    1516 m   342.3°      82 m  25.99°  you are here

      """
  })
}
