// Which grids and peak lists the command accepts, and how it refuses the rest.
import server/scenarios { run_command, write_file }
import ./main {
  far_hill_peaks, old_sheet, output_of, refusal, ridge_grid, ridge_peaks, saved_sheet, stretched,
  valley, valley_peaks, with_files,
}

test "a missing file exits with 2, and a damaged one with 1" with scenarios {
  with_files(valley, valley_peaks, () => {
    expect run_command("x p.csv --from Home") == refusal(2, `"x": no such file or folder`)
    write_file("g.asc", "{valley} 7")
    expect run_command("g.asc p.csv --from Home")
      == refusal(1, "g.asc: expected 7 rows of 5 heights, but there are 36 heights")
    write_file("p.csv", "{valley_peaks}\nOdd,146,-42,9")
    expect run_command("g.asc p.csv --from Home")
      == refusal(1, "p.csv: latitude: must be from -90 to 90, on line 8")
  })
}

test "a peak list with no headings is refused, however short it is" with scenarios {
  list = each("", "Wall,-42.03,146.02,700\n")
  with_files(valley, list, () => {
    expect run_command("g.asc p.csv --from -42.01,146.02")
      == refusal(1, "p.csv: name: there's no column with this heading, on line 1")
  })
}

test "a header with ncols and nrows swapped is refused" with scenarios {
  with_files(ridge_grid.replace("ncols 3\nnrows 5", "ncols 5\nnrows 3"), ridge_peaks, () => {
    expect run_command(`g.asc p.csv --from "Home Hill"`)
      == refusal(1, "g.asc: ncols and nrows look swapped: ncols is 5, but every line has 3 heights")
  })
}

test "a grid whose lines don't follow its rows is accepted, and an earlier sheet is replaced"
    with scenarios {
  grid = ridge_grid.cut_text("400 450").0
    + "400 450 400 300 300\n300 900 900 900 300\n300 300 400 500\n400\n"
  with_files(grid, ridge_peaks, () => {
    write_file("view.html", old_sheet)
    expect output_of(`--from "Home Hill" --sheet view.html`) == """
      From Home Hill, 500 m, looking out to 200 km

      Wrote view.html: panorama pages 6, labels 1, left out 0

      Visible (2)  Height  Bearing  Distance   Angle
      Home Hill     500 m                0 m          you are here
      The Wall      905 m     6.4°    2.2 km  10.21°

      """
    expect saved_sheet().contains("The Wall")
  })
}

test "a grid that's too large to read whole gives the same answer" with scenarios {
  with_files(valley, valley_peaks, () => {
    expected = output_of("--from Home")
    write_file("g.asc", stretched(valley))
    expect output_of("--from Home") == expected
  })
}

test "a grid in metres east and north is refused" with scenarios {
  grid = "ncols 3\nnrows 2\nxllcorner 420000\nyllcorner 5360000\ncellsize 25\n1 2 3\n4 5 6\n"
  with_files(grid, far_hill_peaks, () => {
    result = run_command("g.asc p.csv --from -42,146.01")
    expect (result.exit_code, result.stdout) == (1, "") and result.stderr.contains("degrees")
  })
}

test "a grid may have capitals and CR LF, and --sea covers its gaps and depths" with scenarios {
  grid = """
    NCOLS 3
    NROWS 5
    XLLCORNER 145.995
    YLLCORNER -42.005
    CELLSIZE 0.01
    NODATA_value -32768
    -32768 300 -32768
    -32768 -32768 -32768
    -20 -35 -20
    -32768 -32768 -32768
    100 200 100

    """
  list = """
    name,latitude,longitude,height
    Lookout,-42,146.01,200
    Island Top,-41.961,146.011,310
    Sunken Reef,-41.98,146.014,
    """
  with_files(grid.replace("\n", "\r\n"), list, () => {
    write_file("view.html", "")
    expect output_of("--from lookout --sea --sheet view.html") == """
      From Lookout, 200 m, looking out to 200 km

      Wrote view.html: panorama pages 6, labels 2, left out 0

      Visible (3)  Height  Bearing  Distance   Angle
      Lookout       200 m                0 m          you are here
      Island Top    310 m     1.1°    4.3 km   1.41°
      Sunken Reef    ~0 m     8.5°    2.2 km  -5.15°

      """
  })
}
