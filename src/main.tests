// These tests run the real main on a simulated machine.
import server/scenarios { CommandResult, run_command, start_command, write_file }

// From north to south: Home, a wall with a gap in the data beside it, Low, and Tall.
const valley = """
  ncols 5
  nrows 7
  xllcenter 146
  yllcenter -42.06
  cellsize 0.01
  NODATA_value -9999
  0 0 0 0 0
  0 0 500 0 0
  0 0 0 0 0
  0 600 700 600 -9999
  0 0 0 0 0
  0 0 400 0 0
  0 1500 0 0 0
  """

const valley_peaks = """
  name,latitude,longitude,height
  Home,-42.01,146.02,510
  Wall,-42.03,146.02,700
  Low,-42.05,146.02,400
  Tall,-42.06,146.01,1500
  Stack,-42.03,146.04,50
  Elsewhere,27.99,86.93,8849
  """

fn with_tool(scene: fn()) {
  scenarios.run(main, autostart: false, files: [("g.asc", valley), ("p.csv", valley_peaks)], scene)
}

fn output_of(options: Str) -> Text {
  result = run_command("g.asc p.csv {options}")
  expect (result.exit_code, result.stderr) == (0, "")
  result.stdout
}

test "the whole output" with scenarios {
  expected = """
    From Home, 510 m, looking out to 200 km

                                       ┌Wall    ┌Tall
           │                           │        │
      9.17°┤                           │       ⡠⠳⡀
           │                           │      ⡰⠁ ⠘⡄
           │                     ⣀⣀⣀⣀⠤⠤⠤⠤⠤⠤⣀⣀⣔⣁   ⠘⡄
      2.92°┤       ⢀⣀⡠⠤⠤⠤⠔⠒⠒⠒⠉⠉⠉⠉              ⠉⠉⠉⠉⠚⠒⠒⠢⠤⠤⠤⢄⣀⡀
           │      ⡔⠁                                        ⠈⠑⢄⡀
           │    ⢠⠊                                             ⠈⠢⢄
     -3.33°┤   ⡰⠁                                                 ⠑⠢
           │ ⢀⠎
           │⡰⠁
     -9.58°┤
           │
           └─────────────┬──────────────┬──────────────┬────────────
                         165°           S              195°

    Visible (3)  Height  Bearing  Distance  Angle
    Home          510 m                0 m         you are here
    Wall          700 m   180.0°    2.2 km  4.83°
    Tall         1500 m   188.5°    5.6 km  9.96°

    Too close to call (1)  Height  Bearing  Distance   Angle  Why
    Stack                    50 m   143.3°    2.8 km  -9.48°  the grid has no heights 2.8 km away

    Hidden (1)  Height  Bearing  Distance   Angle  Behind
    Low          400 m   180.0°    4.4 km  -1.46°  Wall, 2.2 km away at -42.0300,146.0200

    """
  with_tool(() => {
    expect output_of("--from home --span 56 --width 64") == expected
  })
}

test "each option changes the answer" with scenarios {
  with_tool(() => {
    expect output_of("--from -42.01,146.02").starts_with("From -42.01,146.02, 500 m,")
    expect not output_of("--from Home --eye 600").contains("Hidden")
    expect not output_of("--from Home --range 5").contains("Tall")
    expect not output_of("--from Home --sea").contains("Too close to call")
    expect not output_of("--from Home --margin 400").contains("Hidden")
    expect output_of("--from Home --refraction 1") != output_of("--from Home")
  })
}

test "colour adds a legend, and changes no character of the picture" with scenarios {
  with_tool(() => {
    parts = output_of("--from Home --colour").split('\u{1b}').list()
    expect parts.any(part => part.starts_with("[38;5;34m"))
    bare = parts[0] + parts[1..].map(part => part.cut('m').1 else "").join("")
    expect bare.replace("\n⠤⠒3 km ⠤⠒10 km ⠤⠒25 km ⠤⠒60 km ⠤⠒more\n", "") == output_of("--from Home")
  })
}

fn refusal(exit_code: u8, message: Str) -> CommandResult {
  CommandResult { exit_code, stderr: "skyline: {message}\n" }
}

test "a viewpoint that can't be found" with scenarios {
  with_tool(() => {
    expect run_command("g.asc p.csv --from 146,-42")
      == refusal(1, `"146,-42" is neither a listed peak nor a LATITUDE,LONGITUDE`)
    expect run_command("g.asc p.csv --from Elsewhere")
      == refusal(1, `"Elsewhere" has no height in the grid`)
    write_file("p.csv", "{valley_peaks}\nHOME,-42,146,9")
    expect run_command("g.asc p.csv --from Home")
      == refusal(1, `"Home" is the name of several peaks, so give a LATITUDE,LONGITUDE`)
  })
}

test "a file that's missing or damaged" with scenarios {
  with_tool(() => {
    expect run_command("x p.csv --from Home") == refusal(2, `"x": no such file or folder`)
    write_file("g.asc", "{valley} 7")
    expect run_command("g.asc p.csv --from Home")
      == refusal(1, "g.asc: expected 7 rows of 5 heights, but there are 36 heights")
    write_file("p.csv", "{valley_peaks}\nOdd,146,-42,9")
    expect run_command("g.asc p.csv --from Home")
      == refusal(1, "p.csv: latitude: must be from -90 to 90, on line 8")
  })
}

test "an option that's out of range" with scenarios {
  option = each("--eye -1", "--range 0", "--range 1001", "--refraction 2", "--margin nan")
  with_tool(() => {
    expect run_command("g.asc p.csv --from Home {option}").exit_code == 2
  })
}

test "a reader that goes away ends the tool with 141" with scenarios {
  with_tool(() => {
    process = start_command("g.asc p.csv --from Home")
    process.close_output()
    expect process.wait_for_exit(1m) == 141
  })
}

test "a grid that's too large to read whole gives the same answer" with scenarios {
  with_tool(() => {
    expected = output_of("--from Home")
    write_file("g.asc", valley.replace("\n0 ", "{" ".repeat(10_000)}\n0 "))
    expect output_of("--from Home") == expected
  })
}
