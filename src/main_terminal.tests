// What the command prints without --sheet: the heading, the picture and the list.
import server/scenarios { start_command }
import ./main { far_hill_grid, far_hill_peaks, output_of, valley, valley_peaks, with_files }

test "a view has a heading, a picture, and a list of the peaks under their verdicts"
    with scenarios {
  expected = """
    From Home, 510 m, looking out to 200 km

                                       ┌Wall    ┌Tall
           │                           │        │
      9.17°┤                           │       ⡠⠳⡀
           │                           │      ⡰⠁ ⠘⡄
           │                     ⣀⣀⣀⣀⠤⠤⠤⠤⠤⠤⣀⣀⣔⣁   ⠘⡄
      2.92°┤       ⢀⣀⡠⠤⠤⠤⠔⠒⠒⠒⠉⠉⠉⠉              ⠉⠉⠉⠉⠚⠒⠒⠢⠤⠤⠤⢄⣀⡀
           │      ⡔⠁                                        ⠈⠑⢄⡀
           │    ⢠⠊                                             ⠈⠢⢄
     -3.33°┤   ⡰⠁                                                 ⠑⠢
           │ ⢀⠎
           │⡰⠁
     -9.58°┤
           │
           └─────────────┬──────────────┬──────────────┬────────────
                         165°           S              195°

    Visible (3)  Height  Bearing  Distance  Angle
    Home          510 m                0 m         you are here
    Wall          700 m   180.0°    2.2 km  4.83°
    Tall         1500 m   188.5°    5.6 km  9.96°

    Too close to call (1)  Height  Bearing  Distance   Angle  Why
    Stack                    50 m   143.3°    2.8 km  -9.48°  the grid has no heights 2.8 km away

    Hidden (1)  Height  Bearing  Distance   Angle  Behind
    Low          400 m   180.0°    4.4 km  -1.46°  Wall, 2.2 km away at -42.0300,146.0200

    """
  with_files(valley, valley_peaks, () => {
    expect output_of("--from home --span 56 --width 64") == expected
  })
}

test "a height or a position that rounds to zero has no sign" with scenarios {
  header = "ncols 3 nrows 3 xllcenter -0.01001 yllcenter -0.01001 cellsize 0.01"
  grid = "{header} -0.2 -0.2 -0.2 700 700 700 0 0 0"
  with_files(grid, "name,lat,lon,height\nReef,-0.01,0,-0.3", () => {
    output = output_of("--from 0.00999,-0.00001")
    expect output.starts_with("From 0.00999,-0.00001, 0 m,") and not output.contains("-0 m")
    expect output.ends_with(" at 0.0000,0.0000\n")
  })
}

test "a view straight down keeps to its width, and to angles that exist" with scenarios {
  with_files(valley, valley_peaks, () => {
    for line in output_of("--from Home --eye 12000 --range 1 --width 40").lines() {
      (angle, some(_)) = line.cut_text("°┤") else continue
      expect angle.size == 6 and angle.trim().to_float() is some(degrees) and degrees >= -90.0
    }
  })
}

test "the higher peak gets the label, and its name is cut to half the strip" with scenarios {
  with_files(valley, "{valley_peaks}\nThe Tallest of All the Peaks,-42.06,146.01,1600", () => {
    output = output_of("--from Home --span 56 --width 40")
    expect output.contains("The Tallest of…┐") and not output.contains("┌Tall")
    expect output.contains("No room for 1 label:")
    expect output.contains("\nThe Tallest of All the Peaks  ")
  })
}

test "colour adds a legend, and changes no character of the picture" with scenarios {
  with_files(valley, valley_peaks, () => {
    parts = output_of("--from Home --colour").split('\u{1b}').list()
    expect parts.any(part => part.starts_with("[38;5;34m"))
    bare = parts[0] + parts[1..].map(part => part.cut('m').1 else "").join("")
    expect bare.replace("\n⠤⠒3 km ⠤⠒10 km ⠤⠒25 km ⠤⠒60 km ⠤⠒more\n", "") == output_of("--from Home")
  })
}

test "a terminal gets colour, unless NO_COLOR is set and --colour isn't given" with scenarios {
  (setting, option, has_colour) =
    each(("", "", true), ("NO_COLOR=1", "", false), ("NO_COLOR=1", "--colour", true))
  with_files(valley, valley_peaks, () => {
    process = start_command("{setting} g.asc p.csv --from Home {option}", has_terminal: true)
    expect process.wait_for_exit(1m) == 0
    expect process.terminal_output().contains("\u{1b}[38;5;") == has_colour
  })
}

// Writes each switch to one of xterm's colours as <34>, and each switch back as <>.
fn with_colours_shown(output: Str) -> Text {
  var shown = output.replace("\u{1b}[39m", "<>")
  for code in [100, 34, 37, 33, 105] { shown = shown.replace("\u{1b}[38;5;{code}m", "<{code}>") }
  shown
}

test "each ridge has the colour for its distance" with scenarios {
  with_files(far_hill_grid, far_hill_peaks, () => {
    output = output_of(`--from "Home Hill" --facing 2 --span 24 --width 40 --colour`)
    expect with_colours_shown(output) == """
      From Home Hill, 500 m, looking out to 200 km

                           ┌Far Hill
             │             │
        4.97°┤            <34>⡠⢣<>
             │           <34>⡰⠁ ⠱⡀<>
             │          <34>⡜    ⠘⡄<>
        3.30°┤        <34>⢀⠎      ⠈⢆<>
             │       <34>⢠⠃        ⠈⢢<>
             │      <34>⡰⠁           ⠱⡀<>
        1.64°┤     <34>⡔⠁    <100>⢀⣀⣀⣀⡀    <34>⠑⡄<>
             │  <100>⢀⣀⣜⠤⠤⠒⠒⠉⠉⠁   ⠈⠉⠑⠒⠢⠤⠼⣄⣀<>
             │<100>⠊⠉⠁                     ⠉⠉⠒⠒⠤⠤⢄⣀<>
       -0.03°┤
             │
             └─────────────┬──────────────────
                           N

      <100>⠤⠒<>3 km <34>⠤⠒<>10 km <37>⠤⠒<>25 km <33>⠤⠒<>60 km <105>⠤⠒<>more

      Visible (2)  Height  Bearing  Distance  Angle
      Home Hill     500 m                0 m         you are here
      Far Hill      905 m     0.1°    4.4 km  5.18°

      """
  })
}
