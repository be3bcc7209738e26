// A peak whose height is blank or -9999 in the list, and so is taken from the grid.
import server/scenarios { run_command }
import ./main { output_of, refusal, ridge_grid, saved_sheet, valley, with_files }
import ./printed

const knob_grid: Str = embed "../test/cases/knob.asc"

const knob_listing = """
  Visible (5)   Height  Bearing  Distance  Angle
  Home Hill      100 m                0 m         you are here
  North Tor     ~693 m     6.3°    7.8 km  4.31°
  East Knob    ~1234 m    80.5°    6.7 km  9.54°
  Tall Spire    1810 m   170.6°   10.1 km  9.53°
  The Wall      ~600 m   190.6°    4.5 km  6.27°

  Too close to call (1)   Height  Bearing  Distance  Angle  Why
  Shy Top                ~1102 m   174.7°    8.9 km  6.36°  the line is 0.6 m over the ridge 1.2 km E of The Wall, 4.5 km away at -42.0400,146.1050

  Hidden (1)  Height  Bearing  Distance  Angle  Behind
  Low Dome    ~500 m   185.3°    8.9 km  2.52°  the ridge 414 m E of The Wall, 4.5 km away at -42.0400,146.0950

  """

test "a peak with a blank height stands at the grid's, which is marked" with scenarios {
  list = """
    name,latitude,longitude,height
    Home Hill,-42,146.1,100
    North Tor,-41.9302,146.1103,
    East Knob,-41.99,146.18,
    Tall Spire,-42.09,146.12,1810
    Low Dome,-42.08,146.09,
    Shy Top,-42.08,146.11,
    The Wall,-42.04,146.09,
    """
  expected = """
    From Home Hill, 100 m, looking out to 200 km

                 ┌North Tor
           │     │
      4.11°┤    ⢠⠋⠉⠑⠒⠒⢆
           │    ⡎     ⠘⡄
           │   ⢰⠁      ⢣
      2.42°┤   ⡇       ⠈⡆
           │  ⡸         ⠸⡀
           │ ⢀⠇          ⠱⡀
      0.72°┤ ⡜            ⠱⡀
           │⢠⠃             ⠱⡀
           │⠎               ⠱⡤⠤⠤⠤⠤⠤⠤⠤⠤⠤⠤⠤⠤⠤⠤⠤⠤⠤⠤⠤⠤⠤⢄⣀⣀⣀⣀⣀⣀⣀⣀⣀⣀⣀⣀
     -0.97°┤
           │
           └┬────────────┬────────────┬────────────┬────────────
            N            15°          30°          NE

                             ┌East Knob
           │                 │
      9.10°┤                 ⡞⡄
           │                ⡜ ⠘⡄
           │               ⡜   ⠘⡄
      5.60°┤              ⡰⠁    ⠱⡀
           │             ⢰⠁      ⠱⡀
           │            ⢠⠃        ⠱⡀
      2.09°┤           ⢠⠃          ⢣
           │          ⢀⠎            ⢣
           │⣀⣀⣀⣀⣀⣀⣀⣀⣀⣀⠎              ⢣⣀⣀⣀⣀⣀⣀⣀⣀⣀⣀⣀⣀⣀⣀⣀⣀⣀⣀⣀⣀⣀⣀⣀⣀⣀⣀
     -1.41°┤
           │
           └┬────────────┬────────────┬────────────┬────────────
            60°          75°          E            105°

                                             Tall Spire┐
           │                                           │
      9.09°┤                                           ⡸⡀
           │                                           ⡇⢇
           │                                        ⢀⣀⣸⣀⣘⣄⣀⣀⣀⣀⣀⣀
      5.62°┤                          ⡠⠔⠒⠒⠒⠒⠒⠉⠉⠉⠉⠉⠉⠉⠁
           │                         ⡜
           │                       ⢀⠜
      2.16°┤                      ⢀⠎
           │                     ⢠⠊
           │⣀⣀⣀⣀⣀⣀⣀⣀⣀⣀⣀⣀⣀⣀⣀⣀⣀⣀⣀⣀⣠⠃
     -1.31°┤
           │
           └┬────────────┬────────────┬────────────┬───────────┬
            120°         SE           150°         165°        S

    {knob_listing}
    """
  with_files(knob_grid, list, () => {
    expect output_of(`--from "Home Hill" --width 60 --span 180 --facing 90`) == expected
  })
}

test "the sheet's labels and index mark the grid's heights as the list does" with scenarios {
  list = """
    Name,Ele,Lat,Lon
    Home Hill,100,-42,146.1
    North Tor,   ,-41.9302,146.1103
    East Knob,"",-41.99,146.18
    Tall Spire,1810,-42.09,146.12
    Low Dome,,-42.08,146.09
    Shy Top,,-42.08,146.11
    The Wall,,-42.04,146.09
    """
  with_files(knob_grid, list, () => {
    expect output_of(`--from "Home Hill" --sheet view.html`) == """
      From Home Hill, 100 m, looking out to 200 km

      Wrote view.html: panorama pages 6, labels 4, left out 0

      {knob_listing}
      """
    all = printed.elements(saved_sheet())
    expect printed.select(all, "label", "text").map(label => label.text) == [
      "North Tor ~693 m, 7.8 km",
      "East Knob ~1234 m, 6.7 km",
      "Tall Spire 1810 m, 10.1 km",
      "The Wall ~600 m, 4.5 km",
    ]

    expect printed.index_rows(all) == [
      "East Knob|~1234 m|80.5°|6.7 km|2|",
      "North Tor|~693 m|6.3°|7.8 km|1|",
      "Shy Top|~1102 m|174.7°|8.9 km|3|too close to call",
      "Tall Spire|1810 m|170.6°|10.1 km|3|",
      "The Wall|~600 m|190.6°|4.5 km|4|",
    ]
  })
}

test "a viewpoint's height may be blank, and the heading has no mark" with scenarios {
  list = """
    name,latitude,longitude,height
    Home Hill,-42,146.1,100
    East Knob,-41.99,146.18,
    North Tor,-41.93,146.11,0
    Tall Spire,-42.09,146.12,
    """
  expected = """
    From East Knob, 1234 m, looking out to 200 km

    Wrote view.html: panorama pages 6, labels 3, left out 0

    Visible (4)   Height  Bearing  Distance   Angle
    East Knob    ~1234 m                0 m          you are here
    Tall Spire   ~1800 m   204.1°   12.2 km   2.60°
    Home Hill      100 m   260.5°    6.7 km  -9.62°
    North Tor        0 m   318.9°    8.8 km  -3.51°

    """
  with_files(knob_grid, list, () => {
    expect output_of(`--from "East Knob" --sheet view.html`) == expected
    expect saved_sheet().count("From East Knob, 1234 m, looking") == 8
  })
}

test "a blank height follows --sea, but only on the grid" with scenarios {
  grid = valley.replace("\n0 0 0 0 0\n0 0 500", "\n0 -7.6 0 -0.2 0\n0 0 500")
  list = "name,lat,lon,ele\nGap,-42.03,146.04,\nDeep,-42,146.01,\nReef,-42,146.03,\nOff,-41,146,"
  with_files(grid, list, () => {
    for (option, heights) in [("", ["", "~-8", "~0", ""]), ("--sea", ["~0", "~0", "~0", ""])] {
      rows = output_of("--from -42.01,146.02 --sheet view.html {option}").lines()
      for i, name in ["Gap ", "Deep ", "Reef ", "Off "] {
        row = rows.first_where(line => line.starts_with(name)) else panic("{name}isn't listed")
        expect (row.words().first_where(word => word.has('~')) else "") == heights[i]
      }
    }
  })
}

test "a peak with no height in the list or the grid is too close to call, even behind a wall"
    with scenarios {
  list = "name,lat,lon,ele\nStack,-42.03,146.04,\nBeyond,-42.1,146.02,\nLow,-42.1,146.02,0"
  with_files(valley, list, () => {
    expect output_of("--from -42.01,146.02 --sheet view.html") == """
      From -42.01,146.02, 500 m, looking out to 200 km

      Wrote view.html: panorama pages 6, labels 0, left out 0

      Too close to call (2)  Height  Bearing  Distance  Angle  Why
      Stack                           143.3°    2.8 km         the grid has no heights 2.8 km away
      Beyond                          180.0°   10.0 km         the grid has no heights 6.7 km away

      Hidden (1)  Height  Bearing  Distance   Angle  Behind
      Low            0 m   180.0°   10.0 km  -2.91°  the ridge 1.7 km W of Stack, 2.2 km away at -42.0300,146.0200

      """
    expect printed.index_rows(printed.elements(saved_sheet()))
      == ["Beyond||180.0°|10.0 km|4|too close to call", "Stack||143.3°|2.8 km|3|too close to call"]
    expect run_command("g.asc p.csv --from Stack")
      == refusal(1, `"Stack" has no height in the grid`)
  })
}

test "a blank height excuses no other mistake in the list" with scenarios {
  (list, message) = each(
    (
      "name,latitude,longitude,height\nHome Hill,-42,146.1,100\nEast Knob,-41.99,146.18,\nNorth Tor,-41.93,146.11,?\n",
      "height: must be a number, on line 4",
    ),
    (
      "name,latitude,longitude\nHome Hill,-42,146.1\nEast Knob,-41.99,146.18\n",
      "height: there's no column with this heading, on line 1",
    ),
    (
      "name,latitude,longitude,height\nHome Hill,-42,146.1,100\nEast Knob,,146.18,\n",
      "latitude: is empty, but must be a number, on line 3",
    ),
  )
  with_files(knob_grid, list, () => {
    expect run_command(`g.asc p.csv --from "Home Hill"`) == refusal(1, "p.csv: {message}")
  })
}

test "-9999 is no height in a grid with another NODATA_value, or in the list" with scenarios {
  grid = ridge_grid.replace("value -9999", "value -32768").replace("900 900 900", "900 -9999 900")
  list = """
    name,latitude,longitude,height
    Home Hill,-42,146.01,500
    Far Hill,-41.961,146.011,450
    The Knoll,-41.993,146.014,-9999.0
    """
  with_files(grid, list, () => {
    expect output_of(`--from "Home Hill" --sheet view.html`) == """
      From Home Hill, 500 m, looking out to 200 km

      Wrote view.html: panorama pages 6, labels 1, left out 0

      Visible (2)  Height  Bearing  Distance    Angle
      Home Hill     500 m                0 m           you are here
      The Knoll    ~348 m    23.1°     845 m  -10.33°

      Too close to call (1)  Height  Bearing  Distance   Angle  Why
      Far Hill                450 m     1.1°    4.3 km  -0.70°  the grid has no heights 2.2 km away

      """
  })
}

// The two peaks are on one bearing, so only one can have a label.
fn cairn_and_knob(cairn_height: Str) -> Text {
  """
    name,latitude,longitude,height
    Home Hill,-42,146.1,100
    Near Cairn,-41.995,146.14,{cairn_height}
    East Knob,-41.99,146.18,
    """
}

const toward_knob = `--from "Home Hill" --width 40 --span 40 --facing 80`

test "a height from the grid takes the label from a lower listed one" with scenarios {
  expected = """
    From Home Hill, 100 m, looking out to 200 km

                            ┌East Knob
           │                │
      9.10°┤               ⢠⢣
           │              ⢀⠎ ⢣
           │              ⡜   ⢣
      5.60°┤             ⡜    ⠈⢆
           │            ⡰⠁     ⠘⡄
           │           ⢠⠃       ⠘⡄
      2.09°┤          ⢀⠇         ⠱⡀
           │          ⡎           ⢱
           │⣀⣀⣀⣀⣀⣀⣀⣀⣀⡜             ⠣⣀⣀⣀⣀⣀⣀⣀⣀
     -1.41°┤
           │
           └┬───────────┬───────────┬───────
            60°         75°         E
    No room for 1 label: try --span.

    Visible (3)   Height  Bearing  Distance  Angle
    Home Hill      100 m                0 m         you are here
    Near Cairn     400 m    80.5°    3.4 km  5.05°
    East Knob    ~1234 m    80.5°    6.7 km  9.54°

    """
  with_files(knob_grid, cairn_and_knob("400"), () => { expect output_of(toward_knob) == expected })
}

test "a height from the grid gives up the label to a higher listed one" with scenarios {
  expected = """
    From Home Hill, 100 m, looking out to 200 km

                            ┌Near Cairn
           │                │
     18.74°┤                ⠁
           │
           │
     11.80°┤
           │               ⢀⠤⡀
           │              ⡔⠁ ⠑⢄
      4.87°┤            ⡠⠊     ⠑⡄
           │          ⢀⠔⠁       ⠈⠢⡀
           │⣀⣀⣀⣀⣀⣀⣀⣀⣀⡠⠊           ⠘⢄⣀⣀⣀⣀⣀⣀⣀⣀
     -2.07°┤
           │
           └┬───────────┬───────────┬───────
            60°         75°         E
    No room for 1 label: try --span.

    Visible (3)   Height  Bearing  Distance   Angle
    Home Hill      100 m                0 m          you are here
    Near Cairn    1300 m    80.5°    3.4 km  19.61°
    East Knob    ~1234 m    80.5°    6.7 km   9.54°

    """
  with_files(knob_grid, cairn_and_knob("1300"), () => { expect output_of(toward_knob) == expected })
}

test "a height from the grid isn't rounded when it competes for a label" with scenarios {
  (cairn_height, labelled) = each(("1234.3", "┌East Knob"), ("1234.45", "┌Near Cairn"))
  with_files(knob_grid, cairn_and_knob(cairn_height), () => {
    output = output_of(toward_knob)
    expect output.contains(labelled) and output.contains("No room for 1 label")
  })
}
