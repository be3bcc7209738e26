// What --sheet and --declination put on the sheet, and print in the terminal.
import server/scenarios { run_command, write_file }
import ./main { home_grid, home_peaks, old_sheet, output_of, refusal, saved_sheet, with_files }
import ./printed

fn home_hill_output(counts: Str) -> Text {
  """
    From Home Hill, 100 m, looking out to 200 km

    Wrote view.html: {counts}

    Visible (5)           Height  Bearing  Distance  Angle
    Home Hill              100 m                0 m         you are here
    North Tor              700 m    10.0°    8.0 km  4.24°
    east Knob              400 m    95.0°    7.0 km  2.41°
    Tall Spire            1600 m   175.0°    9.0 km  9.41°
    <b>Tom & "Jerry"</b>   500 m   340.0°    6.0 km  3.77°

    Too close to call (1)  Height  Bearing  Distance  Angle  Why
    Far Cap                1500 m    30.1°   20.0 km  3.92°  the grid has no heights 13.2 km away

    Hidden (1)  Height  Bearing  Distance  Angle  Behind
    Low Dome     500 m   185.0°    9.0 km  2.50°  an unnamed ridge, 4.5 km away at -42.0400,146.0953

    """
}

test "a sheet replaces its file, and takes the picture's place" with scenarios {
  with_files(home_grid, home_peaks, () => {
    write_file("view.html", old_sheet)
    options = `--from "Home Hill" --facing 0 --span 90 --sheet view.html`
    expected = home_hill_output("panorama pages 2, labels 2, left out 0")
    expect output_of("{options} --width 40") == expected
    saved = saved_sheet()
    all = printed.elements(saved)
    expect printed.select(all, "header", "text")[0].text == expected.lines()[0]
    expect printed.select(all, "label", "text").map(label => label.text)
      == [`<b>Tom & "Jerry"</b> 500 m, 6.0 km`, "North Tor 700 m, 8.0 km"]
    expect printed.index_rows(all) == [
      `<b>Tom & "Jerry"</b>|500 m|340.0°|6.0 km|1|`,
      "Far Cap|1500 m|30.1°|20.0 km|2|too close to call",
      "North Tor|700 m|10.0°|8.0 km|2|",
    ]

    expect output_of("{options} --width 500 --colour") == expected and saved_sheet() == saved
  })
}

test "a declination adds a magnetic scale to each page, and a column to the index" with scenarios {
  with_files(home_grid, home_peaks, () => {
    expect output_of(`--from "Home Hill" --sheet view.html --declination 15`)
      == home_hill_output("panorama pages 6, labels 4, left out 0")
    saved = saved_sheet()
    expect saved.count(">True bearings<") == 6 and saved.count(">Magnetic bearings, ") == 6
    expect printed.index_rows(printed.elements(saved)) == [
      `<b>Tom & "Jerry"</b>|500 m|340.0°|325.0°|6.0 km|6|`,
      "east Knob|400 m|95.0°|80.0°|7.0 km|2|",
      "Far Cap|1500 m|30.1°|15.1°|20.0 km|1|too close to call",
      "North Tor|700 m|10.0°|355.0°|8.0 km|1|",
      "Tall Spire|1600 m|175.0°|160.0°|9.0 km|3|",
    ]

    _ = output_of(`--from "Home Hill" --sheet view.html`)
    expect not saved_sheet().contains("Magnetic")
  })
}

test "a declination needs a sheet, and is from -180 to 180" with scenarios {
  with_files(home_grid, home_peaks, () => {
    command = `g.asc p.csv --from "Home Hill" --declination`
    expect run_command("{command} 15") == refusal(2, "--declination needs --sheet (see --help)")
    for (value, exit_code) in [("-180", 0), ("180", 0), ("-180.1", 2), ("180.1", 2), ("nan", 2)] {
      expect Int(run_command("{command} {value} --sheet view.html").exit_code) == exit_code
    }
  })
}

const plain_grid: Str = embed "../test/cases/plain.asc"
const arc_80: Str = embed "../test/cases/arc_80.csv"
const arc_81: Str = embed "../test/cases/arc_81.csv"
const line_82: Str = embed "../test/cases/line_82.csv"

test "a crowded page is halved, or leaves out the lowest peaks" with scenarios {
  (list, counts, left_out) = each(
    (arc_80, "pages 1, labels 80, left out 0", ""),
    (arc_81, "pages 2, labels 81, left out 0", ""),
    (line_82, "pages 6, labels 80, left out 2", "P1 P2"),
  )
  with_files(plain_grid, list, () => {
    options = "--from -42,146.1 --eye 50 --facing 90 --span 60"
    listing = output_of(options).cut_text("\nVisible (").1 else panic("none is visible")
    expect output_of("{options} --sheet view.html") == """
      From -42,146.1, 0 m, looking out to 200 km

      Wrote view.html: panorama {counts}

      Visible ({listing}
      """
    rows = printed.index_rows(printed.elements(saved_sheet()))
    expect rows.filter(row => row.ends_with("|left out")).map(row => copy row.cut('|').0).join(" ")
      == left_out
  })
}
