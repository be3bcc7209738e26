// Where --from puts the walker, and which peaks are then "you are here".
import server/scenarios { run_command, write_file }
import ./main { far_hill_grid, output_of, refusal, saved_sheet, valley, valley_peaks, with_files }
import ./printed

test "a viewpoint that's unknown, off the grid or the name of several peaks is refused"
    with scenarios {
  with_files(valley, valley_peaks, () => {
    expect run_command("g.asc p.csv --from 146,-42")
      == refusal(1, `"146,-42" is neither a listed peak nor a LATITUDE,LONGITUDE`)
    expect run_command("g.asc p.csv --from Elsewhere")
      == refusal(1, `"Elsewhere" has no height in the grid`)
    write_file("p.csv", "{valley_peaks}\nHOME,-42,146,9")
    expect run_command("g.asc p.csv --from Home")
      == refusal(1, `"Home" is the name of several peaks, so give a LATITUDE,LONGITUDE`)
  })
}

test "two names that differ only in case are both the viewpoint's, so it's refused" with scenarios {
  list = "name,latitude,longitude,height\nSugarloaf,-42,146.01,500\nSUGARLOAF,-41.96,146.01,905\n"
  with_files(far_hill_grid, list, () => {
    expect run_command("g.asc p.csv --from Sugarloaf")
      == refusal(1, `"Sugarloaf" is the name of several peaks, so give a LATITUDE,LONGITUDE`)
  })
}

test "a viewpoint that's listed below the ground stands on it" with scenarios {
  with_files(valley, valley_peaks.replace("146.02,510", "146.02,490"), () => {
    output = output_of("--from Home")
    expect output.starts_with("From Home, 500 m,") and output.contains("490 m")
  })
}

const twin_grid = """
  ncols 5
  nrows 5
  xllcenter 146.061
  yllcenter -41.923
  dx 0.001
  dy 0.001
  NODATA_value -9999
  1400 1420 1440 1420 1400
  1420 1470 1510 1470 1420
  1410 1450 1470 1450 1410
  1420 1480 1530 1490 1420
  1400 1420 1440 1420 1400
  """

const twin_peaks = """
  name,latitude,longitude,height
  North Top,-41.92,146.063,1516
  South Top,-41.9217,146.0634,1560
  """

test "a twin summit is named in the list, on the sheet and in the terminal" with scenarios {
  with_files(twin_grid, "{twin_peaks}\nTrig Point,-41.9198,146.0632,1512", () => {
    expect output_of(`--from "North Top" --sheet view.html`) == """
      From North Top, 1516 m, looking out to 200 km

      Wrote view.html: panorama pages 6, labels 1, left out 0

      Visible (3)  Height  Bearing  Distance    Angle
      North Top    1516 m                0 m           you are here
      Trig Point   1512 m    36.8°      28 m  -12.21°  you are here
      South Top    1560 m   170.0°     192 m   12.35°

      """
    all = printed.elements(saved_sheet())
    expect printed.select(all, "label", "text").map(label => label.text)
      == ["South Top 1560 m, 192 m"]
    expect printed.index_rows(all) == ["South Top|1560 m|170.0°|192 m|3|"]

    picture = output_of(`--from "North Top"`).cut_text("\nVisible").0
    expect picture.contains("┌South Top") and picture.count("┌") + picture.count("┐") == 1
  })
}

test "between twin summits, the walker is at the nearer" with scenarios {
  with_files(twin_grid, twin_peaks, () => {
    expect output_of("--from -41.9207,146.0633 --sheet view.html") == """
      From -41.9207,146.0633, 1474 m, looking out to 200 km

      Wrote view.html: panorama pages 6, labels 1, left out 0

      Visible (2)  Height  Bearing  Distance   Angle
      South Top    1560 m   175.7°     111 m  36.95°
      North Top    1516 m   342.3°      82 m  25.99°  you are here

      """
  })
}
