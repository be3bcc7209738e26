// Which peaks get a verdict, and which ground may hide them.
import server/scenarios
import ./main { output_of, ridge_grid, with_files }

// Returns a grid of five level rows of three points, with these heights from north to south.
fn slope_grid(west: F64, heights: [Int]) -> Text {
  rows: List<Text> = heights.map(height => "{height} {height} {height}\n")
  "ncols 3\nnrows 5\nxllcenter {west}\nyllcenter -42.01\ncellsize 0.01\nNODATA_value -9999\n"
    + rows.join("")
}

test "a peak due north isn't hidden by ground behind the walker" with scenarios {
  list = "name,latitude,longitude,height\nNorth Peak,-41.977,145.2,1000\n"
  with_files(slope_grid(145.19, [900, 700, 800, 900, 1000]), list, () => {
    expect output_of("--from -41.995,145.2 --sheet view.html") == """
      From -41.995,145.2, 850 m, looking out to 200 km

      Wrote view.html: panorama pages 6, labels 1, left out 0

      Visible (1)  Height  Bearing  Distance  Angle
      North Peak   1000 m     0.0°    2.0 km  4.23°

      """
  })
}

test "a peak due north isn't hidden by ground in front that's under the line" with scenarios {
  list = "name,latitude,longitude,height\nNorth Peak,-41.973,146.54,670\n"
  with_files(slope_grid(146.53, [600, 700, 800, 900, 1000]), list, () => {
    expect output_of("--from -41.996,146.54 --sheet view.html") == """
      From -41.996,146.54, 860 m, looking out to 200 km

      Wrote view.html: panorama pages 6, labels 1, left out 0

      Visible (1)  Height  Bearing  Distance   Angle
      North Peak    670 m     0.0°    2.6 km  -4.31°

      """
  })
}

// The ridge is a little above the line from Home Hill to Far Hill.
const low_ridge_grid = ridge_grid.replace("900 900 900", "490 490 490")

test "a ridge within --margin of the line is too close to call, and one above that hides"
    with scenarios {
  list = """
    name,latitude,longitude,height
    Home Hill,-42,146.01,500
    Far Hill,-41.961,146.011,460
    Low Hill,-41.972,146.004,330
    """
  with_files(low_ridge_grid, list, () => {
    expect output_of(`--from "Home Hill" --margin 20 --sheet view.html`) == """
      From Home Hill, 500 m, looking out to 200 km

      Wrote view.html: panorama pages 6, labels 0, left out 0

      Visible (1)  Height  Bearing  Distance  Angle
      Home Hill     500 m                0 m         you are here

      Too close to call (1)  Height  Bearing  Distance   Angle  Why
      Far Hill                460 m     1.1°    4.3 km  -0.57°  the line is 9.9 m under the ridge 1.0 km SSE of Low Hill, 2.2 km away at -41.9800,146.0105

      Hidden (1)  Height  Bearing  Distance   Angle  Behind
      Low Hill     330 m   350.9°    3.1 km  -2.99°  the ridge 900 m S of its summit, 2.2 km away at -41.9800,146.0057

      """
  })
}

test "the curve of the sea hides a far island" with scenarios {
  grid = "ncols 3\nnrows 21\nxllcenter 146\nyllcenter -42\ndx 0.05\ndy 0.05\nNODATA_value -9999\n"
    + "0 0 0\n".repeat(21)
  with_files(grid, "name,latitude,longitude,height\nFar Island,-41.1,146.06,290\n", () => {
    options = "--from -42,146.05 --eye 100 --refraction 0 --margin 0 --sheet view.html"
    expect output_of(options) == """
      From -42,146.05, 0 m, looking out to 200 km

      Wrote view.html: panorama pages 6, labels 0, left out 0

      Hidden (1)  Height  Bearing  Distance   Angle  Behind
      Far Island   290 m     0.5°  100.0 km  -0.34°  an unnamed ridge, 33.3 km away at -41.7000,146.0534

      """
  })
}

test "a peak beyond --range gets no verdict" with scenarios {
  list = "name,latitude,longitude,height\nFar Hill,-41.961,146.011,460\n"
  with_files(low_ridge_grid, list, () => {
    expect output_of("--from -42,146.01 --range 4 --facing 0 --span 20 --sheet view.html") == """
      From -42,146.01, 500 m, looking out to 4 km

      Wrote view.html: panorama pages 1, labels 0, left out 0

      No listed peak is within range.

      """
  })
}
