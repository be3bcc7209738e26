// Which ground may hide a peak.
import server/scenarios
import ./main { output_of, with_files }

// Returns a grid of five level rows of three points, with these heights from north to south.
fn slope_grid(west: F64, heights: [Int]) -> Text {
  rows: List<Text> = heights.map(height => "{height} {height} {height}\n")
  "ncols 3\nnrows 5\nxllcenter {west}\nyllcenter -42.01\ncellsize 0.01\nNODATA_value -9999\n"
    + rows.join("")
}

test "a peak due north isn't hidden by ground behind the walker" with scenarios {
  list = "name,latitude,longitude,height\nNorth Peak,-41.977,145.2,1000\n"
  with_files(slope_grid(145.19, [900, 700, 800, 900, 1000]), list, () => {
    expect output_of("--from -41.995,145.2 --sheet view.html") == """
      From -41.995,145.2, 850 m, looking out to 200 km

      Wrote view.html: panorama pages 6, labels 1, left out 0

      Visible (1)  Height  Bearing  Distance  Angle
      North Peak   1000 m     0.0°    2.0 km  4.23°

      """
  })
}

test "a peak due north isn't hidden by ground in front that's under the line" with scenarios {
  list = "name,latitude,longitude,height\nNorth Peak,-41.973,146.54,670\n"
  with_files(slope_grid(146.53, [600, 700, 800, 900, 1000]), list, () => {
    expect output_of("--from -41.996,146.54 --sheet view.html") == """
      From -41.996,146.54, 860 m, looking out to 200 km

      Wrote view.html: panorama pages 6, labels 1, left out 0

      Visible (1)  Height  Bearing  Distance   Angle
      North Peak    670 m     0.0°    2.6 km  -4.31°

      """
  })
}
