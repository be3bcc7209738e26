import ./worlds

fn sample(west: F64) -> Grid {
  heights = [[10.0, 20.0, F64.nan()], [30.0, 60.0, -5.0]]
  var grid = worlds.shaped(2, 3, (row, column) => heights[row][column])
  grid.north_west = Place { latitude: -41.0, longitude: west }
  (grid.row_step, grid.column_step) = (0.5, 0.25)
  grid
}

fn height(grid: Grid, latitude: F64, longitude: F64) -> F64? {
  grid.height_at(grid.spot_of(Place { latitude, longitude }))
}

test "a height is blended from the points around it" {
  expect height(sample(146.0), -41.0, 146.0) == 10.0
  expect height(sample(146.0), -41.25, 146.125) == 30.0
  expect height(sample(146.0), -41.5, 146.5) == -5.0
}

test "there's no height off the grid, or in a cell that lacks one" {
  expect height(sample(146.0), -40.99, 146.0) is none
  expect height(sample(146.0), -41.5, 146.51) is none
  expect height(sample(146.0), -41.25, 146.3) is none
  expect height(sample(146.0), -41.0, 146.25) == 20.0
}

test "a grid may cross the date line" {
  expect height(sample(179.875), -41.5, -179.875) == 60.0
  expect sample(179.875).place_of(Spot { row: 1.0, column: 1.0 }).longitude == -179.875
}

test "the sea covers what's missing or below it" {
  var grid = sample(146.0)
  grid.heights.has_sea = true
  expect worlds.heights_of(grid) == [10.0, 20.0, 0.0, 30.0, 60.0, 0.0]
}
