// Heights at evenly spaced latitudes and longitudes.
import ./earth { Place }
import ./heights { Heights }
import ./source { Reader }

// The points run from west to east in each row, and the rows from north to south. A missing height
// is a NaN, which carries through the vector loops with no branch.
pub data Grid {
  north_west: Place,
  row_step: F64,
  column_step: F64,
  rows: Size,
  columns: Size,
  heights: Heights,
} where rows >= 2, columns >= 2, heights.index.count() == rows * columns

// A position on the grid, which may be between its points or beyond its edge.
pub data Spot { row: F64, column: F64 }

pub fn Grid.latitude_of(self, row: F64) -> F64 { @north_west.latitude - row * @row_step }

pub fn Grid.longitude_of(self, column: F64) -> F64 { @north_west.longitude + column * @column_step }

pub fn Grid.place_of(self, spot: Spot) -> Place {
  Place { latitude: @latitude_of(spot.row), longitude: earth.turn(0.0, @longitude_of(spot.column)) }
}

// Longitude is measured from the middle column, so that a grid may cross the date line.
pub fn Grid.spot_of(self, place: Place) -> Spot {
  middle = F64(@columns - 1) / 2.0
  Spot {
    row: (@north_west.latitude - place.latitude) / @row_step,
    column: middle + earth.turn(@longitude_of(middle), place.longitude) / @column_step,
  }
}

pub fn Grid.reader(self) -> Reader { Reader(@heights.text) }

// Fills `heights` with part of a row. Any of it that's off the grid is missing.
pub fn Grid.read_row(self, row: Int, first: Int, edit heights: [F32], edit reader: Reader) {
  proved require reader.reads(@heights.text)
  claim reader.reads(@heights.text)
  claim if fails { @heights.text.has_let_down() }

  (from, to) = (max(first, 0), min(first + heights.size, @columns))
  if not 0 <= row < @rows or from >= to {
    heights.fill(F32.nan())
    return
  }

  heights[..from - first].fill(F32.nan())
  @heights.read(row * @columns + from, edit heights[from - first..to - first], edit reader)
  heights[to - first..].fill(F32.nan())
}

// A height that isn't missing.
pub type KnownHeight = F64 where not it.is_nan()

// A spot this close to a row or a column, in cells, was meant to be on it.
const rounding = 1e-6

// Returns the one or two lines of points around a position, each with its share of the height.
fn lines_around(position: F64, count: Int) -> List<(Int, F64)>? {
  before = try (position + rounding).floor().to_int(0, count - 1)
  past = position - F64(before)
  if past <= rounding { return [(before, 1.0)] }
  if before + 1 == count { return none }
  [(before, 1.0 - past), (before + 1, past)]
}

// Returns none if the spot is off the grid, or needs a height that's missing.
pub fn Grid.height_at(self, spot: Spot) -> F64? {
  var reader = @reader()
  @read_height(spot, edit reader)
}

pub fn Grid.read_height(self, spot: Spot, edit reader: Reader) -> KnownHeight? {
  proved require reader.reads(@heights.text)
  claim reader.reads(@heights.text)
  claim if fails { @heights.text.has_let_down() }

  columns = try lines_around(spot.column, @columns)
  var height = 0.0, points = [F32(0); 2]
  for (row, row_share) in try lines_around(spot.row, @rows) {
    @read_row(row, columns[0].0, edit points[..columns.size], edit reader)
    for i, (_, column_share) in columns { height += F64(points[i]) * row_share * column_share }
  }

  KnownHeight.of(height)
}
