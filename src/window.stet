// The part of the grid that's within range of the eye.
import ./earth { Eye, Place }
import ./grid { Grid }

// The points that are within range, and one more on each side. At the grid's edge, that one is
// outside it and has no height, which is how a ray learns that it has left.
pub data Window { first_row: Int, last_row: Int, first_column: Int, width: Size }

pub fn Window.new(ground: Grid, eye: Eye, range: F64) -> Window {
  spot = ground.spot_of(eye.place)
  (first_row, last_row) = spread(spot.row, ground.rows, ground.row_step, row => {
    place = Place { ..eye.place, latitude: ground.latitude_of(F64(row)) }
    eye.look_at(place, 0.0).distance <= range
  })

  // A meridian is never nearer than this, as the window's parallels are no smaller than its ends'.
  own = earth.parallel_at(eye.place.latitude).radius
  smallest = min(radius_of(ground, first_row), radius_of(ground, last_row))
  (first_column, last_column) = spread(spot.column, ground.columns, ground.column_step, column => {
    turn = earth.turn(eye.place.longitude, ground.longitude_of(F64(column))).to_radians()
    2.0 * own * smallest * (1.0 - turn.cos()) <= range * range
  })

  Window { first_row, last_row, first_column, width: last_column - first_column + 1 }
}

fn radius_of(ground: Grid, row: Int) -> F64 {
  earth.parallel_at(ground.latitude_of(F64(row))).radius
}

// Lines only get further off for the first quarter of the way round, so a walk can leap over those.
const leap = 64

// Walks both ways from `start`, to the first line that's out of range or off the grid. The lines
// are `step` degrees apart.
fn spread(start: F64, count: Size, step: F64, is_in_range: fn(Int) -> Bool) -> (Int, Int) {
  var first = start.floor().to_int(-1, count - 1) else panic("the eye is over the grid")
  var last = first + 1
  quarter = 90.0 / step
  while first >= leap and start - F64(first - leap) < quarter and is_in_range(first - leap) {
    first -= leap
  }

  while last + leap < count and F64(last + leap) - start < quarter and is_in_range(last + leap) {
    last += leap
  }

  while first >= 0 and is_in_range(first) { first -= 1 }
  while last < count and is_in_range(last) { last += 1 }
  (first, last)
}

// No degree on earth is longer than this, and none of latitude is shorter than that.
const metres_per_degree = 112_000.0
const least_metres_per_degree = 110_000.0

// Bounds in metres on the size of a window's cells.
pub data CellSize { least_height: F32, least_width: F32, most_across: F32 }

pub fn Window.cell_size(self, ground: Grid) -> CellSize {
  radius = min(radius_of(ground, @first_row), radius_of(ground, @last_row))
  CellSize {
    least_height: F32(ground.row_step * least_metres_per_degree),
    least_width: F32(ground.column_step.to_radians() * radius),
    most_across: F32(ground.row_step.hypot(ground.column_step) * metres_per_degree),
  }
}

// Returns the run of columns that some rows need, given each column's versine from the eye. The
// rest are so far out of range that no edge between them comes within it.
pub fn columns_in_reach(
  ground: Grid,
  eye: Eye,
  range: F64,
  latitudes: [F64],
  versines: [F32],
) -> (Size, Size) {
  own = earth.parallel_at(eye.place.latitude)
  var least_square = F64.infinity(), least_radius = F64.infinity()
  for latitude in latitudes {
    other = earth.parallel_at(latitude)
    square = (other.radius - own.radius).powi(2) + (other.z - own.z).powi(2)
    (least_square, least_radius) = (min(least_square, square), min(least_radius, other.radius))
  }

  // The square of a distance is that along the meridian, and a multiple of the versine.
  reach = range * 1.001 + 2.0 * metres_per_degree * max(ground.row_step, ground.column_step)
  (room, per_versine) = (reach * reach - least_square, 2.0 * own.radius * least_radius)
  first = versines.find_where(versine => F64(versine) * per_versine <= room) else return (0, 0)
  last = versines.find_last_where(versine => F64(versine) * per_versine <= room) else first
  (max(first - 1, 0), min(last + 2, versines.size))
}
