// Made-up ground for the tests, and peaks and eyes to put on it.
import random
import ./earth { Eye, Place, Polar }
import ./projection { Meridians, RowTerms, Tile, tile_columns, tile_rows }
import ./grid { Grid, Spot }
import ./grid_file
import ./peaks { Peak }
import ./survey { Limits }

// Returns a grid with points 0.001° apart, about 111 m by 83 m, whose first is at 42° S, 146° E.
pub fn shaped(rows: Size, columns: Size, height: fn(Int, Int) -> F64) -> Grid {
  var text =
    "ncols {columns} nrows {rows} xllcenter 0 yllcenter 0 cellsize 0.001 nodata_value nan\n"
  for i in 0..rows * columns { text.add("{F32(height(i / columns, i % columns))} ") }

  // The plain versions look up one height at a time, which is quicker in small pages.
  var ground = grid_file.read_ascii(:memory(text.into_bytes()), 100)
  ground.north_west = Place { latitude: -42.0, longitude: 146.0 }
  ground
}

// Returns all of a grid's heights, row by row.
pub fn heights_of(ground: Grid) -> List<F32> {
  var heights = List.filled(ground.rows * ground.columns, F32(0)), reader = ground.reader()
  ground.heights.read(0, edit heights, edit reader)
  heights
}

pub fn peak_at(ground: Grid, spot: Spot, height: F64?, name: Str = "Peak") -> Peak {
  place = ground.place_of(spot)
  Peak { name, latitude: place.latitude, longitude: place.longitude, height }
}

// Returns an eye that's `height` above sea level, on a normal day.
pub fn eye_at(ground: Grid, row: F64, column: F64, height: F64 = 2.0) -> Eye {
  Eye { place: ground.place_of(Spot { row, column }), height, refraction: 0.13 }
}

// The command's defaults.
pub const usual_limits = Limits { range: 200_000.0, margin: 5.0 }

// These take in all of `any_world`.
pub const near_limits = Limits { ..usual_limits, range: 20_000.0 }

pub fn any_spot(edit rng: random.Rng, ground: Grid) -> Spot {
  Spot { row: rng.float() * F64(ground.rows - 1), column: rng.float() * F64(ground.columns - 1) }
}

pub fn any_point(edit rng: random.Rng, ground: Grid) -> Spot {
  Spot { row: F64(rng.below(ground.rows)), column: F64(rng.below(ground.columns)) }
}

// Returns rough ground with a few missing heights, and an eye somewhere over it.
pub fn any_world(edit rng: random.Rng) -> (Grid, Eye) {
  relief = [5.0, 60.0, 400.0][rng.below(3)]

  // A long side takes several bands of rows, or several vectors of columns.
  (long, short) = (2 + rng.below(70), 2 + rng.below(14))
  (rows, columns) = if rng.below(2) == 0 { (long, short) } else { (short, long) }
  var ground = shaped(rows, columns, (_, _) => {
    if rng.below(150) == 0 { F64.nan() } else { 500.0 + relief * rng.float() }
  })

  ground.north_west = Place {
    latitude: [-42.0, 0.02, 78.0][rng.below(3)],
    longitude: [146.0, -0.004, 179.996][rng.below(3)],
  }

  place = ground.place_of(any_spot(edit rng, ground))
  (ground, Eye { place, height: 502.0 + relief * rng.float() * 1.5, refraction: 0.13 })
}

// Returns a number that's nothing, or may be as small as rounding, on either side of zero.
pub fn any_hair(edit rng: random.Rng, most: F64) -> F64 {
  [0.0, most, -most][rng.below(3)] * 0.1.pow(16.0 * rng.float())
}

// Returns a place that's on a row, a column or a point of the grid, or within a hair of one.
pub fn any_place_on_a_line(edit rng: random.Rng, ground: Grid) -> Place {
  (spot, point) = (any_spot(edit rng, ground), any_point(edit rng, ground))
  row = (point.row + any_hair(edit rng, 0.01)).clamp(0.0, F64(ground.rows - 1))
  column = (point.column + any_hair(edit rng, 0.01)).clamp(0.0, F64(ground.columns - 1))
  ground.place_of(
    [Spot { ..spot, row }, Spot { ..spot, column }, Spot { row, column }][rng.below(3)]
  )
}

// Returns a small grid with no gaps, whose points are from 30 m to 1 km apart.
pub fn any_small_grid(edit rng: random.Rng, height: fn(Int, Int) -> F64) -> Grid {
  var ground = shaped(2 + rng.below(5), 2 + rng.below(5), height)
  step = [0.000_3, 0.002, 0.01][rng.below(3)]
  (ground.row_step, ground.column_step) = (step, step)
  ground.north_west = Place {
    latitude: [-42.0, step, 60.0][rng.below(3)],
    longitude: [F64(rng.below(36_000) - 18_000) / 100.0, -step, 180.0 - step][rng.below(3)],
  }

  ground
}

// Returns rolling hills that fill several tiles, with or without a blank sea, and an eye over them.
// Their points are from a few centimetres to many degrees apart.
pub fn any_hills(edit rng: random.Rng) -> (Grid, Eye) {
  hills(edit rng, 2 + rng.below(50), 2 + rng.below(100), 0.4)
}

// Returns hills that are wide enough for some of their tiles to be far from every edge.
pub fn any_wide_hills(edit rng: random.Rng) -> (Grid, Eye) {
  var world = hills(edit rng, 350, 400, 0.1)
  world.0.heights.has_sea = rng.below(2) == 0
  world
}

// `pace` is the most that the waves may turn from one point to the next, in radians.
fn hills(edit rng: random.Rng, rows: Size, columns: Size, pace: F64) -> (Grid, Eye) {
  (across, down, phase) = (rng.float() * pace, rng.float() * pace, rng.float() * 6.0)
  (relief, roughness) = ([0.0, 30.0, 900.0, 9000.0][rng.below(4)], [0.0, 0.1][rng.below(2)])
  sea = [0.0, F64.nan()][rng.below(2)]
  var ground = shaped(rows, columns, (row, column) => {
    wave = (F64(row) * down + phase).sin() * (F64(column) * across).cos()
    if wave < -0.2 { sea } else { (relief * (wave + roughness * rng.float())).round() }
  })

  widest = min(180.0 / F64(rows), 360.0 / F64(columns))
  step = min([0.000_004, 0.000_3, 0.01, 0.2, 3.5][rng.below(5)], widest)
  (ground.row_step, ground.column_step) = (step * [1.0, 0.3][rng.below(2)], step)
  height = F64(rows - 1) * ground.row_step
  ground.north_west.latitude = [90.0, height / 2.0, max(-41.0, height - 90.0)][rng.below(3)]
  spot = any_spot(edit rng, ground)
  on_a_point = Spot { row: spot.row.round(), column: spot.column.round() }
  place = ground.place_of(if rng.below(2) == 0 { spot } else { on_a_point })
  (ground, Eye { place, height: 2.0 + relief * rng.float(), refraction: rng.float() * 2.0 - 1.0 })
}

// Returns a range that may end inside the grid, or take in all of it.
pub fn any_range(edit rng: random.Rng, ground: Grid) -> F64 {
  min(ground.column_step * 111_000.0 * [3.0, 30.0, 300.0][rng.below(3)], 1_000_000.0)
}

// Projects a row of points the fast way, as the first row of as many tiles as it takes.
pub fn project_row(eye: Eye, latitude: F64, longitudes: [F64], heights: [F32]) -> List<Polar> {
  padding = [0.0; tile_columns]
  (meridians, padded) = (Meridians(eye, longitudes + padding), heights + [F32(0); tile_columns])
  terms = List.filled(tile_rows, RowTerms(eye, latitude))
  var tile = Tile {}, seen = List<Polar>()
  for at in 0..heights.size by tile_columns {
    end = at + tile_columns
    _ = tile.project(terms, meridians.sines[at..end], meridians.versines[at..end], padded[at..], 0)
    for k in 0..min(tile_columns, heights.size - at) {
      (bearing, distance, angle) = (tile.bearings[k], tile.distances[k], tile.angles[k])
      seen.push(Polar { bearing: F64(bearing), distance: F64(distance), angle: F64(angle) })
    }
  }

  seen
}
