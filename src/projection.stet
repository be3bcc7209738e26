// Turns a tile of ground points into bearings, distances and angles, a vector at a time.
//
// This gives the answers of `Eye.look_at`, in F32. That can't hold an earth-centred coordinate to
// better than half a metre, so everything here is an offset from the eye. The sines and the large
// subtractions are done in F64, once for each row and each column, which leaves only arithmetic for
// each point.
import masks
import math { pi }
import ./earth { Eye }

// The most that a bearing or an angle differs from the plain version's, from `min_distance` to
// `max_distance`. Right under the eye, a bearing means nothing.
pub const angle_tolerance = 0.001
pub const min_distance = 1.0
pub const max_distance = 1_000_000.0

// The sine and the versine (1 - cosine) of each column's longitude, counted from the eye's.
pub data Meridians { sines: List<F32>, versines: List<F32> } where sines.size == versines.size

// Unlike 1 - cos, this keeps its precision for a small angle.
fn versine_of(radians: F64) -> F64 { 2.0 * (radians / 2.0).sin().powi(2) }

pub fn Meridians.new(eye: Eye, longitudes: [F64]) -> Meridians {
  turns = longitudes.map(longitude => earth.turn(eye.place.longitude, longitude).to_radians())
  Meridians { sines: turns.map(t => F32(t.sin())), versines: turns.map(t => F32(versine_of(t))) }
}

// A vector in the eye's frame that depends on the column, and is shared by a row.
data RowVector {
  east_per_sine: F32,
  north: F32,
  north_per_versine: F32,
  up: F32,
  up_per_versine: F32,
}

inline fn RowVector.at(self, sine: F32, versine: F32) -> (F32, F32, F32) {
  (
    @east_per_sine * sine,
    @north_per_versine.mul_add(versine, @north),
    @up_per_versine.mul_add(versine, @up),
  )
}

pub type RowTerms {
  chord: RowVector,  // from sea level under the eye to sea level under the point
  tilt: RowVector,   // the point's vertical, less the eye's
  eye_height: F32,
  eye_height_rest: F32,  // what rounding took from eye_height, which matters for the nearest ground
  lift_per_metre: F32,
}

pub fn RowTerms.new(eye: Eye, latitude: F64) -> RowTerms {
  (own, other) = (earth.parallel_at(eye.place.latitude), earth.parallel_at(latitude))
  (outward, northward) = (other.radius - own.radius, other.z - own.z)
  (sine, cosine) = (eye.place.latitude.to_radians().sin(), eye.place.latitude.to_radians().cos())
  row_cosine = latitude.to_radians().cos()
  arc = (latitude - eye.place.latitude).to_radians()
  RowTerms {
    chord: RowVector {
      east_per_sine: F32(other.radius),
      north: F32(cosine * northward - sine * outward),
      north_per_versine: F32(sine * other.radius),
      up: F32(cosine * outward + sine * northward),
      up_per_versine: F32(-cosine * other.radius),
    },
    tilt: RowVector {
      east_per_sine: F32(row_cosine),
      north: F32(arc.sin()),
      north_per_versine: F32(sine * row_cosine),
      up: F32(-versine_of(arc)),
      up_per_versine: F32(-cosine * row_cosine),
    },
    eye_height: F32(eye.height),
    eye_height_rest: F32(eye.height - F64(F32(eye.height))),
    lift_per_metre: F32(eye.lift_per_metre()),
  }
}

pub const tile_rows = 17
pub const tile_columns = 32
const tile_points = tile_rows * tile_columns

// An index into a tile.
pub type Point = Int where 0 <= it < tile_points

// How a small rectangle of points appears, row after row. A missing height has a bearing and a
// distance, and its angle is NaN.
pub data Tile {
  bearings: [F32; tile_points] = [0.0; tile_points],
  distances: [F32; tile_points] = [0.0; tile_points],
  angles: [F32; tile_points] = [0.0; tile_points],

  // The two sides of each angle.
  rises: [F32; tile_points] = [0.0; tile_points],
  levels: [F32; tile_points] = [0.0; tile_points],
}

// The bounds of a tile's bearings, distances and known angles, and whether any angle is missing.
pub data Extent { left: F32, right: F32, near: F32, far: F32, top: F32, has_gap: Bool }

pub spec fn Extent.holds(self, tile: Tile, point: Point) -> Bool {
  (bearing, distance, angle) = (tile.bearings[point], tile.distances[point], tile.angles[point])
  (bearing.is_nan() or @left <= bearing <= @right)
    and (distance.is_nan() or @near <= distance <= @far)
    and if angle.is_nan() { @has_gap } else { angle <= @top }
}

// Fills the tile. The heights of each row start `stride` after those of the row before.
//
// Each point takes a long chain of steps that wait for one another. Three short loops keep the
// processor busier than one long one would.
pub simd fn Tile.project(
  edit self,
  rows: [RowTerms],
  sines: [F32],
  versines: [F32],
  heights: [F32],
  stride: Size,
) -> Extent {
  require rows.size == tile_rows, sines.size == tile_columns, versines.size == tile_columns
  require heights.size >= (tile_rows - 1) * stride + tile_columns
  claim every point: Point { result.holds(self, point) }

  for row, terms in rows {
    @measure_row(row, terms, sines, versines, heights[row * stride..row * stride + tile_columns])
  }

  for row, terms in rows { @find_bearings(row, terms, sines, versines) }
  var bounds = Bounds {}
  for row, terms in rows {
    invariant bounds.are_numbers()
    invariant every point in 0..row * tile_columns { bounds.lane(point % lanes).holds(self, point) }

    @find_angles(row, terms)
    for at in 0..tile_columns by lanes {
      invariant every point in 0..row * tile_columns + at {
        bounds.lane(point % lanes).holds(self, point)
      }

      bounds.widen(self, row * tile_columns + at)
    }
  }

  bounds.extent()
}

type Row = Int where 0 <= it < tile_rows
type Lanes = [F32; tile_columns]

inline fn store(edit points: [F32; tile_points], row: Row, values: Lanes) {
  for k in 0..tile_columns { points[row * tile_columns + k] = values[k] }
}

// Leaves a tangent in place of each bearing.
inline fn Tile.measure_row(
  edit self,
  row: Row,
  terms: RowTerms,
  sines: [F32],
  versines: [F32],
  heights: [F32],
) {
  require sines.size == tile_columns, versines.size == tile_columns, heights.size == tile_columns

  var distances: Lanes = [0.0; tile_columns], tangents: Lanes = [0.0; tile_columns]
  var rises: Lanes = [0.0; tile_columns], levels: Lanes = [0.0; tile_columns]
  for k in 0..tile_columns {
    (east, north, up) = terms.chord.at(sines[k], versines[k])
    (tilt_east, tilt_north, tilt_up) = terms.tilt.at(sines[k], versines[k])
    distances[k] = east.mul_add(east, north.mul_add(north, up * up)).sqrt()
    tangents[k] = least_tangent(east.abs(), north.abs())

    height = heights[k]
    (sight_east, sight_north) = (height.mul_add(tilt_east, east), height.mul_add(tilt_north, north))
    rises[k] = height.mul_add(tilt_up, up) + (height - terms.eye_height - terms.eye_height_rest)
    levels[k] = sight_east.mul_add(sight_east, sight_north * sight_north).sqrt()
  }

  store(edit @distances, row, distances)
  store(edit @rises, row, rises)
  store(edit @levels, row, levels)
  store(edit @bearings, row, tangents)
}

// Leaves a tangent in place of each angle.
inline fn Tile.find_bearings(edit self, row: Row, terms: RowTerms, sines: [F32], versines: [F32]) {
  require sines.size == tile_columns, versines.size == tile_columns

  var bearings: Lanes = [0.0; tile_columns], tangents: Lanes = [0.0; tile_columns]
  for k in 0..tile_columns {
    at = row * tile_columns + k
    (east, north, _) = terms.chord.at(sines[k], versines[k])
    off_meridian = acute_angle(east.abs(), north.abs(), @bearings[at])
    off_north = if north < 0.0 { 180.0 - off_meridian } else { off_meridian }
    bearings[k] = if east < 0.0 { 360.0 - off_north } else { off_north }
    tangents[k] = least_tangent(@rises[at].abs(), @levels[at])
  }

  store(edit @bearings, row, bearings)
  store(edit @angles, row, tangents)
}

inline fn Tile.find_angles(edit self, row: Row, terms: RowTerms) {
  claim identical(@bearings, old @bearings) and identical(@distances, old @distances)
  claim every point in 0..row * tile_columns { identical(@angles[point], (old @angles)[point]) }

  var angles: Lanes = [0.0; tile_columns]
  for k in 0..tile_columns {
    at = row * tile_columns + k
    size = acute_angle(@rises[at].abs(), @levels[at], @angles[at])
    unbent_angle = if @rises[at] < 0.0 { -size } else { size }
    angles[k] = @distances[at].mul_add(terms.lift_per_metre, unbent_angle)
  }

  store(edit @angles, row, angles)
}

// Returns the tangent of a right triangle's smallest angle, for sides that aren't negative. It's
// NaN if `opposite` is, and 0 if both sides are 0.
inline fn least_tangent(opposite: F32, adjacent: F32) -> F32 {
  (short, long) = if opposite > adjacent { (adjacent, opposite) } else { (opposite, adjacent) }
  short / (long + F32.smallest_normal())
}

const degrees_per_radian = F32(180.0 / pi)

// Returns atan(opposite / adjacent) in degrees, where `x` is the `least_tangent` of those sides.
inline fn acute_angle(opposite: F32, adjacent: F32, x: F32) -> F32 {
  // Abramowitz and Stegun 4.4.49, which is within 2e-8 radians for x from 0 to 1.
  square = x * x
  var series = F32(0.0028662257)
  series = series.mul_add(square, -0.0161657367)
  series = series.mul_add(square, 0.0429096138)
  series = series.mul_add(square, -0.07528964)
  series = series.mul_add(square, 0.1065626393)
  series = series.mul_add(square, -0.1420889944)
  series = series.mul_add(square, 0.1999355085)
  series = series.mul_add(square, -0.3333314528)
  shallow = series.mul_add(square, 1.0) * x * degrees_per_radian
  if opposite > adjacent { 90.0 - shallow } else { shallow }
}

const lanes = 16

// An extent for each lane of a vector. A missing angle makes its lane's sum NaN.
type Bounds {
  left: [F32; lanes] = [F32.infinity(); lanes],
  right: [F32; lanes] = [0.0; lanes],
  near: [F32; lanes] = [F32.infinity(); lanes],
  far: [F32; lanes] = [0.0; lanes],
  top: [F32; lanes] = [-F32.infinity(); lanes],
  sum: [F32; lanes] = [0.0; lanes],
}

spec fn Bounds.lane(self, k: Int) -> Extent {
  require 0 <= k < lanes

  Extent {
    left: @left[k],
    right: @right[k],
    near: @near[k],
    far: @far[k],
    top: @top[k],
    has_gap: @sum[k].is_nan(),
  }
}

spec fn Bounds.are_numbers(self) -> Bool {
  every k in 0..lanes { @lane(k).takes_in(@lane(k)) }
}

spec fn Extent.takes_in(self, other: Extent) -> Bool {
  @left <= other.left
    and @right >= other.right
    and @near <= other.near
    and @far >= other.far
    and @top >= other.top
    and (@has_gap or not other.has_gap)
}

// Unlike min and max, these are one instruction each. They return `b` if either is NaN.
pub inline fn lesser(a: F32, b: F32) -> F32 {
  if a < b { a } else { b }
}

pub inline fn greater(a: F32, b: F32) -> F32 {
  if a > b { a } else { b }
}

inline fn Bounds.widen(edit self, tile: Tile, at: Size) {
  require at + lanes <= tile_points
  proved require @are_numbers()
  claim every k in 0..lanes {
    @lane(k).takes_in((old self).lane(k)) and @lane(k).holds(tile, at + k)
  }

  for k in 0..lanes {
    invariant every j in 0..k {
      @lane(j).takes_in((old self).lane(j)) and @lane(j).holds(tile, at + j)
    }

    invariant every j in k..lanes { identical(@lane(j), (old self).lane(j)) }

    (bearing, distance) = (tile.bearings[at + k], tile.distances[at + k])
    (@left[k], @right[k]) = (lesser(bearing, @left[k]), greater(bearing, @right[k]))
    (@near[k], @far[k]) = (lesser(distance, @near[k]), greater(distance, @far[k]))
    @top[k] = greater(tile.angles[at + k], @top[k])
    @sum[k] += tile.angles[at + k]
  }
}

inline fn Bounds.extent(self) -> Extent {
  proved require @are_numbers()
  claim every k in 0..lanes { result.takes_in(@lane(k)) }

  Extent {
    left: pick(@left, lesser),
    right: pick(@right, greater),
    near: pick(@near, lesser),
    far: pick(@far, greater),
    top: pick(@top, greater),
    has_gap: masks.bitmask_x16(k => @sum[k].is_nan()) != 0,
  }
}

inline fn pick(values: [F32; lanes], better: fn(F32, F32) -> F32) -> F32 {
  var eight = [F32(0); 8], four = [F32(0); 4]
  for k in 0..8 { eight[k] = better(values[k], values[k + 8]) }
  for k in 0..4 { four[k] = better(eight[k], eight[k + 4]) }
  better(better(four[0], four[2]), better(four[1], four[3]))
}
